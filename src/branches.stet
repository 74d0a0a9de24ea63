// Reading a branch. It's sent flat, with each item once, since a nested copy would double in size
// with each level of mirrors.
import graph { Graph }
import json { Json }
import server/http { Request, SignedIn }
import server/verbs { Verbs }
import ./access { Visit }
import ./item { Item, Status }
import ./progress { Progress }
import ./state { database, State }
import ./targets

pub fn add_routes(edit router: http.Router<Text>) {
  router.read("GET /outlines/:outline", show_outline)
  router.read("GET /outlines/:outline/items/:item", show_branch)
}

pub data ChildView { appearance: Text, item: Text, collapsed: Bool }

pub data ItemView {
  id: Text,
  text: Text,
  text_version: Int,
  status: Status,
  progress: Progress,
  children: List<ChildView>,
}

// The branch's own item is first, and the rest follow level by level.
pub data BranchView { deleted: Bool, items: List<ItemView> }
pub BranchView is Json

fn show_outline(caller: SignedIn<Text>, request: Request, outline: Str) -> BranchView {
  show_branch(caller, request, outline, outline)
}

fn show_branch(caller: SignedIn<Text>, request: Request, outline: Str, item: Str) -> BranchView {
  database.read(request, state => view(state, access.enter(state, caller.id, outline, :view), item))
}

pub fn view(state: State, visit: Visit, top: Str) -> BranchView {
  // Items are numbered as they're found, so `ids` is also the queue of those to visit.
  var ids: List<Text> = [top], numbers = Map<Text, Int>(), contents = Graph.new()
  numbers[top] = 0
  var found = List<(Item, List<ChildView>)>()
  while found.size < ids.size {
    id = ids[found.size]
    item = visit.item(state, id)
    var children = List<ChildView>()
    for (key, child) in state.structure.children(id) {
      number = numbers.get_or_insert(child.item, ids.size)
      if number == ids.size { ids.push(child.item) }
      contents.add(number)
      children.push(ChildView {
        appearance: key.1,
        item: child.item,
        collapsed: child.is_collapsed,
      })
    }

    contents.end_node()
    found.push((item, children))
  }

  statuses = found.map(((item, _)) => item.status)
  var items = List<ItemView>()
  for number, (Item { text, text_version, status }, children) in take found {
    counts = progress.count_below(contents, statuses, number)
    items.push(ItemView { id: ids[number], text, text_version, status, progress: counts, children })
  }

  BranchView { deleted: targets.is_deleted(state, visit, :item(top)), items }
}
