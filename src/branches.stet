// Reading a branch. It's sent flat, with each item once, since a nested copy would double in size
// with each level of mirrors.
import json { Json }
import server/http { Request, SignedIn }
import server/verbs { Verbs }
import ./access { Visit }
import ./item { Status }
import ./state { database, State }

pub fn add_routes(edit router: http.Router<Text>) {
  router.read("GET /outlines/:outline", show_outline)
  router.read("GET /outlines/:outline/items/:item", show_branch)
}

pub data ChildView { appearance: Text, item: Text, collapsed: Bool }

pub data ItemView {
  id: Text,
  text: Text,
  text_version: Int,
  status: Status,
  children: List<ChildView>,
}

// The branch's own item is first, and the rest follow level by level.
pub data BranchView { items: List<ItemView> }
pub BranchView is Json

fn show_outline(caller: SignedIn<Text>, request: Request, outline: Str) -> BranchView {
  show_branch(caller, request, outline, outline)
}

fn show_branch(caller: SignedIn<Text>, request: Request, outline: Str, item: Str) -> BranchView {
  database.read(request, state => view(state, access.enter(state, caller.id, outline, :view), item))
}

pub fn view(state: State, visit: Visit, top: Str) -> BranchView {
  var ids: List<Text> = [top], seen = Set.of(ids), items = List<ItemView>()
  while items.size < ids.size {
    id = ids[items.size]
    item = visit.item(state, id)
    var children = List<ChildView>()
    for (key, child) in state.structure.children(id) {
      if seen.add(child.item) { ids.push(child.item) }
      children.push(ChildView {
        appearance: key.1,
        item: child.item,
        collapsed: child.is_collapsed,
      })
    }

    items.push(ItemView {
      id,
      text: item.text,
      text_version: item.text_version,
      status: item.status,
      children,
    })
  }

  BranchView { items }
}
