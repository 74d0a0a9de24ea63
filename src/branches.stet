// Reading a branch. It's sent flat, with each item once, since a nested copy would double in size
// with each level of mirrors.
part proofs/branches

import json { Json }
import server/http { Request, SignedIn }
import server/verbs { Verbs }
import ./access { Visit }
import ./item { Item, Status }
import ./progress { Progress }
import ./state { database, State }
import ./structure { Structure }
import ./targets

pub fn add_routes(edit router: http.Router<Text>) {
  router.read("GET /outlines/:outline", show_outline)
  router.read("GET /outlines/:outline/items/:item", show_branch)
}

pub data ChildView { appearance: Text, item: Text, collapsed: Bool }

pub data ItemView {
  id: Text,
  text: Text,
  text_version: Int,
  status: Status,
  progress: Progress,
  children: List<ChildView>,
}

// The branch's own item is first, and the rest follow level by level.
pub data BranchView { deleted: Bool, items: List<ItemView> }
pub BranchView is Json

fn show_outline(caller: SignedIn<Text>, request: Request, outline: Str) -> BranchView {
  show_branch(caller, request, outline, outline)
}

fn show_branch(caller: SignedIn<Text>, request: Request, outline: Str, item: Str) -> BranchView {
  database.read(request, state => view(state, access.enter(state, caller.id, outline, :view), item))
}

pub fn view(state: State, visit: Visit, top: Str) -> BranchView {
  claim succeeds == every id: Text {
    if state.structure.contains(top, id) { state.items.row(visit.key(id)) is not none }
  }

  // It has the branch's own item, and then each one that's below it, once and as it's stored.
  claim if succeeds {
    result.items.first()?.id == top
      and (every id: Text {
        result.items.any(item => item.id == id) == state.structure.contains(top, id)
      })
      and every at, item in result.items {
        shows_stored_item(state, visit.outline(), item)
          and every i in 0..at { result.items[i].id != item.id }
      }
  }

  // So each task counts once in the total of any item above it.
  claim if succeeds {
    every item in result.items { has_right_counts(state.structure, result.items, item) }
  }

  claim if succeeds {
    result.deleted == not state.structure.contains(visit.outline(), top)
  }

  // This comes first, so that another outline's item gets 404 before its branch is walked.
  deleted = targets.is_deleted(state, visit, :item(top))

  branch = state.structure.branch(top)
  ids = branch.items.keys()
  var stored = List<Item>()
  for number, id in ids {
    invariant stored.size == number
    invariant every i in 0..number { state.item_at(visit.key(ids[i])) == stored[i] }

    stored.push(visit.item(state, id))
  }

  statuses = stored.map(item => item.status)
  contents = progress.contents_of(branch)
  prove progress.is_copy_of(contents, state.structure, ids)
  var items = List<ItemView>()
  for number, Item { text, text_version, status, .. } in take stored {
    invariant items.size == number
    invariant every i, item in items {
      item.id == ids[i]
        and item.status == statuses[i]
        and progress.is_count_of(state.structure, ids, statuses, i, item.progress)
        and shows_stored_item(state, visit.outline(), item)
    }

    counts = progress.count_below(contents, statuses, number)
    proof progress.graph_counts_stored_tasks(
      contents, state.structure, ids, statuses, number, counts,
    )
    children = branch.children[number].map(((key, child)) => ChildView {
      appearance: key.1,
      item: child.item,
      collapsed: child.is_collapsed,
    })

    items.push(ItemView { id: ids[number], text, text_version, status, progress: counts, children })
  }

  prove every at in 0..items.size { has_right_counts(state.structure, items, items[at]) } by {
    counts_match(state.structure, ids, statuses, items, at)
  }

  BranchView { deleted, items }
}

// ## The terms that the claims use

spec fn shows_stored_item(state: State, outline: Text, shown: ItemView) -> Bool {
  state.item_at((outline, shown.id)) is some(item)
    and item.text == shown.text
    and item.text_version == shown.text_version
    and item.status == shown.status
}

spec fn has_right_counts(stored: Structure, items: [ItemView], item: ItemView) -> Bool {
  item.progress.total
      == items.count(each => stored.is_below(item.id, each.id) and each.status != :heading)
    and item.progress.done
      == items.count(each => stored.is_below(item.id, each.id) and each.status == :done)
}
