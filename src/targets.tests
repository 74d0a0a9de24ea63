import error
import server/private_rows { Private }
import ./access
import ./change { DeleteEverywhere }
import ./item { Item }
import ./structure { Appearance, Deletion }

test "another outline's item gets 404, whatever has become of it there" {
  var state = State {}
  state.roles.put(("own", "eve"), :owner)
  state.items.put(("own", "own"), Private("own", Item { text: "" }))
  for id in ["theirs", "task"] {
    state.items.put(("theirs", id), Private("theirs", Item { text: "" }))
  }

  state.structure.place(("theirs", "line"), Appearance { parent: "theirs", item: "task" }, :last)
  if each(false, true) {
    state.structure.delete(("theirs", "line"), Deletion { by: "ann", at: Moment.epoch() })
  }

  visit = access.enter(state, "eve", "own", :change)
  change = Change.delete_everywhere(DeleteEverywhere { item: "task" })
  expect has_deleted_target(state, visit, change) fails error.Error { status: 404, .. }
}
