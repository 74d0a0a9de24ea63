import server/private_rows { Private }
import ./change { Delete }
import ./gathered { Gathered }
import ./item { Item, ItemText }
import ./removals { Removals }
import ./state { Outline }
import ./structure { Appearance, Deletion }

fn set_text(edit state: State, id: Str, text: ItemText) {
  state.items.put(("plan", id), Private("plan", Item { text }))
}

fn show(edit state: State, id: Str) {
  state.structure.place(("plan", id), Appearance { parent: "plan", item: "task" }, :last)
}

fn gather(edit state: State, id: Str) {
  entry = Gathered {
    by: "ann",
    at: Moment.epoch(),
    sent: :change(:delete(Delete { appearance: "a" })),
  }

  state.recovery.put(("plan", id), Private("plan", entry))
}

// Lists the kinds of server that have room for the edit.
fn room_for(make_edit: fn(edit State)) -> Text {
  var before = State {}
  before.roles.put(("plan", "ann"), :owner)
  set_text(edit before, "task", "Task")
  show(edit before, "line")
  gather(edit before, "entry")
  before.most_rows = 4
  var after = copy before, freed = copy before
  freed.most_rows = 5
  make_edit(edit after)

  servers = [
    ("ample", fits(:ample, true, before, after, "ann")),
    ("freed", fits(:full, true, freed, after, "ann")),
    ("full", fits(:full, true, before, after, "ann")),
    ("overfull", fits(:overfull, false, freed, after, "ann")),
    ("overfull+key", fits(:overfull, true, before, after, "ann")),
  ]
  servers.filter(it => it.1).map(it => it.0).join(" ")
}

test "a full server takes an addition only in place of what was removed" {
  expect room_for(state => state.outlines.put("new", Outline { creator: "ann" })) == "ample freed"
  expect room_for(state => state.roles.put(("plan", "bo"), :viewer)) == "ample freed"
  expect room_for(state => set_text(edit state, "new", "")) == "ample freed"
  expect room_for(state => set_text(edit state, "task", "Tâsk")) == "ample freed"
  expect room_for(state => show(edit state, "new")) == "ample freed"
  expect room_for(state => gather(edit state, "new")) == "ample freed"
}

test "a write that adds nothing is refused only for its key" {
  without_key = "ample freed full overfull"
  expect room_for(state => set_text(edit state, "task", "Test")) == without_key
  expect room_for(state => state.roles.put(("plan", "ann"), :editor)) == without_key
  expect room_for(state => state.structure.set_collapsed(("plan", "line"), true)) == without_key
}

test "deleting and removing are never refused" {
  always = "ample freed full overfull overfull+key"
  deletion = Deletion { by: "ann", at: Moment.epoch() }
  expect room_for(state => state.structure.delete(("plan", "line"), deletion)) == always
  expect room_for(state => state.recovery.remove(("plan", "entry"))) == always
  expect room_for(state => {
    state.structure.remove(("plan", "line"))
    state.removals.put("plan", Removals { ids: [:appearance("line")] })
  }) == always
}
