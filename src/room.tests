import ./removals { Removals }
import ./rows { put_appearance, put_entry, put_item }
import ./state { Outline }
import ./structure { Deletion }

// Lists the kinds of server that have room for the edit.
fn room_for(make_edit: fn(edit State)) -> Text {
  var before = State {}
  before.roles.put(("plan", "ann"), :owner)
  put_item(edit before, "task", "Task")
  put_appearance(edit before, "line", "task")
  put_entry(edit before, "entry", "ann")
  before.most_rows = 4
  var after = copy before, freed = copy before
  freed.most_rows = 5
  make_edit(edit after)

  servers = [
    ("ample", fits(:ample, true, before, after, "ann")),
    ("freed", fits(:full, true, freed, after, "ann")),
    ("full", fits(:full, true, before, after, "ann")),
    ("overfull", fits(:overfull, false, freed, after, "ann")),
    ("overfull+key", fits(:overfull, true, before, after, "ann")),
  ]
  servers.filter(it => it.1).map(it => it.0).join(" ")
}

test "a full server takes an addition only in place of what was removed" {
  expect room_for(state => state.outlines.put("new", Outline { creator: "ann" })) == "ample freed"
  expect room_for(state => state.roles.put(("plan", "bo"), :viewer)) == "ample freed"
  expect room_for(state => put_item(edit state, "new", "")) == "ample freed"
  expect room_for(state => put_item(edit state, "task", "Tâsk")) == "ample freed"
  expect room_for(state => put_appearance(edit state, "new", "task")) == "ample freed"
  expect room_for(state => put_entry(edit state, "new", "ann")) == "ample freed"
}

test "a write that adds nothing is refused only for its key" {
  without_key = "ample freed full overfull"
  expect room_for(state => put_item(edit state, "task", "Test")) == without_key
  expect room_for(state => state.roles.put(("plan", "ann"), :editor)) == without_key
  expect room_for(state => state.structure.set_collapsed(("plan", "line"), true)) == without_key
}

test "deleting and removing are never refused" {
  always = "ample freed full overfull overfull+key"
  deletion = Deletion { by: "ann", at: Moment.epoch() }
  expect room_for(state => state.structure.delete(("plan", "line"), deletion)) == always
  expect room_for(state => state.recovery.remove(("plan", "entry"))) == always
  expect room_for(state => {
    state.structure.remove(("plan", "line"))
    state.removals.put("plan", Removals { ids: [:appearance("line")] })
  }) == always
}
