// These tests break each rule in `State.rules` on purpose. The routes never do, so nothing else
// would notice if a rule were weakened.
import ./rows { put_appearance, put_entry, put_item }
import ./structure { Deletion }

// An outline "plan", whose members are named for their roles.
fn sample() -> State {
  var state = State {}
  state.outlines.put("plan", Outline { creator: "owner" })
  for role in Role.all { state.roles.put(("plan", role.name), role) }
  put_item(edit state, "plan", "Plan")
  put_item(edit state, "task", "Task")
  put_appearance(edit state, "first", "task")
  put_appearance(edit state, "deleted", "task")
  state.structure.delete(("plan", "deleted"), Deletion { by: "editor", at: Moment.epoch() })
  put_entry(edit state, "late", "editor")
  state
}

fn is_allowed(member: Str, make_edit: fn(edit State)) -> Bool {
  before = sample()
  var after = copy before, tx = saved_state.fake_tx(member, Moment.epoch())
  make_edit(edit after)
  saved_state.run_rules(before, after, edit tx)
  tx.broken_rule is none
}

const people = ["owner", "editor", "viewer", "stranger"]

fn who_may(make_edit: fn(edit State)) -> Text {
  people.filter(member => is_allowed(member, make_edit)).join(" ")
}

test "only an owner changes the team or removes the outline" {
  expect who_may(state => state.roles.put(("plan", "viewer"), :editor)) == "owner"
  expect who_may(state => state.roles.remove(("plan", "viewer"))) == "owner viewer"
  expect who_may(state => state.outlines.remove("plan")) == "owner"
  expect who_may(state => state.roles.remove(("plan", "owner"))) == ""
}

test "only an editor or an owner changes an outline" {
  expect who_may(state => put_item(edit state, "new", "")) == "owner editor"
  expect who_may(state => put_appearance(edit state, "second", "task")) == "owner editor"
}

test "only an owner restores an appearance or removes it for good" {
  expect who_may(state => put_appearance(edit state, "deleted", "task")) == "owner"
  expect who_may(state => state.structure.remove(("plan", "first"))) == "owner"
}

test "only an owner changes which ids are known as removed" {
  expect who_may(state => state.removals.put("plan", Removals { ids: [:item("old")] })) == "owner"
}

test "an appearance joins two items of its own outline" {
  expect who_may(state => put_appearance(edit state, "second", "missing")) == ""
}

test "an item stays while an appearance names it, even from the trash" {
  expect who_may(state => state.items.remove(("plan", each("plan", "task")))) == ""
  expect who_may(state => remove_task(edit state, ["first"])) == ""
  expect who_may(state => remove_task(edit state, ["first", "deleted"])) == "owner"
}

fn remove_task(edit state: State, appearances: [Str]) {
  state.items.remove(("plan", "task"))
  for id in appearances { state.structure.remove(("plan", id)) }
}

test "an editor's gathered change stays until an owner removes it" {
  expect who_may(state => put_entry(edit state, "new", "editor")) == "owner editor"
  expect who_may(state => put_entry(edit state, "late", "someone else")) == ""
  expect who_may(state => state.recovery.remove(("plan", "late"))) == "owner"
}

test "a row belongs to the outline that it's in" {
  expect who_may(state => put_entry(edit state, "new", "editor", owner: "other")) == ""
  expect who_may(state => state.items.put(("plan", "new"), Private("other", Item { text: "" })))
    == ""
}

test "the quotas are exact" {
  extra = each(0, 1)
  expect (extra == 0) == is_allowed(
    "owner",
    state => for i in 2..10_000 + extra { put_appearance(edit state, "{i}", "task") },
  )
  expect (extra == 0) == is_allowed(
    "owner",
    state => for i in 1..100 + extra { state.outlines.put("{i}", Outline { creator: "owner" }) },
  )
  expect (extra == 0) == is_allowed(
    "owner",
    state => for i in 3..1_000 + extra { state.roles.put(("plan", "{i}"), :viewer) },
  )
  expect (extra == 0) == is_allowed(
    "owner",
    state => for i in 1..10_000 + extra { put_entry(edit state, "{i}", "owner") },
  )
}
