// Repeats writes under their idempotency keys, days later.
import runtime
import server/scenarios { Reply, day, kill, move_clock, start, wait }
import ./requests { add, complete, delete }
import ./scenes { Plan, conflict, entry_of, new_outline, sign_up, start_plan, with_server }

with scenarios

fn summary(reply: Reply) -> Text { "{reply.status()} {reply.body}" }

fn add_three_tasks(ann: Plan) -> List<Text> {
  [
    summary(ann.with_key("single").send(add("Two", ann.root))),
    summary(ann.with_key("batch").batch([add("Three", ann.root), add("Four", ann.root)])),
  ]
}

test "a retry after a weekend, or nearly a week, gets the first reply" {
  with_server(() => {
    ann = start_plan("ann")
    _ = ann.add("One", ann.root)
    first = add_three_tasks(ann)
    kill()
    start([])
    for pause in [64h, day * 6 + 23h - 64h] {
      wait(pause)
      expect add_three_tasks(ann) == first and ann.progress(ann.root) == "0 of 4"
    }
  })
}

// Writes to every route that takes a key, and returns the replies. Each write has a key of its own,
// and takes its ids from earlier replies, so a second call repeats them all.
fn write_to_every_route(ann: Plan) -> List<Text> {
  started = new_outline(ann.with_key("start").client, "Other")
  other = Plan { ..ann, root: started.text_at("id") }
  member = ann.with_key("invite").set_role("bo", "editor")
  (a, b, c) = (
    ann.with_key("a").add("a", ann.root),
    ann.with_key("b").add("b", ann.root),
    ann.with_key("c").add("c", ann.root),
  )
  deleted = ann.with_key("delete").batch([delete(a.appearance), delete(b.appearance)])
  late = ann.with_key("late").send(add("late", a.item))
  unwanted = ann.with_key("unwanted").batch([complete(a.item)])
  replies = [
    started,
    member,
    deleted,
    late,
    unwanted,
    ann.with_key("restore").restore(a.appearance),
    ann.with_key("apply").apply(late.text_at("recovery")),
    ann.with_key("dismiss").dismiss(unwanted.text_at("recovery")),
    ann.with_key("remove-branch").remove_for_good(b.appearance),
    ann.with_key("delete-c").delete(c.appearance),
    ann.with_key("empty").empty_trash(),
    ann.with_key("expel").remove_member(member.text_at("id")),
    other.with_key("remove-outline").remove_outline(),
  ]
  expect replies.all(reply => reply.status() < 300)
  replies.map(reply => summary(reply))
}

type Minutes = Int where 0 <= it < 7 * 24 * 60

test "a write that's repeated within seven days takes effect once" (
  early: Minutes,
  restarts: Bool,
) {
  with_server(() => {
    ann = start_plan("ann")
    _ = sign_up("bo")
    first = write_to_every_route(ann)

    // These would be undone if emptying the trash or removing Bo were done again.
    _ = ann.delete(ann.add("kept", ann.root).appearance)
    _ = ann.set_role("bo", "viewer")

    // It's repeated at some time in the week, and again with half a minute to go.
    for pause in [1m * early, day * 7 - 1m * early - 30s] {
      move_clock(pause)
      if restarts {
        kill()
        start([])
      }

      expect write_to_every_route(ann) == first
      expect ann.drawing() == "a(late)" and ann.listed("trash", "text") == ["kept"]
      expect ann.get("/members").int_at("members.size") == 2
    }
  })
}

test "a repeat gets its first reply from a server that has since filled up" {
  with_server(() => {
    ann = start_plan("ann")
    first = add_three_tasks(ann)
    runtime.simulate_memory_shortage(true)
    expect ann.send(add("Five", ann.root)).status() == 507
    expect add_three_tasks(ann) == first
    runtime.simulate_memory_shortage(false)
  })
}

test "a repeat gets its first reply after its sender has left the team" {
  with_server(() => {
    ann = start_plan("ann")
    bo = ann.invite("bo", "editor")
    one = ann.add("One", ann.root)
    _ = ann.delete(one.appearance)
    first = bo.with_key("late").send(add("Two", one.item))
    expect bo.remove_member(ann.set_role("bo", "editor").text_at("id")).status() == 204
    expect summary(bo.with_key("late").send(add("Two", one.item))) == summary(first)
    expect bo.get("").status() == 404

    expect ann.listed("recovery", "by") == ["bo"]
    expect ann.get("/recovery").json_at("entries.0.change.task") == "true"
    _ = ann.restore(one.appearance)
    expect ann.apply(entry_of(first)).status() == 200 and ann.progress(ann.root) == "0 of 2"
  })
}

test "a key is one person's, and is for one request" {
  with_server(() => {
    ann = start_plan("ann")
    bo = ann.invite("bo", "editor")
    _ = ann.add("One", ann.root)
    expect ann.with_key("same").add("Two", ann.root).item
      != bo.with_key("same").add("Two", ann.root).item
    expect conflict(ann.with_key("same").send(add("Three", ann.root))) == "key_reused"
    expect ann.progress(ann.root) == "0 of 3"
  })
}

test "a write that's refused doesn't use up its key" {
  with_server(() => {
    ann = start_plan("ann")
    one = ann.add("One", ann.root).item
    _ = ann.convert(one, task: false)
    expect conflict(ann.with_key("finish").complete(one)) == "not_a_task"
    _ = ann.convert(one, task: true)
    expect ann.with_key("finish").complete(one).status() == 200
    expect ann.progress(ann.root) == "1 of 1"
  })
}
