// Sends each kind of write many times, with a crash, a power loss, a full disk or a failed sync at
// each step of saving it.
import server/scenarios { Reply, power_loss, start }
import ./requests { add, complete, delete, mirror, named }
import ./scenes { Placed, Plan, start_plan, with_server }

with scenarios

// `entry` is a gathered change that adds "late" under a, or else a batch that pastes there.
data Sample {
  ann: Plan,
  a: Placed,
  b: Placed,
  c: Placed,
  old_branch: Placed,
  inner: Placed,
  entry: Text,
}

const at_first = "a(c) b(c) | done: 0 | trash: old | recovery: 1 | inner: 200"

fn paste(parent: Str) -> List<Text> { [named("x", add("x", parent)), add("y", "$x")] }

fn sample(gathers_batch: Bool) -> Sample {
  ann = start_plan("ann")
  (a, b) = (ann.add("a", ann.root), ann.add("b", ann.root))
  c = ann.add("c", a.item)
  _ = ann.mirror(c.item, b.item)
  old_branch = ann.add("old", ann.root)
  inner = ann.add("inner", old_branch.item)
  _ = ann.mirror(c.item, old_branch.item)
  _ = ann.delete(old_branch.appearance)

  _ = ann.delete(a.appearance)
  late = if gathers_batch { ann.batch(paste(a.item)) } else { ann.send(add("late", a.item)) }

  _ = ann.restore(a.appearance)
  Sample { ann, a, b, c, old_branch, inner, entry: late.text_at("recovery") }
}

// All that a write could change, so that one that's half saved shows.
fn Sample.summary(self) -> Text {
  done = @ann.get("").int_at("items.0.progress.done")
  trash = @ann.listed("trash", "text").sorted().join(" ")
  gathered = @ann.listed("recovery", "id").size
  inner = @ann.get("/items/{@inner.item}").status()
  "{@ann.drawing()} | done: {done} | trash: {trash} | recovery: {gathered} | inner: {inner}"
}

table Write         | status: Int | outcome: Str {
  mirror            | 200         | "a(c) b(c) c | done: 0 | trash: old | recovery: 1 | inner: 200"
  move              | 200         | "b(c a(c)) | done: 0 | trash: old | recovery: 1 | inner: 200"
  rewrite           | 200         | "a(new) b(new) | done: 0 | trash: old | recovery: 1 | inner: 200"
  complete          | 200         | "a(c) b(c) | done: 1 | trash: old | recovery: 1 | inner: 200"
  delete            | 200         | "a b(c) | done: 0 | trash: c old | recovery: 1 | inner: 200"
  delete_everywhere | 200         | "a b | done: 0 | trash: c c c old | recovery: 1 | inner: 200"
  gather            | 202         | "a(c) b(c) | done: 0 | trash: old | recovery: 2 | inner: 200"
  restore           | 200         | "a(c) b(c) old(inner c) | done: 0 | trash:  | recovery: 1 | inner: 200"
  apply_entry       | 200         | "a(c late) b(c) | done: 0 | trash: old | recovery: 0 | inner: 200"
  dismiss_entry     | 204         | "a(c) b(c) | done: 0 | trash: old | recovery: 0 | inner: 200"
  batch             | 200         | "a(x(y)) b(c) | done: 1 | trash: c old | recovery: 1 | inner: 200"
  gather_batch      | 202         | "a(c) b(c) | done: 0 | trash: old | recovery: 2 | inner: 200"
  apply_batch       | 200         | "a(c x(y)) b(c) | done: 0 | trash: old | recovery: 0 | inner: 200"
  empty_trash       | 204         | "a(c) b(c) | done: 0 | trash:  | recovery: 1 | inner: 404"
  remove_branch     | 204         | "a(c) b(c) | done: 0 | trash:  | recovery: 1 | inner: 404"
}

// It has the same idempotency key each time.
fn Sample.send(self, write: Write) -> Reply {
  ann = @ann.with_key("the-key")
  match write {
    :mirror => ann.send(mirror(@c.item, ann.root))
    :move => ann.move(@a.appearance, @b.item)
    :rewrite => ann.rewrite(@c.item, "new", 1)
    :complete => ann.complete(@c.item)
    :delete => ann.delete(@c.appearance)
    :delete_everywhere => ann.delete_everywhere(@c.item)
    :gather => ann.rewrite(@inner.item, "new", 1)
    :restore => ann.restore(@old_branch.appearance)
    :apply_entry | :apply_batch => ann.apply(@entry)
    :dismiss_entry => ann.dismiss(@entry)
    :batch => ann.batch(paste(@a.item) + [complete(@c.item), delete(@c.appearance)])
    :gather_batch => ann.batch(paste(@a.item) + [complete(@inner.item)])
    :empty_trash => ann.empty_trash()
    :remove_branch => ann.remove_for_good(@old_branch.appearance)
  }
}

test "a write is saved whole or not at all, is kept once acknowledged, and isn't repeated" {
  set_time_limit(5m)
  write = each(Write.all)
  with_server(() => {
    sent_to = sample(gathers_batch: write == :apply_batch)
    expect sent_to.summary() == at_first

    reply = simulate(() => sent_to.send(write))
    if reply.end is :status(status) and status < 300 {
      expect status == write.status and sent_to.summary() == write.outcome
    } else {
      expect [at_first, write.outcome].has(sent_to.summary())
    }

    expect sent_to.send(write).status() == write.status
    power_loss()
    start([])
    expect sent_to.summary() == write.outcome

    // Its id is still known, even if it was removed.
    expect sent_to.ann.complete(sent_to.inner.item).status()
      == if write == :restore { 200 } else { 202 }
  })
}
