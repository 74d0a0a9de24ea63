// Repeats writes under their idempotency keys, days later.
import server/scenarios { Reply, day, kill, start, wait }
import ./requests { add }
import ./scenes { Plan, start_plan, with_server }

with scenarios

fn Plan.with_key(self, key: Str) -> Plan {
  Plan { ..self, client: @client.with_header("idempotency-key", key) }
}

fn summary(reply: Reply) -> Text { "{reply.status()} {reply.body}" }

fn add_three_tasks(ann: Plan) -> List<Text> {
  [
    summary(ann.with_key("single").post("/changes", add("Two", ann.root))),
    summary(ann.with_key("batch").batch([add("Three", ann.root), add("Four", ann.root)])),
  ]
}

test "a retry after a weekend, or nearly a week, gets the first reply" {
  with_server(() => {
    ann = start_plan("ann")
    _ = ann.add(ann.root, "One")
    first = add_three_tasks(ann)
    kill()
    start([])
    for pause in [64h, day * 6 + 23h - 64h] {
      wait(pause)
      expect add_three_tasks(ann) == first and ann.progress(ann.root) == "0 of 4"
    }
  })
}
