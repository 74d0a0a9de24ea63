// Tests of every route together.
import json
import tasks
import server/access_test { Customer }
import server/request_search
import server/scenarios { Reply, anonymous }
import server/two_worlds
import ./requests
import ./scenes { Placed, Plan, sign_up, start_plan, with_server }

with scenarios

test "someone who is signed in can start an outline" {
  with_server(() => {
    expect anonymous().post("/outlines", `{"title":"Plan"}`).status() == 401
    created = sign_up("ann").post("/outlines", `{"title":"Plan"}`)
    expect created.status() == 201 and created.text_at("title") == "Plan"
  })
}

fn add_once(plan: Plan, parent: Str, key: Int) -> Reply {
  keyed = Plan { ..plan, client: plan.client.with_header("idempotency-key", "key-{key}") }
  keyed.send(`{"type":"add","text":"new","to":{"parent":"$"}}`, [parent])
}

// This runs many times, with a crash, a power loss, a full disk or a failed sync at each write.
test "whatever fails, an acknowledged change is kept and a retry doesn't repeat it" {
  with_server(() => {
    ann = start_plan("ann")
    old_branch = ann.add(ann.root, "old")
    _ = ann.remove(old_branch.appearance)
    parents = [ann.root, old_branch.item, ann.root]
    replies = simulate(() => tasks.map_index(3, i => add_once(ann, parents[i], i)))
    for reply in replies {
      if reply.end is :status(200) { expect ann.get("").contains(reply.text_at("item")) }
      if reply.end is :status(202) {
        expect ann.get("/recovery").contains(reply.text_at("recovery"))
      }
    }

    expect tasks.map_index(3, i => add_once(ann, parents[i], i).status()) == [200, 202, 200]
    expect ann.drawing() == "new new" and ann.get("/recovery").int_at("entries.size") == 1
  })
}

// ITEM and LINE stand for the ids of another team's item and appearance, and $ for the sender's
// own.
const trespasses = [
  `{"type":"add","text":"","to":{"parent":"ITEM"}}`,
  `{"type":"mirror","item":"ITEM","to":{"parent":"$item"}}`,
  `{"type":"mirror","item":"$item","to":{"parent":"ITEM"}}`,
  `{"type":"move","appearance":"LINE","to":{"parent":"$item"}}`,
  `{"type":"move","appearance":"$line","to":{"parent":"ITEM"}}`,
  `{"type":"indent","appearance":"LINE","under":"$line"}`,
  `{"type":"indent","appearance":"$line","under":"LINE"}`,
  `{"type":"outdent","appearance":"LINE","out_of":"$line"}`,
  `{"type":"outdent","appearance":"$line","out_of":"LINE"}`,
  `{"type":"collapse","appearance":"LINE","collapsed":true}`,
  `{"type":"rewrite","item":"ITEM","text":"","text_version":1}`,
  `{"type":"complete","item":"ITEM","done":true}`,
  `{"type":"convert","item":"ITEM","task":false}`,
  `{"type":"delete","appearance":"LINE"}`,
  `{"type":"delete_everywhere","item":"ITEM"}`,
]

fn trespass(template: Str, theirs: Placed, own: Placed) -> Text {
  template
    .replace("ITEM", theirs.item)
    .replace("LINE", theirs.appearance)
    .replace("$item", own.item)
    .replace("$line", own.appearance)
}

test "no change reaches another team's outline, even beside an id that's deleted or removed" {
  with_server(() => {
    (ann, eve) = (start_plan("ann"), start_plan("eve"))
    (theirs, own) = (ann.add(ann.root, "a"), eve.add(eve.root, "e"))
    own_fate = each("live", "deleted", "removed")
    if own_fate != "live" { _ = eve.remove(own.appearance) }
    if own_fate == "removed" { _ = eve.delete("/trash") }
    if each(false, true) {
      _ = ann.remove(theirs.appearance)
      _ = ann.delete("/trash")
    }

    before = ann.get("").body
    for template in trespasses {
      expect eve.post("/changes", trespass(template, theirs, own)).status() == 404
      expect eve.batch([trespass(template, theirs, own)]).status() == 404
    }

    expect ann.get("").body == before
  })
}

// Eve knows the ids in Ann's outline, and tries them in her own.
test "no reply to an outsider depends on what's in an outline" {
  set_time_limit(5m)
  is_about_deleting = each(false, true)
  two_worlds.run(with_server, worlds => {
    (ann, eve) = (start_plan("ann"), start_plan("eve"))
    (theirs, own) = (ann.add(ann.root, "a"), eve.add(eve.root, "e"))
    _ = worlds.secretly(owner: ann.client, outsiders: [eve.client, anonymous()], () => {
      if is_about_deleting {
        ann.remove(theirs.appearance)
      } else {
        ann.rewrite(theirs.item, "secret", 1)
      }
    })

    for template in trespasses {
      _ = eve.post("/changes", trespass(template, theirs, own))
      _ = eve.batch([trespass(template, theirs, own)])
    }

    _ = eve.restore(theirs.appearance)
    _ = eve.remove_for_good(theirs.appearance)
    _ = eve.remove(own.appearance)
    _ = eve.restore(own.appearance, under: theirs.item)
    _ = Plan { ..ann, client: eve.client }.restore(theirs.appearance)
    _ = Plan { ..ann, client: eve.client }.remove_for_good(theirs.appearance)
  })
}

fn set_up_team(name: Str) -> Customer {
  owner = start_plan(name)
  editor = owner.invite("{name}-editor", "editor")
  viewer = owner.invite("{name}-viewer", "viewer")
  spare = sign_up("{name}-spare")
  spare_id = owner.set_role("{name}-spare", "owner").text_at("id")
  project = editor.add(owner.root, "Project of {name}")
  task = editor.add(project.item, "Task of {name}")

  // Keep these two among the first four changes. The access test doesn't copy a later one, and
  // can't guess that `out_of` and `under` take an appearance.
  _ = editor.applied(`{"type":"outdent","appearance":"$","out_of":"$"}`, [
    task.appearance,
    project.appearance,
  ])
  _ = editor.applied(`{"type":"indent","appearance":"$","under":"$"}`, [
    task.appearance,
    project.appearance,
  ])
  mirror = editor.mirror(task.item, owner.root)
  _ = editor.move(mirror.appearance, project.item)
  _ = editor.send(`{"type":"collapse","appearance":"$","collapsed":true}`, [mirror.appearance])
  _ = editor.rewrite(task.item, "First task of {name}", 1)
  for side in ["before", "after"] {
    to = json.object().put("parent", project.item).put(side, task.appearance).finish()
    _ = editor.applied(`{"type":"add","text":"$","task":false,"to":$}`, ["Heading of {name}", to])
    _ = editor.applied(`{"type":"mirror","item":"$","to":$}`, [task.item, to])
    _ = editor.applied(`{"type":"move","appearance":"$","to":$}`, [mirror.appearance, to])
  }

  _ = editor.complete(task.item)
  _ = editor.convert(project.item, task: false)
  _ = editor.remove(mirror.appearance)
  for _ in 0..3 { _ = editor.move(mirror.appearance, owner.root) }
  _ = owner.restore(mirror.appearance, under: project.item)
  _ = editor.remove_everywhere(editor.add(owner.root, "Old task of {name}").item)
  _ = editor.batch([requests.mirror(task.item, owner.root), requests.complete(task.item)])
  Customer {
    people: [owner.client, editor.client, viewer.client],
    refused: [
      (viewer.client, "POST /outlines/:outline/*"),
      (editor.client, "POST DELETE /outlines/:outline/trash/*"),
      (editor.client, "POST DELETE /outlines/:outline/recovery/*"),
    ],
    leavers: [(spare, owner.client.new_request("DELETE", "{owner.path()}/members/{spare_id}", ""))],
  }
}

test "each route keeps teams apart" {
  set_time_limit(5m)

  // With both of these in one run, the access test finds no working request for one type of change.
  // So each is tested in the run that leaves out the other.
  left_out = each("DELETE /outlines/:outline/trash/:appearance", "POST /outlines/:outline/changes")

  // An owner may add anyone to their team by name, and that gives them nothing of that person's.
  access_test.run(with_server, set_up_team, [
    :shared_input("POST /outlines/:outline/members", "name"),
    :untested(left_out),
  ])
}

test "no sequence of requests breaks a rule" (seed: request_search.Seed) {
  set_time_limit(5m)
  request_search.run(with_server, seed, set_up_team)
}
