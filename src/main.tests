// Tests of every route together.
import tasks
import server/access_test { Customer }
import server/request_search
import server/scenarios { Reply, anonymous }
import server/two_worlds
import ./requests
import ./scenes { Placed, Plan, new_outline, placed_in, sign_up, start_plan, with_server }
import ./structure { Spot }

with scenarios

test "someone who is signed in can start an outline" {
  with_server(() => {
    expect new_outline(anonymous(), "Plan").status() == 401
    created = new_outline(sign_up("ann"), "Plan")
    expect created.status() == 201 and created.text_at("title") == "Plan"
  })
}

fn add_once(plan: Plan, parent: Str, key: Int) -> Reply {
  plan.with_key("key-{key}").send(requests.add("new", parent))
}

// This runs many times, with a crash, a power loss, a full disk or a failed sync at each write.
test "whatever fails, an acknowledged change is kept and a retry doesn't repeat it" {
  with_server(() => {
    ann = start_plan("ann")
    old_branch = ann.add("old", ann.root)
    _ = ann.delete(old_branch.appearance)
    parents = [ann.root, old_branch.item, ann.root]
    replies = simulate(() => tasks.map_index(3, i => add_once(ann, parents[i], i)))
    for reply in replies {
      if reply.end is :status(200) { expect ann.get("").contains(reply.text_at("item")) }
      if reply.end is :status(202) {
        expect ann.get("/recovery").contains(reply.text_at("recovery"))
      }
    }

    expect tasks.map_index(3, i => add_once(ann, parents[i], i).status()) == [200, 202, 200]
    expect ann.drawing() == "new new" and ann.get("/recovery").int_at("entries.size") == 1
  })
}

// Each kind of change, with another team's id in each place that names something.
fn trespasses(theirs: Placed, own: Placed) -> List<Text> {
  [
    requests.add("", theirs.item),
    requests.mirror(theirs.item, own.item),
    requests.mirror(own.item, theirs.item),
    requests.move(theirs.appearance, own.item),
    requests.move(own.appearance, theirs.item),
    requests.indent(theirs.appearance, under: own.appearance),
    requests.indent(own.appearance, under: theirs.appearance),
    requests.outdent(theirs.appearance, out_of: own.appearance),
    requests.outdent(own.appearance, out_of: theirs.appearance),
    requests.collapse(theirs.appearance),
    requests.rewrite(theirs.item, "", 1),
    requests.complete(theirs.item),
    requests.convert(theirs.item, task: false),
    requests.delete(theirs.appearance),
    requests.delete_everywhere(theirs.item),
  ]
}

test "no change reaches another team's outline, even beside an id that's deleted or removed" {
  with_server(() => {
    (ann, eve) = (start_plan("ann"), start_plan("eve"))
    (theirs, own) = (ann.add("a", ann.root), eve.add("e", eve.root))
    own_fate = each("live", "deleted", "removed")
    if own_fate != "live" { _ = eve.delete(own.appearance) }
    if own_fate == "removed" { _ = eve.empty_trash() }
    if each(false, true) {
      _ = ann.delete(theirs.appearance)
      _ = ann.empty_trash()
    }

    before = ann.get("").body
    for change in trespasses(theirs, own) {
      expect eve.send(change).status() == 404
      expect eve.batch([change]).status() == 404
    }

    expect ann.get("").body == before
  })
}

// Eve knows the ids in Ann's outline, and tries them in her own.
test "no reply to an outsider depends on what's in an outline" {
  set_time_limit(5m)
  is_about_deleting = each(false, true)
  two_worlds.run(with_server, worlds => {
    (ann, eve) = (start_plan("ann"), start_plan("eve"))
    (theirs, own) = (ann.add("a", ann.root), eve.add("e", eve.root))
    _ = worlds.secretly(owner: ann.client, outsiders: [eve.client, anonymous()], () => {
      if is_about_deleting {
        ann.delete(theirs.appearance)
      } else {
        ann.rewrite(theirs.item, "secret", 1)
      }
    })

    for change in trespasses(theirs, own) {
      _ = eve.send(change)
      _ = eve.batch([change])
    }

    _ = eve.restore(theirs.appearance)
    _ = eve.remove_for_good(theirs.appearance)
    _ = eve.delete(own.appearance)
    _ = eve.restore(own.appearance, under: theirs.item)
    _ = Plan { ..ann, client: eve.client }.restore(theirs.appearance)
    _ = Plan { ..ann, client: eve.client }.remove_for_good(theirs.appearance)
  })
}

fn set_up_team(name: Str) -> Customer {
  owner = start_plan(name)
  editor = owner.invite("{name}-editor", "editor")
  viewer = owner.invite("{name}-viewer", "viewer")
  spare = sign_up("{name}-spare")
  spare_id = owner.set_role("{name}-spare", "owner").text_at("id")

  // The access test can't tell that `out_of` and `under` take an appearance, so its own outdents
  // and indents get 404, and it has to copy these. It copies a route's first request, but a later
  // one only at times. So these are the first single changes, and their lines are added in a batch.
  added = editor.batch([
    requests.named("project", requests.add("Project of {name}", owner.root)),
    requests.add("Task of {name}", "$project"),
  ])
  (project, task) = (placed_in(added, "results.0."), placed_in(added, "results.1."))
  _ = editor.applied(requests.outdent(task.appearance, out_of: project.appearance))
  _ = editor.applied(requests.indent(task.appearance, under: project.appearance))
  mirror = editor.mirror(task.item, owner.root)
  _ = editor.move(mirror.appearance, project.item)
  _ = editor.send(requests.collapse(mirror.appearance))
  _ = editor.rewrite(task.item, "First task of {name}", 1)
  for spot in [Spot.before(task.appearance), Spot.after(task.appearance)] {
    _ = editor.add("Heading of {name}", project.item, spot, task: false)
    _ = editor.mirror(task.item, project.item, spot)
    _ = editor.applied(requests.move(mirror.appearance, project.item, spot))
  }

  _ = editor.complete(task.item)
  _ = editor.convert(project.item, task: false)
  _ = editor.delete(mirror.appearance)
  for _ in 0..3 { _ = editor.move(mirror.appearance, owner.root) }
  _ = owner.restore(mirror.appearance, under: project.item)
  _ = editor.delete_everywhere(editor.add("Old task of {name}", owner.root).item)
  _ = editor.batch([requests.mirror(task.item, owner.root), requests.complete(task.item)])
  Customer {
    people: [owner.client, editor.client, viewer.client],
    refused: [
      (viewer.client, "POST /outlines/:outline/*"),
      (editor.client, "POST DELETE /outlines/:outline/trash/*"),
      (editor.client, "POST DELETE /outlines/:outline/recovery/*"),
    ],
    leavers: [(spare, owner.client.new_request("DELETE", "{owner.path()}/members/{spare_id}", ""))],
  }
}

test "each route keeps teams apart" {
  set_time_limit(5m)

  // An owner may add anyone to their team by name, and that gives them nothing of that person's.
  access_test.run(with_server, set_up_team, [
    :shared_input("POST /outlines/:outline/members", "name"),
  ])
}

test "no sequence of requests breaks a rule" (seed: request_search.Seed) {
  set_time_limit(5m)
  request_search.run(with_server, seed, set_up_team)
}
