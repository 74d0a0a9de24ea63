// Tests of every route together.
import server/access_test { Customer }
import server/request_search
import server/scenarios { anonymous }
import ./scenes { sign_up, start_plan, with_server }

with scenarios

test "someone who is signed in can start an outline" {
  with_server(() => {
    expect anonymous().post("/outlines", `{"title":"Plan"}`).status() == 401
    created = sign_up("ann").post("/outlines", `{"title":"Plan"}`)
    expect created.status() == 201 and created.text_at("title") == "Plan"
  })
}

fn set_up_team(name: Str) -> Customer {
  owner = start_plan(name)
  editor = owner.invite("{name}-editor", "editor")
  viewer = owner.invite("{name}-viewer", "viewer")
  spare = sign_up("{name}-spare")
  spare_id = owner.set_role("{name}-spare", "owner").text_at("id")
  project = editor.add(owner.root, "Project of {name}")
  task = editor.add(project.item, "Task of {name}")
  mirror = editor.mirror(task.item, owner.root)
  _ = editor.move(mirror.appearance, project.item)
  _ = editor.send(`{"type":"outdent","appearance":"$","out_of":"$"}`, [
    mirror.appearance,
    project.appearance,
  ])
  _ = editor.send(`{"type":"indent","appearance":"$","under":"$"}`, [
    mirror.appearance,
    project.appearance,
  ])
  _ = editor.send(`{"type":"collapse","appearance":"$","collapsed":true}`, [mirror.appearance])
  _ = editor.rewrite(task.item, "First task of {name}", 1)
  _ = editor.complete(task.item)
  _ = editor.convert(project.item, task: false)
  _ = editor.remove(mirror.appearance)
  for _ in 0..3 { _ = editor.move(mirror.appearance, owner.root) }
  _ = owner.restore(mirror.appearance, under: project.item)
  _ = editor.remove_everywhere(editor.add(owner.root, "Old task of {name}").item)
  Customer {
    people: [owner.client, editor.client, viewer.client],
    leavers: [(spare, owner.client.new_request("DELETE", "{owner.path()}/members/{spare_id}", ""))],
  }
}

test "each route keeps teams apart" {
  set_time_limit(5m)

  // An owner may add anyone to their team by name, and that gives them nothing of that person's.
  access_test.run(with_server, set_up_team, [
    :shared_input("POST /outlines/:outline/members", "name"),
  ])
}

test "no sequence of requests breaks a rule" (seed: request_search.Seed) {
  request_search.run(with_server, seed, set_up_team)
}
