import server/scenarios
import ./scenes { start_plan, with_server }

test "a task that's under a branch twice counts once there, and once in each part" with scenarios {
  with_server(() => {
    ann = start_plan("ann")
    (project, person) = (ann.add("project", ann.root), ann.add("person", ann.root))
    for heading in [project, person] { _ = ann.convert(heading.item, task: false) }
    launch = ann.add("launch", project.item)
    step = ann.add("step", launch.item)
    _ = ann.add("rest", person.item)
    for shared in [launch, step, step] { _ = ann.mirror(shared.item, person.item) }
    _ = ann.complete(step.item)

    expect ann.get("").json_at("items.0.progress") == `{"done":1,"total":3}`
    expect ann.get("").json_at("items.1.progress") == `{"done":1,"total":2}`
    expect ann.get("").json_at("items.2.progress") == `{"done":1,"total":3}`
    expect ann.get("/items/{launch.item}").json_at("items.0.progress") == `{"done":1,"total":1}`
    expect ann.get("/items/{step.item}").json_at("items.0.progress") == `{"done":0,"total":0}`
  })
}

test "a task with 2^70 paths to it is sent once and counted once" with scenarios {
  with_server(() => {
    ann = start_plan("ann")
    var parent = copy ann.root
    for _ in 0..70 {
      child = ann.add("step", parent).item
      _ = ann.mirror(child, parent)
      parent = child
    }

    expect ann.get("").int_at("items.size") == 71
    expect ann.get("").int_at("items.0.progress.total") == 70
  })
}
