import tasks
import server/scenarios
import ./requests
import ./scenes { start_plan, with_server }

with scenarios

test "an item is added last, or beside a sibling" {
  with_server(() => {
    ann = start_plan("ann")
    b = ann.add("b", ann.root)
    _ = ann.add("d", ann.root)
    _ = ann.add("inner", b.item)
    _ = ann.add("a", ann.root, :before(b.appearance))
    _ = ann.add("c", ann.root, :after(b.appearance))
    expect ann.drawing() == "a b(inner) c d"
    expect ann.get("/items/{b.item}").int_at("items.size") == 2
  })
}

test "the order holds when there's no room left between two positions" {
  with_server(() => {
    ann = start_plan("ann")
    _ = ann.add("0", ann.root)
    last = ann.add("60", ann.root)
    for i in 1..60 { _ = ann.add("{i}", ann.root, :before(last.appearance)) }
    expect ann.drawing() == List.filled_by(61, i => "{i}").join(" ")
  })
}

test "an item is refused if it's malformed, from a viewer, or under another outline's item" {
  with_server(() => {
    (ann, eve) = (start_plan("ann"), start_plan("eve"))
    expect ann.send(requests.add("x".repeat(1_001), ann.root)).status() == 400
    both_sides = `{"type":"add","text":"","to":{"parent":"a","before":"b","after":"c"}}`
    expect ann.send(both_sides).status() == 400
    expect ann.invite("bo", "viewer").send(requests.add("x", ann.root)).status() == 403
    expect eve.send(requests.add("x", ann.root)).status() == 404
    expect eve.get("/items/{ann.root}").status() == 404
    expect ann.drawing() == ""
  })
}

test "mirrors share their contents, and each has its own position and folding" {
  with_server(() => {
    ann = start_plan("ann")
    (project, person) = (ann.add("project", ann.root), ann.add("person", ann.root))
    launch = ann.add("launch", project.item)
    mirror = ann.mirror(launch.item, person.item)
    _ = ann.add("test", mirror.item)
    expect ann.drawing() == "project(launch(test)) person(launch(test))"

    _ = ann.applied(requests.collapse(mirror.appearance))
    expect ann.move(mirror.appearance, ann.root).status() == 200
    expect ann.drawing() == "project(launch(test)) person launch(test)"
    expect ann.get("").json_at("items.0.children.2.collapsed") == "true"
    expect ann.get("/items/{project.item}").json_at("items.0.children.0.collapsed") == "false"
  })
}

test "a branch can't go inside itself, even by way of a mirror" {
  with_server(() => {
    ann = start_plan("ann")
    (a, b) = (ann.add("a", ann.root), ann.add("b", ann.root))
    c = ann.add("c", b.item)
    _ = ann.mirror(b.item, a.item)
    for inner in [a, b, c] {
      expect ann.move(a.appearance, inner.item).text_at("error") == "inside_itself"
      for outer in [a.item, ann.root] {
        expect ann.send(requests.mirror(outer, inner.item)).status() == 409
      }
    }

    expect ann.drawing() == "a(b(c)) b(c)"
  })
}

test "when two editors move two branches into each other, only one succeeds" {
  with_server(() => {
    ann = start_plan("ann")
    bo = ann.invite("bo", "editor")
    (a, b) = (ann.add("a", ann.root), ann.add("b", ann.root))
    statuses = simulate(
      only: [],
      () => tasks.all(
        () => ann.move(a.appearance, b.item).status(),
        () => bo.move(b.appearance, a.item).status(),
      ),
    )
    expect (statuses, ann.drawing()) is ((200, 409), "b(a)") | ((409, 200), "a(b)")
  })
}

test "an indent or an outdent that's sent twice from the same copy moves the line once" {
  with_server(() => {
    ann = start_plan("ann")
    (a, b) = (ann.add("a", ann.root), ann.add("b", ann.root))
    (c, d) = (ann.add("c", a.item), ann.add("d", a.item))
    _ = ann.add("e", c.item)
    for _ in 0..2 {
      _ = ann.applied(requests.indent(d.appearance, under: c.appearance))
      expect ann.drawing() == "a(c(e d)) b"
    }

    // The line lands beside the appearance that it was taken out of.
    mirror = ann.mirror(c.item, b.item)
    _ = ann.add("f", b.item)
    for _ in 0..2 {
      _ = ann.applied(requests.outdent(d.appearance, out_of: mirror.appearance))
      expect ann.drawing() == "a(c(e)) b(c(e) d f)"
    }
  })
}

test "a change goes last if the neighbor that it names has moved away" {
  with_server(() => {
    ann = start_plan("ann")
    (a, b, c) = (ann.add("a", ann.root), ann.add("b", ann.root), ann.add("c", ann.root))
    _ = ann.add("d", ann.root)
    expect ann.move(a.appearance, b.item).status() == 200
    _ = ann.applied(requests.move(c.appearance, ann.root, :before(a.appearance)))
    expect ann.drawing() == "b(a) d c"
  })
}

test "a text changes in every appearance, unless its editor hasn't seen the latest" {
  with_server(() => {
    ann = start_plan("ann")
    a = ann.add("a", ann.root)
    _ = ann.mirror(a.item, ann.root)
    _ = ann.complete(a.item)  // This doesn't make anyone's copy of the text stale.
    expect ann.rewrite(a.item, "b", 1).int_at("text_version") == 2
    expect ann.rewrite(a.item, "b", 1).int_at("text_version") == 2
    expect ann.rewrite(a.item, "c", each(1, 3, -1)).text_at("error") == "stale_text"
    expect ann.drawing() == "b b"
  })
}

test "a change that carries no text doesn't let its sender overwrite one that they haven't seen" {
  with_server(() => {
    ann = start_plan("ann")
    bo = ann.invite("bo", "editor")
    a = ann.add("a", ann.root)
    _ = bo.rewrite(a.item, "bo", 1)

    // Ann's copy still says "a". Her client keeps any version that a reply gives it.
    reply = if each(true, false) { ann.complete(a.item) } else { ann.convert(a.item, task: false) }
    expect reply.status() == 200
    version = if reply.contains("text_version") { reply.int_at("text_version") } else { 1 }
    expect ann.rewrite(a.item, "ann", version).status() == 409
    expect ann.drawing() == "bo"
  })
}

test "when two editors rewrite the same text, only one succeeds" {
  with_server(() => {
    ann = start_plan("ann")
    bo = ann.invite("bo", "editor")
    a = ann.add("a", ann.root)
    statuses = simulate(
      only: [],
      () => tasks.all(
        () => ann.rewrite(a.item, "ann", 1).status(),
        () => bo.rewrite(a.item, "bo", 1).status(),
      ),
    )
    expect (statuses, ann.drawing()) is ((200, 409), "ann") | ((409, 200), "bo")
  })
}

test "a task can be completed and reopened, and a heading can't" {
  with_server(() => {
    ann = start_plan("ann")
    a = ann.add("a", ann.root)
    for _ in 0..2 { expect ann.complete(a.item).status() == 200 }
    expect ann.convert(a.item, task: true).status() == 200
    expect ann.get("").text_at("items.1.status") == "done"
    expect ann.complete(a.item, done: false).status() == 200
    expect ann.get("").text_at("items.1.status") == "open"

    expect ann.convert(a.item, task: false).status() == 200
    expect ann.complete(a.item).text_at("error") == "not_a_task"
    expect ann.get("").text_at("items.1.status") == "heading"
  })
}

test "deleting one appearance leaves the other whole, even if it was the first" {
  with_server(() => {
    ann = start_plan("ann")
    (project, person) = (ann.add("project", ann.root), ann.add("person", ann.root))
    launch = ann.add("launch", project.item)
    step = ann.add("step", launch.item)
    mirror = ann.mirror(launch.item, person.item)
    for _ in 0..2 { expect ann.delete(launch.appearance).status() == 200 }
    expect ann.drawing() == "project person(launch(step))"
    expect ann.complete(step.item).status() == 200
    expect ann.get("/items/{step.item}").json_at("deleted") == "false"

    expect ann.delete(mirror.appearance).status() == 200
    expect ann.drawing() == "project person"
    expect ann.get("").json_at("items.0.progress") == `{"done":0,"total":2}`
    expect ann.get("/items/{step.item}").json_at("deleted") == "true"
    expect ann.complete(step.item).status() == 202
  })
}

test "deleting an item everywhere leaves what's under it wherever else that appears" {
  with_server(() => {
    ann = start_plan("ann")
    (a, b) = (ann.add("a", ann.root), ann.add("b", ann.root))
    _ = ann.mirror(ann.add("c", a.item).item, b.item)
    _ = ann.mirror(a.item, b.item)
    expect start_plan("eve").delete_everywhere(a.item).status() == 404
    for _ in 0..2 { expect ann.delete_everywhere(a.item).status() == 200 }
    expect ann.delete_everywhere(ann.root).text_at("error") == "is_root"
    expect ann.drawing() == "b(c)"
  })
}

test "a deleted appearance still marks a place, but no longer blocks a move" {
  with_server(() => {
    ann = start_plan("ann")
    (a, b) = (ann.add("a", ann.root), ann.add("b", ann.root))
    _ = ann.delete(ann.mirror(b.item, a.item).appearance)
    expect ann.move(a.appearance, b.item).status() == 200

    _ = ann.add("d", ann.root)
    _ = ann.delete(b.appearance)
    _ = ann.add("c", ann.root, :after(b.appearance))
    expect ann.drawing() == "c d"
  })
}
