import tasks
import server/scenarios
import ./scenes { start_plan, with_server }

with scenarios

test "an item is added last, or beside a sibling" {
  with_server(() => {
    ann = start_plan("ann")
    b = ann.add(ann.root, "b")
    _ = ann.add(ann.root, "d")
    _ = ann.add(b.item, "inner")
    _ = ann.applied(`{"type":"add","text":"a","to":{"parent":"$","before":"$"}}`, [
      ann.root,
      b.appearance,
    ])
    _ = ann.applied(`{"type":"add","text":"c","to":{"parent":"$","after":"$"}}`, [
      ann.root,
      b.appearance,
    ])
    expect ann.drawing() == "a b(inner) c d"
    expect ann.get("/items/{b.item}").int_at("items.size") == 2
  })
}

test "the order holds when there's no room left between two positions" {
  with_server(() => {
    ann = start_plan("ann")
    _ = ann.add(ann.root, "0")
    last = ann.add(ann.root, "60")
    for i in 1..60 {
      _ = ann.applied(`{"type":"add","text":"$","to":{"parent":"$","before":"$"}}`, [
        "{i}",
        ann.root,
        last.appearance,
      ])
    }

    expect ann.drawing() == List.filled_by(61, i => "{i}").join(" ")
  })
}

test "an item is refused if it's malformed, from a viewer, or under another outline's item" {
  with_server(() => {
    (ann, eve) = (start_plan("ann"), start_plan("eve"))
    add = `{"type":"add","text":"$","to":{"parent":"$"}}`
    expect ann.send(add, ["x".repeat(1_001), ann.root]).status() == 400
    expect ann.send(`{"type":"add","text":"","to":{"parent":"$","before":"a","after":"b"}}`, [
      ann.root,
    ]).status() == 400
    expect ann.invite("bo", "viewer").send(add, ["x", ann.root]).status() == 403
    expect eve.send(add, ["x", ann.root]).status() == 404
    expect eve.get("/items/{ann.root}").status() == 404
    expect ann.drawing() == ""
  })
}

test "mirrors share their contents, and each has its own position and folding" {
  with_server(() => {
    ann = start_plan("ann")
    (project, person) = (ann.add(ann.root, "project"), ann.add(ann.root, "person"))
    launch = ann.add(project.item, "launch")
    mirror = ann.mirror(launch.item, person.item)
    _ = ann.add(mirror.item, "test")
    expect ann.drawing() == "project(launch(test)) person(launch(test))"

    _ = ann.applied(`{"type":"collapse","appearance":"$","collapsed":true}`, [mirror.appearance])
    expect ann.move(mirror.appearance, ann.root).status() == 200
    expect ann.drawing() == "project(launch(test)) person launch(test)"
    expect ann.get("").json_at("items.0.children.2.collapsed") == "true"
    expect ann.get("/items/{project.item}").json_at("items.0.children.0.collapsed") == "false"
  })
}

test "a branch can't go inside itself, even by way of a mirror" {
  with_server(() => {
    ann = start_plan("ann")
    (a, b) = (ann.add(ann.root, "a"), ann.add(ann.root, "b"))
    c = ann.add(b.item, "c")
    _ = ann.mirror(b.item, a.item)
    for inner in [a, b, c] {
      expect ann.move(a.appearance, inner.item).text_at("error") == "inside_itself"
      for outer in [a.item, ann.root] {
        expect ann.send(`{"type":"mirror","item":"$","to":{"parent":"$"}}`, [outer, inner.item])
            .status()
          == 409
      }
    }

    expect ann.drawing() == "a(b(c)) b(c)"
  })
}

test "when two editors move two branches into each other, only one succeeds" {
  with_server(() => {
    ann = start_plan("ann")
    bo = ann.invite("bo", "editor")
    (a, b) = (ann.add(ann.root, "a"), ann.add(ann.root, "b"))
    statuses = simulate(
      only: [],
      () => tasks.all(
        () => ann.move(a.appearance, b.item).status(),
        () => bo.move(b.appearance, a.item).status(),
      ),
    )
    expect (statuses, ann.drawing()) is ((200, 409), "b(a)") | ((409, 200), "a(b)")
  })
}

test "an indent or an outdent that's sent twice from the same copy moves the line once" {
  with_server(() => {
    ann = start_plan("ann")
    (a, b) = (ann.add(ann.root, "a"), ann.add(ann.root, "b"))
    (c, d) = (ann.add(a.item, "c"), ann.add(a.item, "d"))
    _ = ann.add(c.item, "e")
    for _ in 0..2 {
      _ = ann.applied(`{"type":"indent","appearance":"$","under":"$"}`, [
        d.appearance,
        c.appearance,
      ])
      expect ann.drawing() == "a(c(e d)) b"
    }

    // The line lands beside the appearance that it was taken out of.
    mirror = ann.mirror(c.item, b.item)
    _ = ann.add(b.item, "f")
    for _ in 0..2 {
      _ = ann.applied(`{"type":"outdent","appearance":"$","out_of":"$"}`, [
        d.appearance,
        mirror.appearance,
      ])
      expect ann.drawing() == "a(c(e)) b(c(e) d f)"
    }
  })
}

test "a change goes last if the neighbor that it names has moved away" {
  with_server(() => {
    ann = start_plan("ann")
    (a, b, c) = (ann.add(ann.root, "a"), ann.add(ann.root, "b"), ann.add(ann.root, "c"))
    _ = ann.add(ann.root, "d")
    expect ann.move(a.appearance, b.item).status() == 200
    _ = ann.applied(`{"type":"move","appearance":"$","to":{"parent":"$","before":"$"}}`, [
      c.appearance,
      ann.root,
      a.appearance,
    ])
    expect ann.drawing() == "b(a) d c"
  })
}

test "a text changes in every appearance, unless its editor hasn't seen the latest" {
  with_server(() => {
    ann = start_plan("ann")
    a = ann.add(ann.root, "a")
    _ = ann.mirror(a.item, ann.root)
    _ = ann.complete(a.item)  // This doesn't make anyone's copy of the text stale.
    expect ann.rewrite(a.item, "b", 1).int_at("text_version") == 2
    expect ann.rewrite(a.item, "b", 1).int_at("text_version") == 2
    expect ann.rewrite(a.item, "c", each(1, 3, -1)).text_at("error") == "stale_text"
    expect ann.drawing() == "b b"
  })
}

test "a change that carries no text doesn't let its sender overwrite one that they haven't seen" {
  with_server(() => {
    ann = start_plan("ann")
    bo = ann.invite("bo", "editor")
    a = ann.add(ann.root, "a")
    _ = bo.rewrite(a.item, "bo", 1)

    // Ann's copy still says "a". Her client keeps any version that a reply gives it.
    reply = if each(true, false) { ann.complete(a.item) } else { ann.convert(a.item, task: false) }
    expect reply.status() == 200
    version = if reply.contains("text_version") { reply.int_at("text_version") } else { 1 }
    expect ann.rewrite(a.item, "ann", version).status() == 409
    expect ann.drawing() == "bo"
  })
}

test "when two editors rewrite the same text, only one succeeds" {
  with_server(() => {
    ann = start_plan("ann")
    bo = ann.invite("bo", "editor")
    a = ann.add(ann.root, "a")
    statuses = simulate(
      only: [],
      () => tasks.all(
        () => ann.rewrite(a.item, "ann", 1).status(),
        () => bo.rewrite(a.item, "bo", 1).status(),
      ),
    )
    expect (statuses, ann.drawing()) is ((200, 409), "ann") | ((409, 200), "bo")
  })
}

test "a task can be completed and reopened, and a heading can't" {
  with_server(() => {
    ann = start_plan("ann")
    a = ann.add(ann.root, "a")
    for _ in 0..2 { expect ann.complete(a.item).status() == 200 }
    expect ann.convert(a.item, task: true).status() == 200
    expect ann.get("").text_at("items.1.status") == "done"
    expect ann.complete(a.item, done: false).status() == 200
    expect ann.get("").text_at("items.1.status") == "open"

    expect ann.convert(a.item, task: false).status() == 200
    expect ann.complete(a.item).text_at("error") == "not_a_task"
    expect ann.get("").text_at("items.1.status") == "heading"
  })
}

test "deleting one appearance leaves the other whole, even if it was the first" {
  with_server(() => {
    ann = start_plan("ann")
    (project, person) = (ann.add(ann.root, "project"), ann.add(ann.root, "person"))
    launch = ann.add(project.item, "launch")
    step = ann.add(launch.item, "step")
    mirror = ann.mirror(launch.item, person.item)
    for _ in 0..2 { expect ann.remove(launch.appearance).status() == 200 }
    expect ann.drawing() == "project person(launch(step))"
    expect ann.complete(step.item).status() == 200
    expect ann.get("/items/{step.item}").json_at("deleted") == "false"

    expect ann.remove(mirror.appearance).status() == 200
    expect ann.drawing() == "project person"
    expect ann.get("").json_at("items.0.progress") == `{"done":0,"total":2}`
    expect ann.get("/items/{step.item}").json_at("deleted") == "true"
    expect ann.complete(step.item).status() == 202
  })
}

test "deleting an item everywhere leaves what's under it wherever else that appears" {
  with_server(() => {
    ann = start_plan("ann")
    (a, b) = (ann.add(ann.root, "a"), ann.add(ann.root, "b"))
    _ = ann.mirror(ann.add(a.item, "c").item, b.item)
    _ = ann.mirror(a.item, b.item)
    expect start_plan("eve").remove_everywhere(a.item).status() == 404
    for _ in 0..2 { expect ann.remove_everywhere(a.item).status() == 200 }
    expect ann.remove_everywhere(ann.root).text_at("error") == "is_root"
    expect ann.drawing() == "b(c)"
  })
}

test "a deleted appearance still marks a place, but no longer blocks a move" {
  with_server(() => {
    ann = start_plan("ann")
    (a, b) = (ann.add(ann.root, "a"), ann.add(ann.root, "b"))
    _ = ann.remove(ann.mirror(b.item, a.item).appearance)
    expect ann.move(a.appearance, b.item).status() == 200

    _ = ann.add(ann.root, "d")
    _ = ann.remove(b.appearance)
    _ = ann.applied(`{"type":"add","text":"c","to":{"parent":"$","after":"$"}}`, [
      ann.root,
      b.appearance,
    ])
    expect ann.drawing() == "c d"
  })
}
