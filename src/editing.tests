import server/scenarios
import ./scenes { start_plan, with_server }

with scenarios

test "an item is added last, or beside a sibling" {
  with_server(() => {
    ann = start_plan("ann")
    b = ann.add(ann.root, "b")
    _ = ann.add(ann.root, "d")
    _ = ann.add(b.item, "inner")
    _ = ann.applied(`{"type":"add","text":"a","to":{"parent":"$","before":"$"}}`, [
      ann.root,
      b.appearance,
    ])
    _ = ann.applied(`{"type":"add","text":"c","to":{"parent":"$","after":"$"}}`, [
      ann.root,
      b.appearance,
    ])
    expect ann.drawing() == "a b(inner) c d"
    expect ann.get("/items/{b.item}").int_at("items.size") == 2
  })
}

test "the order holds when there's no room left between two positions" {
  with_server(() => {
    ann = start_plan("ann")
    _ = ann.add(ann.root, "0")
    last = ann.add(ann.root, "60")
    for i in 1..60 {
      _ = ann.applied(`{"type":"add","text":"$","to":{"parent":"$","before":"$"}}`, [
        "{i}",
        ann.root,
        last.appearance,
      ])
    }

    expect ann.drawing() == List.filled_by(61, i => "{i}").join(" ")
  })
}

test "an item is refused if it's malformed, from a viewer, or under another outline's item" {
  with_server(() => {
    (ann, eve) = (start_plan("ann"), start_plan("eve"))
    add = `{"type":"add","text":"$","to":{"parent":"$"}}`
    expect ann.send(add, ["x".repeat(1_001), ann.root]).status() == 400
    expect ann.send(`{"type":"add","text":"","to":{"parent":"$","before":"a","after":"b"}}`, [
      ann.root,
    ]).status() == 400
    expect ann.invite("bo", "viewer").send(add, ["x", ann.root]).status() == 403
    expect eve.send(add, ["x", ann.root]).status() == 404
    expect eve.get("/items/{ann.root}").status() == 404
    expect ann.drawing() == ""
  })
}
