import server/scenarios
import ./scenes { DeletedSite, conflict, delete_site, entry_of, start_plan, with_server }

with scenarios

test "an owner restores a branch whole, in its old place" {
  with_server(() => {
    ann = start_plan("ann")
    bo = ann.invite("bo", "editor")
    (_, b, _) = (ann.add(ann.root, "a"), ann.add(ann.root, "b"), ann.add(ann.root, "c"))
    _ = ann.add(b.item, "inner")
    _ = bo.remove(b.appearance)
    _ = ann.remove(b.appearance)
    trash = bo.get("/trash")
    expect trash.int_at("entries.size") == 1
    expect trash.text_at("entries.0.text") == "b" and trash.text_at("entries.0.by") == "bo"

    expect bo.restore(b.appearance).status() == 403
    expect ann.restore(b.appearance).status() == 200
    expect ann.restore(b.appearance).text_at("error") == "not_in_trash"
    expect ann.drawing() == "a b(inner) c"
    expect ann.get("/trash").int_at("entries.size") == 0
  })
}

test "a branch whose old place is gone, or is now inside it, can be restored elsewhere" {
  with_server(() => {
    ann = start_plan("ann")
    a = ann.add(ann.root, "a")
    b = ann.add(a.item, "b")
    _ = ann.mirror(b.item, ann.root)
    _ = ann.remove(b.appearance)
    _ = ann.remove(a.appearance)
    expect ann.restore(b.appearance).text_at("error") == "parent_deleted"

    expect ann.restore(a.appearance, under: b.item).status() == 200
    expect ann.restore(b.appearance).text_at("error") == "inside_itself"
    expect ann.restore(b.appearance, under: ann.root).status() == 200
    expect ann.drawing() == "b(a) b(a)"
  })
}

test "emptying the trash keeps what still appears somewhere" {
  with_server(() => {
    ann = start_plan("ann")
    a = ann.add(ann.root, "a")
    (kept, lost) = (ann.add(a.item, "kept"), ann.add(a.item, "lost"))
    _ = ann.add(kept.item, "inner")
    _ = ann.mirror(kept.item, ann.root)
    _ = ann.remove(a.appearance)
    expect ann.invite("bo", "editor").delete("/trash").status() == 403
    expect ann.delete("/trash").status() == 204

    expect ann.drawing() == "kept(inner)"
    expect ann.get("/trash").int_at("entries.size") == 0
    expect ann.restore(a.appearance).status() == 404
    expect ann.get("/items/{lost.item}").status() == 404
    expect ann.move(kept.appearance, ann.root).status() == 202
  })
}

test "the trash comes in pages, with the latest first" {
  with_server(() => {
    ann = start_plan("ann")
    (a, b) = (ann.add(ann.root, "a"), ann.add(ann.root, "b"))
    for each in [b, a] {
      _ = ann.remove(each.appearance)
      scenarios.wait(1s)
    }

    first = ann.get("/trash?limit=1")
    second = ann.get("/trash?limit=1&from={first.text_at("next")}")
    expect first.text_at("entries.0.text") == "a" and second.text_at("entries.0.text") == "b"
    expect second.json_at("next") == "null"
  })
}

test "the trash is in the order of deletion, even if the clock stands still or is set back" {
  with_server(() => {
    ann = start_plan("ann")
    outer = ann.add(ann.root, "outer")
    inner = ann.add(outer.item, "inner")
    _ = ann.remove(inner.appearance)

    // After a small step back, the store gives both deletions the same time.
    scenarios.move_clock(each(-1s, -1h))
    _ = ann.remove(outer.appearance)

    // So an owner can undo them by going down the list.
    for appearance in ann.listed("trash", "appearance") {
      expect ann.restore(appearance).status() == 200
    }

    expect ann.drawing() == "outer(inner)"
  })
}

test "the trash isn't emptied while an entry names something in it, though other entries may wait" {
  with_server(() => {
    DeletedSite { ann, bo, site, pictures, .. } = delete_site()
    entry = entry_of(bo.complete(pictures.item))
    expect conflict(ann.delete("/trash")) == "recovery_waiting"
    expect ann.listed("trash", "text") == ["Site"]

    _ = ann.restore(site.appearance)
    unwanted = ann.add(ann.root, "Old")
    _ = ann.remove(unwanted.appearance)
    expect ann.delete("/trash").status() == 204
    expect ann.get("/items/{unwanted.item}").status() == 404
    expect ann.apply(entry).status() == 200
    expect ann.get("").json_at("items.0.progress") == `{"done":1,"total":1}`
  })
}

test "a move into a deleted branch holds up emptying until it's dismissed" {
  with_server(() => {
    DeletedSite { ann, bo, site, .. } = delete_site()
    post = ann.add(ann.root, "Post")
    entry = entry_of(bo.move(post.appearance, site.item))
    expect conflict(ann.delete("/trash")) == "recovery_waiting"
    expect ann.delete("/recovery/{entry}").status() == 204
    expect ann.delete("/trash").status() == 204
    expect ann.drawing() == "Post"
  })
}

test "a gathered deletion holds up emptying, even once its line is in the trash" {
  with_server(() => {
    DeletedSite { ann, bo, site, pictures, .. } = delete_site()
    _ = entry_of(
      if each(true, false) {
        bo.remove(pictures.appearance)
      } else {
        bo.remove_everywhere(pictures.item)
      }
    )
    _ = ann.restore(site.appearance)
    _ = ann.remove(pictures.appearance)
    expect conflict(ann.delete("/trash")) == "recovery_waiting"
  })
}

test "an entry's neighbor doesn't hold up emptying" {
  with_server(() => {
    DeletedSite { ann, bo, site, pictures, .. } = delete_site()
    add = `{"type":"add","text":"Captions","to":{"parent":"$","$":"$"}}`
    entry = entry_of(bo.send(add, [site.item, each("before", "after"), pictures.appearance]))
    _ = ann.restore(site.appearance)
    _ = ann.remove(pictures.appearance)
    expect ann.delete("/trash").status() == 204
    expect ann.apply(entry).status() == 200
    expect ann.drawing() == "Site(Captions)"
  })
}

test "the text of what was removed isn't kept, and removing the outline forgets its ids" {
  with_server(() => {
    DeletedSite { ann, site, pictures, .. } = delete_site()
    expect is_in_a_row("Pictures")
    expect ann.delete("/trash").status() == 204
    expect is_in_a_row(pictures.item) and not is_in_a_row("Pictures")

    expect ann.delete("").status() == 204
    for id in [site.item, site.appearance, pictures.item, pictures.appearance] {
      expect not is_in_a_row(id)
    }
  })
}

fn is_in_a_row(text: Str) -> Bool {
  scenarios.stored_rows().any(row => row.key.contains(text) or row.value.contains(text))
}
