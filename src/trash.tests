import tasks
import server/scenarios { kill, start }
import ./requests
import ./scenes {
  Placed, Plan, Website, conflict, entry_of, sign_up, start_plan, start_website,
  start_with_site_deleted, with_server,
}
import ./structure { Spot }

with scenarios

test "an owner restores a branch whole, in its old place" {
  with_server(() => {
    ann = start_plan("ann")
    bo = ann.invite("bo", "editor")
    (_, b, _) = (ann.add("a", ann.root), ann.add("b", ann.root), ann.add("c", ann.root))
    _ = ann.add("inner", b.item)
    _ = bo.delete(b.appearance)
    _ = ann.delete(b.appearance)
    trash = bo.get("/trash")
    expect trash.int_at("entries.size") == 1
    expect trash.text_at("entries.0.text") == "b" and trash.text_at("entries.0.by") == "bo"

    expect bo.restore(b.appearance).status() == 403
    expect ann.restore(b.appearance).status() == 200
    expect ann.restore(b.appearance).text_at("error") == "not_in_trash"
    expect ann.drawing() == "a b(inner) c"
    expect ann.get("/trash").int_at("entries.size") == 0
  })
}

test "a branch whose old place is gone, or is now inside it, can be restored elsewhere" {
  with_server(() => {
    ann = start_plan("ann")
    a = ann.add("a", ann.root)
    b = ann.add("b", a.item)
    _ = ann.mirror(b.item, ann.root)
    _ = ann.delete(b.appearance)
    _ = ann.delete(a.appearance)
    expect ann.restore(b.appearance).text_at("error") == "parent_deleted"

    expect ann.restore(a.appearance, under: b.item).status() == 200
    expect ann.restore(b.appearance).text_at("error") == "inside_itself"
    expect ann.restore(b.appearance, under: ann.root).status() == 200
    expect ann.drawing() == "b(a) b(a)"
  })
}

test "emptying the trash keeps what still appears somewhere" {
  with_server(() => {
    ann = start_plan("ann")
    a = ann.add("a", ann.root)
    (kept, lost) = (ann.add("kept", a.item), ann.add("lost", a.item))
    _ = ann.add("inner", kept.item)
    _ = ann.mirror(kept.item, ann.root)
    _ = ann.delete(a.appearance)
    expect ann.invite("bo", "editor").empty_trash().status() == 403
    expect ann.empty_trash().status() == 204

    expect ann.drawing() == "kept(inner)"
    expect ann.get("/trash").int_at("entries.size") == 0
    expect ann.restore(a.appearance).status() == 404
    expect ann.get("/items/{lost.item}").status() == 404
    expect ann.move(kept.appearance, ann.root).status() == 202
  })
}

test "the trash comes in pages, with the latest first" {
  with_server(() => {
    ann = start_plan("ann")
    (a, b) = (ann.add("a", ann.root), ann.add("b", ann.root))
    for each in [b, a] {
      _ = ann.delete(each.appearance)
      scenarios.wait(1s)
    }

    first = ann.get("/trash?limit=1")
    second = ann.get("/trash?limit=1&from={first.text_at("next")}")
    expect first.text_at("entries.0.text") == "a" and second.text_at("entries.0.text") == "b"
    expect second.json_at("next") == "null"
  })
}

test "the trash is in the order of deletion, even if the clock stands still or is set back" {
  with_server(() => {
    ann = start_plan("ann")
    outer = ann.add("outer", ann.root)
    inner = ann.add("inner", outer.item)
    _ = ann.delete(inner.appearance)

    // After a small step back, the store gives both deletions the same time.
    scenarios.move_clock(each(-1s, -1h))
    _ = ann.delete(outer.appearance)

    // So an owner can undo them by going down the list.
    for appearance in ann.listed("trash", "appearance") {
      expect ann.restore(appearance).status() == 200
    }

    expect ann.drawing() == "outer(inner)"
  })
}

test "the trash isn't emptied while an entry names something in it, though other entries may wait" {
  with_server(() => {
    Website { ann, bo, site, pictures, .. } = start_with_site_deleted()
    entry = entry_of(bo.complete(pictures.item))
    expect conflict(ann.empty_trash()) == "recovery_waiting"
    expect ann.listed("trash", "text") == ["Site"]

    _ = ann.restore(site.appearance)
    unwanted = ann.add("Old", ann.root)
    _ = ann.delete(unwanted.appearance)
    expect ann.empty_trash().status() == 204
    expect ann.get("/items/{unwanted.item}").status() == 404
    expect ann.apply(entry).status() == 200
    expect ann.get("").json_at("items.0.progress") == `{"done":1,"total":1}`
  })
}

test "a move into a deleted branch holds up emptying until it's dismissed" {
  with_server(() => {
    Website { ann, bo, site, .. } = start_with_site_deleted()
    post = ann.add("Post", ann.root)
    entry = entry_of(bo.move(post.appearance, site.item))
    expect conflict(ann.empty_trash()) == "recovery_waiting"
    expect ann.dismiss(entry).status() == 204
    expect ann.empty_trash().status() == 204
    expect ann.drawing() == "People Post"
  })
}

test "a gathered deletion holds up emptying, even once its line is in the trash" {
  with_server(() => {
    Website { ann, bo, site, pictures, .. } = start_with_site_deleted()
    _ = entry_of(
      if each(true, false) {
        bo.delete(pictures.appearance)
      } else {
        bo.delete_everywhere(pictures.item)
      }
    )
    _ = ann.restore(site.appearance)
    _ = ann.delete(pictures.appearance)
    expect conflict(ann.empty_trash()) == "recovery_waiting"
  })
}

test "an entry's neighbor doesn't hold up emptying" {
  with_server(() => {
    Website { ann, bo, site, pictures, .. } = start_with_site_deleted()
    spot = each(Spot.before(pictures.appearance), Spot.after(pictures.appearance))
    entry = entry_of(bo.send(requests.add("Captions", site.item, spot)))
    _ = ann.restore(site.appearance)
    _ = ann.delete(pictures.appearance)
    expect ann.empty_trash().status() == 204
    expect ann.apply(entry).status() == 200
    expect ann.drawing() == "Site(Captions) People"
  })
}

test "the text of what was removed isn't kept, and removing the outline forgets its ids" {
  with_server(() => {
    Website { ann, site, pictures, .. } = start_with_site_deleted()
    expect is_in_a_row("Pictures")
    expect ann.empty_trash().status() == 204
    expect is_in_a_row(pictures.item) and not is_in_a_row("Pictures")

    expect ann.remove_outline().status() == 204
    for id in [site.item, site.appearance, pictures.item, pictures.appearance] {
      expect not is_in_a_row(id)
    }
  })
}

fn is_in_a_row(text: Str) -> Bool {
  scenarios.stored_rows().any(row => row.key.contains(text) or row.value.contains(text))
}

// ## Removing one branch

// A Website that has grown to "Site(Pictures(Captions)) People(Notes) Post".
data Grown {
  ann: Plan,
  bo: Plan,
  site: Placed,
  people: Placed,
  pictures: Placed,
  captions: Placed,
  notes: Placed,
  post: Placed,
}

fn grow_website() -> Grown {
  Website { ann, bo, site, people, pictures } = start_website()
  captions = ann.add("Captions", pictures.item)
  notes = ann.add("Notes", people.item)
  Grown { ann, bo, site, people, pictures, captions, notes, post: ann.add("Post", ann.root) }
}

fn delete_each(plan: Plan, lines: [Placed]) {
  for line in lines { expect plan.delete(line.appearance).status() == 200 }
}

test "one branch is removed for good, and the rest of the trash stays" {
  with_server(() => {
    Grown { ann, site, people, notes, post, .. } = grow_website()
    delete_each(ann, [site, people, post])
    expect is_in_a_row("Notes")
    expect ann.remove_for_good(people.appearance).status() == 204
    kill()
    start([])

    expect ann.listed("trash", "text") == ["Post", "Site"]
    for line in [people, notes] { expect ann.get("/items/{line.item}").status() == 404 }
    expect not is_in_a_row("Notes")
    expect ann.restore(people.appearance).status() == 404
    expect ann.restore(site.appearance).status() == 200
    expect ann.progress(ann.root) == "0 of 2"
  })
}

test "lines that were deleted earlier from inside a branch are removed with it" {
  with_server(() => {
    Grown { ann, site, pictures, captions, .. } = grow_website()
    delete_each(ann, [pictures, site])
    expect ann.remove_for_good(site.appearance).status() == 204
    expect ann.listed("trash", "text").is_empty()
    for line in [site, pictures, captions] { expect ann.get("/items/{line.item}").status() == 404 }
    expect ann.restore(pictures.appearance).status() == 404
    expect ann.progress(ann.root) == "0 of 2"
  })
}

test "a branch is removed from inside a deleted one, which can still be restored" {
  with_server(() => {
    Grown { ann, site, pictures, captions, .. } = grow_website()
    delete_each(ann, [pictures, site])
    expect ann.remove_for_good(pictures.appearance).status() == 204
    expect ann.listed("trash", "text") == ["Site"]
    expect ann.get("/items/{captions.item}").status() == 404
    expect ann.restore(site.appearance).status() == 200
    expect ann.drawing() == "Site People(Notes) Post"
  })
}

test "only an owner removes a branch, and only one that the trash lists" {
  with_server(() => {
    Grown { ann, bo, site, pictures, post, .. } = grow_website()
    delete_each(ann, [site])
    for member in [bo, ann.invite("cy", "viewer")] {
      expect member.remove_for_good(site.appearance).status() == 403
    }

    expect Plan { ..ann, client: sign_up("eve") }.remove_for_good(site.appearance).status() == 404
    for line in [post, pictures] {
      expect conflict(ann.remove_for_good(line.appearance)) == "not_in_trash"
    }

    // An empty id mustn't be taken for emptying the trash.
    for id in [site.item, ann.root, "made-up", ""] {
      expect ann.remove_for_good(id).status() == 404
    }

    expect ann.listed("trash", "text") == ["Site"]

    for _ in 0..2 {
      expect ann.with_key("the-key").remove_for_good(site.appearance).status() == 204
    }

    expect ann.remove_for_good(site.appearance).status() == 404
  })
}

test "a late edit to a removed branch is gathered, and is gone" {
  with_server(() => {
    Grown { ann, bo, site, pictures, captions, .. } = grow_website()
    delete_each(ann, [site])
    expect ann.remove_for_good(site.appearance).status() == 204
    entry = entry_of(bo.complete(pictures.item))
    expect conflict(ann.apply(entry)) == "gone"
    expect ann.listed("recovery", "id") == [entry]
    expect bo.delete(captions.appearance).status() == 404
  })
}

test "a removed branch stops counting toward the quota at once" {
  set_time_limit(120s)
  with_server(() => {
    Grown { ann, bo, site, people, .. } = grow_website()
    for count in 6..10_000 by 200 {
      adds = List.filled(min(10_000 - count, 200), requests.add("Task", people.item))
      expect bo.batch(adds).status() == 200
    }

    one_more = requests.add("More", ann.root)
    delete_each(ann, [site])
    expect bo.send(one_more).status() == 409
    expect ann.remove_for_good(site.appearance).status() == 204
    expect bo.batch(List.filled(3, one_more)).status() == 200
    expect bo.send(one_more).status() == 409
  })
}

test "what also appears outside a removed branch stays whole, until that's removed too" {
  with_server(() => {
    Grown { ann, site, pictures, captions, people, .. } = grow_website()
    mirror = ann.mirror(pictures.item, people.item)
    credits = ann.add("Credits", pictures.item)

    // The mirror is live, is in the trash, or is inside another deleted branch.
    var others: List<Placed> = [credits]
    if each(false, true) { others.push(mirror) }
    if each(false, true) { others.push(people) }
    delete_each(ann, others + [site])
    expect ann.remove_for_good(site.appearance).status() == 204
    expect ann.delete(pictures.appearance).status() == 404
    expect ann.listed("trash", "appearance") == others.reversed().map(line => line.appearance)
    for line in others.reversed() { expect ann.restore(line.appearance).status() == 200 }
    expect ann.drawing() == "People(Notes Pictures(Captions Credits)) Post"

    delete_each(ann, [mirror])
    expect ann.remove_for_good(mirror.appearance).status() == 204
    expect ann.get("/items/{captions.item}").status() == 404
  })
}

test "a loop through the trash doesn't keep a removed branch" {
  with_server(() => {
    Grown { ann, site, pictures, captions, .. } = grow_website()
    mirror = ann.mirror(pictures.item, ann.root)
    delete_each(ann, [pictures])
    expect ann.move(site.appearance, pictures.item).status() == 200
    delete_each(ann, [mirror])
    expect ann.remove_for_good(mirror.appearance).status() == 204
    expect ann.listed("trash", "text").is_empty()
    for line in [site, pictures, captions] { expect ann.get("/items/{line.item}").status() == 404 }
  })
}

test "a branch isn't removed while an entry names something that would go, though others may wait" {
  with_server(() => {
    Grown { ann, bo, site, pictures, captions, people, notes, .. } = grow_website()
    _ = ann.mirror(notes.item, site.item)
    delete_each(ann, [site, people])
    other = entry_of(bo.complete(notes.item))
    change = each(
      requests.complete(captions.item),
      requests.move(site.appearance, ann.root),
      requests.delete(pictures.appearance),
    )
    entry = entry_of(if each(false, true) { bo.batch([change]) } else { bo.send(change) })
    expect conflict(ann.remove_for_good(site.appearance)) == "recovery_waiting"
    expect ann.listed("trash", "text") == ["People", "Site"] and ann.progress(site.item) == "0 of 3"

    expect ann.dismiss(entry).status() == 204
    expect ann.remove_for_good(site.appearance).status() == 204
    expect ann.restore(people.appearance).status() == 200
    expect ann.apply(other).status() == 200
    expect ann.progress(ann.root) == "1 of 2"
  })
}

test "a removal that races a restore and an edit either takes the whole branch or leaves it whole" {
  with_server(() => {
    Grown { ann, bo, site, pictures, .. } = grow_website()
    cy = ann.invite("cy", "owner")
    delete_each(ann, [site])
    replies = simulate(only: [], () => tasks.map_index(3, i => match i {
      0 => ann.remove_for_good(site.appearance)
      1 => cy.restore(site.appearance)
      else => bo.complete(pictures.item)
    }))

    (removed, restored, edited) = (replies[0], replies[1], replies[2])
    if removed.status() == 204 {
      expect restored.status() == 404 and conflict(ann.apply(entry_of(edited))) == "gone"
      expect ann.drawing() == "People(Notes) Post"
    } else {
      expect restored.status() == 200
      expect (conflict(removed), edited.status()) is ("not_in_trash", 200 | 202)
        | ("recovery_waiting", 202)
      if edited.status() == 202 { expect ann.apply(entry_of(edited)).status() == 200 }
      expect ann.drawing() == "Site(Pictures(Captions)) People(Notes) Post"
      expect ann.progress(site.item) == "1 of 2"
    }
  })
}
