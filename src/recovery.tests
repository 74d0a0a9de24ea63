import random
import tasks
import server/scenarios { kill, start }
import ./model { Line, Model, Sent, Thing }
import ./requests
import ./scenes {
  Plan, Website, conflict, entry_of, new_outline, start_plan, start_with_site_deleted, with_server,
}

with scenarios

test "an edit to something deleted is gathered, and an owner applies it after a restore" {
  with_server(() => {
    ann = start_plan("ann")
    bo = ann.invite("bo", "editor")
    a = ann.add("a", ann.root)
    b = ann.add("b", a.item)
    _ = ann.delete(a.appearance)
    entry = entry_of(bo.rewrite(b.item, "late", 1))
    listed = bo.get("/recovery")
    expect listed.text_at("entries.0.by") == "bo"
      and listed.text_at("entries.0.change.text") == "late"
    expect ann.apply(entry).text_at("error") == "still_deleted"

    _ = ann.restore(a.appearance)
    expect ann.drawing() == "a(b)"
    expect bo.apply(entry).status() == 403
    expect ann.apply(entry).status() == 200
    expect ann.apply(entry).status() == 404
    expect ann.drawing() == "a(late)"
    expect ann.get("/recovery").int_at("entries.size") == 0
  })
}

test "a gathered text doesn't overwrite a newer one, and stays until an owner dismisses it" {
  with_server(() => {
    ann = start_plan("ann")
    a = ann.add("a", ann.root)
    _ = ann.delete(a.appearance)
    entry = entry_of(ann.rewrite(a.item, "late", 1))
    _ = ann.restore(a.appearance)
    _ = ann.rewrite(a.item, "newer", 1)
    expect ann.apply(entry).text_at("error") == "stale_text"

    _ = ann.delete(a.appearance)
    expect conflict(ann.empty_trash()) == "recovery_waiting"
    expect conflict(ann.apply(entry)) == "still_deleted"
    expect ann.get("/recovery").text_at("entries.0.change.text") == "late"
    expect ann.invite("bo", "editor").dismiss(entry).status() == 403
    expect ann.dismiss(entry).status() == 204
    expect ann.get("/recovery").int_at("entries.size") == 0
  })
}

test "a live branch that's moved into a deleted one stays where it is" {
  with_server(() => {
    ann = start_plan("ann")
    (a, b) = (ann.add("a", ann.root), ann.add("b", ann.root))
    _ = ann.delete(a.appearance)
    expect ann.move(b.appearance, a.item).status() == 202
    expect ann.move(a.appearance, "unknown").status() == 404
    expect ann.drawing() == "b"
  })
}

test "an edit that races a deletion is either applied or gathered" {
  with_server(() => {
    ann = start_plan("ann")
    bo = ann.invite("bo", "editor")
    a = ann.add("a", ann.root)
    (_, status) = simulate(
      only: [],
      () => tasks.all(
        () => ann.delete(a.appearance).status(),
        () => bo.rewrite(a.item, "new", 1).status(),
      ),
    )
    _ = ann.restore(a.appearance)
    gathered = ann.get("/recovery").int_at("entries.size")
    expect (status, ann.drawing(), gathered) is (200, "new", 0) | (202, "a", 1)
  })
}

test "an editor's rewrites from one copy are applied one after another, even across a restart" {
  with_server(() => {
    Website { ann, bo, site, pictures, .. } = start_with_site_deleted()
    entries = ["Two", "Three", "Four"].map(text => entry_of(bo.rewrite(pictures.item, text, 1)))
    _ = ann.restore(site.appearance)
    expect ann.apply(entries[0]).status() == 200
    expect ann.listed("recovery", "change.text_version") == ["1", "1"]

    kill()
    start([])
    for entry in entries[1..] { expect ann.apply(entry).status() == 200 }
    expect ann.text_and_version(pictures.item) == ("Four", 4)
    expect ann.listed("recovery", "id").is_empty()
    expect conflict(bo.rewrite(pictures.item, "Five", 1)) == "stale_text"
  })
}

test "an entry doesn't replace another person's entry, or a later one of its sender's" {
  with_server(() => {
    Website { ann, bo, site, pictures, .. } = start_with_site_deleted()
    cy = ann.invite("cy", "editor")
    two = entry_of(bo.rewrite(pictures.item, "Two", 1))
    cys = entry_of(cy.rewrite(pictures.item, "Cy's", 1))
    three = entry_of(bo.rewrite(pictures.item, "Three", 1))
    four = entry_of(bo.rewrite(pictures.item, "Four", 1))
    _ = ann.restore(site.appearance)
    expect ann.apply(two).status() == 200
    expect conflict(ann.apply(cys)) == "stale_text"
    expect ann.apply(four).status() == 200
    expect conflict(ann.apply(three)) == "stale_text"
    expect ann.text_and_version(pictures.item) == ("Four", 3)
    expect ann.listed("recovery", "change.text") == ["Cy's", "Three"]
  })
}

test "an entry doesn't replace a text that was written after its sender's earlier entry" {
  with_server(() => {
    Website { ann, bo, site, pictures, .. } = start_with_site_deleted()
    cy = ann.invite("cy", "editor")
    entries = ["Two", "Three"].map(text => entry_of(bo.rewrite(pictures.item, text, 1)))
    _ = ann.restore(site.appearance)
    expect ann.apply(entries[0]).status() == 200
    expect cy.rewrite(pictures.item, "Cy's", 2).status() == 200
    expect conflict(ann.apply(entries[1])) == "stale_text"
    expect ann.text_and_version(pictures.item) == ("Cy's", 3)
  })
}

test "an entry that changes nothing isn't the last to change a text, and a page keeps its place" {
  with_server(() => {
    ann = start_plan("ann")
    bo = ann.invite("bo", "editor")
    one = ann.add("One", ann.root)
    _ = ann.delete(one.appearance)
    entries = ["Two", "Three", "Two"].map(text => entry_of(bo.rewrite(one.item, text, 1)))
    first = ann.get("/recovery?limit=2")
    expect first.int_at("entries.size") == 2
    for at in 0..2 { expect first.text_at("entries.{at}.id") == entries[at] }

    _ = ann.restore(one.appearance)
    expect ann.apply(entries[0]).status() == 200
    second = ann.get("/recovery?limit=2&from={first.text_at("next")}")
    expect second.int_at("entries.size") == 1 and second.text_at("entries.0.id") == entries[2]

    expect ann.apply(entries[2]).int_at("text_version") == 2
    expect ann.apply(entries[1]).int_at("text_version") == 3
    expect ann.drawing() == "Three"
  })
}

// Bo and Cy rewrite one task from their own copies, while Ann deletes and restores it, and applies
// their entries in any order.
test "just the rewrites that the model allows are applied, and none replaces another's unseen text" {
  set_time_limit(120s)
  var rng = random.new(u64(each(0..30)))
  with_server(() => {
    Website { ann, bo, site, pictures, .. } = start_with_site_deleted()
    cy = ann.invite("cy", "editor")
    var model = Model {
      things: ["Plan", "Site", "Pictures"].map(text => Thing { text, is_task: text == "Pictures" }),
      lines: [
        Line { number: 0, parent: 0, item: 1, is_deleted: true },
        Line { number: 1, parent: 1, item: 2 },
      ],
    }

    var seen = Map.of_pairs([("bo", 1), ("cy", 1)]), author = "ann", entries = List<Text>()
    for _ in 0..100 {
      (name, editor) = if rng.below(3) > 0 { ("bo", bo) } else { ("cy", cy) }
      (old_text, old_version) = ann.text_and_version(pictures.item)
      var writer: Text = name, version = seen[name]
      match rng.below(10) {
        0 => if model.shows(2) {
          expect ann.delete(site.appearance).status() == model.send("ann", :delete(0))
        } else {
          expect ann.restore(site.appearance).status() == model.restore(0)
        }
        1 => seen[name] = old_version
        2 if model.shows(2) =>
          expect editor.complete(pictures.item).status() == model.send(name, :complete(2, true))
        3..=7 if model.shows(2) and not entries.is_empty() => {
          at = entries.size - 1 - rng.below(min(entries.size, 6))
          Sent { by, step, .. } = model.recovery[at]
          if step is :rewrite(_, _, sent) { (writer, version) = (by, sent) }
          status = ann.apply(entries[at]).status()
          expect status == model.apply(at)
          if status == 200 { _ = entries.remove(at) }
        }
        else => {
          text = "text {rng.below(6)}"
          reply = editor.rewrite(pictures.item, text, version)
          expect reply.status() == model.send(name, :rewrite(2, text, version))
          if reply.status() == 202 { entries.push(entry_of(reply)) }
        }
      }

      now = ann.text_and_version(pictures.item)
      expect now == (model.things[2].text, model.things[2].version)
      if now.0 != old_text {
        expect version == old_version or writer == author
        author = writer
      }
    }
  })
}

test "an edit is gathered even after the trash is emptied, and stays until it's dismissed" {
  with_server(() => {
    Website { ann, bo, site, pictures, .. } = start_with_site_deleted()
    expect ann.empty_trash().status() == 204
    kill()
    start([])

    changes = [
      requests.add("Captions", site.item, task: true),
      requests.rewrite(pictures.item, "Two", 1),
    ]
    entries = changes.map(change => entry_of(bo.send(change)))
    for at, change in changes {
      expect ann.get("/recovery").json_at("entries.{at}.change") == change
    }

    expect ann.listed("recovery", "by") == ["bo", "bo"] and ann.drawing() == "People"
    for entry in entries { expect conflict(ann.apply(entry)) == "gone" }
    expect ann.listed("recovery", "id") == entries
    expect ann.empty_trash().status() == 204
    for entry in entries { expect ann.dismiss(entry).status() == 204 }
  })
}

test "an entry that names something removed is gone, even if the rest could be restored" {
  with_server(() => {
    Website { ann, bo, site, .. } = start_with_site_deleted()
    _ = ann.empty_trash()
    post = ann.add("Post", ann.root)
    _ = ann.delete(post.appearance)
    entry = entry_of(bo.move(post.appearance, site.item))
    expect conflict(ann.apply(entry)) == "gone"
    expect conflict(ann.empty_trash()) == "recovery_waiting"
  })
}

test "what was removed can't be read, restored or deleted, and no other id is taken for it" {
  with_server(() => {
    Website { ann, bo, site, pictures, .. } = start_with_site_deleted()
    expect ann.empty_trash().status() == 204
    other = Plan { ..ann, root: new_outline(ann.client, "Other").text_at("id") }
    for reply in [
      ann.get("/items/{site.item}"),
      ann.restore(site.appearance),
      bo.delete(pictures.appearance),
      bo.delete_everywhere(pictures.item),
      bo.send(requests.mirror(pictures.item, "made-up")),
      other.complete(pictures.item),

      // These give an appearance's id for an item's, and the other way round.
      bo.complete(pictures.appearance),
      bo.move(pictures.item, ann.root),
    ] {
      expect reply.status() == 404
    }

    for plan in [ann, other] { expect plan.listed("recovery", "id").is_empty() }
  })
}

test "an edit that races the emptying of the trash is gathered, whichever comes first" {
  with_server(() => {
    Website { ann, bo, pictures, .. } = start_with_site_deleted()
    (emptied, entry) = simulate(
      only: [],
      () => tasks.all(() => ann.empty_trash().status(), () => entry_of(bo.complete(pictures.item))),
    )
    expect (emptied, conflict(ann.apply(entry))) is (204, "gone") | (409, "still_deleted")
  })
}

test "moving or completing what's in a deleted branch changes nothing" {
  with_server(() => {
    Website { ann, bo, site, pictures, .. } = start_with_site_deleted()
    before = ann.get("/items/{site.item}").body
    expect bo.move(pictures.appearance, ann.root).status() == 202
    expect bo.complete(pictures.item).status() == 202
    expect ann.drawing() == "People"

    branch = ann.get("/items/{site.item}")
    expect branch.text_at("items.0.children.0.item") == pictures.item
    expect branch.text_at("items.1.status") == "open" and branch.body == before
  })
}
