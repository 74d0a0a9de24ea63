import tasks
import server/scenarios { kill, start }
import ./scenes { DeletedSite, conflict, delete_site, entry_of, start_plan, with_server }

with scenarios

test "an edit to something deleted is gathered, and an owner applies it after a restore" {
  with_server(() => {
    ann = start_plan("ann")
    bo = ann.invite("bo", "editor")
    a = ann.add(ann.root, "a")
    b = ann.add(a.item, "b")
    _ = ann.remove(a.appearance)
    late = bo.rewrite(b.item, "late", 1)
    expect late.status() == 202
    entry = "/recovery/{late.text_at("recovery")}"
    listed = bo.get("/recovery")
    expect listed.text_at("entries.0.by") == "bo"
      and listed.text_at("entries.0.change.text") == "late"
    expect ann.post("{entry}/apply", "").text_at("error") == "still_deleted"

    _ = ann.restore(a.appearance)
    expect ann.drawing() == "a(b)"
    expect bo.post("{entry}/apply", "").status() == 403
    expect ann.post("{entry}/apply", "").status() == 200
    expect ann.post("{entry}/apply", "").status() == 404
    expect ann.drawing() == "a(late)"
    expect ann.get("/recovery").int_at("entries.size") == 0
  })
}

test "a gathered text doesn't overwrite a newer one, and stays until an owner dismisses it" {
  with_server(() => {
    ann = start_plan("ann")
    a = ann.add(ann.root, "a")
    _ = ann.remove(a.appearance)
    entry = "/recovery/{ann.rewrite(a.item, "late", 1).text_at("recovery")}"
    _ = ann.restore(a.appearance)
    _ = ann.rewrite(a.item, "newer", 1)
    expect ann.post("{entry}/apply", "").text_at("error") == "stale_text"

    _ = ann.remove(a.appearance)
    _ = ann.delete("/trash")
    expect ann.post("{entry}/apply", "").status() == 404
    expect ann.get("/recovery").text_at("entries.0.change.text") == "late"
    expect ann.invite("bo", "editor").delete(entry).status() == 403
    expect ann.delete(entry).status() == 204
    expect ann.get("/recovery").int_at("entries.size") == 0
  })
}

test "a live branch that's moved into a deleted one stays where it is" {
  with_server(() => {
    ann = start_plan("ann")
    (a, b) = (ann.add(ann.root, "a"), ann.add(ann.root, "b"))
    _ = ann.remove(a.appearance)
    expect ann.move(b.appearance, a.item).status() == 202
    expect ann.move(a.appearance, "unknown").status() == 404
    expect ann.drawing() == "b"
  })
}

test "an edit that races a deletion is either applied or gathered" {
  with_server(() => {
    ann = start_plan("ann")
    bo = ann.invite("bo", "editor")
    a = ann.add(ann.root, "a")
    (_, status) = simulate(
      only: [],
      () => tasks.all(
        () => ann.remove(a.appearance).status(),
        () => bo.rewrite(a.item, "new", 1).status(),
      ),
    )
    _ = ann.restore(a.appearance)
    gathered = ann.get("/recovery").int_at("entries.size")
    expect (status, ann.drawing(), gathered) is (200, "new", 0) | (202, "a", 1)
  })
}

test "an editor's rewrites from one copy are applied one after another, even across a restart" {
  with_server(() => {
    DeletedSite { ann, bo, site, pictures, .. } = delete_site()
    entries = ["Two", "Three", "Four"].map(text => entry_of(bo.rewrite(pictures.item, text, 1)))
    _ = ann.restore(site.appearance)
    expect ann.apply(entries[0]).status() == 200
    expect ann.listed("recovery", "change.text_version") == ["1", "1"]

    kill()
    start([])
    for entry in entries[1..] { expect ann.apply(entry).status() == 200 }
    expect ann.text_and_version(pictures.item) == ("Four", 4)
    expect ann.listed("recovery", "id").is_empty()
    expect conflict(bo.rewrite(pictures.item, "Five", 1)) == "stale_text"
  })
}

test "an entry doesn't replace another person's entry, or a later one of its sender's" {
  with_server(() => {
    DeletedSite { ann, bo, cy, site, pictures } = delete_site()
    two = entry_of(bo.rewrite(pictures.item, "Two", 1))
    cys = entry_of(cy.rewrite(pictures.item, "Cy's", 1))
    three = entry_of(bo.rewrite(pictures.item, "Three", 1))
    four = entry_of(bo.rewrite(pictures.item, "Four", 1))
    _ = ann.restore(site.appearance)
    expect ann.apply(two).status() == 200
    expect conflict(ann.apply(cys)) == "stale_text"
    expect ann.apply(four).status() == 200
    expect conflict(ann.apply(three)) == "stale_text"
    expect ann.text_and_version(pictures.item) == ("Four", 3)
    expect ann.listed("recovery", "change.text") == ["Cy's", "Three"]
  })
}

test "an entry doesn't replace a text that was written after its sender's earlier entry" {
  with_server(() => {
    DeletedSite { ann, bo, cy, site, pictures } = delete_site()
    entries = ["Two", "Three"].map(text => entry_of(bo.rewrite(pictures.item, text, 1)))
    _ = ann.restore(site.appearance)
    expect ann.apply(entries[0]).status() == 200
    expect cy.rewrite(pictures.item, "Cy's", 2).status() == 200
    expect conflict(ann.apply(entries[1])) == "stale_text"
    expect ann.text_and_version(pictures.item) == ("Cy's", 3)
  })
}
