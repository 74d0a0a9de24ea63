import tasks
import server/scenarios
import ./scenes { start_plan, with_server }

with scenarios

test "an edit to something deleted is gathered, and an owner applies it after a restore" {
  with_server(() => {
    ann = start_plan("ann")
    bo = ann.invite("bo", "editor")
    a = ann.add(ann.root, "a")
    b = ann.add(a.item, "b")
    _ = ann.remove(a.appearance)
    late = bo.rewrite(b.item, "late", 1)
    expect late.status() == 202
    entry = "/recovery/{late.text_at("recovery")}"
    listed = bo.get("/recovery")
    expect listed.text_at("entries.0.by") == "bo"
      and listed.text_at("entries.0.change.text") == "late"
    expect ann.post("{entry}/apply", "").text_at("error") == "still_deleted"

    _ = ann.restore(a.appearance)
    expect ann.drawing() == "a(b)"
    expect bo.post("{entry}/apply", "").status() == 403
    expect ann.post("{entry}/apply", "").status() == 200
    expect ann.post("{entry}/apply", "").status() == 404
    expect ann.drawing() == "a(late)"
    expect ann.get("/recovery").int_at("entries.size") == 0
  })
}

test "a gathered text doesn't overwrite a newer one, and stays until an owner dismisses it" {
  with_server(() => {
    ann = start_plan("ann")
    a = ann.add(ann.root, "a")
    _ = ann.remove(a.appearance)
    entry = "/recovery/{ann.rewrite(a.item, "late", 1).text_at("recovery")}"
    _ = ann.restore(a.appearance)
    _ = ann.rewrite(a.item, "newer", 1)
    expect ann.post("{entry}/apply", "").text_at("error") == "stale_text"

    _ = ann.remove(a.appearance)
    _ = ann.delete("/trash")
    expect ann.post("{entry}/apply", "").status() == 404
    expect ann.get("/recovery").text_at("entries.0.change.text") == "late"
    expect ann.invite("bo", "editor").delete(entry).status() == 403
    expect ann.delete(entry).status() == 204
    expect ann.get("/recovery").int_at("entries.size") == 0
  })
}

test "a live branch that's moved into a deleted one stays where it is" {
  with_server(() => {
    ann = start_plan("ann")
    (a, b) = (ann.add(ann.root, "a"), ann.add(ann.root, "b"))
    _ = ann.remove(a.appearance)
    expect ann.move(b.appearance, a.item).status() == 202
    expect ann.move(a.appearance, "unknown").status() == 404
    expect ann.drawing() == "b"
  })
}

test "an edit that races a deletion is either applied or gathered" {
  with_server(() => {
    ann = start_plan("ann")
    bo = ann.invite("bo", "editor")
    a = ann.add(ann.root, "a")
    (_, status) = simulate(
      only: [],
      () => tasks.all(
        () => ann.remove(a.appearance).status(),
        () => bo.rewrite(a.item, "new", 1).status(),
      ),
    )
    _ = ann.restore(a.appearance)
    gathered = ann.get("/recovery").int_at("entries.size")
    expect (status, ann.drawing(), gathered) is (200, "new", 0) | (202, "a", 1)
  })
}
