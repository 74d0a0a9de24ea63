// Tests of applying and gathering a batch.
import json
import tasks
import server/scenarios { kill, start }
import ./requests { add, complete, delete, delete_everywhere, mirror, move, named, rewrite }
import ./scenes {
  Plan, Website, conflict, entry_of, refusal, start_plan, start_website, start_with_site_deleted,
  with_server,
}

with scenarios

test "a batch's changes are applied in order, and each has its usual reply" {
  with_server(() => {
    Website { ann, bo, site, people, pictures } = start_website()
    reply = bo.batch([
      move(pictures.appearance, people.item),
      rewrite(pictures.item, "Photos", 1),
      move(site.appearance, pictures.item),
    ])
    expect reply.status() == 200 and reply.int_at("results.size") == 3
    expect ann.drawing() == "People(Photos(Site))"
    expect reply.json_at("results.0") == bo.move(pictures.appearance, people.item).body
    expect reply.json_at("results.1") == bo.rewrite(pictures.item, "Photos", 1).body
  })
}

test "a batch that would put a branch inside itself changes nothing" {
  with_server(() => {
    Website { ann, bo, site, people, pictures } = start_website()
    last = mirror(people.item, pictures.item)
    reply = bo.batch([add("Post", people.item), mirror(site.item, people.item), last])
    expect refusal(reply) == "409 inside_itself changes[2]"
    expect ann.drawing() == "Site(Pictures) People"
    expect bo.batch([last]).status() == 200
  })
}

test "a batch can't edit what it has deleted, unless that still appears somewhere" {
  with_server(() => {
    Website { ann, bo, site, people, pictures } = start_website()
    changes: List<Text> = [delete(site.appearance), complete(pictures.item)]
    expect refusal(bo.batch(changes)) == "409 deleted_in_batch changes[1]"
    expect ann.listed("trash", "id").is_empty() and ann.listed("recovery", "id").is_empty()

    expect bo.batch([mirror(pictures.item, people.item)] + changes).status() == 200
    expect ann.listed("trash", "text") == ["Site"] and ann.progress(ann.root) == "1 of 1"
  })
}

test "the first unknown id gets 404, ahead of an earlier change's refusal" {
  with_server(() => {
    Website { bo, site, .. } = start_website()
    reply = bo.batch([complete(site.item), complete("made-up"), delete("made-up")])
    expect refusal(reply) == "404 not_found changes[1]"
  })
}

test "later changes name the lines that earlier ones made, and a repeat adds nothing" {
  with_server(() => {
    Website { ann, bo, site, people, .. } = start_website()
    changes: List<Text> = [
      named("c", add("Copy", site.item)),
      named("d", add("Draft", "$c")),
      add("Brief", "$c", :before("$d")),
      mirror("$c", people.item),
      complete("$d"),
    ]
    keyed = bo.with_key("paste")
    reply = keyed.batch(changes)
    expect reply.status() == 200 and reply.int_at("results.size") == 5
    expect reply.text_at("results.0.item") == reply.text_at("results.3.item")
    expect reply.text_at("results.0.appearance") != reply.text_at("results.3.appearance")

    repeat = keyed.batch(changes)
    expect repeat.status() == 200 and repeat.body == reply.body
    expect ann.drawing() == "Site(Pictures Copy(Brief Draft)) People(Copy(Brief Draft))"
    expect ann.progress(ann.root) == "1 of 4" and ann.progress(people.item) == "1 of 3"
  })
}

test "a mirror's name is its item or its own appearance, and not the first one" {
  with_server(() => {
    Website { ann, bo, people, pictures, .. } = start_website()
    name = "aZ09".repeat(8)
    reply = bo.batch([
      named(name, mirror(pictures.item, people.item)),
      rewrite("${name}", "Photos", 1),
      move("${name}", ann.root),
    ])
    expect reply.status() == 200 and ann.drawing() == "Site(Photos) People Photos"
  })
}

test "a rewrite may follow up one in its own batch, but not one in an earlier batch" {
  with_server(() => {
    Website { ann, bo, pictures, .. } = start_website()
    first = bo.batch([rewrite(pictures.item, "Two", 1), rewrite(pictures.item, "Three", 1)])
    expect first.status() == 200
    expect first.int_at("results.0.text_version") == 2
      and first.int_at("results.1.text_version") == 3

    second = bo.batch([complete(pictures.item), rewrite(pictures.item, "Four", 1)])
    expect refusal(second) == "409 stale_text changes[1]"
    expect ann.text_and_version(pictures.item) == ("Three", 3)
    expect ann.progress(ann.root) == "0 of 1"
  })
}

test "a follow-up in a batch is only to the rewrite that last changed the text, by whatever name" {
  with_server(() => {
    Website { ann, bo, site, pictures, .. } = start_website()
    id = pictures.item
    _ = ann.rewrite(id, "Ann's", 1)

    // Repeating Ann's text doesn't make it Bo's.
    for changes in [
      [rewrite(id, "Ann's", 1), complete(id), rewrite(id, "Bo's", 1)],
      [rewrite(site.item, "Bo's", 1), complete(id), rewrite(id, "Bo's", 1)],
      [rewrite(id, "Three", 2), rewrite(id, "Four", 3), rewrite(id, "Five", 2)],
    ] {
      expect refusal(bo.batch(changes)) == "409 stale_text changes[2]"
    }

    reply = bo.batch([
      rewrite(id, "Three", 2),
      rewrite(id, "Three", 7),
      named("m", mirror(id, ann.root)),
      rewrite("$m", "Four", 2),
    ])
    expect reply.status() == 200 and ann.text_and_version(id) == ("Four", 4)
  })
}

// ## Gathering

test "a paste into a deleted branch is gathered whole, and applied whole after a restore" {
  with_server(() => {
    Website { ann, bo, site, people, pictures } = start_with_site_deleted()
    changes: List<Text> = [
      add("Post", people.item, task: true),
      named("c", add("Captions", pictures.item, task: true)),
      add("Credits", "$c", task: true),
    ]
    entry = entry_of(bo.batch(changes))
    expect ann.drawing() == "People"
    expect conflict(ann.empty_trash()) == "recovery_waiting"
    expect refusal(ann.apply(entry)) == "409 still_deleted changes[1]"

    kill()
    start([])
    expect ann.listed("recovery", "by") == ["bo"]
    expect ann.get("/recovery").json_at("entries.0.changes") == json.raw_list(changes)
    _ = ann.restore(site.appearance)
    reply = ann.apply(entry)
    expect reply.status() == 200 and reply.int_at("results.size") == 3
    expect ann.drawing() == "Site(Pictures(Captions(Credits))) People(Post)"
    expect ann.progress(ann.root) == "0 of 4" and ann.listed("recovery", "id").is_empty()
  })
}

test "a batch of one is listed with `changes`, and a single change with `change`" {
  with_server(() => {
    Website { ann, bo, pictures, .. } = start_with_site_deleted()
    _ = entry_of(bo.batch([complete(pictures.item)]))
    _ = entry_of(bo.complete(pictures.item))
    entries = json.parse(ann.get("/recovery").body)
    expect entries.at("entries").items().map(it => it.entries().map(field => field.name).join(" "))
      == ["id by at changes", "id by at change"]
  })
}

test "a gathered batch's rewrites follow their sender's earlier entries, and nobody else's text" {
  with_server(() => {
    Website { ann, bo, site, people, pictures } = start_website()
    id = pictures.item
    _ = ann.delete(site.appearance)
    entries = [
      entry_of(bo.rewrite(id, "Two", 1)),
      entry_of(bo.batch([rewrite(id, "Three", 1), rewrite(id, "Four", 1)])),
      entry_of(bo.batch([add("Post", people.item), rewrite(id, "Five", 1)])),
    ]
    _ = ann.restore(site.appearance)
    for entry in entries[..2] { expect ann.apply(entry).status() == 200 }
    expect ann.text_and_version(id) == ("Four", 4)

    if each(true, false) {
      expect ann.rewrite(id, "Ann's", 4).status() == 200
      expect refusal(ann.apply(entries[2])) == "409 stale_text changes[1]"
      expect ann.drawing() == "Site(Ann's) People" and ann.listed("recovery", "id") == [entries[2]]
    } else {
      expect ann.apply(entries[2]).status() == 200 and ann.text_and_version(id) == ("Five", 5)
    }
  })
}

test "an entry doesn't follow a batch that was applied as it was sent" {
  with_server(() => {
    Website { ann, bo, site, pictures, .. } = start_website()
    expect bo.batch([rewrite(pictures.item, "Two", 1)]).status() == 200
    _ = ann.delete(site.appearance)
    entry = entry_of(bo.batch([rewrite(pictures.item, "Three", 1)]))
    _ = ann.restore(site.appearance)
    expect refusal(ann.apply(entry)) == "409 stale_text changes[0]"
  })
}

test "a batch about something removed is gathered and is gone, unless it has an unknown id" {
  with_server(() => {
    Website { ann, bo, site, people, pictures } = start_with_site_deleted()
    expect ann.empty_trash().status() == 204
    changes: List<Text> = [add("Post", people.item), complete(pictures.item)]
    for unknown in [complete("made-up"), delete(site.appearance), delete_everywhere(site.item)] {
      expect refusal(bo.batch(changes + [unknown])) == "404 not_found changes[2]"
    }

    expect ann.listed("recovery", "id").is_empty()
    entry = entry_of(bo.batch(changes))
    expect refusal(ann.apply(entry)) == "409 gone changes[1]" and ann.drawing() == "People"

    // That comes ahead of an earlier change's `still_deleted`.
    _ = ann.delete(people.appearance)
    expect refusal(ann.apply(entry)) == "409 gone changes[1]"
  })
}

test "each change of a gathered batch counts toward the quota, and a batch that won't fit is dropped" {
  with_server(() => {
    Website { ann, bo, site, pictures, .. } = start_website()
    full = List.filled(200, add("x", ann.root))
    for _ in 0..49 { expect bo.batch(full).status() == 200 }
    expect bo.batch(full[..196]).status() == 200
    expect bo.batch(full[..2]).status() == 409 and ann.progress(ann.root) == "0 of 9997"

    _ = ann.delete(site.appearance)
    late = List.filled(200, complete(pictures.item))
    entries = List.filled_by(50, _ => entry_of(bo.batch(late)))
    expect bo.complete(pictures.item).status() == 409
    expect ann.dismiss(entries[0]).status() == 204
    expect bo.complete(pictures.item).status() == 202
    expect bo.batch(late).status() == 409 and ann.listed("recovery", "id").size == 50
    expect bo.batch(late[..199]).status() == 202
  })
}

// ## At the same time

test "when two batches clash, one is applied whole, and no reader sees part of either" {
  with_server(() => {
    Website { ann, bo, site, people, .. } = start_website()
    (anns, bos, seen) = simulate(
      only: [],
      () => tasks.all(
        () => ann.batch([add("Ann's", ann.root), move(site.appearance, people.item)]).status(),
        () => bo.batch([add("Bo's", ann.root), move(people.appearance, site.item)]).status(),
        () => ann.drawing(),
      ),
    )
    expect (anns, bos, ann.drawing()) is (200, 409, "People(Site(Pictures)) Ann's")
      | (409, 200, "Site(Pictures People) Bo's")
    expect seen == "Site(Pictures) People" or seen == ann.drawing()
  })
}

test "a batch that races a deletion is applied whole or gathered whole" {
  with_server(() => {
    Website { ann, bo, site, people, pictures } = start_website()
    (_, status) = simulate(
      only: [],
      () => tasks.all(
        () => ann.delete(site.appearance).status(),
        () => bo.batch([add("Post", people.item), rewrite(pictures.item, "Two", 1)]).status(),
      ),
    )
    _ = ann.restore(site.appearance)
    expect (status, ann.drawing(), ann.listed("recovery", "id").size) is (
      200,
      "Site(Two) People(Post)",
      0,
    ) | (202, "Site(Pictures) People", 1)
  })
}
