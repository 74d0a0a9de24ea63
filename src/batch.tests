// Tests of reading a batch: which are malformed, and what their errors say.
import server/scenarios { Reply }
import ./requests { add, complete, delete, move, named }
import ./scenes { Website, entry_of, refusal, start_plan, start_website, with_server }

with scenarios

test "a batch has 1 to 200 well-formed changes, and comes from an editor" {
  with_server(() => {
    Website { ann, bo, pictures, .. } = start_website()
    change = complete(pictures.item)
    for count in [0, 201] { expect bo.batch(List.filled(count, change)).status() == 400 }
    for (malformed, field) in [
      ("3", "changes[1]"),
      (`{"type":"jump"}`, "changes[1].type"),
      (`{"type":"delete","appearance":"a","why":"b"}`, "changes[1].why"),
      (add("x".repeat(1_001), ann.root), "changes[1].text"),
      (add("x", ""), "changes[1].to.parent"),
    ] {
      reply = bo.batch([complete("made-up"), malformed, "null"])
      expect reply.status() == 400 and reply.text_at("field") == field
    }

    expect bo.batch(List.filled(70, add("x".repeat(1_000), ann.root))).status() == 413
    expect ann.invite("cy", "viewer").batch([change]).status() == 403
    expect ann.progress(ann.root) == "0 of 1"
    expect bo.batch(List.filled(200, change)).int_at("results.size") == 200
  })
}

test "a name is given once, by an earlier add or mirror" {
  with_server(() => {
    Website { ann, bo, pictures, .. } = start_website()
    line = add("x", ann.root)
    for (malformed, field) in [
      (named("a", line), "changes[1].ref"),
      (named("", line), "changes[1].ref"),
      (named("é", line), "changes[1].ref"),
      (named("a-b", line), "changes[1].ref"),
      (named("b".repeat(33), line), "changes[1].ref"),
      (named("b", complete(pictures.item)), "changes[1]"),
      (named("c", add("x", "$c")), "changes[1]"),
      (complete("$later"), "changes[1]"),
      (complete("$A"), "changes[1]"),
      (delete("$"), "changes[1]"),
      (move("$a", "made-up", :after("$b")), "changes[1]"),
    ] {
      reply = bo.batch([named("a", line), malformed, named("later", line), "null"])
      expect reply.status() == 400 and reply.text_at("field") == field
    }

    expect bo.send(named("a", line)).status() == 400
    expect bo.complete("$a").status() == 404
    expect ann.drawing() == "Site(Pictures) People"
  })
}

test "a batch takes a version that's written as a float, as a single change does" {
  with_server(() => {
    ann = start_plan("ann")
    one = ann.add("One", ann.root)
    reply = ann.batch([requests.rewrite_with_raw_version(one.item, "Two", "1.0")])
    expect reply.status() == 200 and reply.int_at("results.0.text_version") == 2

    _ = ann.delete(one.appearance)
    entry = entry_of(ann.batch([requests.rewrite_with_raw_version(one.item, "Three", "2.0")]))
    _ = ann.restore(one.appearance)
    expect ann.apply(entry).status() == 200 and ann.drawing() == "Three"

    for version in ["1.5", "1e0", `"1"`] {
      expect refusal(ann.batch([requests.rewrite_with_raw_version(one.item, "Four", version)]))
        == "400 bad_request changes[0].text_version"
    }
  })
}

test "a repeated key's error says which change has it" {
  with_server(() => {
    ann = start_plan("ann")
    one = ann.add("One", ann.root).item
    done_twice = `{"type":"complete","item":"a","done":true,"done":true}`
    parent_twice = `{"type":"add","text":"","to":{"parent":"a","parent":"a"}}`
    for (first, second, field) in [
      (complete(one), done_twice, "changes[1].done"),
      (complete(one), parent_twice, "changes[1].to.parent"),
      (`{"type":"nope"}`, done_twice, "changes[0].type"),
      (complete("$a"), done_twice, "changes[0]"),
    ] {
      expect refusal(ann.batch([first, second])) == "400 bad_request {field}"
    }

    expect ann.progress(ann.root) == "0 of 1"
  })
}

// ## Each kind of change, spelled in many odd ways, both alone and in a batch

// Each is a change's members. No id exists, so one that's well formed gets 404.
const samples: List<Text> = [
  `"type":"add" "text":"a" "to":{"parent":"a"} "task":true`,
  `"type":"mirror" "item":"a" "to":{"parent":"a","before":"b"}`,
  `"type":"move" "appearance":"a" "to":{"parent":"a","after":"b"}`,
  `"type":"indent" "appearance":"a" "under":"b"`,
  `"type":"outdent" "appearance":"a" "out_of":"b"`,
  `"type":"collapse" "appearance":"a" "collapsed":true`,
  `"type":"rewrite" "item":"a" "text":"a" "text_version":1`,
  `"type":"complete" "item":"a" "done":true`,
  `"type":"convert" "item":"a" "task":true`,
  `"type":"delete" "appearance":"a"`,
  `"type":"delete_everywhere" "item":"a"`,
]

const odd_values: List<Text> = [
  "null",
  "false",
  "1.0",
  "1.00",
  "1.5",
  "1e0",
  "-0",
  "9223372036854775808",
  `"1"`,
  `"9007199254740993"`,
  `""`,
  `"\u0000"`,
  `"\ud83d"`,
  "[]",
  "[".repeat(10_001) + "]".repeat(10_001),
  `{}`,
  `{"parent":"a","parent":"a"}`,
  `{"parent":"a","before":null}`,
  `{"parent":"a","before":"b","after":"b"}`,
  `{"parent":"a","why":{"a":1,"a":1}}`,
]

// Each has one member left out, moved, repeated, misnamed or given an odd value.
fn spellings(members: [Text]) -> List<Text> {
  var spelled = List<List<Text>>()
  for at, member in members {
    others = members[..at] + members[at + 1..]
    name = member.cut(':').0
    spelled.append([
      copy others,
      others + [member],
      [member] + members,
      members + ["{name.upper_ascii()}:true"],
      others + [name.replace("e", `\u0065`) + member[name.size..]],
    ])
    for value in odd_values { spelled.push(others + ["{name}:{value}"]) }
  }

  spelled.map(it => "\{{it.join(",")}}") + odd_values
}

fn field_in(reply: Reply) -> Text { json.parse(reply.body).at("field").opt_text() else "" }

test "a change is well formed in a batch just when it is alone, and its error says where it is" {
  sample = each(samples)
  with_server(() => {
    ann = start_plan("ann")
    good = delete("a")
    bad = `{"type":"delete","appearance":"a","appearance":"a"}`
    for change in spellings(sample.words().map(word => copy word)) {
      alone = ann.send(change)
      expect alone.status() is 400 | 404
      expect ann.batch([good, change]).status() == alone.status()

      // The error is about the first change that's malformed.
      expected = match (alone.status(), field_in(alone)) {
        (404, _) => "changes[2].appearance"
        (_, "") => "changes[1]"
        (_, field) => "changes[1].{field}"
      }

      expect (change, field_in(ann.batch([good, change, bad]))) == (change, expected)
    }
  })
}
