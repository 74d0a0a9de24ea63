// Spells each kind of change in many odd ways, and sends it both alone and in a batch.
import server/scenarios { Reply }
import ./requests
import ./scenes { start_plan, with_server }

with scenarios

// Each is a change's members. No id exists, so one that's well formed gets 404.
const samples: List<Text> = [
  `"type":"add" "text":"a" "to":{"parent":"a"} "task":true`,
  `"type":"mirror" "item":"a" "to":{"parent":"a","before":"b"}`,
  `"type":"move" "appearance":"a" "to":{"parent":"a","after":"b"}`,
  `"type":"indent" "appearance":"a" "under":"b"`,
  `"type":"outdent" "appearance":"a" "out_of":"b"`,
  `"type":"collapse" "appearance":"a" "collapsed":true`,
  `"type":"rewrite" "item":"a" "text":"a" "text_version":1`,
  `"type":"complete" "item":"a" "done":true`,
  `"type":"convert" "item":"a" "task":true`,
  `"type":"delete" "appearance":"a"`,
  `"type":"delete_everywhere" "item":"a"`,
]

const odd_values: List<Text> = [
  "null",
  "false",
  "1.0",
  "1.00",
  "1.5",
  "1e0",
  "-0",
  "9223372036854775808",
  `"1"`,
  `"9007199254740993"`,
  `""`,
  `"\u0000"`,
  `"\ud83d"`,
  "[]",
  "[".repeat(10_001) + "]".repeat(10_001),
  `{}`,
  `{"parent":"a","parent":"a"}`,
  `{"parent":"a","before":null}`,
  `{"parent":"a","before":"b","after":"b"}`,
  `{"parent":"a","why":{"a":1,"a":1}}`,
]

// Each has one member left out, moved, repeated, misnamed or given an odd value.
fn spellings(members: [Text]) -> List<Text> {
  var spelled = List<List<Text>>()
  for at, member in members {
    others = members[..at] + members[at + 1..]
    name = member.cut(':').0
    spelled.append([
      copy others,
      others + [member],
      [member] + members,
      members + ["{name.upper_ascii()}:true"],
      others + [name.replace("e", `\u0065`) + member[name.size..]],
    ])
    for value in odd_values { spelled.push(others + ["{name}:{value}"]) }
  }

  spelled.map(it => "\{{it.join(",")}}") + odd_values
}

fn field_in(reply: Reply) -> Text { json.parse(reply.body).at("field").opt_text() else "" }

test "a change is well formed in a batch just when it is alone, and its error says where it is" {
  sample = each(samples)
  with_server(() => {
    ann = start_plan("ann")
    good = requests.delete("a")
    bad = `{"type":"delete","appearance":"a","appearance":"a"}`
    for change in spellings(sample.words().map(word => copy word)) {
      alone = ann.send(change)
      expect alone.status() is 400 | 404
      expect ann.batch([good, change]).status() == alone.status()

      // The error is about the first change that's malformed.
      expected = match (alone.status(), field_in(alone)) {
        (404, _) => "changes[2].appearance"
        (_, "") => "changes[1]"
        (_, field) => "changes[1].{field}"
      }

      expect (change, field_in(ann.batch([good, change, bad]))) == (change, expected)
    }
  })
}
