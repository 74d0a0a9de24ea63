// The JSON of changes, for tests to put in batches.
import json { Writer }

fn of_type(kind: Str) -> Writer { json.object().put("type", kind) }

fn under(parent: Str) -> Writer { json.object().put("parent", parent) }

pub fn add(text: Str, parent: Str) -> Text {
  of_type("add").put("text", text).object("to", under(parent)).put("task", true).finish()
}

pub fn mirror(item: Str, parent: Str) -> Text {
  of_type("mirror").put("item", item).object("to", under(parent)).finish()
}

pub fn move(appearance: Str, parent: Str) -> Text {
  of_type("move").put("appearance", appearance).object("to", under(parent)).finish()
}

pub fn rewrite(item: Str, text: Str, version: Int) -> Text {
  of_type("rewrite").put("item", item).put("text", text).put("text_version", version).finish()
}

pub fn complete(item: Str) -> Text {
  of_type("complete").put("item", item).put("done", true).finish()
}

pub fn delete(appearance: Str) -> Text { of_type("delete").put("appearance", appearance).finish() }

pub fn delete_everywhere(item: Str) -> Text {
  of_type("delete_everywhere").put("item", item).finish()
}

// Gives a change a `ref`, as its second field.
pub fn named(ref: Str, change: Str) -> Text {
  (kind, rest) = change.cut(',')
  "{kind},\"ref\":{json.quote(ref)},{rest else panic("a change has fields")}"
}
