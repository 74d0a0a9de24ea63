// The JSON of each kind of change. A test writes JSON by hand only where its spelling is the point.
import json { Writer }
import ./structure { Spot }

fn of_type(kind: Str) -> Writer { json.object().put("type", kind) }

fn place(parent: Str, spot: Spot) -> Writer {
  to = json.object().put("parent", parent)
  match spot {
    :last => to
    :before(id) => to.put("before", id)
    :after(id) => to.put("after", id)
  }
}

// `task` is left out unless it's given, so that the server's default is used.
pub fn add(text: Str, parent: Str, spot: Spot = :last, task: Bool? = none) -> Text {
  change = of_type("add").put("text", text).object("to", place(parent, spot))
  if task is some(is_task) { change.put("task", is_task).finish() } else { change.finish() }
}

pub fn mirror(item: Str, parent: Str, spot: Spot = :last) -> Text {
  of_type("mirror").put("item", item).object("to", place(parent, spot)).finish()
}

pub fn move(appearance: Str, parent: Str, spot: Spot = :last) -> Text {
  of_type("move").put("appearance", appearance).object("to", place(parent, spot)).finish()
}

pub fn indent(appearance: Str, under: Str) -> Text {
  of_type("indent").put("appearance", appearance).put("under", under).finish()
}

pub fn outdent(appearance: Str, out_of: Str) -> Text {
  of_type("outdent").put("appearance", appearance).put("out_of", out_of).finish()
}

pub fn collapse(appearance: Str, collapsed: Bool = true) -> Text {
  of_type("collapse").put("appearance", appearance).put("collapsed", collapsed).finish()
}

pub fn rewrite(item: Str, text: Str, version: Int) -> Text {
  rewrite_with_raw_version(item, text, "{version}")
}

// `version` is any JSON, such as 1.0.
pub fn rewrite_with_raw_version(item: Str, text: Str, version: Str) -> Text {
  of_type("rewrite").put("item", item).put("text", text).raw("text_version", version).finish()
}

pub fn complete(item: Str, done: Bool = true) -> Text {
  of_type("complete").put("item", item).put("done", done).finish()
}

pub fn convert(item: Str, task: Bool) -> Text {
  of_type("convert").put("item", item).put("task", task).finish()
}

pub fn delete(appearance: Str) -> Text { of_type("delete").put("appearance", appearance).finish() }

pub fn delete_everywhere(item: Str) -> Text {
  of_type("delete_everywhere").put("item", item).finish()
}

// Gives a change a `ref`. It goes second, where the recovery list shows it.
pub fn named(ref: Str, change: Str) -> Text {
  (kind, rest) = change.cut(',')
  "{kind},\"ref\":{json.quote(ref)},{rest else panic("a change has fields")}"
}

// The body of a restore. Without a parent, the branch goes back to where it was.
pub fn restore(parent: Str?, spot: Spot) -> Text {
  id = parent else return json.object().finish()
  json.object().object("to", place(id, spot)).finish()
}
