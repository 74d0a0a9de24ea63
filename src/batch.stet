// A batch as it's sent: several changes, and the names that they give to new lines. Nothing here
// looks at an outline. src/batch_editing.stet applies one.
import error
import format { Flat }
import json { Json, RawJson }
import server/http
import ./change { Change, Id, Target }

pub type Ref = Text
  where 1 <= it.size <= 32 and it.bytes.all(b => b.is_letter() or b.is_digit()),
    "must have 1 to 32 ASCII letters or digits"

// One change of a batch. Those after it may write `$` and its `ref` in place of an id.
pub data Step { change: Flat<Change>, ref: Ref? = none }
  where ref is none or change.value is :add(_) | :mirror(_), "can't have a `ref`"

pub Step is Json

pub fn Step.name(self) -> Text? { @ref.map(ref => "${ref}") }

// What it names in the outline as it stands, which leaves out the batch's own lines.
pub fn Step.targets(self) -> List<Target> {
  claim every target: Target { result.has(target) == @names(target) }

  @change.value.targets().filter(target => not is_name(target.id()))
}

pub spec fn Step.names(self, target: Target) -> Bool {
  @change.value.names(target) and not is_name(target.id())
}

pub data Batch { steps: List<Step> }

pub spec fn Batch.mirrors(self, item: Text) -> Bool {
  not is_name(item) and any step in @steps { step.change.value is :mirror(it) and it.item == item }
}

// No real id begins with `$`.
pub fn is_name(id: Str) -> Bool { id.starts_with("$") }

// ## Reading one

// The changes are read one at a time, so that an error is about the first that's malformed.
pub data Body { changes: Unread }
pub Body is Json

pub type Unread = List<RawJson> where 1 <= it.size <= 200, "must have 1 to 200 changes"

// The server's reader refuses a whole body, and names no field, if an unread change repeats a key
// or is nested too deeply. A looser one gets far enough to find which change is at fault.
pub fn read_body(body: http.Later<Body>, source: http.TextBody) -> Batch {
  unread = body.read() catch e {
    if error.field_of(e).is_empty() and json.try_decode<Body>(source.text) is some(loose) {
      _ = loose.read()
    }

    fail e
  }

  unread.read()
}

fn Body.read(self) -> Batch {
  var steps = List<Step>(), given = Set<Text>()
  for index, raw in @changes { steps.push(blame(index, () => read_step(raw, edit given))) }
  Batch { steps }
}

// `given` has the names that the steps so far have given.
fn read_step(raw: RawJson, edit given: Set<Text>) -> Step {
  // This is how the server reads a single change. `decode_strict` would refuse 1.0 for an integer.
  step = json.decode_known<Step>(
    raw.text(),
    :known,
    accepts_quoted_numbers: false,
    accepts_null_as_empty: false,
  ) catch stop {
    fail stop.error.copy_path_to(error.bad_request(stop.error.reason_as_sentence()))
  }

  if step.change.value.ids().any(id => is_name(id) and not given.has(id)) {
    fail error.bad_request("has a `$` name that no earlier change gave")
  }

  if step.name() is some(name) {
    if given.has(name) {
      fail error.with_field(error.bad_request("was given already"), "ref")
    }

    given.add(name)
  }

  step
}

// Runs `work`, and has its failure say which of a batch's changes is at fault.
pub inline fn blame<T>(index: Int, work: fn() -> T fails error.Error) -> T {
  work() catch e { fail at_change(index, e) }
}

pub fn at_change(index: Int, take failure: error.Error) -> error.Error {
  inner = error.field_of(failure)
  field = if inner.is_empty() { "changes[{index}]" } else { "changes[{index}].{inner}" }
  error.with_field(failure, field)
}

// ## Replacing its names

// What a name stands for, once the change that gave it is applied.
pub data Line { item: Id, appearance: Id }

// Returns the change with a real id in place of each name.
pub fn resolve(change: Change, lines: Map<Text, Line>) -> Change {
  claim is_resolution(change, lines, result)

  change.map_ids(target => real_id(target, lines))
}

fn real_id(target: Target, lines: Map<Text, Line>) -> Id {
  if not is_name(target.id()) { return target.id() }

  line = lines.get(target.id()) else panic("an earlier change gave each name")
  if target is :item(_) { line.item } else { line.appearance }
}

// Whether `real` is what `id` stands for where an item belongs.
spec fn means_item(id: Text, lines: Map<Text, Line>, real: Text) -> Bool {
  if is_name(id) { lines.get(id)?.item == real } else { id == real }
}

spec fn means_appearance(id: Text, lines: Map<Text, Line>, real: Text) -> Bool {
  if is_name(id) { lines.get(id)?.appearance == real } else { id == real }
}

// Whether `real` is the same kind of change as `sent`, and names what its ids stand for.
pub spec fn is_resolution(sent: Change, lines: Map<Text, Line>, real: Change) -> Bool {
  match sent {
    :add(it) => real is :add(now) and means_item(it.to.parent, lines, now.to.parent)
    :mirror(it) => real is :mirror(now)
      and means_item(it.item, lines, now.item)
      and means_item(it.to.parent, lines, now.to.parent)
    :move(it) => real is :move(now)
      and means_appearance(it.appearance, lines, now.appearance)
      and means_item(it.to.parent, lines, now.to.parent)
    :indent(it) => real is :indent(now)
      and means_appearance(it.appearance, lines, now.appearance)
      and means_appearance(it.under, lines, now.under)
    :outdent(it) => real is :outdent(now)
      and means_appearance(it.appearance, lines, now.appearance)
      and means_appearance(it.out_of, lines, now.out_of)
    :collapse(it) =>
      real is :collapse(now) and means_appearance(it.appearance, lines, now.appearance)
    :rewrite(it) => real is :rewrite(now)
      and means_item(it.item, lines, now.item)
      and (it.text, it.text_version) == (now.text, now.text_version)
    :complete(it) => real is :complete(now) and means_item(it.item, lines, now.item)
    :convert(it) => real is :convert(now) and means_item(it.item, lines, now.item)
    :delete(it) => real is :delete(now) and means_appearance(it.appearance, lines, now.appearance)
    :delete_everywhere(it) =>
      real is :delete_everywhere(now) and means_item(it.item, lines, now.item)
  }
}
