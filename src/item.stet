// What all the appearances of an item share.
import error

pub type ItemText = Text where it.char_count() <= 1_000, "can have at most 1,000 characters"

// A heading, such as a project or a person, isn't a task.
pub type Status = heading | open | done

// An entry of the recovery list, and the name of whoever sent it. A later one has a greater `id`.
pub data Entry { id: Text, by: Text }

// The gathered rewrite that a text came from, and the version that it was sent with.
pub data Source { entry: Entry, seen_version: Int }

// `text_version` goes up whenever the text changes. A text that was sent directly has no `source`.
pub data Item {
  text: ItemText,
  text_version: Int = 1,
  status: Status = :heading,
  source: Source? = none,
}

// `seen_version` is the version in the editor's copy, and `entry` is none unless the rewrite was
// gathered. `is_retyped` says that its own batch last changed the text, from that same version.
pub fn Item.rewrite(edit self, text: ItemText, seen_version: Int, entry: Entry?, is_retyped: Bool) {
  claim succeeds
    == (text == old @text or is_retyped or (old self).may_be_replaced(seen_version, entry))
  claim if succeeds { @text == text and @status == old @status } else { self == old self }

  // New text makes every earlier copy stale.
  claim if @text != old @text { @text_version > old @text_version } else { self == old self }

  // Someone who hasn't seen the latest text replaces only their own words.
  claim if @text != old @text and seen_version != old @text_version and not is_retyped {
    entry is some(it) and (old @source)?.entry.by == it.by
  }

  if text == @text { return }
  if seen_version != @text_version
      and not is_retyped
      and not @is_earlier_draft(seen_version, entry) {
    fail error.conflict("Someone has changed that text since you read it.", code: "stale_text")
  }

  @text = text
  @text_version += 1
  @source = entry.map(it => Source { entry: it, seen_version })
}

// A gathered rewrite gets no new version, so its sender's next one has the same `seen_version`.
fn Item.is_earlier_draft(self, seen_version: Int, entry: Entry?) -> Bool {
  draft = @source else return false
  next = entry else return false
  draft.entry.by == next.by and draft.seen_version == seen_version and draft.entry.id < next.id
}

// Whether a rewrite has the latest version, or else the text came from an earlier entry with the
// same sender and the same version.
pub spec fn Item.may_be_replaced(self, seen_version: Int, entry: Entry?) -> Bool {
  seen_version == @text_version
    or (entry is some(later)
      and @source is some(earlier)
      and earlier.entry.id < later.id
      and (earlier.entry.by, earlier.seen_version) == (later.by, seen_version))
}

pub fn Item.set_done(edit self, is_done: Bool) {
  if @status == :heading {
    fail error.conflict("A heading can't be completed.", code: "not_a_task")
  }

  @status = if is_done { :done } else { :open }
}

// An item that's a task already stays as done as it was.
pub fn Item.convert(edit self, is_task: Bool) {
  if not is_task { @status = :heading } else if @status == :heading { @status = :open }
}
