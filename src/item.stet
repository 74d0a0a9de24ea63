// What all the appearances of an item share.
import error

pub type ItemText = Text where it.char_count() <= 1_000, "can have at most 1,000 characters"

// A heading, such as a project or a person, isn't a task.
pub type Status = heading | open | done

// Says which entry of the recovery list a change came from, and who sent it, even once that entry
// has left the list. A later entry has a greater `id`.
pub data EntryStamp { id: Text, by: Text }

// The gathered rewrite that a text came from, and the version that it was sent with.
pub data Source { entry: EntryStamp, seen_version: Int }

// `text_version` goes up whenever the text changes. A text that was sent directly has no `source`.
pub data Item {
  text: ItemText,
  text_version: Int = 1,
  status: Status = :heading,
  source: Source? = none,
}

// How a change arrived, which decides what a rewrite may follow up. `entry` is none unless it comes
// from the recovery list. If its own batch has already changed that text, `version_in_batch` is the
// version that the last such rewrite was sent with.
pub data Delivery { entry: EntryStamp? = none, version_in_batch: Int? = none }

// A change that's sent alone, and applied at once.
pub const direct = Delivery {}

// The code and its claims both use `direct`, so they'd agree even if it could follow something up.
claim direct.entry is none and direct.version_in_batch is none

// `seen_version` is the version in the editor's copy.
pub fn Item.rewrite(edit self, text: ItemText, seen_version: Int, delivery: Delivery) {
  claim succeeds == (text == old @text or (old self).may_be_replaced(seen_version, delivery))
  claim if succeeds { @text == text and @status == old @status } else { self == old self }

  // New text makes every earlier copy stale.
  claim if @text != old @text { @text_version > old @text_version } else { self == old self }

  // Someone who hasn't seen the latest text replaces only their own words.
  claim if @text != old @text and seen_version != old @text_version {
    delivery.version_in_batch == seen_version
      or (delivery.entry is some(it) and (old @source)?.entry.by == it.by)
  }

  if text == @text { return }
  if seen_version != @text_version and not @is_follow_up(seen_version, delivery) {
    fail error.conflict("Someone has changed that text since you read it.", code: "stale_text")
  }

  @text = text
  @text_version += 1
  @source = delivery.entry.map(entry => Source { entry, seen_version })
}

// Whether a rewrite follows up the one that wrote the text, from the same editor's same copy. They
// couldn't have been told a newer version, since that rewrite was in the same batch or was
// gathered.
fn Item.is_follow_up(self, seen_version: Int, delivery: Delivery) -> Bool {
  if delivery.version_in_batch == seen_version { return true }

  source = @source else return false
  next = delivery.entry else return false
  source.entry.by == next.by and source.seen_version == seen_version and source.entry.id < next.id
}

// Whether a rewrite has the latest version, or else the text came from one with the same version
// that was earlier in its batch, or was in an earlier entry with the same sender.
pub spec fn Item.may_be_replaced(self, seen_version: Int, delivery: Delivery) -> Bool {
  seen_version == @text_version
    or delivery.version_in_batch == seen_version
    or (delivery.entry is some(later)
      and @source is some(earlier)
      and earlier.entry.id < later.id
      and (earlier.entry.by, earlier.seen_version) == (later.by, seen_version))
}

pub fn Item.set_done(edit self, is_done: Bool) {
  if @status == :heading {
    fail error.conflict("A heading can't be completed.", code: "not_a_task")
  }

  @status = if is_done { :done } else { :open }
}

// An item that's a task already stays as done as it was.
pub fn Item.convert(edit self, is_task: Bool) {
  if not is_task { @status = :heading } else if @status == :heading { @status = :open }
}
