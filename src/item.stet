// What all the appearances of an item share.
import error

pub type ItemText = Text where it.char_count() <= 1_000, "can have at most 1,000 characters"

// A heading, such as a project or a person, isn't a task.
pub type Status = heading | open | done

// `text_version` goes up whenever the text changes.
pub data Item { text: ItemText, text_version: Int = 1, status: Status = :heading }

// `seen_version` is the version in the editor's copy.
pub fn Item.rewrite(edit self, text: ItemText, seen_version: Int) {
  claim fails == (text != old @text and seen_version != old @text_version)
  claim if succeeds { @text == text and @status == old @status } else { self == old self }

  // New text makes every earlier copy stale.
  claim if @text != old @text {
    seen_version == old @text_version and @text_version > seen_version
  }

  if text == @text { return }
  if seen_version != @text_version {
    fail error.conflict("Someone has changed that text since you read it.", code: "stale_text")
  }

  @text = text
  @text_version += 1
}

pub fn Item.set_done(edit self, is_done: Bool) {
  if @status == :heading {
    fail error.conflict("A heading can't be completed.", code: "not_a_task")
  }

  @status = if is_done { :done } else { :open }
}

// An item that's a task already stays as done as it was.
pub fn Item.convert(edit self, is_task: Bool) {
  if not is_task { @status = :heading } else if @status == :heading { @status = :open }
}
