// Several changes that an editor sends together.
import error
import json { Json, RawJson }
import ./change { Change }

// The changes are read one at a time, so that an error is about the first that's malformed.
pub data Body { changes: Unread }
pub Body is Json

pub type Unread = List<RawJson> where 1 <= it.size <= 200, "must have 1 to 200 changes"

pub data Batch { changes: List<Change> }

pub fn Body.read(self) -> Batch {
  var changes = List<Change>()
  for index, raw in @changes { changes.push(blame(index, () => read_change(raw))) }
  Batch { changes }
}

fn read_change(raw: RawJson) -> Change {
  json.decode_strict<Change>(raw.text()) catch e {
    fail e.copy_path_to(error.bad_request(e.reason_as_sentence()))
  }
}

// Runs `work`, and has its failure say which of a batch's changes is at fault.
pub inline fn blame<T>(index: Int, work: fn() -> T fails error.Error) -> T {
  work() catch e {
    inner = error.field_of(e)
    field = if inner.is_empty() { "changes[{index}]" } else { "changes[{index}].{inner}" }
    fail error.with_field(e, field)
  }
}
