// What the recovery list stores for each of its entries.
import server/store
import ./batch { Batch }
import ./change { Change, Target }

// What came for something deleted. `by` is the name of whoever sent it.
pub data Gathered { by: Text, at: Moment, sent: Sent }

pub type Sent = change(Change) | batch(Batch)

// How many changes it has.
pub fn Sent.size(self) -> Size {
  match self {
    :change(_) => 1
    :batch(batch) => batch.steps.size
  }
}

pub fn Sent.targets(self) -> List<Target> {
  claim every target: Target { result.has(target) == @names(target) }

  match self {
    :change(change) => change.targets()
    :batch(batch) => batch.steps.flat_map(step => step.targets())
  }
}

pub spec fn Sent.names(self, target: Target) -> Bool {
  match self {
    :change(change) => change.names(target)
    :batch(batch) => any step in batch.steps { step.names(target) }
  }
}

pub Gathered is store.Row {
  version = 2
  fn upgrade(take old: GatheredV1) -> Gathered {
    Gathered { by: old.by, at: old.at, sent: :change(old.change) }
  }
}

// This is an entry as it was saved before there were batches.
data GatheredV1 { by: Text, at: Moment, change: Change }
pub GatheredV1 is store.Row
