// The ids that were removed from an outline's trash for good, so that a late edit to one can be
// told from an id that the outline never had.
import ./change { Target }

// One full trash has 10,000 appearances, and at most as many items.
const max_ids = 20_000

// The oldest is first. They share one row, since a row for each would take as much room as removing
// frees, and a server that's short of memory would then refuse it.
pub data Removals { ids: List<Target> = [] }

// Adds what one request has removed, after forgetting as many of the oldest ids as that takes.
pub fn Removals.add(edit self, removed: [Target]) {
  claim @ids == (old @ids + removed)[(old @ids).size + removed.size - @ids.size..]
  claim @ids.size == max(min((old @ids).size + removed.size, 20_000), removed.size)

  room = max(max_ids - removed.size, 0)
  @ids.remove_range(0, max(@ids.size - room, 0))
  @ids.extend(removed)
}
