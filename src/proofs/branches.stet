// The lemma that src/branches.stet's claim about totals rests on.
part of branches

// Counting by the items' numbers is counting the items in the reply.
proof fn counts_match(
  stored: Structure,
  ids: [Text],
  statuses: [Status],
  items: [ItemView],
  at: Int,
) {
  require ids.size == items.size, statuses.size == items.size, 0 <= at < items.size
  require every i, item in items { item.id == ids[i] and item.status == statuses[i] }
  require progress.is_count_of(stored, ids, statuses, at, items[at].progress)
  claim has_right_counts(stored, items, items[at])
}
