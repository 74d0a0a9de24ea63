// The lemmas about searching and counting that src/progress.stet's claims rest on.
part of progress

spec fn is_listed(found: [u32], node: Int) -> Bool {
  any i in 0..found.size { Int(found[i]) == node }
}

spec fn has_all_children(contents: Graph, found: [u32]) -> Bool {
  every i in 0..found.size {
    found[i] < contents.node_count
      and every child in contents.successors(Int(found[i])) { is_listed(found, Int(child)) }
  }
}

spec fn is_search_from(contents: Graph, found: [u32], top: Int) -> Bool {
  every i in 0..found.size {
    Int(found[i]) == top or any j in 0..i { has_child(contents, Int(found[j]), Int(found[i])) }
  }
}

proof fn search_misses_nothing(contents: Graph, found: [u32], top: Int, node: Int, levels: Int) {
  require is_listed(found, top), has_all_children(contents, found)
  decreases levels
  claim if leads_to(contents, top, node, levels) { is_listed(found, node) }

  if levels > 0 {
    prove every parent in 0..contents.node_count {
      if leads_to(contents, top, parent, levels - 1) { is_listed(found, parent) }
    } by {
      search_misses_nothing(contents, found, top, parent, levels - 1)
    }
  }
}

proof fn search_adds_nothing(contents: Graph, found: [u32], top: Int, at: Int, levels: Int) {
  require is_search_from(contents, found, top), 0 <= at < found.size, at <= levels
  decreases at
  claim leads_to(contents, top, Int(found[at]), levels)

  prove every j in 0..at { leads_to(contents, top, Int(found[j]), levels - 1) } by {
    search_adds_nothing(contents, found, top, j, levels - 1)
  }
}

proof fn search_is_exact(contents: Graph, found: [u32], top: Int) {
  require is_listed(found, top),
    has_all_children(contents, found),
    is_search_from(contents, found, top)
  claim every node in 0..contents.node_count {
    is_below(contents, top, node) == (node != top and is_listed(found, node))
  }

  prove every node in 0..contents.node_count {
    every levels: Levels {
      if leads_to(contents, top, node, levels.count) { is_listed(found, node) }
    }
  } by {
    search_misses_nothing(contents, found, top, node, levels.count)
  }

  prove every at in 0..found.size {
    Int(found[at]) == top or is_below(contents, top, Int(found[at]))
  } by {
    search_adds_nothing(contents, found, top, at, at)
  }
}

// Counting through a list that has no repeats is counting the numbers that are in it.
proof fn counts_each_once(found: [u32], wanted: [Bool]) {
  require every i in 0..found.size {
    found[i] < wanted.size and every j in 0..i { found[j] != found[i] }
  }

  decreases found.size
  claim found.count(node => wanted[node])
    == range_list(0, wanted.size).count(node => is_listed(found, node) and wanted[node])

  if found.last() is some(last) {
    rest = found[..found.size - 1]
    counts_each_once(rest, wanted)
    count_differs_at(
      range_list(0, wanted.size),
      Int(last),
      node => is_listed(found, node) and wanted[node],
      node => is_listed(rest, node) and wanted[node],
    )
  }
}

// Whether `contents` has the stored links between the items `ids`, which have no other children.
pub spec fn is_copy_of(contents: Graph, stored: Structure, ids: [Text]) -> Bool {
  contents.node_count == ids.size and structure.is_closed(stored, ids) and every a in 0..ids.size {
    every b in 0..ids.size {
      has_child(contents, a, b) == stored.has_child(ids[a], ids[b])
        and (ids[a] == ids[b]) == (a == b)
    }
  }
}

proof fn has_same_paths(
  contents: Graph,
  stored: Structure,
  ids: [Text],
  top: Int,
  node: Int,
  levels: Int,
) {
  require is_copy_of(contents, stored, ids), 0 <= top < ids.size, 0 <= node < ids.size
  decreases levels
  claim leads_to(contents, top, node, levels) == stored.leads_to(ids[top], ids[node], levels)

  if levels > 0 {
    prove every parent in 0..ids.size {
      leads_to(contents, top, parent, levels - 1)
        == stored.leads_to(ids[top], ids[parent], levels - 1)
    } by {
      has_same_paths(contents, stored, ids, top, parent, levels - 1)
    }

    prove every parent: Text {
      if stored.leads_to(ids[top], parent, levels - 1) { ids.has(parent) }
    } by {
      structure.descent_misses_nothing(stored, ids, ids[top], parent, levels - 1)
    }
  }
}

pub proof fn has_same_below(contents: Graph, stored: Structure, ids: [Text], top: Int) {
  require is_copy_of(contents, stored, ids), 0 <= top < ids.size
  claim every node in 0..ids.size {
    is_below(contents, top, node) == stored.is_below(ids[top], ids[node])
  }

  prove every node in 0..ids.size {
    every levels: Levels {
      leads_to(contents, top, node, levels.count)
        == stored.leads_to(ids[top], ids[node], levels.count)
    }
  } by {
    has_same_paths(contents, stored, ids, top, node, levels.count)
  }
}

pub spec fn is_count_of(
  stored: Structure,
  ids: [Text],
  statuses: [Status],
  top: Int,
  counts: Progress,
) -> Bool {
  0 <= top < ids.size
    and statuses.size == ids.size
    and counts.total == range_list(0, ids.size)
      .count(node => stored.is_below(ids[top], ids[node]) and statuses[node] != :heading)
    and counts.done == range_list(0, ids.size)
      .count(node => stored.is_below(ids[top], ids[node]) and statuses[node] == :done)
}

pub proof fn graph_counts_stored_tasks(
  contents: Graph,
  stored: Structure,
  ids: [Text],
  statuses: [Status],
  top: Int,
  counts: Progress,
) {
  require is_copy_of(contents, stored, ids), 0 <= top < ids.size, statuses.size == ids.size
  require counts.total == range_list(0, statuses.size)
    .count(node => is_below(contents, top, node) and statuses[node] != :heading)
  require counts.done == range_list(0, statuses.size)
    .count(node => is_below(contents, top, node) and statuses[node] == :done)
  claim is_count_of(stored, ids, statuses, top, counts)

  has_same_below(contents, stored, ids, top)
}
