// The lemmas about searching and counting that src/progress.stet's claims rest on.
part of progress

spec fn is_listed(found: [u32], node: Int) -> Bool {
  any i in 0..found.size { Int(found[i]) == node }
}

spec fn has_all_children(contents: Graph, found: [u32]) -> Bool {
  every i in 0..found.size {
    found[i] < contents.node_count
      and every child in contents.successors(Int(found[i])) { is_listed(found, Int(child)) }
  }
}

spec fn is_search_from(contents: Graph, found: [u32], top: Int) -> Bool {
  every i in 0..found.size {
    Int(found[i]) == top or any j in 0..i { has_child(contents, Int(found[j]), Int(found[i])) }
  }
}

proof fn search_misses_nothing(contents: Graph, found: [u32], top: Int, node: Int, levels: Int) {
  require is_listed(found, top), has_all_children(contents, found)
  decreases levels
  claim if leads_to(contents, top, node, levels) { is_listed(found, node) }

  if levels > 0 {
    prove every parent in 0..contents.node_count {
      if leads_to(contents, top, parent, levels - 1) { is_listed(found, parent) }
    } by {
      search_misses_nothing(contents, found, top, parent, levels - 1)
    }
  }
}

proof fn search_adds_nothing(contents: Graph, found: [u32], top: Int, at: Int, levels: Int) {
  require is_search_from(contents, found, top), 0 <= at < found.size, at <= levels
  decreases at
  claim leads_to(contents, top, Int(found[at]), levels)

  prove every j in 0..at { leads_to(contents, top, Int(found[j]), levels - 1) } by {
    search_adds_nothing(contents, found, top, j, levels - 1)
  }
}

proof fn search_is_exact(contents: Graph, found: [u32], top: Int) {
  require is_listed(found, top),
    has_all_children(contents, found),
    is_search_from(contents, found, top)
  claim every node in 0..contents.node_count {
    is_below(contents, top, node) == (node != top and is_listed(found, node))
  }

  prove every node in 0..contents.node_count {
    every levels: Levels {
      if leads_to(contents, top, node, levels.count) { is_listed(found, node) }
    }
  } by {
    search_misses_nothing(contents, found, top, node, levels.count)
  }

  prove every at in 0..found.size {
    Int(found[at]) == top or is_below(contents, top, Int(found[at]))
  } by {
    search_adds_nothing(contents, found, top, at, at)
  }
}

// Counting through a list that has no repeats is counting the numbers that are in it.
proof fn counts_each_once(found: [u32], wanted: [Bool]) {
  require every i in 0..found.size {
    found[i] < wanted.size and every j in 0..i { found[j] != found[i] }
  }

  decreases found.size
  claim found.count(node => wanted[node])
    == range_list(0, wanted.size).count(node => is_listed(found, node) and wanted[node])

  if found.last() is some(last) {
    rest = found[..found.size - 1]
    counts_each_once(rest, wanted)
    count_differs_at(
      range_list(0, wanted.size),
      Int(last),
      node => is_listed(found, node) and wanted[node],
      node => is_listed(rest, node) and wanted[node],
    )
  }
}
