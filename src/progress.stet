// Completion counts, in which each task counts once. A branch's items are numbered, and a Graph
// leads from each to its children.
part proofs/progress

import graph { Graph }
import ./item { Status }
import ./structure { Branch, Levels, Structure }

pub data Progress { done: Int, total: Int }

// The graph that leads from each of a branch's items to its children.
pub fn contents_of(branch: Branch) -> Graph {
  require branch.children.size == branch.items.size
  claim result.node_count == branch.items.size
  claim every parent in 0..result.node_count {
    every child in 0..result.node_count {
      has_child(result, parent, child) == lists_child(branch, parent, child)
    }
  }

  var edges = List<(Int, Int)>()
  for parent, children in branch.children {
    invariant every (from, to) in edges { lists_child(branch, from, to) }
    invariant every from in 0..parent {
      every to in 0..branch.items.size {
        if lists_child(branch, from, to) { edges.has((from, to)) }
      }
    }

    for done, (_, child) in children {
      invariant every i in 0..done {
        every to in 0..branch.items.size {
          if children[i].1.item == branch.items.keys()[to] { edges.has((parent, to)) }
        }
      }

      number = branch.items.position(child.item) else panic("a branch has its items' children")
      edges.push((parent, number))
    }
  }

  Graph.from_edges(branch.items.size, edges) else panic("every edge joins two of the items")
}

// Counts the tasks below the item `top`. Adding up its children's counts would be quicker, but
// would count a mirrored task twice.
pub fn count_below(contents: Graph, statuses: [Status], top: Size) -> Progress {
  require top < contents.node_count and statuses.size == contents.node_count

  // These count items, and not the paths to them.
  claim result.total == range_list(0, statuses.size)
    .count(node => { is_below(contents, top, node) and statuses[node] != :heading })
  claim result.done == range_list(0, statuses.size)
    .count(node => { is_below(contents, top, node) and statuses[node] == :done })
  claim 0 <= result.done <= result.total

  found = contents.reachable([top])
  proof search_is_exact(contents, found, top)
  proof counts_each_once(
    found,
    range_list(0, statuses.size).map(node => node != top and statuses[node] != :heading),
  )
  proof counts_each_once(
    found,
    range_list(0, statuses.size).map(node => node != top and statuses[node] == :done),
  )
  Progress {
    done: found.count(node => Int(node) != top and statuses[node] == :done),
    total: found.count(node => Int(node) != top and statuses[node] != :heading),
  }
}

// ## The terms that the claims use

pub spec fn lists_child(branch: Branch, parent: Int, child: Int) -> Bool {
  0 <= parent < branch.children.size
    and 0 <= child < branch.items.size
    and any (_, appearance) in branch.children[parent] {
      appearance.item == branch.items.keys()[child]
    }
}

pub spec fn has_child(contents: Graph, parent: Int, child: Int) -> Bool {
  0 <= parent < contents.node_count
    and any each in contents.successors(parent) { Int(each) == child }
}

// Whether `node` is `top`, or is at most that many levels below it.
pub spec fn leads_to(contents: Graph, top: Int, node: Int, levels: Int) -> Bool {
  decreases levels

  node == top
    or (levels > 0 and any parent in 0..contents.node_count {
      has_child(contents, parent, node) and leads_to(contents, top, parent, levels - 1)
    })
}

pub spec fn is_below(contents: Graph, top: Int, node: Int) -> Bool {
  node != top and any levels: Levels { leads_to(contents, top, node, levels.count) }
}
