// Completion counts, in which each task counts once.
import graph { Graph }
import ./item { Status }

pub data Progress { done: Int, total: Int }

// Counts the tasks below the item `top`. Items are numbered, and `contents` leads from each to its
// children. Adding up the children's counts would be quicker, but would count a mirrored task
// twice.
pub fn count_below(contents: Graph, statuses: [Status], top: Size) -> Progress {
  require top < contents.node_count and statuses.size == contents.node_count

  var progress = Progress { done: 0, total: 0 }
  for node in contents.reachable([top]) {
    if Int(node) == top { continue }
    if statuses[node] != :heading { progress.total += 1 }
    if statuses[node] == :done { progress.done += 1 }
  }

  progress
}
