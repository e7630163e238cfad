// Laws that span several calls or modules. The package's users can't import this file.
import ./core/ranking { Graph }
import ./core/ranks { rank_count }
import ./core/slots { Handle, Slots }

pub type SlotChange = acquire | release(Handle)

// Once a handle is released it refers to nothing, whatever is acquired or released later.
pub fn release_then_change(edit pool: Slots, handle: Handle, changes: [SlotChange]) {
  require pool.has(handle)

  claim not pool.has(handle)

  pool.release(handle.slot)
  for change in changes {
    match change {
      :acquire => _ = pool.acquire()
      :release(other) => if pool.has(other) { pool.release(other.slot) }
    }
  }
}

// The full recalculation, from visibilities and bindings alone: whether a process has reached this
// level after ranks have been passed along every binding for this many rounds.
pub spec fn earns(graph: Graph, process: Int, level: Int, rounds: Int) -> Bool {
  decreases max(rounds, 0)

  node = graph.nodes.get(process) else return false
  Int(node.visibility.rank) >= level
    or (rounds > 0 and any edge in graph.bindings.edges {
      edge.service == process
        and Int(edge.cap) >= level
        and earns(graph, edge.client, level, rounds - 1)
    })
}

// In a settled graph, no rank is too low: however long a recalculation runs, it finds no more.
pub proof fn has_all_it_earns(graph: Graph, process: Int, level: Int, rounds: Int) {
  require graph.is_settled()
  decreases max(rounds, 0)

  claim if earns(graph, process, level, rounds) { graph.level(process) >= level }

  if rounds > 0 {
    prove every edge in graph.bindings.edges {
      if earns(graph, edge.client, level, rounds - 1) { graph.level(edge.client) >= level }
    } by {
      has_all_it_earns(graph, edge.client, level, rounds - 1)
    }
  }
}

// Nor is any too high: a recalculation reaches it, in a round for each link of the process's chain.
pub proof fn earns_all_it_has(graph: Graph, process: Int, level: Int) {
  require graph.is_settled(), 0 <= process < graph.nodes.size, graph.level(process) >= level
  decreases weakness(graph, process)

  claim earns(graph, process, level, chain_length(graph, process))

  if graph.nodes[process].standing.support is some(support) {
    earns_all_it_has(graph, graph.bindings.edges[support].client, level)
  }
}

spec fn chain_length(graph: Graph, process: Int) -> Int {
  decreases weakness(graph, process)

  claim result >= 0

  if not graph.is_justified(process) { return 0 }
  support = graph.nodes[process].standing.support else return 0
  1 + chain_length(graph, graph.bindings.edges[support].client)
}

// A number that falls at each step from a process to the client that supports it.
spec fn weakness(graph: Graph, process: Int) -> Int {
  node = graph.nodes.get(process) else return 0
  (rank_count - Int(node.standing.rank)) * (1 << 32) + node.standing.depth
}

// Hidden processes whose outside clients have all left or been frozen are frozen too, however they
// bind each other.
pub proof fn abandoned_group_freezes(graph: Graph, group: [u32], member: u32) {
  require graph.is_settled(), group.has(member)
  require every process in group { graph.nodes.get(process)?.visibility == :hidden }
  require every edge in graph.bindings.edges {
    if group.has(edge.service) and not group.has(edge.client) { edge.passed == :unneeded }
  }

  decreases weakness(graph, member)

  claim graph.standing(member).rank.placement == :frozen

  if graph.standing(member).support is some(support) {
    abandoned_group_freezes(graph, group, graph.bindings.edges[support].client)
  }
}

// Whatever a running app reaches through bindings with no cap is as important as it, and runs too.
pub proof fn helpers_keep_up(graph: Graph, path: [u32], at: Int) {
  require graph.is_settled(), 0 <= at < path.size
  require every step in 1..path.size {
    any edge in graph.bindings.edges {
      edge.client == path[step - 1] and edge.service == path[step] and edge.cap == :focused
    }
  }

  require graph.nodes.get(path[0]) is some(app) and app.visibility != :hidden
  decreases at

  claim graph.level(path[at]) >= graph.level(path[0])
  claim graph.standing(path[at]).rank.placement != :frozen

  if at == 0 { prove graph.is_justified(path[0]) } else { helpers_keep_up(graph, path, at - 1) }
}
