// The terms of the graph's claims that other modules rely on. None of this is compiled.
part of ranking

// A binding as it was declared.
pub data Use { client: u32, service: u32, cap: Rank }

pub spec fn Graph.has(self, process: Int) -> Bool { @present.get(process) == true }

// This is none if there's no such process.
pub spec fn Graph.own_rank(self, process: Int) -> Rank? {
  if @has(process) { @nodes.get(process)?.own_rank } else { none }
}

pub spec fn Graph.is_in_grace(self, process: Int) -> Bool {
  @has(process) and @nodes.get(process)?.is_in_grace == true
}

// This is none if there's no such binding.
pub spec fn Graph.use(self, binding: Int) -> Use? {
  edge = @bindings.edges.get(binding) else return none
  if @bindings.has(binding) {
    Use { client: edge.client, service: edge.service, cap: edge.cap }
  } else {
    none
  }
}

pub spec fn Graph.keeps_processes(self, before: Graph, but: u32?) -> Bool {
  every process: u32 {
    but == process
      or (@own_rank(process) == before.own_rank(process)
        and @is_in_grace(process) == before.is_in_grace(process))
  }
}

pub spec fn Graph.keeps_bindings(self, before: Graph, but: u32?) -> Bool {
  every binding: u32 { but == binding or @use(binding) == before.use(binding) }
}

// The bindings that have gone are this process's, and `dropped` lists each of them once.
pub spec fn Graph.drops_only_those_of(self, before: Graph, process: u32) -> Bool {
  every binding: u32 {
    if @use(binding) == before.use(binding) {
      @dropped.count_of(binding) == 0
    } else {
      @dropped.count_of(binding) == 1
        and @use(binding) is none
        and before.use(binding) is some(use)
        and (use.client == process or use.service == process)
    }
  }
}

// `touched` and `requeued` have every process whose standing or turn differs, and none that's gone.
pub spec fn Graph.lists_moves(self, before: Graph) -> Bool {
  (every process in @touched { before.has(process) })
    and (every process in @requeued { before.has(process) })
    and @lists_all_moved(before)
}

// Nothing is left to do.
pub spec fn Graph.is_at_rest(self) -> Bool {
  @is_settled() and @doubts.is_empty() and @is_drained_above(-1)
}

// What holds between changes. It only compares neighbors, but it leaves just one possible
// rank for each process, as proofs/manager_lemmas.stet shows.
pub spec fn Graph.is_settled(self) -> Bool {
  (every edge in @bindings.edges { @is_honored(edge) })
    and every process in 0..@nodes.size { @is_justified(process) }
}

// The service has at least what the binding passes.
pub spec fn Graph.is_honored(self, edge: Edge) -> Bool {
  edge.client < @nodes.size
    and edge.service < @nodes.size
    and Int(edge.passed) == min(@level(edge.client), Int(edge.cap))
    and @level(edge.service) >= Int(edge.passed)
}

// The process has its own rank, or else just what a binding from a stronger process passes it.
pub spec fn Graph.is_justified(self, process: Int) -> Bool {
  Node { own_rank, standing, .. } = @nodes.get(process) else return false
  support = standing.support else return standing.rank == own_rank and standing.depth == 0
  edge = @bindings.edges.get(support) else return false
  client = @nodes.get(edge.client) else return false
  edge.service == process
    and edge.passed == standing.rank
    and standing.rank.outranks(own_rank)
    and client.standing.is_stronger_than(standing)
    and (standing.depth == 0 or client.depth_limit < standing.depth)
    and (standing.depth == 0) == client.standing.rank.outranks(standing.rank)
}

// A process's rank as a number.
pub spec fn Graph.level(self, process: Int) -> Int {
  if @nodes.get(process) is some(node) { Int(node.standing.rank) } else { 0 }
}

// ## Chains

// The client that a process has its rank from, if any.
pub spec fn Graph.supporter(self, process: u32) -> u32? {
  support = @nodes.get(process)?.standing.support else return none
  @bindings.edges.get(support)?.client
}

// A number that falls at each step from a process to the client that supports it.
pub spec fn Graph.weakness(self, process: u32) -> Int {
  node = @nodes.get(process) else return 0
  (rank_count - Int(node.standing.rank)) * (1 << 57) + node.standing.depth
}

// Whether following the supports from a process leads to a member. A chain includes its own
// process.
pub spec fn Graph.is_in_chain(self, member: u32, process: u32) -> Bool {
  decreases @weakness(process)

  member == process
    or (@supporter(process) is some(client)
      and @weakness(client) < @weakness(process)
      and @is_in_chain(member, client))
}

// A process's chain has the same members, with the same ranks and supports.
pub spec fn Graph.keeps_chain(self, before: Graph, process: u32) -> Bool {
  every member: u32 {
    @is_in_chain(member, process) == before.is_in_chain(member, process)
      and if before.is_in_chain(member, process) { @keeps_support(before, member) }
  }
}

pub spec fn Graph.keeps_chains_without(self, before: Graph, removed: u32) -> Bool {
  opaque

  every process: u32 {
    if before.has(process) and not before.is_in_chain(removed, process) {
      @keeps_chain(before, process)
    }
  }
}

spec fn Graph.keeps_support(self, before: Graph, process: u32) -> Bool {
  @level(process) == before.level(process)
    and @nodes.get(process)?.standing.support == before.nodes.get(process)?.standing.support
}
