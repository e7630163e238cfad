// What holds partway through a change. Only the ranking module's proofs use these.
part of ranking

// ## What every step leaves alone

// Only standings and the ranks passed have changed, and every move has been listed.
spec fn Graph.follows(self, before: Graph) -> Bool {
  @bindings.declares_the_same(before.bindings)
    and @nodes.size == before.nodes.size
    and @present == before.present
    and (every process, node in @nodes {
      node.own_rank == before.nodes[process].own_rank
        and node.is_in_grace == before.nodes[process].is_in_grace
    })
    and @lists_more_moves(before)
}

spec fn Graph.lists_more_moves(self, before: Graph) -> Bool {
  before.adds_processes(before.touched, @touched)
    and before.adds_processes(before.requeued, @requeued)
    and @lists_all_moved(before)
}

// A list has only grown, by processes that exist.
spec fn Graph.adds_processes(self, was: [u32], now: [u32]) -> Bool {
  was.is_prefix_of(now) and every at in was.size..now.size { @has(now[at]) }
}

spec fn Graph.lists_all_moved(self, before: Graph) -> Bool {
  @nodes.size == before.nodes.size and every process: u32 {
    process >= @nodes.size
      or @touched.has(process)
      or @is_unmoved(before, process)
      or (@requeued.has(process) and @standing(process) == before.standing(process))
  }
}

pub spec fn Graph.is_unmoved(self, before: Graph, process: u32) -> Bool {
  process < min(@nodes.size, before.nodes.size)
    and @standing(process) == before.standing(process)
    and @turn(process) == before.turn(process)
}

// No binding leads to this process.
spec fn Graph.is_unused(self, process: u32) -> Bool {
  every binding, edge in @bindings.edges {
    not (@bindings.has(binding) and edge.service == process)
  }
}

// Only the bindings that lead to this process have changed.
spec fn Graph.keeps_rows(self, before: Graph, process: u32) -> Bool {
  @bindings.edges.size == before.bindings.edges.size and every binding, edge in @bindings.edges {
    edge == before.bindings.edges[binding]
      or (before.bindings.edges[binding].service == process and not @bindings.has(binding))
  }
}

// What a binding should pass, given its client's rank.
spec fn Graph.due(self, edge: Edge) -> Int { min(@level(edge.client), Int(edge.cap)) }

spec fn Graph.meets(self, edge: Edge) -> Bool { @level(edge.service) >= Int(edge.passed) }

spec fn Graph.meets_all(self) -> Bool {
  every edge in @bindings.edges { @meets(edge) }
}

// ## While ranks rise

// No rank is too high, though some may be too low.
spec fn Graph.is_rising(self) -> Bool {
  (every edge in @bindings.edges { Int(edge.passed) <= @due(edge) })
    and every process in 0..@nodes.size { @is_backed(process) }
}

// The process has its own rank, or else at most what a binding from a stronger process offers it.
spec fn Graph.is_backed(self, process: Int) -> Bool {
  Node { own_rank, standing, .. } = @nodes.get(process) else return false
  support = standing.support else return standing.rank == own_rank and standing.depth == 0
  edge = @bindings.edges.get(support) else return false
  client = @nodes.get(edge.client) else return false
  edge.service == process
    and not standing.rank.outranks(edge.cap)
    and standing.rank.outranks(own_rank)
    and client.standing.is_stronger_than(standing)
    and (standing.depth == 0 or client.depth_limit < standing.depth)
}

// The binding has caught up with its client, and so has any service that it supports.
spec fn Graph.is_current(self, binding: Int) -> Bool {
  edge = @bindings.edges.get(binding) else return false
  service = @nodes.get(edge.service) else return false
  Int(edge.passed) == @due(edge)
    and if service.standing.support is some(support) and support == binding {
      @is_justified(edge.service)
    } else {
      true
    }
}

// Ranks have only risen, no higher than `top`. Each process that rose has been queued, and only its
// own bindings have fallen behind.
spec fn Graph.rises_from(self, before: Graph, top: Int) -> Bool {
  (every level in 0..rank_count {
    before.risen[level].is_prefix_of(@risen[level])
      and (level <= top or @risen[level].size == before.risen[level].size)
  })
    and (every process in 0..@nodes.size {
      level = @level(process)
      level == before.level(process)
        or (before.level(process) < level <= top and @is_queued(process, before.risen[level].size))
    })
    and every binding, edge in @bindings.edges {
      if before.is_current(binding) and @level(edge.client) == before.level(edge.client) {
        @is_current(binding)
      }
    }
}

// The process is in its rank's list of those that rose, at this position or a later one.
spec fn Graph.is_queued(self, process: Int, from: Int) -> Bool {
  queue = @risen[@level(process)]
  any at in max(from, 0)..queue.size { queue[at] == process }
}

// Each binding that has fallen behind is still to be visited, when this many of the processes that
// rose to `top` are done.
spec fn Graph.queues_all(self, top: Int, done: Int) -> Bool {
  every binding, edge in @bindings.edges {
    @is_current(binding)
      or @is_queued(edge.client, if @level(edge.client) == top { done } else { 0 })
  }
}

spec fn Graph.is_drained_above(self, top: Int) -> Bool {
  every level, queue in @risen { level <= top or queue.is_empty() }
}

// ## While ranks fall

spec fn Graph.times_doubted(self, doubt: Doubt) -> Int { @doubts.items().count_of(doubt) }

spec fn Graph.is_doubted(self, process: u32) -> Bool {
  @nodes.get(process) is some(node)
    and @times_doubted(Doubt { process, standing: node.standing }) > 0
}

// The graph is settled, except that a process may be in doubt, one that was reset may deserve more,
// and the bindings from `unvisited` on still pass what they did before their client was reset.
spec fn Graph.is_falling(self, unvisited: u32?, but: u32?) -> Bool {
  (every binding, edge in @bindings.edges {
    (@meets(edge) or @touched.has(edge.service))
      and if @bindings.is_left(unvisited, binding) {
        Int(edge.passed) >= @due(edge)
      } else {
        Int(edge.passed) == @due(edge)
      }
  })
    and (every process: u32 {
      process >= @nodes.size
        or but == process
        or @is_justified(process)
        or @is_doubted(process)
        or @awaits_visit(process, unvisited)
    })
    and every doubt: Doubt {
      @times_doubted(doubt) == 0 or (@times_doubted(doubt) == 1 and @is_cut_off(doubt, unvisited))
    }
}

// The process was justified until its client was reset.
spec fn Graph.awaits_visit(self, process: u32, unvisited: u32?) -> Bool {
  Node { own_rank, standing, .. } = @nodes.get(process) else return false
  support = standing.support else return false
  edge = @bindings.edges.get(support) else return false
  @bindings.is_left(unvisited, support)
    and edge.service == process
    and edge.passed == standing.rank
    and standing.rank.outranks(own_rank)
    and (standing.depth == 0 or @level(edge.client) < @level(process))
}

// The doubt is about its process's present standing, and nothing can cast a second one on that.
spec fn Graph.is_cut_off(self, doubt: Doubt, unvisited: u32?) -> Bool {
  if not @has(doubt.process) or @nodes.get(doubt.process)?.standing != doubt.standing {
    return false
  }

  if not @is_above_own(doubt.process) { return false }
  support = doubt.standing.support else return true
  edge = @bindings.edges.get(support) else return false
  not @bindings.has(support)
    or not (@is_above_own(edge.client) or @bindings.is_left(unvisited, support))
}

// The binding passes the rank in doubt, and comes from a stronger process.
spec fn Graph.can_take_over(self, binding: u32, doubt: Doubt) -> Bool {
  edge = @bindings.edges.get(binding) else return false
  client = @nodes.get(edge.client) else return false
  @bindings.is_into(binding, doubt.process, doubt.standing.rank)
    and Int(edge.passed) == @due(edge)
    and client.standing.is_stronger_than(doubt.standing)
}

spec fn Graph.is_above_own(self, process: u32) -> Bool {
  @nodes.get(process) is some(node) and node.standing.rank.outranks(node.own_rank)
}

// A reset would lower this process, unless it's a frozen one that's being removed.
spec fn Graph.can_reset(self, process: u32) -> Bool {
  @has(process)
    and @is_falling(none, process)
    and not @is_doubted(process)
    and (@is_above_own(process) or (@own_rank(process) == :unneeded and @doubts.is_empty()))
}
