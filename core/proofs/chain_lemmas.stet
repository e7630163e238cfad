// Lemmas about chains: none has a member below its process's rank, and removing a process alters
// only the chains that it's in. None of this is compiled.
part of ranking

pub proof fn chain_ranks_as_high(graph: Graph, member: u32, process: u32) {
  require graph.is_settled(), graph.has(process)
  decreases graph.weakness(process)

  claim if graph.is_in_chain(member, process) {
    graph.has(member) and graph.level(member) >= graph.level(process)
  }

  if graph.supporter(process) is some(client) { chain_ranks_as_high(graph, member, client) }
}

// ## Partway through a change

// A process's support only changes if its rank rises.
spec fn Graph.only_raises(self, before: Graph) -> Bool {
  every process: u32 {
    @level(process) > before.level(process) or @keeps_support(before, process)
  }
}

// No other process has a new standing, and only those that this one supports are newly in doubt.
spec fn Graph.disturbs_only(self, before: Graph, process: u32) -> Bool {
  every other: u32 {
    other == process
      or (@nodes.get(other)?.standing == before.nodes.get(other)?.standing
        and (not @is_doubted(other)
          or before.is_doubted(other)
          or before.supporter(other) == process))
  }
}

// Some process in its chain is in doubt.
spec fn Graph.is_doubtful(self, process: u32) -> Bool {
  decreases @weakness(process)

  @is_doubted(process)
    or (@supporter(process) is some(client)
      and @weakness(client) < @weakness(process)
      and @is_doubtful(client))
}

spec fn Graph.disturbs_only_the_doubtful(self, before: Graph) -> Bool {
  every process: u32 {
    before.is_doubtful(process)
      or (@nodes.get(process)?.standing == before.nodes.get(process)?.standing
        and not @is_doubted(process))
  }
}

spec fn Graph.lowers_only_the_doubtful(self, before: Graph) -> Bool {
  every process: u32 {
    before.is_doubtful(process)
      or @level(process) > before.level(process)
      or @keeps_support(before, process)
  }
}

// ## Removing a process

spec fn Graph.lacks_only(self, before: Graph, removed: u32) -> Bool {
  before.is_settled()
    and @is_settled()
    and not @has(removed)
    and @keeps_processes(before, but: removed)
    and @drops_only_those_of(before, removed)
}

// The process has just been reset, and nothing else has been recomputed yet.
spec fn Graph.has_only_reset(self, before: Graph, removed: u32) -> Bool {
  every other: u32 {
    other == removed
      or (@nodes.get(other)?.standing == before.nodes.get(other)?.standing
        and @supporter(other) == before.supporter(other)
        and (not @is_doubted(other) or before.supporter(other) == removed))
  }
}

proof fn removal_keeps_other_chains(before: Graph, doubting: Graph, after: Graph, removed: u32) {
  require doubting.has_only_reset(before, removed), after.lowers_only_the_doubtful(doubting)
  require after.lacks_only(before, removed)

  claim after.keeps_chains_without(before, removed)

  prove every process: u32 {
    if before.has(process) and not before.is_in_chain(removed, process) {
      after.keeps_chain(before, process)
    }
  } by {
    removal_keeps_chain(before, doubting, after, removed, process)
  }
}

proof fn removal_keeps_chain(
  before: Graph,
  doubting: Graph,
  after: Graph,
  removed: u32,
  process: u32,
) {
  require doubting.has_only_reset(before, removed), after.lowers_only_the_doubtful(doubting)
  require after.lacks_only(before, removed)
  require before.has(process), not before.is_in_chain(removed, process)
  decreases before.weakness(process)

  claim not doubting.is_doubtful(process) and after.keeps_chain(before, process)

  if before.supporter(process) is some(client) {
    removal_keeps_chain(before, doubting, after, removed, client)
  }

  removal_raises_nothing(before, after, removed, process)
}

proof fn removal_raises_nothing(before: Graph, after: Graph, removed: u32, process: u32) {
  require after.lacks_only(before, removed), after.has(process)
  decreases after.weakness(process)

  claim after.level(process) <= before.level(process)

  if after.standing(process).support is some(support) {
    removal_raises_nothing(before, after, removed, after.bindings.edges[support].client)
  }
}
