// What follows from the ranks: the order of ending, and the moves that the host has yet to hear of.

import ./changes { Changes, Move }
import ./ranking { Graph }
import ./ranks { Placement, Rank }
import ./roster { Roster, list_for }

pub type Schedule {
  pub readonly roster: Roster = Roster(),
  pub readonly changes: Changes = Changes(),
}

pub fn Schedule.new() -> Schedule {
  claim every process: u32 { result.lacks(process) }

  Schedule {}
}

// A new process has its own rank.
pub fn Schedule.add(edit self, process: u32, rank: Rank) {
  proved require @lacks(process)

  @roster.add(process, rank, :ready)
  @changes.add(process, rank.placement)
}

pub fn Schedule.remove(edit self, process: u32) {
  proved require @roster.has(process)

  @roster.remove(process)
  @changes.remove(process)
}

pub fn Schedule.pass_over(edit self, process: u32) {
  proved require @roster.is_next(process)

  @roster.pass_over(process)
}

pub fn Schedule.forget_passed(edit self) { @roster.forget_passed() }

pub fn Schedule.pop_move(edit self) -> (u32, Move)? { @changes.pop() }

// Catches up with the graph's latest change. This waits until the graph has settled, so a rank that
// dips during a repair moves nobody.
pub fn Schedule.follow(edit self, graph: Graph) {
  proved require every process in graph.touched { @roster.has(process) }
  proved require every process in graph.requeued { @roster.has(process) }
  proved require @matches_except(graph, graph.touched, graph.requeued)

  claim @matches_except(graph, [], []) and @keeps_members(old self)
  claim @roster.passes_no_more(old @roster)

  for at, process in graph.touched {
    invariant @matches_except(graph, graph.touched[at..], graph.requeued)
      and @keeps_members(old self)

    rank = graph.standing(process).rank
    @roster.update(process, rank, graph.turn(process))
    @changes.update(process, rank.placement)
  }

  for at, process in graph.requeued {
    invariant @matches_except(graph, [], graph.requeued[at..]) and @keeps_members(old self)

    @roster.update(process, graph.standing(process).rank, graph.turn(process))
  }
}

// It has just the graph's processes, each where the graph says.
pub spec fn Schedule.matches(self, graph: Graph) -> Bool {
  @matches_except(graph, [], []) and every process: u32 {
    graph.has(process) != @lacks(process) and graph.has(process) == @roster.has(process)
  }
}

// Each process is where the graph says, unless its rank is stale, or just its turn.
pub spec fn Schedule.matches_except(
  self,
  graph: Graph,
  stale_ranks: [u32],
  stale_turns: [u32],
) -> Bool {
  every process: u32 {
    if @roster.has(process) and not stale_ranks.has(process) {
      process < graph.nodes.size
        and @changes.moves.get(process)?.after == graph.standing(process).rank.placement
        and (stale_turns.has(process)
          or @roster.place(process) == list_for(graph.standing(process).rank, graph.turn(process)))
    }
  }
}

pub spec fn Schedule.lacks(self, process: u32) -> Bool {
  not @roster.has(process) and not @changes.is_pending(process)
}

// The placement that the host last heard of, if any.
pub spec fn Schedule.reported(self, process: u32) -> Placement? {
  if @changes.moves.get(process) is some(move) { move.before } else { none }
}

// Nothing differs but who has been passed over.
pub spec fn Schedule.keeps_places(self, before: Schedule) -> Bool {
  identical(@changes, before.changes)
    and every process: u32 { @roster.place(process) == before.roster.place(process) }
}

spec fn Schedule.keeps_members(self, before: Schedule) -> Bool {
  every process: u32 {
    @roster.has(process) == before.roster.has(process)
      and @lacks(process) == before.lacks(process)
      and @reported(process) == before.reported(process)
  }
}
