// Chooses whom to end during one call for memory that spares a process. That process remains, so
// the choice is only ever among the least important, and never falls on one of its helpers.

import ./ranking { Graph, Turn }
import ./roster { Roster, list_count, list_for }

pub type Sparing {
  pub readonly spared: u32,

  // The spared process and its helpers. Most calls never reach a helper's turn, so they're only
  // found then. None of them is ended, so they stay the same for the rest of the call.
  kept: Set<u32>? = none,

  // For each of the roster's lists, the last process that was passed over. Processes only join a
  // list at its end, so the next search can start there, and needn't pass every helper again.
  marks: [u32?; list_count] = [none; list_count],
}

pub fn Sparing.new(spared: u32) -> Sparing { Sparing { spared } }

// Returns the first process of the lowest rank that needn't be kept.
pub fn Sparing.next_to_end(edit self, graph: Graph, roster: Roster) -> u32? {
  @drop_moved_marks(roster)
  lowest = graph.standing(try roster.next_to_end()).rank
  for turn in Turn.all {
    list = list_for(lowest, turn)
    var next = if @marks[list] is some(mark) { roster.after(mark) } else { roster.first(list) }
    while next is some(process) {
      if not @keeps(graph, process, turn) { return process }
      @marks[list] = process
      next = roster.after(process)
    }
  }

  none
}

fn Sparing.drop_moved_marks(edit self, roster: Roster) {
  for list in 0..list_count {
    if @marks[list] is some(mark) and not roster.is_in(mark, list) { @marks[list] = none }
  }
}

// By a helper's turn, every other app of its rank has gone, so only the spared one can need it.
fn Sparing.keeps(edit self, graph: Graph, process: u32, turn: Turn) -> Bool {
  if process == @spared { return true }
  if turn is :ready | :dependent_app or not is_app(graph, @spared) { return false }
  if @kept is none { @kept = with_helpers(graph, @spared) }
  @kept is some(kept) and kept.has(process)
}

// Returns an app, and what it reaches through bindings with no cap. This stops at any other app,
// which may be ended, and whose helpers are safe until then.
fn with_helpers(graph: Graph, app: u32) -> Set<u32> {
  var found = Set.of([app]), done = 0
  while done < found.size {
    var next = graph.bindings.first_from(found.key_at(done))
    while next is some(binding) {
      edge = graph.bindings.edges[binding]
      if edge.cap == :focused and not is_app(graph, edge.service) { found.add(edge.service) }
      next = graph.bindings.next_from(binding)
    }

    done += 1
  }

  found
}

fn is_app(graph: Graph, process: u32) -> Bool { graph.nodes[process].own_rank != :unneeded }
