// Chooses whom to end during one call for memory that spares a process. That process remains, so
// the choice is only ever among the least important. The spared process, the others in its chain,
// and the helpers of the apps in that chain are *protected*, and the call passes over them.

import ./ranking { Graph, Turn, Use }
import ./roster { Roster, list_for }
import ./schedule { Schedule }

pub type Sparing {
  pub readonly spared: u32,

  // The others in its chain that have its rank. The rest of the chain outranks it, and so is safe.
  equals: Set<u32>? = none,

  // The apps among it and those equals, and their helpers. Most calls never reach the turn of an
  // equal or a helper, so each set is only found then. Ending any other process changes neither.
  apps_and_helpers: Set<u32>? = none,
}

pub fn Sparing.start(spared: u32, edit schedule: Schedule) -> Sparing {
  schedule.forget_passed()
  Sparing { spared }
}

// Returns the first process of the lowest rank that isn't protected.
pub fn Sparing.next_to_end(edit self, graph: Graph, edit schedule: Schedule) -> u32? {
  proved require graph.is_settled()
    and schedule.matches(graph)
    and @is_up_to_date(graph)
    and @protects_all_passed(schedule.roster)

  claim @spared == old @spared and @is_up_to_date(graph) and @protects_all_passed(schedule.roster)
  claim schedule.keeps_places(old schedule)
  claim if result is some(process) {
    graph.has(process)
      and (every other: u32 {
        if graph.has(other) { graph.level(process) <= graph.level(other) }
      })
      and @protects_all_before(schedule.roster, schedule.roster.place(process))
      and @is_known_unprotected(graph, process, graph.turn(process))
  } else {
    any lowest: u32 {
      @is_protected(lowest)
        and @protects_all_before(schedule.roster, (graph.level(lowest) + 1) * Turn.all.size)
    }
  }

  lowest = graph.standing(try schedule.roster.next_to_end()).rank
  for at, turn in Turn.all {
    invariant @is_up_to_date(graph)
      and @protects_all_passed(schedule.roster)
      and schedule.keeps_places(old schedule)
    invariant @protects_all_before(schedule.roster, Int(lowest) * Turn.all.size + at)

    list = list_for(lowest, turn)
    while schedule.roster.next_in(list) is some(process) {
      invariant @is_up_to_date(graph)
        and @protects_all_passed(schedule.roster)
        and schedule.keeps_places(old schedule)
      invariant @protects_all_before(schedule.roster, list)

      if not @protects(graph, process, turn) { return process }
      schedule.pass_over(process)
    }
  }

  none
}

// Whether the call has to pass over a process of the lowest rank, which has this turn. This finds
// the equals and the helpers when they first matter.
fn Sparing.protects(edit self, graph: Graph, process: u32, turn: Turn) -> Bool {
  proved require graph.is_settled() and @is_up_to_date(graph)

  claim @spared == old @spared and @is_up_to_date(graph) and (not result or @is_protected(process))
  claim every other: u32 {
    if (old self).is_protected(other) { @is_protected(other) }
  }

  claim result or @is_known_unprotected(graph, process, turn)

  if process == @spared { return true }
  if graph.standing(process).rank != graph.standing(@spared).rank { return false }
  if @equals is none { @equals = find_equals_in_chain(graph, @spared) }
  equals = @equals else panic("they were just found")
  if equals.has(process) { return true }

  // By a helper's turn, the apps ahead of it have gone, so only those in the chain can need it.
  if @apps_and_helpers is none and is_for_helpers(turn) {
    @apps_and_helpers = find_apps_and_helpers(graph, @spared, equals)
  }

  @apps_and_helpers is some(found) and found.has(process)
}

// Returns the others in a process's chain that have the same rank as it.
fn find_equals_in_chain(graph: Graph, spared: u32) -> Set<u32> {
  proved require graph.is_settled() and graph.has(spared)

  claim are_equals_in_chain(graph, spared, result)

  var found = Set<u32>(), last = spared
  while graph.standing(last).is_from_an_equal() and graph.standing(last).support is some(support) {
    invariant last == spared or found.has(last)
    invariant graph.weakness(last) <= graph.weakness(spared)
    invariant every other: u32 {
      if found.has(other) { other != spared and is_equal_in_chain(graph, spared, other) }
    }

    invariant every other: u32 {
      graph.is_in_chain(other, spared)
        == (other == spared or found.has(other) or graph.is_in_chain(other, last))
    }

    prove graph.is_justified(last)
    last = graph.bindings.edges[support].client
    found.add(last)
  }

  prove every other: u32 {
    if other != last and graph.is_in_chain(other, last) { graph.level(other) > graph.level(last) }
  } by {
    if graph.supporter(last) is some(client) { ranking.chain_ranks_as_high(graph, other, client) }
  }

  found
}

// Returns the apps among the spared process and its equals, and what they reach through bindings
// with no cap. This stops at any other app that isn't in grace, which may be ended, and whose
// helpers are safe until then.
fn find_apps_and_helpers(graph: Graph, spared: u32, equals: Set<u32>) -> Set<u32> {
  proved require graph.has(spared) and are_equals_in_chain(graph, spared, equals)

  claim is_reached(graph, spared, result) and is_closed(graph, result, result.size)

  var found = equals.filter(equal => is_app(graph, equal)), done = 0
  if is_app(graph, spared) { found.add(spared) }
  while done < found.size {
    // Only helpers have been found, and the bindings of those that are done lead to no more.
    invariant is_reached(graph, spared, found) and is_closed(graph, found, done)

    client = found.key_at(done)
    var next = graph.bindings.first_from(client)
    while next is some(binding) {
      invariant done < found.size and found.position(client) == done
      invariant is_reached(graph, spared, found) and is_closed(graph, found, done)
      invariant if next is some(ahead) { graph.bindings.is_from(ahead, client) }
      invariant every other: u32 {
        if graph.use(other) is some(use) and use.client == client and leads_to_helper(graph, use) {
          found.has(use.service) or graph.bindings.is_left(next, other)
        }
      }

      edge = graph.bindings.edges[binding]
      if edge.cap == :focused and can_be_helper(graph, edge.service) { found.add(edge.service) }
      next = graph.bindings.next_from(binding)
    }

    done += 1
  }

  found
}

fn is_app(graph: Graph, process: u32) -> Bool { graph.nodes[process].own_rank != :unneeded }

fn can_be_helper(graph: Graph, process: u32) -> Bool {
  not is_app(graph, process) or graph.nodes[process].is_in_grace
}

pub fn is_for_helpers(turn: Turn) -> Bool {
  turn is :waiting_in_grace | :needed_helper | :dependent_helper
}

// ## Terms for the claims

// The process is protected, going by what has been found so far.
pub spec fn Sparing.is_protected(self, process: u32) -> Bool {
  process == @spared
    or (@equals is some(equals) and equals.has(process))
    or @is_found_app_or_helper(process)
}

pub spec fn Sparing.is_found_app_or_helper(self, process: u32) -> Bool {
  @apps_and_helpers is some(found) and found.has(process)
}

// How many processes were found before a helper.
pub spec fn Sparing.found_at(self, process: u32) -> Int {
  @apps_and_helpers?.position(process) else 0
}

// Every process in the roster's earlier lists is protected.
pub spec fn Sparing.protects_all_before(self, roster: Roster, list: Int) -> Bool {
  every process: u32 {
    if roster.has(process) and roster.place(process) < list { @is_protected(process) }
  }
}

// Finding more couldn't protect this process, if it has the lowest rank. Either the spared one has
// another rank, or it's in neither set, though each that matters in its turn has been found.
pub spec fn Sparing.is_known_unprotected(self, graph: Graph, process: u32, turn: Turn) -> Bool {
  graph.level(process) != graph.level(@spared)
    or (not @is_protected(process)
      and @equals is not none
      and (@apps_and_helpers is not none or not is_for_helpers(turn)))
}

// The spared process exists, and any equals and helpers that were found are just those it has now.
pub spec fn Sparing.is_up_to_date(self, graph: Graph) -> Bool {
  graph.has(@spared)
    and (if @equals is some(equals) { are_equals_in_chain(graph, @spared, equals) })
    and if @apps_and_helpers is some(found) {
      is_reached(graph, @spared, found) and is_closed(graph, found, found.size)
    }
}

pub spec fn is_equal_in_chain(graph: Graph, spared: u32, process: u32) -> Bool {
  graph.has(process)
    and graph.is_in_chain(process, spared)
    and graph.level(process) == graph.level(spared)
}

spec fn are_equals_in_chain(graph: Graph, spared: u32, equals: Set<u32>) -> Bool {
  every process: u32 {
    equals.has(process) == (process != spared and is_equal_in_chain(graph, spared, process))
  }
}

pub spec fn is_app_in_chain(graph: Graph, spared: u32, process: u32) -> Bool {
  is_equal_in_chain(graph, spared, process) and graph.own_rank(process) != :unneeded
}

// Only protected processes have been passed over.
pub spec fn Sparing.protects_all_passed(self, roster: Roster) -> Bool {
  every process: u32 { not roster.is_passed(process) or @is_protected(process) }
}

// It's hidden, with no hold but grace. The claims check `can_be_helper` against this.
spec fn has_grace_at_most(graph: Graph, process: u32) -> Bool {
  graph.own_rank(process) == :unneeded or graph.is_in_grace(process)
}

spec fn leads_to_helper(graph: Graph, use: Use) -> Bool {
  use.cap == :focused and has_grace_at_most(graph, use.service)
}

// The apps are there, and each of the others is a helper of one that was found before it. That
// those can be helpers follows, but an importer's proof can't find it unless it's stated.
spec fn is_reached(graph: Graph, spared: u32, found: Set<u32>) -> Bool {
  (every process: u32 {
    if is_app_in_chain(graph, spared, process) {
      found.has(process)
    } else if found.has(process) {
      has_grace_at_most(graph, process)
    }
  })
    and every process: u32 {
      if not is_app_in_chain(graph, spared, process) and found.position(process) is some(at) {
        any binding: u32 {
          graph.use(binding) is some(use)
            and use.service == process
            and leads_to_helper(graph, use)
            and found.position(use.client) is some(earlier)
            and earlier < at
        }
      }
    }
}

// The helpers of this many of those that were found have been found too.
spec fn is_closed(graph: Graph, found: Set<u32>, done: Int) -> Bool {
  every binding: u32 {
    if graph.use(binding) is some(use)
        and leads_to_helper(graph, use)
        and found.position(use.client) is some(at)
        and at < done {
      found.has(use.service)
    }
  }
}
