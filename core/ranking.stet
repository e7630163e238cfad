// Keeps every process's rank up to date as the graph of bindings changes. Processes and bindings
// are numbered by the caller, who also says what rank each process has of its own.
//
// A process that inherits its rank records one binding as its support. The supports form a forest,
// whose roots have their own ranks. A rise is pushed along the bindings until it stops improving
// anything. A fall puts just the processes that it supported in doubt. Each of those either finds a
// stronger process to support it, which ends the matter, or is reset to its own rank. Only when no
// doubts remain do the reset ones take the best offer that's left, so the members of a cycle can't
// vouch for each other.
//
// This file has the changes, and how ranks rise and fall. The rest of the module is in its parts:
// - ranking_search.stet looks for that stronger process, and cuts the search short in a crowd.
// - ranking_turns.stet gives each process a turn, which orders the ending of those of one rank.
// - ranking_terms.stet defines the terms of the claims that other modules rely on.
// - The two in proofs/ are only steps toward those claims.

part ranking_search, ranking_turns, ranking_terms, proofs/ranking_invariants, proofs/chain_lemmas

import ./bindings { Bindings, Edge }
import ./ranks { Rank, passed_rank, rank_count }
import ./slots { put }

// A process's rank, and the reason for it.
pub data Standing {
  rank: Rank,

  // The binding that the rank comes through, or none if it's the process's own.
  support: u32? = none,

  // This is 0 if the rank is the process's own, or was lowered by its support's cap. Otherwise it's
  // more than the supporting client's depth, which is why supports can never form a cycle. It isn't
  // lowered when a chain gets shorter further up, so it can outgrow the number of processes.
  depth: Size = 0,
}

// Whether the rank comes from a client of the same rank, and so is neither the process's own nor
// lowered by a cap.
pub fn Standing.is_from_an_equal(self) -> Bool { @depth > 0 }

// Supports always lead from a stronger process to a weaker one.
pub fn Standing.is_stronger_than(self, other: Standing) -> Bool {
  if @rank == other.rank { @depth < other.depth } else { @rank.outranks(other.rank) }
}

pub data Node {
  own_rank: Rank,

  // Whether it's hidden and grace is its only hold. That only affects its turn.
  is_in_grace: Bool = false,
  standing: Standing,

  // Whatever it supports at the same rank is deeper than this, so its own depth can grow this far
  // without disturbing them. Only a reset raises this, so it may be lower than it need be.
  depth_limit: u32 = u32.max_value(),
}

// A process that has lost the reason for this standing.
type Doubt { process: u32, standing: Standing }

fn is_more_urgent(a: Doubt, b: Doubt) -> Bool { a.standing.is_stronger_than(b.standing) }

pub type Graph {
  pub readonly nodes: List<Node> = [],
  pub readonly bindings: Bindings = Bindings(),

  // The processes whose standing the latest change recomputed, some of them more than once.
  pub readonly touched: List<u32> = [],

  // The processes whose turn it may have altered in another way.
  pub readonly requeued: List<u32> = [],

  // The bindings that it removed along with a process.
  pub readonly dropped: List<u32> = [],

  // For each rank, the processes that rose to it and have yet to pass it on.
  risen: List<List<u32>> = List.filled(rank_count, List<u32>()),
  doubts: Heap<Doubt> = Heap(),

  // Whether each process has been added, and not removed since.
  present: ProofOnly<List<Bool>> = proof_only([]),
}
  claim @bindings.process_count() == @nodes.size and @present.size == @nodes.size
  claim @nodes.size <= 1 << 32 and @risen.size == rank_count
  claim every binding, edge in @bindings.edges {
    if @bindings.has(binding) { @has(edge.client) and @has(edge.service) }
  }

pub fn Graph.new() -> Graph {
  claim result.is_at_rest() and result.nodes.is_empty() and result.bindings.edges.is_empty()

  Graph {}
}

pub fn Graph.standing(self, process: u32) -> Standing { @nodes[process].standing }

// The number must be the next new one, or that of a process that was removed.
pub fn Graph.add_process(edit self, process: u32, own_rank: Rank) {
  proved require @is_at_rest() and not @has(process)

  claim @is_at_rest() and @has(process) and @turn(process) == :ready
  claim @nodes[process] == Node { own_rank, standing: Standing { rank: own_rank } }
  claim @keeps_bindings(old self, but: none) and @keeps_processes(old self, but: process)
  claim every other: u32 {
    if (old self).has(other) { @is_unmoved(old self, other) }
  }

  @begin_change()
  put(edit @nodes, process, Node { own_rank, standing: Standing { rank: own_rank } })
  @bindings.grow(@nodes.size)
  @present = proof_only(range_list(0, @nodes.size).map(at => at == process or (old self).has(at)))
}

// The number must be the next new one, or that of a binding that was removed.
pub fn Graph.add_binding(edit self, binding: u32, client: u32, service: u32, cap: Rank) {
  proved require @is_at_rest() and @has(client) and @has(service) and not @bindings.has(binding)

  claim @is_at_rest() and @lists_moves(old self) and @use(binding) == Use { client, service, cap }
  claim @keeps_bindings(old self, but: binding) and @keeps_processes(old self, but: none)

  @begin_change()
  passed = passed_rank(@standing(client).rank, cap)
  @bindings.add(binding, Edge { client, service, cap, passed })
  @requeue_service(service)
  @raise_through(binding)
  @spread()
}

pub fn Graph.set_own_rank(edit self, process: u32, own_rank: Rank, is_in_grace: Bool) {
  proved require @is_at_rest() and @has(process)

  claim @is_at_rest() and @lists_moves(old self) and @own_rank(process) == own_rank
  claim @is_in_grace(process) == is_in_grace
  claim @keeps_bindings(old self, but: none) and @keeps_processes(old self, but: process)

  @begin_change()
  @nodes[process].own_rank = own_rank
  @nodes[process].is_in_grace = is_in_grace
  @requeued.push(process)
  current = @standing(process)
  if own_rank.outranks(current.rank) {
    @raise(process, Standing { rank: own_rank })
    @spread()
  } else if own_rank == current.rank {
    @assign(process, Standing { rank: own_rank })
  } else if current.support is none {
    @doubt(process)
    @repair()
  }
}

pub fn Graph.remove_binding(edit self, binding: u32) {
  proved require @is_at_rest() and @bindings.has(binding)

  claim @is_at_rest() and @lists_moves(old self) and @use(binding) is none
  claim @keeps_bindings(old self, but: binding) and @keeps_processes(old self, but: none)

  @begin_change()
  @unlink(binding)
  service = @bindings.edges[binding].service
  if @standing(service).support == binding {
    @doubt(service)
    @repair()
  }
}

// Removes a process along with its bindings in both directions, and lists those in `dropped`.
pub fn Graph.remove_process(edit self, process: u32) {
  proved require @is_at_rest() and @has(process)

  claim @is_at_rest() and @lists_moves(old self) and not @has(process)
  claim @keeps_processes(old self, but: process) and @drops_only_those_of(old self, process)
  claim @keeps_chains_without(old self, process)

  @begin_change()
  @drop_incoming(process)
  @nodes[process].own_rank = :unneeded
  @reset(process)
  spec doubting = self
  @repair()

  // These pass nothing now, so they support nobody.
  while @bindings.first_from(process) is some(binding) {
    invariant @is_at_rest() and @level(process) == 0 and @lists_moves(old self)
    invariant @keeps_processes(old self, but: process) and @drops_only_those_of(old self, process)
    invariant @is_unused(process)

    @drop(binding)
  }

  @present = proof_only(@present.with_item_at(process, false))
  proof removal_keeps_other_chains(old self, doubting, self, process)
}

fn Graph.begin_change(edit self) {
  @touched.clear()
  @requeued.clear()
  @dropped.clear()
}

fn Graph.drop_incoming(edit self, process: u32) {
  proved require @dropped.is_empty()

  claim @is_unused(process) and @drops_only_those_of(old self, process)
  claim @keeps_rows(old self, process) and @lists_more_moves(old self)

  for at, rank in Rank.all {
    invariant @drops_only_those_of(old self, process)
    invariant @keeps_rows(old self, process) and @lists_more_moves(old self)
    invariant every binding, edge in @bindings.edges {
      if @bindings.has(binding) and edge.service == process { Int(edge.passed) >= at }
    }

    while @bindings.first_into(process, rank) is some(binding) {
      invariant @drops_only_those_of(old self, process)
      invariant @keeps_rows(old self, process) and @lists_more_moves(old self)
      invariant every other, edge in @bindings.edges {
        if @bindings.has(other) and edge.service == process { Int(edge.passed) >= at }
      }

      @drop(binding)
    }
  }
}

fn Graph.drop(edit self, binding: u32) {
  proved require @bindings.has(binding)

  @unlink(binding)
  @dropped.push(binding)
}

fn Graph.unlink(edit self, binding: u32) {
  proved require @bindings.has(binding)

  claim @lists_more_moves(old self)

  service = @bindings.edges[binding].service
  @bindings.remove(binding)
  @requeue_service(service)
}

// The standing that a binding's service would have with that binding as its support.
fn Graph.offer(self, binding: u32) -> Standing {
  edge = @bindings.edges[binding]
  client = @standing(edge.client)
  rank = passed_rank(client.rank, edge.cap)
  Standing { rank, support: binding, depth: if rank == client.rank { client.depth + 1 } else { 0 } }
}

fn Graph.assign(edit self, process: u32, standing: Standing) {
  proved require @has(process)

  claim @follows(old self)

  @nodes[process].standing = standing
  @touched.push(process)
  if standing.is_from_an_equal() and standing.support is some(support) {
    edit client = @nodes[@bindings.edges[support].client]
    if standing.depth <= client.depth_limit { client.depth_limit = u32(standing.depth - 1) }
  }
}

// Records what a binding passes, now that its client has this rank.
inline fn Graph.update_passed(edit self, binding: u32, client_rank: Rank) {
  proved require @bindings.has(binding)

  claim @follows(old self)

  edge = @bindings.edges[binding]
  passed = passed_rank(client_rank, edge.cap)
  if passed == edge.passed { return }
  @bindings.set_passed(binding, passed)
  @requeue_service(edge.service)
}

// Gives a binding's service the rank that it offers, if that's an improvement.
fn Graph.raise_through(edit self, binding: u32) {
  proved require @is_rising() and @bindings.has(binding)

  spec edge = (old @bindings).edges[binding]
  spec offered = (old self).due(edge)

  claim @follows(old self) and @is_rising() and @rises_from(old self, offered)
  claim @level(edge.service) >= offered
  claim if Int(edge.passed) == offered { @is_current(binding) }
  claim @only_raises(old self)

  service = @bindings.edges[binding].service
  current = @standing(service)
  offer = @offer(binding)
  if offer.rank.outranks(current.rank) {
    @raise(service, offer)
  } else if current.support == binding and offer.depth < current.depth {
    @assign(service, offer)  // The client has risen past the cap.
  }
}

fn Graph.raise(edit self, process: u32, standing: Standing) {
  proved require @has(process)

  @assign(process, standing)
  @risen[Int(standing.rank)].push(process)
}

// Passes on the ranks that rose. The highest go first, so no process passes its rank on twice.
fn Graph.spread(edit self) {
  proved require @is_rising() and @meets_all() and @queues_all(rank_count - 1, 0)

  claim @follows(old self) and @is_settled() and @is_drained_above(-1) and @only_raises(old self)

  for at, rank in reverse Rank.all {
    // A binding only lags behind its client while that client is in a queue that's yet to be done.
    invariant @queues_all(at - 1, 0) and @is_drained_above(at - 1) and @only_raises(old self)

    if @risen[Int(rank)].is_empty() { continue }
    var done = 0
    while done < @risen[Int(rank)].size {
      invariant @follows(old self) and @is_rising() and @meets_all()
      invariant done >= 0 and @queues_all(at, done) and @is_drained_above(at)

      process = @risen[Int(rank)][done]
      if @standing(process).rank == rank { @raise_services(process, rank) }
      done += 1
    }

    @risen[Int(rank)].clear()
  }
}

fn Graph.raise_services(edit self, client: u32, rank: Rank) {
  proved require @is_rising() and @meets_all() and @level(client) == Int(rank)

  claim @follows(old self) and @is_rising() and @meets_all() and @rises_from(old self, Int(rank))
  claim every binding, edge in @bindings.edges {
    if edge.client == client { @is_current(binding) }
  }

  claim @only_raises(old self)

  var next = @bindings.first_from(client)
  while next is some(binding) {
    invariant @follows(old self) and @is_rising() and @meets_all()
    invariant @rises_from(old self, Int(rank)) and @level(client) == Int(rank)
    invariant if next is some(ahead) { @bindings.is_from(ahead, client) }
    invariant every other, edge in @bindings.edges {
      if edge.client == client { @is_current(other) or @bindings.is_left(next, other) }
    }

    next = @bindings.next_from(binding)
    @update_passed(binding, rank)
    @raise_through(binding)
  }
}

fn Graph.doubt(edit self, process: u32) {
  spec added = Doubt { process, standing: (old self).standing(process) }

  claim every other: Doubt {
    @times_doubted(other) == (old self).times_doubted(other) + if other == added { 1 } else { 0 }
  }

  @doubts.push(Doubt { process, standing: @standing(process) }, is_more_urgent)
}

fn Graph.next_doubt(edit self) -> Doubt? {
  claim every other: Doubt {
    @times_doubted(other) == (old self).times_doubted(other) - if result == other { 1 } else { 0 }
  }

  claim if result is none { @doubts.is_empty() }

  @doubts.pop(is_more_urgent)
}

// Settles every doubt, and then ranks the processes that were reset.
fn Graph.repair(edit self) {
  proved require @is_falling(none, none) and @is_drained_above(-1)

  claim @follows(old self) and @is_at_rest() and @lowers_only_the_doubtful(old self)

  @settle_doubts()

  // No rank is too high now, and only a process that was reset can be too low.
  doubted = @touched.size
  var has_risen = false
  for at in 0..doubted {
    invariant @follows(old self) and @is_rising() and @queues_all(rank_count - 1, 0)
    invariant every edge in @bindings.edges {
      @meets(edge) or any later in at..doubted { @touched[later] == edge.service }
    }

    invariant has_risen or @is_drained_above(-1)

    if @best_improvement(@touched[at]) is some(binding) {
      @raise_through(binding)
      has_risen = true
    }
  }

  if has_risen { @spread() }
}

fn Graph.settle_doubts(edit self) {
  proved require @is_falling(none, none)

  claim @follows(old self) and @is_falling(none, none) and @doubts.is_empty()
  claim @disturbs_only_the_doubtful(old self)

  // The strongest goes first, so whatever is stronger than it is known to be sound.
  while @next_doubt() is some(doubt) {
    invariant @follows(old self) and @is_falling(none, none)
    invariant @disturbs_only_the_doubtful(old self)

    @settle(doubt)
  }
}

// Gives a process in doubt a new support, or else resets it.
fn Graph.settle(edit self, doubt: Doubt) {
  proved require @can_reset(doubt.process) and @is_cut_off(doubt, none)

  claim @follows(old self) and @is_falling(none, none) and @disturbs_only(old self, doubt.process)

  Stop { binding, reason } = @search_offers(doubt) else return @reset(doubt.process)
  @bindings.skip_to(binding)  // Otherwise every search would begin with the same weak offers.
  match reason {
    :as_strong | :leaves_room => @assign(doubt.process, @offer(binding))
    :reset_is_cheaper => @reset(doubt.process)
  }
}

// Drops a process to its own rank, and doubts the services that relied on it for more.
fn Graph.reset(edit self, process: u32) {
  proved require @can_reset(process)

  claim @follows(old self) and @is_falling(none, none) and @touched.has(process)
  claim @disturbs_only(old self, process)

  rank = @nodes[process].own_rank
  @nodes[process].depth_limit = u32.max_value()
  @assign(process, Standing { rank })
  var next = @bindings.first_from(process)
  while next is some(binding) {
    invariant @follows(old self) and @is_falling(next, none) and @disturbs_only(old self, process)
    invariant if next is some(ahead) { @bindings.is_from(ahead, process) }

    next = @bindings.next_from(binding)
    @update_passed(binding, rank)
    service = @bindings.edges[binding].service
    current = @standing(service)
    if current.support == binding and current.is_stronger_than(@offer(binding)) { @doubt(service) }
  }
}

// Returns a binding that passes a process the most, if that's more than it has.
fn Graph.best_improvement(self, process: u32) -> u32? {
  spec best = if result is some(binding) {
    Int(@bindings.edges[binding].passed)
  } else {
    @level(process)
  }

  claim if result is some(binding) {
    @bindings.has(binding) and @bindings.edges[binding].service == process
  }

  claim every edge in @bindings.edges {
    if edge.service == process { Int(edge.passed) <= best }
  }

  current = @standing(process).rank
  for at, rank in reverse Rank.all {
    invariant Int(current) < at
    invariant every edge in @bindings.edges {
      if edge.service == process { Int(edge.passed) < at }
    }

    if rank == current { break }
    if @bindings.first_into(process, rank) is some(binding) { return binding }
  }

  none
}
