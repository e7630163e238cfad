// Keeps every process's rank up to date as the graph of bindings changes. Processes and bindings
// are numbered by the caller.
//
// A process that inherits its rank records one binding as its support. The supports form a forest,
// whose roots have their ranks by their own visibility. A rise is pushed along the bindings until
// it stops improving anything. A fall puts just the processes that it supported in doubt. Each of
// those either finds a stronger process to support it, which ends the matter, or is reset to its
// own rank. Only when no doubts remain do the reset ones take the best offer that's left, so the
// members of a cycle can't vouch for each other.

import ./bindings { Bindings, Edge }
import ./ranks { Rank, Visibility, passed_rank, rank_count }
import ./slots { put }

// A process's rank, and the reason for it.
pub data Standing {
  rank: Rank,

  // The binding that the rank comes through, or none if it's the process's own.
  support: u32? = none,

  // This is 0 if the rank is the process's own, or was lowered by its support's cap. Otherwise it's
  // more than the supporting client's depth, which is why supports can never form a cycle.
  depth: u32 = 0,
}

// Supports always lead from a stronger process to a weaker one.
pub fn Standing.is_stronger_than(self, other: Standing) -> Bool {
  if @rank == other.rank { @depth < other.depth } else { @rank.outranks(other.rank) }
}

pub data Node { visibility: Visibility, standing: Standing }

// Processes of one rank are ended in this order. An app is any process that isn't hidden, and all
// the apps come before any helper that one of them may be using.
pub type Turn =
  // It waits for nobody.
  | ready
  // An app whose rank comes from a client of the same rank.
  | dependent_app
  // A hidden process whose rank comes through a cap, but which another holds.
  | held_helper
  // A hidden process whose rank comes from a client of the same rank.
  | dependent_helper

// A process that has lost the reason for this standing.
type Doubt { process: u32, standing: Standing }

fn is_more_urgent(a: Doubt, b: Doubt) -> Bool { a.standing.is_stronger_than(b.standing) }

pub type Graph {
  pub readonly nodes: List<Node> = [],
  pub readonly bindings: Bindings = Bindings(),

  // The processes whose standing the latest change recomputed, some of them more than once.
  pub readonly touched: List<u32> = [],

  // The processes whose turn it may have altered in another way.
  pub readonly requeued: List<u32> = [],

  // The bindings that it removed along with a process.
  pub readonly dropped: List<u32> = [],

  // For each rank, the processes that rose to it and have yet to pass it on.
  risen: List<List<u32>> = List.filled(rank_count, List<u32>()),
  doubts: Heap<Doubt> = Heap(),
}

pub fn Graph.new() -> Graph { Graph {} }

pub fn Graph.standing(self, process: u32) -> Standing { @nodes[process].standing }

pub fn Graph.turn(self, process: u32) -> Turn {
  Node { visibility, standing } = @nodes[process]
  if standing.support is none { return :ready }
  if visibility != :hidden {
    return if standing.depth > 0 { :dependent_app } else { :ready }
  }

  if standing.depth > 0 { return :dependent_helper }
  if @bindings.is_held(process) { :held_helper } else { :ready }
}

// The number must be the next new one, or that of a process that was removed.
pub fn Graph.add_process(edit self, process: u32, visibility: Visibility) {
  @begin_change()
  put(edit @nodes, process, Node { visibility, standing: Standing { rank: visibility.rank } })
  @bindings.grow(@nodes.size)
}

// The number must be the next new one, or that of a binding that was removed.
pub fn Graph.add_binding(edit self, binding: u32, client: u32, service: u32, cap: Rank) {
  @begin_change()
  passed = passed_rank(@standing(client).rank, cap)
  @bindings.add(binding, Edge { client, service, cap, passed })
  @requeue_if_capped(service)
  @raise_through(binding)
  @spread()
}

pub fn Graph.set_visibility(edit self, process: u32, visibility: Visibility) {
  @begin_change()
  @nodes[process].visibility = visibility
  @requeued.push(process)
  own_rank = visibility.rank
  current = @standing(process)
  if own_rank.outranks(current.rank) {
    @raise(process, Standing { rank: own_rank })
    @spread()
  } else if own_rank == current.rank {
    @assign(process, Standing { rank: own_rank })
  } else if current.support is none {
    @doubt(process)
    @repair()
  }
}

pub fn Graph.remove_binding(edit self, binding: u32) {
  @begin_change()
  @unlink(binding)
  service = @bindings.edges[binding].service
  if @standing(service).support == binding {
    @doubt(service)
    @repair()
  }
}

// Removes a process along with its bindings in both directions, and lists those in `dropped`.
pub fn Graph.remove_process(edit self, process: u32) {
  @begin_change()
  for rank in Rank.all {
    while @bindings.first_into(process, rank) is some(binding) { @drop(binding) }
  }

  @nodes[process].visibility = :hidden
  @reset(process)
  @repair()

  // These pass nothing now, so they support nobody.
  while @bindings.first_from(process) is some(binding) { @drop(binding) }
}

fn Graph.begin_change(edit self) {
  @touched.clear()
  @requeued.clear()
  @dropped.clear()
}

fn Graph.drop(edit self, binding: u32) {
  @unlink(binding)
  @dropped.push(binding)
}

fn Graph.unlink(edit self, binding: u32) {
  service = @bindings.edges[binding].service
  @bindings.remove(binding)
  @requeue_if_capped(service)
}

// If a service's rank comes through a cap, any of its bindings may decide its turn.
fn Graph.requeue_if_capped(edit self, service: u32) {
  standing = @standing(service)
  if standing.depth == 0 and standing.support is not none { @requeued.push(service) }
}

// The standing that a binding's service would have with that binding as its support.
fn Graph.offer(self, binding: u32) -> Standing {
  edge = @bindings.edges[binding]
  client = @standing(edge.client)
  rank = passed_rank(client.rank, edge.cap)
  Standing { rank, support: binding, depth: if rank == client.rank { client.depth + 1 } else { 0 } }
}

fn Graph.assign(edit self, process: u32, standing: Standing) {
  @nodes[process].standing = standing
  @touched.push(process)
}

// Records what a binding passes, now that its client has this rank.
inline fn Graph.update_passed(edit self, binding: u32, client_rank: Rank) {
  edge = @bindings.edges[binding]
  passed = passed_rank(client_rank, edge.cap)
  if passed == edge.passed { return }
  @bindings.set_passed(binding, passed)
  @requeue_if_capped(edge.service)
}

// Gives a binding's service the rank that it offers, if that's an improvement.
fn Graph.raise_through(edit self, binding: u32) {
  service = @bindings.edges[binding].service
  current = @standing(service)
  offer = @offer(binding)
  if offer.rank.outranks(current.rank) {
    @raise(service, offer)
  } else if current.support == binding and offer.depth < current.depth {
    @assign(service, offer)  // The client has risen past the cap.
  }
}

fn Graph.raise(edit self, process: u32, standing: Standing) {
  @assign(process, standing)
  @risen[Int(standing.rank)].push(process)
}

// Passes on the ranks that rose. The highest go first, so no process passes its rank on twice.
fn Graph.spread(edit self) {
  for rank in reverse Rank.all {
    var done = 0
    while done < @risen[Int(rank)].size {
      process = @risen[Int(rank)][done]
      if @standing(process).rank == rank { @raise_services(process, rank) }
      done += 1
    }

    @risen[Int(rank)].clear()
  }
}

fn Graph.raise_services(edit self, client: u32, rank: Rank) {
  var next = @bindings.first_from(client)
  while next is some(binding) {
    next = @bindings.next_from(binding)
    @update_passed(binding, rank)
    @raise_through(binding)
  }
}

fn Graph.doubt(edit self, process: u32) {
  @doubts.push(Doubt { process, standing: @standing(process) }, is_more_urgent)
}

// Settles every doubt, and then ranks the processes that were reset.
fn Graph.repair(edit self) {
  // The strongest goes first, so whatever is stronger than it is known to be sound.
  while @doubts.pop(is_more_urgent) is some(doubt) {
    match @other_support(doubt) {
      some(offer) => @assign(doubt.process, offer)
      none => @reset(doubt.process)
    }
  }

  doubted = @touched.size
  for at in 0..doubted {
    if @best_improvement(@touched[at]) is some(binding) { @raise_through(binding) }
  }

  @spread()
}

// Finds an offer that's as strong as the standing in doubt. A weaker one won't do, even at the same
// rank, since it might come from a process that this one supports.
fn Graph.other_support(self, doubt: Doubt) -> Standing? {
  var next = @bindings.first_into(doubt.process, doubt.standing.rank)
  while next is some(binding) {
    offer = @offer(binding)
    if not doubt.standing.is_stronger_than(offer) { return offer }
    next = @bindings.next_into(binding)
  }

  none
}

// Drops a process to its own rank, and doubts the services that relied on it for more.
fn Graph.reset(edit self, process: u32) {
  rank = @nodes[process].visibility.rank
  @assign(process, Standing { rank })
  var next = @bindings.first_from(process)
  while next is some(binding) {
    next = @bindings.next_from(binding)
    @update_passed(binding, rank)
    service = @bindings.edges[binding].service
    current = @standing(service)
    if current.support == binding and current.is_stronger_than(@offer(binding)) { @doubt(service) }
  }
}

// Returns a binding that passes a process the most, if that's more than it has.
fn Graph.best_improvement(self, process: u32) -> u32? {
  current = @standing(process).rank
  for rank in reverse Rank.all {
    if rank == current { break }
    if @bindings.first_into(process, rank) is some(binding) { return binding }
  }

  none
}

// What holds between changes. It only compares neighbors, but proved.stet shows that it leaves just
// one possible rank for each process.
pub spec fn Graph.is_settled(self) -> Bool {
  (every edge in @bindings.edges { @is_honored(edge) })
    and every process in 0..@nodes.size { @is_justified(process) }
}

// The service has at least what the binding passes.
pub spec fn Graph.is_honored(self, edge: Edge) -> Bool {
  edge.client < @nodes.size
    and edge.service < @nodes.size
    and Int(edge.passed) == min(@level(edge.client), Int(edge.cap))
    and @level(edge.service) >= Int(edge.passed)
}

// The process has its own rank, or else just what a binding from a stronger process passes it.
pub spec fn Graph.is_justified(self, process: Int) -> Bool {
  Node { visibility, standing } = @nodes.get(process) else return false
  support = standing.support else return standing.rank == visibility.rank and standing.depth == 0
  edge = @bindings.edges.get(support) else return false
  client = @nodes.get(edge.client) else return false
  edge.service == process
    and edge.passed == standing.rank
    and standing.rank.outranks(visibility.rank)
    and client.standing.is_stronger_than(standing)
    and (standing.depth == 0) == client.standing.rank.outranks(standing.rank)
}

// A process's rank as a number.
pub spec fn Graph.level(self, process: Int) -> Int {
  if @nodes.get(process) is some(node) { Int(node.standing.rank) } else { 0 }
}
