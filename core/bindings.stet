// The bindings between numbered processes, indexed by their client and by their service.

import ./lists { Lists }
import ./ranks { Rank, rank_count }
import ./slots { put }

// `passed` is the rank that the binding passes now.
pub data Edge { client: u32, service: u32, cap: Rank, passed: Rank }

// A running process holds another if it binds it with no cap.
fn Edge.is_hold(self) -> Bool {
  @cap == :focused and @passed != :unneeded and @client != @service
}

pub type Bindings {
  pub readonly edges: List<Edge> = [],

  // Each client has one list of bindings. Each service has one for every rank that may be passed,
  // so that it finds its best offer without looking at a crowd of idle clients.
  outgoing: Lists = Lists(),
  incoming: Lists = Lists(),

  // For each process, the number of bindings that hold it.
  holds: List<u32> = [],
}

pub fn Bindings.new() -> Bindings { Bindings {} }

// Makes room for the processes that are numbered below count.
pub fn Bindings.grow(edit self, count: Size) {
  @outgoing.grow_lists(count)
  @incoming.grow_lists(count * rank_count)
  @holds.grow_to(count, 0)
}

// The number must be the next new one, or that of a binding that was removed.
pub fn Bindings.add(edit self, binding: u32, edge: Edge) {
  put(edit @edges, binding, edge)
  @outgoing.grow_items(@edges.size)
  @incoming.grow_items(@edges.size)
  @outgoing.push(edge.client, binding)
  @incoming.push(incoming_list(edge.service, edge.passed), binding)
  @count_holds(edge.service, Int(edge.is_hold()))
}

// The binding's row stays until its number is reused, and passes nothing.
pub fn Bindings.remove(edit self, binding: u32) {
  edge = @edges[binding]
  @outgoing.remove(edge.client, binding)
  @incoming.remove(incoming_list(edge.service, edge.passed), binding)
  @edges[binding] = Edge { ..edge, cap: :unneeded, passed: :unneeded }
  @count_holds(edge.service, -Int(edge.is_hold()))
}

pub fn Bindings.set_passed(edit self, binding: u32, passed: Rank) {
  edge = @edges[binding]
  from = incoming_list(edge.service, edge.passed)
  @incoming.move(binding, from, incoming_list(edge.service, passed))
  changed = Edge { ..edge, passed }
  @edges[binding] = changed
  @count_holds(edge.service, Int(changed.is_hold()) - Int(edge.is_hold()))
}

fn Bindings.count_holds(edit self, service: u32, change: Int) {
  if change != 0 { @holds[service] = u32(@holds[service] + change) }
}

pub fn Bindings.is_held(self, process: u32) -> Bool { @holds[process] > 0 }

// These two go through a client's bindings.
pub fn Bindings.first_from(self, client: u32) -> u32? { @outgoing.first(client) }

pub fn Bindings.next_from(self, binding: u32) -> u32? { @outgoing.after(binding) }

// These two go through the bindings that pass one rank to a service.
pub fn Bindings.first_into(self, service: u32, passed: Rank) -> u32? {
  @incoming.first(incoming_list(service, passed))
}

pub fn Bindings.next_into(self, binding: u32) -> u32? { @incoming.after(binding) }

fn incoming_list(service: u32, passed: Rank) -> Int { Int(service) * rank_count + Int(passed) }
