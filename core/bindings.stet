// The bindings between numbered processes, indexed by their client and by their service.

import ./lists { Lists }
import ./ranks { Rank, rank_count }
import ./slots { put }

// `passed` is the rank that the binding passes now.
pub data Edge { client: u32, service: u32, cap: Rank, passed: Rank }

pub type Bindings {
  pub readonly edges: List<Edge> = [],

  // Each client has one list of bindings. Each service has one for every rank that may be passed,
  // so that it finds its best offer without looking at a crowd of idle clients.
  outgoing: Lists = Lists(),
  incoming: Lists = Lists(),
}

pub fn Bindings.new() -> Bindings { Bindings {} }

// Makes room for the processes that are numbered below count.
pub fn Bindings.grow(edit self, count: Size) {
  @outgoing.grow_lists(count)
  @incoming.grow_lists(count * rank_count)
}

// The number must be the next new one, or that of a binding that was removed.
pub fn Bindings.add(edit self, binding: u32, edge: Edge) {
  put(edit @edges, binding, edge)
  @outgoing.grow_items(@edges.size)
  @incoming.grow_items(@edges.size)
  @outgoing.push(edge.client, binding)
  @incoming.push(incoming_list(edge.service, edge.passed), binding)
}

// The binding's row stays until its number is reused, and passes nothing.
pub fn Bindings.remove(edit self, binding: u32) {
  edge = @edges[binding]
  @outgoing.remove(edge.client, binding)
  @incoming.remove(incoming_list(edge.service, edge.passed), binding)
  @edges[binding] = Edge { ..edge, cap: :unneeded, passed: :unneeded }
}

pub fn Bindings.set_passed(edit self, binding: u32, passed: Rank) {
  edge = @edges[binding]
  from = incoming_list(edge.service, edge.passed)
  @incoming.move(binding, from, incoming_list(edge.service, passed))
  @edges[binding] = Edge { ..edge, passed }
}

// These two go through a client's bindings.
pub fn Bindings.first_from(self, client: u32) -> u32? { @outgoing.first(client) }

pub fn Bindings.next_from(self, binding: u32) -> u32? { @outgoing.after(binding) }

// These two go through the bindings that pass one rank to a service.
pub fn Bindings.first_into(self, service: u32, passed: Rank) -> u32? {
  @incoming.first(incoming_list(service, passed))
}

pub fn Bindings.next_into(self, binding: u32) -> u32? { @incoming.after(binding) }

fn incoming_list(service: u32, passed: Rank) -> Int { Int(service) * rank_count + Int(passed) }
