// The bindings between numbered processes, indexed by their client and by their service.

import ./lists { Lists, nowhere }
import ./ranks { Rank, rank_count }
import ./slots { put }

// `passed` is the rank that the binding passes now.
pub data Edge { client: u32, service: u32, cap: Rank, passed: Rank }

// A running process relies on another if it binds it with no cap.
pub fn Edge.is_reliance(self) -> Bool {
  @cap == :focused and @passed != :unneeded and @client != @service
}

pub type Bindings {
  pub readonly edges: List<Edge> = [],

  // Each client has one list of bindings. Each service has one for every rank that may be passed,
  // so that it finds its best offer without looking at a crowd of idle clients. In those, the
  // newest offer comes first, and any that a search has skipped come last.
  outgoing: Lists = Lists(),
  incoming: Lists = Lists(),

  // For each process, the number of bindings by which another relies on it.
  reliances: List<u32> = [],
}
  claim @outgoing.list_count() == @reliances.size
    and @incoming.list_count() == @reliances.size * rank_count
  claim @outgoing.item_count() == @edges.size and @incoming.item_count() == @edges.size
  claim every binding in 0..@edges.size { @is_indexed(binding) }
  claim every process, count in @reliances { count == reliance_count(@edges, process) }

pub fn Bindings.new() -> Bindings {
  claim result.edges.is_empty() and result.process_count() == 0

  Bindings {}
}

// Makes room for the processes that are numbered below count.
pub fn Bindings.grow(edit self, count: Size) {
  claim @process_count() == max(count, (old self).process_count())
  claim every binding: u32 { @has(binding) == (old self).has(binding) }

  @outgoing.grow_lists(count)
  @incoming.grow_lists(count * rank_count)
  @reliances.grow_to(count, 0)
}

// The number must be the next new one, or that of a binding that was removed.
pub fn Bindings.add(edit self, binding: u32, edge: Edge) {
  proved require not @has(binding)

  claim @has(binding) and @replaces(old self, binding, edge)

  put(edit @edges, binding, edge)
  @outgoing.grow_items(@edges.size)
  @incoming.grow_items(@edges.size)
  @outgoing.push(edge.client, binding)
  @incoming.push(incoming_list(edge.service, edge.passed), binding)
  @incoming.rotate_to(incoming_list(edge.service, edge.passed), binding)
  adjust(edit @reliances, edge.service, Int(edge.is_reliance()))
}

// The binding's row stays until its number is reused, and passes nothing.
pub fn Bindings.remove(edit self, binding: u32) {
  proved require @has(binding)

  spec emptied = Edge { ..(old @edges)[binding], cap: :unneeded, passed: :unneeded }

  claim not @has(binding) and @replaces(old self, binding, emptied)

  edge = @edges[binding]
  @outgoing.remove(edge.client, binding)
  @incoming.remove(incoming_list(edge.service, edge.passed), binding)
  @edges[binding] = Edge { ..edge, cap: :unneeded, passed: :unneeded }
  adjust(edit @reliances, edge.service, -Int(edge.is_reliance()))
}

pub fn Bindings.set_passed(edit self, binding: u32, passed: Rank) {
  proved require @has(binding)

  claim @replaces(old self, binding, Edge { ..(old @edges)[binding], passed })
  claim @declares_the_same(old self)

  edge = @edges[binding]
  to = incoming_list(edge.service, passed)
  @incoming.move(binding, incoming_list(edge.service, edge.passed), to)
  @incoming.rotate_to(to, binding)
  changed = Edge { ..edge, passed }
  @edges[binding] = changed
  adjust(edit @reliances, edge.service, Int(changed.is_reliance()) - Int(edge.is_reliance()))
}

// Sends the bindings that `first_into` and `next_into` give before this one to the back.
pub fn Bindings.skip_to(edit self, binding: u32) {
  proved require @has(binding)

  claim identical(self, Bindings { ..old self, incoming: @incoming })

  edge = @edges[binding]
  @incoming.rotate_to(incoming_list(edge.service, edge.passed), binding)
}

fn adjust(edit counts: List<u32>, at: u32, change: Int) {
  if change != 0 { counts[at] = u32(counts[at] + change) }
}

pub fn Bindings.is_relied_on(self, process: u32) -> Bool {
  claim result == any edge in @edges { edge.service == process and edge.is_reliance() }

  @reliances[process] > 0
}

// These two go through a client's bindings.
pub fn Bindings.first_from(self, client: u32) -> u32? {
  claim if result is some(binding) { @is_from(binding, client) }
  claim every other: u32 { @is_left(result, other) == @is_from(other, client) }

  @outgoing.first(client)
}

pub fn Bindings.next_from(self, binding: u32) -> u32? {
  proved require @has(binding)

  claim if result is some(next) { @is_from(next, @edges[binding].client) }
  claim every other: u32 {
    @is_left(result, other) == (@is_left(binding, other) and other != binding)
  }

  @outgoing.after(binding)
}

// These two go through the bindings that pass one rank to a service.
pub fn Bindings.first_into(self, service: u32, passed: Rank) -> u32? {
  claim if result is some(binding) { @is_into(binding, service, passed) }
  claim every other: u32 {
    @is_left_into(result, other) == @is_into(other, service, passed)
  }

  @incoming.first(incoming_list(service, passed))
}

pub fn Bindings.next_into(self, binding: u32) -> u32? {
  proved require @has(binding)

  claim if result is some(next) {
    @is_into(next, @edges[binding].service, @edges[binding].passed)
  }

  claim every other: u32 {
    @is_left_into(result, other) == (@is_left_into(binding, other) and other != binding)
  }

  @incoming.after(binding)
}

fn incoming_list(service: u32, passed: Rank) -> Int { Int(service) * rank_count + Int(passed) }

pub spec fn Bindings.process_count(self) -> Int { @reliances.size }

// Whether a binding has been added, and not removed since.
pub spec fn Bindings.has(self, binding: Int) -> Bool { @outgoing.home(binding) != nowhere }

pub spec fn Bindings.is_from(self, binding: u32, client: u32) -> Bool {
  @has(binding) and @edges.get(binding)?.client == client
}

pub spec fn Bindings.is_into(self, binding: u32, service: u32, passed: Rank) -> Bool {
  @has(binding)
    and @edges.get(binding) is some(edge)
    and edge.service == service
    and edge.passed == passed
}

// Whether a walk through a client's bindings that's about to visit `next` has yet to visit this.
pub spec fn Bindings.is_left(self, next: u32?, binding: Int) -> Bool {
  @outgoing.is_left(next, binding)
}

// The same, for a walk through the bindings that pass one rank to a service.
pub spec fn Bindings.is_left_into(self, next: u32?, binding: Int) -> Bool {
  @incoming.is_left(next, binding)
}

// Nothing differs but the ranks that are passed.
pub spec fn Bindings.declares_the_same(self, before: Bindings) -> Bool {
  identical(@outgoing, before.outgoing)
    and @edges.size == before.edges.size
    and every binding, edge in @edges {
      edge == Edge { ..before.edges[binding], passed: edge.passed }
    }
}

// The binding's row is this edge, and nothing differs but that binding and its service's count.
pub spec fn Bindings.replaces(self, before: Bindings, binding: u32, edge: Edge) -> Bool {
  @edges.get(binding) == edge
    and @edges.size == max(before.edges.size, binding + 1)
    and @reliances.size == before.reliances.size
    and (every other: u32 {
      other == binding
        or (@edges.get(other) == before.edges.get(other) and @has(other) == before.has(other))
    })
    and every process, count in @reliances {
      process == edge.service or count == before.reliances[process]
    }
}

// A binding is in its client's list and its service's. One that was removed is in neither.
spec fn Bindings.is_indexed(self, binding: Int) -> Bool {
  edge = @edges.get(binding) else return false
  edge.client < @reliances.size
    and edge.service < @reliances.size
    and if @has(binding) {
      @outgoing.home(binding) == edge.client
        and @incoming.home(binding) == incoming_list(edge.service, edge.passed)
    } else {
      @incoming.home(binding) == nowhere and edge.cap == :unneeded and edge.passed == :unneeded
    }
}

spec fn reliance_count(edges: [Edge], process: Int) -> Int {
  edges.count(edge => edge.service == process and edge.is_reliance())
}
