// The search for a new support, for a process that has lost its own. Finding one saves a reset,
// which would put all that the process supports in doubt. But a service may have a crowd of
// clients, and then looking through them all can cost far more than the reset.
part of ranking

// A search that has seen this many offers is in a crowd, and will settle for a weaker one.
const crowd_size = 16

// Looking at this many offers costs about as much as one of the bindings that a reset goes through.
const offers_per_binding = 16

// The binding that a search stopped at, and why.
type Stop { binding: u32, reason: StopReason }

type StopReason =
  // Its offer is as strong as the standing in doubt.
  | as_strong
  // Its offer is weaker, but the service is in a crowd and can take it without disturbing anything.
  | leaves_room
  // Its offer won't do, and a reset would cost no more than the search already has.
  | reset_is_cheaper

// Looks for a binding whose offer is as strong as the standing in doubt, since a weaker one might
// come from a process that this one supports. In a crowd it may stop sooner. It returns none if it
// has seen every offer, and none will do.
fn Graph.search_offers(self, doubt: Doubt) -> Stop? {
  claim if result is some(stop) {
    @bindings.is_into(stop.binding, doubt.process, doubt.standing.rank)
  }

  // Unless the search gave up, the offer is safe to take.
  claim if result is some(stop) {
    stop.reason == :reset_is_cheaper
      or not doubt.standing.is_stronger_than(@offer(stop.binding))
      or @leaves_room(stop.binding)
  }

  claim every binding: u32 {
    if @can_take_over(binding, doubt) { @bindings.is_left_into(result?.binding, binding) }
  }

  var next = @bindings.first_into(doubt.process, doubt.standing.rank), seen = 0, budget = 1
  while next is some(binding) {
    invariant if next is some(ahead) {
      @bindings.is_into(ahead, doubt.process, doubt.standing.rank)
    }

    invariant every other: u32 {
      if @can_take_over(other, doubt) { @bindings.is_left_into(next, other) }
    }

    if not doubt.standing.is_stronger_than(@offer(binding)) {
      return Stop { binding, reason: :as_strong }
    }

    seen += 1
    if seen >= crowd_size and @leaves_room(binding) {
      return Stop { binding, reason: :leaves_room }
    }

    if seen == budget * offers_per_binding {
      if @can_recompute_within(doubt.process, budget) {
        return Stop { binding, reason: :reset_is_cheaper }
      }

      budget *= 2
    }

    next = @bindings.next_into(binding)
  }

  none
}

// Whether a binding's service could take its offer, and still be stronger than all that it
// supports. So the offer can't come from one of those. It may come from a process that has yet to
// fall, and then the service is doubted again.
fn Graph.leaves_room(self, binding: u32) -> Bool {
  Edge { client, service, .. } = @bindings.edges[binding]
  client != service and @offer(binding).depth <= @nodes[service].depth_limit
}

// Whether resetting a process, and all that might fall with it, would go through no more than this
// many bindings. Finding out doesn't go through more either.
fn Graph.can_recompute_within(self, process: u32, budget: Int) -> Bool {
  var falling: List<u32> = [process], spent = 0
  while falling.pop() is some(client) {
    var next = @bindings.first_from(client)
    while next is some(binding) {
      invariant if next is some(ahead) { @bindings.is_from(ahead, client) }

      if spent == budget { return false }
      spent += 1
      service = @bindings.edges[binding].service
      Standing { rank, support, .. } = @standing(service)
      if support == binding and not @nodes[client].own_rank.outranks(rank) { falling.push(service) }
      next = @bindings.next_from(binding)
    }
  }

  true
}
