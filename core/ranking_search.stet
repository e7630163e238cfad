// The search for a new support, for a process that has lost its own. Finding one saves a reset,
// which would put all that the process supports in doubt. But a service may have a crowd of
// clients, and then looking through them all can cost far more than the reset.
part of ranking

// How many offers a search may pass for each binding that a reset would go through. Passing an
// offer costs far less than recomputing a process.
const offers_per_binding = 16

// Looks for a binding whose offer is as strong as the standing in doubt, since a weaker one might
// come from a process that this one supports. It returns the binding that it stopped at, or none if
// it passed them all.
//
// The search only serves to avoid a reset. So in a crowd it also stops at a weaker offer that
// leaves room, or once a reset would have been cheaper.
fn Graph.search_offers(self, doubt: Doubt) -> u32? {
  claim if result is some(last) { @bindings.is_into(last, doubt.process, doubt.standing.rank) }
  claim every binding: u32 {
    if @can_take_over(binding, doubt) { @bindings.is_left_into(result, binding) }
  }

  var next = @bindings.first_into(doubt.process, doubt.standing.rank), passed = 0, budget = 1
  while next is some(binding) {
    invariant if next is some(ahead) {
      @bindings.is_into(ahead, doubt.process, doubt.standing.rank)
    }

    invariant every other: u32 {
      if @can_take_over(other, doubt) { @bindings.is_left_into(next, other) }
    }

    if not doubt.standing.is_stronger_than(@offer(binding)) { return binding }
    passed += 1
    if passed >= offers_per_binding and @leaves_room(binding) { return binding }
    if passed == budget * offers_per_binding {
      if @can_recompute_within(doubt.process, budget) { return binding }
      budget *= 2
    }

    next = @bindings.next_into(binding)
  }

  none
}

// Whether a binding's service could take its offer, and still be stronger than all that it
// supports. So the offer can't come from one of those. It may come from a process that has yet to
// fall, and then the service is doubted again.
fn Graph.leaves_room(self, binding: u32) -> Bool {
  Edge { client, service, .. } = @bindings.edges[binding]
  client != service and @offer(binding).depth <= @nodes[service].depth_limit
}

// Whether resetting a process, and all that might fall with it, would go through no more than this
// many bindings. Finding out doesn't go through more either.
fn Graph.can_recompute_within(self, process: u32, budget: Int) -> Bool {
  var falling: List<u32> = [process], spent = 0
  while falling.pop() is some(client) {
    var next = @bindings.first_from(client)
    while next is some(binding) {
      invariant if next is some(ahead) { @bindings.is_from(ahead, client) }

      if spent == budget { return false }
      spent += 1
      service = @bindings.edges[binding].service
      Standing { rank, support, .. } = @standing(service)
      if support == binding and not @nodes[client].own_rank.outranks(rank) { falling.push(service) }
      next = @bindings.next_from(binding)
    }
  }

  true
}
