// Why the claims in importance.stet follow from a settled graph. These lemmas are only steps on the
// way, and promise a user nothing more. None of this is compiled.
part of importance

proof fn level_is_recalculated(phone: Manager, process: ProcessId) {
  claim every rank: Rank {
    if phone.has(process) and Int(rank) == phone.level(process) {
      phone.recalculates_to(process, rank)
    }
  }

  if phone.has(process) {
    level = phone.level(process)
    earns_all_it_has(phone, process, level, weakness(phone, process))
    prove every rounds: Int { not phone.earns(process, level + 1, rounds) } by {
      has_all_it_earns(phone, process, level + 1, rounds)
    }
  }
}

// No rank is too low: however long a recalculation runs, it finds no more.
internal proof fn has_all_it_earns(phone: Manager, process: ProcessId, level: Int, rounds: Int) {
  decreases max(rounds, 0)

  claim if phone.earns(process, level, rounds) { phone.level(process) >= level }

  if rounds > 0 {
    prove every id: BindingId {
      if phone.binding(id) is some(binding) and phone.earns(binding.client, level, rounds - 1) {
        phone.level(binding.service) >= min(level, Int(binding.cap))
      }
    } by {
      if phone.binding(id) is some(binding) {
        has_all_it_earns(phone, binding.client, level, rounds - 1)
      }
    }
  }
}

// Nor is any too high: a recalculation reaches it by following the process's chain.
internal proof fn earns_all_it_has(phone: Manager, process: ProcessId, level: Int, rounds: Int) {
  require phone.has(process), phone.level(process) >= level, rounds >= weakness(phone, process)
  decreases weakness(phone, process)

  claim phone.earns(process, level, rounds)

  prove phone.graph.is_justified(process.handle.slot)

  if phone.graph.nodes[process.handle.slot].standing.support is some(support) {
    edge = phone.graph.bindings.edges[support]
    client = phone.holder(edge.client)
    id = BindingId { handle: phone.binding_slots.holder(support) }
    prove phone.binding(id) == Binding { client, service: process, cap: edge.cap }
    earns_all_it_has(phone, client, level, rounds - 1)
  }
}

// A number that falls at each step from a process to the client that supports it.
internal spec fn weakness(phone: Manager, process: ProcessId) -> Int {
  phone.graph.weakness(process.handle.slot)
}

// What an app depends on ranks at least as high as the app, and is relied on.
internal proof fn helper_keeps_up(phone: Manager, app: ProcessId, helper: ProcessId, links: Int) {
  require phone.is_app(app)
  decreases max(links, 0)

  claim if phone.depends_on(app, helper, links) {
    phone.has(helper)
      and phone.level(helper) >= phone.level(app) > 0
      and (helper == app or is_relied_on(phone, helper))
  }

  if links > 0 {
    prove every id: BindingId {
      if phone.binding(id) is some(binding)
          and binding.cap == :focused
          and phone.depends_on(app, binding.client, links - 1) {
        phone.has(binding.service)
          and phone.level(binding.service) >= phone.level(app)
          and (binding.service == app or is_relied_on(phone, binding.service))
      }
    } by {
      if phone.binding(id) is some(binding) {
        helper_keeps_up(phone, app, binding.client, links - 1)
      }
    }
  }
}

spec fn is_relied_on(phone: Manager, process: ProcessId) -> Bool {
  any edge in phone.graph.bindings.edges {
    edge.service == process.handle.slot and edge.is_reliance()
  }
}

proof fn graph_knows_grace(phone: Manager, process: ProcessId) {
  require phone.has(process)

  claim phone.is_in_grace(process) == phone.graph.is_in_grace(process.handle.slot)
  claim phone.is_app(process) == (phone.graph.own_rank(process.handle.slot) != :unneeded)

  if phone.grace(process) is some(grace) {
    prove every serial: Int {
      phone.holds.is_of(serial, process.handle.slot)
        == (phone.in_force(HoldId { serial })?.process == process)
    }
  }
}

// Each app that a helper has to outlast has a lower rank than it, or an earlier turn.
proof fn its_apps_are_ahead(phone: Manager, helper: ProcessId) {
  roster = phone.schedule.roster

  claim every app: ProcessId {
    every links: Int {
      if phone.must_outlast(helper, app) and phone.depends_on(app, helper, links) {
        roster.place(app.handle.slot) < roster.place(helper.handle.slot)
      }
    }
  } by {
    if phone.must_outlast(helper, app) and phone.depends_on(app, helper, links) {
      helper_keeps_up(phone, app, helper, links)
      graph_knows_grace(phone, app)
      graph_knows_grace(phone, helper)
    }
  }
}

// It can't be a helper, since no app is ahead of it.
proof fn first_in_roster_may_end(phone: Manager, process: ProcessId) {
  roster = phone.schedule.roster

  require phone.has(process)
  require every other: u32 {
    if roster.has(other) { roster.place(process.handle.slot) <= roster.place(other) }
  }

  claim phone.is_least_important(process) and not phone.is_helper(process)

  its_apps_are_ahead(phone, process)
}

// ## Sparing

spec fn Manager.can_resume(self, sparing: Sparing) -> Bool {
  sparing.is_up_to_date(@graph) and sparing.protects_all_passed(@schedule.roster)
}

// Ending a process that isn't protected changes neither the chain nor a helper.
proof fn stop_leaves_it_sound(before: Manager, after: Manager, sparing: Sparing, slot: u32) {
  require before.can_resume(sparing), not before.graph.is_in_chain(slot, sparing.spared)
  require not sparing.is_protected(slot),
    after.schedule.roster.passes_no_more(before.schedule.roster)
  require after.graph.keeps_processes(before.graph, but: slot), not after.graph.has(slot)
  require after.graph.drops_only_those_of(before.graph, slot)
  require after.graph.keeps_chains_without(before.graph, slot)

  claim after.can_resume(sparing) and after.graph.keeps_chain(before.graph, sparing.spared)

  prove after.graph.keeps_chain(before.graph, sparing.spared)
  prove every process: u32 {
    is_equal_in_chain(after.graph, sparing.spared, process)
      == is_equal_in_chain(before.graph, sparing.spared, process)
  }

  prove every process: u32 {
    is_app_in_chain(after.graph, sparing.spared, process)
      == is_app_in_chain(before.graph, sparing.spared, process)
  }
}

// It's a least important process, all that's ahead of it is protected, and it's known not to be.
spec fn Manager.is_chosen(self, sparing: Sparing, slot: u32) -> Bool {
  sparing.is_up_to_date(@graph)
    and @graph.has(slot)
    and @graph.level(slot) <= @graph.level(sparing.spared)
    and sparing.protects_all_before(@schedule.roster, @schedule.roster.place(slot))
    and sparing.is_known_unprotected(@graph, slot, @graph.turn(slot))
}

// An app that depends on it would be ahead of it or in the chain, and so protect its helpers.
proof fn first_unprotected_may_end(phone: Manager, sparing: Sparing, slot: u32) {
  process = phone.holder(slot)
  spared = phone.holder(sparing.spared)

  require phone.is_chosen(sparing, slot)

  claim not sparing.is_protected(slot)
  claim not phone.is_helper(process) and not phone.is_kept_with(process, spared)

  all_that_is_protected_stays(phone, sparing)
  its_apps_are_ahead(phone, process)
  prove every app: ProcessId {
    every links: Int {
      if phone.is_app(app)
          and phone.can_be_helper(process)
          and phone.depends_on(app, process, links) {
        not sparing.is_protected(app.handle.slot) and not phone.is_in_chain(app, spared)
      }
    }
  } by {
    if phone.is_app(app)
        and phone.can_be_helper(process)
        and phone.depends_on(app, process, links) {
      ranking.chain_ranks_as_high(phone.graph, app.handle.slot, sparing.spared)
      helper_keeps_up(phone, app, process, links)
      if sparing.is_protected(app.handle.slot) {
        no_protected_app_needs(phone, sparing, slot, app, links)
      }
    }
  }
}

proof fn no_protected_app_needs(
  phone: Manager,
  sparing: Sparing,
  slot: u32,
  app: ProcessId,
  links: Int,
) {
  process = phone.holder(slot)

  require phone.is_chosen(sparing, slot), phone.can_be_helper(process)
  require phone.is_app(app),
    sparing.is_protected(app.handle.slot),
    phone.level(app) >= phone.graph.level(sparing.spared)

  claim not phone.depends_on(app, process, links)

  if phone.depends_on(app, process, links) {
    helper_keeps_up(phone, app, process, links)
    graph_knows_grace(phone, app)
    graph_knows_grace(phone, process)
    apps_ahead_are_found(phone, sparing, slot)
    prove sparing.is_found_app_or_helper(app.handle.slot)
    helper_is_found(phone, sparing, app, process, links, phone.level(process))
  }
}

// Each app up to this level that isn't in grace is among those that were found.
spec fn Manager.has_found_apps(self, sparing: Sparing, level: Int) -> Bool {
  every app: u32 {
    if @graph.has(app)
        and @graph.own_rank(app) != :unneeded
        and not @graph.is_in_grace(app)
        and @graph.level(app) <= level {
      sparing.is_found_app_or_helper(app)
    }
  }
}

proof fn apps_ahead_are_found(phone: Manager, sparing: Sparing, slot: u32) {
  require phone.is_chosen(sparing, slot), is_for_helpers(phone.graph.turn(slot))
  require phone.graph.level(slot) == phone.graph.level(sparing.spared)

  claim phone.has_found_apps(sparing, phone.graph.level(slot))
}

// The search only stops at an app that isn't in grace, and up to this level it began at them all.
proof fn helper_is_found(
  phone: Manager,
  sparing: Sparing,
  app: ProcessId,
  helper: ProcessId,
  links: Int,
  level: Int,
) {
  require sparing.is_up_to_date(phone.graph), phone.has_found_apps(sparing, level)
  require sparing.is_found_app_or_helper(app.handle.slot)
  decreases max(links, 0)

  claim if phone.depends_on(app, helper, links) and phone.level(helper) <= level {
    sparing.is_found_app_or_helper(helper.handle.slot)
  }

  if links > 0 {
    prove every id: BindingId {
      if phone.binding(id) is some(binding)
          and binding.cap == :focused
          and phone.depends_on(app, binding.client, links - 1)
          and phone.level(binding.service) <= level {
        sparing.is_found_app_or_helper(binding.service.handle.slot)
      }
    } by {
      if phone.binding(id) is some(binding) {
        helper_is_found(phone, sparing, app, binding.client, links - 1, level)
      }
    }
  }
}

// Nothing is protected but the chain and its apps' helpers, which rank at least as high as the
// spared one.
proof fn all_that_is_protected_stays(phone: Manager, sparing: Sparing) {
  spared = phone.holder(sparing.spared)

  require sparing.is_up_to_date(phone.graph)

  claim every slot: u32 {
    if sparing.is_protected(slot) {
      phone.is_kept_with(phone.holder(slot), spared)
        and phone.graph.level(slot) >= phone.level(spared)
    }
  } by {
    if sparing.is_found_app_or_helper(slot) {
      chain_depends_on(phone, sparing, slot, sparing.found_at(slot))
    }
  }
}

spec fn Manager.is_used_by_chain(self, spared: u32, slot: u32, links: Int) -> Bool {
  @graph.has(slot) and @graph.level(slot) >= @graph.level(spared) and any app: ProcessId {
    @is_in_chain(app, @holder(spared)) and @is_app(app) and @depends_on(app, @holder(slot), links)
  }
}

proof fn chain_depends_on(phone: Manager, sparing: Sparing, slot: u32, links: Int) {
  require sparing.is_up_to_date(phone.graph)
  decreases max(links, 0)

  claim if sparing.is_found_app_or_helper(slot) and sparing.found_at(slot) <= links {
    phone.is_used_by_chain(sparing.spared, slot, links)
  }

  if is_app_in_chain(phone.graph, sparing.spared, slot) {
    graph_knows_grace(phone, phone.holder(slot))
    prove phone.depends_on(phone.holder(slot), phone.holder(slot), links)
  } else if links > 0 {
    prove every binding: u32 {
      if phone.graph.use(binding) is some(use)
          and use.cap == :focused
          and sparing.is_found_app_or_helper(use.client)
          and sparing.found_at(use.client) < links {
        phone.is_used_by_chain(sparing.spared, use.service, links)
      }
    } by {
      if phone.graph.use(binding) is some(use) {
        chain_depends_on(phone, sparing, use.client, links - 1)
        id = BindingId { handle: phone.binding_slots.holder(binding) }
        (client, service) = (phone.holder(use.client), phone.holder(use.service))
        prove phone.binding(id) == Binding { client, service, cap: use.cap }
      }
    }
  }
}
