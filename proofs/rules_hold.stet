// Why the claims in importance.stet follow from a settled graph. These are only steps on the way.
part of importance

proof fn level_is_recalculated(phone: Manager, process: ProcessId) {
  claim every rank: Rank {
    if phone.has(process) and Int(rank) == phone.level(process) {
      phone.recalculates_to(process, rank)
    }
  }

  if phone.has(process) {
    level = phone.level(process)
    earns_all_it_has(phone, process, level, weakness(phone, process))
    prove every rounds: Int { not phone.earns(process, level + 1, rounds) } by {
      has_all_it_earns(phone, process, level + 1, rounds)
    }
  }
}

// No rank is too low: however long a recalculation runs, it finds no more.
internal proof fn has_all_it_earns(phone: Manager, process: ProcessId, level: Int, rounds: Int) {
  decreases max(rounds, 0)

  claim if phone.earns(process, level, rounds) { phone.level(process) >= level }

  if rounds > 0 {
    prove every id: BindingId {
      if phone.binding(id) is some(binding) and phone.earns(binding.client, level, rounds - 1) {
        phone.level(binding.service) >= min(level, Int(binding.cap))
      }
    } by {
      if phone.binding(id) is some(binding) {
        has_all_it_earns(phone, binding.client, level, rounds - 1)
      }
    }
  }
}

// Nor is any too high: a recalculation reaches it by following the process's chain.
internal proof fn earns_all_it_has(phone: Manager, process: ProcessId, level: Int, rounds: Int) {
  require phone.has(process), phone.level(process) >= level, rounds >= weakness(phone, process)
  decreases weakness(phone, process)

  claim phone.earns(process, level, rounds)

  prove phone.graph.is_justified(process.handle.slot)

  if phone.graph.nodes[process.handle.slot].standing.support is some(support) {
    edge = phone.graph.bindings.edges[support]
    client = phone.holder(edge.client)
    id = BindingId { handle: phone.binding_slots.holder(support) }
    prove phone.binding(id) == Binding { client, service: process, cap: edge.cap }
    earns_all_it_has(phone, client, level, rounds - 1)
  }
}

// A number that falls at each step from a process to the client that supports it.
internal spec fn weakness(phone: Manager, process: ProcessId) -> Int {
  node = phone.graph.nodes.get(process.handle.slot) else return 0
  (ranks.rank_count - Int(node.standing.rank)) * (1 << 57) + node.standing.depth
}

// What an app depends on ranks at least as high as the app, and is relied on.
internal proof fn helper_keeps_up(phone: Manager, app: ProcessId, helper: ProcessId, links: Int) {
  require phone.is_app(app)
  decreases max(links, 0)

  claim if phone.depends_on(app, helper, links) {
    phone.has(helper)
      and phone.level(helper) >= phone.level(app) > 0
      and (helper == app or is_relied_on(phone, helper))
  }

  if links > 0 {
    prove every id: BindingId {
      if phone.binding(id) is some(binding)
          and binding.cap == :focused
          and phone.depends_on(app, binding.client, links - 1) {
        phone.has(binding.service)
          and phone.level(binding.service) >= phone.level(app)
          and (binding.service == app or is_relied_on(phone, binding.service))
      }
    } by {
      if phone.binding(id) is some(binding) {
        helper_keeps_up(phone, app, binding.client, links - 1)
      }
    }
  }
}

spec fn is_relied_on(phone: Manager, process: ProcessId) -> Bool {
  any edge in phone.graph.bindings.edges {
    edge.service == process.handle.slot and edge.is_reliance()
  }
}

// A helper of the lowest rank has an app of that rank, whose turn is earlier.
proof fn first_in_roster_may_end(phone: Manager, process: ProcessId) {
  roster = phone.schedule.roster

  require phone.has(process)
  require every other: u32 {
    if roster.has(other) { roster.place(process.handle.slot) <= roster.place(other) }
  }

  claim phone.is_least_important(process) and not phone.is_helper(process)

  prove every app: ProcessId {
    every links: Int {
      if phone.is_app(app) and not phone.is_app(process) {
        not phone.depends_on(app, process, links)
      }
    }
  } by {
    if phone.is_app(app) { helper_keeps_up(phone, app, process, links) }
  }
}

// ## Sparing

spec fn Manager.can_resume(self, sparing: Sparing) -> Bool {
  sparing.fits(@graph) and sparing.keeps_passed(@schedule.roster)
}

// Ending a process that isn't kept changes no helper, and puts nothing ahead of a mark.
proof fn stop_leaves_it_sound(before: Manager, after: Manager, sparing: Sparing, slot: u32) {
  require before.can_resume(sparing)
  require not sparing.is_kept(slot), after.schedule.roster.passes_no_more(before.schedule.roster)
  require after.graph.keeps_processes(before.graph, but: slot), not after.graph.has(slot)
  require after.graph.drops_only_those_of(before.graph, slot)

  claim after.can_resume(sparing)
}

// A helper of the lowest rank has an app of that rank, and only the spared one can still be ahead.
proof fn first_not_kept_may_end(phone: Manager, sparing: Sparing, slot: u32) {
  roster = phone.schedule.roster
  process = phone.holder(slot)

  require sparing.fits(phone.graph), phone.graph.has(slot), not sparing.is_kept(slot)
  require sparing.keeps_all_before(roster, roster.place(slot))
  require sparing.is_ready_for(phone.graph, phone.graph.turn(slot))

  claim not phone.is_helper(process)

  prove every app: ProcessId {
    every links: Int {
      if phone.is_app(app) and not phone.is_app(process) {
        not phone.depends_on(app, process, links)
      }
    }
  } by {
    if phone.is_app(app) and not phone.is_app(process) and phone.depends_on(app, process, links) {
      helper_keeps_up(phone, app, process, links)
      apps_ahead_are_spared(phone, sparing, slot)
      helper_is_kept(phone, sparing, app, process, links, phone.level(process))
    }
  }
}

proof fn apps_ahead_are_spared(phone: Manager, sparing: Sparing, slot: u32) {
  roster = phone.schedule.roster

  require sparing.fits(phone.graph), phone.graph.has(slot), is_for_helpers(phone.graph.turn(slot))
  require sparing.keeps_all_before(roster, roster.place(slot))

  claim every app: ProcessId {
    if phone.is_app(app) and phone.level(app) <= phone.graph.level(slot) {
      app.handle.slot == sparing.spared
    }
  }
}

// If the spared process is the only app up to some level, the helpers there are all its own.
proof fn helper_is_kept(
  phone: Manager,
  sparing: Sparing,
  app: ProcessId,
  helper: ProcessId,
  links: Int,
  level: Int,
) {
  require sparing.fits(phone.graph), phone.is_app(app)
  require sparing.is_ready_for(phone.graph, :needed_helper)
  require every other: ProcessId {
    if phone.is_app(other) and phone.level(other) <= level { other.handle.slot == sparing.spared }
  }

  decreases max(links, 0)

  claim if phone.depends_on(app, helper, links) and phone.level(helper) <= level {
    sparing.is_kept(helper.handle.slot) and phone.is_app(phone.holder(sparing.spared))
  }

  if links > 0 {
    prove every id: BindingId {
      if phone.binding(id) is some(binding)
          and binding.cap == :focused
          and phone.depends_on(app, binding.client, links - 1)
          and phone.level(binding.service) <= level {
        sparing.is_kept(binding.service.handle.slot) and phone.is_app(phone.holder(sparing.spared))
      }
    } by {
      if phone.binding(id) is some(binding) {
        helper_is_kept(phone, sparing, app, binding.client, links - 1, level)
      }
    }
  }
}

// Nothing is kept but the spared process and its helpers, which rank at least as high.
proof fn all_that_is_kept_stays(phone: Manager, sparing: Sparing) {
  spared = phone.holder(sparing.spared)

  require sparing.fits(phone.graph)

  claim every slot: u32 {
    if sparing.is_kept(slot) and slot != sparing.spared {
      phone.is_app(spared)
        and phone.is_helper(phone.holder(slot))
        and phone.level(phone.holder(slot)) >= phone.level(spared)
    }
  } by {
    if sparing.is_kept(slot) and slot != sparing.spared {
      spared_depends_on(phone, sparing, slot, sparing.found_at(slot))
      helper_keeps_up(phone, spared, phone.holder(slot), sparing.found_at(slot))
    }
  }
}

proof fn spared_depends_on(phone: Manager, sparing: Sparing, slot: u32, links: Int) {
  require sparing.fits(phone.graph)
  decreases max(links, 0)

  claim if sparing.is_kept(slot) and sparing.found_at(slot) <= links {
    phone.depends_on(phone.holder(sparing.spared), phone.holder(slot), links)
  }

  if links > 0 {
    prove every binding: u32 {
      if phone.graph.use(binding) is some(use)
          and use.cap == :focused
          and sparing.is_kept(use.client)
          and sparing.found_at(use.client) < links {
        phone.depends_on(phone.holder(sparing.spared), phone.holder(use.service), links)
      }
    } by {
      if phone.graph.use(binding) is some(use) {
        spared_depends_on(phone, sparing, use.client, links - 1)
        id = BindingId { handle: phone.binding_slots.holder(binding) }
        (client, service) = (phone.holder(use.client), phone.holder(use.service))
        prove phone.binding(id) == Binding { client, service, cap: use.cap }
      }
    }
  }
}
