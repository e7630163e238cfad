// Why the claims in importance.stet follow from a settled graph. These are only steps on the way.
part of importance

proof fn level_is_recalculated(phone: Manager, process: ProcessId) {
  claim every rank: Rank {
    if phone.has(process) and Int(rank) == phone.level(process) {
      phone.recalculates_to(process, rank)
    }
  }

  if phone.has(process) {
    level = phone.level(process)
    earns_all_it_has(phone, process, level, weakness(phone, process))
    prove every rounds: Int { not phone.earns(process, level + 1, rounds) } by {
      has_all_it_earns(phone, process, level + 1, rounds)
    }
  }
}

// No rank is too low: however long a recalculation runs, it finds no more.
internal proof fn has_all_it_earns(phone: Manager, process: ProcessId, level: Int, rounds: Int) {
  decreases max(rounds, 0)

  claim if phone.earns(process, level, rounds) { phone.level(process) >= level }

  if rounds > 0 {
    prove every id: BindingId {
      if phone.binding(id) is some(binding) and phone.earns(binding.client, level, rounds - 1) {
        phone.level(binding.service) >= min(level, Int(binding.cap))
      }
    } by {
      if phone.binding(id) is some(binding) {
        has_all_it_earns(phone, binding.client, level, rounds - 1)
      }
    }
  }
}

// Nor is any too high: a recalculation reaches it by following the process's chain.
internal proof fn earns_all_it_has(phone: Manager, process: ProcessId, level: Int, rounds: Int) {
  require phone.has(process), phone.level(process) >= level, rounds >= weakness(phone, process)
  decreases weakness(phone, process)

  claim phone.earns(process, level, rounds)

  prove phone.graph.is_justified(process.handle.slot)

  if phone.graph.nodes[process.handle.slot].standing.support is some(support) {
    edge = phone.graph.bindings.edges[support]
    client = phone.holder(edge.client)
    id = BindingId { handle: phone.binding_slots.holder(support) }
    prove phone.binding(id) == Binding { client, service: process, cap: edge.cap }
    earns_all_it_has(phone, client, level, rounds - 1)
  }
}

// A number that falls at each step from a process to the client that supports it.
internal spec fn weakness(phone: Manager, process: ProcessId) -> Int {
  node = phone.graph.nodes.get(process.handle.slot) else return 0
  (ranks.rank_count - Int(node.standing.rank)) * (1 << 57) + node.standing.depth
}

// What an app depends on ranks at least as high as the app, and is relied on.
internal proof fn helper_keeps_up(phone: Manager, app: ProcessId, helper: ProcessId, links: Int) {
  require phone.is_app(app)
  decreases max(links, 0)

  claim if phone.depends_on(app, helper, links) {
    phone.has(helper)
      and phone.level(helper) >= phone.level(app) > 0
      and (helper == app or is_relied_on(phone, helper))
  }

  if links > 0 {
    prove every id: BindingId {
      if phone.binding(id) is some(binding)
          and binding.cap == :focused
          and phone.depends_on(app, binding.client, links - 1) {
        phone.has(binding.service)
          and phone.level(binding.service) >= phone.level(app)
          and (binding.service == app or is_relied_on(phone, binding.service))
      }
    } by {
      if phone.binding(id) is some(binding) {
        helper_keeps_up(phone, app, binding.client, links - 1)
      }
    }
  }
}

spec fn is_relied_on(phone: Manager, process: ProcessId) -> Bool {
  any edge in phone.graph.bindings.edges {
    edge.service == process.handle.slot and edge.is_reliance()
  }
}

// A helper of the lowest rank has an app of that rank, whose turn is earlier.
proof fn first_in_roster_may_end(phone: Manager, process: ProcessId) {
  roster = phone.schedule.roster

  require phone.has(process)
  require every other: u32 {
    if roster.has(other) { roster.place(process.handle.slot) <= roster.place(other) }
  }

  claim phone.is_least_important(process) and not phone.is_helper(process)

  prove every app: ProcessId {
    every links: Int {
      if phone.is_app(app) and not phone.is_app(process) {
        not phone.depends_on(app, process, links)
      }
    }
  } by {
    if phone.is_app(app) { helper_keeps_up(phone, app, process, links) }
  }
}
