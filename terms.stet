// What the words in the claims mean. The claims of importance.stet and proved.stet are written in
// these terms, and an importer's may use those that are `pub`. None of this is compiled.
part of importance

// ## What the caller has reported

pub spec data Binding { client: ProcessId, service: ProcessId, cap: Rank }

// This is none if there's no such process.
pub spec fn Manager.visibility(self, process: ProcessId) -> Visibility? {
  @details(process)?.visibility
}

// Whether a process exists with this name.
pub spec fn Manager.is_named(self, process: ProcessId, name: Str) -> Bool {
  @details(process) is some(details) and details.name == name
}

// This is none if there's no such process.
pub spec fn Manager.memory(self, process: ProcessId) -> Size? { @details(process)?.memory }

spec fn Manager.details(self, process: ProcessId) -> Process? {
  if @process_slots.has(process.handle) { @processes.get(process.handle.slot) } else { none }
}

// Each process that's in both has the same name, and all but this one have the same size.
pub spec fn Manager.keeps_details(self, before: Manager, but: ProcessId?) -> Bool {
  every process: ProcessId {
    if @details(process) is some(now) and before.details(process) is some(was) {
      now.name == was.name and (but == process or now.memory == was.memory)
    }
  }
}

// This is none if there's no such binding.
pub spec fn Manager.binding(self, binding: BindingId) -> Binding? {
  if not @binding_slots.has(binding.handle) { return none }
  use = @graph.use(binding.handle.slot) else return none
  Binding { client: @holder(use.client), service: @holder(use.service), cap: use.cap }
}

spec fn Manager.holder(self, slot: u32) -> ProcessId {
  ProcessId { handle: @process_slots.holder(slot) }
}

pub spec fn Manager.keeps_processes(self, before: Manager, but: ProcessId?) -> Bool {
  every process: ProcessId {
    but == process or @visibility(process) == before.visibility(process)
  }
}

pub spec fn Manager.keeps_bindings(self, before: Manager, but: BindingId?) -> Bool {
  every binding: BindingId {
    but == binding or @binding(binding) == before.binding(binding)
  }
}

// ## Holds

// This is none if there's no such hold.
pub spec fn Manager.in_force(self, id: HoldId) -> Hold? {
  Terms { process, reason, rank, end } = @holds.get(id.serial) else return none
  Hold { id, process: @holder(process), reason, rank, end }
}

pub spec fn Manager.keeps_holds(self, before: Manager, but: HoldId?) -> Bool {
  every id: HoldId { but == id or @in_force(id) == before.in_force(id) }
}

// The holds that have gone are those of the processes that have, and no other has changed.
pub spec fn Manager.keeps_holds_of_the_living(self, before: Manager) -> Bool {
  every id: HoldId {
    was = before.in_force(id)
    @in_force(id) == if was is some(hold) and @has(hold.process) { was } else { none }
  }
}

// A hold is just as it was, or else it's new, and a visibility had earned its rank.
pub spec fn Manager.gains_only_earned_holds(self, before: Manager) -> Bool {
  every id: HoldId {
    if @in_force(id) is some(hold) and before.in_force(id) != hold {
      not before.has_issued_hold(id)
        and before.visibility(hold.process) is some(visibility)
        and visibility != :hidden
        and not hold.rank.outranks(visibility.rank)
    }
  }
}

// The hold that a hidden process got when it was hidden, if any, whether or not it's still in
// force.
pub spec fn Manager.grace(self, process: ProcessId) -> HoldId? { @details(process)?.grace }

pub spec fn Manager.keeps_graces(self, before: Manager, but: ProcessId?) -> Bool {
  every process: ProcessId {
    but == process or not @has(process) or @grace(process) == before.grace(process)
  }
}

// This hold is the only one that has changed. It's new, and it was taken now for this long.
pub spec fn Manager.gained_hold(
  self,
  before: Manager,
  id: HoldId,
  process: ProcessId,
  reason: Str,
  level: Int,
  duration: Int,
) -> Bool {
  hold = @in_force(id) else return false
  not before.has_issued_hold(id)
    and @keeps_holds(before, but: id)
    and hold.process == process
    and hold.reason == reason
    and Int(hold.rank) == level
    and hold.end == min(@now + duration, last_time)
}

// These are just the holds that were due by this time. They've gone, and no other has changed.
pub spec fn Manager.ran_out(self, before: Manager, expired: [Hold], time: Int) -> Bool {
  (every hold in expired { before.in_force(hold.id) == hold and hold.end <= time })
    and every id: HoldId {
      was = before.in_force(id)
      if was is some(hold) and hold.end <= time {
        @in_force(id) is none and expired.has(hold)
      } else {
        @in_force(id) == was
      }
    }
}

// By their end, and then in the order taken.
pub spec fn Hold.runs_out_before(self, other: Hold) -> Bool {
  @end < other.end or (@end == other.end and @id.serial < other.id.serial)
}

// These are just the holds of one process, in the order taken.
pub spec fn Manager.has_holds(self, process: ProcessId, listed: [Hold]) -> Bool {
  (every hold in listed { @in_force(hold.id) == hold and hold.process == process })
    and (every at in 1..listed.size { listed[at - 1].id.serial <= listed[at].id.serial })
    and every id: HoldId {
      if @in_force(id) is some(hold) and hold.process == process { listed.has(hold) }
    }
}

// ## Ids

pub spec fn Manager.has_issued(self, process: ProcessId) -> Bool {
  process.handle.serial <= @process_slots.issued
}

pub spec fn Manager.has_issued_binding(self, binding: BindingId) -> Bool {
  binding.handle.serial <= @binding_slots.issued
}

pub spec fn Manager.has_issued_hold(self, id: HoldId) -> Bool { id.serial <= @holds.issued }

// An id that had been issued still has been, and is only in use if it was before.
pub spec fn Manager.revives_nothing(self, before: Manager) -> Bool {
  (every process: ProcessId {
    if before.has_issued(process) {
      @has_issued(process) and (before.has(process) or not @has(process))
    }
  })
    and (every binding: BindingId {
      if before.has_issued_binding(binding) {
        @has_issued_binding(binding) and (before.is_bound(binding) or not @is_bound(binding))
      }
    })
    and every id: HoldId {
      if before.has_issued_hold(id) {
        @has_issued_hold(id) and (before.in_force(id) is not none or @in_force(id) is none)
      }
    }
}

// ## Ranks

// A process's rank as a number.
pub spec fn Manager.level(self, process: ProcessId) -> Int { @graph.level(process.handle.slot) }

// Whether a process's visibility or one of its holds gives it at least this level.
pub spec fn Manager.earns_alone(self, process: ProcessId, level: Int) -> Bool {
  visibility = @visibility(process) else return false
  Int(visibility.rank) >= level or any id: HoldId {
    @in_force(id) is some(hold) and hold.process == process and Int(hold.rank) >= level
  }
}

// The full recalculation, from visibilities, holds and bindings alone: whether a process has
// reached this level after ranks have been passed along every binding for this many rounds.
pub spec fn Manager.earns(self, process: ProcessId, level: Int, rounds: Int) -> Bool {
  decreases max(rounds, 0)

  if not @has(process) { return false }
  @earns_alone(process, level)
    or (rounds > 0 and any id: BindingId {
      @binding(id) is some(binding)
        and binding.service == process
        and Int(binding.cap) >= level
        and @earns(binding.client, level, rounds - 1)
    })
}

// A full recalculation reaches this rank, and finds no higher one however long it runs.
pub spec fn Manager.recalculates_to(self, process: ProcessId, rank: Rank) -> Bool {
  (any rounds: Int { @earns(process, Int(rank), rounds) })
    and every rounds: Int { not @earns(process, Int(rank) + 1, rounds) }
}

// ## Run queues

// The placement that a process's rank earns, or none if there's no such process.
pub spec fn Manager.due_placement(self, process: ProcessId) -> Placement? {
  if @has(process) { Rank.all[@level(process)].placement } else { none }
}

// The placement that `take_changes` last gave for a process, or none if it's new or gone.
pub spec fn Manager.reported(self, process: ProcessId) -> Placement? {
  if @has(process) { @schedule.reported(process.handle.slot) } else { none }
}

// Each of these is a real move, and they account for all that has been reported since.
pub spec fn Manager.reports(self, before: Manager, changes: [Change]) -> Bool {
  (every change in changes {
    change.before == before.reported(change.process)
      and @due_placement(change.process) == change.after
      and change.before != change.after
  })
    and every process: ProcessId {
      @reported(process) == before.reported(process)
        or any change in changes { change.process == process }
    }
}

// ## Chains

// Whether a member is in the chain that a process has now, which includes that process.
pub spec fn Manager.is_in_chain(self, member: ProcessId, process: ProcessId) -> Bool {
  @has(member) and @has(process) and @graph.is_in_chain(member.handle.slot, process.handle.slot)
}

// The chain starts at a process that has its rank with no client's help, and ends at this one.
pub spec fn Manager.is_real_chain(self, chain: Chain, process: ProcessId) -> Bool {
  @visibility(chain.source) == chain.visibility
    and @level(chain.source) == Int(chain.hold?.rank else chain.visibility.rank)
    and (if chain.hold is some(hold) { @is_explained_by(chain.source, hold) })
    and (every at, link in chain.links {
      @is_real_link(if at == 0 { chain.source } else { chain.links[at - 1].service }, link)
    })
    and (chain.links.last()?.service else chain.source) == process
}

// The hold is the process's, and gives it more than its visibility does. Of those that give as
// much, it ends last, and then was taken first.
pub spec fn Manager.is_explained_by(self, process: ProcessId, hold: Hold) -> Bool {
  visibility = @visibility(process) else return false
  @in_force(hold.id) == hold
    and hold.process == process
    and hold.rank.outranks(visibility.rank)
    and every id: HoldId {
      if @in_force(id) is some(other)
          and other.process == process
          and not hold.rank.outranks(other.rank) {
        other.end < hold.end or (other.end == hold.end and hold.id.serial <= id.serial)
      }
    }
}

// The binding exists, and passes its service exactly the rank that it has.
pub spec fn Manager.is_real_link(self, client: ProcessId, link: Link) -> Bool {
  @binding(link.binding) == Binding { client, service: link.service, cap: link.cap }
    and Int(link.rank) == min(@level(client), Int(link.cap))
    and Int(link.rank) == @level(link.service)
}

// ## Helpers

pub spec fn Manager.is_held(self, process: ProcessId) -> Bool {
  any id: HoldId { @in_force(id) is some(hold) and hold.process == process }
}

pub spec fn Manager.is_app(self, process: ProcessId) -> Bool {
  @visibility(process) is some(visibility) and (visibility != :hidden or @is_held(process))
}

// Whether a process leads to another through at most this many bindings, none of which has a cap.
pub spec fn Manager.depends_on(self, client: ProcessId, service: ProcessId, links: Int) -> Bool {
  decreases max(links, 0)

  client == service
    or (links > 0 and any id: BindingId {
      @binding(id) is some(binding)
        and binding.service == service
        and binding.cap == :focused
        and @depends_on(client, binding.client, links - 1)
    })
}

// It's hidden, and grace is its only hold.
pub spec fn Manager.is_in_grace(self, process: ProcessId) -> Bool {
  grace = @grace(process) else return false
  @visibility(process) == :hidden
    and every id: HoldId { (@in_force(id)?.process == process) == (id == grace) }
}

// It's hidden, with no hold but grace.
spec fn Manager.can_be_helper(self, process: ProcessId) -> Bool {
  not @is_app(process) or @is_in_grace(process)
}

// The helper has to outlast this app, if the app depends on it. One in grace needn't outlast
// another in grace.
spec fn Manager.must_outlast(self, helper: ProcessId, app: ProcessId) -> Bool {
  @is_app(app) and @can_be_helper(helper) and not (@is_in_grace(helper) and @is_in_grace(app))
}

// Some app depends on the process, which has to outlast it.
pub spec fn Manager.is_helper(self, process: ProcessId) -> Bool {
  @has(process) and any app: ProcessId {
    @must_outlast(process, app) and any links: Int { @depends_on(app, process, links) }
  }
}

// ## Ending

pub spec fn Manager.is_least_important(self, process: ProcessId) -> Bool {
  @has(process) and every other: ProcessId { not @has(other) or @level(process) <= @level(other) }
}

// Sparing protects the process. It's in the spared one's chain, or else an app in that chain
// depends on it, and it can be a helper.
pub spec fn Manager.is_kept_with(self, process: ProcessId, spared: ProcessId) -> Bool {
  @is_in_chain(process, spared)
    or (@can_be_helper(process) and any app: ProcessId {
      @is_in_chain(app, spared)
        and @is_app(app)
        and any links: Int { @depends_on(app, process, links) }
    })
}

// The process can't be ended while the spared one remains.
pub spec fn Manager.stays_with(self, process: ProcessId, spared: ProcessId) -> Bool {
  @has(spared) and (@level(process) > @level(spared) or @is_kept_with(process, spared))
}

// These processes existed and have gone, as have their bindings, and nothing else has changed.
pub spec fn Manager.lost_only(self, before: Manager, ended: [Ended]) -> Bool {
  (every each in ended { before.has(each.process) and not @has(each.process) })
    and (every process: ProcessId {
      @visibility(process) == before.visibility(process)
        or any each in ended { each.process == process }
    })
    and every id: BindingId {
      was = before.binding(id)
      @binding(id)
        == if was is some(binding) and @has(binding.client) and @has(binding.service) {
          was
        } else {
          none
        }
    }
}
