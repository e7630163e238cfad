// The promises that span several calls or processes, such as that no cycle keeps itself important.
// Those about one call are in importance.stet. The package's users can't import this file.
import ./importance { BindingId, HoldId, Manager, Placement, ProcessId, Rank }

// Each id that's in use has been issued. So once it's gone, Manager's claims keep it gone.
pub proof fn ids_in_use_were_issued(
  phone: Manager,
  process: ProcessId,
  binding: BindingId,
  hold: HoldId,
) {
  claim if phone.has(process) { phone.has_issued(process) }
  claim if phone.is_bound(binding) { phone.has_issued_binding(binding) }
  claim if phone.in_force(hold) is not none { phone.has_issued_hold(hold) }
}

// However a group of processes bind each other, none ranks higher than their own visibilities and
// holds and their outside clients allow. So a cycle falls as soon as its outside client leaves.
pub proof fn no_group_lifts_itself(
  phone: Manager,
  group: [ProcessId],
  limit: Rank,
  member: ProcessId,
) {
  require is_limited(phone, group, limit), group.has(member)

  claim if phone.rank(member) returns rank { not rank.outranks(limit) }

  rounds = importance.weakness(phone, member)
  earns_no_more(phone, group, limit, member, rounds)
  if phone.level(member) > Int(limit) {
    importance.earns_all_it_has(phone, member, Int(limit) + 1, rounds)
  }
}

// Hidden processes with no holds are frozen once their outside clients have all left or been
// frozen.
pub proof fn abandoned_group_freezes(phone: Manager, group: [ProcessId], member: ProcessId) {
  require is_limited(phone, group, :unneeded), group.has(member)

  claim if phone.placement(member) returns placement { placement == :frozen }

  no_group_lifts_itself(phone, group, :unneeded, member)
}

// No member's visibility or hold gives more than the limit, and no binding from outside passes
// more.
spec fn is_limited(phone: Manager, group: [ProcessId], limit: Rank) -> Bool {
  (every member in group {
    phone.has(member) and not phone.earns_alone(member, Int(limit) + 1)
  })
    and every id: BindingId {
      if phone.binding(id) is some(binding)
          and group.has(binding.service)
          and not group.has(binding.client) {
        min(phone.level(binding.client), Int(binding.cap)) <= Int(limit)
      }
    }
}

proof fn earns_no_more(
  phone: Manager,
  group: [ProcessId],
  limit: Rank,
  member: ProcessId,
  rounds: Int,
) {
  require is_limited(phone, group, limit), group.has(member)
  decreases max(rounds, 0)

  claim not phone.earns(member, Int(limit) + 1, rounds)

  if rounds > 0 {
    prove every id: BindingId {
      if phone.binding(id) is some(binding)
          and binding.service == member
          and binding.cap.outranks(limit) {
        not phone.earns(binding.client, Int(limit) + 1, rounds - 1)
      }
    } by {
      if phone.binding(id) is some(binding) {
        importance.has_all_it_earns(phone, binding.client, Int(limit) + 1, rounds - 1)
        if group.has(binding.client) {
          earns_no_more(phone, group, limit, binding.client, rounds - 1)
        }
      }
    }
  }
}

// However long the holds were, once they're due, a phone whose processes are all hidden is frozen.
pub fn wait_out_holds(edit phone: Manager, time: Int, process: ProcessId) -> Placement {
  proved require every other: ProcessId {
    not phone.has(other) or phone.visibility(other) == :hidden
  }

  proved require every id: HoldId {
    if phone.in_force(id) is some(hold) { hold.end <= time }
  }

  claim if succeeds { result == :frozen }

  _ = phone.advance_to(time)
  proof nothing_is_earned(phone, process, importance.weakness(phone, process))
  proof if phone.has(process) and phone.level(process) > 0 {
    importance.earns_all_it_has(phone, process, 1, importance.weakness(phone, process))
  }

  phone.placement(process)
}

proof fn nothing_is_earned(phone: Manager, process: ProcessId, rounds: Int) {
  require every other: ProcessId { not phone.earns_alone(other, 1) }
  decreases max(rounds, 0)

  claim not phone.earns(process, 1, rounds)

  if rounds > 0 {
    prove every other: ProcessId { not phone.earns(other, 1, rounds - 1) } by {
      nothing_is_earned(phone, other, rounds - 1)
    }
  }
}

// An app, such as a held process, runs. So does whatever it reaches through bindings with no cap,
// which is as important as it.
pub proof fn helpers_keep_up(phone: Manager, app: ProcessId, helper: ProcessId, links: Int) {
  require phone.is_app(app), phone.depends_on(app, helper, links)

  claim if phone.rank(helper) returns rank { Int(rank) >= phone.level(app) }
  claim if phone.placement(helper) returns placement { placement != :frozen }

  importance.helper_keeps_up(phone, app, helper, links)
}
