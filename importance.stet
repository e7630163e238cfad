// A process manager that passes importance from visible apps to the services that they use, and
// decides who runs, who is frozen and who is ended.
//
// Each call's claims say what it promises, in words that terms.stet defines. The promises that span
// several calls are in proved.stet, and proofs/ has only the steps that the prover needs.

pub module

part terms, proofs/manager_lemmas

import ./core/holds { Holds, Terms }
import ./core/ranking { Graph }
import ./core/ranks
import ./core/schedule { Schedule }
import ./core/slots { Handle, Slots, put }
import ./core/sparing { Sparing, is_app_in_chain, is_equal_in_chain, is_for_helpers }

// From least to most important: :unneeded, :background, :perceptible, :visible and :focused.
pub type Rank = ranks.Rank

// :hidden, :working, :perceptible, :visible or :focused, which earn the five ranks in order.
pub type Visibility = ranks.Visibility

// :frozen, :low_queue, :normal_queue or :top_queue. A rank's is `rank.placement`.
pub type Placement = ranks.Placement

// An id is never reused. Nothing ties it to its Manager, so don't give it to another one.
pub type ProcessId { handle: Handle }
pub type BindingId { handle: Handle }
pub type HoldId { serial: Int }

// Older ids come first.
ProcessId is Ordered
BindingId is Ordered
HoldId is Ordered

pub ProcessId is Shown {
  fn text(self) -> Text { "process {@handle.serial}" }
}

pub HoldId is Shown {
  fn text(self) -> Text { "hold {@serial}" }
}

// Times and durations are in milliseconds, and the clock can't go past this. A hold that would end
// later ends at this time.
pub const last_time: Int = Int.max_value()

// The process has been stopped or ended. A call that fails with this changes nothing.
pub data NoSuchProcess { process: ProcessId }

pub NoSuchProcess is Shown {
  fn text(self) -> Text { "{@process} no longer exists" }
}

// Why a process that exists can't have a hold. A call that fails with this changes nothing.
pub type HoldRefused =
  // The process is hidden, or the rank that was asked for is :unneeded.
  | unneeded
  | duration_not_positive
  // The clock is at `last_time`, so no hold could last.
  | no_time_left

pub HoldRefused is Shown {
  fn text(self) -> Text {
    match self {
      :unneeded => "the hold's rank would be unneeded"
      :duration_not_positive => "a hold's duration has to be positive"
      :no_time_left => "the clock is at its last time"
    }
  }
}

// The clock can't go back. A call that fails with this changes nothing.
pub data EarlierTime { time: Int, now: Int }

pub EarlierTime is Shown {
  fn text(self) -> Text { "the clock can't go back from {@now} to {@time}" }
}

// A call that fails with this changes nothing.
pub data NegativeGrace { period: Int }

pub NegativeGrace is Shown {
  fn text(self) -> Text { "a grace period can't be {@period}" }
}

// Until its end, a hold counts like a visibility that earns its rank.
pub data Hold { id: HoldId, process: ProcessId, reason: Text, rank: Rank, end: Int }

// Why a process has its rank. The source's visibility earns a rank, or its hold does if one is
// given, and the links pass that on in order. There are no links if the process is its own source.
pub data Chain { source: ProcessId, visibility: Visibility, hold: Hold? = none, links: List<Link> }

// A binding from the process before it in a chain, and the rank that it gives its service.
pub data Link { binding: BindingId, service: ProcessId, cap: Rank, rank: Rank }

// A process that the host should move, freeze or thaw. `before` is none if it's new.
pub data Change { process: ProcessId, before: Placement?, after: Placement }

// A process that the host should end, and the rank that it had when its turn came. The holds that
// it lost are in the order taken.
pub data Ended {
  process: ProcessId,
  name: Text,
  rank: Rank,
  memory: Size,
  cut_short: List<Hold> = [],
}

// `ended` is in order. `shortfall` is the memory that was wanted and couldn't be freed.
pub data Reclaimed { ended: List<Ended>, shortfall: Size }

// `grace` is the hold that a hidden process got when it was hidden, which may have gone since.
type Process { name: Text, memory: Size, visibility: Visibility, grace: HoldId? = none }

// The processes of one device, their holds, and the bindings between them. Every call leaves all
// the ranks up to date.
pub type Manager {
  process_slots: Slots = Slots(),
  binding_slots: Slots = Slots(),
  processes: List<Process> = [],
  holds: Holds = Holds(),
  graph: Graph = Graph(),
  schedule: Schedule = Schedule(),

  // The time in milliseconds. Only `advance_to` moves it.
  pub readonly now: Int = 0,
  pub readonly grace_period: Int = 0,

  // How many times a process's rank has been recomputed so far, as a measure of the work done.
  pub readonly recomputed: Int = 0,
}
  claim @graph.is_at_rest() and @schedule.matches(@graph)
  claim every slot: u32 { @process_slots.is_used(slot) == @graph.has(slot) }
  claim every slot: u32 { @binding_slots.is_used(slot) == @graph.bindings.has(slot) }
  claim every slot: u32 { not @process_slots.is_used(slot) or slot < @processes.size }
  claim @now >= 0 and @grace_period >= 0
  // The graph knows what each process's visibility and holds give it.
  claim every slot: u32 {
    if @graph.own_rank(slot) is some(own_rank) {
      @processes.get(slot) is some(details)
        and @holds.gives(slot, details.visibility.rank, own_rank)
    }
  }
  // It also knows who is in grace.
  claim every slot: u32 {
    if @graph.has(slot) and @processes.get(slot) is some(details) {
      @graph.is_in_grace(slot)
        == (details.grace is some(grace) and @holds.is_only_of(grace.serial, slot))
    }
  }
  // No hold outlives its end or its process, or is above :visible.
  claim every serial: Int {
    if @holds.get(serial) is some(terms) {
      @now < terms.end
        and @process_slots.is_used(terms.process)
        and terms.rank != :unneeded
        and terms.rank != :focused
    }
  }
  // Only a hidden process has grace, and it's a :background hold of its own.
  claim every slot: u32 {
    if @process_slots.is_used(slot)
        and @processes.get(slot) is some(details)
        and details.grace is some(grace) {
      details.visibility == :hidden
        and grace.serial <= @holds.issued
        and if @holds.get(grace.serial) is some(terms) {
          terms.process == slot and terms.rank == :background
        }
    }
  }
  // No call renews or raises a hold, or gives one to a process that was hidden.
  claim every pub method { @gains_only_earned_holds(old self) }
  claim every pub method except [take_hold, release, advance_to, set_visibility] {
    @keeps_holds_of_the_living(old self)
  }
  claim every pub method except [set_visibility] { @keeps_graces(old self, but: none) }
  claim every pub method except [advance_to] { @now == old @now }
  claim every pub method except [set_grace_period] { @grace_period == old @grace_period }
  // A name never changes, and only `set_memory` changes a size.
  claim every pub method except [set_memory] { @keeps_details(old self, but: none) }
  // An id that's gone never comes back.
  claim every pub method { @revives_nothing(old self) }
  // Only `take_changes` alters what the host is taken to know.
  claim every pub method except [take_changes] {
    every process: ProcessId {
      not @has(process) or @reported(process) == (old self).reported(process)
    }
  }

pub fn Manager.new() -> Manager {
  claim every process: ProcessId { not result.has(process) }
  claim every binding: BindingId { not result.is_bound(binding) }
  claim result.now == 0
    and result.grace_period == 0
    and every id: HoldId { result.in_force(id) is none }

  Manager {}
}

// Adds a process. Its name is only a label, and needn't be unique. `memory` is what ending it would
// free, in any unit that you also use for `reclaim`.
pub fn Manager.start(
  edit self,
  take name: Text,
  visibility: Visibility = :hidden,
  memory: Size = 0,
) -> ProcessId {
  claim not (old self).has_issued(result) and @visibility(result) == visibility
  claim @is_named(result, old name) and @memory(result) == memory
  claim @keeps_processes(old self, but: result) and @keeps_bindings(old self, but: none)

  handle = @process_slots.acquire()
  put(edit @processes, handle.slot, Process { name, memory, visibility })
  @graph.add_process(handle.slot, visibility.rank)
  @schedule.add(handle.slot, visibility.rank)
  ProcessId { handle }
}

// Removes a process that has exited, with its holds, and its bindings in both directions. Returns
// false if it was already gone.
pub fn Manager.stop(edit self, process: ProcessId) -> ignorable Bool {
  claim result == (old self).has(process) and not @has(process)
  claim @keeps_processes(old self, but: process)
  claim every binding: BindingId {
    was = (old self).binding(binding)
    @binding(binding) == if was?.client == process or was?.service == process { none } else { was }
  }

  // A call that spares a process relies on these to carry on from where it was.
  claim @schedule.roster.passes_no_more(old @schedule.roster)
  claim if result {
    not @graph.has(process.handle.slot)
      and @graph.keeps_processes(old @graph, but: process.handle.slot)
      and @graph.drops_only_those_of(old @graph, process.handle.slot)
      and @graph.keeps_chains_without(old @graph, process.handle.slot)
  }

  if not @has(process) { return false }
  slot = process.handle.slot
  @holds.remove_all_of(slot)
  @graph.remove_process(slot)
  for at, binding in @graph.dropped {
    invariant every other: u32 {
      @binding_slots.is_used(other)
        == ((old @binding_slots).is_used(other) and not @graph.dropped[..at].has(other))
    }

    invariant every other: Handle {
      @binding_slots.has(other)
        == ((old @binding_slots).has(other) and not @graph.dropped[..at].has(other.slot))
    }

    @binding_slots.release(binding)
  }

  finish_change(@graph, edit @schedule, edit @recomputed)
  @schedule.remove(slot)
  @process_slots.release(slot)
  true
}

// A process that becomes hidden gets a :background hold for any grace period, and loses it if it's
// given another visibility.
pub fn Manager.set_visibility(edit self, process: ProcessId, visibility: Visibility)
    fails NoSuchProcess {
  claim fails == not (old self).has(process)
  claim if succeeds { @visibility(process) == visibility } else { identical(self, old self) }
  claim @keeps_processes(old self, but: process) and @keeps_bindings(old self, but: none)
  claim @keeps_graces(old self, but: process)

  // Grace starts when a process becomes hidden, and goes when it's shown. No other hold changes.
  spec had = (old self).grace(process)
  spec was_shown = (old self).visibility(process) != :hidden
  claim if succeeds {
    if visibility != :hidden {
      @grace(process) is none
        and @keeps_holds(old self, but: had)
        and if had is some(id) { @in_force(id) is none }
    } else if was_shown and @grace_period > 0 and @now < last_time {
      @grace(process) is some(id)
        and @gained_hold(old self, id, process, "grace", Int(Rank.background), @grace_period)
    } else {
      @grace(process) == had and @keeps_holds(old self, but: none)
    }
  }

  slot = @slot_of(process)
  edit details = @processes[slot]
  if visibility != :hidden {
    if details.grace.take() is some(grace) { @holds.remove(grace.serial) }
  } else if details.visibility != :hidden and end_after(@now, @grace_period) is some(end) {
    serial = @holds.add(Terms { process: slot, reason: "grace", rank: :background, end })
    details.grace = HoldId { serial }
  }

  details.visibility = visibility
  update_own_rank(edit @graph, slot, @processes[slot], @holds)
  finish_change(@graph, edit @schedule, edit @recomputed)
}

// Sets how many milliseconds a process that's hidden from now on has to save its state. 0 is none.
pub fn Manager.set_grace_period(edit self, period: Int) fails NegativeGrace {
  claim fails == (period < 0)
  claim identical(self, Manager {
    ..old self,
    grace_period: if succeeds { period } else { old @grace_period },
  })

  if period < 0 { fail NegativeGrace { period } }
  @grace_period = period
}

pub fn Manager.set_memory(edit self, process: ProcessId, memory: Size) fails NoSuchProcess {
  claim fails == not (old self).has(process)
  claim if succeeds { @memory(process) == memory }
  claim @keeps_details(old self, but: process) and @keeps_processes(old self, but: none)
  claim identical(self, Manager { ..old self, processes: @processes })

  slot = @slot_of(process)
  @processes[slot].memory = memory
}

// Declares that a client uses a service, which then ranks at least as high as the client, or as the
// cap if that's lower.
pub fn Manager.bind(
  edit self,
  client: ProcessId,
  service: ProcessId,
  cap: Rank = :focused,
) -> ignorable BindingId fails NoSuchProcess {
  claim fails == not ((old self).has(client) and (old self).has(service))
  claim @keeps_processes(old self, but: none)
  claim if succeeds {
    not (old self).has_issued_binding(result)
      and @binding(result) == Binding { client, service, cap }
      and @keeps_bindings(old self, but: result)
  } else {
    identical(self, old self)
  }

  client_slot = @slot_of(client)
  service_slot = @slot_of(service)
  handle = @binding_slots.acquire()
  @graph.add_binding(handle.slot, client_slot, service_slot, cap)
  finish_change(@graph, edit @schedule, edit @recomputed)
  BindingId { handle }
}

// Removes a binding. Returns false if it was already gone, as it is once either of its processes
// is.
pub fn Manager.unbind(edit self, binding: BindingId) -> ignorable Bool {
  claim result == (old self).is_bound(binding) and not @is_bound(binding)
  claim @keeps_processes(old self, but: none) and @keeps_bindings(old self, but: binding)

  if not @is_bound(binding) { return false }
  @graph.remove_binding(binding.handle.slot)
  finish_change(@graph, edit @schedule, edit @recomputed)
  @binding_slots.release(binding.handle.slot)
  true
}

// Keeps a process at a rank for some milliseconds, whatever its visibility becomes. The hold gets
// the lowest of that rank, :visible, and what the process's own visibility earns now.
pub fn Manager.take_hold(
  edit self,
  process: ProcessId,
  take reason: Text,
  duration: Int,
  rank: Rank = :visible,
) -> ignorable HoldId fails NoSuchProcess | HoldRefused {
  spec earned_level = if (old self).visibility(process) is some(own) { Int(own.rank) } else { 0 }
  spec level = min(min(Int(rank), Int(Rank.visible)), earned_level)

  claim if not (old self).has(process) {
    fails NoSuchProcess
  } else if level == 0 {
    fails HoldRefused.unneeded
  } else if duration <= 0 {
    fails HoldRefused.duration_not_positive
  } else if @now == last_time {
    fails HoldRefused.no_time_left
  } else {
    succeeds and @gained_hold(old self, result, process, old reason, level, duration)
  }

  claim if fails { identical(self, old self) }
  claim @keeps_processes(old self, but: none) and @keeps_bindings(old self, but: none)

  slot = @slot_of(process)
  earned = @processes[slot].visibility.rank
  granted = ranks.held_rank(rank, earned)
  if granted == :unneeded { fail HoldRefused.unneeded }
  if duration <= 0 { fail HoldRefused.duration_not_positive }
  end = end_after(@now, duration) else fail HoldRefused.no_time_left

  serial = @holds.add(Terms { process: slot, reason, rank: granted, end })
  update_own_rank(edit @graph, slot, @processes[slot], @holds)
  finish_change(@graph, edit @schedule, edit @recomputed)
  HoldId { serial }
}

// Removes a hold before its end. Returns false if it was already gone.
pub fn Manager.release(edit self, id: HoldId) -> ignorable Bool {
  claim result == ((old self).in_force(id) is not none) and @in_force(id) is none
  claim @keeps_holds(old self, but: id)
  claim @keeps_processes(old self, but: none) and @keeps_bindings(old self, but: none)

  terms = @holds.remove(id.serial) else return false
  slot = terms.process
  update_own_rank(edit @graph, slot, @processes[slot], @holds)
  finish_change(@graph, edit @schedule, edit @recomputed)
  true
}

// Moves the clock, and returns the holds that ran out, by their end and then in the order taken.
pub fn Manager.advance_to(edit self, time: Int) -> List<Hold> fails EarlierTime {
  claim fails == (time < old @now)
  claim if succeeds {
    @now == time and @ran_out(old self, result, time)
  } else {
    identical(self, old self)
  }

  claim if succeeds {
    every at in 1..result.size { result[at - 1].runs_out_before(result[at]) }
  }

  claim @keeps_processes(old self, but: none) and @keeps_bindings(old self, but: none)

  if time < @now { fail EarlierTime { time, now: @now } }

  // They go one at a time, so that a long move leaves just what many short ones would.
  var expired = List<Hold>()
  while @holds.first_to_end() is some(serial) {
    invariant every each in expired { (old self).in_force(each.id) == each and each.end <= time }
    invariant every id: HoldId {
      was = (old self).in_force(id)
      @in_force(id) == was or (@in_force(id) is none and was is some(each) and expired.has(each))
    }

    invariant every id: HoldId {
      if @in_force(id) is some(left) and expired.last() is some(last) { last.runs_out_before(left) }
    }

    hold = @hold_at(serial)
    if hold.end > time { break }
    @release(hold.id)
    expired.push(hold)
  }

  @now = time
  expired
}

// Returns when the next hold ends, or none if there are no holds.
pub fn Manager.next_hold_end(self) -> Int? {
  claim if result is some(end) {
    any id: HoldId { @in_force(id)?.end == end }
  }

  claim every id: HoldId {
    if @in_force(id) is some(hold) { result is some(end) and @now < end <= hold.end }
  }

  @hold_at(try @holds.first_to_end()).end
}

// Returns none if the hold is gone.
pub fn Manager.hold(self, id: HoldId) -> Hold? {
  claim result == @in_force(id)

  Terms { process, reason, rank, end } = try @holds.get(id.serial)
  Hold { id, process: @id_at(process), reason, rank, end }
}

pub fn Manager.is_bound(self, binding: BindingId) -> Bool {
  claim result == (@binding(binding) is not none)

  @binding_slots.has(binding.handle)
}

pub fn Manager.has(self, process: ProcessId) -> Bool {
  claim result == (@visibility(process) is not none)

  @process_slots.has(process.handle)
}

pub fn Manager.name(self, process: ProcessId) -> Str fails NoSuchProcess {
  claim fails == not @has(process)
  claim if succeeds { @is_named(process, result) }

  @processes[@slot_of(process)].name
}

pub fn Manager.rank(self, process: ProcessId) -> Rank fails NoSuchProcess {
  claim fails == not @has(process)
  claim if succeeds { Int(result) == @level(process) }

  // It's exactly the rank that a full recalculation gives.
  claim if succeeds { @recalculates_to(process, result) }

  proof level_is_recalculated(self, process)
  @graph.standing(@slot_of(process)).rank
}

pub fn Manager.placement(self, process: ProcessId) -> Placement fails NoSuchProcess {
  claim fails == not @has(process)
  claim if succeeds { @due_placement(process) == result }

  @rank(process).placement
}

// Lists the processes in a run queue or the freezer, with the most important first.
pub fn Manager.members(self, placement: Placement) -> List<ProcessId> {
  claim every process: ProcessId {
    result.has(process) == (@due_placement(process) == placement)
  }

  var members = List<ProcessId>()
  for at, rank in reverse Rank.all {
    invariant every process: ProcessId {
      members.has(process) == (@due_placement(process) == placement and @level(process) >= at)
    }

    if rank.placement != placement { continue }
    members.append(@ids_of_rank(rank))
  }

  members
}

// Returns each process whose placement differs from what it was at the last call, apart from those
// that are gone. Call it after a batch of changes, such as a switch between two apps, and a service
// that they share isn't frozen in between.
pub fn Manager.take_changes(edit self) -> List<Change> {
  claim identical(self, Manager { ..old self, schedule: @schedule })
  claim @reports(old self, result)

  // The host then knows where every process belongs.
  claim every process: ProcessId { @reported(process) == @due_placement(process) }

  var taken = List<Change>()
  while @schedule.pop_move() is some((slot, move)) {
    invariant @schedule.matches(@graph) and @reports(old self, taken)
    invariant every other: u32 {
      if @schedule.changes.is_pending(other) {
        @schedule.reported(other) == (old @schedule).reported(other)
      }
    }

    process = @id_at(slot)
    prove @has(process) and @due_placement(process) == move.after
    prove move.before == (old self).reported(process)
    taken.push(Change { process, before: move.before, after: move.after })
    prove taken[taken.size - 1].process == process
  }

  taken
}

// Returns a least important process, or none if there are no processes.
pub fn Manager.next_to_end(self) -> ProcessId? {
  claim if result is some(process) {
    @is_least_important(process) and not @is_helper(process)
  } else {
    every process: ProcessId { not @has(process) }
  }

  process = @id_at(try @schedule.roster.next_to_end())
  proof first_in_roster_may_end(self, process)
  process
}

// Ends the least important processes, one at a time, until the wanted memory is free or all that's
// left outranks `up_to`. Ranks are updated after each, so an app's helpers follow it.
//
// The process that's named as `sparing` is passed over, unless it's gone. So is every process in
// its chain, and the helpers of each app among them. It keeps its rank, and nothing above that is
// ended.
pub fn Manager.reclaim(
  edit self,
  wanted: Size,
  up_to: Rank = :perceptible,
  sparing: ProcessId? = none,
) -> Reclaimed {
  // The spared process is never ended, and keeps its rank.
  claim if sparing is some(spared) { @has(spared) == (old self).has(spared) }
  claim if sparing is some(spared) and @has(spared) { @level(spared) == (old self).level(spared) }

  // Its chain keeps the same processes. None of them is ended, and nor is a helper of an app there.
  claim if sparing is some(spared) {
    every member: ProcessId {
      @is_in_chain(member, spared) == (old self).is_in_chain(member, spared)
    }
  }

  claim before Manager.stop(manager, process) {
    if sparing is some(spared) { not manager.is_kept_with(process, spared) }
  }

  claim result.shortfall == max(wanted - result.ended.sum(each => each.memory), 0)
  claim every each in result.ended { not each.rank.outranks(up_to) }

  // It goes by the sizes that the caller gave.
  claim every each in result.ended {
    (old self).is_named(each.process, each.name) and (old self).memory(each.process) == each.memory
  }

  // The host hears of every hold that's cut short.
  claim every each in result.ended { (old self).has_holds(each.process, each.cut_short) }

  // Nothing is ended once enough is free.
  claim if result.ended.last() is some(last) {
    result.ended.sum(each => each.memory) - last.memory < wanted
  }

  // No process is ended while a less important one remains, or while an app depends on it.
  claim before Manager.stop(manager, process) {
    manager.is_least_important(process)
      and not manager.is_helper(process)
      and manager.level(process) <= Int(up_to)
  }

  // Just those that are reported have gone, along with their bindings.
  claim @lost_only(old self, result.ended)
  claim Manager.stop.calls.size == result.ended.size

  // It only falls short if all that's left is too important, or has to stay with the spared
  // process.
  claim if result.shortfall > 0 {
    every process: ProcessId {
      not @has(process)
        or @level(process) > Int(up_to)
        or (sparing is some(spared) and @stays_with(process, spared))
    }
  }

  var search: Sparing? = none
  if sparing is some(spared) and @has(spared) {
    search = Sparing.start(spared.handle.slot, edit @schedule)
  }

  var ended = List<Ended>(), freed = 0
  while freed < wanted and @next_to_reclaim(edit search) is some(process) {
    invariant @lost_only(old self, ended) and @keeps_holds_of_the_living(old self)
    invariant @keeps_details(old self, but: none) and @revives_nothing(old self)
    invariant every each in ended { (old self).has_holds(each.process, each.cut_short) }
    invariant if search is some(going) {
      sparing == @holder(going.spared)
        and @can_resume(going)
        and @graph.keeps_chain(old @graph, going.spared)
    } else {
      if sparing is some(spared) { (old self).visibility(spared) is none }
    }

    slot = process.handle.slot
    rank = @graph.standing(slot).rank
    if rank.outranks(up_to) { break }

    Process { name, memory, .. } = @processes[slot]
    ended.push(Ended { process, name, rank, memory, cut_short: @holds_of(process) })
    freed += memory
    spec before = self
    @stop(process)
    proof if search is some(going) { stop_leaves_it_sound(before, self, going, slot) }
  }

  Reclaimed { ended, shortfall: max(wanted - freed, 0) }
}

// Returns a chain that justifies a process's rank. If several would, it needn't be the shortest.
pub fn Manager.chain(self, process: ProcessId) -> Chain fails NoSuchProcess {
  claim fails == not @has(process)
  claim if succeeds { @is_real_chain(result, process) }
  claim if succeeds and @earns_alone(process, @level(process)) { result.links.is_empty() }
  claim if succeeds {
    every member: ProcessId {
      @is_in_chain(member, process)
        == (result.source == member or any link in result.links { link.service == member })
    }
  }

  claim terminates

  var slot = @slot_of(process), links = List<Link>()
  while @graph.standing(slot).support is some(support) {
    // Each support leads to a stronger process, so the walk can't go round a cycle.
    decreases weakness(self, @holder(slot))
    invariant @process_slots.is_used(slot)
      and (links.first()?.service else @holder(slot)) == process
    invariant every at, link in links {
      @is_real_link(if at == links.size - 1 { @holder(slot) } else { links[at + 1].service }, link)
    }

    invariant every member: ProcessId {
      @is_in_chain(member, process)
        == (@is_in_chain(member, @holder(slot)) or any link in links { link.service == member })
    }

    invariant links.is_empty() or @graph.standing(process.handle.slot).support is not none

    edge = @graph.bindings.edges[support]
    binding = BindingId { handle: @binding_slots.handle_at(support) }
    links.push(Link { binding, service: @id_at(slot), cap: edge.cap, rank: edge.passed })
    slot = edge.client
  }

  links.reverse()
  visibility = @processes[slot].visibility
  Chain { source: @id_at(slot), visibility, hold: @hold_above(slot, visibility.rank), links }
}

// Returns a process's chain in words, as in "bank (focused) -> sync (capped at background) ->
// disk", or "bank (held for payment until 31000) -> keystore".
pub fn Manager.explain(self, process: ProcessId) -> Text fails NoSuchProcess {
  chain = @chain(process)
  cause: Text = match chain.hold {
    some(hold) => "held for {hold.reason} until {hold.end}"
    none => chain.visibility.name
  }

  var text = "{@name(chain.source)} ({cause})", rank = chain.hold?.rank else chain.visibility.rank
  for link in chain.links {
    text.add(" -> {@name(link.service)}")
    if link.rank != rank { text.add(" (capped at {link.cap.name})") }
    rank = link.rank
  }

  text
}

// Brings the schedule up to date with the graph's latest change, and counts that change's work. A
// call that needs this and leaves it out can't prove Manager's claims.
//
// This and `update_own_rank` take fields because those claims don't hold partway through a call, so
// the Manager itself can't be passed on.
inline fn finish_change(graph: Graph, edit schedule: Schedule, edit recomputed: Int) {
  schedule.follow(graph)
  recomputed += graph.touched.size
}

// Tells the graph what rank a process's visibility and holds now give it, and whether it's in
// grace.
//
// Grace is a special case because the graph can't tell it from any other :background hold, and a
// process whose only hold is grace has a different place in the order of ending. Such a process is
// hidden, so its own rank is :background, and there's no need to search its holds again.
inline fn update_own_rank(edit graph: Graph, slot: u32, details: Process, holds: Holds) {
  if details.grace is some(grace) and holds.is_alone(grace.serial) {
    graph.set_own_rank(slot, :background, is_in_grace: true)
  } else {
    graph.set_own_rank(slot, holds.own_rank(slot, details.visibility.rank), is_in_grace: false)
  }
}

// Returns the end of a hold that's taken now, or none if it wouldn't last at all.
fn end_after(now: Int, duration: Int) -> Int? {
  lasts = min(duration, last_time - now)
  if lasts > 0 { now + lasts } else { none }
}

fn Manager.next_to_reclaim(edit self, edit search: Sparing?) -> ProcessId? {
  proved require if search is some(sparing) { @can_resume(sparing) }

  claim search?.spared == (old search)?.spared
  claim identical(self, Manager { ..old self, schedule: @schedule })
    and @schedule.keeps_places(old @schedule)
  claim if search is some(sparing) { @can_resume(sparing) }

  claim if result is some(process) {
    @is_least_important(process)
      and not @is_helper(process)
      and if search is some(sparing) {
        not sparing.is_protected(process.handle.slot)
          and not @is_kept_with(process, @holder(sparing.spared))
      }
  } else {
    every process: ProcessId {
      not @has(process)
        or (search is some(sparing) and @stays_with(process, @holder(sparing.spared)))
    }
  }

  edit sparing = search else return @next_to_end()
  slot = sparing.next_to_end(@graph, edit @schedule) else {
    proof all_that_is_protected_stays(self, sparing)
    return none
  }

  proof first_unprotected_may_end(self, sparing, slot)
  @id_at(slot)
}

// Returns a process's strongest hold, if that outranks what its visibility earns.
fn Manager.hold_above(self, slot: u32, earned: Rank) -> Hold? {
  hold = @hold_at(try @holds.strongest_of(slot))
  if hold.rank.outranks(earned) { hold } else { none }
}

fn Manager.holds_of(self, process: ProcessId) -> List<Hold> {
  claim if @has(process) { @has_holds(process, result) }

  @holds.all_of(process.handle.slot).map(serial => @hold_at(serial))
}

fn Manager.hold_at(self, serial: Int) -> Hold {
  @hold(HoldId { serial }) else panic("an index lists only the holds that are in force")
}

fn Manager.ids_of_rank(self, rank: Rank) -> List<ProcessId> {
  claim every process: ProcessId {
    result.has(process) == (@has(process) and @level(process) == Int(rank))
  }

  @schedule.roster.members(rank).map(slot => @id_at(slot))
}

fn Manager.id_at(self, slot: u32) -> ProcessId {
  ProcessId { handle: @process_slots.handle_at(slot) }
}

fn Manager.slot_of(self, process: ProcessId) -> u32 fails NoSuchProcess {
  if not @has(process) { fail NoSuchProcess { process } }
  process.handle.slot
}
