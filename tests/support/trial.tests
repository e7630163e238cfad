// Takes the same steps in the manager and in the plain model, and compares them after each.
import importance {
  BindingId, Change, EarlierTime, Hold, HoldId, HoldRefused, Manager, NoSuchProcess, Placement,
  ProcessId, Rank, Visibility,
}
import ./model { Binding, Model, Process, level, own_level, placement_at }
import ./order { Order }

// A u8 picks one of the processes, bindings or holds that exist.
pub type Step =
  | start(Visibility)
  | stop(u8)
  | show(u8, Visibility)
  | bind(u8, u8, Rank)
  | unbind(u8)
  | take_changes
  | resize(u8, u8)
  | reclaim(u8, Rank)
  // The last u8 picks the process to spare from all that were ever started.
  | reclaim_sparing(u8, Rank, u8)
  | hold(u8, Int, Rank)
  | release(u8)
  | advance_by(Int)
  | set_grace_period(Size)

pub data Trial {
  phone: Manager = Manager(),
  model: Model = Model {},
  order: Order = Order(),

  // Every id that has been issued, including those that are gone.
  process_ids: List<ProcessId> = [],
  binding_ids: List<BindingId> = [],
  hold_ids: List<HoldId> = [],
}

fn picked<T: Copy>(choices: [T], pick: u8) -> T? {
  if choices.is_empty() { none } else { choices[Int(pick) % choices.size] }
}

fn Trial.process(self, pick: u8) -> ProcessId? { picked(@model.processes.keys(), pick) }

pub fn Trial.apply(edit self, step: Step) {
  before = copy self
  @change_both(step)
  @order.observe(@phone, @model)

  // A reclaim is many changes, as is a move that ends several holds, and a process's chain may move
  // between them.
  ends_several = step is :advance_by(_) and before.model.holds.size - @model.holds.size > 1
  reclaims = step is :reclaim(_, _) | :reclaim_sparing(_, _, _)
  if not reclaims and not ends_several { @check_work(step, before) }
}

// The work that the manager reports covers each rank that moved, and at most six recomputations of
// each process that was affected. core/ranking.tests checks just which ones those were.
fn Trial.check_work(self, step: Step, before: Trial) {
  (was, now) = (before.model.levels(), @model.levels())
  shown = if step is :show(pick, _) { @process(pick) } else { none }
  changed = was.keys().filter(id => {
    shown == id
      or not now.has(id)
      or now[id] > was[id]
      or @model.holds_of(id) != before.model.holds_of(id)
  })

  affected = was.count((id, _) => {
    chain = before.phone.chain(id)
    changed.has(chain.source)
      or chain.links.any(link => changed.has(link.service) or not @model.bindings.has(link.binding))
  })

  moved = was.count((id, rank_level) => now.has(id) and now[id] != rank_level)
  expect moved <= @phone.recomputed - before.phone.recomputed <= 6 * affected
}

fn Trial.change_both(edit self, step: Step) {
  match step {
    :start(visibility) => {
      process = @phone.start("app", visibility, memory: 100)
      expect not @process_ids.has(process)
      @process_ids.push(process)
      @model.processes[process] = Process { visibility, memory: 100 }
    }
    :stop(pick) => {
      process = @process(pick) else return
      expect @phone.stop(process)
      @model.remove(process)
    }
    :show(pick, visibility) => @show(@process(pick) else return, visibility)
    :bind(from, to, cap) => {
      client = @process(from) else return
      service = @process(to) else return
      binding = @phone.bind(client, service, cap)
      expect not @binding_ids.has(binding)
      @binding_ids.push(binding)
      @model.bindings[binding] = Binding { client, service, cap }
    }
    :unbind(pick) => {
      binding = picked(@model.bindings.keys(), pick) else return
      expect @phone.unbind(binding)
      _ = @model.bindings.swap_remove(binding)
    }
    :take_changes => @take_changes()
    :resize(pick, memory) => {
      process = @process(pick) else return
      @phone.set_memory(process, memory)
      @model.processes[process].memory = memory
    }
    :reclaim(wanted, up_to) => @reclaim(wanted, up_to, none)
    :reclaim_sparing(wanted, up_to, pick) => @reclaim(wanted, up_to, picked(@process_ids, pick))
    :hold(pick, duration, asked) => @take_hold(@process(pick) else return, duration, asked)
    :release(pick) => {
      hold = picked(@model.holds, pick) else return
      expect @phone.release(hold.id)
      @model.holds.retain(other => other.id != hold.id)
    }
    :advance_by(duration) => @advance_to(@model.end_after(duration))
    :set_grace_period(period) => {
      @phone.set_grace_period(period)
      @model.grace_period = period
    }
  }
}

fn Trial.show(edit self, process: ProcessId, visibility: Visibility) {
  was = replace(edit @model.processes[process].visibility, visibility)
  @phone.set_visibility(process, visibility)
  end = @model.end_after(@model.grace_period)
  if visibility != :hidden {
    graces = @model.graces
    @model.holds.retain(hold => hold.process != process or not graces.has(hold.id))
  } else if was != :hidden and end > @model.now {
    // The host learns a grace hold's id from a report, so a copy of the manager runs it out.
    var later = copy @phone
    fresh = later.advance_to(end).map(hold => hold.id).filter(id => not @hold_ids.has(id))
    expect fresh.size == 1
    @hold_ids.push(fresh[0])
    @model.graces.push(fresh[0])
    @model.holds.push(Hold { id: fresh[0], process, reason: "grace", rank: :background, end })
  }
}

// A copy of the manager releases the holds one at a time, to show what the order was in between.
fn Trial.advance_to(edit self, time: Int) {
  if time < @model.now {
    expect @phone.advance_to(time) fails EarlierTime { .. }
    return
  }

  var replay = copy @phone
  due = @model.holds.filter(hold => hold.end <= time).sorted_by(hold => hold.end)
  expect @phone.advance_to(time) == due
  for hold in due {
    replay.release(hold.id)
    @model.holds.retain(other => other.id != hold.id)
    @order.observe(replay, @model)
  }

  expect @phone.recomputed == replay.recomputed
  @model.now = time
}

// The host's holds have the same reason as grace, which mustn't make them count as it.
fn Trial.take_hold(edit self, process: ProcessId, duration: Int, asked: Rank) {
  earned = own_level(@model.processes[process].visibility)
  rank = Rank.all[min(min(level(asked), level(:visible)), earned)]
  if rank == :unneeded {
    expect @phone.take_hold(process, "grace", duration, asked) fails HoldRefused.unneeded
  } else if duration <= 0 {
    expect @phone.take_hold(
      process,
      "grace",
      duration,
      asked,
    ) fails HoldRefused.duration_not_positive
  } else if @model.now == Int.max_value() {
    expect @phone.take_hold(process, "grace", duration, asked) fails HoldRefused.no_time_left
  } else {
    id = @phone.take_hold(process, "grace", duration, asked)
    expect not @hold_ids.has(id)
    @hold_ids.push(id)
    @model.holds.push(Hold { id, process, reason: "grace", rank, end: @model.end_after(duration) })
  }
}

// Replays the endings in the model, with a full recalculation before each. A copy of the manager
// takes them one at a time, to show what the order was in between.
pub fn Trial.reclaim(edit self, wanted: Size, up_to: Rank, spared: ProcessId?) {
  var replay = copy @phone
  chain = @chain_of(spared)
  reclaimed = @phone.reclaim(wanted, up_to, sparing: spared)

  // The spared process loses nothing by the call.
  if spared is some(process) and replay.has(process) {
    expect @phone.rank(process) == replay.rank(process)
    expect @phone.chain(process) == replay.chain(process)
  }

  var freed = 0
  for ended in reclaimed.ended {
    levels = @model.levels()
    process = @model.processes[ended.process]
    expect levels[ended.process] == levels.values().min()
    expect levels[ended.process] == level(ended.rank) and ended.memory == process.memory
    expect ended.cut_short == @model.holds_of(ended.process)
    expect freed < wanted and level(ended.rank) <= level(up_to)

    // A focused app's helper is never the one to go, and nor is any that a living app depends on.
    // If the focused app is passed over, a service that's an app itself may go in its place.
    expect ended.rank != :focused
      or process.visibility == :focused
      or (@model.is_app(ended.process) and chain.has(replay.chain(ended.process).source))
    expect not @model.helpers().has(ended.process)
    @check_that_no_work_is_lost_to_grace(ended.process, chain)
    freed += process.memory
    expect @order.is_first(ended.process, among: @model.endable(@model.kept_with(chain)))
    if not @model.processes.any((id, _) => spared == id) {
      expect replay.next_to_end() == ended.process
    }

    replay.stop(ended.process)
    @model.remove(ended.process)
    @order.observe(replay, @model)
  }

  expect reclaimed.shortfall == max(wanted - freed, 0)
  left = @model.levels()
  expect freed >= wanted
    or @model.endable(@model.kept_with(chain)).all(id => left[id] > level(up_to))

  // Whatever was passed over has kept its place.
  expect @phone.next_to_end() == replay.next_to_end()
  expect Placement.all.all(placement => @phone.members(placement) == replay.members(placement))
}

// The processes in a chain, which is empty if there's no such process.
fn Trial.chain_of(self, process: ProcessId?) -> List<ProcessId> {
  id = process else return []
  if not @phone.has(id) { return [] }
  chain = @phone.chain(id)
  [chain.source] + chain.links.map(link => link.service)
}

// Nothing else that runs is ended while a process that nobody binds has only grace to keep it.
fn Trial.check_that_no_work_is_lost_to_grace(self, ended: ProcessId, passed_over: [ProcessId]) {
  if @model.is_in_grace(ended) or @model.levels()[ended] == 0 { return }
  for id, _ in @model.processes {
    is_bound = @model.bindings.any((_, binding) => binding.service == id)
    expect is_bound or passed_over.has(id) or not @model.is_in_grace(id)
  }
}

fn Trial.take_changes(edit self) {
  var expected = List<Change>()
  for process, rank_level in @model.levels() {
    before = @model.processes[process].reported
    after = placement_at(rank_level)
    if before != after { expected.push(Change { process, before, after }) }
    @model.processes[process].reported = after
  }

  taken = @phone.take_changes()
  expect taken.sorted_by(change => change.process) == expected.sorted_by(change => change.process)
}

pub fn Trial.compare(self) {
  levels = @model.levels()
  for process in @process_ids {
    if levels.get(process) is some(expected) {
      expect level(@phone.rank(process)) == expected
      expect @phone.placement(process) == placement_at(expected)
      @check_chain(process, levels)
    } else {
      expect @phone.rank(process) fails NoSuchProcess { .. }
    }
  }

  helpers = @model.helpers()
  expect helpers.all(helper => @phone.placement(helper) != :frozen)
  expect not helpers.any(helper => @phone.next_to_end() == helper)
  expect @binding_ids.all(binding => @phone.is_bound(binding) == @model.bindings.has(binding))
  expect @hold_ids.filter_map(id => @phone.hold(id)) == @model.holds
  expect @phone.now == @model.now
  expect @phone.next_hold_end() == @model.holds.map(hold => hold.end).min()
  for placement in Placement.all {
    members = @phone.members(placement)
    expect members.sorted()
      == levels.keys().filter(id => placement_at(levels[id]) == placement).sorted()
    expect members.map(id => -levels[id]).is_sorted()
  }
}

// Follows a process's chain through the model's bindings.
fn Trial.check_chain(self, process: ProcessId, levels: Map<ProcessId, Int>) {
  chain = @phone.chain(process)
  expect chain.visibility == @model.processes[chain.source].visibility
  expect chain.hold == @model.explaining_hold(chain.source, levels[chain.source])

  // A process is its own source whenever it can be.
  is_enough = own_level(@model.processes[process].visibility) == levels[process]
    or @model.explaining_hold(process, levels[process]) is not none
  expect chain.links.is_empty() == is_enough

  var client = chain.source
  var carried = if chain.hold is some(hold) {
    level(hold.rank)
  } else {
    own_level(chain.visibility)
  }

  expect carried == levels[client]
  for link in chain.links {
    expect @model.bindings[link.binding] == Binding { client, service: link.service, cap: link.cap }
    carried = min(carried, level(link.cap))
    expect level(link.rank) == carried and levels[link.service] == carried
    client = link.service
  }

  expect client == process
}

pub fn Trial.run(edit self, steps: [Step]) {
  for step in steps {
    @apply(step)
    @compare()
  }
}
