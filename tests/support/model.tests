// A plain version of the manager, written from the spec. It shares no code with the real one, and
// recalculates everything each time. Its ranks are the numbers 0 to 4.
import importance { BindingId, Hold, HoldId, Placement, ProcessId, Rank, Visibility }

pub data Process { visibility: Visibility, memory: Int, reported: Placement? = none }
pub data Binding { client: ProcessId, service: ProcessId, cap: Rank }

pub data Model {
  processes: Map<ProcessId, Process> = Map(),
  bindings: Map<BindingId, Binding> = Map(),

  // These are in the order taken.
  holds: List<Hold> = [],
  now: Int = 0,
  grace_period: Int = 0,

  // Every hold that was given as grace.
  graces: List<HoldId> = [],
}

pub table level(rank: Rank) -> Int {
  :unneeded    => 0
  :background  => 1
  :perceptible => 2
  :visible     => 3
  :focused     => 4
}

pub table own_level(visibility: Visibility) -> Int {
  :hidden      => 0
  :working     => 1
  :perceptible => 2
  :visible     => 3
  :focused     => 4
}

pub table placement_at(rank_level: Int) -> Placement {
  0    => :frozen
  1    => :low_queue
  4    => :top_queue
  else => :normal_queue
}

// The full recalculation: start from the visibilities and holds alone, and pass ranks along until
// nothing changes.
pub fn Model.levels(self) -> Map<ProcessId, Int> {
  var levels = Map.of_pairs(@processes.map((id, process) => (id, own_level(process.visibility))))
  for hold in @holds {
    levels[hold.process] = max(levels[hold.process], level(hold.rank))
  }

  loop {
    var changed = false
    for _, binding in @bindings {
      passed = min(levels[binding.client], level(binding.cap))
      if passed > levels[binding.service] {
        levels[binding.service] = passed
        changed = true
      }
    }

    if not changed { return levels }
  }
}

pub fn Model.holds_of(self, process: ProcessId) -> List<Hold> {
  @holds.filter(hold => hold.process == process)
}

// The end of a hold that's taken now.
pub fn Model.end_after(self, duration: Int) -> Int {
  @now.checked_add(duration) else Int.max_value()
}

pub fn Model.is_app(self, process: ProcessId) -> Bool {
  @processes[process].visibility != :hidden or not @holds_of(process).is_empty()
}

// It's hidden, and grace is its only hold.
pub fn Model.is_in_grace(self, process: ProcessId) -> Bool {
  @processes[process].visibility == :hidden
    and @holds_of(process) is [hold]
    and @graces.has(hold.id)
}

// The hold that explains a process's rank, if its visibility isn't enough for that and one is.
pub fn Model.explaining_hold(self, process: ProcessId, rank_level: Int) -> Hold? {
  if own_level(@processes[process].visibility) >= rank_level { return none }
  enough = @holds_of(process).filter(hold => level(hold.rank) >= rank_level)
  enough.first_where(hold => enough.all(other => other.end <= hold.end))
}

// The hidden processes with no hold but grace that an app reaches through bindings with no cap.
pub fn Model.helpers_of(self, app: ProcessId) -> List<ProcessId> {
  var reached: List<ProcessId> = [app], done = 0
  while done < reached.size {
    for _, binding in @bindings {
      if binding.client == reached[done] and binding.cap == :focused {
        reached.push_unique(binding.service)
      }
    }

    done += 1
  }

  reached[1..].filter(id => not @is_app(id) or @is_in_grace(id))
}

// The helpers that have to outlast some app. One in grace needn't outlast another in grace.
pub fn Model.helpers(self) -> List<ProcessId> {
  @processes.keys().filter(id => @is_app(id)).flat_map(app => {
    @helpers_of(app).filter(helper => not (@is_in_grace(app) and @is_in_grace(helper)))
  })
}

// The processes that a call passes over, given those in the chain of the one that it spares.
pub fn Model.kept_with(self, chain: [ProcessId]) -> List<ProcessId> {
  chain + chain.filter(id => @is_app(id)).flat_map(app => @helpers_of(app))
}

// The processes that a call for memory may end next, whatever its limit: any that isn't kept, so
// long as none that's less important remains (rule 3) and no app depends on it (rule 4).
pub fn Model.endable(self, kept: [ProcessId]) -> List<ProcessId> {
  (levels, helpers) = (@levels(), @helpers())
  levels.keys().filter(id => {
    not kept.has(id) and levels.all((_, other) => other >= levels[id]) and not helpers.has(id)
  })
}

pub fn Model.remove(edit self, process: ProcessId) -> ignorable Bool {
  @bindings.retain((_, binding) => binding.client != process and binding.service != process)
  @holds.retain(hold => hold.process != process)
  @processes.swap_remove(process) is not none
}
