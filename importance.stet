// A process manager that passes importance from visible apps to the services that they use, and
// decides who runs, who is frozen and who is ended.

pub module

import ./core/ranking { Graph }
import ./core/ranks
import ./core/slots { Handle, Slots, put }

// From least to most important: :unneeded, :background, :perceptible, :visible and :focused.
pub type Rank = ranks.Rank

// :hidden, :working, :perceptible, :visible or :focused, which earn the five ranks in order.
pub type Visibility = ranks.Visibility

// :frozen, :low_queue, :normal_queue or :top_queue. A rank's is `rank.placement`.
pub type Placement = ranks.Placement

// An id is never reused. Nothing ties it to its Manager, so don't give it to another one.
pub type ProcessId { handle: Handle }
pub type BindingId { handle: Handle }

// Older ids come first.
ProcessId is Ordered
BindingId is Ordered

pub ProcessId is Shown {
  fn text(self) -> Text { "process {@handle.serial}" }
}

// The process has been stopped or ended. A call that fails with this changes nothing.
pub data NoSuchProcess { process: ProcessId }

pub NoSuchProcess is Shown {
  fn text(self) -> Text { "{@process} no longer exists" }
}

// The processes of one device, and the bindings between them. Every call leaves all the ranks up to
// date.
pub type Manager {
  process_slots: Slots = Slots(),
  binding_slots: Slots = Slots(),
  names: List<Text> = [],
  graph: Graph = Graph(),
}

pub fn Manager.new() -> Manager { Manager {} }

// Adds a process. Its name is only a label, and needn't be unique.
pub fn Manager.start(edit self, take name: Text, visibility: Visibility = :hidden) -> ProcessId {
  handle = @process_slots.acquire()
  put(edit @names, handle.slot, name)
  @graph.add_process(handle.slot, visibility.rank)
  ProcessId { handle }
}

// Removes a process that has exited, and its bindings in both directions. Returns false if it was
// already gone.
pub fn Manager.stop(edit self, process: ProcessId) -> ignorable Bool {
  if not @has(process) { return false }
  slot = process.handle.slot
  @graph.remove_process(slot, binding => @binding_slots.release(binding))
  @process_slots.release(slot)
  true
}

pub fn Manager.set_visibility(edit self, process: ProcessId, visibility: Visibility)
    fails NoSuchProcess {
  @graph.set_own_rank(@slot_of(process), visibility.rank)
}

// Declares that a client uses a service, which then ranks at least as high as the client, or as the
// cap if that's lower.
pub fn Manager.bind(
  edit self,
  client: ProcessId,
  service: ProcessId,
  cap: Rank = :focused,
) -> ignorable BindingId fails NoSuchProcess {
  client_slot = @slot_of(client)
  service_slot = @slot_of(service)
  handle = @binding_slots.acquire()
  @graph.add_binding(handle.slot, client_slot, service_slot, cap)
  BindingId { handle }
}

// Removes a binding. Returns false if it was already gone, as it is once either of its processes
// is.
pub fn Manager.unbind(edit self, binding: BindingId) -> ignorable Bool {
  if not @is_bound(binding) { return false }
  @graph.remove_binding(binding.handle.slot)
  @binding_slots.release(binding.handle.slot)
  true
}

pub fn Manager.is_bound(self, binding: BindingId) -> Bool { @binding_slots.has(binding.handle) }

pub fn Manager.has(self, process: ProcessId) -> Bool { @process_slots.has(process.handle) }

pub fn Manager.name(self, process: ProcessId) -> Str fails NoSuchProcess {
  @names[@slot_of(process)]
}

pub fn Manager.rank(self, process: ProcessId) -> Rank fails NoSuchProcess {
  @graph.standing(@slot_of(process)).rank
}

fn Manager.slot_of(self, process: ProcessId) -> u32 fails NoSuchProcess {
  if not @has(process) { fail NoSuchProcess { process } }
  process.handle.slot
}
