// The terms that the claims in importance.stet use. None of this is compiled.
part of importance

// ## What the caller has reported

pub spec data Binding { client: ProcessId, service: ProcessId, cap: Rank }

// This is none if there's no such process.
pub spec fn Manager.visibility(self, process: ProcessId) -> Visibility? {
  if @process_slots.has(process.handle) { @graph.visibility(process.handle.slot) } else { none }
}

// This is none if there's no such binding.
pub spec fn Manager.binding(self, binding: BindingId) -> Binding? {
  if not @binding_slots.has(binding.handle) { return none }
  use = @graph.use(binding.handle.slot) else return none
  Binding { client: @holder(use.client), service: @holder(use.service), cap: use.cap }
}

spec fn Manager.holder(self, slot: u32) -> ProcessId {
  ProcessId { handle: @process_slots.holder(slot) }
}

pub spec fn Manager.keeps_processes(self, before: Manager, but: ProcessId?) -> Bool {
  every process: ProcessId {
    but == process or @visibility(process) == before.visibility(process)
  }
}

pub spec fn Manager.keeps_bindings(self, before: Manager, but: BindingId?) -> Bool {
  every binding: BindingId {
    but == binding or @binding(binding) == before.binding(binding)
  }
}
