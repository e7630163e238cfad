// A plain version of the order of ending among equals, as NOTES.md gives it.
import importance { Chain, Manager, ProcessId }
import ./model { Model, level }

// In the order that they go. A process that waits only goes if no other may.
type Wait =
  | in_grace
  | not_waiting
  | waiting_app
  | waiting_in_grace
  | waiting_at_cap
  | waiting_helper

data State { level: Int, wait: Wait }
data Spell { state: State, since: Int }

// Each process's state, and the change that put it there.
pub type Order { spells: Map<ProcessId, Spell> = Map(), changes: Int = 0 }

pub fn Order.new() -> Order { Order {} }

// Call this after each change. A process may have any of several chains, so they're the manager's.
pub fn Order.observe(edit self, phone: Manager, model: Model) {
  levels = model.levels()
  @changes += 1
  @spells.retain((process, _) => levels.has(process))
  for process, rank_level in levels {
    state = State { level: rank_level, wait: wait_of(process, phone.chain(process), model, levels) }
    if @spells.get(process)?.state != state { @spells[process] = Spell { state, since: @changes } }
  }

  // The processes that one change put in the same state may go in any order.
  expect phone.next_to_end().map(process => place(@spells[process]))
    == @spells.map((_, spell) => place(spell)).min()
}

// Whether a process is one of these, and none of the others is due before it.
pub fn Order.is_first(self, process: ProcessId, among: [ProcessId]) -> Bool {
  among.has(process) and among.all(other => place(@spells[process]) <= place(@spells[other]))
}

fn place(spell: Spell) -> (Int, Int, Int) {
  (spell.state.level, Int(spell.state.wait), spell.since)
}

fn wait_of(process: ProcessId, chain: Chain, model: Model, levels: Map<ProcessId, Int>) -> Wait {
  along = [levels[chain.source]] + chain.links.map(link => level(link.rank))
  follows_an_equal = along.size > 1 and along[along.size - 2] == levels[process]
  is_in_use = model.bindings.any((_, binding) => {
    binding.service == process
      and binding.client != process
      and binding.cap == :focused
      and levels[binding.client] > 0
  })

  if model.is_in_grace(process) {
    if follows_an_equal or is_in_use { return :waiting_in_grace }
    return if levels[process] == level(:background) { :in_grace } else { :not_waiting }
  }

  if model.is_app(process) {
    return if follows_an_equal { :waiting_app } else { :not_waiting }
  }

  if follows_an_equal { return :waiting_helper }
  if is_in_use { :waiting_at_cap } else { :not_waiting }
}
