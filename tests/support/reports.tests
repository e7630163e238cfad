// Short ways to say what a call reported.
import importance { Hold, Manager, ProcessId, Reclaimed }

// These two give the processes that were ended, in order.
pub fn names(reclaimed: Reclaimed) -> List<Text> { reclaimed.ended.map(ended => ended.name) }

pub fn ids(reclaimed: Reclaimed) -> List<ProcessId> { reclaimed.ended.map(ended => ended.process) }

// Ends every process, and returns their names in order.
pub fn ending_order(edit phone: Manager) -> List<Text> {
  names(phone.reclaim(1 << 56, up_to: :focused))
}

pub fn reasons(holds: [Hold]) -> List<Text> { holds.map(hold => hold.reason) }
