// The policy: which ranks there are, where they come from, and what each one earns a process.

// A run queue, or the freezer.
pub type Placement = frozen | low_queue | normal_queue | top_queue

// How important a process is, from least to most.
pub table Rank | placement: Placement {
  unneeded     | :frozen
  background   | :low_queue
  perceptible  | :normal_queue
  visible      | :normal_queue
  focused      | :top_queue
}

pub const rank_count = Rank.all.size

pub fn Rank.outranks(self, other: Rank) -> Bool { Int(self) > Int(other) }

// What the user can tell of a process, and the rank that this earns it with no client's help.
pub table Visibility | rank: Rank {
  hidden             | :unneeded
  working            | :background   // Unseen, but running a job that the system asked for.
  perceptible        | :perceptible  // Off screen, but noticed, as music is.
  visible            | :visible
  focused            | :focused
}

// The rank that a binding passes to its service. A cap of :focused holds nothing back.
pub fn passed_rank(client: Rank, cap: Rank) -> Rank {
  claim result == client or result == cap

  // A binding never creates importance, and never exceeds its cap.
  claim not result.outranks(client) and not result.outranks(cap)

  // A running client never waits on a frozen service, unless it chose to pass nothing.
  claim if client.placement != :frozen and cap != :unneeded { result.placement != :frozen }

  if client.outranks(cap) { cap } else { client }
}

// The rank of a hold, given the one that was asked for and what its process's visibility earns.
pub fn held_rank(asked: Rank, earned: Rank) -> Rank {
  claim result == asked or result == earned or result == :visible
  claim not (result.outranks(asked) or result.outranks(earned) or result.outranks(:visible))

  Rank.all[min(min(Int(asked), Int(earned)), Int(Rank.visible))]
}

// Only what nobody needs is frozen.
claim every rank: Rank { (rank.placement == :frozen) == (rank == :unneeded) }
claim every visibility: Visibility { (visibility.rank == :unneeded) == (visibility == :hidden) }

// A more important process never gets a worse run queue.
claim every low: Rank {
  every high: Rank {
    if high.outranks(low) { Int(low.placement) <= Int(high.placement) }
  }
}
