// Remembers which processes have a different placement from the one that was last reported. A move
// that's undone before it's reported is forgotten.

import ./lists { Lists }
import ./ranks { Placement }
import ./slots { put }

// `before` is none for a process that has never been reported.
pub data Move { before: Placement?, after: Placement }

fn Move.is_pending(self) -> Bool { @before != @after }

// `pending` has just this one list.
const only_list = 0

pub type Changes { moves: List<Move> = [], pending: Lists }

pub fn Changes.new() -> Changes {
  var pending = Lists()
  pending.grow_lists(1)
  Changes { pending }
}

pub fn Changes.add(edit self, process: u32, placement: Placement) {
  put(edit @moves, process, Move { before: none, after: placement })
  @pending.grow_items(@moves.size)
  @pending.push(only_list, process)
}

pub fn Changes.update(edit self, process: u32, placement: Placement) {
  edit move = @moves[process]
  if move.after == placement { return }
  if move.is_pending() { @pending.remove(only_list, process) }
  move.after = placement
  if move.is_pending() { @pending.push(only_list, process) }
}

pub fn Changes.remove(edit self, process: u32) {
  if @moves[process].is_pending() { @pending.remove(only_list, process) }
}

// Returns the oldest move that hasn't been reported, with its process.
pub fn Changes.pop(edit self) -> (u32, Move)? {
  process = try @pending.first(only_list)
  @pending.remove(only_list, process)
  move = @moves[process]
  @moves[process].before = move.after
  (process, move)
}
