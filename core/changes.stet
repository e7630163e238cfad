// Remembers which processes have a different placement from the one that was last reported. A move
// that's undone before it's reported is forgotten.

import ./lists { Lists, nowhere }
import ./ranks { Placement }
import ./slots { put }

// `before` is none for a process that has never been reported.
pub data Move { before: Placement?, after: Placement }

pub fn Move.is_pending(self) -> Bool { @before != @after }

// `pending` has just this one list.
const only_list = 0

pub type Changes { pub readonly moves: List<Move> = [], pending: Lists }
  claim @pending.list_count() == 1 and @pending.item_count() == @moves.size
  claim every process, move in @moves {
    @pending.home(process) == if move.is_pending() { only_list } else { nowhere }
  }

pub fn Changes.new() -> Changes {
  claim result.moves.is_empty()

  var pending = Lists()
  pending.grow_lists(1)
  Changes { pending }
}

pub fn Changes.add(edit self, process: u32, placement: Placement) {
  proved require not @is_pending(process)

  claim @sets(old self, process, Move { before: none, after: placement })

  put(edit @moves, process, Move { before: none, after: placement })
  @pending.grow_items(@moves.size)
  @pending.push(only_list, process)
}

pub fn Changes.update(edit self, process: u32, placement: Placement) {
  claim process < old @moves.size
  claim @sets(old self, process, Move { before: (old @moves)[process].before, after: placement })

  edit move = @moves[process]
  if move.after == placement { return }
  if move.is_pending() { @pending.remove(only_list, process) }
  move.after = placement
  if move.is_pending() { @pending.push(only_list, process) }
}

// Forgets a process's move, if it has one.
pub fn Changes.remove(edit self, process: u32) {
  claim process < old @moves.size and @settles(old self, process)

  edit move = @moves[process]
  if move.is_pending() { @pending.remove(only_list, process) }
  move.before = move.after
}

// Returns the oldest move that hasn't been reported, with its process.
pub fn Changes.pop(edit self) -> (u32, Move)? {
  claim if result is some((process, move)) {
    (old @moves).get(process) == move and move.is_pending() and @settles(old self, process)
  } else {
    @moves == old @moves and every process: u32 { not @is_pending(process) }
  }

  process = try @pending.first(only_list)
  move = @moves[process]
  @remove(process)
  (process, move)
}

pub spec fn Changes.is_pending(self, process: Int) -> Bool {
  @moves.get(process) is some(move) and move.is_pending()
}

spec fn Changes.sets(self, before: Changes, process: u32, move: Move) -> Bool {
  @moves.get(process) == move and every other: u32 {
    other == process or @moves.get(other) == before.moves.get(other)
  }
}

spec fn Changes.settles(self, before: Changes, process: u32) -> Bool {
  before.moves.get(process) is some(move)
    and @sets(before, process, Move { before: move.after, after: move.after })
}
