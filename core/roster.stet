// Keeps the processes in the order that they would be ended: by rank, then by turn, and then by how
// long they've had both.

import ./lists { Lists }
import ./ranking { Turn }
import ./ranks { Rank, rank_count }
import ./slots { put }

const turn_count = Turn.all.size
const list_count = rank_count * turn_count

pub type Roster { lists: Lists, list_of: List<u8> = [] }

pub fn Roster.new() -> Roster {
  var lists = Lists()
  lists.grow_lists(list_count)
  Roster { lists }
}

fn list_for(rank: Rank, turn: Turn) -> u8 { u8(Int(rank) * turn_count + Int(turn)) }

pub fn Roster.add(edit self, process: u32, rank: Rank, turn: Turn) {
  list = list_for(rank, turn)
  put(edit @list_of, process, list)
  @lists.grow_items(@list_of.size)
  @lists.push(list, process)
}

// A process that stays in the same list keeps its place.
pub fn Roster.update(edit self, process: u32, rank: Rank, turn: Turn) {
  list = list_for(rank, turn)
  @lists.move(process, @list_of[process], list)
  @list_of[process] = list
}

pub fn Roster.remove(edit self, process: u32) { @lists.remove(@list_of[process], process) }

pub fn Roster.members(self, rank: Rank) -> List<u32> {
  Turn.all.flat_map(turn => @lists.items(list_for(rank, turn)))
}

pub fn Roster.next_to_end(self) -> u32? {
  for list in 0..list_count {
    if @lists.first(list) is some(process) { return process }
  }

  none
}
