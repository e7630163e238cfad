// Keeps the processes in one list for each rank, in the order that they arrived there.

import ./lists { Lists }
import ./ranks { Rank, rank_count }
import ./slots { put }

pub type Roster { lists: Lists, list_of: List<u8> = [] }

pub fn Roster.new() -> Roster {
  var lists = Lists()
  lists.grow_lists(rank_count)
  Roster { lists }
}

fn list_for(rank: Rank) -> u8 { u8(Int(rank)) }

pub fn Roster.add(edit self, process: u32, rank: Rank) {
  list = list_for(rank)
  put(edit @list_of, process, list)
  @lists.grow_items(@list_of.size)
  @lists.push(list, process)
}

// A process that stays in the same list keeps its place.
pub fn Roster.update(edit self, process: u32, rank: Rank) {
  list = list_for(rank)
  @lists.move(process, @list_of[process], list)
  @list_of[process] = list
}

pub fn Roster.remove(edit self, process: u32) { @lists.remove(@list_of[process], process) }

pub fn Roster.members(self, rank: Rank) -> List<u32> { @lists.items(list_for(rank)) }
