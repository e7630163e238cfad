// Keeps the processes of each rank in the order that they would be ended.
//
// A rank has two lists. A dependent has its rank from a client of that same rank, and is never
// ended, since the client can go first. So a rank that has any processes has an independent one.

import ./lists { Lists }
import ./ranking { Standing }
import ./ranks { Rank, rank_count }
import ./slots { put }

pub type Roster { lists: Lists, list_of: List<u8> = [] }

pub fn Roster.new() -> Roster {
  var lists = Lists()
  lists.grow_lists(2 * rank_count)
  Roster { lists }
}

fn independents(rank: Rank) -> u8 { u8(Int(rank)) }

fn dependents(rank: Rank) -> u8 { u8(rank_count + Int(rank)) }

fn list_for(standing: Standing) -> u8 {
  if standing.depth == 0 { independents(standing.rank) } else { dependents(standing.rank) }
}

pub fn Roster.add(edit self, process: u32, standing: Standing) {
  list = list_for(standing)
  put(edit @list_of, process, list)
  @lists.grow_items(@list_of.size)
  @lists.push(list, process)
}

// A process that stays in the same list keeps its place.
pub fn Roster.update(edit self, process: u32, standing: Standing) {
  list = list_for(standing)
  @lists.move(process, @list_of[process], list)
  @list_of[process] = list
}

pub fn Roster.remove(edit self, process: u32) { @lists.remove(@list_of[process], process) }

pub fn Roster.members(self, rank: Rank) -> List<u32> {
  @lists.items(independents(rank)) + @lists.items(dependents(rank))
}

// Returns the process that has been independent at the lowest rank for longest.
pub fn Roster.next_to_end(self) -> u32? {
  for rank in Rank.all {
    if @lists.first(independents(rank)) is some(process) { return process }
  }

  none
}
