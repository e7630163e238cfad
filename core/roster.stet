// Keeps the processes in the order that they would be ended: by rank, then by turn, and then by how
// long they've had both.

import ./lists { Lists, nowhere }
import ./ranking { Turn }
import ./ranks { Rank, rank_count }
import ./slots { put }

const turn_count = Turn.all.size
pub const list_count = rank_count * turn_count

pub type Roster { lists: Lists, list_of: List<u8> = [] }
  claim @lists.list_count() == list_count and @lists.item_count() == @list_of.size
  claim every process, list in @list_of {
    @lists.home(process) == list or @lists.home(process) == nowhere
  }

pub fn Roster.new() -> Roster {
  claim every process: u32 { not result.has(process) }

  var lists = Lists()
  lists.grow_lists(list_count)
  Roster { lists }
}

pub fn list_for(rank: Rank, turn: Turn) -> u8 { u8(Int(rank) * turn_count + Int(turn)) }

pub fn Roster.add(edit self, process: u32, rank: Rank, turn: Turn) {
  proved require not @has(process)

  claim @place(process) == list_for(rank, turn) and @keeps_others(old self, process)

  list = list_for(rank, turn)
  put(edit @list_of, process, list)
  @lists.grow_items(@list_of.size)
  @lists.push(list, process)
}

// A process that stays in the same list keeps its place.
pub fn Roster.update(edit self, process: u32, rank: Rank, turn: Turn) {
  proved require @has(process)

  claim @place(process) == list_for(rank, turn) and @keeps_others(old self, process)
  claim @keeps_order(old self)

  list = list_for(rank, turn)
  @lists.move(process, @list_of[process], list)
  @list_of[process] = list
}

pub fn Roster.remove(edit self, process: u32) {
  proved require @has(process)

  claim not @has(process) and @keeps_others(old self, process) and @keeps_order(old self)

  @lists.remove(@list_of[process], process)
}

pub fn Roster.members(self, rank: Rank) -> List<u32> {
  spec first = Int(rank) * turn_count

  claim every process: u32 {
    result.has(process) == (first <= @place(process) < first + turn_count)
  }

  var members = List<u32>()
  for at, turn in Turn.all {
    invariant every process: u32 {
      members.has(process) == (first <= @place(process) < first + at)
    }

    members.append(@lists.items(list_for(rank, turn)))
  }

  members
}

pub fn Roster.next_to_end(self) -> u32? {
  claim if result is some(process) { @has(process) }
  claim every other: u32 {
    if @has(other) { result is some(process) and @place(process) <= @place(other) }
  }

  for list in 0..list_count {
    if @lists.first(list) is some(process) { return process }
  }

  none
}

pub fn Roster.is_in(self, process: u32, list: Int) -> Bool { @list_of[process] == list }

// These two go through one list, in order.
pub fn Roster.first(self, list: Int) -> u32? { @lists.first(list) }

pub fn Roster.after(self, process: u32) -> u32? {
  proved require @has(process)

  @lists.after(process)
}

// The number of the list that a process is in.
pub spec fn Roster.place(self, process: u32) -> Int { @lists.home(process) }

pub spec fn Roster.has(self, process: u32) -> Bool { @place(process) != nowhere }

// Whether a walk through one list that's about to visit `next` has yet to visit a process.
pub spec fn Roster.is_left(self, next: u32?, process: u32) -> Bool { @lists.is_left(next, process) }

pub spec fn Roster.keeps_order(self, before: Roster) -> Bool { @lists.keeps_order(before.lists) }

spec fn Roster.keeps_others(self, before: Roster, process: u32) -> Bool {
  every other: u32 { other == process or @place(other) == before.place(other) }
}
