// Keeps the processes in the order that they would be ended: by rank, then by turn, and then by how
// long they've had both.

import ./lists { Lists, nowhere }
import ./ranking { Turn }
import ./ranks { Rank, rank_count }
import ./slots { put }

const turn_count = Turn.all.size
const list_count = rank_count * turn_count

pub type Roster {
  lists: Lists,
  list_of: List<u8> = [],

  // For each list, the last process that a call for memory has passed over. Processes only join a
  // list at its end, so the call can carry on from there. If that one leaves, its mark steps back.
  marks: [u32?; list_count] = [none; list_count],
}
  claim every list, mark in @marks {
    if mark is some(process) { @lists.home(process) == list }
  }
  claim @lists.list_count() == list_count and @lists.item_count() == @list_of.size
  claim every process, list in @list_of {
    @lists.home(process) == list or @lists.home(process) == nowhere
  }

pub fn Roster.new() -> Roster {
  claim every process: u32 { not result.has(process) }

  var lists = Lists()
  lists.grow_lists(list_count)
  Roster { lists }
}

pub fn list_for(rank: Rank, turn: Turn) -> u8 { u8(Int(rank) * turn_count + Int(turn)) }

pub fn Roster.add(edit self, process: u32, rank: Rank, turn: Turn) {
  proved require not @has(process)

  claim @place(process) == list_for(rank, turn) and @keeps_others(old self, process)

  list = list_for(rank, turn)
  put(edit @list_of, process, list)
  @lists.grow_items(@list_of.size)
  @lists.push(list, process)
}

// A process that stays in the same list keeps its place.
pub fn Roster.update(edit self, process: u32, rank: Rank, turn: Turn) {
  proved require @has(process)

  claim @place(process) == list_for(rank, turn) and @keeps_others(old self, process)
  claim @passes_no_more(old self)

  list = list_for(rank, turn)
  if list == @list_of[process] { return }
  @unmark(process)
  @lists.move(process, @list_of[process], list)
  @list_of[process] = list
}

pub fn Roster.remove(edit self, process: u32) {
  proved require @has(process)

  claim not @has(process) and @keeps_others(old self, process) and @passes_no_more(old self)

  @unmark(process)
  @lists.remove(@list_of[process], process)
}

fn Roster.unmark(edit self, process: u32) {
  proved require @has(process)

  list = @list_of[process]
  if @marks[list] == process { @marks[list] = @lists.before(list, process) }
}

pub fn Roster.members(self, rank: Rank) -> List<u32> {
  spec first = Int(rank) * turn_count

  claim every process: u32 {
    result.has(process) == (first <= @place(process) < first + turn_count)
  }

  var members = List<u32>()
  for at, turn in Turn.all {
    invariant every process: u32 {
      members.has(process) == (first <= @place(process) < first + at)
    }

    members.append(@lists.items(list_for(rank, turn)))
  }

  members
}

pub fn Roster.next_to_end(self) -> u32? {
  claim if result is some(process) { @has(process) }
  claim every other: u32 {
    if @has(other) { result is some(process) and @place(process) <= @place(other) }
  }

  for list in 0..list_count {
    if @lists.first(list) is some(process) { return process }
  }

  none
}

// Returns the first process in a list that hasn't been passed over.
pub fn Roster.next_in(self, list: u8) -> u32? {
  claim if result is some(process) {
    @place(process) == list and @is_next(process)
  } else {
    every other: u32 { @place(other) != list or @is_passed(other) }
  }

  if @marks[list] is some(mark) { @lists.after(mark) } else { @lists.first(list) }
}

// Passes over the process that `next_in` gives. It keeps its place.
pub fn Roster.pass_over(edit self, process: u32) {
  proved require @is_next(process)

  claim every other: u32 {
    @place(other) == (old self).place(other)
      and (other == process or not @is_passed(other) or (old self).is_passed(other))
  }

  @marks[@list_of[process]] = process
}

pub fn Roster.forget_passed(edit self) {
  claim every process: u32 {
    @place(process) == (old self).place(process) and not @is_passed(process)
  }

  @marks = [none; list_count]
}

// The number of the list that a process is in.
pub spec fn Roster.place(self, process: u32) -> Int { @lists.home(process) }

pub spec fn Roster.has(self, process: u32) -> Bool { @place(process) != nowhere }

// Whether a process is at or ahead of its list's mark.
pub spec fn Roster.is_passed(self, process: u32) -> Bool {
  @marks.get(@place(process)) is some(some(mark)) and @lists.is_left(process, mark)
}

// All that's ahead of this process in its list has been passed over.
pub spec fn Roster.is_next(self, process: u32) -> Bool {
  @has(process) and every ahead: u32 {
    ahead == process or not @lists.is_left(ahead, process) or @is_passed(ahead)
  }
}

pub spec fn Roster.passes_no_more(self, before: Roster) -> Bool {
  every process: u32 { not @is_passed(process) or before.is_passed(process) }
}

spec fn Roster.keeps_others(self, before: Roster, process: u32) -> Bool {
  every other: u32 { other == process or @place(other) == before.place(other) }
}
