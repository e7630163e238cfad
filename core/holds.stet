// The holds that are in force, indexed by their end and by their process. Each has a serial number,
// which gives the order that they were taken in.

import sorted { SortedMap }
import ./ranks { Rank }

pub data Terms { process: u32, reason: Text, rank: Rank, end: Int } where end > 0

pub type Holds {
  terms: Map<Int, Terms> = Map(),
  by_end: SortedMap<(Int, Int), ()> = SortedMap.new(),
  by_process: SortedMap<(Int, Int, Int, Int), ()> = SortedMap.new(),
  pub readonly issued: Int = 0,
}
  claim @by_end.is_valid() and @by_process.is_valid() and @issued >= 0
  claim every serial, _ in @terms { serial <= @issued }
  claim every serial, terms in @terms { @by_end.has((terms.end, serial)) }
  claim every serial, terms in @terms { @by_process.has(process_key(serial, terms)) }
  claim every entry in @by_end.entries() { @terms.get(entry.key.1)?.end == entry.key.0 }
  claim every entry in @by_process.entries() {
    @terms.get(entry.key.3) is some(terms) and entry.key == process_key(entry.key.3, terms)
  }

// A process's holds are together, with the highest rank first, and of those the one that ends last.
fn process_key(serial: Int, terms: Terms) -> (Int, Int, Int, Int) {
  (terms.process, -Int(terms.rank), -terms.end, serial)
}

// This comes before all of a process's keys, and after those of the processes before it.
fn key_before(process: Int) -> (Int, Int, Int, Int) { (process, Int.min_value(), 0, 0) }

pub fn Holds.new() -> Holds {
  claim every serial: Int { result.get(serial) is none }

  Holds {}
}

pub fn Holds.get(self, serial: Int) -> read Terms? { @terms.get(serial) }

// Returns the new hold's serial number.
pub fn Holds.add(edit self, take terms: Terms) -> Int {
  claim result == @issued and @issued == old @issued + 1 and (old self).get(result) is none
  claim @get(result) == old terms and @keeps_others(old self, result)

  @issued += 1
  _ = @by_end.put((terms.end, @issued), ())
  _ = @by_process.put(process_key(@issued, terms), ())
  @terms[@issued] = terms
  @issued
}

// Returns none if the hold was already gone.
pub fn Holds.remove(edit self, serial: Int) -> ignorable Terms? {
  claim result == (old self).get(serial) and @get(serial) is none
  claim @keeps_others(old self, serial) and @issued == old @issued

  terms = try @terms.swap_remove(serial)
  _ = @by_end.remove((terms.end, serial))
  _ = @by_process.remove(process_key(serial, terms))
  terms
}

pub fn Holds.remove_all_of(edit self, process: u32) {
  claim @issued == old @issued and every serial: Int {
    @get(serial) == if (old self).is_of(serial, process) { none } else { (old self).get(serial) }
  }

  while @strongest_of(process) is some(serial) {
    invariant @issued == old @issued and every other: Int {
      @get(other) == (old self).get(other)
        or (@get(other) is none and (old self).is_of(other, process))
    }

    @remove(serial)
  }
}

// Of the holds that end soonest, returns the first taken.
pub fn Holds.first_to_end(self) -> Int? {
  claim if result is some(first) { @get(first) is not none }
  claim every serial: Int {
    if @get(serial) is some(terms) {
      result is some(first)
        and @get(first) is some(soonest)
        and (soonest.end < terms.end or (soonest.end == terms.end and first <= serial))
    }
  }

  @by_end.first()?.key.1
}

// Of a process's holds with the highest rank, returns the one that ends last, then the first taken.
pub fn Holds.strongest_of(self, process: u32) -> Int? {
  claim if result is some(strongest) { @is_of(strongest, process) }
  claim every serial: Int {
    if @is_of(serial, process) {
      result is some(strongest) and not @is_stronger(serial, strongest)
    }
  }

  if @by_process.is_empty() { return none }  // A host that takes no holds shouldn't pay for them.
  var walk = @by_process.iter().at_least(key_before(process))
  (holder, _, _, serial) = (try walk.next()).key
  if holder == process { serial } else { none }
}

// Whether a hold is in force, and its process has no other.
pub fn Holds.is_alone(self, serial: Int) -> Bool {
  claim result == (@get(serial) is some(terms) and @is_only_of(serial, terms.process))

  process = @get(serial)?.process else return false
  var walk = @by_process.iter().at_least(key_before(process))
  spec ahead = walk.entries()
  prove ahead.size > 0 and ahead[0].key.0 == process and @is_of(ahead[0].key.3, process)
  prove if ahead.size > 1 and ahead[1].key.0 == process {
    @is_of(ahead[1].key.3, process) and ahead[0].key.3 != ahead[1].key.3
  }

  walk.next()?.key.3 == serial and walk.next()?.key.0 != process
}

// Returns a process's holds in the order taken.
pub fn Holds.all_of(self, process: u32) -> List<Int> {
  claim every serial: Int { result.has(serial) == @is_of(serial, process) }
  claim result.is_sorted()

  if @by_process.is_empty() { return [] }
  own = @by_process.iter().at_least(key_before(process)).less_than(key_before(Int(process) + 1))
  prove every entry in own.entries() { @is_of(entry.key.3, process) }
  prove every serial: Int {
    if @is_of(serial, process) {
      any entry in own.entries() { entry.key.3 == serial }
    }
  }

  var serials = List<Int>()
  for entry in own {
    invariant serials + _rest.entries().map(each => each.key.3)
      == own.entries().map(each => each.key.3)

    serials.push(entry.key.3)
  }

  prove every serial in serials { @is_of(serial, process) }

  serials.sort()
  serials
}

// The rank that a process has with no client's help, if its visibility earns this much.
pub fn Holds.own_rank(self, process: u32, earned: Rank) -> Rank {
  claim @gives(process, earned, result)

  serial = @strongest_of(process) else return earned
  rank = @terms[serial].rank
  if rank.outranks(earned) { rank } else { earned }
}

// Whether a hold is in force, and is this process's.
pub spec fn Holds.is_of(self, serial: Int, process: u32) -> Bool {
  @get(serial) is some(terms) and terms.process == process
}

pub spec fn Holds.is_only_of(self, serial: Int, process: u32) -> Bool {
  @is_of(serial, process) and every other: Int { other == serial or not @is_of(other, process) }
}

// This rank is the highest of what a process's visibility earns and the ranks of its holds.
pub spec fn Holds.gives(self, process: u32, earned: Rank, rank: Rank) -> Bool {
  not earned.outranks(rank)
    and (every serial: Int {
      if @get(serial) is some(terms) and terms.process == process { not terms.rank.outranks(rank) }
    })
    and (rank == earned or any serial: Int {
      @get(serial) is some(terms) and terms.process == process and terms.rank == rank
    })
}

pub spec fn Holds.is_stronger(self, serial: Int, other: Int) -> Bool {
  a = @get(serial) else return false
  b = @get(other) else return false
  if a.rank != b.rank { return a.rank.outranks(b.rank) }
  if a.end != b.end { a.end > b.end } else { serial < other }
}

pub spec fn Holds.keeps_others(self, before: Holds, serial: Int) -> Bool {
  every other: Int { other == serial or @get(other) == before.get(other) }
}
