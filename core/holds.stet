// The holds that are in force, indexed by their end and by their process. Each has a serial number,
// which gives the order that they were taken in.

import sorted { SortedMap }
import ./ranks { Rank }

pub data Terms { process: u32, reason: Text, rank: Rank, end: Int } where end > 0

pub type Holds {
  terms: Map<Int, Terms> = Map(),
  by_end: SortedMap<(Int, Int), ()> = SortedMap.new(),
  by_process: SortedMap<(u32, Int, Int, Int), ()> = SortedMap.new(),
  pub readonly issued: Int = 0,
}

// A process's holds are together, with the highest rank first, and of those the one that ends last.
fn process_key(serial: Int, terms: Terms) -> (u32, Int, Int, Int) {
  (terms.process, -Int(terms.rank), -terms.end, serial)
}

fn before_keys_of(process: u32) -> (u32, Int, Int, Int) { (process, Int.min_value(), 0, 0) }

pub fn Holds.new() -> Holds { Holds {} }

pub fn Holds.get(self, serial: Int) -> read Terms? { @terms.get(serial) }

// Returns the new hold's serial number.
pub fn Holds.add(edit self, take terms: Terms) -> Int {
  @issued += 1
  _ = @by_end.put((terms.end, @issued), ())
  _ = @by_process.put(process_key(@issued, terms), ())
  @terms[@issued] = terms
  @issued
}

// Returns none if the hold was already gone.
pub fn Holds.remove(edit self, serial: Int) -> ignorable Terms? {
  terms = try @terms.swap_remove(serial)
  _ = @by_end.remove((terms.end, serial))
  _ = @by_process.remove(process_key(serial, terms))
  terms
}

pub fn Holds.remove_all_of(edit self, process: u32) {
  while @strongest_of(process) is some(serial) { @remove(serial) }
}

// Of the holds that end soonest, returns the first taken.
pub fn Holds.first_to_end(self) -> Int? { @by_end.first()?.key.1 }

// Of a process's holds with the highest rank, returns the one that ends last, then the first taken.
pub fn Holds.strongest_of(self, process: u32) -> Int? {
  if @by_process.is_empty() { return none }  // A host that takes no holds shouldn't pay for them.
  var walk = @by_process.iter().at_least(before_keys_of(process))
  (holder, _, _, serial) = (try walk.next()).key
  if holder == process { serial } else { none }
}

// Returns a process's holds in the order taken.
pub fn Holds.all_of(self, process: u32) -> List<Int> {
  var serials = List<Int>()
  for entry in @by_process.iter().at_least(before_keys_of(process)) {
    (holder, _, _, serial) = entry.key
    if holder != process { break }
    serials.push(serial)
  }

  serials.sort()
  serials
}

// The rank that a process has with no client's help, if its visibility earns this much.
pub fn Holds.own_rank(self, process: u32, earned: Rank) -> Rank {
  serial = @strongest_of(process) else return earned
  rank = @terms[serial].rank
  if rank.outranks(earned) { rank } else { earned }
}
