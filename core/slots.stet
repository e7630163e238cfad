// Hands out small numbers to index tables by, and reuses them, without letting an old handle refer
// to whatever took its place.

// No two handles from one Slots have the same serial number. The first is 1.
pub data Handle { serial: Int, slot: u32 }

Handle is Ordered

// The serial number of a slot that isn't in use.
const vacant = 0

pub type Slots { serials: List<Int> = [], vacancies: List<u32> = [], pub readonly issued: Int = 0 }
  claim @issued >= 0
  claim every serial in @serials { serial <= @issued }
  claim every slot in @vacancies { slot < @serials.size and @serials[slot] == vacant }
  claim every i in 0..@vacancies.size {
    every j in 0..i { @vacancies[i] != @vacancies[j] }
  }

pub fn Slots.new() -> Slots {
  claim every handle: Handle { not result.has(handle) }

  Slots {}
}

pub fn Slots.has(self, handle: Handle) -> Bool {
  handle.serial != vacant and @serials.get(handle.slot) == handle.serial
}

// Returns the handle of a slot that's in use.
pub fn Slots.handle_at(self, slot: u32) -> Handle { Handle { serial: @serials[slot], slot } }

pub fn Slots.acquire(edit self) -> Handle {
  // The handle has never been issued before, and shares its slot with no other that's in use.
  claim @has(result) and result.serial == @issued and @issued == old @issued + 1
  claim every other: Handle {
    if (old self).has(other) { other.slot != result.slot }
  }

  claim every other: Handle { other == result or @has(other) == (old self).has(other) }

  slot = @vacancies.pop() else u32(@serials.size)
  @issued += 1
  put(edit @serials, slot, @issued)
  Handle { serial: @issued, slot }
}

// Frees a slot that's in use.
pub fn Slots.release(edit self, slot: u32) {
  require @has(@handle_at(slot))

  claim @issued == old @issued
  claim every handle: Handle {
    @has(handle) == ((old self).has(handle) and handle.slot != slot)
  }

  @serials[slot] = vacant
  @vacancies.push(slot)
}

pub spec fn Slots.is_used(self, slot: u32) -> Bool {
  slot < @serials.size and @serials[slot] != vacant
}

// The handle that a slot has, if it's in use.
pub spec fn Slots.holder(self, slot: u32) -> Handle {
  Handle { serial: @serials.get(slot) else vacant, slot }
}

// Stores the row for a slot that was just acquired, in a table that has one for every other slot.
pub fn put<T: Owned>(edit rows: List<T>, slot: u32, take row: T) {
  if slot == rows.size { rows.push(row) } else { rows[slot] = row }
}
