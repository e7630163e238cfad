test "a slot is reused, but its old handle stays dead" {
  var slots = Slots()
  first = slots.acquire()
  kept = slots.acquire()
  slots.release(first.slot)
  expect not slots.has(first)

  second = slots.acquire()
  expect second.slot == first.slot and slots.handle_at(first.slot) == second
  expect slots.has(second) and slots.has(kept) and not slots.has(first)
}
