// The words that a host is given when a call is refused.
import importance { Manager, last_time }

test "a hold for no time is refused in words" {
  var phone = Manager()
  bank = phone.start("bank", :focused)
  expect refusal(() => phone.take_hold(bank, "payment", 0))
    == "a hold's duration has to be positive"
}

test "a negative grace period is refused in words" {
  var phone = Manager()
  expect refusal(() => phone.set_grace_period(-1)) == "a grace period can't be -1"
}

test "an earlier time is refused in words" {
  var phone = Manager()
  expect phone.advance_to(100) == []
  expect refusal(() => _ = phone.advance_to(99)) == "the clock can't go back from 100 to 99"
}

test "a hold at the clock's last time is refused in words" {
  var phone = Manager()
  bank = phone.start("bank", :focused)
  expect phone.advance_to(last_time) == []
  expect refusal(() => phone.take_hold(bank, "payment", 1)) == "the clock is at its last time"
}

// Returns what a call fails with, or none if it succeeds.
fn refusal<E: Shown>(call: fn() fails E) -> Text? {
  call() catch e { return "{e}" }
  none
}
