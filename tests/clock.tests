import importance { Change, EarlierTime, Hold, HoldRefused, Manager, Rank, last_time }
import ./support/payment { Payment, start_payment }
import ./support/reports { ids, reasons }

test "a payment goes on off screen until its hold runs out" {
  var phone = Manager()
  Payment { bank, keystore, network, game, hold: payment } = start_payment(edit phone)
  expect phone.hold(payment.id) == payment
  expect phone.explain(keystore) == "bank (focused) -> keystore"

  phone.set_visibility(bank, :hidden)
  payers = [bank, keystore, network]
  expect payers.all(process => phone.rank(process) == :visible)
  expect phone.explain(keystore) == "bank (held for payment until 31000) -> keystore"

  reclaimed = phone.reclaim(700)
  expect ids(reclaimed) == [game] and reclaimed.shortfall == 100

  _ = phone.take_changes()
  expect phone.advance_to(30_999) == [] and phone.take_changes() == []
  expect phone.advance_to(31_000) == [payment] and phone.next_hold_end() is none
  expect phone.take_changes()
    == payers.map(process => Change { process, before: :normal_queue, after: :frozen })
}

test "of several holds that are enough, the chain is the last to end, and then the first taken" {
  var phone = Manager()
  mail = phone.start("mail", :focused)
  disk = phone.start("disk")
  phone.bind(mail, disk, cap: :perceptible)
  phone.take_hold(mail, "send", 100)
  sync = phone.take_hold(mail, "sync", 500, :background)
  phone.take_hold(mail, "upload", 500, :background)
  phone.set_visibility(mail, :hidden)
  expect phone.explain(disk) == "mail (held for send until 100) -> disk (capped at perceptible)"

  expect reasons(phone.advance_to(100)) == ["send"]
  expect phone.rank(mail) == :background and phone.rank(disk) == :background
  expect phone.explain(disk) == "mail (held for sync until 500) -> disk"

  phone.release(sync)
  expect phone.explain(mail) == "mail (held for upload until 500)"
  expect phone.advance_to(99) fails EarlierTime { time: 99, now: 100 }
  expect phone.now == 100 and phone.advance_to(100) == []
}

test "holds are reported by their end, and then in the order taken" {
  var phone = Manager()
  a = phone.start("a", :visible)
  b = phone.start("b", :visible)
  c = phone.start("c", :visible)
  phone.take_hold(a, "job", 300)
  phone.take_hold(c, "job", 100)
  expect phone.advance_to(50) == []

  phone.take_hold(b, "job", 50)
  expect phone.next_hold_end() == 100
  expect phone.advance_to(1000).map(hold => (hold.process, hold.end))
    == [(c, 100), (b, 100), (a, 300)]
  expect [a, b, c].all(process => phone.rank(process) == :visible)
}

test "a hold that's too long for the clock ends at its last time" {
  var phone = Manager()
  bank = phone.start("bank", :focused)
  expect phone.advance_to(each(0, 1, last_time - 1)) == []

  phone.take_hold(bank, "payment", Int.max_value())
  expect phone.next_hold_end() == last_time and phone.advance_to(last_time - 1) == []
  expect phone.advance_to(Int.min_value()) fails EarlierTime { .. }
  expect reasons(phone.advance_to(last_time)) == ["payment"]
  expect phone.take_hold(bank, "payment", each(1, Int.max_value())) fails HoldRefused.no_time_left
}

// Each app takes a hold for some time, binds another with some cap, and is hidden.
type App = (u8, Rank, u8, Rank)

test "one long move leaves what many short ones do" (apps: List<App>, time: u8) {
  var long = Manager()
  ids = apps.map(_ => long.start("app", :focused, memory: 1))
  for at, (duration, rank, service, cap) in apps {
    if rank != :unneeded { long.take_hold(ids[at], "job", Int(duration) + 1, rank) }
    long.bind(ids[at], ids[Int(service) % ids.size], cap)
    long.set_visibility(ids[at], :hidden)
  }

  var short = copy long, reported = List<Hold>()
  for step in 0..=Int(time) { reported.append(short.advance_to(step)) }
  expect long.advance_to(time) == reported and long.take_changes() == short.take_changes()
  expect ids.all(id => long.rank(id) == short.rank(id) and long.chain(id) == short.chain(id))
  expect long.reclaim(ids.size, :focused) == short.reclaim(ids.size, :focused)
}
