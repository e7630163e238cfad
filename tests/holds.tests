import importance { Chain, Ended, Hold, HoldRefused, Manager, NoSuchProcess }
import ./support/payment { Payment, start_payment }
import ./support/reports { ids }

test "a hold climbs no higher than the process's own visibility" {
  var phone = Manager()
  bank = phone.start("bank", :focused)
  player = phone.start("player", :perceptible)
  backup = phone.start("backup", :working)
  helper = phone.start("helper")
  for service in [backup, helper] { phone.bind(bank, service) }
  song = phone.take_hold(player, "song", 100, :focused)
  expect phone.hold(song)?.rank == :perceptible
  expect phone.hold(phone.take_hold(backup, "copy", 100))?.rank == :background
  expect phone.hold(phone.take_hold(bank, "payment", 100, :focused))?.rank == :visible
  expect phone.take_hold(helper, "job", 100) fails HoldRefused.unneeded

  phone.set_visibility(player, :hidden)
  expect phone.take_hold(player, "encore", 100) fails HoldRefused.unneeded
  expect phone.hold(song) is not none and phone.rank(player) == :perceptible
  expect phone.take_hold(bank, "payment", 100, :unneeded) fails HoldRefused.unneeded
  expect "{HoldRefused.unneeded}" == "the hold's rank would be unneeded"
  expect phone.take_hold(
    bank,
    "payment",
    each(0, -1, Int.min_value()),
  ) fails HoldRefused.duration_not_positive
}

test "a hold goes with its process, and its id doesn't reach the next one" {
  var phone = Manager()
  bank = phone.start("bank", :focused)
  payment = phone.take_hold(bank, "payment", 100)
  phone.stop(bank)
  expect phone.take_hold(bank, "payment", 0, :unneeded) fails NoSuchProcess { .. }

  shop = phone.start("shop", :focused)
  phone.set_visibility(shop, :hidden)
  expect phone.rank(shop) == :unneeded

  phone.set_visibility(shop, :focused)
  order = phone.take_hold(shop, "order", 100)
  expect phone.hold(payment) is none and not phone.release(payment)
  expect phone.release(order) and not phone.release(order)
  expect "{order}" == "hold 2"
}

test "a chain names the hold that it starts at, and only a cap that lowers that hold's rank" {
  var phone = Manager()
  bank = phone.start("bank", :focused)
  keys = phone.start("keys")
  id = phone.take_hold(bank, "payment", 100)
  phone.set_visibility(bank, :working)
  hold = Hold { id, process: bank, reason: "payment", rank: :visible, end: 100 }
  expect phone.chain(bank) == Chain { source: bank, visibility: :working, hold, links: [] }

  phone.bind(bank, keys, cap: :visible)
  expect phone.explain(keys) == "bank (held for payment until 100) -> keys"

  phone.set_visibility(bank, :visible)
  expect phone.explain(keys) == "bank (visible) -> keys"
}

test "a helper outlasts a held app" {
  var phone = Manager()
  shop = phone.start("shop", :focused)
  vault = phone.start("vault", memory: 10)
  phone.bind(shop, vault, cap: :background)
  backup = phone.start("backup", :working, memory: 10)
  phone.bind(backup, vault)
  phone.take_hold(backup, "copy", 100)
  phone.set_visibility(backup, :hidden)
  expect phone.rank(backup) == :background and phone.rank(vault) == :background
  expect ids(phone.reclaim(1)) == [backup]
}

test "ending a held app cuts its payment short" {
  var phone = Manager()
  Payment { bank, keystore, network, game, hold: payment } = start_payment(edit phone)
  phone.set_visibility(bank, :hidden)
  expect phone.reclaim(700).ended.map(ended => (ended.process, ended.cut_short.size)) == [(game, 0)]

  expect phone.reclaim(1, up_to: :visible).ended
    == [Ended { process: bank, name: "bank", rank: :visible, memory: 180, cut_short: [payment] }]
  expect phone.placement(keystore) == :frozen and phone.placement(network) == :frozen
  expect not phone.release(payment.id) and phone.advance_to(40_000) == []
}

test "the holds that are cut short are in the order taken, whatever their ranks and ends" {
  var phone = Manager()
  mail = phone.start("mail", :perceptible, memory: 1)
  sync = phone.take_hold(mail, "sync", 200, :background)
  send = phone.take_hold(mail, "send", 100)
  upload = phone.take_hold(mail, "upload", 300)
  expect phone.reclaim(1).ended[0].cut_short.map(hold => hold.id) == [sync, send, upload]
}
