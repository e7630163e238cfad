import importance { Change, Manager }

test "helpers run in their client's queue, and freeze when it's hidden" {
  var phone = Manager()
  music = phone.start("music", :perceptible)
  clock = phone.start("clock", :visible)
  bank = phone.start("bank", :focused)
  keys = phone.start("keys")
  sync = phone.start("sync")
  game = phone.start("game")
  phone.bind(bank, keys)
  phone.bind(bank, sync, cap: :background)
  expect phone.members(:top_queue) == [bank, keys]
  expect phone.members(:normal_queue) == [clock, music]
  expect phone.members(:low_queue) == [sync]
  expect phone.members(:frozen) == [game]

  phone.set_visibility(bank, :hidden)
  expect phone.members(:frozen) == [game, bank, keys, sync]
}

test "switching apps doesn't freeze the service that they share" {
  var phone = Manager()
  shop = phone.start("shop", :focused)
  bank = phone.start("bank")
  keys = phone.start("keys")
  phone.bind(shop, keys)
  phone.bind(bank, keys)
  expect phone.take_changes().has(Change { process: keys, before: none, after: :top_queue })

  phone.set_visibility(shop, :hidden)
  phone.set_visibility(bank, :focused)
  expect phone.take_changes() == [
    Change { process: shop, before: :top_queue, after: :frozen },
    Change { process: bank, before: :frozen, after: :top_queue },
  ]
  expect phone.take_changes() == []
}
