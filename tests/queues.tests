import importance { Manager }

test "helpers run in their client's queue, and freeze when it's hidden" {
  var phone = Manager()
  music = phone.start("music", :perceptible)
  clock = phone.start("clock", :visible)
  bank = phone.start("bank", :focused)
  keys = phone.start("keys")
  sync = phone.start("sync")
  game = phone.start("game")
  phone.bind(bank, keys)
  phone.bind(bank, sync, cap: :background)
  expect phone.members(:top_queue) == [bank, keys]
  expect phone.members(:normal_queue) == [clock, music]
  expect phone.members(:low_queue) == [sync]
  expect phone.members(:frozen) == [game]

  phone.set_visibility(bank, :hidden)
  expect phone.members(:frozen) == [game, bank, keys, sync]
}
