import importance { Manager }

test "importance passes down a chain, and not up it" {
  var phone = Manager()
  launcher = phone.start("launcher")
  bank = phone.start("bank", :focused)
  payments = phone.start("payments")
  keys = phone.start("keys")
  phone.bind(payments, keys)
  expect phone.rank(keys) == :unneeded and phone.name(keys) == "keys"

  phone.bind(launcher, bank)
  phone.bind(bank, payments)
  expect phone.rank(keys) == :focused and phone.rank(launcher) == :unneeded
}

test "a chain passes its lowest cap, and the best chain wins" {
  var phone = Manager()
  bank = phone.start("bank", :focused)
  sync = phone.start("sync")
  network = phone.start("network")
  phone.bind(bank, sync, cap: :background)
  phone.bind(sync, network, cap: :visible)
  expect phone.rank(network) == :background

  phone.bind(phone.start("music", :perceptible), network)
  expect phone.rank(network) == :perceptible
}

test "a cap doesn't lower a service's own rank" {
  var phone = Manager()
  map = phone.start("map", :visible)
  phone.bind(phone.start("bank", :focused), map, cap: each(:unneeded, :background))
  expect phone.rank(map) == :visible
}
