import importance { Manager, NoSuchProcess }

test "importance passes down a chain, and not up it" {
  var phone = Manager()
  launcher = phone.start("launcher")
  bank = phone.start("bank", :focused)
  payments = phone.start("payments")
  keys = phone.start("keys")
  phone.bind(payments, keys)
  expect phone.rank(keys) == :unneeded and phone.name(keys) == "keys"

  phone.bind(launcher, bank)
  phone.bind(bank, payments)
  expect phone.rank(keys) == :focused and phone.rank(launcher) == :unneeded
}

test "a chain passes its lowest cap, and the best chain wins" {
  var phone = Manager()
  bank = phone.start("bank", :focused)
  sync = phone.start("sync")
  network = phone.start("network")
  phone.bind(bank, sync, cap: :background)
  phone.bind(sync, network, cap: :visible)
  expect phone.rank(network) == :background

  phone.bind(phone.start("music", :perceptible), network)
  expect phone.rank(network) == :perceptible
}

test "a cap doesn't lower a service's own rank" {
  var phone = Manager()
  map = phone.start("map", :visible)
  phone.bind(phone.start("bank", :focused), map, cap: each(:unneeded, :background))
  expect phone.rank(map) == :visible
}

test "a service follows its client up and down, as far as the cap allows" {
  var phone = Manager()
  bank = phone.start("bank")
  sync = phone.start("sync")
  phone.bind(bank, sync, cap: :perceptible)
  phone.set_visibility(bank, :focused)
  expect phone.rank(sync) == :perceptible

  phone.set_visibility(bank, :working)
  expect phone.rank(sync) == :background
}

type Departure = hides | unbinds | exits

test "a cycle falls to what's left outside it when its client leaves" {
  var phone = Manager()
  ring = List.filled_by(each(1, 2, 5), n => phone.start("service {n}"))
  for at, service in ring { phone.bind(service, ring[(at + 1) % ring.size]) }
  bank = phone.start("bank", :focused)
  binding = phone.bind(bank, ring[0])
  music = phone.start("music", each(:hidden, :perceptible, :focused))
  phone.bind(music, ring[ring.size - 1])
  expect ring.all(service => phone.rank(service) == :focused)

  match each(Departure.all) {
    :hides => phone.set_visibility(bank, :hidden)
    :unbinds => phone.unbind(binding)
    :exits => phone.stop(bank)
  }

  expect ring.all(service => phone.rank(service) == phone.rank(music))
}

test "a service that binds its app back doesn't keep the app important" {
  var phone = Manager()
  game = phone.start("game", :focused)
  ads = phone.start("ads")
  phone.bind(game, ads, cap: each(:background, :focused))
  phone.bind(ads, game, cap: each(:background, :focused))
  phone.set_visibility(game, :working)
  phone.set_visibility(game, :hidden)
  expect phone.rank(game) == :unneeded and phone.rank(ads) == :unneeded
}

test "two bindings between the same processes count separately" {
  var phone = Manager()
  bank = phone.start("bank", :focused)
  keys = phone.start("keys")
  first = phone.bind(bank, keys)
  second = phone.bind(bank, keys)
  expect phone.unbind(first)
  expect not phone.unbind(first)
  expect phone.rank(keys) == :focused

  phone.unbind(second)
  expect phone.rank(keys) == :unneeded
}

test "old ids don't reach the process and the binding that replace them" {
  var phone = Manager()
  bank = phone.start("bank", :focused)
  gone = phone.start("keys")
  old_binding = phone.bind(bank, gone)
  expect phone.stop(gone)

  keys = phone.start("keys")
  binding = phone.bind(bank, keys)
  expect not phone.unbind(old_binding)
  expect not phone.stop(gone)
  expect phone.rank(gone) fails NoSuchProcess { .. }
  expect phone.bind(bank, gone) fails NoSuchProcess { .. }
  expect phone.bind(gone, bank) fails NoSuchProcess { .. }
  expect phone.set_visibility(gone, :visible) fails NoSuchProcess { .. }
  expect "{NoSuchProcess { process: gone }}" == "process 2 no longer exists"
  expect phone.is_bound(binding) and phone.rank(keys) == :focused
}
