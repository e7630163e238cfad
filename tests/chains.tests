import importance { Chain, Link, Manager, NoSuchProcess }

test "a chain names each binding, and where a cap lowers the rank" {
  var phone = Manager()
  bank = phone.start("bank", :focused)
  sync = phone.start("sync")
  disk = phone.start("disk")
  first = phone.bind(bank, sync, cap: :background)
  second = phone.bind(sync, disk, cap: :visible)
  phone.bind(disk, sync)
  expect phone.explain(disk) == "bank (focused) -> sync (capped at background) -> disk"
  expect phone.chain(disk) == Chain {
    source: bank,
    visibility: :focused,
    links: [
      Link { binding: first, service: sync, cap: :background, rank: :background },
      Link { binding: second, service: disk, cap: :visible, rank: :background },
    ],
  }
}

test "a chain moves to the client that stays" {
  var phone = Manager()
  bank = phone.start("bank", :focused)
  music = phone.start("music", :perceptible)
  keys = phone.start("keys")
  phone.bind(music, keys)
  phone.bind(bank, keys)
  expect phone.explain(keys) == "bank (focused) -> keys"

  phone.stop(bank)
  expect phone.explain(keys) == "music (perceptible) -> keys"
  expect phone.chain(bank) fails NoSuchProcess { .. }

  phone.set_visibility(music, :hidden)
  expect phone.explain(keys) == "keys (hidden)"
}

test "a process's own visibility wins a tie with its client" {
  var phone = Manager()
  map = phone.start("map")
  phone.bind(phone.start("taxi", :visible), map)
  phone.set_visibility(map, :visible)
  expect phone.explain(map) == "map (visible)"

  phone.set_visibility(map, :hidden)
  expect phone.explain(map) == "taxi (visible) -> map"
}

test "names and reasons are explained as given, with no escaping" {
  var phone = Manager()
  process = phone.start("a -> b", :focused)
  phone.take_hold(process, "pay (card)", 50)
  phone.set_visibility(process, :hidden)
  expect phone.explain(process) == "a -> b (held for pay (card) until 50)"
}
