import importance { Manager, Reclaimed }
import ./support/reports { names }

test "a payment's helpers survive any pressure" {
  var phone = Manager()
  keys = phone.start("keys", memory: 900)
  payments = phone.start("payments", memory: 900)
  bank = phone.start("bank", each(:visible, :focused), memory: 100)
  _ = phone.start("music", :perceptible, memory: 50)
  _ = phone.start("game", memory: 10)
  phone.bind(bank, payments)
  phone.bind(payments, keys)

  reclaimed = phone.reclaim(5000)
  expect names(reclaimed) == ["game", "music"] and reclaimed.shortfall == 4940
  expect [bank, payments, keys].all(process => phone.placement(process) != :frozen)
}

test "an app goes before its helper, which then goes before the next app" {
  var phone = Manager()
  codec = phone.start("codec", memory: 1)
  music = phone.start("music", :focused, memory: 1)
  _ = phone.start("maps", :focused, memory: 1)
  phone.bind(music, codec)
  phone.bind(codec, music)
  expect phone.next_to_end() == music
  expect names(phone.reclaim(9, up_to: :focused)) == ["music", "codec", "maps"]
  expect phone.next_to_end() is none and phone.take_changes() == []
}

test "of equals, the one that has been unneeded longest goes first" {
  var phone = Manager()
  mail = phone.start("mail", memory: 5)
  game = phone.start("game", memory: 5)
  _ = phone.start("news", memory: 5)
  phone.set_visibility(mail, :focused)
  phone.set_visibility(mail, :hidden)
  phone.set_visibility(game, :hidden)
  expect names(phone.reclaim(10)) == ["game", "news"]
}

test "a process that frees nothing still goes before a more important one" {
  var phone = Manager()
  backup = phone.start("backup", :working)
  _ = phone.start("stub")
  phone.set_memory(backup, 40)
  expect phone.reclaim(0) == Reclaimed { ended: [], shortfall: 0 }
  expect names(phone.reclaim(1)) == ["stub", "backup"]
}

test "the largest sizes don't overflow" {
  var phone = Manager()
  for _ in 0..200 { _ = phone.start("giant", memory: (1 << 56) - 1) }
  reclaimed = phone.reclaim(1 << 56)
  expect reclaimed.ended.size == 2 and reclaimed.shortfall == 0
}

test "a cap of unneeded protects nothing, and the host isn't told who lost the service" {
  var phone = Manager()
  bank = phone.start("bank", :focused, memory: 180)
  ads = phone.start("ads", memory: 40)
  binding = phone.bind(bank, ads, cap: :unneeded)
  expect phone.placement(ads) == :frozen and phone.explain(ads) == "ads (hidden)"

  _ = phone.take_changes()
  expect names(phone.reclaim(1)) == ["ads"]
  expect not phone.is_bound(binding) and phone.rank(bank) == :focused
  expect phone.take_changes() == []
}
