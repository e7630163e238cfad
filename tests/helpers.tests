// An app's helpers are never ended while it lives, whoever else binds them (rule 4).
import importance { Manager, Rank, Visibility }
import ./support/reports { ending_order, ids, names }

test "an app goes before a helper that got the same rank through another app's cap" {
  var phone = Manager()
  visibility = each(Visibility.working, :perceptible, :visible)
  keystore = phone.start("keystore", memory: 50)
  phone.bind(phone.start("shop", :focused), keystore, cap: visibility.rank)
  bank = phone.start("bank", visibility, memory: 10)
  phone.bind(bank, keystore)
  expect phone.next_to_end() == bank

  reclaimed = phone.reclaim(10, up_to: :visible)
  expect ids(reclaimed) == [bank] and phone.has(keystore)
  expect ending_order(edit phone) == ["keystore", "shop"]
}

test "the default reclaim doesn't take a music player's helper first" {
  var phone = Manager()
  keystore = phone.start("keystore", memory: 50)
  phone.bind(phone.start("shop", :focused), keystore, cap: :perceptible)
  phone.bind(phone.start("music", :perceptible, memory: 10), keystore)
  expect names(phone.reclaim(10)) == ["music"]
}

test "a helper's helper is spared too, even if its app's rank is inherited" {
  var phone = Manager()
  shop = phone.start("shop", :focused)
  disk = phone.start("disk")
  sync = phone.start("sync")
  backup = phone.start("backup", :working)
  for service in [disk, sync, backup] { phone.bind(shop, service, cap: :perceptible) }
  phone.bind(backup, sync)
  phone.bind(sync, disk)
  expect ending_order(edit phone) == ["backup", "sync", "disk", "shop"]
}

test "an app goes before the helper that its own rank comes through" {
  var phone = Manager()
  sync = phone.start("sync")
  backup = phone.start("backup")
  phone.bind(phone.start("shop", :focused), sync, cap: :perceptible)
  phone.bind(sync, backup)
  phone.bind(backup, sync)
  expect phone.next_to_end() == sync

  // This changes no rank, but it makes the backup an app.
  phone.set_visibility(backup, :working)
  expect phone.explain(backup) == "shop (focused) -> sync (capped at perceptible) -> backup"
  expect ending_order(edit phone) == ["backup", "sync", "shop"]
}

test "a helper keeps its turn if only a frozen client, a capped one or it itself binds it" {
  var phone = Manager()
  keystore = phone.start("keystore")
  phone.bind(phone.start("shop", :focused), keystore, cap: :perceptible)
  phone.bind(keystore, keystore)
  phone.bind(phone.start("game"), keystore)
  phone.bind(phone.start("music", :perceptible), keystore, cap: each(Rank.perceptible, :visible))
  expect ending_order(edit phone) == ["game", "keystore", "music", "shop"]
}
