// A call for memory can spare one process (rule 9).
import importance { Ended, Manager, Rank, Reclaimed, Visibility }
import ./support/reports { names, reasons }

test "a backup isn't ended for the memory that it asked for" {
  var phone = Manager()
  backup = phone.start("backup", :working, memory: 100)
  sync = phone.start("sync", :working, memory: 50)
  game = phone.start("game", memory: 600)
  var unspared = copy phone
  expect names(unspared.reclaim(650)) == ["game", "backup"]

  expect phone.reclaim(650, sparing: backup) == Reclaimed {
    ended: [
      Ended { process: game, name: "game", rank: :unneeded, memory: 600 },
      Ended { process: sync, name: "sync", rank: :background, memory: 50 },
    ],
    shortfall: 0,
  }

  expect phone.rank(backup) == :background and phone.members(:low_queue) == [backup]
}

test "a spared process keeps its place" {
  var phone = Manager()
  a = phone.start("a", memory: 10)
  for name in ["b", "c"] { _ = phone.start(name, memory: 10) }
  expect names(phone.reclaim(10, sparing: a)) == ["b"]
  expect phone.next_to_end() == a and phone.placement(a) == :frozen
  expect names(phone.reclaim(10, sparing: none)) == ["a"]
}

test "a spared process's memory is part of the shortfall" {
  var phone = Manager()
  _ = phone.start("bank", :focused, memory: 180)
  music = phone.start("music", :perceptible, memory: 120)
  _ = phone.start("game", memory: 600)
  reclaimed = phone.reclaim(1000, sparing: music)
  expect names(reclaimed) == ["game"] and reclaimed.shortfall == 400
  expect phone.reclaim(1000, sparing: music) == Reclaimed { ended: [], shortfall: 1000 }
}

test "a spared process keeps its holds" {
  var phone = Manager()
  mail = phone.start("mail", :visible, memory: 20)
  phone.take_hold(mail, "send", 500, :background)
  phone.set_visibility(mail, :hidden)
  notes = phone.start("notes", :visible, memory: 30)
  phone.take_hold(notes, "save", 300, :background)
  phone.set_visibility(notes, :hidden)

  reclaimed = phone.reclaim(25, sparing: mail)
  expect names(reclaimed) == ["notes"]
  expect reasons(reclaimed.ended[0].cut_short) == ["save"]
  expect phone.next_hold_end() == 500
  expect reasons(phone.advance_to(500)) == ["send"]
}

test "sparing makes no difference if the process is gone or its turn doesn't come" {
  var phone = Manager()
  bank = phone.start("bank", :focused, memory: 180)
  game = phone.start("game", memory: 600)
  _ = phone.start("news", memory: 50)
  expect phone.reclaim(0, sparing: game) == Reclaimed { ended: [], shortfall: 0 }
  expect names(phone.reclaim(600, sparing: bank)) == ["game"]
  expect names(phone.reclaim(10, sparing: game)) == ["news"]
}

test "sparing a process that's gone doesn't spare the one that took its slot" {
  var phone = Manager()
  game = phone.start("game")
  phone.stop(game)
  _ = phone.start("news")
  _ = phone.start("music", :perceptible)
  expect names(phone.reclaim(1, sparing: game)) == ["news", "music"]
}

test "nothing that outranks the spared process is ended (rule 3)" {
  var phone = Manager()
  visibility = each(Visibility.hidden, :working)
  backup = phone.start("backup", visibility, memory: 100)
  _ = phone.start("sync", visibility, memory: 50)
  _ = phone.start("music", :perceptible, memory: 120)
  reclaimed = phone.reclaim(150, up_to: each(Rank.perceptible, :focused), sparing: backup)
  expect names(reclaimed) == ["sync"] and reclaimed.shortfall == 100
}

test "a spared helper keeps its app, and that app's other helpers" {
  var phone = Manager()
  backup = phone.start("backup", :working, memory: 10)
  writer = phone.start("writer", memory: 100)
  disk = phone.start("disk", memory: 40)
  _ = phone.start("sync", :working, memory: 500)
  phone.bind(backup, writer)
  phone.bind(backup, disk)

  reclaimed = phone.reclaim(200, sparing: writer)
  expect names(reclaimed) == ["sync"] and reclaimed.shortfall == 0
  expect phone.reclaim(200, sparing: writer) == Reclaimed { ended: [], shortfall: 200 }
  expect [backup, writer, disk].all(process => phone.rank(process) == :background)
  expect names(phone.reclaim(1)) == ["backup"]
}

test "a spared helper keeps a chain that runs through a cap" {
  var phone = Manager()
  shop = phone.start("shop", :focused, memory: 10)
  relay = phone.start("relay", memory: 10)
  writer = phone.start("writer", memory: 10)
  phone.bind(shop, relay, cap: :background)
  phone.bind(relay, writer)
  _ = phone.start("sync", :working, memory: 10)

  reclaimed = phone.reclaim(30, sparing: writer)
  expect names(reclaimed) == ["sync"] and reclaimed.shortfall == 20
  expect phone.explain(writer) == "shop (focused) -> relay (capped at background) -> writer"
}

test "a spared helper keeps its rank, so the others of that rank can go" {
  var phone = Manager()
  codec = phone.start("codec")
  phone.bind(phone.start("music", :perceptible), codec)
  _ = phone.start("maps", :perceptible)
  expect names(phone.reclaim(1, sparing: codec)) == ["maps"]
  expect phone.rank(codec) == :perceptible
}

test "a spared app's helpers stay, and keep their places (rule 4)" {
  var phone = Manager()
  shop = phone.start("shop", :focused)
  backup = phone.start("backup", :working)
  if each(false, true) {
    phone.take_hold(backup, "copy", 100)
    phone.set_visibility(backup, :hidden)
  }

  keys = phone.start("keys", memory: 10)
  disk = phone.start("disk", memory: 10)
  cache = phone.start("cache", memory: 10)
  phone.bind(shop, keys, cap: :background)
  phone.bind(backup, disk)
  phone.bind(disk, cache)
  phone.bind(cache, keys)
  _ = phone.start("sync", :working, memory: 50)

  reclaimed = phone.reclaim(60, sparing: backup)
  expect names(reclaimed) == ["sync"] and reclaimed.shortfall == 10
  expect phone.members(:low_queue) == [backup, keys, disk, cache]
}

test "a spared app doesn't protect a service behind a cap, or an app and its helper" {
  var phone = Manager()
  backup = phone.start("backup", :working)
  phone.bind(backup, phone.start("disk"))
  phone.bind(backup, phone.start("thumbnails"), cap: :visible)
  sync = phone.start("sync", :working)
  phone.bind(backup, sync)
  phone.bind(sync, phone.start("network"))
  expect names(phone.reclaim(1, sparing: backup)) == ["sync", "network", "thumbnails"]
}

test "a cycle that the spared app doesn't use still goes" {
  var phone = Manager()
  shop = phone.start("shop", :focused)
  backup = phone.start("backup", :working)
  disk = phone.start("disk")
  ads = phone.start("ads")
  tracker = phone.start("tracker")
  for service in [disk, ads] { phone.bind(shop, service, cap: :background) }
  phone.bind(backup, disk)
  phone.bind(ads, tracker)
  phone.bind(tracker, ads)
  expect names(phone.reclaim(1, sparing: backup)) == ["ads", "tracker"]
}

test "a spared process that isn't an app doesn't protect its services" {
  var phone = Manager()
  sync = phone.start("sync")
  phone.bind(phone.start("shop", :focused), sync, cap: :background)
  phone.bind(sync, phone.start("disk"))
  _ = phone.start("backup", :working)
  expect names(phone.reclaim(1, sparing: sync)) == ["backup", "disk"]
}

test "a helper that was passed over can change its turn, and those behind it still go" {
  var phone = Manager()
  shop = phone.start("shop", :focused)
  backup = phone.start("backup", :working)
  disk = phone.start("disk")
  ads = phone.start("ads")
  phone.bind(backup, phone.start("cache"))
  phone.bind(backup, ads, cap: :visible)
  phone.bind(ads, disk)
  phone.bind(backup, phone.start("thumbnails"), cap: :visible)

  // This sends the service that the disk's rank comes through to the back, behind the disk.
  phone.set_visibility(ads, :working)
  phone.set_visibility(ads, :hidden)
  phone.bind(backup, disk)
  phone.bind(shop, disk, cap: :background)
  phone.bind(backup, phone.start("previews"), cap: :visible)
  expect phone.explain(disk) == "backup (working) -> ads -> disk"

  expect names(phone.reclaim(1, sparing: backup)) == ["thumbnails", "ads", "previews"]
  expect phone.explain(disk) == "shop (focused) -> disk (capped at background)"
}

test "a client that isn't in the spared process's chain can be ended" {
  var phone = Manager()
  backup = phone.start("backup", :working, memory: 10)
  sync = phone.start("sync", :working, memory: 20)
  writer = phone.start("writer", memory: 100)
  for client in [backup, sync] { phone.bind(client, writer) }
  expect phone.explain(writer) == "backup (working) -> writer"

  reclaimed = phone.reclaim(50, sparing: writer)
  expect names(reclaimed) == ["sync"] and reclaimed.shortfall == 30
  expect phone.explain(writer) == "backup (working) -> writer"
}
