import importance { Manager, NegativeGrace, Reclaimed, last_time }
import ./support/reports { ids, reasons }

fn with_grace() -> Manager {
  var phone = Manager()
  phone.set_grace_period(5000)
  phone
}

test "an app that's hidden has one grace period to save its state" {
  var phone = with_grace()
  notes = phone.start("notes", :focused)
  spell = phone.start("spell")
  phone.bind(notes, spell)
  expect phone.next_hold_end() is none and phone.advance_to(1000) == []

  phone.set_visibility(notes, :hidden)
  expect phone.members(:low_queue) == [notes, spell]
  expect phone.explain(spell) == "notes (held for grace until 6000) -> spell"
  expect phone.advance_to(2000) == []

  phone.set_visibility(notes, :hidden)
  expect phone.next_hold_end() == 6000 and phone.advance_to(3000) == []

  phone.set_visibility(notes, :focused)
  expect phone.next_hold_end() is none and phone.advance_to(4000) == []

  phone.set_visibility(notes, :hidden)
  phone.set_grace_period(0)
  expect phone.advance_to(8999) == [] and phone.advance_to(9000).size == 1
  expect phone.members(:frozen) == [notes, spell]
}

test "showing an app removes its grace, and not the host's hold of the same name" {
  var phone = Manager()
  phone.set_grace_period(50)
  notes = phone.start("notes", :focused)
  own = phone.take_hold(notes, "grace", 50, :background)
  phone.set_visibility(notes, :hidden)
  phone.set_visibility(notes, each(:working, :perceptible, :visible, :focused))
  expect phone.advance_to(50).map(hold => hold.id) == [own]
}

test "grace that was released doesn't come back" {
  var phone = Manager()
  phone.set_grace_period(50)
  notes = phone.start("notes", :focused)
  phone.set_visibility(notes, :hidden)
  grace = phone.chain(notes).hold else panic("the grace should be its chain")
  expect phone.release(grace.id)

  phone.set_visibility(notes, :hidden)
  expect phone.placement(notes) == :frozen and phone.next_hold_end() is none
}

test "a working app that's hidden is ended before one that's still working" {
  var phone = Manager()
  phone.set_grace_period(50)
  backup = phone.start("backup", :working, memory: 1)
  _ = phone.start("update", :working, memory: 1)
  phone.set_visibility(backup, :hidden)
  ended = phone.reclaim(1).ended[0]
  expect ended.process == backup and reasons(ended.cut_short) == ["grace"]
}

test "a huge grace period ends at the clock's last time, and a negative one is refused" {
  var phone = Manager()
  phone.set_grace_period(Int.max_value())
  expect phone.set_grace_period(-1) fails NegativeGrace { period: -1 }

  notes = phone.start("notes", :focused)
  expect phone.advance_to(1000) == []

  phone.set_visibility(notes, :hidden)
  expect phone.advance_to(last_time).map(hold => hold.end) == [last_time]

  phone.set_visibility(notes, :focused)
  phone.set_visibility(notes, :hidden)
  expect phone.placement(notes) == :frozen
}

test "an app that was just hidden is ended before a backup" {
  var phone = with_grace()
  _ = phone.start("backup", :working, memory: 100)
  game = phone.start("game", :focused, memory: 600)
  news = phone.start("news", :visible, memory: 50)
  phone.set_visibility(game, :hidden)
  phone.set_visibility(news, :hidden)
  expect phone.next_to_end() == game

  reclaimed = phone.reclaim(500)
  expect ids(reclaimed) == [game]
  expect reasons(reclaimed.ended[0].cut_short) == ["grace"]
  expect phone.placement(news) == :low_queue and phone.next_to_end() == news
}

test "an app is only in grace once its other hold has gone" {
  var phone = with_grace()
  backup = phone.start("backup", :working, memory: 100)
  mail = phone.start("mail", :visible, memory: 20)
  phone.take_hold(mail, "send", 500, :background)
  phone.set_visibility(mail, :hidden)
  expect phone.next_to_end() == backup
  expect phone.advance_to(500).size == 1 and phone.next_to_end() == mail
}

test "a helper in grace outlasts the backup that uses it" {
  var phone = with_grace()
  picker = phone.start("picker", :visible, memory: 10)
  phone.set_visibility(picker, :hidden)
  backup = phone.start("backup", :working, memory: 100)
  phone.bind(backup, picker)
  expect phone.reclaim(10, sparing: backup) == Reclaimed { ended: [], shortfall: 10 }
  expect ids(phone.reclaim(10)) == [backup]
  expect phone.explain(picker) == "picker (held for grace until 5000)"
}

test "a game in grace waits if its own helper binds it, and still goes before that helper" {
  var phone = with_grace()
  engine = phone.start("engine", memory: 10)
  game = phone.start("game", :focused, memory: 10)
  phone.bind(engine, game)
  phone.bind(game, engine)
  phone.set_visibility(game, :hidden)
  if each(false, true) {
    backup = phone.start("backup", :working, memory: 10)
    expect ids(phone.reclaim(1)) == [backup]
  }

  expect ids(phone.reclaim(1)) == [game]
  expect phone.placement(engine) == :frozen
}

test "an app that's spared in its own grace keeps a helper in grace, and that one's helper" {
  var phone = with_grace()
  picker = phone.start("picker", :visible, memory: 10)
  notes = phone.start("notes", :focused, memory: 10)
  phone.bind(notes, picker)
  phone.bind(picker, phone.start("thumbnails", memory: 10))
  for app in [picker, notes] { phone.set_visibility(app, :hidden) }
  expect phone.reclaim(10, sparing: notes) == Reclaimed { ended: [], shortfall: 10 }
}

test "grace only brings a process forward while it ranks background" {
  var phone = with_grace()
  music = phone.start("music", :perceptible)
  notes = phone.start("notes", :visible)
  shop = phone.start("shop", :focused)
  phone.set_visibility(notes, :hidden)
  expect phone.next_to_end() == notes

  binding = phone.bind(shop, notes, cap: :perceptible)
  expect phone.next_to_end() == music

  phone.unbind(binding)
  expect phone.next_to_end() == notes
  expect phone.explain(notes) == "notes (held for grace until 5000)"
}

test "a helper in grace waits for its app in grace, and then goes before a backup" {
  var phone = with_grace()
  backup = phone.start("backup", :working, memory: 10)
  picker = phone.start("picker", :visible, memory: 10)
  editor = phone.start("editor", :focused, memory: 10)
  phone.bind(editor, picker)
  for app in [picker, editor] { phone.set_visibility(app, :hidden) }
  expect phone.members(:low_queue) == [editor, backup, picker]
  expect ids(phone.reclaim(30)) == [editor, picker, backup]
}
