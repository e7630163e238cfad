// Makes many changes around a service with a crowd of clients. However they're arranged, a change
// should take time for what it recomputes, and not for the crowd. Each case takes a fraction of a
// second, or minutes if some kind of change looks through the crowd.
import importance { Manager, ProcessId, Rank, Visibility }
import random
import ./checks { Deadline, confirm }

const size = 100_000
const change_count = 300_000

// Has a client bind a line of new hidden helpers, and returns the last process.
fn extend(edit phone: Manager, client: ProcessId, helpers: Int, cap: Rank = :focused) -> ProcessId {
  var last = client
  for _ in 0..helpers {
    helper = phone.start("helper")
    phone.bind(last, helper, cap)
    last = helper
  }

  last
}

// Starts an app that passes :visible to the service, and returns it. The distance is the number of
// bindings from one to the other, and the last of them has the cap. At a distance of 0 the app is
// focused, so that the rank comes straight through that cap.
fn start_user(
  edit phone: Manager,
  service: ProcessId,
  distance: Int,
  cap: Rank = :visible,
) -> ProcessId {
  app = phone.start("app", if distance == 0 { :focused } else { :visible })
  client = extend(edit phone, app, max(distance - 1, 0))
  phone.bind(client, service, cap)
  app
}

// ## Set cases

fn show_and_hide_keyboard(calls_back: Bool) {
  var phone = Manager()
  keyboard = phone.start("keyboard")
  for _ in 0..size {
    app = phone.start("app", :visible)
    phone.bind(app, keyboard)
    if calls_back { phone.bind(keyboard, app) }
  }

  deadline = Deadline()
  for _ in 0..size {
    for visibility in [Visibility.visible, :hidden] {
      phone.set_visibility(keyboard, visibility)
      confirm(phone.rank(keyboard) == :visible, "the keyboard keeps its rank")
    }

    deadline.confirm_met("hiding the keyboard doesn't look through its clients")
  }
}

fn switch_apps_that_log() {
  var phone = Manager()
  log = phone.start("log")
  var app = start_user(edit phone, log, distance: 1, cap: :focused)
  for _ in 0..size { _ = start_user(edit phone, log, distance: 2, cap: :focused) }

  deadline = Deadline()
  for round in 0..size {
    next = start_user(edit phone, log, distance: 2 - round % 2, cap: :focused)
    phone.stop(replace(edit app, next))
    confirm(phone.rank(log) == :visible, "the log keeps its rank")
    deadline.confirm_met("stopping an app doesn't look through the log's clients")
  }
}

fn reclaim_past_callbacks() {
  var phone = Manager()
  service = phone.start("service")
  for _ in 0..size {
    worker = phone.start("worker")
    phone.bind(service, worker)
    phone.bind(worker, service)
  }

  for _ in 0..size {
    phone.bind(phone.start("app", :perceptible, memory: 1), service)
  }

  deadline = Deadline()
  confirm(phone.reclaim(size).ended.size == size, "just the apps are ended")
  deadline.confirm_met("ending an app doesn't look through the workers")
}

// ## Handovers from one app to another

// All of these pass the service the same rank, but only an app is as near to a source as the last.
type Client = app | app_shown_later | own_worker | helper_of_an_app
type Arrival = apps_first | apps_last | mixed
type Departure = hides | unbinds | exits

fn join(edit phone: Manager, service: ProcessId, kind: Client) {
  client = phone.start(kind.name, if kind == :app { :visible } else { :hidden })
  match kind {
    :app | :app_shown_later => {}
    :own_worker => phone.bind(service, client)
    :helper_of_an_app => phone.bind(phone.start("other app", :visible), client)
  }

  phone.bind(client, service)
  if kind == :app_shown_later { phone.set_visibility(client, :visible) }
}

// The app that the service's rank comes from leaves, while another is still there.
fn hand_over(edit phone: Manager, service: ProcessId, departure: Departure) {
  chain = phone.chain(service)
  before = phone.recomputed
  match departure {
    :hides => phone.set_visibility(chain.source, :hidden)
    :unbinds => phone.unbind(chain.links[0].binding)
    :exits => phone.stop(chain.source)
  }

  confirm(phone.rank(service) == :visible, "the service keeps its rank")
  confirm(phone.recomputed - before <= 2, "only the app and the service are recomputed")
}

// Apps replace each other for a while, and then the spare ones leave.
fn pass_around(edit rng: random.Rng, arrival: Arrival, spare_apps: Size) {
  apps = List.filled(spare_apps, Client.app)
  crowd =
    List.filled_by(size, _ => if rng.chance(0.5) { Client.own_worker } else { :helper_of_an_app })

  var clients = if arrival == :apps_first { apps + crowd } else { crowd + apps }
  if arrival == :mixed { rng.shuffle(edit clients) }

  var phone = Manager()
  service = phone.start("service")
  join(edit phone, service, :app)
  for kind in clients { join(edit phone, service, kind) }

  deadline = Deadline()
  for round in 0..size + spare_apps {
    if round < size {
      join(edit phone, service, if rng.chance(0.5) { :app } else { :app_shown_later })
    }

    hand_over(edit phone, service, Departure.all[rng.below(Departure.all.size)])
    deadline.confirm_met("handovers stay quick: {arrival}, {spare_apps} spare")
  }
}

// Giving up on the crowd mustn't cost more than it saves. Here each app that takes over is behind
// some newer clients that can't, and the service supports a long line through one binding.
fn hand_over_a_long_line(edit rng: random.Rng) {
  var phone = Manager()
  service = phone.start("service")
  var app = start_user(edit phone, service, distance: 1)
  _ = extend(edit phone, service, size)
  for _ in 0..1000 {
    next = start_user(edit phone, service, distance: 1)
    for _ in 0..rng.below(200) { _ = start_user(edit phone, service, distance: 2) }

    before = phone.recomputed
    phone.stop(replace(edit app, next))
    confirm(phone.recomputed - before == 2, "only the app and the service are recomputed")
  }
}

// ## Small changes of any kind

// What the service supports. Each is cheap to recompute, or else a cap keeps it out of the change.
type Load = nothing | short_line | workers_that_call_back | long_line_behind_a_cap

fn add_load(edit phone: Manager, service: ProcessId, load: Load) {
  match load {
    :nothing => {}
    :short_line => _ = extend(edit phone, service, 3)
    :workers_that_call_back => for _ in 0..3 { phone.bind(extend(edit phone, service, 1), service) }
    :long_line_behind_a_cap => _ = extend(edit phone, service, size, cap: :background)
  }
}

fn change_at_random(edit rng: random.Rng, load: Load, nearest: Int, calls_back: Bool) {
  var phone = Manager()
  service = phone.start("service", :perceptible)
  add_load(edit phone, service, load)
  var users = List.filled_by(2, _ => start_user(edit phone, service, distance: 0))
  for _ in 0..size {
    app = start_user(edit phone, service, distance: nearest + rng.below(2))
    if calls_back { phone.bind(service, app) }
  }

  // If it calls its clients back, focusing it would raise them all, which is no small change.
  visibilities = [Visibility.perceptible, :visible, if calls_back { :visible } else { :focused }]

  deadline = Deadline()
  for _ in 0..change_count {
    before = phone.recomputed
    if rng.chance(0.5) {
      phone.set_visibility(service, visibilities[rng.below(visibilities.size)])
    } else {
      next = start_user(edit phone, service, distance: rng.below(4))
      at = rng.below(users.size)
      phone.stop(replace(edit users[at], next))
    }

    confirm(not Rank.visible.outranks(phone.rank(service)), "the crowd keeps the service visible")
    confirm(phone.recomputed - before <= 20, "the change is small")
    deadline.confirm_met("small changes stay quick: {load}, {nearest} away")
  }
}

fn main() {
  for calls_back in [false, true] { show_and_hide_keyboard(calls_back) }
  switch_apps_that_log()
  reclaim_past_callbacks()

  var rng = random.new(1)
  pass_around(edit rng, :apps_last, spare_apps: 0)
  for arrival in Arrival.all { pass_around(edit rng, arrival, spare_apps: size) }

  rng = random.new(1)
  hand_over_a_long_line(edit rng)
  for load in Load.all {
    for nearest in 1..=3 {
      for calls_back in [false, true] { change_at_random(edit rng, load, nearest, calls_back) }
    }
  }
}
