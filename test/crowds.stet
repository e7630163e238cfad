// Hands a service with a crowd of clients from one app to another, many times over. Each case takes
// a fraction of a second, or minutes if each handover looks through the crowd.
import importance { Manager, ProcessId, Visibility }
import random
import ./checks { Deadline, confirm }

const size = 100_000

fn reclaim_past_callbacks() {
  var phone = Manager()
  service = phone.start("service")
  for _ in 0..size {
    worker = phone.start("worker")
    phone.bind(service, worker)
    phone.bind(worker, service)
  }

  for _ in 0..size {
    phone.bind(phone.start("app", :perceptible, memory: 1), service)
  }

  deadline = Deadline()
  confirm(phone.reclaim(size).ended.size == size, "just the apps are ended")
  deadline.confirm_met("ending an app doesn't look through the workers")
}

// All of these pass the service the same rank, but only an app is as near to a source as the last.
type Client = app | app_shown_later | own_worker | helper_of_an_app
type Arrival = apps_first | apps_last | mixed
type Departure = hides | unbinds | exits

fn join(edit phone: Manager, service: ProcessId, kind: Client) {
  client = phone.start(kind.name, if kind == :app { :visible } else { :hidden })
  match kind {
    :app | :app_shown_later => {}
    :own_worker => phone.bind(service, client)
    :helper_of_an_app => phone.bind(phone.start("other app", :visible), client)
  }

  phone.bind(client, service)
  if kind == :app_shown_later { phone.set_visibility(client, :visible) }
}

// The app that the service's rank comes from leaves, while another is still there.
fn hand_over(edit phone: Manager, service: ProcessId, departure: Departure) {
  chain = phone.chain(service)
  before = phone.recomputed
  match departure {
    :hides => phone.set_visibility(chain.source, :hidden)
    :unbinds => phone.unbind(chain.links[0].binding)
    :exits => phone.stop(chain.source)
  }

  confirm(phone.rank(service) == :visible, "the service keeps its rank")
  confirm(phone.recomputed - before <= 2, "only the app and the service are recomputed")
}

// Apps replace each other for a while, and then the spare ones leave.
fn pass_around(edit rng: random.Rng, arrival: Arrival, spare_apps: Size) {
  apps = List.filled(spare_apps, Client.app)
  crowd =
    List.filled_by(size, _ => if rng.chance(0.5) { Client.own_worker } else { :helper_of_an_app })

  var clients = if arrival == :apps_first { apps + crowd } else { crowd + apps }
  if arrival == :mixed { rng.shuffle(edit clients) }

  var phone = Manager()
  service = phone.start("service")
  join(edit phone, service, :app)
  for kind in clients { join(edit phone, service, kind) }

  deadline = Deadline()
  for round in 0..size + spare_apps {
    if round < size {
      join(edit phone, service, if rng.chance(0.5) { :app } else { :app_shown_later })
    }

    hand_over(edit phone, service, Departure.all[rng.below(Departure.all.size)])
    deadline.confirm_met("handovers stay quick: {arrival}, {spare_apps} spare")
  }
}

fn show_and_hide_keyboard(calls_back: Bool) {
  var phone = Manager()
  keyboard = phone.start("keyboard")
  for _ in 0..size {
    app = phone.start("app", :visible)
    phone.bind(app, keyboard)
    if calls_back { phone.bind(keyboard, app) }
  }

  deadline = Deadline()
  for _ in 0..size {
    for visibility in [Visibility.visible, :hidden] {
      phone.set_visibility(keyboard, visibility)
      confirm(phone.rank(keyboard) == :visible, "the keyboard keeps its rank")
    }

    deadline.confirm_met("hiding the keyboard doesn't look through its clients")
  }
}

// Starts a visible app that uses a service through a line of hidden helpers, and returns the app.
fn start_user(edit phone: Manager, service: ProcessId, helpers: Int) -> ProcessId {
  app = phone.start("app", :visible)
  var client = app
  for _ in 0..helpers {
    helper = phone.start("helper")
    phone.bind(client, helper)
    client = helper
  }

  phone.bind(client, service)
  app
}

fn switch_apps_that_log() {
  var phone = Manager()
  log = phone.start("log")
  var app = start_user(edit phone, log, helpers: 0)
  for _ in 0..size { _ = start_user(edit phone, log, helpers: 1) }

  deadline = Deadline()
  for round in 0..size {
    next = start_user(edit phone, log, helpers: 1 - round % 2)
    phone.stop(replace(edit app, next))
    confirm(phone.rank(log) == :visible, "the log keeps its rank")
    deadline.confirm_met("stopping an app doesn't look through the log's clients")
  }
}

fn main() {
  for calls_back in [false, true] { show_and_hide_keyboard(calls_back) }
  switch_apps_that_log()
  var rng = random.new(1)
  pass_around(edit rng, :apps_last, spare_apps: 0)
  for arrival in Arrival.all { pass_around(edit rng, arrival, spare_apps: size) }
  reclaim_past_callbacks()
}
