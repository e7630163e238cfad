// Draws small changes around a service with a crowd of clients. However they're arranged, a change
// should take time for what it recomputes, and not for the crowd. Each case takes a fraction of a
// second, or a minute if some kind of change looks through the crowd.
import importance { Manager, ProcessId, Rank, Visibility }
import random
import ./checks { Deadline, confirm }

const crowd_size = 100_000
const change_count = 300_000

// What the service supports. Each is cheap to recompute, or else a cap keeps it out of the change.
type Load = nothing | short_line | workers_that_call_back | long_line_behind_a_cap

// Has a client bind a line of new hidden helpers, and returns the last process.
fn extend(edit phone: Manager, client: ProcessId, helpers: Int, cap: Rank = :focused) -> ProcessId {
  var last = client
  for _ in 0..helpers {
    helper = phone.start("helper")
    phone.bind(last, helper, cap)
    last = helper
  }

  last
}

// Starts an app that passes :visible to the service. At a distance of 0 that's straight through a
// cap, and otherwise it's through that many bindings.
fn start_user(edit phone: Manager, service: ProcessId, distance: Int) -> ProcessId {
  app = phone.start("app", if distance == 0 { :focused } else { :visible })
  client = extend(edit phone, app, max(distance - 1, 0))
  phone.bind(client, service, cap: :visible)
  app
}

fn add_load(edit phone: Manager, service: ProcessId, load: Load) {
  match load {
    :nothing => {}
    :short_line => _ = extend(edit phone, service, 3)
    :workers_that_call_back => for _ in 0..3 { phone.bind(extend(edit phone, service, 1), service) }
    :long_line_behind_a_cap => _ = extend(edit phone, service, crowd_size, cap: :background)
  }
}

fn change_at_random(edit rng: random.Rng, load: Load, nearest: Int, calls_back: Bool) {
  var phone = Manager()
  service = phone.start("service", :perceptible)
  add_load(edit phone, service, load)
  var users = List.filled_by(2, _ => start_user(edit phone, service, 0))
  for _ in 0..crowd_size {
    app = start_user(edit phone, service, nearest + rng.below(2))
    if calls_back { phone.bind(service, app) }
  }

  // If it calls its clients back, focusing it would raise them all, which is no small change.
  visibilities = [Visibility.perceptible, :visible, if calls_back { :visible } else { :focused }]

  deadline = Deadline()
  for _ in 0..change_count {
    before = phone.recomputed
    if rng.chance(0.5) {
      phone.set_visibility(service, visibilities[rng.below(visibilities.size)])
    } else {
      next = start_user(edit phone, service, rng.below(4))
      at = rng.below(users.size)
      phone.stop(replace(edit users[at], next))
    }

    confirm(not Rank.visible.outranks(phone.rank(service)), "the crowd keeps the service visible")
    confirm(phone.recomputed - before <= 20, "the change is small")
    deadline.confirm_met("small changes stay quick: {load}, {nearest} away")
  }
}

// Giving up on the crowd mustn't cost more than it saves. Here each app that takes over is behind
// some newer clients that can't, and the service supports a long line through one binding.
fn hand_over_a_long_line(edit rng: random.Rng) {
  var phone = Manager()
  service = phone.start("service")
  var app = start_user(edit phone, service, 1)
  _ = extend(edit phone, service, crowd_size)
  for _ in 0..1000 {
    next = start_user(edit phone, service, 1)
    for _ in 0..rng.below(200) { _ = start_user(edit phone, service, 2) }

    before = phone.recomputed
    phone.stop(replace(edit app, next))
    confirm(phone.recomputed - before == 2, "only the app and the service are recomputed")
  }
}

fn main() {
  var rng = random.new(1)
  hand_over_a_long_line(edit rng)
  for load in Load.all {
    for nearest in 1..=3 {
      for calls_back in [false, true] { change_at_random(edit rng, load, nearest, calls_back) }
    }
  }
}
