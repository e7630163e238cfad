// Spares one process among a million. Each case takes about a second, and would never finish if
// every ending went through all that has been passed over.
import importance { Manager, ProcessId }
import random
import ./checks { Deadline, confirm }

const size = 1_000_000

fn end_one_at_a_time(edit phone: Manager, spared: ProcessId, others: [ProcessId]) {
  for other in others {
    reclaimed = phone.reclaim(1, sparing: spared)
    confirm(reclaimed.ended.map(ended => ended.process) == [other], "each call ends the next one")
  }
}

fn many_calls() {
  var phone = Manager()
  processes = List.filled_by(size, _ => phone.start("app", memory: 1))
  end_one_at_a_time(edit phone, processes[0], processes[1..])
  confirm(phone.members(:frozen) == [processes[0]], "only the first is left")
}

// The helpers' turn never comes, so no call has to look for them.
fn many_calls_with_helpers() {
  var phone = Manager()
  backup = phone.start("backup", :working, memory: 1)
  for _ in 0..size / 2 { phone.bind(backup, phone.start("helper", memory: 1)) }
  apps = List.filled_by(size / 2, _ => phone.start("app", :working, memory: 1))
  end_one_at_a_time(edit phone, backup, apps)
  confirm(phone.reclaim(size, sparing: backup).shortfall == size, "the helpers stay")
}

// A line of helpers is ahead of services that may be ended, in both of the turns that helpers have.
// Each of those services drops a worker to a lower rank as it goes.
fn one_call_past_helpers() {
  var phone = Manager()
  shop = phone.start("shop", :focused)
  backup = phone.start("backup", :working, memory: 1)
  var client = backup
  for at in 0..size / 2 {
    helper = phone.start("helper", memory: 1)
    if at % 2 == 0 { phone.bind(shop, helper, cap: :background) }
    phone.bind(client, helper)
    client = helper
  }

  kept = phone.members(:low_queue)
  for at in 0..size / 4 {
    service = phone.start("service", memory: 1)
    worker = phone.start("worker", memory: 1)
    phone.bind(if at % 2 == 0 { shop } else { backup }, service, cap: :background)
    phone.bind(service, worker)
    phone.bind(worker, service)
  }

  confirm(phone.reclaim(size, sparing: backup).shortfall == size / 2, "the services all go")
  confirm(phone.members(:low_queue) == kept, "the backup and its helpers keep their places")
}

// Each disk is passed over just before its ads are ended, which moves it to another turn.
fn one_call_past_helpers_that_move() {
  count = 100_000
  var phone = Manager()
  shop = phone.start("shop", :focused)
  backup = phone.start("backup", :working)
  for _ in 0..count { phone.bind(backup, phone.start("cache")) }
  for _ in 0..count {
    disk = phone.start("disk")
    first = phone.bind(backup, disk)
    ads = phone.start("ads", memory: 1)
    phone.bind(backup, ads, cap: :visible)
    phone.bind(ads, disk)
    phone.unbind(first)
    phone.bind(backup, disk)
    phone.bind(shop, disk, cap: :background)
  }

  deadline = Deadline()
  reclaimed = phone.reclaim(count, sparing: backup)
  deadline.confirm_met("the call doesn't pass the caches again for each disk")
  confirm(reclaimed.shortfall == 0, "enough is freed")
  confirm(reclaimed.ended.all(ended => ended.name == "ads"), "just the ads are ended")
}

// Adds a helper of the backup, and a service that may be ended, which binds that helper. The other
// steps are drawn, and decide what turn each has and where the ending moves the helper.
fn add_tangle(edit phone: Manager, edit rng: random.Rng, shop: ProcessId, backup: ProcessId) {
  helper = phone.start("helper")
  service = phone.start("service", memory: 1)
  var binding = phone.bind(backup, helper)
  phone.bind(if rng.chance(0.5) { shop } else { backup }, service, cap: :background)
  phone.bind(service, helper)
  for _ in 0..4 {
    match rng.below(5) {
      0..=1 => {
        phone.unbind(binding)
        binding = phone.bind(backup, helper)
      }
      2 => phone.bind(shop, helper, cap: :background)
      3 => phone.bind(helper, service, cap: :visible)
      else => {
        shown = if rng.chance(0.5) { helper } else { service }
        phone.set_visibility(shown, :working)
        phone.set_visibility(shown, :hidden)
      }
    }
  }
}

// Whatever the endings do to the helpers that have been passed over, a call passes the rest once.
fn one_call_through_tangles(edit rng: random.Rng, grace_period: Int) {
  var phone = Manager()
  phone.set_grace_period(grace_period)
  shop = phone.start("shop", :focused)
  backup = phone.start("backup", :working)
  for _ in 0..size / 2 {
    cache = phone.start("cache")
    if rng.chance(0.2) { phone.bind(shop, cache, cap: :background) }
    phone.bind(backup, cache)
  }

  for _ in 0..size / 5 { add_tangle(edit phone, edit rng, shop, backup) }

  deadline = Deadline()
  ended = phone.reclaim(size, sparing: backup).ended
  deadline.confirm_met("the call doesn't pass the caches again and again")
  confirm(ended.size == size / 5 and ended.all(each => each.name == "service"), "just services go")
}

fn main() {
  var rng = random.new(1)
  for grace_period in [0, 5000] { one_call_through_tangles(edit rng, grace_period) }
  one_call_past_helpers_that_move()
  many_calls()
  many_calls_with_helpers()
  one_call_past_helpers()
}
