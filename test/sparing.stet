// Spares one process among a million. Each case takes about a second, and would never finish if
// every ending went through all that has been passed over.
import importance { Manager, ProcessId }

const size = 1_000_000
const time_limit = 5s

fn confirm(holds: Bool, rule: Str) {
  if not holds { panic("expected that {rule}") }
}

fn end_one_at_a_time(edit phone: Manager, spared: ProcessId, others: [ProcessId]) {
  for other in others {
    reclaimed = phone.reclaim(1, sparing: spared)
    confirm(reclaimed.ended.map(ended => ended.process) == [other], "each call ends the next one")
  }
}

fn many_calls() {
  var phone = Manager()
  processes = List.filled_by(size, _ => phone.start("app", memory: 1))
  end_one_at_a_time(edit phone, processes[0], processes[1..])
  confirm(phone.members(:frozen) == [processes[0]], "only the first is left")
}

// The helpers' turn never comes, so no call has to look for them.
fn many_calls_with_helpers() {
  var phone = Manager()
  backup = phone.start("backup", :working, memory: 1)
  for _ in 0..size / 2 { phone.bind(backup, phone.start("helper", memory: 1)) }
  apps = List.filled_by(size / 2, _ => phone.start("app", :working, memory: 1))
  end_one_at_a_time(edit phone, backup, apps)
  confirm(phone.reclaim(size, sparing: backup).shortfall == size, "the helpers stay")
}

// A line of helpers is ahead of services that may be ended, in both of the turns that helpers have.
// Each of those services drops a worker to a lower rank as it goes.
fn one_call_past_helpers() {
  var phone = Manager()
  shop = phone.start("shop", :focused)
  backup = phone.start("backup", :working, memory: 1)
  var client = backup
  for at in 0..size / 2 {
    helper = phone.start("helper", memory: 1)
    if at % 2 == 0 { phone.bind(shop, helper, cap: :background) }
    phone.bind(client, helper)
    client = helper
  }

  kept = phone.members(:low_queue)
  for at in 0..size / 4 {
    service = phone.start("service", memory: 1)
    worker = phone.start("worker", memory: 1)
    phone.bind(if at % 2 == 0 { shop } else { backup }, service, cap: :background)
    phone.bind(service, worker)
    phone.bind(worker, service)
  }

  confirm(phone.reclaim(size, sparing: backup).shortfall == size / 2, "the services all go")
  confirm(phone.members(:low_queue) == kept, "the backup and its helpers keep their places")
}

// Each disk is passed over just before its ads are ended, which moves it to another turn.
fn one_call_past_helpers_that_move() {
  count = 100_000
  var phone = Manager()
  shop = phone.start("shop", :focused)
  backup = phone.start("backup", :working)
  for _ in 0..count { phone.bind(backup, phone.start("cache")) }
  for _ in 0..count {
    disk = phone.start("disk")
    first = phone.bind(backup, disk)
    ads = phone.start("ads", memory: 1)
    phone.bind(backup, ads, cap: :visible)
    phone.bind(ads, disk)
    phone.unbind(first)
    phone.bind(backup, disk)
    phone.bind(shop, disk, cap: :background)
  }

  deadline = Clock.monotonic() + time_limit
  reclaimed = phone.reclaim(count, sparing: backup)
  confirm(Clock.monotonic() < deadline, "the call doesn't pass the caches again for each disk")
  confirm(reclaimed.shortfall == 0, "enough is freed")
  confirm(reclaimed.ended.all(ended => ended.name == "ads"), "just the ads are ended")
}

fn main() {
  one_call_past_helpers_that_move()
  many_calls()
  many_calls_with_helpers()
  one_call_past_helpers()
}
