// Hands a service with a crowd of clients from one app to another, many times over. That takes a
// fraction of a second, or minutes if each handover looks through the crowd.
import importance { Manager }

const size = 100_000
const time_limit = 5s

fn confirm(holds: Bool, rule: Str) {
  if not holds { panic("expected that {rule}") }
}

fn reclaim_past_callbacks() {
  var phone = Manager()
  service = phone.start("service")
  for _ in 0..size {
    worker = phone.start("worker")
    phone.bind(service, worker)
    phone.bind(worker, service)
  }

  for _ in 0..size {
    phone.bind(phone.start("app", :perceptible, memory: 1), service)
  }

  deadline = Clock.monotonic() + time_limit
  confirm(phone.reclaim(size).ended.size == size, "just the apps are ended")
  confirm(
    Clock.monotonic() < deadline,
    "ending the apps doesn't look through the workers each time",
  )
}

fn main() { reclaim_past_callbacks() }
