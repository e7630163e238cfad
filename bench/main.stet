// Times the manager on ordinary graphs and on awkward ones, and panics at a wrong answer. Its
// argument is the number of processes.
import importance { BindingId, Manager, ProcessId, Rank, Visibility }
import random

const default_size = 1000
const repeats = 100_000

fn timed<E>(title: Str, count: Int, work: fn() fails E) fails E {
  start = Clock.monotonic()
  work()
  nanoseconds = (Clock.monotonic() - start).micros() * 1000 / count
  Console.print("{nanoseconds.with_commas().pad_start(10)} ns  {title}")
}

fn start_many(edit phone: Manager, count: Size, visibility: Visibility) -> List<ProcessId> {
  List.filled_by(count, _ => phone.start("app", visibility, memory: 1))
}

fn bind_at_random(edit phone: Manager, edit rng: random.Rng, processes: [ProcessId]) -> BindingId {
  client = processes[rng.below(processes.size)]
  service = processes[rng.below(processes.size)]
  cap = if rng.chance(0.5) { Rank.focused } else { Rank.all[rng.below(Rank.all.size)] }
  phone.bind(client, service, cap)
}

fn random_graph(size: Size) {
  var phone = Manager(), rng = random.new(1)
  processes = start_many(edit phone, size, :hidden)
  var bindings = List.filled_by(3 * size, _ => bind_at_random(edit phone, edit rng, processes))
  apps = processes[..size.ceil_div(10)]
  for at, app in apps {
    phone.set_visibility(app, Visibility.all[at % Visibility.all.size])
  }

  timed(
    "random graph: change a visibility",
    repeats,
    () => for _ in 0..repeats {
      visibility = Visibility.all[rng.below(Visibility.all.size)]
      phone.set_visibility(apps[rng.below(apps.size)], visibility)
    },
  )

  timed(
    "random graph: replace a binding",
    repeats,
    () => for _ in 0..repeats {
      at = rng.below(bindings.size)
      phone.unbind(bindings[at])
      bindings[at] = bind_at_random(edit phone, edit rng, processes)
    },
  )

  timed("random graph: end a process", size, () => end_all(edit phone, size))
}

fn end_all(edit phone: Manager, count: Size) {
  if phone.reclaim(count, up_to: :focused).ended.size != count { panic("a process was left") }
}

fn one_cycle(size: Size) {
  var phone = Manager()
  ring = start_many(edit phone, size, :hidden)
  for at, service in ring { phone.bind(service, ring[(at + 1) % size]) }
  rounds = repeats.ceil_div(size)
  timed(
    "one cycle: rise and fall, for each member",
    rounds * size,
    () => for _ in 0..rounds { show_and_hide(edit phone, ring[0], ring[size - 1]) },
  )
}

fn show_and_hide(edit phone: Manager, app: ProcessId, service: ProcessId) {
  for visibility in [Visibility.focused, :hidden] {
    phone.set_visibility(app, visibility)
    if phone.rank(service) != visibility.rank { panic("a service didn't follow its client") }
  }
}

fn popular_service(size: Size) {
  var phone = Manager()
  service = phone.start("service", memory: 1)
  apps = start_many(edit phone, size, :hidden)
  for app in apps { phone.bind(app, service) }
  timed(
    "one service, all clients idle: show and hide one",
    repeats,
    () => for n in 0..repeats { show_and_hide(edit phone, apps[n % size], service) },
  )

  for app in apps { phone.set_visibility(app, :visible) }
  for helper in start_many(edit phone, size, :hidden) { phone.bind(service, helper) }
  timed(
    "one service, as many helpers as clients: end a client",
    size,
    () => end_all(edit phone, size),
  )
}

fn held_apps(size: Size) {
  var phone = Manager()
  apps = start_many(edit phone, size, :visible)
  timed(
    "one hold each: take it and hide",
    size,
    () => for at, app in apps {
      phone.take_hold(app, "job", at + 1)
      phone.set_visibility(app, :hidden)
    },
  )

  timed(
    "one hold each: run one out",
    size,
    () => for time in 1..=size {
      expired = phone.advance_to(time)
      if expired.size != 1 { panic("a hold didn't run out at its end") }
    },
  )
}

fn main() -> u8 {
  argument = match Env.args() {
    [] => some(default_size)
    [word] => word.to_int()
    else => none
  }

  if argument is some(number) and number > 0 and Size.of(number) is some(size) {
    random_graph(size)
    one_cycle(size)
    popular_service(size)
    held_apps(size)
    return 0
  }

  Log.line("usage: bench [PROCESSES]")
  2
}
