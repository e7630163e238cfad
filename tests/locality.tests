import importance { Manager, ProcessId }

// Starts a chain of a hundred hidden services, and returns the first.
fn start_chain(edit phone: Manager) -> ProcessId {
  services = List.filled_by(100, _ => phone.start("service"))
  for at in 1..services.size { phone.bind(services[at - 1], services[at]) }
  services[0]
}

test "an app that comes and goes leaves a more important app's services alone" {
  var phone = Manager()
  services = start_chain(edit phone)
  phone.bind(phone.start("bank", :focused), services)
  before = phone.recomputed
  clock = phone.start("clock")
  binding = phone.bind(clock, services)
  phone.set_visibility(clock, :visible)
  phone.set_visibility(clock, :working)
  phone.unbind(binding)
  expect phone.recomputed - before == 2
}

test "a service that has another client as good doesn't disturb its own services" {
  var phone = Manager()
  services = start_chain(edit phone)
  binding = phone.bind(phone.start("bank", :visible), services)
  phone.bind(phone.start("shop", :visible), services)
  before = phone.recomputed
  phone.unbind(binding)
  expect phone.recomputed - before == 1
}

test "a change above a cap stops at the cap" {
  var phone = Manager()
  services = start_chain(edit phone)
  bank = phone.start("bank", :focused)
  phone.bind(bank, services, cap: :background)
  before = phone.recomputed
  phone.set_visibility(bank, :visible)
  phone.set_visibility(bank, :focused)
  expect phone.recomputed - before == 2
}

test "a chain that rises or falls is recomputed once" {
  var phone = Manager()
  services = start_chain(edit phone)
  phone.set_visibility(services, :focused)
  expect phone.recomputed == 100

  phone.set_visibility(services, :hidden)
  expect phone.recomputed == 200
}
