// Takes a cycle of a million processes through every call, which would overflow the stack or never
// finish if any of them recursed or were quadratic.
import importance { Manager }
import ./checks { confirm }

const size = 1_000_000

fn main() {
  var phone = Manager()
  ring = List.filled_by(size, _ => phone.start("service", memory: 1))
  bank = phone.start("bank", :focused)
  payment = phone.bind(bank, ring[0])
  for at, service in ring { phone.bind(service, ring[(at + 1) % size]) }
  confirm(phone.members(:top_queue).size == size + 1, "the whole cycle runs")
  confirm(phone.chain(ring[size - 1]).links.size == size, "the chain has every link")
  confirm(phone.explain(ring[size - 1]).count("->") == size, "the explanation has every link")
  confirm(phone.take_changes().size == size + 1, "every process is reported")
  confirm(phone.reclaim(size).ended.is_empty(), "the cycle survives the payment")

  // These would never finish if a change looked at the part of the graph that it doesn't affect.
  before = phone.recomputed
  for service in ring {
    clock = phone.start("clock", :working)
    binding = phone.bind(clock, service)
    phone.bind(clock, bank)
    phone.set_visibility(clock, :visible)
    phone.unbind(binding)
    confirm(phone.next_to_end() == clock and phone.stop(clock), "the clock is the least important")
  }

  confirm(phone.recomputed - before == 2 * size, "only the clocks are recomputed")

  phone.unbind(payment)
  confirm(phone.take_changes().count(change => change.after == :frozen) == size, "it all freezes")
  confirm(phone.reclaim(size + 1).ended.size == size and phone.has(bank), "only the bank is left")

  // Half a million helpers are older than their apps, and each has to wait for its own.
  helpers = List.filled_by(size / 2, _ => phone.start("helper", memory: 1))
  for helper in helpers { phone.bind(bank, helper, cap: :perceptible) }
  for helper in helpers {
    phone.bind(phone.start("music", :perceptible, memory: 1), helper)
  }

  confirm(phone.reclaim(size / 2).ended.all(ended => ended.name == "music"), "the apps go first")
  confirm(phone.reclaim(size).ended.size == size / 2, "their helpers follow")
}
