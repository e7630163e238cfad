// Takes a cycle of a million processes through every call, which would overflow the stack or never
// finish if any of them recursed or were quadratic.
import importance { Manager }

const size = 1_000_000

fn confirm(holds: Bool, rule: Str) {
  if not holds { panic("expected that {rule}") }
}

fn main() {
  var phone = Manager()
  ring = List.filled_by(size, _ => phone.start("service", memory: 1))
  bank = phone.start("bank", :focused)
  payment = phone.bind(bank, ring[0])
  for at, service in ring { phone.bind(service, ring[(at + 1) % size]) }
  confirm(phone.members(:top_queue).size == size + 1, "the whole cycle runs")
  confirm(phone.chain(ring[size - 1]).links.size == size, "the chain has every link")
  confirm(phone.explain(ring[size - 1]).count("->") == size, "the explanation has every link")
  confirm(phone.take_changes().size == size + 1, "every process is reported")
  confirm(phone.reclaim(size).ended.is_empty(), "the cycle survives the payment")

  phone.unbind(payment)
  confirm(phone.take_changes().count(change => change.after == :frozen) == size, "it all freezes")
  confirm(phone.reclaim(size + 1).ended.size == size and phone.has(bank), "only the bank is left")
}
