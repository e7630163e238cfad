// A payment on a simulated phone. The bank's helpers look idle, and two of them bind each other.
import importance { Manager }

// A real host would set the scheduler's priorities and the freezer here.
fn apply_changes(edit phone: Manager) {
  for change in phone.take_changes() {
    name = phone.name(change.process)
    Console.print(
      "  {name.pad_end(10)}{change.after.name.pad_end(14)}{phone.explain(change.process)}"
    )
  }
}

fn free_memory(edit phone: Manager, megabytes: Size) {
  reclaimed = phone.reclaim(megabytes)
  for ended in reclaimed.ended {
    Console.print("  ended {ended.name} ({ended.rank.name}), freeing {ended.memory} MB")
  }

  if reclaimed.shortfall > 0 { Console.print("  still {reclaimed.shortfall} MB short") }
  apply_changes(edit phone)
}

fn main() {
  Console.print("A payment begins")
  var phone = Manager()
  bank = phone.start("bank", :focused, memory: 180)
  payments = phone.start("payments", memory: 90)
  keystore = phone.start("keystore", memory: 40)
  receipts = phone.start("receipts", memory: 30)
  _ = phone.start("music", :perceptible, memory: 120)
  _ = phone.start("game", memory: 600)
  payment = phone.bind(bank, payments)
  phone.bind(payments, keystore)
  phone.bind(keystore, payments)
  phone.bind(bank, receipts, cap: :background)
  apply_changes(edit phone)

  Console.print("The phone needs 800 MB")
  free_memory(edit phone, 800)

  Console.print("The payment is over")
  phone.unbind(payment)
  apply_changes(edit phone)

  Console.print("The phone needs 100 MB")
  free_memory(edit phone, 100)
}
