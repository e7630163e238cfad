// A phone on which a payment has just begun.
import importance { Hold, Manager, ProcessId }

// The hold is the one that the bank should have been given.
pub data Payment {
  bank: ProcessId,
  keystore: ProcessId,
  network: ProcessId,
  game: ProcessId,
  hold: Hold,
}

// A focused bank uses a keystore, which is in a cycle with the network, and a game is hidden. At
// 1000, the bank takes a hold for 30,000.
pub fn start_payment(edit phone: Manager) -> Payment {
  bank = phone.start("bank", :focused, memory: 180)
  keystore = phone.start("keystore", memory: 40)
  network = phone.start("network", memory: 30)
  game = phone.start("game", memory: 600)
  phone.bind(bank, keystore)
  phone.bind(keystore, network)
  phone.bind(network, keystore)
  expect phone.now == 0 and phone.advance_to(1000) == []

  id = phone.take_hold(bank, "payment", 30_000)
  hold = Hold { id, process: bank, reason: "payment", rank: :visible, end: 31_000 }
  Payment { bank, keystore, network, game, hold }
}
