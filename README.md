# importance

A process manager, as a Stet package. It passes importance from visible apps to the services that they use, through chains and cycles, and decides who runs, who is frozen and who is ended.

It only decides, and uses no ports. Your program reports what happens, and carries out what `take_changes` and `reclaim` return.

## Using it
Add this folder to your project with `stet add DIR phone/importance`, and then:

```stet
import phone/importance { Manager }

fn main() {
  var phone = Manager()
  bank = phone.start("bank", :focused, memory: 180)
  keystore = phone.start("keystore", memory: 40)
  _ = phone.start("game", memory: 600)
  payment = phone.bind(bank, keystore)
  Console.print(phone.explain(keystore))  // bank (focused) -> keystore

  reclaimed = phone.reclaim(700)
  for ended in reclaimed.ended { Console.print("end {ended.name}") }  // end game
  Console.print("{reclaimed.shortfall} short")  // 100 short

  phone.unbind(payment)
  for change in phone.take_changes() {
    // bank: top_queue, and then keystore: frozen
    Console.print("{phone.name(change.process)}: {change.after.name}")
  }
}
```

demo/main.stet is a longer story, with a cap and a cycle. Run it with `stet build demo/main.stet -o tmp/demo && tmp/demo`.

| Visibility | Earns the rank | Which is placed in |
|-|-|-|
| `:focused` | `:focused` | `:top_queue` |
| `:visible` | `:visible` | `:normal_queue` |
| `:perceptible`, such as music | `:perceptible` | `:normal_queue` |
| `:working`, such as a backup | `:background` | `:low_queue` |
| `:hidden` | `:unneeded` | `:frozen` |

A binding passes its client's rank, or its cap if that's lower. A process has the highest rank that reaches it in this way from some process's visibility, including its own.

| Call | What it does |
|-|-|
| `start(name, visibility, memory)`, `stop(process)`, `has(process)` | Add, remove or look for a process. By default it's hidden, and its memory is 0. |
| `set_visibility(process, visibility)`, `set_memory(process, memory)` | Report a change. |
| `bind(client, service, cap)`, `unbind(binding)`, `is_bound(binding)` | Declare, withdraw or look for a use. The cap is a rank, and is optional. |
| `rank(process)`, `placement(process)`, `name(process)` | Read one process. |
| `chain(process)`, `explain(process)` | Give the chain that justifies its rank, as data or in words. |
| `members(placement)` | List a run queue, or the frozen processes. |
| `take_changes()` | List whom to move, freeze or thaw since the last call. |
| `next_to_end()`, `reclaim(wanted, up_to)` | Name or end the least important. By default `reclaim` stops after `:perceptible`, so check its `shortfall`. |

An app, which is any process that isn't hidden, is ended before the hidden helpers that it reaches through bindings with no cap. NOTES.md gives the whole order among equals.

Given an id that's gone, `stop` and `unbind` return false, and a call that needs the process fails with `NoSuchProcess`. Nothing ties an id to its Manager, so one from another Manager may name the wrong process or binding.

## Speed
A change recomputes only the processes whose rank it raises or whose chain ran through it, and looks only at their bindings. The field `recomputed` counts those processes.

It usually stops early at a service that has another client which passes the same rank by a chain that's no longer. If the others' chains are all longer, everything whose chain ran through the service is recomputed, though no rank changes. So a run of changes, or one `reclaim`, can take quadratic time. If each app has a helper that binds the previous app's helper, ending 1,000 apps takes 0.04 s, and ending 10,000 takes 4 s.

These times are from one run of bench/main.stet at each size.

| | 1,000 processes | 1,000,000 |
|-|-:|-:|
| Change a visibility, with three random bindings for each process | 0.7 µs | 7 µs |
| Replace a binding there | 0.25 µs | 3 µs |
| End a process there | 1 µs | 22 µs |
| Show and hide one client of a service that every process binds | 0.11 µs | 0.11 µs |
| Raise and drop one cycle of all the processes, for each member | 0.03 µs | 0.03 µs |

## What's proved, and what's tested
These are proved of the calls above, for any Manager and after any sequence of calls. The claims are in importance.stet and proved.stet, and rules.stet defines their terms.
- **Ranks.** `rank` gives exactly what a full recalculation from the visibilities and bindings would. `start`, `stop`, `set_visibility`, `bind` and `unbind` change just the visibilities and bindings that they say, and fail only if they're given a process that doesn't exist.
- **Cycles.** However a group of processes bind each other, none ranks higher than their own visibilities and their outside clients allow. A hidden group whose outside clients have left is frozen.
- **Ending.** Each process that `reclaim` ends is a least important one at that moment, and is no higher than `up_to`. `next_to_end` names such a process too, if there are any processes. `reclaim` reports just the processes that it ended, and falls short only if all that's left outranks `up_to`. It stops once enough is free, and its shortfall is exact.
- **Names and sizes.** `name` and `reclaim` give the name that a process was started with, and `reclaim` counts and reports the size that it was last given.
- **Helpers.** Whatever an app reaches through bindings with no cap ranks at least as high as the app, and isn't frozen. If it's hidden, `reclaim` doesn't end it and `next_to_end` doesn't name it.
- **Chains.** `chain` starts at a process that has its rank by its own visibility, follows bindings that exist, and passes exactly the rank of each process along it.
- **Queues.** `placement` and `members` agree with the ranks. `take_changes` lists every process whose placement differs from the one last reported, with both placements, and no other. Only the rank `:unneeded` is frozen, and a higher rank never earns a worse queue.
- **Ids.** A new id has never been issued before, and one that's gone never comes back.

The proofs cover calls that return. Only `chain` is proved to end, and indexes and arithmetic that the compiler can't prove safe are checked at run time. The claims read the two tables in core/ranks.stet, so which rank a visibility earns, and which queue a running process gets, are only tested.

These are only tested too:
- That a change recomputes only what it affects. Generated runs check which processes are recomputed, and how often (core/ranking.tests). test/large.stet would never finish if a small change looked at a million processes, and test/crowds.stet fails if handing a service from one app to another keeps looking through its other clients.
- The order of ending among equals, which each step of generated runs compares with a plain version (tests/order.tests).
- The order of `members`, that it and `take_changes` list nobody twice, the order and ranks in `reclaim`'s report, and the words of `explain`.

tests/agreement.tests also compares the proved rules with a plain model that shares no code with the package. A program that imports the package proves some of its internal requirements again, which adds 15 to 30 seconds to its first `stet prove`.
