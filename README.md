# importance

A process manager, as a Stet package. It passes importance from visible apps to the services that they use, through chains and cycles, and decides who runs, who is frozen and who is ended.

It only decides, and uses no ports. Your program reports what happens, and carries out what `take_changes` and `reclaim` return.

## Using it
Add this folder to your project with `stet add DIR phone/importance`, and then:

```stet
import phone/importance { Manager }

fn main() {
  var phone = Manager()
  bank = phone.start("bank", :focused, memory: 180)
  keystore = phone.start("keystore", memory: 40)
  _ = phone.start("game", memory: 600)
  payment = phone.bind(bank, keystore)
  Console.print(phone.explain(keystore))  // bank (focused) -> keystore

  reclaimed = phone.reclaim(700)
  for ended in reclaimed.ended { Console.print("end {ended.name}") }  // end game
  Console.print("{reclaimed.shortfall} short")  // 100 short

  phone.unbind(payment)
  for change in phone.take_changes() {
    // bank: top_queue, and then keystore: frozen
    Console.print("{phone.name(change.process)}: {change.after.name}")
  }
}
```

demo/main.stet is a longer story, with a cap and a cycle. Run it with `stet build demo/main.stet -o tmp/demo && tmp/demo`.

| Visibility | Earns the rank | Which is placed in |
|-|-|-|
| `:focused` | `:focused` | `:top_queue` |
| `:visible` | `:visible` | `:normal_queue` |
| `:perceptible`, such as music | `:perceptible` | `:normal_queue` |
| `:working`, such as a backup | `:background` | `:low_queue` |
| `:hidden` | `:unneeded` | `:frozen` |

A binding passes its client's rank, or its cap if that's lower. A process has the highest rank that reaches it in this way from some process's visibility, including its own.

| Call | What it does |
|-|-|
| `start(name, visibility, memory)`, `stop(process)`, `has(process)` | Add, remove or look for a process. By default it's hidden, and its memory is 0. |
| `set_visibility(process, visibility)`, `set_memory(process, memory)` | Report a change. |
| `bind(client, service, cap)`, `unbind(binding)`, `is_bound(binding)` | Declare, withdraw or look for a use. The cap is a rank, and is optional. |
| `rank(process)`, `placement(process)`, `name(process)` | Read one process. |
| `chain(process)`, `explain(process)` | Give the chain that justifies its rank, as data or in words. |
| `members(placement)` | List a run queue, or the frozen processes. |
| `take_changes()` | List whom to move, freeze or thaw since the last call. |
| `next_to_end()`, `reclaim(wanted, up_to)` | Name or end the least important. By default `reclaim` stops after `:perceptible`, so check its `shortfall`. |

Given an id that's gone, `stop` and `unbind` return false, and a call that needs the process fails with `NoSuchProcess`.

## Speed
A change recomputes only the processes whose rank it raises or whose chain ran through it, and looks only at their bindings. It stops early at a service that has another client as good. The field `recomputed` counts that work. These times are from one run of bench/main.stet at each size.

| | 1,000 processes | 1,000,000 |
|-|-:|-:|
| Change a visibility, with three random bindings for each process | 1.1 µs | 6 µs |
| Replace a binding there | 0.4 µs | 3 µs |
| End a process there | 1.9 µs | 20 µs |
| Show and hide one client of a service that every process binds | 0.15 µs | 0.15 µs |
| Raise and drop one cycle of all the processes, for each member | 0.06 µs | 0.05 µs |

## What's proved, and what's tested
A graph is *settled* when every service has at least what its bindings pass, and every inherited rank comes from a stronger client. **That each change leaves the graph settled is only tested,** on random changes. Of a settled graph, proved.stet proves that:
- Every process has exactly the rank that a full recalculation gives it.
- A group of hidden processes that gets no importance from outside is frozen, however its members bind each other.
- Whatever an app that isn't hidden reaches through bindings with no cap ranks at least as high as the app, and isn't frozen.

These are proved of the code itself:
- The rule for a cap gives the lower of the client's rank and the cap. Only the rank `:unneeded` is frozen, and a higher rank never earns a worse queue.
- `reclaim` reports no ending above the rank that you allow, none after enough is free, and a shortfall that's exactly what those endings leave wanting.
- The allocator behind the ids never revives one that it has released. That each call checks and releases its ids is only tested.

The rest is only tested, mostly by comparing each step of generated runs with a plain model that recalculates everything (tests/agreement.tests). That covers ranks, chains, queues, reported changes, and that no process is ended while a less important one remains. Examples test that a change stays local, and test/large.stet runs a million processes. Indexes and arithmetic that the compiler can't prove safe are checked at run time.
