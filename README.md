# importance

A process manager, as a Stet package. It passes importance from visible apps to the services that they use, through chains and cycles, and decides who runs, who is frozen and who is ended.

It only decides, and uses no ports. Your program reports what happens, and carries out what `take_changes` and `reclaim` return. It also moves the clock.

## Using it
Add this folder to your project with `stet add DIR phone/importance`, and then:

```stet
import phone/importance { Manager }

fn main() {
  var phone = Manager()
  bank = phone.start("bank", :focused, memory: 180)
  keystore = phone.start("keystore", memory: 40)
  _ = phone.start("game", memory: 600)
  payment = phone.bind(bank, keystore)
  Console.print(phone.explain(keystore))  // bank (focused) -> keystore

  reclaimed = phone.reclaim(700)
  for ended in reclaimed.ended { Console.print("end {ended.name}") }  // end game
  Console.print("{reclaimed.shortfall} short")  // 100 short

  phone.unbind(payment)
  for change in phone.take_changes() {
    // bank: top_queue, and then keystore: frozen
    Console.print("{phone.name(change.process)}: {change.after.name}")
  }
}
```

demo/main.stet is a longer story, with a cap and a cycle. Run it with `stet build demo/main.stet -o tmp/demo && tmp/demo`.

| Visibility | Earns the rank | Which is placed in |
|-|-|-|
| `:focused` | `:focused` | `:top_queue` |
| `:visible` | `:visible` | `:normal_queue` |
| `:perceptible`, such as music | `:perceptible` | `:normal_queue` |
| `:working`, such as a backup | `:background` | `:low_queue` |
| `:hidden` | `:unneeded` | `:frozen` |

A binding passes its client's rank, or its cap if that's lower. A process has the highest rank that reaches it in this way from some process's visibility or hold, including its own.

| Call | What it does |
|-|-|
| `start(name, visibility, memory)`, `stop(process)`, `has(process)` | Add, remove or look for a process. By default it's hidden, and its memory is 0. |
| `set_visibility(process, visibility)`, `set_memory(process, memory)` | Report a change. |
| `bind(client, service, cap)`, `unbind(binding)`, `is_bound(binding)` | Declare, withdraw or look for a use. The cap is a rank, and is optional. |
| `rank(process)`, `placement(process)`, `name(process)` | Read one process. |
| `chain(process)`, `explain(process)` | Give the chain that justifies its rank, as data or in words. |
| `members(placement)` | List a run queue, or the frozen processes. |
| `take_changes()` | List whom to move, freeze or thaw since the last call. |
| `next_to_end()`, `reclaim(wanted, up_to, sparing)` | Name or end the least important. `sparing` is optional, and names a process that this call won't end. By default `reclaim` stops after `:perceptible`, so check its `shortfall`. |

An app, which is any process that's held or isn't hidden, is ended before the hidden helpers that it reaches through bindings with no cap, unless they have a hold other than grace, or both are in grace. NOTES.md gives the whole order among equals.

## Sparing a process
When you ask for memory, you can name the process that it's for.

```stet
var phone = Manager()
backup = phone.start("backup", :working, memory: 100)
_ = phone.start("sync", :working, memory: 50)
_ = phone.start("game", memory: 600)

reclaimed = phone.reclaim(650, sparing: backup)
for ended in reclaimed.ended { Console.print("end {ended.name}") }  // end game, and then end sync
```

That call passes over the spared process, and ends the others in the usual order. It also passes over every process in the spared one's chain, and the hidden helpers of each app among them, whether those have no hold or are in grace. So sparing a backup's writer keeps the backup too, and the spared process never loses its rank. They all keep their places, so a later call may end them, and `next_to_end` may still name one. Naming a process that's gone is the same as naming none.

Check the `shortfall`, since what's passed over frees nothing, and nothing that outranks the spared process is ended, whatever `up_to` is. Sparing the backup never costs the user their music, and sparing a frozen process ends only frozen ones.

## Holds
A hold lets an app finish something off screen. Until its end, it counts like a visibility that earns its rank.

```stet
var phone = Manager()
bank = phone.start("bank", :focused)
keystore = phone.start("keystore")
phone.bind(bank, keystore)
phone.take_hold(bank, "payment", 30_000)
phone.set_visibility(bank, :hidden)
Console.print(phone.explain(keystore))  // bank (held for payment until 30000) -> keystore

for hold in phone.advance_to(30_000) { Console.print("{hold.reason} ran out") }  // payment ran out
```

| Call | What it does |
|-|-|
| `take_hold(process, reason, duration, rank)` | Take a hold, and return its id. It gets the lowest of the optional rank, `:visible`, and what the process's own visibility earns now. It fails with `NoSuchProcess`, or with `HoldRefused.unneeded` or `HoldRefused.duration_not_positive`. |
| `hold(id)`, `release(id)` | Read a hold, which is none once it's gone, or remove it early. |
| `now`, `next_hold_end()` | Give the time, which starts at 0, or when the next hold ends, if any. |
| `advance_to(time)` | Move the clock, and list the holds that ran out, by their end and then in the order taken. One that's taken at 100 for 50 is gone at 150. An earlier time fails with `EarlierTime`. |
| `set_grace_period(period)` | From now on, give a process that becomes hidden a `:background` hold for this long, with the reason "grace". Hiding it again doesn't renew that, and any other visibility removes it unreported. The default, 0, is none. |

A hold counts from `now`, so move the clock before you take one or hide an app. Memory pressure goes by rank, so by default it leaves a `:visible` hold, and may end a lower one. Stopping or ending a process removes its holds, which are never reported as run out. `reclaim` lists them in each ended process's `cut_short`.

A process is *in grace* if it's hidden and grace is its only hold. Among `:background` processes, those in grace are ended first, beginning with the one that has been so longest, so leaving a game doesn't cost the user a backup. But one in grace waits, as a hidden helper does, while another process that isn't frozen binds it with no cap. That includes a game that its own helper binds, and then the backup is ended before the game.

Times and durations are whole milliseconds. The clock's limit is `last_time`, which is 2^63 - 1, or 292 million years. A hold or grace that would end later ends then. At that very time there's no grace, and `take_hold` fails with `HoldRefused.no_time_left`.

## What a host has to know
- **Names and reasons go into `explain` as given, with no escaping.** A process named `a -> b` reads like two processes, and a newline starts a new line. If apps choose those words, escape them first, or use `chain`.
- **A process of size 0 is still ended.** It goes before any more important process, even though ending it frees nothing. That's the default size, so give each process its real one.
- **You aren't told which clients lost a service.** Stopping or ending a process removes its bindings in both directions, and nothing restarts it. Neither `reclaim` nor `take_changes` lists those bindings, so keep your own list if you need to tell the clients. `is_bound` says whether a binding still exists.
- **A change above a cap can still recompute what's below it.** Say that an app binds a helper, which binds a service with a cap of `:background`. When the app goes from focused to visible, the service and all that has its rank from it may be recomputed, though none of their ranks change.
- **A process with few clients that binds very many others can make a small change slow.** If it has fewer than 16 clients at its rank, and loses its chain for a longer one, the manager goes through every binding from it, even if none of those processes has its rank from it.
- **An id can outlive what it names.** Given one that's gone, `stop`, `unbind` and `release` return false, and a call that needs the process fails with `NoSuchProcess`.
- **A program should have one Manager.** Nothing ties an id to its Manager, so an id that another Manager or a copy issued may name the wrong process, binding or hold.

## Speed
A change recomputes only the processes whose rank it raises or whose chain ran through it, and looks only at their bindings. The field `recomputed` counts those processes.

It usually stops early at a service that has another client which passes the same rank by a chain that's no longer. If the others' chains are all longer, everything whose chain ran through the service may be recomputed, though no rank changes. So a run of changes, or one `reclaim`, can take quadratic time. If each app has a helper that binds the previous app's helper, ending 1,000 apps takes 0.04 s, and ending 10,000 takes 4 s.

A service's clients don't make a small change slow, since the search through them stops once it has cost about as much as recomputing what the service supports. Showing and hiding a keyboard that 100,000 apps bind, 100,000 times, takes 0.03 s, and it's as quick if the keyboard binds them back.

Taking, releasing or running out a hold is one such change, plus a search in sorted indexes, so moving the clock never goes through the holds that are waiting. A move costs the sum of its holds' changes, and so can be quadratic too. If 10,000 held apps bind each other in a line, and their holds run out from its far end, one move past them all takes 4 s.

Passing over a process takes constant time, so a million calls that each end one other take 0.1 s. Within a call, nothing is passed over again unless an ending has moved it. A call that reaches the spared process's rank goes along the part of its chain that has that rank, which takes 0.05 s for a million links. If it then runs out of others and reaches the turn of those that wait as helpers do, it goes through the helpers of the apps there and their bindings, which takes 0.2 s for a million. Each such call does that again, so 10,000 of them take 2 s along 10,000 links, and 6 s past 10,000 helpers.

These times are from one run of bench/main.stet at each size.

| | 1,000 processes | 1,000,000 |
|-|-:|-:|
| Change a visibility, with three random bindings for each process | 1.0 µs | 11 µs |
| Replace a binding there | 0.4 µs | 4 µs |
| End a process there | 1.5 µs | 25 µs |
| Show and hide one client of a service that every process binds | 0.19 µs | 0.13 µs |
| Raise and drop one cycle of all the processes, for each member | 0.07 µs | 0.07 µs |
| Take a hold on each process and hide it | 0.18 µs | 0.26 µs |
| Run one of those holds out | 0.24 µs | 0.38 µs |

## What's proved, and what's tested
These are proved of the calls above, for any Manager and after any sequence of calls. The claims are in importance.stet and proved.stet, and terms.stet defines their terms.
- **Ranks.** `rank` gives exactly what a full recalculation from the visibilities, bindings and holds in force would. `start`, `stop`, `set_visibility`, `bind` and `unbind` change just the visibilities and bindings that they say, and fail only if they're given a process that doesn't exist. The calls for holds change no visibility or binding.
- **Holds.** `take_hold` gives the rank and end described above, and is refused in just those cases, with nothing changed. No call renews or raises a hold, gives one to a process that was already hidden, or gives one a higher rank than its process's visibility had earned. A hold goes only when it's released or runs out, when its process goes, or, if it's grace, when its process is shown.
- **The clock.** No hold is in force at or after its end. `advance_to` refuses only an earlier time, and removes and reports just the holds that are due, in order. `next_hold_end` is the soonest end. If every process is hidden, all are frozen once the last hold has run out.
- **Grace.** A process gets it just when it becomes hidden, for the period that's set then. Any other visibility removes that hold and no other.
- **Cycles.** However a group of processes bind each other, none ranks higher than their own visibilities and holds and their outside clients allow. A hidden group with no holds whose outside clients have left is frozen.
- **Ending.** Each process that `reclaim` ends is a least important one at that moment, and is no higher than `up_to`. It stops once enough is free. With nothing spared, it falls short only if all that's left outranks `up_to`. `next_to_end` names a least important process, however high its rank, unless there are no processes.
- **The report.** `reclaim` lists just the processes that it ended, each with just its holds in the order taken. Its shortfall is exact.
- **Sparing.** `reclaim` never ends the process that it spares, or changes its rank, visibility or holds, or which processes are in its chain. It ends none of those, nor a hidden process with no hold but grace while an app among them reaches it through bindings with no cap. The other rules here still hold. The call falls short only if nothing else may be ended: each process that's left outranks `up_to`, outranks the spared one, or is one of those that it passes over.
- **Names and sizes.** `name` and `reclaim` give the name that a process was started with, and `reclaim` counts and reports the size that it was last given.
- **Helpers.** An app, such as a held process, isn't frozen. Whatever it reaches through bindings with no cap ranks at least as high, and isn't frozen either. While the app lives, `reclaim` doesn't end such a helper and `next_to_end` doesn't name it, provided that the helper is hidden and has no hold, or is in grace while the app isn't. One call may end the app and then its helpers.
- **Chains.** `chain` starts at a process that has its rank by its own visibility or by the hold that it names, follows bindings that exist, and passes exactly the rank of each process along it. A process's own visibility is its chain if that's enough, and otherwise one of its holds is, if that's enough: the one that ends last, and then the first taken.
- **Queues.** `placement` and `members` agree with the ranks. `take_changes` lists just the processes that still exist and whose placement differs from the one last reported, with both placements. Only the rank `:unneeded` is frozen, and a higher rank never earns a worse queue.
- **Ids.** A Manager never issues the same id twice, and one that's gone never comes back.

The proofs cover calls that return. Only `chain` is proved to end, and indexes and arithmetic that the compiler can't prove safe are checked at run time.

The proofs take the policy as given, so these choices are only tested:
- Which rank a visibility earns, and which queue a running process gets (core/ranks.stet).
- What an argument is if you leave it out: that `bind` has no cap, that `take_hold` asks for `:visible`, and that `reclaim` stops after `:perceptible`. So it's proved that `reclaim` keeps to its limit, but only tested that the default limit protects what's on screen.

These are only tested too:
- That a change recomputes only what it affects. Generated runs check which processes are recomputed, and how often (core/ranking.tests). test/large.stet would never finish if a small change looked at a million processes, nor test/many_holds.stet if one went through a million holds, nor test/sparing.stet if each ending went through a spared app's helpers, and test/crowds.stet fails if small changes around a service keep looking through its clients.
- The order of ending among equals, which each step of generated runs compares with a plain version (tests/support/order.tests). That includes that those in grace go before a backup, the order when a process is spared or one that's gone is named, and that whatever is passed over keeps its place.
- That one long move leaves the same chains, changes and order of ending as many short ones (tests/clock.tests).
- The order of `members`, that it and `take_changes` list nobody twice, the order of the processes and their ranks in `reclaim`'s report, that it lists no hold twice, and the words of `explain`.

tests/agreement.tests also compares the proved rules with a plain model that shares no code with the package. A program that imports the package proves some of its internal requirements again, which adds about a minute to its first `stet prove`.
