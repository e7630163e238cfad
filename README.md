# importance

This Stet package decides which processes on a device should run, which should be frozen, and which should be ended when memory runs short.

A process that looks idle may still matter. A banking app needs its keystore to survive a payment, even though the keystore is never on screen. So the package passes importance from each app to the services that it uses, and on to the services that those use. It takes that importance back when the app leaves, even if the services use each other in a cycle.

The package only decides, and uses no ports. Your program, which this page calls the *host*, reports what happens, moves the clock, and carries out the decisions.

## Using it
Add this folder to your project with `stet add DIR phone/importance`. Then make one `Manager`, and use it in three ways:
1. Report each process that starts or stops, how visible it is, and which others it uses.
2. After a batch of reports, call `take_changes`, and move, freeze or thaw each process that it lists.
3. When memory is short, call `reclaim`, and end each process that it lists.

Each example on this page is a whole program, and its comments show what it prints.

```stet
import phone/importance { Manager }

fn main() {
  var phone = Manager()
  bank = phone.start("bank", :focused, memory: 180)
  keystore = phone.start("keystore", memory: 40)
  _ = phone.start("game", memory: 600)
  payment = phone.bind(bank, keystore)
  Console.print(phone.explain(keystore))  // bank (focused) -> keystore

  reclaimed = phone.reclaim(700)
  for ended in reclaimed.ended { Console.print("end {ended.name}") }  // end game
  Console.print("{reclaimed.shortfall} short")                        // 100 short

  phone.unbind(payment)
  for change in phone.take_changes() {
    // bank: top_queue, and then keystore: frozen
    Console.print("{phone.name(change.process)}: {change.after.name}")
  }
}
```

demo/main.stet is a longer story. Run it with `stet build demo/main.stet -o tmp/demo && tmp/demo`.

### Ranks and bindings
A process's *visibility* is what the user can tell of it. That earns it a *rank*, which says how important it is, and the rank decides its *placement*, which is a run queue or the freezer.

| Visibility | Earns the rank | Which is placed in |
|-|-|-|
| `:focused` | `:focused` | `:top_queue` |
| `:visible` | `:visible` | `:normal_queue` |
| `:perceptible`, such as music | `:perceptible` | `:normal_queue` |
| `:working`, such as a backup | `:background` | `:low_queue` |
| `:hidden` | `:unneeded` | `:frozen` |

A *binding* declares that one process, the *client*, uses another, the *service*. It passes the client's rank to the service. It may have a *cap*, which is the highest rank that it will pass. Each process has the highest rank that it earns itself or that a binding passes to it.

A process's *chain* is the reason for its rank. It starts at a process that earns a rank itself, and follows the bindings that pass that rank along.

An *app* is any process that isn't hidden, or that has a hold (see "Holds and grace"). Its *helpers* are the hidden processes with no hold but grace that it reaches through bindings with no cap. An app is ended before its helpers, unless both are in grace. NOTES.md gives the whole order in which processes of one rank are ended.

| Call | What it does |
|-|-|
| `start(name, visibility, memory)`, `stop(process)`, `has(process)` | Add, remove or look for a process. By default it's hidden, and its size in memory is 0. |
| `set_visibility(process, visibility)`, `set_memory(process, memory)` | Report a change. |
| `bind(client, service, cap)`, `unbind(binding)`, `is_bound(binding)` | Add, remove or look for a binding. The cap is optional. |
| `rank(process)`, `placement(process)`, `name(process)` | Read one process. |
| `chain(process)`, `explain(process)` | Give its chain, as data or in words. |
| `members(placement)` | List a run queue, or the frozen processes. |
| `take_changes()` | List whom to move, freeze or thaw since the last call. |
| `next_to_end()` | Name the least important process, without ending it. |
| `reclaim(wanted, up_to, sparing)` | End the least important processes until the wanted memory is free. It ends none above the rank `up_to`, which is `:perceptible` by default, so what's on screen is safe. Its `shortfall` is the memory that it couldn't free. |

## Sparing a process
When you ask for memory, you can name the process that it's for, so that it isn't ended to make room for itself.

```stet
import phone/importance { Manager }

fn main() {
  var phone = Manager()
  backup = phone.start("backup", :working, memory: 100)
  _ = phone.start("sync", :working, memory: 50)
  _ = phone.start("game", memory: 600)

  reclaimed = phone.reclaim(650, sparing: backup)
  for ended in reclaimed.ended { Console.print("end {ended.name}") }  // end game, and then end sync
}
```

That call passes over the spared process, every process in its chain, and the helpers of each app among them. It ends the others in the usual order. So sparing a backup's writer protects the backup too, and the spared process never loses its rank. Those that are passed over keep their places in the order, so a later call may end them, and `next_to_end` may still name one. Naming a process that's gone is the same as naming none.

Check the `shortfall`, since what's passed over frees nothing, and nothing that outranks the spared process is ended, whatever `up_to` is. Sparing the backup never costs the user their music, and sparing a frozen process ends only frozen ones.

## Holds and grace
A *hold* lets an app finish something off screen. Until the hold ends, it earns the app a rank, just as a visibility does. A hold counts from the last time that you gave the manager, so move the clock before you take one or hide an app.

```stet
import phone/importance { Manager }

fn main() {
  var phone = Manager()
  bank = phone.start("bank", :focused)
  keystore = phone.start("keystore")
  phone.bind(bank, keystore)

  _ = phone.advance_to(1000)  // There are no holds yet, so none runs out.
  phone.take_hold(bank, "payment", 30_000)
  phone.set_visibility(bank, :hidden)
  Console.print(phone.explain(keystore))  // bank (held for payment until 31000) -> keystore

  for hold in phone.advance_to(31_000) {
    Console.print("{hold.reason} ran out")  // payment ran out
  }
}
```

| Call | What it does |
|-|-|
| `take_hold(process, reason, duration, rank)` | Take a hold, and return its id. It gets the lowest of the optional rank, `:visible`, and what the process's own visibility earns now. It fails with `NoSuchProcess`, or with `HoldRefused` if that rank would be `:unneeded` or the duration isn't positive. |
| `hold(id)`, `release(id)` | Read a hold, which is none once it's gone, or remove it early. |
| `now`, `next_hold_end()` | Give the time, which starts at 0, or when the next hold ends, if any. |
| `advance_to(time)` | Move the clock, and list the holds that ran out, by their end and then in the order taken. One that's taken at 100 for 50 is gone at 150. An earlier time fails with `EarlierTime`. |
| `set_grace_period(period)` | Set how long grace lasts from now on. The default, 0, means that there's none. |

`reclaim` goes by rank, so by default it leaves a process with a `:visible` hold, and may end one with a lower hold. Stopping or ending a process removes its holds, which are never reported as run out. `reclaim` lists them in each ended process's `cut_short`.

*Grace* gives an app time to save its state. If you set a grace period, a process that becomes hidden gets a `:background` hold for that long, with the reason "grace". Hiding it again doesn't renew that hold, and any other visibility removes it without a report.

A process is *in grace* if it's hidden and grace is its only hold. Among `:background` processes, those in grace are ended first, beginning with the one that has been so longest, so leaving a game doesn't cost the user a backup. But one in grace has to wait while another process that isn't frozen binds it with no cap. That includes a game that its own helper binds, and then the backup is ended before the game.

Times and durations are whole milliseconds. The clock's limit is `last_time`, which is 2^63 - 1, or 292 million years. A hold or grace that would end later ends then. At that very time there's no grace, and `take_hold` fails with `HoldRefused.no_time_left`.

## What a host has to know
- **Names and reasons go into `explain` as given, with no escaping.** A process named `a -> b` reads like two processes, and a newline starts a new line. If apps choose those words, escape them first, or use `chain`.
- **A process of size 0 is still ended.** It goes before any more important process, even though ending it frees nothing. That's the default size, so give each process its real one.
- **You aren't told which clients lost a service.** Stopping or ending a process removes its bindings in both directions, and nothing restarts it. Neither `reclaim` nor `take_changes` lists those bindings, so keep your own list if you need to tell the clients. `is_bound` says whether a binding still exists.
- **A change above a cap can still recompute what's below it.** Say that an app binds a helper, which binds a service with a cap of `:background`. When the app goes from focused to visible, the service and all that has its rank from it may be recomputed, though none of their ranks change.
- **A process with few clients that binds very many others can make a small change slow.** If it has fewer than 16 clients at its rank, and loses its chain for a longer one, the manager goes through every binding from it, even if none of those processes has its rank from it.
- **An id can outlive what it names.** Given one that's gone, `stop`, `unbind` and `release` return false, and a call that needs the process fails with `NoSuchProcess`.
- **A program should have one Manager.** Nothing ties an id to its Manager, so an id that another Manager or a copy issued may name the wrong process, binding or hold.

## Speed
A change recomputes only the processes whose rank it raises, and those whose chain ran through what changed. The field `recomputed` counts them, so you can watch how much work your changes cause. With a thousand processes, a typical change takes about a microsecond.

These times are from one run of bench/main.stet at each size.

| | 1,000 processes | 1,000,000 |
|-|-:|-:|
| Change a visibility, with three random bindings for each process | 1.0 µs | 11 µs |
| Replace a binding there | 0.4 µs | 4 µs |
| End a process there | 1.5 µs | 25 µs |
| Show and hide one client of a service that every process binds | 0.19 µs | 0.13 µs |
| Raise and drop one cycle of all the processes, for each member | 0.07 µs | 0.07 µs |
| Take a hold on each process and hide it | 0.18 µs | 0.26 µs |
| Run one of those holds out | 0.24 µs | 0.38 µs |

Some things stay quick at any size:
- **A service may have any number of clients.** Showing and hiding a keyboard that 100,000 apps bind, 100,000 times, takes 0.03 s. It's as quick if the keyboard binds them back.
- **There may be any number of holds.** Taking, releasing or running out a hold costs one change and a search of a sorted index. Moving the clock doesn't look at the holds that aren't due.
- **Passing over a spared process is cheap.** A million calls that each spare one process and end another take 0.1 s. Within a call, a process is only passed over again if an ending has moved it.

Besides the two slow cases under "What a host has to know", these can make a run of calls take quadratic time:
- **A service is left with only longer chains.** When a service loses its chain, the work usually stops there if another client passes it the same rank. But if the other clients' chains are all longer, everything that has its rank through the service may be recomputed, though no rank changes. If each app has a helper that binds the previous app's helper, ending 1,000 apps takes 0.04 s, and ending 10,000 takes 4 s.
- **Many holds run out along a line.** A move of the clock costs one change for each hold that runs out. If 10,000 held apps bind each other in a line, and their holds run out from its far end, one move past them all takes 4 s.
- **Many calls spare a process that has a long chain or many helpers.** A call that gets as far as the spared process's rank walks the part of its chain that has that rank, which takes 0.05 s for a million links. If the next process in the order could be a helper, the call also finds all the helpers that it has to pass over, which takes 0.2 s for a million. Each call does that afresh, so 10,000 of them take 2 s along 10,000 links, and 6 s past 10,000 helpers.

## What's proved
Stet's prover has checked that the following hold for any Manager, after any sequence of calls.

- **Ranks are always right.** `rank` gives exactly what a full recalculation from the visibilities, bindings and holds would give.
- **A call changes only what it says.** `start`, `stop`, `set_visibility`, `bind` and `unbind` change no other visibility or binding, and fail only if they're given a process that doesn't exist. The calls for holds change no visibility or binding.
- **A cycle can't keep itself important.** However a group of processes bind each other, none ranks higher than their own visibilities and holds and their outside clients allow. A hidden group with no holds is frozen once its outside clients have left.
- **The least important go first.** Each process that `reclaim` ends is a least important one at that moment, and ranks no higher than `up_to`. The call stops once enough is free. With nothing spared, it falls short only if all that's left outranks `up_to`. `next_to_end` names a least important process, however high its rank, unless there are no processes.
- **Helpers keep up with their app.** An app is never frozen. Whatever it reaches through bindings with no cap ranks at least as high, and isn't frozen either. While the app lives, `reclaim` doesn't end its helpers and `next_to_end` doesn't name them, unless the app and the helper are both in grace. One call may end the app and then its helpers.
- **A spared process loses nothing.** `reclaim` never ends it, or changes its rank, its visibility, its holds or which processes are in its chain. It doesn't end any of those, or a helper of an app among them. It falls short only if each process that's left outranks `up_to`, outranks the spared one, or is one of those that it passes over.
- **The report of `reclaim` is true.** It lists just the processes that were ended, each with just its holds in the order taken, and its shortfall is exact. It counts and reports the size that each process was last given. Like `name`, it gives the name that the process was started with.
- **A hold gives only what was earned.** `take_hold` gives the rank and the end that are described above. It's refused in just the cases described, and then changes nothing. No call renews or raises a hold, gives one to a process that was already hidden, or gives one a higher rank than its process's visibility had earned.
- **A hold ends when it should.** None is in force at or after its end. One goes only when it's released or runs out, when its process goes, or, if it's grace, when its process is shown. If every process is hidden, all are frozen once the last hold has run out.
- **The clock misses nothing.** `advance_to` removes and reports just the holds that are due, in order, and refuses only an earlier time. `next_hold_end` gives the soonest end.
- **Grace comes only with hiding.** A process gets it just when it becomes hidden, for the period that's set then. Any other visibility removes that hold and no other.
- **Chains are real.** A chain starts at a process that has its rank by its own visibility or by the hold that the chain names. It follows bindings that exist, and passes exactly the rank of each process along it. If a process's own visibility is enough for its rank, that's its chain. Otherwise, if any of its holds are enough, the chain is the one that ends last, or the first taken of those that tie.
- **Placements follow the ranks.** `placement` and `members` agree with `rank`. Only the rank `:unneeded` is frozen, and a higher rank never earns a worse queue. `take_changes` lists just the processes that still exist and whose placement differs from the one last reported, and gives both placements.
- **Ids are never reused.** A Manager never issues the same id twice, and one that's gone never comes back.

The proofs are about calls that return. Only `chain` is proved to end, and any index or sum that the compiler can't prove safe is checked at run time. A program that imports the package proves some of its internal requirements again, which adds about a minute to its first `stet prove`.

## What's only tested
- **The policy.** The proofs take as given which rank a visibility earns, and which queue a running process gets.
- **The default arguments.** Only tests show that `bind` has no cap by default, that `take_hold` asks for `:visible`, and that `reclaim` stops after `:perceptible`. So it's proved that `reclaim` keeps to its limit, but only tested that the default limit protects what's on screen.
- **The order of ending within a rank,** apart from an app going before its helpers. That includes that those in grace go before a backup, the order when a process is spared or one that's gone is named, and that whatever is passed over keeps its place. Generated runs compare each step with a plain version of the order.
- **That a change recomputes only what it affects.** Generated runs check which processes are recomputed, and how often.
- **Speed.** The scripts in test/ run with up to a million processes or holds. They fail or never finish if a small change goes through all the processes, all the holds or all of a service's clients, or if each ending goes through a spared app's helpers.
- **That one long move of the clock is like many short ones,** and leaves the same chains, changes and order of ending.
- **The form of the answers.** That covers the order of `members`, that it and `take_changes` list nobody twice, and the words of `explain` and of each refusal. In the report of `reclaim`, it covers the order of the processes, their ranks, and that no hold is listed twice.

The generated runs also compare the proved rules with a plain model that shares no code with the package.

## Map of the files
| File | What's in it |
|-|-|
| importance.stet | The calls that a host makes, each with claims that say what it promises. Start here. |
| terms.stet | The meaning of the words that those claims use, such as "helper" and "full recalculation". |
| proved.stet | The promises that span several calls or processes, such as the one about cycles. |
| proofs/, core/proofs/ | The steps that the prover needs, which promise nothing more. Stet saves its longer searches in proofs/found/. |
| core/ranks.stet | The policy, as two tables. |
| core/ranking.stet | How ranks rise and fall. The files named ranking_* are its parts. |
| core/schedule.stet | What follows from the ranks: the order of ending (roster.stet), and the moves to report (changes.stet). |
| core/sparing.stet | Whom to end while a process is spared. |
| core/bindings.stet, holds.stet, slots.stet, lists.stet | The tables and indexes behind all that. |
| tests/ | The tests of the public calls, which `stet test` runs along with the .tests files in core/ and demo/. tests/support/ has the plain model and whatever else they share. |
| test/ | Scripts that check answers and speed at large sizes, each a program of its own. They only run with `stet test --scripts`. |
| demo/, bench/ | An example host, and the benchmark. |
| SPEC.md, NOTES.md | The owner's brief, and the rules that must always hold, along with those that this page leaves out. |
