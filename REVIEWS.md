# Reviews

## 2027-01-08, at 11a7796
I found one bug, in speed, and no wrong answer.

### Bug: one `reclaim` that spares an app can take minutes
```stet
var phone = Manager()
shop = phone.start("shop", :focused)
backup = phone.start("backup", :working)
for _ in 0..n { phone.bind(backup, phone.start("cache")) }
for _ in 0..n {
  disk = phone.start("disk")
  first = phone.bind(backup, disk)
  ads = phone.start("ads", memory: 1)
  phone.bind(backup, ads, cap: :visible)
  phone.bind(ads, disk)
  phone.unbind(first)  // The backup reconnects to its disk.
  phone.bind(backup, disk)
  phone.bind(shop, disk, cap: :background)
}

_ = phone.reclaim(n, sparing: backup)
```

**The right answer** is to end the n `ads` in well under a second. README.md says that such a call goes through the spared app's helpers in 0.2 s for a million, and here there are 200,000 at most. It isn't the quadratic recomputation that the owner accepted, since `recomputed` grows by only 2n.

**The program** ends n processes with no shortfall, but takes quadratic time. It needs an unusual graph, and is only felt above about 10,000 processes.

| n (there are 3n + 2 processes) | As above | With nothing spared | Without the shop's bindings |
|-:|-:|-:|-:|
| 10,000 | 0.65 s | 0.008 s | 0.004 s |
| 20,000 | 3.3 s | 0.02 s | 0.01 s |
| 100,000 | 134 s | 0.08 s | 0.07 s |

### For the owner to decide
README.md or NOTES.md allows each of these. I ran them all, and each could hurt a user.
1. **Sparing a helper can still lose the work.** Start backup (working, 10), its helper writer (hidden, 100) and sync (working, 500). Asking for 200 and sparing writer ends backup, which freezes writer, and stops 190 short with sync still running. So the job is lost and the memory isn't found. With nothing spared there's no shortfall.
2. **Sparing a low process stops the call early** (NOTES.md's first question). With cache (hidden, 10), sync (working, 500) and music (perceptible, 500), asking for 100 and sparing cache ends nothing, even with `up_to: :focused`. The ticket's "the others go in today's order" would end sync.
3. **A spared app's helpers aren't ended either** (the second question). With backup (working) and its helper disk (hidden, 500), asking for 100 and sparing backup ends nothing.
4. **A spared process can lose a service that it's using.** The same call does end disk if disk is in its grace period, or if it's bound with a cap, even `:visible`, which holds nothing back from a backup. It also does if the spared process is hidden and runs for a client.
5. **Many small calls that spare an app are quadratic.** With n helpers ahead of n services that may go, n calls for 1 take 3.6 s at 10,000 and 34 s at 30,000. One call for all 30,000 takes 0.01 s.

These were decided before, and behave as recorded: an id from another Manager stopped an unrelated process, the default `reclaim` ended a bank with a `:perceptible` hold, and ending 30,000 apps whose helpers form a line took 27 s.

### What else I tried
All of it was from a separate program that imports the package.
- 100,000 random phones of up to 41 processes, with ties, caps, cycles, holds and grace, sparing each process in turn, including those that were gone. All 2.2 million calls matched a plain version that stops one process at a time, and matched a run of small calls. Sparing a process that wouldn't have been ended changed nothing. One long move of the clock matched many short ones.
- The version before sparing (cc622f6), with nothing spared. It gave the same answers over 600,000 random steps. In 50 paired runs, ending a million processes is about 10% faster now with no holds, and the same within noise with one hold or a million.
- The clock's last millisecond, the longest hold and grace, sizes of 2^56, an empty name, odd text in a reason, and a process that binds itself.
- The ticket's case 6 (0.4 s), and explaining a line of a million helpers and sparing each end of it (0.9 s in all).

## 2027-01-08, at d47ebe4
The review above was mostly of sparing, so this one is of the rest. I found one more bug in speed, and no wrong answer. The code hasn't changed since, so the bug above is still open.

### Bug: a service with many clients can make a run of small changes take minutes
```stet
var phone = Manager()
keyboard = phone.start("keyboard")
for _ in 0..n { phone.bind(phone.start("app", :visible), keyboard) }
for _ in 0..n {
  phone.set_visibility(keyboard, :visible)
  phone.set_visibility(keyboard, :hidden)
}
```

Switching apps does it too. A hidden log is bound by one visible app, and then by n hidden helpers, each of which has its own visible app. Then, n times, start a visible app and stop the one before it, beginning with that first app. The new apps take turns at binding the log through a new helper and binding it directly.

**The right answer** is for each run to take well under a second, as it does with the small differences in the table. The keyboard and the log never change rank and support nothing, and `recomputed` grows by at most 3.5n. README.md also says that a test guards against handovers that keep looking through a service's other clients.

**The program** takes quadratic time. A single change is under a millisecond, so it's only felt above about 10,000 clients. test/crowds.stet has 100,000.

| n | Keyboard | If it's shown as `:focused` | Switching | If every new app binds directly | If every one has a helper |
|-:|-:|-:|-:|-:|-:|
| 10,000 | 0.16 s | 0.001 s | 0.08 s | 0.001 s | 0.003 s |
| 100,000 | 26 s | 0.02 s | 15 s | 0.02 s | 0.05 s |
| 300,000 | 187 s | 0.04 s | 133 s | 0.06 s | 0.19 s |

This is close to what the owner accepted, since the service is "left with only clients that have longer chains". I count it as a bug because that decision was about recomputing all that the service supports, and here there's none of that. If it was meant to cover this too, NOTES.md and README.md should say so.

### For the owner to decide
README.md or NOTES.md allows each of these. I ran them all, and each could hurt a user.
1. **Grace makes memory pressure end real work first.** Start backup (working, 100) and game (focused, 600), hide game, and ask for 500. With no grace, only game is ended. With a period of 5000, backup is ended and then game is too, so the backup is lost for nothing.
2. **Grace takes away a helper's protection,** even with nothing spared. Start picker (visible, 10) and hide it. Then start backup (working, 100), bind picker with no cap, and ask for 10. With a period of 5000, picker is ended while backup runs. With no grace, picker outlasts backup.
3. **A hold counts from the last time that the host gave.** Suppose that the host only moves the clock when a hold is due, and last did so at 0. A minute later, a bank takes a hold for 30,000 and is hidden. The move to 60,001 runs that hold out and freezes the bank, 1 ms into its payment. README.md says to move the clock first, but its example doesn't.
4. **Processes with no size are ended for nothing,** and 0 is the default size. With only backup (working) and music (perceptible), asking for 1 ends both and is still 1 short.
5. **The host isn't told who lost a service.** Bank (focused) binds receipts (hidden, 30) with a cap of `background`, and asking for 1 ends receipts. Neither the report nor `take_changes` mentions bank or the binding, so the host has to keep its own list.
6. **Applying changes in order thaws an app before its helper.** With a frozen bank that binds keystore, focusing the bank lists it first. The demo applies them one at a time, in that order.
7. **A cap doesn't always stop a recomputation.** An app binds a helper, which binds sync with a cap of `background`, and sync has 10,000 workers. Each time that the app goes from focused to visible, they're all recomputed, though neither their ranks nor their chains change. Going there and back 10,000 times takes 6 s, against 0.001 s if the app binds sync itself. A direct binding with a cap of `visible` also takes 6 s. Rule 6 allows this, but the README only warns of longer chains.
8. **A name or a reason can forge the words of `explain`.** A working process named `bank (focused) -> game` is explained as `bank (focused) -> game (working)`, and a newline in a reason starts a new line. That matters if apps choose them and the host logs the result. `chain` isn't affected.

### What else I tried
All of it was from a separate project, which added the package as the README says.
- The README's three examples print what it says. That project's `stet release` passes, as does `stet prove deps`. All three kinds of id work as keys of a Map or a Set.
- 1.2 million random steps on 1,600 phones of up to 80 processes, with caps, cycles, holds, grace and reused slots, against a plain version in Python that I wrote from the notes and tickets. After each step it checked the ranks, the chains, the words of `explain`, `members` and the order among equals. It also checked each report of `reclaim` and `advance_to`, replayed `take_changes` as a host would, and checked that a single change keeps to rule 6. Nothing differed.
- 20 million rounds of stopping, starting, binding, holding and hiding among 1,000 processes, with `take_changes` never called. The time for a round stayed at 1.4 µs, and memory at 14 MB.
- A million holds on one process, with ends that are equal, rising or scattered. Taking them, and then releasing them, running them out or cutting them short, took 3 s at most.
