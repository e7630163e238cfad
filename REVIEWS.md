# Reviews

## 2027-01-08, at 11a7796
I found one bug, in speed, and no wrong answer.

### Bug: one `reclaim` that spares an app can take minutes
```stet
var phone = Manager()
shop = phone.start("shop", :focused)
backup = phone.start("backup", :working)
for _ in 0..n { phone.bind(backup, phone.start("cache")) }
for _ in 0..n {
  disk = phone.start("disk")
  first = phone.bind(backup, disk)
  ads = phone.start("ads", memory: 1)
  phone.bind(backup, ads, cap: :visible)
  phone.bind(ads, disk)
  phone.unbind(first)  // The backup reconnects to its disk.
  phone.bind(backup, disk)
  phone.bind(shop, disk, cap: :background)
}

_ = phone.reclaim(n, sparing: backup)
```

**The right answer** is to end the n `ads` in well under a second. README.md says that such a call goes through the spared app's helpers in 0.2 s for a million, and here there are 200,000 at most. It isn't the quadratic recomputation that the owner accepted, since `recomputed` grows by only 2n.

**The program** ends n processes with no shortfall, but takes quadratic time. It needs an unusual graph, and is only felt above about 10,000 processes.

| n (there are 3n + 2 processes) | As above | With nothing spared | Without the shop's bindings |
|-:|-:|-:|-:|
| 10,000 | 0.65 s | 0.008 s | 0.004 s |
| 20,000 | 3.3 s | 0.02 s | 0.01 s |
| 100,000 | 134 s | 0.08 s | 0.07 s |

### For the owner to decide
README.md or NOTES.md allows each of these. I ran them all, and each could hurt a user.
1. **Sparing a helper can still lose the work.** Start backup (working, 10), its helper writer (hidden, 100) and sync (working, 500). Asking for 200 and sparing writer ends backup, which freezes writer, and stops 190 short with sync still running. So the job is lost and the memory isn't found. With nothing spared there's no shortfall.
2. **Sparing a low process stops the call early** (NOTES.md's first question). With cache (hidden, 10), sync (working, 500) and music (perceptible, 500), asking for 100 and sparing cache ends nothing, even with `up_to: :focused`. The ticket's "the others go in today's order" would end sync.
3. **A spared app's helpers aren't ended either** (the second question). With backup (working) and its helper disk (hidden, 500), asking for 100 and sparing backup ends nothing.
4. **A spared process can lose a service that it's using.** The same call does end disk if disk is in its grace period, or if it's bound with a cap, even `:visible`, which holds nothing back from a backup. It also does if the spared process is hidden and runs for a client.
5. **Many small calls that spare an app are quadratic.** With n helpers ahead of n services that may go, n calls for 1 take 3.6 s at 10,000 and 34 s at 30,000. One call for all 30,000 takes 0.01 s.

These were decided before, and behave as recorded: an id from another Manager stopped an unrelated process, the default `reclaim` ended a bank with a `:perceptible` hold, and ending 30,000 apps whose helpers form a line took 27 s.

### What else I tried
All of it was from a separate program that imports the package.
- 100,000 random phones of up to 41 processes, with ties, caps, cycles, holds and grace, sparing each process in turn, including those that were gone. All 2.2 million calls matched a plain version that stops one process at a time, and matched a run of small calls. Sparing a process that wouldn't have been ended changed nothing. One long move of the clock matched many short ones.
- The version before sparing (cc622f6), with nothing spared. It gave the same answers over 600,000 random steps. In 50 paired runs, ending a million processes is about 10% faster now with no holds, and the same within noise with one hold or a million.
- The clock's last millisecond, the longest hold and grace, sizes of 2^56, an empty name, odd text in a reason, and a process that binds itself.
- The ticket's case 6 (0.4 s), and explaining a line of a million helpers and sparing each end of it (0.9 s in all).
