# Notes

## Rules that must always hold
1. After any change, every process has exactly the rank that a full recalculation from the visibilities, bindings and holds in force would give it.
2. A cycle of services can't keep itself important once its outside client leaves.
3. Under memory pressure, no process is ended while a less important one remains.
4. An app and the hidden helpers that it depends on, through bindings with no cap, are never frozen. A helper with no hold is never ended while that app lives, and nor is one in grace, unless the app is in grace too. An app is any process that's held or isn't hidden. A process is "in grace" if it's hidden and grace is its only hold.
5. The chain given for a process is real: it starts at a process that has its rank by its own visibility or by a hold in force, follows bindings that exist, and passes exactly the rank that it explains.
6. A change recomputes only the part of the graph that it affects. Moving the clock doesn't go through the holds that are still waiting.
7. The id of a process, a binding or a hold that's gone never refers to another one.
8. Holds can't keep anything important for ever. None outlives its end or outranks what its process's visibility earned just before it, and nothing hidden can take another.
9. A call for memory never ends the process that it was told to spare, and never lowers its rank. Rules 3 and 4 still count that process.
10. The report of a call for memory lists just the processes that were ended, and its shortfall is exact.

## Other rules
- **What a change affects (rule 6).** A process is affected if its rank rises, or if its chain ran through what changed: the binding that was removed, the process that was stopped, was given a visibility, or gained or lost a hold, or a process whose rank rises. Such a process may be recomputed and end up with the rank that it had.
- **The order of ending among equals.** A process *waits* while its chain comes from a client of the same rank. One that's in grace, or hidden with no hold, also waits while another process that isn't frozen binds it with no cap. The processes of one rank go in the order of these groups, and within a group the one that has had that rank and group longest goes first, whatever its size. Those that wait are only reached when there's a cycle or a spared process.
  - Those in grace that aren't waiting, if the rank is `background`. At a higher rank, which comes through a binding, grace doesn't bring a process forward.
  - Any others that aren't waiting.
  - Waiting apps that aren't in grace, even one that isn't in the cycle, so that rule 4 holds.
  - Waiting apps that are in grace.
  - Waiting hidden processes whose rank comes straight through a cap.
  - The rest.
- **What isn't protected.** Rule 4 covers only hidden helpers that are bound with no cap. A service can be ended just before its app of the same rank if it's `working` itself, or if its binding has a cap, even one above the app's rank. Outside the spared process's chain, sparing doesn't protect those either, nor its other clients, nor a service that no app in the chain reaches through bindings with no cap.
- **Bindings.** A process may bind itself, to no effect, or bind one service several times, and each binding counts until it's removed. A cap of `unneeded` declares a use that doesn't protect the service, which can then be frozen while its client runs.
- **Focus.** Several processes may be focused at once.
- **Chains.** If neither a process's visibility nor one of its holds is enough for its rank, its chain is any that justifies the rank, and can depend on the order of earlier changes.
- **Changes.** Those in one `take_changes` are a batch, and aren't in order of dependency. An app may be listed for thawing before its helper is.
- **Holds.** A hold has no longest duration. Holds run out one at a time, in the order of the report, and each is a change of its own. If a hold could be refused for several reasons, the host is told the first of these: the process is gone, the rank would be `unneeded`, the duration isn't positive, the clock is at its last time.
- **Grace.** A process that's started hidden gets none, and a negative period is refused. A grace hold is reported like any other when it runs out or is cut short. The host can release it by the id in a chain, and hiding the process again doesn't bring it back.
