# Notes

## Open questions about the spec
- **Is it acceptable that a process which binds very many others can make a small change slow?** If it has fewer than 16 clients at its rank, and loses its chain for a longer one, it goes through every binding from it, even if it supports none of those processes. The ticket on slow runs is about a service with many clients, so this stays. The alternative is to keep count of each process's bindings, and let such a process take any chain that disturbs nothing, which could change the order among equals.

## Rules that must always hold
1. After any change, every process has exactly the rank that a full recalculation from the visibilities, bindings and holds in force would give it.
2. A cycle of services can't keep itself important once its outside client leaves.
3. Under memory pressure, no process is ended while a less important one remains.
4. An app and the hidden helpers that it depends on, through bindings with no cap, are never frozen. A helper with no hold is never ended while that app lives, and nor is one in grace, unless the app is in grace too. An app is any process that's held or isn't hidden. A process is "in grace" if it's hidden and grace is its only hold.
5. The chain given for a process is real: it starts at a process that has its rank by its own visibility or by a hold in force, follows bindings that exist, and passes exactly the rank that it explains.
6. A change recomputes only the part of the graph that it affects. Moving the clock doesn't go through the holds that are still waiting.
7. The id of a process, a binding or a hold that's gone never refers to another one.
8. Holds can't keep anything important for ever. None outlives its end or outranks what its process's visibility earned just before it, and nothing hidden can take another.
9. A call for memory never ends the process that it was told to spare, and never lowers its rank. Rules 3 and 4 still count that process.
10. The report of a call for memory lists just the processes that were ended, and its shortfall is exact.

## Other rules
- "Affected" in rule 6 means that the process's rank rises, or that its chain ran through what changed: the binding that was removed, the process that was stopped, was given a visibility, or gained or lost a hold, or a process whose rank rises. Such a process may be recomputed and end up with the rank that it had.
- A process waits to be ended while its chain comes from a client of the same rank. One that's in grace, or hidden with no hold, also waits while another process that isn't frozen binds it with no cap. Of the processes at the lowest rank that aren't waiting, the one that has been in that state longest goes first, whatever its size.
- Among `background` processes that aren't waiting, those in grace go before the others, beginning with the one that has been in that state longest. At a higher rank, which comes through a binding, grace doesn't bring a process forward.
- If all of them are waiting, which takes a cycle or a spared process, an app that isn't in grace goes first, or else one that is, or else a hidden process whose rank comes straight through a cap, or else any other. Again it's the one that has been in that state longest.
- A call passes over every process in the chain that the spared one has when the call begins, and the helpers of each app among them, whether those have no hold or are in grace. They all keep their places in the order, even if the call falls short.
- Sparing protects nothing else. A client that isn't in the chain can be ended. So can a service that's any other app, that's bound with a cap, or that no app in the chain reaches through bindings with no cap.
- A process that would free no memory is still ended before a more important one.
- Stopping or ending a process removes its bindings in both directions. Nothing restarts a service for its clients.
- `take_changes` leaves out processes that are gone, and any move that was undone since it was last called.
- The changes in one `take_changes` are a batch, and aren't in order of dependency. An app may be listed for thawing before its helper is.
- Several processes may be focused at once. A process may bind itself, to no effect, or bind one service several times, and each binding counts until it's removed.
- A new hidden process is frozen until something important binds it. It gets no grace.
- A process's own visibility is its chain if that's enough for its rank. Otherwise one of its holds is, if that's enough: of those, the one that ends last, and then the first taken. Failing that, the chain is any that justifies the rank, and can depend on the order of earlier changes.
- If a hold could be refused for several reasons, the host is told the first of these: the process is gone, the rank would be `unneeded`, the duration isn't positive, the clock is at its last time.
- Holds run out one at a time, in the order of the report, and each is a change of its own. So one long move also leaves the same chains and order of ending as many short ones.
- A grace hold is reported like any other when it runs out or is cut short. The host can release it by the id in a chain, and hiding the process again doesn't bring it back.

The owner has decided these:
- By default, memory pressure ends nothing that's ranked `visible` or `focused`, even if too little is freed. A caller can lift that.
- A cap of `unneeded` is allowed. It declares a use that doesn't protect the service, which can then be frozen while its client runs.
- Where equals wait for each other in a cycle, rule 4 wins. Once everything at the lowest rank is waiting, the apps go first, even one that isn't in the cycle.
- A game in grace waits if its own helper binds it with no cap, so a backup is ended before it.
- A process is affected if its chain changes, even if its rank doesn't. So when a service is left with only clients that have longer chains, all that it supports is recomputed, and a run of changes can take quadratic time. That doesn't cover the service's own clients: however many there are, they mustn't make a small change slow.
- Only hidden helpers that are bound with no cap have to outlast their app. One can be ended just before an app of the same rank if it's `working` itself, or if its binding has a cap, even one above the app's rank.
- A program has one Manager. An id from another Manager, or one that a copy issued, isn't refused, and may name an unrelated process, binding or hold.
- The clock stops at 2^63 - 1 ms. A hold or grace that would end later ends then. Once the clock is there, `take_hold` is refused and there's no grace.
- A hold has no longest duration. The host alone decides how long it is.
- A negative grace period is refused.
- A call ends nothing that outranks the process that it spares, and reports a shortfall instead. One that spares a frozen process ends only frozen ones.
- A call passes over a spared app's hidden helpers, even if it then falls short.
