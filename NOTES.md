# Notes

## Open questions about the spec
- **May memory pressure end what's on screen?** The spec orders the ending, but doesn't say where it stops, and a payment's helpers "must survive". So by default nothing ranked `visible` or `focused` is ended, even if too little is freed. A caller can lift that.
- **May a cap pass nothing at all?** We allow it: a cap of `unneeded` declares a use that doesn't protect the service, which can then be frozen while its client runs.
- **Who goes first when equals wait for each other?** A process normally outlasts a client of the same rank that its chain comes from, and rule 4 makes a helper outlast its app. In a cycle of bindings these can conflict, as when a backup gets its rank through its own helper. Rule 4 wins: once everything at the lowest rank is waiting, the apps go first, even one that isn't in the cycle. The alternative is to end a hidden member of the cycle first, if no app depends on it, which takes a search of the graph.
- **Is a process "affected" if its chain changes but its rank doesn't?** We say yes. So when a service is left with only clients that have longer chains, all that it supports is recomputed, and `reclaim` can take quadratic time (README.md has an example). Avoiding that takes a different structure for the chains, such as dynamic trees, and new proofs.
- **Which helpers have to outlast their app?** Rule 4 covers only hidden ones that are bound with no cap. So a helper can be ended just before an app of the same rank if it's `working` itself, or if its binding has a cap, even one above the app's rank. The alternative is to make every service wait for any client that passes it its full rank.
- **Can a payment go on while its app is off screen?** Only visibility protects an app. If the bank becomes `perceptible` or less, the default `reclaim` may end it and then its helpers, so the host has to keep it `visible` or pass a lower `up_to`. The alternative is a call that pins a process.
- **May a program have several Managers?** We assume one. An id from another Manager, or one that a copy issued, isn't refused, and `stop` may remove an unrelated process. The alternative is for the caller to give each Manager a tag, which its ids would carry.

## Rules that must always hold
1. After any change, every process has exactly the rank that a full recalculation would give it.
2. A cycle of services can't keep itself important once its outside client leaves.
3. Under memory pressure, no process is ended while a less important one remains.
4. The hidden helpers that an app depends on, through bindings with no cap, are never frozen, and are never ended while that app lives. An app is any process that isn't hidden.
5. The chain given for a process is real: it starts at a process that has its rank by its own visibility, follows bindings that exist, and passes exactly the rank that it explains.
6. A change recomputes only the part of the graph that it affects.
7. The id of a process or a binding that's gone never refers to another one.

## Other rules
- "Affected" in rule 6 means that the process's rank rises, or that its chain ran through what changed: the binding that was removed, the process that was stopped or given a visibility, or a process whose rank rises. Such a process may be recomputed and end up with the rank that it had.
- A process waits to be ended while its chain comes from a client of the same rank. A hidden one also waits while another process that isn't frozen binds it with no cap. Of the processes at the lowest rank that aren't waiting, the one that has been in that state longest goes first, whatever its size.
- If all of them are waiting, which takes a cycle, an app goes first, or else a hidden process whose rank comes straight through a cap. Again it's the one that has been in that state longest.
- A process that would free no memory is still ended before a more important one.
- Stopping or ending a process removes its bindings in both directions. Nothing restarts a service for its clients.
- `take_changes` leaves out processes that are gone, and any move that was undone since it was last called.
- The changes in one `take_changes` are a batch, and aren't in order of dependency. An app may be listed for thawing before its helper is.
- Several processes may be focused at once. A process may bind itself, to no effect, or bind one service several times, and each binding counts until it's removed.
- A new hidden process is frozen until something important binds it.
- A process's own visibility is its chain if that's enough for its rank. Otherwise the chain is any that justifies the rank, and can depend on the order of earlier changes.
