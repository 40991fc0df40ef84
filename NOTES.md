# Notes
README.md explains the terms, and gives the main rules.

## Open questions
None.

## Rules that must always hold
1. An assumption that has reached its failure limit is never proposed for that item again, in a main version or a side one, however a retreat ends.
2. A main or side preparation that finishes after its assumptions broke is never installed.
3. Each item has at most one preparation pending, of both sorts together.
4. Main and side versions together fit the size budget that's in force, and I'm told of each one that's dropped.
5. I'm never told to run a version on input that breaks its assumptions, or a side version on a use of another shape.
6. I'm only asked for a preparation when its expected savings repay its cost.
7. After a main version or main preparation breaks, I'm only asked for more general main versions of that item, and for no side version, until it has a main one at the broken tier or higher, has a main one or a plain form that's as fast as any that I could be offered on the way there, or has been used in a half-life that ended without a failure of it.
8. No evicted version would have fitted in the room that's left once the new one is installed, or the new budget is set.
9. Changing the budget is never a failure. It starts and ends no retreat, and leaves failure counts, estimates and each item's work as they were. Setting the budget that's already in force changes no later decision.
10. Every use with work from 0 to 2^32 - 1 gets advice, within README.md's limits on numbers.
11. No failure is forgotten, however long an input has been steady or an item has been gone.
12. Versions are taken for eviction in exact order of what they save for their size, and of two that tie, the one asked for earlier goes first.

## Other rules
**Requests**
- A use with work 0 earns nothing and keeps no item from being forgotten, but is otherwise like any other.
- An item can skip tiers, or be prepared again at its own tier with more assumptions. A version with no gain is never asked for, so tiers that are out of order aren't refused.
- The cost and size given to `finish` become the item's estimates for that tier, whatever the outcome. Neither `finish` nor `abandon` changes an estimate if the item was retired during the preparation.
- A request has to go back to the policy that made it, or a copy of that. Another policy refuses it, unless it made an equal request at the same count of uses.

**Failures**
- An assumption fails when a use that runs no side version breaks it in the main version or a wanted main preparation, or when its break is reported and any version or wanted preparation has it. A missing input breaks an assumption about it, and an extra input breaks nothing.
- An input's uses in a row, both to be stable and to bring its wait back, start again after a use without it, `retire`, or a reported break of its kind, even one that isn't a failure. The use that brings a wait back already has the shorter one. Later failures double it from there, and any retreat goes on.
- What a retreating item could be offered is judged as each of its uses begins, from the assumptions that are stable then. If that's no faster than what it runs, the retreat ends at once, so the very next request can be for the version that broke.
- A retreat's end leaves doubled waits as they are. The use that ends a half-life is still under a retreat that lapses then, and a reported failure counts in the half-life that the next use of any item is in.
- A retired item keeps any retreat and doubled waits, and its earlier uses in that half-life still count toward a lapse. To start an item afresh, give it a new key.

**Room**
- A request that needs room has to repay its preparation as well as all the versions that it would take, even those that would be spared. At `finish`, the preparation's cost no longer counts. An upgrade can use the room of the version that it replaces, and a new version may evict its own item's others.
- Nothing is evicted for a version until `finish` installs it, by the budget that's in force then. A preparation stays wanted even if the version that it would replace is evicted.
- Evicted versions are named in the order that they were taken, and one of size 0 is never evicted. An eviction isn't a failure. A higher budget brings nothing back, but the item keeps its work, so it may ask at its next use.
- An item or a shape that was refused a request for lack of room doesn't try to evict for that tier again until its own recent work has grown by an eighth, rounded down but at least 1, or the half-life ends, or `finish` or `set_estimate` gives the tier a new estimate. `abandon` and a new budget don't change that wait, but free room can be taken at once.
- A tier that's expected to be larger than the whole budget isn't asked for, and starts no such wait.

**Side versions**
- A shape counts each of its uses and their work, whichever version runs them. Its work fades as an item's does, and any request restarts the work since the last request for the item and all its shapes. Its count of uses does neither.
- A shape is forgotten, with its work, when its item is retired, or when it isn't among the `shape_limit` most recently used and has no side version installed or pending, even a stale one. That can follow a lower budget, so rule 9 doesn't cover a shape's work. Every recent shape takes one of those places, even one with a side version or no inputs, or that has just started counting afresh.
- A use that asks for no main version may ask for a side one for its shape, at a tier that specializes and is no lower than that shape's own side version, though it can be lower than the main one's. Its gain is over what the shape would otherwise run. All of an item's versions share its estimates.
- A side version assumes each input that isn't at its failure limit, and needs at least one. Its shape needs as many uses as the longest wait among those inputs, though not in a row.
- A use that runs a side version asks for no main version, adds nothing to that one's work, and neither adds to nor interrupts an input's uses in a row. It does count as a use toward a retreat's lapse.
- When a side version or its preparation fails, its shape starts counting afresh. A failure that only they had starts no retreat and doubles no wait, but it puts off a lapse. A side preparation that isn't stale can be installed during a retreat.
- With a shape limit above 0, an assumption that has failed, and is one failure short of its limit, is proposed for no main version.
- Each side version competes for room separately, and is worth its saving over the plain form times its shape's recent work, even while a main one that's as fast runs those uses.

**Memory**
- When a half-life ends, an item is forgotten, along with its stable inputs, if neither it nor any of its shapes has work left, and it has no version, pending preparation, failure or estimate from `set_estimate`. A retired item with no failure and nothing pending is forgotten at once. `item_count` includes the items that are only kept for their failures.
