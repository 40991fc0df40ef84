# Notes

## Open questions
None.

## Rules that must always hold
1. An assumption that has reached its failure limit is never proposed for that item again, in a main version or a side one, however a retreat ends.
2. A main or side preparation that finishes after its assumptions broke is never installed.
3. Each item has at most one preparation pending, of both sorts together.
4. Main and side versions together fit the size budget that's in force, and I'm told of each one that's dropped.
5. I'm never told to run a version on input that breaks its assumptions, or a side version on a use of another shape.
6. I'm only asked for a preparation when its expected savings repay its cost.
7. After a main version or main preparation breaks, I'm only asked for more general main versions of that item, and for no side version, until it has a main one at the broken tier or higher, has a main one or a plain form that's as fast as any that I could be offered on the way there, or has been used in a half-life that ended without a failure of it.
8. No evicted version would have fitted in the room that's left once the new one is installed, or the new budget is set.
9. Changing the budget is never a failure. It starts and ends no retreat, and leaves failure counts, estimates and each item's work as they were.
10. Setting the budget that's already in force changes no later decision.
11. Every use with work from 0 to 2^32 - 1 gets advice, within the limits on totals below.
12. No failure is forgotten, however long an input has been steady or an item has been gone.
13. Versions are taken for eviction in exact order of what they save for their size, and of two that tie, the one asked for earlier goes first.

## Other rules
- A use with work 0 counts toward stability, shapes and the half-life, can break assumptions, and can ask for what's already earned. It doesn't keep an item from being forgotten when a half-life ends.
- An input that's missing from a use breaks an assumption about it. An extra input breaks nothing.
- An assumption also fails if a use breaks it during a main preparation, or its break is reported during any. It fails once, however many versions have it. A preparation that's already stale adds no more failures.
- A demotion goes to the plain form, tier 0. An item has one main version, and no lower tier is kept in reserve.
- Failures are kept for as long as the policy lives. So an item that has had one keeps some 650 bytes, even once it's retired, and `item_count` includes it. Calls take no longer for the number of items that are only kept for that.
- A reported break of an assumption that no version has isn't a failure, but that input has to become stable again for a main version. It restarts no shape's count.
- If a preparation breaks, and what's left of it is no faster than what the item runs, the very next request can be for the same one, up to the limit.
- What a retreating item could be offered is judged as each of its uses begins, and only counts the assumptions that are stable then. Just after `retire` none is, so a retreat through tiers whose `saving` is 0 then ends at the next use.
- After a retreat ends or lapses, a request has to be earned as any other does. Failure counts and the doubled wait for stability stay.
- The uses in a row that bring an input's wait back are counted as for a main version's stability. A reported break of its kind, a use without that input and `retire` each start them again. A use that runs a side version neither adds to them nor interrupts them. The use that completes them already has the shorter wait.
- A retreat doesn't lapse in a half-life in which the item wasn't used. A use that runs a side version counts as one. A failure that only side versions had puts off the lapse, though it starts no retreat. A failure from `record_break` counts in the half-life that the next use of any item is in.
- A tier that specializes isn't asked for until the item has had `stable_uses` uses.
- An item can skip tiers, and can be prepared again at its own tier with more assumptions. It's never asked to move down. A version with no gain is never asked for, so tiers that are out of order aren't refused.
- The cost and size given to `finish` become the item's estimates for that tier, whatever the outcome, unless the item was retired during the preparation. So a tier that proved larger than the whole budget isn't tried again until the budget is raised to its size, or the item is given a new estimate, retired or forgotten.
- The cost given to `abandon` is added to the item's expected cost for that tier, with the same exception. With no cost, a wanted preparation doubles the expected cost as it is then, or makes it 1 if it was 0, and a stale one changes nothing. Main and side versions share that cost, and `abandon` ends no wait for room.
- Estimates don't fade while the item is in use. So a few `abandon`s, or one freak cost or size, can keep a hot item from a tier until `set_estimate` or `retire`.
- A request reserves no room, so more versions may be prepared at once than can be installed. Nothing is evicted until `finish` installs the version. An upgrade can use the room of the version that it replaces.
- A request that needs room has to repay its preparation as well as all the versions that it would take, even those that would be spared. At `finish`, the preparation's cost no longer counts.
- A version of size 0 is never evicted, and an eviction isn't a failure.
- An item that was refused a request for lack of room doesn't try to evict for that tier again until its recent work has grown by an eighth, rounded down but at least 1, or the half-life ends. So a use with work 0 is no growth. It can take free room at once, and a new budget neither ends nor restarts that wait.
- A tier that's expected to be larger than the whole budget starts no such wait. So once the budget is raised to its size, the item can try to evict for it at its next use.
- Changing the budget isn't a use, and asks for nothing. A pending preparation stays pending and wanted, even if the version that it would replace is evicted, and is judged by the budget that's in force at `finish`.
- A budget below the total size evicts as a new version would, whatever that's worth. Raising it again brings nothing back, but an evicted item keeps its work, so it may ask at its next use.
- When a half-life ends, an item is forgotten if neither it nor any of its shapes has work left, and it has no version, no pending preparation, no failure and no estimate from `set_estimate`.
- A shape with a side version takes up one of the shape limit's places for as long as it's among the most recently used. So does a shape that has just started counting afresh, and the shape with no inputs.
- A shape that isn't among those is forgotten as soon as it has no side version installed or pending, even if a lower budget evicted that, so rule 9 doesn't cover its work. A stale preparation is pending until it's answered.
- A shape counts each of its uses, whichever version runs it. Its count of uses doesn't fade, and a request doesn't restart it.
- A side version is never asked for at a lower tier than that shape's own side version has. It can be lower than the main version's.
- Each shape waits by its own work after it's refused room. A new estimate for the tier ends that wait for the item and all its shapes.
- A shape that runs a side version can't earn a tier that doesn't specialize.
- A side version that was pending when a retreat began can still be installed, if it isn't stale.
- A side version is kept, and keeps its worth, while a main one that's as fast runs its shape's uses.
- A request has to go back to the policy that made it, or a copy of that. Another policy refuses it, unless it made an equal request at the same count of uses.
- A retired item keeps its failures and any retreat, and its earlier uses in that half-life still count toward a lapse. If it has no failure and nothing pending, it's forgotten at once. To start one afresh, give it a new key.
- A saving and a use's work are each below 2^32, and a cost or a size is at most 2^56. A call panics, rather than give a wrong answer, if a version's saving times its item's recent work reaches 2^127, or an expected cost does. With the largest savings and work, and a million assumptions, that takes some 2^43 uses of one item within a half-life or two.
