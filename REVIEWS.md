# Reviews

## 2027-01-08, at 00c0e00
I called the package from a new project. I checked 130,429 budget cuts on random histories against my own ledger of work, with many ties, side versions, late answers, breaks and retirements, and all agreed. I also tried budgets of 0 and 2^56, no tiers, the largest shape limit, half-life and failure limit, a budget that swings every 1,000 uses among 100,000 items, and the cases below. Nothing broke SPEC.md's rules.

Unless a case says otherwise, the tiers are TICKET.md's, the budget is 10,000, the shape limit is 4, each use has work 1, and each request is finished at once.

### Bugs
Both are small.

1. **A use with no work stops the caller's program.** README.md offers a use's "number of rows" as its work, and lists all the panics. Neither it nor NOTES.md gave a lower limit.
   - Input: `policy.record_use("invoice", [1], rows)`, where `rows` is a u32 that's 0, as for an empty table.
   - Right answer: advice for that use, since a query can read no rows.
   - What happened: the caller passed `stet check`, `stet prove` and `stet build`, and then stopped at that call with exit code 101 and "The value doesn't meet its type's `where` clause". If the owner wants this limit, it only needs stating, which the next commit does in README.md.
2. **A tie is broken the wrong way once a version's worth passes 2^53.**
   - Input: one tier with saving 4,000,001 and cost 1, a budget of 4 and no side versions. Item A is used once with work 4,000,000,003, and finished with size 1. Item B is then used three times with that work, and finished with size 3 after the first. Set the budget to 3.
   - Right answer: A alone is evicted. Both save exactly as much for their size, and NOTES.md says that the one asked for earlier is taken first. These numbers are within its limits.
   - What happened: B was evicted, and A kept. Of 200 such amounts of work, 50 went that way.

### For the owner to decide
Each follows the written rules, and could hurt a user.

1. **A brief cut can cost an item its side versions for good.** This is NOTES.md's second open question. With a shape limit of 2, kinds 1 to 4 each alternate with kind 0 for 1,000 uses, and then all five take turns. The item has two side versions and nets 54 a use. I set the budget to 0 and straight back. It netted 29 over the next million uses, since the shapes were forgotten with their work, and too many take turns to be counted again.
2. **A cut can lead to a failure at the next use.** In the ticket's case 5, after use 2,000, I set the budget to 1,599 and straight back. That evicts the side version for (number), which was keeping numbers away from a main version that assumes text. Use 2,001 broke the main one, and counted a failure that's never forgotten. With a failure limit of 1, the item netted 60 a use from then on, against 90 without the cut. With the default limit it recovered.
3. **A cut can keep a side version that never runs, and evict a version that does.** A's kind alternates between 1 and 0 for 400 uses, which earns a side version for (1). Then 600 uses of (1, a new kind each time) earn a main version that's as fast. From there A is only used with (1), and a steady item B is used half as often and reaches tier 2. After 10,000 more uses of A, I cut the budget from the total of 2,400 to 1,600. B was evicted, and got no version in its next 500,000 uses. A's side version ran none of A's million.
4. **Items that keep being refused room can take a minute.** The budget is full, with 50,000 cold versions of size 100 and a hot one of size 6,000,000, and there are no side versions. Then 100 items that each expect size 6,000,000 share 100,000 uses, and the hot one has as many. That took 61 s and asked for nothing. With an expected size of 100, and a hot version to match, it took 15 ms.
5. **A cut's time doesn't go by how many versions it evicts.** With 200,000 versions that had each been used since the last cut, evicting one took 40 ms, every time. README.md said up to a microsecond for each, which the next commit corrects.
6. **An input that changes rarely is given up for good.** README.md suggests passing a schema's revision as an input. With a new revision every 100,000 uses and no side versions, the item netted 89 a use at first, 40 after 12 changes, and 30 from the 13th on. No assumption failed twice, but the doubled wait never shrinks.

## 2027-01-08, at f1a8e1c
**I found no new bug.** The last review was mostly about budget cuts, so this one looked at key types, long runs, and preparations that fail or come late. I called the package from a new project, and tried:
- 2,000 random histories with late answers, breaks, retirements, estimates and copies of the policy. Each ran with eight pairs of item and kind types, among them empty texts, bytes, optionals, records and nested variants. All eight gave the same answers, and my checks of the failure limit, the one pending request, what's run and the budget all held.
- 3,000 workloads that repeat a short cycle. None was still asking for preparations after 150,000 uses.
- Changing a request, the settings or the total from outside, which doesn't compile.
- 1,000 tiers, 200,000 similar keys or shapes, rewriting 500,000 items, and running on after a million were retired. Each took under a second.

### For the owner to decide
Each follows the written rules, and could hurt a user. Unless a case says otherwise, the tiers are TICKET.md's, the budget is 10,000, the other settings have their defaults, each use has work 1, and each request is finished at once.

1. **A tier that can't be prepared can keep an item from one that can.** One steady item's tier 1 always fails, and I answer with `abandon(request)`, whose cost defaults to 0. In a million uses, tier 1 was asked for 10,000 times and tier 2 never, so the item saved nothing. Each request restarts the work at 100 uses, and tier 2 needs 112. With an abandoned cost of 2,000, it netted 90 a use.
2. **Items that are busy in turn can cost more than having no policy.** There's one tier, with saving 90, cost 4,000,000 and size 800, and the budget is 800. Two items take turns, 100,000 uses at a time. In 10 million uses they were prepared 98 times, and lost 25 a use. Each wins the room late in its turn, and is evicted before its next. With a half-life of a million, one kept its version, and they netted 44.
3. **One oversized side version can keep the whole item from its tier.** The shape limit is 4. Kinds 0 and 1 alternate for 1,000 uses, and then only kind 1 comes. Use 385 asks for a side version for (0), which I finish with size 20,000, so it gets no room. That's then the estimate for all of the item's versions, and it netted 20 over the next million uses. With no side versions it netted 90.
4. **Deleted items that had a failure make the policy ever larger and slower.** Two million items each have 100 uses with work 100, of which the last has another kind, and are then retired. That took 177 s and 1.2 GB, and the last quarter took six times as long as the first. Without the odd uses it took 16 s and 13 MB. No call forgets an item that will never come back.
5. **Heavy uses can leave an item at a slower tier for good.** Tier 1 saves 20, and 30 for each assumption. Tier 2 saves 60 and doesn't specialize. Their costs and sizes are the ticket's. Tier 2 is the faster for one input, but not for five. An item with five steady inputs saved 170 for each unit of work if its uses had work 1. With work 1,000, it took tier 2 before its inputs were known, and saved 60.
6. **The unit of work decides whether a rarely used item is promoted.** 100,000 items take turns, and all fit. The one tier costs 10,000, and saves 1,000,000 a use and as much for an assumption. With work 1, five million uses asked for nothing, since each half-life forgets every item. With work 1,000 and savings of 1,000, which is the same workload, every item was promoted. README.md's example says that any units will do.
7. **Background preparations can all be asked for the same room.** There's only the ticket's tier 2, the budget is 800, and 500 items take turns. When each request was finished 2,000 uses later, all 500 were prepared for the one place. Finished at once, only one was.
8. **A lost request stops its item for good.** I dropped one unanswered, as a worker that crashes might, and retired the item. It got no request in its next million uses. No call gives that request back, or cancels it by the item's name.
9. **Very many side versions of one item take minutes.** 100,000 shapes take turns, with work 1,000, and the shape limit and the budget allow them all. 2.5 million uses took 109 s. With 20,000 shapes, half a million took 2.7 s.
10. **A setting of 0 can stop the caller's program.** If `stable_uses`, `failure_limit` or `half_life` is given 0 at run time, the caller panics. Their type says that they're at least 1, but README.md's table and its list of ranges don't.
