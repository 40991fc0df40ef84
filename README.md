# hotpath
Decides which frequently used things deserve a costly faster form, and backs away from specializations whose assumptions keep failing. It's for query engines, template systems and rule evaluators. You report uses and costs, and it tells you what to prepare, what to assume and what to throw away. It never prepares or runs anything itself, and has no clock or I/O.

Add it to a Stet project with `stet add PATH/TO/THIS/FOLDER local/hotpath`.

```stet
import local/hotpath { Policy, Settings, Tier }

type Kind = number | text

fn main() {
  // Savings and costs are in nanoseconds here, and sizes in bytes. Any units will do.
  bytecode = Tier { saving: 40, cost: 2000, size: 100 }
  native = Tier { saving: 70, saving_per_assumption: 10, cost: 10_000, size: 800 }
  var policy = Policy<Text, Kind>.new(Settings { tiers: [bytecode, native], size_budget: 4096 })

  for use in 1..=1000 {
    // Report each use before you run it. Then run it at advice.tier, where 0 is the plain form.
    advice = policy.record_use("invoice", [:text, if use == 900 { Kind.text } else { :number }])
    if advice.is_demoted { Console.print("{use}: demoted, so free its version") }

    // Prepare the version, now or in the background, and report what that took.
    request = advice.request else continue
    version = request.version
    match policy.finish(request, cost: 5000, size: 500) {
      :installed(evicted) => {
        for key in evicted { Console.print("{use}: free the version of {key.item}") }
        Console.print("{use}: tier {version.tier}, assumptions: {version.assumptions.size}")
      }
      :stale | :no_room => Console.print("{use}: throw it away")
    }
  }
}
```
```
50: tier 1, assumptions: 0
250: tier 2, assumptions: 2
900: demoted, so free its version
900: tier 2, assumptions: 1
```
demo/main.stet is a longer example, which also shows the failure limit and an eviction.

## Calls
A `Policy<Item, Kind>` takes any key types: an Item names what's run, and a Kind describes one input. An `Assumption { input, kind }` says that the input at that position has that kind. Anything else that a version could assume, such as a schema's revision, can be passed as one more input. Only build in what a request lists, since no other change demotes the item. If every version depends on something, call `retire` when it changes.

| Call | What it does |
|-|-|
| `record_use(item, kinds, work = 1)` | Reports a use that's about to run, with how much it does, such as its number of rows. Returns the tier to run, whether the item was demoted, and perhaps a request. |
| `finish(request, cost, size)` | Reports a finished preparation. Only use it if the answer is `:installed`. |
| `abandon(request, cost = 0)` | Reports one that failed or was canceled. |
| `record_break(item, assumption)` | Reports a break between uses or partway through one. Returns whether the item was demoted. |
| `retire(item)` | Drops the version of an item that was deleted or rewritten. |
| `set_estimate(item, tier, cost, size)` | Gives one item its own expected cost and size. Fails with `NoSuchTier`. |
| `is_wanted(request)` | Says whether a preparation is still worth finishing. |
| `is_pending`, `installed`, `installed_size`, `failures`, `item_count`, `total_size` | Show the policy's state. |

Answer every request with `finish` or `abandon`, even a stale one, since its item gets no other until then. A second answer fails with `NotPending`. To share a policy between tasks, put it behind a shared port, as tests/background.tests does.

## How it decides
| Setting | Default | Meaning |
|-|-|-|
| `tiers` | | The faster forms, numbered from 1. Each has a `saving` for each unit of work, a `saving_per_assumption` (0 if it doesn't specialize), and a first guess at its `cost` and `size`. |
| `size_budget` | | The most that all installed versions may add up to. |
| `stable_uses` | 20 | For how many uses in a row an input has to keep its kind to be assumed. |
| `failure_limit` | 3 | How many times an assumption may fail for an item. |
| `half_life` | 100,000 | After how many uses, of all items together, past work counts for half. |

- **Promotion.** A version's gain is what it saves over the installed one. It's asked for when its gain, times the item's work since its last request, reaches the expected cost. The highest such tier that can find room wins. Work fades, so raise `half_life` if a preparation should be repaid over a longer time.
- **Failure.** A broken assumption sends the item back to its plain form, or makes its preparation stale. Each failure doubles how long that input has to be stable.
- **Retreat.** After a failure, the item is only offered the broken version's other assumptions. The retreat ends when it's given a version at that tier or higher, or runs something as fast as any that it could be offered on the way there. That can be its plain form, which saves 0. It also lapses when a half-life ends, if the item was used in that half-life and had no failure in it. The use that ends the half-life is still under the retreat.
- **Room.** If a version doesn't fit, others are taken until there's room, starting with those that save the least for their size. It has to save more on recent work than all of those do together. Then, from the last one taken back to the first, each is spared if the new version fits without evicting it. The rest are evicted, and named in the order taken. No other choice is tried, so a version can be refused though another choice of evictions would have been worth it.

A use took about 70 ns with 100 hot items of three inputs, and about 400 ns with 100,000 items competing for the budget (test/scale.stet). Once in each half-life, a use also visits every item, and so now and then does `finish` or `retire`. A use that needs room looks at each version that it would take, which took milliseconds where that was 50,000 of them.

## What's proved
**Failures**
- An assumption that has reached its failure limit is never proposed for that item again, and no installed version has it.
- Each break of an assumption that the installed version or a wanted preparation has is counted once, for that item and assumption alone. Nothing else changes a count, and no count passes the limit.
- After a demotion, or a break during a preparation, the item is only offered that version's unbroken assumptions until its retreat ends.
- A retreat only ends in the three ways above. It always lapses after a half-life with a use and no failure, and always ends at the item's next use if there's nothing faster to offer, though that use may start another.
- If an upgrade breaks and the installed version doesn't, all of the installed one's assumptions were among the upgrade's, so it's the more general one.

**Preparations**
- Each item has at most one preparation pending, and gets no new request until that's answered. It's never kept waiting for a request that you weren't given.
- A preparation that finishes after its assumptions broke is never installed, even if they hold again by then. Only a break or `retire` makes one stale.
- One that isn't stale and fits the free room is always installed. Nothing but `finish` installs a version.
- A use is never told to run a version whose assumptions its inputs break.

**Room**
- The sizes that were reported for the installed versions fit the budget.
- No version is dropped without your knowing. If you keep each one until it's demoted, evicted, replaced or retired, you hold just the installed ones, and those fit the budget.
- The policy's own list of what to evict has at most two entries for each item that it remembers. It forgets a retired item at once, unless that has a failure or a pending preparation.
- `finish` names each item that it evicts once, and no others. No evicted version would have fitted in the room that's left once the new one is installed.

**Promotion**
- A version is only asked for if its gain, times the item's work since its last request, covers the expected cost. That work is just what you reported for the item, halved at the end of each half-life and cleared by `retire`.
- The expected cost is the latest one from `finish` or `set_estimate`, or else the tier's own, plus what you've given to `abandon` since. A preparation from before a `retire` doesn't count. The cost only goes back to the tier's own when the item is retired, or has no recent work and no estimate from `set_estimate`.
- If an item with nothing pending has earned a tier no lower than its own, on that tier's `saving` alone, and it fits the free room, then that tier or a higher one is asked for. A tier that specializes first waits for `stable_uses` uses.

**Every call ends,** and none panics unless memory runs out, a count reaches 2^63, or an item's work, costs or expected savings reach 2^127. Those three limits are checked at run time. `stet add` reports seven calls of `panic`: they're those three, and four that are proved unreachable.

**Where the proofs stop.** They're checked for Text and Int items, with Int or variant kinds, and the rules cover calls that return. The policy only knows of the breaks, costs and sizes that you report. The claims are in hotpath.stet, and those that span many calls are in proved.stet.

**Only tested,** by examples and against a plain model on random histories:
- which inputs count as stable, how an item's uses are counted toward `stable_uses`, that installing a version at the broken tier ends a retreat, and that a steady item gets its fastest version again
- that a promotion comes when it's only earned with assumptions, or needs an eviction
- which versions are taken and which of them are spared, the order that they're named in, and whether the new one is worth them
- exactly when a cold item is forgotten

Sharing a policy between tasks is tested by simulation, and the example above is run from a new project by test/as_a_user.sh.
