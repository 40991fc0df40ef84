# hotpath
Decides which frequently used things deserve a costly faster form, and backs away from specializations whose assumptions keep failing. It's for query engines, template systems and rule evaluators. You report uses and costs, and it tells you what to prepare, what to assume and what to throw away. It never prepares or runs anything itself, and has no clock or I/O.

Add it to a Stet project with `stet add PATH/TO/THIS/FOLDER local/hotpath`.

```stet
import local/hotpath { Policy, Settings, Tier }

type Kind = number | text

fn main() {
  // Savings and costs are in nanoseconds here, and sizes in bytes. Any units will do.
  bytecode = Tier { saving: 40, cost: 2000, size: 100 }
  native = Tier { saving: 70, saving_per_assumption: 10, cost: 10_000, size: 800 }
  var policy = Policy<Text, Kind>.new(Settings { tiers: [bytecode, native], size_budget: 4096 })

  for use in 1..=1000 {
    // Report each use before you run it. Then run it at advice.tier, where 0 is the plain form.
    advice = policy.record_use("invoice", [:text, if use == 900 { Kind.text } else { :number }])
    if advice.is_demoted { Console.print("{use}: demoted, so free its version") }

    // Prepare the version, now or in the background, and report what that took.
    request = advice.request else continue
    version = request.version
    match policy.finish(request, cost: 5000, size: 500) {
      :installed(evicted) => {
        for key in evicted { Console.print("{use}: free the version of {key.item}") }
        Console.print("{use}: tier {version.tier}, assumptions: {version.assumptions.size}")
      }
      :stale | :no_room => Console.print("{use}: throw it away")
    }
  }
}
```
```
50: tier 1, assumptions: 0
250: tier 2, assumptions: 2
900: demoted, so free its version
900: tier 2, assumptions: 1
```
demo/main.stet is a longer example, which also shows the failure limit and an eviction.

## Side versions
One version can't suit every use. A use's *shape* is its whole list of kinds, and if you set `shape_limit` above 0, an item can keep one *side version* for each common shape, beside its *main* one. A `Slot`, which is `:main` or `:side(shape)`, says which is meant, and a `VersionKey { item, slot }` names a version among all items.

```stet
import local/hotpath { Policy, Settings, Slot, Tier, VersionKey }

type Kind = number | text
type Key = VersionKey<Text, Kind>

fn main() {
  bytecode = Tier { saving: 20, cost: 2000, size: 100 }
  native = Tier { saving: 30, saving_per_assumption: 60, cost: 10_000, size: 800 }
  settings = Settings { tiers: [bytecode, native], size_budget: 10_000, shape_limit: 4 }
  var policy = Policy<Text, Kind>.new(settings), compiled = Map<Key, Text>()

  for use in 1..=2000 {
    kinds = [if use % 2 == 1 { Kind.number } else { :text }]
    advice = policy.record_use("total", kinds)

    // Free all that was dropped, since one failure can take several versions.
    for slot in advice.dropped { compiled.swap_remove(Key { item: "total", slot }) }
    slot: Slot<Kind> = if advice.is_side { :side(kinds) } else { :main }
    code = compiled.get(Key { item: "total", slot }) else "the plain form"
    if use > 1998 { Console.print("{use}: {kinds} runs {code}") }

    request = advice.request else continue
    tier = settings.tiers[request.version.tier - 1]
    :installed(evicted) = policy.finish(request, tier.cost, tier.size) else continue
    for key in evicted { compiled.swap_remove(key) }
    compiled[request.key()] = "the code from use {use}"
    name = if request.slot is :side(shape) { "side version for {shape}" } else { "main version" }
    Console.print("{use}: {name} at tier {request.version.tier}")
  }

  for side in policy.side_versions("total") { Console.print("{side.shape} takes {side.size}") }
}
```
```
100: main version at tier 1
385: side version for [number] at tier 2
670: main version at tier 2
1999: [number] runs the code from use 385
2000: [text] runs the code from use 670
[number] takes 800
```

- **Counting.** An item counts uses and work for its `shape_limit` most recently used shapes, and for any with a side version installed or pending. It forgets the rest. A shape's work fades as an item's does, and any request restarts the work since the last request for the item and all its shapes.
- **Running.** A use runs its shape's side version, unless the main one holds for it and is at least as fast. A use that runs a side version breaks nothing, asks for no main version, and is left out of the main version's work and stable inputs.
- **Asking.** A use that asks for no main version may ask for a side one, at a tier that specializes, unless the item is retreating. It assumes each input that isn't at its failure limit, and needs at least one. The shape needs as many uses as the longest wait among those inputs, though not in a row. Its gain is over what the shape would otherwise run, and the shape's own work has to repay it. All of an item's versions share its estimates.
- **Failing.** An assumption fails when a use breaks it in a main version or preparation, or you report a break of one that any version or wanted preparation has. That counts once, drops each version that has it, makes a preparation that has it stale, and has their shapes start counting afresh. Only a main version's or preparation's failure starts a retreat or doubles a wait. An assumption that has failed, and is one failure short of its limit, is kept for side versions.
- **Room.** Each side version competes separately, and is worth its saving over the plain form times its shape's recent work. A new version may evict its own item's others.

**An input that varies freely keeps shapes from earning anything.** A shape is the whole list of kinds, so if one input keeps taking new kinds, each use has a new shape, however steady the others are. Likewise, if more shapes take turns than `shape_limit`, each is forgotten before its next use. Such an item gets only a main version, which is still denied each assumption's last chance. Report that input with coarser kinds, or leave it out.

**A shape that runs a side version doesn't earn a tier that doesn't specialize,** however fast that tier is. A side version can't have such a tier, and the shape's uses earn nothing for the main one. That can be costly: in one trial an item netted 88 a use, against 183 with no side versions. To avoid it, give such a tier a small `saving_per_assumption`, such as 1. It then specializes, so its versions are given assumptions and can be dropped when those fail.

## Calls
A `Policy<Item, Kind>` takes any key types: an Item names what's run, and a Kind describes one input. An `Assumption { input, kind }` says that the input at that position has that kind. Anything else that a version could assume, such as a schema's revision, can be passed as one more input. Only build in what a request lists, since no other change demotes the item. If every version depends on something, call `retire` when it changes.

| Call | What it does |
|-|-|
| `record_use(item, kinds, work = 1)` | Reports a use that's about to run, with how much it does, such as its number of rows. A use with work 0 earns nothing, and is otherwise like any other. Returns the tier to run, whether that's a side version, whether the main one was demoted, all the versions that were dropped, and perhaps a request. |
| `finish(request, cost, size)` | Reports a finished preparation. Only use it if the answer is `:installed`, which lists the versions that were evicted. |
| `abandon(request, cost = none)` | Reports one that failed or was canceled. See below for what cost to give. |
| `record_break(item, assumption)` | Reports a break between uses or partway through one. Returns the versions that were dropped. |
| `retire(item)` | Drops and returns the versions of an item that was deleted or rewritten, and forgets its shapes. |
| `set_estimate(item, tier, cost, size)` | Gives one item its own expected cost and size. Fails with `NoSuchTier`. |
| `set_size_budget(size_budget)` | Changes the budget at once, to any size, even 0. Returns the versions that were evicted to fit it, so free those. |
| `is_wanted(request)` | Says whether a preparation is still worth finishing. |
| `installed(item, slot = :main)`, `installed_size` | Show one version. |
| `side_versions(item)` | Lists an item's side versions with their shapes and sizes, in no particular order. |
| `is_pending`, `failures`, `item_count`, `total_size`, `settings` | Show the policy's state. |

Answer every request with `finish` or `abandon`, even a stale one, since its item gets no other until then. A second answer fails with `NotPending`. To share a policy between tasks, put it behind a shared port, as tests/background.tests does.

**What to give `abandon`.** It changes the item's expected cost for that tier, which decides how soon it's asked for again.
- **If the preparation failed, give no cost.** That doubles the expected cost, or makes it 1 if it was 0. So a tier that can't be prepared is tried ever less often, and gives way to one that can.
- **If you canceled it for a reason of your own,** such as a full queue, **give 0.** That changes nothing, so a tier that's always answered this way is asked for without end.
- **To charge just what you spent, give that.** It's added to the expected cost, so a small one barely slows the retries.
- **If it's no longer wanted,** giving no cost changes nothing.

## How it decides
| Setting | Default | Meaning |
|-|-|-|
| `tiers` | | The faster forms, numbered from 1. Each has a `saving` for each unit of work, a `saving_per_assumption` (0 if it doesn't specialize), and a first guess at its `cost` and `size`. |
| `size_budget` | | The most that all installed versions may add up to. It's the only setting that can be changed later. |
| `stable_uses` | 20 | For how many uses in a row an input has to keep its kind to be assumed. |
| `failure_limit` | 3 | How many times an assumption may fail for an item. |
| `half_life` | 100,000 | After how many uses, of all items together, past work counts for half. |
| `shape_limit` | 0 | For how many recent shapes an item counts work toward side versions. If it's 0, there are none. |

These are the rules for a main version, which side versions vary as above.
- **Promotion.** A version's gain is what it saves over the installed one. It's asked for when its gain, times the item's work since its last request, reaches the expected cost. The highest such tier that can find room wins. Work fades, so raise `half_life` if a preparation should be repaid over a longer time.
- **Failure.** A broken assumption sends the item back to its plain form, or makes its preparation stale. Each failure doubles how long that input has to be stable.
- **A steady input.** Once an input has kept its kind for 1,000 times `stable_uses` uses in a row, its wait goes back to `stable_uses`, for main and side versions alike, and later failures double it from there. Failure counts and any retreat stay. That has a limit each way: an input that always changes sooner is still given up in the end, and one that changes later may be prepared for each time, whatever that costs.
- **Retreat.** After a failure, the item is only offered the broken version's other assumptions. The retreat ends when it's given a main version at that tier or higher, or has one as fast as any that it could be offered on the way there. That can be its plain form, which saves 0. It also lapses when a half-life ends, if the item was used in that half-life and had no failure in it. The use that ends the half-life is still under the retreat.
- **Room.** If a version doesn't fit, others are taken until there's room, starting with those that save the least for their size. That order is exact, and of two that tie, the one that was asked for earlier goes first. The new version has to save more on recent work than all of those do together. Then, from the last one taken back to the first, each is spared if the new version fits without evicting it. The rest are evicted, and named in the order taken. No other choice is tried, so a version can be refused though another choice of evictions would have been worth it.
- **A new budget.** If the installed versions no longer fit, they're taken and spared in the same way, whatever they're worth. `set_size_budget` isn't a use or a failure, and asks for nothing. An item that was only short of room can ask at its next use, but one that was refused room otherwise waits as it would have. A pending preparation is judged by the budget that's in force when you finish it.

A use took about 70 ns with 100 hot items of three inputs, and about 400 ns with 100,000 items competing for the budget (test/scale.stet). Once in each half-life, a use also visits every item, and so now and then does `finish` or `retire`. That leaves out the items that are only kept for their failures, which take some 650 bytes each but no time (test/failed_items.stet). A use that needs room looks at each version that it would take, which took milliseconds where that was 50,000 of them. A lower budget may look at every version, even to evict one, which took 40 ms with 200,000 of them. Counting shapes about doubles a use's time, or adds some 250 ns if the shape is new. A request, its answer, a failure and `record_break` each visit all of that item's shapes or side versions.

## What's proved
**Failures**
- An assumption that has reached its failure limit is never proposed for that item again, and no installed version has it, main or side.
- A failure is counted once, for that item and assumption alone: when a use that doesn't run a side version breaks it in the main version or a wanted main preparation, or you report a break of one that any version or wanted preparation has. Nothing else changes a count, and no count passes the limit.
- A failure drops just the versions that have that assumption.
- After a demotion, or a break during a main preparation, the item is only offered that version's unbroken assumptions until its retreat ends, and no side version.
- A retreat only ends when the item gets a main version at the broken tier or higher, has nothing faster to be offered up to that tier, or is used in a half-life that ends without a failure of it. Installing a side version never ends one.
- A retreat always lapses after such a half-life. If there's nothing faster to offer, it always ends at the item's next use, though that use may start another.
- A reported break that only side versions had starts no retreat and doubles no wait.
- With a shape limit above 0, no main version is asked for with an assumption that has failed and is one failure short of its limit.
- If a main upgrade breaks and the main version doesn't, all of the main one's assumptions were among the upgrade's, so it's the more general one.

**Preparations**
- Each item has at most one preparation pending in all, and gets no new request until that's answered. It's never kept waiting for a request that you weren't given.
- A preparation that finishes after one of its assumptions failed is never installed, even if they hold again by then. Only such a failure or `retire` makes one stale.
- One that isn't stale and fits the free room is always installed. Nothing but `finish` installs a version.

**Running**
- A use is never told to run a version whose assumptions its inputs break.
- It's told to run a side version just when its own shape has one, and the main one doesn't hold for it or is slower. It then breaks nothing and asks for no main version.
- With a shape limit of 0, no side version is ever pending or installed.

**Room**
- The sizes that were reported for the installed versions, main and side together, fit the budget that's in force.
- No version is dropped without your knowing. If you keep each one until it's replaced, or named as dropped or evicted, you hold just the installed ones, and those fit the budget. `side_versions` lists just the installed side ones, with their sizes.
- The policy's own list of what to evict has at most two entries for each item that it remembers, and two for each side version. It forgets a retired item at once, unless that has a failure or a pending preparation.
- `finish` names each version that it evicts once, and no others. No evicted version would have fitted in the room that's left once the new one is installed.
- Two entries in the list of what to evict are compared exactly, by what they save for their size and then by which was asked for earlier. That the list is up to date and taken in that order is only tested.

**Changing the budget**
- `set_size_budget` takes any budget, which is then the one in `settings`. No other setting changes.
- It names each version that it evicts once, and no others. None had size 0, or would have fitted in the room that's left.
- It isn't a use, and asks for nothing. It starts and ends no retreat, and leaves failure counts, estimates and the work for each item's main version as they were. A preparation that was pending or wanted still is.
- If the installed versions already fit, nothing changes but the budget. So setting the one that's in force changes no later decision.

Those rules are about the call itself, and an eviction can cost more later. Once a side version is evicted, its shape's next use can break the main version, which counts as a failure. The shape's work is also lost, unless it's among the item's most recently used shapes or has a preparation pending.

**Promotion**
- A main version is only asked for if its gain, times the item's work since its last request, covers the expected cost. That work is just what you reported for the item's uses that ran no side version, halved at the end of each half-life and cleared by `retire`.
- A side version is only asked for by a use of its own shape, at a tier that specializes. It assumes just the inputs that aren't at their limit, and at least one. Its gain over what that shape runs, times the shape's work since the item's last request, covers the expected cost. That work is no more than you reported for the shape, faded and cleared in the same way.
- The expected cost is the latest one from `finish` or `set_estimate`, or else the tier's own, plus each cost that you've given to `abandon` since. Abandoning a wanted preparation with no cost doubles it, or makes it 1 if it was 0, and abandoning a stale one that way leaves it. A preparation from before a `retire` doesn't count. The cost only goes back to the tier's own when the item is retired, or has no recent work for its main version and no estimate from `set_estimate`.
- A tier is asked for once its `saving` alone has earned it and its expected size fits the free room, or else a higher one is. That's for a main version, at a tier no lower than the item's own, on a use that runs no side version while nothing is pending. A tier that specializes first waits for `stable_uses` uses.

**Every call ends,** and none panics unless memory runs out, a count reaches 2^63, or an item's work, costs or expected savings reach 2^127. Those three limits are checked at run time. `stet add` reports nine calls of `panic`: they're those three, and six that are proved unreachable. **An argument that's out of range panics in your own code,** before the call. A use's work has to be from 0 to 2^32 - 1, and a cost, a size or a budget from 0 to 2^56.

**Where the proofs stop.** They're checked for Text and Int items, with Int or variant kinds, and the rules cover calls that return. The policy only knows of the breaks, costs and sizes that you report. The claims are in hotpath.stet, and those that span many calls are in proved.stet.

**Only tested,** by examples and against a plain model on random histories:
- which inputs count as stable, when a steady input's wait goes back, how an item's uses are counted toward `stable_uses`, that installing a version at the broken tier ends a retreat, and that a steady item gets its fastest version again
- that a promotion comes when it's only earned with assumptions, or needs an eviction
- that a side version is ever asked for, and when: which shapes are counted, how long one waits, that it keeps all its work until it's forgotten, and that it starts afresh after a failure
- that a use which runs a side version is left out of the stable inputs, and that a shape limit of 0 leaves every decision as it was without side versions
- which versions are taken for a new version or a lower budget and which of them are spared, the order that they're named in, and whether the new one is worth them
- how long an item waits after it's refused room, and that a budget which evicts leaves those waits, the stable inputs and the work of the shapes that are still counted
- exactly when a cold item is forgotten, and that items which are only kept for their failures slow no call down

Sharing a policy between tasks is tested by simulation, and the examples above are run from a new project by test/as_a_user.sh.
