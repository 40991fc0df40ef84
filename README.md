# hotpath
This package decides which frequently used things deserve a costly faster form, and backs away from forms whose assumptions keep failing. It's for query engines, template systems and rule evaluators. You report what you run and what things cost, and it tells you what to prepare, what to assume and what to throw away. It never prepares or runs anything itself, and it has no clock or I/O.

## Getting started
Add it to a Stet project with `stet add PATH/TO/THIS/FOLDER local/hotpath`. A `Policy` makes the decisions, in these terms:
- An *item* is something that you run, such as a query. Each run is a *use*, and its *work* is how much it does, such as the number of rows that it reads.
- A *kind* describes one of a use's inputs, as its type would. You can name items and kinds with any type that can be a Map's key.
- A *tier* is a faster form, such as bytecode or native code. Tiers are numbered from 1, and tier 0 is an item's *plain form*.
- An *assumption* says that the input at some position has some kind. A tier *specializes* if assumptions make it faster.
- A *version* is an item's code at one tier, with some assumptions built in. The policy asks for one with a *request*, and your *preparation* of it is *pending* until you answer.
- The policy *installs* a version by telling you to use it. Installed versions share a *size budget*, so some may be *evicted* to make room for others.
- An assumption *fails* when it stops holding for a version that has it. The item is then *demoted* to its plain form. If that version was still being prepared, the preparation is *stale*, and can't be installed.

In this example, an invoice climbs two tiers. Its second input changes kind at use 900, so it's demoted, and then gets a version that assumes less.

```stet
import local/hotpath { Policy, Settings, Tier }

type Kind = number | text

fn main() {
  // Savings and costs are in nanoseconds here, and sizes in bytes.
  bytecode = Tier { saving: 40, cost: 2000, size: 100 }
  native = Tier { saving: 70, saving_per_assumption: 10, cost: 10_000, size: 800 }
  var policy = Policy<Text, Kind>.new(Settings { tiers: [bytecode, native], size_budget: 4096 })

  for use in 1..=1000 {
    // Report each use before you run it. Then run it at advice.tier, where 0 is the plain form.
    advice = policy.record_use("invoice", [:text, if use == 900 { Kind.text } else { :number }])
    if advice.is_demoted { Console.print("{use}: demoted, so free its version") }

    // Prepare the version, now or in the background, and report what that took.
    request = advice.request else continue
    version = request.version
    match policy.finish(request, cost: 5000, size: 500) {
      :installed(evicted) => {
        for key in evicted { Console.print("{use}: free the version of {key.item}") }
        Console.print("{use}: tier {version.tier}, assumptions: {version.assumptions.size}")
      }
      :stale | :no_room => Console.print("{use}: throw it away")
    }
  }
}
```
```
50: tier 1, assumptions: 0
250: tier 2, assumptions: 2
900: demoted, so free its version
900: tier 2, assumptions: 1
```
demo/main.stet is a longer example, in which an assumption keeps failing and a version is evicted.

## Calls
| Call | What it does |
|-|-|
| `record_use(item, kinds, work = 1)` | Reports a use that's about to run. It returns which version to run, which to free, and perhaps a request. |
| `finish(request, cost, size)` | Reports a finished preparation. Only use the version if the answer is `:installed`, which lists those that were evicted. |
| `abandon(request, cost = none)` | Reports a preparation that failed or was canceled. |
| `is_wanted(request)` | Says whether a preparation is pending and isn't stale, so that a slow one can stop early. |
| `record_break(item, assumption)` | Reports that an assumption stopped holding between uses or partway through one. It returns the versions to free. |
| `retire(item)` | Reports that an item was deleted or rewritten. It returns the versions to free. The item keeps its failures, and has to earn its tiers again. |
| `set_estimate(item, tier, cost, size)` | Gives one item its own *estimate* for a tier, which is the expected cost and size. It fails with `NoSuchTier` if that tier doesn't exist. |
| `set_size_budget(size_budget)` | Changes the budget at once, even to 0. It returns the versions that were evicted to fit it. |
| `installed`, `installed_size`, `side_versions`, `is_pending`, `failures`, `item_count`, `total_size`, `settings` | These show the policy's state. |

Answer every request with `finish` or `abandon`, even a stale one. A second answer fails with `NotPending`. What you give `abandon` decides how soon that tier is asked for again:
- **If the preparation failed, give no cost.** Unless it's stale, that doubles the item's expected cost for the tier, or makes it 1 if it was 0. So a tier that can't be prepared is tried ever less often, and gives way to one that can.
- **If you canceled it for a reason of your own, give 0.** That changes nothing, so a tier that's always answered this way is asked for without end.
- **To charge just what you spent, give that.** It's added to the expected cost, so a small one barely slows the retries.

Only build in the assumptions that a request lists, since no other change demotes the item. Anything else that a version could assume, such as a schema's revision, can be passed as one more input. If every version depends on something, call `retire` when it changes. To share a policy between tasks, put it behind a shared port, as tests/background.tests does.

## How it decides
| Setting | Default | Meaning |
|-|-|-|
| `tiers` | | Each tier has a `saving` for each unit of work, a `saving_per_assumption` that's 0 unless it specializes, and a first guess at a version's `cost` and `size`. Savings and costs share a unit of your choice. |
| `size_budget` | | The installed versions' sizes may add up to this. No other setting can be changed later. |
| `stable_uses` | 20 | An input is *stable*, and can be assumed, once it has kept its kind for this many uses in a row. That number is its *wait*. |
| `failure_limit` | 3 | An assumption that has failed this often for an item is never proposed for it again. |
| `half_life` | 100,000 | A *half-life* ends after this many uses, of all items together, and past work then counts for half. What's left is *recent work*. |
| `shape_limit` | 0 | Any higher number turns on side versions, which the next section explains. |

**Promotion.** A version's *gain* is what it saves over the installed one for each unit of work. It *repays* its cost when that gain, times the item's recent work since its last request, reaches the expected cost. The policy asks for the highest tier that repays its cost and can find room, though one that specializes has to wait until the item has had `stable_uses` uses. Raise `half_life` if a preparation should be repaid over a longer time.

**Failure.** Each failure doubles that input's wait, until the input has kept its kind for 1,000 times `stable_uses` uses in a row. It also starts a *retreat*, during which the item is only offered the broken version's other assumptions. The retreat ends when the item gets a version at the broken tier or higher, or when nothing that it could be offered up to that tier is faster than what it runs. It also *lapses* at the end of a half-life in which the item was used and had no failure.

**Room.** If a new version doesn't fit, others are taken until there's room, starting with those that save the least on recent work for their size. The new one has to save more than all of those together. Then, from the last one taken back to the first, each is spared if its room isn't needed, and the rest are evicted. A lower budget takes and spares versions in the same way, whatever they save.

NOTES.md has the finer rules.

## Side versions
One version can't suit an item whose inputs alternate between kinds. A use's *shape* is its whole list of kinds. If `shape_limit` is above 0, an item counts work for that many of its most recently used shapes, and each can earn a *side version* beside the item's *main* one. A side version only runs uses of its own shape, so other shapes don't break it, though it's dropped if an assumption that it shares with the main one fails. A `Slot`, which is `:main` or `:side(shape)`, says which of an item's versions is meant, and a `VersionKey` adds the item. NOTES.md says how the rules above differ for side versions.

```stet
import local/hotpath { Policy, Settings, Slot, Tier, VersionKey }

type Kind = number | text
type Key = VersionKey<Text, Kind>

fn main() {
  bytecode = Tier { saving: 20, cost: 2000, size: 100 }
  native = Tier { saving: 30, saving_per_assumption: 60, cost: 10_000, size: 800 }
  settings = Settings { tiers: [bytecode, native], size_budget: 10_000, shape_limit: 4 }
  var policy = Policy<Text, Kind>.new(settings), compiled = Map<Key, Text>()

  for use in 1..=2000 {
    kinds = [if use % 2 == 1 { Kind.number } else { :text }]
    advice = policy.record_use("total", kinds)

    // Free all that was dropped, since one failure can take several versions.
    for slot in advice.dropped { compiled.swap_remove(Key { item: "total", slot }) }
    slot: Slot<Kind> = if advice.is_side { :side(kinds) } else { :main }
    code = compiled.get(Key { item: "total", slot }) else "the plain form"
    if use > 1998 { Console.print("{use}: {kinds} runs {code}") }

    request = advice.request else continue
    tier = settings.tiers[request.version.tier - 1]
    :installed(evicted) = policy.finish(request, tier.cost, tier.size) else continue
    for key in evicted { compiled.swap_remove(key) }
    compiled[request.key()] = "the code from use {use}"
    name = if request.slot is :side(shape) { "side version for {shape}" } else { "main version" }
    Console.print("{use}: {name} at tier {request.version.tier}")
  }

  for side in policy.side_versions("total") { Console.print("{side.shape} takes {side.size}") }
}
```
```
100: main version at tier 1
385: side version for [number] at tier 2
670: main version at tier 2
1999: [number] runs the code from use 385
2000: [text] runs the code from use 670
[number] takes 800
```

## Limits
**Numbers**
- `stable_uses`, `failure_limit` and `half_life` have to be at least 1. A saving or a use's work has to be from 0 to 2^32 - 1, and a cost, a size or a budget from 0 to 2^56. A value that's out of range panics in your own code, before the call.
- A call panics if memory runs out, a count reaches 2^63, or an item's work, expected cost or expected savings reach 2^127.
- Work is halved in whole numbers, so a coarse unit can keep rarely used items from promotion.

**Requests**
- A request that's never answered stops its item's requests for good, even after `retire`.
- A request reserves no room, so background preparations can all be asked for the same room.
- An item never moves down, so heavy first uses can leave it at a tier that's slower for it.
- Expected costs and sizes don't fade while an item is in use. A few `abandon`s, or one freak cost or size, can keep it from a tier until `set_estimate` or `retire`.
- An input that always changes before its wait goes back is given up in the end. One that changes later may be prepared for each time, whatever that costs.

**Room**
- Only one choice of evictions is tried, so a version can be refused though another choice would have been worth it.
- Items that are busy in turn, a half-life each, can keep evicting each other at a loss.
- A budget that moves often makes items prepare again and again, and a cut can keep a side version that never runs.

**Side versions**
- One oversized side version becomes the estimate for its item's whole tier.
- No shape earns anything if one input keeps taking new kinds, or if more shapes take turns than `shape_limit`. Each assumption's last chance before its failure limit is still kept for side versions. Report such an input with coarser kinds, or leave it out.
- A shape that runs a side version can't earn a tier that doesn't specialize, however fast that is. To avoid this, give the tier a `saving_per_assumption` of 1, though its versions can then fail.
- Once a side version is evicted, its shape may lose its work, and its next use can break the main version, which counts as a failure.

**Time and memory**
- A use took about 50 ns with 100 hot items of three inputs, and about 450 ns with 100,000 items competing for the budget (test/scale.stet). Counting shapes about doubles that, or adds some 250 ns if the shape is new.
- Once in each half-life, a use visits every item, and so now and then does a call that installs or drops a version. Items that are only kept for their failures aren't visited, but each takes some 650 bytes for as long as the policy lives, even after `retire`.
- A use that needs room looks at each version that it would take, even if it's then refused. That took milliseconds for 50,000 versions. A lower budget may look at every version, which took 40 ms for 200,000.
- A request, its answer, a failure and `record_break` each visit all of that item's shapes or side versions.

## What's proved
These rules are proved for Text and Int items, with Int or variant kinds, and for calls that return. The policy only knows of the breaks, costs and sizes that you report.

**Running**
- A use is never told to run a version whose assumptions its inputs break.
- It runs a side version just when its own shape has one, and the main one doesn't hold for it or is slower. It then breaks nothing. With a shape limit of 0, no side version is ever pending or installed.
- Every call ends, and none panics except at the limits on numbers above, which are checked at run time. The six other calls of `panic` that `stet add` reports can't be reached.

**Failures**
- An assumption that has reached its failure limit is never proposed for that item again, and no installed version has it.
- Each failure is counted once, for that item and assumption alone, and is never forgotten. It drops just the versions that have that assumption.
- After a main version or its preparation fails, the item is only offered that version's other assumptions, and no side version, until its retreat ends. A retreat only ends in the three ways given above, and always lapses when it should.

**Requests**
- Each item has at most one preparation pending, and never waits for a request that you weren't given.
- A preparation that finishes after one of its assumptions failed is never installed, even if they hold again by then. Only such a failure or `retire` makes one stale. One that isn't stale and fits the free room is always installed.
- A version is only asked for if it repays its expected cost. That goes by the work that you reported, for the item or for a side version's shape, and no work from before one request pays for the next.
- A side version is only asked for by a use of its own shape, and assumes just the inputs that aren't at their failure limit. With side versions on, no main one is asked for with an assumption that has failed and is one failure short of that limit.
- `finish`, `abandon` and `set_estimate` change the expected cost just as this page and NOTES.md say. It only goes back to the tier's own if the item is retired, or has no recent work for its main version and no estimate from you.
- A use asks for a tier, or a higher one, once its `saving` alone repays it and it's expected to fit the free room. That's for a main version, at a tier no lower than the item's own, on a use that runs no side version while nothing is pending. A tier that specializes first waits for `stable_uses` uses.

**Room**
- The installed versions, main and side together, fit the budget that's in force.
- No version is dropped without your knowing. If you keep each one until it's replaced, or named as dropped or evicted, you hold just the installed ones.
- No evicted version would have fitted in the room that's left.
- Changing the budget asks for nothing, and leaves failures, retreats, estimates, preparations and the work for each main version as they were. If the versions already fit, only the budget changes.

## What's only tested
These are checked by examples, and against a plain model on random histories:
- The right inputs count as stable, and their waits double and go back when they should.
- Installing a version at the broken tier ends a retreat, and a steady item gets its fastest version again.
- A promotion comes even if it's only repaid with assumptions, or needs an eviction.
- Shapes are counted and forgotten as NOTES.md says, and a side version is asked for once it's earned. A shape limit of 0 leaves every decision as it would be without side versions.
- The right versions are taken and spared, in the right order, and only for a new one that's worth them. Comparing two of them is proved exact, but keeping their savings up to date isn't.
- An item that's refused room waits as long as it should, and one that's no longer used is forgotten at the right time.

Sharing a policy between tasks is tested by simulation. test/failed_items.stet checks that items which are only kept for their failures slow no call down, and test/as_a_user.sh runs this page's examples from a new project.
