# hotpath
Decides which frequently used things deserve a costly faster form, and backs away from specializations whose assumptions keep failing. It's for query engines, template systems and rule evaluators. You report uses and costs, and it tells you what to prepare, what to assume and what to throw away. It never prepares or runs anything itself, and has no clock or I/O.

Add it to a Stet project with `stet add PATH/TO/THIS/FOLDER local/hotpath`.

```stet
import local/hotpath { Policy, Settings, Tier }

type Kind = number | text

fn main() {
  // Savings and costs are in nanoseconds here, and sizes in bytes. Any units will do.
  bytecode = Tier { saving: 40, cost: 2000, size: 100 }
  native = Tier { saving: 70, saving_per_assumption: 10, cost: 10_000, size: 800 }
  var policy = Policy<Text, Kind>.new(Settings { tiers: [bytecode, native], size_budget: 4096 })

  for use in 1..=1000 {
    // Report each use before you run it. Then run it at advice.tier, where 0 is the plain form.
    advice = policy.record_use("invoice", [:text, if use == 900 { Kind.text } else { :number }])
    if advice.is_demoted { Console.print("{use}: demoted, so free its version") }

    // Prepare the version, now or in the background, and report what that took.
    request = advice.request else continue
    version = request.version
    match policy.finish(request, cost: 5000, size: 500) {
      :installed(evicted) => {
        for item in evicted { Console.print("{use}: free the version of {item}") }
        Console.print("{use}: tier {version.tier}, assumptions: {version.assumptions.size}")
      }
      :stale | :no_room => Console.print("{use}: throw it away")
    }
  }
}
```
```
50: tier 1, assumptions: 0
250: tier 2, assumptions: 2
900: demoted, so free its version
900: tier 2, assumptions: 1
```
demo/main.stet is a longer example, which also shows the failure limit and an eviction.

## Calls
A `Policy<Item, Kind>` takes any key types: an Item names what's run, and a Kind describes one input. An `Assumption { input, kind }` says that the input at that position has that kind. Anything else that a version depends on, such as a schema's revision, can be passed as one more input.

| Call | What it does |
|-|-|
| `record_use(item, kinds, work = 1)` | Reports a use that's about to run, with how much it does, such as its number of rows. Returns the tier to run, whether the item was demoted, and perhaps a request. |
| `finish(request, cost, size)` | Reports a finished preparation. Only use it if the answer is `:installed`. |
| `abandon(request, cost = 0)` | Reports one that failed or was canceled. |
| `record_break(item, assumption)` | Reports a break between uses or partway through one. Returns whether the item was demoted. |
| `retire(item)` | Drops the version of an item that was deleted or rewritten. |
| `set_estimate(item, tier, cost, size)` | Gives one item its own expected cost and size. Fails with `NoSuchTier`. |
| `is_wanted(request)` | Says whether a preparation is still worth finishing. |
| `is_pending`, `installed`, `installed_size`, `failures`, `item_count`, `total_size` | Show the policy's state. |

Answer every request with `finish` or `abandon`, even a stale one, since its item gets no other until then. A second answer fails with `NotPending`. To share a policy between tasks, put it behind a shared port, as tests/background.tests does.

## How it decides
| Setting | Default | Meaning |
|-|-|-|
| `tiers` | | The faster forms, numbered from 1. Each has a `saving` for each unit of work, a `saving_per_assumption` (0 if it doesn't specialize), and a first guess at its `cost` and `size`. |
| `size_budget` | | The most that all installed versions may add up to. |
| `stable_uses` | 20 | For how many uses in a row an input has to keep its kind to be assumed. |
| `failure_limit` | 3 | How many times an assumption may fail for an item. |
| `half_life` | 100,000 | After how many uses, of all items together, past work counts for half. |

- **Promotion.** A version's gain is what it saves over the installed one. It's asked for when its gain, times the item's work since its last request, reaches the expected cost. The highest such tier that can find room wins. Work fades, so raise `half_life` if a preparation should be repaid over a longer time.
- **Failure.** A broken assumption sends the item back to its plain form. Until it has regained that tier, its versions only get the lost one's other assumptions. Each failure also doubles how long that input has to be stable.
- **Room.** If a version doesn't fit, it may evict those that save the least for their size, but only if it would save more on recent work than they do together.

A use took about 70 ns with 100 hot items of three inputs, and about 400 ns with 100,000 items competing for the budget (test/scale.stet). Once in each half-life, a use also visits every item.

## What's proved
- An assumption that has reached its failure limit is never proposed for that item again. Each break of one that a version relies on is counted once.
- A preparation that finishes after its assumptions broke is never installed, even if they hold again by then. Nothing but `finish` installs a version.
- Each item has at most one preparation pending, and gets no new request until that's answered.
- The sizes that were reported for the installed versions fit the budget, and `finish` names every item that it evicts.
- A use is never told to run a version whose assumptions its inputs break.
- After a demotion, and until the item has regained that tier, it's only offered the lost version's unbroken assumptions.
- A version is only asked for if its gain, times the work credited to the item, covers the expected cost. Keeping those two figures up to date is only tested.

The proofs are checked for Text and Int items, with Int or variant kinds, and cover calls that return. The policy only knows of the breaks that you report. Indexes and arithmetic that aren't proved safe are checked at run time.

**Only tested,** by examples and against a plain model on random histories: that a promotion does come when it's due, which inputs count as stable, the more general request after a stale preparation, the choice of what to evict, and the fading of past work.
