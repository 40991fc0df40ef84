// Checks that items which are only kept for their failures don't slow the built package down.
import hotpath { Assumption, Policy, Settings, Tier }

const settings = Settings {
  tiers: [
    Tier { saving: 20, cost: 2000, size: 100 },
    Tier { saving: 30, saving_per_assumption: 60, cost: 10_000, size: 800 },
  ],
  size_budget: 10_000,
}

// The kinds are Ints, as in scale.stet, since the claims are proved again for each other type.
type Kind = Int

const number: Kind = 0
const text: Kind = 1
const is_a_number = Assumption<Kind> { input: 0, kind: number }

// The time of the fastest batch, which other work on the machine is least likely to have upset.
fn best_time<E>(batches: Int, batch: fn(Int) fails E) -> Duration fails E {
  var best = 24h
  for at in 0..batches {
    start = Clock.monotonic()
    batch(at)
    best = min(best, Clock.monotonic() - start)
  }

  best
}

fn compare(name: Str, before: Duration, after: Duration) {
  Console.print("{name}: a batch took {before} at first, and {after} in the end")
  if after > before * 3 { panic("the calls have slowed down") }
}

// Uses an item until it fails, and then retires it. Returns the use, the tier and the number of
// assumptions of each request.
fn live_and_retire(edit policy: Policy<Int, Kind>, item: Int) -> List<(Int, Int, Int)> {
  var requests = List<(Int, Int, Int)>()
  for use in 1..=100 {
    kind = if use < 100 { number } else { text }
    request = policy.record_use(item, [kind], work: 100).request else continue
    tier = settings.tiers[request.version.tier - 1]
    _ = policy.finish(request, tier.cost, tier.size)
    requests.push((use, request.version.tier, request.version.assumptions.size))
  }

  policy.retire(item)
  requests
}

fn two_million_deleted_items() {
  var policy = Policy<Int, Kind>.new(settings)
  quarters = [0, 1, 2, 3].map(quarter => best_time(500, batch => {
    first = 500_000 * quarter + 1000 * batch
    for item in first..first + 1000 {
      if live_and_retire(edit policy, item) != [(1, 1, 0), (20, 2, 1), (100, 2, 0)] {
        panic("an item made other requests")
      }
    }
  }))

  if policy.item_count() != 2_000_000 { panic("an item was forgotten") }
  for item in 0..2_000_000 {
    if policy.failures(item, is_a_number) != 1 { panic("a failure was forgotten") }
  }

  compare("two million deleted items", quarters[0], quarters[3])
}

// Makes calls of every sort for an item, which has a failure and is left with no version.
fn fail_once(edit policy: Policy<Int, Kind>, item: Int) {
  first = policy.record_use(item, [number], work: 1000).request else panic("one use repays it")
  _ = policy.finish(first, 10_000, 800)
  _ = policy.record_break(item, is_a_number)
  second = policy.record_use(item, [text], work: 1000).request else panic("one use repays it")
  policy.abandon(second)
  third = policy.record_use(item, [text], work: 1000).request else panic("one use repays it")
  _ = policy.finish(third, 10_000, 800)
  for size_budget in [0, settings.size_budget] { _ = policy.set_size_budget(size_budget) }
}

fn many_failed_items(name: Str, half_life: Int, retires: Bool) {
  var policy =
    Policy<Int, Kind>.new(Settings { ..settings, stable_uses: 1, half_life, shape_limit: 2 })
  quarters = [0, 1, 2, 3].map(quarter => best_time(50, batch => {
    first = 50_000 * quarter + 1000 * batch
    for item in first..first + 1000 {
      fail_once(edit policy, item)
      if retires { policy.retire(item) }
    }
  }))

  if policy.item_count() != 200_000 { panic("an item was forgotten") }
  compare(name, quarters[0], quarters[3])
}

fn main() {
  many_failed_items("items that go cold", half_life: 1000, retires: false)
  many_failed_items("deleted items, if work never fades", half_life: Int.max_value(), retires: true)
  two_million_deleted_items()
}
