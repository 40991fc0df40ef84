// Runs large workloads through the built package, checks its answers and prints the time per call.
import hotpath { Assumption, Policy, Settings, Tier, Work }
import random

const tiers: List<Tier> = [
  Tier { saving: 10, cost: 100, size: 1 },
  Tier { saving: 20, saving_per_assumption: 5, cost: 2000, size: 8 },
]

// Reports a use, and installs at once whatever is asked for. Returns how many items that evicted.
fn run(edit policy: Policy<Int, Int>, item: Int, kinds: [Int]) -> ignorable Int {
  request = policy.record_use(item, kinds).request else return 0
  tier = tiers[request.version.tier - 1]
  :installed(evicted) = policy.finish(request, tier.cost, tier.size) else {
    panic("a version that was as large as expected wasn't installed")
  }

  if policy.total_size > policy.settings.size_budget { panic("the budget was exceeded") }
  evicted.size
}

fn time<E>(name: Str, calls: Int, workload: fn(Int) fails E) fails E {
  start = Clock.monotonic()
  for call in 0..calls { workload(call) }
  Console.print("{name}: {(Clock.monotonic() - start).micros() * 1000 / calls} ns a call")
}

fn a_few_hot_items() {
  var policy = Policy<Int, Int>.new(Settings { tiers, size_budget: 1000 })
  time("100 hot items", 5_000_000, use => { run(edit policy, use % 100, [1, 2, 3]) })
  if policy.total_size != 800 { panic("an item didn't reach the top tier") }
}

fn items_that_are_seen_once() {
  var policy = Policy<Int, Int>.new(Settings { tiers, size_budget: 1000 })
  time("items that are seen once", 2_000_000, use => { run(edit policy, use, [1, 2, 3]) })
  if policy.item_count() > policy.settings.half_life { panic("cold items piled up") }
}

// The popular items drift, and their inputs sometimes change.
fn a_full_budget() {
  var policy = Policy<Int, Int>.new(Settings { tiers, size_budget: 10_000, half_life: 1_000_000 })
  var rng = random.new(1), evictions = 0
  time("100,000 items and a full budget", 5_000_000, use => {
    item = use / 1000 + rng.below(1 + rng.below(1 + rng.below(100_000)))
    evictions += run(edit policy, item, [1, 2, if rng.below(1000) == 0 { 4 } else { 3 }])
  })

  if evictions < 1000 { panic("the budget wasn't contested") }
}

fn many_inputs() {
  var policy = Policy<Int, Int>.new(Settings { tiers, size_budget: 1000 })
  var kinds = List.filled(100_000, 0)
  time("100,000 inputs", 600, use => {
    if use == 100 { kinds[0] = 1 }
    run(edit policy, 0, kinds)
  })

  if policy.installed(0)?.assumptions.size != 100_000 { panic("it wasn't specialized again") }
}

// A large version has to take all the others. Its last is so large that half the rest are spared.
fn one_large_eviction() {
  count = 200_000
  settings = Settings { tiers: [Tier { saving: 1, cost: 1, size: 1 }], size_budget: 2 * count }
  var policy = Policy<Int, Int>.new(settings)
  time("200,000 versions taken at once", count + 2, item => {
    (work, size) = if item < count {
      (1, 1)
    } else if item == count {
      (10 * count, count)
    } else {
      (100 * count, count + count / 2)
    }

    request = policy.record_use(item, [], Work(work)).request else panic("one use repays it")
    _ = policy.finish(request, 1, Size(size))
  })

  if policy.installed(count + 1) is none or policy.total_size != 2 * count {
    panic("the versions that fit weren't spared")
  }
}

// Half of the versions go one at a time, coldest first, and then the rest go at once.
fn a_shrinking_budget() {
  count = 200_000
  settings = Settings {
    tiers: [Tier { saving: 1, cost: 1, size: 1 }],
    size_budget: count,
    half_life: 2 * count,
  }

  var policy = Policy<Int, Int>.new(settings)
  for item in 0..count {
    request = policy.record_use(item, [], Work(item + 1)).request else panic("one use repays it")
    _ = policy.finish(request, 1, 1)
  }

  time("a budget that's cut 100,000 times", count / 2, cut => {
    evicted = policy.set_size_budget(Size(count - cut - 1))
    if evicted.size != 1 or evicted[0].item != cut { panic("the coldest version wasn't evicted") }
  })

  time("100,000 versions evicted by one cut", 1, _ => {
    if policy.set_size_budget(0).size != count / 2 { panic("a version outlasted a budget of 0") }
  })
}

fn four_shapes_each() {
  var policy = Policy<Int, Int>.new(Settings { tiers, size_budget: 10_000, shape_limit: 4 })
  time("100 hot items with four shapes", 2_000_000, use => {
    kind = use / 100 % 4
    run(edit policy, use % 100, [kind, kind, kind])
  })

  if policy.total_size != 100 * 4 * 8 { panic("a shape didn't get its own version") }
}

fn shapes_that_are_seen_once() {
  var policy = Policy<Int, Int>.new(Settings { tiers, size_budget: 1000, shape_limit: 100_000 })
  time("shapes that are seen once", 1_000_000, use => { run(edit policy, 0, [1, 2, use]) })
  if policy.side_versions(0).size > 0 { panic("one use earned a side version") }
}

// Each new shape takes turns with a shorter one, and earns a side version. All have one assumption
// in common with the main version, and its break drops them together.
fn many_side_versions() {
  var policy = Policy<Int, Int>.new(Settings { tiers, size_budget: 1 << 20, shape_limit: 2 })
  time("10,000 side versions of one item", 10_000 * 1000, use => {
    kinds = [0, use / 1000]
    run(edit policy, 0, kinds[..1 + use % 2])
  })

  count = policy.side_versions(0).size
  dropped = policy.record_break(0, Assumption<Int> { input: 0, kind: 0 })
  if count < 9999 or dropped.size != count + 1 or policy.total_size != 0 {
    panic("the side versions weren't all installed and then dropped")
  }
}

fn long_shapes() {
  var policy = Policy<Int, Int>.new(Settings { tiers, size_budget: 1000, shape_limit: 2 })
  var kinds = List.filled(100_000, 0)
  time("shapes of 100,000 inputs", 1000, use => {
    kinds[0] = use % 2
    run(edit policy, 0, kinds)
  })

  if policy.side_versions(0).size != 1 { panic("one of the two shapes should have a side version") }
}

fn main() {
  a_few_hot_items()
  items_that_are_seen_once()
  a_full_budget()
  many_inputs()
  one_large_eviction()
  a_shrinking_budget()
  four_shapes_each()
  shapes_that_are_seen_once()
  many_side_versions()
  long_shapes()
}
