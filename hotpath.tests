// These look at what the policy keeps in memory, which its users can't see.

// Work never fades, and the budget is never full, so nothing is cleared out along the way.
fn long_memory() -> Policy<Int, Int> {
  tier = Tier { saving: 1, cost: 1, size: 1 }
  Policy.new(Settings { tiers: [tier], size_budget: 1000, half_life: Int.max_value() })
}

fn Policy.install(edit self, item: read Item) {
  request = @record_use(item, []).request else panic("one use repays it")
  expect @finish(request, 1, 1) is :installed(_)
}

test "the old versions of an item that keeps being rewritten don't pile up" {
  var policy = long_memory()
  for _ in 0..1000 {
    policy.retire(0)
    policy.install(0)
  }

  expect policy.ranking.size() <= 2
}

test "deleted items don't pile up" {
  var policy = long_memory()
  for item in 0..1000 {
    if item % 2 == 0 { policy.install(item) } else { policy.set_estimate(item, 1, 5, 5) }
    policy.retire(item)
  }

  expect policy.item_count() == 0 and policy.ranking.size() == 0
}

// Uses of another shape come in between, so that no input is stable enough for a main version.
fn install_side(edit policy: Policy<Int, Int>, kind: Int) {
  for kinds in [[kind], [-1]] { expect policy.record_use(0, kinds).request is none }
  request = policy.record_use(0, [kind], work: 10).request else panic("two uses are enough")
  expect request.slot is :side(_) and policy.finish(request, 10, 1) is :installed([])
}

test "dropped side versions and their shapes don't pile up" {
  tier = Tier { saving: 0, saving_per_assumption: 1, cost: 10, size: 1 }
  var policy = Policy<Int, Int>.new(Settings {
    tiers: [tier],
    size_budget: 1000,
    stable_uses: 2,
    shape_limit: 2,
  })

  for kind in 0..1000 { install_side(edit policy, kind) }
  for kind in 0..1000 {
    expect policy.record_break(0, Assumption<Int> { input: 0, kind }) == [:side([kind])]
    expect (policy.profiles.active[0].shapes.tally([kind]) is none) == (kind < 999)
  }

  expect policy.ranking.size() <= 2
}

type Ending = retired | retired_twice | retired_while_pending | cold

// The policy's work at the end of a half-life, and on its ranking, goes by the active items.
test "an item that's only kept for its failures isn't visited" {
  tier = Tier { saving: 1, saving_per_assumption: 1, cost: 1, size: 1 }
  ending = each(Ending.all)
  half_life = if ending is :retired | :retired_twice { Int.max_value() } else { 10 }
  var policy =
    Policy<Int, Int>.new(Settings { tiers: [tier], size_budget: 1000, stable_uses: 1, half_life })
  for item in 0..100 {
    first = policy.record_use(item, [0]).request else panic("one use repays it")
    expect policy.finish(first, 1, 1) is :installed([])
    second = policy.record_use(item, [1]).request else panic("one use repays it")
    if ending is :retired_while_pending { policy.retire(item) }
    policy.abandon(second)
    if ending is :retired | :retired_twice { policy.retire(item) }
  }

  for _ in 0..100 { _ = policy.record_use(-1, [], work: 0) }
  policy.retire(-1)
  for item in 0..100 {
    expect policy.record_break(item, Assumption<Int> { input: 0, kind: 1 }) == []
    if ending is :retired_twice { policy.retire(item) }
    expect policy.failures(item, Assumption<Int> { input: 0, kind: 0 }) == 1
  }

  expect policy.item_count() == 100
    and policy.profiles.active.size == 0
    and policy.ranking.size() == 0
}
