// These look at what the policy keeps in memory, which its users can't see.

// Work never fades, and the budget is never full, so nothing is cleared out along the way.
fn long_memory() -> Policy<Int, Int> {
  tier = Tier { saving: 1, cost: 1, size: 1 }
  Policy.new(Settings { tiers: [tier], size_budget: 1000, half_life: Int.max_value() })
}

fn Policy.install(edit self, item: read Item) {
  request = @record_use(item, []).request else panic("one use repays it")
  expect @finish(request, 1, 1) is :installed(_)
}

test "the old versions of an item that keeps being rewritten don't pile up" {
  var policy = long_memory()
  for _ in 0..1000 {
    policy.retire(0)
    policy.install(0)
  }

  expect policy.ranking.size() <= 2
}

test "deleted items don't pile up" {
  var policy = long_memory()
  for item in 0..1000 {
    if item % 2 == 0 { policy.install(item) } else { policy.set_estimate(item, 1, 5, 5) }
    policy.retire(item)
  }

  expect policy.item_count() == 0 and policy.ranking.size() == 0
}
