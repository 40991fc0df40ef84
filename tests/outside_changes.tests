import hotpath { NoSuchTier, Settings, Tier }
import ./helpers { TestPolicy, assume, next_request, promote, use_quietly }

fn one_tier() -> TestPolicy {
  tier = Tier { saving: 5, saving_per_assumption: 5, cost: 100, size: 1 }
  TestPolicy.new(Settings { tiers: [tier], size_budget: 10, stable_uses: 4, half_life: 100 })
}

test "a reported break demotes the item, and counts as a failure once" {
  var policy = one_tier()
  promote(edit policy, "a", [:int])
  expect policy.record_break("a", assume(0, :int)) == [:main]
  expect policy.record_break("a", assume(0, :int)) == []
  expect policy.total_size == 0 and policy.failures("a", assume(0, :int)) == 1
  expect promote(edit policy, "a", [:int]).assumptions == []
}

test "a reported break makes a pending preparation stale" {
  var policy = one_tier()
  (_, request) = next_request(edit policy, "a", [:int])
  expect policy.record_break("a", assume(0, :int)) == []
  expect policy.finish(request, 100, 1) is :stale
}

test "a break that nothing relied on isn't a failure, but the input has to settle again" {
  var policy = one_tier()
  use_quietly(edit policy, "a", 6, [:int, :int])
  for broken in [assume(0, :int), assume(1, :text), assume(2, :int)] {
    expect policy.record_break("a", broken) == [] and policy.record_break("unknown", broken) == []
  }

  expect policy.failures("a", assume(0, :int)) == 0 and policy.item_count() == 1
  advice = policy.record_use("a", [:int, :int], work: 100)
  expect advice.request is some(request) and request.version.assumptions == [assume(1, :int)]
}

test "a retired item loses its version and its credit" {
  var policy = one_tier()
  promote(edit policy, "a")
  use_quietly(edit policy, "a", 50)
  expect policy.retire("a") == [:main] and policy.retire("a") == []
  expect policy.installed("a") is none and policy.total_size == 0
  expect next_request(edit policy, "a").0 == 20
}

test "a retired item's preparation stays pending, and is never installed" {
  var policy = one_tier()
  (_, request) = next_request(edit policy, "a")
  policy.retire("a")
  use_quietly(edit policy, "a", 200)
  expect policy.finish(request, 100, 1) is :stale
}

test "an old preparation's size doesn't keep a rewritten item from its tier" {
  var policy = one_tier()
  (_, request) = next_request(edit policy, "a")
  policy.retire("a")
  expect policy.finish(request, 100, size: 11) is :stale
  expect next_request(edit policy, "a").0 == 20
}

test "an old preparation's cost doesn't change a rewritten item's estimate" {
  var policy = one_tier()
  (_, request) = next_request(edit policy, "a")
  policy.retire("a")
  policy.set_estimate("a", tier: 1, cost: 250, size: 1)
  if each(true, false) { _ = policy.finish(request, 5, 1) } else { policy.abandon(request, 100) }
  expect next_request(edit policy, "a").0 == 50
}

test "a retired item keeps its failures" {
  var policy = one_tier()
  promote(edit policy, "a", [:int])
  _ = policy.record_use("a", [:text])
  policy.retire("a")
  expect policy.failures("a", assume(0, :int)) == 1
}

test "an item's own estimate is kept while it's cold, until it's retired" {
  var policy = one_tier()
  policy.set_estimate("cheap", tier: 1, cost: 25, size: 1)
  policy.set_estimate("gone", tier: 1, cost: 25, size: 1)
  policy.retire("gone")
  for use in 0..100 { use_quietly(edit policy, "once {use}", 1) }
  expect policy.item_count() == 1
  expect next_request(edit policy, "cheap").0 == 5
}

test "an estimate has to be for one of the tiers" {
  var policy = one_tier()
  tier = each(-1, 0, 2)
  expect policy.set_estimate("a", tier, 1, 1) fails NoSuchTier { tier }
  expect policy.item_count() == 0
}
