import hotpath { NoSuchTier, Settings, Tier }
import ./trial { Trial, assume }

fn one_tier() -> Trial {
  tier = Tier { saving: 5, saving_per_assumption: 5, cost: 100, size: 1 }
  Trial.new(Settings { tiers: [tier], size_budget: 10, stable_uses: 4, half_life: 100 })
}

test "a reported break demotes the item, and counts as a failure once" {
  var trial = one_tier()
  trial.promote("a", [:number])
  expect trial.report_break(0, :number) == [:main]
  expect trial.report_break(0, :number) == []
  expect trial.policy.total_size == 0 and trial.failures(0, :number) == 1
  expect trial.promote("a", [:number]).assumptions == []
}

test "a reported break makes a pending preparation stale" {
  var trial = one_tier()
  (_, request) = trial.next_request("a", [:number])
  expect trial.report_break(0, :number) == []
  expect trial.policy.finish(request, 100, 1) is :stale
}

test "a break that nothing relied on isn't a failure, but the input has to settle again" {
  var trial = one_tier()
  trial.use_quietly("a", 6, [:number, :number])
  for broken in [assume(0, :number), assume(1, :text), assume(2, :number)] {
    expect trial.policy.record_break("a", broken) == []
      and trial.policy.record_break("unknown", broken) == []
  }

  expect trial.failures(0, :number) == 0 and trial.policy.item_count() == 1
  advice = trial.use([:number, :number], work: 100)
  expect advice.request is some(request) and request.version.assumptions == [assume(1, :number)]
}

test "a retired item loses its version and its credit" {
  var trial = one_tier()
  trial.promote("a")
  trial.use_quietly("a", 50)
  expect trial.policy.retire("a") == [:main] and trial.policy.retire("a") == []
  expect trial.policy.installed("a") is none and trial.policy.total_size == 0
  expect trial.next_request("a").0 == 20
}

test "a retired item's preparation stays pending, and is never installed" {
  var trial = one_tier()
  (_, request) = trial.next_request("a")
  trial.policy.retire("a")
  trial.use_quietly("a", 200)
  expect trial.policy.finish(request, 100, 1) is :stale
}

test "an old preparation's size doesn't keep a rewritten item from its tier" {
  var trial = one_tier()
  (_, request) = trial.next_request("a")
  trial.policy.retire("a")
  expect trial.policy.finish(request, 100, size: 11) is :stale
  expect trial.next_request("a").0 == 20
}

test "an old preparation's cost doesn't change a rewritten item's estimate" {
  var trial = one_tier()
  (_, request) = trial.next_request("a")
  trial.policy.retire("a")
  trial.policy.set_estimate("a", tier: 1, cost: 250, size: 1)
  if each(true, false) {
    _ = trial.policy.finish(request, 5, 1)
  } else {
    trial.policy.abandon(request, 100)
  }

  expect trial.next_request("a").0 == 50
}

test "a retired item keeps its failures" {
  var trial = one_tier()
  trial.promote("a", [:number])
  trial.use([:text])
  trial.policy.retire("a")
  expect trial.failures(0, :number) == 1
}

test "an item's own estimate is kept while it's cold, until it's retired" {
  var trial = one_tier()
  trial.policy.set_estimate("cheap", tier: 1, cost: 25, size: 1)
  trial.policy.set_estimate("gone", tier: 1, cost: 25, size: 1)
  trial.policy.retire("gone")
  trial.idle_to(100)
  expect trial.policy.item_count() == 1
  expect trial.next_request("cheap").0 == 5
}

test "an estimate has to be for one of the tiers" {
  var trial = one_tier()
  tier = each(-1, 0, 2)
  expect trial.policy.set_estimate("a", tier, 1, 1) fails NoSuchTier { tier }
  expect trial.policy.item_count() == 0
}
