// Rules about a shape's counts that random histories seldom reach.
import hotpath { Settings, Tier }
import ./trial { Trial, alternating, usual_settings }

test "a new estimate lets a shape that lost a bid try again at once" {
  var trial = Trial.new(Settings { ..usual_settings, size_budget: 800 })
  trial.run_to(385, alternating)

  trial.policy.set_estimate("a", tier: 2, cost: 5000, size: 800)
  expect trial.use([:number]).request?.slot is some(:side([:number]))
}

test "a shape is counted while its preparation is pending, and forgotten if that finds no room" {
  var trial = Trial.new(Settings { ..usual_settings, shape_limit: 2 })
  trial.run_to(384, alternating)
  request = trial.use([:number]).request else panic("the shape has earned it")
  trial.use([:number], work: 500)
  is_displaced = each(false, true)
  trial.use([:text])
  if is_displaced { trial.use([:date]) }
  expect trial.policy.finish(request, 10_000, size: 20_000) is :no_room
  trial.policy.set_estimate("a", tier: 2, cost: 10_000, size: 800)
  expect (trial.use([:number]).request is none) == is_displaced
}

test "an item is remembered while one of its shapes has work left" {
  var trial = Trial.new(Settings { ..usual_settings, size_budget: 900, half_life: 1000 })
  trial.run_to(385, alternating)
  trial.run_to(15_000, _ => [:number])
  request = trial.policy.record_use("b", [], work: 1_000_000).request else panic("it's earned")
  expect trial.policy.finish(request, 2000, size: 900) is :installed([_, _])

  // The shape's work is about 1,000, which ten half-lives bring to 0.
  for _ in 0..10 {
    expect trial.policy.item_count() == 2
    for _ in 0..1000 { _ = trial.policy.record_use("b", []) }
  }

  expect trial.policy.item_count() == 1
}

test "a retreat lapses after a half-life whose uses all ran a side version" {
  var trial = Trial.new(Settings { ..usual_settings, half_life: 1000 })
  trial.run_to(700, alternating)
  for tier in [1, 2] {
    trial.policy.set_estimate("a", tier, cost: 1_000_000, size: 800)
  }

  expect trial.use([:date]).is_demoted
  trial.run_to(2000, _ => [:number])
  trial.run_to(2040, _ => [:date])
  expect trial.use([:date], work: 12_000).request?.version.assumptions.size == 1
}

test "an upgrade whose side version was evicted meanwhile bids all that it saves" {
  top = Tier { saving: 1000, saving_per_assumption: 60, cost: 1_000_000, size: 800 }
  tiers = usual_settings.tiers + [top]
  var trial = Trial.new(Settings { ..usual_settings, tiers, size_budget: 1600 })
  trial.run_to(2000, alternating)
  trial.policy.set_estimate("a", tier: 3, cost: 1, size: 800)
  upgrade = trial.use([:number]).request else panic("the shape has earned it")
  other = trial.policy.record_use("b", [], work: 45_000).request else panic("it's earned")
  expect trial.finish(other) == :installed([upgrade.key()])

  // The other two are worth 1,007,370. The main version doesn't hold for the shape, so its 1,001
  // uses gain 1,060 each, and not 970.
  expect trial.policy.finish(upgrade, 1, size: 1600) is :installed([_, _])
}

test "an oversized side version keeps its whole item from that tier, until a new estimate" {
  var trial = Trial.new()
  trial.run_to(384, alternating)
  request = trial.use([:number]).request else panic("the shape has earned it")
  expect trial.policy.finish(request, 10_000, size: 20_000) is :no_room
  trial.run_to(5000, _ => [:text])
  expect trial.requests == ["100: tier 1 main", "385: tier 2 side (number), 0=number"]

  trial.policy.set_estimate("a", tier: 2, cost: 10_000, size: 800)
  trial.run_to(5001, _ => [:text])
  expect trial.requests[2..] == ["5001: tier 2 main, 0=text"]
}
