// Preparations that fail or are canceled.
import hotpath { Settings, Tier }
import random
import ./trial { Trial, alternating, without_sides }

// Abandons each request for one tier in 10,000 uses, and finishes the others. Returns them all.
fn requests_if_failing(tier: Int, cost: Size? = none) -> List<Text> {
  var trial = Trial.new(without_sides)
  for _ in 0..10_000 {
    request = trial.use([:number]).request else continue
    if request.version.tier != tier {
      expect trial.finish(request) is :installed([])
    } else if cost is some(spent) {
      trial.policy.abandon(request, spent)
    } else {
      trial.policy.abandon(request)
    }
  }

  trial.requests
}

test "a tier that always fails gives way to one that works" {
  expect requests_if_failing(tier: 1) == ["100: tier 1 main", "212: tier 2 main, 0=number"]
}

test "abandoning with a cost of 0 cancels for free" {
  expect requests_if_failing(tier: 1, cost: 0)
    == List.filled_by(100, at => "{100 * (at + 1)}: tier 1 main")
}

test "each failure with no cost doubles the expected cost" {
  retries = [243, 529, 1101, 2244, 4530, 9102].map(use => "{use}: tier 2 main, 0=number")
  expect requests_if_failing(tier: 2) == ["100: tier 1 main"] + retries
}

test "an expected cost of 0 becomes 1 when it's abandoned with no cost, and then doubles" {
  var trial = Trial.new(Settings { ..without_sides, tiers: [Tier { saving: 1, cost: 0, size: 1 }] })
  for _ in 0..1000 {
    if trial.use([:number]).request is some(request) { trial.policy.abandon(request) }
  }

  expect trial.requests == [1, 2, 4, 8, 16, 32, 64, 128, 256, 512].map(use => "{use}: tier 1 main")
}

test "abandoning a side version changes the main version's expected cost too" {
  (cost, next_use): (Size?, Int) = each((none, 671), (some(0), 528))
  var trial = Trial.new()
  trial.run_to(384, alternating)
  request = trial.use([:number]).request else panic("the shape has earned it")
  trial.policy.abandon(request, cost)
  trial.run_to(1000, _ => [:text])
  expect trial.requests == [
    "100: tier 1 main",
    "385: tier 2 side (number), 0=number",
    "{next_use}: tier 2 main, 0=text",
  ]
}

test "abandoning a stale preparation with no cost changes no estimate" {
  var trial = Trial.new(without_sides)
  trial.run_to(242, _ => [:number])
  request = trial.use([:number]).request else panic("the item has earned it")
  expect trial.report_break(0, :number) == []
  trial.policy.abandon(request)
  trial.run_to(1243, _ => [:number])
  expect trial.requests[2..] == ["1243: tier 2 main"]
}

test "whichever tiers fail, each is tried only a few times, and one that works runs" (seed: u64) {
  var rng = random.new(seed)
  tiers = List.filled_by(1 + rng.below(4), _ => Tier {
    saving: u32(1 + rng.below(8)),
    saving_per_assumption: u32(rng.below(4)),
    cost: rng.below(2) * rng.below(40),
    size: 1,
  })

  works = tiers.map(_ => rng.below(2) == 0)
  var trial = Trial.new(Settings { tiers, size_budget: 10, shape_limit: rng.below(3) })
  var attempts = List.filled(tiers.size, 0), last_tier = 0
  alternates = rng.below(2) == 0
  for use in 1..=2000 {
    advice = trial.use(if alternates { alternating(use) } else { [:number] })
    last_tier = advice.tier
    request = advice.request else continue
    if works[request.version.tier - 1] {
      expect trial.finish(request) is :installed([])
    } else {
      trial.policy.abandon(request)
      attempts[request.version.tier - 1] += 1
    }
  }

  // The uses save less than 2^15 in all, so they can only repay costs of 0, 1, 2, 4, … 2^14.
  expect attempts.all(count => count <= 16)
  expect (last_tier > 0) == works.has(true)
}
