// When a retreat ends, use by use.
import hotpath { Settings, Tier }
import ./trial { Kind, Trial, assume }

fn with_tier(tier: Tier, half_life: Int = 100_000) -> Trial {
  Trial.new(Settings { tiers: [tier], size_budget: 1000, half_life })
}

// With no assumptions, this is no faster than the plain form.
const only_specialized = Tier { saving: 0, saving_per_assumption: 60, cost: 10_000, size: 800 }

test "an item that has no more general version to get is promoted again" {
  var trial = with_tier(only_specialized)
  trial.run_to(999, _ => [:number])
  trial.run_to(1000, _ => [:text])
  trial.run_to(100_000, _ => [:number])
  expect trial.requests == ["167: tier 1 main, 0=number", "1040: tier 1 main, 0=number"]
  expect trial.plain_uses == 208
}

test "an item that has no more general version to get still stops at the failure limit" {
  var trial = with_tier(only_specialized)
  for odd in [1000, 2000, 3000] {
    trial.run_to(odd - 1, _ => [:number])
    trial.run_to(odd, _ => [:text])
  }

  trial.run_to(300_000, _ => [:number])
  expect trial.requests
    == ["167: tier 1 main, 0=number", "1040: tier 1 main, 0=number", "2080: tier 1 main, 0=number"]
  expect trial.failures(0, :number) == 3
}

test "an item that runs plain is offered what's left of its version first, if that's faster" {
  var trial = with_tier(only_specialized)
  trial.run_to(999, _ => [:number, :number])
  trial.run_to(1000, _ => [:text, :number])
  trial.run_to(100_000, _ => [:number, :number])
  expect trial.demotions == [1000]
  expect trial.requests == [
    "84: tier 1 main, 0=number, 1=number",
    "1000: tier 1 main, 1=number",
    "1167: tier 1 main, 0=number, 1=number",
  ]
}

test "a retreat doesn't wait for what's left of the version to be stable again" {
  var trial = with_tier(only_specialized)
  trial.run_to(100, _ => [:number, :number])
  expect trial.report_break(0, :number) == [:main]
  trial.policy.retire("a")
  trial.run_to(2000, _ => [:number, :number])
  expect trial.requests
    == ["84: tier 1 main, 0=number, 1=number", "184: tier 1 main, 0=number, 1=number"]
}

// With a half-life of 100, one item's work never repays a version that has no assumptions.
const barely_general = Tier { saving: 1, saving_per_assumption: 49, cost: 1000, size: 10 }

// The item has its version from use 20, and loses it at use 30.
fn broken_early() -> Trial {
  var trial = with_tier(barely_general, half_life: 100)
  trial.run_to(29, _ => [:number])
  trial.run_to(30, _ => [:text])
  trial
}

test "a retreat lapses after a half-life with a use and no failure" {
  var trial = broken_early()
  trial.run_to(2000, _ => [:number])
  expect trial.requests == ["20: tier 1 main, 0=number", "201: tier 1 main, 0=number"]
}

test "an item that isn't used keeps its retreat" {
  var trial = broken_early()
  trial.idle_to(1000)
  trial.run_to(2000, _ => [:number])
  expect trial.requests == ["20: tier 1 main, 0=number", "1101: tier 1 main, 0=number"]
}

test "a preparation that breaks puts off a retreat's lapse" {
  var trial = with_tier(barely_general, half_life: 100)
  trial.run_to(29, _ => [:number, :number])
  trial.run_to(30, _ => [:text, :number])
  trial.run_to(39, _ => [:number, :number])
  slow = trial.use([:number, :number]).request else panic("use 40 repays it")
  trial.run_to(149, _ => [:number, :number])
  trial.run_to(150, _ => [:number, :text])
  expect trial.policy.finish(slow, 1000, 10) is :stale
  trial.run_to(2000, _ => [:number, :number])
  expect trial.requests == [
    "20: tier 1 main, 0=number, 1=number",
    "40: tier 1 main, 1=number",
    "301: tier 1 main, 0=number, 1=number",
  ]
}

test "an item that has one use in 200 is promoted again, though it never earns a general version" {
  var trial = with_tier(Tier { ..only_specialized, saving: 5 })
  for round in 1..=1500 {
    trial.run_to(trial.uses + 1, _ => [if round == 200 { Kind.text } else { :number }])
    trial.idle_to(200 * round)
  }

  expect trial.requests == ["30601: tier 1 main, 0=number", "200001: tier 1 main, 0=number"]
}

test "a retreat's lapse keeps the failures, and the doubled wait for an input to be stable" {
  var trial = broken_early()
  trial.run_to(189, _ => [:number])
  trial.run_to(190, _ => [:text])
  trial.run_to(2000, _ => [:number])
  expect trial.requests == ["20: tier 1 main, 0=number", "230: tier 1 main, 0=number"]
  expect trial.failures(0, :number) == 1
}

test "a retreat's lapse doesn't bring back an assumption that's at its limit" {
  var trial = with_tier(barely_general, half_life: 100)
  for odd in [1000, 2000, 3000] {
    trial.run_to(odd - 1, _ => [:number])
    trial.run_to(odd, _ => [:text])
  }

  trial.run_to(10_000, _ => [:number])
  expect trial.requests
    == ["20: tier 1 main, 0=number", "1101: tier 1 main, 0=number", "2101: tier 1 main, 0=number"]
  expect trial.failures(0, :number) == 3
}

test "one use is enough for a retreat to lapse, but a request then has to be earned" {
  var trial = broken_early()
  trial.idle_to(1000)
  trial.run_to(1001, _ => [:number])
  if each(false, true) { trial.policy.retire("a") }
  trial.idle_to(1100)
  trial.run_to(1110, _ => [:number])
  expect trial.requests == ["20: tier 1 main, 0=number"]
  trial.run_to(1140, _ => [:number])
  expect trial.requests.size == 2
    and trial.policy.installed("a")?.assumptions == [assume(0, :number)]
}

test "a reported break counts in the half-life that the next use is in" {
  var trial = with_tier(barely_general, half_life: 100)
  (break_after, next_request) = each((99, 201), (100, 301))
  trial.run_to(break_after, _ => [:number])
  expect trial.report_break(0, :number) == [:main]
  trial.run_to(2000, _ => [:number])
  expect trial.requests == ["20: tier 1 main, 0=number", "{next_request}: tier 1 main, 0=number"]
}

test "a reported break that isn't a failure doesn't put off a retreat's lapse" {
  var trial = broken_early()
  trial.run_to(150, _ => [:number])
  expect trial.report_break(0, :number) == []
  trial.run_to(2000, _ => [:number])
  expect trial.requests == ["20: tier 1 main, 0=number", "201: tier 1 main, 0=number"]
}
