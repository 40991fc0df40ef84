// When a retreat ends, use by use.
import hotpath { Assumption, Request, Settings, Tier }
import ./helpers { Kind, TestPolicy, assume }

// Numbers the uses from 1, and notes what the policy said at each.
type Trial {
  policy: TestPolicy,
  uses: Int = 0,
  plain_uses: Int = 0,
  demotions: List<Int> = [],
  requests: List<(Int, List<Assumption<Kind>>)> = [],
}

fn Trial.new(tier: Tier, half_life: Int = 100_000) -> Trial {
  Trial { policy: TestPolicy.new(Settings { tiers: [tier], size_budget: 1000, half_life }) }
}

// Reports one use of the item "a", and leaves its request pending.
fn Trial.use_once(edit self, kinds: [Kind]) -> Request<Text, Kind>? {
  @uses += 1
  advice = @policy.record_use("a", kinds)
  if advice.tier == 0 { @plain_uses += 1 }
  if advice.is_demoted { @demotions.push(@uses) }
  request = try advice.request
  @requests.push((@uses, request.version.assumptions))
  request
}

// Gives "a" every use up to the last, and finishes each request at once.
fn Trial.use_until(edit self, last: Int, kinds: [Kind]) {
  tier = @policy.settings.tiers[0]
  while @uses < last {
    request = @use_once(kinds) else continue
    expect @policy.finish(request, tier.cost, tier.size) is :installed([])
  }
}

const first = assume(0, :int)
const second = assume(1, :int)

// With no assumptions, this is no faster than the plain form.
const only_specialized = Tier { saving: 0, saving_per_assumption: 60, cost: 10_000, size: 800 }

test "an item that has no more general version to get is promoted again" {
  var trial = Trial(only_specialized)
  trial.use_until(999, [:int])
  trial.use_until(1000, [:text])
  trial.use_until(100_000, [:int])
  expect trial.requests == [(167, [first]), (1040, [first])]
  expect trial.plain_uses == 208
}

test "an item that has no more general version to get still stops at the failure limit" {
  var trial = Trial(only_specialized)
  for odd in [1000, 2000, 3000] {
    trial.use_until(odd - 1, [:int])
    trial.use_until(odd, [:text])
  }

  trial.use_until(300_000, [:int])
  expect trial.requests == [(167, [first]), (1040, [first]), (2080, [first])]
  expect trial.policy.failures("a", first) == 3
}

test "an item that runs plain is offered what's left of its version first, if that's faster" {
  var trial = Trial(only_specialized)
  trial.use_until(999, [:int, :int])
  trial.use_until(1000, [:text, :int])
  trial.use_until(100_000, [:int, :int])
  expect trial.demotions == [1000]
  expect trial.requests == [(84, [first, second]), (1000, [second]), (1167, [first, second])]
}

test "a retreat doesn't wait for what's left of the version to be stable again" {
  var trial = Trial(only_specialized)
  trial.use_until(100, [:int, :int])
  expect trial.policy.record_break("a", first) == [:main]
  trial.policy.retire("a")
  trial.use_until(2000, [:int, :int])
  expect trial.requests == [(84, [first, second]), (184, [first, second])]
}

// With a half-life of 100, one item's work never repays a version that has no assumptions.
const barely_general = Tier { saving: 1, saving_per_assumption: 49, cost: 1000, size: 10 }

// The item has its version from use 20, and loses it at use 30.
fn broken_early() -> Trial {
  var trial = Trial(barely_general, half_life: 100)
  trial.use_until(29, [:int])
  trial.use_until(30, [:text])
  trial
}

// Gives each use up to the last to a different new item.
fn Trial.idle_until(edit self, last: Int) {
  while @uses < last {
    @uses += 1
    expect @policy.record_use("once {@uses}", [:int]).request is none
  }
}

test "a retreat lapses after a half-life with a use and no failure" {
  var trial = broken_early()
  trial.use_until(2000, [:int])
  expect trial.requests == [(20, [first]), (201, [first])]
}

test "an item that isn't used keeps its retreat" {
  var trial = broken_early()
  trial.idle_until(1000)
  trial.use_until(2000, [:int])
  expect trial.requests == [(20, [first]), (1101, [first])]
}

test "a preparation that breaks puts off the lapse" {
  var trial = Trial(barely_general, half_life: 100)
  trial.use_until(29, [:int, :int])
  trial.use_until(30, [:text, :int])
  trial.use_until(39, [:int, :int])
  slow = trial.use_once([:int, :int]) else panic("use 40 repays it")
  trial.use_until(149, [:int, :int])
  trial.use_until(150, [:int, :text])
  expect trial.policy.finish(slow, 1000, 10) is :stale
  trial.use_until(2000, [:int, :int])
  expect trial.requests == [(20, [first, second]), (40, [second]), (301, [first, second])]
}

test "an item that has one use in 200 is promoted again, though it never earns a general version" {
  var trial = Trial(Tier { ..only_specialized, saving: 5 })
  for round in 1..=1500 {
    trial.use_until(trial.uses + 1, [if round == 200 { Kind.text } else { :int }])
    trial.idle_until(200 * round)
  }

  expect trial.requests == [(30_601, [first]), (200_001, [first])]
}

test "a lapse keeps the failures, and the doubled wait for an input to be stable" {
  var trial = broken_early()
  trial.use_until(189, [:int])
  trial.use_until(190, [:text])
  trial.use_until(2000, [:int])
  expect trial.requests == [(20, [first]), (230, [first])]
  expect trial.policy.failures("a", first) == 1
}

test "a lapse doesn't bring back an assumption that's at its limit" {
  var trial = Trial(barely_general, half_life: 100)
  for odd in [1000, 2000, 3000] {
    trial.use_until(odd - 1, [:int])
    trial.use_until(odd, [:text])
  }

  trial.use_until(10_000, [:int])
  expect trial.requests == [(20, [first]), (1101, [first]), (2101, [first])]
  expect trial.policy.failures("a", first) == 3
}

test "one use is enough for a lapse, but a request then has to be earned" {
  var trial = broken_early()
  trial.idle_until(1000)
  trial.use_until(1001, [:int])
  if each(false, true) { trial.policy.retire("a") }
  trial.idle_until(1100)
  trial.use_until(1110, [:int])
  expect trial.requests == [(20, [first])]
  trial.use_until(1140, [:int])
  expect trial.requests.size == 2 and trial.policy.installed("a")?.assumptions == [first]
}

test "a reported break counts in the half-life that the next use is in" {
  var trial = Trial(barely_general, half_life: 100)
  (break_after, next_request) = each((99, 201), (100, 301))
  trial.use_until(break_after, [:int])
  expect trial.policy.record_break("a", first) == [:main]
  trial.use_until(2000, [:int])
  expect trial.requests == [(20, [first]), (next_request, [first])]
}

test "a reported break that isn't a failure doesn't put off the lapse" {
  var trial = broken_early()
  trial.use_until(150, [:int])
  expect trial.policy.record_break("a", first) == []
  trial.use_until(2000, [:int])
  expect trial.requests == [(20, [first]), (201, [first])]
}
