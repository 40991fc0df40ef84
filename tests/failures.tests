import hotpath { Policy, Settings, Tier }
import ./trial { Kind, Trial, assume }

const general = Tier { saving: 5, cost: 10, size: 1 }
const specialized = Tier { saving: 10, saving_per_assumption: 5, cost: 200, size: 1 }

fn with_tiers(tiers: List<Tier>) -> Trial {
  Trial.new(Settings { size_budget: 10, tiers, stable_uses: 4, failure_limit: 2 })
}

test "after a demotion, the next version only has what's left of the broken one" {
  var trial = with_tiers([specialized])
  trial.promote("a", [:number, :text])
  trial.use_quietly("a", 1, [:date, :text])
  expect trial.failures(0, :number) == 1 and trial.failures(1, :text) == 0

  // The first input and a new third one are stable by the time of the request.
  kind = each(Kind.number, :date)
  expect trial.promote("a", [kind, :text, :number]).assumptions == [assume(1, :text)]
  expect trial.promote("a", [kind, :text, :number]).assumptions.size == 3
}

test "passing through a lower tier doesn't end the retreat" {
  var trial = with_tiers([general, specialized])
  expect trial.promote("a", [:number]).tier == 1
  expect trial.promote("a", [:number]).assumptions == [assume(0, :number)]
  trial.use_quietly("a", 1, [:text])
  expect trial.promote("a", [:number]).tier == 1
  version = trial.promote("a", [:number])
  expect version.tier == 2 and version.assumptions == []
}

test "an assumption at its limit is never proposed again, but only for that item and kind" {
  var trial = with_tiers([specialized])
  for _ in 0..2 {
    expect trial.promote("a", [:number]).assumptions == [assume(0, :number)]
    trial.use_quietly("a", 1, [:text])
    expect trial.promote("a", [:number]).assumptions == []
  }

  trial.use_quietly("a", 5000, [:number])
  expect trial.failures(0, :number) == 2
  expect trial.promote("a", [:text]).assumptions == [assume(0, :text)]
  expect trial.promote("b", [:number]).assumptions == [assume(0, :number)]
}

test "a stale preparation counts one failure, however often its assumption breaks" {
  var trial = with_tiers([specialized])
  (_, request) = trial.next_request("a", [:number])
  trial.use_quietly("a", 5, [:text])
  expect trial.failures(0, :number) == 1
  expect trial.policy.finish(request, 200, 1) is :stale
  expect trial.promote("a", [:number]).assumptions == []
}

test "an assumption that two versions share fails once, and takes both with it" {
  var trial = with_tiers([specialized])
  trial.promote("a", [:number])
  (_, upgrade) = trial.next_request("a", [:number, :text])
  expect trial.use([:date, :text]).is_demoted
  expect trial.failures(0, :number) == 1
  expect trial.policy.finish(upgrade, 200, 1) is :stale
  expect trial.promote("a", [:number, :text]).assumptions == []
}

test "a broken upgrade is tried again if all that's left of it is installed already" {
  var trial = with_tiers([specialized])
  first = trial.promote("a", [:number])
  (_, upgrade) = trial.next_request("a", [:number, :text])
  expect not trial.use([:number, :date]).is_demoted
  expect trial.policy.finish(upgrade, 200, 1) is :stale and trial.policy.installed("a") == first
  expect trial.promote("a", [:number, :text]) == upgrade.version
}

test "what's left of a broken upgrade is asked for next, if it's faster than the installed version" {
  var trial = with_tiers([specialized])
  trial.promote("a", [:number])
  (_, upgrade) = trial.next_request("a", [:number, :text, :text])
  trial.use_quietly("a", 1, [:number, :date, :text])
  expect trial.policy.finish(upgrade, 200, 1) is :stale
  expect trial.promote("a", [:number, :text, :text]).assumptions
    == [assume(0, :number), assume(2, :text)]
  expect trial.promote("a", [:number, :text, :text]) == upgrade.version
}

test "an input that keeps moving on to new kinds is soon left alone" {
  tier = Tier { ..specialized, cost: 1 }
  var policy = Policy<Int, Int>.new(Settings { size_budget: 10, tiers: [tier], stable_uses: 4 })
  var demotions = 0
  for use in 0..10_000 {
    advice = policy.record_use(0, [use / 100])
    if advice.is_demoted { demotions += 1 }
    if advice.request is some(request) { _ = policy.finish(request, 1, 1) }
  }

  // It waits for 4, 8, 16, 32 and 64 uses, and no kind lasts for 128.
  expect demotions == 5
}

// With no assumptions, this is no faster than `general`.
const guarded = Tier { ..specialized, saving: general.saving }

test "a tier that's only faster with assumptions can be regained after a demotion" {
  var trial = with_tiers([general, guarded])
  expect trial.promote("a", [:number]).tier == 1
  lost = trial.promote("a", [:number])
  expect trial.use([:text]).is_demoted
  expect trial.promote("a", [:number]).tier == 1
  expect trial.promote("a", [:number]) == lost
}

test "an item that has no more general version to get can be specialized for new kinds" {
  var trial = with_tiers([Tier { ..specialized, saving: 0 }])
  trial.promote("a", [:number])
  expect trial.use([:text]).is_demoted
  if each(false, true) { trial.policy.retire("a") }
  expect trial.promote("a", [:date, :text]).assumptions == [assume(0, :date), assume(1, :text)]
}

test "a tier that's only faster with assumptions is tried again after a stale preparation" {
  var trial = with_tiers([general, guarded])
  expect trial.promote("a", [:number]).tier == 1
  (_, request) = trial.next_request("a", [:number])
  trial.use_quietly("a", 1, [:text])
  expect trial.policy.finish(request, 200, 1) is :stale
  expect trial.promote("a", [:date]).assumptions == [assume(0, :date)]
}
