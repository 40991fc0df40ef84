import hotpath { Policy, Settings, Tier }
import ./helpers { TestPolicy, assume, next_request, promote, use_quietly }

const general = Tier { saving: 5, cost: 10, size: 1 }
const specialized = Tier { saving: 10, saving_per_assumption: 5, cost: 200, size: 1 }

fn with_tiers(tiers: List<Tier>) -> TestPolicy {
  TestPolicy.new(Settings { size_budget: 10, tiers, stable_uses: 4, failure_limit: 2 })
}

test "the next version only has what's left of the broken one" {
  var policy = with_tiers([specialized])
  promote(edit policy, "a", [:int, :text])
  use_quietly(edit policy, "a", 1, [:float, :text])
  expect policy.failures("a", assume(0, :int)) == 1 and policy.failures("a", assume(1, :text)) == 0

  // The first input and a new third one are stable by the time of the request.
  kind = each(helpers.Kind.int, :float)
  expect promote(edit policy, "a", [kind, :text, :int]).assumptions == [assume(1, :text)]
  expect promote(edit policy, "a", [kind, :text, :int]).assumptions.size == 3
}

test "passing through a lower tier doesn't end the retreat" {
  var policy = with_tiers([general, specialized])
  expect promote(edit policy, "a", [:int]).tier == 1
  expect promote(edit policy, "a", [:int]).assumptions == [assume(0, :int)]
  use_quietly(edit policy, "a", 1, [:text])
  expect promote(edit policy, "a", [:int]).tier == 1
  version = promote(edit policy, "a", [:int])
  expect version.tier == 2 and version.assumptions == []
}

test "an assumption at its limit is never proposed again, but only for that item and kind" {
  var policy = with_tiers([specialized])
  for _ in 0..2 {
    expect promote(edit policy, "a", [:int]).assumptions == [assume(0, :int)]
    use_quietly(edit policy, "a", 1, [:text])
    expect promote(edit policy, "a", [:int]).assumptions == []
  }

  use_quietly(edit policy, "a", 5000, [:int])
  expect policy.failures("a", assume(0, :int)) == 2
  expect promote(edit policy, "a", [:text]).assumptions == [assume(0, :text)]
  expect promote(edit policy, "b", [:int]).assumptions == [assume(0, :int)]
}

test "a stale preparation counts one failure, however often its assumption breaks" {
  var policy = with_tiers([specialized])
  (_, request) = next_request(edit policy, "a", [:int])
  use_quietly(edit policy, "a", 5, [:text])
  expect policy.failures("a", assume(0, :int)) == 1
  expect policy.finish(request, 200, 1) is :stale
  expect promote(edit policy, "a", [:int]).assumptions == []
}

test "an assumption that two versions share fails once, and takes both with it" {
  var policy = with_tiers([specialized])
  promote(edit policy, "a", [:int])
  (_, upgrade) = next_request(edit policy, "a", [:int, :text])
  expect policy.record_use("a", [:float, :text]).is_demoted
  expect policy.failures("a", assume(0, :int)) == 1
  expect policy.finish(upgrade, 200, 1) is :stale
  expect promote(edit policy, "a", [:int, :text]).assumptions == []
}

test "a broken upgrade is tried again if all that's left of it is installed already" {
  var policy = with_tiers([specialized])
  first = promote(edit policy, "a", [:int])
  (_, upgrade) = next_request(edit policy, "a", [:int, :text])
  expect not policy.record_use("a", [:int, :float]).is_demoted
  expect policy.finish(upgrade, 200, 1) is :stale and policy.installed("a") == first
  expect promote(edit policy, "a", [:int, :text]) == upgrade.version
}

test "what's left of a broken upgrade is asked for next, if it's faster than the installed version" {
  var policy = with_tiers([specialized])
  promote(edit policy, "a", [:int])
  (_, upgrade) = next_request(edit policy, "a", [:int, :text, :text])
  use_quietly(edit policy, "a", 1, [:int, :float, :text])
  expect policy.finish(upgrade, 200, 1) is :stale
  expect promote(edit policy, "a", [:int, :text, :text]).assumptions
    == [assume(0, :int), assume(2, :text)]
  expect promote(edit policy, "a", [:int, :text, :text]) == upgrade.version
}

test "an input that keeps moving on to new kinds is soon left alone" {
  tier = Tier { ..specialized, cost: 1 }
  var policy = Policy<Int, Int>.new(Settings { size_budget: 10, tiers: [tier], stable_uses: 4 })
  var demotions = 0
  for use in 0..10_000 {
    advice = policy.record_use(0, [use / 100])
    if advice.is_demoted { demotions += 1 }
    if advice.request is some(request) { _ = policy.finish(request, 1, 1) }
  }

  // It waits for 4, 8, 16, 32 and 64 uses, and no kind lasts for 128.
  expect demotions == 5
}

// With no assumptions, this is no faster than `general`.
const guarded = Tier { ..specialized, saving: general.saving }

test "a tier that's only faster with assumptions can be regained after a demotion" {
  var policy = with_tiers([general, guarded])
  expect promote(edit policy, "a", [:int]).tier == 1
  lost = promote(edit policy, "a", [:int])
  expect policy.record_use("a", [:text]).is_demoted
  expect promote(edit policy, "a", [:int]).tier == 1
  expect promote(edit policy, "a", [:int]) == lost
}

test "an item that has no more general version to get can be specialized for new kinds" {
  var policy = with_tiers([Tier { ..specialized, saving: 0 }])
  promote(edit policy, "a", [:int])
  expect policy.record_use("a", [:text]).is_demoted
  if each(false, true) { policy.retire("a") }
  expect promote(edit policy, "a", [:float, :text]).assumptions
    == [assume(0, :float), assume(1, :text)]
}

test "a tier that's only faster with assumptions is tried again after a stale preparation" {
  var policy = with_tiers([general, guarded])
  expect promote(edit policy, "a", [:int]).tier == 1
  (_, request) = next_request(edit policy, "a", [:int])
  use_quietly(edit policy, "a", 1, [:text])
  expect policy.finish(request, 200, 1) is :stale
  expect promote(edit policy, "a", [:float]).assumptions == [assume(0, :float)]
}
