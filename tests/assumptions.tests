import hotpath { Settings, Tier }
import ./helpers { Kind, TestPolicy, assume, next_request, promote, use_quietly }

const specialized = Tier { saving: 10, saving_per_assumption: 5, cost: 100, size: 1 }

fn one_tier() -> TestPolicy {
  TestPolicy.new(Settings { size_budget: 10, tiers: [specialized], stable_uses: 4 })
}

test "only the inputs that keep their kind are assumed, and they add to the savings" {
  var policy = one_tier()
  for kind in [Kind.int, :text, :int, :text] {
    use_quietly(edit policy, "a", 1, [:int, kind, :float])
  }

  (uses, request) = next_request(edit policy, "a", [:int, :int, :float])
  expect uses == 1 and request.version.assumptions == [assume(0, :int), assume(2, :float)]
}

test "a tier that doesn't specialize gets no assumptions, and survives any input" {
  var policy = TestPolicy.new(Settings {
    size_budget: 10,
    tiers: [Tier { saving: 1, cost: 50, size: 1 }],
    stable_uses: 4,
  })

  expect promote(edit policy, "a", [:int]).assumptions == []
  expect policy.record_use("a", [:text]).tier == 1
}

test "a tier that specializes waits until inputs can be stable" {
  var policy = one_tier()
  expect policy.record_use("a", [:int], work: 1000).request is none
  (uses, request) = next_request(edit policy, "a", [:int])
  expect uses == 3 and request.version.assumptions == [assume(0, :int)]
}

test "an input that settles down later earns a new version at the same tier" {
  var policy = one_tier()
  for _ in 0..4 {
    for kind in Kind.all.first_items(2) { use_quietly(edit policy, "a", 1, [kind]) }
  }

  expect promote(edit policy, "a", [:text]).assumptions == []
  (uses, request) = next_request(edit policy, "a", [:text])
  expect uses == 20 and request.version.assumptions == [assume(0, :text)]
}

test "another kind or a missing input demotes the item before that use runs" {
  var policy = one_tier()
  promote(edit policy, "a", [:int, :text])
  kinds: List<Kind> = each([:int, :float], [:int], [])
  advice = policy.record_use("a", kinds)
  expect advice.is_demoted and advice.tier == 0 and policy.installed("a") is none
  expect not policy.record_use("a", kinds).is_demoted
}

test "an extra input, or another item's input, breaks nothing" {
  var policy = one_tier()
  promote(edit policy, "a", [:int])
  use_quietly(edit policy, "b", 1, [:text])
  advice = policy.record_use("a", [:int, :text])
  expect not advice.is_demoted and advice.tier == 1
}

test "a preparation stays stale even if its assumption holds again when it finishes" {
  var policy = one_tier()
  (_, request) = next_request(edit policy, "a", [:int])
  expect policy.is_wanted(request)
  use_quietly(edit policy, "a", 1, [:text])
  use_quietly(edit policy, "a", 100, [:int])
  expect policy.is_pending(request) and not policy.is_wanted(request)
  expect policy.finish(request, 100, 1) is :stale
  expect policy.installed("a") is none
}

test "a stale preparation leaves the installed version alone, and its cost is remembered" {
  var policy = TestPolicy.new(Settings {
    size_budget: 10,
    tiers: [Tier { saving: 5, cost: 5, size: 1 }, specialized],
    stable_uses: 4,
  })

  general = promote(edit policy, "a", [:int])
  (_, request) = next_request(edit policy, "a", [:int])
  expect policy.record_use("a", []).tier == 1
  expect policy.finish(request, 500, 1) is :stale
  expect policy.installed("a") == general
  expect next_request(edit policy, "a").0 == 99
}
