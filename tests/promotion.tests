import hotpath { NotPending, Policy, Settings, Tier }
import ./helpers { TestPolicy, next_request, use_quietly }

fn two_tiers() -> TestPolicy {
  Policy.new(Settings {
    size_budget: 10,
    tiers: [Tier { saving: 10, cost: 95, size: 1 }, Tier { saving: 15, cost: 1000, size: 1 }],
  })
}

test "an item climbs a tier when its savings over the installed one repay the cost" {
  var policy = two_tiers()
  (uses, first) = next_request(edit policy, "a")
  expect uses == 10 and first.item == "a" and first.version.tier == 1
  expect policy.installed("a") is none
  expect policy.finish(first, 95, 1) is :installed([])
  expect policy.installed("a") == first.version

  (more_uses, second) = next_request(edit policy, "a")
  expect more_uses == 200 and second.version.tier == 2
  expect policy.record_use("a", []).tier == 1
  expect policy.finish(second, 1000, 1) is :installed([])
  expect policy.record_use("a", []).tier == 2
  use_quietly(edit policy, "a", 1000)
}

test "items earn their promotions separately" {
  var policy = two_tiers()
  use_quietly(edit policy, "a", 9)
  expect next_request(edit policy, "b").0 == 10
  expect next_request(edit policy, "a").0 == 1
}

test "a heavy use can skip a tier" {
  var policy = two_tiers()
  expect policy.record_use("a", [], work: 66).request?.version.tier == 1
  expect policy.record_use("b", [], work: 67).request?.version.tier == 2
}

test "a tier that saves nothing is never asked for, even if it's free" {
  tiers: List<Tier> = each([], [Tier { saving: 0, cost: 0, size: 1 }])
  var policy = TestPolicy.new(Settings { size_budget: 10, tiers })
  use_quietly(edit policy, "a", 100)
}

test "nothing more is asked for while a preparation is pending" {
  var policy = two_tiers()
  (_, request) = next_request(edit policy, "a")
  use_quietly(edit policy, "a", 1000)
  expect policy.is_pending(request)
}

test "a request is answered once, and can't answer for a later one" {
  var policy = two_tiers()
  (_, first) = next_request(edit policy, "a")
  policy.abandon(first)
  (_, second) = next_request(edit policy, "a")
  expect policy.finish(first, 1, 1) fails NotPending {}
  expect policy.abandon(first) fails NotPending {}
  expect policy.finish(second, 1, 1) is :installed([])
  expect policy.finish(second, 1, 1) fails NotPending {}
}

test "a preparation that keeps failing is tried ever less often" {
  var policy =
    TestPolicy.new(Settings { size_budget: 10, tiers: [Tier { saving: 10, cost: 100, size: 1 }] })
  for expected in [10, 20, 30] {
    (uses, request) = next_request(edit policy, "a")
    expect uses == expected
    policy.abandon(request, 100)
  }
}

test "another policy's request for a different version can't answer for this one's" {
  var policy = two_tiers(), other = two_tiers()
  own = policy.record_use("a", [], work: 10).request else panic("that repays tier 1")
  foreign = other.record_use("a", [], work: 100).request else panic("that repays tier 2")
  expect policy.finish(foreign, 1, 1) fails NotPending {}
  expect policy.abandon(foreign) fails NotPending {}
  expect policy.is_wanted(own)
}
