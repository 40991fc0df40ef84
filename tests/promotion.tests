import hotpath { NotPending, Settings, Tier }
import ./trial { Trial }

fn two_tiers() -> Trial {
  Trial.new(Settings {
    size_budget: 10,
    tiers: [Tier { saving: 10, cost: 95, size: 1 }, Tier { saving: 15, cost: 1000, size: 1 }],
  })
}

test "an item climbs a tier when its savings over the installed one repay the cost" {
  var trial = two_tiers()
  (uses, first) = trial.next_request("a")
  expect uses == 10 and first.item == "a" and first.version.tier == 1
  expect trial.policy.installed("a") is none
  expect trial.policy.finish(first, 95, 1) is :installed([])
  expect trial.policy.installed("a") == first.version

  (more_uses, second) = trial.next_request("a")
  expect more_uses == 200 and second.version.tier == 2
  expect trial.use([]).tier == 1
  expect trial.policy.finish(second, 1000, 1) is :installed([])
  expect trial.use([]).tier == 2
  trial.use_quietly("a", 1000)
}

test "items earn their promotions separately" {
  var trial = two_tiers()
  trial.use_quietly("a", 9)
  expect trial.next_request("b").0 == 10
  expect trial.next_request("a").0 == 1
}

test "a heavy use can skip a tier" {
  var trial = two_tiers()
  expect trial.use([], work: 66).request?.version.tier == 1
  expect trial.use_item("b", [], work: 67).request?.version.tier == 2
}

test "a tier that saves nothing is never asked for, even if it's free" {
  tiers: List<Tier> = each([], [Tier { saving: 0, cost: 0, size: 1 }])
  var trial = Trial.new(Settings { size_budget: 10, tiers })
  trial.use_quietly("a", 100)
}

test "nothing more is asked for while a preparation is pending" {
  var trial = two_tiers()
  (_, request) = trial.next_request("a")
  trial.use_quietly("a", 1000)
  expect trial.policy.is_pending(request)
}

test "a request is answered once, and can't answer for a later one" {
  var trial = two_tiers()
  (_, first) = trial.next_request("a")
  trial.policy.abandon(first)
  (_, second) = trial.next_request("a")
  expect trial.policy.finish(first, 1, 1) fails NotPending {}
  expect trial.policy.abandon(first) fails NotPending {}
  expect trial.policy.finish(second, 1, 1) is :installed([])
  expect trial.policy.finish(second, 1, 1) fails NotPending {}
}

test "a preparation that keeps failing is tried ever less often" {
  var trial =
    Trial.new(Settings { size_budget: 10, tiers: [Tier { saving: 10, cost: 100, size: 1 }] })
  for expected in [10, 20, 30] {
    (uses, request) = trial.next_request("a")
    expect uses == expected
    trial.policy.abandon(request, 100)
  }
}

test "another policy's request for a different version can't answer for this one's" {
  var trial = two_tiers(), other = two_tiers()
  own = trial.use([], work: 10).request else panic("that repays tier 1")
  foreign = other.use([], work: 100).request else panic("that repays tier 2")
  expect trial.policy.finish(foreign, 1, 1) fails NotPending {}
  expect trial.policy.abandon(foreign) fails NotPending {}
  expect trial.policy.is_wanted(own)
}
