import hotpath { Settings, Tier }
import ./trial { Trial }

const small = Tier { saving: 10, cost: 100, size: 4 }
const large = Tier { saving: 20, cost: 1000, size: 8 }
const room_for_two = Settings { tiers: [small], size_budget: 8, stable_uses: 1 }

test "versions can fill the budget exactly, and then no more are asked for" {
  var trial = Trial.new(room_for_two)
  trial.promote("a")
  trial.promote("b")
  expect trial.policy.total_size == 8 and trial.policy.installed_size("b") == 4
  trial.use_quietly("c", 15)
}

test "a version that turns out too large is refused, and isn't asked for again" {
  var trial = Trial.new(room_for_two)
  (_, request) = trial.next_request("a")
  expect trial.policy.finish(request, 100, 9) is :no_room
  expect trial.policy.installed("a") is none and trial.policy.total_size == 0
  trial.use_quietly("a", 1000)
}

test "two pending preparations can't both have the last of the room" {
  var trial = Trial.new(Settings { ..room_for_two, size_budget: 7 })
  (_, first) = trial.next_request("a")
  (_, second) = trial.next_request("b")
  expect trial.policy.finish(second, 100, 4) is :installed([])
  expect trial.policy.finish(first, 100, 4) is :no_room
}

test "an upgrade can use the room of the version that it replaces" {
  var trial = Trial.new(Settings { ..room_for_two, tiers: [small, large] })
  trial.promote("a")
  expect trial.promote("a").tier == 2 and trial.policy.total_size == 8
}

test "an upgrade that doesn't fit leaves the earlier version installed" {
  var trial = Trial.new(Settings { ..room_for_two, tiers: [small, large] })
  first = trial.promote("a")
  (_, upgrade) = trial.next_request("a")
  expect trial.policy.finish(upgrade, 1000, 9) is :no_room
  expect trial.policy.installed("a") == first and trial.policy.total_size == 4
}

test "a lower tier is asked for if the higher one can't fit" {
  var trial =
    Trial.new(Settings { ..room_for_two, tiers: [small, Tier { saving: 20, cost: 1, size: 9 }] })
  expect trial.promote("a").tier == 1
}

test "a demotion frees its room" {
  var trial = Trial.new(Settings {
    ..room_for_two,
    size_budget: 4,
    tiers: [Tier { ..small, saving_per_assumption: 1 }],
  })

  trial.promote("a", [:number])
  expect trial.use([:text]).is_demoted and trial.policy.total_size == 0
  trial.promote("b")
}

test "the largest savings, work, costs and sizes don't overflow" {
  (most, largest) = (u32.max_value(), Size(1 << 56))
  tier = Tier { saving: most, saving_per_assumption: most, cost: largest, size: largest }
  var trial = Trial.new(Settings { ..room_for_two, size_budget: largest, tiers: [tier] })
  for _ in 0..500 {
    request = trial.use([:number, :text], most).request else panic("one use repays it")
    trial.policy.abandon(request, largest)
  }

  last = trial.use([:number, :text], most).request else panic("one use repays it")
  expect trial.policy.finish(last, largest, largest) is :installed([])
  expect trial.policy.total_size == largest
}
