import hotpath { Settings, Tier }
import ./helpers { TestPolicy, next_request, promote, use_quietly }

const small = Tier { saving: 10, cost: 100, size: 4 }

fn with_budget(size_budget: Size, tiers: List<Tier> = [small]) -> TestPolicy {
  TestPolicy.new(Settings { tiers, size_budget, stable_uses: 1 })
}

test "versions can fill the budget exactly, and then no more are asked for" {
  var policy = with_budget(8)
  promote(edit policy, "a")
  promote(edit policy, "b")
  expect policy.total_size == 8 and policy.installed_size("b") == 4
  use_quietly(edit policy, "c", 15)
}

test "a version that turns out too large is refused, and isn't asked for again" {
  var policy = with_budget(8)
  (_, request) = next_request(edit policy, "a")
  expect policy.finish(request, 100, 9) is :no_room
  expect policy.installed("a") is none and policy.total_size == 0
  use_quietly(edit policy, "a", 1000)
}

test "two pending preparations can't both have the last of the room" {
  var policy = with_budget(7)
  (_, first) = next_request(edit policy, "a")
  (_, second) = next_request(edit policy, "b")
  expect policy.finish(second, 100, 4) is :installed([])
  expect policy.finish(first, 100, 4) is :no_room
}

test "an upgrade can use the room of the version that it replaces" {
  var policy = with_budget(8, [small, Tier { saving: 20, cost: 1000, size: 8 }])
  promote(edit policy, "a")
  expect promote(edit policy, "a").tier == 2 and policy.total_size == 8
}

test "an upgrade that doesn't fit leaves the earlier version installed" {
  var policy = with_budget(8, [small, Tier { saving: 20, cost: 1000, size: 8 }])
  first = promote(edit policy, "a")
  (_, upgrade) = next_request(edit policy, "a")
  expect policy.finish(upgrade, 1000, 9) is :no_room
  expect policy.installed("a") == first and policy.total_size == 4
}

test "a lower tier is asked for if the higher one can't fit" {
  var policy = with_budget(8, [small, Tier { saving: 20, cost: 1, size: 9 }])
  expect promote(edit policy, "a").tier == 1
}

test "a demotion frees its room" {
  var policy = with_budget(4, [Tier { ..small, saving_per_assumption: 1 }])
  promote(edit policy, "a", [:int])
  expect policy.record_use("a", [:text]).is_demoted and policy.total_size == 0
  promote(edit policy, "b")
}

test "the largest savings, work, costs and sizes don't overflow" {
  (most, largest) = (u32.max_value(), Size(1 << 56))
  tier = Tier { saving: most, saving_per_assumption: most, cost: largest, size: largest }
  var policy = with_budget(largest, [tier])
  for _ in 0..500 {
    request = policy.record_use("a", [:int, :text], most).request else panic("one use repays it")
    policy.abandon(request, largest)
  }

  last = policy.record_use("a", [:int, :text], most).request else panic("one use repays it")
  expect policy.finish(last, largest, largest) is :installed([])
  expect policy.total_size == largest
}
