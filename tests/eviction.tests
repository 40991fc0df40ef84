import hotpath { Outcome, Policy, Settings, Tier, Work }
import random
import ./helpers { Kind, TestPolicy, evicting, next_request, promote, use_quietly }

const only_tier = Tier { saving: 10, cost: 100, size: 4 }

fn with_budget(size_budget: Size, half_life: Int = 100_000) -> TestPolicy {
  TestPolicy.new(Settings { tiers: [only_tier], size_budget, half_life })
}

// Gives an item a version, and then enough uses to reach this heat.
fn install(edit policy: TestPolicy, item: Text, size: Size, heat: Int) {
  (uses, request) = next_request(edit policy, item)
  expect policy.finish(request, 100, size) is :installed([])
  use_quietly(edit policy, item, heat - uses)
}

test "a hotter item evicts a colder one, once it repays that as well as its preparation" {
  var policy = with_budget(8)
  install(edit policy, "hot", 4, heat: 500)
  install(edit policy, "cold", 4, heat: 20)
  expect policy.record_use("new", [], work: 30).request is none

  // Having lost a bid at 30, it waits until it's an eighth hotter.
  (uses, request) = next_request(edit policy, "new")
  expect uses == 3 and policy.installed("cold") is not none
  expect policy.finish(request, 100, 4) == evicting(["cold"])
  expect policy.installed("cold") is none and policy.total_size == 8
}

test "what saves the least for its size goes first, and only until there's room" {
  var policy = with_budget(12)
  install(edit policy, "weightless", 0, heat: 10)
  install(edit policy, "large", 6, heat: 30)
  install(edit policy, "small", 1, heat: 10)
  install(edit policy, "dense", 1, heat: 20)
  request = policy.record_use("new", [], work: 1000).request else panic("it fits")
  expect policy.finish(request, 100, 11) == evicting(["large", "small"])
}

// One use repays a version, and the budget is 100.
fn with_cheap_tier() -> TestPolicy {
  TestPolicy.new(Settings { tiers: [Tier { saving: 1, cost: 1, size: 10 }], size_budget: 100 })
}

// Uses an item once, and finishes its request.
fn offer(edit policy: TestPolicy, item: Text, work: Work, size: Size) -> Outcome<Text, Kind> {
  request = policy.record_use(item, [], work).request else panic("one use repays it")
  policy.finish(request, 1, size)
}

test "a version is spared if a later one makes enough room alone" {
  var policy = with_cheap_tier()
  expect offer(edit policy, "A", work: 10, size: 10) is :installed([])
  expect offer(edit policy, "B", work: 180, size: 90) is :installed([])
  expect offer(edit policy, "N", work: 1000, size: 80) == evicting(["B"])
  expect policy.installed("A") is not none and policy.total_size == 90
}

test "of two versions that can't both be spared, the one that was taken later is" {
  var policy = with_cheap_tier()
  expect offer(edit policy, "A", work: 10, size: 10) is :installed([])
  expect offer(edit policy, "B", work: 20, size: 10) is :installed([])
  expect offer(edit policy, "C", work: 240, size: 80) is :installed([])
  expect offer(edit policy, "N", work: 1000, size: 90) == evicting(["A", "C"])
  expect policy.installed("B") is not none and policy.total_size == 100
}

test "a new version has to be worth more than all that were taken, even those that are spared" {
  var policy = with_cheap_tier()
  (work, outcome) = each((190, Outcome<Text, Kind>.no_room), (191, evicting(["B"])))
  request = policy.record_use("N", [], Work(work)).request else panic("one use repays it")
  expect offer(edit policy, "A", work: 10, size: 10) is :installed([])
  expect offer(edit policy, "B", work: 180, size: 90) is :installed([])
  expect policy.finish(request, 1, 80) == outcome
}

test "a lower budget takes and spares versions as a new version does" {
  var policy = with_cheap_tier()
  expect offer(edit policy, "weightless", work: 1, size: 0) is :installed([])
  expect offer(edit policy, "C", work: 240, size: 80) is :installed([])
  expect offer(edit policy, "B", work: 20, size: 10) is :installed([])
  expect offer(edit policy, "A", work: 10, size: 10) is :installed([])
  (size_budget, evicted) = each((100, ""), (99, "A"), (80, "AB"), (79, "C"), (19, "AC"), (0, "ABC"))
  expect policy.set_size_budget(Size(size_budget)).map(key => key.item).join("") == evicted
}

test "a lower budget goes by the work that has been done since a version was installed" {
  var policy = with_budget(8)
  install(edit policy, "first", 4, heat: 10)
  install(edit policy, "second", 4, heat: 20)
  use_quietly(edit policy, "first", 11)
  expect policy.set_size_budget(4).map(key => key.item) == ["second"]
}

test "nothing is evicted for a version that then doesn't get in" {
  var policy = with_budget(4)
  install(edit policy, "old", 4, heat: 10)
  (_, request) = next_request(edit policy, "new")

  // The old item heats up during the preparation, or the new one is over the whole budget.
  (uses, size) = each((100, 4), (0, 5))
  use_quietly(edit policy, "old", uses)
  expect policy.finish(request, 100, Size(size)) is :no_room
  expect policy.installed("old") is not none and policy.total_size == 4
}

test "two items that are as hot as each other don't keep swapping places" {
  var policy = with_budget(4, half_life: 101)
  promote(edit policy, "a")
  for _ in 0..1000 {
    use_quietly(edit policy, "b", 1)
    use_quietly(edit policy, "a", 1)
  }
}

test "an item that was once very hot gives way after it has cooled" {
  var policy = with_budget(4, half_life: 100)
  promote(edit policy, "old")
  _ = policy.record_use("old", [], work: 100_000)
  (uses, request) = next_request(edit policy, "new")

  // It takes ten half-lives to bring the old heat below 100.
  expect (11 + uses) / 100 == 10
  expect policy.finish(request, 100, 4) == evicting(["old"])
}

test "a tie between large savings goes against the version that was asked for earlier" {
  (last_work, evicted) = each((4_000_000_003, "A"), (4_000_000_002, "B"))
  tier = Tier { saving: 4_000_001, cost: 1, size: 1 }
  var policy = TestPolicy.new(Settings { tiers: [tier], size_budget: 4 })
  expect offer(edit policy, "A", work: 4_000_000_003, size: 1) is :installed([])
  expect offer(edit policy, "B", work: 4_000_000_003, size: 3) is :installed([])
  for work in [4_000_000_003, last_work] { _ = policy.record_use("B", [], Work(work)) }
  expect policy.set_size_budget(3).map(key => key.item) == [evicted]
}

// All of the versions have one saving, and each has a use for each unit of its size, with nearly
// the same work. So they tie or nearly do, and a worth times a size can pass 2^127.
test "versions go in exact order, however large their savings and sizes" (seed: u64) {
  var rng = random.new(seed)
  most = u32.max_value() - u32(rng.below(1000))
  kinds = List.filled(1 << rng.below(12), Kind.int)
  unit = [1, 1_000_003, (1 << 51) - 1][rng.below(3)]
  units = List.filled_by(6, _ => 1 + rng.below(5))
  tier = Tier { saving: u32(rng.below(1000)), saving_per_assumption: most, cost: 1, size: 0 }
  size_budget = Size(unit * units.sum())
  var policy = Policy<Int, Kind>.new(Settings { tiers: [tier], size_budget, stable_uses: 1 })
  var works = List.filled(units.size, 0)
  for item, count in units {
    for _ in 0..count {
      work = most - u32(rng.below(4) / 3)
      works[item] += work
      request = policy.record_use(item, kinds, work).request else continue
      expect policy.finish(request, 1, Size(unit * count)) is :installed([])
    }
  }

  var expected = List.filled_by(units.size, item => item)
  expected.sort_with((a, b) => works[a] * units[b] < works[b] * units[a])

  var shrinking = copy policy
  for item in expected {
    expect shrinking.set_size_budget(Size(shrinking.total_size - 1)).map(key => key.item) == [item]
  }

  request = policy.record_use(-1, kinds, most).request else panic("one use repays it")
  for _ in 0..units.sum() { _ = policy.record_use(-1, kinds, most) }
  :installed(evicted) = policy.finish(request, 1, size_budget) else panic("it's worth them all")
  expect evicted.map(key => key.item) == expected
}
