import hotpath { Outcome, Policy, Settings, Tier, Work }
import random
import ./trial { Kind, Trial, main_of }

const only_tier = Tier { saving: 10, cost: 100, size: 4 }
const room_for_two = Settings { tiers: [only_tier], size_budget: 8 }

// The outcome of a version that evicts the main versions of these items.
fn evicting(items: [Text]) -> Outcome<Text, Kind> { :installed(items.map(item => main_of(item))) }

// Gives an item a version, and then enough uses to reach this heat.
fn install(edit trial: Trial, item: Text, size: Size, heat: Int) {
  (uses, request) = trial.next_request(item)
  expect trial.policy.finish(request, 100, size) is :installed([])
  trial.use_quietly(item, heat - uses)
}

test "a hotter item evicts a colder one, once it repays that as well as its preparation" {
  var trial = Trial.new(room_for_two)
  install(edit trial, "hot", 4, heat: 500)
  install(edit trial, "cold", 4, heat: 20)
  expect trial.use_item("new", [], work: 30).request is none

  // Having lost a bid at 30, it waits until it's an eighth hotter.
  (uses, request) = trial.next_request("new")
  expect uses == 3 and trial.policy.installed("cold") is not none
  expect trial.policy.finish(request, 100, 4) == evicting(["cold"])
  expect trial.policy.installed("cold") is none and trial.policy.total_size == 8
}

test "what saves the least for its size goes first, and only until there's room" {
  var trial = Trial.new(Settings { ..room_for_two, size_budget: 12 })
  install(edit trial, "weightless", 0, heat: 10)
  install(edit trial, "large", 6, heat: 30)
  install(edit trial, "small", 1, heat: 10)
  install(edit trial, "dense", 1, heat: 20)
  request = trial.use_item("new", [], work: 1000).request else panic("it fits")
  expect trial.policy.finish(request, 100, 11) == evicting(["large", "small"])
}

// One use repays a version, and the budget is 100.
fn with_cheap_tier() -> Trial {
  Trial.new(Settings { tiers: [Tier { saving: 1, cost: 1, size: 10 }], size_budget: 100 })
}

// Uses an item once, and finishes its request.
fn offer(edit trial: Trial, item: Text, work: Work, size: Size) -> Outcome<Text, Kind> {
  request = trial.use_item(item, [], work).request else panic("one use repays it")
  trial.policy.finish(request, 1, size)
}

test "a version is spared if a later one makes enough room alone" {
  var trial = with_cheap_tier()
  expect offer(edit trial, "A", work: 10, size: 10) is :installed([])
  expect offer(edit trial, "B", work: 180, size: 90) is :installed([])
  expect offer(edit trial, "N", work: 1000, size: 80) == evicting(["B"])
  expect trial.policy.installed("A") is not none and trial.policy.total_size == 90
}

test "of two versions that can't both be spared, the one that was taken later is" {
  var trial = with_cheap_tier()
  expect offer(edit trial, "A", work: 10, size: 10) is :installed([])
  expect offer(edit trial, "B", work: 20, size: 10) is :installed([])
  expect offer(edit trial, "C", work: 240, size: 80) is :installed([])
  expect offer(edit trial, "N", work: 1000, size: 90) == evicting(["A", "C"])
  expect trial.policy.installed("B") is not none and trial.policy.total_size == 100
}

test "a new version has to be worth more than all that were taken, even those that are spared" {
  var trial = with_cheap_tier()
  (work, outcome) = each((190, Outcome<Text, Kind>.no_room), (191, evicting(["B"])))
  request = trial.use_item("N", [], Work(work)).request else panic("one use repays it")
  expect offer(edit trial, "A", work: 10, size: 10) is :installed([])
  expect offer(edit trial, "B", work: 180, size: 90) is :installed([])
  expect trial.policy.finish(request, 1, 80) == outcome
}

test "a lower budget takes and spares versions as a new version does" {
  var trial = with_cheap_tier()
  expect offer(edit trial, "weightless", work: 1, size: 0) is :installed([])
  expect offer(edit trial, "C", work: 240, size: 80) is :installed([])
  expect offer(edit trial, "B", work: 20, size: 10) is :installed([])
  expect offer(edit trial, "A", work: 10, size: 10) is :installed([])
  (size_budget, evicted) = each((100, ""), (99, "A"), (80, "AB"), (79, "C"), (19, "AC"), (0, "ABC"))
  expect trial.policy.set_size_budget(Size(size_budget)).map(key => key.item).join("") == evicted
}

test "a lower budget goes by the work that has been done since a version was installed" {
  var trial = Trial.new(room_for_two)
  install(edit trial, "first", 4, heat: 10)
  install(edit trial, "second", 4, heat: 20)
  trial.use_quietly("first", 11)
  expect trial.policy.set_size_budget(4).map(key => key.item) == ["second"]
}

test "nothing is evicted for a version that then doesn't get in" {
  var trial = Trial.new(Settings { ..room_for_two, size_budget: 4 })
  install(edit trial, "old", 4, heat: 10)
  (_, request) = trial.next_request("new")

  // The old item heats up during the preparation, or the new one is over the whole budget.
  (uses, size) = each((100, 4), (0, 5))
  trial.use_quietly("old", uses)
  expect trial.policy.finish(request, 100, Size(size)) is :no_room
  expect trial.policy.installed("old") is not none and trial.policy.total_size == 4
}

test "two items that are as hot as each other don't keep swapping places" {
  var trial = Trial.new(Settings { ..room_for_two, size_budget: 4, half_life: 101 })
  trial.promote("a")
  for _ in 0..1000 {
    trial.use_quietly("b", 1)
    trial.use_quietly("a", 1)
  }
}

test "an item that was once very hot gives way after it has cooled" {
  var trial = Trial.new(Settings { ..room_for_two, size_budget: 4, half_life: 100 })
  trial.promote("old")
  trial.use_item("old", [], work: 100_000)
  (uses, request) = trial.next_request("new")

  // It takes ten half-lives to bring the old heat below 100.
  expect (11 + uses) / 100 == 10
  expect trial.policy.finish(request, 100, 4) == evicting(["old"])
}

test "a tie between large savings goes against the version that was asked for earlier" {
  (last_work, evicted) = each((4_000_000_003, "A"), (4_000_000_002, "B"))
  tier = Tier { saving: 4_000_001, cost: 1, size: 1 }
  var trial = Trial.new(Settings { tiers: [tier], size_budget: 4 })
  expect offer(edit trial, "A", work: 4_000_000_003, size: 1) is :installed([])
  expect offer(edit trial, "B", work: 4_000_000_003, size: 3) is :installed([])
  for work in [4_000_000_003, last_work] { trial.use_item("B", [], Work(work)) }
  expect trial.policy.set_size_budget(3).map(key => key.item) == [evicted]
}

// All of the versions have one saving, and each has a use for each unit of its size, with nearly
// the same work. So they tie or nearly do, and a worth times a size can pass 2^127.
test "versions go in exact order, however large their savings and sizes" (seed: u64) {
  var rng = random.new(seed)
  most = u32.max_value() - u32(rng.below(1000))
  kinds = List.filled(1 << rng.below(12), Kind.number)
  unit = [1, 1_000_003, (1 << 51) - 1][rng.below(3)]
  units = List.filled_by(6, _ => 1 + rng.below(5))
  tier = Tier { saving: u32(rng.below(1000)), saving_per_assumption: most, cost: 1, size: 0 }
  size_budget = Size(unit * units.sum())
  var policy = Policy<Int, Kind>.new(Settings { tiers: [tier], size_budget, stable_uses: 1 })
  var works = List.filled(units.size, 0)
  for item, count in units {
    for _ in 0..count {
      work = most - u32(rng.below(4) / 3)
      works[item] += work
      request = policy.record_use(item, kinds, work).request else continue
      expect policy.finish(request, 1, Size(unit * count)) is :installed([])
    }
  }

  var expected = List.filled_by(units.size, item => item)
  expected.sort_with((a, b) => works[a] * units[b] < works[b] * units[a])

  var shrinking = copy policy
  for item in expected {
    expect shrinking.set_size_budget(Size(shrinking.total_size - 1)).map(key => key.item) == [item]
  }

  request = policy.record_use(-1, kinds, most).request else panic("one use repays it")
  for _ in 0..units.sum() { _ = policy.record_use(-1, kinds, most) }
  :installed(evicted) = policy.finish(request, 1, size_budget) else panic("it's worth them all")
  expect evicted.map(key => key.item) == expected
}
