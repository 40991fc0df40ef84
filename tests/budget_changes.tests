// Changing the size budget while the policy runs.
import hotpath { Settings, VersionKey, Work }
import ./trial { Kind, Trial, alternating, main_of, rarely_text, without_sides }

fn numbers(_use: Int) -> List<Kind> { [:number] }

const side_for_numbers = VersionKey<Text, Kind> { item: "a", slot: :side([:number]) }

test "an item that was short of room asks at its first use after the budget is raised" {
  var trial = Trial.new(Settings { ..without_sides, size_budget: 500 })
  trial.run_to(1000, numbers)
  expect trial.requests == ["100: tier 1 main"]
  expect trial.policy.set_size_budget(800) == []
  expect trial.policy.settings == Settings { ..without_sides, size_budget: 800 }

  trial.run_to(1001, numbers)
  expect trial.requests[1..] == ["1001: tier 2 main, 0=number"] and trial.policy.total_size == 800
}

test "work that was done under a budget of 0 still counts" {
  var trial = Trial.new(Settings { ..without_sides, size_budget: 0 })
  trial.run_to(5000, numbers)
  expect trial.requests == [] and trial.policy.set_size_budget(10_000) == []
  expect trial.use([:number]).tier == 0 and trial.requests == ["5001: tier 2 main, 0=number"]
}

test "a tier that no longer fits the budget isn't asked for" {
  var trial = Trial.new(without_sides)
  trial.run_to(200, numbers)
  expect trial.policy.set_size_budget(799) == []
  trial.run_to(9999, numbers)
  expect trial.use([:number]).tier == 1 and trial.requests == ["100: tier 1 main"]
}

test "a pending preparation is judged by the budget that's in force when it's finished" {
  var trial = Trial.new(without_sides)
  trial.run_to(242, numbers)
  request = trial.use([:number]).request else panic("the item has earned it")
  trial.run_to(250, numbers)
  expect trial.requests == ["100: tier 1 main", "243: tier 2 main, 0=number"]
  expect trial.policy.set_size_budget(799) == [] and trial.policy.is_wanted(request)

  if each(false, true) {
    expect trial.policy.set_size_budget(10_000) == []
    expect trial.finish(request) is :installed([]) and trial.policy.total_size == 800
  } else {
    expect trial.finish(request) is :no_room and trial.policy.installed("a")?.tier == 1
  }
}

test "a later version has to make room within the lower budget" {
  var trial = Trial.new()
  trial.run_to(2000, alternating)
  expect trial.policy.installed("a") is not none and trial.policy.total_size == 1600
  expect trial.policy.set_size_budget(1650) == []

  request = trial.policy.record_use("b", [:number], work: 10_000).request else panic("it's earned")
  expect request.version.tier == 1
  expect trial.finish(request) == :installed([side_for_numbers]) and trial.policy.total_size == 900
}

// The item "a" fills a budget of 800, and "b" has just been refused room for tier 1.
fn after_a_refusal(work: Work) -> Trial {
  var trial = Trial.new(Settings { ..without_sides, size_budget: 800 })
  trial.run_to(1000, numbers)
  expect trial.policy.installed("a")?.tier == 2
  expect trial.policy.record_use("b", [:number], work).request is none
  trial
}

test "an item that was refused room can take what a higher budget frees at once" {
  var trial = after_a_refusal(work: 100)
  expect trial.policy.set_size_budget(900) == []
  request = trial.policy.record_use("b", [:number]).request else panic("it fits")
  expect request.version.tier == 1
  expect trial.finish(request) is :installed([]) and trial.policy.total_size == 900
}

test "an item that was refused room still waits to evict, whatever the budget is set to" {
  // One more unit of work would win the bid, but it has to grow by an eighth.
  var trial = after_a_refusal(work: 4600)
  expect trial.policy.set_size_budget(Size(each(800, 899))) == []
  expect trial.policy.record_use("b", [:number], work: 574).request is none
  expect trial.policy.record_use("b", [:number]).request is not none
}

test "a tier that was larger than the whole budget starts no wait" {
  var trial = Trial.new(Settings { ..without_sides, size_budget: 500 })
  request = trial.policy.record_use("b", [:number], work: 100).request else panic("it's earned")
  expect trial.finish(request) is :installed([])
  trial.run_to(1000, numbers)

  expect trial.policy.set_size_budget(800) == []
  upgrade = trial.use([:number]).request else panic("it's worth more than the other item")
  expect trial.finish(upgrade) == :installed([main_of("b")])
}

test "budgets that leave enough room change no answer" {
  var trial = Trial.new(without_sides), untouched = Trial.new(without_sides)
  for use in 1..=10_000 {
    advice = trial.use(rarely_text(use))
    expect advice == untouched.use(rarely_text(use))
    if advice.request is some(request) { expect trial.finish(request) == untouched.finish(request) }
    if use % 500 == 0 {
      expect trial.policy.set_size_budget(if use % 1000 == 0 { 10_000 } else { 5000 }) == []
    }
  }

  expect trial.requests.map(request => request.cut(':').0.to_int() else 0)
    == [100, 243, 1000, 1167, 2000, 2167, 3000]
  expect trial.failures(0, :number) == 3
}

test "a budget below the total size evicts at once, and that isn't a failure" {
  var trial = Trial.new(without_sides)
  trial.run_to(1000, numbers)
  expect trial.policy.set_size_budget(800) == []
  expect trial.policy.set_size_budget(799) == [main_of("a")]
  expect trial.policy.installed("a") is none and trial.policy.total_size == 0

  // The item has kept its work and its stable input.
  (size_budget, expected) = each((799, "1001: tier 1 main"), (800, "1001: tier 2 main, 0=number"))
  expect trial.policy.set_size_budget(Size(size_budget)) == []
  advice = trial.use([:number])
  expect advice.tier == 0 and advice.dropped == [] and trial.requests[2..] == [expected]
  expect trial.failures(0, :number) == 0
}

test "main and side versions are evicted separately" {
  var trial = Trial.new()
  trial.run_to(2000, alternating)
  expect trial.policy.set_size_budget(1599) == [side_for_numbers]
  expect trial.policy.set_size_budget(0) == [main_of("a")] and trial.policy.total_size == 0
}

test "an upgrade is still wanted after the version that it would replace is evicted" {
  var trial = Trial.new(without_sides)
  trial.run_to(242, numbers)
  request = trial.use([:number]).request else panic("the item has earned it")
  expect trial.policy.set_size_budget(0) == [main_of("a")] and trial.policy.is_wanted(request)
  expect trial.policy.set_size_budget(800) == [] and trial.finish(request) is :installed([])
}
