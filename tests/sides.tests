// Earning side versions, running them and finding room for them.
import hotpath { Settings, SideVersion, Slot, Tier, Version, VersionKey }
import ./trial { Kind, Trial, alternating, assume, usual_settings }

test "of two kinds that alternate, one gets a side version and the other the main one" {
  var trial = Trial.new()
  trial.run_to(1998, alternating)
  (odd, even) = (trial.use([:number]), trial.use([:text]))
  expect (odd.tier, odd.is_side, even.tier, even.is_side) == (2, true, 2, false)
  expect trial.requests
    == ["100: tier 1 main", "385: tier 2 side (number), 0=number", "670: tier 2 main, 0=text"]
  expect trial.failures(0, :number) == 0 and trial.failures(0, :text) == 0
  expect trial.demotions == [] and trial.policy.total_size == 1600

  version = Version<Kind> { tier: 2, assumptions: [assume(0, :number)] }
  expect trial.policy.side_versions("a")
    == [SideVersion<Kind> { shape: [:number], version, size: 800 }]
  expect trial.policy.installed("a", :side([:number])) == version
}

test "with a shape limit of 0, two kinds that alternate share a version with no assumptions" {
  var trial = Trial.new(Settings { ..usual_settings, shape_limit: 0 })
  trial.run_to(2000, alternating)
  expect trial.requests == ["100: tier 1 main", "1100: tier 2 main"]
}

fn three_in_turn(use: Int) -> List<Kind> { [Kind.all[(use - 1) % 3]] }

test "three shapes in turn each get a version, if the shape limit is 3" {
  var trial = Trial.new(Settings { ..usual_settings, shape_limit: 3 })
  trial.run_to(3000, three_in_turn)
  expect trial.requests == [
    "100: tier 1 main",
    "527: tier 2 side (text), 0=text",
    "954: tier 2 side (date), 0=date",
    "1381: tier 2 main, 0=number",
  ]
}

test "three shapes in turn are each forgotten before their next use, if the shape limit is 2" {
  var trial = Trial.new(Settings { ..usual_settings, shape_limit: 2 })
  trial.run_to(3000, three_in_turn)
  expect trial.requests == ["100: tier 1 main", "1100: tier 2 main"]
}

test "a side version is evicted alone, and its shape then breaks the main one" {
  var trial = Trial.new(Settings { ..usual_settings, size_budget: 1600 })
  trial.run_to(2000, alternating)
  request = trial.policy.record_use("b", [:number], work: 10_000).request else panic("it's earned")
  expect request.version.tier == 1
  expect trial.finish(request)
    == :installed([VersionKey<Text, Kind> { item: "a", slot: :side([:number]) }])
  expect trial.policy.total_size == 900

  advice = trial.use([:number])
  expect advice.tier == 0 and advice.is_demoted and trial.failures(0, :text) == 1
}

test "a side version can evict its own item's main one" {
  var trial = Trial.new(Settings { ..usual_settings, size_budget: 800 })
  trial.run_to(384, alternating)

  // It has to repay the main version as well as its preparation.
  expect trial.use([:number]).request is none
  request = trial.use([:number], work: 500).request else panic("the shape has earned it")
  expect request.slot is :side([:number])
  expect trial.finish(request) == :installed([VersionKey<Text, Kind> { item: "a", slot: :main }])
  expect trial.use([:text]).tier == 0 and trial.use([:number]).is_side
}

test "a retired item loses both sorts of version, and earns them again from nothing" {
  var trial = Trial.new()
  trial.run_to(2000, alternating)
  expect Set.of(trial.policy.retire("a")) == Set<Slot<Kind>>.of([:main, :side([:number])])
  expect trial.policy.installed("a") is none and trial.policy.side_versions("a") == []
  expect trial.policy.total_size == 0 and trial.policy.item_count() == 0

  trial.run_to(4000, alternating)
  expect trial.requests[3..]
    == ["2100: tier 1 main", "2385: tier 2 side (number), 0=number", "2670: tier 2 main, 0=text"]
}

test "a side version doesn't run a longer shape, though its assumptions hold for it" {
  var trial = Trial.new()
  trial.run_to(385, alternating)
  advice = trial.use([:number, :number])
  expect advice.tier == 1 and not advice.is_side
}

test "a use that runs a side version doesn't break a main preparation" {
  var trial = Trial.new()
  trial.run_to(669, alternating)
  request = trial.use([:text]).request else panic("the item has earned it")
  expect trial.use([:number]).is_side and trial.finish(request) is :installed([])
}

test "the main version is run in place of a side one, if it holds and is as fast" {
  var trial = Trial.new()
  trial.run_to(385, alternating)

  // Longer shapes earn a main version that only assumes a number.
  trial.run_to(600, use => [Kind.number] + alternating(use))
  expect trial.requests[2..] == ["528: tier 2 main, 0=number"]
  advice = trial.use([:number])
  expect advice.tier == 2 and not advice.is_side and trial.policy.side_versions("a").size == 1
}

test "a shape that runs a side version only earns a faster tier if that specializes" {
  (saving_per_assumption, tier) = each((0, 2), (1, 3))
  top = Tier {
    saving: 200,
    saving_per_assumption: u32(saving_per_assumption),
    cost: 100_000,
    size: 1000,
  }

  var trial = Trial.new(Settings { ..usual_settings, tiers: usual_settings.tiers + [top] })
  trial.run_to(385, alternating)
  trial.run_to(10_000, _ => [:number])
  advice = trial.use([:number])
  expect advice.is_side and advice.tier == tier
}
