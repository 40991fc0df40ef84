// Uses whose work is 0.
import hotpath { Policy, Settings, Tier }
import ./trial { Kind, Trial, alternating, without_sides }

test "empty uses earn nothing, but count toward stability" {
  var trial = Trial.new(without_sides)
  for _ in 0..1000 { expect trial.use([:number], work: 0).tier == 0 }
  trial.use([:number], work: 112)
  expect trial.requests == ["1001: tier 2 main, 0=number"]
}

test "an empty use can break an assumption, and ask for what's already earned" {
  var trial = Trial.new(without_sides)
  trial.run_to(1000, _ => [:number])
  advice = trial.use([:text], work: 0)
  expect advice.is_demoted and advice.tier == 0 and trial.failures(0, :number) == 1
  expect trial.requests == ["100: tier 1 main", "243: tier 2 main, 0=number", "1001: tier 2 main"]
}

test "empty uses count for their shape" {
  var trial = Trial.new()
  for use in 1..=38 { trial.use(alternating(use), work: 0) }
  trial.policy.set_estimate("a", tier: 1, cost: 1_000_000, size: 100)
  trial.use([:number], work: 112)
  expect trial.requests == ["39: tier 2 side (number), 0=number"]
}

test "an item whose work fades to nothing is forgotten, along with its stable inputs" {
  (work, item_count, request) =
    each((1, 0, "101: tier 1 main"), (2, 1, "101: tier 2 main, 0=number"))
  var trial = Trial.new(Settings { ..without_sides, half_life: 100 })
  for _ in 1..=99 { trial.use([:number], work: 0) }
  trial.use([:number], u32(work))
  expect trial.policy.item_count() == item_count
  trial.use([:number], work: 112)
  expect trial.requests == [request]
}

// Gives an item a version that's worth this much.
fn install(edit policy: Policy<Text, Kind>, item: Text, work: u32) {
  _ = policy.record_use(item, [:number], work - 1)
  request = policy.record_use(item, [:number]).request else panic("two uses are enough")
  expect policy.finish(request, 1, 1) is :installed([])
}

// An eighth of its work rounds down to nothing here.
test "an empty use doesn't end the wait of an item or a shape that was refused room" {
  tier = Tier { saving: 0, saving_per_assumption: 1, cost: 1, size: 1 }
  var trial = Trial.new(Settings { tiers: [tier], size_budget: 1, stable_uses: 2, shape_limit: 2 })
  install(edit trial.policy, "hot", work: 100)

  // Another shape in between keeps the item from a main version.
  between = each(Kind.number, :text)
  trial.use([between], work: 0)
  trial.use([:number], work: 7)
  for kind in [between, :number] { trial.use([kind], work: 0) }

  trial.policy.retire("hot")
  install(edit trial.policy, "cold", work: 2)
  for kind in [between, :number, between] { trial.use([kind], work: 0) }
  expect trial.requests == []
  request = trial.use([:number]).request else panic("it has grown")
  expect (request.slot is :main) == (between is :number)
}
