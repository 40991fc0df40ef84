import hotpath { Settings, Tier }
import ./trial { Kind, Trial, assume }

const specialized = Tier { saving: 10, saving_per_assumption: 5, cost: 100, size: 1 }

fn one_tier() -> Trial {
  Trial.new(Settings { size_budget: 10, tiers: [specialized], stable_uses: 4 })
}

test "only the inputs that keep their kind are assumed, and they add to the savings" {
  var trial = one_tier()
  for kind in [Kind.number, :text, :number, :text] {
    trial.use_quietly("a", 1, [:number, kind, :date])
  }

  (uses, request) = trial.next_request("a", [:number, :number, :date])
  expect uses == 1 and request.version.assumptions == [assume(0, :number), assume(2, :date)]
}

test "a tier that doesn't specialize gets no assumptions, and survives any input" {
  var trial = Trial.new(Settings {
    size_budget: 10,
    tiers: [Tier { saving: 1, cost: 50, size: 1 }],
    stable_uses: 4,
  })

  expect trial.promote("a", [:number]).assumptions == []
  expect trial.use([:text]).tier == 1
}

test "a tier that specializes waits until inputs can be stable" {
  var trial = one_tier()
  expect trial.use([:number], work: 1000).request is none
  (uses, request) = trial.next_request("a", [:number])
  expect uses == 3 and request.version.assumptions == [assume(0, :number)]
}

test "an input that settles down later earns a new version at the same tier" {
  var trial = one_tier()
  for _ in 0..4 {
    for kind in [Kind.number, :date] { trial.use_quietly("a", 1, [kind]) }
  }

  expect trial.promote("a", [:text]).assumptions == []
  (uses, request) = trial.next_request("a", [:text])
  expect uses == 20 and request.version.assumptions == [assume(0, :text)]
}

test "another kind or a missing input demotes the item before that use runs" {
  var trial = one_tier()
  trial.promote("a", [:number, :text])
  kinds: List<Kind> = each([:number, :date], [:number], [])
  advice = trial.use(kinds)
  expect advice.is_demoted and advice.tier == 0 and trial.policy.installed("a") is none
  expect not trial.use(kinds).is_demoted
}

test "an extra input, or another item's input, breaks nothing" {
  var trial = one_tier()
  trial.promote("a", [:number])
  trial.use_quietly("b", 1, [:text])
  advice = trial.use([:number, :text])
  expect not advice.is_demoted and advice.tier == 1
}

test "a preparation stays stale even if its assumption holds again when it finishes" {
  var trial = one_tier()
  (_, request) = trial.next_request("a", [:number])
  expect trial.policy.is_wanted(request)
  trial.use_quietly("a", 1, [:text])
  trial.use_quietly("a", 100, [:number])
  expect trial.policy.is_pending(request) and not trial.policy.is_wanted(request)
  expect trial.policy.finish(request, 100, 1) is :stale
  expect trial.policy.installed("a") is none
}

test "a stale preparation leaves the installed version alone, and its cost is remembered" {
  var trial = Trial.new(Settings {
    size_budget: 10,
    tiers: [Tier { saving: 5, cost: 5, size: 1 }, specialized],
    stable_uses: 4,
  })

  general = trial.promote("a", [:number])
  (_, request) = trial.next_request("a", [:number])
  expect trial.use([]).tier == 1
  expect trial.policy.finish(request, 500, 1) is :stale
  expect trial.policy.installed("a") == general
  expect trial.next_request("a").0 == 99
}
