// An input that has long kept its kind waits no longer than one that never failed.
import hotpath { Policy, Settings, Tier }
import ./trial { Kind, Trial, without_sides }

test "an input that changes every 100,000 uses is assumed again each time" {
  var policy = Policy<Int, Int>.new(without_sides), requests = List<(Int, Int, List<Int>)>()
  for use in 1..=2_000_000 {
    advice = policy.record_use(0, [(use - 1) / 100_000])
    expect advice.is_demoted == (use > 1 and use % 100_000 == 1)
    request = advice.request else continue
    requests.push((use, request.version.tier, request.version.assumptions.map(each => each.kind)))
    tier = without_sides.tiers[request.version.tier - 1]
    expect policy.finish(request, tier.cost, tier.size) is :installed([])
  }

  var expected: List<(Int, Int, List<Int>)> = [(100, 1, []), (243, 2, [0])]
  for kind in 1..=19 {
    expected.push((100_000 * kind + 1, 2, []))
    expected.push((100_000 * kind + 168, 2, [kind]))
  }

  expect requests == expected
}

// Makes uses with work 1,000, and returns the number of the first whose request assumes their kind.
fn first_assumed(edit trial: Trial, kind: Kind, uses: Int) -> Int? {
  var first: Int? = none
  for _ in 0..uses {
    request = trial.use([kind], work: 1000).request else continue
    expect trial.finish(request) is :installed([])
    if first is none and not request.version.assumptions.is_empty() { first = trial.uses }
  }

  first
}

test "a doubled wait goes back after 1,000 times the stable uses, and no sooner" {
  (texts, first_date) = each((20_000, 22_040), (19_999, 22_079))
  var trial = Trial.new(without_sides)
  expect first_assumed(edit trial, :number, 2000) == 20
  expect first_assumed(edit trial, :text, texts) == 2040
  expect first_assumed(edit trial, :date, 100) == first_date
  expect trial.failures(0, :number) == 1 and trial.failures(0, :text) == 1
}

test "a reported break or `retire` restarts the steady uses that bring a wait back" {
  var trial = Trial.new(without_sides)
  _ = first_assumed(edit trial, :number, 2000)
  _ = first_assumed(edit trial, :text, 10)
  if each(true, false) { _ = trial.report_break(0, :text) } else { trial.policy.retire("a") }
  _ = first_assumed(edit trial, :text, 19_999)
  expect first_assumed(edit trial, :date, 100) == 22_009 + 80
}

test "a side version's wait goes back too, unless another input's is still doubled" {
  tier = Tier { saving: 1, saving_per_assumption: 1, cost: 1, size: 1 }
  var trial = Trial.new(Settings { tiers: [tier], size_budget: 10, stable_uses: 2, shape_limit: 2 })
  trial.run_to(10, _ => [:number, :number])

  // Both inputs fail, and only the first is then steady.
  trial.run_to(2010, _ => [:text])
  trial.policy.retire("a")
  (shape, wait): (List<Kind>, Int) = if each(true, false) {
    ([:date], 2)
  } else {
    ([:date, :date], 4)
  }

  trial.run_to(2030, use => if use % 2 == 0 { shape } else { [] })
  expect trial.requests.any(request => request.starts_with("{2010 + 2 * wait}: tier 1 side (date"))
}

test "an assumption at its limit isn't proposed, however long it then holds" {
  var trial = Trial.new(Settings { ..without_sides, failure_limit: 1, shape_limit: each(0, 4) })
  _ = first_assumed(edit trial, :number, 100)
  expect trial.report_break(0, :number) == [:main]
  expect first_assumed(edit trial, :number, 50_000) is none
  expect trial.failures(0, :number) == 1
}

test "a retreat goes on when a wait goes back" {
  var trial = Trial.new(without_sides)
  _ = first_assumed(edit trial, :number, 100)
  expect trial.report_break(0, :number) == [:main]

  // These uses would only repay tier 2 with the assumption.
  trial.policy.set_estimate("a", tier: 2, cost: 1_000_000_000, size: 800)
  expect first_assumed(edit trial, :number, 30_000) is none
}
