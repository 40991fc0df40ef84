// An input that has long kept its kind waits no longer than one that never failed.
import hotpath { Policy }
import ./trial { Kind, Trial, without_sides }

test "an input that changes every 100,000 uses is assumed again each time" {
  var policy = Policy<Int, Int>.new(without_sides), requests = List<(Int, Int, List<Int>)>()
  for use in 1..=2_000_000 {
    advice = policy.record_use(0, [(use - 1) / 100_000])
    expect advice.is_demoted == (use > 1 and use % 100_000 == 1)
    request = advice.request else continue
    requests.push((use, request.version.tier, request.version.assumptions.map(each => each.kind)))
    tier = without_sides.tiers[request.version.tier - 1]
    expect policy.finish(request, tier.cost, tier.size) is :installed([])
  }

  var expected: List<(Int, Int, List<Int>)> = [(100, 1, []), (243, 2, [0])]
  for kind in 1..=19 {
    expected.push((100_000 * kind + 1, 2, []))
    expected.push((100_000 * kind + 168, 2, [kind]))
  }

  expect requests == expected
}

// Makes uses with work 1,000, and returns the number of the first whose request assumes their kind.
fn first_assumed(edit trial: Trial, kind: Kind, uses: Int) -> Int? {
  var first: Int? = none
  for _ in 0..uses {
    request = trial.use([kind], work: 1000).request else continue
    expect trial.finish(request) is :installed([])
    if first is none and not request.version.assumptions.is_empty() { first = trial.uses }
  }

  first
}

test "the wait goes back after 1,000 times the stable uses, and no sooner" {
  (texts, first_date) = each((20_000, 22_040), (19_999, 22_079))
  var trial = Trial.new(without_sides)
  expect first_assumed(edit trial, :number, 2000) == 20
  expect first_assumed(edit trial, :text, texts) == 2040
  expect first_assumed(edit trial, :date, 100) == first_date
  expect trial.failures(0, :number) == 1 and trial.failures(0, :text) == 1
}
