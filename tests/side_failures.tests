// What a failure does to side versions, and what theirs do to the item.
import hotpath { Settings, Slot }
import ./trial { Kind, Trial, alternating, rarely_text, usual_settings }

test "other shapes don't break a side preparation, and nothing else is asked for meanwhile" {
  var trial = Trial.new()
  trial.run_to(384, alternating)
  request = trial.use([:number]).request else panic("the shape has earned it")
  trial.run_to(1000, alternating)
  expect trial.finish(request) is :installed([])
  trial.run_to(1002, alternating)
  expect trial.requests[1..]
    == ["385: tier 2 side (number), 0=number", "1002: tier 2 side (text), 0=text"]
}

test "a reported break makes a side preparation stale, and starts no retreat" {
  var trial = Trial.new()
  trial.run_to(384, alternating)
  request = trial.use([:number]).request else panic("the shape has earned it")
  trial.run_to(900, alternating)
  expect trial.report_break(0, :number) == []
  trial.run_to(1000, alternating)
  expect trial.finish(request) is :stale and trial.failures(0, :number) == 1

  // Use 1,001 would have asked again, if its shape hadn't started counting afresh.
  trial.run_to(1002, alternating)
  expect trial.requests[2..] == ["1002: tier 2 side (text), 0=text"]
}

fn two_inputs(use: Int) -> List<Kind> { alternating(use) + [Kind.number] }

test "a use that breaks the main version drops a side one with the same assumption" {
  var trial = Trial.new()
  trial.run_to(2000, two_inputs)
  advice = trial.use([:number, :text])
  expect advice.tier == 0 and advice.is_demoted
  expect Set.of(advice.dropped) == Set<Slot<Kind>>.of([:main, :side([:text, :number])])
  expect trial.failures(1, :number) == 1 and trial.policy.total_size == 0
  expect trial.requests == [
    "100: tier 1 main",
    "243: tier 2 main, 1=number",
    "576: tier 2 side (text, number), 0=text, 1=number",
    "909: tier 2 main, 0=number, 1=number",
    "2001: tier 2 main, 0=number",
  ]
}

test "a use that breaks the main version makes a side preparation with the same assumption stale" {
  var trial = Trial.new()
  trial.run_to(575, two_inputs)
  request = trial.use([:text, :number]).request else panic("the shape has earned it")
  expect trial.use([:text, :text]).dropped == [:main]
  expect trial.finish(request) is :stale and trial.failures(1, :number) == 1
}

test "a side version outlasts a failure of an assumption that it doesn't have" {
  var trial = Trial.new()
  trial.run_to(2000, alternating)
  expect trial.use([:date]).dropped == [:main] and trial.use([:number]).is_side
}

test "a failure that only a side version had doubles no wait" {
  var trial = Trial.new()
  trial.run_to(2000, alternating)
  expect trial.report_break(0, :number) == [:side([:number])]
  expect trial.report_break(0, :number) == [] and trial.failures(0, :number) == 1

  trial.policy.retire("a")
  trial.policy.set_estimate("a", tier: 2, cost: 1, size: 800)
  trial.run_to(2020, _ => [:number])
  expect trial.requests[3..] == ["2020: tier 2 main, 0=number"]
}

// The main version assumes text and the side one a number, until a date starts a retreat. Versions
// are costly after that, and the half-life is 1,000 uses.
fn retreating() -> Trial {
  var trial = Trial.new(Settings { ..usual_settings, half_life: 1000 })
  trial.run_to(700, alternating)
  for tier in [1, 2] {
    trial.policy.set_estimate("a", tier, cost: 1_000_000, size: 800)
  }

  expect trial.use([:date]).is_demoted
  trial
}

test "no side version is asked for until a retreat lapses, which a side's failure puts off" {
  var trial = retreating()
  trial.run_to(1500, _ => [:number])
  has_failure = each(false, true)
  if has_failure { expect trial.report_break(0, :number) == [:side([:number])] }
  lapse = if has_failure { 3000 } else { 2000 }
  trial.run_to(lapse - 100, _ => [:number])

  // Either large use would repay a side version, and both together don't repay a main one.
  trial.run_to(lapse - 1, use => if use % 2 == 0 { [:text] } else { [:date] })
  expect trial.use([:text], work: 12_000).request is none
  expect trial.use([:date], work: 12_000).request?.slot is some(:side([:date]))
}

const requests_for_rare_text: List<Text> = [
  "100: tier 1 main",
  "243: tier 2 main, 0=number",
  "1000: tier 2 main",
  "1167: tier 2 main, 0=number",
  "2000: tier 2 main",
  "2167: tier 2 side (number), 0=number",
]

test "an assumption's last chance goes to a side version, which odd uses don't break" {
  var trial = Trial.new()
  trial.run_to(100_000, rarely_text)
  expect trial.requests == requests_for_rare_text and trial.demotions == [1000, 2000]
  expect trial.side_runs == 97_735 and trial.failures(0, :number) == 2
}

test "a reported break takes an assumption's last chance, and leaves the main version" {
  var trial = Trial.new()
  trial.run_to(2500, rarely_text)
  expect trial.report_break(0, :number) == [:side([:number])]
  advice = trial.use([:number])
  expect advice.tier == 2 and not advice.is_side
  trial.run_to(100_000, rarely_text)
  expect trial.failures(0, :number) == 3 and trial.policy.total_size == 800
  expect trial.requests == requests_for_rare_text
}

test "an assumption that has never failed isn't kept back, even if it may only fail once" {
  var trial = Trial.new(Settings { ..usual_settings, failure_limit: 1 })
  trial.run_to(5000, rarely_text)
  expect trial.requests == requests_for_rare_text[..3]
}

// A number has failed as the first input, which now waits for 40 uses. Use 244 ends the retreat.
fn recovered(failure_limit: Int) -> Trial {
  var trial = Trial.new(Settings { ..usual_settings, failure_limit })
  trial.run_to(243, _ => [:number])
  request = trial.use([:date], work: 400).request else panic("the item has earned it")
  expect trial.finish(request) is :installed([])
  trial.policy.set_estimate("a", tier: 2, cost: 1, size: 800)
  trial
}

test "a side version leaves out an assumption at its limit, and doesn't wait for that input" {
  var trial = recovered(failure_limit: 1)
  trial.run_to(283, use => if use % 2 == 1 { [:number, :text] } else { [] })
  expect trial.requests[3..] == ["283: tier 2 side (number, text), 1=text"]
}

test "a shape with no assumption at its limit waits as long as its least stable input would" {
  var trial = recovered(failure_limit: 3)
  trial.run_to(323, use => if use % 2 == 1 { [:number, :text] } else { [] })
  expect trial.requests[3..] == ["323: tier 2 side (number, text), 0=number, 1=text"]
}
