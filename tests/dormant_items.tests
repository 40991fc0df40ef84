// Calls for an item that has long been kept only for its failures.
import hotpath { Settings }
import ./trial { Trial, without_sides }

// The item "a" fails at use 21, and is evicted after use 100. Another has the uses up to 3,000.
fn gone_dormant(failure_limit: Int = 3) -> Trial {
  var trial = Trial.new(Settings { ..without_sides, half_life: 100, failure_limit })
  trial.run_to(100, use => if use == 21 { [:text] } else { [:number] }, work: 1000)
  expect trial.requests[..3] == ["1: tier 1 main", "20: tier 2 main, 0=number", "21: tier 2 main"]
  expect trial.policy.set_size_budget(0).map(key => key.item) == ["a"]
  expect trial.policy.set_size_budget(10_000) == []
  trial.use_quietly("b", 2900, [:number], work: 0)
  expect trial.policy.item_count() == 1
  trial
}

test "a dormant item's input is still stable when it's used again" {
  var trial = gone_dormant()
  trial.run_to(3001, _ => [:number], work: 1000)
  expect trial.requests[3..] == ["61: tier 2 main, 0=number", "3001: tier 2 main, 0=number"]
}

test "a break that's reported for a dormant item is no failure, but its input has to settle again" {
  var trial = gone_dormant()
  expect trial.report_break(0, :number) == [] and trial.failures(0, :number) == 1
  trial.run_to(3040, _ => [:number], work: 1000)
  expect trial.requests[4..] == ["3001: tier 2 main", "3040: tier 2 main, 0=number"]
}

test "a dormant item that's retired starts afresh, but for its doubled wait" {
  var trial = gone_dormant()
  expect trial.policy.retire("a") == []
  trial.run_to(3040, _ => [:number], work: 1000)
  expect trial.requests[4..]
    == ["3001: tier 1 main", "3020: tier 2 main", "3040: tier 2 main, 0=number"]
}

test "a dormant item that's given an estimate keeps its failures" {
  var trial = gone_dormant(failure_limit: 1)
  trial.policy.set_estimate("a", tier: 2, cost: 300_000, size: 800)
  trial.run_to(4000, _ => [:number], work: 1000)
  expect trial.requests[3..] == ["3001: tier 1 main", "3031: tier 2 main"]
  expect trial.failures(0, :number) == 1
}
