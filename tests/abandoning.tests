// Preparations that fail or are canceled.
import ./trial { Trial, without_sides }

// Abandons each request for one tier in 10,000 uses, and finishes the others. Returns them all.
fn requests_if_failing(tier: Int, cost: Size? = none) -> List<Text> {
  var trial = Trial.new(without_sides)
  for _ in 0..10_000 {
    request = trial.use([:number]).request else continue
    if request.version.tier != tier {
      expect trial.finish(request) is :installed([])
    } else if cost is some(spent) {
      trial.policy.abandon(request, spent)
    } else {
      trial.policy.abandon(request)
    }
  }

  trial.requests
}

test "a tier that always fails gives way to one that works" {
  expect requests_if_failing(tier: 1) == ["100: tier 1 main", "212: tier 2 main, 0=number"]
}

test "a cost of 0 cancels for free" {
  expect requests_if_failing(tier: 1, cost: 0)
    == List.filled_by(100, at => "{100 * (at + 1)}: tier 1 main")
}

test "each failure with no cost doubles the expected cost" {
  retries = [243, 529, 1101, 2244, 4530, 9102].map(use => "{use}: tier 2 main, 0=number")
  expect requests_if_failing(tier: 2) == ["100: tier 1 main"] + retries
}

test "abandoning a stale preparation with no cost changes no estimate" {
  var trial = Trial.new(without_sides)
  trial.run_to(242, _ => [:number])
  request = trial.use([:number]).request else panic("the item has earned it")
  expect trial.report_break(0, :number) == []
  trial.policy.abandon(request)
  trial.run_to(1243, _ => [:number])
  expect trial.requests[2..] == ["1243: tier 2 main"]
}
