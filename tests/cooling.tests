import hotpath { Settings, Tier }
import ./trial { Trial, assume }

// An item needs 20 units of recent work, or 10 with an assumption.
fn short_memory() -> Trial {
  tier = Tier { saving: 1, saving_per_assumption: 1, cost: 20, size: 1 }
  Trial.new(Settings { tiers: [tier], size_budget: 10, stable_uses: 1, half_life: 16 })
}

test "past work counts for half after each half-life" {
  var trial = short_memory()

  // The first 16 uses come to count as 8.
  expect trial.next_request("a").0 == 16 + 12
}

test "an item that's rarely used is never promoted, however long that goes on" {
  var trial = short_memory()
  for _ in 0..100 {
    trial.use_quietly("rare", 8)
    trial.idle_to(trial.uses + 8)
  }
}

test "items that are seen once don't pile up" {
  var trial = short_memory()
  trial.idle_to(1000)
  expect trial.policy.item_count() == 1000 % 16
}

test "a cold item keeps its version, its pending preparation and its failures" {
  var trial = short_memory()
  version = trial.promote("installed", [:number])
  (_, request) = trial.next_request("pending", [:number])
  (_, broken) = trial.next_request("failed", [:number])
  trial.use_quietly("failed", 1, [:text])
  trial.policy.abandon(broken)

  trial.idle_to(trial.uses + 1000)
  expect trial.policy.installed("installed") == version and trial.policy.is_wanted(request)
  expect trial.policy.failures("failed", assume(0, :number)) == 1
}
