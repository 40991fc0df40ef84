import hotpath { Settings, Tier }
import ./helpers { TestPolicy, assume, next_request, promote, use_quietly }

// An item needs 20 units of recent work, or 10 with an assumption.
fn short_memory() -> TestPolicy {
  tier = Tier { saving: 1, saving_per_assumption: 1, cost: 20, size: 1 }
  TestPolicy.new(Settings { tiers: [tier], size_budget: 10, stable_uses: 1, half_life: 16 })
}

// Reports uses of items that are each seen once.
fn pass_time(edit policy: TestPolicy, uses: Int) {
  for use in 0..uses { use_quietly(edit policy, "once {use}", 1) }
}

test "past work counts for half after each half-life" {
  var policy = short_memory()

  // The first 16 uses come to count as 8.
  expect next_request(edit policy, "a").0 == 16 + 12
}

test "an item that's rarely used is never promoted, however long that goes on" {
  var policy = short_memory()
  for _ in 0..100 {
    use_quietly(edit policy, "rare", 8)
    pass_time(edit policy, 8)
  }
}

test "items that are seen once don't pile up" {
  var policy = short_memory()
  pass_time(edit policy, 1000)
  expect policy.item_count() == 1000 % 16
}

test "a cold item keeps its version, its pending preparation and its failures" {
  var policy = short_memory()
  version = promote(edit policy, "installed", [:int])
  (_, request) = next_request(edit policy, "pending", [:int])
  (_, broken) = next_request(edit policy, "failed", [:int])
  use_quietly(edit policy, "failed", 1, [:text])
  policy.abandon(broken)

  pass_time(edit policy, 1000)
  expect policy.installed("installed") == version and policy.is_wanted(request)
  expect policy.failures("failed", assume(0, :int)) == 1
}
