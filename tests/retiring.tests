import hotpath { Policy, Request, Settings, Tier, Version }
import random

const tiers: List<Tier> = [
  Tier { saving: 2, cost: 10, size: 1 },
  Tier { saving: 4, saving_per_assumption: 2, cost: 60, size: 3 },
]

fn new_policy(half_life: Int) -> Policy<Int, Int> {
  Policy.new(Settings { tiers, size_budget: 6, stable_uses: 2, half_life })
}

// Uses item 0, which now and then breaks an assumption, and returns each use's request.
fn use_at_random(edit policy: Policy<Int, Int>, seed: u64, uses: Int) -> List<Version<Int>?> {
  var rng = random.new(seed)
  List.filled_by(uses, _ => {
    request = try policy.record_use(0, [rng.below(20) / 19]).request
    _ = policy.finish(request, rng.below(60), 1) catch _ { panic("it's pending") }
    request.version
  })
}

fn ask(edit policy: Policy<Int, Int>, work: u32) -> Request<Int, Int> {
  loop {
    if policy.record_use(0, [0], work).request is some(request) { return request }
  }
}

test "what's reported of a preparation from before a rewrite changes no later request" (seed: u64) {
  var rng = random.new(seed)
  var policy = new_policy(half_life: 10 + rng.below(100))
  request = ask(edit policy, work: u32(1 + rng.below(20)))
  _ = use_at_random(edit policy, seed, rng.below(10))
  policy.retire(0)
  if rng.below(2) == 0 {
    policy.set_estimate(0, 1 + rng.below(2), rng.below(100), rng.below(8))
  }

  _ = use_at_random(edit policy, seed, rng.below(10))

  var untold = copy policy
  untold.abandon(request)
  if rng.below(2) == 0 {
    expect policy.finish(request, rng.below(100), rng.below(8)) is :stale
  } else {
    policy.abandon(request, rng.below(100))
  }

  expect use_at_random(edit policy, seed, 100) == use_at_random(edit untold, seed, 100)
}
