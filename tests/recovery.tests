// Backing away from a broken assumption slows an item for a while, and never for good.
import hotpath { Assumption, Policy, Request, Settings, Tier }
import random

const input_count = 3

// Each tier costs more than the one before and is at least as good, but often no better. That goes
// for the first tier and the plain form too.
fn rising_tiers(edit rng: random.Rng) -> List<Tier> {
  var tiers = List<Tier>(), saving: u32 = 0, saving_per_assumption: u32 = 0
  for at in 0..=rng.below(3) {
    saving += u32(rng.below(2))
    saving_per_assumption += u32(rng.below(3))
    tiers.push(Tier { saving, saving_per_assumption, cost: 1 + 10 * at, size: 1 })
  }

  tiers
}

// Makes calls of every sort for item 0, with kinds 0 and 1, and leaves nothing pending.
fn have_a_past(edit policy: Policy<Int, Int>, edit rng: random.Rng) {
  var kinds = List.filled(input_count, 0), open: Request<Int, Int>? = none
  for _ in 0..rng.below(100) {
    (input, kind) = (rng.below(input_count), rng.below(2))
    match rng.below(20) {
      0..=10 => open = policy.record_use(0, kinds).request else open
      11..=12 => kinds[input] = kind
      13..=16 => if open.take() is some(request) { _ = policy.finish(request, rng.below(20), 1) }
      17 => if open.take() is some(request) { policy.abandon(request, rng.below(20)) }
      18 => _ = policy.record_break(0, Assumption { input, kind })
      else => policy.retire(0)
    }
  }

  if open is some(request) { policy.abandon(request) }
}

// What item 0 saves on each unit of work.
fn saving(policy: Policy<Int, Int>) -> i128 {
  version = policy.installed(0) else return 0
  policy.settings.tiers[version.tier - 1].saving_with(version.assumptions.size)
}

test "whatever its past, an item that becomes hot and steady gets the fastest version" (seed: u64) {
  var rng = random.new(seed)
  tiers = rising_tiers(edit rng)
  var policy = Policy<Int, Int>.new(Settings { tiers, size_budget: 1, stable_uses: 1 })
  have_a_past(edit policy, edit rng)

  // Kind 2 has never failed, and this outlasts any wait that so short a past can have doubled.
  for work in 1..=300 {
    request = policy.record_use(0, [2; input_count], u32(work)).request else continue
    expect policy.finish(request, 10, 1) is :installed([])
  }

  expect saving(policy) == tiers[tiers.size - 1].saving_with(input_count)
}

// Work fades here, so a version with assumptions may be all that the item can ever earn.
test "whatever its past, a steady item gets each version that a half-life's work repays" (
  seed: u64,
) {
  var rng = random.new(seed)
  (tiers, half_life) = (rising_tiers(edit rng), 2 + rng.below(10))
  var policy = Policy<Int, Int>.new(Settings { tiers, size_budget: 1, stable_uses: 1, half_life })
  have_a_past(edit policy, edit rng)
  cost = 1 + rng.below(10 * half_life)
  for tier in 1..=tiers.size { policy.set_estimate(0, tier, cost, 1) }

  for _ in 0..300 {
    request = policy.record_use(0, [2; input_count]).request else continue
    expect policy.finish(request, cost, 1) is :installed([])
  }

  for tier in tiers {
    expect (tier.saving_with(input_count) - saving(policy)) * half_life < cost
  }
}
