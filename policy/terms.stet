// The terms that the policy's claims are written in. None of this is compiled.
part of hotpath

// ---- Versions

// An item's side version for a shape.
spec fn Policy.side(self, item: read Item, shape: [Kind]) -> Version<Kind>? {
  (try @profiles.active.get(item)).sides.get(shape)?.version
}

// Whether a use would run its shape's side version.
internal spec fn Policy.runs_side(self, item: read Item, kinds: [Kind]) -> Bool {
  @profiles.active.get(item) is some(known) and known.runs_side(kinds, @settings)
}

// The fastest version that could run a use, if any.
spec fn Policy.fastest_for(self, item: read Item, kinds: [Kind]) -> Version<Kind>? {
  if @runs_side(item, kinds) { return @side(item, kinds) }
  main = try @installed(item)
  if main.holds_for(kinds) { main } else { none }
}

// Whether a version of this size could replace what a slot has, with nothing evicted.
spec fn Policy.fits(self, item: read Item, slot: Slot<Kind>, size: Int) -> Bool {
  @total_size - @installed_size(item, slot) + size <= @settings.size_budget
}

spec fn Policy.keeps_version(
  self,
  before: Policy<Item, Kind>,
  item: read Item,
  slot: Slot<Kind>,
) -> Bool {
  @installed(item, slot) == before.installed(item, slot)
    and @installed_size(item, slot) == before.installed_size(item, slot)
}

spec fn Policy.keeps_versions(self, before: Policy<Item, Kind>) -> Bool {
  every item: Item {
    every slot: Slot<Kind> { @keeps_version(before, item, slot) }
  }
}

// Whether these versions of the item were installed and now aren't, and all others are as they
// were.
spec fn Policy.drops_only(
  self,
  before: Policy<Item, Kind>,
  item: read Item,
  dropped: [Slot<Kind>],
) -> Bool {
  dropped.all_distinct(slot => slot) and every other: Item {
    every slot: Slot<Kind> {
      if other == item and dropped.has(slot) {
        before.installed(item, slot) is not none and @installed(item, slot) is none
      } else {
        @keeps_version(before, other, slot)
      }
    }
  }
}

spec fn Policy.installs_nothing(self, before: Policy<Item, Kind>) -> Bool {
  every item: Item {
    every slot: Slot<Kind> {
      @installed(item, slot) is none or @keeps_version(before, item, slot)
    }
  }
}

spec fn Policy.changes_only(self, before: Policy<Item, Kind>, item: read Item) -> Bool {
  @profiles.active.has(item) and every other: Item {
    other == item or identical(@profiles.active.get(other), before.profiles.active.get(other))
  }
}

// ---- Requests

spec fn Policy.has_pending(self, item: read Item) -> Bool {
  @profiles.active.get(item) is some(known) and known.pending is not none
}

// Whether a request has been made, and has since gone stale or been answered.
pub spec fn Policy.is_over(self, request: Request<Item, Kind>) -> Bool {
  request.id <= @uses and not @is_wanted(request)
}

// Whether a request is pending, and its item has been retired since it was made.
spec fn Policy.is_retired(self, request: Request<Item, Kind>) -> Bool {
  @pending_for(request) is some(pending) and pending.is_retired
}

spec fn Policy.asks_for_nothing(self, before: Policy<Item, Kind>) -> Bool {
  every item: Item { before.has_pending(item) or not @has_pending(item) }
}

spec fn Policy.keeps_pending(self, before: Policy<Item, Kind>) -> Bool {
  every request: Request<Item, Kind> {
    if before.is_pending(request) { @is_pending(request) }
  }
}

spec fn Policy.answers_only(
  self,
  before: Policy<Item, Kind>,
  answered: Request<Item, Kind>,
) -> Bool {
  every request: Request<Item, Kind> {
    @is_pending(request) == (before.is_pending(request) and request != answered)
  }
}

spec fn Policy.revives_nothing(self, before: Policy<Item, Kind>) -> Bool {
  every request: Request<Item, Kind> {
    if before.is_over(request) { @is_over(request) }
  }
}

spec fn Policy.retires_nothing(self, before: Policy<Item, Kind>) -> Bool {
  every request: Request<Item, Kind> {
    @is_retired(request) == (before.is_retired(request) and @is_pending(request))
  }
}

spec fn Policy.spoils_nothing(self, before: Policy<Item, Kind>) -> Bool {
  every request: Request<Item, Kind> {
    if before.is_wanted(request) and @is_pending(request) { @is_wanted(request) }
  }
}

// ---- Failures

internal spec fn Policy.relies_on(self, item: read Item, assumption: Assumption<Kind>) -> Bool {
  @profiles.active.get(item) is some(known) and known.relies_on(assumption)
}

spec fn Policy.main_relies_on(self, item: read Item, assumption: Assumption<Kind>) -> Bool {
  @profiles.active.get(item) is some(known) and known.main_relies_on(assumption)
}

// Whether a use would make any assumption fail.
internal spec fn Policy.is_broken_by(self, item: read Item, kinds: [Kind]) -> Bool {
  not @runs_side(item, kinds)
    and @profiles.active.get(item) is some(known)
    and known.is_broken_by(kinds)
}

// Whether it would make one of this version's fail.
spec fn Policy.is_lost_to(self, item: read Item, version: Version<Kind>, kinds: [Kind]) -> Bool {
  not @runs_side(item, kinds)
    and @profiles.active.get(item) is some(known)
    and known.shares_a_break(version, kinds)
}

// Whether there's no sign of a break: no version dropped, preparation spoiled, failure counted or
// retreat begun.
spec fn Policy.breaks_nothing(self, before: Policy<Item, Kind>) -> Bool {
  @keeps_versions(before)
    and @total_size == before.total_size
    and @keeps_pending(before)
    and @spoils_nothing(before)
    and @retires_nothing(before)
    and @has_same_failures(before)
    and before.keeps_retreats(self)
    and every item: Item {
      identical(@installed(item), before.installed(item)) and every shape: List<Kind> {
        identical(@side(item, shape), before.side(item, shape))
          and identical(@fastest_for(item, shape), before.fastest_for(item, shape))
      }
    }
}

spec fn Policy.keeps_failures(self, before: Policy<Item, Kind>) -> Bool {
  every item: Item {
    every assumption: Assumption<Kind> {
      @failures(item, assumption) >= before.failures(item, assumption)
    }
  }
}

spec fn Policy.has_same_failures(self, before: Policy<Item, Kind>) -> Bool {
  every item: Item {
    every assumption: Assumption<Kind> {
      @failures(item, assumption) == before.failures(item, assumption)
    }
  }
}

// ---- Retreats

// Whether an assumption can't be proposed, because of a retreat from this tier or a higher one.
pub spec fn Policy.rules_out(
  self,
  item: read Item,
  assumption: Assumption<Kind>,
  tier: Int,
) -> Bool {
  @profiles.get(item) is some(known) and known.failures.rules_out(assumption, tier)
}

// Whether no version that an item could be offered up to this tier is faster than what it runs.
pub spec fn Policy.has_nothing_to_gain(self, item: read Item, tier: Int) -> Bool {
  @profiles.get(item) is some(known) and known.has_nothing_to_gain(tier, @settings)
}

spec fn Policy.keeps_retreat(self, before: Policy<Item, Kind>, item: read Item, tier: Int) -> Bool {
  every assumption: Assumption<Kind> {
    if before.rules_out(item, assumption, tier) { @rules_out(item, assumption, tier) }
  }
}

spec fn Policy.keeps_retreats(self, before: Policy<Item, Kind>) -> Bool {
  every item: Item {
    every tier: Int { @keeps_retreat(before, item, tier) }
  }
}

// How the current half-life has gone for an item, or none if it isn't retreating.
internal spec fn Policy.lately(self, item: read Item) -> Lately? {
  (try @profiles.get(item)).failures.lately()
}

// What a use of `used` would make that, before any half-life ends.
spec fn Policy.lately_with_use(self, item: read Item, used: read Item, kinds: [Kind]) -> Lately? {
  known = try @profiles.get(item)
  if item != used { return known.failures.lately() }
  if @is_broken_by(item, kinds) { return Lately.failed }
  if known.has_nothing_to_gain(known.failures.retreat_tier(), @settings) { return none }
  known.failures.lately_with_a_use()
}

// What's left of that after the latest use, which may have ended a half-life.
spec fn Policy.aged(self, lately: Lately?) -> Lately? {
  if not @ended_half_life() { return lately }
  if lately is none | some(:calm) { none } else { some(Lately.unused) }
}

spec fn Policy.keeps_lately(self, before: Policy<Item, Kind>) -> Bool {
  every item: Item {
    @lately(item) is none or @lately(item) == before.lately(item)
  }
}

// ---- Work

// Whether the latest use ended a half-life.
internal spec fn Policy.ended_half_life(self) -> Bool { @uses % @settings.half_life == 0 }

// An item's recent work, but for the uses that ran a side version.
spec fn Policy.heat(self, item: read Item) -> Int {
  @profiles.active.get(item)?.account.heat else 0
}

// The part of that since its last request.
spec fn Policy.credit(self, item: read Item) -> Int {
  @profiles.active.get(item)?.account.credit else 0
}

// The work that one of its shapes has had since then.
spec fn Policy.shape_credit(self, item: read Item, shape: [Kind]) -> Int {
  @profiles.active.get(item)?.shapes.credit(shape) else 0
}

spec fn Policy.adds_no_shape_work(self, before: Policy<Item, Kind>) -> Bool {
  every item: Item {
    every shape: List<Kind> {
      @shape_credit(item, shape) <= before.shape_credit(item, shape)
    }
  }
}

// What this much work counts for after the latest use, which may have ended a half-life.
spec fn Policy.faded(self, work: Int) -> Int {
  if @ended_half_life() { work / 2 } else { work }
}

spec fn Policy.keeps_work(self, before: Policy<Item, Kind>, item: read Item) -> Bool {
  @heat(item) == before.heat(item) and @credit(item) == before.credit(item)
}

spec fn Policy.keeps_all_work(self, before: Policy<Item, Kind>) -> Bool {
  @uses == before.uses and every item: Item { @keeps_work(before, item) }
}

// ---- Estimates

// What an item's next preparation at a tier is expected to cost.
spec fn Policy.price(self, item: read Item, tier: Int) -> Int {
  if tier < 1 { return 0 }
  known = @profiles.get(item) else return @settings.tiers.get(tier - 1)?.cost else 0
  known.estimates.get(tier - 1)?.cost else 0
}

spec fn Policy.expected_size(self, item: read Item, tier: Int) -> Int {
  if tier < 1 { return 0 }
  known = @profiles.get(item) else return @settings.tiers.get(tier - 1)?.size else 0
  known.estimates.get(tier - 1)?.size else 0
}

spec fn Policy.has_given_estimate(self, item: read Item) -> Bool {
  @profiles.active.get(item) is some(known) and known.has_given_estimate
}

spec fn Policy.expects(self, item: read Item, tier: Int, cost: Int, size: Int) -> Bool {
  @price(item, tier) == cost and @expected_size(item, tier) == size
}

// Whether an item's estimates are the tiers' own figures.
spec fn Policy.has_first_guesses(self, item: read Item) -> Bool {
  not @has_given_estimate(item)
    and every at, tier in @settings.tiers { @expects(item, at + 1, tier.cost, tier.size) }
}

spec fn Policy.keeps_estimate(
  self,
  before: Policy<Item, Kind>,
  item: read Item,
  tier: Int,
) -> Bool {
  @expects(item, tier, before.price(item, tier), before.expected_size(item, tier))
}

spec fn Policy.keeps_estimates(self, before: Policy<Item, Kind>, item: read Item) -> Bool {
  @has_given_estimate(item) == before.has_given_estimate(item)
    and every tier: Int { @keeps_estimate(before, item, tier) }
}

spec fn Policy.keeps_all_estimates(self, before: Policy<Item, Kind>) -> Bool {
  every item: Item { @keeps_estimates(before, item) }
}

// Whether one estimate is now this, and all the others are as they were.
spec fn Policy.revises_estimate(
  self,
  before: Policy<Item, Kind>,
  item: read Item,
  tier: Int,
  cost: Int,
  size: Int,
) -> Bool {
  @expects(item, tier, cost, size)
    and (every other: Int { other == tier or @keeps_estimate(before, item, other) })
    and every other: Item { other == item or @keeps_estimates(before, other) }
}

// ---- Earning a version

spec fn saving<Kind: Key + Copy + Owned>(settings: Settings, version: Version<Kind>?) -> Int {
  version?.exact_saving(settings) else 0
}

spec fn is_repaid<Kind: Key + Copy + Owned>(
  settings: Settings,
  next: Version<Kind>,
  installed: Version<Kind>?,
  work: Int,
  cost: Int,
) -> Bool {
  covers_cost(saving(settings, next) - saving(settings, installed), work, cost)
}

spec fn covers_cost(gain: Int, work: Int, cost: Int) -> Bool {
  opaque
  gain > 0 and gain * work >= cost
}

proof fn more_work_covers(gain: Int, work: Int, more: Int, cost: Int) {
  about covers_cost(gain, work, cost), covers_cost(gain, more, cost)
  claim if covers_cost(gain, work, cost) and more >= work { covers_cost(gain, more, cost) }
}

// Whether this tier, at or above the installed one, would repay its cost even with no assumptions.
spec fn is_earned<Kind: Key + Copy + Owned>(
  settings: Settings,
  tier: Int,
  installed: Version<Kind>?,
  work: Int,
  cost: Int,
) -> Bool {
  opaque
  next = settings.tiers.get(tier - 1) else return false
  gain = next.saving - saving(settings, installed)
  tier >= (installed?.tier else 0) and gain > 0 and gain * work >= cost
}

// Whether the item's next use makes as many as this tier waits for.
spec fn Policy.is_ready_for(self, item: read Item, tier: Int) -> Bool {
  next = @settings.tiers.get(tier - 1) else return false
  next.saving_per_assumption == 0
    or (@profiles.get(item)?.inputs.uses else 0) + 1 >= @settings.stable_uses
}
