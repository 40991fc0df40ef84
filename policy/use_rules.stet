// What `record_use` claims, by subject. In each rule, `self` is the policy after the use, `before`
// is the policy before it, and `advice` is what it returned. None of this is compiled.
part of hotpath

spec fn Policy.runs_a_version_that_holds(
  self,
  before: Policy<Item, Kind>,
  item: read Item,
  kinds: [Kind],
  advice: Advice<Item, Kind>,
) -> Bool {
  // A use runs its own shape's side version, unless the main one holds for it and is as fast.
  picks_its_slot = advice.is_side == before.runs_side(item, kinds)

  // It's told the tier of an installed version, whose assumptions all hold for it.
  holds = if advice.is_side {
    @side(item, kinds) is some(side) and side.holds_for(kinds) and advice.tier == side.tier
  } else {
    advice.tier == (@installed(item)?.tier else 0)
  }

  picks_its_slot and holds
}

spec fn Policy.drops_just_what_fails(
  self,
  before: Policy<Item, Kind>,
  item: read Item,
  kinds: [Kind],
  advice: Advice<Item, Kind>,
) -> Bool {
  // The item is demoted just when the use breaks its main version, and doesn't run a side one.
  says_if_demoted = if not advice.is_side and before.installed(item) is some(version) {
    advice.is_demoted == not version.holds_for(kinds)
      and advice.is_demoted == (@installed(item) is none)
  } else {
    not advice.is_demoted
  }

  // The versions that are dropped are just those with an assumption that fails, and all are named.
  names_all_drops = @drops_only(before, item, advice.dropped)

  drops_the_failed = every slot: Slot<Kind> {
    advice.dropped.has(slot)
      == (before.installed(item, slot) is some(version) and before.is_lost_to(item, version, kinds))
  }

  // A preparation goes stale exactly when one of its assumptions fails. For a main one, that's
  // whenever a use that doesn't run a side version breaks it.
  spoils_the_failed = every request: Request<Item, Kind> {
    if before.is_wanted(request) {
      @is_wanted(request)
        == (request.item != item or not before.is_lost_to(item, request.version, kinds))
    }
  }

  spoils_a_broken_main = every request: Request<Item, Kind> {
    if before.is_wanted(request) and request.slot is :main {
      @is_wanted(request)
        == (request.item != item or advice.is_side or request.version.holds_for(kinds))
    }
  }

  says_if_demoted
    and names_all_drops
    and drops_the_failed
    and spoils_the_failed
    and spoils_a_broken_main
}

spec fn Policy.counts_each_failure_once(
  self,
  before: Policy<Item, Kind>,
  item: read Item,
  kinds: [Kind],
  advice: Advice<Item, Kind>,
) -> Bool {
  // Each assumption that it breaks in a main version or preparation has failed once more.
  counts_the_broken = every assumption: Assumption<Kind> {
    @failures(item, assumption)
      == before.failures(item, assumption)
        + if not advice.is_side
            and before.main_relies_on(item, assumption)
            and not assumption.holds_for(kinds) {
              1
            } else {
              0
            }
  }

  leaves_other_items = every other: Item {
    every assumption: Assumption<Kind> {
      other == item or @failures(other, assumption) == before.failures(other, assumption)
    }
  }

  counts_the_broken and leaves_other_items
}

spec fn Policy.retreats_after_a_failure(
  self,
  before: Policy<Item, Kind>,
  item: read Item,
  kinds: [Kind],
  advice: Advice<Item, Kind>,
) -> Bool {
  // A demotion rules out all but the lost version's other assumptions.
  follows_a_demotion = if advice.is_demoted and before.installed(item) is some(lost) {
    every assumption: Assumption<Kind> {
      if not (lost.assumptions.has(assumption) and assumption.holds_for(kinds)) {
        @rules_out(item, assumption, lost.tier)
      }
    }
  }

  // So does a main preparation that goes stale.
  follows_a_stale_main = every request: Request<Item, Kind> {
    if request.slot is :main and before.is_wanted(request) and not @is_wanted(request) {
      every assumption: Assumption<Kind> {
        if not (request.version.assumptions.has(assumption) and assumption.holds_for(kinds)) {
          @rules_out(item, assumption, request.version.tier)
        }
      }
    }
  }

  follows_a_demotion and follows_a_stale_main
}

spec fn Policy.ends_retreats_for_cause(
  self,
  before: Policy<Item, Kind>,
  item: read Item,
  kinds: [Kind],
) -> Bool {
  // A use only ends a retreat if what the item runs is as fast as any version that it allows, or by
  // ending a half-life that was calm for the item.
  only_ends_for_cause = every other: Item {
    every tier: Int {
      @keeps_retreat(before, other, tier)
        or (other == item and before.has_nothing_to_gain(item, tier))
        or (@ended_half_life() and before.lately_with_use(other, item, kinds) is some(:calm))
    }
  }

  // In both cases it does end.
  always_ends_for_cause = every other: Item {
    @lately(other) == @aged(before.lately_with_use(other, item, kinds))
  }

  only_ends_for_cause and always_ends_for_cause
}

spec fn Policy.asks_for_one_at_a_time(
  self,
  before: Policy<Item, Kind>,
  item: read Item,
  kinds: [Kind],
  advice: Advice<Item, Kind>,
) -> Bool {
  // An item is only given a request when it has none pending.
  had_none_pending = if advice.request is some(request) {
    request.item == item
      and @is_wanted(request)
      and request.version.holds_for(kinds)
      and every other: Request<Item, Kind> { other.item != item or not before.is_pending(other) }
  }

  // No item is left waiting for the answer to a request that its user was never given.
  hides_no_request = every other: Item {
    @has_pending(other)
      == (before.has_pending(other) or (other == item and advice.request is not none))
  }

  had_none_pending and hides_no_request
}

spec fn Policy.proposes_only_what_is_allowed(
  self,
  before: Policy<Item, Kind>,
  item: read Item,
  kinds: [Kind],
  advice: Advice<Item, Kind>,
) -> Bool {
  // An assumption that has reached its limit isn't proposed.
  keeps_the_limit = if advice.request is some(request) {
    every assumption in request.version.assumptions {
      @failures(item, assumption) < @settings.failure_limit
    }
  }

  // Nor is one that a retreat rules out.
  keeps_to_the_retreat = if advice.request is some(request) {
    every assumption in request.version.assumptions { not @rules_out(item, assumption, 1) }
  }

  // The use that ends a half-life is still under a retreat that lapses then.
  keeps_to_a_lapsing_one = if advice.request is some(request) {
    every assumption in request.version.assumptions {
      every tier: Int {
        if tier >= 1 and before.rules_out(item, assumption, tier) {
          before.has_nothing_to_gain(item, tier)
        }
      }
    }
  }

  // A use that runs a side version asks for no main one, and no main one has an assumption's last
  // chance.
  main_is_allowed = if advice.request is some(request) and request.slot is :main {
    not advice.is_side and every assumption in request.version.assumptions {
      count = @failures(item, assumption)
      @settings.shape_limit == 0 or count == 0 or count < @settings.failure_limit - 1
    }
  }

  // A side version is for the use's own shape, and assumes each input that isn't at its limit. None
  // is asked for during a retreat.
  side_is_allowed = if advice.request is some(request) and request.slot is :side(shape) {
    shape == kinds
      and @settings.tiers.get(request.version.tier - 1)?.specializes() == true
      and not request.version.assumptions.is_empty()
      and before.lately_with_use(item, item, kinds) is none
      and every assumption: Assumption<Kind> {
        request.version.assumptions.has(assumption)
          == (assumption.holds_for(kinds) and @failures(item, assumption) < @settings.failure_limit)
      }
  }

  keeps_the_limit
    and keeps_to_the_retreat
    and keeps_to_a_lapsing_one
    and main_is_allowed
    and side_is_allowed
}

spec fn Policy.asks_for_what_is_earned(
  self,
  before: Policy<Item, Kind>,
  item: read Item,
  kinds: [Kind],
  work: Work,
  advice: Advice<Item, Kind>,
) -> Bool {
  // A version is only asked for if it's faster, and the work since the last request repays it.
  main_is_repaid = if advice.request is some(request) and request.slot is :main {
    is_repaid(
      @settings,
      request.version,
      @installed(item),
      before.credit(item) + work,
      before.price(item, request.version.tier),
    )
  }

  // A side version has to be faster than what its shape runs, and repaid by that shape's work.
  side_is_repaid = if advice.request is some(request) and request.slot is not :main {
    is_repaid(
      @settings,
      request.version,
      @fastest_for(item, kinds),
      before.shape_credit(item, kinds) + work,
      before.price(item, request.version.tier),
    )
  }

  // A tier that has been earned without any assumptions, and fits, is asked for, or a higher one
  // is.
  misses_no_tier = every tier: Int {
    if not advice.is_side
        and not before.has_pending(item)
        and before.is_ready_for(item, tier)
        and is_earned(
          @settings,
          tier,
          @installed(item),
          before.credit(item) + work,
          before.price(item, tier),
        )
        and @fits(item, :main, before.expected_size(item, tier)) {
      advice.request is some(request) and request.slot is :main and request.version.tier >= tier
    }
  }

  main_is_repaid and side_is_repaid and misses_no_tier
}

spec fn Policy.credits_work_once(
  self,
  before: Policy<Item, Kind>,
  item: read Item,
  kinds: [Kind],
  work: Work,
  advice: Advice<Item, Kind>,
) -> Bool {
  // The work goes to this item alone, and not to its main version if it runs a side one. A request
  // spends all of its credit, so no use pays twice.
  counts_the_use = @uses == before.uses + 1

  credits_the_item = every other: Item {
    added = if other == item and not advice.is_side { work } else { 0 }
    is_spent = other == item and advice.request is not none
    @heat(other) == @faded(before.heat(other) + added)
      and @credit(other) == if is_spent { 0 } else { @faded(before.credit(other) + added) }
  }

  // No other shape gains by it. A shape can also lose its work, by a failure or by being forgotten.
  credits_no_other_shape = every other: Item {
    every shape: List<Kind> {
      added = if other == item and shape == kinds { work } else { 0 }
      is_spent = other == item and advice.request is not none
      @shape_credit(other, shape)
        <= if is_spent { 0 } else { @faded(before.shape_credit(other, shape) + added) }
    }
  }

  counts_the_use and credits_the_item and credits_no_other_shape
}

spec fn Policy.keeps_estimates_until_cold(self, before: Policy<Item, Kind>) -> Bool {
  // An estimate is only lost with an item that has gone cold, and never if the user gave it.
  every other: Item {
    @keeps_estimates(before, other)
      or (@has_first_guesses(other) and @heat(other) == 0 and not before.has_given_estimate(other))
  }
}
