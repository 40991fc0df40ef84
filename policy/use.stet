// The steps of `record_use`, apart from promotion. They're inline, as are some functions that they
// call, since each use would otherwise run up to a tenth more instructions.
part of hotpath

// Counts a use and its work, drops the versions that it breaks, and says how it's to run. It asks
// for nothing.
inline fn Policy.take_in(
  edit self,
  item: read Item,
  kinds: [Kind],
  work: Work,
) -> Advice<Item, Kind> {
  claim never panics except [count_one, add_to, savings_over]
  claim @changes_only(old self, item) and @uses == old @uses + 1
  claim @runs_a_version_that_holds(old self, item, kinds, result)
  claim @drops_just_what_fails(old self, item, kinds, result)
  claim @counts_each_failure_once(old self, item, kinds, result)
  claim @retreats_after_a_failure(old self, item, kinds, result)
  claim @keeps_pending(old self) and @revives_nothing(old self) and @retires_nothing(old self)
  claim every other: Item { @has_pending(other) == (old self).has_pending(other) }
  claim @reviews_retreat(old self, item, kinds)
  claim @adds_work(old self, item, kinds, work, result.is_side)
  claim @keeps_all_estimates(old self) and @keeps_estimates(old self, item)

  // It leaves a tier due if the work, with this use's, has earned that.
  claim every tier: Int {
    if not result.is_side
        and not (old self).has_pending(item)
        and (old self).is_ready_for(item, tier)
        and is_earned(
          @settings,
          tier,
          @installed(item),
          (old self).credit(item) + work,
          (old self).price(item, tier),
        ) {
      @profiles.active[item].is_due(tier, @settings)
    }
  } by {
    earned_is_due(@profiles.active[item], tier, @settings)
  }

  count_one(edit @uses)
  edit known = @profiles.wake_or_add(item, @settings)
  before = known.footprint()
  Run { tier, is_side, dropped } = known.record_use(kinds, work, @settings)
  if not dropped.is_empty() {
    update_totals(edit @total_size, edit @ranking, before, known.footprint(), @profiles, @settings)
  }

  Advice { tier, is_side, is_demoted: dropped.has(:main), dropped, request: none }
}

// Ends the half-life, if the latest use was its last.
inline fn Policy.cool_if_due(edit self) {
  claim never panics except [count_one, savings_over]
  claim @uses == old @uses and @breaks_nothing(old self) and @revives_nothing(old self)
  claim every request: Request<Item, Kind> { @is_wanted(request) == (old self).is_wanted(request) }
  claim every item: Item { @has_pending(item) == (old self).has_pending(item) }
  claim @fades_work(old self) and @ages_retreats(old self) and @keeps_estimates_until_cold(old self)

  if @uses % @settings.half_life == 0 { @cool() }
}

// Ends a half-life. It halves the weight of all past work, lets retreats lapse, and forgets the
// items that have nothing left to remember. Those that only have failures become dormant.
fn Policy.cool(edit self) {
  claim never panics except [count_one, savings_over]
  claim @uses == old @uses and @keeps_versions(old self) and @revives_nothing(old self)
  claim every request: Request<Item, Kind> { @is_wanted(request) == (old self).is_wanted(request) }
  claim every _, known in @profiles.active { not known.is_idle() }
  claim every item: Item {
    if @profiles.get(item) is some(now) {
      (old self).profiles.get(item) is some(was) and now.is_cooled(was)
    } else if (old self).profiles.get(item) is some(was) {
      was.account.credit <= was.account.heat <= 1
        and was.installed is none
        and was.side_count() == 0
        and was.pending is none
        and was.failures.will_be_empty()
        and not was.has_given_estimate
    }
  }

  @profiles.cool()
  @ranking.rebuild(@profiles.active, @settings)
}

// Whether a use has counted for its item's retreat, and only ended that if there's nothing to gain.
spec fn Policy.reviews_retreat(
  self,
  before: Policy<Item, Kind>,
  item: read Item,
  kinds: [Kind],
) -> Bool {
  every other: Item {
    @lately(other) == before.lately_with_use(other, item, kinds) and every tier: Int {
      @keeps_retreat(before, other, tier)
        or (other == item and before.has_nothing_to_gain(item, tier))
    }
  }
}

// Whether a use's work has gone to its item's main version, unless it ran a side one, and to no
// shape but its own.
spec fn Policy.adds_work(
  self,
  before: Policy<Item, Kind>,
  item: read Item,
  kinds: [Kind],
  work: Work,
  is_side: Bool,
) -> Bool {
  every other: Item {
    added = if other == item and not is_side { work } else { 0 }
    @heat(other) == before.heat(other) + added
      and @credit(other) == before.credit(other) + added
      and every shape: List<Kind> {
        most = if other == item and shape == kinds { work } else { 0 }
        @shape_credit(other, shape) <= before.shape_credit(other, shape) + most
      }
  }
}

spec fn Policy.fades_work(self, before: Policy<Item, Kind>) -> Bool {
  every item: Item {
    @heat(item) == @faded(before.heat(item))
      and @credit(item) == @faded(before.credit(item))
      and every shape: List<Kind> {
        @shape_credit(item, shape) <= @faded(before.shape_credit(item, shape))
      }
  }
}

spec fn Policy.ages_retreats(self, before: Policy<Item, Kind>) -> Bool {
  every item: Item {
    @lately(item) == @aged(before.lately(item)) and every tier: Int {
      @keeps_retreat(before, item, tier)
        or (@ended_half_life() and before.lately(item) is some(:calm))
    }
  }
}

// Assumptions only add to a tier's gain.
proof fn earned_is_due<Kind: Key + Copy + Owned>(
  known: Profile<Kind>,
  tier: Int,
  settings: Settings,
) {
  claim if known.pending is none
      and settings.tiers.get(tier - 1) is some(next)
      and (not next.specializes() or known.inputs.are_known(settings))
      and known.estimates.get(tier - 1) is some(estimate)
      and is_earned(settings, tier, known.installed?.version, known.account.credit, estimate.cost) {
    known.is_due(tier, settings)
  }
}
