// The steps of `record_use`, apart from promotion.
part of hotpath

// Ends a half-life. It halves the weight of all past work, lets retreats lapse, and forgets the
// items that have nothing left to remember. Those that only have failures become dormant.
fn Policy.cool(edit self) {
  claim never panics except [count_one, savings_over]
  claim @uses == old @uses and @keeps_versions(old self) and @revives_nothing(old self)
  claim every request: Request<Item, Kind> { @is_wanted(request) == (old self).is_wanted(request) }
  claim every _, known in @profiles.active { not known.is_idle() }
  claim every item: Item {
    if @profiles.get(item) is some(now) {
      (old self).profiles.get(item) is some(was) and now.is_cooled(was)
    } else if (old self).profiles.get(item) is some(was) {
      was.account.credit <= was.account.heat <= 1
        and was.installed is none
        and was.side_count() == 0
        and was.pending is none
        and was.failures.will_be_empty()
        and not was.has_given_estimate
    }
  }

  @profiles.cool()
  @ranking.rebuild(@profiles.active, @settings)
}

proof fn more_work_repays<Kind: Key + Copy + Owned>(
  settings: Settings,
  next: Version<Kind>,
  installed: Version<Kind>?,
  work: Int,
  more: Int,
  cost: Int,
) {
  claim if is_repaid(settings, next, installed, work, cost) and more >= work {
    is_repaid(settings, next, installed, more, cost)
  }
}

// Assumptions only add to a tier's gain.
proof fn earned_is_due<Kind: Key + Copy + Owned>(
  known: Profile<Kind>,
  tier: Int,
  settings: Settings,
) {
  claim if known.pending is none
      and settings.tiers.get(tier - 1) is some(next)
      and (not next.specializes() or known.inputs.are_known(settings))
      and known.estimates.get(tier - 1) is some(estimate)
      and is_earned(settings, tier, known.installed?.version, known.account.credit, estimate.cost) {
    known.is_due(tier, settings)
  }
}
