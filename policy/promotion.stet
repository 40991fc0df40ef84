// Choosing which version to ask for, if any.
part of hotpath

// Asks for a main version, unless the use runs a side one, or else for a side version for its
// shape.
fn Policy.ask(edit self, item: read Item, kinds: [Kind], is_side: Bool) -> Request<Item, Kind>? {
  proved require @profiles.active.get(item) is some(known)
    and (is_side or known.inputs.latest_are(kinds))
  claim never panics except [savings_over]
  claim @changes_only(old self, item) and @only_asks(old self, item, result)
  claim @breaks_nothing(old self) and @keeps_retreats(old self) and @keeps_all_estimates(old self)
  claim every other: Item { @lately(other) == (old self).lately(other) }
  claim @spends_credit_on(old self, item, result)

  // It asks for what's due and fits, and for nothing that hasn't been earned.
  claim every tier: Int {
    if not is_side and (old self).is_due_and_fits(item, tier) {
      result is some(request) and request.slot is :main and request.version.tier >= tier
    }
  }

  claim if result is some(request) {
    (not is_side and (old self).has_earned_main(request))
      or (old self).has_earned_side(request, kinds)
  }

  claim if result is some(request) {
    request.version.holds_for(kinds) and every assumption in request.version.assumptions {
      @failures(item, assumption) < @settings.failure_limit and not @rules_out(item, assumption, 1)
    }
  }

  // The only new request is the one that it returns.
  claim every other: Item {
    @has_pending(other) == ((old self).has_pending(other) or (other == item and result is not none))
  }

  claim every request: Request<Item, Kind> {
    request.id == @uses or @is_wanted(request) == (old self).is_wanted(request)
  }

  if not is_side and @promote(item, shape: none) is some(request) { return request }
  if @settings.shape_limit > 0 { @promote(item, shape: kinds) } else { none }
}

// Asks for the highest tier that would repay its preparation and can expect to find room. That may
// be the installed tier, with more assumptions. It's for a shape's side version, or with no shape,
// for the main one.
inline fn Policy.promote(edit self, item: read Item, shape: [Kind]?) -> Request<Item, Kind>? {
  proved require @profiles.active.has(item) and (shape is none or @settings.shape_limit > 0)
  spec was = old @profiles.active[item]
  claim @changes_only(old self, item) and @total_size == old @total_size
  claim every tier: Int {
    if shape is none and (old self).is_due_and_fits(item, tier) {
      result is some(request) and request.version.tier >= tier
    }
  }

  claim @only_asks(old self, item, result)
  claim if result is some(request) and shape is none { (old self).has_earned_main(request) }
  claim if result is some(request) and shape is some(kinds) {
    (old self).has_earned_side(request, kinds)
  }

  var highest = @settings.tiers.size
  while highest > 0 {
    invariant highest <= @settings.tiers.size
    invariant every tier: Int {
      if shape is none and tier > highest { not (old self).is_due_and_fits(item, tier) }
    }

    invariant @changes_only(old self, item) and @profiles.active[item].has_only_lost_bids_since(was)

    prove every each: Int {
      @profiles.active[item].is_due(each, @settings) == was.is_due(each, @settings)
    }

    (tier, gain) = try @profiles.expect_active(item).best_offer(shape, highest, @settings)
    spec credit = if shape is some(kinds) { was.shapes.credit(kinds) } else { was.account.credit }
    prove gain > 0 and gain * credit >= (old self).price(item, tier)
    slot: Slot<Kind> = if shape is some(kinds) { :side(kinds) } else { :main }
    if @expects_room(item, slot, tier, gain) {
      edit promoted = @profiles.expect_active(item)
      version = promoted.next_version(slot, tier, @settings)
      spec running = if shape is some(kinds) {
        (old self).fastest_for(item, kinds)
      } else {
        was.installed?.version
      }

      prove gain == saving(@settings, some(version)) - saving(@settings, running)
      prove if shape is some(kinds) { version.holds_for(kinds) }
      promoted.begin(@uses, slot, version)
      return Request { item, slot, version, id: @uses }
    }

    highest = tier - 1
  }

  none
}

// Whether the item has earned a main version at this tier, and expects it to fit the free room.
spec fn Policy.is_due_and_fits(self, item: read Item, tier: Int) -> Bool {
  @profiles.active.get(item) is some(known)
    and known.is_due(tier, @settings)
    and @fits(item, :main, @expected_size(item, tier))
}

// Whether a request is for a main version that may be proposed, and that the item's work repays.
spec fn Policy.has_earned_main(self, request: Request<Item, Kind>) -> Bool {
  Request { item, slot, version, .. } = request
  known = @profiles.active.get(item) else return false
  slot is :main
    and is_repaid(
      @settings,
      version,
      known.installed?.version,
      known.account.credit,
      @price(item, version.tier),
    )
    and every assumption in version.assumptions {
      known.inputs.bear_out(assumption)
        and known.failures.count(assumption) < @settings.failure_limit
        and not known.failures.rules_out(assumption, 1)
        and not known.failures.is_kept_for_sides(assumption, @settings)
    }
}

// The same, for a side version and its shape's work.
spec fn Policy.has_earned_side(self, request: Request<Item, Kind>, shape: [Kind]) -> Bool {
  Request { item, slot, version, .. } = request
  known = @profiles.active.get(item) else return false
  slot is :side(asked)
    and asked == shape
    and is_repaid(
      @settings,
      version,
      @fastest_for(item, shape),
      known.shapes.credit(shape),
      @price(item, version.tier),
    )
    and known.failures.retreat_tier() == 0
    and @settings.tiers.get(version.tier - 1)?.specializes() == true
    and not version.assumptions.is_empty()
    and every assumption: Assumption<Kind> {
      version.assumptions.has(assumption)
        == (assumption.holds_for(shape)
          and known.failures.count(assumption) < @settings.failure_limit)
    }
}

// Whether the item has made this request and spent its credit on it, if there is one, and has
// otherwise only lost bids.
spec fn Policy.only_asks(
  self,
  before: Policy<Item, Kind>,
  item: read Item,
  asked: Request<Item, Kind>?,
) -> Bool {
  was = before.profiles.active.get(item) else return false
  now = @profiles.active.get(item) else return false
  request = asked else return now.has_only_lost_bids_since(was)
  was.pending is none
    and request.item == item
    and request.id == @uses
    and identical(now.pending, some(Pending {
      id: @uses,
      slot: request.slot,
      version: request.version,
    }))
    and identical(now.installed, was.installed)
    and identical(now.sides, was.sides)
    and identical(now.failures, was.failures)
    and now.has_estimates_of(was)
    and now.account.heat == was.account.heat
    and now.account.credit == 0
    and every shape: List<Kind> { now.shapes.credit(shape) == 0 }
}

// Whether all work is as it was, but that a request has spent all of its item's credit.
spec fn Policy.spends_credit_on(
  self,
  before: Policy<Item, Kind>,
  item: read Item,
  asked: Request<Item, Kind>?,
) -> Bool {
  every other: Item {
    is_spent = other == item and asked is not none
    @heat(other) == before.heat(other)
      and @credit(other) == if is_spent { 0 } else { before.credit(other) }
      and every shape: List<Kind> {
        @shape_credit(other, shape) == if is_spent { 0 } else { before.shape_credit(other, shape) }
      }
  }
}
