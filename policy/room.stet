// Finding room for versions, evicting them, and keeping count of the room that they take.
part of hotpath

// How far over the budget it would go to put a version of this size in place of what a slot has.
fn Policy.shortfall(self, item: read Item, slot: Slot<Kind>, size: Size) -> Int {
  @total_size - @installed_size(item, slot) + size - @settings.size_budget
}

// Whether a version would fit, or else would repay both its preparation and what it evicts. Nothing
// is evicted yet, since the preparation may never be installed.
fn Policy.expects_room(
  edit self,
  item: read Item,
  slot: Slot<Kind>,
  tier: Positive,
  gain: Amount,
) -> Bool {
  proved require @profiles.active.has(item) and tier <= @settings.tiers.size
  spec was = old @profiles.active[item]
  claim @changes_only(old self, item) and @profiles.active[item].has_only_lost_bids_since(was)
  claim result or not (old self).fits(item, slot, (old self).expected_size(item, tier))

  bidder = @profiles.expect_active(item)
  estimate = bidder.estimate(tier)
  room = @shortfall(item, slot, estimate.size)
  if room <= 0 { return true }
  if estimate.size > @settings.size_budget or not bidder.allows_bid(slot, tier) { return false }

  key = VersionKey<Item, Kind> { item, slot }
  bid = Bid { key, worth: savings_over(gain, bidder.heat_in(slot)) - estimate.cost }
  has_won = @ranking.victims(room, bid, @profiles.active, @settings) is not none
  if not has_won { @profiles.expect_active(item).postpone_bid(slot, tier) }
  has_won
}

// Evicts what it takes to fit a version, and names those that it evicted. There are none if the
// version's gain loses its bid. The preparation's cost is spent by now, so it doesn't count.
fn Policy.make_room(
  edit self,
  item: read Item,
  slot: Slot<Kind>,
  version: Version<Kind>,
  size: Size,
) -> List<VersionKey<Item, Kind>>? {
  proved require @profiles.active.has(item) and version.tier <= @settings.tiers.size
  claim never panics except [savings_over]
  claim if result is not none { @shortfall(item, slot, size) <= 0 }
  claim if (old self).fits(item, slot, size) { result is some(victims) and victims.is_empty() }
  claim if result is some(victims) {
    every victim in victims {
      @shortfall(item, slot, size) + (old self).installed_size(victim.item, victim.slot) > 0
    }
  }

  claim if result is some(victims) {
    not victims.has(VersionKey<Item, Kind> { item, slot })
      and victims.all_distinct(victim => victim)
      and @evicts_only(old self, victims)
      and every victim in victims { (old self).installed_size(victim.item, victim.slot) > 0 }
  } else {
    identical(@profiles.active, old @profiles.active)
  }

  room = @shortfall(item, slot, size)
  if room <= 0 { return [] }

  bidder = @profiles.expect_active(item)
  worth = savings_over(bidder.gain_in(slot, version, @settings), bidder.heat_in(slot))
  bid = Bid { key: VersionKey<Item, Kind> { item, slot }, worth }
  victims = try @ranking.victims(room, bid, @profiles.active, @settings)
  @evict_all(victims)
  victims
}

// Evicts what it takes to bring the total down to this size, and names those that it evicted.
fn Policy.shrink_to(edit self, size: Size) -> List<VersionKey<Item, Kind>> {
  proved require size < @total_size
  claim never panics except [savings_over]
  claim @total_size <= size
  claim @evicts_only(old self, result) and result.all_distinct(victim => victim)
  claim every victim in result {
    @total_size + (old self).installed_size(victim.item, victim.slot) > size
  }

  // No call reaches this panic. `Profiles.expect_active` says why it's written out.
  victims = @ranking.victims(@total_size - size, none, @profiles.active, @settings) else {
    panic("each version that takes up room is ranked")
  }

  @evict_all(victims)
  victims
}

// Puts a version in place of whatever its slot has.
fn Policy.put_in_place(edit self, item: read Item, slot: Slot<Kind>, installed: Installed<Kind>) {
  proved require @profiles.active.get(item) is some(known)
    and known.can_take(slot, installed.version, @settings)
  proved require @fits(item, slot, installed.size)
  spec was = old @profiles.active[item]
  claim never panics except [savings_over]
  claim @changes_only(old self, item)
  claim @profiles.active[item].has_installed(was, slot, installed)
  claim @total_size == old @total_size - was.size_in(slot) + installed.size

  edit known = @profiles.expect_active(item)
  before = known.footprint()
  known.install(slot, installed)
  @ranking.add(item, slot, known, @settings)
  update_totals(edit @total_size, edit @ranking, before, known.footprint(), @profiles, @settings)
}

fn Policy.evict_all(edit self, victims: [VersionKey<Item, Kind>]) {
  proved require victims.all_distinct(victim => victim)
  proved require every victim in victims { @profiles.active.has(victim.item) }
  claim never panics except [savings_over]
  claim @evicts_only(old self, victims)
  claim @total_size == old @total_size - size_of(victims, old @profiles.active)

  spec was = @profiles.active
  for at, victim in victims {
    invariant @total_size == old @total_size - size_of(victims[..at], was)
    invariant @evicts_only(old self, victims[..at])

    @evict(victim)
  }
}

fn Policy.evict(edit self, key: VersionKey<Item, Kind>) {
  proved require @profiles.active.has(key.item)
  claim never panics except [savings_over]
  claim @evicts_only(old self, [key])
  claim @total_size == old @total_size - (old self).installed_size(key.item, key.slot)

  edit known = @profiles.expect_active(key.item)
  before = known.footprint()
  known.uninstall(key.slot)
  update_totals(edit @total_size, edit @ranking, before, known.footprint(), @profiles, @settings)
}

// Brings the total size and the ranking up to date after any change to one item's versions. It
// can't take the whole policy, whose claims don't hold again until it's done.
fn update_totals<Item: Key + Copy + Owned, Kind: Key + Copy + Owned>(
  edit total_size: Size,
  edit ranking: Ranking<Item, Kind>,
  before: Footprint,
  after: Footprint,
  profiles: Profiles<Item, Kind>,
  settings: Settings,
) {
  proved require 0 <= total_size - before.size + after.size <= 1 << 56
  proved require ranking.side_count - before.side_count + after.side_count
    == side_count_of(profiles.active)
  proved require every _, known in profiles.active { known.has_tiers_of(settings) }
  claim never panics except [savings_over]
  claim total_size == old total_size - before.size + after.size
  claim ranking.side_count == side_count_of(profiles.active)
  claim ranking.size() <= 2 * (profiles.active.size + ranking.side_count)
  claim if (old ranking).covers(profiles.active) { ranking.covers(profiles.active) }

  resize(edit total_size, before.size, after.size)
  ranking.note_change(before.side_count, after.side_count, profiles.active, settings)
}

// Any versions, each counted once, fit the budget together.
pub proof fn Policy.any_versions_fit(self, keys: [VersionKey<Item, Kind>]) {
  require keys.all_distinct(key => key)

  claim keys.sum(key => @installed_size(key.item, key.slot)) <= @settings.size_budget

  part_is_no_larger(keys, @profiles.active)
}

spec fn Policy.evicts_only(
  self,
  before: Policy<Item, Kind>,
  victims: [VersionKey<Item, Kind>],
) -> Bool {
  every item: Item {
    if before.profiles.active.get(item) is some(was) {
      @profiles.active.get(item) is some(now)
        and identical(now.pending, was.pending)
        and identical(now.failures, was.failures)
        and identical(now.estimates, was.estimates)
        and now.account.has_work_of(was.account)
        and now.has_given_estimate == was.has_given_estimate
        and now.shapes.have_gained_nothing(was.shapes)
        and every slot: Slot<Kind> {
          if victims.has(VersionKey<Item, Kind> { item, slot }) {
            now.installed_in(slot) is none
          } else {
            identical(now.installed_in(slot), was.installed_in(slot))
          }
        }
    } else {
      not @profiles.active.has(item)
    }
  }
}
