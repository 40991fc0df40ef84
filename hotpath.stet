// Decides which frequently used items deserve a costly faster form, and backs away from
// specializations whose assumptions keep failing.
//
// The policy only decides. Its user prepares, stores and runs the versions.

pub module

must only panic explicitly
must terminate

part policy/promotion, policy/room, policy/terms, policy/use, policy/use_rules

import ./amount { Amount, Count, add_to, count_one, resize, savings_over }
import ./failures { Lately }
import ./profile { Footprint, Pending, Profile, Run }
import ./profiles { Profiles }
import ./ranking { Bid, Ranking, part_is_no_larger, side_count_of, size_of }
import ./settings as config
import ./version as versions { Installed }

pub type Assumption<Kind: Key + Copy + Owned> = versions.Assumption<Kind>
pub type Positive = config.Positive
pub type Settings = config.Settings
pub type Slot<Kind: Key + Copy + Owned> = versions.Slot<Kind>
pub type Tier = config.Tier
pub type Version<Kind: Key + Copy + Owned> = versions.Version<Kind>

pub type VersionKey<Item: Key + Copy + Owned, Kind: Key + Copy + Owned> =
  versions.VersionKey<Item, Kind>

// How much one use does, such as the number of rows that a query reads.
pub type Work = u32

// Asks for a version to be prepared. Hand it back to `finish` or `abandon`, since the item gets no
// other request until then.
pub type Request<Item: Key + Copy + Owned, Kind: Key + Copy + Owned> {
  pub readonly item: Item,
  // Which of the item's versions it would be.
  pub readonly slot: Slot<Kind>,
  pub readonly version: Version<Kind>,
  id: Int,
}

// The name that the version has once it's installed, as when it's evicted.
pub fn Request.key(self) -> VersionKey<Item, Kind> { VersionKey { item: @item, slot: @slot } }

// What to do about one use.
pub data Advice<Item: Key + Copy + Owned, Kind: Key + Copy + Owned> {
  // The tier to run this use at, where 0 is the plain form.
  tier: Int,
  // Whether to run the side version for the use's shape, and not the main one.
  is_side: Bool,
  // Whether this use broke the main version.
  is_demoted: Bool,
  // The item's versions that this use dropped, which can now be freed.
  dropped: List<Slot<Kind>>,
  request: Request<Item, Kind>?,
}

// A version that only runs the uses that have this list of kinds.
pub data SideVersion<Kind: Key + Copy + Owned> {
  shape: List<Kind>,
  version: Version<Kind>,
  size: Size,
}

// What to do with a finished preparation.
pub type Outcome<Item: Key + Copy + Owned, Kind: Key + Copy + Owned> =
  // Use it from now on, in place of any earlier version in its slot. The versions in the list were
  // evicted to make room, and can be freed.
  | installed(List<VersionKey<Item, Kind>>)
  // Throw it away, since an assumption broke or the item was retired while it was being prepared.
  | stale
  // Throw it away, since there's no room for it, or it's worth less than what it would evict.
  | no_room

// The request has already been finished or abandoned.
pub data NotPending {}

NotPending is Shown {
  fn text(self) -> Text { "that preparation isn't pending" }
}

// The settings have no tier with this number.
pub data NoSuchTier { tier: Int }

NoSuchTier is Shown {
  fn text(self) -> Text { "there's no tier {@tier} to prepare" }
}

// An Item names something that's run, and a Kind describes one of its inputs.
pub type Policy<Item: Key + Copy + Owned, Kind: Key + Copy + Owned> {
  pub readonly settings: Settings,
  // How much of the budget the installed versions take up.
  pub readonly total_size: Size,
  profiles: Profiles<Item, Kind>,
  ranking: Ranking<Item, Kind>,
  // The number of uses so far. A request has the number of the use that made it as its id.
  uses: Count,
}
  // Installed versions fit the size budget.
  claim @total_size == @profiles.active.values().sum(known => known.size())
  claim @total_size <= @settings.size_budget
  claim every _, known in @profiles.active { known.has_tiers_of(@settings) }
  // A side version holds for its shape. There's none, even pending, if the shape limit is 0.
  claim every _, known in @profiles.active { known.has_valid_sides(@settings) }
  // The ranking's memory goes by the items and side versions that there are now, and not past ones.
  claim @ranking.side_count == side_count_of(@profiles.active)
  claim @ranking.size() <= 2 * (@profiles.active.size + @ranking.side_count)
  // Every version that takes up room can be found for eviction, so any budget can be met.
  claim @ranking.covers(@profiles.active)
  claim @profiles.dormant_are_bare(@settings)
  // No id is used twice.
  claim every _, known in @profiles.active {
    known.pending is none or (known.pending is some(pending) and pending.id <= @uses)
  }
  claim every pub method { @uses >= old @uses }
  // Only this call changes a setting, and its own claims say how.
  claim every pub method except [set_size_budget] { @settings == old @settings }
  // A request is pending until it's answered.
  claim every pub method except [finish, abandon] { @keeps_pending(old self) }
  // Only a use makes one, and its own claims say that the user is then given it.
  claim every pub method except [record_use] { @asks_for_nothing(old self) }
  // A request that's no longer wanted is never wanted again.
  claim every pub method { @revives_nothing(old self) }
  // Only these calls make a preparation stale.
  claim every pub method except [record_use, record_break, retire] { @spoils_nothing(old self) }
  // Once its item is retired, a request is known as retired until it's answered. No other is.
  claim every pub method except [retire] { @retires_nothing(old self) }
  // No failure is forgotten.
  claim every pub method { @keeps_failures(old self) }
  // Only a break adds one.
  claim every pub method except [record_use, record_break] { @has_same_failures(old self) }
  // No version has an assumption that's at its limit, so none fails more often than that.
  claim every _, known in @profiles.active { known.keeps_limit(@settings.failure_limit) }
  // Only these calls end a retreat, and each one's own claims say when.
  claim every pub method except [record_use, finish] { @keeps_retreats(old self) }
  // Only a use or a break changes how the half-life has gone for an item that's still retreating.
  claim every pub method except [record_use, record_break] { @keeps_lately(old self) }
  // If an upgrade breaks and the installed version doesn't, then that one is more general.
  claim every _, known in @profiles.active { known.is_well_founded(@settings) }
  // Nothing but `finish` installs a version.
  claim every pub method except [finish] { @installs_nothing(old self) }
  // Only these calls drop a version, and each one's own claims say how the user learns of that.
  claim every pub method except [record_use, record_break, retire, finish, set_size_budget] {
    @keeps_versions(old self)
  }
  // Only a use adds work or lets it fade, and only `retire` clears it.
  claim every pub method except [record_use, retire] { @keeps_all_work(old self) }
  claim every pub method except [record_use] { @adds_no_shape_work(old self) }
  // Only these calls change an estimate, and each one's own claims say how.
  claim every pub method except [record_use, finish, abandon, retire, set_estimate] {
    @keeps_all_estimates(old self)
  }

pub fn Policy.new(take settings: Settings) -> Policy<Item, Kind> {
  claim result.settings == old settings and result.item_count() == 0

  Policy { settings, total_size: 0, profiles: Profiles.new(), ranking: Ranking.new(), uses: 0 }
}

// Reports a use that's about to run, with the kind of each of its inputs.
pub fn Policy.record_use(
  edit self,
  item: read Item,
  kinds: [Kind],
  work: Work = 1,
) -> Advice<Item, Kind> {
  claim never panics except [count_one, add_to, savings_over]

  // These rules are spelled out in policy/use_rules.stet.
  claim @runs_a_version_that_holds(old self, item, kinds, result)
  claim @drops_just_what_fails(old self, item, kinds, result)
  claim @counts_each_failure_once(old self, item, kinds, result)
  claim @retreats_after_a_failure(old self, item, kinds, result)
  claim @ends_retreats_for_cause(old self, item, kinds)
  claim @asks_for_one_at_a_time(old self, item, kinds, result)
  claim @proposes_only_what_is_allowed(old self, item, kinds, result)
  claim @asks_for_what_is_earned(old self, item, kinds, work, result)
  claim @credits_work_once(old self, item, kinds, work, result)
  claim @keeps_estimates_until_cold(old self)

  var advice = @take_in(item, kinds, work)
  advice.request = @ask(item, kinds, advice.is_side)
  @cool_if_due()
  advice
}

// Reports that a preparation is ready, with what it cost and its size.
pub fn Policy.finish(
  edit self,
  request: Request<Item, Kind>,
  cost: Size,
  size: Size,
) -> Outcome<Item, Kind> fails NotPending {
  claim never panics except [savings_over]
  claim fails == not (old self).is_pending(request)
  claim if fails { identical(self, old self) }
  claim if succeeds { (result is :stale) == not (old self).is_wanted(request) }
  claim @answers_only(old self, request)
  claim if succeeds and result is :installed(evicted) {
    @installed(request.item, request.slot) == request.version
      and @installed_size(request.item, request.slot) == size
      and every other: VersionKey<Item, Kind> {
        other == request.key()
          or if evicted.has(other) {
            @installed(other.item, other.slot) is none
          } else {
            @keeps_version(old self, other.item, other.slot)
          }
      }
  } else {
    @keeps_versions(old self)
  }

  // Each version that's named as evicted is another one, which took up room, and is named once.
  claim if succeeds and result is :installed(evicted) {
    not evicted.has(request.key())
      and evicted.all_distinct(other => other)
      and every other in evicted { (old self).installed_size(other.item, other.slot) > 0 }
  }

  // A version that fits is installed.
  claim if (old self).is_wanted(request) and (old self).fits(request.item, request.slot, size) {
    succeeds and result is :installed(evicted) and evicted.is_empty()
  }

  // No evicted version would have fitted in the room that's left.
  claim if succeeds and result is :installed(evicted) {
    every other in evicted {
      @total_size + (old self).installed_size(other.item, other.slot) > @settings.size_budget
    }
  }

  // It only ends a retreat by installing a main version at the tier that broke, or a higher one.
  claim every other: Item {
    every tier: Int {
      @keeps_retreat(old self, other, tier)
        or (other == request.item
          and request.slot is :main
          and tier <= request.version.tier
          and succeeds
          and result is :installed(_))
    }
  }

  // What's reported becomes the item's estimate for that tier, whatever the outcome, unless it's
  // about what the item was before it was retired.
  claim if (old self).is_retired(request) {
    @keeps_all_estimates(old self)
  } else if succeeds {
    @revises_estimate(old self, request.item, request.version.tier, cost, size)
  }

  claim @has_given_estimate(request.item) == (old self).has_given_estimate(request.item)

  is_stale = @pending_for(request)?.is_stale else fail NotPending {}
  Request { item, slot, version, id } = request
  @profiles.expect_active(item).finish(version.tier, cost, size)
  prove @adds_no_shape_work(old self) and @keeps_all_work(old self)
  prove if (old self).is_retired(request) {
    @keeps_all_estimates(old self)
  } else {
    @revises_estimate(old self, item, version.tier, cost, size)
  }

  evicted = (if is_stale { none } else { @make_room(item, slot, version, size) }) else {
    @profiles.expect_active(item).release(slot)
    return if is_stale { :stale } else { :no_room }
  }

  @put_in_place(item, slot, Installed { id, version, size })
  :installed(evicted)
}

// Reports that a preparation failed or was canceled. A cost that's given is added to the item's
// expected cost for that tier, so 0 cancels for free. With none, a preparation that's still wanted
// doubles that, or makes it 1 if it was 0.
pub fn Policy.abandon(edit self, request: Request<Item, Kind>, cost: Size? = none)
    fails NotPending {
  claim never panics except [add_to]
  claim fails == not (old self).is_pending(request)
  claim if fails { identical(self, old self) }
  claim @answers_only(old self, request)
  claim if (old self).is_retired(request) {
    @keeps_all_estimates(old self)
  } else if succeeds {
    tier = request.version.tier
    was = (old self).price(request.item, tier)
    doubled = if was == 0 { 1 } else { 2 * was }
    price = if cost is none and (old self).is_wanted(request) {
      doubled
    } else {
      was + (cost else 0)
    }

    @revises_estimate(
      old self,
      request.item,
      tier,
      price,
      (old self).expected_size(request.item, tier),
    )
  }

  claim @has_given_estimate(request.item) == (old self).has_given_estimate(request.item)

  if not @is_pending(request) { fail NotPending {} }
  edit known = @profiles.expect_active(request.item)
  known.abandon(request.version.tier, cost)
  known.release(request.slot)
}

// Reports that an assumption broke other than at the start of a use, as when a schema changes or a
// guard fails partway through a run. Returns the item's versions that this dropped.
pub fn Policy.record_break(
  edit self,
  item: read Item,
  assumption: Assumption<Kind>,
) -> List<Slot<Kind>> {
  claim never panics except [count_one, savings_over]
  claim every slot: Slot<Kind> {
    result.has(slot)
      == ((old self).installed(item, slot) is some(version) and version.assumptions.has(assumption))
  }

  claim @drops_only(old self, item, result)

  claim every request: Request<Item, Kind> {
    is_broken = request.item == item and request.version.assumptions.has(assumption)
    @is_wanted(request) == ((old self).is_wanted(request) and not is_broken)
  }

  claim @failures(item, assumption)
    == (old self).failures(item, assumption)
      + if (old self).relies_on(item, assumption) { 1 } else { 0 }

  claim every other: Item {
    every unbroken: Assumption<Kind> {
      (other == item and unbroken == assumption)
        or @failures(other, unbroken) == (old self).failures(other, unbroken)
    }
  }

  claim if result.has(:main) and (old self).installed(item) is some(lost) {
    every other: Assumption<Kind> {
      if other == assumption or not lost.assumptions.has(other) {
        @rules_out(item, other, lost.tier)
      }
    }
  }

  claim every request: Request<Item, Kind> {
    if request.slot is :main and (old self).is_wanted(request) and not @is_wanted(request) {
      every other: Assumption<Kind> {
        if other == assumption or not request.version.assumptions.has(other) {
          @rules_out(item, other, request.version.tier)
        }
      }
    }
  }

  // Only a main version's or main preparation's failure starts a retreat or doubles a wait.
  claim if not (old self).main_relies_on(item, assumption)
      and (old @profiles.active).get(item) is some(was) {
    @profiles.active.get(item) is some(now) and now.failures.hold_back_as(was.failures)
  }

  // Any failure puts off the lapse of a retreat.
  claim every other: Item {
    is_failure = other == item and (old self).relies_on(item, assumption)
    is_retreating =
      (old self).main_relies_on(item, assumption) or (old self).lately(item) is not none
    @lately(other)
      == if is_failure and is_retreating { some(Lately.failed) } else { (old self).lately(other) }
  }

  edit known = @profiles.get_active(item) else {
    @profiles.interrupt_dormant(item, assumption)
    return []
  }

  before = known.footprint()
  dropped = known.record_break(assumption)
  update_totals(edit @total_size, edit @ranking, before, known.footprint(), @profiles, @settings)
  dropped
}

// Reports that an item was deleted or rewritten. It loses its versions, which are returned. A
// pending preparation goes stale, and it has to earn its tiers again. Its failures still count.
pub fn Policy.retire(edit self, item: read Item) -> ignorable List<Slot<Kind>> {
  claim never panics except [savings_over]
  claim every slot: Slot<Kind> { @installed(item, slot) is none }
  claim @drops_only(old self, item, result)
  claim every request: Request<Item, Kind> {
    @is_wanted(request) == ((old self).is_wanted(request) and request.item != item)
  }

  claim every request: Request<Item, Kind> {
    @is_retired(request)
      == if request.item == item { @is_pending(request) } else { (old self).is_retired(request) }
  }

  claim every shape: List<Kind> { @shape_credit(item, shape) == 0 }
  claim @heat(item) == 0 and @credit(item) == 0 and @has_first_guesses(item)
  claim @uses == old @uses and every other: Item {
    other == item or (@keeps_work(old self, other) and @keeps_estimates(old self, other))
  }

  // It's only kept in memory for its failures or a pending preparation.
  claim if @profiles.get(item) is some(kept) {
    not kept.failures.is_empty() or kept.pending is not none
  }

  // Without a preparation, it's no longer visited.
  claim @profiles.active.has(item) == @has_pending(item)

  edit known = @profiles.wake(item) else return []
  (dropped, before) = (known.slots(), known.footprint())
  known.retire(@settings)
  after = known.footprint()
  @profiles.put_away_if_idle(item)
  update_totals(edit @total_size, edit @ranking, before, after, @profiles, @settings)
  dropped
}

// Says what one item's next preparation at a tier is expected to cost and how large it will be, in
// place of the tier's own figures. The item then stays in memory until it's retired.
pub fn Policy.set_estimate(edit self, item: read Item, tier: Int, cost: Size, size: Size)
    fails NoSuchTier {
  claim never panics
  claim fails == not (1 <= tier <= @settings.tiers.size)
  claim if fails {
    identical(self, old self)
  } else {
    @revises_estimate(old self, item, tier, cost, size) and @has_given_estimate(item)
  }

  if not (1 <= tier <= @settings.tiers.size) { fail NoSuchTier { tier } }
  edit known = @profiles.wake_or_add(item, @settings)
  known.set_estimate(tier, cost, size)
}

// Changes the size budget at once. Returns the versions that were evicted to fit it, which can now
// be freed.
pub fn Policy.set_size_budget(edit self, size_budget: Size) -> List<VersionKey<Item, Kind>> {
  claim never panics except [savings_over]
  claim @settings == Settings { ..old @settings, size_budget }

  // The versions that are evicted are all named, once each, and the rest are as they were.
  claim result.all_distinct(key => key) and every key: VersionKey<Item, Kind> {
    if result.has(key) {
      (old self).installed_size(key.item, key.slot) > 0 and @installed(key.item, key.slot) is none
    } else {
      @keeps_version(old self, key.item, key.slot)
    }
  }

  // No evicted version would have fitted in the room that's left.
  claim every key in result {
    @total_size + (old self).installed_size(key.item, key.slot) > size_budget
  }

  // It starts and ends no retreat, and brings none nearer to lapsing.
  claim every item: Item { @lately(item) == (old self).lately(item) }

  // If the versions already fit, only the budget changes. So the same budget changes nothing.
  claim if old @total_size <= size_budget {
    result.is_empty() and identical(self, Policy { ..old self, settings: @settings })
  }

  claim if size_budget == old @settings.size_budget { identical(self, old self) }

  evicted = if @total_size > size_budget { @shrink_to(size_budget) } else { [] }
  @settings.size_budget = size_budget
  evicted
}

// The version that an item has in a slot, if any.
pub fn Policy.installed(self, item: read Item, slot: Slot<Kind> = :main) -> Version<Kind>? {
  (try @profiles.active.get(item)).installed_in(slot)?.version
}

// The size that was reported for that version, or 0 if there's none.
pub fn Policy.installed_size(self, item: read Item, slot: Slot<Kind> = :main) -> Size {
  @profiles.active.get(item)?.size_in(slot) else 0
}

// An item's side versions, in no particular order.
pub fn Policy.side_versions(self, item: read Item) -> List<SideVersion<Kind>> {
  claim never panics
  claim every side in result {
    @installed(item, :side(side.shape)) == side.version
      and @installed_size(item, :side(side.shape)) == side.size
  }

  claim every shape: List<Kind> {
    if @installed(item, :side(shape)) is not none {
      any side in result { side.shape == shape }
    }
  }

  known = @profiles.active.get(item) else return []
  known.sides.shapes().filter_map(shape => {
    side = try known.sides.get(shape)
    SideVersion { shape, version: side.version, size: side.size }
  })
}

// How many items the policy is keeping anything in memory for.
pub fn Policy.item_count(self) -> Size { @profiles.count() }

// How many times an assumption has broken while a version of this item relied on it, whether that
// was installed or still being prepared.
pub fn Policy.failures(self, item: read Item, assumption: Assumption<Kind>) -> Int {
  @profiles.failures(item, assumption)
}

// Whether a request has yet to be finished or abandoned.
pub fn Policy.is_pending(self, request: Request<Item, Kind>) -> Bool {
  @pending_for(request) is not none
}

// Whether a request is pending and hasn't gone stale. A slow preparation can ask, and stop early.
pub fn Policy.is_wanted(self, request: Request<Item, Kind>) -> Bool {
  @pending_for(request) is some(pending) and not pending.is_stale
}

fn Policy.pending_for(self, request: Request<Item, Kind>) -> read Pending<Kind>? {
  pending = try (try @profiles.active.get(request.item)).pending
  if pending.id != request.id or pending.slot != request.slot { return none }
  if pending.version == request.version { pending } else { none }
}
