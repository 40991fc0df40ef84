// All that the policy knows about one item.
import ./account { Account }
import ./amount { Amount, add_to, count_one, savings_over }
import ./failures { Failures, Lately }
import ./inputs { Inputs }
import ./settings { Positive, Settings, tier_at }
import ./shapes { Shapes }
import ./sides { Sides }
import ./version { Assumption, Installed, Slot, Version }

// A preparation that has been asked for, and hasn't been finished or abandoned.
pub data Pending<Kind: Key + Copy + Owned> {
  id: Int,
  slot: Slot<Kind>,
  version: Version<Kind>,
  // A stale preparation can't be installed. It stays pending, since its work may still be running.
  is_stale: Bool = false,
  // Whether the item has been retired since. The cost and size are then no guide to its next ones.
  is_retired: Bool = false,
}

// What the next preparation at one tier is expected to take.
pub data Estimate { cost: Amount, size: Size }

// What one item's versions add to the policy's totals.
pub data Footprint { size: Int, side_count: Size }

// How one use is to run, and the versions that it cost the item.
pub data Run<Kind: Key + Copy + Owned> { tier: Int, is_side: Bool, dropped: List<Slot<Kind>> }

pub type Profile<Kind: Key + Copy + Owned> {
  // The main version's, which has the work of each use that didn't run a side version.
  pub readonly account: Account = Account.new(),
  pub readonly estimates: List<Estimate>,
  // Whether the user gave any of those, in which case they outlast the item's heat.
  pub readonly has_given_estimate: Bool = false,
  pub readonly inputs: Inputs<Kind>,
  pub readonly failures: Failures<Kind>,
  // The main version.
  pub readonly installed: Installed<Kind>? = none,
  pub readonly sides: Sides<Kind>,
  pub readonly shapes: Shapes<Kind>,
  pub readonly pending: Pending<Kind>? = none,
}

pub inline fn Profile.new(settings: Settings) -> Profile<Kind> {
  Profile.blank(settings.tiers.map(tier => Estimate { cost: tier.cost, size: tier.size }))
}

// With no estimates, it allocates nothing, and is only fit to be thrown away.
pub inline fn Profile.blank(take estimates: List<Estimate> = []) -> Profile<Kind> {
  Profile {
    estimates,
    inputs: Inputs.new(),
    failures: Failures.new(),
    sides: Sides.new(),
    shapes: Shapes.new(),
  }
}

pub fn Profile.estimate(self, tier: Positive) -> edit Estimate {
  @estimates.get(tier - 1) else panic("an item has an estimate for each tier")
}

pub fn Profile.tier(self) -> Int { @installed?.version.tier else 0 }

// The room that all of the item's versions take up.
pub fn Profile.size(self) -> Int { Int(@installed?.size else 0) + @sides.total_size }

pub fn Profile.side_count(self) -> Size { @sides.count() }

pub fn Profile.footprint(self) -> Footprint {
  Footprint { size: @size(), side_count: @side_count() }
}

// The slots that have a version.
pub fn Profile.slots(self) -> List<Slot<Kind>> {
  claim every slot: Slot<Kind> { result.has(slot) == (@installed_in(slot) is not none) }
  claim result.all_distinct(slot => slot) and result.size <= 1 + @side_count()

  var slots = @sides.shapes().map(shape => Slot<Kind>.side(shape))
  if @installed is not none { slots.push(:main) }
  slots
}

pub fn Profile.installed_in(self, slot: Slot<Kind>) -> read Installed<Kind>? {
  match slot {
    :main => try @installed
    :side(shape) => @sides.get(shape)
  }
}

pub fn Profile.size_in(self, slot: Slot<Kind>) -> Size { @installed_in(slot)?.size else 0 }

// There's none for a shape that isn't counted.
fn Profile.account_in(self, slot: Slot<Kind>) -> edit Account? {
  match slot {
    :main => @account
    :side(shape) => (try @shapes.tally(shape)).account
  }
}

// The recent work that a version in this slot is judged by.
pub fn Profile.heat_in(self, slot: Slot<Kind>) -> Amount { @account_in(slot)?.heat else 0 }

// The side version that a use would run: its shape's, unless the main one holds and is as fast.
fn Profile.side_to_run(self, shape: [Kind], settings: Settings) -> read Version<Kind>? {
  proved require @has_tiers_of(settings)
  claim (result is not none) == @runs_side(shape, settings)
  claim if result is some(side) { @sides.get(shape)?.version == side }

  side = (try @sides.get(shape)).version
  if @installed is some(main)
      and main.version.saving(settings) >= side.saving(settings)
      and main.version.can_run(shape) {
    return none
  }

  side
}

// Forgets a slot's shape, unless it was used recently, or has a side version installed or pending.
pub fn Profile.release(edit self, slot: Slot<Kind>) {
  claim identical(self, Profile { ..old self, shapes: @shapes })
  claim @shapes.have_gained_nothing(old @shapes)

  :side(shape) = slot else return
  is_pending = @pending is some(pending) and pending.slot == slot
  if not is_pending and @sides.get(shape) is none { @shapes.release(shape) }
}

// Takes in one use.
internal inline fn Profile.record_use(
  edit self,
  kinds: [Kind],
  work: u32,
  settings: Settings,
) -> Run<Kind> {
  proved require @is_sound(settings)
  spec is_main = not (old self).runs_side(kinds, settings)
  spec has_caught_up = (old self).has_nothing_to_gain((old @failures).retreat_tier(), settings)
  claim never panics except [count_one, add_to]
  claim @is_sound(settings)
  claim result.is_side == not is_main
  claim if is_main {
    result.tier == @tier() and @inputs.latest_are(kinds) and @inputs.uses == old @inputs.uses + 1
  } else {
    @sides.get(kinds) is some(side)
      and side.version.holds_for(kinds)
      and result.tier == side.version.tier
  }

  claim @has_only_lost(old self, result.dropped)
  claim result.dropped.has(:main)
    == (is_main and old @installed is some(was) and not was.version.holds_for(kinds))
  claim every slot: Slot<Kind> {
    result.dropped.has(slot)
      == (is_main
        and (old self).installed_in(slot) is some(was)
        and (old self).shares_a_break(was.version, kinds))
  }

  claim @awaits_same_as(old self)
  claim if old @pending is some(was) and @pending is some(now) {
    now.is_stale == (was.is_stale or (is_main and (old self).shares_a_break(was.version, kinds)))
      and (was.slot is not :main
        or now.is_stale == (was.is_stale or (is_main and not was.version.holds_for(kinds))))
  }

  claim every assumption: Assumption<Kind> {
    has_failed =
      is_main and (old self).main_relies_on(assumption) and not assumption.holds_for(kinds)
    @failures.count(assumption)
      == (old @failures).count(assumption) + if has_failed { 1 } else { 0 }
  }

  claim has_caught_up or @failures.is_as_strict_as(old @failures)
  claim if result.dropped.has(:main) and old @installed is some(lost) {
    @failures.only_allow_rest_of(lost.version, kinds)
  }

  claim if is_main
      and (old self).wanted() is some(was)
      and was.slot is :main
      and not was.version.holds_for(kinds) {
    @failures.only_allow_rest_of(was.version, kinds)
  }

  claim @failures.lately()
    == if is_main and (old self).is_broken_by(kinds) {
      some(Lately.failed)
    } else if has_caught_up {
      none
    } else {
      (old @failures).lately_with_a_use()
    }

  spec added = if is_main { work } else { 0 }
  claim @account.heat == old @account.heat + added
    and @account.credit == old @account.credit + added
  claim every shape: List<Kind> {
    @shapes.credit(shape) <= (old @shapes).credit(shape) + if shape == kinds { work } else { 0 }
  }

  claim identical(@estimates, old @estimates) and @has_given_estimate == old @has_given_estimate

  @review_retreat(settings)
  if settings.shape_limit > 0 { @count_shape(kinds, work, settings.shape_limit) }

  // A use that runs a side version breaks nothing, and earns nothing for a main one.
  if @side_to_run(kinds, settings)?.tier is some(tier) {
    @failures.note_use()
    return Run { tier, is_side: true, dropped: [] }
  }

  dropped = @record_main_use(kinds, work)
  @inputs.reset_steady_waits(edit @failures, settings)
  Run { tier: @tier(), is_side: false, dropped }
}

// Counts a use for its shape, whichever version runs it.
fn Profile.count_shape(edit self, shape: [Kind], work: u32, shape_limit: Positive) {
  claim identical(self, Profile { ..old self, shapes: @shapes })
  claim every other: List<Kind> {
    @shapes.credit(other) <= (old @shapes).credit(other) + if other == shape { work } else { 0 }
  }

  if @shapes.count_use(shape, work, shape_limit) is some(displaced) { @release(:side(displaced)) }
}

// Takes in a use that doesn't run a side version, and returns the versions that it cost the item.
fn Profile.record_main_use(edit self, kinds: [Kind], work: u32) -> List<Slot<Kind>> {
  claim @inputs.latest_are(kinds) and @inputs.uses == old @inputs.uses + 1
  claim @failures.retreat_tier() <= max(
    (old @failures).retreat_tier(),
    max((old self).tier(), old @pending?.version.tier else 0),
  )
  claim result.has(:main)
    == (old @installed is some(installed) and not installed.version.holds_for(kinds))
  claim identical(@installed, if result.has(:main) { none } else { old @installed })
  claim @has_only_lost(old self, result)
  claim every slot: Slot<Kind> {
    result.has(slot)
      == ((old self).installed_in(slot) is some(was)
        and (old self).shares_a_break(was.version, kinds))
  }

  claim @awaits_same_as(old self)
  claim if old @pending is some(was) and @pending is some(now) {
    now.is_stale == (was.is_stale or (old self).shares_a_break(was.version, kinds))
  }

  claim @shapes.have_gained_nothing(old @shapes)

  claim every assumption: Assumption<Kind> {
    @failures.count(assumption)
      == (old @failures).count(assumption)
        + if (old self).main_relies_on(assumption) and not assumption.holds_for(kinds) {
          1
        } else {
          0
        }
  }

  claim @failures.is_as_strict_as(old @failures)
  claim if result.has(:main) and old @installed is some(lost) {
    @failures.only_allow_rest_of(lost.version, kinds)
  }

  claim if (old self).wanted() is some(was)
      and was.slot is :main
      and not was.version.holds_for(kinds) {
    @failures.only_allow_rest_of(was.version, kinds)
  }

  claim @failures.lately()
    == if (old self).is_broken_by(kinds) {
      some(Lately.failed)
    } else {
      (old @failures).lately_with_a_use()
    }

  claim @account.heat == old @account.heat + work and @account.credit == old @account.credit + work
  claim identical(@estimates, old @estimates) and @has_given_estimate == old @has_given_estimate

  claim every settings: Settings {
    if (old self).is_well_founded(settings) { @is_well_founded(settings) }
  }

  @account.add(work)
  @inputs.observe(kinds)
  @failures.note_use()

  prove every settings: Settings {
    if (old self).is_well_founded(settings) { @upgrade_only_adds() and @assumes_one_kind_each() }
  }

  // What's relied on and still holds would still be proposed.
  prove every settings: Settings {
    every assumption: Assumption<Kind> {
      if (old self).is_well_founded(settings)
          and @main_relies_on(assumption)
          and assumption.holds_for(kinds) {
        @inputs.supports(assumption, @failures, settings)
      }
    }
  }

  var failed = Set<Assumption<Kind>>()
  is_demoted = @break_main(edit failed, assumption => not assumption.holds_for(kinds))

  if failed.is_empty() { return [] }
  var dropped = @break_sides(failed)
  if is_demoted { dropped.push(:main) }
  dropped
}

// Returns the versions that it cost the item.
pub fn Profile.record_break(edit self, broken: Assumption<Kind>) -> List<Slot<Kind>> {
  claim @has_only_lost(old self, result)
  claim every slot: Slot<Kind> {
    result.has(slot)
      == ((old self).installed_in(slot) is some(was) and was.version.assumptions.has(broken))
  }

  claim @awaits_same_as(old self)
  claim if old @pending is some(was) and @pending is some(now) {
    now.is_stale == (was.is_stale or was.version.assumptions.has(broken))
  }

  claim @shapes.have_gained_nothing(old @shapes)
  claim @failures.retreat_tier() <= max(
    (old @failures).retreat_tier(),
    max((old self).tier(), old @pending?.version.tier else 0),
  )
  claim every assumption: Assumption<Kind> {
    @failures.count(assumption)
      == (old @failures).count(assumption)
        + if (old self).relies_on(assumption) and assumption == broken { 1 } else { 0 }
  }

  claim @failures.is_as_strict_as(old @failures)
  claim if result.has(:main) and old @installed is some(lost) {
    every assumption: Assumption<Kind> {
      if assumption == broken or not lost.version.assumptions.has(assumption) {
        @failures.rules_out(assumption, lost.version.tier)
      }
    }
  }

  claim if (old self).wanted() is some(was)
      and was.slot is :main
      and was.version.assumptions.has(broken) {
    every assumption: Assumption<Kind> {
      if assumption == broken or not was.version.assumptions.has(assumption) {
        @failures.rules_out(assumption, was.version.tier)
      }
    }
  }

  spec is_retreating = (old self).main_relies_on(broken) or (old @failures).lately() is not none
  claim @failures.lately()
    == if is_retreating and (old self).relies_on(broken) {
      some(Lately.failed)
    } else {
      (old @failures).lately()
    }

  claim if not (old self).main_relies_on(broken) { @failures.hold_back_as(old @failures) }

  claim every settings: Settings {
    if (old self).is_well_founded(settings) { @is_well_founded(settings) }
  }

  @inputs.interrupt(broken)
  var failed = Set<Assumption<Kind>>()
  is_demoted = @break_main(edit failed, assumption => assumption == broken)
  if failed.is_empty() {
    is_being_prepared =
      @pending is some(pending) and not pending.is_stale and pending.version.assumptions.has(broken)
    if not is_being_prepared and not @sides.assume(broken) { return [] }
    @failures.add_for_sides(broken)
    failed.add(broken)
  }

  var dropped = @break_sides(failed)
  if is_demoted { dropped.push(:main) }
  dropped
}

// Gives up on the main version and a main preparation, if they have a broken assumption. It counts
// those as failures and puts them in `broken`, and returns whether the item was demoted.
fn Profile.break_main(
  edit self,
  edit broken: Set<Assumption<Kind>>,
  is_broken: pure fn(Assumption<Kind>) -> Bool,
) -> Bool {
  proved require broken.is_empty()
  spec spoils = (old self).wanted() is some(was)
    and was.slot is :main
    and any assumption in was.version.assumptions { is_broken(assumption) }
  claim identical(self, Profile {
    ..old self,
    installed: @installed,
    pending: @pending,
    failures: @failures,
  })

  claim every assumption: Assumption<Kind> {
    broken.has(assumption) == ((old self).main_relies_on(assumption) and is_broken(assumption))
  }

  claim result
    == (old @installed is some(lost)
      and any assumption in lost.version.assumptions { is_broken(assumption) })
  claim identical(@installed, if result { none } else { old @installed })
  claim @awaits_same_as(old self)
  claim if old @pending is some(was) and @pending is some(now) {
    now.is_stale == (was.is_stale or spoils)
  }

  claim broken.is_empty() == not (result or spoils)
  claim if result or spoils {
    @failures.lately() is some(:failed)
  } else {
    identical(@failures, old @failures)
  }

  claim @failures.retreat_tier() <= max(
    (old @failures).retreat_tier(),
    max((old self).tier(), old @pending?.version.tier else 0),
  )

  // A failure doubles the wait for its input, which nothing that's left assumes anything about.
  claim every settings: Settings {
    rest_are_supported = every assumption: Assumption<Kind> {
      if (old self).main_relies_on(assumption) and not is_broken(assumption) {
        @inputs.supports(assumption, old @failures, settings)
      }
    }

    if rest_are_supported
        and (old self).upgrade_only_adds()
        and (old self).assumes_one_kind_each() {
      @is_well_founded(settings)
    }
  }

  // An assumption fails once, even if both versions have it.
  is_demoted =
    @installed is some(installed) and installed.version.add_broken(edit broken, is_broken)
  is_spoiled = @pending is some(pending)
    and pending.slot is :main
    and not pending.is_stale
    and pending.version.add_broken(edit broken, is_broken)
  if not is_demoted and not is_spoiled { return false }

  @failures.add_all(broken)
  if is_demoted and @installed.take() is some(lost) { @failures.retreat_from(lost.version, broken) }
  if is_spoiled and edit @pending is some(spoiled) {
    spoiled.is_stale = true
    @failures.retreat_from(spoiled.version, broken)
  }

  is_demoted
}

// Gives up on each side version or preparation that has an assumption which has just failed.
// Returns those that were installed.
fn Profile.break_sides(edit self, failed: Set<Assumption<Kind>>) -> List<Slot<Kind>> {
  claim identical(self, Profile { ..old self, pending: @pending, sides: @sides, shapes: @shapes })
  claim @has_only_lost(old self, result) and not result.has(:main)
  claim every shape: List<Kind> {
    result.has(:side(shape))
      == ((old @sides).get(shape) is some(was) and was.version.has_any(failed))
  }

  claim @awaits_same_as(old self)
  claim if old @pending is some(was) and @pending is some(now) {
    now.is_stale == (was.is_stale or (was.slot is not :main and was.version.has_any(failed)))
  }

  claim @shapes.have_gained_nothing(old @shapes)
  claim every settings: Settings {
    if (old self).is_well_founded(settings) { @is_well_founded(settings) }
  }

  if edit @pending is some(pending)
      and pending.slot is :side(shape)
      and not pending.is_stale
      and pending.version.has_any(failed) {
    @shapes.restart(shape)
    pending.is_stale = true
  }

  dropped = @sides.remove_broken(failed)
  for slot in dropped {
    if slot is :side(shape) { @shapes.restart(shape) }
    @release(slot)
  }

  dropped
}

// Ends a retreat if what the item runs, even its plain form, is as fast as any version that it
// could be offered up to the tier that broke. It would otherwise wait for one that never comes.
fn Profile.review_retreat(edit self, settings: Settings) {
  proved require @has_tiers_of(settings)
  claim identical(self, Profile { ..old self, failures: @failures })
  claim @has_tiers_of(settings)
  claim if (old self).is_well_founded(settings) { @is_well_founded(settings) }
  claim every assumption: Assumption<Kind> {
    @failures.count(assumption) == (old @failures).count(assumption)
  }

  claim if (old self).has_nothing_to_gain((old @failures).retreat_tier(), settings) {
    @failures.retreat_tier() == 0
  } else {
    identical(@failures, old @failures)
  }

  lost = @failures.retreat_tier()
  if lost == 0 { return }
  assumption_count = @inputs.proposal_size(@failures, settings)
  for tier in max(@tier(), 1)..=lost {
    if @gain(tier, assumption_count, settings) > 0 { return }
  }

  @failures.recover_at(lost)
}

pub fn Profile.cool(edit self) {
  claim @is_cooled(old self)
  claim every settings: Settings {
    if (old self).is_well_founded(settings) { @is_well_founded(settings) }
  }

  @account.cool()
  @shapes.cool()
  @failures.end_half_life()
}

// All that `cool` would change in an idle item that has just been cooled or retired.
pub fn Profile.age_retreat(edit self) { @failures.end_half_life() }

// All that `record_break` would change in an idle item.
pub fn Profile.interrupt(edit self, broken: Assumption<Kind>) { @inputs.interrupt(broken) }

// Whether the item has nothing to be remembered for, apart from any failures.
pub fn Profile.is_idle(self) -> Bool {
  claim if result { @is_bare() }

  @account.heat == 0
    and @installed is none
    and @pending is none
    and not @has_given_estimate
    and @side_count() == 0
    and @shapes.are_cold()
}

// Starts the item afresh, except for its failures and a pending preparation, which goes stale.
pub fn Profile.retire(edit self, settings: Settings) {
  claim @size() == 0 and @side_count() == 0 and @is_idle() == (@pending is none)
  claim if (old self).is_sound(settings) { @is_sound(settings) }

  if edit @pending is some(pending) { (pending.is_stale, pending.is_retired) = (true, true) }
  self = Profile { ..Profile<Kind>.new(settings), failures: @failures, pending: @pending }
}

internal fn Profile.set_estimate(edit self, tier: Positive, cost: Size, size: Size) {
  proved require tier <= @estimates.size

  @revise_estimate(tier, cost, size)
  @has_given_estimate = true
}

fn Profile.revise_estimate(edit self, tier: Positive, cost: Size, size: Size) {
  proved require tier <= @estimates.size
  claim identical(self, Profile {
    ..old self,
    estimates: @estimates,
    account: @account,
    shapes: @shapes,
  })

  claim @estimates == (old @estimates).with_item_at(tier - 1, Estimate { cost, size })
  claim @account.has_work_of(old @account) and @shapes.have_gained_nothing(old @shapes)

  @estimate(tier) = Estimate { cost, size }
  @account.forget_lost_bid(tier)
  @shapes.forget_lost_bids(tier)
}

// What the main version saves over the plain form, for each unit of work.
fn Profile.saving(self, settings: Settings) -> Amount {
  proved require @tier() <= settings.tiers.size

  (@installed else return 0).version.saving(settings)
}

// The same, for whatever a use of this shape would run.
fn Profile.saving_for(self, shape: [Kind], settings: Settings) -> Amount {
  proved require @has_tiers_of(settings)
  claim result == @exact_saving_for(shape, settings)

  if @side_to_run(shape, settings) is some(side) { return side.saving(settings) }
  if @installed is some(main) and main.version.can_run(shape) { @saving(settings) } else { 0 }
}

// What a slot's version is expected to save, if the work to come equals the recent work.
internal fn Profile.worth(self, slot: Slot<Kind>, settings: Settings) -> Amount {
  proved require @has_tiers_of(settings)
  claim result == @exact_worth(slot, settings)

  savings_over((@installed_in(slot) else return 0).version.saving(settings), @heat_in(slot))
}

// What a version in this slot would save over what's run without it, for each unit of work, or 0 if
// it's no faster.
internal fn Profile.gain_in(
  self,
  slot: Slot<Kind>,
  version: Version<Kind>,
  settings: Settings,
) -> Amount {
  proved require @has_tiers_of(settings) and version.tier <= settings.tiers.size

  match slot {
    :main => @gain(version.tier, version.assumptions.size, settings)
    :side(shape) => max(version.saving(settings) - @saving_for(shape, settings), 0)
  }
}

// The same, for a main version that hasn't been drawn up.
fn Profile.gain(self, tier: Positive, assumption_count: Size, settings: Settings) -> Amount {
  proved require @has_tiers_of(settings) and tier <= settings.tiers.size

  max(tier_at(settings, tier).saving_with(assumption_count) - @saving(settings), 0)
}

// The highest tier up to `highest` that would repay its preparation, and its gain. It's for a
// shape's side version, or with no shape, for the main one. There's none while a preparation is
// pending.
internal inline fn Profile.best_offer(
  self,
  shape: [Kind]?,
  highest: Int,
  settings: Settings,
) -> (Positive, Amount)? {
  proved require @has_tiers_of(settings) and highest <= settings.tiers.size
  claim if result is some((tier, _)) { tier <= highest }

  kinds = shape else return @best_main_offer(highest, settings)
  @best_side_offer(kinds, highest, settings)
}

inline fn Profile.best_main_offer(self, highest: Int, settings: Settings) -> (Positive, Amount)? {
  proved require @has_tiers_of(settings) and highest <= settings.tiers.size
  claim if result is some((tier, _)) { tier <= highest }
  claim if result is some((tier, gain)) {
    gain == @next_gain(tier, settings) and @is_due(tier, settings)
  }

  claim every tier: Int {
    if tier <= highest and @is_due(tier, settings) { result is some((best, _)) and best >= tier }
  }

  if @pending is not none { return none }
  for tier in reverse max(@tier(), 1)..=highest {
    if @repaying_gain(tier, settings) is some(gain) { return (tier, gain) }
  }

  none
}

// The next main version's gain, if the work since the last request would have repaid preparing it.
fn Profile.repaying_gain(self, tier: Positive, settings: Settings) -> Amount? {
  proved require @has_tiers_of(settings) and tier <= settings.tiers.size

  claim (result is not none) == @would_repay(tier, settings)
  claim if result is some(gain) { gain == @next_gain(tier, settings) }

  specializes = tier_at(settings, tier).specializes()
  if specializes and not @inputs.are_known(settings) { return none }
  assumption_count = if specializes { @inputs.proposal_size(@failures, settings) } else { 0 }
  gain = @gain(tier, assumption_count, settings)
  if @account.repays(gain, @estimate(tier).cost) { gain } else { none }
}

// No side version is offered during a retreat.
fn Profile.best_side_offer(
  self,
  shape: [Kind],
  highest: Int,
  settings: Settings,
) -> (Positive, Amount)? {
  proved require @has_tiers_of(settings) and highest <= settings.tiers.size

  // This shows that the caller's loop ends. As part of the next claim, it would have each user's
  // `stet add` prove all of the policy's claims again, which takes over a minute.
  claim if result is some((tier, _)) { tier <= highest }
  claim if result is some((tier, gain)) {
    count = @failures.count_below_limit(shape, shape.size, settings)
    @pending is none
      and @failures.retreat_tier() == 0
      and settings.tiers[tier - 1].specializes()
      and count > 0
      and gain
        == settings.tiers[tier - 1].saving
          + settings.tiers[tier - 1].saving_per_assumption * count
          - @exact_saving_for(shape, settings)
      and gain > 0
      and gain * @shapes.credit(shape) >= @estimates[tier - 1].cost
  }

  if @pending is not none or @failures.retreat_tier() > 0 { return none }
  tally = try @shapes.tally(shape)
  assumption_count = try @failures.side_proposal_size(shape, tally.uses, settings)
  saving = @saving_for(shape, settings)
  for tier in reverse (@sides.get(shape)?.version.tier else 1)..=highest {
    next = tier_at(settings, tier)
    gain = max(next.saving_with(assumption_count) - saving, 0)
    if next.specializes() and tally.account.repays(gain, @estimate(tier).cost) {
      return (tier, gain)
    }
  }

  none
}

// The version that a slot would get at this tier.
internal fn Profile.next_version(
  self,
  slot: Slot<Kind>,
  tier: Positive,
  settings: Settings,
) -> Version<Kind> {
  proved require tier <= settings.tiers.size

  if not tier_at(settings, tier).specializes() { return Version { tier, assumptions: [] } }
  assumptions = match slot {
    :main => @inputs.proposal(@failures, settings)
    :side(shape) => @failures.side_proposal(shape, settings)
  }

  Version { tier, assumptions }
}

pub fn Profile.allows_bid(self, slot: Slot<Kind>, tier: Positive) -> Bool {
  @account_in(slot) is some(account) and account.allows_bid(tier)
}

pub fn Profile.postpone_bid(edit self, slot: Slot<Kind>, tier: Positive) {
  claim identical(self, Profile { ..old self, account: @account, shapes: @shapes })
  claim @account.has_work_of(old @account) and @shapes.have_credit_of(old @shapes)

  if edit @account_in(slot) is some(account) { account.postpone_bid(tier) }
}

pub fn Profile.begin(edit self, id: Int, take slot: Slot<Kind>, take version: Version<Kind>) {
  claim identical(self, Profile {
    ..old self,
    pending: some(Pending { id, slot: old slot, version: old version }),
    account: @account,
    shapes: @shapes,
  })

  claim @account.heat == old @account.heat and @account.credit == 0
  claim every shape: List<Kind> { @shapes.credit(shape) == 0 }

  @pending = Pending { id, slot, version }
  @account.spend_credit()
  @shapes.spend_credit()
}

internal fn Profile.finish(edit self, tier: Positive, cost: Size, size: Size) {
  proved require tier <= @estimates.size

  if @pending.take()?.is_retired == false { @revise_estimate(tier, cost, size) }
}

// What was wasted is added to the tier's price, so a tier that keeps failing is tried ever less. If
// that isn't given, a preparation that was still wanted counts as having wasted the whole price.
internal fn Profile.abandon(edit self, tier: Positive, wasted: Size?) {
  proved require tier <= @estimates.size

  pending = @pending.take() else return
  if pending.is_retired { return }
  edit price = @estimate(tier).cost
  if wasted is some(given) {
    add_to(edit price, given)
  } else if not pending.is_stale {
    add_to(edit price, max(price, 1))
  }
}

internal fn Profile.install(edit self, slot: Slot<Kind>, take installed: Installed<Kind>) {
  proved require @size() - @size_in(slot) + installed.size <= 1 << 56
  claim never panics
  claim @size() == (old self).size() - (old self).size_in(slot) + old installed.size
  claim @has_installed(old self, slot, old installed)
  claim (old self).side_count() <= @side_count() <= (old self).side_count() + 1

  match slot {
    :main => {
      @failures.recover_at(installed.version.tier)
      @installed = installed
    }
    :side(shape) => @sides.put(shape, installed)
  }
}

pub fn Profile.uninstall(edit self, slot: Slot<Kind>) {
  claim never panics
  claim @size() == (old self).size() - (old self).size_in(slot)
  claim @side_count() <= (old self).side_count()
  claim @shapes.have_gained_nothing(old @shapes)

  match slot {
    :main => @installed = none
    :side(shape) => @sides.remove(shape)
  }

  @release(slot)
}

// Whether all that the policy claims of each item holds for this one.
pub spec fn Profile.is_sound(self, settings: Settings) -> Bool {
  @has_tiers_of(settings)
    and @has_valid_sides(settings)
    and @keeps_limit(settings.failure_limit)
    and @is_well_founded(settings)
}

// Whether the item's versions, retreat and estimates are for the tiers that these settings have.
pub spec fn Profile.has_tiers_of(self, settings: Settings) -> Bool {
  @estimates.size == settings.tiers.size
    and @tier() <= settings.tiers.size
    and (@pending?.version.tier else 0) <= settings.tiers.size
    and @failures.retreat_tier() <= settings.tiers.size
    and every shape: List<Kind> {
      (@sides.get(shape)?.version.tier else 0) <= settings.tiers.size
    }
}

spec fn Profile.exact_saving(self, slot: Slot<Kind>, settings: Settings) -> Int {
  @installed_in(slot)?.version.exact_saving(settings) else 0
}

pub spec fn Profile.exact_worth(self, slot: Slot<Kind>, settings: Settings) -> Int {
  @exact_saving(slot, settings) * @heat_in(slot)
}

// Whether a use would run its shape's side version.
pub spec fn Profile.runs_side(self, shape: [Kind], settings: Settings) -> Bool {
  side = @sides.get(shape) else return false
  main = @installed else return true
  not main.version.holds_for(shape)
    or main.version.exact_saving(settings) < side.version.exact_saving(settings)
}

// What the fastest version that could run a use of this shape saves, for each unit of work.
pub spec fn Profile.exact_saving_for(self, shape: [Kind], settings: Settings) -> Int {
  main = if @installed is some(installed) and installed.version.holds_for(shape) {
    @exact_saving(:main, settings)
  } else {
    0
  }

  side = @sides.get(shape)?.version else return main
  max(main, side.exact_saving(settings))
}

// What the next main version would save over the installed one, for each unit of work.
pub spec fn Profile.next_gain(self, tier: Int, settings: Settings) -> Int {
  next = settings.tiers.get(tier - 1) else return 0
  assumption_count = @inputs.count_proposed(@failures, settings)
  next.saving + next.saving_per_assumption * assumption_count - @exact_saving(:main, settings)
}

// Whether no version that the item could be offered up to this tier is faster than what it runs.
pub spec fn Profile.has_nothing_to_gain(self, highest: Int, settings: Settings) -> Bool {
  every tier: Int {
    if @tier() <= tier <= highest { @next_gain(tier, settings) <= 0 }
  }
}

spec fn Profile.would_repay(self, tier: Int, settings: Settings) -> Bool {
  next = settings.tiers.get(tier - 1) else return false
  estimate = @estimates.get(tier - 1) else return false
  gain = @next_gain(tier, settings)
  (not next.specializes() or @inputs.are_known(settings))
    and gain > 0
    and gain * @account.credit >= estimate.cost
}

// Whether the item has earned a version at this tier, if there's room for it.
pub spec fn Profile.is_due(self, tier: Int, settings: Settings) -> Bool {
  @pending is none and tier >= max(@tier(), 1) and @would_repay(tier, settings)
}

pub spec fn Profile.is_cooled(self, before: Profile<Kind>) -> Bool {
  @agrees_with(before)
    and @failures.are_aged(before.failures)
    and @account.heat == before.account.heat / 2
    and @account.credit == before.account.credit / 2
    and every shape: List<Kind> { @shapes.credit(shape) == before.shapes.credit(shape) / 2 }
}

pub spec fn Profile.with_aged_retreat(self) -> Profile<Kind> {
  Profile { ..self, failures: @failures.aged() }
}

pub spec fn Profile.only_differs_in_inputs(self, before: Profile<Kind>) -> Bool {
  identical(self, Profile { ..before, inputs: @inputs })
}

// Whether the item has no work, version, preparation or estimate from the user.
pub spec fn Profile.is_bare(self) -> Bool {
  @account.heat == 0
    and @account.credit == 0
    and @installed is none
    and @pending is none
    and not @has_given_estimate
    and @side_count() == 0
    and @size() == 0
    and every shape: List<Kind> { @sides.get(shape) is none and @shapes.credit(shape) == 0 }
}

// Whether a change left alone the item's versions and estimates.
pub spec fn Profile.agrees_with(self, before: Profile<Kind>) -> Bool {
  identical(@installed, before.installed)
    and identical(@sides, before.sides)
    and identical(@pending, before.pending)
    and @has_estimates_of(before)
}

// Whether nothing has changed but the record of which bids were lost.
pub spec fn Profile.has_only_lost_bids_since(self, before: Profile<Kind>) -> Bool {
  @agrees_with(before)
    and identical(@failures, before.failures)
    and identical(@inputs, before.inputs)
    and @account.has_work_of(before.account)
    and @shapes.have_credit_of(before.shapes)
}

pub spec fn Profile.has_estimates_of(self, before: Profile<Kind>) -> Bool {
  @has_given_estimate == before.has_given_estimate and identical(@estimates, before.estimates)
}

// A preparation that's pending, and hasn't gone stale.
spec fn Profile.wanted(self) -> Pending<Kind>? {
  pending = try @pending
  if pending.is_stale { none } else { pending }
}

// Whether the main version has an assumption, or a main preparation that's still wanted does.
pub spec fn Profile.main_relies_on(self, assumption: Assumption<Kind>) -> Bool {
  (@installed is some(installed) and installed.version.assumptions.has(assumption))
    or (@wanted() is some(pending)
      and pending.slot is :main
      and pending.version.assumptions.has(assumption))
}

// The same, for versions and preparations of either sort.
pub spec fn Profile.relies_on(self, assumption: Assumption<Kind>) -> Bool {
  (@installed is some(installed) and installed.version.assumptions.has(assumption))
    or (@wanted() is some(pending) and pending.version.assumptions.has(assumption))
    or @sides.rely_on(assumption)
}

// Whether a use with these kinds would break the main version or a main preparation.
pub spec fn Profile.is_broken_by(self, kinds: [Kind]) -> Bool {
  (@installed is some(installed) and not installed.version.holds_for(kinds))
    or (@wanted() is some(pending)
      and pending.slot is :main
      and not pending.version.holds_for(kinds))
}

// Whether this version has an assumption that such a use would break in one of those.
pub spec fn Profile.shares_a_break(self, version: Version<Kind>, kinds: [Kind]) -> Bool {
  any assumption in version.assumptions {
    @main_relies_on(assumption) and not assumption.holds_for(kinds)
  }
}

// Whether these versions are gone, each named once, and the rest are as they were.
pub spec fn Profile.has_only_lost(self, before: Profile<Kind>, dropped: [Slot<Kind>]) -> Bool {
  dropped.all_distinct(slot => slot)
    and @size() <= before.size()
    and @side_count() <= before.side_count()
    and (not dropped.is_empty()
      or (@size() == before.size() and @side_count() == before.side_count()))
    and identical(@installed, if dropped.has(:main) { none } else { before.installed })
    and every shape: List<Kind> {
      if dropped.has(:side(shape)) {
        @sides.get(shape) is none
      } else {
        identical(@sides.get(shape), before.sides.get(shape))
      }
    }
}

// Whether the same preparation is pending, if any, though it may have gone stale.
spec fn Profile.awaits_same_as(self, before: Profile<Kind>) -> Bool {
  if before.pending is some(was) {
    @pending is some(now) and identical(now, Pending { ..was, is_stale: now.is_stale })
  } else {
    @pending is none
  }
}

// Whether each side version and preparation holds for its shape, and the settings allow for one.
pub spec fn Profile.has_valid_sides(self, settings: Settings) -> Bool {
  (every shape: List<Kind> {
    if @sides.get(shape) is some(side) {
      settings.shape_limit > 0 and side.version.holds_for(shape)
    }
  })
    and if @pending is some(pending) and pending.slot is :side(shape) {
      settings.shape_limit > 0 and pending.version.holds_for(shape)
    } else {
      true
    }
}

// Whether a version that has just been prepared is fit to install.
pub spec fn Profile.can_take(
  self,
  slot: Slot<Kind>,
  version: Version<Kind>,
  settings: Settings,
) -> Bool {
  @pending is none
    and version.tier <= settings.tiers.size
    and (every assumption in version.assumptions {
      @failures.count(assumption) < settings.failure_limit
    })
    and match slot {
      :main => every assumption in version.assumptions {
        @inputs.supports(assumption, @failures, settings)
      }
      :side(shape) => settings.shape_limit > 0 and version.holds_for(shape)
    }
}

// Whether this version has been put in a slot, and nothing else has changed but that a main one may
// have ended a retreat.
pub spec fn Profile.has_installed(
  self,
  before: Profile<Kind>,
  slot: Slot<Kind>,
  installed: Installed<Kind>,
) -> Bool {
  match slot {
    :main => identical(self, Profile {
      ..before,
      installed: some(installed),
      failures: before.failures.recovered_at(installed.version.tier),
    })
    :side(shape) => identical(self, Profile { ..before, sides: @sides })
      and every other: List<Kind> {
        if other == shape {
          @sides.get(other) is some(now) and identical(now, installed)
        } else {
          identical(@sides.get(other), before.sides.get(other))
        }
      }
  }
}

// Whether no assumption has failed more than `limit` times, and none that's relied on as often.
pub spec fn Profile.keeps_limit(self, limit: Int) -> Bool {
  every assumption: Assumption<Kind> {
    @failures.count(assumption) + (if @relies_on(assumption) { 1 } else { 0 }) <= limit
  }
}

// Whether all that main versions rely on would still be proposed, so that an upgrade which has any
// assumptions has all of the installed version's.
pub spec fn Profile.is_well_founded(self, settings: Settings) -> Bool {
  @upgrade_only_adds() and every assumption: Assumption<Kind> {
    if @main_relies_on(assumption) { @inputs.supports(assumption, @failures, settings) }
  }
}

// Whether the main version and a main preparation assume at most one kind for each input.
spec fn Profile.assumes_one_kind_each(self) -> Bool {
  every a: Assumption<Kind> {
    every b: Assumption<Kind> {
      if @main_relies_on(a) and @main_relies_on(b) and a.input == b.input { a == b }
    }
  }
}

spec fn Profile.upgrade_only_adds(self) -> Bool {
  if @installed is some(installed) and @wanted() is some(pending) and pending.slot is :main {
    pending.version.assumptions.is_empty() or every assumption in installed.version.assumptions {
      pending.version.assumptions.has(assumption)
    }
  } else {
    true
  }
}
