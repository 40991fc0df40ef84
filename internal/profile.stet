// All that the policy knows about one item.
import ./failures { Failures }
import ./inputs { Inputs }
import ./settings { Settings }
import ./version { Assumption, Version }

// A preparation that has been asked for, and hasn't been finished or abandoned.
pub data Pending<Kind: Key + Copy + Owned> {
  id: Int,
  version: Version<Kind>,
  // A stale preparation can't be installed. It stays pending, since its work may still be running.
  is_stale: Bool = false,
}

// It keeps the id of the request that it was prepared for.
pub data Installed<Kind: Key + Copy + Owned> { id: Int, version: Version<Kind>, size: Size }

// What the next preparation at one tier is expected to take.
pub data Estimate {
  cost: i128,
  size: Size,
  // The heat that the item needs before it bids again for room that it was refused.
  bid_heat: i128 = 0,
}

pub type Profile<Kind: Key + Copy + Owned> {
  // The item's recent work.
  pub readonly heat: i128 = 0,
  // The part of that since the last request, so that no use pays for two preparations.
  pub readonly credit: i128 = 0,
  pub readonly estimates: List<Estimate>,
  // Whether the user gave any of those, in which case they outlast the item's heat.
  has_given_estimate: Bool = false,
  pub readonly inputs: Inputs<Kind>,
  pub readonly failures: Failures<Kind>,
  pub readonly installed: Installed<Kind>? = none,
  pub readonly pending: Pending<Kind>? = none,
}

pub fn Profile.new(settings: Settings) -> Profile<Kind> {
  estimates = settings.tiers.map(tier => Estimate { cost: tier.cost, size: tier.size })
  Profile { estimates, inputs: Inputs.new(), failures: Failures.new() }
}

pub fn Profile.tier(self) -> Int { @installed?.version.tier else 0 }

pub fn Profile.size(self) -> Size { @installed?.size else 0 }

// Takes in one use, and returns whether it cost the item its installed version.
pub fn Profile.record_use(edit self, kinds: [Kind], work: u32) -> Bool {
  claim @inputs.latest_are(kinds)
  claim result == (old @installed is some(installed) and not installed.version.holds_for(kinds))
  claim identical(@installed, if result { none } else { old @installed })
  claim if old @pending is some(was) {
    @pending is some(now)
      and now.id == was.id
      and identical(now.version, was.version)
      and now.is_stale == (was.is_stale or not was.version.holds_for(kinds))
  } else {
    @pending is none
  }

  claim every assumption: Assumption<Kind> {
    @failures.count(assumption)
      == (old @failures).count(assumption)
        + if (old self).relies_on(assumption) and not assumption.holds_for(kinds) { 1 } else { 0 }
  }

  claim @failures.keeps_retreat(old @failures, @tier())
  claim if result and old @installed is some(lost) {
    every assumption: Assumption<Kind> {
      if not (lost.version.assumptions.has(assumption) and assumption.holds_for(kinds)) {
        @failures.rules_out(assumption, lost.version.tier)
      }
    }
  }

  claim if old @pending is some(was)
      and not was.is_stale
      and not was.version.holds_for(kinds)
      and @tier() < was.version.tier {
    every assumption: Assumption<Kind> {
      if not (was.version.assumptions.has(assumption) and assumption.holds_for(kinds)) {
        @failures.rules_out(assumption, was.version.tier)
      }
    }
  }

  claim @credit == old @credit + work and identical(@estimates, old @estimates)

  @heat += work
  @credit += work
  @inputs.observe(kinds)
  @break_assumptions(assumption => not assumption.holds_for(kinds))
}

// Returns whether it cost the item its installed version.
pub fn Profile.record_break(edit self, broken: Assumption<Kind>) -> Bool {
  claim every assumption: Assumption<Kind> {
    @failures.count(assumption)
      == (old @failures).count(assumption)
        + if (old self).relies_on(assumption) and assumption == broken { 1 } else { 0 }
  }

  claim @failures.keeps_retreat(old @failures, @tier())
  claim if result and old @installed is some(lost) {
    every assumption: Assumption<Kind> {
      if assumption == broken or not lost.version.assumptions.has(assumption) {
        @failures.rules_out(assumption, lost.version.tier)
      }
    }
  }

  claim if old @pending is some(was)
      and not was.is_stale
      and was.version.assumptions.has(broken)
      and @tier() < was.version.tier {
    every assumption: Assumption<Kind> {
      if assumption == broken or not was.version.assumptions.has(assumption) {
        @failures.rules_out(assumption, was.version.tier)
      }
    }
  }

  @inputs.interrupt(broken)
  @break_assumptions(assumption => assumption == broken)
}

// Gives up on each version that has a broken assumption. Returns whether one was installed.
fn Profile.break_assumptions(edit self, is_broken: pure fn(Assumption<Kind>) -> Bool) -> Bool {
  // An assumption fails once, even if both versions have it.
  var broken = Set<Assumption<Kind>>()
  is_demoted =
    @installed is some(installed) and installed.version.add_broken(edit broken, is_broken)
  is_spoiled = @pending is some(pending)
    and not pending.is_stale
    and pending.version.add_broken(edit broken, is_broken)
  if not is_demoted and not is_spoiled { return false }

  @failures.add_all(broken)
  if is_demoted and @uninstall() is some(lost) { @failures.retreat_from(lost.version, broken) }
  if is_spoiled and edit @pending is some(spoiled) {
    spoiled.is_stale = true
    @failures.retreat_from(spoiled.version, broken)
  }

  // If only an upgrade within a tier broke, then the more general version is installed already.
  @failures.recover_at(@tier())
  is_demoted
}

pub fn Profile.cool(edit self) {
  claim @agrees_with(old self) and @credit == old @credit / 2

  @heat /= 2
  @credit /= 2
  for edit estimate in @estimates { estimate.bid_heat = 0 }
}

// Failures are never forgotten, or an assumption could come back after reaching its limit.
pub fn Profile.can_be_forgotten(self) -> Bool {
  @heat == 0
    and @installed is none
    and @pending is none
    and @failures.is_empty()
    and not @has_given_estimate
}

// Starts the item afresh, except for its failures and a pending preparation, which goes stale.
pub fn Profile.retire(edit self, settings: Settings) {
  if edit @pending is some(pending) { pending.is_stale = true }
  self = Profile { ..Profile<Kind>.new(settings), failures: @failures, pending: @pending }
}

pub fn Profile.set_estimate(edit self, tier: Int, cost: Size, size: Size) {
  @estimates[tier - 1] = Estimate { cost, size }
  @has_given_estimate = true
}

// What the installed version saves over the plain form, for each unit of work.
fn Profile.saving(self, settings: Settings) -> i128 {
  version = (@installed else return 0).version
  settings.tiers[version.tier - 1].saving_with(version.assumptions.size)
}

// What the installed version is expected to save, if the work to come equals the recent work.
pub fn Profile.worth(self, settings: Settings) -> i128 {
  claim result == @exact_worth(settings)

  @saving(settings) * @heat
}

// What another version would save over the installed one, for each unit of work.
pub fn Profile.gain(self, tier: Int, assumption_count: Size, settings: Settings) -> i128 {
  settings.tiers[tier - 1].saving_with(assumption_count) - @saving(settings)
}

// The highest tier up to `highest` that would repay its preparation, and its gain. There's none
// while a preparation is pending.
pub fn Profile.best_offer(self, highest: Int, settings: Settings) -> (Int, i128)? {
  if @pending is not none { return none }
  for tier in reverse max(@tier(), 1)..=highest {
    if @repaying_gain(tier, settings) is some(gain) { return (tier, gain) }
  }

  none
}

// The gain of `next_version`, if the work since the last request would have repaid preparing it.
fn Profile.repaying_gain(self, tier: Int, settings: Settings) -> i128? {
  specializes = settings.tiers[tier - 1].specializes()
  if specializes and not @inputs.are_known(settings) { return none }
  assumption_count = if specializes { @inputs.proposal_size(@failures, settings) } else { 0 }
  gain = @gain(tier, assumption_count, settings)
  if gain > 0 and gain * @credit >= @estimates[tier - 1].cost { gain } else { none }
}

// The version that the item would get at this tier.
pub fn Profile.next_version(self, tier: Int, settings: Settings) -> Version<Kind> {
  specializes = settings.tiers[tier - 1].specializes()
  Version {
    tier,
    assumptions: if specializes { @inputs.proposal(@failures, settings) } else { [] },
  }
}

// A bid can look at every installed version, so one that lost isn't repeated on each use.
pub fn Profile.postpone_bid(edit self, tier: Int) {
  @estimates[tier - 1].bid_heat = @heat + @heat / 8
}

pub fn Profile.begin(edit self, id: Int, take version: Version<Kind>) {
  @pending = Pending { id, version }
  @credit = 0
}

pub fn Profile.finish(edit self, tier: Int, cost: Size, size: Size) {
  @pending = none
  @estimates[tier - 1] = Estimate { cost, size }
}

// What was wasted is added to the tier's price, so a tier that keeps failing is tried ever less.
pub fn Profile.abandon(edit self, tier: Int, wasted: Size) {
  @pending = none
  @estimates[tier - 1].cost += wasted
}

pub fn Profile.install(edit self, take installed: Installed<Kind>) {
  @failures.recover_at(installed.version.tier)
  @installed = installed
}

pub fn Profile.uninstall(edit self) -> ignorable Installed<Kind>? { @installed.take() }

pub spec fn Profile.exact_worth(self, settings: Settings) -> Int {
  version = @installed?.version else return 0
  tier = settings.tiers.get(version.tier - 1) else return 0
  (tier.saving + tier.saving_per_assumption * version.assumptions.size) * @heat
}

// Whether a change left alone all that the policy's rules are about.
pub spec fn Profile.agrees_with(self, before: Profile<Kind>) -> Bool {
  identical(@installed, before.installed)
    and identical(@pending, before.pending)
    and identical(@failures, before.failures)
}

// Whether the installed version has an assumption, or a preparation that's still wanted does.
pub spec fn Profile.relies_on(self, assumption: Assumption<Kind>) -> Bool {
  (@installed is some(installed) and installed.version.assumptions.has(assumption))
    or (@pending is some(pending)
      and not pending.is_stale
      and pending.version.assumptions.has(assumption))
}

// Whether no assumption has failed more than `limit` times, and none that's relied on as often.
pub spec fn Profile.keeps_limit(self, limit: Int) -> Bool {
  every assumption: Assumption<Kind> {
    @failures.count(assumption) + (if @relies_on(assumption) { 1 } else { 0 }) <= limit
  }
}
