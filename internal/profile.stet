// All that the policy knows about one item.
import ./failures { Failures }
import ./inputs { Inputs }
import ./settings { Settings }
import ./version { Assumption, Version }

// A preparation that has been asked for, and hasn't been finished or abandoned.
pub data Pending<Kind: Key + Copy + Owned> {
  id: Int,
  version: Version<Kind>,
  // A stale preparation can't be installed. It stays pending, since its work may still be running.
  is_stale: Bool = false,
}

// What the next preparation at one tier is expected to take.
pub data Estimate { cost: i128, size: Size }

pub type Profile<Kind: Key + Copy + Owned> {
  // The item's recent work.
  pub readonly heat: i128 = 0,
  // The part of that since the last request, so that no use pays for two preparations.
  pub readonly credit: i128 = 0,
  pub readonly estimates: List<Estimate>,
  pub readonly inputs: Inputs<Kind>,
  pub readonly failures: Failures<Kind>,
  pub readonly installed: Version<Kind>? = none,
  // The size of the installed version, or 0 if there's none.
  pub readonly size: Size = 0,
  pub readonly pending: Pending<Kind>? = none,
}

pub fn Profile.new(settings: Settings) -> Profile<Kind> {
  estimates = settings.tiers.map(tier => Estimate { cost: tier.cost, size: tier.size })
  Profile { estimates, inputs: Inputs.new(), failures: Failures.new() }
}

pub fn Profile.tier(self) -> Int { @installed?.tier else 0 }

// Takes in one use, and returns whether it cost the item its installed version.
pub fn Profile.record_use(edit self, kinds: [Kind], work: u32) -> Bool {
  @heat += work
  @credit += work
  @inputs.observe(kinds)
  @break_assumptions(assumption => not assumption.holds_for(kinds))
}

// Gives up on each version that has a broken assumption. Returns whether one was installed.
fn Profile.break_assumptions(edit self, is_broken: pure fn(Assumption<Kind>) -> Bool) -> Bool {
  // An assumption fails once, even if both versions have it.
  var broken = Set<Assumption<Kind>>()
  is_demoted = @installed is some(version) and version.add_broken(edit broken, is_broken)
  is_spoiled = @pending is some(pending)
    and not pending.is_stale
    and pending.version.add_broken(edit broken, is_broken)
  if not is_demoted and not is_spoiled { return false }

  @failures.add_all(broken)
  if is_demoted and @uninstall() is some(lost) { @failures.retreat_from(lost, broken) }
  if is_spoiled and edit @pending is some(spoiled) {
    spoiled.is_stale = true
    @failures.retreat_from(spoiled.version, broken)
  }

  // If only an upgrade within a tier broke, then the more general version is installed already.
  @failures.recover_at(@tier())
  is_demoted
}

pub fn Profile.cool(edit self) {
  @heat /= 2
  @credit /= 2
}

// Failures are never forgotten, or an assumption could come back after reaching its limit.
pub fn Profile.can_be_forgotten(self) -> Bool {
  @heat == 0 and @installed is none and @pending is none and @failures.is_empty()
}

// What the installed version saves over the plain form, for each unit of work.
fn Profile.saving(self, settings: Settings) -> i128 {
  version = @installed else return 0
  settings.tiers[version.tier - 1].saving_with(version.assumptions.size)
}

// The version to ask for at this tier, if it would repay its preparation. The work to come is
// expected to equal the work since the last request.
pub fn Profile.repaying_version(self, tier: Int, settings: Settings) -> Version<Kind>? {
  form = settings.tiers[tier - 1]
  if form.specializes() and not @inputs.are_known(settings) { return none }
  assumption_count = if form.specializes() { @inputs.proposal_size(@failures, settings) } else { 0 }
  gain = form.saving_with(assumption_count) - @saving(settings)
  if gain <= 0 or gain * @credit < @estimates[tier - 1].cost { return none }
  Version {
    tier,
    assumptions: if form.specializes() { @inputs.proposal(@failures, settings) } else { [] },
  }
}

pub fn Profile.begin(edit self, id: Int, take version: Version<Kind>) {
  @pending = Pending { id, version }
  @credit = 0
}

pub fn Profile.finish(edit self, tier: Int, cost: Size, size: Size) {
  @pending = none
  @estimates[tier - 1] = Estimate { cost, size }
}

// What was wasted is added to the tier's price, so a tier that keeps failing is tried ever less.
pub fn Profile.abandon(edit self, tier: Int, wasted: Size) {
  @pending = none
  @estimates[tier - 1].cost += wasted
}

pub fn Profile.install(edit self, take version: Version<Kind>, size: Size) {
  @failures.recover_at(version.tier)
  @installed = version
  @size = size
}

pub fn Profile.uninstall(edit self) -> ignorable Version<Kind>? {
  @size = 0
  @installed.take()
}
