// All that the policy knows about one item.
import ./settings { Settings }

// A faster form of an item.
pub data Version { tier: Int }

// A preparation that has been asked for, and hasn't been finished or abandoned.
pub data Pending { id: Int, version: Version }

// What the next preparation at one tier is expected to take.
pub data Estimate { cost: i128 }

pub type Profile {
  // The work since the last request, so that no use pays for two preparations.
  pub readonly credit: i128 = 0,
  pub readonly estimates: List<Estimate>,
  pub readonly installed: Version? = none,
  pub readonly pending: Pending? = none,
}

pub fn Profile.new(settings: Settings) -> Profile {
  Profile { estimates: settings.tiers.map(tier => Estimate { cost: tier.cost }) }
}

pub fn Profile.tier(self) -> Int { @installed?.tier else 0 }

pub fn Profile.add_work(edit self, work: u32) { @credit += work }

// What a version at this tier would save over the installed one, for each unit of work.
fn Profile.gain(self, tier: Int, settings: Settings) -> i128 {
  current = if @tier() == 0 { 0 } else { settings.tiers[@tier() - 1].saving }
  i128(settings.tiers[tier - 1].saving) - current
}

// The work to come is expected to equal the work since the last request.
pub fn Profile.would_repay(self, tier: Int, settings: Settings) -> Bool {
  gain = @gain(tier, settings)
  gain > 0 and gain * @credit >= @estimates[tier - 1].cost
}

pub fn Profile.begin(edit self, take pending: Pending) {
  @pending = pending
  @credit = 0
}

pub fn Profile.finish(edit self, take version: Version, cost: Size) {
  @pending = none
  @estimates[version.tier - 1] = Estimate { cost }
  @installed = version
}

// What was wasted is added to the tier's price, so a tier that keeps failing is tried ever less.
pub fn Profile.abandon(edit self, tier: Int, wasted: Size) {
  @pending = none
  @estimates[tier - 1].cost += wasted
}
