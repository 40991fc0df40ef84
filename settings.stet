// What the user tells the policy when it's made. Only the size budget can be changed later.

pub type Positive = Int where it >= 1

// One faster form that an item can take. Savings and costs share a unit of the user's choice, such
// as nanoseconds.
pub data Tier {
  // What the form saves over the plain one, for each unit of work, with no assumptions.
  saving: u32,
  // What each assumption adds to that. If it's 0, this tier is given no assumptions.
  saving_per_assumption: u32 = 0,
  // What a preparation is expected to cost, until one has been reported for the item.
  cost: Size,
  // How large a version is expected to be, in the budget's unit, until one has been reported.
  size: Size,
}

pub fn Tier.specializes(self) -> Bool { @saving_per_assumption > 0 }

// What a version at this tier saves over the plain form, for each unit of work.
pub fn Tier.saving_with(self, assumption_count: Size) -> i128 {
  i128(@saving_per_assumption) * assumption_count + @saving
}

pub data Settings {
  // From the slowest to the fastest. The first is tier 1, since tier 0 is an item's plain form.
  tiers: List<Tier>,
  // The most that the sizes of all installed versions may add up to.
  size_budget: Size,
  // For how many uses in a row an input has to keep its kind before that's assumed.
  stable_uses: Positive = 20,
  // How many times an assumption may fail before it's never proposed for that item again.
  failure_limit: Positive = 3,
  // Each time this many uses have been reported, of all items together, past work counts for half.
  half_life: Positive = 100_000,
  // For how many of its most recently used shapes an item counts uses and work, so that they can
  // earn side versions. If it's 0, there are none.
  shape_limit: Size = 0,
}

internal fn tier_at(settings: Settings, tier: Positive) -> Tier {
  proved require tier <= settings.tiers.size

  settings.tiers.get(tier - 1) else panic("a version has one of the settings' tiers")
}
