// What the user tells the policy once, when it's made.

// One faster form that an item can take. Savings and costs share a unit of the user's choice, such
// as nanoseconds.
pub data Tier {
  // What the form saves over the plain one, for each unit of work.
  saving: u32,
  // What a preparation is expected to cost, until one has been reported for the item.
  cost: Size,
}

pub data Settings {
  // From the slowest to the fastest. The first is tier 1, since tier 0 is an item's plain form.
  tiers: List<Tier>,
}
