import hotpath { Assumption, Outcome, Policy, Request, Version, VersionKey }

pub type Kind = int | float | text
pub type TestPolicy = Policy<Text, Kind>

// Uses an item until a preparation is asked for. Returns how many uses that took, and the request.
pub fn next_request(
  edit policy: TestPolicy,
  item: Text,
  kinds: [Kind] = [],
) -> (Int, Request<Text, Kind>) {
  for uses in 1..=10_000 {
    if policy.record_use(item, kinds).request is some(request) { return (uses, request) }
  }

  panic("nothing was asked for")
}

// Uses an item many times, and expects no preparation to be asked for.
pub fn use_quietly(edit policy: TestPolicy, item: Text, times: Int, kinds: [Kind] = []) {
  for _ in 0..times { expect policy.record_use(item, kinds).request is none }
}

// Uses an item until a version is asked for, and installs that at the cost that its tier expects.
pub fn promote(edit policy: TestPolicy, item: Text, kinds: [Kind] = []) -> ignorable Version<Kind> {
  (_, request) = next_request(edit policy, item, kinds)
  tier = policy.settings.tiers[request.version.tier - 1]
  expect policy.finish(request, tier.cost, tier.size) is :installed([])
  request.version
}

// The outcome of a version that evicts the main versions of these items.
pub fn evicting(items: [Text]) -> Outcome<Text, Kind> {
  :installed(items.map(item => VersionKey<Text, Kind> { item, slot: :main }))
}

pub fn assume(input: Size, kind: Kind) -> Assumption<Kind> { Assumption { input, kind } }
