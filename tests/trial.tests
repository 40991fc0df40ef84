// The harness for tests by example: a policy, and a record of what it says about the item "a".
import hotpath {
  Advice, Assumption, Outcome, Policy, Request, Settings, Slot, Tier, Version, VersionKey,
}

pub type Kind = number | text | date

pub const usual_settings = Settings {
  tiers: [
    Tier { saving: 20, cost: 2000, size: 100 },
    Tier { saving: 30, saving_per_assumption: 60, cost: 10_000, size: 800 },
  ],
  size_budget: 10_000,
  shape_limit: 4,
}

pub const without_sides = Settings { ..usual_settings, shape_limit: 0 }

pub data Trial {
  policy: Policy<Text, Kind>,
  // The uses that were made through the trial, of all items together.
  uses: Int = 0,
  // Each of "a"'s requests so far, in a form such as "385: tier 2 side (number), 0=number".
  requests: List<Text> = [],
  demotions: List<Int> = [],
  plain_uses: Int = 0,
  side_runs: Int = 0,
}

pub fn Trial.new(settings: Settings = usual_settings) -> Trial {
  Trial { policy: Policy.new(settings) }
}

// Uses an item, and leaves any request pending.
pub fn Trial.use_item(
  edit self,
  item: Text,
  kinds: [Kind],
  work: u32 = 1,
) -> ignorable Advice<Text, Kind> {
  @uses += 1
  advice = @policy.record_use(item, kinds, work)
  if item != "a" { return advice }
  if advice.is_demoted { @demotions.push(@uses) }
  if advice.tier == 0 { @plain_uses += 1 }
  if advice.is_side { @side_runs += 1 }
  if advice.request is some(request) { @requests.push("{@uses}: {describe(request)}") }
  advice
}

pub fn Trial.use(edit self, kinds: [Kind], work: u32 = 1) -> ignorable Advice<Text, Kind> {
  @use_item("a", kinds, work)
}

// Uses an item many times, and expects no preparation to be asked for.
pub fn Trial.use_quietly(edit self, item: Text, times: Int, kinds: [Kind] = [], work: u32 = 1) {
  for _ in 0..times { expect @use_item(item, kinds, work).request is none }
}

// Gives each use up to the one numbered `last` to a different new item.
pub fn Trial.idle_to(edit self, last: Int) {
  while @uses < last { @use_quietly("once {@uses}", 1, [:number]) }
}

// Uses an item until a preparation is asked for. Returns how many uses that took, and the request.
pub fn Trial.next_request(edit self, item: Text, kinds: [Kind] = []) -> (Int, Request<Text, Kind>) {
  for uses in 1..=10_000 {
    if @use_item(item, kinds).request is some(request) { return (uses, request) }
  }

  panic("nothing was asked for")
}

// Uses an item until a version is asked for, and installs that.
pub fn Trial.promote(edit self, item: Text, kinds: [Kind] = []) -> ignorable Version<Kind> {
  (_, request) = @next_request(item, kinds)
  expect @finish(request) is :installed([])
  request.version
}

// Finishes a request with its tier's own cost and size.
pub fn Trial.finish(edit self, request: Request<Text, Kind>) -> Outcome<Text, Kind> {
  tier = @policy.settings.tiers[request.version.tier - 1]
  @policy.finish(request, tier.cost, tier.size)
}

// Uses "a" up to the use numbered `last`, and installs each version as soon as it's asked for.
pub fn Trial.run_to(edit self, last: Int, kinds_of: fn(Int) -> List<Kind>, work: u32 = 1) {
  while @uses < last {
    request = @use(kinds_of(@uses + 1), work).request else continue
    expect @finish(request) is :installed([])
  }
}

pub fn Trial.failures(self, input: Size, kind: Kind) -> Int {
  @policy.failures("a", assume(input, kind))
}

// Returns the versions that were dropped.
pub fn Trial.report_break(edit self, input: Size, kind: Kind) -> List<Slot<Kind>> {
  @policy.record_break("a", assume(input, kind))
}

pub fn assume(input: Size, kind: Kind) -> Assumption<Kind> { Assumption { input, kind } }

pub fn main_of(item: Text) -> VersionKey<Text, Kind> { VersionKey { item, slot: :main } }

pub fn alternating(use: Int) -> List<Kind> {
  if use % 2 == 1 { [:number] } else { [:text] }
}

pub fn rarely_text(use: Int) -> List<Kind> {
  if use % 1000 == 0 { [:text] } else { [:number] }
}

fn describe(request: Request<Text, Kind>) -> Text {
  var text = "tier {request.version.tier} " + match request.slot {
    :main => "main"
    :side(shape) => "side ({shape.map(kind => "{kind}").join(", ")})"
  }

  for assumption in request.version.assumptions { text += ", {assumption.input}={assumption.kind}" }
  text
}
