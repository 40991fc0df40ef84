// One item with two tiers, and a record of all that the policy says about its uses.
import hotpath { Advice, Assumption, Outcome, Policy, Request, Settings, Slot, Tier }

pub type Kind = number | text | date

pub const usual_settings = Settings {
  tiers: [
    Tier { saving: 20, cost: 2000, size: 100 },
    Tier { saving: 30, saving_per_assumption: 60, cost: 10_000, size: 800 },
  ],
  size_budget: 10_000,
  shape_limit: 4,
}

pub const without_sides = Settings { ..usual_settings, shape_limit: 0 }

pub data Trial {
  policy: Policy<Text, Kind>,
  uses: Int = 0,
  // Each request so far, in a form such as "385: tier 2 side (number), 0=number".
  requests: List<Text> = [],
  demotions: List<Int> = [],
  side_runs: Int = 0,
}

pub fn Trial.new(settings: Settings = usual_settings) -> Trial {
  Trial { policy: Policy.new(settings) }
}

// Uses the item "a", and leaves any request pending.
pub fn Trial.use(edit self, kinds: [Kind], work: u32 = 1) -> ignorable Advice<Text, Kind> {
  @uses += 1
  advice = @policy.record_use("a", kinds, work)
  if advice.is_demoted { @demotions.push(@uses) }
  if advice.is_side { @side_runs += 1 }
  if advice.request is some(request) { @requests.push("{@uses}: {describe(request)}") }
  advice
}

// Finishes a request with its tier's own cost and size.
pub fn Trial.finish(edit self, request: Request<Text, Kind>) -> Outcome<Text, Kind> {
  tier = @policy.settings.tiers[request.version.tier - 1]
  @policy.finish(request, tier.cost, tier.size)
}

// Goes on up to the use numbered `last`, and installs each version as soon as it's asked for.
pub fn Trial.run_to(edit self, last: Int, kinds_of: fn(Int) -> List<Kind>, work: u32 = 1) {
  while @uses < last {
    request = @use(kinds_of(@uses + 1), work).request else continue
    expect @finish(request) is :installed([])
  }
}

pub fn Trial.failures(self, input: Size, kind: Kind) -> Int {
  @policy.failures("a", assume(input, kind))
}

// Returns the versions that were dropped.
pub fn Trial.report_break(edit self, input: Size, kind: Kind) -> List<Slot<Kind>> {
  @policy.record_break("a", assume(input, kind))
}

pub fn assume(input: Size, kind: Kind) -> Assumption<Kind> { Assumption { input, kind } }

pub fn alternating(use: Int) -> List<Kind> {
  if use % 2 == 1 { [:number] } else { [:text] }
}

fn describe(request: Request<Text, Kind>) -> Text {
  var text = "tier {request.version.tier} " + match request.slot {
    :main => "main"
    :side(shape) => "side ({shape.map(kind => "{kind}").join(", ")})"
  }

  for assumption in request.version.assumptions { text += ", {assumption.input}={assumption.kind}" }
  text
}
