import hotpath { Assumption, NotPending, Policy, Request, Settings, Tier }
import random
import ./model { Model }

const item_count = 5
const input_count = 3
const kind_count = 3

// The policy and the model side by side, with the requests that are being worked on and the rest.
type Run {
  policy: Policy<Int, Int>,
  model: Model,
  open: List<Request<Int, Int>> = [],
  closed: List<Request<Int, Int>> = [],
  // Counts what has happened, so that the test can tell that it reached each case.
  seen: Map<Text, Int> = Map(),
}

// The tiers come in any order, and any of their figures may be 0.
fn random_settings(edit rng: random.Rng) -> Settings {
  tiers = List.filled_by(1 + rng.below(3), _ => Tier {
    saving: u32(rng.below(8)),
    saving_per_assumption: u32(rng.below(4)),
    cost: rng.below(40),
    size: rng.below(6),
  })

  Settings {
    tiers,
    size_budget: rng.below(14),
    stable_uses: 1 + rng.below(3),
    failure_limit: 1 + rng.below(3),
    half_life: 1 + rng.below(100),
  }
}

fn Run.record_use(edit self, item: Int, kinds: [Int], work: u32) {
  advice = @policy.record_use(item, kinds, work)
  expect (advice.tier, advice.is_demoted, advice.request?.version)
    == @model.record_use(item, kinds, work)
  if advice.is_demoted { @seen.increment("demoted") }
  if advice.request is some(request) { @open.push(request) }
}

fn Run.answer(edit self, edit rng: random.Rng) {
  if @open.is_empty() { return }
  request = @open.remove(rng.below(@open.size))
  (cost, size) = (rng.below(40), rng.below(8))
  if rng.below(8) == 0 {
    @policy.abandon(request, cost)
    @model.abandon(request.item, cost)
  } else {
    outcome = @policy.finish(request, cost, size)
    expect outcome == @model.finish(request.item, cost, size)
    @seen.increment(match outcome {
      :installed(evicted) => "evicted {min(evicted.size, 2)}"
      :stale => "stale"
      :no_room => "no room"
    })
  }

  @closed.push(request)
}

fn Run.compare(edit self) {
  expect @policy.total_size == @model.total_size() and @policy.item_count() == @model.items.size
  expect @policy.total_size <= @model.settings.size_budget
  for request in @open {
    expect @policy.is_pending(request)
    expect @policy.is_wanted(request) == (@model.items[request.item].pending?.is_stale == false)
  }

  // This includes the items that the model has never seen or has forgotten.
  for item in 0..item_count {
    installed = @model.items.get(item)?.installed
    expect @policy.installed(item) == installed?.version
    expect @policy.installed_size(item) == (installed?.size else 0)
    expect @open.count(request => request.item == item) <= 1
    @compare_failures(item)
  }
}

// Looks at every assumption, so that a failure that's counted for the wrong one is noticed too.
fn Run.compare_failures(edit self, item: Int) {
  for input in 0..input_count {
    for kind in 0..kind_count {
      assumption = Assumption<Int> { input, kind }
      count = @model.items.get(item)?.failed.count(failure => failure == assumption) else 0
      expect @policy.failures(item, assumption) == count and count <= @model.settings.failure_limit
      if count == @model.settings.failure_limit { @seen.increment("at the limit") }
    }
  }
}

// Inputs mostly keep their kinds, or hardly any assumption would live long enough to be tested.
fn compare_run(seed: u64) -> Map<Text, Int> {
  var rng = random.new(seed)
  settings = random_settings(edit rng)
  var run = Run { policy: Policy.new(settings), model: Model { settings } }
  var usual_kinds = List.filled(item_count, List.filled(input_count, 0))
  for _ in 0..400 {
    (item, input, kind) =
      (rng.below(1 + rng.below(item_count)), rng.below(input_count), rng.below(kind_count))
    match rng.below(100) {
      0..=59 => run.record_use(item, usual_kinds[item], u32(1 + rng.below(3)))
      60..=61 => run.record_use(item, usual_kinds[item][..input], u32(1 + rng.below(50)))
      62..=69 => usual_kinds[item][input] = kind
      70..=91 => run.answer(edit rng)
      92..=95 => {
        broken = Assumption<Int> { input, kind }
        expect run.policy.record_break(item, broken).has(:main)
          == run.model.record_break(item, broken)
      }
      96 => {
        run.policy.retire(item)
        run.model.retire(item)
      }
      97 => {
        (tier, cost, size) = (1 + rng.below(settings.tiers.size), rng.below(40), rng.below(8))
        run.policy.set_estimate(item, tier, cost, size)
        run.model.set_estimate(item, tier, cost, size)
      }
      else => if rng.choice(run.closed) is some(request) {
        expect run.policy.finish(request, 0, 0) fails NotPending {}
        expect run.policy.abandon(request, 100) fails NotPending {}
      }
    }

    run.compare()
  }

  run.seen
}

test "it agrees with a plain model" (seed: u64) { _ = compare_run(seed) }

test "the comparison reaches every outcome" {
  var seen = Set<Text>()
  for seed in 0..40 { seen.extend(compare_run(u64(seed)).keys()) }
  expect seen.keys().sorted()
    == ["at the limit", "demoted", "evicted 0", "evicted 1", "evicted 2", "no room", "stale"]
}
