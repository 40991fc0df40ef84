// Compares the policy with the plain model on random histories.
import hotpath { Assumption, NotPending, Policy, Request, Settings, SideVersion, Slot, Tier }
import random
import ./model { Model }

const item_count = 5
const input_count = 3
const kind_count = 3

// What now and then happens in a history, besides its ordinary calls.
type Event = new_budget | steady_spell | lull

// The policy and the model side by side, with the requests that are being worked on and the rest.
type Run {
  policy: Policy<Int, Int>,
  model: Model,
  rng: random.Rng,
  open: List<Request<Int, Int>> = [],
  closed: List<Request<Int, Int>> = [],
  // Counts what has happened, so that the test can tell that it reached each case.
  seen: Map<Text, Int> = Map(),
}

// The tiers come in any order, and any of their figures may be 0.
fn random_settings(edit rng: random.Rng, shape_limit: Size) -> Settings {
  tiers = List.filled_by(1 + rng.below(3), _ => Tier {
    saving: u32(rng.below(8)),
    saving_per_assumption: u32(rng.below(4)),
    cost: rng.below(40),
    size: rng.below(6),
  })

  Settings {
    tiers,
    size_budget: rng.below(14),
    stable_uses: 1 + rng.below(3),
    failure_limit: 1 + rng.below(3),
    half_life: 1 + rng.below(100),
    shape_limit,
  }
}

fn Run.record_use(edit self, item: Int, kinds: [Int], work: u32) {
  advice = @policy.record_use(item, kinds, work)
  answer = @model.record_use(item, kinds, work)
  expect (
    advice.tier,
    advice.is_side,
    advice.is_demoted,
    advice.request?.slot,
    advice.request?.version,
  )
    == (
      answer.tier,
      answer.is_side,
      answer.dropped.has(:main),
      answer.asked?.slot,
      answer.asked?.version,
    )
  @compare_drops("a use", advice.dropped, answer.dropped)
  if advice.is_side { @seen.increment("side run") }
  if advice.is_demoted { @seen.increment("demoted") }
  if advice.request is some(request) { @open.push(request) }
}

// They may be named in any order.
fn Run.compare_drops(edit self, cause: Str, dropped: [Slot<Int>], expected: [Slot<Int>]) {
  expect dropped.size == expected.size and Set.of(dropped) == Set.of(expected)
  if dropped.any(slot => slot is not :main) { @seen.increment("side dropped by {cause}") }
}

fn Run.answer(edit self) {
  if @open.is_empty() { return }
  request = @open.remove(@rng.below(@open.size))
  (cost, size) = (@rng.below(40), @rng.below(8))
  choice = @rng.below(8)
  if choice == 0 {
    @policy.abandon(request, cost)
    @model.abandon(request.item, cost)
  } else if choice == 1 {
    @policy.abandon(request)
    @model.abandon(request.item, none)
  } else {
    outcome = @policy.finish(request, cost, size)
    expect outcome == @model.finish(request.item, cost, size)
    if outcome is :installed(evicted) and evicted.any(key => key.item == request.item) {
      @seen.increment("evicted its own")
    }

    sort = if request.slot is :main { "" } else { "side " }
    @seen.increment(
      sort + match outcome {
        :installed(evicted) => "evicted {min(evicted.size, 2)}"
        :stale => "stale"
        :no_room => "no room"
      }
    )
  }

  @closed.push(request)
}

// Repeats one use for about as long as it takes to bring a wait back.
fn Run.stay_steady(edit self, item: Int, kinds: [Int]) {
  @record_use(item, kinds, 1)
  doublings = @model.items.get(item)?.doubled.size else 0
  for _ in 0..1000 * @model.settings.stable_uses - @rng.below(4) {
    @record_use(item, kinds, u32(@rng.below(2)))
    if @rng.below(100) == 0 { @answer() }
  }

  left = @model.items.get(item)?.doubled.size else 0
  if left < doublings { @seen.increment("wait went back") }
  if left > 0 { @seen.increment("wait stayed doubled") }
}

// Takes away an item's versions, and then lets it rest for anything from a moment until it's cold.
fn Run.have_a_lull(edit self, item: Int) {
  while not @open.is_empty() { @answer() }
  if @rng.below(2) == 0 {
    @compare_drops("retiring", @policy.retire(item), @model.retire(item))
  } else {
    for size_budget in [0, @model.settings.size_budget] { @set_size_budget(size_budget) }
  }

  half_lives = if @rng.below(2) == 0 { 1 } else { 10 }
  for _ in 0..@rng.below(half_lives * @model.settings.half_life) { @record_use(item_count, [], 0) }
  @compare()
}

fn Run.set_size_budget(edit self, size_budget: Size) {
  evicted = @policy.set_size_budget(size_budget)
  expect evicted == @model.set_size_budget(size_budget)
  @seen.increment("budget evicted {min(evicted.size, 2)}")
  if evicted.any(key => key.slot is not :main) { @seen.increment("budget evicted a side version") }
  if evicted.any(key => @open.any(request => request.key() == key)) {
    @seen.increment("budget evicted what's being upgraded")
  }
}

fn Run.compare(edit self) {
  expect @policy.settings == @model.settings
  expect @policy.total_size == @model.total_size() and @policy.item_count() == @model.items.size
  expect @policy.total_size <= @model.settings.size_budget
  for request in @open {
    expect @policy.is_pending(request)
    expect @policy.is_wanted(request) == (@model.items[request.item].pending?.is_stale == false)
  }

  // This includes the items that the model has never seen or has forgotten.
  for item in 0..item_count {
    versions = @model.items.get(item)?.installed.values() else []
    sides = versions.filter_map(each => if each.slot is :side(shape) {
      SideVersion<Int> { shape, version: each.version, size: each.size }
    } else {
      none
    })

    expect @policy.side_versions(item).sorted_by(side => side.shape)
      == sides.sorted_by(side => side.shape)
    installed = versions.first_where(each => each.slot is :main)
    expect @policy.installed(item) == installed?.version
    expect @policy.installed_size(item) == (installed?.size else 0)
    expect @open.count(request => request.item == item) <= 1
    @compare_failures(item)
  }
}

// Looks at every assumption, so that a failure that's counted for the wrong one is noticed too.
fn Run.compare_failures(edit self, item: Int) {
  for input in 0..input_count {
    for kind in 0..kind_count {
      assumption = Assumption<Int> { input, kind }
      count = @model.items.get(item)?.failed.count(failure => failure == assumption) else 0
      expect @policy.failures(item, assumption) == count and count <= @model.settings.failure_limit
      if count == @model.settings.failure_limit { @seen.increment("at the limit") }
    }
  }
}

// Makes one random call for an item, or gives one of its inputs another kind from now on.
fn Run.take_step(edit self, item: Int, edit kinds: List<Int>, input: Size, kind: Int) {
  match @rng.below(100) {
    0..=59 => @record_use(item, kinds, u32(@rng.below(5)))
    60..=61 => @record_use(item, kinds[..input], u32(@rng.below(51)))
    62..=69 => kinds[input] = kind
    70..=91 => @answer()
    92..=95 => {
      broken = Assumption<Int> { input, kind }
      dropped = @policy.record_break(item, broken)
      @compare_drops("a report", dropped, @model.record_break(item, broken))
    }
    96 => {
      dropped = @policy.retire(item)
      @compare_drops("retiring", dropped, @model.retire(item))
    }
    97 => {
      (tier, cost, size) =
        (1 + @rng.below(@model.settings.tiers.size), @rng.below(40), @rng.below(8))
      @policy.set_estimate(item, tier, cost, size)
      @model.set_estimate(item, tier, cost, size)
    }
    else => if @rng.choice(@closed) is some(request) {
      expect @policy.finish(request, 0, 0) fails NotPending {}
      expect @policy.abandon(request, 100) fails NotPending {}
    }
  }
}

fn Run.now_and_then(edit self, event: Event, item: Int, kinds: [Int]) {
  match event {
    :new_budget => if @rng.below(10) == 0 {
      @set_size_budget(@rng.below(20))
      @compare()
    }
    :steady_spell => if @rng.below(100) == 0 { @stay_steady(item, kinds) }
    :lull => if @rng.below(30) == 0 { @have_a_lull(item) }
  }
}

// Inputs mostly keep their kinds, or hardly any assumption would live long enough to be tested.
// If there are side versions, each item also goes back to shapes that it had before, and some runs
// have fewer items, so that one item's versions compete with each other.
fn compare_run(seed: u64, shape_limit: Size = 0, event: Event? = none) -> Map<Text, Int> {
  var rng = random.new(seed)
  settings = random_settings(edit rng, shape_limit)
  crowd = if shape_limit > 0 { 1 + rng.below(item_count) } else { item_count }
  var run = Run { policy: Policy.new(settings), model: Model { settings }, rng }
  var usual_kinds = List.filled(item_count, List.filled(input_count, 0))
  var other_kinds = List.filled(item_count, [[1, 0, 0], [0, 0, 2]].map(kinds => copy kinds[..]))
  for _ in 0..400 {
    item = run.rng.below(1 + run.rng.below(crowd))
    (input, kind) = (run.rng.below(input_count), run.rng.below(kind_count))
    if shape_limit > 0 and run.rng.below(2) == 0 {
      swap(edit usual_kinds[item], edit other_kinds[item][run.rng.below(1 + run.rng.below(2))])
    }

    if event is some(chosen) { run.now_and_then(chosen, item, usual_kinds[item][..=input]) }
    run.take_step(item, edit usual_kinds[item], input, kind)
    run.compare()
  }

  run.seen
}

// All that happens in this many runs, in alphabetical order.
fn outcomes_of(runs: Int, shape_limit: Size = 0, event: Event? = none) -> List<Text> {
  var seen = Set<Text>()
  for seed in 0..runs {
    seen.extend(compare_run(u64(seed), shape_limit, event).keys())
  }

  seen.keys().sorted()
}

test "the policy agrees with a plain model" (seed: u64) { _ = compare_run(seed) }

test "the model's random histories reach every outcome for a main version" {
  seen = outcomes_of(runs: 40)
  expect seen
    == ["at the limit", "demoted", "evicted 0", "evicted 1", "evicted 2", "no room", "stale"]
}

test "the policy agrees with the model when there are side versions" (seed: u64) {
  for shape_limit in 1..=4 { _ = compare_run(seed, shape_limit) }
}

test "the model's random histories reach every outcome for a side version" {
  seen = outcomes_of(runs: 200, shape_limit: 2)
  expect seen.has("evicted its own")
  expect seen.filter(outcome => outcome.starts_with("side ")) == [
    "side dropped by a report",
    "side dropped by a use",
    "side dropped by retiring",
    "side evicted 0",
    "side evicted 1",
    "side evicted 2",
    "side no room",
    "side run",
    "side stale",
  ]
}

test "the policy agrees with the model when the budget keeps changing" (seed: u64) {
  for shape_limit in 0..=2 { _ = compare_run(seed, shape_limit, event: :new_budget) }
}

test "the model's random histories reach every outcome of a new budget" {
  seen = outcomes_of(runs: 100, shape_limit: 2, event: :new_budget)
  expect seen.filter(outcome => outcome.starts_with("budget ")) == [
    "budget evicted 0",
    "budget evicted 1",
    "budget evicted 2",
    "budget evicted a side version",
    "budget evicted what's being upgraded",
  ]
}

test "the policy agrees with the model when inputs are steady for long spells" (seed: u64) {
  set_time_limit(120s)
  _ = compare_run(seed, shape_limit: Size(seed % 3), event: :steady_spell)
}

test "the model's random histories have steady spells that bring a wait back, and ones that don't" {
  seen = outcomes_of(runs: 10, event: :steady_spell)
  expect seen.has("wait went back") and seen.has("wait stayed doubled")
}

test "the policy agrees with the model when items go away and come back" (seed: u64) {
  for shape_limit in [0, 2] { _ = compare_run(seed, shape_limit, event: :lull) }
}
