// Several tasks share one policy, and prepare versions while the others keep using the same items.
import hotpath { Advice, Outcome, Policy, Request, Settings, Tier, Version }
import tasks

const size_budget = 5

// An engine that keeps its own record of its versions, from nothing but what the policy tells it.
type Engine {
  policy: Policy<Int, Int>,
  versions: Map<Int, Version<Int>> = Map(),
  // The kind of each use since the item's pending preparation began.
  kinds_while_preparing: Map<Int, List<Int>> = Map(),
  outcomes: List<Outcome<Int, Int>> = [],
}

shared port SharedEngine = Engine { run, finish, outcomes_so_far }

fn Engine.run(edit self, item: Int, kind: Int) -> Request<Int, Int>? {
  Advice { tier, is_demoted, request, .. } = @policy.record_use(item, [kind])
  if is_demoted { expect @versions.swap_remove(item) is not none }
  expect tier == (@versions.get(item)?.tier else 0)
  if @versions.get(item) is some(version) {
    expect version.assumptions.all(assumed => assumed.kind == kind)
  }

  if edit @kinds_while_preparing.get(item) is some(kinds) { kinds.push(kind) }
  if request is not none { expect @kinds_while_preparing.put(item, []) is none }
  request
}

fn Engine.finish(edit self, request: Request<Int, Int>) {
  kinds = @kinds_while_preparing.swap_remove(request.item) else panic("it was asked for")
  has_broken = request.version.assumptions.any(assumed => kinds.any(kind => kind != assumed.kind))
  outcome = @policy.finish(request, cost: 10, size: request.version.tier) catch _ {
    panic("it's pending")
  }

  expect (outcome is :stale) == has_broken
  if outcome is :installed(evicted) {
    for key in evicted { expect @versions.swap_remove(key.item) is not none }
    @versions[request.item] = request.version
  }

  expect @versions.values().sum(version => version.tier) <= size_budget
  @outcomes.push(outcome)
}

fn Engine.outcomes_so_far(self) -> List<Outcome<Int, Int>> { @outcomes }

fn new_engine() -> Engine {
  tiers: List<Tier> = [
    Tier { saving: 2, cost: 10, size: 1 },
    Tier { saving: 4, saving_per_assumption: 4, cost: 20, size: 2 },
  ]

  Engine { policy: Policy.new(Settings { tiers, size_budget, stable_uses: 2, half_life: 50 }) }
}

fn work(worker: Int) {
  for turn in 0..60 {
    if SharedEngine.run((worker + turn) % 4, turn / 10 % 2) is some(request) {
      _ = tasks.sleep(1ms * (3 + worker * 3))
      SharedEngine.finish(request)
    }

    _ = tasks.sleep(1ms)
  }
}

test "the rules hold however the tasks interleave" with SharedEngine = new_engine() {
  simulate(() => { _ = tasks.map_index(4, work) })
}

test "some of those preparations are installed, and some go stale"
    with SharedEngine = new_engine() {
  _ = tasks.map_index(4, work)
  outcomes = SharedEngine.outcomes_so_far()
  expect outcomes.any(outcome => outcome is :installed(_)) and outcomes.has(:stale)
}
