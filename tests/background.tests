// Several tasks share one policy, and prepare versions while the others keep using the same items.
import hotpath { Advice, Outcome, Policy, Request, Settings, Tier, Version, VersionKey }
import tasks

const first_budget = 5

type Key = VersionKey<Int, Int>

// An engine that keeps its own record of its versions, from nothing but what the policy tells it.
type Engine {
  policy: Policy<Int, Int>,
  size_budget: Size = first_budget,
  versions: Map<Key, Version<Int>> = Map(),
  // The kind of each use since the item's pending preparation began, unless it ran a side version.
  kinds_while_preparing: Map<Int, List<Int>> = Map(),
  // The kinds whose assumptions have failed in the main version since then.
  failed_while_preparing: Map<Int, List<Int>> = Map(),
  outcomes: List<Outcome<Int, Int>> = [],
  side_runs: Int = 0,
  budget_evictions: Int = 0,
}

shared port SharedEngine = Engine {
  run,
  finish,
  set_size_budget,
  outcomes_so_far,
  side_runs_so_far,
  budget_evictions_so_far,
}

fn Engine.run(edit self, item: Int, kind: Int) -> Request<Int, Int>? {
  Advice { tier, is_side, is_demoted, dropped, request } = @policy.record_use(item, [kind])
  expect is_demoted == dropped.has(:main)
  for slot in dropped {
    lost = @versions.swap_remove(Key { item, slot }) else panic("it was installed")
    if edit @failed_while_preparing.get(item) is some(failed) {
      failed.append(lost.assumptions.map(assumed => assumed.kind))
    }
  }

  key = Key { item, slot: if is_side { :side([kind]) } else { :main } }
  expect tier == (@versions.get(key)?.tier else 0)
  if @versions.get(key) is some(version) {
    expect version.assumptions.all(assumed => assumed.kind == kind)
  }

  if is_side {
    @side_runs += 1
  } else if edit @kinds_while_preparing.get(item) is some(kinds) {
    kinds.push(kind)
  }

  if request is not none {
    expect @kinds_while_preparing.put(item, []) is none
    @failed_while_preparing[item] = []
  }

  request
}

fn Engine.finish(edit self, request: Request<Int, Int>) {
  kinds = @kinds_while_preparing.swap_remove(request.item) else panic("it was asked for")
  failed = @failed_while_preparing.swap_remove(request.item) else panic("it was asked for")
  has_broken = request.version.assumptions.any(assumed => match request.slot {
    :main => kinds.any(kind => kind != assumed.kind)
    :side(_) => failed.has(assumed.kind)
  })

  outcome = @policy.finish(request, cost: 10, size: request.version.tier) catch _ {
    panic("it's pending")
  }

  expect (outcome is :stale) == has_broken
  if outcome is :installed(evicted) {
    for key in evicted { expect @versions.swap_remove(key) is not none }
    @versions[request.key()] = request.version
  }

  expect @versions.values().sum(version => version.tier) <= @size_budget
  @outcomes.push(outcome)
}

fn Engine.set_size_budget(edit self, size_budget: Size) {
  @size_budget = size_budget
  for key in @policy.set_size_budget(size_budget) {
    expect @versions.swap_remove(key) is not none
    @budget_evictions += 1
  }

  expect @versions.values().sum(version => version.tier) <= @size_budget
}

fn Engine.outcomes_so_far(self) -> List<Outcome<Int, Int>> { @outcomes }

fn Engine.side_runs_so_far(self) -> Int { @side_runs }

fn Engine.budget_evictions_so_far(self) -> Int { @budget_evictions }

fn new_engine(shape_limit: Size = 0) -> Engine {
  tiers: List<Tier> = [
    Tier { saving: 2, cost: 10, size: 1 },
    Tier { saving: 4, saving_per_assumption: 4, cost: 20, size: 2 },
  ]

  Engine {
    policy: Policy.new(Settings {
      tiers,
      size_budget: first_budget,
      stable_uses: 2,
      half_life: 50,
      shape_limit,
    }),
  }
}

fn work(worker: Int) {
  for turn in 0..60 {
    if SharedEngine.run((worker + turn) % 4, turn / 10 % 2) is some(request) {
      _ = tasks.sleep(1ms * (3 + worker * 3))
      SharedEngine.finish(request)
    }

    _ = tasks.sleep(1ms)
  }
}

test "a shared policy keeps its rules however the tasks interleave"
    with SharedEngine = new_engine() {
  simulate(() => { _ = tasks.map_index(4, work) })
}

test "tasks that share a policy have some preparations installed, and some go stale"
    with SharedEngine = new_engine() {
  _ = tasks.map_index(4, work)
  outcomes = SharedEngine.outcomes_so_far()
  expect outcomes.any(outcome => outcome is :installed(_)) and outcomes.has(:stale)
}

// Two items, whose uses have a different kind for each task.
fn work_with_own_kind(worker: Int) {
  for turn in 0..60 {
    if SharedEngine.run(turn / 15 % 2, (worker + turn / 20) % 3) is some(request) {
      _ = tasks.sleep(1ms * (1 + worker))
      SharedEngine.finish(request)
    }

    _ = tasks.sleep(1ms)
  }
}

test "a shared policy keeps its rules when there are side versions"
    with SharedEngine = new_engine(shape_limit: 3) {
  simulate(() => { _ = tasks.map_index(4, work_with_own_kind) })
}

test "tasks that share a policy and each have their own kind run some side versions"
    with SharedEngine = new_engine(shape_limit: 3) {
  _ = tasks.map_index(4, work_with_own_kind)
  expect SharedEngine.side_runs_so_far() > 0
}

// The last task keeps changing the budget while the others work.
fn work_or_change_budget(worker: Int) {
  if worker < 4 { return work_with_own_kind(worker) }
  for size_budget in [2, 8, 0, 5, 3, 6, 1, 4] {
    _ = tasks.sleep(8ms)
    SharedEngine.set_size_budget(Size(size_budget))
  }
}

test "a shared policy keeps its rules while one task changes the budget"
    with SharedEngine = new_engine(shape_limit: 3) {
  simulate(() => { _ = tasks.map_index(5, work_or_change_budget) })
}

test "a task that changes a shared policy's budget evicts some versions"
    with SharedEngine = new_engine(shape_limit: 3) {
  _ = tasks.map_index(5, work_or_change_budget)
  expect SharedEngine.budget_evictions_so_far() > 0
}
