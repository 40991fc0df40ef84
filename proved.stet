// The rules as a user meets them, across any number of calls. This file is only here for its
// proofs, and the package's users can't import it.
import ./amount { add_to, count_one, savings_over }
import ./hotpath {
  Assumption, Outcome, Policy, Positive, Request, Settings, Slot, Version, VersionKey, Work,
}

// Every call that can change a policy.
pub type Call =
  | record_use(Text, List<Int>, Work)
  | finish(Request<Text, Int>, Size, Size)
  | abandon(Request<Text, Int>, Size?)
  | record_break(Text, Assumption<Int>)
  | retire(Text)
  | set_estimate(Text, Int, Size, Size)
  | set_size_budget(Size)

// A call that's refused is passed over, as it would be by a user who caught its failure.
fn make_call(edit policy: Policy<Text, Int>, call: Call) {
  match call {
    :record_use(item, kinds, work) => _ = policy.record_use(item, kinds, work)
    :finish(request, cost, size) => _ = policy.finish(request, cost, size) catch _ { return }
    :abandon(request, cost) => policy.abandon(request, cost) catch _ { return }
    :record_break(item, assumption) => _ = policy.record_break(item, assumption)
    :retire(item) => policy.retire(item)
    :set_estimate(item, tier, cost, size) => policy.set_estimate(item, tier, cost, size) catch _ {
      return
    }
    :set_size_budget(size_budget) => _ = policy.set_size_budget(size_budget)
  }
}

// A use gets advice whatever its work is, from 0 to 2^32 - 1, unless a total reaches its limit.
pub fn use_any_work(edit policy: Policy<Text, Int>, item: Text, kinds: [Int], work: u32) {
  claim never panics except [count_one, add_to, savings_over]

  _ = policy.record_use(item, kinds, work)
}

// An assumption that has reached its limit isn't proposed, whatever has happened since.
pub fn propose_later(
  edit policy: Policy<Text, Int>,
  item: Text,
  assumption: Assumption<Int>,
  calls: [Call],
  kinds: [Int],
  work: Work,
) -> Bool {
  spec was_at_limit = (old policy).failures(item, assumption) >= old policy.settings.failure_limit
  claim if was_at_limit { not result }

  for call in calls {
    invariant if was_at_limit {
      policy.failures(item, assumption) >= policy.settings.failure_limit
    }

    make_call(edit policy, call)
  }

  policy.record_use(item, kinds, work).request is some(request)
    and request.version.assumptions.has(assumption)
}

// A main preparation isn't installed after a use broke it, whatever has happened since. A use that
// runs a side version breaks nothing.
pub fn finish_later(
  edit policy: Policy<Text, Int>,
  request: Request<Text, Int>,
  kinds: [Int],
  work: Work,
  calls: [Call],
  cost: Size,
  size: Size,
) -> Outcome<Text, Int> {
  spec is_broken = (old policy).is_pending(request)
    and request.slot is :main
    and not (old policy).runs_side(request.item, kinds)
    and not request.version.holds_for(kinds)
  claim if succeeds and is_broken { result is :stale }

  _ = policy.record_use(request.item, kinds, work)
  for call in calls {
    invariant if is_broken { policy.is_over(request) }

    make_call(edit policy, call)
  }

  policy.finish(request, cost, size)
}

// No preparation of either sort is installed after a call has counted a failure of one of its
// assumptions, whatever has happened since.
pub fn finish_after_failure(
  edit policy: Policy<Text, Int>,
  request: Request<Text, Int>,
  assumption: Assumption<Int>,
  failing_call: Call,
  calls: [Call],
  cost: Size,
  size: Size,
) -> ProofOnly<Bool> {
  claim if succeeds { result }

  spec was_pending = policy.is_pending(request)
  spec count = policy.failures(request.item, assumption)
  make_call(edit policy, failing_call)
  spec is_broken = was_pending
    and request.version.assumptions.has(assumption)
    and policy.failures(request.item, assumption) > count
  for call in calls {
    invariant if is_broken { policy.is_over(request) }

    make_call(edit policy, call)
  }

  outcome = policy.finish(request, cost, size)
  proof_only(not is_broken or outcome is :stale)
}

// A user who notes whether one item has been used in the current half-life, and has failed in it.
pub type Diary {
  policy: Policy<Text, Int>,
  item: Text,
  was_used: ProofOnly<Bool>,
  has_failed: ProofOnly<Bool>,
}
  // While the item retreats, the policy agrees.
  claim if @policy.lately(@item) is some(lately) {
    (lately is :failed) == @has_failed and (lately is :calm) == (@was_used and not @has_failed)
  }

pub fn Diary.new(take settings: Settings, take item: Text) -> Diary {
  Diary {
    policy: Policy.new(settings),
    item,
    was_used: proof_only(false),
    has_failed: proof_only(false),
  }
}

// Returns whether the call ended a half-life in which the item was used and had no failure.
pub fn Diary.make_call(edit self, call: Call) -> ProofOnly<Bool> {
  // No retreat outlasts such a half-life.
  claim if result {
    every assumption: Assumption<Int> { not @policy.rules_out(@item, assumption, 1) }
  }

  // Otherwise one only ends if the item catches up or reaches the tier that broke.
  claim @item == old @item and every assumption: Assumption<Int> {
    every tier: Int {
      if (old @policy).rules_out(@item, assumption, tier)
          and not @policy.rules_out(@item, assumption, tier) {
        result
          or (old @policy).has_nothing_to_gain(@item, tier)
          or (@policy.installed(@item)?.tier else 0) >= tier
      }
    }
  }

  spec was_used = @was_used or (call is :record_use(item, ..) and item == @item)
  spec has_failed = @has_failed or match call {
    :record_use(item, kinds, _) => item == @item and @policy.is_broken_by(item, kinds)
    :record_break(item, assumption) => item == @item and @policy.relies_on(item, assumption)
    else => false
  }

  make_call(edit @policy, call)
  spec has_ended = call is :record_use(..) and @policy.ended_half_life()
  @was_used = proof_only(was_used and not has_ended)
  @has_failed = proof_only(has_failed and not has_ended)
  proof_only(has_ended and was_used and not has_failed)
}

// After a use breaks a main version, whether that was installed or being prepared, the item is
// only offered its unbroken assumptions, whatever has happened since, until it reaches that tier,
// runs something as fast as any version that it could be offered on the way there, or has been used
// in a half-life that ended without a failure of it.
pub fn ask_after_break(
  edit diary: Diary,
  request: Request<Text, Int>,
  breaking_kinds: [Int],
  calls: [Call],
  kinds: [Int],
  work: Work,
) -> ProofOnly<Bool> {
  claim result

  spec item = diary.item
  spec lost = request.version
  spec var must_retreat = request.item == item
    and not lost.holds_for(breaking_kinds)
    and not diary.policy.runs_side(item, breaking_kinds)
    and ((diary.policy.is_wanted(request) and request.slot is :main)
      or diary.policy.installed(item) == lost)

  _ = diary.make_call(:record_use(request.item, breaking_kinds, work))
  for call in calls {
    invariant diary.item == item and if must_retreat { request.item == item }
    invariant every assumption: Assumption<Int> {
      is_left = lost.assumptions.has(assumption) and assumption.holds_for(breaking_kinds)
      if must_retreat and not is_left { diary.policy.rules_out(item, assumption, lost.tier) }
    }

    spec has_caught_up = diary.policy.has_nothing_to_gain(item, lost.tier)
    has_lapsed = diary.make_call(call)
    spec has_reached = (diary.policy.installed(item)?.tier else 0) >= lost.tier
    spec must_retreat = must_retreat and not (has_reached or has_caught_up or has_lapsed)
  }

  spec must_retreat = must_retreat and not diary.policy.has_nothing_to_gain(item, lost.tier)
  prove if must_retreat {
    any assumption in lost.assumptions { diary.policy.rules_out(item, assumption, lost.tier) }
  }

  var policy = copy diary.policy
  advice = policy.record_use(request.item, kinds, work)
  proof_only(
    if must_retreat and advice.request is some(next) {
      next.slot is :main and every assumption in next.version.assumptions {
        lost.assumptions.has(assumption) and assumption.holds_for(breaking_kinds)
      }
    } else {
      true
    }
  )
}

// An item that's below a tier has something to gain, if it saves less than that tier does with no
// assumptions. Its plain form saves 0.
pub proof fn still_has_a_gain(policy: Policy<Text, Int>, item: Text, tier: Positive) {
  require tier <= policy.settings.tiers.size

  claim if policy.installed(item) is some(version) {
    own = policy.settings.tiers[version.tier - 1].saving_with(version.assumptions.size)
    if version.tier < tier and own < policy.settings.tiers[tier - 1].saving {
      not policy.has_nothing_to_gain(item, tier)
    }
  } else if policy.settings.tiers[tier - 1].saving > 0 {
    not policy.has_nothing_to_gain(item, tier)
  }
}

// A main upgrade that can break has all of the installed version's assumptions. So if it breaks
// alone, what's left running is more general, and it can't outlast a break of the installed
// version.
pub proof fn upgrade_is_less_general(policy: Policy<Text, Int>, upgrade: Request<Text, Int>) {
  require policy.is_wanted(upgrade),
    upgrade.slot is :main,
    not upgrade.version.assumptions.is_empty()

  claim if policy.installed(upgrade.item) is some(version) {
    every assumption in version.assumptions { upgrade.version.assumptions.has(assumption) }
  }
}

// An item never has two different requests pending.
pub proof fn one_is_pending(
  policy: Policy<Text, Int>,
  a: Request<Text, Int>,
  b: Request<Text, Int>,
) {
  require policy.is_pending(a), policy.is_pending(b), a.item == b.item

  claim a == b
}

// No assumption fails more often than its limit, and one at its limit isn't in use.
pub proof fn limit_is_kept(
  policy: Policy<Text, Int>,
  item: Text,
  slot: Slot<Int>,
  assumption: Assumption<Int>,
) {
  claim policy.failures(item, assumption) <= policy.settings.failure_limit
  claim if policy.installed(item, slot) is some(version) and version.assumptions.has(assumption) {
    policy.failures(item, assumption) < policy.settings.failure_limit
  }
}

// With a shape limit of 0, no side version is ever installed or pending.
pub proof fn no_sides_by_default(policy: Policy<Text, Int>, request: Request<Text, Int>) {
  require policy.settings.shape_limit == 0, request.slot is :side(_)

  claim policy.installed(request.item, request.slot) is none and not policy.is_pending(request)
}

data Held { version: Version<Int>, size: Size }

// A user who keeps each version until they're told to free it, and never asks what's installed.
pub type Engine { policy: Policy<Text, Int>, held: Map<VersionKey<Text, Int>, Held> }
  // They hold just the versions that are installed.
  claim every key: VersionKey<Text, Int> {
    @held.get(key)?.version == @policy.installed(key.item, key.slot)
      and (@held.get(key)?.size else 0) == @policy.installed_size(key.item, key.slot)
  }

pub fn Engine.new(take settings: Settings) -> Engine {
  Engine { policy: Policy.new(settings), held: Map() }
}

pub fn Engine.make_call(edit self, call: Call) {
  match call {
    :record_use(item, kinds, work) =>
      free(edit @held, item, @policy.record_use(item, kinds, work).dropped)
    :finish(request, cost, size) => {
      :installed(evicted) = (@policy.finish(request, cost, size) catch _ { return }) else return
      free_evicted(edit @held, evicted)
      @held[request.key()] = Held { version: request.version, size }
    }
    :record_break(item, assumption) =>
      free(edit @held, item, @policy.record_break(item, assumption))
    :retire(item) => free(edit @held, item, @policy.retire(item))
    :set_size_budget(size_budget) => free_evicted(edit @held, @policy.set_size_budget(size_budget))
    :abandon(..) | :set_estimate(..) => make_call(edit @policy, call)
  }
}

fn free(edit held: Map<VersionKey<Text, Int>, Held>, item: Text, dropped: [Slot<Int>]) {
  claim every key: VersionKey<Text, Int> {
    held.get(key)
      == if key.item == item and dropped.has(key.slot) { none } else { (old held).get(key) }
  }

  for slot in dropped { held.swap_remove(VersionKey { item, slot }) }
}

fn free_evicted(edit held: Map<VersionKey<Text, Int>, Held>, evicted: [VersionKey<Text, Int>]) {
  claim every key: VersionKey<Text, Int> {
    held.get(key) == if evicted.has(key) { none } else { (old held).get(key) }
  }

  for key in evicted { held.swap_remove(key) }
}

// What that user keeps in memory fits the budget.
pub proof fn Engine.fits_the_budget(self) {
  claim @held.values().sum(held => held.size) <= @policy.settings.size_budget

  @policy.any_versions_fit(@held.keys())
}
