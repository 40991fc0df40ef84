// The rules as a user meets them, across any number of calls. This file is only here for its
// proofs, and the package's users can't import it.
import ./hotpath { Assumption, Outcome, Policy, Request, Work }

// Every call that can change a policy.
pub type Call =
  | record_use(Text, List<Int>, Work)
  | finish(Request<Text, Int>, Size, Size)
  | abandon(Request<Text, Int>, Size)
  | record_break(Text, Assumption<Int>)
  | retire(Text)
  | set_estimate(Text, Int, Size, Size)

// A call that's refused is passed over, as it would be by a user who caught its failure.
fn make_call(edit policy: Policy<Text, Int>, call: Call) {
  match call {
    :record_use(item, kinds, work) => _ = policy.record_use(item, kinds, work)
    :finish(request, cost, size) => _ = policy.finish(request, cost, size) catch _ { return }
    :abandon(request, cost) => policy.abandon(request, cost) catch _ { return }
    :record_break(item, assumption) => _ = policy.record_break(item, assumption)
    :retire(item) => policy.retire(item)
    :set_estimate(item, tier, cost, size) => policy.set_estimate(item, tier, cost, size) catch _ {
      return
    }
  }
}

// An assumption that has reached its limit isn't proposed, whatever has happened since.
pub fn propose_later(
  edit policy: Policy<Text, Int>,
  item: Text,
  assumption: Assumption<Int>,
  calls: [Call],
  kinds: [Int],
  work: Work,
) -> Bool {
  spec was_at_limit = (old policy).failures(item, assumption) >= old policy.settings.failure_limit
  claim if was_at_limit { not result }

  for call in calls {
    invariant if was_at_limit {
      policy.failures(item, assumption) >= policy.settings.failure_limit
    }

    make_call(edit policy, call)
  }

  policy.record_use(item, kinds, work).request is some(request)
    and request.version.assumptions.has(assumption)
}

// A preparation isn't installed after a use broke it, whatever has happened since.
pub fn finish_later(
  edit policy: Policy<Text, Int>,
  request: Request<Text, Int>,
  kinds: [Int],
  work: Work,
  calls: [Call],
  cost: Size,
  size: Size,
) -> Outcome<Text> {
  spec is_broken = (old policy).is_pending(request) and not request.version.holds_for(kinds)
  claim if succeeds and is_broken { result is :stale }

  _ = policy.record_use(request.item, kinds, work)
  for call in calls {
    invariant if is_broken { policy.is_over(request) }

    make_call(edit policy, call)
  }

  policy.finish(request, cost, size)
}

// An item never has two different requests pending.
pub proof fn one_is_pending(
  policy: Policy<Text, Int>,
  a: Request<Text, Int>,
  b: Request<Text, Int>,
) {
  require policy.is_pending(a), policy.is_pending(b), a.item == b.item

  claim a == b
}
