// The assumptions that have failed for one item, and what that rules out.
import ./amount { Count, count_one }
import ./settings { Positive, Settings }
import ./version { Assumption, Version }

// Until the item has made up for its loss at this tier, its versions may only have these
// assumptions.
type Retreat<Kind: Key + Copy + Owned> { tier: Positive, allowed: Set<Assumption<Kind>> }

pub type Failures<Kind: Key + Copy + Owned> {
  by_assumption: Map<Assumption<Kind>, Count> = Map(),
  // The same failures, whatever kind was assumed.
  by_input: Map<Size, Count> = Map(),
  retreat: Retreat<Kind>? = none,
}

pub fn Failures.new() -> Failures<Kind> { Failures {} }

pub fn Failures.is_empty(self) -> Bool { @by_assumption.is_empty() and @retreat is none }

pub fn Failures.count(self, assumption: Assumption<Kind>) -> Int {
  @by_assumption.get(assumption) else 0
}

pub fn Failures.count_for_input(self, input: Size) -> Count { @by_input.get(input) else 0 }

// The tier that the item is retreating from, or 0.
pub fn Failures.retreat_tier(self) -> Int { @retreat?.tier else 0 }

// Whether an assumption may be proposed, now that it has held for `streak` uses in a row.
pub fn Failures.allow(self, assumption: Assumption<Kind>, streak: Int, settings: Settings) -> Bool {
  if @count(assumption) >= settings.failure_limit { return false }
  if @retreat is some(retreat) and not retreat.allowed.has(assumption) { return false }

  // Each failure doubles the wait for the whole input. The limit alone would never stop an input
  // that keeps moving on to new kinds. After 63 doublings, no streak is long enough.
  doublings = min(@count_for_input(assumption.input), 63)
  (streak >> doublings) >= settings.stable_uses
}

pub fn Failures.add_all(edit self, broken: Set<Assumption<Kind>>) {
  claim every assumption: Assumption<Kind> {
    @count(assumption) == (old self).count(assumption) + if broken.has(assumption) { 1 } else { 0 }
  }

  claim every input: Size {
    @count_for_input(input) == (old self).count_for_input(input)
      or any assumption in broken.keys() { assumption.input == input }
  }

  for assumption in broken {
    count_one(edit @by_assumption.get_or_insert(assumption, 0))
    count_one(edit @by_input.get_or_insert(assumption.input, 0))
  }
}

// Limits the next versions to what's left of one that has broken.
pub fn Failures.retreat_from(edit self, version: Version<Kind>, broken: Set<Assumption<Kind>>) {
  claim @is_as_strict_as(old self)
  claim every assumption: Assumption<Kind> {
    if broken.has(assumption) or not version.assumptions.has(assumption) {
      @rules_out(assumption, version.tier)
    }
  }

  claim every assumption in version.assumptions {
    broken.has(assumption) or (old self).rules_out(assumption, 0) or not @rules_out(assumption, 0)
  }

  var allowed = Set<Assumption<Kind>>()
  for assumption in version.assumptions {
    is_ruled_out = @retreat is some(earlier) and not earlier.allowed.has(assumption)
    if not is_ruled_out and not broken.has(assumption) { allowed.add(assumption) }
  }

  @retreat = Retreat { tier: max(version.tier, @retreat_tier()), allowed }
}

// Ends the retreat, if it's from this tier or a lower one.
pub fn Failures.recover_at(edit self, tier: Int) {
  if @retreat is some(retreat) and tier >= retreat.tier { @retreat = none }
}

// Whether an assumption can't be proposed, because of a retreat from this tier or a higher one.
pub spec fn Failures.rules_out(self, assumption: Assumption<Kind>, tier: Int) -> Bool {
  @retreat is some(retreat) and tier <= retreat.tier and not retreat.allowed.has(assumption)
}

// Whether all that was ruled out still is.
pub spec fn Failures.is_as_strict_as(self, before: Failures<Kind>) -> Bool {
  every assumption: Assumption<Kind> {
    every tier: Int {
      if before.rules_out(assumption, tier) { @rules_out(assumption, tier) }
    }
  }
}
