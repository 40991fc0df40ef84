// The assumptions that have failed for one item, and what that rules out.
import ./amount { Count, count_one }
import ./settings { Positive, Settings }
import ./version { Assumption, Version }

// How the current half-life has gone for an item. It's calm if it was used, and had no failure.
pub type Lately = unused | calm | failed

// Until the item has made up for its loss at this tier, or has had a calm half-life, its versions
// may only have these assumptions.
type Retreat<Kind: Key + Copy + Owned> {
  tier: Positive,
  allowed: Set<Assumption<Kind>>,
  lately: Lately,
}

pub type Failures<Kind: Key + Copy + Owned> {
  by_assumption: Map<Assumption<Kind>, Count> = Map(),
  // Those of main versions and their preparations, whatever kind was assumed, since the input's
  // wait was last reset.
  by_input: Map<Size, Count> = Map(),
  retreat: Retreat<Kind>? = none,
}

pub fn Failures.new() -> Failures<Kind> { Failures {} }

pub fn Failures.is_empty(self) -> Bool { @by_assumption.is_empty() and @retreat is none }

pub fn Failures.count(self, assumption: Assumption<Kind>) -> Int {
  @by_assumption.get(assumption) else 0
}

pub fn Failures.count_for_input(self, input: Size) -> Count { @by_input.get(input) else 0 }

pub fn Failures.have_doubled_a_wait(self) -> Bool { not @by_input.is_empty() }

// The tier that the item is retreating from, or 0.
pub fn Failures.retreat_tier(self) -> Int { @retreat?.tier else 0 }

// Whether a main version may have an assumption, now that it has held for `streak` uses in a row.
pub fn Failures.allow(self, assumption: Assumption<Kind>, streak: Int, settings: Settings) -> Bool {
  if @count(assumption) >= main_failure_limit(settings) { return false }
  if @retreat is some(retreat) and not retreat.allowed.has(assumption) { return false }
  @has_waited(assumption.input, streak, settings)
}

fn Failures.is_at_limit(self, assumption: Assumption<Kind>, settings: Settings) -> Bool {
  @count(assumption) >= settings.failure_limit
}

// After how many failures an assumption is proposed for no main version. If it has failed at all,
// its last chance is kept for side versions, which an odd use doesn't break.
fn main_failure_limit(settings: Settings) -> Int {
  if settings.shape_limit > 0 { max(settings.failure_limit - 1, 1) } else { settings.failure_limit }
}

// Whether this many uses are enough to call an input stable.
fn Failures.has_waited(self, input: Size, uses: Int, settings: Settings) -> Bool {
  // Each failure doubles the wait for the whole input. The limit alone would never stop an input
  // that keeps moving on to new kinds. After 63 doublings, no streak is long enough.
  doublings = min(@count_for_input(input), 63)
  (uses >> doublings) >= settings.stable_uses
}

// The assumptions that a side version for this shape should be given.
pub fn Failures.side_proposal(self, shape: [Kind], settings: Settings) -> List<Assumption<Kind>> {
  claim every assumption: Assumption<Kind> {
    result.has(assumption)
      == (assumption.holds_for(shape) and @count(assumption) < settings.failure_limit)
  }

  claim result.size == @count_below_limit(shape, shape.size, settings)

  var assumptions = List<Assumption<Kind>>()
  for input, kind in shape {
    assumption = Assumption { input, kind }
    if not @is_at_limit(assumption, settings) { assumptions.push(assumption) }
  }

  assumptions
}

// The size of `side_proposal`, or none if it's empty or the shape has had too few uses for it.
pub fn Failures.side_proposal_size(self, shape: [Kind], uses: Count, settings: Settings) -> Size? {
  claim if result is some(count) {
    count > 0 and count == @count_below_limit(shape, shape.size, settings)
  }

  var size = 0
  for input, kind in shape {
    if @is_at_limit(Assumption { input, kind }, settings) { continue }
    if not @has_waited(input, uses, settings) { return none }
    size += 1
  }

  if size == 0 { none } else { size }
}

pub fn Failures.add_all(edit self, broken: Set<Assumption<Kind>>) {
  claim every assumption: Assumption<Kind> {
    @count(assumption) == (old self).count(assumption) + if broken.has(assumption) { 1 } else { 0 }
  }

  claim every input: Size {
    @count_for_input(input) == (old self).count_for_input(input)
      or any assumption in broken.keys() { assumption.input == input }
  }

  for assumption in broken {
    count_one(edit @by_assumption.get_or_insert(assumption, 0))
    count_one(edit @by_input.get_or_insert(assumption.input, 0))
  }
}

// Undoes all the doublings of an input's wait.
pub fn Failures.reset_wait(edit self, input: Size) { @by_input.swap_remove(input) }

// Counts a failure that only side versions had. It doubles no wait and starts no retreat, though a
// retreat that's under way can't lapse in this half-life.
pub fn Failures.add_for_sides(edit self, broken: Assumption<Kind>) {
  count_one(edit @by_assumption.get_or_insert(broken, 0))
  if edit @retreat is some(retreat) { retreat.lately = :failed }
}

// Limits the next versions to what's left of one that has broken.
pub fn Failures.retreat_from(edit self, version: Version<Kind>, broken: Set<Assumption<Kind>>) {
  claim @is_as_strict_as(old self)
  claim every assumption: Assumption<Kind> {
    if broken.has(assumption) or not version.assumptions.has(assumption) {
      @rules_out(assumption, version.tier)
    }
  }

  claim every assumption in version.assumptions {
    broken.has(assumption) or (old self).rules_out(assumption, 0) or not @rules_out(assumption, 0)
  }

  var allowed = Set<Assumption<Kind>>()
  for assumption in version.assumptions {
    is_ruled_out = @retreat is some(earlier) and not earlier.allowed.has(assumption)
    if not is_ruled_out and not broken.has(assumption) { allowed.add(assumption) }
  }

  @retreat = Retreat { tier: max(version.tier, @retreat_tier()), allowed, lately: :failed }
}

// Ends the retreat, if it's from this tier or a lower one.
pub fn Failures.recover_at(edit self, tier: Int) {
  if @retreat is some(retreat) and tier >= retreat.tier { @retreat = none }
}

pub fn Failures.note_use(edit self) {
  if edit @retreat is some(retreat) and retreat.lately is :unused { retreat.lately = :calm }
}

// A retreat lapses after a calm half-life, since the item may never earn a more general version.
pub fn Failures.end_half_life(edit self) {
  claim @are_aged(old self)

  edit retreat = @retreat else return
  if retreat.lately is :calm { @retreat = none } else { retreat.lately = :unused }
}

// How many of a shape's first inputs could still be assumed.
pub spec fn Failures.count_below_limit(self, shape: [Kind], end: Int, settings: Settings) -> Int {
  range_list(0, end).count(
    input => 0 <= input < shape.size
      and @count(Assumption { input: Size(input), kind: shape[input] }) < settings.failure_limit
  )
}

// Whether an assumption has failed, and has only the chance left that's kept for side versions.
pub spec fn Failures.is_kept_for_sides(
  self,
  assumption: Assumption<Kind>,
  settings: Settings,
) -> Bool {
  settings.shape_limit > 0
    and @count(assumption) > 0
    and @count(assumption) == settings.failure_limit - 1
}

// It's none if the item isn't retreating.
pub spec fn Failures.lately(self) -> Lately? { @retreat?.lately }

// What that would be after a use that broke nothing.
pub spec fn Failures.lately_with_a_use(self) -> Lately? {
  if @lately() is some(:unused) { some(Lately.calm) } else { @lately() }
}

// What `recover_at` leaves.
pub spec fn Failures.recovered_at(self, tier: Int) -> Failures<Kind> {
  if tier >= @retreat_tier() { Failures { ..self, retreat: none } } else { self }
}

// What `end_half_life` leaves. Another one would change nothing more.
pub spec fn Failures.aged(self) -> Failures<Kind> {
  was = @retreat else return self
  Failures {
    ..self,
    retreat: if was.lately is :calm { none } else { some(Retreat { ..was, lately: :unused }) },
  }
}

// Whether nothing would be left to remember once the half-life ends.
pub spec fn Failures.will_be_empty(self) -> Bool {
  @by_assumption.is_empty() and @lately() is none | some(:calm)
}

// Whether a half-life has ended, which changes no count, and only ends a retreat if it was calm.
pub spec fn Failures.are_aged(self, before: Failures<Kind>) -> Bool {
  identical(@by_assumption, before.by_assumption)
    and identical(@by_input, before.by_input)
    and if before.retreat is some(was) and was.lately is not :calm {
      identical(@retreat, some(Retreat { ..was, lately: :unused }))
    } else {
      @retreat is none
    }
}

// Whether an assumption can't be proposed, because of a retreat from this tier or a higher one.
pub spec fn Failures.rules_out(self, assumption: Assumption<Kind>, tier: Int) -> Bool {
  @retreat is some(retreat) and tier <= retreat.tier and not retreat.allowed.has(assumption)
}

// Whether a retreat from a version's tier or higher allows no more than what's left of it after a
// use with these kinds.
pub spec fn Failures.only_allow_rest_of(self, lost: Version<Kind>, kinds: [Kind]) -> Bool {
  every assumption: Assumption<Kind> {
    if not (lost.assumptions.has(assumption) and assumption.holds_for(kinds)) {
      @rules_out(assumption, lost.tier)
    }
  }
}

// Whether all that was ruled out still is.
pub spec fn Failures.is_as_strict_as(self, before: Failures<Kind>) -> Bool {
  every assumption: Assumption<Kind> {
    every tier: Int {
      if before.rules_out(assumption, tier) { @rules_out(assumption, tier) }
    }
  }
}

// Whether nothing has changed but that some waits may be shorter.
pub spec fn Failures.only_wait_less_than(self, before: Failures<Kind>) -> Bool {
  identical(self, Failures { ..before, by_input: @by_input })
    and every input: Size { @count_for_input(input) <= before.count_for_input(input) }
}

// Whether no wait has doubled, and no retreat has started, ended or become stricter.
pub spec fn Failures.hold_back_as(self, before: Failures<Kind>) -> Bool {
  identical(@by_input, before.by_input)
    and @is_as_strict_as(before)
    and before.is_as_strict_as(self)
}
