// What one item's inputs have been like, and so what's worth assuming about them.
import ./amount { Count, count_one }
import ./failures { Failures }
import ./settings { Settings }
import ./version { Assumption }

// An input is steady once it has kept its kind for this many times the stable uses.
const steady_factor: i128 = 1000

// An input has had this kind in each of the latest `length` uses.
type Streak<Kind: Key + Copy + Owned> { kind: Kind, length: Count }

pub type Inputs<Kind: Key + Copy + Owned> {
  pub readonly uses: Count = 0,
  // One for each input of the latest use.
  streaks: List<Streak<Kind>> = [],
}

pub fn Inputs.new() -> Inputs<Kind> { Inputs {} }

pub fn Inputs.observe(edit self, kinds: [Kind]) {
  claim @latest_are(kinds) and @uses == old @uses + 1

  claim every assumption: Assumption<Kind> {
    if assumption.holds_for(kinds) { @streak_of(assumption) >= (old self).streak_of(assumption) }
  }

  count_one(edit @uses)
  @streaks.truncate(kinds.size)
  for input, kind in kinds {
    invariant input <= @streaks.size <= kinds.size

    if input == @streaks.size {
      @streaks.push(Streak { kind, length: 1 })
    } else if @streaks[input].kind == kind {
      count_one(edit @streaks[input].length)
    } else {
      @streaks[input] = Streak { kind, length: 1 }
    }
  }
}

// Resets the wait of each input that became steady in the latest use. Once is enough for a streak,
// since any failure that doubles the wait also ends that.
pub fn Inputs.reset_steady_waits(self, edit failures: Failures<Kind>, settings: Settings) {
  claim failures.only_wait_less_than(old failures)
  claim every input: Size {
    is_steady = input < @streaks.size and @streaks[input].length == 1000 * settings.stable_uses
    failures.count_for_input(input)
      == if is_steady { 0 } else { (old failures).count_for_input(input) }
  }

  if not failures.have_doubled_a_wait() { return }
  for input, streak in @streaks {
    if streak.length == steady_factor * settings.stable_uses { failures.reset_wait(input) }
  }
}

// Starts an input's streak again, if it's of the kind that was assumed.
pub fn Inputs.interrupt(edit self, assumption: Assumption<Kind>) {
  claim every other: Assumption<Kind> {
    other == assumption or @streak_of(other) == (old self).streak_of(other)
  }

  if edit @streaks.get(assumption.input) is some(streak) and streak.kind == assumption.kind {
    streak.length = 0
  }
}

// Whether there have been enough uses to tell which inputs are stable. Specializing any sooner
// would pay for a version with no assumptions, and soon after for one with them.
pub fn Inputs.are_known(self, settings: Settings) -> Bool { @uses >= settings.stable_uses }

fn Inputs.is_worth_assuming(
  self,
  input: Size,
  failures: Failures<Kind>,
  settings: Settings,
) -> Bool {
  require input < @streaks.size
  claim never panics

  streak = @streaks[input]
  streak.length >= settings.stable_uses
    and failures.allow(Assumption { input, kind: streak.kind }, streak.length, settings)
}

// The size of `proposal`, for the many uses that don't need the list itself.
pub fn Inputs.proposal_size(self, failures: Failures<Kind>, settings: Settings) -> Size {
  claim result == @count_proposed(failures, settings)

  var size = 0
  for input in 0..@streaks.size {
    if @is_worth_assuming(input, failures, settings) { size += 1 }
  }

  size
}

// The assumptions that a version should be given now.
pub fn Inputs.proposal(
  self,
  failures: Failures<Kind>,
  settings: Settings,
) -> List<Assumption<Kind>> {
  claim every assumption in result {
    @bear_out(assumption) and failures.count(assumption) < settings.failure_limit
  }

  claim every assumption in result {
    not failures.rules_out(assumption, 1) and not failures.is_kept_for_sides(assumption, settings)
  }

  claim every assumption: Assumption<Kind> {
    result.has(assumption) == @supports(assumption, failures, settings)
  }

  claim result.size == @count_proposed(failures, settings)

  var assumptions = List<Assumption<Kind>>()
  for input, streak in @streaks {
    invariant assumptions.size == @count_worth_assuming(input, failures, settings)
    invariant every assumption: Assumption<Kind> {
      assumptions.has(assumption)
        == (assumption.input < input and @supports(assumption, failures, settings))
    }

    if @is_worth_assuming(input, failures, settings) {
      assumptions.push(Assumption { input, kind: streak.kind })
    }
  }

  assumptions
}

// Whether these are the kinds of the latest use.
pub spec fn Inputs.latest_are(self, kinds: [Kind]) -> Bool {
  @streaks.size == kinds.size and every input, streak in @streaks { streak.kind == kinds[input] }
}

// Whether an assumption held in the latest use.
pub spec fn Inputs.bear_out(self, assumption: Assumption<Kind>) -> Bool {
  assumption.input < @streaks.size and @streaks[assumption.input].kind == assumption.kind
}

// For how many of the latest uses an assumption has held.
pub spec fn Inputs.streak_of(self, assumption: Assumption<Kind>) -> Count {
  if @bear_out(assumption) { @streaks[assumption.input].length } else { 0 }
}

// Whether a version that was asked for now would have this assumption.
pub spec fn Inputs.supports(
  self,
  assumption: Assumption<Kind>,
  failures: Failures<Kind>,
  settings: Settings,
) -> Bool {
  @streak_of(assumption) >= settings.stable_uses
    and failures.allow(assumption, @streak_of(assumption), settings)
}

pub spec fn Inputs.count_proposed(self, failures: Failures<Kind>, settings: Settings) -> Int {
  @count_worth_assuming(@streaks.size, failures, settings)
}

spec fn Inputs.count_worth_assuming(
  self,
  end: Int,
  failures: Failures<Kind>,
  settings: Settings,
) -> Int {
  range_list(0, end).count(
    input => 0 <= input < @streaks.size and @is_worth_assuming(Size(input), failures, settings)
  )
}
