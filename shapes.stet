// The uses and work that one item has counted for each of its shapes.
import lru { Lru }
import ./account { Account }
import ./amount { Count, count_one }
import ./settings { Positive }

pub data Tally { uses: Count = 0, account: Account = Account.new() }

type Counts<Kind: Key + Copy + Owned> {
  // The most recently used shapes, up to the shape limit.
  recent: Lru<List<Kind>, ()>,
  // One for each of those, and for each older shape that hasn't been released.
  tallies: Map<List<Kind>, Tally> = Map(),
}

// It's boxed, and only made when it's needed, since larger items would slow down every policy.
pub type Shapes<Kind: Key + Copy + Owned> { counts: Box<Counts<Kind>>? = none }

pub fn Shapes.new() -> Shapes<Kind> { Shapes {} }

pub fn Shapes.tally(self, shape: [Kind]) -> edit Tally? { try (try @counts).tallies.get(shape) }

// Returns the shape, if any, that's no longer among the most recent. That one is still counted,
// until it's released.
pub fn Shapes.count_use(edit self, shape: [Kind], work: u32, shape_limit: Positive) -> List<Kind>? {
  claim every other: List<Kind> {
    @credit(other) == (old self).credit(other) + if other == shape { work } else { 0 }
  }

  if @counts is none {
    @counts = Box.of(Counts<Kind> { recent: Lru.new(shape_limit, max_weight: 0) })
  }

  edit counts = @counts else never
  edit tally = counts.tallies.get_or_insert_by(shape, () => Tally {})
  count_one(edit tally.uses)
  tally.account.add(work)

  edit recent = counts.recent
  if recent.lookup(shape) is not none { return none }
  displaced = if recent.size() >= shape_limit { recent.pop_oldest()?.0 } else { none }
  _ = recent.put(shape, (), weight: 0)
  displaced
}

// Forgets a shape, unless it's among the most recent.
pub fn Shapes.release(edit self, shape: [Kind]) {
  claim @have_gained_nothing(old self)

  edit counts = @counts else return
  if counts.recent.peek_index(shape) is none { counts.tallies.swap_remove(shape) }
}

// Counts a shape from nothing again. It keeps its place among the most recent.
pub fn Shapes.restart(edit self, shape: [Kind]) {
  claim @have_gained_nothing(old self) and @credit(shape) == 0

  if edit @tally(shape) is some(tally) { tally = Tally {} }
}

pub fn Shapes.spend_credit(edit self) {
  claim every shape: List<Kind> { @credit(shape) == 0 }

  edit counts = @counts else return
  for _, edit tally in counts.tallies { tally.account.spend_credit() }
}

pub fn Shapes.cool(edit self) {
  claim every shape: List<Kind> { @credit(shape) == (old self).credit(shape) / 2 }

  edit counts = @counts else return
  for _, edit tally in counts.tallies { tally.account.cool() }
}

pub fn Shapes.are_cold(self) -> Bool {
  (@counts else return true).tallies.all((_, tally) => tally.account.heat == 0)
}

pub fn Shapes.forget_lost_bids(edit self, tier: Positive) {
  claim @have_gained_nothing(old self)

  edit counts = @counts else return
  for _, edit tally in counts.tallies { tally.account.forget_lost_bid(tier) }
}

// The work that a shape has toward a side version.
pub spec fn Shapes.credit(self, shape: [Kind]) -> Int { @tally(shape)?.account.credit else 0 }

pub spec fn Shapes.have_gained_nothing(self, before: Shapes<Kind>) -> Bool {
  every shape: List<Kind> { @credit(shape) <= before.credit(shape) }
}

pub spec fn Shapes.have_credit_of(self, before: Shapes<Kind>) -> Bool {
  every shape: List<Kind> { @credit(shape) == before.credit(shape) }
}
