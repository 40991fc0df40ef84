// The uses and work that one item has counted for each of its shapes.
import lru { Lru }
import ./amount { Amount, Count, add_to, count_one }
import ./settings { Positive }

pub data Tally {
  uses: Count = 0,
  // The shape's recent work.
  heat: Amount = 0,
  // The part of that since the item's last request.
  credit: Amount = 0,
  // The shape's heat when it was last refused room, for each tier that it's waiting to bid for.
  refused_heats: Map<Int, Amount> = Map(),
}

type Counts<Kind: Key + Copy + Owned> {
  // The most recently used shapes, up to the shape limit.
  recent: Lru<List<Kind>, ()>,
  // One for each of those, and for each older shape that hasn't been released.
  tallies: Map<List<Kind>, Tally> = Map(),
}

// It's boxed, and only made when it's needed, since larger items would slow down every policy.
pub type Shapes<Kind: Key + Copy + Owned> { counts: Box<Counts<Kind>>? = none }

pub fn Shapes.new() -> Shapes<Kind> { Shapes {} }

pub fn Shapes.tally(self, shape: [Kind]) -> edit Tally? { try (try @counts).tallies.get(shape) }

pub fn Shapes.heat(self, shape: [Kind]) -> Amount { @tally(shape)?.heat else 0 }

// Returns the shape, if any, that's no longer among the most recent. That one is still counted,
// until it's released.
pub fn Shapes.count_use(edit self, shape: [Kind], work: u32, shape_limit: Positive) -> List<Kind>? {
  claim every other: List<Kind> {
    @credit(other) == (old self).credit(other) + if other == shape { work } else { 0 }
  }

  if @counts is none {
    @counts = Box.of(Counts<Kind> { recent: Lru.new(shape_limit, max_weight: 0) })
  }

  edit counts = @counts else never
  edit tally = counts.tallies.get_or_insert_by(shape, () => Tally {})
  count_one(edit tally.uses)
  add_to(edit tally.heat, work)
  add_to(edit tally.credit, work)

  edit recent = counts.recent
  if recent.lookup(shape) is not none { return none }
  displaced = if recent.size() >= shape_limit { recent.pop_oldest()?.0 } else { none }
  _ = recent.put(shape, (), weight: 0)
  displaced
}

// Forgets a shape, unless it's among the most recent.
pub fn Shapes.release(edit self, shape: [Kind]) {
  claim @have_gained_nothing(old self)

  edit counts = @counts else return
  if counts.recent.peek_index(shape) is none { counts.tallies.swap_remove(shape) }
}

// Counts a shape from nothing again. It keeps its place among the most recent.
pub fn Shapes.restart(edit self, shape: [Kind]) {
  claim @have_gained_nothing(old self) and @credit(shape) == 0

  if edit @tally(shape) is some(tally) { tally = Tally {} }
}

pub fn Shapes.spend_credit(edit self) {
  claim every shape: List<Kind> { @credit(shape) == 0 }

  edit counts = @counts else return
  for _, edit tally in counts.tallies { tally.credit = 0 }
}

pub fn Shapes.cool(edit self) {
  claim every shape: List<Kind> { @credit(shape) == (old self).credit(shape) / 2 }

  edit counts = @counts else return
  for _, edit tally in counts.tallies {
    tally.heat /= 2
    tally.credit /= 2
    tally.refused_heats.clear()
  }
}

pub fn Shapes.are_cold(self) -> Bool {
  (@counts else return true).tallies.all((_, tally) => tally.heat == 0 and tally.credit == 0)
}

pub fn Shapes.refused_heat(self, shape: [Kind], tier: Positive) -> Amount {
  (@tally(shape) else return 0).refused_heats.get(tier) else 0
}

pub fn Shapes.postpone_bid(edit self, shape: [Kind], tier: Positive) {
  claim @have_credit_of(old self)

  if edit @tally(shape) is some(tally) { tally.refused_heats[tier] = tally.heat }
}

// A bid that lost says nothing about one with a new estimate.
pub fn Shapes.forget_lost_bids(edit self, tier: Positive) {
  claim @have_gained_nothing(old self)

  edit counts = @counts else return
  for _, edit tally in counts.tallies { tally.refused_heats.swap_remove(tier) }
}

// The work that a shape has toward a side version.
pub spec fn Shapes.credit(self, shape: [Kind]) -> Int { @tally(shape)?.credit else 0 }

pub spec fn Shapes.have_gained_nothing(self, before: Shapes<Kind>) -> Bool {
  every shape: List<Kind> { @credit(shape) <= before.credit(shape) }
}

pub spec fn Shapes.have_credit_of(self, before: Shapes<Kind>) -> Bool {
  every shape: List<Kind> { @credit(shape) == before.credit(shape) }
}
