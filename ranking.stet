// The order in which installed versions are evicted: those that save the least for their size go
// first, and of two that tie, the one that was asked for earlier.
//
// A use doesn't update the ranking, which would slow every one down. Uses only add to a version's
// worth, so a rank that's out of date is too low, and is corrected when it comes to the front.
// Cooling lowers every worth, so the ranking has to be rebuilt after it.
import ./amount { Amount, recount, savings_over }
import ./profile { Profile }
import ./settings { Settings }
import ./version { Slot, VersionKey }

type Rank<Item: Key + Copy + Owned, Kind: Key + Copy + Owned> {
  key: VersionKey<Item, Kind>,
  id: Int,
  worth: Amount,
  size: Size,
  // Its worth divided by its size, which is too slow to work out at each comparison.
  quotient: Amount,
  remainder: Size,
}
  claim @remainder < @size and @worth == @quotient * @size + @remainder

fn goes_first<Item: Key + Copy + Owned, Kind: Key + Copy + Owned>(
  a: Rank<Item, Kind>,
  b: Rank<Item, Kind>,
) -> Bool {
  // A claim's products are exact, however large.
  claim result
    == (a.worth * b.size < b.worth * a.size
      or (a.worth * b.size == b.worth * a.size and a.id < b.id))

  // A worth times a size could overflow here, but a remainder times one can't.
  if a.quotient != b.quotient { return a.quotient < b.quotient }
  (i128(a.remainder) * b.size, a.id) < (i128(b.remainder) * a.size, b.id)
}

// A version that takes no room has no rank, since evicting it would free nothing.
fn rank_of<Item: Key + Copy + Owned, Kind: Key + Copy + Owned>(
  item: read Item,
  slot: Slot<Kind>,
  known: Profile<Kind>,
  settings: Settings,
) -> Rank<Item, Kind>? {
  proved require known.has_tiers_of(settings)

  installed = try known.installed_in(slot)
  if installed.size == 0 { return none }
  worth = known.worth(slot, settings)
  Rank {
    key: VersionKey<Item, Kind> { item, slot },
    id: installed.id,
    worth,
    size: installed.size,
    quotient: worth / installed.size,
    remainder: Size(worth % installed.size),
  }
}

// It may also hold ranks of versions that are gone, until they come to the front or it's rebuilt.
pub type Ranking<Item: Key + Copy + Owned, Kind: Key + Copy + Owned> {
  ranks: Heap<Rank<Item, Kind>>,
  // How many side versions are installed, of all items together.
  pub readonly side_count: Amount = 0,
}

pub fn Ranking.new() -> Ranking<Item, Kind> { Ranking { ranks: Heap() } }

pub fn Ranking.size(self) -> Size { @ranks.size }

// Ranks each installed version afresh.
internal fn Ranking.rebuild(edit self, active: Map<Item, Profile<Kind>>, settings: Settings) {
  proved require every _, known in active { known.has_tiers_of(settings) }
  claim @size() <= active.size + side_count_of(active)
  claim @covers(active)

  var ranks = List<Rank<Item, Kind>>()
  for item, known in active {
    invariant every key: VersionKey<Item, Kind> {
      _rest.has(key.item) or is_ranked(key, ranks, active)
    }

    spec earlier = ranks
    slots = known.slots()
    for at, slot in slots {
      invariant every key: VersionKey<Item, Kind> {
        if is_ranked(key, earlier, active) or (key.item == item and slots[..at].has(key.slot)) {
          is_ranked(key, ranks, active)
        }
      }

      if rank_of(item, slot, known, settings) is some(rank) { ranks.push(rank) }
    }
  }

  @ranks = Heap.of(ranks, goes_first)
}

// Ranks a version that has just been installed.
internal fn Ranking.add(
  edit self,
  item: read Item,
  slot: Slot<Kind>,
  known: Profile<Kind>,
  settings: Settings,
) {
  proved require known.has_tiers_of(settings)
  claim every rank in (old @ranks).items() { has_rank(@ranks.items(), rank.key, rank.id) }
  claim if known.installed_in(slot) is some(installed) and installed.size > 0 {
    has_rank(@ranks.items(), VersionKey<Item, Kind> { item, slot }, installed.id)
  }

  if rank_of(item, slot, known, settings) is some(rank) { @ranks.push(rank, goes_first) }
}

// Takes in a change to one item, with how many side versions it had and has. The ranks of versions
// that are gone are dropped once they outnumber the items and side versions. That visits all of
// those, but only after about as many changes.
internal fn Ranking.note_change(
  edit self,
  sides_before: Size,
  sides_after: Size,
  active: Map<Item, Profile<Kind>>,
  settings: Settings,
) {
  proved require every _, known in active { known.has_tiers_of(settings) }
  proved require @side_count - sides_before + sides_after == side_count_of(active)
  claim never panics except [savings_over]
  claim @side_count == side_count_of(active)
  claim @size() <= 2 * (active.size + @side_count)
  claim if (old self).covers(active) { @covers(active) }

  recount(edit @side_count, sides_before, sides_after)
  if @size().ceil_div(2) - active.size > @side_count { @rebuild(active, settings) }
}

// A new version's bid for room that any others have, but for the one that it would replace.
pub data Bid<Item: Key + Copy + Owned, Kind: Key + Copy + Owned> {
  key: VersionKey<Item, Kind>,
  worth: i128,
}

// The versions that would have to go to make the room. They're taken in order until there's enough,
// and a bid has to be worth more than all of those, even any that are then spared. With no bid,
// they go whatever they're worth. It evicts nothing.
internal fn Ranking.victims(
  edit self,
  room: Int,
  bid: Bid<Item, Kind>?,
  active: Map<Item, Profile<Kind>>,
  settings: Settings,
) -> List<VersionKey<Item, Kind>>? {
  proved require every _, known in active { known.has_tiers_of(settings) }

  claim @size() <= old @size()
  claim if (old self).covers(active) { @covers(active) }

  // With no bid, it finds any room that the versions have.
  claim if (old self).covers(active)
      and bid is none
      and room <= active.values().sum(known => known.size()) {
    result is not none
  }

  // The budget relies on these, and they hold whatever is in the ranking.
  claim if result is some(keys) {
    size_of(keys, active) >= room
      and keys.all_distinct(key => key)
      and every key in keys { key != bid?.key and size_at(key, active) > 0 }
  }

  claim if result is some(keys) {
    every key in keys { size_of(keys, active) - size_at(key, active) < room }
  }

  var popped = List<Rank<Item, Kind>>(), victims = Set<VersionKey<Item, Kind>>()
  var missing = room, margin = bid?.worth
  while missing > 0 and not is_used_up(margin) {
    decreases @ranks.size
    invariant @ranks.size + popped.size <= old @ranks.size
    invariant room - missing == size_of(victims.keys(), active)
    invariant every key in victims { key != bid?.key }
    invariant (margin is none) == (bid is none)
    invariant every rank in popped { rank.key == bid?.key or victims.has(rank.key) }
    invariant if (old self).covers(active) {
      every key: VersionKey<Item, Kind> {
        is_ranked(key, @ranks.items(), active) or is_ranked(key, popped, active)
      }
    }

    rank = @pop(active, settings) else break
    if rank.key != bid?.key and victims.add(rank.key) {
      missing -= rank.size
      if edit margin is some(left) { left -= rank.worth }
    }

    popped.push(rank)
  }

  proof all_are_as_large(victims.keys(), active)
  spec (left_in, taken_out) = (@ranks.items(), popped)
  for at, rank in take popped {
    invariant every key: VersionKey<Item, Kind> {
      if is_ranked(key, left_in, active) or is_ranked(key, taken_out[..at], active) {
        is_ranked(key, @ranks.items(), active)
      }
    }

    @ranks.push(rank, goes_first)
  }

  if missing > 0 or is_used_up(margin) { return none }
  unspared(victims.keys(), missing, active)
}

fn is_used_up(margin: i128?) -> Bool { margin is some(left) and left <= 0 }

// Goes from the last version taken back to the first, and spares each whose room isn't needed.
// `missing` is the room that's still wanted with all of them gone, so it's 0 or less.
fn unspared<Item: Key + Copy + Owned, Kind: Key + Copy + Owned>(
  taken: [VersionKey<Item, Kind>],
  missing: Int,
  active: Map<Item, Profile<Kind>>,
) -> List<VersionKey<Item, Kind>> {
  proved require missing <= 0 and taken.all_distinct(key => key)
  spec room = size_of(taken, active) + missing
  claim result.all_distinct(key => key) and every key in result { taken.has(key) }
  claim size_of(result, active) >= room
  claim every key in result { size_of(result, active) - size_at(key, active) < room }

  var victims = List<VersionKey<Item, Kind>>(), still_missing = missing
  for at, key in reverse taken {
    invariant still_missing <= 0
    invariant room - still_missing == size_of(taken[..at], active) + size_of(victims, active)
    invariant every victim in victims {
      taken[at..].has(victim) and still_missing + size_at(victim, active) > 0
    }

    size = size_at(key, active)
    if still_missing <= -size { still_missing += size } else { victims.push(key) }
  }

  victims.reverse()
  victims
}

// Takes out the first rank, as things stand now.
fn Ranking.pop(
  edit self,
  active: Map<Item, Profile<Kind>>,
  settings: Settings,
) -> Rank<Item, Kind>? {
  proved require every _, known in active { known.has_tiers_of(settings) }
  claim if result is some(rank) { size_at(rank.key, active) == rank.size and rank.size > 0 }

  claim if result is none { @ranks.size == 0 } else { @ranks.size < old @ranks.size }

  // No other installed version loses its rank.
  claim if result is some(rank) { id_at(rank.key, active) == rank.id }
  claim every key: VersionKey<Item, Kind> {
    if is_ranked(key, (old @ranks).items(), active) and key != result?.key {
      is_ranked(key, @ranks.items(), active)
    }
  }

  // A rank comes to the front at most twice: once to be corrected, and once more.
  passes = 2 * @ranks.size
  for pass in 0..passes {
    invariant @ranks.items().sum(rank => rank.passes_left(active, settings)) <= passes - pass
    invariant @ranks.size <= old @ranks.size
    invariant every key: VersionKey<Item, Kind> {
      if is_ranked(key, (old @ranks).items(), active) { is_ranked(key, @ranks.items(), active) }
    }

    stored = try @ranks.pop(goes_first)
    known = active.get(stored.key.item) else continue
    current = rank_of(stored.key.item, stored.key.slot, known, settings) else continue
    if current.id != stored.id { continue }
    if current.worth == stored.worth { return current }
    prove stored.passes_left(active, settings) == 2 and current.passes_left(active, settings) == 1
    @ranks.push(current, goes_first)
  }

  none
}

spec fn Rank.passes_left(self, active: Map<Item, Profile<Kind>>, settings: Settings) -> Int {
  opaque

  claim 1 <= result <= 2

  if active.get(@key.item) is some(known) and @worth == known.exact_worth(@key.slot, settings) {
    1
  } else {
    2
  }
}

// The room that one version takes up, or 0 if it isn't installed.
fn size_at<Item: Key + Copy + Owned, Kind: Key + Copy + Owned>(
  key: VersionKey<Item, Kind>,
  active: Map<Item, Profile<Kind>>,
) -> Size {
  active.get(key.item)?.size_in(key.slot) else 0
}

// Whether each version that takes up room has a rank.
pub spec fn Ranking.covers(self, active: Map<Item, Profile<Kind>>) -> Bool {
  every key: VersionKey<Item, Kind> { is_ranked(key, @ranks.items(), active) }
}

// Whether a version has one of these ranks, or needs none.
spec fn is_ranked<Item: Key + Copy + Owned, Kind: Key + Copy + Owned>(
  key: VersionKey<Item, Kind>,
  ranks: [Rank<Item, Kind>],
  active: Map<Item, Profile<Kind>>,
) -> Bool {
  size_at(key, active) == 0 or has_rank(ranks, key, id_at(key, active))
}

spec fn has_rank<Item: Key + Copy + Owned, Kind: Key + Copy + Owned>(
  ranks: [Rank<Item, Kind>],
  key: VersionKey<Item, Kind>,
  id: Int,
) -> Bool {
  any rank in ranks { rank.key == key and rank.id == id }
}

spec fn id_at<Item: Key + Copy + Owned, Kind: Key + Copy + Owned>(
  key: VersionKey<Item, Kind>,
  active: Map<Item, Profile<Kind>>,
) -> Int {
  known = active.get(key.item) else return 0
  known.installed_in(key.slot)?.id else 0
}

// The room that these versions take up.
pub spec fn size_of<Item: Key + Copy + Owned, Kind: Key + Copy + Owned>(
  keys: [VersionKey<Item, Kind>],
  active: Map<Item, Profile<Kind>>,
) -> Int {
  keys.sum(key => size_at(key, active))
}

pub spec fn side_count_of<Item: Key + Copy + Owned, Kind: Key + Copy + Owned>(
  active: Map<Item, Profile<Kind>>,
) -> Int {
  active.values().sum(known => known.side_count())
}

// Some versions take up no more room than all of them do.
pub proof fn part_is_no_larger<Item: Key + Copy + Owned, Kind: Key + Copy + Owned>(
  keys: [VersionKey<Item, Kind>],
  active: Map<Item, Profile<Kind>>,
) {
  require keys.all_distinct(key => key)

  claim size_of(keys, active) <= active.values().sum(known => known.size())

  if keys.last() is some(last) {
    rest = without(active, last)
    part_is_no_larger(keys[..keys.size - 1], rest)
  }
}

// If they include each one that takes up room, they take up as much.
proof fn all_are_as_large<Item: Key + Copy + Owned, Kind: Key + Copy + Owned>(
  keys: [VersionKey<Item, Kind>],
  active: Map<Item, Profile<Kind>>,
) {
  require keys.all_distinct(key => key)

  claim if every key: VersionKey<Item, Kind> { size_at(key, active) == 0 or keys.has(key) } {
    size_of(keys, active) >= active.values().sum(known => known.size())
  }

  if keys.last() is some(last) {
    rest = without(active, last)
    all_are_as_large(keys[..keys.size - 1], rest)
  } else if every key: VersionKey<Item, Kind> { size_at(key, active) == 0 } {
    prove every item, known in active { known.size() == 0 } by {
      prove size_at(VersionKey<Item, Kind> { item, slot: :main }, active) == 0
      prove every shape: List<Kind> { (known.sides.get(shape)?.size else 0) == 0 } by {
        prove size_at(VersionKey<Item, Kind> { item, slot: :side(shape) }, active) == 0
      }
    }
  }
}

// Only the proofs above call this.
fn without<Item: Key + Copy + Owned, Kind: Key + Copy + Owned>(
  take active: Map<Item, Profile<Kind>>,
  key: VersionKey<Item, Kind>,
) -> Map<Item, Profile<Kind>> {
  var rest = active
  if edit rest.get(key.item) is some(known) { known.uninstall(key.slot) }
  rest
}
