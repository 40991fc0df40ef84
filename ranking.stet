// The order in which installed versions are evicted: those that save the least for their size go
// first, and of two that tie, the one that was asked for earlier.
//
// A use doesn't update the ranking, which would slow every one down. Uses only add to a version's
// worth, so a rank that's out of date is too low, and is corrected when it comes to the front.
// Cooling lowers every worth, so the ranking has to be rebuilt after it.
import ./amount { Amount }
import ./profile { Profile }
import ./settings { Settings }

type Rank<Item: Key + Copy + Owned> { item: Item, id: Int, worth: Amount, size: Size }

fn Rank.density(self) -> F64 { F64(@worth) / F64(@size) }

fn goes_first<Item: Key + Copy + Owned>(a: Rank<Item>, b: Rank<Item>) -> Bool {
  if a.density() == b.density() { a.id < b.id } else { a.density() < b.density() }
}

// A version that takes no room has no rank, since evicting it would free nothing.
fn rank_of<Item: Key + Copy + Owned, Kind: Key + Copy + Owned>(
  item: read Item,
  known: Profile<Kind>,
  settings: Settings,
) -> Rank<Item>? {
  proved require known.has_tiers_of(settings)

  installed = try known.installed
  if installed.size == 0 { return none }
  Rank { item, id: installed.id, worth: known.worth(settings), size: installed.size }
}

// It may also hold ranks of versions that are gone, until they come to the front or it's trimmed.
pub type Ranking<Item: Key + Copy + Owned> { ranks: Heap<Rank<Item>> }

pub fn Ranking.new() -> Ranking<Item> { Ranking { ranks: Heap() } }

pub fn Ranking.size(self) -> Size { @ranks.size }

internal fn Ranking.of<Item: Key + Copy + Owned, Kind: Key + Copy + Owned>(
  profiles: Map<Item, Profile<Kind>>,
  settings: Settings,
) -> Ranking<Item> {
  proved require every _, known in profiles { known.has_tiers_of(settings) }
  claim result.size() <= profiles.size

  ranks = profiles.filter_map((item, known) => rank_of(item, known, settings))
  Ranking { ranks: Heap.of(ranks, goes_first) }
}

// Ranks a version that has just been installed.
internal fn Ranking.add<Item: Key + Copy + Owned, Kind: Key + Copy + Owned>(
  edit self,
  item: read Item,
  known: Profile<Kind>,
  settings: Settings,
) {
  proved require known.has_tiers_of(settings)

  if rank_of(item, known, settings) is some(rank) { @ranks.push(rank, goes_first) }
}

// Drops the ranks of versions that are gone, once they outnumber the items. That visits every item,
// but only after about as many changes.
internal fn Ranking.trim<Item: Key + Copy + Owned, Kind: Key + Copy + Owned>(
  edit self,
  profiles: Map<Item, Profile<Kind>>,
  settings: Settings,
) {
  proved require every _, known in profiles { known.has_tiers_of(settings) }
  claim @size() <= 2 * profiles.size

  if @size() > 2 * profiles.size { self = Ranking.of(profiles, settings) }
}

// A new version's bid for room that other items have.
pub data Bid<Item: Key + Copy + Owned> { item: read Item, room: Int, worth: i128 }

// The items whose versions would have to go to make the room. Versions are taken in order until
// there's enough, and the bid has to be worth more than all of those, even any that are then
// spared. It evicts nothing.
internal fn Ranking.victims<Item: Key + Copy + Owned, Kind: Key + Copy + Owned>(
  edit self,
  bid: Bid<Item>,
  profiles: Map<Item, Profile<Kind>>,
  settings: Settings,
) -> List<Item>? {
  proved require every _, known in profiles { known.has_tiers_of(settings) }

  claim @size() <= old @size()

  // The budget relies on these, and they hold whatever is in the ranking.
  claim if result is some(items) {
    size_of(items, profiles) >= bid.room
      and not items.has(bid.item)
      and items.all_distinct(item => item)
      and every item in items { (profiles.get(item)?.size() else 0) > 0 }
  }

  claim if result is some(items) {
    every item in items {
      size_of(items, profiles) - (profiles.get(item)?.size() else 0) < bid.room
    }
  }

  var popped = List<Rank<Item>>(), victims = Set<Item>(), missing = bid.room, margin = bid.worth
  while missing > 0 and margin > 0 {
    decreases @ranks.size
    invariant @ranks.size + popped.size <= old @ranks.size
    invariant bid.room - missing == size_of(victims.keys(), profiles) and not victims.has(bid.item)

    rank = @pop(profiles, settings) else break
    if rank.item != bid.item and victims.add(rank.item) {
      missing -= rank.size
      margin -= rank.worth
    }

    popped.push(rank)
  }

  for rank in take popped { @ranks.push(rank, goes_first) }
  if missing > 0 or margin <= 0 { return none }
  unspared(victims.keys(), missing, profiles)
}

// Goes from the last item taken back to the first, and spares each whose room isn't needed.
// `missing` is the room that's still wanted with all of them gone, so it's 0 or less.
fn unspared<Item: Key + Copy + Owned, Kind: Key + Copy + Owned>(
  taken: [Item],
  missing: Int,
  profiles: Map<Item, Profile<Kind>>,
) -> List<Item> {
  proved require missing <= 0 and taken.all_distinct(item => item)
  spec room = size_of(taken, profiles) + missing
  claim result.all_distinct(item => item) and every item in result { taken.has(item) }
  claim size_of(result, profiles) >= room
  claim every item in result {
    size_of(result, profiles) - (profiles.get(item)?.size() else 0) < room
  }

  var victims = List<Item>(), still_missing = missing
  for at, item in reverse taken {
    invariant still_missing <= 0
    invariant room - still_missing == size_of(taken[..at], profiles) + size_of(victims, profiles)
    invariant every victim in victims {
      taken[at..].has(victim) and still_missing + (profiles.get(victim)?.size() else 0) > 0
    }

    size = profiles.get(item)?.size() else 0
    if still_missing <= -size { still_missing += size } else { victims.push(item) }
  }

  victims.reverse()
  victims
}

// Takes out the first rank, as things stand now.
fn Ranking.pop<Item: Key + Copy + Owned, Kind: Key + Copy + Owned>(
  edit self,
  profiles: Map<Item, Profile<Kind>>,
  settings: Settings,
) -> Rank<Item>? {
  proved require every _, known in profiles { known.has_tiers_of(settings) }
  claim if result is some(rank) {
    profiles.get(rank.item)?.size() == rank.size and rank.size > 0
  }

  claim if result is none { @ranks.size == 0 } else { @ranks.size < old @ranks.size }

  // A rank comes to the front at most twice: once to be corrected, and once more.
  passes = 2 * @ranks.size
  for pass in 0..passes {
    invariant @ranks.items().sum(rank => rank.passes_left(profiles, settings)) <= passes - pass
    invariant @ranks.size <= old @ranks.size

    stored = try @ranks.pop(goes_first)
    known = profiles.get(stored.item) else continue
    current = rank_of(stored.item, known, settings) else continue
    if current.id != stored.id { continue }
    if current.worth == stored.worth { return current }
    @ranks.push(current, goes_first)
  }

  none
}

spec fn Rank.passes_left<Item: Key + Copy + Owned, Kind: Key + Copy + Owned>(
  self,
  profiles: Map<Item, Profile<Kind>>,
  settings: Settings,
) -> Int {
  if profiles.get(@item) is some(known) and @worth == known.exact_worth(settings) { 1 } else { 2 }
}

// The room that these items' versions take up.
pub spec fn size_of<Item: Key + Copy + Owned, Kind: Key + Copy + Owned>(
  items: [Item],
  profiles: Map<Item, Profile<Kind>>,
) -> Int {
  items.sum(item => profiles.get(item)?.size() else 0)
}

// Some items' versions take up no more room than all of them do.
pub proof fn part_is_no_larger<Item: Key + Copy + Owned, Kind: Key + Copy + Owned>(
  items: [Item],
  profiles: Map<Item, Profile<Kind>>,
) {
  require items.all_distinct(item => item)

  claim size_of(items, profiles) <= profiles.values().sum(known => known.size())

  if items.last() is some(last) {
    rest = without(profiles, last)
    part_is_no_larger(items[..items.size - 1], rest)
  }
}

// Only the proof above calls this.
fn without<Item: Key + Copy + Owned, Kind: Key + Copy + Owned>(
  take profiles: Map<Item, Profile<Kind>>,
  item: read Item,
) -> Map<Item, Profile<Kind>> {
  var rest = profiles
  rest.swap_remove(item)
  rest
}
