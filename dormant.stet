// The items that are only kept for their failures. There's no limit to how many there are, so
// nothing visits them all.
//
// Such an item has no work to fade, so a half-life's end only matters to its retreat, and only the
// first one does. That's made up for when the item is taken out.
import ./amount { Count, count_one }
import ./profile { Profile }
import ./version { Assumption }

// `since` is how many half-lives had ended when it was put in.
type Entry<Kind: Key + Copy + Owned> { profile: Profile<Kind>, since: Count }

pub type Dormant<Item: Key + Copy + Owned, Kind: Key + Copy + Owned> {
  entries: Map<Item, Entry<Kind>> = Map(),
  half_lives: Count = 0,
}
  claim every _, entry in @entries { entry.since <= @half_lives }

pub fn Dormant.new() -> Dormant<Item, Kind> {
  claim result.size() == 0 and every item: Item { result.get(item) is none }

  Dormant {}
}

pub fn Dormant.size(self) -> Size { @entries.size }

// Takes an idle item's profile if it has failures. Those are never forgotten, or an assumption
// could come back after reaching its limit. A blank is left in its place, so that it needn't be
// copied.
pub fn Dormant.take_if_failed(edit self, item: read Item, edit idle: Profile<Kind>) {
  claim never panics
  claim if (old idle).failures.is_empty() {
    identical(self, old self) and identical(idle, old idle)
  } else {
    identical(@get(item), some(old idle)) and @changes_only(old self, item) and idle.is_idle()
  }

  if idle.failures.is_empty() { return }
  @entries[item] = Entry { profile: replace(edit idle, Profile.blank()), since: @half_lives }
}

pub fn Dormant.remove(edit self, item: read Item) -> Profile<Kind>? {
  claim never panics
  claim identical(result, (old self).get(item))
  claim @get(item) is none and @changes_only(old self, item)

  var entry = try @entries.swap_remove(item)
  if entry.since < @half_lives { entry.profile.age_retreat() }
  take entry.profile
}

pub fn Dormant.end_half_life(edit self) {
  claim never panics except [count_one]
  claim every item: Item {
    identical(@get(item), (old self).get(item)?.with_aged_retreat())
  }

  count_one(edit @half_lives)
}

pub fn Dormant.failures(self, item: read Item, assumption: Assumption<Kind>) -> Int {
  claim result == (@get(item)?.failures.count(assumption) else 0)

  @entries.get(item)?.profile.failures.count(assumption) else 0
}

// Takes in a reported break. That's no failure, since the item has no version.
pub fn Dormant.interrupt(edit self, item: read Item, broken: Assumption<Kind>) {
  claim never panics
  claim @changes_only(old self, item)
  claim if (old self).get(item) is some(was) {
    @get(item) is some(now) and now.only_differs_in_inputs(was)
  } else {
    @get(item) is none
  }

  if edit @entries.get(item) is some(entry) { entry.profile.interrupt(broken) }
}

// An item's profile as it stands now.
pub spec fn Dormant.get(self, item: read Item) -> Profile<Kind>? {
  opaque
  entry = try @entries.get(item)
  if entry.since < @half_lives { entry.profile.with_aged_retreat() } else { entry.profile }
}

pub spec fn Dormant.changes_only(self, before: Dormant<Item, Kind>, item: read Item) -> Bool {
  every other: Item { other == item or identical(@get(other), before.get(other)) }
}
