// The profile of every item that the policy remembers. An item that's only kept for its failures is
// dormant, and any other is active. Only this module moves an item between the two.
import ./amount { count_one }
import ./dormant { Dormant }
import ./profile { Profile }
import ./settings { Settings }
import ./version { Assumption }

pub type Profiles<Item: Key + Copy + Owned, Kind: Key + Copy + Owned> {
  // Only these have work, versions or preparations, and only these are visited in each half-life.
  pub readonly active: Map<Item, Profile<Kind>>,
  dormant: Dormant<Item, Kind>,
}

pub fn Profiles.new() -> Profiles<Item, Kind> { Profiles { active: Map(), dormant: Dormant.new() } }

pub fn Profiles.count(self) -> Size { @active.size + @dormant.size() }

pub fn Profiles.failures(self, item: read Item, assumption: Assumption<Kind>) -> Int {
  known = @active.get(item) else return @dormant.failures(item, assumption)
  known.failures.count(assumption)
}

pub fn Profiles.get_active(self, item: read Item) -> edit Profile<Kind>? { @active.get(item) }

// No call reaches this panic, as the policy's `never panics` claims say. It's written out, since a
// plain guard would have each user's build prove those claims again.
pub fn Profiles.expect_active(self, item: read Item) -> edit Profile<Kind> {
  @active.get(item) else panic("an item that's in use is active")
}

// An item's profile, which is first made active if it's dormant.
pub fn Profiles.wake(edit self, item: read Item) -> edit Profile<Kind>? {
  if @dormant.remove(item) is some(woken) { @active[item] = woken }
  @active.get(item)
}

// The same, but it makes one if there's none. An item that's already active takes one lookup.
pub inline fn Profiles.wake_or_add(
  edit self,
  item: read Item,
  settings: Settings,
) -> edit Profile<Kind> {
  @active.get_or_insert_by(item, () => @dormant.remove(item) else Profile.new(settings))
}

// Takes in a reported break for an item that isn't active, without waking it.
pub fn Profiles.interrupt_dormant(edit self, item: read Item, broken: Assumption<Kind>) {
  @dormant.interrupt(item, broken)
}

// Makes an idle item dormant if it has failures, and otherwise forgets it.
pub fn Profiles.put_away_if_idle(edit self, item: read Item) {
  claim never panics
  claim @have_totals_of(old self) and @have_put_away_if_idle(old self, item)
  claim every other: Item { other == item or @agree_on(old self, other) }

  edit known = @active.get(item) else return
  if not known.is_idle() { return }
  @dormant.take_if_failed(item, edit known)
  @active.swap_remove(item)
}

// Ends a half-life for every item, and puts away those that it leaves idle.
pub fn Profiles.cool(edit self) {
  claim never panics except [count_one]

  for _, edit known in @active {
    invariant every item: Item {
      if (old @active).get(item) is some(was) {
        @active.get(item) is some(now)
          and if _rest.has(item) { identical(now, was) } else { now.is_cooled(was) }
      } else {
        not @active.has(item)
      }
    }

    known.cool()
  }

  @dormant.end_half_life()
  @put_away_all_idle()
}

fn Profiles.put_away_all_idle(edit self) {
  claim never panics
  claim every item: Item { @have_put_away_if_idle(old self, item) }
  claim @have_totals_of(old self)

  for item, edit known in @active {
    invariant @have_totals_of(old self)
    invariant every other: Item {
      if (old @active).get(other) is some(was)
          and was.is_idle()
          and not was.failures.is_empty()
          and not _rest.has(other) {
        @active.get(other)?.is_idle() == true and identical(@dormant.get(other), some(was))
      } else {
        @agree_on(old self, other)
      }
    }

    if known.is_idle() { @dormant.take_if_failed(item, edit known) }
  }

  @active.retain((_, known) => not known.is_idle())
}

// An item's profile, whether it's active or dormant.
pub spec fn Profiles.get(self, item: read Item) -> Profile<Kind>? {
  if @active.get(item) is some(known) { some(known) } else { @dormant.get(item) }
}

// Whether no dormant item is also active, or has any work, version or preparation.
pub spec fn Profiles.dormant_are_bare(self, settings: Settings) -> Bool {
  every item: Item {
    if @dormant.get(item) is some(known) {
      not @active.has(item) and known.is_bare() and known.is_sound(settings)
    }
  }
}

spec fn Profiles.agree_on(self, before: Profiles<Item, Kind>, item: read Item) -> Bool {
  identical(@active.get(item), before.active.get(item))
    and identical(@dormant.get(item), before.dormant.get(item))
}

spec fn Profiles.have_put_away_if_idle(
  self,
  before: Profiles<Item, Kind>,
  item: read Item,
) -> Bool {
  if before.active.get(item) is some(was) and was.is_idle() {
    kept = if was.failures.is_empty() { before.dormant.get(item) } else { some(was) }
    not @active.has(item) and identical(@dormant.get(item), kept)
  } else {
    @agree_on(before, item)
  }
}

// Whether the versions take up as much room, and include as many side versions.
spec fn Profiles.have_totals_of(self, before: Profiles<Item, Kind>) -> Bool {
  (now, was) = (@active.values(), before.active.values())
  now.sum(known => known.size()) == was.sum(known => known.size())
    and now.sum(known => known.side_count()) == was.sum(known => known.side_count())
}
