// The faster forms of an item, and what they take for granted.
import ./amount { Amount }
import ./settings { Positive, Settings, tier_at }

// That the input at a position, counted from 0, is of a kind.
pub data Assumption<Kind: Key + Copy + Owned> { input: Size, kind: Kind }

// An input that's missing breaks an assumption, just as one of another kind does.
pub fn Assumption.holds_for(self, kinds: [Kind]) -> Bool {
  @input < kinds.size and kinds[@input] == @kind
}

pub data Version<Kind: Key + Copy + Owned> {
  tier: Positive,
  // In the order of their inputs, with at most one for each.
  assumptions: List<Assumption<Kind>>,
}

pub fn Version.has_any(self, assumptions: Set<Assumption<Kind>>) -> Bool {
  claim result == any assumption in @assumptions { assumptions.has(assumption) }

  @assumptions.any(assumption => assumptions.has(assumption))
}

pub fn Version.can_run(self, kinds: [Kind]) -> Bool {
  claim result == @holds_for(kinds)

  @assumptions.all(assumption => assumption.holds_for(kinds))
}

// What it saves over the plain form, for each unit of work.
internal fn Version.saving(self, settings: Settings) -> Amount {
  proved require @tier <= settings.tiers.size
  claim result == @exact_saving(settings)

  tier_at(settings, @tier).saving_with(@assumptions.size)
}

// Which of an item's versions is meant: its main one, or its side version for a shape. A use's
// shape is its whole list of kinds.
pub type Slot<Kind: Key + Copy + Owned> = main | side(List<Kind>)

// Names one version among those of all items.
pub data VersionKey<Item: Key + Copy + Owned, Kind: Key + Copy + Owned> {
  item: Item,
  slot: Slot<Kind>,
}

// It keeps the id of the request that it was prepared for.
pub data Installed<Kind: Key + Copy + Owned> { id: Int, version: Version<Kind>, size: Size }

// Adds this version's broken assumptions to a set, and returns whether it has any.
pub fn Version.add_broken(
  self,
  edit broken: Set<Assumption<Kind>>,
  is_broken: pure fn(Assumption<Kind>) -> Bool,
) -> Bool {
  claim result == any assumption in @assumptions { is_broken(assumption) }
  claim every assumption: Assumption<Kind> {
    broken.has(assumption)
      == ((old broken).has(assumption) or (@assumptions.has(assumption) and is_broken(assumption)))
  }

  var has_any = false
  for assumption in @assumptions {
    if is_broken(assumption) {
      broken.add(assumption)
      has_any = true
    }
  }

  has_any
}

pub spec fn Version.holds_for(self, kinds: [Kind]) -> Bool {
  every assumption in @assumptions {
    assumption.input < kinds.size and kinds[assumption.input] == assumption.kind
  }
}

pub spec fn Version.exact_saving(self, settings: Settings) -> Int {
  tier = settings.tiers.get(@tier - 1) else return 0
  tier.saving + tier.saving_per_assumption * @assumptions.size
}
