// Decides which frequently used items deserve a costly faster form, and backs away from
// specializations whose assumptions keep failing.
//
// The policy only decides. Its user prepares, stores and runs the versions.

pub module

import ./internal/profile { Pending, Profile }
import ./internal/settings as config
import ./internal/version as versions

pub type Positive = config.Positive

pub type Assumption<Kind: Key + Copy + Owned> = versions.Assumption<Kind>
pub type Settings = config.Settings
pub type Tier = config.Tier
pub type Version<Kind: Key + Copy + Owned> = versions.Version<Kind>

// How much one use does, such as the number of rows that a query reads.
pub type Work = u32 where it >= 1

// Asks for a version to be prepared. Hand it back to `finish` or `abandon`, since the item gets no
// other request until then.
pub type Request<Item: Key + Copy + Owned, Kind: Key + Copy + Owned> {
  pub readonly item: Item,
  pub readonly version: Version<Kind>,
  id: Int,
}

// What to do about one use.
pub data Advice<Item: Key + Copy + Owned, Kind: Key + Copy + Owned> {
  // The tier to run this use at, where 0 is the plain form.
  tier: Int,
  // Whether this use broke the installed version, which can now be freed.
  is_demoted: Bool,
  request: Request<Item, Kind>?,
}

// What to do with a finished preparation.
pub type Outcome =
  // Use it from now on, in place of the item's earlier version.
  | installed
  // Throw it away, since an assumption broke while it was being prepared.
  | stale
  // Throw it away, since it doesn't fit the budget.
  | no_room

// The request has already been finished or abandoned.
pub data NotPending {}

NotPending is Shown {
  fn text(self) -> Text { "that preparation isn't pending" }
}

// An Item names something that's run, and a Kind describes one of its inputs.
pub type Policy<Item: Key + Copy + Owned, Kind: Key + Copy + Owned> {
  pub readonly settings: Settings,
  // How much of the budget the installed versions take up.
  pub readonly total_size: Size,
  profiles: Map<Item, Profile<Kind>>,
  // The number of uses so far. A request has the number of the use that made it as its id.
  uses: Int,
}

pub fn Policy.new(take settings: Settings) -> Policy<Item, Kind> {
  Policy { settings, total_size: 0, profiles: Map(), uses: 0 }
}

// Reports a use that's about to run, with the kind of each of its inputs.
pub fn Policy.record_use(
  edit self,
  item: read Item,
  kinds: [Kind],
  work: Work = 1,
) -> Advice<Item, Kind> {
  @uses += 1
  edit used = @profiles.get_or_insert_by(item, () => Profile.new(@settings))
  size = used.size
  is_demoted = used.record_use(kinds, work)
  if is_demoted { @total_size -= size }
  tier = used.tier()
  request = @promote(item)
  if @uses % @settings.half_life == 0 { @cool() }
  Advice { tier, is_demoted, request }
}

// Halves the weight of all past work, and forgets the items that have nothing left to remember.
fn Policy.cool(edit self) {
  for _, edit known in @profiles { known.cool() }
  @profiles.retain((_, known) => not known.can_be_forgotten())
}

// Asks for the highest tier that would repay its preparation and is expected to fit. That may be
// the item's own tier, with more assumptions.
fn Policy.promote(edit self, item: read Item) -> Request<Item, Kind>? {
  edit candidate = @profiles[item]
  if candidate.pending is not none { return none }
  for tier in reverse max(candidate.tier(), 1)..=@settings.tiers.size {
    version = candidate.repaying_version(tier, @settings) else continue
    size = candidate.estimates[tier - 1].size
    if @total_size - candidate.size + size > @settings.size_budget { continue }
    candidate.begin(@uses, version)
    return Request { item, version, id: @uses }
  }

  none
}

// Reports that a preparation is ready, with what it cost and its size.
pub fn Policy.finish(edit self, request: Request<Item, Kind>, cost: Size, size: Size) -> Outcome
    fails NotPending {
  is_stale = @pending_for(request)?.is_stale else fail NotPending {}
  edit prepared = @profiles[request.item]
  prepared.finish(request.version.tier, cost, size)
  if is_stale { return :stale }
  total_size = @total_size - prepared.size + size
  if total_size > @settings.size_budget { return :no_room }
  prepared.install(request.version, size)
  @total_size = total_size
  :installed
}

// Reports that a preparation failed or was canceled, and what had been spent on it.
pub fn Policy.abandon(edit self, request: Request<Item, Kind>, cost: Size = 0) fails NotPending {
  if not @is_pending(request) { fail NotPending {} }
  @profiles[request.item].abandon(request.version.tier, cost)
}

// The version that an item runs, or none if it runs in its plain form.
pub fn Policy.installed(self, item: read Item) -> Version<Kind>? {
  (try @profiles.get(item)).installed
}

// The size that was reported for an item's installed version, or 0 if it has none.
pub fn Policy.installed_size(self, item: read Item) -> Size { @profiles.get(item)?.size else 0 }

// How many items the policy is keeping anything in memory for.
pub fn Policy.item_count(self) -> Size { @profiles.size }

// How many times an assumption has broken while a version of this item relied on it, whether that
// was installed or still being prepared.
pub fn Policy.failures(self, item: read Item, assumption: Assumption<Kind>) -> Int {
  known = @profiles.get(item) else return 0
  known.failures.count(assumption)
}

// Whether a request has yet to be finished or abandoned.
pub fn Policy.is_pending(self, request: Request<Item, Kind>) -> Bool {
  @pending_for(request) is not none
}

// Whether a request is pending and hasn't gone stale. A slow preparation can ask, and stop early.
pub fn Policy.is_wanted(self, request: Request<Item, Kind>) -> Bool {
  @pending_for(request) is some(pending) and not pending.is_stale
}

fn Policy.pending_for(self, request: Request<Item, Kind>) -> read Pending<Kind>? {
  pending = try (try @profiles.get(request.item)).pending
  if pending.id == request.id and pending.version == request.version { pending } else { none }
}
