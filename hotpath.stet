// Decides which frequently used items deserve a costly faster form, and backs away from
// specializations whose assumptions keep failing.
//
// The policy only decides. Its user prepares, stores and runs the versions.

pub module

import ./internal/profile { Pending, Profile }
import ./internal/settings as config

pub type Settings = config.Settings
pub type Tier = config.Tier
pub type Version = profile.Version

// How much one use does, such as the number of rows that a query reads.
pub type Work = u32 where it >= 1

// Asks for a version to be prepared. Hand it back to `finish` or `abandon`, since the item gets no
// other request until then.
pub type Request<Item: Key + Copy + Owned> {
  pub readonly item: Item,
  pub readonly version: Version,
  id: Int,
}

// What to do about one use.
pub data Advice<Item: Key + Copy + Owned> {
  // The tier to run this use at, where 0 is the plain form.
  tier: Int,
  request: Request<Item>?,
}

// The request has already been finished or abandoned.
pub data NotPending {}

NotPending is Shown {
  fn text(self) -> Text { "that preparation isn't pending" }
}

pub type Policy<Item: Key + Copy + Owned> {
  pub readonly settings: Settings,
  profiles: Map<Item, Profile>,
  // The number of uses so far. A request has the number of the use that made it as its id.
  uses: Int,
}

pub fn Policy.new(take settings: Settings) -> Policy<Item> {
  Policy { settings, profiles: Map(), uses: 0 }
}

// Reports a use that's about to run.
pub fn Policy.record_use(edit self, item: read Item, work: Work = 1) -> Advice<Item> {
  @uses += 1
  edit used = @profiles.get_or_insert_by(item, () => Profile.new(@settings))
  used.add_work(work)
  tier = used.tier()
  Advice { tier, request: @promote(item) }
}

// Asks for the highest tier that would repay its preparation, if there is one.
fn Policy.promote(edit self, item: read Item) -> Request<Item>? {
  edit candidate = @profiles[item]
  if candidate.pending is not none { return none }
  for tier in reverse candidate.tier() + 1..=@settings.tiers.size {
    if not candidate.would_repay(tier, @settings) { continue }
    version = Version { tier }
    candidate.begin(Pending { id: @uses, version })
    return Request { item, version, id: @uses }
  }

  none
}

// Reports that a preparation is ready, and what it cost.
pub fn Policy.finish(edit self, request: Request<Item>, cost: Size) fails NotPending {
  if not @is_pending(request) { fail NotPending {} }
  @profiles[request.item].finish(request.version, cost)
}

// Reports that a preparation failed or was canceled, and what had been spent on it.
pub fn Policy.abandon(edit self, request: Request<Item>, cost: Size = 0) fails NotPending {
  if not @is_pending(request) { fail NotPending {} }
  @profiles[request.item].abandon(request.version.tier, cost)
}

// The version that an item runs, or none if it runs in its plain form.
pub fn Policy.installed(self, item: read Item) -> Version? { (try @profiles.get(item)).installed }

// Whether a request has yet to be finished or abandoned.
pub fn Policy.is_pending(self, request: Request<Item>) -> Bool {
  known = @profiles.get(request.item) else return false
  known.pending is some(pending) and pending.id == request.id and pending.version == request.version
}
