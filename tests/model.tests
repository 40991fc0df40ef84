// A slow, plain policy, written from README.md and NOTES.md. It keeps every use and every failure,
// and works each answer out afresh. It shares only the package's data types.
import hotpath { Assumption, Outcome, Settings, Version, VersionKey }

pub data Prepared {
  version: Version<Int>,
  asked_at: Int,
  size: Int = 0,
  is_stale: Bool = false,
  is_retired: Bool = false,
}

data Price { cost: Int, size: Int, next_bid: Int = 0 }

pub data ModelItem {
  heat: Int = 0,
  credit: Int = 0,
  // The kinds of each use. A reported break blanks those of the latest one.
  uses: List<List<Int?>> = [],
  prices: List<Price>,
  has_given_price: Bool = false,
  failed: List<Assumption<Int>> = [],
  // What's left of each version that broke, since the item's last retreat ended.
  remains: List<Version<Int>> = [],
  // The half-life of each use and of each failure, counted from 0.
  used_in: List<Int> = [],
  failed_in: List<Int> = [],
  installed: Prepared? = none,
  pending: Prepared? = none,
}

pub data Model { settings: Settings, items: Map<Int, ModelItem> = Map(), clock: Int = 0 }

fn Model.blank_item(self) -> ModelItem {
  ModelItem { prices: @settings.tiers.map(tier => Price { cost: tier.cost, size: tier.size }) }
}

pub fn ModelItem.tier(self) -> Int { @installed?.version.tier else 0 }

fn ModelItem.size(self) -> Int { @installed?.size else 0 }

fn ModelItem.end_retreat(edit self) {
  if @remains.all(version => version.tier <= @tier()) { @remains = [] }
}

fn ModelItem.fail_assumptions(edit self, now: Int, is_broken: fn(Assumption<Int>) -> Bool) -> Bool {
  var live = List<Version<Int>>(), failed = List<Assumption<Int>>()
  if @installed is some(installed) { live.push(installed.version) }
  if @pending is some(pending) and not pending.is_stale { live.push(pending.version) }
  for version in live {
    for assumption in version.assumptions.filter(is_broken) { _ = failed.push_unique(assumption) }
    rest = version.assumptions.filter(assumption => not is_broken(assumption))
    if rest != version.assumptions { @remains.push(Version { ..version, assumptions: rest }) }
  }

  @failed_in.grow_by(failed.size, now)
  @failed.append(failed)
  if edit @pending is some(pending) and pending.version.assumptions.any(is_broken) {
    pending.is_stale = true
  }

  is_demoted = @installed is some(installed) and installed.version.assumptions.any(is_broken)
  if is_demoted { @installed = none }
  is_demoted
}

fn ModelItem.stable_assumptions(self, settings: Settings) -> List<Assumption<Int>> {
  var stable = List<Assumption<Int>>()
  for input, latest in @uses.last() else [] {
    assumption = Assumption<Int> { input, kind: latest else continue }
    wait = settings.stable_uses << @failed.count(failure => failure.input == input)
    if @uses.size >= wait
        and @uses.last_items(wait).all(kinds => input < kinds.size and kinds[input] == latest)
        and @failed.count(failure => failure == assumption) < settings.failure_limit
        and @remains.all(version => version.assumptions.has(assumption)) {
      stable.push(assumption)
    }
  }

  stable
}

fn Model.saving(self, version: Version<Int>?) -> Int {
  some(present) = version else return 0
  tier = @settings.tiers[present.tier - 1]
  Int(tier.saving) + Int(tier.saving_per_assumption) * present.assumptions.size
}

fn Model.worth(self, name: Int) -> Int {
  @saving(@items[name].installed?.version) * @items[name].heat
}

fn Model.gain(self, name: Int, version: Version<Int>) -> Int {
  @saving(version) - @saving(@items[name].installed?.version)
}

pub fn Model.total_size(self) -> Int { @items.values().sum(item => item.size()) }

fn Model.victims(self, name: Int, size: Int, worth: Int) -> List<Int>? {
  others = @items.keys().filter(other => other != name and @items[other].size() > 0)
  in_order = others.sorted_by(
    other => (
      F64(@worth(other)) / F64(@items[other].size()),
      @items[other].installed?.asked_at else 0,
    )
  )
  for count in 0..=in_order.size {
    if in_order[count..].sum(kept => @items[kept].size()) + size <= @settings.size_budget {
      taken = copy in_order[..count]
      if count > 0 and taken.sum(other => @worth(other)) >= worth { return none }
      var victims = copy taken
      for spared in reverse taken {
        rest = victims.filter(victim => victim != spared)
        kept = others.filter(other => not rest.has(other))
        if kept.sum(other => @items[other].size()) + size <= @settings.size_budget {
          victims = rest
        }
      }

      return victims
    }
  }

  none
}

fn Model.ask(edit self, name: Int) -> Version<Int>? {
  item = copy @items[name]
  if item.pending is not none { return none }
  for index, tier in reverse @settings.tiers {
    var version = Version<Int> { tier: index + 1, assumptions: [] }
    if version.tier < item.tier() { break }
    if tier.saving_per_assumption > 0 {
      if item.uses.size < @settings.stable_uses { continue }
      version.assumptions = item.stable_assumptions(@settings)
    }

    (gain, price) = (@gain(name, version), item.prices[index])
    if gain <= 0 or gain * item.credit < price.cost { continue }
    fits = @total_size() - item.size() + price.size <= @settings.size_budget
    if not fits and item.heat < price.next_bid { continue }
    if @victims(name, price.size, gain * item.heat - price.cost) is none {
      @items[name].prices[index].next_bid = item.heat * 9 / 8
      continue
    }

    @items[name].pending = Prepared { version, asked_at: @clock }
    @items[name].credit = 0
    return version
  }

  none
}

// Whether the item runs something as fast as any version that its retreat would let it have.
fn Model.has_caught_up(self, name: Int) -> Bool {
  item = @items.get(name) else return false
  if item.remains.is_empty() { return false }
  assumptions = item.stable_assumptions(@settings)
  for tier in max(item.tier(), 1)..=(item.remains.map(version => version.tier).max() else 0) {
    if @gain(name, Version { tier, assumptions }) > 0 { return false }
  }

  true
}

// Returns the tier to run, whether the item was demoted, and the version that's asked for.
pub fn Model.record_use(
  edit self,
  name: Int,
  kinds: [Int],
  work: Int,
) -> (Int, Bool, Version<Int>?) {
  now = @half_lives_ended()
  @clock += 1
  if @has_caught_up(name) { @items[name].remains = [] }
  edit item = @items.get_or_insert(name, @blank_item())
  item.heat += work
  item.credit += work
  item.uses.push(kinds.map(kind => some(kind)))
  item.used_in.push(now)
  is_demoted =
    item.fail_assumptions(now, assumption => kinds.get(assumption.input) != assumption.kind)
  tier = item.tier()
  asked = @ask(name)
  if @clock % @settings.half_life == 0 { @cool(now) }
  (tier, is_demoted, asked)
}

fn Model.half_lives_ended(self) -> Int { @clock / @settings.half_life }

fn Model.cool(edit self, ended: Int) {
  for _, edit item in @items {
    if item.used_in.has(ended) and not item.failed_in.has(ended) { item.remains = [] }
    (item.heat, item.credit) = (item.heat / 2, item.credit / 2)
    for edit price in item.prices { price.next_bid = 0 }
  }

  @items.retain(
    (_, item) => item.heat > 0
      or item.installed is not none
      or item.pending is not none
      or item.failed.size > 0
      or item.has_given_price
  )
}

pub fn Model.finish(edit self, name: Int, cost: Int, size: Int) -> Outcome<Int, Int> {
  done = @items[name].pending.take() else panic("the test only finishes what's pending")
  if done.is_retired { return :stale }
  @items[name].prices[done.version.tier - 1] = Price { cost, size }
  if done.is_stale { return :stale }
  victims = @victims(name, size, @gain(name, done.version) * @items[name].heat) else return :no_room
  for victim in victims { @items[victim].installed = none }
  @items[name].installed = Prepared { ..done, size }
  @items[name].end_retreat()
  :installed(victims.map(item => VersionKey<Int, Int> { item, slot: :main }))
}

pub fn Model.abandon(edit self, name: Int, cost: Int) {
  done = @items[name].pending.take() else panic("the test only abandons what's pending")
  if not done.is_retired { @items[name].prices[done.version.tier - 1].cost += cost }
}

pub fn Model.record_break(edit self, name: Int, broken: Assumption<Int>) -> Bool {
  now = @half_lives_ended()
  edit item = @items.get(name) else return false
  if item.uses.size > 0 {
    edit latest = item.uses[item.uses.size - 1]
    if broken.input < latest.size and latest[broken.input] == broken.kind {
      latest[broken.input] = none
    }
  }

  item.fail_assumptions(now, assumption => assumption == broken)
}

pub fn Model.retire(edit self, name: Int) {
  was = copy @items.get(name) else return
  pending = was.pending.map(pending => Prepared { ..pending, is_stale: true, is_retired: true })
  @items[name] = ModelItem {
    ..@blank_item(),
    failed: was.failed,
    remains: was.remains,
    used_in: was.used_in,
    failed_in: was.failed_in,
    pending,
  }

  if was.failed.is_empty() and pending is none { @items.swap_remove(name) }
}

pub fn Model.set_estimate(edit self, name: Int, tier: Int, cost: Int, size: Int) {
  edit item = @items.get_or_insert(name, @blank_item())
  item.prices[tier - 1] = Price { cost, size }
  item.has_given_price = true
}
