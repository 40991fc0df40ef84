// A slow, plain policy, written from README.md and NOTES.md. It keeps every use and every failure,
// and works each answer out afresh. It shares only the package's data types.
import hotpath { Assumption, Outcome, Settings, Slot, Version, VersionKey }

type Key = VersionKey<Int, Int>

pub data Prepared {
  slot: Slot<Int>,
  version: Version<Int>,
  asked_at: Int,
  size: Int = 0,
  is_stale: Bool = false,
  is_retired: Bool = false,
}

data Price { cost: Int, size: Int }

// The work behind the main version, or behind one shape's side version.
data Account {
  uses: Int = 0,
  heat: Int = 0,
  credit: Int = 0,
  // The heat at which it may next bid for each tier.
  next_bids: Map<Int, Int> = Map(),
}

pub data ModelItem {
  // The main version's, and one for each shape that's counted.
  accounts: Map<Slot<Int>, Account> = Map.of_pairs([(Slot<Int>.main, Account {})]),
  // Each shape that has been used, with the most recent last.
  shapes: List<List<Int>> = [],
  // The kinds of each use that didn't run a side version. A reported break blanks those of the
  // latest one.
  uses: List<List<Int?>> = [],
  prices: List<Price>,
  has_given_price: Bool = false,
  failed: List<Assumption<Int>> = [],
  // The input of each of those that a main version or main preparation had, until it has long
  // been steady.
  doubled: List<Int> = [],
  // What's left of each main version that broke, since the item's last retreat ended.
  remains: List<Version<Int>> = [],
  // The half-life of each use and of each failure, counted from 0.
  used_in: List<Int> = [],
  failed_in: List<Int> = [],
  installed: Map<Slot<Int>, Prepared> = Map(),
  pending: Prepared? = none,
}

pub data Model { settings: Settings, items: Map<Int, ModelItem> = Map(), clock: Int = 0 }

fn Model.blank_item(self) -> ModelItem {
  ModelItem { prices: @settings.tiers.map(tier => Price { cost: tier.cost, size: tier.size }) }
}

fn ModelItem.version(self, slot: Slot<Int>) -> Version<Int>? { @installed.get(slot)?.version }

fn ModelItem.tier(self, slot: Slot<Int> = :main) -> Int { @version(slot)?.tier else 0 }

fn ModelItem.end_retreat(edit self) {
  if @remains.all(version => version.tier <= @tier()) { @remains = [] }
}

// The installed versions, and a preparation that's still wanted.
fn ModelItem.live(self) -> List<Prepared> {
  var live = @installed.values()
  if @pending is some(pending) and not pending.is_stale { live.push(pending) }
  live
}

fn ModelItem.fail_assumptions(edit self, now: Int, failed: [Assumption<Int>]) -> List<Slot<Int>> {
  has_failed = @live().filter(each => each.version.assumptions.any(assumed => failed.has(assumed)))
  mains = has_failed.filter(each => each.slot is :main).map(each => each.version)
  for assumption in failed {
    @failed.push(assumption)
    @failed_in.push(now)
    if mains.any(main => main.assumptions.has(assumption)) { @doubled.push(assumption.input) }
  }

  for main in mains {
    rest = main.assumptions.filter(assumption => not failed.has(assumption))
    @remains.push(Version { ..main, assumptions: rest })
  }

  var dropped = List<Slot<Int>>()
  for lost in has_failed {
    if lost.slot is not :main { @accounts[lost.slot] = Account {} }
    if @pending == lost {
      @pending = Prepared { ..lost, is_stale: true }
    } else {
      @installed.swap_remove(lost.slot)
      dropped.push(lost.slot)
    }
  }

  dropped
}

fn ModelItem.wait(self, input: Int, settings: Settings) -> Int {
  settings.stable_uses << @doubled.count(doubled => doubled == input)
}

fn ModelItem.chances_left(self, assumption: Assumption<Int>, settings: Settings) -> Int {
  settings.failure_limit - @failed.count(failure => failure == assumption)
}

// Forgets each shape that isn't among the most recently used, and has no side version.
fn Model.forget_shapes(edit self) {
  for _, edit item in @items {
    var recent = List<Slot<Int>>()
    for shape in reverse item.shapes {
      if recent.size == @settings.shape_limit { break }
      _ = recent.push_unique(:side(shape))
    }

    kept = recent + item.installed.keys() + [item.pending?.slot else :main, :main]
    item.accounts.retain((slot, _) => kept.has(slot))
  }
}

fn ModelItem.has_kept_kind(self, input: Int, uses: Int) -> Bool {
  if @uses.size < uses { return false }
  latest = @uses[@uses.size - 1]
  input < latest.size
    and @uses.last_items(uses).all(kinds => input < kinds.size and kinds[input] == latest[input])
}

fn ModelItem.stable_assumptions(self, settings: Settings) -> List<Assumption<Int>> {
  var stable = List<Assumption<Int>>()
  for input, latest in @uses.last() else [] {
    assumption = Assumption<Int> { input, kind: latest else continue }
    wait = @wait(input, settings)
    is_for_sides = settings.shape_limit > 0
      and @failed.has(assumption)
      and @chances_left(assumption, settings) == 1
    if @has_kept_kind(input, wait)
        and @chances_left(assumption, settings) > 0
        and not is_for_sides
        and @remains.all(version => version.assumptions.has(assumption)) {
      stable.push(assumption)
    }
  }

  stable
}

fn Model.saving(self, version: Version<Int>?) -> Int {
  some(present) = version else return 0
  tier = @settings.tiers[present.tier - 1]
  Int(tier.saving) + Int(tier.saving_per_assumption) * present.assumptions.size
}

// The slot that a use would run, or none if it would run plain.
fn Model.slot_to_run(self, name: Int, kinds: [Int]) -> Slot<Int>? {
  item = @items[name]
  (main, side) = (item.version(:main), item.version(:side(kinds)))
  holds =
    main is some(version) and version.assumptions.all(each => kinds.get(each.input) == each.kind)
  if holds and @saving(main) >= @saving(side) { return Slot<Int>.main }
  if side is none { none } else { Slot<Int>.side(kinds) }
}

fn Model.heat(self, key: Key) -> Int { @items[key.item].accounts.get(key.slot)?.heat else 0 }

fn Model.size(self, key: Key) -> Int { @items[key.item].installed.get(key.slot)?.size else 0 }

fn Model.worth(self, key: Key) -> Int { @saving(@items[key.item].version(key.slot)) * @heat(key) }

fn Model.gain(self, key: Key, version: Version<Int>) -> Int {
  var running: Slot<Int>? = Slot<Int>.main
  if key.slot is :side(shape) { running = @slot_to_run(key.item, shape) }
  @saving(version) - if running is some(slot) { @saving(@items[key.item].version(slot)) } else { 0 }
}

fn Model.keys(self) -> List<Key> {
  @items.keys().flat_map(item => @items[item].installed.keys().map(slot => Key { item, slot }))
}

pub fn Model.total_size(self) -> Int { @keys().sum(key => @size(key)) }

// What has to go for the rest to fit the budget, along with any new version of this size and worth.
fn Model.victims(self, key: Key? = none, size: Int = 0, worth: Int? = none) -> List<Key>? {
  others = @keys().filter(other => other != key and @size(other) > 0)
  var in_order = others.sorted_by(other => @items[other.item].installed[other.slot].asked_at)
  in_order.sort_with((a, b) => @worth(a) * @size(b) < @worth(b) * @size(a))
  for count in 0..=in_order.size {
    if in_order[count..].sum(kept => @size(kept)) + size <= @settings.size_budget {
      taken = copy in_order[..count]
      if count > 0 and worth is some(bid) and taken.sum(other => @worth(other)) >= bid {
        return none
      }

      var victims = copy taken
      for spared in reverse taken {
        rest = victims.filter(victim => victim != spared)
        kept = others.filter(other => not rest.has(other))
        if kept.sum(other => @size(other)) + size <= @settings.size_budget { victims = rest }
      }

      return victims
    }
  }

  none
}

// The assumptions that a version would have, or none if it can't be asked for.
fn Model.assumptions(self, key: Key, specializes: Bool) -> List<Assumption<Int>>? {
  item = @items[key.item]
  :side(shape) = key.slot else {
    if not specializes { return [] }
    if item.uses.size < @settings.stable_uses { return none }
    return item.stable_assumptions(@settings)
  }

  if not specializes or not item.remains.is_empty() { return none }
  all = List.filled_by(shape.size, input => Assumption<Int> { input, kind: shape[input] })
  assumptions = all.filter(assumption => item.chances_left(assumption, @settings) > 0)
  longest = try assumptions.map(assumption => item.wait(assumption.input, @settings)).max()
  if item.accounts[key.slot].uses < longest { none } else { assumptions }
}

fn Model.ask(edit self, key: Key) -> Prepared? {
  account = copy try @items[key.item].accounts.get(key.slot)
  if @items[key.item].pending is not none { return none }
  for index, tier in reverse @settings.tiers {
    assumptions = @assumptions(key, tier.saving_per_assumption > 0) else continue
    version = Version<Int> { tier: index + 1, assumptions }
    if version.tier < @items[key.item].tier(key.slot) { break }

    (gain, price) = (@gain(key, version), @items[key.item].prices[index])
    if gain <= 0 or gain * account.credit < price.cost { continue }
    if price.size > @settings.size_budget { continue }
    fits = @total_size() - @size(key) + price.size <= @settings.size_budget
    if not fits and account.heat < (account.next_bids.get(version.tier) else 0) { continue }
    if @victims(key, price.size, gain * account.heat - price.cost) is none {
      grown = max(account.heat * 9 / 8, account.heat + 1)
      @items[key.item].accounts[key.slot].next_bids[version.tier] = grown
      continue
    }

    @items[key.item].pending = Prepared { slot: key.slot, version, asked_at: @clock }
    for _, edit spent in @items[key.item].accounts { spent.credit = 0 }
    return @items[key.item].pending
  }

  none
}

// Whether the item runs something as fast as any version that its retreat would let it have.
fn Model.has_caught_up(self, name: Int) -> Bool {
  item = @items.get(name) else return false
  if item.remains.is_empty() { return false }
  assumptions = item.stable_assumptions(@settings)
  for tier in max(item.tier(), 1)..=(item.remains.map(version => version.tier).max() else 0) {
    if @gain(Key { item: name, slot: :main }, Version { tier, assumptions }) > 0 { return false }
  }

  true
}

pub data Answer { tier: Int, is_side: Bool, dropped: List<Slot<Int>>, asked: Prepared? }

fn ModelItem.count(edit self, slot: Slot<Int>, work: Int) {
  edit account = @accounts.get_or_insert(slot, Account {})
  account.uses += 1
  account.heat += work
  account.credit += work
}

pub fn Model.record_use(edit self, name: Int, kinds: [Int], work: Int) -> Answer {
  now = @half_lives_ended()
  @clock += 1
  if @has_caught_up(name) { @items[name].remains = [] }
  @items.get_or_insert(name, @blank_item()).used_in.push(now)
  side = Slot<Int>.side(kinds)
  is_side = @slot_to_run(name, kinds) == side

  edit item = @items[name]
  item.shapes.retain(shape => shape != kinds)
  item.shapes.push(kinds)
  item.count(side, work)
  var failed = Set<Assumption<Int>>()
  if not is_side {
    item.count(:main, work)
    item.uses.push(kinds.map(kind => some(kind)))
    long = 1000 * @settings.stable_uses
    item.doubled = item.doubled.filter(input => not item.has_kept_kind(input, long))
    for main in item.live().filter(each => each.slot is :main) {
      failed.extend(main.version.assumptions.filter(each => kinds.get(each.input) != each.kind))
    }
  }

  dropped = item.fail_assumptions(now, failed.keys())
  tier = item.tier(if is_side { side } else { :main })
  @forget_shapes()
  var asked = if is_side { none } else { @ask(Key { item: name, slot: :main }) }
  if asked is none { asked = @ask(Key { item: name, slot: side }) }
  if @clock % @settings.half_life == 0 { @cool(now) }
  Answer { tier, is_side, dropped, asked }
}

fn Model.half_lives_ended(self) -> Int { @clock / @settings.half_life }

fn Model.cool(edit self, ended: Int) {
  for _, edit item in @items {
    if item.used_in.has(ended) and not item.failed_in.has(ended) { item.remains = [] }
    for _, edit account in item.accounts {
      account = Account { uses: account.uses, heat: account.heat / 2, credit: account.credit / 2 }
    }
  }

  @items.retain(
    (_, item) => item.accounts.any((_, account) => account.heat > 0)
      or item.installed.size > 0
      or item.pending is not none
      or item.failed.size > 0
      or item.has_given_price
  )
}

fn ModelItem.set_price(edit self, tier: Int, price: Price) {
  @prices[tier - 1] = price
  for _, edit account in @accounts { account.next_bids.swap_remove(tier) }
}

pub fn Model.finish(edit self, name: Int, cost: Int, size: Int) -> Outcome<Int, Int> {
  done = @items[name].pending.take() else panic("the test only finishes what's pending")
  if not done.is_retired {
    @items[name].set_price(done.version.tier, Price { cost, size })
  }

  outcome = if done.is_stale { :stale } else { @install(name, Prepared { ..done, size }) }
  @forget_shapes()
  outcome
}

fn Model.install(edit self, name: Int, done: Prepared) -> Outcome<Int, Int> {
  key = Key { item: name, slot: done.slot }
  victims = @victims(key, done.size, @gain(key, done.version) * @heat(key)) else return :no_room
  for victim in victims { @items[victim.item].installed.swap_remove(victim.slot) }
  @items[name].installed[done.slot] = done
  if done.slot is :main { @items[name].end_retreat() }
  :installed(victims)
}

pub fn Model.abandon(edit self, name: Int, cost: Int?) {
  done = @items[name].pending.take() else panic("the test only abandons what's pending")
  edit price = @items[name].prices[done.version.tier - 1]
  if cost is some(given) {
    if not done.is_retired { price.cost += given }
  } else if not done.is_stale {
    price.cost = if price.cost == 0 { 1 } else { 2 * price.cost }
  }

  @forget_shapes()
}

pub fn Model.record_break(edit self, name: Int, broken: Assumption<Int>) -> List<Slot<Int>> {
  now = @half_lives_ended()
  edit item = @items.get(name) else return []
  if item.uses.size > 0 {
    edit latest = item.uses[item.uses.size - 1]
    if broken.input < latest.size and latest[broken.input] == broken.kind {
      latest[broken.input] = none
    }
  }

  if not item.live().any(each => each.version.assumptions.has(broken)) { return [] }
  dropped = item.fail_assumptions(now, [broken])
  @forget_shapes()
  dropped
}

pub fn Model.retire(edit self, name: Int) -> List<Slot<Int>> {
  was = copy @items.get(name) else return []
  pending = was.pending.map(pending => Prepared { ..pending, is_stale: true, is_retired: true })
  @items[name] = ModelItem {
    ..@blank_item(),
    failed: was.failed,
    doubled: was.doubled,
    remains: was.remains,
    used_in: was.used_in,
    failed_in: was.failed_in,
    pending,
  }

  if was.failed.is_empty() and pending is none { @items.swap_remove(name) }
  was.installed.keys()
}

pub fn Model.set_size_budget(edit self, size_budget: Size) -> List<Key> {
  @settings.size_budget = size_budget
  victims = @victims() else panic("any budget has room for no versions")
  for victim in victims { @items[victim.item].installed.swap_remove(victim.slot) }
  @forget_shapes()
  victims
}

pub fn Model.set_estimate(edit self, name: Int, tier: Int, cost: Int, size: Int) {
  edit item = @items.get_or_insert(name, @blank_item())
  item.set_price(tier, Price { cost, size })
  item.has_given_price = true
}
