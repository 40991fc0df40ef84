// The work that earns a version and keeps its room. An item has one account for its main version,
// and one for each shape that it counts.
import ./amount { Amount, add_to, savings_over }
import ./settings { Positive }

pub type Account {
  // The recent work.
  pub readonly heat: Amount = 0,
  // The part of that since the item's last request, so that no use pays for two preparations.
  pub readonly credit: Amount = 0,
  // The heat when a bid for room was last refused, or 0, for each tier up to the highest such bid.
  refused_heats: List<Amount> = [],
}
  claim @credit <= @heat

pub fn Account.new() -> Account { Account {} }

pub fn Account.add(edit self, work: u32) {
  add_to(edit @heat, work)
  add_to(edit @credit, work)
}

// Whether a version with this gain on each unit of work would have repaid its cost by now.
pub inline fn Account.repays(self, gain: Amount, cost: Amount) -> Bool {
  claim result == (gain > 0 and gain * @credit >= cost)

  gain > 0 and savings_over(gain, @credit) >= cost
}

pub fn Account.spend_credit(edit self) { @credit = 0 }

// Ends a half-life.
pub fn Account.cool(edit self) {
  @heat /= 2
  @credit /= 2
  @refused_heats.clear()
}

// A bid can look at every installed version, so one that lost isn't repeated until the account is
// an eighth hotter, and by at least 1. With no heat at all, a bid could only lose.
pub fn Account.allows_bid(self, tier: Positive) -> Bool {
  refused_heat = @refused_heats.get(tier - 1) else 0
  @heat - refused_heat >= max(refused_heat / 8, 1)
}

pub fn Account.postpone_bid(edit self, tier: Positive) {
  @refused_heats.grow_to(tier, 0)
  @refused_heats[tier - 1] = @heat
}

// A bid that lost says nothing about one with a new estimate.
pub fn Account.forget_lost_bid(edit self, tier: Positive) {
  if tier <= @refused_heats.size { @refused_heats[tier - 1] = 0 }
}

pub spec fn Account.has_work_of(self, before: Account) -> Bool {
  @heat == before.heat and @credit == before.credit
}
