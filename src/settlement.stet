// Applies the budget, the ceiling and the match to all of an award's costs to date, and rounds a
// claim to whole dollars.
import ./money { Amount, MatchPercent, Positive, Total, Usd, whole }

// Eligible costs, added up.
pub data Costs {
  direct: Total = 0,
  overhead: Total = 0,
  matched: Total = 0,
  over_budget: Positive? = none,  // a part of `direct`
}

pub fn Costs.amount_over_budget(self) -> Total { @over_budget else 0 }

pub type Cents = Usd where 0 < it < 1

// What all the claims add up to. Repaying in whole dollars can take it a few cents below 0.
pub type Reimbursement = Usd where -1 < it <= money.max_amount * 11

pub data Settlement {
  costs: Costs = Costs {},
  required_match: Total = 0,
  over_ceiling: Total = 0,
  shortfall: Total = 0,
  reimbursable: Reimbursement = 0,
  cents_carried: Cents? = none,  // due, but left out of `reimbursable` until a later claim
} where reimbursable + (cents_carried else 0) >= 0

pub fn Settlement.withheld(self) -> Usd { @costs.amount_over_budget() + @over_ceiling + @shortfall }

pub fn Settlement.carried(self) -> Usd { @cents_carried else 0 }

// The reimbursement to date, as it would be with no cents carried.
pub fn Settlement.exact(self) -> Usd { @reimbursable + @carried() }

// Carries the cents of what's due after the `earlier` claims. It rounds down even if that's
// negative, or the funder would be left paying cents that were refunded or are over a limit.
pub fn Settlement.in_whole_dollars(self, earlier: Reimbursement) -> Settlement {
  claim (result.reimbursable - earlier).units % 100 == 0
  claim result.exact() == @exact()
  claim result.costs == @costs
    and result.over_ceiling == @over_ceiling
    and result.shortfall == @shortfall

  cents = Usd.units((@exact() - earlier).units.floor_mod(100))
  Settlement { ..self, reimbursable: @exact() - cents, cents_carried: Cents.of(cents) }
}

// The budget comes first, and then the ceiling. The organization pays whatever is over either, so
// that counts toward its share, and the shortfall is only what more match would really release.
pub fn settle(costs: Costs, ceiling: Amount, match_percent: MatchPercent) -> Settlement {
  require costs.direct + costs.overhead + costs.matched <= money.max_amount * 11
  require costs.amount_over_budget() <= costs.direct
  claim result.costs == costs and result.cents_carried is none

  // Each dollar that's asked for is either reimbursed or withheld for a stated reason.
  claim result.reimbursable + (costs.over_budget else 0) + result.over_ceiling + result.shortfall
    == costs.direct + costs.overhead
  claim result.over_ceiling
    == max(costs.direct - (costs.over_budget else 0) + costs.overhead - ceiling, 0)

  // The funder pays all that it may, and not a cent more.
  claim may_pay(result.reimbursable.units, costs, ceiling, match_percent)
  claim not may_pay(result.reimbursable.units + 1, costs, ceiling, match_percent)

  over_budget = costs.amount_over_budget()
  requested = costs.direct - over_budget + costs.overhead
  required_match = money.share_of(costs.direct + costs.overhead + costs.matched, match_percent)
  over_ceiling = max(requested - ceiling, 0)
  shortfall = max(required_match - costs.matched - over_budget - over_ceiling, 0)
  reimbursable = requested - over_ceiling - shortfall
  Settlement { costs, required_match, over_ceiling, shortfall, reimbursable }
}

// Says whether the funder could pay this much in all, and stay within the ceiling, pay for nothing
// that was put up as match or is over budget, and leave the organization its whole share.
pub spec fn may_pay(cents: Int, costs: Costs, ceiling: Amount, share: MatchPercent) -> Bool {
  all_costs = costs.direct.units + costs.overhead.units + costs.matched.units
  0 <= cents <= ceiling.units
    and cents + costs.matched.units + (costs.over_budget else 0).units <= all_costs
    and (all_costs - cents) * whole >= all_costs * share.units
}
