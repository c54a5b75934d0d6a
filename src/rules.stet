// What an award's claims say when they're read together, as an auditor would read them. These are
// for proofs, and look only at the claims, and never at the ledger's own running records.
part proofs/rules

import ./book { refunded }
import ./expenses { Cost, Purpose, Refund }
import ./intake
import ./ledger { Claim, Line }
import ./money { Usd, whole }
import ./settlement { Costs, Settlement, may_pay }
import ./terms { Terms }
import ./valuation { Value, Valued, follows_terms, is_eligible }

pub spec fn new_costs(lines: [Line]) -> [Cost] {
  lines.filter(line => line.before is none).map(line => line.spending.cost)
}

// Every cost that these claims took in, in order.
pub spec fn costs_in(claims: [Claim]) -> [Cost] { claims.flat_map(each => new_costs(each.lines)) }

pub spec fn refunds_in(claims: [Claim]) -> [Refund] {
  claims.flat_map(each => each.refunds.applied)
}

// The refund with this key that these claims have left waiting.
pub spec fn waiting_in(claims: [Claim], key: Str) -> Refund? {
  last = claims.last() else return none
  before = waiting_in(claims[..claims.size - 1], key)
  intake.waiting_after(before, last.refunds.applied, last.refunds.excluded, key)
}

// A refund that's waiting names none of the costs that were taken in, even respelled.
pub spec fn strands_no_refund(claims: [Claim]) -> Bool {
  every key: Text {
    if waiting_in(claims, key) is some(refund) {
      every cost in costs_in(claims) { cost.id.outline() != refund.cost_id.outline() }
    }
  }
}

pub type Figure = direct | matched | over_budget | within_budget | may_earn | base | overhead

pub spec fn figure_of(value: Value?, figure: Figure) -> Usd {
  known = value else return 0
  match figure {
    :direct => known.direct
    :matched => known.matched
    :over_budget => known.over_budget else 0
    :within_budget => known.direct - (known.over_budget else 0)
    :may_earn => valuation.may_earn(known)
    :base => known.base
    :overhead => known.overhead
  }
}

// What these lines add to one figure of the cost with this key.
pub spec fn change_in(lines: [Line], key: Str, figure: Figure) -> Usd {
  lines.sum(line => if line.spending.cost.id.key == key {
    figure_of(line.after, figure) - figure_of(line.before, figure)
  } else {
    0
  })
}

// One figure of a cost, added up over its item and all of its adjustments.
pub spec fn itemized(claims: [Claim], key: Str, figure: Figure) -> Usd {
  claims.sum(each => change_in(each.lines, key, figure))
}

// No cost or refund is taken in twice, and nothing is itemized for an id that wasn't taken in.
pub spec fn has_each_id_once(claims: [Claim]) -> Bool {
  costs_in(claims).all_distinct(cost => cost.id.key)
    and refunds_in(claims).all_distinct(refund => refund.id.key)
    and every key: Text {
      costs_in(claims).any(cost => cost.id.key == key)
        or every figure: Figure { itemized(claims, key, figure) == 0 }
    }
}

// All that's left of an eligible cost counts toward its own purpose, and none toward the other.
pub spec fn counted_for(purpose: Purpose, claims: [Claim], terms: Terms, cost: Cost) -> Usd {
  if cost.purpose != purpose or not is_eligible(terms, cost) { return 0 }
  cost.amount - refunded(refunds_in(claims), cost.id.key)
}

pub spec fn counts_each_dollar_once(claims: [Claim], terms: Terms) -> Bool {
  every cost in costs_in(claims) {
    itemized(claims, cost.id.key, :direct) == counted_for(:reimbursement, claims, terms, cost)
      and itemized(claims, cost.id.key, :matched) == counted_for(:matching, claims, terms, cost)
  }
}

// Adds up one figure over those of `costs` that are in the category with this key.
pub spec fn total_in(key: Str, claims: [Claim], costs: [Cost], figure: Figure) -> Usd {
  costs.sum(cost => if cost.category.key == key {
    itemized(claims, cost.id.key, figure)
  } else {
    0
  })
}

// A cost is within its budget as far as the costs before it left room, and the rest is over. The
// part within it may earn overhead, unless it's in a no-overhead category.
pub spec fn splits_by_budget(claims: [Claim], terms: Terms) -> Bool {
  every at, cost in costs_in(claims) {
    direct = itemized(claims, cost.id.key, :direct)
    within = if terms.budget_of(cost.category.key) is some(budget) {
      spent = total_in(cost.category.key, claims, costs_in(claims)[..at], :direct)
      min(direct, max(budget - spent, 0))
    } else {
      direct
    }

    itemized(claims, cost.id.key, :within_budget) == within
      and itemized(claims, cost.id.key, :over_budget) == direct - within
      and itemized(claims, cost.id.key, :may_earn)
        == if terms.pays_overhead_on(cost.category) { within } else { 0 }
  }
}

pub spec fn keeps_budgets(claims: [Claim], terms: Terms) -> Bool {
  every key: Text {
    if terms.budget_of(key) is some(budget) {
      total_in(key, claims, costs_in(claims), :within_budget) <= budget
    }
  }
}

// No overhead is claimed on a dollar that's over budget, or in a no-overhead category.
pub spec fn has_no_barred_overhead(claims: [Claim], terms: Terms) -> Bool {
  every cost in costs_in(claims) {
    key = cost.id.key
    itemized(claims, key, :base) + itemized(claims, key, :over_budget)
        <= itemized(claims, key, :direct)
      and every listed in terms.no_overhead_categories else [] {
        listed.key != cost.category.key or itemized(claims, key, :overhead) == 0
      }
  }
}

// Adds up one figure over those of `costs` that are in the subaward with this key.
pub spec fn total_under(key: Str, claims: [Claim], costs: [Cost], figure: Figure) -> Usd {
  costs.sum(cost => if cost.subaward is some(name) and name.key == key {
    itemized(claims, cost.id.key, figure)
  } else {
    0
  })
}

// A cost's base is all of it that may earn overhead, or in a subaward, as much of that as the costs
// before it left room for.
pub spec fn has_right_bases(claims: [Claim], terms: Terms) -> Bool {
  every at, cost in costs_in(claims) {
    may_earn = itemized(claims, cost.id.key, :may_earn)
    itemized(claims, cost.id.key, :base)
      == if cost.subaward is some(name) {
        spent = total_under(name.key, claims, costs_in(claims)[..at], :may_earn)
        min(may_earn, max((terms.cap_of(name.key) else 0) - spent, 0))
      } else {
        may_earn
      }
  }
}

// A cost's overhead is its base at the rate of the day that it was incurred, rounded down.
pub spec fn has_right_overhead(claims: [Claim], terms: Terms) -> Bool {
  every cost in costs_in(claims) {
    itemized(claims, cost.id.key, :overhead).units
      == if is_eligible(terms, cost) {
        itemized(claims, cost.id.key, :base).units * terms.rate_on(cost.incurred).percent.units
          / whole
      } else {
        0
      }
  }
}

pub spec fn keeps_caps(claims: [Claim], terms: Terms) -> Bool {
  every key: Text {
    total_under(key, claims, costs_in(claims), :base) <= (terms.cap_of(key) else 0)
  }
}

pub spec fn total_of(claims: [Claim], figure: Figure) -> Usd {
  costs_in(claims).sum(cost => itemized(claims, cost.id.key, figure))
}

pub spec fn adds_up_to(claims: [Claim], totals: Costs) -> Bool {
  totals.direct == total_of(claims, :direct)
    and totals.overhead == total_of(claims, :overhead)
    and totals.matched == total_of(claims, :matched)
    and (totals.over_budget else 0) == total_of(claims, :over_budget)
}

// What these lines add to one figure, over all of their costs.
pub spec fn added_by(lines: [Line], figure: Figure) -> Usd {
  lines.sum(line => figure_of(line.after, figure) - figure_of(line.before, figure))
}

pub spec fn all_within_budget(claims: [Claim]) -> Usd {
  claims.sum(each => added_by(each.lines, :within_budget))
}

// The reimbursement is these direct costs and the overhead, less what's withheld or carried.
pub spec fn reimburses(totals: Settlement, direct: Usd) -> Bool {
  totals.reimbursable
    == direct
      + totals.costs.overhead
      - totals.over_ceiling
      - totals.shortfall
      - (totals.cents_carried else 0)
}

// A claim's summary starts from the earlier claims' items, and ends with its own added to them.
// It only carries cents if its terms say to.
pub spec fn summary_follows_from(earlier: [Claim], request: Claim) -> Bool {
  within = all_within_budget(earlier)
  reimburses(request.before, within)
    and reimburses(request.after, within + added_by(request.lines, :within_budget))
    and (request.after.cents_carried is none or request.terms.pays_whole_dollars())
}

// A claim is for whole dollars if the terms say so, and otherwise it carries nothing.
pub spec fn rounds_as_agreed(request: Claim, terms: Terms) -> Bool {
  if terms.whole_dollars is some(some(true)) {
    request.amount().units % 100 == 0
  } else {
    request.after.cents_carried is none
  }
}

// What a claim and all the earlier ones have asked for.
spec fn cents_asked(earlier: [Claim], request: Claim) -> Int {
  earlier.sum(each => each.amount()).units + request.amount().units
}

spec fn cents_owed(earlier: [Claim], request: Claim) -> Int {
  cents_asked(earlier, request) + (request.after.cents_carried else 0).units
}

// The claims and the cents carried come to all that the funder may pay, and no more.
pub spec fn is_owed_the_most_allowed(earlier: [Claim], request: Claim, terms: Terms) -> Bool {
  (cents, costs) = (cents_owed(earlier, request), request.after.costs)
  may_pay(cents, costs, terms.ceiling, terms.match_percent)
    and not may_pay(cents + 1, costs, terms.ceiling, terms.match_percent)
}

// Whatever is said to be carried, the claims never ask for a cent too much, or a dollar too little.
pub spec fn asks_within_a_dollar(earlier: [Claim], request: Claim, terms: Terms) -> Bool {
  (cents, costs) = (cents_asked(earlier, request), request.after.costs)
  cents > -100
    and may_pay(max(cents, 0), costs, terms.ceiling, terms.match_percent)
    and not may_pay(cents + 100, costs, terms.ceiling, terms.match_percent)
}

// The rest of the costs within the budget are withheld as over the ceiling if they are, and
// otherwise as shortfall.
pub spec fn withholds_the_rest(earlier: [Claim], request: Claim, terms: Terms) -> Bool {
  (after, costs) = (request.after, request.after.costs)
  requested = costs.direct - (costs.over_budget else 0) + costs.overhead
  after.over_ceiling == max(requested - terms.ceiling, 0)
    and after.shortfall.units
      == requested.units - cents_owed(earlier, request) - after.over_ceiling.units
}

// Each of these lines is for one of these costs.
pub spec fn are_for(lines: [Line], costs: [Cost]) -> Bool {
  every line in lines {
    any cost in costs { cost.id.key == line.spending.cost.id.key }
  }
}
