// If claims itemize a valuation of their costs, then they keep the rules.
part of rules

// `valued` has these claims' costs less their refunds, and the claims have itemized its figures.
pub spec fn itemizes(claims: [Claim], valued: [Valued]) -> Bool {
  valued.map(each => each.spending.cost) == costs_in(claims) and every each in valued {
    cost = each.spending.cost
    each.spending.net == cost.amount - refunded(refunds_in(claims), cost.id.key)
      and every figure: Figure {
        itemized(claims, cost.id.key, figure) == figure_of(each.value, figure)
      }
  }
}

pub proof fn dollars_follow(claims: [Claim], terms: Terms, valued: [Valued]) {
  require itemizes(claims, valued)
  require every each in valued { follows_terms(terms, each.spending, each.value) }
  claim counts_each_dollar_once(claims, terms)
  claim total_of(claims, :direct) == valued.sum(each => each.value.direct)
  claim total_of(claims, :matched) == valued.sum(each => each.value.matched)
  claim total_of(claims, :overhead) == valued.sum(each => each.value.overhead)
  claim total_of(claims, :over_budget) == valued.sum(each => each.value.over_budget else 0)
}

pub proof fn budgets_follow(claims: [Claim], terms: Terms, valued: [Valued]) {
  require itemizes(claims, valued)
  require every each in valued { follows_terms(terms, each.spending, each.value) }
  require valuation.fills_budgets_in_order(terms, valued)
  require every key: Text {
    if terms.budget_of(key) is some(budget) { valuation.paid_in(valued, key) <= budget }
  }

  claim splits_by_budget(claims, terms)
  claim keeps_budgets(claims, terms)
  claim has_no_barred_overhead(claims, terms)

  costs = costs_in(claims)
  prove every at in 0..=valued.size {
    every key: Text {
      total_in(key, claims, costs[..at], :direct) == valuation.spent_in(valued[..at], key)
        and total_in(key, claims, costs[..at], :within_budget)
          == valuation.paid_in(valued[..at], key)
    }
  } by {
    same_totals_in(claims, valued, at)
  }

  prove costs[..valued.size] == costs and valued[..valued.size] == valued
}

proof fn same_totals_in(claims: [Claim], valued: [Valued], count: Int) {
  require itemizes(claims, valued), 0 <= count <= valued.size
  claim every key: Text {
    costs = costs_in(claims)[..count]
    total_in(key, claims, costs, :direct) == valuation.spent_in(valued[..count], key)
      and total_in(key, claims, costs, :within_budget) == valuation.paid_in(valued[..count], key)
  }
}

pub proof fn overhead_follows(claims: [Claim], terms: Terms, valued: [Valued]) {
  require itemizes(claims, valued)
  require every each in valued { follows_terms(terms, each.spending, each.value) }
  require valuation.fills_caps_in_order(terms, valued)
  require every key: Text { valuation.base_of(valued, key) <= (terms.cap_of(key) else 0) }
  claim has_right_bases(claims, terms)
  claim has_right_overhead(claims, terms)
  claim keeps_caps(claims, terms)

  costs = costs_in(claims)
  prove every at in 0..=valued.size {
    every key: Text {
      total_under(key, claims, costs[..at], :may_earn) == valuation.spent_on(valued[..at], key)
        and total_under(key, claims, costs[..at], :base) == valuation.base_of(valued[..at], key)
    }
  } by {
    same_totals_under(claims, valued, at)
  }

  prove costs[..valued.size] == costs and valued[..valued.size] == valued
}

proof fn same_totals_under(claims: [Claim], valued: [Valued], count: Int) {
  require itemizes(claims, valued), 0 <= count <= valued.size
  claim every key: Text {
    costs = costs_in(claims)[..count]
    total_under(key, claims, costs, :may_earn) == valuation.spent_on(valued[..count], key)
      and total_under(key, claims, costs, :base) == valuation.base_of(valued[..count], key)
  }
}

// Adding up the items cost by cost gives the same as adding them up claim by claim.
pub proof fn same_total_by_claim(claims: [Claim], costs: [Cost]) {
  require costs.all_distinct(cost => cost.id.key)
  require every each in claims { are_for(each.lines, costs) }
  claim costs.sum(cost => itemized(claims, cost.id.key, :within_budget))
    == all_within_budget(claims)

  if claims.last() is some(last) {
    same_total_by_claim(claims[..claims.size - 1], costs)
    same_total_by_line(last.lines, costs)
  }
}

proof fn same_total_by_line(lines: [Line], costs: [Cost]) {
  require costs.all_distinct(cost => cost.id.key), are_for(lines, costs)
  claim costs.sum(cost => change_in(lines, cost.id.key, :within_budget))
    == added_by(lines, :within_budget)

  if lines.last() is some(last) { same_total_by_line(lines[..lines.size - 1], costs) }
}
