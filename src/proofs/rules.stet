// If claims itemize a valuation of their costs, then they keep the rules.
part of rules

// `valued` has these claims' costs less their refunds, and the claims have itemized its figures.
pub spec fn itemizes(claims: [Claim], valued: [Valued]) -> Bool {
  valued.map(each => each.spending.cost) == costs_in(claims) and every each in valued {
    cost = each.spending.cost
    each.spending.net == cost.amount - refunded(refunds_in(claims), cost.id.key)
      and every figure: Figure {
        itemized(claims, cost.id.key, figure) == figure_of(each.value, figure)
      }
  }
}

pub proof fn dollars_follow(claims: [Claim], terms: Terms, valued: [Valued]) {
  require itemizes(claims, valued)
  require every each in valued { follows_terms(terms, each.spending, each.value) }
  claim counts_each_dollar_once(claims, terms)
  claim total_of(claims, :direct) == valued.sum(each => each.value.direct)
  claim total_of(claims, :matched) == valued.sum(each => each.value.matched)
  claim total_of(claims, :overhead) == valued.sum(each => each.value.overhead)
}
