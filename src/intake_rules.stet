// What it means for every row to be accounted for. These are for proofs.
part of intake

// Each row is either added, being eligible and in the period, or excluded for a reason that's true.
// `taken` has the costs of every claim, with those that were added.
pub spec fn sorts_costs(
  rows: [Cost],
  added: [Cost],
  excluded: [ExcludedCost],
  taken: [Cost],
  terms: Terms,
  through: Date,
) -> Bool {
  (every cost: Cost {
    added.count_of(cost) + excluded.count(each => each.cost == cost) == rows.count_of(cost)
  })
    and (every cost in added {
      valuation.is_eligible(terms, cost) and cost.incurred <= through
    })
    and every each in excluded {
      is_true_of_cost(each.reason, each.cost, taken, terms, through)
    }
}

spec fn is_true_of_cost(
  reason: CostReason,
  cost: Cost,
  taken: [Cost],
  terms: Terms,
  through: Date,
) -> Bool {
  opaque
  match reason {
    :already_in_claim(_) => repeats_cost(cost, taken)
    :after_period => cost.incurred > through
    :ineligible(why) => valuation.is_true_of(why, terms, cost)
  }
}

// Each row is either applied, being due, or excluded for a reason that's true. So is each refund
// that was waiting, once it's due. `costs` and `taken` are those of every claim, with this one.
pub spec fn sorts_refunds(
  file: Expenses,
  waiting: [Refund],
  outcome: Refunds,
  costs: [Cost],
  taken: [Refund],
) -> Bool {
  (every refund: Refund {
    is_listed_rightly(refund, times_given(refund, file, waiting), file, outcome, costs)
  })
    and (every refund in outcome.applied {
      is_due(refund, costs) and not is_replaced(refund, file)
    })
    and every each in outcome.excluded {
      is_true_of_refund(each.reason, each.refund, file, costs, taken)
    }
}

// No cost counts for money that's known to have come back. Each refund of a cost that was taken in,
// whether it's in the file or was waiting, has been applied, unless a row has replaced it.
pub spec fn misses_no_refund(
  file: Expenses,
  waiting: [Refund],
  costs: [Cost],
  taken: [Refund],
) -> Bool {
  every refund: Refund {
    is_known = file.refunds.has(refund) or waiting.has(refund)
    if is_known and not is_replaced(refund, file) and has_cost(costs, refund.cost_id.key) {
      repeats_refund(refund, taken)
    }
  }
}

pub spec fn has_cost(costs: [Cost], key: Str) -> Bool { costs.any(cost => cost.id.key == key) }

spec fn has_refund(refunds: [Refund], key: Str) -> Bool {
  refunds.any(refund => refund.id.key == key)
}

// A refund waits only for its cost.
spec fn is_due(refund: Refund, costs: [Cost]) -> Bool { has_cost(costs, refund.cost_id.key) }

// A row has its id, and says something else.
spec fn is_replaced(refund: Refund, file: Expenses) -> Bool {
  has_cost(file.costs, refund.id.key)
    or has_refund(file.refunds, refund.id.key) and not repeats_refund(refund, file.refunds)
}

// A waiting refund counts too, unless a row says just the same.
spec fn times_given(refund: Refund, file: Expenses, waiting: [Refund]) -> Int {
  file.refunds.count_of(refund)
    + if repeats_refund(refund, file.refunds) { 0 } else { waiting.count_of(refund) }
}

// A refund can only go unlisted if no row has its id, and it still has to wait.
spec fn is_listed_rightly(
  refund: Refund,
  times_given: Int,
  file: Expenses,
  outcome: Refunds,
  costs: [Cost],
) -> Bool {
  listed = outcome.applied.count_of(refund) + outcome.excluded.count(each => each.refund == refund)
  has_row = has_refund(file.refunds, refund.id.key) or has_cost(file.costs, refund.id.key)
  if has_row or is_due(refund, costs) { listed == times_given } else { listed <= times_given }
}

spec fn is_true_of_refund(
  reason: RefundReason,
  refund: Refund,
  file: Expenses,
  costs: [Cost],
  taken: [Refund],
) -> Bool {
  opaque
  match reason {
    :already_in_claim(_) => repeats_refund(refund, taken)
    :after_period => false  // No refund waits for its date.
    :cost_not_claimed => not has_cost(costs, refund.cost_id.key) and not is_replaced(refund, file)
    :replaced_by_cost => has_cost(file.costs, refund.id.key)
    :replaced_by_refund =>
      has_refund(file.refunds, refund.id.key) and not repeats_refund(refund, file.refunds)
  }
}

// The refund with this key that's waiting after a claim. It starts to wait when it's excluded
// because its cost hasn't been claimed, and goes on until it's applied or replaced. In a claim from
// an earlier build, it could also start to wait for its date.
pub spec fn waiting_after(
  before: Refund?,
  applied: [Refund],
  excluded: [ExcludedRefund],
  key: Str,
) -> Refund? {
  last = excluded.last() else return if has_refund(applied, key) { none } else { before }
  if last.refund.id.key == key and last.reason is :after_period | :cost_not_claimed {
    return last.refund
  }

  if last.refund.id.key == key and last.reason is :replaced_by_cost { return none }
  waiting_after(before, applied, excluded[..excluded.size - 1], key)
}
