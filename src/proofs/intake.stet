// A reason for excluding a row is still true once more has been taken in.
part of intake

proof fn cost_reasons_stay_true(
  excluded: [ExcludedCost],
  taken: [Cost],
  next: Cost,
  terms: Terms,
  through: Date,
) {
  require every each in excluded {
    is_true_of_cost(each.reason, each.cost, taken, terms, through)
  }

  claim every each in excluded {
    is_true_of_cost(each.reason, each.cost, taken + [next], terms, through)
  }
}

proof fn refund_reasons_stay_true(
  excluded: [ExcludedRefund],
  file: Expenses,
  costs: [Cost],
  taken: [Refund],
  next: Refund,
) {
  require every each in excluded {
    is_true_of_refund(each.reason, each.refund, file, costs, taken)
  }

  claim every each in excluded {
    is_true_of_refund(each.reason, each.refund, file, costs, taken + [next])
  }
}

// A refund whose cost was taken in has to be listed, and only a repeat has a reason to be excluded.
proof fn no_refund_is_missed(
  file: Expenses,
  waiting: [Refund],
  outcome: Refunds,
  costs: [Cost],
  taken: [Refund],
) {
  require sorts_refunds(file, waiting, outcome, costs, taken)
  require every refund in outcome.applied { taken.has(refund) }
  claim misses_no_refund(file, waiting, costs, taken)

  // A waiting refund that's in the file again is listed as that row.
  prove every row in file.refunds {
    if is_due(row, costs) and not has_cost(file.costs, row.id.key) { repeats_refund(row, taken) }
  }
}
