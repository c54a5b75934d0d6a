// A reason for leaving a row out is still true once more has been taken in.
part of intake

proof fn cost_reasons_stay_true(
  excluded: [ExcludedCost],
  taken: [Cost],
  next: Cost,
  terms: Terms,
  through: Date,
) {
  require every each in excluded {
    is_true_of_cost(each.reason, each.cost, taken, terms, through)
  }

  claim every each in excluded {
    is_true_of_cost(each.reason, each.cost, taken + [next], terms, through)
  }
}

proof fn refund_reasons_stay_true(
  excluded: [ExcludedRefund],
  file: Expenses,
  costs: [Cost],
  taken: [Refund],
  next: Refund,
  through: Date,
) {
  require every each in excluded {
    is_true_of_refund(each.reason, each.refund, file, costs, taken, through)
  }

  claim every each in excluded {
    is_true_of_refund(each.reason, each.refund, file, costs, taken + [next], through)
  }
}
