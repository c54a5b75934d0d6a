// Sorts a file's expenses into those that a claim takes in, and those that it leaves out and why.
import time { Date }
import ./book { Book, Conflict, lists_agree, repeats_cost, repeats_refund }
import ./expenses { Cost, Expenses, Refund }
import ./terms { Terms }
import ./valuation { Ineligibility }

pub type CostReason = already_in_claim(Int) | after_period | ineligible(Ineligibility)
pub type RefundReason = already_in_claim(Int) | after_period | cost_not_claimed | replaced_by_cost

fn RefundReason.is_waiting(self) -> Bool { self is :after_period | :cost_not_claimed }

pub data ExcludedCost { cost: Cost, reason: CostReason }
pub data ExcludedRefund { refund: Refund, reason: RefundReason }

// The claim that's being drafted. `through` is the last day that it covers.
pub data Period { claim_number: Int, through: Date }

// What claims have left out, by the id's key. A cost has to be submitted again, but a refund is
// remembered, so that its cost can't be claimed without it.
pub data LeftOut { cost_ids: Set<Text> = Set(), refunds: Map<Text, Refund> = Map() }

pub data Refunds { applied: List<Refund> = [], excluded: List<ExcludedRefund> = [] }

// Adds costs to the book in order of date and then id, so that the order of a file's rows can't
// decide which of them crosses a cap. Returns the ones that it left out.
pub fn admit_costs(
  edit book: Book,
  terms: Terms,
  period: Period,
  costs: [Cost],
) -> List<ExcludedCost> {
  claim (old book).all_costs().is_prefix_of(book.all_costs())
  claim identical(book.refunds, (old book).refunds)
  claim if succeeds {
    added = book.all_costs()[(old book).all_costs().size..]
    sorts_costs(costs, added, result, book.all_costs(), terms, period.through)
  }

  var excluded = List<ExcludedCost>()
  in_order = costs.sorted_by(each => (each.incurred, each.id.key[..]))
  spec var added = List<Cost>()
  for at, cost in in_order {
    invariant book.all_costs() == (old book).all_costs() + added
    invariant sorts_costs(in_order[..at], added, excluded, book.all_costs(), terms, period.through)
    invariant identical(book.refunds, (old book).refunds)

    if reason_to_exclude(book, terms, period, cost) is some(reason) {
      excluded.push(ExcludedCost { cost, reason })
    } else {
      proof cost_reasons_last(excluded, book.all_costs(), cost, terms, period.through)
      book.add_cost(cost, period.claim_number)
      spec added = added + [cost]
    }
  }

  prove added == book.all_costs()[(old book).all_costs().size..]
  excluded
}

// Each row is either added, being eligible and in the period, or excluded for a reason that's true.
// `taken` has the costs of every claim, with those that were added.
pub spec fn sorts_costs(
  rows: [Cost],
  added: [Cost],
  excluded: [ExcludedCost],
  taken: [Cost],
  terms: Terms,
  through: Date,
) -> Bool {
  (every cost: Cost {
    added.count_of(cost) + excluded.count(each => each.cost == cost) == rows.count_of(cost)
  })
    and (every cost in added {
      valuation.is_eligible(terms, cost) and cost.incurred <= through
    })
    and every each in excluded {
      is_true_of_cost(each.reason, each.cost, taken, terms, through)
    }
}

spec fn is_true_of_cost(
  reason: CostReason,
  cost: Cost,
  taken: [Cost],
  terms: Terms,
  through: Date,
) -> Bool {
  opaque
  match reason {
    :already_in_claim(_) => repeats_cost(cost, taken)
    :after_period => cost.incurred > through
    :ineligible(why) => valuation.is_true_of(why, terms, cost)
  }
}

proof fn cost_reasons_last(
  excluded: [ExcludedCost],
  taken: [Cost],
  next: Cost,
  terms: Terms,
  through: Date,
) {
  require every each in excluded {
    is_true_of_cost(each.reason, each.cost, taken, terms, through)
  }

  claim every each in excluded {
    is_true_of_cost(each.reason, each.cost, taken + [next], terms, through)
  }
}

fn reason_to_exclude(book: Book, terms: Terms, period: Period, cost: Cost) -> CostReason? {
  claim if succeeds {
    (result is none)
      == (not book.costs.has(cost.id.key)
        and valuation.is_eligible(terms, cost)
        and cost.incurred <= period.through)
  }

  claim if succeeds and result is some(reason) {
    is_true_of_cost(reason, cost, book.all_costs(), terms, period.through)
  }

  if book.find_cost(cost) is some(number) { return :already_in_claim(number) }
  if valuation.ineligibility(terms, cost) is some(why) { return :ineligible(why) }
  if cost.incurred > period.through { return :after_period }
  none
}

// Call this after `admit_costs`, with the costs that it left out among those in `left_out`.
pub fn admit_refunds(
  edit book: Book,
  left_out: LeftOut,
  period: Period,
  file: Expenses,
) -> Refunds {
  claim book.all_costs() == (old book).all_costs()
  claim if succeeds {
    book.all_refunds() == (old book).all_refunds() + result.applied
  }

  claim if succeeds {
    waiting = left_out.refunds.values()
    sorts_refunds(file, waiting, result, book.all_costs(), book.all_refunds(), period.through)
  }

  // A row in the file replaces a remembered refund with the same id.
  refund_ids = Set.of(file.refunds.map(refund => refund.id.key))
  cost_ids = Set.of(file.costs.map(cost => cost.id.key))
  remembered = left_out.refunds.values().filter(refund => not refund_ids.has(refund.id.key))
  in_order = (file.refunds + remembered).sorted_by(each => (each.received, each.id.key[..]))
  prove every key: Text { refund_ids.has(key) == has_refund(file.refunds, key) }
  prove every key: Text { cost_ids.has(key) == has_cost(file.costs, key) }
  prove every each: Refund {
    in_order.count_of(each) == times_given(each, file, left_out.refunds.values())
  }

  var outcome = Refunds {}
  for at, refund in in_order {
    invariant book.all_costs() == (old book).all_costs()
    invariant book.all_refunds() == (old book).all_refunds() + outcome.applied
    invariant every each: Refund {
      is_listed_rightly(
        each,
        in_order[..at].count_of(each),
        file,
        outcome,
        book.all_costs(),
        period.through,
      )
    }

    invariant every each in outcome.applied {
      is_due(each, book.all_costs(), period.through) and not has_cost(file.costs, each.id.key)
    }

    invariant every each in outcome.excluded {
      is_true_of_refund(
        each.reason,
        each.refund,
        file,
        book.all_costs(),
        book.all_refunds(),
        period.through,
      )
    }

    if reason_to_hold(book, left_out, cost_ids, period, refund) is some(reason) {
      // A refund that goes on waiting was listed by the claim that left it out.
      if refund_ids.has(refund.id.key) or not reason.is_waiting() {
        outcome.excluded.push(ExcludedRefund { refund, reason })
      }
    } else {
      proof refund_reasons_last(
        outcome.excluded,
        file,
        book.all_costs(),
        book.all_refunds(),
        refund,
        period.through,
      )
      book.add_refund(refund, period.claim_number)
      outcome.applied.push(refund)
    }
  }

  outcome
}

// Each row is either applied, being due, or excluded for a reason that's true. So is each refund
// that was waiting, once it's due. `costs` and `taken` are those of every claim, with this one.
pub spec fn sorts_refunds(
  file: Expenses,
  waiting: [Refund],
  outcome: Refunds,
  costs: [Cost],
  taken: [Refund],
  through: Date,
) -> Bool {
  (every refund: Refund {
    is_listed_rightly(refund, times_given(refund, file, waiting), file, outcome, costs, through)
  })
    and (every refund in outcome.applied {
      is_due(refund, costs, through) and not has_cost(file.costs, refund.id.key)
    })
    and every each in outcome.excluded {
      is_true_of_refund(each.reason, each.refund, file, costs, taken, through)
    }
}

spec fn has_cost(costs: [Cost], key: Str) -> Bool { costs.any(cost => cost.id.key == key) }

spec fn has_refund(refunds: [Refund], key: Str) -> Bool {
  refunds.any(refund => refund.id.key == key)
}

spec fn is_due(refund: Refund, costs: [Cost], through: Date) -> Bool {
  has_cost(costs, refund.cost_id.key) and refund.received <= through
}

spec fn times_given(refund: Refund, file: Expenses, waiting: [Refund]) -> Int {
  if has_refund(file.refunds, refund.id.key) {
    file.refunds.count_of(refund)
  } else {
    waiting.count_of(refund)
  }
}

// A refund can only go unlisted if it's not in the file, and still has to wait.
spec fn is_listed_rightly(
  refund: Refund,
  times_given: Int,
  file: Expenses,
  outcome: Refunds,
  costs: [Cost],
  through: Date,
) -> Bool {
  listed = outcome.applied.count_of(refund) + outcome.excluded.count(each => each.refund == refund)
  has_row = has_refund(file.refunds, refund.id.key) or has_cost(file.costs, refund.id.key)
  if has_row or is_due(refund, costs, through) {
    listed == times_given
  } else {
    listed <= times_given
  }
}

spec fn is_true_of_refund(
  reason: RefundReason,
  refund: Refund,
  file: Expenses,
  costs: [Cost],
  taken: [Refund],
  through: Date,
) -> Bool {
  opaque
  match reason {
    :already_in_claim(_) => repeats_refund(refund, taken)
    :after_period => refund.received > through
    :cost_not_claimed => not has_cost(costs, refund.cost_id.key)
    :replaced_by_cost => has_cost(file.costs, refund.id.key)
  }
}

proof fn refund_reasons_last(
  excluded: [ExcludedRefund],
  file: Expenses,
  costs: [Cost],
  taken: [Refund],
  next: Refund,
  through: Date,
) {
  require every each in excluded {
    is_true_of_refund(each.reason, each.refund, file, costs, taken, through)
  }

  claim every each in excluded {
    is_true_of_refund(each.reason, each.refund, file, costs, taken + [next], through)
  }
}

// `cost_ids` are those in the file. The award's dates don't matter here, since money that comes
// back after it ends is still owed.
fn reason_to_hold(
  book: Book,
  left_out: LeftOut,
  cost_ids: Set<Text>,
  period: Period,
  refund: Refund,
) -> RefundReason? {
  claim if succeeds {
    (result is some(:replaced_by_cost)) == cost_ids.has(refund.id.key)
  }

  claim if succeeds {
    match result {
      none => is_due(refund, book.all_costs(), period.through)
      some(:already_in_claim(_)) => repeats_refund(refund, book.all_refunds())
      some(:after_period) => refund.received > period.through
      some(:cost_not_claimed) => not has_cost(book.all_costs(), refund.cost_id.key)
      some(:replaced_by_cost) => true
    }
  }

  proof lists_agree(book)
  if cost_ids.has(refund.id.key) { return :replaced_by_cost }
  if book.find_refund(refund) is some(number) { return :already_in_claim(number) }
  if not book.costs.has(refund.cost_id.key) {
    if not left_out.cost_ids.has(refund.cost_id.key) { fail Conflict.no_such_cost(refund) }
    return :cost_not_claimed
  }

  if refund.received > period.through { return :after_period }
  none
}

pub fn LeftOut.note_costs(edit self, excluded: [ExcludedCost]) {
  claim identical(@refunds, old @refunds)

  for each in excluded { @cost_ids.add(each.cost.id.key) }
}

pub fn LeftOut.note_refunds(edit self, refunds: Refunds) {
  claim every key: Text {
    @refunds.get(key)
      == waiting_after((old @refunds).get(key), refunds.applied, refunds.excluded, key)
  }

  for at, refund in refunds.applied {
    invariant every key: Text {
      @refunds.get(key) == waiting_after((old @refunds).get(key), refunds.applied[..at], [], key)
    }

    @refunds.swap_remove(refund.id.key)
  }

  for at, each in refunds.excluded {
    invariant every key: Text {
      @refunds.get(key)
        == waiting_after((old @refunds).get(key), refunds.applied, refunds.excluded[..at], key)
    }

    match each.reason {
      :after_period | :cost_not_claimed => @refunds[each.refund.id.key] = each.refund
      :replaced_by_cost => _ = @refunds.swap_remove(each.refund.id.key)
      :already_in_claim(_) => {}
    }
  }
}

// The refund with this key that's waiting after a claim. It starts to wait when it's left out as
// too early, and goes on until it's applied or replaced.
pub spec fn waiting_after(
  before: Refund?,
  applied: [Refund],
  excluded: [ExcludedRefund],
  key: Str,
) -> Refund? {
  last = excluded.last() else return if has_refund(applied, key) { none } else { before }
  if last.refund.id.key == key and last.reason is :after_period | :cost_not_claimed {
    return last.refund
  }

  if last.refund.id.key == key and last.reason is :replaced_by_cost { return none }
  waiting_after(before, applied, excluded[..excluded.size - 1], key)
}
