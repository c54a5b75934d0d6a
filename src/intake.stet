// Sorts a file's expenses into those that a claim takes in, and those that it leaves out and why.
import time { Date }
import ./book { Book, Conflict, repeats_cost }
import ./expenses { Cost, Expenses, Refund }
import ./terms { Terms }
import ./valuation { Ineligibility }

pub type CostReason = already_in_claim(Int) | after_period | ineligible(Ineligibility)
pub type RefundReason = already_in_claim(Int) | after_period | cost_not_claimed | replaced_by_cost

pub data ExcludedCost { cost: Cost, reason: CostReason }
pub data ExcludedRefund { refund: Refund, reason: RefundReason }

// The claim that's being drafted. `through` is the last day that it covers.
pub data Period { claim_number: Int, through: Date }

// What claims have left out, by the id's key. A cost has to be submitted again, but a refund is
// remembered, so that its cost can't be claimed without it.
pub data LeftOut { cost_ids: Set<Text> = Set(), refunds: Map<Text, Refund> = Map() }

pub data Refunds { applied: List<Refund> = [], excluded: List<ExcludedRefund> = [] }

// Adds costs to the book in order of date and then id, so that the order of a file's rows can't
// decide which of them crosses a cap. Returns the ones that it left out.
pub fn admit_costs(
  edit book: Book,
  terms: Terms,
  period: Period,
  costs: [Cost],
) -> List<ExcludedCost> {
  claim (old book).all_costs().is_prefix_of(book.all_costs())
  claim identical(book.refunds, (old book).refunds)
  claim if succeeds {
    added = book.all_costs()[(old book).all_costs().size..]
    sorts_costs(costs, added, result, book.all_costs(), terms, period.through)
  }

  var excluded = List<ExcludedCost>()
  in_order = costs.sorted_by(each => (each.incurred, each.id.key[..]))
  spec var added = List<Cost>()
  for at, cost in in_order {
    invariant book.all_costs() == (old book).all_costs() + added
    invariant sorts_costs(in_order[..at], added, excluded, book.all_costs(), terms, period.through)
    invariant identical(book.refunds, (old book).refunds)

    if reason_to_exclude(book, terms, period, cost) is some(reason) {
      excluded.push(ExcludedCost { cost, reason })
    } else {
      proof cost_reasons_last(excluded, book.all_costs(), cost, terms, period.through)
      book.add_cost(cost, period.claim_number)
      spec added = added + [cost]
    }
  }

  prove added == book.all_costs()[(old book).all_costs().size..]
  excluded
}

// Each row is either added, being eligible and in the period, or excluded for a reason that's true.
// `taken` has the costs of every claim, with those that were added.
pub spec fn sorts_costs(
  rows: [Cost],
  added: [Cost],
  excluded: [ExcludedCost],
  taken: [Cost],
  terms: Terms,
  through: Date,
) -> Bool {
  (every cost: Cost {
    added.count_of(cost) + excluded.count(each => each.cost == cost) == rows.count_of(cost)
  })
    and (every cost in added {
      valuation.is_eligible(terms, cost) and cost.incurred <= through
    })
    and every each in excluded {
      is_true_of_cost(each.reason, each.cost, taken, terms, through)
    }
}

spec fn is_true_of_cost(
  reason: CostReason,
  cost: Cost,
  taken: [Cost],
  terms: Terms,
  through: Date,
) -> Bool {
  opaque
  match reason {
    :already_in_claim(_) => repeats_cost(cost, taken)
    :after_period => cost.incurred > through
    :ineligible(why) => valuation.is_true_of(why, terms, cost)
  }
}

proof fn cost_reasons_last(
  excluded: [ExcludedCost],
  taken: [Cost],
  next: Cost,
  terms: Terms,
  through: Date,
) {
  require every each in excluded {
    is_true_of_cost(each.reason, each.cost, taken, terms, through)
  }

  claim every each in excluded {
    is_true_of_cost(each.reason, each.cost, taken + [next], terms, through)
  }
}

fn reason_to_exclude(book: Book, terms: Terms, period: Period, cost: Cost) -> CostReason? {
  claim if succeeds {
    (result is none)
      == (not book.costs.has(cost.id.key)
        and valuation.is_eligible(terms, cost)
        and cost.incurred <= period.through)
  }

  claim if succeeds and result is some(reason) {
    is_true_of_cost(reason, cost, book.all_costs(), terms, period.through)
  }

  if book.find_cost(cost) is some(number) { return :already_in_claim(number) }
  if valuation.ineligibility(terms, cost) is some(why) { return :ineligible(why) }
  if cost.incurred > period.through { return :after_period }
  none
}

// Call this after `admit_costs`, with the costs that it left out among those in `left_out`.
pub fn admit_refunds(
  edit book: Book,
  left_out: LeftOut,
  period: Period,
  file: Expenses,
) -> Refunds {
  claim book.all_costs() == (old book).all_costs()
  claim if succeeds {
    book.all_refunds() == (old book).all_refunds() + result.applied
  }

  // A row in the file replaces a remembered refund with the same id.
  var candidates = copy left_out.refunds
  for refund in file.refunds { candidates[refund.id.key] = refund }
  in_file = Set.of(file.refunds.map(refund => refund.id.key))
  cost_ids = Set.of(file.costs.map(cost => cost.id.key))

  var outcome = Refunds {}
  for refund in candidates.values().sorted_by(each => (each.received, each.id.key[..])) {
    invariant book.all_costs() == (old book).all_costs()
    invariant book.all_refunds() == (old book).all_refunds() + outcome.applied

    if cost_ids.has(refund.id.key) {
      // The funder won't get this money back, so the claim has to say so.
      outcome.excluded.push(ExcludedRefund { refund, reason: :replaced_by_cost })
    } else if reason_to_hold(book, left_out, period, refund) is some(reason) {
      if in_file.has(refund.id.key) { outcome.excluded.push(ExcludedRefund { refund, reason }) }
    } else {
      book.add_refund(refund, period.claim_number)
      outcome.applied.push(refund)
    }
  }

  outcome
}

// The award's dates don't matter here. Money that comes back after it ends is still owed.
fn reason_to_hold(book: Book, left_out: LeftOut, period: Period, refund: Refund) -> RefundReason? {
  if book.find_refund(refund) is some(number) { return :already_in_claim(number) }
  if not book.costs.has(refund.cost_id.key) {
    if not left_out.cost_ids.has(refund.cost_id.key) { fail Conflict.no_such_cost(refund) }
    return :cost_not_claimed
  }

  if refund.received > period.through { return :after_period }
  none
}

pub fn LeftOut.note_costs(edit self, excluded: [ExcludedCost]) {
  for each in excluded { @cost_ids.add(each.cost.id.key) }
}

pub fn LeftOut.note_refunds(edit self, refunds: Refunds) {
  for refund in refunds.applied { @refunds.swap_remove(refund.id.key) }
  for each in refunds.excluded {
    match each.reason {
      :after_period | :cost_not_claimed => @refunds[each.refund.id.key] = each.refund
      :replaced_by_cost => _ = @refunds.swap_remove(each.refund.id.key)
      :already_in_claim(_) => {}
    }
  }
}
