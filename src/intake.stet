// Sorts a file's expenses into those that a claim takes in, and those that it leaves out and why.
import time { Date }
import ./book { Book, Conflict }
import ./expenses { Cost, Expenses, Refund }
import ./terms { Terms }
import ./valuation { Ineligibility }

pub type CostReason = already_in_claim(Int) | after_period | ineligible(Ineligibility)
pub type RefundReason = already_in_claim(Int) | after_period | cost_not_claimed | replaced_by_cost

pub data ExcludedCost { cost: Cost, reason: CostReason }
pub data ExcludedRefund { refund: Refund, reason: RefundReason }

// The claim that's being drafted. `through` is the last day that it covers.
pub data Period { claim_number: Int, through: Date }

// What claims have left out, by the id's key. A cost has to be submitted again, but a refund is
// remembered, so that its cost can't be claimed without it.
pub data LeftOut { cost_ids: Set<Text> = Set(), refunds: Map<Text, Refund> = Map() }

pub data Refunds { applied: List<Refund> = [], excluded: List<ExcludedRefund> = [] }

// Adds costs to the book in order of date and then id, so that the order of a file's rows can't
// decide which of them crosses a cap. Returns the ones that it left out.
pub fn admit_costs(
  edit book: Book,
  terms: Terms,
  period: Period,
  costs: [Cost],
) -> List<ExcludedCost> {
  // Each cost is either taken in or given a reason.
  claim if succeeds {
    book.costs.size + result.size == (old book).costs.size + costs.size
  }

  claim (old book).all_costs().is_prefix_of(book.all_costs())
  claim identical(book.refunds, (old book).refunds)

  var excluded = List<ExcludedCost>()
  for at, cost in costs.sorted_by(each => (each.incurred, each.id.key[..])) {
    invariant book.costs.size + excluded.size == (old book).costs.size + at
    invariant (old book).all_costs().is_prefix_of(book.all_costs())
    invariant identical(book.refunds, (old book).refunds)

    if reason_to_exclude(book, terms, period, cost) is some(reason) {
      excluded.push(ExcludedCost { cost, reason })
    } else {
      book.add_cost(cost, period.claim_number)
    }
  }

  excluded
}

fn reason_to_exclude(book: Book, terms: Terms, period: Period, cost: Cost) -> CostReason? {
  claim if succeeds {
    (result is none)
      == (not book.costs.has(cost.id.key)
        and valuation.is_eligible(terms, cost)
        and cost.incurred <= period.through)
  }

  if book.find_cost(cost) is some(number) { return :already_in_claim(number) }
  if valuation.ineligibility(terms, cost) is some(why) { return :ineligible(why) }
  if cost.incurred > period.through { return :after_period }
  none
}

// Call this after `admit_costs`, with the costs that it left out among those in `left_out`.
pub fn admit_refunds(
  edit book: Book,
  left_out: LeftOut,
  period: Period,
  file: Expenses,
) -> Refunds {
  claim book.all_costs() == (old book).all_costs()
  claim if succeeds {
    book.all_refunds() == (old book).all_refunds() + result.applied
  }

  // A row in the file replaces a remembered refund with the same id.
  var candidates = copy left_out.refunds
  for refund in file.refunds { candidates[refund.id.key] = refund }
  in_file = Set.of(file.refunds.map(refund => refund.id.key))
  cost_ids = Set.of(file.costs.map(cost => cost.id.key))

  var outcome = Refunds {}
  for refund in candidates.values().sorted_by(each => (each.received, each.id.key[..])) {
    invariant book.all_costs() == (old book).all_costs()
    invariant book.all_refunds() == (old book).all_refunds() + outcome.applied

    if cost_ids.has(refund.id.key) {
      // The funder won't get this money back, so the claim has to say so.
      outcome.excluded.push(ExcludedRefund { refund, reason: :replaced_by_cost })
    } else if reason_to_hold(book, left_out, period, refund) is some(reason) {
      if in_file.has(refund.id.key) { outcome.excluded.push(ExcludedRefund { refund, reason }) }
    } else {
      book.add_refund(refund, period.claim_number)
      outcome.applied.push(refund)
    }
  }

  outcome
}

// The award's dates don't matter here. Money that comes back after it ends is still owed.
fn reason_to_hold(book: Book, left_out: LeftOut, period: Period, refund: Refund) -> RefundReason? {
  if book.find_refund(refund) is some(number) { return :already_in_claim(number) }
  if not book.costs.has(refund.cost_id.key) {
    if not left_out.cost_ids.has(refund.cost_id.key) { fail Conflict.no_such_cost(refund) }
    return :cost_not_claimed
  }

  if refund.received > period.through { return :after_period }
  none
}

pub fn LeftOut.note_costs(edit self, excluded: [ExcludedCost]) {
  for each in excluded { @cost_ids.add(each.cost.id.key) }
}

pub fn LeftOut.note_refunds(edit self, refunds: Refunds) {
  for refund in refunds.applied { @refunds.swap_remove(refund.id.key) }
  for each in refunds.excluded {
    match each.reason {
      :after_period | :cost_not_claimed => @refunds[each.refund.id.key] = each.refund
      :replaced_by_cost => _ = @refunds.swap_remove(each.refund.id.key)
      :already_in_claim(_) => {}
    }
  }
}
