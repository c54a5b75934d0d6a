// Sorts a file's expenses into those that a claim takes in, and those that it excludes and why.
part intake_rules, proofs/intake

import time { Date }
import ./book { Book, repeats_cost, repeats_refund }
import ./expenses { Cost, Expenses, Refund, RefundDetails }
import ./terms { Terms }
import ./valuation { Ineligibility }

pub type CostReason = already_in_claim(Int) | after_period | ineligible(Ineligibility)

// Only claims from earlier builds give `after_period`, for a refund that waited for its date.
pub type RefundReason =
  | already_in_claim(Int)
  | after_period
  | cost_not_claimed
  | replaced_by_cost
  | replaced_by_refund

pub data ExcludedCost { cost: Cost, reason: CostReason }
pub data ExcludedRefund { refund: Refund, reason: RefundReason }

// The claim that's being drafted. `through` is the last day that it covers.
pub data Period { claim_number: Int, through: Date }

// What a later claim may yet take in, by the id's key. An excluded cost has to be submitted again.
// A refund of one waits here until then, so that the cost can't be claimed without it.
pub data Pending { excluded_costs: Set<Text> = Set(), waiting: Map<Text, Refund> = Map() }

pub data Refunds { applied: List<Refund> = [], excluded: List<ExcludedRefund> = [] }

// Adds costs to the book in order of date and then id, so that the order of a file's rows can't
// decide which of them crosses a cap. Returns the ones that it excluded.
pub fn admit_costs(
  edit book: Book,
  terms: Terms,
  period: Period,
  costs: [Cost],
) -> List<ExcludedCost> {
  claim (old book).all_costs().is_prefix_of(book.all_costs())
  claim identical(book.refunds, (old book).refunds)
  claim if succeeds {
    added = book.all_costs()[(old book).all_costs().size..]
    sorts_costs(costs, added, result, book.all_costs(), terms, period.through)
  }

  var excluded = List<ExcludedCost>()
  in_order = costs.sorted_by(each => (each.incurred, each.id.key[..]))
  spec var added = List<Cost>()
  for at, cost in in_order {
    invariant book.all_costs() == (old book).all_costs() + added
    invariant sorts_costs(in_order[..at], added, excluded, book.all_costs(), terms, period.through)

    if reason_to_exclude(book, terms, period, cost) is some(reason) {
      excluded.push(ExcludedCost { cost, reason })
    } else {
      proof cost_reasons_stay_true(excluded, book.all_costs(), cost, terms, period.through)
      book.add_cost(cost, period.claim_number)
      spec added = added + [cost]
    }
  }

  excluded
}

fn reason_to_exclude(book: Book, terms: Terms, period: Period, cost: Cost) -> CostReason? {
  claim if succeeds {
    (result is none)
      == (not book.costs.has(cost.id.key)
        and valuation.is_eligible(terms, cost)
        and cost.incurred <= period.through)
  }

  claim if succeeds and result is some(reason) {
    is_true_of_cost(reason, cost, book.all_costs(), terms, period.through)
  }

  if book.find_cost(cost) is some(number) { return :already_in_claim(number) }
  if valuation.ineligibility(terms, cost) is some(why) { return :ineligible(why) }
  if cost.incurred > period.through { return :after_period }
  none
}

// Applies the refunds, in the file or waiting, whose costs are in the book. Call this after
// `admit_costs`, once `pending` has noted the costs that it excluded.
pub fn admit_refunds(
  edit book: Book,
  pending: Pending,
  claim_number: Int,
  file: Expenses,
) -> Refunds {
  claim book.all_costs() == (old book).all_costs()
  claim if succeeds {
    book.all_refunds() == (old book).all_refunds() + result.applied
  }

  claim if succeeds {
    waiting = pending.waiting.values()
    sorts_refunds(file, waiting, result, book.all_costs(), book.all_refunds())
      and misses_no_refund(file, waiting, book.all_costs(), book.all_refunds())
  }

  // A waiting refund that's in the file again is only listed once.
  rows = RowIndex(file)
  only_waiting = pending.waiting.values().filter(refund => not rows.refunds.has(refund.details()))
  in_order = (file.refunds + only_waiting).sorted_by(each => (each.received, each.id.key[..]))
  prove every each: Refund {
    in_order.count_of(each) == times_given(each, file, pending.waiting.values())
  }

  var outcome = Refunds {}
  for at, refund in in_order {
    invariant book.all_costs() == (old book).all_costs()
    invariant book.all_refunds() == (old book).all_refunds() + outcome.applied
    invariant every each: Refund {
      is_listed_rightly(each, in_order[..at].count_of(each), file, outcome, book.all_costs())
    }

    invariant every each in outcome.applied {
      is_due(each, book.all_costs()) and not is_replaced(each, file)
    }

    invariant every each in outcome.excluded {
      is_true_of_refund(each.reason, each.refund, file, book.all_costs(), book.all_refunds())
    }

    exclusion = rows.replacement_of(refund) else reason_not_to_apply(book, pending, refund)
    if exclusion is some(reason) {
      // A refund that goes on waiting is only listed again if it has a row.
      if rows.refund_ids.has(refund.id.key) or reason is not :cost_not_claimed {
        outcome.excluded.push(ExcludedRefund { refund, reason })
      }
    } else {
      proof refund_reasons_stay_true(
        outcome.excluded,
        file,
        book.all_costs(),
        book.all_refunds(),
        refund,
      )
      book.add_refund(refund, claim_number)
      outcome.applied.push(refund)
    }
  }

  proof no_refund_is_missed(
    file,
    pending.waiting.values(),
    outcome,
    book.all_costs(),
    book.all_refunds(),
  )
  outcome
}

// A file's rows, for looking up. Ids go by their keys, and refunds by their details.
data RowIndex { cost_ids: Set<Text>, refund_ids: Set<Text>, refunds: Set<RefundDetails> }

fn RowIndex.new(file: Expenses) -> RowIndex {
  claim every key: Text { result.cost_ids.has(key) == has_cost(file.costs, key) }
  claim every key: Text { result.refund_ids.has(key) == has_refund(file.refunds, key) }
  claim every each: Refund {
    result.refunds.has(each.details()) == repeats_refund(each, file.refunds)
  }

  RowIndex {
    cost_ids: Set.of(file.costs.map(cost => cost.id.key)),
    refund_ids: Set.of(file.refunds.map(refund => refund.id.key)),
    refunds: Set.of(file.refunds.map(refund => refund.details())),
  }
}

// A waiting refund is replaced by a row that has its id, and says something else.
fn RowIndex.replacement_of(self, refund: Refund) -> RefundReason? {
  if @refund_ids.has(refund.id.key) and not @refunds.has(refund.details()) {
    return :replaced_by_refund
  }

  if @cost_ids.has(refund.id.key) { return :replaced_by_cost }
  none
}

// A refund's date is no reason. Money that has come back is owed, even if that was after the
// claim's last day or the award's. Fails if its cost is neither in the book nor an excluded one.
fn reason_not_to_apply(book: Book, pending: Pending, refund: Refund) -> RefundReason? {
  claim if succeeds {
    match result {
      none => is_due(refund, book.all_costs())
      some(:already_in_claim(_)) => repeats_refund(refund, book.all_refunds())
      some(:cost_not_claimed) => not has_cost(book.all_costs(), refund.cost_id.key)
      some(:after_period | :replaced_by_cost | :replaced_by_refund) => false
    }
  }

  if book.find_refund(refund) is some(number) { return :already_in_claim(number) }
  key = refund.cost_id.key
  if not book.costs.has(key) and pending.excluded_costs.has(key) { return :cost_not_claimed }
  book.check_has_cost_of(refund)
  none
}

pub fn Pending.note_costs(edit self, excluded: [ExcludedCost]) {
  claim identical(@waiting, old @waiting)

  for each in excluded { @excluded_costs.add(each.cost.id.key) }
}

pub fn Pending.note_refunds(edit self, refunds: Refunds) {
  claim every key: Text {
    @waiting.get(key)
      == waiting_after((old @waiting).get(key), refunds.applied, refunds.excluded, key)
  }

  for at, refund in refunds.applied {
    invariant every key: Text {
      @waiting.get(key) == waiting_after((old @waiting).get(key), refunds.applied[..at], [], key)
    }

    @waiting.swap_remove(refund.id.key)
  }

  for at, each in refunds.excluded {
    invariant every key: Text {
      @waiting.get(key)
        == waiting_after((old @waiting).get(key), refunds.applied, refunds.excluded[..at], key)
    }

    match each.reason {
      :after_period | :cost_not_claimed => @waiting[each.refund.id.key] = each.refund
      :replaced_by_cost => _ = @waiting.swap_remove(each.refund.id.key)
      :replaced_by_refund => {}  // The one that replaced it has its own entry.
      :already_in_claim(_) => {}
    }
  }
}
