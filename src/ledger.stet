// An award's final claims, and how the next one is drafted.
//
// A draft values every cost to date under today's terms, and asks for the difference from what has
// already been claimed. So refunds, amendments and late match need no rules of their own.
part proofs/ledger

import json { Json }
import time { Date }
import ./book { Book }
import ./expenses { Expenses }
import ./intake { ExcludedCost, Pending, Period, Refunds }
import ./money { Total, Usd }
import ./names { Name }
import ./respelling
import ./rules { Figure, change_in, costs_in, figure_of, itemized, new_costs, refunds_in }
import ./settlement { Costs, Settlement }
import ./terms { Terms }
import ./valuation { Spending, Value, Valued }

// A cost that's new in a claim, so that `before` is none, or whose value the claim changes.
pub data Line { spending: Spending, before: Value?, after: Value, resembles: Name? }

// `before` and `after` are the whole award's figures, without this claim and with it.
pub data Claim {
  number: Int,
  through: Date,
  terms: Terms,
  lines: List<Line>,
  excluded: List<ExcludedCost>,
  refunds: Refunds,
  before: Settlement,
  after: Settlement,
}

pub Claim is Json

// This is negative if money is owed back to the funder.
pub fn Claim.amount(self) -> Usd { @after.reimbursable - @before.reimbursable }

pub type Ledger {
  pub readonly award: Name,
  pub readonly claims: List<Claim> = [],
  to_date: Settlement = Settlement {},
  book: Book = Book(),
  values: Map<Text, Value> = Map(),  // each cost's value as of the last claim, by its id's key
  pending: Pending = Pending {},
}
  claim @to_date.reimbursable == @claims.sum(each => each.amount())

  // Each claim's summary agrees with the items up to it, and every item is for a cost in the book.
  claim every at, each in @claims { rules.summary_follows_from(@claims[..at], each) }
  claim @to_date.costs.direct - (@to_date.costs.over_budget else 0)
    == rules.all_within_budget(@claims)
  claim rules.reimburses(@to_date, rules.all_within_budget(@claims))
  claim every each in @claims {
    every line in each.lines { @values.has(line.spending.cost.id.key) }
  }

  // The book holds just what the claims took in, in their order.
  claim @book.all_costs() == costs_in(@claims)
  claim @book.all_refunds() == refunds_in(@claims)

  // No refund that has to wait is forgotten.
  claim every key: Text { @pending.waiting.get(key) == rules.waiting_in(@claims, key) }

  // Each cost in the book has a value, which is what the claims have itemized for it.
  claim every key: Text { @values.has(key) == @book.costs.has(key) }
  claim every key: Text {
    every figure: Figure {
      figure_of(@values.get(key), figure) == itemized(@claims, key, figure)
    }
  }

pub type Mismatch = other_award(terms: Name, claims: Name) | does_not_add_up(claim_number: Int)

pub Mismatch is Shown {
  fn text(self) -> Text {
    match self {
      :other_award(terms, claims) => "the terms are for {terms}, but the claims are for {claims}"
      :does_not_add_up(number) => "claim {number} doesn't add up, or doesn't follow the one before"
    }
  }
}

pub fn Ledger.new(award: Name) -> Ledger { Ledger { award } }

pub fn Ledger.draft(self, terms: Terms, expenses: Expenses, through: Date) -> Claim {
  // It records the terms and the day that it was given, since its reasons are worded from them.
  claim if succeeds { result.terms == terms and result.through == through }

  // Each row is taken in, or else excluded for a true reason.
  claim if succeeds {
    (added, taken) = (new_costs(result.lines), costs_in(@claims + [result]))
    intake.sorts_costs(expenses.costs, added, result.excluded, taken, terms, through)
  }

  claim if succeeds {
    (costs, taken) = (costs_in(@claims + [result]), refunds_in(@claims + [result]))
    intake.sorts_refunds(expenses, @pending.waiting.values(), result.refunds, costs, taken)
  }

  // No new cost is excluded for a category or a subaward that the terms have in another spelling.
  claim if succeeds {
    respelling.respells_no_name(expenses.costs, costs_in(@claims), terms)
  }

  // With every earlier claim, this itemizes each eligible dollar once, as a direct cost or as
  // match.
  claim if succeeds { rules.has_each_id_once(@claims + [result]) }
  claim if succeeds { rules.counts_each_dollar_once(@claims + [result], terms) }

  // Those dollars leave out all that any refund, in the file or on record, has taken back.
  claim if succeeds {
    (costs, taken) = (costs_in(@claims + [result]), refunds_in(@claims + [result]))
    intake.misses_no_refund(expenses, @pending.waiting.values(), costs, taken)
  }

  // No refund is left waiting for a cost that they've taken in, however its id was spelled.
  claim if succeeds { rules.strands_no_refund(@claims + [result]) }

  // A category's budget counts across all of them, and only what's within it can earn overhead.
  claim if succeeds { rules.splits_by_budget(@claims + [result], terms) }
  claim if succeeds { rules.keeps_budgets(@claims + [result], terms) }
  claim if succeeds { rules.has_no_barred_overhead(@claims + [result], terms) }

  // Overhead is at each cost's own rate, and a subaward's cap counts across all of them.
  claim if succeeds { rules.has_right_bases(@claims + [result], terms) }
  claim if succeeds { rules.has_right_overhead(@claims + [result], terms) }
  claim if succeeds { rules.keeps_caps(@claims + [result], terms) }

  claim if succeeds {
    every line in result.lines { valuation.follows_terms(terms, line.spending, line.after) }
  }

  // Its totals to date are those of all their items.
  claim if succeeds { rules.adds_up_to(@claims + [result], result.after.costs) }
  claim if succeeds { rules.summary_follows_from(@claims, result) }

  // With every earlier claim, it asks for all that the funder may pay, but for any cents carried.
  claim if succeeds { rules.rounds_as_agreed(result, terms) }
  claim if succeeds { rules.is_owed_the_most_allowed(@claims, result, terms) }
  claim if succeeds { rules.asks_within_a_dollar(@claims, result, terms) }
  claim if succeeds { rules.withholds_the_rest(@claims, result, terms) }

  if terms.award.key != @award.key { fail Mismatch.other_award(terms.award, @award) }
  respelling.check_new_ids(@book, @pending, expenses)
  respelling.check_names(@book, terms, expenses.costs)
  period = Period { claim_number: @claims.size + 1, through }
  var book = copy @book, pending = copy @pending
  excluded = intake.admit_costs(edit book, terms, period, expenses.costs)
  pending.note_costs(excluded)
  refunds = intake.admit_refunds(edit book, pending, period.claim_number, expenses)
  pending.note_refunds(refunds)
  respelling.check_none_stranded(book, pending)

  (valued, costs) = appraise(terms, book.spending())
  exact = settlement.settle(costs, terms.ceiling, terms.match_percent)
  next = Claim {
    number: period.claim_number,
    through,
    terms,
    lines: lines_for(valued, @values, book.lookalikes(expenses.costs)),
    excluded,
    refunds,
    before: @to_date,
    after: if terms.pays_whole_dollars() {
      exact.in_whole_dollars(@to_date.reimbursable)
    } else {
      exact
    },
  }

  proof itemizes_book(self, book, valued, next)
  proof rules.dollars_follow(@claims + [next], terms, valued)
  proof rules.budgets_follow(@claims + [next], terms, valued)
  proof rules.overhead_follows(@claims + [next], terms, valued)
  proof summary_follows(self, valued, next)
  next
}

fn appraise(terms: Terms, all: [Spending]) -> (List<Valued>, Costs) {
  claim result.0 == valuation.value_all(terms, all)
  claim result.1.direct == result.0.sum(each => each.value.direct)
  claim result.1.matched == result.0.sum(each => each.value.matched)
  claim result.1.overhead == result.0.sum(each => each.value.overhead)
  claim (result.1.over_budget else 0) == result.0.sum(each => each.value.over_budget else 0)

  valued = valuation.value_all(terms, all)
  costs = Costs {
    direct: valued.sum(each => each.value.direct),
    overhead: valued.sum(each => each.value.overhead),
    matched: valued.sum(each => each.value.matched),
    over_budget: money.unless_zero(valued.sum(each => each.value.amount_over_budget())),
  }

  (valued, costs)
}

// Itemizes each cost whose value isn't the one that it has in `earlier`.
fn lines_for(all: [Valued], earlier: Map<Text, Value>, lookalikes: Map<Text, Name>) -> List<Line> {
  claim itemizes_changes(result, all, earlier)
  claim every line in result {
    all.has(Valued { spending: line.spending, value: line.after })
  }

  var lines = List<Line>()
  for at, valued in all {
    invariant itemizes_changes(lines, all[..at], earlier)

    key = valued.spending.cost.id.key
    before: Value? = earlier.get(key)
    if before == valued.value { continue }
    resembles = lookalikes.get(key)
    lines.push(Line { spending: valued.spending, before, after: valued.value, resembles })
  }

  lines
}

spec fn itemizes_changes(lines: [Line], all: [Valued], earlier: Map<Text, Value>) -> Bool {
  new_costs(lines)
      == all.map(each => each.spending.cost).filter(cost => not earlier.has(cost.id.key))
    and every key: Text {
      every figure: Figure {
        change_in(lines, key, figure) == all.sum(each => if each.spending.cost.id.key == key {
          figure_of(each.value, figure) - figure_of(earlier.get(key), figure)
        } else {
          0
        })
      }
    }
}

// Makes a claim final. Saved claims come back through here too, so it trusts none of the figures.
pub fn Ledger.with_claim(take self, next: Claim) -> Ledger {
  claim if succeeds { result.claims == (old @claims) + [next] }

  number = @claims.size + 1
  wrong = Mismatch.does_not_add_up(number)
  if next.number != number or next.before != @to_date { fail wrong }
  if next.terms.award.key != @award.key { fail Mismatch.other_award(next.terms.award, @award) }

  var costs = @to_date.costs
  for at, line in next.lines {
    invariant @book.all_costs() == costs_in(@claims) + new_costs(next.lines[..at])
    invariant identical(@book.refunds, (old @book).refunds)
    invariant costs.direct - (costs.over_budget else 0)
      == rules.all_within_budget(@claims) + rules.added_by(next.lines[..at], :within_budget)
    invariant every key: Text {
      if (old @values).has(key) { @values.has(key) }
    }

    invariant every done in next.lines[..at] { @values.has(done.spending.cost.id.key) }
    invariant every key: Text { @values.has(key) == @book.costs.has(key) }
    invariant every key: Text {
      every figure: Figure {
        figure_of(@values.get(key), figure)
          == itemized(@claims, key, figure) + change_in(next.lines[..at], key, figure)
      }
    }

    cost = line.spending.cost
    if line.before is none { @book.add_cost(cost, number) }
    if @values.put(cost.id.key, line.after) != line.before { fail wrong }
    costs = after_line(costs, line) else fail wrong
  }

  for at, refund in next.refunds.applied {
    invariant @book.all_costs() == costs_in(@claims) + new_costs(next.lines)
    invariant @book.all_refunds() == refunds_in(@claims) + next.refunds.applied[..at]
    invariant every key: Text { @values.has(key) == @book.costs.has(key) }

    @book.add_refund(refund, number)
  }

  if next.lines.any(line => @book.costs[line.spending.cost.id.key].spending != line.spending) {
    fail wrong
  }

  if next.after.costs != costs { fail wrong }
  if next.after.exact() != costs.direct + costs.overhead - next.after.withheld() { fail wrong }
  if next.after.carried() > 0 and not next.terms.pays_whole_dollars() { fail wrong }

  @pending.note_costs(next.excluded)
  @pending.note_refunds(next.refunds)
  @to_date = next.after
  @claims.push(next)
  self
}

// Returns none if the line counts more than was spent, or puts a total out of range.
fn after_line(costs: Costs, line: Line) -> Costs? {
  (before, after) = (line.before else Value {}, line.after)
  if after.direct + after.matched > line.spending.net { return none }
  if after.within_budget() < 0 { return none }
  over_budget =
    costs.amount_over_budget() - before.amount_over_budget() + after.amount_over_budget()
  Costs {
    direct: try Total.of(costs.direct - before.direct + after.direct),
    overhead: try Total.of(costs.overhead - before.overhead + after.overhead),
    matched: try Total.of(costs.matched - before.matched + after.matched),
    over_budget: money.unless_zero(try Total.of(over_budget)),
  }
}
