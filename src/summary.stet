// The rows of a claim's summary, which the report and the totals by category both print.
import ./ledger { Claim }
import ./money { Usd }
import ./settlement { Settlement }

pub table Item   | label: Str {
  direct         | "Direct costs"
  overhead       | "Overhead"
  over_budget    | "Over the budget"
  over_ceiling   | "Over the ceiling"
  shortfall      | "Match shortfall"
  cents_carried  | "Cents carried"
  reimbursement  | "Reimbursement"
  required_match | "Match required"
  matched        | "Match put up"
}

// What's withheld or carried is negative, so that the rows add up to the reimbursement.
fn Item.figure_in(self, totals: Settlement) -> Usd {
  match self {
    :direct => totals.costs.direct
    :overhead => totals.costs.overhead
    :over_budget => -totals.costs.amount_over_budget()
    :over_ceiling => -totals.over_ceiling
    :shortfall => -totals.shortfall
    :cents_carried => -totals.carried()
    :reimbursement => totals.reimbursable
    :required_match => totals.required_match
    :matched => totals.costs.matched
  }
}

pub fn Item.earlier(self, request: Claim) -> Usd { @figure_in(request.before) }

pub fn Item.this_claim(self, request: Claim) -> Usd { @to_date(request) - @earlier(request) }

pub fn Item.to_date(self, request: Claim) -> Usd { @figure_in(request.after) }

// These two come to the direct costs within the budget.
pub fn Item.is_direct(self) -> Bool { self is :direct | :over_budget }

// The rows that this claim has above its reimbursement.
pub fn parts_of_reimbursement(request: Claim) -> List<Item> {
  var items: List<Item> = [:direct, :overhead]
  if shows_budget(request) { items.push(:over_budget) }
  items += [:over_ceiling, :shortfall]
  if shows_cents(request) { items.push(:cents_carried) }
  items
}

// Says whether the claim has a row for what's over budget, and a column for it beside each cost.
pub fn shows_budget(request: Claim) -> Bool {
  not (request.terms.budget else []).is_empty() or request.before.costs.amount_over_budget() > 0
}

fn shows_cents(request: Claim) -> Bool {
  request.terms.pays_whole_dollars() or request.before.carried() > 0
}
