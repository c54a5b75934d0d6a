// Says why a claim excludes, reduces or adjusts something.
import ./expenses { Cost, Refund }
import ./intake { CostReason, RefundReason }
import ./ledger { Claim, Line }
import ./money { dollars, percent }
import ./terms { Terms }
import ./valuation { Ineligibility, Value }

pub fn for_excluded_cost(cost: Cost, reason: CostReason) -> Text {
  match reason {
    :already_in_claim(number) => "Already in claim {number}."
    :after_period => "Incurred after this claim's last day. Submit it with a later claim."
    :ineligible(why) => "Not eligible: {explain(cost, why)}."
  }
}

pub fn for_excluded_refund(refund: Refund, reason: RefundReason) -> Text {
  match reason {
    :already_in_claim(number) => "Already in claim {number}."
    :after_period => "Received after this claim's last day. A later claim will apply it."
    :cost_not_claimed => "Refunds {refund.cost_id}, which hasn't been claimed. If it ever is, "
      + "this will be applied."
    :replaced_by_cost => "Was waiting to be applied, but a cost with the same id has replaced it."
    :replaced_by_refund =>
      "Was waiting to be applied, but another refund with the same id has replaced it."
  }
}

fn explain(cost: Cost, why: Ineligibility) -> Text {
  match why {
    :before_start(start) => "incurred before the award started on {start}"
    :after_end(end) => "incurred after the award ended on {end}"
    :category_not_allowed => "the award doesn't allow the category {cost.category}"
    :subaward_not_named => "a cost in {cost.category} has to name its subaward"
    :unknown_subaward(name) => "the award has no subaward called {name}"
  }
}

// `refunds` are those that this claim applies to the line's cost.
pub fn for_line(terms: Terms, line: Line, refunds: [Refund]) -> List<Text> {
  cost = line.spending.cost
  var reasons = refunds.map(refund => {
    "Reduced by refund {refund.id} of {dollars(refund.amount)}, received {refund.received}."
  })

  if valuation.ineligibility(terms, cost) is some(why) {
    return reasons + ["No longer eligible under the amended terms: {explain(cost, why)}."]
  }

  if line.before is some(before) { reasons.append(changes(terms, cost, before, line.after)) }
  if line.after.over_budget is some(part) and terms.budget_of(cost.category.key) is some(budget) {
    reasons.push(
      "{dollars(part)} is over the {cost.category} budget of {dollars(budget)}, so it's withheld "
        + "and earns no overhead."
    )
  }

  if line.after.no_overhead is some(part) {
    reasons.push("{dollars(part)} earns no overhead, since the award pays none on {cost.category}.")
  }

  if line.after.over_cap() > 0 and cost.subaward is some(name) {
    cap = terms.cap_of(name.key) else panic("an eligible cost's subaward is in the terms")
    over = line.after.over_cap()
    reasons.push("{dollars(over)} is over {name}'s cap of {dollars(cap)}, and earns no overhead.")
  }

  if line.before is none and line.resembles is some(id) {
    reasons.push("Check for a duplicate: {id} has the same date, amount and description.")
  }

  reasons
}

// Explains what refunds of the cost itself don't.
fn changes(terms: Terms, cost: Cost, before: Value, after: Value) -> List<Text> {
  if before == Value {} {
    // With nothing left, an eligible cost at a rate of 0% had this value too.
    if after.direct + after.matched == 0 {
      return ["The terms have been amended, but nothing is left of it to claim."]
    }

    return ["Eligible again under the amended terms."]
  }

  var reasons = List<Text>()
  if before.rate != after.rate {
    reasons.push(
      "Its overhead rate was amended from {percent(before.rate)} to {percent(after.rate)}."
    )
  }

  (was_over, is_over) = (before.amount_over_budget(), after.amount_over_budget())
  if is_over != was_over {
    moved = if is_over > was_over { "risen" } else { "fallen" }
    reasons.push(
      "The part over the {cost.category} budget has {moved} by "
        + "{dollars((is_over - was_over).abs())}, from {dollars(was_over)} to {dollars(is_over)}."
    )
  }

  if not terms.pays_overhead_on(cost.category) { return reasons }
  if before.no_overhead is not none {
    reasons.push(
      "The amended terms pay overhead on {cost.category}, and {dollars(after.base)} now earns it."
    )
  } else if has_cap_moved(before, after) {
    reasons.push(
      "The part below its subaward's cap has gone from {dollars(before.base)} to "
        + "{dollars(after.base)}."
    )
  }

  reasons
}

// A base also follows the part of its cost that's within the budget, which isn't the cap's doing.
fn has_cap_moved(before: Value, after: Value) -> Bool {
  (before.over_cap() > 0 or after.over_cap() > 0)
    and after.base != min(before.base, after.within_budget())
}

// Explains what's withheld from the claim as a whole, and what's released.
pub fn for_totals(request: Claim) -> List<Text> {
  (terms, before, after) = (request.terms, request.before, request.after)
  over_budget = after.costs.amount_over_budget()
  var reasons = List<Text>()
  if over_budget > 0 {
    reasons.push(
      "Costs to date are {dollars(over_budget)} over the budget, and that can't be claimed."
    )
  }

  if after.over_ceiling > 0 {
    reasons.push(
      "Costs to date are {dollars(after.over_ceiling)} over the award's ceiling of "
        + "{dollars(terms.ceiling)}, and that can't be claimed."
    )
  }

  if after.shortfall > 0 {
    covered = after.costs.matched + over_budget + after.over_ceiling
    reasons.push(
      "The organization must cover {percent(terms.match_percent)} of all costs to date, "
        + "which is {dollars(after.required_match)}, and has covered {dollars(covered)}."
    )
    reasons.push(
      "The shortfall of {dollars(after.shortfall)} is withheld until more match is put up."
    )
  }

  // Less is also withheld once a cost is refunded or ineligible, but that releases nothing.
  fall = before.withheld() - after.withheld()
  released = max(min(fall, after.exact() - before.exact()), 0)
  if released > 0 {
    reasons.push("{dollars(released)} that earlier claims withheld is released.")
  }

  if fall > released {
    reasons.push(
      "{dollars(fall - released)} that earlier claims withheld is offset by the fall in costs, "
        + "and isn't paid."
    )
  }

  if after.carried() > 0 {
    reasons.push(
      "{dollars(after.carried())} is carried to a later claim, since the funder takes only whole dollars."
    )
  }

  reasons
}
