// Every cost and refund that an award's claims have taken in, each under an id that's used once.
import time { Date }
import unicode
import ./expenses { Cost, Refund }
import ./money { Amount, dollars }
import ./names { Name }
import ./valuation { Spending }

pub data BookedCost { spending: Spending, claim_number: Int }
pub data BookedRefund { refund: Refund, claim_number: Int }

// Both maps go by the id's key. Costs stay in the order that they came in, which is the order in
// which they use up a cap.
pub type Book {
  pub readonly costs: Map<Text, BookedCost> = Map(),
  pub readonly refunds: Map<Text, BookedRefund> = Map(),
  gross: Amount = 0,
}
  claim every key, booked in @costs { booked.spending.cost.id.key == key }
  claim every _, booked in @refunds { @costs.has(booked.refund.cost_id.key) }

  // Each refund has been taken off its own cost, exactly once.
  claim every key, booked in @costs {
    booked.spending.net == booked.spending.cost.amount - refunded(@refunds, key)
  }

spec fn refunded(refunds: Map<Text, BookedRefund>, key: Str) -> money.Usd {
  refunds.values().sum(each => if each.refund.cost_id.key == key { each.refund.amount } else { 0 })
}

pub type Conflict =
  | id_taken(id: Name, claim_number: Int)
  | no_such_cost(Refund)
  | refund_too_large(Refund, left: Amount)
  | total_too_large(Name)

pub Conflict is Shown {
  fn text(self) -> Text {
    match self {
      :id_taken(id, number) => "{id} is in claim {number} with other details. Give a new expense a "
        + "new id, and to correct an old one, refund it and enter it again"
      :no_such_cost(refund) => "{refund.id} refunds {refund.cost_id}, but no cost has that id"
      :refund_too_large(refund, left) => "{refund.id} refunds {dollars(refund.amount)}, but only "
        + "{dollars(left)} is left of {refund.cost_id}"
      :total_too_large(id) => "with {id}, the award's costs add up to over a quadrillion"
    }
  }
}

pub fn Book.new() -> Book { Book {} }

fn Book.check_is_free(self, id: Name) {
  claim succeeds == not (@costs.has(id.key) or @refunds.has(id.key))

  if @costs.get(id.key) is some(booked) { fail Conflict.id_taken(id, booked.claim_number) }
  if @refunds.get(id.key) is some(booked) { fail Conflict.id_taken(id, booked.claim_number) }
}

// Returns the number of the claim that has this cost, or none if it's new. Fails if its id was used
// for something else, since that's either a new expense or an edit, and we can't tell which.
pub fn Book.find_cost(self, cost: Cost) -> Int? {
  if @costs.get(cost.id.key) is some(booked) and is_same_cost(booked.spending.cost, cost) {
    return booked.claim_number
  }

  @check_is_free(cost.id)
  none
}

// Like `find_cost`.
pub fn Book.find_refund(self, refund: Refund) -> Int? {
  if @refunds.get(refund.id.key) is some(booked) and is_same_refund(booked.refund, refund) {
    return booked.claim_number
  }

  @check_is_free(refund.id)
  none
}

// A description may be reworded.
fn is_same_cost(a: Cost, b: Cost) -> Bool {
  a.incurred == b.incurred
    and a.amount == b.amount
    and a.purpose == b.purpose
    and a.category.key == b.category.key
    and a.subaward?.key == b.subaward?.key
}

fn is_same_refund(a: Refund, b: Refund) -> Bool {
  a.received == b.received and a.amount == b.amount and a.cost_id.key == b.cost_id.key
}

pub fn Book.add_cost(edit self, cost: Cost, claim_number: Int) {
  claim if (old @costs).has(cost.id.key) { fails }
  claim if succeeds { @costs.get(cost.id.key)?.spending.cost == cost }

  @check_is_free(cost.id)
  @gross = Amount.of(@gross + cost.amount) else fail Conflict.total_too_large(cost.id)
  @costs[cost.id.key] = BookedCost { spending: Spending { cost, net: cost.amount }, claim_number }
}

pub fn Book.add_refund(edit self, refund: Refund, claim_number: Int) {
  claim if (old @refunds).has(refund.id.key) { fails }
  claim if succeeds { @refunds.get(refund.id.key)?.refund == refund }

  @check_is_free(refund.id)
  edit booked = @costs.get(refund.cost_id.key) else fail Conflict.no_such_cost(refund)
  left = booked.spending.net
  if refund.amount > left { fail Conflict.refund_too_large(refund, left) }
  booked.spending.net = left - refund.amount
  @refunds[refund.id.key] = BookedRefund { refund, claim_number }
}

pub fn Book.spending(self) -> List<Spending> {
  claim result == @costs.values().map(booked => booked.spending)

  // No id appears twice.
  claim every i in 0..result.size {
    every j in 0..i { result[i].cost.id.key != result[j].cost.id.key }
  }

  @costs.values().map(booked => booked.spending)
}

// Finds costs that may be an earlier one under a new id, and returns that one's id by their keys.
// They aren't excluded, since two people can buy the same ticket on the same day.
pub fn Book.lookalikes(self) -> Map<Text, Name> {
  var first_ids = Map<(Date, Amount, Text), Name>(), found = Map<Text, Name>()
  for key, booked in @costs {
    if booked.spending.net == 0 { continue }
    cost = booked.spending.cost
    details = (cost.incurred, cost.amount, unicode.name_key(cost.description))
    first_id = first_ids.get_or_insert(details, cost.id)
    if first_id.key != key { found[key] = first_id }
  }

  found
}
