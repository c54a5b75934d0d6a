// Every cost and refund that an award's claims have taken in, each under an id that's used once.
import time { Date }
import unicode
import ./expenses { Cost, Refund }
import ./money { Amount, dollars }
import ./names { Name }
import ./valuation { Spending }

pub data BookedCost { spending: Spending, claim_number: Int }
pub data BookedRefund { refund: Refund, claim_number: Int }

// Both maps go by the id's key. Costs stay in the order that they came in, which is the order in
// which they use up a cap.
pub type Book {
  pub readonly costs: Map<Text, BookedCost> = Map(),
  pub readonly refunds: Map<Text, BookedRefund> = Map(),
  gross: Amount = 0,
}
  claim every key, booked in @costs { booked.spending.cost.id.key == key }
  claim every key, booked in @refunds { booked.refund.id.key == key and not @costs.has(key) }
  claim every _, booked in @refunds { @costs.has(booked.refund.cost_id.key) }
  claim @gross == @costs.values().sum(booked => booked.spending.cost.amount)

  // Each refund has been taken off its own cost, exactly once.
  claim every key, booked in @costs {
    booked.spending.net == booked.spending.cost.amount - refunded(refund_list(@refunds), key)
  }

spec fn refund_list(refunds: Map<Text, BookedRefund>) -> [Refund] {
  refunds.values().map(booked => booked.refund)
}

// These two are in the order that they were added.
pub spec fn Book.all_costs(self) -> [Cost] { @costs.values().map(booked => booked.spending.cost) }

pub spec fn Book.all_refunds(self) -> [Refund] { refund_list(@refunds) }

// What has come back on the cost with this key.
pub spec fn refunded(refunds: [Refund], key: Str) -> money.Usd {
  refunds.sum(refund => if refund.cost_id.key == key { refund.amount } else { 0 })
}

pub spec fn Book.has_id(self, id: Name) -> Bool { @costs.has(id.key) or @refunds.has(id.key) }

pub proof fn lists_agree(book: Book) {
  claim book.all_costs().all_distinct(cost => cost.id.key)
  claim book.all_refunds().all_distinct(refund => refund.id.key)
  claim every key: Text {
    book.costs.has(key) == book.all_costs().any(cost => cost.id.key == key)
  }

  claim every key: Text {
    book.refunds.has(key) == book.all_refunds().any(refund => refund.id.key == key)
  }
}

pub type Conflict =
  | id_taken(id: Name, claim_number: Int)
  | no_such_cost(Refund)
  | refund_too_large(Refund, left: Amount)
  | total_too_large(Name)

pub Conflict is Shown {
  fn text(self) -> Text {
    match self {
      :id_taken(id, number) => "{id} is in claim {number} with other details. Give a new expense a "
        + "new id, and to correct an old one, refund it and enter it again"
      :no_such_cost(refund) => "{refund.id} refunds {refund.cost_id}, but no cost has that id"
      :refund_too_large(refund, left) => "{refund.id} refunds {dollars(refund.amount)}, but only "
        + "{dollars(left)} is left of {refund.cost_id}. If an earlier claim left {refund.id} "
        + "waiting, correct it with a row that has its id"
      :total_too_large(id) => "with {id}, the award's costs add up to over a quadrillion"
    }
  }
}

pub fn Book.new() -> Book {
  claim result.costs.size == 0 and result.refunds.size == 0

  Book {}
}

fn Book.check_is_free(self, id: Name) {
  claim succeeds == not @has_id(id)

  if @costs.get(id.key) is some(booked) { fail Conflict.id_taken(id, booked.claim_number) }
  if @refunds.get(id.key) is some(booked) { fail Conflict.id_taken(id, booked.claim_number) }
}

pub fn Book.check_has_cost_of(self, refund: Refund) {
  if not @costs.has(refund.cost_id.key) { fail Conflict.no_such_cost(refund) }
}

// Returns the number of the claim that has this cost, or none if it's new. Fails if its id was used
// for something else, since that's either a new expense or an edit, and we can't tell which.
pub fn Book.find_cost(self, cost: Cost) -> Int? {
  claim if succeeds { (result is none) == not @costs.has(cost.id.key) }
  claim if succeeds and result is not none { repeats_cost(cost, @all_costs()) }

  if @costs.get(cost.id.key) is some(booked) and is_same_cost(booked.spending.cost, cost) {
    return booked.claim_number
  }

  @check_is_free(cost.id)
  none
}

// Like `find_cost`.
pub fn Book.find_refund(self, refund: Refund) -> Int? {
  claim if succeeds { (result is none) == not @refunds.has(refund.id.key) }
  claim if succeeds and result is not none { repeats_refund(refund, @all_refunds()) }

  if @refunds.get(refund.id.key) is some(booked) and booked.refund.details() == refund.details() {
    return booked.claim_number
  }

  @check_is_free(refund.id)
  none
}

pub spec fn repeats_cost(cost: Cost, taken: [Cost]) -> Bool {
  any each in taken {
    (each.id.key, each.incurred, each.amount, each.purpose)
        == (cost.id.key, cost.incurred, cost.amount, cost.purpose)
      and each.category.key == cost.category.key
      and each.subaward?.key == cost.subaward?.key
  }
}

pub spec fn repeats_refund(refund: Refund, taken: [Refund]) -> Bool {
  any each in taken {
    (each.id.key, each.received, each.amount, each.cost_id.key)
      == (refund.id.key, refund.received, refund.amount, refund.cost_id.key)
  }
}

// A description may be reworded.
fn is_same_cost(a: Cost, b: Cost) -> Bool {
  a.incurred == b.incurred
    and a.amount == b.amount
    and a.purpose == b.purpose
    and a.category.key == b.category.key
    and a.subaward?.key == b.subaward?.key
}

pub fn Book.add_cost(edit self, cost: Cost, claim_number: Int) {
  claim succeeds
    == (not (old self).has_id(cost.id) and old @gross + cost.amount <= money.max_amount)
  claim if fails { identical(self, old self) }

  // It goes after the other costs, and they and the refunds stay as they were.
  claim if succeeds { @all_costs() == (old self).all_costs() + [cost] }
  claim if succeeds {
    @costs.get(cost.id.key) is some(booked)
      and booked.spending.cost == cost
      and booked.claim_number == claim_number
  }

  claim every other: Text {
    other == cost.id.key or @costs.get(other) == (old @costs).get(other)
  }

  claim identical(@refunds, old @refunds)

  @check_is_free(cost.id)
  @gross = Amount.of(@gross + cost.amount) else fail Conflict.total_too_large(cost.id)
  @costs[cost.id.key] = BookedCost { spending: Spending { cost, net: cost.amount }, claim_number }
}

pub fn Book.add_refund(edit self, refund: Refund, claim_number: Int) {
  claim succeeds
    == (not (old self).has_id(refund.id)
      and (old @costs).get(refund.cost_id.key) is some(booked)
      and refund.amount <= booked.spending.net)
  claim if fails { identical(self, old self) }

  // It goes after the other refunds, and they stay as they were.
  claim if succeeds { @all_refunds() == (old self).all_refunds() + [refund] }
  claim if succeeds {
    @refunds.get(refund.id.key) == BookedRefund { refund, claim_number }
  }

  claim every other: Text {
    other == refund.id.key or @refunds.get(other) == (old @refunds).get(other)
  }

  // The costs keep their order and details, and only its own has less left.
  claim @all_costs() == (old self).all_costs()
  claim every key: Text {
    @costs.get(key)?.claim_number == (old @costs).get(key)?.claim_number
  }

  claim every other: Text {
    other == refund.cost_id.key or @costs.get(other) == (old @costs).get(other)
  }

  @check_is_free(refund.id)
  edit booked = @costs.get(refund.cost_id.key) else fail Conflict.no_such_cost(refund)
  left = booked.spending.net
  if refund.amount > left { fail Conflict.refund_too_large(refund, left) }
  booked.spending.net = left - refund.amount
  @refunds[refund.id.key] = BookedRefund { refund, claim_number }
}

pub fn Book.spending(self) -> List<Spending> {
  // It has every cost in order, less its own refunds.
  claim result.map(each => each.cost) == @all_costs()
  claim every each in result {
    each.net == each.cost.amount - refunded(@all_refunds(), each.cost.id.key)
  }

  // No id appears twice.
  claim every i in 0..result.size {
    every j in 0..i { result[i].cost.id.key != result[j].cost.id.key }
  }

  @costs.values().map(booked => booked.spending)
}

// Finds costs that may be an earlier one under a new id, and returns that one's id by their keys.
// They aren't excluded, since two people can buy the same ticket on the same day.
// An earlier cost also goes by the description that it has in `rows`, which may have been reworded.
pub fn Book.lookalikes(self, rows: [Cost]) -> Map<Text, Name> {
  in_file = Map.of(rows, row => (row.id.key, appearance(row)))
  var first_ids = Map<(Date, Amount, Text), Name>(), found = Map<Text, Name>()
  for key, booked in @costs {
    if booked.spending.net == 0 { continue }
    cost = booked.spending.cost
    first_id = first_ids.get_or_insert(appearance(cost), cost.id)
    if first_id.key != key { found[key] = first_id }
    if in_file.get(key) is some(today) { _ = first_ids.get_or_insert(today, cost.id) }
  }

  found
}

fn appearance(cost: Cost) -> (Date, Amount, Text) {
  (cost.incurred, cost.amount, unicode.name_key(cost.description))
}
