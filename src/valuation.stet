// Decides whether a cost is eligible, and what it's worth as a direct cost, overhead or match.
import time { Date }
import ./expenses { Cost }
import ./money { Amount, OverheadPercent, Positive, Total, Usd, whole }
import ./names { Name }
import ./terms { Terms }

pub type Ineligibility =
  | before_start(Date)
  | after_end(Date)
  | category_not_allowed
  | subaward_not_named
  | unknown_subaward(Name)

// Goes by the day that the cost was incurred. Nothing here knows when it was submitted.
pub fn ineligibility(terms: Terms, cost: Cost) -> Ineligibility? {
  claim (result is none) == is_eligible(terms, cost)
  claim if result is some(why) { is_true_of(why, terms, cost) }

  if cost.incurred < terms.start { return :before_start(terms.start) }
  if cost.incurred > terms.end { return :after_end(terms.end) }
  if not terms.allows(cost.category) { return :category_not_allowed }
  if cost.subaward is some(subaward) {
    if terms.cap_of(subaward.key) is none { return :unknown_subaward(subaward) }
  } else if terms.needs_subaward(cost.category) {
    return :subaward_not_named
  }

  none
}

pub spec fn is_eligible(terms: Terms, cost: Cost) -> Bool {
  terms.start <= cost.incurred <= terms.end
    and terms.categories.any(category => category.key == cost.category.key)
    and if cost.subaward is some(named) {
      terms.subawards.any(subaward => subaward.name.key == named.key)
    } else {
      terms.subaward_categories.all(category => category.key != cost.category.key)
    }
}

pub spec fn is_true_of(why: Ineligibility, terms: Terms, cost: Cost) -> Bool {
  match why {
    :before_start(start) => cost.incurred < start and start == terms.start
    :after_end(end) => cost.incurred > end and end == terms.end
    :category_not_allowed => terms.categories.all(category => category.key != cost.category.key)
    :subaward_not_named => cost.subaward is none
      and terms.subaward_categories.any(category => category.key == cost.category.key)
    :unknown_subaward(name) =>
      cost.subaward == name and terms.subawards.all(subaward => subaward.name.key != name.key)
  }
}

// A cost, and what's left of it after refunds.
pub data Spending { cost: Cost, net: Amount }

// What one cost contributes to the award. An ineligible one contributes nothing.
pub data Value {
  direct: Amount = 0,
  matched: Amount = 0,
  base: Amount = 0,  // the part of `direct` that earns overhead
  rate: OverheadPercent = 0,
  overhead: Total = 0,
  over_budget: Positive? = none,  // the part of `direct` that's withheld
  no_overhead: Positive? = none,  // the rest of it, if it's in a no-overhead category
}

pub fn Value.amount_over_budget(self) -> Total { @over_budget else 0 }

pub fn Value.within_budget(self) -> Usd { @direct - @amount_over_budget() }

// The part of `direct` that earns no overhead only because of its subaward's cap.
pub fn Value.over_cap(self) -> Usd { @within_budget() - (@no_overhead else 0) - @base }

pub data Valued { spending: Spending, value: Value }

// Values each cost. Those that come first have the first use of their category's budget, and of
// their subaward's cap.
pub fn value_all(terms: Terms, all: [Spending]) -> List<Valued> {
  claim result.size == all.size
  claim every at, each in result { each.spending == all[at] }
  claim every each in result { follows_terms(terms, each.spending, each.value) }
  claim fills_budgets_in_order(terms, result)
  claim fills_caps_in_order(terms, result)

  // No category is paid more than its budget.
  claim every key: Text {
    if terms.budget_of(key) is some(budget) { paid_in(result, key) <= budget }
  }

  // No subaward earns overhead on more than its cap.
  claim every key: Text { base_of(result, key) <= (terms.cap_of(key) else 0) }

  var valued = List<Valued>(), used = Map<Text, Usd>(), paid = Map<Text, Usd>()
  for at, spending in all {
    invariant valued.size == at
    invariant every key: Text { (paid.get(key) else 0) == paid_in(valued, key) }
    invariant every key: Text {
      if terms.budget_of(key) is some(budget) {
        (paid.get(key) else 0) == min(spent_in(valued, key), budget)
      }
    }

    invariant every key: Text { (used.get(key) else 0) == base_of(valued, key) }
    invariant every key: Text {
      (used.get(key) else 0) == min(spent_on(valued, key), terms.cap_of(key) else 0)
    }

    category = spending.cost.category.key
    paid_so_far = paid.get(category) else 0
    budget_room: Amount = match terms.budget_of(category) {
      some(budget) => budget - paid_so_far
      none => spending.net
    }

    var value = Value {}
    if spending.cost.subaward is some(name) {
      so_far = used.get(name.key) else 0
      cap = terms.cap_of(name.key) else 0  // An unknown subaward's costs are ineligible.
      value = value_one(terms, spending, budget_room, cap_room: cap - so_far)
      used[name.key] = so_far + value.base
    } else {
      value = value_one(terms, spending, budget_room, cap_room: spending.net)
    }

    paid[category] = paid_so_far + value.within_budget()
    valued.push(Valued { spending, value })
  }

  valued
}

// `budget_room` is the most that may be paid, and `cap_room` the most that may earn overhead.
fn value_one(terms: Terms, spending: Spending, budget_room: Amount, cap_room: Amount) -> Value {
  claim follows_terms(terms, spending, result)
  claim result.within_budget() == min(result.direct, budget_room)
  claim result.base == min(may_earn(result), cap_room)

  if ineligibility(terms, spending.cost) is not none { return Value {} }
  match spending.cost.purpose {
    :matching => Value { matched: spending.net }
    :reimbursement => {
      within = min(spending.net, budget_room)
      earning: Amount = if terms.pays_overhead_on(spending.cost.category) { within } else { 0 }
      base = min(earning, cap_room)
      rate = terms.rate_on(spending.cost.incurred).percent
      Value {
        direct: spending.net,
        base,
        rate,
        overhead: money.overhead_on(base, rate),
        over_budget: money.unless_zero(spending.net - within),
        no_overhead: money.unless_zero(within - earning),
      }
    }
  }
}

// An eligible cost is match or a direct cost, and never both. Its overhead is at its own day's
// rate, and never on what's over budget or in a no-overhead category.
pub spec fn follows_terms(terms: Terms, spending: Spending, value: Value) -> Bool {
  if not is_eligible(terms, spending.cost) { return value == Value {} }
  if spending.cost.purpose is :matching { return value == Value { matched: spending.net } }
  value.direct == spending.net
    and value.matched == 0
    and (value.over_budget else 0) <= value.direct
    and may_earn(value)
      == (if terms.pays_overhead_on(spending.cost.category) { value.within_budget() } else { 0 })
    and value.base <= may_earn(value)
    and value.rate == terms.rate_on(spending.cost.incurred).percent
    and value.overhead.units == value.base.units * value.rate.units / whole
}

// What would earn overhead if there were no caps.
pub spec fn may_earn(value: Value) -> Usd {
  value.direct - (value.over_budget else 0) - (value.no_overhead else 0)
}

// A cost is over budget by as much as it takes its category past it, counting all that was spent
// before it.
pub spec fn fills_budgets_in_order(terms: Terms, valued: [Valued]) -> Bool {
  every at, each in valued {
    key = each.spending.cost.category.key
    (each.value.over_budget else 0)
      == if terms.budget_of(key) is some(budget) {
        min(each.value.direct, max(spent_in(valued[..at], key) + each.value.direct - budget, 0))
      } else {
        0
      }
  }
}

pub spec fn spent_in(valued: [Valued], key: Str) -> Usd {
  valued.sum(each => if each.spending.cost.category.key == key { each.value.direct } else { 0 })
}

pub spec fn paid_in(valued: [Valued], key: Str) -> Usd {
  valued.sum(each => if each.spending.cost.category.key == key {
    each.value.direct - (each.value.over_budget else 0)
  } else {
    0
  })
}

// Outside a subaward, all that may earn overhead does. Inside one, the part below the cap does,
// counting all that may earn it before.
pub spec fn fills_caps_in_order(terms: Terms, valued: [Valued]) -> Bool {
  every at, each in valued {
    each.value.base
      == if each.spending.cost.subaward is some(name) {
        min(
          may_earn(each.value),
          max((terms.cap_of(name.key) else 0) - spent_on(valued[..at], name.key), 0),
        )
      } else {
        may_earn(each.value)
      }
  }
}

spec fn is_under(each: Valued, key: Str) -> Bool {
  each.spending.cost.subaward is some(name) and name.key == key
}

pub spec fn spent_on(valued: [Valued], key: Str) -> Usd {
  valued.sum(each => if is_under(each, key) { may_earn(each.value) } else { 0 })
}

pub spec fn base_of(valued: [Valued], key: Str) -> Usd {
  valued.sum(each => if is_under(each, key) { each.value.base } else { 0 })
}
