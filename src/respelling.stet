// Stops a draft if an id or a name is another one respelled, which means that the two have the same
// outline and different keys. Only the accountant can say whether they're the same.
//
// A refund would wait forever if its cost came back respelled. Two checks refuse that, and neither
// covers the other:
// - `check_new_ids` looks at the file, so it sees a respelled cost even if that's to be excluded.
// - `check_none_stranded` looks at the book, so it sees a respelled cost even if the refund wasn't
//   waiting yet when that cost came.
import ./book { Book }
import ./expenses { Cost, Expenses, Refund }
import ./intake { Pending, has_cost }
import ./names { Name }
import ./terms { Terms }

pub type Respelled =
  | id(Name, other: Name)
  | awaited_cost(Refund, id: Name)
  | name(id: Name, column: Text, typed: Name, listed: Name)

pub Respelled is Shown {
  fn text(self) -> Text {
    match self {
      :id(id, other) => "{id} is the id {other} {names.but_for_spelling}. If it's the "
        + "same expense, write the id as before or drop the row. If not, give it a new id"
      :awaited_cost(refund, id) => "{refund.id} refunds {refund.cost_id}, and {id} is the id "
        + "{refund.cost_id} {names.but_for_spelling}. If it's the same cost, enter {refund.id} as "
        + "a refund of {id}. If not, give one of them a new id"
      :name(id, column, typed, listed) => "{id} has the {column} {typed}, which is the "
        + "terms' {listed} {names.but_for_spelling}. Write it as the terms do"
    }
  }
}

// Fails at the file's first new id that respells another expense's, or an awaited cost's.
pub fn check_new_ids(book: Book, pending: Pending, file: Expenses) {
  on_record = book.costs.map((_, booked) => booked.spending.cost.id)
    + book.refunds.map((_, booked) => booked.refund.id)
    + pending.waiting.map((_, refund) => refund.id)
  keys = Set.of(on_record.map(id => id.key))
  var used = UsedIds { by_outline: Map.of(on_record, id => (id.outline(), id)) }
  awaited = AwaitedCosts(pending, file)
  for id in file.costs.map(cost => cost.id) + file.refunds.map(refund => refund.id) {
    if keys.has(id.key) { continue }
    outline = id.outline()
    used.add(id, outline)
    awaited.check(id, outline)
  }
}

data UsedIds { by_outline: Map<Text, Name> }

fn UsedIds.add(edit self, id: Name, outline: Str) {
  other = @by_outline.get_or_insert(outline, id)
  if other.key != id.key { fail Respelled.id(id, other) }
}

// The costs that refunds are waiting for.
data AwaitedCosts {
  refunds: Map<Text, Refund>,  // by the outline of the cost's id
  in_file: Set<(Text, Text)>,  // the keys of each refund in the file, and of its cost
}

fn AwaitedCosts.new(pending: Pending, file: Expenses) -> AwaitedCosts {
  AwaitedCosts {
    refunds: by_cost_outline(pending.waiting),
    in_file: Set.of(file.refunds.map(refund => (refund.id.key, refund.cost_id.key))),
  }
}

// A cost may be respelled only if its refund has a row that names it the new way.
fn AwaitedCosts.check(self, id: Name, outline: Str) {
  refund = @refunds.get(outline) else return
  if refund.cost_id.key != id.key and not @in_file.has((refund.id.key, id.key)) {
    fail Respelled.awaited_cost(refund, id)
  }
}

// Fails if a refund is waiting for a cost that the book has respelled. Call this once the claim's
// costs are in the book, and `pending` has noted its refunds.
pub fn check_none_stranded(book: Book, pending: Pending) {
  claim if succeeds {
    every _, refund in pending.waiting {
      every cost in book.all_costs() { cost.id.outline() != refund.cost_id.outline() }
    }
  }

  if pending.waiting.is_empty() { return }
  awaited = by_cost_outline(pending.waiting)
  for _, booked in book.costs {
    id = booked.spending.cost.id
    if awaited.get(id.outline()) is some(refund) { fail Respelled.awaited_cost(refund, id) }
  }
}

// The first refund that's waiting for each cost, by the outline of that cost's id.
fn by_cost_outline(waiting: Map<Text, Refund>) -> Map<Text, Refund> {
  claim every _, refund in waiting { result.has(refund.cost_id.outline()) }

  var first = Map<Text, Refund>()
  for _, refund in waiting { _ = first.get_or_insert(refund.cost_id.outline(), refund) }
  first
}

// Fails if a cost that isn't in the book has a category or a subaward that the terms spell another
// way. One that's in the book can't be changed, and may have been claimed under other terms.
pub fn check_names(book: Book, terms: Terms, costs: [Cost]) {
  claim if succeeds { respells_no_name(costs, book.all_costs(), terms) }

  categories = Map.of(terms.categories, name => (name.outline(), name))
  partners = Map.of(terms.subawards, subaward => (subaward.name.outline(), subaward.name))
  for cost in costs {
    if book.costs.has(cost.id.key) { continue }
    if not terms.allows(cost.category) and categories.get(cost.category.outline()) is some(listed) {
      fail Respelled.name(cost.id, "category", cost.category, listed)
    }

    name = cost.subaward else continue
    if terms.cap_of(name.key) is none and partners.get(name.outline()) is some(listed) {
      fail Respelled.name(cost.id, "subaward", name, listed)
    }
  }
}

// A row that isn't among the `earlier` costs has the terms' own names, or ones that they don't have
// in any spelling.
pub spec fn respells_no_name(rows: [Cost], earlier: [Cost], terms: Terms) -> Bool {
  partners = terms.subawards.map(subaward => subaward.name)
  every cost in rows {
    has_cost(earlier, cost.id.key)
      or not respells(cost.category, terms.categories)
        and if cost.subaward is some(name) { not respells(name, partners) }
  }
}

spec fn respells(name: Name, listed: [Name]) -> Bool {
  (every each in listed { each.key != name.key })
    and any each in listed { each.outline() == name.outline() }
}
