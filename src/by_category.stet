// Totals a claim by category, as CSV for the funder.
import csv
import unicode
import ./ledger { Claim, Line }
import ./money { Amount, Usd }
import ./rules { added_by, all_within_budget }
import ./summary
import ./valuation { Value }

// In a category's row, `earlier` and `this_claim` are direct costs within the budget.
data Row {
  name: Text,
  budget: Amount? = none,
  earlier: Usd = 0,
  this_claim: Usd = 0,
  over_budget: Usd? = none,  // to date, and blank in the summary's rows
}

fn Row.to_date(self) -> Usd { @earlier + @this_claim }

// `earlier` are all the claims before this one.
pub fn render(earlier: [Claim], request: Claim) -> Text {
  proved require rules.summary_follows_from(earlier, request)

  var text = "category,budget,earlier,this_claim,to_date,left,over_budget\n"
  for row in all_rows(earlier, request) {
    left = row.budget.map(budget => budget - row.to_date())
    figures: List<Usd?> = [
      row.budget,
      row.earlier,
      row.this_claim,
      row.to_date(),
      left,
      row.over_budget,
    ]
    cells = figures.map(figure => figure.map(amount => "{amount}") else "")
    csv.add_exact_row(edit text, [row.name] + cells, ',', line_ending: :lf)
  }

  text
}

fn all_rows(earlier: [Claim], request: Claim) -> List<Row> {
  proved require rules.summary_follows_from(earlier, request)

  // The last row is the reimbursement, and the others add up to it.
  claim result.last() is some(total)
    and total.earlier == request.before.reimbursable
    and total.this_claim == request.amount()
  claim result[..result.size - 1].sum(row => row.earlier) == request.before.reimbursable
  claim result[..result.size - 1].sum(row => row.this_claim) == request.amount()
  claim result[..result.size - 1].sum(row => row.earlier + row.this_claim)
    == request.after.reimbursable

  reimbursement = Row { ..item_row(:reimbursement, request), budget: request.terms.ceiling }
  category_rows(earlier, request) + other_rows(request) + [reimbursement]
}

// The parts of the reimbursement, but for the direct costs, which the categories give.
fn other_rows(request: Claim) -> List<Row> {
  claim rules.reimburses(
    request.before,
    request.before.reimbursable - result.sum(row => row.earlier),
  )
  claim if request.after.cents_carried is none or request.terms.pays_whole_dollars() {
    to_date = result.sum(row => row.earlier) + result.sum(row => row.this_claim)
    rules.reimburses(request.after, request.after.reimbursable - to_date)
  }

  items = summary.parts_of_reimbursement(request).filter(item => not item.is_direct())
  prove items == [:overhead, :over_ceiling, :shortfall]
    or items == [:overhead, :over_ceiling, :shortfall, :cents_carried]
  items.map(item => item_row(item, request))
}

fn item_row(item: summary.Item, request: Claim) -> Row {
  Row { name: item.label, earlier: item.earlier(request), this_claim: item.this_claim(request) }
}

// The terms' categories come first, and then any that they've dropped and that still have a figure.
fn category_rows(earlier: [Claim], request: Claim) -> List<Row> {
  claim result.sum(row => row.earlier) == all_within_budget(earlier)
  claim result.sum(row => row.this_claim) == added_by(request.lines, :within_budget)

  var by_key = Map<Text, Row>()
  for category in request.terms.categories {
    invariant by_key.values().sum(row => row.earlier) == 0
    invariant by_key.values().sum(row => row.this_claim) == 0

    budget = request.terms.budget_of(category.key)
    _ = by_key.get_or_insert(category.key, Row { name: "{category}", budget, over_budget: 0 })
  }

  listed = by_key.size
  for at, each in earlier {
    invariant by_key.values().sum(row => row.earlier) == all_within_budget(earlier[..at])
    invariant by_key.values().sum(row => row.this_claim) == 0

    add_lines(edit by_key, each.lines, is_earlier: true)
  }

  add_lines(edit by_key, request.lines, is_earlier: false)

  rows = by_key.values()
  dropped =
    rows[listed..].filter(row => row.earlier != 0 or row.this_claim != 0 or row.over_budget != 0)
  rows[..listed] + dropped.sorted_by(row => row.name[..])
}

fn add_lines(edit by_key: Map<Text, Row>, lines: [Line], is_earlier: Bool) {
  claim by_key.values().sum(row => row.earlier)
    == (old by_key).values().sum(row => row.earlier)
      + if is_earlier { added_by(lines, :within_budget) } else { 0 }
  claim by_key.values().sum(row => row.this_claim)
    == (old by_key).values().sum(row => row.this_claim)
      + if is_earlier { 0 } else { added_by(lines, :within_budget) }

  for at, line in lines {
    invariant by_key.values().sum(row => row.earlier)
      == (old by_key).values().sum(row => row.earlier)
        + if is_earlier { added_by(lines[..at], :within_budget) } else { 0 }
    invariant by_key.values().sum(row => row.this_claim)
      == (old by_key).values().sum(row => row.this_claim)
        + if is_earlier { 0 } else { added_by(lines[..at], :within_budget) }

    (category, was, now) = (line.spending.cost.category, line.before else Value {}, line.after)
    edit row =
      by_key.get_or_insert_by(category.key, () => Row { name: unicode.lower("{category}") })
    change = now.within_budget() - was.within_budget()
    if is_earlier { row.earlier += change } else { row.this_claim += change }
    row.over_budget = (row.over_budget else 0) + now.amount_over_budget() - was.amount_over_budget()
  }
}
