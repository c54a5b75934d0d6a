// Runs whole awards through the real ledger and through a slow model that shares none of its code.
// The model counts in cents, and gives each cost a month, where 1 to 12 are the award's.
import ./expenses
import ./ledger { Ledger }
import ./money { Usd }
import ./reasons
import ./samples { day, header, name }
import ./terms

type Cents = Int where 0 <= it <= 400
type Month = Int where 0 <= it <= 13
type Share = Int where 0 <= it <= 100
type Kind = own | north | south | matched | north_matched | banned

data Deal { ceiling: Cents, match_share: Share, early_rate: Share, late_rate: Share, cap: Cents }

type Event =
  | spend(Month, Cents, Kind)
  | spend_twice(Month, Cents, Kind)  // two costs that tie, which also makes costs more common
  | refund(which: u8, Share)
  | amend(Deal)
  | file_claim(through: Month, repeats_old_rows: Bool)

data Expense { id: Text, month: Month, left: Int, kind: Kind, row: Text }

data Model {
  deal: Deal,
  waiting: List<Expense> = [],
  claimed: List<Expense> = [],
  refund_rows: List<Text> = [],
  old_rows: List<Text> = [],
  paid: Int = 0,
  next_id: Int = 1000,
}

fn date_in(month: Month) -> Text {
  match month {
    0 => "2025-12-31"
    13 => "2027-01-01"
    else => "2026-{month.zero_pad(2)}-01"
  }
}

table cells(kind: Kind) -> (Str, Str) {
  :own           => ("travel", ",")
  :north         => ("travel", ",north")
  :south         => ("travel", "claim,south")
  :matched       => ("travel", "match,")
  :north_matched => ("travel", "match,north")
  :banned        => ("meals", ",")
}

fn Deal.json(self) -> Text {
  cap = Usd.units(@cap)
  """
    \{"award": "A", "start": "2026-01-01", "end": "2026-12-01", "categories": ["travel"],
    "ceiling": {Usd.units(@ceiling * 8)}, "match_percent": {@match_share}, "overhead_rates": [
    \{"from": "2026-01-01", "percent": {@early_rate}},
    \{"from": "2026-04-01", "percent": {@late_rate}}],
    "subawards": [\{"name": "north", "cap": {cap}}, \{"name": "south", "cap": {cap}}]}
    """
}

fn Model.spend(edit self, month: Month, cents: Cents, kind: Kind) {
  @next_id += 1
  (category, use_and_subaward) = cells(kind)
  row = "e{@next_id},{date_in(month)},{category},{Usd.units(cents)},{use_and_subaward},"
  @waiting.push(Expense { id: "e{@next_id}", month, left: cents, kind, row })
}

fn Model.refund(edit self, which: u8, share: Share) {
  if @claimed.is_empty() { return }
  @next_id += 1
  edit expense = @claimed[Int(which) % @claimed.size]
  cents = expense.left * share / 100
  expense.left -= cents
  @refund_rows.push("r{@next_id},2025-12-31,,{Usd.units(-cents)},,,{expense.id}")
}

// Returns the amount of the next claim.
fn Model.file_claim(edit self, through: Month) -> Int {
  for month in 1..=min(through, 12) {
    for expense in @waiting {
      if expense.month == month and expense.kind is not :banned {
        @claimed.push(expense)
        @old_rows.push(expense.row)
      }
    }
  }

  taken = @claimed.map(expense => expense.id)
  @waiting.retain(expense => not taken.has(expense.id))
  @old_rows.append(replace(edit @refund_rows, []))
  @owed_to_date() - replace(edit @paid, @owed_to_date())
}

fn Model.owed_to_date(self) -> Int {
  var asked = 0, matched = 0, north = 0, south = 0
  for expense in @claimed {
    if expense.kind is :matched | :north_matched {
      matched += expense.left
      continue
    }

    var earning = 0
    for _ in 0..expense.left {
      if expense.kind is :north { north += 1 }
      if expense.kind is :south { south += 1 }
      is_over =
        expense.kind is :north and north > @deal.cap or expense.kind is :south and south > @deal.cap
      if not is_over { earning += 1 }
    }

    rate = if expense.month < 4 { @deal.early_rate } else { @deal.late_rate }
    asked += expense.left + earning * rate / 100
  }

  all_costs = asked + matched
  var owed = min(asked, @deal.ceiling * 8)
  while (all_costs - owed) * 100 < all_costs * @deal.match_share { owed -= 1 }
  owed
}

fn check_claim(edit model: Model, edit real: Ledger, through: Month, repeats_old_rows: Bool) {
  var rows = model.refund_rows + model.waiting.map(expense => expense.row).reversed()
  if repeats_old_rows { rows.extend(model.old_rows) }
  file = expenses.read("{header}{rows.join("\n")}")
  next = real.draft(terms.read(model.deal.json()), file, day(date_in(through)))
  expect next.amount().units == model.file_claim(through)

  // Every row is in the claim exactly once, as an item or with a reason.
  listed = next.lines.filter(line => line.before is none).map(line => line.spending.cost.id.text())
    + next.excluded.map(each => each.cost.id.text())
    + next.refunds.applied.map(refund => refund.id.text())
    + next.refunds.excluded.map(each => each.refund.id.text())
  expect listed.sorted() == rows.map(row => Text(row.cut(',').0)).sorted()

  // Whatever is adjusted or reduced says why.
  for line in next.lines {
    refunds = next.refunds.applied.filter(refund => refund.cost_id == line.spending.cost.id)
    is_whole = line.before is none
      and line.spending.net == line.spending.cost.amount
      and line.after.base == line.after.direct
    expect is_whole or not reasons.for_line(next.terms, line, refunds).is_empty()
  }

  real = real.with_claim(next)
}

test "every claim of an award agrees with the model" (deal: Deal, events: List<Event>) {
  var model = Model { deal }, real = Ledger(name("A"))
  for event in events {
    match event {
      :spend(month, cents, kind) => model.spend(month, cents, kind)
      :spend_twice(month, cents, kind) => for _ in 0..2 { model.spend(month, cents, kind) }
      :refund(which, share) => model.refund(which, share)
      :amend(amended) => model.deal = amended
      :file_claim(through, repeats) => check_claim(edit model, edit real, through, repeats)
    }
  }

  check_claim(edit model, edit real, 13, true)
}
