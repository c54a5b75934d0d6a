// Reads the accountant's file of costs and refunds.
import csv
import time { Date }
import ./expenses { Cost, Expenses, Purpose, Refund }
import ./headings
import ./money { Usd }
import ./names { Name }
import ./stray_quotes

// Only `description` may be missing from the header. If a misspelled `use` or `subaward` were taken
// for a missing one, match would be claimed, and caps ignored.
data Row {
  id: Name,
  date: Date,
  category: Name?,
  amount: Usd,
  use: Name?,
  subaward: Name?,
  refund_of: Name?,
  description: Text?,
}

Row is csv.Csv

const required_columns = csv.column_names<Row>().filter(name => name != "description")

const thousands_advice: Text = "the amount has three digits after its point, so it could be in "
  + "thousands. Write it with two, and with no mark between thousands"

pub table Mistake | message: Str {
  repeated_id     | "an earlier row has the same id"
  invisible_in_id | "the id has an invisible character in it"
  no_category     | "a cost needs a category"
  unknown_use     | "use must be claim, match or blank"
  unlinked_refund | "a negative amount needs refund_of, the id of the cost that was refunded"
  positive_refund | "a refund's amount must be negative"
  too_large       | "the amount is over a quadrillion"
  three_decimals  | thousands_advice
}

pub data BadRow { line: Int, mistake: Mistake }

pub BadRow is Shown {
  fn text(self) -> Text { "line {@line}: {@mistake.message}" }
}

pub data MissingColumn { name: Text }

pub MissingColumn is Shown {
  fn text(self) -> Text { "the header has no column called {@name}" }
}

// Fails at the first row that's unclear, since skipping a refund would overcharge the funder.
// Before that, it calls `warn` with the line of each row that could be hiding another.
pub fn read(text: Str, warn: fn(Int)) -> Expenses {
  stray_quotes.check(text, fewest_columns: required_columns.size, warn: warn)
  headings.with_reader(text, csv.column_names<Row>(), reader => read_rows(edit reader))
}

fn read_rows(edit reader: csv.Reader) -> Expenses {
  for name in required_columns {
    if not reader.names.has(name) { fail MissingColumn { name } }
  }

  options = csv.RecordOptions { allow_missing: ["description"], trim_cells: true }
  var expenses = Expenses {}, ids = Set<Text>()
  while reader.next() {
    if reader.row.all(cell => cell.is_blank()) { continue }
    row = reader.decode<Row>(options)
    if not ids.add(row.id.key) { fail BadRow { line: reader.line, mistake: :repeated_id } }
    typed_amount = reader.get("amount") else panic("amount is a required column")
    add_row(edit expenses, row, typed_amount) catch mistake {
      fail BadRow { line: reader.line, mistake }
    }
  }

  expenses
}

// It needs the amount as it was typed, since 12.000 and 12 are the same in a Row.
fn add_row(edit expenses: Expenses, row: Row, typed_amount: Str) {
  // An id that was pasted with one of these would look like a claimed one, and be claimed again.
  if row.id.key.chars.any(names.is_invisible) { fail Mistake.invisible_in_id }
  if not -money.max_amount <= row.amount <= money.max_amount { fail Mistake.too_large }
  if row.refund_of is some(cost_id) {
    if row.amount > 0 { fail Mistake.positive_refund }
    expenses.refunds.push(Refund { id: row.id, received: row.date, cost_id, amount: -row.amount })
  } else {
    if row.amount < 0 { fail Mistake.unlinked_refund }
    expenses.costs.push(Cost {
      id: row.id,
      incurred: row.date,
      category: row.category else fail Mistake.no_category,
      amount: row.amount,
      purpose: purpose_of(row.use),
      subaward: row.subaward,
      description: row.description else "",
    })
  }

  // This is only a doubt, so it comes after everything that's certainly wrong.
  if has_three_decimals(typed_amount) { fail Mistake.three_decimals }
}

// In much of Europe, 12.000 is twelve thousand.
fn has_three_decimals(amount: Str) -> Bool { amount.trim().cut('.').1?.size == 3 }

fn purpose_of(cell: Name?) -> Purpose {
  word = cell else return :reimbursement
  Purpose.all.first_where(purpose => purpose.word == word.key) else fail Mistake.unknown_use
}
