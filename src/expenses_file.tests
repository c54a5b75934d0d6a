import ./samples { day, expenses_in, header, name, rows }

pub fn refusal(text: Str) -> Text {
  _ = expenses_in(text) catch e { return "{e}" }
  "accepted"
}

test "reads a spreadsheet's export, with its own columns and blank rows" {
  found = expenses_in(
    "\u{feff}Amount, ID ,Date,Vendor,Category,Use,Subaward,Refund_of,Description\r\n"
      + "12.5, a ,2026-02-01,Acme,travel,Match, Lab, ,\"Bus, return\"\r\n,,,,,,,,\r\n"
  )
  expect found.refunds.is_empty()
  expect found.costs == [
    Cost {
      id: name("a"),
      incurred: day("2026-02-01"),
      category: name("travel"),
      amount: 12.50,
      purpose: :matching,
      subaward: name("Lab"),
      description: "Bus, return",
    },
  ]
}

test "a blank use means claim, and a negative amount is a refund" {
  found = rows("a,2026-02-01,travel,10,,,\nr,2026-03-01,,-4,,,a\n")
  expect found.costs[0].purpose is :reimbursement
  expect found.refunds
    == [Refund { id: name("r"), received: day("2026-03-01"), cost_id: name("a"), amount: 4 }]
}

test "an unclear row is refused with its line" {
  (row, mistake) = each(
    ("A,2026-02-01,travel,1,,,", Mistake.repeated_id),
    ("a\u{200b},2026-02-01,travel,1,,,", Mistake.invisible_in_id),
    ("\u{feff}a,2026-02-01,travel,1,,,", Mistake.invisible_in_id),
    ("r\u{ad}1,2026-02-01,,-1,,,a", Mistake.invisible_in_id),
    ("a\u{1f},2026-02-01,travel,1,,,", Mistake.invisible_in_id),
    ("a\u{2800},2026-02-01,travel,1,,,", Mistake.invisible_in_id),
    ("b,2026-02-01,,1,,,", Mistake.no_category),
    ("b,2026-02-01,travel,1,both,,", Mistake.unknown_use),
    ("b,2026-02-01,travel,-1,,,", Mistake.unlinked_refund),
    ("b,2026-02-01,travel,1,,,a", Mistake.positive_refund),
    ("b,2026-02-01,travel,1000000000000000.01,,,", Mistake.too_large),
    ("b,2026-02-01,travel,-92233720368547758.08,,,a", Mistake.too_large),
  )
  expect refusal("{header}a,2026-02-01,travel,1,,,\n{row}\n") == "line 3: {mistake.message}"
}

test "no date or amount is guessed at" {
  (row, column) = each(
    ("a,02/01/2026,travel,1,,,", "date"),
    ("a,2026-02-30,travel,1,,,", "date"),
    ("a,2026-02-01,travel,1.005,,,", "amount"),
    ("a,2026-02-01,travel,\"1,500\",,,", "amount"),
    ("a,2026-02-01,travel,,,,", "amount"),
    (",2026-02-01,travel,1,,,", "id"),
  )
  expect expenses_in("{header}{row}\n") fails csv.RecordError { line: 2, .. }
  expect refusal("{header}{row}\n").contains(column)
}

test "a misspelled column isn't taken for an empty one" {
  misspelled = header.replace("subaward", "sub_award")
  expect expenses_in("{misspelled}a,2026-02-01,travel,1,,Lab,\n") fails MissingColumn {
    name: "subaward",
  }
}

test "a file with no header is refused" {
  expect refusal(each("", "a,2026-02-01,travel,1,,,\n")) == "the header has no column called id"
}

// Returns what's read from a cost's or a refund's row with this amount, or none if it's refused.
fn amount_in(cell: Str, is_refund: Bool) -> Usd? {
  padding = each("", " ", "\t")
  (sign, cost_id) = if is_refund { ("-", "b") } else { (each("", "+"), "") }
  text = "{header}a,2026-02-01,travel,{padding}{sign}{cell}{padding},,,{cost_id}\n"
  found = expenses_in(text) catch e {
    expect "{e}".contains("line 2")
    return none
  }

  if is_refund { found.refunds[0].amount } else { found.costs[0].amount }
}

type Dollars = Int where 0 <= it <= 99_999_999
type Cents = Int where 0 <= it <= 99

test "an amount with points between its thousands is never read as another" (
  dollars: Dollars,
  is_refund: Bool,
) {
  amount = dollars * each(1, 10, 1000)
  found = amount_in(amount.with_commas().replace(",", "."), is_refund)
  expect found == if amount < 1000 { Usd.units(amount * 100) } else { none }
}

test "an amount is read with any number of decimals but three" (
  dollars: Dollars,
  cents: Cents,
  is_refund: Bool,
) {
  places = each(0..7)
  decimals = "{cents.zero_pad(2)}0000".first_bytes(places)
  kept = if places == 0 { 0 } else if places == 1 { cents / 10 * 10 } else { cents }
  found = amount_in("{dollars}.{decimals}", is_refund)
  expect found == if places == 3 { none } else { Usd.units(dollars * 100 + kept) }
}
