import ./ledger { Ledger }
import ./samples { name, new_ledger, sample_terms, submit, with_travel_budget }
import ./terms { Terms }

fn with_categories(names: List<Str>) -> Terms {
  Terms { ..sample_terms(), categories: names.map(each => name(each)) }
}

// The rows that the last claim's totals have for its categories.
fn category_lines(history: Ledger) -> List<Text> {
  last = history.claims.size - 1
  lines = render(history.claims[..last], history.claims[last]).lines().map(line => Text(line))
  lines[1..lines.size - 4]
}

test "a category is listed once, as it's first spelled, and is quoted only if it has to be" {
  var history = new_ledger()
  terms = with_categories(["Lab Fees", `12" pipe`, "LAB FEES", "-misc"])
  submit(edit history, terms, "a,2026-02-01,lab fees,1234.5,,,")
  expect category_lines(history) == [
    "Lab Fees,,0.00,1234.50,1234.50,,0.00",
    `"12"" pipe",,0.00,0.00,0.00,,0.00`,
    "-misc,,0.00,0.00,0.00,,0.00",
  ]
}

test "a dropped category is listed only in the claim that takes its costs back" {
  var history = new_ledger()
  submit(edit history, sample_terms(), "a,2026-02-01,Travel,5,,,\nb,2026-03-01,SALARIES,7,,,")
  submit(edit history, with_categories([]), "")
  expect category_lines(history)
    == ["salaries,,7.00,-7.00,0.00,,0.00", "travel,,5.00,-5.00,0.00,,0.00"]
  submit(edit history, with_categories([]), "")
  expect category_lines(history).is_empty()
}

test "a dropped category isn't listed if its costs were all over budget" {
  var history = new_ledger()
  submit(edit history, with_travel_budget(0), "a,2026-02-01,travel,5,,,")
  expect category_lines(history)[1] == "travel,0.00,0.00,0.00,0.00,0.00,5.00"
  submit(edit history, with_categories([]), "")
  expect category_lines(history).is_empty()
}

test "a dropped category's name is in lower case, and is otherwise as it was written" {
  var history = new_ledger()
  submit(edit history, with_categories(["Bußgeld"]), "a,2026-02-01,Bußgeld,5,,,")
  submit(edit history, with_categories([]), "")
  expect category_lines(history) == ["bußgeld,,5.00,-5.00,0.00,,0.00"]
}
