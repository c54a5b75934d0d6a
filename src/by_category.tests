import ./ledger { Ledger }
import ./samples { day, name, rows, sample_terms, with_travel_budget }
import ./terms { Terms }

fn with_categories(names: List<Str>) -> Terms {
  Terms { ..sample_terms(), categories: names.map(each => name(each)) }
}

// Makes the next claim final, and returns the rows for its categories.
fn submit(edit history: Ledger, terms: Terms, text: Str) -> List<Text> {
  next = history.draft(terms, rows(text), day("2026-09-30"))
  lines = render(history.claims, next).lines().map(line => Text(line))
  history = history.with_claim(next)
  lines[1..lines.size - 4]
}

test "a category is listed once, as it's first spelled, and is quoted only if it has to be" {
  var history = Ledger(name("RIVER-26"))
  terms = with_categories(["Lab Fees", `12" pipe`, "LAB FEES", "-misc"])
  expect submit(edit history, terms, "a,2026-02-01,lab fees,1234.5,,,") == [
    "Lab Fees,,0.00,1234.50,1234.50,,0.00",
    `"12"" pipe",,0.00,0.00,0.00,,0.00`,
    "-misc,,0.00,0.00,0.00,,0.00",
  ]
}

test "a dropped category is listed only in the claim that takes its costs back" {
  var history = Ledger(name("RIVER-26"))
  _ = submit(edit history, sample_terms(), "a,2026-02-01,Travel,5,,,\nb,2026-03-01,SALARIES,7,,,")
  expect submit(edit history, with_categories([]), "")
    == ["salaries,,7.00,-7.00,0.00,,0.00", "travel,,5.00,-5.00,0.00,,0.00"]
  expect submit(edit history, with_categories([]), "").is_empty()
}

test "and not at all if they were all over budget" {
  var history = Ledger(name("RIVER-26"))
  expect submit(edit history, with_travel_budget(0), "a,2026-02-01,travel,5,,,")[1]
    == "travel,0.00,0.00,0.00,0.00,0.00,5.00"
  expect submit(edit history, with_categories([]), "").is_empty()
}

test "its name is in lower case, and is otherwise as it was written" {
  var history = Ledger(name("RIVER-26"))
  _ = submit(edit history, with_categories(["Bußgeld"]), "a,2026-02-01,Bußgeld,5,,,")
  expect submit(edit history, with_categories([]), "") == ["bußgeld,,5.00,-5.00,0.00,,0.00"]
}
