import ./ledger { Ledger }
import ./samples {
  costs_only, day, expenses_in, header, name, new_ledger, sample_terms, submit, with_travel_budget,
}
import ./terms { Rate, Subaward }

fn first_line_reasons(edit history: Ledger, terms: Terms, text: Str) -> List<Text> {
  next = submit(edit history, terms, text)
  for_line(terms, next.lines[0], next.refunds.applied)
}

test "each exclusion says why" {
  var history = new_ledger()
  text = """
    a,2025-12-31,travel,1,,,
    b,2026-02-01,meals,1,,,
    c,2026-02-01,partners,1,,,
    d,2026-02-01,partners,1,,Labs,
    e,2026-10-01,travel,1,,,
    f,2027-01-01,travel,1,,,
    r,2026-03-01,,-1,,,b
    """
  next = submit(edit history, sample_terms(), text, through: "2026-09-30")
  expect next.excluded.map(each => for_excluded_cost(each.cost, each.reason)) == [
    "Not eligible: incurred before the award started on 2026-01-01.",
    "Not eligible: the award doesn't allow the category meals.",
    "Not eligible: a cost in partners has to name its subaward.",
    "Not eligible: the award has no subaward called Labs.",
    "Incurred after this claim's last day. Submit it with a later claim.",
    "Not eligible: incurred after the award ended on 2026-12-31.",
  ]
  expect next.refunds.excluded.map(each => for_excluded_refund(each.refund, each.reason))
    == ["Refunds b, which hasn't been claimed. If it ever is, this will be applied."]
}

test "a refund that's waiting, or is then replaced, says why" {
  var history = new_ledger()
  waits = "Refunds b, which hasn't been claimed. If it ever is, this will be applied."
  for (text, reason) in [
    ("a,2026-02-01,travel,9,,,\nb,2026-11-01,travel,9,,,\nr,2026-12-01,,-2,,,b", waits),
    (
      "r,2026-05-01,,-3,,,a",
      "Was waiting to be applied, but another refund with the same id has replaced it.",
    ),
    ("s,2026-12-01,,-2,,,b", waits),
    (
      "s,2026-05-01,travel,5,,,",
      "Was waiting to be applied, but a cost with the same id has replaced it.",
    ),
  ] {
    next = submit(edit history, sample_terms(), text, through: "2026-09-30")
    expect next.refunds.excluded.map(each => for_excluded_refund(each.refund, each.reason))
      == [reason]
  }
}

test "each change to a cost says why" {
  var history = new_ledger(), terms = sample_terms()
  expect first_line_reasons(edit history, terms, "a,2026-02-01,partners,1200,,Trust,")
    == ["200.00 is over Trust's cap of 1,000.00, and earns no overhead."]

  terms.subawards = [Subaward { name: name("Trust"), cap: 5000 }]
  expect first_line_reasons(edit history, terms, "")
    == ["The part below its subaward's cap has gone from 1,000.00 to 1,200.00."]
  expect first_line_reasons(edit history, terms, "r,2026-03-01,,-50,,,a")
    == ["Reduced by refund r of 50.00, received 2026-03-01."]

  terms.overhead_rates = [Rate { from: day("2026-01-01"), percent: 12.5 }]
  expect first_line_reasons(edit history, terms, "")
    == ["Its overhead rate was amended from 10% to 12.5%."]
  expect first_line_reasons(edit history, Terms { ..terms, subawards: [] }, "")
    == ["No longer eligible under the amended terms: the award has no subaward called Trust."]
  expect first_line_reasons(edit history, terms, "") == ["Eligible again under the amended terms."]
}

test "a no-overhead category says so, and isn't mistaken for a cap" {
  var history = new_ledger()
  barred = Terms { ..sample_terms(), no_overhead_categories: [name("Travel")] }
  earns_none = "1,200.00 earns no overhead, since the award pays none on travel."
  expect first_line_reasons(edit history, barred, "a,2026-02-01,travel,1200,,Trust,")
    == [earns_none]
  expect first_line_reasons(edit history, sample_terms(), "") == [
    "The amended terms pay overhead on travel, and 1,000.00 now earns it.",
    "200.00 is over Trust's cap of 1,000.00, and earns no overhead.",
  ]
  expect first_line_reasons(edit history, barred, "") == [earns_none]
  expect first_line_reasons(edit history, barred, "r,2026-03-01,,-1200,,,a")
    == ["Reduced by refund r of 1,200.00, received 2026-03-01."]
}

test "a budget says what's over it and how that has changed, and isn't mistaken for a cap" {
  var history = new_ledger()
  row = "a,2026-02-01,travel,1200,,Trust,"
  expect first_line_reasons(edit history, with_travel_budget(500), row)
    == ["700.00 is over the travel budget of 500.00, so it's withheld and earns no overhead."]
  expect first_line_reasons(edit history, with_travel_budget(900), "") == [
    "The part over the travel budget has fallen by 400.00, from 700.00 to 300.00.",
    "300.00 is over the travel budget of 900.00, so it's withheld and earns no overhead.",
  ]
  expect first_line_reasons(edit history, sample_terms(), "") == [
    "The part over the travel budget has fallen by 300.00, from 300.00 to 0.00.",
    "The part below its subaward's cap has gone from 900.00 to 1,000.00.",
    "200.00 is over Trust's cap of 1,000.00, and earns no overhead.",
  ]
  expect first_line_reasons(edit history, with_travel_budget(0), "") == [
    "The part over the travel budget has risen by 1,200.00, from 0.00 to 1,200.00.",
    "1,200.00 is over the travel budget of 0.00, so it's withheld and earns no overhead.",
  ]
}

test "what's over budget is withheld, covers part of the share, and can be released" {
  var history = new_ledger()
  expect for_totals(submit(edit history, with_travel_budget(900), "a,2026-02-01,travel,1000,,,"))
    == [
      "Costs to date are 100.00 over the budget, and that can't be claimed.",
      "The organization must cover 20% of all costs to date, which is 218.00, and has covered 100.00.",
      "The shortfall of 118.00 is withheld until more match is put up.",
    ]
  expect for_totals(submit(edit history, sample_terms(), "m,2026-02-01,travel,500,match,,"))
    == ["218.00 that earlier claims withheld is released."]
}

test "a cost with nothing left isn't called eligible again when only its rate has changed" {
  var history = new_ledger()
  no_overhead = [Rate { from: day("2026-01-01"), percent: 0 }]
  terms = Terms { ..sample_terms(), overhead_rates: no_overhead }
  submit(edit history, terms, "a,2026-02-01,travel,9,,,\nr,2026-03-01,,-9,,,a")
  expect first_line_reasons(edit history, sample_terms(), "")
    == ["The terms have been amended, but nothing is left of it to claim."]
}

test "what's withheld or released says why" {
  var history = new_ledger()
  expect for_totals(submit(edit history, sample_terms(), "a,2026-02-01,travel,100000,,,")) == [
    "Costs to date are 10,000.00 over the award's ceiling of 100,000.00, and that can't be claimed.",
    "The organization must cover 20% of all costs to date, which is 22,000.00, and has covered "
      + "10,000.00.",
    "The shortfall of 12,000.00 is withheld until more match is put up.",
  ]
  expect for_totals(submit(edit history, sample_terms(), "m,2026-02-01,travel,50000,match,,"))[1]
    == "12,000.00 that earlier claims withheld is released."
}

test "what was withheld on a cost isn't called released when the cost is refunded" {
  var history = new_ledger()
  submit(edit history, sample_terms(), "a,2026-02-01,travel,1000,,,")
  expect for_totals(submit(edit history, sample_terms(), "r,2026-03-01,,-1000,,,a"))
    == ["220.00 that earlier claims withheld is offset by the fall in costs, and isn't paid."]
}

test "cents that are carried or collected aren't taken for a fall in costs, or for a release" {
  var history = new_ledger()
  whole = costs_only(whole_dollars: true)
  submit(edit history, Terms { ..whole, ceiling: 100 }, "a,2026-02-01,travel,150.60,,,")
  expect for_totals(submit(edit history, whole, "")) == [
    "50.60 that earlier claims withheld is released.",
    "0.60 is carried to a later claim, since the funder takes only whole dollars.",
  ]

  submit(edit history, Terms { ..whole, ceiling: 150.60 }, "b,2026-02-02,travel,20,,,")
  expect for_totals(submit(edit history, costs_only(whole_dollars: false), "r,2026-03-01,,-20,,,b"))
    == ["20.00 that earlier claims withheld is offset by the fall in costs, and isn't paid."]
}

test "a cost that comes back under a new id is flagged, unless the first was refunded in full" {
  var history = new_ledger()
  expect first_line_reasons(edit history, sample_terms(), "a,2026-02-01,travel,9,,,").is_empty()
  expect first_line_reasons(edit history, sample_terms(), "b,2026-02-01,salaries,9,match,,")
    == ["Check for a duplicate: a has the same date, amount and description."]

  submit(edit history, sample_terms(), "r,2026-03-01,,-9,,,a\ns,2026-03-01,,-9,,,b")
  expect first_line_reasons(edit history, sample_terms(), "c,2026-02-01,travel,9,,,").is_empty()
}

// Each row is an id and a description, for costs with one date and amount.
fn draft_alike(history: Ledger, costs: [(Str, Str)]) -> Claim {
  lines = costs.map(((id, description)) => "{description},{id},2026-02-01,travel,9,,,")
  file = expenses_in("description,{header}{lines.join("\n")}")
  history.draft(sample_terms(), file, day("2026-09-30"))
}

test "a cost under a new id is flagged even if the first one's description has been reworded" {
  var history = new_ledger()
  history = history.with_claim(draft_alike(history, [("a", "Misc")]))
  next = draft_alike(history, [("a", "Flights"), ("b", "Flights")])
  expect for_line(next.terms, next.lines[0], [])
    == ["Check for a duplicate: a has the same date, amount and description."]
}

type Wording = bus | taxi | train

test "a cost is flagged just if an earlier one matches it, as claimed or as it is in the file" (
  claimed: [Wording; 2],
  in_file: [Wording; 4],
) {
  var history = new_ledger()
  first = [("a", claimed[0].name), ("b", claimed[1].name)]
  history = history.with_claim(draft_alike(history, first))
  second = [("a", 0), ("b", 1), ("c", 2), ("d", 3)].map(((id, at)) => (id, in_file[at].name))
  next = draft_alike(history, second)
  for at in 2..4 {
    is_flagged = not for_line(next.terms, next.lines[at - 2], []).is_empty()
    expect is_flagged == (claimed.has(in_file[at]) or in_file[..at].has(in_file[at]))
  }
}
