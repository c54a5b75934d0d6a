import ./samples {
  costs_only, day, first_draft, name, new_ledger, no_match, rows, sample_terms, submit,
  with_travel_budget,
}
import ./terms { Rate }

test "the same rows claim nothing a second time" {
  var ledger = new_ledger()
  expect submit(edit ledger, no_match(), "a,2026-02-01,travel,100,,,").amount() == 110
  expect submit(edit ledger, no_match(), "a,2026-02-01,travel,100,,,").amount() == 0
  expect ledger.claims[1].lines.is_empty()
}

test "a late expense has its own day's rate, and what earlier claims left of the cap" {
  var ledger = new_ledger()
  expect submit(edit ledger, no_match(), "a,2026-08-01,partners,20000,,Lab,").amount() == 23_000
  expect submit(edit ledger, no_match(), "b,2026-02-01,partners,8000,,Lab,").amount() == 8500
  expect submit(edit ledger, no_match(), "c,2026-01-01,partners,100,,Lab,").amount() == 100
}

test "a refund gives back its cost's overhead, and frees that much of the cap" {
  var ledger = new_ledger()
  submit(edit ledger, no_match(), "a,2026-02-01,partners,1000,,Trust,")
  submit(edit ledger, no_match(), "b,2026-08-01,partners,300,,Trust,")
  expect submit(edit ledger, no_match(), "r,2026-09-01,,-400,,,a").amount() == -400 - 40 + 45
  expect ledger.claims[2].lines.map(line => line.after.base) == [600, 300]
}

test "a refund that's more than its cost stops the draft, whatever its date" {
  file = rows("a,2026-02-01,travel,1000,,,\nr,2026-04-02,,-9000,,,a")
  expect first_draft(no_match(), file) fails :refund_too_large(_, 1000)
}

// Each refund may be of any size, early or late, and new or with an earlier one's id.
test "no final claim leaves a later one that can't be drafted" (files: [[(u8, Bool); 2]; 3]) {
  var ledger = new_ledger()
  for number, refunds in files {
    var text = "a,2026-02-01,travel,300,,,"
    for at, (amount, is_late) in refunds {
      text.add(
        "\nr{number + at},{if is_late { "2026-09-01" } else { "2026-03-01" }},,-{amount},,,a"
      )
    }

    next = ledger.draft(no_match(), rows(text), day("2026-03-31")) catch _ { continue }
    ledger = ledger.with_claim(next)
    expect ledger.draft(no_match(), rows(""), day("2026-12-31")).amount() <= 0
  }
}

test "later match releases a shortfall, and a refund of that match takes it back" {
  var ledger = new_ledger()
  expect submit(edit ledger, sample_terms(), "a,2026-02-01,travel,1000,,,").amount() == 880
  expect submit(edit ledger, sample_terms(), "m,2026-03-01,salaries,275,match,,").amount() == 220
  expect submit(edit ledger, sample_terms(), "n,2026-03-01,salaries,50,match,,").amount() == 0
  expect submit(edit ledger, sample_terms(), "r,2026-04-01,,-275,,,m").amount() == -180
}

test "the ceiling counts across claims, and raising it releases what was over" {
  var ledger = new_ledger()
  expect submit(edit ledger, no_match(), "a,2026-02-01,travel,90000,,,").amount() == 99_000
  expect submit(edit ledger, no_match(), "b,2026-02-01,travel,10000,,,").amount() == 1000
  expect submit(edit ledger, no_match(), "r,2026-03-01,,-5000,,,a").amount() == 0
  expect submit(edit ledger, Terms { ..no_match(), ceiling: 200_000 }, "").amount() == 4500
}

test "amended terms adjust what was claimed" {
  var ledger = new_ledger()
  submit(edit ledger, no_match(), "a,2026-02-01,travel,100,,,")
  final_rates = [Rate { from: day("2026-01-01"), percent: 12.5 }]
  expect submit(edit ledger, Terms { ..no_match(), overhead_rates: final_rates }, "").amount()
    == 2.50
  expect submit(edit ledger, Terms { ..no_match(), categories: [name("partners")] }, "").amount()
    == -112.50
  expect submit(edit ledger, no_match(), "a,2026-02-01,travel,100,,,").amount() == 110
}

test "room in a budget goes to the costs next in order, at their own day's rate" {
  var ledger = new_ledger()
  terms = Terms { ..with_travel_budget(1000), match_percent: 0 }
  expect submit(edit ledger, terms, "a,2026-02-01,travel,1000,,,").amount() == 1100
  expect submit(edit ledger, terms, "b,2026-08-01,travel,300,,,").amount() == 0
  expect submit(edit ledger, terms, "c,2026-01-01,travel,300,,,").amount() == 0
  expect submit(edit ledger, terms, "r,2026-09-01,,-400,,,a").amount() == -40 + 45 + 10
  expect submit(edit ledger, no_match(), "").amount() == 220
}

test "a claim can't hide what's over budget, or put more over than was spent" {
  file = rows("a,2026-02-01,travel,100,,,\nb,2026-02-01,salaries,500,,,")
  var edited = first_draft(with_travel_budget(60), file)
  match each(0..3) {
    0 => edited.lines[0].after.over_budget = none
    1 => edited.after.reimbursable += 40
    else => {
      (edited.lines[0].after.over_budget, edited.after.costs.over_budget) = (140, 140)
      edited.after.reimbursable -= 100
    }
  }

  expect new_ledger().with_claim(edited) fails Mismatch.does_not_add_up(1)
}

test "in whole dollars, the cents carry forward until they make a dollar or the term is off" {
  var ledger = new_ledger()
  (whole, exact) = (costs_only(whole_dollars: true), costs_only(whole_dollars: false))
  expect submit(edit ledger, whole, "a,2026-02-01,travel,100.60,,,").amount() == 100
  expect submit(edit ledger, whole, "b,2026-05-01,travel,100.60,,,").amount() == 101
  expect submit(edit ledger, whole, "c,2026-08-01,travel,0.79,,,").amount() == 0
  expect submit(edit ledger, exact, "").amount() == 0.99
  expect submit(edit ledger, whole, "d,2026-11-01,travel,5.50,,,").amount() == 5
}

test "what's owed to the funder is rounded up, so no refunded cent stays claimed" {
  var ledger = new_ledger()
  whole = costs_only(whole_dollars: true)
  expect submit(edit ledger, whole, "a,2026-02-01,travel,100,,,").amount() == 100
  expect submit(edit ledger, whole, "r,2026-03-01,,-10.40,,,a").amount() == -11
  expect submit(edit ledger, whole, "s,2026-03-01,,-0.60,,,a").amount() == 0
  expect submit(edit ledger, whole, "t,2026-03-01,,-0.01,,,a").amount() == -1
}

test "in whole dollars, no cent over a lowered ceiling stays claimed" {
  var ledger = new_ledger()
  whole = costs_only(whole_dollars: true)
  expect submit(edit ledger, whole, "a,2026-02-01,travel,100,,,").amount() == 100
  expect submit(edit ledger, Terms { ..whole, ceiling: 99.99 }, "").amount() == -1
}

test "repaying all of a claim that had cents overpays the funder, until a later claim" {
  var ledger = new_ledger()
  (whole, exact) = (costs_only(whole_dollars: true), costs_only(whole_dollars: false))
  expect submit(edit ledger, exact, "a,2026-02-01,travel,100.60,,,").amount() == 100.60
  expect submit(edit ledger, whole, "r,2026-03-01,,-100.60,,,a").amount() == -101
  expect submit(edit ledger, whole, "").amount() == 0
  expect submit(edit ledger, exact, "").amount() == 0.40
}

test "a claim can't hide its carried cents, or carry any without the term" {
  file = rows("a,2026-02-01,travel,100.60,,,")
  var edited = first_draft(costs_only(whole_dollars: true), file)
  match each(0..3) {
    0 => edited.after.cents_carried = none
    1 => edited.after.reimbursable += 0.60
    else => edited.terms.whole_dollars = none
  }

  expect new_ledger().with_claim(edited) fails Mismatch.does_not_add_up(1)
}

test "the award's name may be in another case" {
  var ledger = new_ledger("river-26")
  expect submit(edit ledger, no_match(), "a,2026-02-01,travel,100,,,").amount() == 110
}

test "another award's terms are refused" {
  var ledger = new_ledger("LAKE-25")
  expect submit(edit ledger, no_match(), "") fails Mismatch.other_award(_, _)
}

test "a claim can't be made final twice, or with figures that don't add up" {
  first = first_draft(no_match(), rows("a,2026-02-01,travel,100,,,"))
  expect new_ledger().with_claim(first).with_claim(first) fails Mismatch.does_not_add_up(2)

  var edited = copy first
  match each(0..9) {
    0 => edited.after.reimbursable += 1
    1 => edited.lines.clear()
    2 => edited.lines[0].after.overhead += 1
    3 => edited.lines[0].spending.cost.amount = 99
    4 => edited.lines[0].before = Value {}
    5 => edited.number = 2
    6 => edited.before.reimbursable = 10
    7 => edited.after.costs.matched = 10
    else => (edited.lines[0].after.matched, edited.after.costs.matched) = (100, 100)
  }

  expect new_ledger().with_claim(edited) fails Mismatch.does_not_add_up(1)
  expect new_ledger("LAKE-25").with_claim(first) fails Mismatch.other_award(_, _)
}

test "the largest costs at the highest rate stay in range" {
  terms = Terms {
    ..sample_terms(),
    ceiling: money.max_amount,
    overhead_rates: [Rate { from: day("2026-01-01"), percent: 1000 }],
  }

  var ledger = new_ledger()
  expect submit(edit ledger, terms, "a,2026-02-01,travel,1000000000000000,,,").amount()
    == money.max_amount
}
