import ./samples { day, name, rows, sample_terms, with_travel_budget }

fn values(text: Str, terms: Terms = sample_terms()) -> List<Value> {
  all = rows(text).costs.map(cost => Spending { cost, net: cost.amount })
  value_all(terms, all).map(each => each.value)
}

fn why_not(row: Str) -> Ineligibility? { ineligibility(sample_terms(), rows(row).costs[0]) }

test "the award's first and last days are eligible" {
  expect why_not("a,2025-12-31,travel,1,,,") == :before_start(day("2026-01-01"))
  expect why_not("a,2026-01-01,travel,1,,,") is none
  expect why_not("a,2026-12-31,travel,1,,,") is none
  expect why_not("a,2027-01-01,travel,1,match,,") == :after_end(day("2026-12-31"))
}

test "a cost needs a category and a subaward that the terms know" {
  expect why_not("a,2026-02-01,meals,1,,,") == :category_not_allowed
  expect why_not("a,2026-02-01,partners,1,,,") == :subaward_not_named
  expect why_not("a,2026-02-01,partners,1,,Labs,") == :unknown_subaward(name("Labs"))
  expect why_not("a,2026-02-01,travel,1,,lab,") is none
}

test "overhead is at the rate of the day, rounded down" {
  found = values("a,2026-06-30,travel,100.09,,,\nb,2026-07-01,travel,100.09,,,")
  expect found.map(value => value.overhead) == [10.00, 15.01]
}

test "each subaward earns overhead up to its own cap" {
  found = values("""
    a,2026-02-01,partners,20000,,Lab,
    b,2026-02-02,partners,1000,,Trust,
    c,2026-08-01,partners,8000,,LAB,
    d,2026-08-02,partners,0.01,,Trust,
    e,2026-08-03,partners,500,,Lab,
    """)
  expect found.map(value => value.direct) == [20_000, 1000, 8000, 0.01, 500]
  expect found.map(value => value.base) == [20_000, 1000, 5000, 0, 0]
  expect found.map(value => value.overhead) == [2000, 100, 750, 0, 0]
}

test "match and ineligible costs earn no overhead, and use none of a cap" {
  found = values("""
    a,2026-02-01,partners,900,match,Trust,
    b,2025-02-01,partners,900,,Trust,
    c,2026-02-01,partners,900,,Trust,
    """)
  expect found
    == [Value { matched: 900 }, Value {}, Value { direct: 900, base: 900, rate: 10, overhead: 90 }]
}

test "a cost in a no-overhead category earns no overhead, and uses none of a cap" {
  terms = Terms { ..sample_terms(), no_overhead_categories: [name("TRAVEL")] }
  found = values(
    """
      a,2026-02-01,travel,900,,Trust,
      b,2026-02-01,travel,50,,,
      c,2026-02-01,partners,1200,,Trust,
      """,
    terms,
  )
  expect found.map(value => value.direct) == [900, 50, 1200]
  expect found.map(value => value.overhead) == [0, 0, 100]
}

test "a budget is used in order, and what's over it earns no overhead and uses none of a cap" {
  found = values(
    """
      m,2026-02-01,travel,900,match,,
      x,2025-02-01,travel,900,,,
      a,2026-02-01,travel,200,,,
      b,2026-02-01,TRAVEL,900,,Trust,
      c,2026-02-01,travel,0.01,,,
      d,2026-02-01,partners,900,,Trust,
      """,
    with_travel_budget(500),
  )
  expect found.map(value => value.direct) == [0, 0, 200, 900, 0.01, 900]
  expect found.map(value => value.over_budget else 0) == [0, 0, 0, 600, 0.01, 0]
  expect found.map(value => value.base) == [0, 0, 200, 300, 0, 700]
}
