// Claims in whole dollars, and the cents that they carry.
import server/scenarios { run_command, write_file }
import /src/main {
  draft_totals, finalize_as_before, refused, run_draft, run_finalize, terms_of, totals, with_award,
}
import /src/samples { header }

const city_terms = """
  "categories": ["salaries", "travel"], "ceiling": 50000,
  "overhead_rates": [\{"from": "2026-01-01", "percent": 10}]
  """

const city_rows = """
  id,date,category,amount,use,subaward,refund_of,description
  E-1,2026-01-31,salaries,1000.00,,,,Staff
  E-2,2026-02-10,travel,122.33,,,,Train
  """

const in_cents = `"match_percent": 0`
const in_dollars = `"match_percent": 0, "whole_dollars": true`

test "a claim in whole dollars shows its cents, until they've been collected" with scenarios {
  with_award(terms_of("CITY-26", [city_terms, in_dollars]), city_rows, () => {
    first = totals("""
      salaries,,0.00,1000.00,1000.00,,0.00
      travel,,0.00,122.33,122.33,,0.00
      Overhead,,0.00,112.23,112.23,,
      Over the ceiling,,0.00,0.00,0.00,,
      Match shortfall,,0.00,0.00,0.00,,
      Cents carried,,0.00,-0.56,-0.56,,
      Reimbursement,50000.00,0.00,1234.00,1234.00,48766.00,
      """)
    expect draft_totals("2026-03-31") == first
    expect run_finalize("2026-03-31").stdout.ends_with("""
      Summary                   Earlier claims  This claim    To date
        Direct costs                      0.00    1,122.33   1,122.33
        Overhead                          0.00      112.23     112.23
        Over the ceiling                  0.00        0.00       0.00
        Match shortfall                   0.00        0.00       0.00
        Cents carried                     0.00       -0.56      -0.56
        Reimbursement                     0.00    1,234.00   1,234.00

        Match required                    0.00        0.00       0.00
        Match put up                      0.00        0.00       0.00
        Left under the ceiling                              48,766.00
          * 0.56 is carried to a later claim, since the funder takes only whole dollars.

      Amount claimed: $1,234.00

      """)

    write_file("terms", terms_of("CITY-26", [city_terms, in_cents]))
    expect run_finalize("2026-06-30").stdout.ends_with("""
        Cents carried                    -0.56        0.56       0.00
        Reimbursement                 1,234.00        0.56   1,234.56

        Match required                    0.00        0.00       0.00
        Match put up                      0.00        0.00       0.00
        Left under the ceiling                              48,765.44

      Amount claimed: $0.56

      """)

    third = run_draft("2026-09-30")
    expect third.exit_code == 0 and not third.stdout.contains("carried")
    expect run_command("show 1 --claims claims --by-category") == first
  })
}

test "in whole dollars, less than a dollar is all carried" with scenarios {
  rows = """
    id,date,category,amount,use,subaward,refund_of,description
    E-1,2026-01-31,travel,0.90,,,,Toll
    """
  with_award(terms_of("CITY-26", [city_terms, in_dollars]), rows, () => {
    expect draft_totals("2026-03-31") == totals("""
      salaries,,0.00,0.00,0.00,,0.00
      travel,,0.00,0.90,0.90,,0.00
      Overhead,,0.00,0.09,0.09,,
      Over the ceiling,,0.00,0.00,0.00,,
      Match shortfall,,0.00,0.00,0.00,,
      Cents carried,,0.00,-0.99,-0.99,,
      Reimbursement,50000.00,0.00,0.00,0.00,50000.00,
      """)
  })
}

test "in whole dollars, costs keep their cents, and Cents carried has a row even if it's 0"
    with scenarios {
  rows = """
    id,date,category,amount,use,subaward,refund_of,description
    E-1,2026-01-31,salaries,100.50,,,,Staff
    E-2,2026-02-10,travel,99.50,,,,Train
    """
  with_award(terms_of("CITY-26", [city_terms, in_dollars]), rows, () => {
    expect draft_totals("2026-03-31") == totals("""
      salaries,,0.00,100.50,100.50,,0.00
      travel,,0.00,99.50,99.50,,0.00
      Overhead,,0.00,20.00,20.00,,
      Over the ceiling,,0.00,0.00,0.00,,
      Match shortfall,,0.00,0.00,0.00,,
      Cents carried,,0.00,0.00,0.00,,
      Reimbursement,50000.00,0.00,220.00,220.00,49780.00,
      """)
  })
}

test "a claim is rounded to whole dollars after the budget and the match" with scenarios {
  award = """
    "match_percent": 20, "whole_dollars": true, "budget": [\{"category": "travel", "amount": 500.25}]
    """
  rows = """
    id,date,category,amount,use,subaward,refund_of,description
    E-1,2026-01-31,salaries,10000.00,,,,Staff
    E-2,2026-02-10,travel,800.70,,,,Flights
    E-3,2026-03-31,salaries,400.10,match,,,Director
    """
  with_award(terms_of("CITY-26", [city_terms, award]), rows, () => {
    expect draft_totals("2026-03-31") == totals("""
      salaries,,0.00,10000.00,10000.00,,0.00
      travel,500.25,0.00,500.25,500.25,0.00,300.45
      Overhead,,0.00,1050.02,1050.02,,
      Over the ceiling,,0.00,0.00,0.00,,
      Match shortfall,,0.00,-1749.62,-1749.62,,
      Cents carried,,0.00,-0.65,-0.65,,
      Reimbursement,50000.00,0.00,9800.00,9800.00,40200.00,
      """)
  })
}

test "turning whole_dollars on makes the next claim whole, and leaves the last as it was"
    with scenarios {
  off = each(in_cents, "{in_cents}, \"whole_dollars\": false")
  with_award(terms_of("CITY-26", [city_terms, off]), city_rows, () => {
    first = totals("""
      salaries,,0.00,1000.00,1000.00,,0.00
      travel,,0.00,122.33,122.33,,0.00
      Overhead,,0.00,112.23,112.23,,
      Over the ceiling,,0.00,0.00,0.00,,
      Match shortfall,,0.00,0.00,0.00,,
      Reimbursement,50000.00,0.00,1234.56,1234.56,48765.44,
      """)
    expect draft_totals("2026-03-31") == first
    finalize_as_before("21d36feb5d9056e8de0eb6d2b03fc0a9e5b10b8fd290b540de80c73455ce6459")
    write_file("terms", terms_of("CITY-26", [city_terms, in_dollars]))
    write_file("rows", "{header}E-3,2026-04-30,salaries,500.76,,,")
    expect draft_totals("2026-06-30") == totals("""
      salaries,,1000.00,500.76,1500.76,,0.00
      travel,,122.33,0.00,122.33,,0.00
      Overhead,,112.23,50.07,162.30,,
      Over the ceiling,,0.00,0.00,0.00,,
      Match shortfall,,0.00,0.00,0.00,,
      Cents carried,,0.00,-0.83,-0.83,,
      Reimbursement,50000.00,1234.56,550.00,1784.56,48215.44,
      """)
    expect run_command("show 1 --claims claims --by-category") == first
  })
}

test "whole_dollars can't be a word" with scenarios {
  with_award(terms_of("CITY-26", [city_terms, in_cents]), city_rows, () => {
    write_file("terms", terms_of("CITY-26", [city_terms, in_cents, `"whole_dollars": "yes"`]))
    expect run_draft("2026-03-31")
      == refused(`terms: line 3: "whole_dollars": must be true or false`)
  })
}
