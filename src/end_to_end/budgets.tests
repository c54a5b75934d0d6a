// Budgets and no-overhead categories, and the totals by category that show them.
import server/scenarios { run_command, write_file }
import /src/main {
  draft_totals, finalize_as_before, refused, run_draft, run_finalize, success, terms_of, totals,
  with_award,
}
import /src/samples { header }

const wetland_rows = """
  id,date,category,amount,use,subaward,refund_of,description
  E-1,2026-01-31,salaries,30000.00,,,,Staff
  E-2,2026-02-10,equipment,42000.00,,,,Spectrometer
  E-3,2026-02-12,travel,4200.00,,,,Site visit
  E-4,2026-03-12,travel,2600.00,,,,Conference
  E-5,2026-03-15,stipends,9000.00,,,,Trainees
  E-6,2026-03-15,partners,20000.00,,Delta Lab,,Testing
  """

const wetland_terms = """
  "categories": ["salaries", "travel", "equipment", "stipends", "partners"],
  "ceiling": 300000, "match_percent": 0, "overhead_rates": [\{"from": "2026-01-01", "percent": 52}],
  "subawards": [\{"name": "Delta Lab", "cap": 25000}], "subaward_categories": ["partners"]
  """

const wetland_limits = """
  "budget": [\{"category": "salaries", "amount": 120000}, \{"category": "travel", "amount": 5000},
  \{"category": "equipment", "amount": 42000}], "no_overhead_categories": ["equipment", "Stipends"]
  """

test "a claim shows what's over budget, until none is left and there's no budget" with scenarios {
  with_award(terms_of("WET-26", [wetland_terms, wetland_limits]), wetland_rows, () => {
    expect run_finalize("2026-03-31") == success("""
      Claim 1 for WET-26, through 2026-03-31 (FINAL)

      Costs claimed
        Id   Date        Category                 Direct  Over budget       Base  Rate   Overhead  Description
        E-1  2026-01-31  salaries              30,000.00         0.00  30,000.00   52%  15,600.00  Staff
        E-2  2026-02-10  equipment             42,000.00         0.00       0.00   52%       0.00  Spectrometer
          * 42,000.00 earns no overhead, since the award pays none on equipment.
        E-3  2026-02-12  travel                 4,200.00         0.00   4,200.00   52%   2,184.00  Site visit
        E-4  2026-03-12  travel                 2,600.00     1,800.00     800.00   52%     416.00  Conference
          * 1,800.00 is over the travel budget of 5,000.00, so it's withheld and earns no overhead.
        E-5  2026-03-15  stipends               9,000.00         0.00       0.00   52%       0.00  Trainees
          * 9,000.00 earns no overhead, since the award pays none on stipends.
        E-6  2026-03-15  partners (Delta Lab)  20,000.00         0.00  20,000.00   52%  10,400.00  Testing

      Summary                   Earlier claims  This claim     To date
        Direct costs                      0.00  107,800.00  107,800.00
        Overhead                          0.00   28,600.00   28,600.00
        Over the budget                   0.00   -1,800.00   -1,800.00
        Over the ceiling                  0.00        0.00        0.00
        Match shortfall                   0.00        0.00        0.00
        Reimbursement                     0.00  134,600.00  134,600.00

        Match required                    0.00        0.00        0.00
        Match put up                      0.00        0.00        0.00
        Left under the ceiling                              165,400.00
          * Costs to date are 1,800.00 over the budget, and that can't be claimed.

      Amount claimed: $134,600.00

      """)

    write_file("terms", terms_of("WET-26", [wetland_terms]))
    write_file("rows", header)
    expect run_finalize("2026-06-30") == success("""
      Claim 2 for WET-26, through 2026-06-30 (FINAL)

      Adjustments to earlier claims
        Id   Date        Category   Direct  Over budget   Overhead  Match  Description
        E-2  2026-02-10  equipment    0.00         0.00  21,840.00   0.00  Spectrometer
          * The amended terms pay overhead on equipment, and 42,000.00 now earns it.
        E-4  2026-03-12  travel       0.00    -1,800.00     936.00   0.00  Conference
          * The part over the travel budget has fallen by 1,800.00, from 1,800.00 to 0.00.
        E-5  2026-03-15  stipends     0.00         0.00   4,680.00   0.00  Trainees
          * The amended terms pay overhead on stipends, and 9,000.00 now earns it.

      Summary                   Earlier claims  This claim     To date
        Direct costs                107,800.00        0.00  107,800.00
        Overhead                     28,600.00   27,456.00   56,056.00
        Over the budget              -1,800.00    1,800.00        0.00
        Over the ceiling                  0.00        0.00        0.00
        Match shortfall                   0.00        0.00        0.00
        Reimbursement               134,600.00   29,256.00  163,856.00

        Match required                    0.00        0.00        0.00
        Match put up                      0.00        0.00        0.00
        Left under the ceiling                              136,144.00
          * 1,800.00 that earlier claims withheld is released.

      Amount claimed: $29,256.00

      """)

    third = run_draft("2026-09-30")
    expect third.exit_code == 0 and not third.stdout.contains("budget")
  })
}

test "a budget line for a category that the award doesn't have is refused" with scenarios {
  with_award(terms_of("WET-26", [wetland_terms]), wetland_rows, () => {
    write_file("terms", terms_of("WET-26", [
      wetland_terms,
      `"budget": [{"category": "travle", "amount": 5000}]`,
    ]))
    expect run_draft("2026-03-31")
      == refused("terms: budget category travle isn't one of the categories")
  })
}

test "a new budget reaches back, and an old claim keeps its own totals" with scenarios {
  with_award(terms_of("WET-26", [wetland_terms]), wetland_rows, () => {
    finalize_as_before("8c68b28df1eae68a3898d2b53bb8932d14372d091fa3722283f30ea32f0c505f")
    write_file("terms", terms_of("WET-26", [wetland_terms, wetland_limits]))
    write_file("rows", "{header}E-7,2026-04-30,salaries,10000.00,,,")
    second = totals("""
      salaries,120000.00,30000.00,10000.00,40000.00,80000.00,0.00
      travel,5000.00,6800.00,-1800.00,5000.00,0.00,1800.00
      equipment,42000.00,42000.00,0.00,42000.00,0.00,0.00
      stipends,,9000.00,0.00,9000.00,,0.00
      partners,,20000.00,0.00,20000.00,,0.00
      Overhead,,56056.00,-22256.00,33800.00,,
      Over the ceiling,,0.00,0.00,0.00,,
      Match shortfall,,0.00,0.00,0.00,,
      Reimbursement,300000.00,163856.00,-14056.00,149800.00,150200.00,
      """)
    expect draft_totals("2026-06-30") == second
    if each(false, true) {
      expect run_finalize("2026-06-30").exit_code == 0
      expect run_command("show 2 --claims claims --by-category") == second
    }

    expect run_command("show 1 --claims claims --by-category") == totals("""
      salaries,,0.00,30000.00,30000.00,,0.00
      travel,,0.00,6800.00,6800.00,,0.00
      equipment,,0.00,42000.00,42000.00,,0.00
      stipends,,0.00,9000.00,9000.00,,0.00
      partners,,0.00,20000.00,20000.00,,0.00
      Overhead,,0.00,56056.00,56056.00,,
      Over the ceiling,,0.00,0.00,0.00,,
      Match shortfall,,0.00,0.00,0.00,,
      Reimbursement,300000.00,0.00,163856.00,163856.00,136144.00,
      """)
  })
}

test "a refund's room goes to a late invoice first, and match uses none" with scenarios {
  award = """
    "categories": ["travel"], "ceiling": 100000, "match_percent": 0, "overhead_rates": [
    \{"from": "2026-01-01", "percent": 10}, \{"from": "2026-04-01", "percent": 20}]
    """
  first = """
    id,date,category,amount,use,subaward,refund_of,description
    T-1,2026-03-10,travel,3000.00,,,,Flights
    """
  second = """
    id,date,category,amount,use,subaward,refund_of,description
    T-2,2026-05-05,travel,2000.00,,,,Hotel
    T-3,2026-01-20,TRAVEL,1500.00,,,,Late invoice
    T-4,2026-01-05,travel,700.00,match,,,Our own van
    T-5,2025-12-30,travel,900.00,,,,Before the award
    R-1,2026-07-08,,-500.00,,,T-1,Airline credit
    """
  with_award(terms_of("WET-26", [award]), first, () => {
    finalize_as_before("739660c3c461ccf531d3cb24fc75363349e2b550c01d28b6fe1faf467a717c8d")
    write_file("terms", terms_of("WET-26", [
      award,
      `"budget": [{"category": "Travel", "amount": 5000}]`,
    ]))
    write_file("rows", second)
    expect draft_totals("2026-06-30") == totals("""
      travel,5000.00,3000.00,2000.00,5000.00,0.00,1000.00
      Overhead,,300.00,300.00,600.00,,
      Over the ceiling,,0.00,0.00,0.00,,
      Match shortfall,,0.00,0.00,0.00,,
      Reimbursement,100000.00,3300.00,2300.00,5600.00,94400.00,
      """)
  })
}

test "dollars that earn no overhead leave a subaward's cap for later costs" with scenarios {
  award = """
    "categories": ["equipment", "travel", "testing"], "ceiling": 100000, "match_percent": 0,
    "overhead_rates": [\{"from": "2026-01-01", "percent": 10}, \{"from": "2026-03-01", "percent": 20}],
    "subawards": [\{"name": "Delta Lab", "cap": 5000}],
    "budget": [\{"category": "travel", "amount": 1000}], "no_overhead_categories": ["equipment"]
    """
  rows = """
    id,date,category,amount,use,subaward,refund_of,description
    S-1,2026-01-10,equipment,6000.00,,Delta Lab,,Pump
    S-2,2026-02-10,travel,3000.00,,Delta Lab,,Boat hire
    S-3,2026-03-10,testing,4500.00,,Delta Lab,,Water testing
    """
  with_award(terms_of("WET-26", [award]), rows, () => {
    expect draft_totals("2026-03-31") == totals("""
      equipment,,0.00,6000.00,6000.00,,0.00
      travel,1000.00,0.00,1000.00,1000.00,0.00,2000.00
      testing,,0.00,4500.00,4500.00,,0.00
      Overhead,,0.00,900.00,900.00,,
      Over the ceiling,,0.00,0.00,0.00,,
      Match shortfall,,0.00,0.00,0.00,,
      Reimbursement,100000.00,0.00,12400.00,12400.00,87600.00,
      """)
  })
}

test "the budget comes before the ceiling and the match" with scenarios {
  award = """
    "categories": ["salaries", "travel"], "ceiling": 12500, "match_percent": 25,
    "overhead_rates": [\{"from": "2026-01-01", "percent": 10}],
    "budget": [\{"category": "travel", "amount": 2000}]
    """
  rows = """
    id,date,category,amount,use,subaward,refund_of,description
    E-1,2026-01-31,salaries,10000.00,,,,Staff
    E-2,2026-02-10,travel,3000.00,,,,Flights
    E-3,2026-03-31,salaries,1000.00,match,,,Director
    """
  with_award(terms_of("WET-26", [award]), rows, () => {
    expect draft_totals("2026-03-31") == totals("""
      salaries,,0.00,10000.00,10000.00,,0.00
      travel,2000.00,0.00,2000.00,2000.00,0.00,1000.00
      Overhead,,0.00,1200.00,1200.00,,
      Over the ceiling,,0.00,-700.00,-700.00,,
      Match shortfall,,0.00,-1100.00,-1100.00,,
      Reimbursement,12500.00,0.00,11400.00,11400.00,1100.00,
      """)
  })
}

test "totals by category are the same for a draft and for its final claim" with scenarios {
  with_award(terms_of("WET-26", [wetland_terms, wetland_limits]), wetland_rows, () => {
    expected = totals("""
      salaries,120000.00,0.00,30000.00,30000.00,90000.00,0.00
      travel,5000.00,0.00,5000.00,5000.00,0.00,1800.00
      equipment,42000.00,0.00,42000.00,42000.00,0.00,0.00
      stipends,,0.00,9000.00,9000.00,,0.00
      partners,,0.00,20000.00,20000.00,,0.00
      Overhead,,0.00,28600.00,28600.00,,
      Over the ceiling,,0.00,0.00,0.00,,
      Match shortfall,,0.00,0.00,0.00,,
      Reimbursement,300000.00,0.00,134600.00,134600.00,165400.00,
      """)
    expect draft_totals("2026-03-31") == expected
    expect run_finalize("2026-03-31").exit_code == 0
    expect run_command("show 1 --claims claims --by-category") == expected
  })
}

test "the terms' categories come first, and then the dropped ones" with scenarios {
  award = """
    "ceiling": 100000, "match_percent": 0, "overhead_rates": [\{"from": "2026-01-01", "percent": 10}]
    """
  amended = """
    "categories": ["Supplies, lab", "Salaries", "Printing"], "budget": [
    \{"category": "salaries", "amount": 1000.01}, \{"category": "supplies, lab", "amount": 0}]
    """
  first = """
    id,date,category,amount,use,subaward,refund_of,description
    E-1,2026-01-31,salaries,1000.00,,,,Staff
    E-2,2026-02-10,Travel,300.00,,,,Train
    E-3,2026-02-11,Meals,80.00,,,,Lunch
    E-4,2026-02-12,Rent,500.00,match,,,Office
    """
  second = """
    id,date,category,amount,use,subaward,refund_of,description
    E-5,2026-04-30,salaries,0.02,,,,Rounding
    E-6,2026-05-02,"supplies, lab",40.00,,,,Gloves
    """
  categories = `"categories": ["Salaries", "Meals", "Supplies, lab", "Travel", "Rent"]`
  with_award(terms_of("WET-26", [award, categories]), first, () => {
    finalize_as_before("19c1aefa749f00fab109969624b1a573be3f32b718e5c3b749076faa56b2f78d")
    write_file("terms", terms_of("WET-26", [award, amended]))
    write_file("rows", second)
    expect draft_totals("2026-06-30") == totals("""
      "Supplies, lab",0.00,0.00,0.00,0.00,0.00,40.00
      Salaries,1000.01,1000.00,0.01,1000.01,0.00,0.01
      Printing,,0.00,0.00,0.00,,0.00
      meals,,80.00,-80.00,0.00,,0.00
      travel,,300.00,-300.00,0.00,,0.00
      Overhead,,138.00,-38.00,100.00,,
      Over the ceiling,,0.00,0.00,0.00,,
      Match shortfall,,0.00,0.00,0.00,,
      Reimbursement,100000.00,1518.00,-417.99,1100.01,98899.99,
      """)
  })
}
