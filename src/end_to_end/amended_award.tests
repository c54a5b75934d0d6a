// Follows one award through two claims and an amendment, with each page and code in full.
import server/scenarios { CommandResult, run_command, write_file }
import /src/main {
  inputs_through, refused, run_draft, success, terms_of, warned, with_award, write_rows,
}
import /src/names

const unchanged_terms = """
  "match_percent": 20,
  "subawards": [\{"name": "Delta Lab", "cap": 25000}], "subaward_categories": ["partners"]
  """

const first_terms = """
  "categories": ["salaries", "travel", "supplies", "partners"], "ceiling": 250000,
  "overhead_rates": [
  \{"from": "2026-01-01", "percent": 10}, \{"from": "2026-04-01", "percent": 12.5}]
  """

const amended_terms = """
  "categories": ["salaries", "travel", "partners"], "ceiling": 31000,
  "overhead_rates": [
  \{"from": "2026-01-01", "percent": 11}, \{"from": "2026-04-01", "percent": 12.5}],
  "budget": [\{"category": "travel", "amount": 500}], "whole_dollars": true
  """

const first_rows = """
  id,date,category,amount,use,subaward,refund_of,description
  E-1,2025-12-31,supplies,640.00,,,,Bottles
  E-2,2026-01-01,supplies,100.05,,,,Gloves
  E-3,2026-01-01,supplies,100.05,,,,Gloves
  S-2,2026-03-01,partners,8000.00,,Delta Lab,,Testing
  S-1,2026-02-01,partners,20000.00,,Delta Lab,,Testing
  S-3,2026-03-02,partners,500.00,,,,Courier
  00420,2026-04-02,travel,900.00,,,,Flight
  E-9,2027-01-01,travel,50.00,,,,Taxi
  R-1,2026-04-09,,-200.00,,,00420,Credit
  M-1,2026-03-31,salaries,6000.00,match,,,Director
  """

const first_page = """
  Claim 1 for RIVER-26, through 2026-03-31 (FINAL)

  Costs claimed
    Id   Date        Category                 Direct       Base  Rate  Overhead  Description
    E-2  2026-01-01  supplies                 100.05     100.05   10%     10.00  Gloves
    E-3  2026-01-01  supplies                 100.05     100.05   10%     10.00  Gloves
      * Check for a duplicate: E-2 has the same date, amount and description.
    S-1  2026-02-01  partners (Delta Lab)  20,000.00  20,000.00   10%  2,000.00  Testing
    S-2  2026-03-01  partners (Delta Lab)   8,000.00   5,000.00   10%    500.00  Testing
      * 3,000.00 is over Delta Lab's cap of 25,000.00, and earns no overhead.

  Costs put up as match
    Id   Date        Category     Match  Description
    M-1  2026-03-31  salaries  6,000.00  Director

  Excluded
    Id     Date        Category   Amount  Description
    E-1    2025-12-31  supplies   640.00  Bottles
      * Not eligible: incurred before the award started on 2026-01-01.
    S-3    2026-03-02  partners   500.00  Courier
      * Not eligible: a cost in partners has to name its subaward.
    00420  2026-04-02  travel     900.00  Flight
      * Incurred after this claim's last day. Submit it with a later claim.
    E-9    2027-01-01  travel      50.00  Taxi
      * Not eligible: incurred after the award ended on 2026-12-31.
    R-1    2026-04-09  refund    -200.00  of 00420
      * Refunds 00420, which hasn't been claimed. If it ever is, this will be applied.

  Summary                   Earlier claims  This claim     To date
    Direct costs                      0.00   28,200.10   28,200.10
    Overhead                          0.00    2,520.00    2,520.00
    Over the ceiling                  0.00        0.00        0.00
    Match shortfall                   0.00   -1,344.02   -1,344.02
    Reimbursement                     0.00   29,376.08   29,376.08

    Match required                    0.00    7,344.02    7,344.02
    Match put up                      0.00    6,000.00    6,000.00
    Left under the ceiling                              220,623.92
      * The organization must cover 20% of all costs to date, which is 7,344.02, and has covered 6,000.00.
      * The shortfall of 1,344.02 is withheld until more match is put up.

  Amount claimed: $29,376.08

  """

fn finalize_first() -> CommandResult {
  run_command("finalize a75113b251a4 {inputs_through("2026-03-31")}")
}

fn after_first_claim(scene: fn()) {
  with_award(terms_of("RIVER-26", [unchanged_terms, first_terms]), first_rows, () => {
    expect finalize_first() == success(first_page)
    scene()
  })
}

test "a claim with exclusions and a shortfall is printed the same if it's finalized again"
    with scenarios {
  after_first_claim(() => {
    expect finalize_first()
      == success("This claim was already final, so nothing has been added.\n\n{first_page}")
  })
}

test "a cost that a refund waits for can't come back respelled, even to be excluded"
    with scenarios {
  after_first_claim(() => {
    write_rows("420,2026-04-02,meals,900.00,,,,Flight")
    expect run_draft("2026-06-30") == refused(
      "R-1 refunds 00420, and 420 is the id 00420 {names.but_for_spelling}. If it's the same cost, "
        + "enter R-1 as a refund of 420. If not, give one of them a new id"
    )
  })
}

test "a mistake's line is right under repeated headings and one of two lines" with scenarios {
  rows = """
    Memo,Memo, ID ,date,category,"Amount
    ",use,subaward,refund_of
    a,b,E-7,2026-05-01,travel,10.00,,,
    a,b,E-8,2026-05-01,travel,12.000,,,
    """
  after_first_claim(() => {
    write_file("rows", rows)
    expect run_draft("2026-06-30") == warned(
      1,
      refused(
        "rows: line 4: the amount has three digits after its point, so it could be in thousands. "
          + "Write it with two, and with no mark between thousands"
      ),
    )
  })
}

test "a claim under amended terms adjusts the first, and needs its own code" with scenarios {
  rows = """
    id,date,category,amount,use,subaward,refund_of,description
    00420,2026-04-02,travel,900.00,,,,Flight
    R-1,2026-04-09,,-250.55,,,00420,Credit
    """
  page = """
    Claim 2 for RIVER-26, through 2026-06-30 (FINAL)

    Costs claimed
      Id     Date        Category  Direct  Over budget    Base   Rate  Overhead  Description
      00420  2026-04-02  travel    649.45       149.45  500.00  12.5%     62.50  Flight
        * Reduced by refund R-1 of 250.55, received 2026-04-09.
        * 149.45 is over the travel budget of 500.00, so it's withheld and earns no overhead.

    Adjustments to earlier claims
      Id   Date        Category               Direct  Over budget  Overhead  Match  Description
      E-2  2026-01-01  supplies              -100.05         0.00    -10.00   0.00  Gloves
        * No longer eligible under the amended terms: the award doesn't allow the category supplies.
      E-3  2026-01-01  supplies              -100.05         0.00    -10.00   0.00  Gloves
        * No longer eligible under the amended terms: the award doesn't allow the category supplies.
      S-1  2026-02-01  partners (Delta Lab)     0.00         0.00    200.00   0.00  Testing
        * Its overhead rate was amended from 10% to 11%.
      S-2  2026-03-01  partners (Delta Lab)     0.00         0.00     50.00   0.00  Testing
        * Its overhead rate was amended from 10% to 11%.
        * 3,000.00 is over Delta Lab's cap of 25,000.00, and earns no overhead.

    Refunds, already taken off the figures above
      Id   Date        Category   Amount  Description
      R-1  2026-04-09  refund    -250.55  of 00420

    Excluded
      Id   Date        Category   Amount  Description
      R-1  2026-04-09  refund    -200.00  of 00420
        * Was waiting to be applied, but another refund with the same id has replaced it.

    Summary                   Earlier claims  This claim    To date
      Direct costs                 28,200.10      449.35  28,649.45
      Overhead                      2,520.00      292.50   2,812.50
      Over the budget                   0.00     -149.45    -149.45
      Over the ceiling                  0.00     -312.50    -312.50
      Match shortfall              -1,344.02      313.58  -1,030.44
      Cents carried                     0.00       -0.48      -0.48
      Reimbursement                29,376.08      593.00  29,969.08

      Match required                7,344.02      148.37   7,492.39
      Match put up                  6,000.00        0.00   6,000.00
      Left under the ceiling                               1,030.92
        * Costs to date are 149.45 over the budget, and that can't be claimed.
        * Costs to date are 312.50 over the award's ceiling of 31,000.00, and that can't be claimed.
        * The organization must cover 20% of all costs to date, which is 7,492.39, and has covered 6,461.95.
        * The shortfall of 1,030.44 is withheld until more match is put up.
        * 0.48 is carried to a later claim, since the funder takes only whole dollars.

    Amount claimed: $593.00

    """
  after_first_claim(() => {
    write_file("terms", terms_of("RIVER-26", [unchanged_terms, amended_terms]))
    write_file("rows", rows)
    inputs = inputs_through("2026-06-30")
    expect run_command("finalize a75113b251a4 {inputs}") == refused(
      "that isn't the code of the draft that these files give now. Run draft, and review it again"
    )
    expect run_command("finalize 58ae730786ed {inputs}") == success(page)
    expect run_command("show --claims claims") == success("""
      Claim  Through        Amount    To date
      1      2026-03-31  29,376.08  29,376.08
      2      2026-06-30     593.00  29,969.08

      """)
  })
}
