// When a refund is applied, and when it waits.
import server/scenarios { run_command, write_file }
import /src/main {
  draft_or_finalize, draft_totals, inputs_through, refused, run_draft, run_finalize, success,
  terms_of, totals, warned, with_award, write_rows,
}
import /src/samples { example_terms, header }

pub const plain_terms = terms_of("A-1", [
  `"ceiling": 100000, "categories": ["salaries", "travel"], "match_percent": 20`,
  `"overhead_rates": [{"from": "2026-01-01", "percent": 10}]`,
])

// An earlier build saved these. Each has one claim, and the second leaves R-2 waiting for its date.
pub const before_correction: [u8] = embed "../golden/before-correction.json"
const waiting_for_date: [u8] = embed "../golden/waiting-for-date.json"

test "a correction that's dated after the last day counts in this claim, and once" with scenarios {
  rows = """
    id,date,category,amount,use,subaward,refund_of,description
    R-1,2026-07-15,,-10000.00,,,E-1,Correction
    E-1B,2026-01-31,salaries,10000.00,match,,,Moved to match
    """
  page = """
    Claim 2 for A-1, through 2026-06-30 (DRAFT)

    Costs put up as match
      Id    Date        Category      Match  Description
      E-1B  2026-01-31  salaries  10,000.00  Moved to match

    Adjustments to earlier claims
      Id   Date        Category      Direct   Overhead  Match  Description
      E-1  2026-01-31  salaries  -10,000.00  -1,000.00   0.00  Field staff
        * Reduced by refund R-1 of 10,000.00, received 2026-07-15.

    Refunds, already taken off the figures above
      Id   Date        Category      Amount  Description
      R-1  2026-07-15  refund    -10,000.00  of E-1

    Summary                   Earlier claims  This claim    To date
      Direct costs                 12,000.00  -10,000.00   2,000.00
      Overhead                      1,200.00   -1,000.00     200.00
      Over the ceiling                  0.00        0.00       0.00
      Match shortfall              -1,840.00    1,840.00       0.00
      Reimbursement                11,360.00   -9,160.00   2,200.00

      Match required                2,840.00     -200.00   2,640.00
      Match put up                  1,000.00   10,000.00  11,000.00
      Left under the ceiling                              97,800.00
        * 1,840.00 that earlier claims withheld is offset by the fall in costs, and isn't paid.

    Amount owed to the funder: $9,160.00

    """
  with_award(plain_terms, rows, () => {
    write_file("claims", before_correction)
    expect run_draft("2026-06-30") == success("{page}Draft code: e0d819a68bc3\n")
    expect run_command("finalize e0d819a68bc3 {inputs_through("2026-06-30")}")
      == success(page.replace("DRAFT", "FINAL"))
    expect run_draft("2026-09-30") == success("""
      Claim 3 for A-1, through 2026-09-30 (DRAFT)

      Excluded as repeats
        Id    Date        Category      Amount  Description
        E-1B  2026-01-31  salaries   10,000.00  Moved to match
          * Already in claim 2.
        R-1   2026-07-15  refund    -10,000.00  of E-1
          * Already in claim 2.

      Summary                   Earlier claims  This claim    To date
        Direct costs                  2,000.00        0.00   2,000.00
        Overhead                        200.00        0.00     200.00
        Over the ceiling                  0.00        0.00       0.00
        Match shortfall                   0.00        0.00       0.00
        Reimbursement                 2,200.00        0.00   2,200.00

        Match required                2,640.00        0.00   2,640.00
        Match put up                 11,000.00        0.00  11,000.00
        Left under the ceiling                              97,800.00

      Amount claimed: $0.00
      Draft code: ab76cab75513

      """)
  })
}

test "a late refund is applied with a new cost, and waits with an excluded one" with scenarios {
  rows = """
    id,date,category,amount,use,subaward,refund_of,description,memo
    E-1,2026-03-20,travel,1000.00,,,,Flights,"Seats 1, 2, 3, 4,
    5, 6, 7, 8"
    R-1,2026-04-06,,-400.00,,,E-1,Airline credit,"a,b,c,d,e,f,g,h,i,j"
    E-2,2026-04-02,travel,300.00,,,,Truck,
    R-2,2026-04-08,,-50.00,,,E-2,Fuel credit,
    """
  with_award(plain_terms, rows, () => {
    expect run_draft("2026-03-31") == warned(2, success("""
      Claim 1 for A-1, through 2026-03-31 (DRAFT)

      Costs claimed
        Id   Date        Category  Direct    Base  Rate  Overhead  Description
        E-1  2026-03-20  travel    600.00  600.00   10%     60.00  Flights
          * Reduced by refund R-1 of 400.00, received 2026-04-06.

      Refunds, already taken off the figures above
        Id   Date        Category   Amount  Description
        R-1  2026-04-06  refund    -400.00  of E-1

      Excluded
        Id   Date        Category  Amount  Description
        E-2  2026-04-02  travel    300.00  Truck
          * Incurred after this claim's last day. Submit it with a later claim.
        R-2  2026-04-08  refund    -50.00  of E-2
          * Refunds E-2, which hasn't been claimed. If it ever is, this will be applied.

      Summary                   Earlier claims  This claim    To date
        Direct costs                      0.00      600.00     600.00
        Overhead                          0.00       60.00      60.00
        Over the ceiling                  0.00        0.00       0.00
        Match shortfall                   0.00     -132.00    -132.00
        Reimbursement                     0.00      528.00     528.00

        Match required                    0.00      132.00     132.00
        Match put up                      0.00        0.00       0.00
        Left under the ceiling                              99,472.00
          * The organization must cover 20% of all costs to date, which is 132.00, and has covered 0.00.
          * The shortfall of 132.00 is withheld until more match is put up.

      Amount claimed: $528.00
      Draft code: a4566f53fd50

      """))
  })
}

test "a refund that was left waiting for its date is applied in the next claim" with scenarios {
  rows = """
    id,date,category,amount,use,subaward,refund_of,description
    M-2,2026-06-30,salaries,3000.00,match,,,Director
    """
  again = each("", "\nR-2,2026-07-05,,-500.00,,,E-2,")
  with_award(plain_terms, rows + again, () => {
    write_file("claims", waiting_for_date)
    expect run_draft("2026-06-30") == success("""
      Claim 2 for A-1, through 2026-06-30 (DRAFT)

      Costs put up as match
        Id   Date        Category     Match  Description
        M-2  2026-06-30  salaries  3,000.00  Director

      Adjustments to earlier claims
        Id   Date        Category   Direct  Overhead  Match  Description
        E-2  2026-02-12  travel    -500.00    -50.00   0.00  Flights
          * Reduced by refund R-2 of 500.00, received 2026-07-05.

      Refunds, already taken off the figures above
        Id   Date        Category   Amount  Description
        R-2  2026-07-05  refund    -500.00  of E-2

      Summary                   Earlier claims  This claim    To date
        Direct costs                 12,000.00     -500.00  11,500.00
        Overhead                      1,200.00      -50.00   1,150.00
        Over the ceiling                  0.00        0.00       0.00
        Match shortfall              -1,840.00    1,840.00       0.00
        Reimbursement                11,360.00    1,290.00  12,650.00

        Match required                2,840.00      490.00   3,330.00
        Match put up                  1,000.00    3,000.00   4,000.00
        Left under the ceiling                              87,350.00
          * 1,290.00 that earlier claims withheld is released.
          * 550.00 that earlier claims withheld is offset by the fall in costs, and isn't paid.

      Amount claimed: $1,290.00
      Draft code: 76437445d0f7

      """)
  })
}

test "a claim that left a refund waiting for its date still gives that reason" with scenarios {
  with_award(plain_terms, header, () => {
    write_file("claims", waiting_for_date)
    if each(false, true) { expect run_finalize("2026-06-30").exit_code == 0 }

    expect run_command("show 1 --claims claims") == success("""
      Claim 1 for A-1, through 2026-03-31 (FINAL)

      Costs claimed
        Id   Date        Category     Direct       Base  Rate  Overhead  Description
        E-1  2026-01-31  salaries  10,000.00  10,000.00   10%  1,000.00  Field staff
        E-2  2026-02-12  travel     2,000.00   2,000.00   10%    200.00  Flights

      Costs put up as match
        Id   Date        Category     Match  Description
        M-1  2026-03-31  salaries  1,000.00  Director

      Excluded
        Id   Date        Category   Amount  Description
        R-2  2026-07-05  refund    -500.00  of E-2
          * Received after this claim's last day. A later claim will apply it.

      Summary                   Earlier claims  This claim    To date
        Direct costs                      0.00   12,000.00  12,000.00
        Overhead                          0.00    1,200.00   1,200.00
        Over the ceiling                  0.00        0.00       0.00
        Match shortfall                   0.00   -1,840.00  -1,840.00
        Reimbursement                     0.00   11,360.00  11,360.00

        Match required                    0.00    2,840.00   2,840.00
        Match put up                      0.00    1,000.00   1,000.00
        Left under the ceiling                              88,640.00
          * The organization must cover 20% of all costs to date, which is 2,840.00, and has covered 1,000.00.
          * The shortfall of 1,840.00 is withheld until more match is put up.

      Amount claimed: $11,360.00

      """)
  })
}

// An earlier build saved this. It excludes 00420, claims it as 420, and leaves R-1 waiting for
// 00420.
const waiting_for_respelled: [u8] = embed "../golden/waiting-for-respelled.json"

const flight = "2026-04-02,travel,900.00,,,,Flight"
const cancellation = "R-1,2026-08-01,,-900.00,,,00420,Cancelled"

const respelled_flight: Text = "R-1 refunds 00420, and 420 is the id 00420 but for its spaces, "
  + "dashes, leading zeros or special characters. If it's the same cost, enter R-1 as a refund of "
  + "420. If not, give one of them a new id"

test "a refund can't wait for a cost that was claimed with its id respelled" with scenarios {
  with_award(example_terms, header, () => {
    write_rows("00420,{flight}")
    expect run_finalize("2026-03-31").exit_code == 0
    if each(true, false) {
      write_rows("420,{flight}")
      expect run_finalize("2026-06-30").exit_code == 0
      write_rows(cancellation)
    } else {
      write_rows("420,{flight}\n{cancellation}")
    }

    expect draft_or_finalize("2026-09-30") == refused(respelled_flight)
  })
}

test "a refund on record that waits for a respelled cost stops drafts until a row corrects it"
    with scenarios {
  with_award(example_terms, header, () => {
    write_file("claims", waiting_for_respelled)
    expect run_command("show 3 --claims claims").stdout.contains("Refunds 00420, which hasn't been")
    write_rows("E-9,2026-10-05,supplies,50.00,,,,Gloves")
    expect run_draft("2026-12-31") == refused(respelled_flight)

    write_rows(cancellation.replace("00420", "420"))
    expect draft_totals("2026-12-31") == totals("""
      salaries,,0.00,0.00,0.00,,0.00
      travel,,900.00,-900.00,0.00,,0.00
      supplies,,0.00,0.00,0.00,,0.00
      partners,,0.00,0.00,0.00,,0.00
      Overhead,,112.50,-112.50,0.00,,
      Over the ceiling,,0.00,0.00,0.00,,
      Match shortfall,,-202.50,202.50,0.00,,
      Reimbursement,250000.00,810.00,-810.00,0.00,250000.00,
      """)
    expect run_finalize("2026-12-31").exit_code == 0
    write_rows("")
    expect run_draft("2027-03-31").exit_code == 0
  })
}

test "a cost that a refund waits for can come respelled only with a row that corrects the refund"
    with scenarios {
  with_award(example_terms, header, () => {
    write_rows("00420,{flight}\n{cancellation}")
    expect run_finalize("2026-03-31").exit_code == 0
    write_rows("420,{flight}")
    expect run_draft("2026-06-30") == refused(respelled_flight)

    write_rows("420,{flight}\n{cancellation.replace("00420", "420")}")
    page = run_draft("2026-06-30").stdout
    expect page.contains("Reduced by refund R-1 of 900.00") and page.contains("claimed: $0.00\n")
  })
}
