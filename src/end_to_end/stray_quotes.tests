// Line breaks in a cell, and the stray quotes that can make them.
import server/scenarios { CommandResult, read_file, run_command, write_file }
import /src/main {
  draft_or_finalize, draft_totals, inputs_through, line_break_warning, refused, run_draft,
  run_finalize, success, totals, warned, with_award, write_rows,
}
import /src/samples { example_terms, header }
import ./refunds { before_correction, plain_terms }

test "stray quotes can't hide the rows between them" with scenarios {
  dittos = """
    id,date,category,amount,use,subaward,refund_of,description
    A-1,2026-04-01,travel,100.00,,,,Mileage
    A-2,2026-04-02,travel,200.00,,,,"
    A-3,2026-04-04,travel,300.00,,,,"

    """
  in_ignored_column = """
    id,date,category,amount,use,subaward,refund_of,description,memo
    A-1,2026-04-01,travel,100.00,,,,Mileage,"see receipt
    R-1,2026-04-03,,-900.00,,,E-2,Credit,
    A-2,2026-04-04,travel,300.00,,,,Tow chain,length 12"

    """
  (rows, line) = each((dittos, 3), (in_ignored_column, 2))
  with_award(plain_terms, rows, () => {
    write_file("claims", before_correction)
    expect draft_or_finalize("2026-06-30") == warned(
      line,
      refused(
        "rows: line {line}: a cell has a line break, and enough commas to be hiding a row. "
          + "Look for a stray quote, or else take the line break out"
      ),
    )
  })
}

test "ditto marks that hide a whole row bring a warning" with scenarios {
  with_award(example_terms, header, () => {
    write_file(
      "rows",
      """
        id,date,category,amount,use,subaward,refund_of,description,vendor,approver
        E-1,2026-02-01,travel,100.00,,,,Flight,Delta,Ann
        E-2,2026-02-02,travel,900.00,,,,",","
        R-1,2026-02-09,,-900.00,,,E-2,",","

        """,
    )
    expected = totals("""
      salaries,,0.00,0.00,0.00,,0.00
      travel,,0.00,1000.00,1000.00,,0.00
      supplies,,0.00,0.00,0.00,,0.00
      partners,,0.00,0.00,0.00,,0.00
      Overhead,,0.00,100.00,100.00,,
      Over the ceiling,,0.00,0.00,0.00,,
      Match shortfall,,0.00,-220.00,-220.00,,
      Reimbursement,250000.00,0.00,880.00,880.00,249120.00,
      """)
    expect draft_totals("2026-03-31") == warned(3, expected)

    finalized = run_finalize("2026-03-31")
    shown = run_command("show 1 --claims claims")
    expect finalized == warned(3, success(shown.stdout))
    expect shown.stderr == ""
  })
}

// Each bit of `marks` makes a ditto mark of one of the line's last three cells.
fn with_dittos(start: Str, marks: Int) -> Text {
  cells: List<Text> = ["description", "vendor", "approver"]
  "{start},{List.filled_by(3, at => if (marks >> at) % 2 == 1 { "\"" } else { cells[at] }).join(",")}"
}

test "wherever ditto marks fall, a row is listed, refused or swallowed with a warning"
    with scenarios {
  (upper, lower) = each((0, 1), (1, 2), (2, 3), (1, 3))
  var starts: List<Text> = [header.trim()]
  for at in 1..=3 { starts.push("E-{at},2026-02-01,travel,1,,,") }
  if each(false, true) { starts[upper] = starts[upper].trim_suffix(",") }  // It's a cell short.
  with_award(
    example_terms,
    header,
    () => for pattern in 0..64 {
      var marks = [0; 4]
      (marks[upper], marks[lower]) = (pattern / 8, pattern % 8)
      write_file("rows", List.filled_by(4, at => with_dittos(starts[at], marks[at])).join("\n"))
      result = run_draft("2026-03-31")
      if result.exit_code == 1 and result.stdout == "" { continue }

      var last_listed = 1  // the line of the headings
      for at in 1..=3 {
        if result.stdout.contains("\n  E-{at} ") {
          last_listed = at + 1
        } else {
          expect result.stderr.contains(line_break_warning(last_listed))
        }
      }
    },
  )
}

type LineBreak = lf | crlf | cr | twice

table LineBreak.text(self) -> Str {
  :lf    => "\n"
  :crlf  => "\r\n"
  :cr    => "\r"
  :twice => "\n\n"
}

// Each row has a cell that's used and one that's ignored, and either may end in a line break.
test "just the rows with a line break are warned of, and the draft stays the same" (
  breaks: [[LineBreak?; 2]; 4],
  is_crlf: Bool,
) with scenarios {
  lines: List<(Text, Text)> = [
    ("id", "date,category,amount,use,subaward,refund_of"),
    ("E-1", "2026-02-01,travel,9,,,"),
    ("", ",,,,,"),
    ("R-1", "2026-02-01,,-1,,,E-1"),
  ]
  ending = if is_crlf { "\r\n" } else { "\n" }
  var plain = "", broken = "", warnings = ""
  for at, (id, rest) in lines {
    broken.add(ending)  // A blank line counts, though it isn't a row.
    (used, ignored) = (breaks[at][0]?.text() else "", breaks[at][1]?.text() else "")
    if used != "" or ignored != "" { warnings.add(line_break_warning(broken.count("\n") + 1)) }
    plain.add("{id},{rest},\n")
    broken.add("\"{id}{used}\",{rest},\"{ignored}\"{ending}")
  }

  with_award(example_terms, header, () => {
    write_file("rows", plain)
    expected = success(run_draft("2026-03-31").stdout)
    write_file("rows", broken)
    expect run_draft("2026-03-31") == CommandResult { ..expected, stderr: warnings }
  })
}

test "a draft that stops still gives its warnings" with scenarios {
  (row, problem) = each(
    ("R-1,2026-02-01,,-1,,,E-2,", "R-1 refunds E-2, but no cost has that id"),
    ("E-2,2026-02-01,,1,,,,", "rows: line 4: a cost needs a category"),
  )
  with_award(example_terms, header, () => {
    write_rows("E-1,2026-02-01,travel,9,,,,\"Two\nlines\"\n{row}")
    expect draft_or_finalize("2026-03-31") == warned(2, refused(problem))
  })
}

test "a description of two lines is printed as one, and saved as it was" with scenarios {
  page = """
    Claim 1 for RIVER-26, through 2026-03-31 (DRAFT)

    Costs claimed
      Id   Date        Category  Direct   Base  Rate  Overhead  Description
      E-1  2026-02-01  travel     12.00  12.00   10%      1.20  Parking lot B level 2

    Excluded
      Id   Date        Category  Amount  Description
      E-2  2026-02-02  meals      30.00  Lunch for two
        * Not eligible: the award doesn't allow the category meals.

    Summary                   Earlier claims  This claim     To date
      Direct costs                      0.00       12.00       12.00
      Overhead                          0.00        1.20        1.20
      Over the ceiling                  0.00        0.00        0.00
      Match shortfall                   0.00       -2.64       -2.64
      Reimbursement                     0.00       10.56       10.56

      Match required                    0.00        2.64        2.64
      Match put up                      0.00        0.00        0.00
      Left under the ceiling                              249,989.44
        * The organization must cover 20% of all costs to date, which is 2.64, and has covered 0.00.
        * The shortfall of 2.64 is withheld until more match is put up.

    Amount claimed: $10.56

    """
  with_award(example_terms, header, () => {
    write_rows(
      "E-1,2026-02-01,travel,12.0000,,,,\"Parking\r\nlot B\tlevel 2\"\n"
        + "E-2,2026-02-02,meals,30.00,,,,\"Lunch\n\nfor two\""
    )
    expect run_draft("2026-03-31")
      == warned(2, warned(4, success("{page}Draft code: bb8d8941c2b7\n")))
    expect run_command("finalize bb8d8941c2b7 {inputs_through("2026-03-31")}").exit_code == 0
    expect run_command("show 1 --claims claims") == success(page.replace("DRAFT", "FINAL"))
    expect (read_file("claims") else "").contains(`"Parking\r\nlot B\tlevel 2"`)
  })
}
