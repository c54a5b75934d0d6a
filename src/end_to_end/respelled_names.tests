// A category or a subaward that has two spellings.
import server/scenarios { run_command, write_file }
import /src/main { draft_or_finalize, refused, run_draft, with_award, write_rows }
import /src/names
import /src/samples { example_terms, header }

test "a name that's one of the terms' respelled stops the draft" with scenarios {
  (cells, has, listed) = each(
    ("partners,4000.00,,Delta\u{a0}Lab", "subaward Delta\u{a0}Lab", "Delta Lab"),
    ("tra\u{ad}vel,4000.00,,", "category tra\u{ad}vel", "travel"),
    ("travel\u{200b},4000.00,,", "category travel\u{200b}", "travel"),
  )
  with_award(example_terms, header, () => {
    write_rows("E-1,2026-02-01,travel,100.00,,,,Flight\nS-7,2026-02-02,{cells},,Water testing")
    expect draft_or_finalize("2026-03-31") == refused(
      "S-7 has the {has}, which is the terms' {listed} {names.but_for_spelling}. Write it as the "
        + "terms do"
    )
  })
}

// An earlier build saved this. Its terms list Delta Lab twice, once with a non-breaking space, and
// it claims `testing_twice` under them.
const two_spellings: [u8] = embed "../golden/two-spellings.json"

const testing_twice = """
  S-1,2026-02-02,partners,25000.00,,Delta Lab,,Testing
  S-2,2026-03-02,partners,25000.00,,Delta\u{a0}Lab,,Testing
  """

test "a subaward can't have a second cap under another spelling" with scenarios {
  with_award(example_terms, header, () => {
    second = "25000}, \{\"name\": \"Delta\u{a0}Lab\", \"cap\": 25000}"
    write_file("terms", example_terms.replace("25000}", second))
    write_rows(testing_twice)
    expect run_draft("2026-03-31") == refused(
      "terms: subawards Delta Lab and Delta\u{a0}Lab have the same name {names.but_for_spelling}"
    )
  })
}

test "a claim that was made with both spellings still loads, and the next repays one"
    with scenarios {
  with_award(example_terms, header, () => {
    write_file("claims", two_spellings)
    expect run_command("show 1 --claims claims").stdout.ends_with("Amount claimed: $44,000.00\n")
    write_rows(testing_twice)
    page = run_draft("2026-06-30").stdout
    expect page.contains("No longer eligible") and page.contains("to the funder: $22,000.00\n")

    // It's corrected as any final cost is, and then shares the one cap.
    write_rows("R-2,2026-04-01,,-25000,,,S-2,\nS-3,2026-03-02,partners,25000,,Delta Lab,,Testing")
    expect run_draft("2026-06-30").stdout.contains("to the funder: $2,000.00\n")
  })
}
