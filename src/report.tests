import ./samples {
  day, example_claim_2, example_q1, example_q2, example_terms, expenses_in, first_draft, header,
  new_ledger, rows, sample_terms,
}
import ./terms

test "the example's second claim has every kind of section" {
  award = terms.read(example_terms.utf8_lossy())
  first = first_draft(award, expenses_in(example_q1.utf8_lossy()))
  history = new_ledger().with_claim(first)
  second = history.draft(award, expenses_in(example_q2.utf8_lossy()), day("2026-06-30"))
  expect render(second, :final) == example_claim_2.utf8_lossy()
}

test "a negative claim is owed to the funder" {
  first = first_draft(sample_terms(), rows("a,2026-02-01,travel,1000,,,"))
  history = new_ledger().with_claim(first)
  second = history.draft(sample_terms(), rows("r,2026-04-01,,-100,,,a"), day("2026-06-30"))
  expect render(second, :draft).ends_with("\nAmount owed to the funder: $88.00\n")
}

test "a cell can't add a line or control the terminal" {
  file = expenses_in("description,{header}\"one\ntwo\",a,2026-02-01,\"x\u{1b}[2J\ny\",1,,,")
  text = render(first_draft(sample_terms(), file), :draft)
  expect text.contains("one two\n") and text.contains("category x\u{fffd}[2J\u{fffd}y.\n")
  expect not text.contains("\u{1b}")
}

type Gap = space | tab | lf | cr | crlf

table Gap.text(self) -> Str {
  :space => " "
  :tab   => "\t"
  :lf    => "\n"
  :cr    => "\r"
  :crlf  => "\r\n"
}

// A claim with this description in each section that prints one.
fn page_with(description: Str) -> Text {
  var file = rows("""
    a,2026-02-01,travel,9,,,
    b,2026-04-01,travel,8,,,
    c,2026-04-01,travel,7,match,,
    d,2026-04-01,meals,6,,,
    """)
  for edit cost in file.costs { cost.description = description }
  history = new_ledger().with_claim(first_draft(sample_terms(), file))
  file.refunds = rows("r,2026-04-01,,-1,,,a").refunds
  render(history.draft(sample_terms(), file, day("2026-06-30")), :final)
}

test "every section prints a run of line breaks and tabs as one space" (gaps: [[Gap?; 3]; 3]) {
  var typed = "", printed = ""
  for drawn in gaps {
    var is_in_run = false
    for gap in drawn.filter_map(each => each) {
      typed.add(gap.text())
      if gap is :space or not is_in_run { printed.add(" ") }
      is_in_run = gap is not :space
    }

    typed.add("caf\u{e9}")
    printed.add("caf\u{e9}")
  }

  page = page_with(typed + each("", "\r\n"))
  expect page == page_with(printed) and page.count("  {printed}\n") == 5
}
