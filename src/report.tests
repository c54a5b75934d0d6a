import ./ledger { Ledger }
import ./samples { day, header, name, rows, sample_terms }
import ./terms

const terms_file: [u8] = embed "../example/terms.json"
const first_quarter: [u8] = embed "../example/q1.csv"
const second_quarter: [u8] = embed "../example/q2.csv"
const second_claim: [u8] = embed "../example/claim-2.txt"

fn new_ledger() -> Ledger { Ledger(name("RIVER-26")) }

test "the example's second claim has every kind of section" {
  award = terms.read(terms_file.utf8_lossy())
  first = new_ledger().draft(award, expenses.read(first_quarter.utf8_lossy()), day("2026-03-31"))
  history = new_ledger().with_claim(first)
  second = history.draft(award, expenses.read(second_quarter.utf8_lossy()), day("2026-06-30"))
  expect render(second, :final) == second_claim.utf8_lossy()
}

test "a negative claim is owed to the funder" {
  first = new_ledger().draft(sample_terms(), rows("a,2026-02-01,travel,1000,,,"), day("2026-03-31"))
  history = new_ledger().with_claim(first)
  second = history.draft(sample_terms(), rows("r,2026-04-01,,-100,,,a"), day("2026-06-30"))
  expect render(second, :draft).ends_with("\nAmount owed to the funder: $88.00\n")
}

test "a cell can't add a line or control the terminal" {
  file = expenses.read("description,{header}\"one\ntwo\",a,2026-02-01,\"x\u{1b}[2J\ny\",1,,,")
  text = render(new_ledger().draft(sample_terms(), file, day("2026-03-31")), :draft)
  expect text.contains("one two\n") and text.contains("category x\u{fffd}[2J\u{fffd}y.\n")
  expect not text.contains("\u{1b}")
}

type Gap = space | tab | lf | cr | crlf

table Gap.text(self) -> Str {
  :space => " "
  :tab   => "\t"
  :lf    => "\n"
  :cr    => "\r"
  :crlf  => "\r\n"
}

// A claim with this description in each section that prints one.
fn page_with(description: Str) -> Text {
  var file = rows("""
    a,2026-02-01,travel,9,,,
    b,2026-04-01,travel,8,,,
    c,2026-04-01,travel,7,match,,
    d,2026-04-01,meals,6,,,
    """)
  for edit cost in file.costs { cost.description = description }
  history = new_ledger().with_claim(new_ledger().draft(sample_terms(), file, day("2026-03-31")))
  file.refunds = rows("r,2026-04-01,,-1,,,a").refunds
  render(history.draft(sample_terms(), file, day("2026-06-30")), :final)
}

test "every section prints a run of line breaks and tabs as one space" (gaps: [[Gap?; 3]; 3]) {
  var typed = "", printed = ""
  for drawn in gaps {
    var is_in_run = false
    for gap in drawn.filter_map(each => each) {
      typed.add(gap.text())
      if gap is :space or not is_in_run { printed.add(" ") }
      is_in_run = gap is not :space
    }

    typed.add("caf\u{e9}")
    printed.add("caf\u{e9}")
  }

  page = page_with(typed + each("", "\r\n"))
  expect page == page_with(printed) and page.count("  {printed}\n") == 5
}
