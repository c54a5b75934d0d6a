import ./samples { day, name, rows, sample_terms }

const first_rows = """
  a,2026-02-01,partners,1200,,Trust,
  b,2026-02-01,meals,5,,,
  m,2026-02-01,travel,1200,match,,
  r,2026-03-01,,-100,,,a
  s,2026-04-01,,-50,,,a
  """

fn draft(history: Ledger, text: Str) -> Claim {
  history.draft(sample_terms(), rows(text), day("2026-03-31"))
}

fn sample_ledger() -> Ledger {
  var history = Ledger(name("RIVER-26"))
  for text in [first_rows, "t,2026-03-01,,-200,,,a\nc,2026-03-01,travel,7,,,"] {
    history = history.with_claim(draft(history, text))
  }

  history
}

test "a ledger reads back the same" { expect decode(encode(sample_ledger())) == sample_ledger() }

test "a file with a claim missing from the start is refused" {
  history = sample_ledger()
  cut = json.encode(Saved { award: history.award, claims: [history.claims[1]] })
  expect decode(cut) fails ledger.Mismatch.does_not_add_up(1)
}

test "a file that's cut short is refused" (kept: u16) {
  text = encode(sample_ledger()).trim_end()
  expect decode(text.bytes[..Int(kept) % text.size]) fails json.Error { .. }
}

test "a changed digit is refused or can be drafted on, and never panics" (which: u16, digit: u8) {
  var contents = encode(sample_ledger()).into_bytes(), digits = List<Int>()
  for at, byte in contents {
    if byte.is_digit() { digits.push(at) }
  }

  contents[digits[Int(which) % digits.size]] = '0' + digit % 10
  _ = draft(decode(contents), "d,2026-03-01,travel,7,,,") catch _ { return }
}
