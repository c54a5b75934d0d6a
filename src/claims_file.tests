import ./money { Usd }
import ./samples { day, name, new_ledger, rows, sample_terms }

// These are as earlier builds wrote them, but for their layout. Don't write them again.
const version_1: [u8] = embed "golden/version-1.json"
const version_2: [u8] = embed "golden/version-2.json"

const first_rows = """
  a,2026-02-01,partners,1200,,Trust,
  b,2026-02-01,meals,5,,,
  m,2026-02-01,travel,1200,match,,
  r,2026-03-01,,-100,,,a
  s,2026-04-01,,-50,,,a
  u,2026-04-01,,-2,,,b
  """

fn draft(history: Ledger, text: Str) -> Claim {
  history.draft(sample_terms(), rows(text), day("2026-03-31"))
}

fn sample_ledger() -> Ledger {
  var history = new_ledger()
  for text in [first_rows, "t,2026-03-01,,-200,,,a\nc,2026-03-01,travel,7,,,"] {
    history = history.with_claim(draft(history, text))
  }

  history
}

test "a ledger reads back the same" { expect decode(encode(sample_ledger())) == sample_ledger() }

test "files that earlier builds saved still load, and are saved again with a checksum" {
  (contents, amount) = each((version_1, Usd.units(3_929_600)), (version_2, Usd.units(2_276_000)))
  history = decode(contents)
  expect history.claims.map(each => each.amount()) == [amount]
  expect decode(encode(history).replace("Delta Lab", "Other Lab")) fails Altered {}
}

test "a file still loads if its line endings have changed" {
  expect decode(encode(sample_ledger()).replace("\n", "\r\n")) == sample_ledger()
}

test "a file with a changed id, or without its last claim, is refused" {
  var saved = json.decode_saved<Saved>(encode(sample_ledger()))
  match each(0..4) {
    0 => saved.claims[1].lines[1].spending.cost.id = name("z")
    1 => _ = saved.claims.pop()
    2 => saved.claims.clear()
    else => _ = saved.claims[0].refunds.excluded.pop()
  }

  expect decode(json.encode(saved)) fails Altered {}
}

test "a file can't just drop its checksum" {
  expect decode(`{"stet_version": 2, "award": "A", "claims": []}`) fails json.Error { .. }
}

test "a file with any one byte changed is refused" {
  saved = version_2.trim_end()
  for at in 0..saved.size {
    var contents = copy saved
    contents[at] ^= 1
    expect decode(contents) fails _
  }
}

// Only its arithmetic protects such a file.
fn without_checksum(claims: [Claim]) -> Text {
  json.encode(Saved { award: name("RIVER-26"), checksum: :not_recorded, claims })
}

test "a file with a claim missing from the start is refused, even if it has no checksum" {
  cut = without_checksum(sample_ledger().claims[1..])
  expect decode(cut) fails ledger.Mismatch.does_not_add_up(1)
}

test "a file that's cut short is refused" (kept: u16) {
  text = encode(sample_ledger()).trim_end()
  expect decode(text.bytes[..Int(kept) % text.size]) fails json.Error { .. }
}

test "a changed digit is refused or can be drafted on, and never panics" (which: u16, digit: u8) {
  var contents = without_checksum(sample_ledger().claims).into_bytes(), digits = List<Int>()
  for at, byte in contents {
    if byte.is_digit() { digits.push(at) }
  }

  contents[digits[Int(which) % digits.size]] = '0' + digit % 10
  _ = draft(decode(contents), "d,2026-03-01,travel,7,,,") catch _ { return }
}
