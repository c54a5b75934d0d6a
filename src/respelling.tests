import ./names { Glyph, spell }
import ./samples { day, first_draft, name, new_ledger, no_match, rows, submit }

test "a claimed row is refused if its id was changed by pasting it, or by a spreadsheet" {
  (first, second) = each(("INV 7", "INV\u{a0}7"), ("E-1", "E\u{2011}1"), ("0042", "42"))

  var ledger = new_ledger()
  expect submit(edit ledger, no_match(), "{first},2026-02-01,travel,100,,,").amount() == 110
  expect submit(edit ledger, no_match(), "{second},2026-02-01,travel,100,,,") fails Respelled.id(
    _, _,
  )
}

test "an id that an earlier build took in with an invisible character is refused when retyped" {
  var file = rows("a,2026-02-01,travel,100,,,")
  file.costs[0].id = name("a\u{200b}")
  var ledger = new_ledger().with_claim(first_draft(no_match(), file))
  expect submit(edit ledger, no_match(), "a,2026-02-01,travel,100,,,") fails Respelled.id(_, _)
}

type Place = claimed_cost | applied_refund | waiting_refund | awaited_cost | same_file

// Says whether a cost can have the second id, when the first is in this place. It goes around
// `expenses_file.read`, since an earlier build may have taken in an id that's now refused.
fn accepts_both(first: Name, place: Place, second: Name) -> Bool {
  var earlier = rows("a,2026-02-01,travel,9,,,\nr,2026-03-01,,-2,,,a")
  var later = rows("b,2026-02-01,travel,5,,,\nc,2026-02-01,travel,7,,,")
  later.costs[0].id = second
  match place {
    :claimed_cost | :awaited_cost =>
      (earlier.costs[0].id, earlier.refunds[0].cost_id) = (first, first)
    :applied_refund | :waiting_refund => earlier.refunds[0].id = first
    :same_file => later.costs[1].id = first
  }

  if place is :awaited_cost | :waiting_refund { earlier.costs[0].category = name("meals") }
  ledger = new_ledger().with_claim(first_draft(no_match(), earlier))
  _ = ledger.draft(no_match(), later, day("2026-06-30")) catch _ { return false }
  true
}

test "one id is never taken for two, however it's written" (id: [Glyph; 3], ways: [[u8; 4]; 2]) {
  (first, second) = (spell(id, ways[0]), spell(id, ways[1]))
  if first.key != second.key { expect not accepts_both(first, each(Place.all), second) }
}

test "ids that read differently are accepted" (ids: [[Glyph; 3]; 2], ways: [[u8; 4]; 2]) {
  (first, second) = (spell(ids[0], ways[0]), spell(ids[1], ways[1]))
  if ids[0] != ids[1] { expect accepts_both(first, each(Place.all), second) }
}

// A file may have one cost, and the refund of all of it. Each picks one of two spellings of its id.
type Spelling = Int where 0 <= it <= 1
data Quarter { cost: Spelling?, is_eligible: Bool, refund: Spelling? }

fn Quarter.file(self, ids: [Name; 2]) -> Expenses {
  sample = rows("a,2026-02-01,{if @is_eligible { "travel" } else { "meals" }},900,,,")
  var file = Expenses {}
  if @cost is some(at) { file.costs.push(Cost { ..sample.costs[0], id: ids[at] }) }
  if @refund is some(at) {
    file.refunds.push(Refund { ..rows("r,2026-03-01,,-900,,,a").refunds[0], cost_id: ids[at] })
  }

  file
}

test "however its id is respelled, a cost never stays claimed once it's refunded" (
  id: [Glyph; 3],
  ways: [[u8; 4]; 2],
  quarters: [Quarter; 4],
) {
  ids = [spell(id, ways[0]), spell(id, ways[1])]
  excluded = Quarter { cost: 0, is_eligible: false, refund: none }
  var ledger = new_ledger(), claimed_as: Spelling? = none, is_refunded = false
  for quarter in [excluded] + quarters[..] {
    next = ledger.draft(no_match(), quarter.file(ids), day("2026-03-31")) catch _ { continue }
    ledger = ledger.with_claim(next)
    if claimed_as is none and quarter.is_eligible { claimed_as = quarter.cost }
    if quarter.refund is not none { is_refunded = true }
    expect next.after.reimbursable == if claimed_as is none or is_refunded { 0 } else { 990 }
  }

  // Whatever came before, a row that names the cost as it's claimed gets the refund applied.
  at = claimed_as else each(0, 1)
  last = Quarter { cost: at, is_eligible: true, refund: at }
  expect ledger.draft(no_match(), last.file(ids), day("2026-03-31")).after.reimbursable == 0
}

test "a refund still waits if its cost is excluded under both spellings" {
  var ledger = new_ledger()
  submit(edit ledger, no_match(), "00420,2026-02-01,meals,900,,,")
  expect submit(edit ledger, no_match(), "420,2026-02-01,meals,900,,,\nr,2026-03-01,,-900,,,00420")
      .amount()
    == 0
  expect submit(edit ledger, no_match(), "00420,2026-02-01,travel,900,,,").amount() == 0
}

type Column = category | subaward

test "a new cost stops the draft just if it respells a name in the terms" (
  words: [[Glyph; 3]; 2],
  ways: [[u8; 4]; 2],
  row: (Column, Bool, Bool),
) {
  (column, is_match, is_late) = row
  word = words[each(0, 1)]
  (listed, typed) = (spell(words[0], ways[0]), spell(word, ways[1]))
  var terms = no_match(), file = rows("a,2026-02-01,travel,100,,Lab,")
  if is_match { file.costs[0].purpose = :matching }
  if is_late { file.costs[0].incurred = day("2027-01-01") }
  match column {
    :category => (terms.categories[1], file.costs[0].category) = (listed, typed)
    :subaward => (terms.subawards[0].name, file.costs[0].subaward) = (listed, typed)
  }

  is_respelled = word == words[0] and typed.key != listed.key
  next = first_draft(terms, file) catch e {
    expect is_respelled and "{e}".starts_with("a has ") and "{e}".contains("terms' {listed} ")
    return
  }

  expect not is_respelled
  expect next.excluded.is_empty() == (word == words[0] and not is_late)
}
