import ./book { Conflict }
import ./samples { day, rows, sample_terms }

data Desk { book: Book = Book(), pending: Pending = Pending {}, claims: Int = 0 }

// Takes in these rows as the next claim, and returns the id and reason of each that's excluded.
fn Desk.submit(edit self, through: Str, text: Str) -> List<Text> {
  @claims += 1
  period = Period { claim_number: @claims, through: day(through) }
  file = rows(text)
  excluded = admit_costs(edit @book, sample_terms(), period, file.costs)
  @pending.note_costs(excluded)
  refunds = admit_refunds(edit @book, @pending, @claims, file)
  @pending.note_refunds(refunds)
  excluded.map(each => "{each.cost.id} {each.reason}")
    + refunds.excluded.map(each => "{each.refund.id} {each.reason}")
}

// Records this refund as an earlier build did, if it was dated after the claim's last day.
fn Desk.leave_waiting(edit self, row: Str) {
  waiting = ExcludedRefund { refund: rows(row).refunds[0], reason: :after_period }
  @pending.note_refunds(Refunds { excluded: [waiting] })
}

test "costs are taken in by date, and then by id" {
  var desk = Desk {}
  file = "c,2026-03-31,travel,1,,,\nb,2026-03-31,travel,1,,,\nd,2026-01-01,travel,1,,,"
  expect desk.submit("2026-03-31", file).is_empty()
  expect desk.book.costs.keys() == ["d", "b", "c"]
}

test "a file can be submitted again, and only what was excluded is taken in" {
  var desk = Desk {}
  file = "a,2026-02-01,travel,9,,,\nb,2026-04-01,travel,9,,,\nr,2026-03-01,,-2,,,a"
  expect desk.submit("2026-03-31", file) == ["b after_period"]
  expect desk.submit("2026-06-30", file) == ["a already_in_claim(1)", "r already_in_claim(1)"]
  expect desk.book.spending().map(each => each.net) == [7, 9]
}

test "a refund waits for its cost, even if it isn't submitted again" {
  var desk = Desk {}
  expect desk.submit("2026-03-31", "a,2026-02-01,travle,9,,,\nr,2026-03-01,,-2,,,a")
    == ["a ineligible(category_not_allowed)", "r cost_not_claimed"]
  expect desk.submit("2026-06-30", "s,2026-05-01,,-3,,,a") == ["s cost_not_claimed"]
  expect desk.submit("2026-09-30", "a,2026-02-01,travel,9,,,").is_empty()
  expect desk.book.spending().map(each => each.net) == [4]
}

test "a refund doesn't wait for its date, even past the award's end" {
  var desk = Desk {}
  expect desk.submit("2026-03-31", "a,2026-02-01,travel,9,,,\nr,2027-02-01,,-2,,,a").is_empty()
  expect desk.book.spending().map(each => each.net) == [7]
}

test "a refund that's waiting for its cost can be corrected meanwhile" {
  var desk = Desk {}
  expect desk.submit("2026-03-31", "a,2026-07-01,travel,9,,,\nr,2027-02-01,,-20,,,a")
    == ["a after_period", "r cost_not_claimed"]
  expect desk.submit("2026-06-30", "r,2027-02-01,,-2,,,a")
    == ["r cost_not_claimed", "r replaced_by_refund"]
  expect desk.submit("2026-09-30", "a,2026-07-01,travel,9,,,").is_empty()
  expect desk.book.spending().map(each => each.net) == [7]
}

test "a refund that an earlier build left waiting, and that's too large, has to be corrected" {
  var desk = Desk {}
  _ = desk.submit("2026-03-31", "a,2026-02-01,travel,9,,,")
  desk.leave_waiting("r,2027-02-01,,-20,,,a")
  expect desk.submit("2026-06-30", "") fails Conflict.refund_too_large(_, 9)
  expect desk.submit("2026-06-30", "r,2027-02-01,,-2,,,a") == ["r replaced_by_refund"]
  expect desk.book.spending().map(each => each.net) == [7]
}

test "a refund of an id that was never seen stops the claim" {
  var desk = Desk {}
  expect desk.submit("2026-03-31", "r,2026-03-01,,-2,,,a") fails Conflict.no_such_cost(_)
}

test "a cost replaces a waiting refund with the same id, and the claim says so" {
  var desk = Desk {}
  _ = desk.submit("2026-03-31", "a,2026-02-01,travel,9,,,")
  desk.leave_waiting("r,2026-12-01,,-2,,,a")
  expect desk.submit("2026-06-30", "R,2026-05-01,travel,5,,,") == ["r replaced_by_cost"]
  expect desk.submit("2026-12-31", "").is_empty()
  expect desk.book.spending().map(each => each.net) == [9, 5]
}

test "an excluded cost replaces a waiting refund with the same id, even once the refund is due" {
  var desk = Desk {}
  _ = desk.submit("2026-03-31", "a,2026-02-01,travel,9,,,")
  desk.leave_waiting("r,2026-04-01,,-2,,,a")
  expect desk.submit("2026-06-30", "r,2026-07-01,travel,5,,,")
    == ["r after_period", "r replaced_by_cost"]
  expect desk.submit("2026-09-30", "r,2026-07-01,travel,5,,,").is_empty()
  expect desk.book.spending().map(each => each.net) == [9, 5]
}

test "a waiting refund is replaced by another refund with its id, but not by the same one again" {
  var desk = Desk {}
  (early, late) = ("b,2026-02-01,travel,500,,,", "a,2026-10-01,travel,1000,,,")
  _ = desk.submit("2026-03-31", "{early}\n{late}\nr,2026-07-02,,-900,,,a")
  expect desk.submit("2026-06-30", "R,2026-07-02,,-900,,,A") == ["R cost_not_claimed"]
  expect desk.submit("2026-09-30", "r,2026-08-02,,-10,,,b") == ["R replaced_by_refund"]
  expect desk.submit("2026-12-31", late).is_empty()
  expect desk.book.spending().map(each => each.net) == [490, 1000]
}

test "a cost can't take the id of a refund that has been applied" {
  var desk = Desk {}
  _ = desk.submit("2026-03-31", "a,2026-02-01,travel,9,,,\nr,2026-03-01,,-2,,,a")
  expect desk.submit("2026-06-30", "r,2026-05-01,travel,9,,,") fails Conflict.id_taken(_, 1)
}
