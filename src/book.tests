import ./samples { name, rows }

fn cost(row: Str) -> Cost { rows(row).costs[0] }

fn refund(row: Str) -> Refund { rows(row).refunds[0] }

fn sample_book() -> Book {
  var book = Book()
  book.add_cost(cost("a,2026-02-01,travel,100,,,"), 1)
  book.add_refund(refund("r,2026-04-01,,-30,,,a"), 2)
  book
}

test "an expense is recognized, however it's spelled" {
  book = sample_book()
  expect book.find_cost(Cost { ..cost("A,2026-02-01,Travel,100,claim,,"), description: "Bus" }) == 1
  expect book.find_refund(refund("R,2026-04-01,,-30,,,A")) == 2
  expect book.find_cost(cost("b,2026-02-01,travel,100,,,")) is none
}

test "a claimed cost can't come back changed, or as match" {
  row = each(
    "a,2026-02-02,travel,100,,,",
    "a,2026-02-01,salaries,100,,,",
    "a,2026-02-01,travel,101,,,",
    "a,2026-02-01,travel,100,match,,",
    "a,2026-02-01,travel,100,,Lab,",
  )
  expect sample_book().find_cost(cost(row)) fails Conflict.id_taken(_, 1)
}

test "an applied refund can't come back changed, or share an id with a cost" {
  book = sample_book()
  row = each("r,2026-04-02,,-30,,,a", "r,2026-04-01,,-3,,,a", "r,2026-04-01,,-30,,,b")
  expect book.find_refund(refund(row)) fails Conflict.id_taken(_, 2)
  expect book.find_refund(refund("a,2026-04-01,,-30,,,a")) fails Conflict.id_taken(_, 1)
  expect book.find_cost(cost("r,2026-02-01,travel,100,,,")) fails Conflict.id_taken(_, 2)
}

test "refunds can add up to their cost, and no more" {
  var book = sample_book()
  expect book.add_refund(refund("s,2026-05-01,,-70.01,,,a"), 3) fails :refund_too_large(_, 70)
  expect book.add_refund(refund("s,2026-05-01,,-1,,,r"), 3) fails :no_such_cost(_)
  book.add_refund(refund("s,2026-05-01,,-70,,,a"), 3)
  expect book.spending().map(each => each.net) == [0]
}

test "a cost that takes the book's total over a quadrillion is refused" {
  var book = sample_book()
  book.add_cost(cost("b,2026-02-01,travel,999999999999900,,,"), 3)
  expect book.add_cost(cost("c,2026-02-01,travel,0.01,,,"), 3) fails :total_too_large(_)
}

test "a cost only looks like another if its date, amount and description all do" {
  var book = sample_book()
  book.add_cost(cost("b,2026-02-02,travel,100,,,"), 3)
  book.add_cost(cost("c,2026-02-01,travel,70,,,"), 3)
  book.add_cost(Cost { ..cost("d,2026-02-01,travel,100,,,"), description: "Bus" }, 3)
  book.add_cost(Cost { ..cost("e,2026-02-01,salaries,100,match,,"), description: "BUS " }, 3)
  expect book.lookalikes([]) == Map.of_pairs([(Text("e"), name("d"))])
}
