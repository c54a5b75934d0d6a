// Runs whole awards through the real ledger and through a slow model that shares none of its code.
// The model counts in cents, and gives each row a month, where 1 to 12 are those of 2026.
import ./by_category
import ./claims_file
import ./intake { ExcludedRefund }
import ./ledger { Claim, Ledger }
import ./money { Usd }
import ./reasons
import ./report
import ./samples { day, expenses_in, header, new_ledger }
import ./terms

type Cents = Int where 0 <= it <= 400
type Month = Int where 0 <= it <= 13
type FirstMonth = Int where 1 <= it <= 3
type LastMonth = Int where 10 <= it <= 12
type RateMonth = Int where 2 <= it <= 12
type Share = Int where 0 <= it <= 100
type Kind = own | north | south | matched | north_matched | meal | north_meal
type Category = travel | meals

// The categories and subawards. Usually travel is allowed, meals aren't, and both partners are.
type Scope = usual | meals_too | meals_only | no_south | partners_only

data Deal {
  start: FirstMonth,
  end: LastMonth,
  scope: Scope,
  ceiling: Cents,
  match_share: Share,
  early_rate: Share,
  late_rate: Share,
  late_from: RateMonth,
  cap: Cents,
  no_overhead_on: Category?,
  travel_budget: Cents?,
  meals_budget: Cents?,
  whole_dollars: Bool?,
}

// Which rows the file has besides the new ones, and whether the ledger is saved and loaded after.
// With `leaves_waiting`, the claim is recorded as an earlier build's that left such a refund
// waiting.
data Filing {
  through: Month,
  repeats_old_rows: Bool,
  drops_excluded_rows: Bool,
  reloads: Bool,
  leaves_waiting: (u8, Share)? = none,
}

type Event =
  | spend(Month, Cents, Kind)
  | spend_twice(Month, Cents, Kind)  // two costs that tie, which also makes costs more common
  | spend_and_refund(Month, Cents, Kind, received: Month, Share)
  | refund(which: u8, Month, Share)
  | correct_refund(Month, Share)
  | replace_refund_by_cost(Month, Cents, Kind)
  | amend(Deal)
  | file_claim(Filing)

type Status = new | left_out | taken_in

data Expense { id: Text, month: Month, cents: Int, kind: Kind, status: Status = :new }
data Credit { id: Text, month: Month, cents: Int, cost_id: Text, status: Status = :new }

data Model {
  deal: Deal,
  unclaimed: List<Expense> = [],
  claimed: List<Expense> = [],
  credits: List<Credit> = [],
  replaced: List<Credit> = [],            // those that were waiting, and whose id a new row has
  claim_numbers: Map<Text, Int> = Map(),  // the claim that took in each id
  claims: Int = 0,
  last: Standing = Standing {},  // as the last claim left it
  next_id: Int = 1000,
}

fn date_in(month: Month) -> Text {
  match month {
    0 => "2025-12-31"
    13 => "2027-01-01"
    else => "2026-{month.zero_pad(2)}-01"
  }
}

table cells(kind: Kind) -> (Category, Str) {
  :own           => (:travel, ",")
  :north         => (:travel, ",north")
  :south         => (:travel, "claim,south")
  :matched       => (:travel, "match,")
  :north_matched => (:travel, "match,north")
  :meal          => (:meals, ",")
  :north_meal    => (:meals, ",north")
}

table covers(scope: Scope, kind: Kind) -> Bool {
  :meals_too or :meals_only | :meal or :north_meal => true
  _                         | :meal or :north_meal => false
  :meals_only               | _                    => false
  :no_south                 | :south               => false
  :partners_only            | :own or :matched     => false
  _                         | _                    => true
}

table lists(scope: Scope) -> Str {
  :usual or :no_south => `"categories": ["travel"]`
  :meals_too          => `"categories": ["travel", "meals"]`
  :meals_only         => `"categories": ["meals"]`
  :partners_only      => `"categories": ["travel"], "subaward_categories": ["travel"]`
}

table categories(scope: Scope) -> List<Category> {
  :meals_too  => [:travel, :meals]
  :meals_only => [:meals]
  else        => [:travel]
}

fn Deal.budget(self, category: Category) -> Int? {
  if not categories(@scope).has(category) { return none }
  match category {
    :travel => (try @travel_budget) * 2
    :meals => (try @meals_budget) / 2
  }
}

// A term can only name a category that's allowed.
fn Deal.optional_terms(self) -> Text {
  lines = Category.all.filter_map(category => {
    "\{\"category\": \"{category}\", \"amount\": {Usd.units(try @budget(category))}}"
  })

  var text = if lines.is_empty() { "" } else { "\"budget\": [{lines.join(", ")}]," }
  if @no_overhead_on is some(category) and categories(@scope).has(category) {
    text.add("\"no_overhead_categories\": [\"{category.name.upper_ascii()}\"],")
  }

  if @whole_dollars is some(value) { text.add("\"whole_dollars\": {value},") }
  text
}

fn Deal.json(self) -> Text {
  cap = Usd.units(@cap)
  second_partner = if @scope is :no_south { "west" } else { "south" }
  """
    \{"award": "A", "start": "{date_in(@start)}", "end": "{date_in(@end)}", {lists(@scope)},
    {@optional_terms()}
    "ceiling": {Usd.units(@ceiling * 8)}, "match_percent": {@match_share}, "overhead_rates": [
    \{"from": "2026-01-01", "percent": {@early_rate}},
    \{"from": "{date_in(@late_from)}", "percent": {@late_rate}}],
    "subawards": [\{"name": "north", "cap": {cap}}, \{"name": "{second_partner}", "cap": {cap}}]}
    """
}

fn Deal.allows(self, expense: Expense) -> Bool {
  @start <= expense.month <= @end and covers(@scope, expense.kind)
}

fn Expense.row(self) -> Text {
  (category, use_and_subaward) = cells(@kind)
  "{@id},{date_in(@month)},{category},{Usd.units(@cents)},{use_and_subaward},"
}

fn Credit.row(self) -> Text { "{@id},{date_in(@month)},,{Usd.units(-@cents)},,,{@cost_id}" }

fn Model.new_id(edit self) -> Text {
  @next_id += 1
  "id{@next_id}"
}

fn Model.spend(edit self, month: Month, cents: Cents, kind: Kind) -> ignorable Expense {
  expense = Expense { id: @new_id(), month, cents, kind }
  @unclaimed.push(expense)
  expense
}

// Refunds a share of what no other refund has, whether or not the cost has been claimed.
fn Model.refund(edit self, expense: Expense, month: Month, share: Share) {
  left = expense.cents - @credits.filter(each => each.cost_id == expense.id).sum(each => each.cents)
  @credits.push(Credit { id: @new_id(), month, cents: left * share / 100, cost_id: expense.id })
}

// Earlier builds left a refund of a claimed cost waiting, if it was dated after the last day.
fn Model.leave_waiting(edit self, filing: Filing) -> ExcludedRefund? {
  (which, share) = try filing.leaves_waiting
  if @claimed.is_empty() or filing.through == 13 { return none }
  @refund(@claimed[Int(which) % @claimed.size], 13, share)
  edit credit = @credits[@credits.size - 1]
  credit.status = :left_out
  ExcludedRefund { refund: samples.rows(credit.row()).refunds[0], reason: :after_period }
}

fn Model.take_waiting_credit(edit self) -> Credit? {
  credit = @credits.remove(try @credits.find_where(each => each.status is :left_out))
  @replaced.push(credit)
  credit
}

// Returns the rows of the next file, and what should become of each one and of each waiting refund.
fn Model.file_claim(edit self, filing: Filing) -> (List<Text>, List<Text>) {
  @claims += 1
  var rows = List<Text>()
  var fates = List<Text>()
  for earlier in replace(edit @replaced, []) {
    match @credits.first_where(credit => credit.id == earlier.id) {
      none => fates.push("{earlier.id} replaced_by_cost")
      some(credit) if credit.row() != earlier.row() => fates.push("{earlier.id} replaced_by_refund")
      else => {}
    }
  }

  if filing.repeats_old_rows {
    rows = @claimed.map(expense => expense.row())
    fates.append(
      @claimed.map(expense => "{expense.id} already_in_claim({@claim_numbers[expense.id]})")
    )
  }

  for expense in replace(edit @unclaimed, []).sorted_by(each => (each.month, each.id[..])) {
    if expense.status is :left_out and filing.drops_excluded_rows {
      @unclaimed.push(expense)
      continue
    }

    rows.push(expense.row())
    if @deal.allows(expense) and expense.month <= filing.through {
      @claimed.push(expense)
      @claim_numbers[expense.id] = @claims
      fates.push("{expense.id} taken_in")
    } else {
      @unclaimed.push(Expense { ..expense, status: :left_out })
      fates.push("{expense.id} {if @deal.allows(expense) { "after_period" } else { "ineligible" }}")
    }
  }

  for edit credit in @credits {
    is_in_file = match credit.status {
      :new => true
      :left_out => not filing.drops_excluded_rows
      :taken_in => filing.repeats_old_rows
    }

    fate = if credit.status is :taken_in {
      "already_in_claim({@claim_numbers[credit.id]})"
    } else if not @claimed.any(expense => expense.id == credit.cost_id) {
      "cost_not_claimed"
    } else {
      "taken_in"
    }

    if is_in_file { rows.push(credit.row()) }
    if is_in_file or fate == "taken_in" { fates.push("{credit.id} {fate}") }
    if fate == "taken_in" { @claim_numbers[credit.id] = @claims }
    credit.status = if @claim_numbers.has(credit.id) { :taken_in } else { :left_out }
  }

  (rows.reversed(), fates)
}

fn Model.left_of(self, expense: Expense) -> Int {
  applied = @credits.filter(credit => credit.cost_id == expense.id and credit.status is :taken_in)
  expense.cents - applied.sum(credit => credit.cents)
}

// The award's figures to date. `within` and `over` split each category's direct costs by its
// budget.
data Standing {
  within: Map<Category, Int> = Map(),
  over: Map<Category, Int> = Map(),
  overhead: Int = 0,
  over_ceiling: Int = 0,
  shortfall: Int = 0,
  owed: Int = 0,
  paid: Int = 0,  // by all the claims together
}

fn Standing.carried(self) -> Int { @owed - @paid }

// Follows each cent in turn.
fn Model.standing(self) -> Standing {
  var now = Standing {}, matched = 0, north = 0, south = 0
  for expense in @claimed.filter(each => @deal.allows(each)) {
    left = @left_of(expense)
    if expense.kind is :matched | :north_matched {
      matched += left
      continue
    }

    category = cells(expense.kind).0
    var earning = 0
    for _ in 0..left {
      if @deal.budget(category) == (now.within.get(category) else 0) {
        now.over.increment(category)
        continue
      }

      now.within.increment(category)
      if @deal.no_overhead_on == category { continue }
      is_north = expense.kind is :north | :north_meal
      if is_north { north += 1 }
      if expense.kind is :south { south += 1 }
      is_over = is_north and north > @deal.cap or expense.kind is :south and south > @deal.cap
      if not is_over { earning += 1 }
    }

    rate = if expense.month < @deal.late_from { @deal.early_rate } else { @deal.late_rate }
    now.overhead += earning * rate / 100
  }

  asked = now.within.values().sum() + now.overhead
  all_costs = asked + now.over.values().sum() + matched
  now.owed = min(asked, @deal.ceiling * 8)
  now.over_ceiling = asked - now.owed
  while (all_costs - now.owed) * 100 < all_costs * @deal.match_share {
    now.owed -= 1
    now.shortfall += 1
  }

  now.paid = now.owed
  while @deal.whole_dollars == true and (now.paid - @last.paid) % 100 != 0 { now.paid -= 1 }
  now
}

// Says what became of each cost and refund, in the model's words.
fn fates_in(next: Claim) -> List<Text> {
  new_lines = next.lines.filter(line => line.before is none)
  fates = new_lines.map(line => "{line.spending.cost.id} taken_in")
    + next.excluded.map(each => "{each.cost.id} {each.reason}")
    + next.refunds.applied.map(refund => "{refund.id} taken_in")
    + next.refunds.excluded.map(each => "{each.refund.id} {each.reason}")
  fates.map(fate => if fate.contains("ineligible") { Text(fate.cut('(').0) } else { fate })
}

// A row of the printed report, in the section with this title.
data Printed { title: Text, words: List<Text>, has_reason: Bool = false }

fn printed_rows(page: Str) -> List<Printed> {
  var rows = List<Printed>(), title = ""
  for line in page.lines() {
    if line.starts_with("    * ") {
      rows[rows.size - 1].has_reason = true
    } else if line.starts_with("  ") {
      rows.push(Printed { title, words: line.words().map(word => Text(word)) })
    } else {
      title = line
    }
  }

  rows
}

// Adds up the figure that's this far from the end of each row that's wanted.
fn column(rows: [Printed], from_end: Int, is_wanted: fn(Printed) -> Bool) -> Int {
  rows.filter(is_wanted).sum(row => cents_in(row.words[row.words.size - from_end]))
}

fn cents_in(figure: Str) -> Int {
  figure.replace(",", "").replace(".", "").to_int() else panic("that's a figure")
}

// The funder only sees what's printed.
fn check_report(next: Claim, fates: [Text], deal: Deal, earlier: Standing, now: Standing) {
  page = report.render(next, :draft)
  amount = now.paid - earlier.paid
  has_budget_line = Category.all.any(category => deal.budget(category) is not none)
  shows_budget = has_budget_line or not earlier.over.is_empty()
  label = if amount < 0 { "Amount owed to the funder" } else { "Amount claimed" }
  expect page.ends_with("\n{label}: ${Usd.units(amount.abs())}\n")

  rows = printed_rows(page)
  items = rows.filter(row => row.words[0].starts_with("id"))
  is_adjustment = items.group_by(row => row.title.starts_with("Adjustments"))
  expect (is_adjustment.get(true) else []).all(row => row.has_reason)
  expect (is_adjustment.get(false) else [])
      .map(row => {
        "{row.words[0]} {row.title.starts_with("Excluded") and row.has_reason}"
      })
      .sorted()
    == fates.map(fate => "{fate.cut(' ').0} {not fate.ends_with("taken_in")}").sorted()

  // The items add up to the summary's column for this claim, and that adds up to the amount.
  expect page.contains("Over the budget") == shows_budget
  extra = if shows_budget { 1 } else { 0 }
  for (title, from_end, adjusted_from_end, total, sign) in [
    ("Costs claimed", 4 + extra, 3 + extra, "Direct costs", 1),
    ("Costs claimed", 4, 3, "Over the budget", -extra),
    ("Costs claimed", 1, 2, "Overhead", 1),
    ("Costs put up as match", 1, 1, "Match put up", 1),
  ] {
    itemized = column(items, from_end, row => row.title == title)
      + column(items, adjusted_from_end, row => row.title.starts_with("Adjustments"))
    expect sign * itemized == column(rows, 2, row => row.words.join(" ").starts_with(total))
  }

  summary = rows.filter(row => row.title.starts_with("Summary"))
  total_at = 4 + extra + if has_cents_row(deal, earlier) { 1 } else { 0 }
  expect summary[total_at].words[0] == "Reimbursement"
  expect column(summary[..total_at], 2, _ => true) == amount
  expect column(rows, 1, row => row.words[0] == "Left") == deal.ceiling * 8 - now.paid
  expect noted(page, "is carried") == now.carried()

  // Any fall in what's withheld is explained, and it's only called released if more is owed.
  fall = max(column(summary[2..4 + extra], 2, _ => true), 0)
  expect noted(page, "that earlier claims withheld") == fall
  expect noted(page, "withheld is released") == min(fall, max(now.owed - earlier.owed, 0))
}

fn has_cents_row(deal: Deal, earlier: Standing) -> Bool {
  deal.whole_dollars == true or earlier.carried() != 0
}

// Adds up the figures that begin the notes with these words.
fn noted(page: Str, words: Str) -> Int {
  notes = page.lines().filter(line => line.contains(words))
  notes.sum(note => cents_in(note.words().list()[1]))
}

fn csv_row(label: Str, budget: Int?, earlier: Int, to_date: Int, over: Int?) -> Text {
  left = budget.map(cents => cents - to_date)
  figures: List<Int?> = [budget, earlier, to_date - earlier, to_date, left, over]
  cells = figures.map(figure => figure.map(cents => "{Usd.units(cents)}") else "")
  "{label},{cells.join(",")}"
}

fn check_totals(printed: Str, deal: Deal, earlier: Standing, now: Standing) {
  listed = categories(deal.scope)
  dropped = Category.all.filter(each => not listed.has(each) and earlier.within.has(each))
  var cents = List<Text>()
  if has_cents_row(deal, earlier) {
    cents.push(csv_row("Cents carried", none, -earlier.carried(), -now.carried(), none))
  }

  expect printed.lines()[1..].map(line => Text(line))
    == (listed + dropped.sorted_by(each => each.name)).map(each => {
      (before, after) = (earlier.within.get(each) else 0, now.within.get(each) else 0)
      csv_row(each.name, deal.budget(each), before, after, now.over.get(each) else 0)
    })
      + [
        csv_row("Overhead", none, earlier.overhead, now.overhead, none),
        csv_row("Over the ceiling", none, -earlier.over_ceiling, -now.over_ceiling, none),
        csv_row("Match shortfall", none, -earlier.shortfall, -now.shortfall, none),
      ]
      + cents
      + [csv_row("Reimbursement", deal.ceiling * 8, earlier.paid, now.paid, none)]
}

fn check_claim(edit model: Model, edit real: Ledger, filing: Filing) {
  (rows, fates) = model.file_claim(filing)
  file = expenses_in("{header}{rows.join("\n")}")
  var next = real.draft(terms.read(model.deal.json()), file, day(date_in(filing.through)))
  now = model.standing()
  earlier = replace(edit model.last, now)
  expect next.amount().units == now.paid - earlier.paid

  // Every row is in the claim exactly once, as an item or with the right reason.
  expect fates_in(next).sorted() == fates.sorted()

  // Whatever is adjusted or reduced says why.
  for line in next.lines {
    refunds = next.refunds.applied.filter(refund => refund.cost_id == line.spending.cost.id)
    is_whole = line.before is none
      and line.spending.net == line.spending.cost.amount
      and line.after.base == line.after.direct
    given = reasons.for_line(next.terms, line, refunds)
    expect is_whole or not given.is_empty()

    // Only a cost in a subaward is said to meet a cap.
    expect line.spending.cost.subaward is not none or not given.any(text => text.contains(" cap "))
    if line.after.over_budget is some(part) {
      expect given.any(
        text => text.starts_with("{part} is over the {line.spending.cost.category} ")
      )
    }
  }

  check_report(next, fates, model.deal, earlier, now)
  check_totals(by_category.render(real.claims, next), model.deal, earlier, now)
  if model.leave_waiting(filing) is some(waiting) { next.refunds.excluded.push(waiting) }
  real = real.with_claim(next)
  if filing.reloads { real = claims_file.decode(claims_file.encode(real)) }
}

fn check_event(edit model: Model, edit real: Ledger, event: Event) {
  match event {
    :spend(month, cents, kind) => model.spend(month, cents, kind)
    :spend_twice(month, cents, kind) => for _ in 0..2 { model.spend(month, cents, kind) }
    :spend_and_refund(month, cents, kind, received, share) => {
      expense = model.spend(month, cents, kind)
      model.refund(expense, received, share)
    }
    :refund(which, month, share) => {
      known = model.claimed + model.unclaimed
      if not known.is_empty() { model.refund(known[Int(which) % known.size], month, share) }
    }
    :correct_refund(month, share) => if model.take_waiting_credit() is some(credit) {
      cents = credit.cents * share / 100
      model.credits.push(Credit { ..credit, month, cents, status: :new })
    }
    :replace_refund_by_cost(month, cents, kind) => if model.take_waiting_credit() is some(credit) {
      model.unclaimed.push(Expense { id: credit.id, month, cents, kind })
    }
    :amend(amended) => model.deal = amended
    :file_claim(filing) => check_claim(edit model, edit real, filing)
  }
}

fn check_award(deal: Deal, events: [Event]) {
  var model = Model { deal }, real = new_ledger("A")
  for event in events { check_event(edit model, edit real, event) }
  last = Filing { through: 13, repeats_old_rows: true, drops_excluded_rows: false, reloads: true }
  check_claim(edit model, edit real, last)
}

test "every claim of an award agrees with the model" (deal: Deal, events: List<Event>) {
  check_award(deal, events)
}

// A refund only waits, or a cap is only shared, if there are several claims with rows between them.
test "every claim of a busy award agrees with the model" (
  deal: Deal,
  quarters: [([Event; 5], Filing); 4],
) {
  check_award(
    deal,
    quarters.flat_map(((events, filing)) => copy events[..] + [:file_claim(filing)]),
  )
}
