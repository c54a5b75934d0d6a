// Lays out a claim for the terminal.
import printf
import unicode { Align }
import ./expenses { Cost, Refund }
import ./ledger { Claim, Ledger, Line }
import ./money { Usd, dollars, percent }
import ./reasons
import ./summary
import ./valuation { Value }

pub table Status | word: Str {
  draft          | "DRAFT"
  final          | "FINAL"
}

pub fn render(request: Claim, status: Status) -> Text {
  title = "Claim {request.number} for {request.terms.award}, through {request.through}"
  amount = request.amount()
  label = if amount < 0 { "Amount owed to the funder" } else { "Amount claimed" }
  parts = [printf.replace_control_chars("{title} ({status.word})") + "\n"]
    + items(request)
    + exclusions(request)
    + [summary_table(request), "{label}: ${dollars(amount.abs())}\n"]
  parts.filter(part => not part.is_empty()).join("\n")
}

pub fn list(history: Ledger) -> Text {
  if history.claims.is_empty() { return "There are no final claims yet.\n" }
  var rows: List<List<Text>> = [["Claim", "Through", "Amount", "To date"]]
  for each in history.claims {
    rows.push([
      "{each.number}",
      "{each.through}",
      dollars(each.amount()),
      dollars(each.after.reimbursable),
    ])
  }

  unicode.format_table(rows, [:left, :left, :right, :right])
}

// A row of a table, with the reasons that go below it.
data Row { cells: List<Text>, reasons: List<Text> = [] }

// Every table has three columns of words, then its figures, and then a description.
fn section(title: Str, figures: List<Text>, rows: [Row]) -> Text {
  if rows.is_empty() { return "" }
  headings: List<Text> = ["Id", "Date", "Category"] + figures + ["Description"]
  alignments = List.filled(3, Align.left) + List.filled(figures.size, Align.right)
  aligned = unicode.format_table([headings] + rows.map(row => row.cells), alignments)

  var text = "{title}\n"
  for at, line in aligned.lines() {
    text.add("  {line.trim_end()}\n")
    if at == 0 { continue }
    for reason in rows[at - 1].reasons {
      text.add("    * {printf.replace_control_chars(reason)}\n")
    }
  }

  text
}

fn cost_cells(cost: Cost, figures: [Text]) -> List<Text> {
  category = if cost.subaward is some(name) {
    "{cost.category} ({name})"
  } else {
    "{cost.category}"
  }

  var cells: List<Text> = ["{cost.id}", "{cost.incurred}", category]
  cells.extend(figures)
  cells + [on_one_line(cost.description)]
}

// Makes one space of each run of line breaks and tabs, which a table would show as unprintable.
fn on_one_line(description: Str) -> Text {
  var line = "", is_in_run = false
  for c in description.chars {
    is_gap = c is '\r' | '\n' | '\t'
    if not is_gap { line.push_char(c) } else if not is_in_run { line.push(' ') }
    is_in_run = is_gap
  }

  line
}

fn refund_cells(refund: Refund) -> List<Text> {
  ["{refund.id}", "{refund.received}", "refund", dollars(-refund.amount), "of {refund.cost_id}"]
}

fn items(request: Claim) -> List<Text> {
  with_budget = summary.shows_budget(request)
  refunds = request.refunds.applied.group_by(refund => refund.cost_id.key)
  var claimed = List<Row>(), matched = List<Row>(), adjusted = List<Row>()
  for line in request.lines {
    cost = line.spending.cost
    row = Row {
      cells: cost_cells(cost, figures_of(line, with_budget)),
      reasons: reasons.for_line(request.terms, line, refunds.get(cost.id.key) else []),
    }

    if line.before is not none {
      adjusted.push(row)
    } else if cost.purpose is :matching {
      matched.push(row)
    } else {
      claimed.push(row)
    }
  }

  direct: List<Text> = if with_budget { ["Direct", "Over budget"] } else { ["Direct"] }
  [
    section("Costs claimed", direct + ["Base", "Rate", "Overhead"], claimed),
    section("Costs put up as match", ["Match"], matched),
    section("Adjustments to earlier claims", direct + ["Overhead", "Match"], adjusted),
    section(
      "Refunds, already taken off the figures above",
      ["Amount"],
      request.refunds.applied.map(refund => Row { cells: refund_cells(refund) }),
    ),
  ]
}

// An adjustment shows what has changed, so that each column adds up to this claim's summary.
fn figures_of(line: Line, with_budget: Bool) -> List<Text> {
  (was, now) = (line.before else Value {}, line.after)
  var direct: List<Text> = [dollars(now.direct - was.direct)]
  if with_budget {
    direct.push(dollars(now.amount_over_budget() - was.amount_over_budget()))
  }

  if line.before is not none {
    return direct + [dollars(now.overhead - was.overhead), dollars(now.matched - was.matched)]
  }

  match line.spending.cost.purpose {
    :matching => [dollars(now.matched)]
    :reimbursement => direct + [dollars(now.base), percent(now.rate), dollars(now.overhead)]
  }
}

// Repeats are kept apart, so that a file of the whole year's expenses doesn't bury the rest.
fn exclusions(request: Claim) -> List<Text> {
  var excluded = List<Row>(), repeated = List<Row>()
  for each in request.excluded {
    edit rows = if each.reason is :already_in_claim(_) { repeated } else { excluded }
    rows.push(Row {
      cells: cost_cells(each.cost, [dollars(each.cost.amount)]),
      reasons: [reasons.for_excluded_cost(each.cost, each.reason)],
    })
  }

  for each in request.refunds.excluded {
    edit rows = if each.reason is :already_in_claim(_) { repeated } else { excluded }
    rows.push(Row {
      cells: refund_cells(each.refund),
      reasons: [reasons.for_excluded_refund(each.refund, each.reason)],
    })
  }

  [section("Excluded", ["Amount"], excluded), section("Excluded as repeats", ["Amount"], repeated)]
}

fn summary_table(request: Claim) -> Text {
  claimed = summary.parts_of_reimbursement(request) + [:reimbursement]
  left = request.terms.ceiling - request.after.reimbursable
  var rows: List<List<Text>> = [["Summary", "Earlier claims", "This claim", "To date"]]
  rows += claimed.map(item => item_cells(item, request))
  rows += [
    [],
    item_cells(:required_match, request),
    item_cells(:matched, request),
    ["  Left under the ceiling", "", "", dollars(left)],
  ]

  var text = unicode.format_table(rows, [:left, :right, :right, :right])
  for reason in reasons.for_totals(request) { text.add("    * {reason}\n") }
  text
}

fn item_cells(item: summary.Item, request: Claim) -> List<Text> {
  [
    "  {item.label}",
    dollars(item.earlier(request)),
    dollars(item.this_claim(request)),
    dollars(item.to_date(request)),
  ]
}
