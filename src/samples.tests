// Values and helpers that several modules' tests share.
import time { Date }
import ./expenses { Expenses }
import ./expenses_file
import ./ledger { Claim, Ledger }
import ./money { Amount }
import ./names { Name }
import ./terms { BudgetLine, Rate, Terms }

pub const example_terms: [u8] = embed "../example/terms.json"
pub const example_q1: [u8] = embed "../example/q1.csv"
pub const example_q2: [u8] = embed "../example/q2.csv"
pub const example_claim_2: [u8] = embed "../example/claim-2.txt"

// The rates are out of order on purpose.
pub const terms_json = """
  \{
    "award": "RIVER-26",
    "start": "2026-01-01",
    "end": "2026-12-31",
    "categories": ["salaries", "travel", "partners"],
    "ceiling": 100000,
    "match_percent": 20,
    "overhead_rates": [
      \{"from": "2026-07-01", "percent": 15},
      \{"from": "2025-07-01", "percent": 10}
    ],
    "subawards": [\{"name": "Lab", "cap": 25000}, \{"name": "Trust", "cap": 1000}],
    "subaward_categories": ["partners"]
  }
  """

pub fn sample_terms() -> Terms {
  terms.read(terms_json) catch e { panic("the sample terms are valid") }
}

pub fn no_match() -> Terms { Terms { ..sample_terms(), match_percent: 0 } }

pub fn with_travel_budget(amount: Amount) -> Terms {
  Terms { ..sample_terms(), budget: [BudgetLine { category: name("Travel"), amount }] }
}

// With no match or overhead, a claim is for just its costs.
pub fn costs_only(whole_dollars: Bool) -> Terms {
  overhead_rates = [Rate { from: day("2026-01-01"), percent: 0 }]
  Terms { ..sample_terms(), match_percent: 0, overhead_rates, whole_dollars }
}

pub fn day(text: Str) -> Date { Date.read(text) else panic("that's a date") }

pub fn name(text: Str) -> Name { Name.read(text) else panic("that isn't blank") }

pub const header = "id,date,category,amount,use,subaward,refund_of\n"

// `text` is a whole file, with its headings.
pub fn expenses_in(text: Str) -> Expenses {
  expenses_file.read(text, warn: _ => {})
}

pub fn rows(text: Str) -> Expenses {
  expenses_in("{header}{text}") catch e { panic("those rows are valid") }
}

pub fn new_ledger(award: Str = "RIVER-26") -> Ledger { Ledger(name(award)) }

// An award's first claim, through its first quarter.
pub fn first_draft(terms: Terms, file: Expenses) -> Claim {
  new_ledger().draft(terms, file, day("2026-03-31"))
}

// Drafts the next claim from these rows, makes it final, and returns it.
pub fn submit(
  edit history: Ledger,
  terms: Terms,
  text: Str,
  through: Str = "2027-12-31",
) -> ignorable Claim {
  next = history.draft(terms, rows(text), day(through))
  history = history.with_claim(next)
  next
}
