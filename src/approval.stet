// How a draft becomes final. Its code ties the claim that's saved to the one that was reviewed.
import codec
import json
import sha256
import time { Date }
import ./expenses { Expenses }
import ./ledger { Claim, Ledger }
import ./terms { Terms }

pub data StaleCode {}

pub StaleCode is Shown {
  fn text(self) -> Text {
    "that isn't the code of the draft that these files give now. Run draft, and review it again"
  }
}

// A digest of everything in a claim, including its terms and the totals that it starts from.
pub fn code_of(request: Claim) -> Text { codec.hex(sha256.sha256(json.encode(request))[..6]) }

pub fn finalize(
  take history: Ledger,
  terms: Terms,
  expenses: Expenses,
  through: Date,
  code: Str,
) -> Ledger {
  // It adds the draft of these inputs, which has that code, and leaves the earlier ones as they
  // were.
  claim if succeeds {
    result.claims.last() is some(added)
      and added == (old history).draft(terms, expenses, through)
      and code_of(added) == code
      and result.claims == (old history).claims + [added]
  }

  next = history.draft(terms, expenses, through)
  if code_of(next) != code { fail StaleCode {} }
  history.with_claim(next)
}

// Recognizes a `finalize` that has already been done, as when it's run again after a crash.
pub fn is_last(history: Ledger, code: Str, through: Date) -> Bool {
  history.claims.last() is some(last) and last.through == through and code_of(last) == code
}
