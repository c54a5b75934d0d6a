// Costs and refunds, as the accountant submits them.
import time { Date }
import ./money { Amount, Usd }
import ./names { Name }

// A whole cost has one purpose. To split an invoice, enter it as two costs.
pub table Purpose | word: Str {
  reimbursement   | "claim"
  matching        | "match"
}

pub data Cost {
  id: Name,
  incurred: Date,
  category: Name,
  amount: Amount,
  purpose: Purpose,
  subaward: Name?,
  description: Text,
}

// Money that came back on a cost. It shares that cost's eligibility, rate, purpose and subaward.
pub data Refund { id: Name, received: Date, cost_id: Name, amount: Amount }

// Two rows are the same refund if these are equal.
pub type RefundDetails = (Text, Date, Amount, Text)

pub fn Refund.details(self) -> RefundDetails { (@id.key, @received, @amount, @cost_id.key) }

pub data Expenses { costs: List<Cost> = [], refunds: List<Refund> = [] }
