// Exact dollars and percentages. Every rounding favors the funder.

pub type Usd = Decimal(2)

// The most that an award's expenses may add up to. It keeps every total, with overhead, in range.
pub const max_amount: Usd = 1_000_000_000_000_000

pub type Amount = Usd where 0 <= it <= max_amount, "must be from 0 to a quadrillion"

// There's room for `max_amount` and the highest overhead on it.
pub type Total = Usd where 0 <= it <= max_amount * 11

// A figure that older claims don't have is saved as a `Positive?`, which is none and left out when
// it's 0. So those claims keep their checksums, and an award without it keeps its draft codes.
pub type Positive = Total where it > 0

pub fn unless_zero(amount: Total) -> Positive? {
  claim (result else 0) == amount

  Positive.of(amount)
}

pub type Percent = Decimal(4)
pub type OverheadPercent = Percent where 0 <= it <= 1000, "must be from 0 to 1000"
pub type MatchPercent = Percent where 0 <= it <= 100, "must be from 0 to 100"

// 100%, in a Percent's units.
pub const whole = 1_000_000

// Rounds down to the cent.
pub fn overhead_on(base: Amount, rate: OverheadPercent) -> Total {
  claim result.units * whole <= base.units * rate.units < (result.units + 1) * whole

  base.mul_div(rate.units, whole, :floor) else panic("ten times an Amount fits")
}

// Rounds up to the cent.
pub fn share_of(costs: Usd, share: MatchPercent) -> Usd {
  require costs >= 0
  claim (result.units - 1) * whole < costs.units * share.units <= result.units * whole
  claim 0 <= result <= costs

  costs.mul_div(share.units, whole, :ceiling) else panic("a share is no more than the whole")
}

pub fn dollars(amount: Usd) -> Text { amount.text().with_commas() }

pub fn percent(rate: Percent) -> Text { "{rate.text().without_trailing_zeros()}%" }

expect overhead_on(0.99, 10) == 0.09
expect overhead_on(max_amount, 1000) == max_amount * 10
expect share_of(0.01, 20) == 0.01
expect dollars(-1234.5) == "-1,234.50"
expect percent(52.5) == "52.5%" and percent(10) == "10%" and percent(0) == "0%"
