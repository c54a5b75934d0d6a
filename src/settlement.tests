// Returns what's reimbursable, over the ceiling and short of match, under a ceiling of 1,000.
fn split(direct: Total, matched: Total, match_percent: MatchPercent) -> (Total, Total, Total) {
  settled = settle(Costs { direct, matched }, 1000, match_percent)
  (settled.reimbursable, settled.over_ceiling, settled.shortfall)
}

test "a shortfall reduces the claim, and spare match doesn't raise it" {
  expect split(800, 200, 20) == (800, 0, 0)
  expect split(900, 100, 20) == (800, 0, 100)
  expect split(1000, 0, 20) == (800, 0, 200)
  expect split(500, 900, 20) == (500, 0, 0)
}

test "what's over the ceiling counts toward the organization's share" {
  expect split(2000, 0, 20) == (1000, 1000, 0)
  expect split(1100, 0, 20) == (880, 100, 120)
}

test "costs of nothing or a cent are settled, and so is a match of 0% or 100%" {
  expect split(0, 0, 20) == (0, 0, 0)
  expect split(0.01, 0, 20) == (0, 0, 0.01)
  expect split(700, 0, 0) == (700, 0, 0)
  expect split(700, 300, 100) == (0, 0, 700)
}

test "overhead is among the costs that are shared" {
  settled = settle(Costs { direct: 800, overhead: 80, matched: 120 }, 1000, 20)
  expect settled.required_match == 200 and settled.reimbursable == 800
}

test "what's over budget doesn't count against the ceiling, and does count toward the share" {
  costs = Costs { direct: 13_000, overhead: 1200, matched: 1000, over_budget: 1000 }
  expect settle(costs, 12_500, 25) == Settlement {
    costs,
    required_match: 3800,
    over_ceiling: 700,
    shortfall: 1100,
    reimbursable: 11_400,
  }
}
