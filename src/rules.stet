// What an award's claims say when they're read together, as an auditor would read them. These are
// for proofs, and look only at the claims, and never at the ledger's own running records.
import ./expenses { Cost, Refund }
import ./ledger { Claim, Line }
import ./money { Usd }
import ./valuation { Value }

pub spec fn new_costs(lines: [Line]) -> [Cost] {
  lines.filter(line => line.before is none).map(line => line.spending.cost)
}

// Every cost that these claims took in, in order.
pub spec fn costs_in(claims: [Claim]) -> [Cost] { claims.flat_map(each => new_costs(each.lines)) }

pub spec fn refunds_in(claims: [Claim]) -> [Refund] {
  claims.flat_map(each => each.refunds.applied)
}

pub type Figure = direct | matched | base | overhead

pub spec fn figure_of(value: Value?, figure: Figure) -> Usd {
  known = value else return 0
  match figure {
    :direct => known.direct
    :matched => known.matched
    :base => known.base
    :overhead => known.overhead
  }
}

// What these lines add to one figure of the cost with this key.
pub spec fn change_in(lines: [Line], key: Str, figure: Figure) -> Usd {
  lines.sum(line => if line.spending.cost.id.key == key {
    figure_of(line.after, figure) - figure_of(line.before, figure)
  } else {
    0
  })
}

// One figure of a cost, added up over its item and all of its adjustments.
pub spec fn itemized(claims: [Claim], key: Str, figure: Figure) -> Usd {
  claims.sum(each => change_in(each.lines, key, figure))
}
