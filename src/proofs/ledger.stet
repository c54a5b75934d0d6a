// Why a draft, added to the earlier claims, itemizes the book that it was made from.
part of ledger

proof fn itemizes_book(history: Ledger, grown: Book, valued: [Valued], next: Claim) {
  require history.book.all_costs().is_prefix_of(grown.all_costs())
  require grown.all_refunds() == history.book.all_refunds() + next.refunds.applied
  require valued.map(each => each.spending.cost) == grown.all_costs()
  require every each in valued {
    each.spending.net
      == each.spending.cost.amount - book.refunded(grown.all_refunds(), each.spending.cost.id.key)
  }

  require itemizes_changes(next.lines, valued, history.values)
  claim rules.itemizes(history.claims + [next], valued)
  claim new_costs(next.lines) == grown.all_costs()[history.book.all_costs().size..]
  claim rules.has_each_id_once(history.claims + [next])

  book.lists_agree(history.book)
  book.lists_agree(grown)
  claims = history.claims + [next]
  (earlier, all) = (history.book.all_costs(), grown.all_costs())
  added = all[earlier.size..]
  prove all == earlier + added
  filter_none(earlier, cost => not history.values.has(cost.id.key))
  filter_all(added, cost => not history.values.has(cost.id.key))
  prove new_costs(next.lines) == added
  prove costs_in(claims) == all
  prove refunds_in(claims) == grown.all_refunds()

  prove every at in 0..valued.size {
    every figure: Figure {
      itemized(claims, valued[at].spending.cost.id.key, figure)
        == figure_of(valued[at].value, figure)
    }
  } by {
    one_change(next.lines, valued, history.values, at)
  }

  prove every key: Text {
    all.any(cost => cost.id.key == key)
      or every figure: Figure { itemized(claims, key, figure) == 0 }
  } by {
    no_change(next.lines, valued, history.values, key)
  }
}

proof fn one_change(lines: [Line], all: [Valued], earlier: Map<Text, Value>, at: Int) {
  require itemizes_changes(lines, all, earlier)
  require 0 <= at < all.size, all.all_distinct(each => each.spending.cost.id.key)
  claim every figure: Figure {
    key = all[at].spending.cost.id.key
    change_in(lines, key, figure)
      == figure_of(all[at].value, figure) - figure_of(earlier.get(key), figure)
  }
}

proof fn no_change(lines: [Line], all: [Valued], earlier: Map<Text, Value>, key: Text) {
  require itemizes_changes(lines, all, earlier)
  claim if every each in all { each.spending.cost.id.key != key } {
    every figure: Figure { change_in(lines, key, figure) == 0 }
  }
}

proof fn summary_follows(history: Ledger, valued: [Valued], next: Claim) {
  require rules.itemizes(history.claims + [next], valued)
  require rules.has_each_id_once(history.claims + [next])
  require every line in next.lines {
    valued.has(Valued { spending: line.spending, value: line.after })
  }

  require next.before == history.to_date
  require next.after.cents_carried is none or next.terms.pays_whole_dollars()
  require rules.reimburses(
    next.after,
    valued.sum(each => each.value.direct) - valued.sum(each => each.value.over_budget else 0),
  )
  claim rules.summary_follows_from(history.claims, next)

  claims = history.claims + [next]
  costs = costs_in(claims)
  book.lists_agree(history.book)
  prove costs == history.book.all_costs() + new_costs(next.lines)
  prove every each in history.claims { rules.are_for(each.lines, costs) }
  prove rules.are_for(next.lines, costs)
  rules.same_total_by_claim(claims, costs)
  prove rules.total_of(claims, :within_budget)
    == valued.sum(each => each.value.direct) - valued.sum(each => each.value.over_budget else 0)
}
