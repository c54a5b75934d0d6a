// An award's terms, and what they say about one date, category or subaward.
import json { Json }
import time { Date }
import ./money { Amount, MatchPercent, OverheadPercent }
import ./names { Name }

// A rate applies from its date until the next rate's.
pub data Rate { from: Date, percent: OverheadPercent }

pub data Subaward { name: Name, cap: Amount }

// The most direct cost that the funder pays in a category, over the whole award.
pub data BudgetLine { category: Name, amount: Amount }

pub data Terms {
  award: Name,
  start: Date,
  end: Date,
  categories: List<Name>,
  ceiling: Amount,
  match_percent: MatchPercent,
  overhead_rates: List<Rate>,
  subawards: List<Subaward> = [],
  // An expense in one of these has to name its subaward, so that a blank cell can't evade a cap.
  subaward_categories: List<Name> = [],
  // These default to none, which isn't saved, so that older claims keep their checksums and codes.
  budget: List<BudgetLine>? = none,
  no_overhead_categories: List<Name>? = none,
  whole_dollars: Bool?? = none,  // The inner none is a null, which `read` refuses.
}
  where start <= end, "the award can't end before it starts",
    overhead_rates.any(rate => rate.from <= start), "an overhead rate must cover the start"

pub Terms is Json

pub type Invalid =
  | two_rates(Date)
  | two_subawards(Name)
  | respelled_subaward(first: Name, second: Name)
  | stray_subaward_category(Name)
  | stray_no_overhead_category(Name)
  | stray_budget_category(Name)
  | two_budget_lines(Name)
  | null_whole_dollars

pub Invalid is Shown {
  fn text(self) -> Text {
    match self {
      :two_rates(date) => "two overhead rates start on {date}"
      :two_subawards(name) => "subaward {name} is listed twice"
      :respelled_subaward(first, second) =>
        "subawards {first} and {second} have the same name {names.but_for_spelling}"
      :stray_subaward_category(name) => "subaward category {name} isn't one of the categories"
      :stray_no_overhead_category(name) => "no-overhead category {name} isn't one of the categories"
      :stray_budget_category(name) => "budget category {name} isn't one of the categories"
      :two_budget_lines(name) => "category {name} has two budget lines"
      :null_whole_dollars => `"whole_dollars": must be true or false`
    }
  }
}

// Refuses a name that it doesn't know, since a misspelled term would otherwise be ignored.
pub fn read(text: Str) -> Terms {
  // No subaward has a second cap, under any spelling.
  claim if succeeds {
    result.subawards.all_distinct(subaward => subaward.name.outline())
  }

  var terms = json.decode_strict<Terms>(text)
  var dates = Set<Date>(), partners = Map<Text, Name>(), budgeted = Set<Text>()
  for rate in terms.overhead_rates {
    if not dates.add(rate.from) { fail Invalid.two_rates(rate.from) }
  }

  for subaward in terms.subawards {
    name = subaward.name
    first = partners.put(name.outline(), name) else continue
    if first.key == name.key { fail Invalid.two_subawards(name) }
    fail Invalid.respelled_subaward(first, name)
  }

  for category in terms.subaward_categories {
    if not terms.allows(category) { fail Invalid.stray_subaward_category(category) }
  }

  for line in terms.budget else [] {
    if not terms.allows(line.category) { fail Invalid.stray_budget_category(line.category) }
    if not budgeted.add(line.category.key) { fail Invalid.two_budget_lines(line.category) }
  }

  for category in terms.no_overhead_categories else [] {
    if not terms.allows(category) { fail Invalid.stray_no_overhead_category(category) }
  }

  if terms.whole_dollars is some(none) { fail Invalid.null_whole_dollars }

  // Writing false is the same as leaving it out, down to the draft's code.
  if not terms.pays_whole_dollars() { terms.whole_dollars = none }
  terms
}

pub fn Terms.pays_whole_dollars(self) -> Bool { @whole_dollars is some(some(true)) }

pub fn Terms.allows(self, category: Name) -> Bool {
  claim result == any allowed in @categories { allowed.key == category.key }

  @categories.any(allowed => allowed.key == category.key)
}

pub fn Terms.needs_subaward(self, category: Name) -> Bool {
  @subaward_categories.any(each => each.key == category.key)
}

pub fn Terms.pays_overhead_on(self, category: Name) -> Bool {
  claim result == every listed in @no_overhead_categories else [] { listed.key != category.key }

  (@no_overhead_categories else []).all(listed => listed.key != category.key)
}

// Returns the rate that had most recently started on that day.
pub fn Terms.rate_on(self, day: Date) -> Rate {
  require @start <= day
  claim @overhead_rates.has(result) and result.from <= day
  claim every rate in @overhead_rates { rate.from <= result.from or day < rate.from }

  started = @overhead_rates.filter(rate => rate.from <= day)
  started.max_by(rate => rate.from) else panic("a rate covers the start")
}

// Returns none if the terms have no subaward with this key.
pub fn Terms.cap_of(self, key: Str) -> Amount? {
  claim (result is none) == every subaward in @subawards { subaward.name.key != key }
  claim if result is some(cap) {
    any subaward in @subawards { subaward.name.key == key and subaward.cap == cap }
  }

  @subawards.first_where(subaward => subaward.name.key == key)?.cap
}

// Returns none if the category with this key has no budget line, and so no limit.
pub fn Terms.budget_of(self, key: Str) -> Amount? {
  claim (result is none) == every line in @budget else [] { line.category.key != key }
  claim if result is some(amount) {
    any line in @budget else [] { line.category.key == key and line.amount == amount }
  }

  (@budget else []).first_where(line => line.category.key == key)?.amount
}
