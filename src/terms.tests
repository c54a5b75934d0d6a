import ./names { Glyph, spell }
import ./samples { day, name, no_match, sample_terms, terms_json }

// Returns why the sample terms are refused after this edit.
fn refusal(before: Str, after: Str) -> Text {
  _ = read(terms_json.replace(before, after)) catch e { return "{e}" }
  "accepted"
}

test "a rate runs from its first day until the next one starts" {
  terms = sample_terms()
  expect terms.rate_on(day("2026-01-01")).percent == 10
  expect terms.rate_on(day("2026-06-30")).percent == 10
  expect terms.rate_on(day("2026-07-01")).percent == 15
  expect terms.rate_on(day("9999-12-31")).percent == 15
}

test "names match whatever their case" {
  terms = sample_terms()
  expect terms.allows(name("TRAVEL ")) and not terms.allows(name("meals"))
  expect terms.cap_of(name("LAB").key) == 25_000
  expect terms.cap_of(name("Labs").key) is none
}

test "terms that are unclear or impossible are refused" {
  expect refusal("2026-12-31", "2025-12-31") == "the award can't end before it starts"
  expect refusal("2025-07-01", "2026-01-02") == "an overhead rate must cover the start"
  expect refusal("2025-07-01", "2026-01-01") == "accepted"
  expect refusal("2026-07-01", "2025-07-01") == "two overhead rates start on 2025-07-01"
  expect refusal("Trust", "lab") == "subaward lab is listed twice"
  expect refusal(`["partners"]`, `["partner"]`)
    == "subaward category partner isn't one of the categories"
  expect refusal(": 20,", ": 120,") == `"match_percent": must be from 0 to 100`
  expect refusal("100000", "-1") == `"ceiling": must be from 0 to a quadrillion`
  expect refusal("RIVER-26", " ") == `"award": can't be blank`
  expect refusal(`"subawards"`, `"sub_awards"`).contains("sub_awards")
}

test "terms are refused just if two subawards have one name, however it's written" (
  words: [[Glyph; 3]; 2],
  ways: [[u8; 4]; 2],
) {
  word = words[each(0, 1)]
  var award = no_match()
  award.subawards[0].name = spell(words[0], ways[0])
  award.subawards.push(Subaward { name: spell(word, ways[1]), cap: 1 })
  text = json.encode(award)
  if word == words[0] { expect read(text) fails Invalid(_) } else { expect read(text) == award }
}

// Returns why the sample terms are refused with this term added.
fn refusal_with(term: Str) -> Text { refusal(`"ceiling"`, "{term}, \"ceiling\"") }

test "a no-overhead category has to be one of the categories" {
  expect refusal_with(`"no_overhead_categories": [" Travel", "travel"]`) == "accepted"
  expect refusal_with(`"no_overhead_categories": ["travel", "Meals"]`)
    == "no-overhead category Meals isn't one of the categories"
}

test "a category has at most one budget line, and its amount may be 0" {
  line = `{"category": "Travel", "amount": 0}`
  expect refusal_with("\"budget\": [{line}]") == "accepted"
  expect refusal_with("\"budget\": [{line}, {line.replace("Travel", "TRAVEL ")}]")
    == "category TRAVEL has two budget lines"
  expect refusal_with("\"budget\": [{line.replace("Travel", "travle")}]")
    == "budget category travle isn't one of the categories"
  expect refusal_with("\"budget\": [{line.replace("0", "-1")}]")
    == `"budget[0].amount": must be from 0 to a quadrillion`
}

fn with_whole_dollars(value: Str) -> Terms {
  read(terms_json.replace(`"ceiling"`, "\"whole_dollars\": {value}, \"ceiling\""))
}

test "whole_dollars is true or false, and false is the same as leaving it out" {
  expect with_whole_dollars("true").pays_whole_dollars()
  expect with_whole_dollars("false") == sample_terms() and not sample_terms().pays_whole_dollars()
  expect refusal_with("\"whole_dollars\": {each(`"yes"`, `"true"`, "1", "0", "null", "[]")}")
    == `"whole_dollars": must be true or false`
}
