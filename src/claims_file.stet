// The file that holds an award's final claims.
import json { Json }
import ./ledger { Claim, Ledger }
import ./names { Name }

data Saved { award: Name, claims: List<Claim> }

Saved is Json { is_saved = true }

pub fn encode(history: Ledger) -> Text {
  json.pretty(json.encode(Saved { award: history.award, claims: history.claims })) + "\n"
}

// Fails unless each claim adds up, and follows from the ones before it.
pub fn decode(contents: [u8]) -> Ledger {
  saved = json.decode_saved<Saved>(contents)
  var history = Ledger(saved.award)
  for each in take saved.claims { history = history.with_claim(each) }
  history
}
