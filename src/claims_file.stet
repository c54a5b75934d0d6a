// The file that holds an award's final claims, and the code that identifies a draft.
import codec
import json { Json }
import sha256
import ./ledger { Claim, Ledger }
import ./names { Name }

data Saved { award: Name, claims: List<Claim> }

Saved is Json { is_saved = true }

pub fn encode(history: Ledger) -> Text {
  json.pretty(json.encode(Saved { award: history.award, claims: history.claims })) + "\n"
}

// Fails unless each claim adds up, and follows from the ones before it.
pub fn decode(contents: [u8]) -> Ledger {
  saved = json.decode_saved<Saved>(contents)
  var history = Ledger(saved.award)
  for each in take saved.claims { history = history.with_claim(each) }
  history
}

// A digest of everything in a claim. `finalize` asks for it, to be sure that nothing has changed
// since the draft was reviewed.
pub fn code_of(request: Claim) -> Text { codec.hex(sha256.sha256(json.encode(request))[..6]) }
