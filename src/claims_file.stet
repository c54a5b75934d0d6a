// The file that holds an award's final claims.
import codec
import json { Json }
import sha256 { Sha256 }
import ./ledger { Claim, Ledger }
import ./names { Name }

// A file from before there were checksums has none, until its next claim is made final.
type Checksum = sha256(Text) | not_recorded

data Saved { award: Name, checksum: Checksum, claims: List<Claim> }

Saved is Json {
  is_saved = true
  version = 2

  fn upgrade(take old: SavedV1) -> Saved {
    Saved { award: old.award, checksum: :not_recorded, claims: old.claims }
  }
}

data SavedV1 { award: Name, claims: List<Claim> }

SavedV1 is Json

pub data Altered {}

pub Altered is Shown {
  fn text(self) -> Text {
    "it has been edited or damaged since it was saved. Restore a backup"
  }
}

// This covers what the file says and not its layout, so line endings may change. A new field in a
// Claim changes it too, unless that's none in old claims, and so needs a new kind of Checksum.
fn checksum_of(award: Name, claims: [Claim]) -> Text {
  var hash = Sha256()
  hash.add(json.encode(award))
  for each in claims { hash.add(json.encode(each)) }
  codec.hex(hash.digest())
}

pub fn encode(history: Ledger) -> Text {
  checksum = Checksum.sha256(checksum_of(history.award, history.claims))
  json.pretty(json.encode(Saved { award: history.award, checksum, claims: history.claims })) + "\n"
}

// Fails unless the claims are as they were saved, and each adds up and follows the ones before it.
pub fn decode(contents: [u8]) -> Ledger {
  claim if succeeds and json.decode_saved<Saved>(contents) returns saved {
    result.claims == saved.claims
      and if saved.checksum is :sha256(sum) { sum == checksum_of(saved.award, result.claims) }
  }

  saved = json.decode_saved<Saved>(contents)
  if saved.checksum is :sha256(sum) and sum != checksum_of(saved.award, saved.claims) {
    fail Altered {}
  }

  var history = Ledger(saved.award)
  spec all = saved.claims
  for at, each in take saved.claims {
    invariant history.claims == all[..at]

    history = history.with_claim(each)
  }

  history
}
