#!/bin/sh
# Takes the example award through the built program, $PROGRAM. It runs in an empty folder.
set -eu

cp "$(dirname "$0")"/../example/* .

# Drafts a claim from these expenses and through this date, and makes it final with this code.
# README.md gives the same codes.
submit() {
  code=$3
  set -- --terms terms.json --expenses "$1" --claims claims.json --through "$2"
  "$PROGRAM" draft "$@" > draft
  grep -qx "Draft code: $code" draft
  "$PROGRAM" finalize "$code" "$@" > final
}

"$PROGRAM" init --terms terms.json --claims claims.json
submit q1.csv 2026-03-31 36a7828a8302
grep -qF 'Amount claimed: $39,296.00' final
submit q2.csv 2026-06-30 b6d7488f126e
diff claim-2.txt final
"$PROGRAM" show 2 --claims claims.json > shown
diff claim-2.txt shown
