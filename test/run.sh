#!/bin/sh
# Takes the example award through the built program, $PROGRAM. It runs in an empty folder.
set -eu

cp "$(dirname "$0")"/../example/* .

# Drafts a claim from these expenses and through this date, and makes it final.
submit() {
  set -- --terms terms.json --expenses "$1" --claims claims.json --through "$2"
  "$PROGRAM" draft "$@" > draft
  "$PROGRAM" finalize "$(sed -n 's/^Draft code: //p' draft)" "$@" > final
}

"$PROGRAM" init --terms terms.json --claims claims.json
submit q1.csv 2026-03-31
grep -qF 'Amount claimed: $39,296.00' final
submit q2.csv 2026-06-30
diff claim-2.txt final
"$PROGRAM" show 2 --claims claims.json > shown
diff claim-2.txt shown
