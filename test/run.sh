#!/bin/sh
# Takes the example award through the built program, $PROGRAM. It runs in an empty folder.
set -eu

cp "$(dirname "$0")"/../example/* .

"$PROGRAM" init --terms terms.json --claims claims.json
"$PROGRAM" draft --terms terms.json --expenses q1.csv --claims claims.json --through 2026-03-31 > out
grep -qF 'Amount claimed: $39,296.00' out
