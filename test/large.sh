#!/bin/sh
# Claims 100,000 expenses over four quarters, from one file that holds the whole year's.
set -eu

cat > terms.json <<'END'
{
  "award": "LARGE", "start": "2026-01-01", "end": "2026-12-31", "categories": ["partners"],
  "ceiling": 99000000, "match_percent": 20,
  "overhead_rates": [{"from": "2026-01-01", "percent": 10}],
  "subawards": [{"name": "Lab", "cap": 2500050}]
}
END

awk 'BEGIN {
  print "id,date,category,amount,use,subaward,refund_of,description"
  for (i = 0; i < 100000; i++) {
    printf "E-%d,2026-%02d-15,partners,100,,Lab,,Sample %d\n", i, i % 12 + 1, i
    if (i % 10 == 0) printf "R-%d,2026-12-20,,-50,,,E-%d,\n", i, i
  }
}' > year.csv

"$PROGRAM" init --terms terms.json --claims claims.json
for through in 2026-03-31 2026-06-30 2026-09-30 2026-12-31; do
  set -- --terms terms.json --expenses year.csv --claims claims.json --through "$through"
  "$PROGRAM" draft "$@" > draft
  "$PROGRAM" finalize "$(sed -n 's/^Draft code: //p' draft)" "$@" > final
done

# 80% of 9,500,000 in direct costs and 250,005 in overhead.
"$PROGRAM" show --claims claims.json > list
grep -q '^4 .* 7,800,004.00$' list

# A budget reaches back over all of them. What's over it covers the match, and the cap is still full.
sed 's/"ceiling"/"budget": [{"category": "partners", "amount": 5000000}], &/' terms.json > cut.json
set -- --terms cut.json --expenses year.csv --claims claims.json --through 2026-12-31
"$PROGRAM" draft "$@" > draft
"$PROGRAM" finalize "$(sed -n 's/^Draft code: //p' draft)" "$@" > final
"$PROGRAM" show 5 --claims claims.json --by-category > totals
diff - totals <<'CSV'
category,budget,earlier,this_claim,to_date,left,over_budget
partners,5000000.00,9500000.00,-4500000.00,5000000.00,0.00,4500000.00
Overhead,,250005.00,0.00,250005.00,,
Over the ceiling,,0.00,0.00,0.00,,
Match shortfall,,-1950001.00,1950001.00,0.00,,
Reimbursement,99000000.00,7800004.00,-2549999.00,5250005.00,93749995.00,
CSV

# In whole dollars, the cents of a raised budget are carried.
sed 's/5000000}]/6000000.75}], "whole_dollars": true/' cut.json > whole.json
set -- --terms whole.json --expenses year.csv --claims claims.json --through 2026-12-31
"$PROGRAM" draft "$@" > draft
"$PROGRAM" finalize "$(sed -n 's/^Draft code: //p' draft)" "$@" > final
"$PROGRAM" show 6 --claims claims.json --by-category > totals
diff - totals <<'CSV'
category,budget,earlier,this_claim,to_date,left,over_budget
partners,6000000.75,5000000.00,1000000.75,6000000.75,0.00,3499999.25
Overhead,,250005.00,0.00,250005.00,,
Over the ceiling,,0.00,0.00,0.00,,
Match shortfall,,0.00,0.00,0.00,,
Cents carried,,0.00,-0.75,-0.75,,
Reimbursement,99000000.00,5250005.00,1000000.00,6250005.00,92749995.00,
CSV

# Another 50,000 costs have a note of two lines and an unknown category, so their refunds wait.
awk 'BEGIN {
  print "id,date,category,amount,use,subaward,refund_of,description"
  for (i = 0; i < 50000; i++) {
    printf "M-%d,2026-12-01,meals,100,,Lab,,\"Lunch\n%d\"\nS-%d,2026-12-20,,-50,,,M-%d,\n", i, i, i, i
  }
}' > meals.csv
"$PROGRAM" draft --terms whole.json --expenses meals.csv --claims claims.json \
  --through 2026-12-31 > draft 2> warnings
grep -qF 'Amount claimed: $0.00' draft
grep -q ' Lunch 49999$' draft
test "$(grep -c 'stray quote' warnings)" -eq 50000
tail -n 1 warnings | grep -q 'line 149999: '
