# Notes

## What must always hold
1. No dollar is claimed twice.
2. No dollar is both match and reimbursed.
3. Eligibility and the overhead rate follow the day that a cost was incurred, however late it's submitted.
4. Across all claims, a subaward earns overhead on no more than its cap, and an expense that crosses the cap earns it on the part below.
5. Across all claims, the funder is never asked for more than the ceiling, or for any of our share of the costs.
6. Every expense is accounted for: whatever is excluded or reduced comes with its reason.
7. A final claim is the draft that I reviewed, and it's never changed or lost.
8. No claim asks for, or counts as match, money that a refund in its file or on record has taken back.
9. A refund is applied only once.
10. Every claims file that an earlier build saved still loads.
11. Every row of the expenses file is listed in the claim, or the draft is refused, or it warns of the row that swallowed it. The owner accepts that stray quotes can hide even a complete row with only that warning, as an exception to rule 8 too.
12. Across all claims, the funder is never asked for more in a category than its budget.
13. No overhead is claimed on a dollar that's over budget or in a no-overhead category.
14. By category, `earlier`, `this_claim` and `to_date` each add up to their Reimbursement.
15. While `whole_dollars` is true, every new claim is a whole number of dollars.
16. No cents are lost: all the claims together are less than a dollar from the exact reimbursement to date.
17. No refund is left waiting for a cost that has been claimed under its id respelled.

## Other rules
- The match is a share of the whole award's costs to date. A shortfall is withheld, and a later claim releases it once other dollars have been put up as match.
- Match earns no overhead, and uses none of a subaward's cap or of a budget.
- Dollars that are over budget, or in a no-overhead category, use none of a subaward's cap.
- The budget comes before the ceiling. Dollars over budget don't count against the ceiling, but do count among all costs and toward our share.
- A budget line or a no-overhead category that isn't among the categories is refused, and so are two budget lines for one category. A no-overhead category may be listed twice.
- Amended terms reach back. Today's terms apply to every cost on record, by the date that it was incurred, and any difference goes in the next claim.
- The claims file is the only record, and the accountant doesn't give the amount claimed so far. With an older copy of it, or one whose checksum was rewritten or marked as missing, a draft claims the lost claims' costs again, and only its number and its earlier totals show that.
- Ids, categories, subawards and the award's name are compared without regard to case, or to spaces around them.
- An id with an invisible character in it, such as a zero-width space, stops the draft, since it could pass a claimed expense off as a new one.
- So does a new id that's one on record, or another row's, *respelled*: the same but for the kind or number of its spaces, the kind of dash, invisible or full-width characters, or a number's leading zeros. Pasting, or saving from a spreadsheet, can make such changes.
- A refund stops the draft if it would wait for a cost whose id, respelled, is that of one that this claim or an earlier one takes in. That goes for a refund of 0, and for one that's already waiting on record. A row with the refund's id that names the cost as it's claimed clears this, even in the file that brings the cost.
- A new cost with a respelled category or subaward stops the draft even if it's match, or would be excluded for another reason. One that's already claimed doesn't, and nor does a refund.
- Costs use up a cap or a budget in the order that they were claimed, and within a claim by date and then id. Room that a refund or an amendment frees goes to the costs next in order, without their being submitted again, and they earn overhead at their own date's rate.
- A claim has the "Over budget" column and the "Over the budget" row only if its terms have a budget line, or earlier claims left something over budget. An award that never had a budget or no-overhead categories keeps the draft codes that earlier builds gave.
- A claim has the "Cents carried" row only if `whole_dollars` is true, or earlier claims left cents carried. An award that never had the term true keeps the draft codes that earlier builds gave, even if it's written as `false`. A `null` is refused.
- With `whole_dollars`, money that's owed to the funder is rounded up, so that no refunded cent stays claimed. If $10.40 is owed, the claim repays $11.00 and carries $0.60.
- That can repay more than was ever paid. If $100.60 was claimed before the term was on, and is all refunded, the claim repays $101.00, and the reimbursement to date is -0.40 until a later claim collects it.
- Carried cents don't count toward our share. After the award's last claim they stay unclaimed, unless the term is turned off for one more.
- A cost that's over budget or in a no-overhead category still shows its day's rate, on a smaller base. Its reasons count each dollar once: as over budget, or else as in a no-overhead category, or else as over a cap.
- A row that's unreadable, an id that's twice in one file, or a claimed id whose details have changed stops the draft. Only a description may change. To correct a final cost, or move it to or from match, refund it in full and enter it under a new id.
- A line break is a line feed or a carriage return, even a lone one. Any other control character or line separator in a description is printed as U+FFFD.
- A row gets one warning, however many line breaks it has, and even if it's otherwise blank. The warnings are also given when the draft stops, up to any place where the file isn't valid CSV.
- A file with no rows also stops the draft if its headings run over two lines that each have six commas or more. A stray quote in a heading can hide a short file's rows that way, without any one cell having enough commas.
- A new cost with the same date, amount and description as another is claimed, and flagged as a possible duplicate, which doesn't stop the draft. The other's description counts both as it was claimed and as it is in the file. A cost with another description isn't flagged, and nor is a copy of a fully refunded cost, or a refund under a new id.
- An excluded cost doesn't use up its id, and is only claimed if it's submitted again.
- A refund follows its cost, so its own category, use and subaward are ignored. One that names no known cost, or is more than what's left of a claimed cost, stops the draft.
- A refund waits only for its cost. It's applied even if it's dated after the claim's last day, or after the award ends. One that an earlier build left waiting for its date is applied in the next claim, and the claim that left it out still gives that reason.
- A refund that a final claim left out is remembered, and is applied once its cost is claimed. Until then it isn't listed again unless its row is, so it's never applied if its cost is claimed under a new id that isn't just the old one respelled.
- Any row with a waiting refund's id replaces it, even one for another cost. If that row says anything else, even as an excluded cost, the claim lists the refund as replaced. To cancel one, enter it again with an amount of 0.
- When less is withheld than before, for the budget, the ceiling and the match together, it's called released only as far as the exact reimbursement to date has risen. The rest is offset by the fall in costs. Carried cents change neither figure, and have their own note.
- A final claim counts as paid, or if it's negative as repaid. It may be for nothing, and its last day needn't be after the previous claim's.
- A claims file that no longer matches its checksum is refused, though its layout and line endings may change. One from before there were checksums gets one at its next `finalize`.
- Running the last `finalize` again prints that claim, and adds nothing.
- Totals by category give a category's name exactly as it's spelled, even if a spreadsheet would take it for a formula. `finalize` doesn't take `--by-category`.
- Amounts have at most two decimal places, and percentages four, not counting zeros at the end. Only the expenses file refuses three digits after the point, so in the terms 25.000 is $25.00. To keep the arithmetic in range, an overhead rate is at most 1000%, and an award's costs add up to at most a quadrillion dollars.
