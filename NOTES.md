# Notes

## What must always hold
1. No dollar is claimed twice.
2. No dollar is both match and reimbursed.
3. Eligibility and the overhead rate follow the day that a cost was incurred, however late it's submitted.
4. Across all claims, a subaward earns overhead on no more than its cap, and an expense that crosses the cap earns it on the part below.
5. Across all claims, the funder is never asked for more than the ceiling, for more in a category than its budget, or for any of our share of the costs.
6. No overhead is claimed on a dollar that's over budget or in a no-overhead category.
7. No claim asks for, or counts as match, money that a refund in its file or on record has taken back. A refund is applied only once, and none is left waiting for a cost that has been claimed under its id respelled.
8. Every row of the expenses file is listed in the claim, with the reason for whatever is excluded or reduced. Otherwise the draft is refused, or it warns of the row that swallowed it. The owner accepts that stray quotes can hide even a complete row with only that warning, as an exception to rule 7 too.
9. While `whole_dollars` is true, every new claim is a whole number of dollars. No cents are lost: all the claims together are less than a dollar from the exact reimbursement to date.
10. By category, `earlier`, `this_claim` and `to_date` each add up to their Reimbursement.
11. A final claim is the draft that was reviewed, and it's never changed or lost.
12. Every claims file that an earlier build saved still loads.

## Other rules
These are the ones that neither SPEC.md nor README.md gives.

### The terms
- Amended terms reach back. Today's terms apply to every cost on record, by the date that it was incurred, and any difference goes in the next claim.
- The terms are refused for a budget line or a no-overhead category that isn't among the categories, for two budget lines for one category, or for a `whole_dollars` of `null`. A no-overhead category may be listed twice.
- Amounts, here and in the expenses, have at most two decimal places, and percentages four, not counting zeros at the end. To keep the arithmetic in range, an overhead rate is at most 1000%, and an award's costs add up to at most a quadrillion dollars.

### Rows, ids and names
- Ids, categories, subawards and the award's name are compared without regard to case, or to spaces around them.
- The draft stops for a row that's unreadable, an id that's twice in one file, an id with an invisible character, or a claimed id whose details have changed. Only a description may change. An excluded cost doesn't use up its id.
- A respelling stops the draft even if no money is at stake: for a waiting refund of 0, or for a new cost that's match or would be excluded anyway. A row that corrects a refund clears the stop even in the file that brings the respelled cost.
- In looking for a duplicate, the other cost's description counts both as it was claimed and as it is in the file.
- A line break is a line feed or a carriage return, even a lone one. A row gets one warning, however many it has, and even if it's otherwise blank. The warnings are also given when the draft stops, up to any place where the file isn't valid CSV.
- A file with no rows stops the draft if its headings run over two lines that each have six commas or more. A stray quote in a heading can hide a short file's rows that way, without any one cell having enough commas.

### Refunds
- A refund follows its cost, so its own category, use and subaward are ignored, even if they're respelled. One that names no known cost, or is more than what's left of a claimed cost, stops the draft.
- A refund waits only for its cost, even if it's dated after the award ends, and while it waits it isn't listed again unless its row is. One that an earlier build left waiting for its date is applied in the next claim, and the claim that excluded it still gives that reason.
- A row with a waiting refund's id that says anything else replaces it, even if that row is an excluded cost or refunds another cost. To cancel a waiting refund, enter it again with an amount of 0.

### Match, caps and budgets
- The match is a share of the whole award's costs to date. Dollars over budget count among those costs, but not against the ceiling.
- Match uses none of a budget or of a subaward's cap. Dollars that are over budget, or in a no-overhead category, use none of a cap.
- Costs use up a cap or a budget in the order that they were claimed, and within a claim by date and then id. Room that a refund or an amendment frees goes to the costs next in order, without their being submitted again, and they earn overhead at their own date's rate.

### Whole dollars
- Carried cents don't count toward our share.
- Rounding up what's owed to the funder can repay more than was ever paid. If $100.60 was claimed before the term was on, and is all refunded, the claim repays $101.00, and the reimbursement to date is -0.40 until a later claim collects it.

### What's printed
- A claim has the "Over budget" column and the "Over the budget" row only if its terms have a budget line, or earlier claims left something over budget. It has the "Cents carried" row only if `whole_dollars` is true, or earlier claims left cents carried.
- A cost that's over budget or in a no-overhead category still shows its day's rate, on a smaller base. Its reasons count each dollar once: as over budget, or else as in a no-overhead category, or else as over a cap.
- When less is withheld than before, for the budget, the ceiling and the match together, it's called released only as far as the exact reimbursement to date has risen. The rest is offset by the fall in costs. Carried cents change neither figure, and have their own note.
- In a description, any control character or line separator other than a line break or a tab is printed as U+FFFD.
- Totals by category give a category's name exactly as it's spelled, even if a spreadsheet would take it for a formula. `finalize` doesn't take `--by-category`.

### Final claims
- A final claim counts as paid, or if it's negative as repaid. It may be for nothing, and its last day needn't be after the previous claim's.
- Running the last `finalize` again prints that claim, and adds nothing.
- Writing `whole_dollars` as `false` gives the same draft code as leaving it out.
- A claims file's layout and line endings may change without breaking its checksum.
