# Notes

## Open questions
- **Is a match shortfall lost for good?** We take the match as a share of the whole award's costs to date. A shortfall is withheld, and is released by a later claim once other dollars have been put up as match. A funder that wants the match met quarter by quarter would not release it.
- **Does match earn overhead, or use up a subaward's cap?** We do neither, since funders usually have to approve counting overhead as match.
- **Do amended terms reach back?** We apply today's terms to every cost on record, by the date that it was incurred, and put any difference in the next claim.

## What must always hold
1. No dollar is claimed twice.
2. No dollar is both match and reimbursed.
3. Eligibility and the overhead rate follow the day that a cost was incurred, however late it's submitted.
4. Across all claims, a subaward earns overhead on no more than its cap, and an expense that crosses the cap earns it on the part below.
5. Across all claims, the funder is never asked for more than the ceiling, or for any of our share of the costs.
6. Every expense is accounted for: whatever is excluded or reduced comes with its reason.
7. A final claim is the draft that I reviewed, and it's never changed or lost.
