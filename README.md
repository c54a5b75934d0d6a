# grantclaim

Builds a grant's reimbursement claims from its expenses, its terms and its earlier claims. Each claim is itemized, with a reason for anything that's excluded, reduced or adjusted.

## Using it
Build it with `stet build`, which writes tmp/main, and put that on your PATH as `grantclaim`. Then, in a copy of example/:

    grantclaim init --terms terms.json --claims claims.json
    grantclaim draft --terms terms.json --expenses q1.csv --claims claims.json --through 2026-03-31
    grantclaim finalize CODE --terms terms.json --expenses q1.csv --claims claims.json --through 2026-03-31
    grantclaim draft --terms terms.json --expenses q2.csv --claims claims.json --through 2026-06-30
    grantclaim show --claims claims.json
    grantclaim show 1 --claims claims.json
    grantclaim show 1 --claims claims.json --by-category

- `init` starts an award's claims file. That's the record of what has been claimed, so back it up after each `finalize` and don't edit it. If you restore it, check with `show` that it has your last claim, or those costs will be claimed again. It has a checksum, and is refused if it has been changed.
- `draft` prints the next claim and its CODE, and changes nothing.
- `finalize` adds that claim to the claims file. It refuses if the claim is no longer the one that had this code.
- `show` lists the final claims, or prints one. [example/claim-2.txt](example/claim-2.txt) is the example's second.
- With `--by-category`, `draft` and `show N` print only the claim's [totals by category](#totals-by-category), with no code.

It exits with 1 if a file is unusable or a claim is refused, 2 for a wrong command line, and 3 if output was lost.

## The terms
They're JSON, as in [example/terms.json](example/terms.json). Dates are written as 2026-03-31.

| Name | Meaning |
|-|-|
| `award` | The award's name, which has to agree with the claims file |
| `start`, `end` | The first and last eligible days |
| `categories` | The eligible categories |
| `ceiling` | The most that the funder pays in all, with overhead |
| `match_percent` | The organization's share of all costs: direct, overhead and match. For a dollar-for-dollar match, write 50 |
| `overhead_rates` | Each `percent` applies `from` its date until the next one's. One has to cover `start` |
| `subawards` | Optional. Each has a `name`, and the `cap` on its spending that earns overhead. The terms are refused if one name is another [respelled](#the-expenses) |
| `subaward_categories` | Optional. A cost in one of these is excluded unless it names its subaward |
| `budget` | Optional. Each line has a `category`, and the `amount` that's the most direct cost that the funder pays in it over the whole award. That may be 0. A category with no line has no limit |
| `no_overhead_categories` | Optional. A cost in one of these earns no overhead |
| `whole_dollars` | Optional, `true` or `false`. If it's true, each claim is for whole dollars, and its cents carry forward. It can be turned on or off between claims |

## The expenses
They're CSV in UTF-8, as in [example/q2.csv](example/q2.csv). The file can hold one quarter or the whole award, since rows that were already claimed are recognized. It needs all of these columns but the last, and others are ignored.

| Column | Meaning |
|-|-|
| `id` | Identifies the expense for the life of the award |
| `date` | The day that the cost was incurred, or the refund received |
| `category` | Compared with the terms' categories |
| `amount` | Such as 1200.50. A refund's is negative. One with exactly three digits after its point stops the draft, since 12.000 may mean twelve thousand |
| `use` | `match`, or else `claim` or blank. To split an invoice, enter two rows |
| `subaward` | The subaward's name, or blank |
| `refund_of` | For a refund, the id of its cost. Otherwise blank |
| `description` | Any text. Each run of line breaks and tabs in it is printed as one space, and saved as it is |

An id is *respelled* if it differs only in the kind or number of its spaces, the kind of dash, a number's leading zeros, or invisible or full-width characters, as 420 does from 00420. A new id that's another one respelled stops the draft. So does a refund that would wait for a cost that's claimed under its id respelled. To clear that, give the refund a row that names the cost as it's claimed.

A cost that isn't already claimed also stops the draft if its category or subaward isn't in the terms, but is one of theirs respelled. With any other unknown name, it's excluded.

If final claims used two spellings of one subaward, the terms have to drop one. Its costs don't move to the other, so the next draft repays them. To keep one, refund it in full and enter it under a new id. Two spellings of a category in the terms are two categories, so a budget or a bar on overhead covers only the spelling that it names.

Ids that differ by lookalike letters, such as O and 0, count as different. A cost that comes back under such an id is claimed again. It's flagged if its date, amount and description match another's, but that doesn't stop the draft. A copy of a fully refunded cost isn't flagged, since that's how a cost is corrected.

Two stray quotes, such as ditto marks, make one cell of the rows between them. So a cell stops the draft if it has a line break and also at least as many commas as the file has columns, less one. That goes for every column, used or ignored, and for the headings. The message gives the line on which the row begins. Look there for a stray quote, or else take the line break out. A cell with fewer commas is accepted, since it looks just like a note of two lines.

So stray quotes can still hide a row, even a complete one or a refund, and then only a warning shows it. `draft` and `finalize` warn on standard error of every row that has a line break in any cell, used or ignored, headings included. Each warning gives the line on which the row begins, so look there for a stray quote. Warnings change no claim, code or exit status.

## How a claim is worked out
1. New costs are taken in if they're eligible, and were incurred by the `--through` date. A refund is applied as soon as its cost has been taken in, even if it's dated after that day.
2. The direct costs to date, less their refunds, use up their category's budget in the order that they were claimed. Whatever is over it is withheld.
3. The rest earns overhead at the rate of the day that it was incurred, rounded down to the cent, unless it's in a no-overhead category. In a subaward, only the part below the cap does. The report calls what earns overhead the base. Match earns none.
4. Whatever is then over the ceiling is withheld. If that, what's over budget and the match come to less than the organization's share, rounded up to the cent, the shortfall is withheld too.
5. The claim is what's left, less what earlier claims asked for. So later match releases a shortfall, and a refund or an amendment shows as an adjustment. A claim can come out as money owed to the funder.
6. With `whole_dollars`, that's rounded down to the dollar, and the summary shows the rest as "Cents carried". So $10.40 that's due is claimed as $10.00, and $10.40 that's owed to the funder is repaid as $11.00. Carried cents are part of what's due next time, and once the term is off, the next claim collects them.

[NOTES.md](NOTES.md) has the finer rules.

## Totals by category
`--by-category` prints CSV with these headings. `show` uses that claim's own terms and figures.

    category,budget,earlier,this_claim,to_date,left,over_budget

- The terms' categories come first. Then come any that they've dropped and that have a figure that isn't zero, in lower case and sorted.
- `earlier`, `this_claim` and `to_date` are direct costs within the budget, with `earlier` as the earlier claims left it. `left` is the budget less `to_date`, and with no budget line it and `budget` are blank. `over_budget` is to date.
- Last come the summary's Overhead, Over the ceiling, Match shortfall, Cents carried if it has that row, and Reimbursement. Reimbursement is the sum of the rows above it, and has the ceiling as its `budget`.

## What's proved and what's tested
Proved of every draft, taken together with all the earlier claims, under the terms that it's given. src/rules.stet and src/intake_rules.stet have the exact rules.
- Each cost in the file is either taken in, being eligible and incurred by the last day, or excluded for a reason that's true. Each refund is either applied or excluded for a reason that's true.
- No cost's id is taken in twice, and no refund's.
- A cost that was taken in counts for its amount less its refunds, or for nothing if its date, category or subaward is no longer eligible. It's all a direct cost or all match, as its row says.
- A refund is applied if, and only if, the cost that it names has been taken in, whatever the refund's date. One that has to wait is remembered until then, unless a row with its id replaces it. The claim that applies or replaces it lists it.
- No refund is left waiting for a cost that has been taken in under its id respelled. This is checked on every draft, which stops if one would be. Which ids count as respelled is only tested.
- No cost that isn't already claimed has a category or subaward that the terms have only respelled. This too is checked on every draft, and which names count is only tested.
- Direct costs use up their category's budget in turn, and the rest is over budget. So the direct costs claimed in a category are never more than its budget. Overhead comes on top of that.
- A direct cost earns overhead at its own date's rate, on the part that's within the budget, and earns none in a no-overhead category. A subaward's costs use up its cap in turn, and only the part below the cap earns overhead.
- The direct costs, overhead, match and amount over budget to date are the sums of the items.
- The claims and the cents carried add up to the most that the funder may pay. That's within the ceiling, includes no match and nothing over budget, and leaves the organization at least its share of all costs. What's withheld is counted as over budget, as over the ceiling or as a shortfall.
- With `whole_dollars`, the draft is for a whole number of dollars, and without it no cents are carried. Either way, the claims never add up to more than the funder may pay, and are less than a dollar short of it.

Proved of the totals by category, for a draft and for any final claim that loads:
- The `earlier` figures add up to the earlier claims' reimbursement, the `this_claim` figures to this claim's, and the two together to the reimbursement to date. Which row an amount goes in is only tested.

Proved of final claims:
- A claim that `finalize` adds is the draft that its files give, and has the code that was given. That it's also the draft that you reviewed depends on the code, which is only tested.
- Neither loading nor `finalize` drops or changes an earlier claim. Reading and writing the file itself is only tested.

Where the proofs stop:
- They start from the rows and terms as they were read, and end at the claim's figures, before they're printed. They say nothing about a draft that's refused.
- They know an expense only by its id. A cost that's entered again under another id is counted again, as a direct cost or as match, and at most flagged. A refund under another id is applied again.
- So a refund is missed if its cost was excluded under the id that the refund names, and is claimed under another that isn't the same one respelled, such as E-7 for E-007.

Checked as it runs:
- Whenever a claim is finalized or loaded, its items add up to its totals, and it starts where the last one ended.
- Whenever the terms file is read, no subaward's name is another's respelled.
- Whenever the claims file is loaded, it matches its checksum. That catches an edit or damage. It doesn't catch an older copy of the whole file, or someone who rewrites the checksum or marks the file as having none. A file from before there were checksums has only the first check, until its next `finalize`.

Only tested:
- That valid files are accepted, the order in which one claim's costs use up a cap or a budget, which claim a repeated row is said to be in, and that each adjustment or reduction is explained. Generated awards are compared with a separate, slow model. They have refunds that wait, including those that an earlier build left waiting for their date, amended terms, and trips through the claims file.
- That the printed report has every row and its reason, and that its columns add up, for those same awards.
- Each cell of the totals by category, for those same awards, and the CSV's layout.
- The summary's "Match required" figure.
- The summary's "Cents carried" row and its note, for those same awards, which turn `whole_dollars` on and off.
- That an award without a budget, no-overhead categories or whole dollars keeps the claims, codes and checksums that earlier builds gave it.
- That stray quotes can't hide a row without a warning, and which rows are warned of.
- Reading the files, matching names, refusing an id that could be another or an amount that could be in thousands, flagging possible duplicates, and the report's wording and layout.
- That the code changes with any part of a draft, and that the claims file reads back as it was saved.
- Saving the claims file, including two runs at once, a crash, a power loss and a failing disk.
- Size: a draft with 100,000 expenses on record takes about a second and 500 MB. Each claim records the rows that it excluded as repeats, so after 20 quarters of whole-award files, the claims file is 380 MB and `finalize` takes 3 seconds and 1.6 GB.
