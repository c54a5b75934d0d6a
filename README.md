# grantclaim

grantclaim is a command for a grants accountant. Each quarter, she asks a funder to repay what a project has spent. The command builds that claim from the project's expenses, the award's terms and the earlier claims. It itemizes the claim, and gives a reason for anything that's excluded, reduced or adjusted.

The terms say which dates and categories of cost are eligible, and they set these limits:
- The **ceiling** is the most that the funder pays over the whole award. A **budget** is the most that it pays for the costs in one category.
- The **match** is the share of all costs that her organization has to cover itself. Each cost is either put up as match, or claimed as a **direct cost**. If there's too little match, the **shortfall** is withheld from the claim.
- **Overhead** is a percentage that's added to direct costs, to pay for general administration. Its rate can change from one date to another.
- A **subaward** is work that's passed to a partner. Only its spending up to a **cap** earns overhead, counted across all claims.

## Making a claim
From the project's folder, build the command, and go to a copy of the example award:

    stet build
    work=$(mktemp -d)
    cp tmp/main "$work/grantclaim"
    cp example/* "$work"
    cd "$work"

Start the award's claims file, and draft its first claim:

    ./grantclaim init --terms terms.json --claims claims.json
    ./grantclaim draft --terms terms.json --expenses q1.csv --claims claims.json --through 2026-03-31

`init` says that it has started the file. `draft` changes nothing, and prints this:

    Claim 1 for RIVER-26, through 2026-03-31 (DRAFT)

    Costs claimed
      Id     Date        Category                 Direct       Base  Rate  Overhead  Description
      E-101  2026-01-31  salaries              18,000.00  18,000.00   10%  1,800.00  Field staff
      E-102  2026-02-12  travel                 1,200.00   1,200.00   10%    120.00  Flights to the site
      E-103  2026-03-15  partners (Delta Lab)  20,000.00  20,000.00   10%  2,000.00  Water testing

    Costs put up as match
      Id     Date        Category     Match  Description
      E-105  2026-03-31  salaries  6,000.00  Director's time

    Excluded
      Id     Date        Category  Amount  Description
      E-100  2025-12-19  supplies  640.00  Sample bottles
        * Not eligible: incurred before the award started on 2026-01-01.
      E-104  2026-03-20  meals     180.00  Team dinner
        * Not eligible: the award doesn't allow the category meals.

    Summary                   Earlier claims  This claim     To date
      Direct costs                      0.00   39,200.00   39,200.00
      Overhead                          0.00    3,920.00    3,920.00
      Over the ceiling                  0.00        0.00        0.00
      Match shortfall                   0.00   -3,824.00   -3,824.00
      Reimbursement                     0.00   39,296.00   39,296.00

      Match required                    0.00    9,824.00    9,824.00
      Match put up                      0.00    6,000.00    6,000.00
      Left under the ceiling                              210,704.00
        * The organization must cover 20% of all costs to date, which is 9,824.00, and has covered 6,000.00.
        * The shortfall of 3,824.00 is withheld until more match is put up.

    Amount claimed: $39,296.00
    Draft code: 36a7828a8302

Once you've reviewed the draft, make it final with its code. Then do the same for the second quarter, and list the claims:

    ./grantclaim finalize 36a7828a8302 --terms terms.json --expenses q1.csv --claims claims.json --through 2026-03-31
    ./grantclaim draft --terms terms.json --expenses q2.csv --claims claims.json --through 2026-06-30
    ./grantclaim finalize b6d7488f126e --terms terms.json --expenses q2.csv --claims claims.json --through 2026-06-30
    ./grantclaim show --claims claims.json

`finalize` adds the claim to the claims file, and prints it marked FINAL, as in [example/claim-2.txt](example/claim-2.txt). It refuses if the files no longer give the draft that had that code. `show` prints this:

    Claim  Through        Amount    To date
    1      2026-03-31  39,296.00  39,296.00
    2      2026-06-30  13,116.00  52,412.00

With a number, as in `show 1`, it prints that claim again. With `--by-category`, `draft` and `show 1` print only the claim's [totals by category](#totals-by-category), with no code.

The claims file is the only record of what has been claimed, so back it up after each `finalize`. Don't edit it, since it has a checksum and is refused if it has been changed. If you restore it, check with `show` that it has your last claim, or those costs will be claimed again.

The command exits with 1 if a file is unusable or a claim is refused, 2 for a wrong command line, and 3 if output was lost.

## The terms
The terms are a JSON file, such as [example/terms.json](example/terms.json). Dates are written as 2026-03-31.

| Name | Meaning |
|-|-|
| `award` | The award's name, which has to agree with the claims file |
| `start`, `end` | The first and last eligible days |
| `categories` | The eligible categories |
| `ceiling` | The most that the funder pays in all, with overhead |
| `match_percent` | The organization's share of all costs: direct, overhead and match. For a dollar-for-dollar match, write 50 |
| `overhead_rates` | Each `percent` applies `from` its date until the next one's. One has to cover `start` |
| `subawards` | Optional. Each has a `name`, and the `cap` on its spending that earns overhead. The terms are refused if one name is another [respelled](#the-expenses) |
| `subaward_categories` | Optional. A cost in one of these is excluded unless it names its subaward |
| `budget` | Optional. Each line has a `category`, and the `amount` that's the most direct cost that the funder pays in it over the whole award. That may be 0. A category with no line has no limit |
| `no_overhead_categories` | Optional. A cost in one of these earns no overhead |
| `whole_dollars` | Optional, `true` or `false`. If it's true, each claim is for whole dollars, and its cents carry forward. It can be turned on or off between claims |

## The expenses
The expenses are a CSV file in UTF-8, such as [example/q2.csv](example/q2.csv). The file can hold one quarter or the whole award, since rows that were already claimed are recognized. It needs all of these columns but the last, and others are ignored.

| Column | Meaning |
|-|-|
| `id` | Identifies the expense for the life of the award |
| `date` | The day that the cost was incurred, or the refund received |
| `category` | Compared with the terms' categories |
| `amount` | Such as 1200.50. A refund's is negative. One with exactly three digits after its point stops the draft, since 12.000 may mean twelve thousand |
| `use` | `match`, or else `claim` or blank. To split an invoice, enter two rows |
| `subaward` | The subaward's name, or blank |
| `refund_of` | For a refund, the id of its cost. Otherwise blank |
| `description` | Any text. Each run of line breaks and tabs in it is printed as one space, and saved as it is |

An excluded cost is only claimed if it's submitted again. Its refund *waits*: it's kept in the claims file, and applied once a cost with that id is claimed. To correct a final cost, or to move it to or from match, refund it in full and enter it under a new id.

### Respelled ids and names
An id or a name is *respelled* if it differs from another only in the kind or number of its spaces, the kind of dash, invisible or full-width characters, or leading zeros when it's all digits. Pasting or a spreadsheet can do that, as when 00420 becomes 420. Each of these stops the draft:
- A new id is a respelling of one on record, or of another row's.
- A refund would wait for a cost that's claimed with its id respelled, or a cost that a refund is already waiting for comes back respelled. To clear that, give the refund a row that spells the cost's id that way.
- A cost that isn't already claimed has a category or subaward that isn't in the terms, but is one of theirs respelled. With any other unknown name, the cost is only excluded.

### Stray quotes
Two stray quotes, such as ditto marks, make one cell of the rows between them. So a cell stops the draft if it has a line break and also at least as many commas as the file has columns, less one. That goes for every column, used or ignored, and for the headings. The message gives the line on which the row begins. Look there for a stray quote, or else take the line break out. A cell with fewer commas is accepted, since it looks just like a note of two lines.

So stray quotes can still hide a row, even a complete one or a refund, and then only a warning shows it. `draft` and `finalize` warn on standard error of every row that has a line break in any cell, used or ignored, headings included. Each warning gives the line on which the row begins, so look there for a stray quote. Warnings change no claim, code or exit status.

## How a claim is worked out
1. New costs are taken in if they're eligible, and were incurred by the `--through` date. A refund is applied as soon as its cost has been taken in, even if it's dated after that day.
2. The direct costs to date, less their refunds, use up their category's budget in the order that they were claimed. Whatever is over it is withheld.
3. The rest earns overhead at the rate of the day that it was incurred, rounded down to the cent, unless it's in a no-overhead category. In a subaward, only the part below the cap does. The report calls what earns overhead the base. Match earns none.
4. Whatever is then over the ceiling is withheld. If that, what's over budget and the match come to less than the organization's share, rounded up to the cent, the shortfall is withheld too.
5. The claim is what's left, less what earlier claims asked for. So later match releases a shortfall, and a refund or an amendment shows as an adjustment. A claim can come out as money owed to the funder.
6. With `whole_dollars`, that's rounded down to the dollar, and the summary shows the rest as "Cents carried". So $10.40 that's due is claimed as $10.00, and $10.40 that's owed to the funder is repaid as $11.00. Carried cents are part of what's due next time, and once the term is off, the next claim collects them.

[NOTES.md](NOTES.md) has the finer rules.

## Totals by category
`--by-category` prints CSV with these headings. `show` uses that claim's own terms and figures.

    category,budget,earlier,this_claim,to_date,left,over_budget

- The terms' categories come first. Then come any that they've dropped and that have a figure that isn't zero, in lower case and sorted.
- `earlier`, `this_claim` and `to_date` are direct costs within the budget, with `earlier` as the earlier claims left it. `left` is the budget less `to_date`, and with no budget line it and `budget` are blank. `over_budget` is to date.
- Last come the summary's Overhead, Over the ceiling, Match shortfall, Cents carried if it has that row, and Reimbursement. Reimbursement is the sum of the rows above it, and has the ceiling as its `budget`.

## Limits that can cost money
Besides [a row that stray quotes hide](#stray-quotes), watch for these.
- **An older claims file claims its lost costs again.** So does an edited one whose checksum was rewritten or marked as missing. Only the draft's number and its earlier totals show it.
- **A cost that comes back under another id is counted again,** as a direct cost or as match. That includes lookalike letters such as O and 0, E-7 for E-007, and an id that a spreadsheet has turned into a date. The copy is flagged if its date, amount and description match another's, but that doesn't stop the draft. A copy of a fully refunded cost isn't flagged, since that's how a cost is corrected.
- **A refund that comes back under another id is applied again,** and isn't flagged.
- **A waiting refund is missed if its cost is claimed under another id,** unless that's the same one respelled. It's also replaced by any row that reuses its id, though the claim says so.
- **A subaward's costs don't move to another name.** If final claims used two spellings of one subaward, the terms have to drop one, and the next draft repays its costs. Renaming a subaward does the same. To keep such a cost, refund it in full and enter it under a new id.
- **Two spellings of a category in the terms are two categories.** A budget or a bar on overhead covers only the spelling that it names.
- **In the terms, 25.000 is $25.00.** Only the expenses file refuses three digits after the point.
- **Cents that are carried after the award's last claim stay unclaimed,** unless `whole_dollars` is turned off for one more.

## What's proved and what's tested
`stet prove --thorough` checks the proofs, and `stet test --thorough --scripts` runs the tests.

### Proved
The following is proved of every draft, taken together with all the earlier claims, under the terms that it's given. src/rules.stet, src/intake_rules.stet and src/respelling.stet have the exact rules.
- Each cost in the file is either taken in, being eligible and incurred by the last day, or excluded for a reason that's true. Each refund is either applied or excluded for a reason that's true.
- No cost's id is taken in twice, and no refund's.
- A cost that was taken in counts for its amount less its refunds, or for nothing if its date, category or subaward is no longer eligible. It's all a direct cost or all match, as its row says.
- A refund is applied if, and only if, the cost that it names has been taken in, whatever the refund's date. Otherwise it waits until then, unless a row with its id replaces it. The claim that applies or replaces it lists it.
- No refund is left waiting for a cost that has been taken in under its id respelled. This is checked on every draft, which stops if one would be. Which ids count as respelled is only tested.
- No cost that isn't already claimed has a category or subaward that the terms have only respelled. This too is checked on every draft, and which names count is only tested.
- Direct costs use up their category's budget in turn, and the rest is over budget. So the direct costs claimed in a category are never more than its budget. Overhead comes on top of that.
- A direct cost earns overhead at its own date's rate, on the part that's within the budget, and earns none in a no-overhead category. A subaward's costs use up its cap in turn, and only the part below the cap earns overhead.
- The direct costs, overhead, match and amount over budget to date are the sums of the items.
- The claims and the cents carried add up to the most that the funder may pay. That's within the ceiling, includes no match and nothing over budget, and leaves the organization at least its share of all costs. What's withheld is counted as over budget, as over the ceiling or as a shortfall.
- With `whole_dollars`, the draft is for a whole number of dollars, and without it no cents are carried. Either way, the claims never add up to more than the funder may pay, and are less than a dollar short of it.

The totals by category are proved to add up, for a draft and for any final claim that loads. The `earlier` figures add up to the earlier claims' reimbursement, the `this_claim` figures to this claim's, and the two together to the reimbursement to date. Which row an amount goes in is only tested.

Two things are proved of final claims.
- A claim that `finalize` adds is the draft that its files give, and has the code that was given. That it's also the draft that you reviewed depends on the code, which is only tested.
- Neither loading nor `finalize` drops or changes an earlier claim. Reading and writing the file itself is only tested.

The proofs start from the rows and terms as they were read, and end at the claim's figures, before they're printed. They say nothing about a draft that's refused. They know an expense only by its id, so they don't rule out [the limits above](#limits-that-can-cost-money).

### Checked as it runs
- Whenever a claim is finalized or loaded, its items add up to its totals, and it starts where the last one ended.
- Whenever the terms file is read, no subaward's name is another's respelled.
- Whenever the claims file is loaded, it matches its checksum. That catches an edit or damage. It doesn't catch an older copy of the whole file, or someone who rewrites the checksum or marks the file as having none. A file from before there were checksums has only the first check, until its next `finalize`.

### Only tested
- Reading the terms and the expenses is only tested. That includes matching names, refusing respelled ids and doubtful amounts, and warning of every row that stray quotes could have made.
- Generated awards, with waiting refunds and amended terms, are compared with a separate, slow model. That tests that valid files are accepted, the order in which one claim's costs use up a cap or a budget, which claim a repeated row is said to be in, and that each adjustment or reduction is explained.
- Everything that's printed is only tested. For those same awards, the tests check that the report has every row and its reason, that its columns add up, that it shows any cents carried, and that each cell of the totals by category is right. Other tests cover the wording, the layout, the "Match required" figure and the flag on a possible duplicate.
- Tests check that a draft's code changes with any part of the draft, and that an award with no budget, no-overhead categories or whole dollars keeps the claims, codes and checksums that earlier builds gave it.
- Saving the claims file and reading it back are only tested. The tests include two runs at once, a crash, a power loss and a failing disk.

A script tests an award of 100,000 expenses. A draft with that many on record takes about a second and 500 MB. Each claim records the rows that it excluded as repeats, so after 20 quarters of whole-award files, the claims file is 380 MB, and `finalize` takes 3 seconds and 1.6 GB.

## Finding your way in the code
src/main.stet is the command, and `Ledger.draft` in src/ledger.stet leads to each step of a claim. A module's tests are beside it, and share the helpers in src/samples.tests. The tests in src/main.tests and src/end_to_end/ run the whole command on a simulated machine, and the scripts in test/ run the built one.

The slow model in src/model.tests, and the spec functions that the proofs use, look like the code that they check. Keep them separate from it, or one slip would change both.
