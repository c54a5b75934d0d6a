# Reviews

## 2027-01-06, of commit d130048
I found one bug, and none in the arithmetic of a claim.

### What I tried
All of it was on the built program.
- 1,500 random awards of six claims each, against a model of my own. They had refunds, amendments, caps, budgets, ceilings, match and `whole_dollars` going on and off. Every amount and category total agreed, every row was listed, and `show` printed each claim as before.
- Odd amounts, dates, headings, line endings, quotes, control characters and terms, and amounts up to the limit.
- The claims file cut short at every byte, doubled, edited, laid out afresh, reached through links, and from earlier builds. Six `finalize` runs at once, and `finalize` killed partway and run again.
- 100,000 expenses with 300 categories and subawards, with 100,000 refunds, or over 60 claims. A draft and its `finalize` took at most 5 seconds together, and for a million rows 18.

### Bug: a refund is never applied if its cost was excluded once, and then claimed with its id respelled
With example/terms.json and a new claims file, draft and finalize each of these rows in turn, alone under the usual headings. The second is the first as a spreadsheet saves it.

| `--through` | Row |
|-|-|
| 2026-03-31 | `00420,2026-04-02,travel,900.00,,,,Flight` |
| 2026-06-30 | `420,2026-04-02,travel,900.00,,,,Flight` |
| 2026-09-30 | `R-1,2026-08-01,,-900.00,,,00420,Cancelled` |

**The right answer:** the second or third draft stops, or else the third says that $810.00 is owed to the funder. By NOTES.md, no claim asks for money that a refund has taken back (rule 8), and a new id that's one on record but for its leading zeros stops the draft. The program does stop if R-1 is in the first file, or if there's no first claim.

**What it did:** claim 1 excludes the flight and says to submit it later, and claim 2 claims $810.00 for it. Claim 3 is for $0.00, and excludes R-1 with "Refunds 00420, which hasn't been claimed. If it ever is, this will be applied." A fourth doesn't mention R-1. So the funder stays $810.00 out for a cancelled flight, and the only reason given is misleading.

The flight is also claimed in full if R-1 is in the second file, and the same happens with `INV‑7` (a non-breaking hyphen) and `INV-7`. NOTES.md does say that a waiting refund is lost if its cost is claimed under a new id. But nobody chose a new id here, and this is a change of spelling that it says is caught.

### For the owner to decide
I saw each of these, and don't count them as bugs. These may be new to you:
1. **Should a copy of a fully refunded cost be flagged?** Claim E-10 for $900.00 and refund it all. If it comes back as E-1O, with the same date, amount and description, $900.00 is claimed with no flag, though README.md and NOTES.md say that it's flagged. That suits a correction, but the documents don't give the exception.
2. **Should more changes to an id stop the draft?** `E-007` as `E-7`, `INV 7` as `INV7`, `1.10` as `1.1`, `3-4` as `04-Mar` and `1234567890123456` as `1.23457E+15` are each claimed again, and only flagged. A spreadsheet makes the last three by itself. NOTES.md's "a number's leading zeros" only covers an id that's all digits.
3. **Should a refund under a new id at least be flagged?** R1 for $400.00 comes back as R2, and $400.00 is repaid a second time with no warning.
4. **Should an expenses file that's cut short or has no rows get a warning?** If `amount` is the last column and the file ends partway through it, the digits that are left are claimed. A file whose lines end in U+0085 or U+2028 is read as headings alone, and drafts $0.00 with no row listed. Both are unlikely.

These are already in NOTES.md or README.md, and can cost money:

5. With `whole_dollars`, a refund of one cent repays $1.00, and refunding an earlier claim of $100.60 repays $101.00. These are the open questions in NOTES.md. Cents that are carried after the last claim stay unclaimed.
6. An older copy of the claims file claims its lost costs again, with no warning. So does one whose checksum is marked as missing. A hard link to the file becomes an older copy at the next `finalize`, though a symbolic link is safe.
7. A cost that's excluded for a mistyped category, and entered again under a new id, is claimed without its waiting refund, and the claim doesn't mention the refund. A waiting refund is also dropped, with a line in the claim, if another cost's refund reuses its id.
8. A cost that's entered again under a new id and with another description isn't flagged. If the copy is match, the same dollars are both reimbursed and match.
9. Two stray quotes around a refund's row that's one cell short hide it, and its $900.00 cost is claimed in full.

## 2027-01-06, a second review, of commit b873b93
The code is the same as in the review above, so its bug is still open. I looked elsewhere, and found one more.

### What I tried
All of it was on the built program.
- Every pattern of ditto marks over the last one to four columns of two rows, which is 340 files.
- Two expenses files joined, a repeated column, byte-order marks, UTF-16 and Latin-1, repeated or misspelled names inside the terms' lists, and `--through` in the years 0000 and 9999.
- What a claim says when two rules meet: a refund of what's over budget beside new costs, a refund of a cost that's ineligible and then eligible again, a renamed subaward, and match that equals the shortfall.
- Files given by a pipe, the program piped into itself, the terms given as the claims file, `init` on a broken link, and `finalize` printing to a full disk. Nothing was lost, and the claims file kept its permissions.
- Lopsided files: 16,384 columns, a million blank rows, a description of 32,000 characters, 1,000 rates, 100,000 lookalikes, and 50,000 refunds that wait or are all of one cost. A draft and its `finalize` took under 2 seconds together.

### Bug: ditto marks in more than one column hide a row that has all of its cells
With example/terms.json and a new claims file, draft and finalize this through 2026-03-31. Every row has all ten cells.

    id,date,category,amount,use,subaward,refund_of,description,vendor,approver
    E-1,2026-02-01,travel,100.00,,,,Flight,Delta,Ann
    E-2,2026-02-02,travel,900.00,,,,",","
    R-1,2026-02-09,,-900.00,,,E-2,",","

**The right answer:** the draft stops, or else it applies R-1 and claims $88.00, as it does with the words written out. By rule 11 in NOTES.md, every row is listed or the draft is refused, and the one exception is a row that's short of cells. By rule 8, no claim asks for money that a refund in its file has taken back.

**What it did:** it claims $880.00 and finalizes that, with no warning. R-1 is nowhere in the claim or the claims file, so the funder is asked for $792.00 too much.

Of the 64 patterns of marks in those six cells, three hide R-1, and the other two take only four marks. With one more column, 16 of 256 do. Two marks can also hide a whole row, if it's the row before it that's a cell short. README.md's rule about the commas in one cell is followed in all of these, but its "two stray quotes can't hide a row that has all of its cells" is false of that last case.

### For the owner to decide
I saw each of these, and don't count them as bugs.
1. **Should refunded money be called released when the claim also has new costs?** With no match and a travel budget of $1,000, claim $1,500 of travel. Next, refund $500 of it and claim $800 of supplies. The figures are right, but the funder is told that "500.00 that earlier claims withheld is released", though none of it is ever paid. That follows the rule in NOTES.md, which goes by the whole claim.
2. **Should the claim say how much match would clear a shortfall?** At 20%, it says that $220.00 is withheld until more match is put up. Put up $220.00, and $44.00 is still withheld, since match adds to all costs. It takes $275.00, which matters in an award's last claim.
3. **Should an excluded cost that comes back with another amount be flagged, if it has a waiting refund?** A $900 cost is excluded, and its $200 refund waits. Submit it later as the net $700, and only $500 counts. The claim does list the refund.
4. **Should the duplicate flag ignore the kind and number of spaces, as the check on ids does?** A copy of "Flight to Reno" under a new id isn't flagged if one of its spaces is doubled or non-breaking.
5. **Should there be a way to rename a subaward?** Change Delta Lab to Delta Labs in the terms, and the next draft repays all that was claimed for it. List both spellings, even two that differ only by a non-breaking space, and each gets a cap of its own.
6. **Should a date in the future get a warning?** With `--through` mistyped as 2062-03-31, a cost dated ten months from today is claimed and finalized.
7. **Should an amount with three decimals always be refused?** `12.000`, which is twelve thousand in much of Europe, is read as $12.00.
