Claim 2 for RIVER-26, through 2026-06-30 (FINAL)

Costs claimed
  Id     Date        Category                Direct      Base   Rate  Overhead  Description
  E-106  2026-03-28  supplies                900.00    900.00    10%     90.00  Late invoice for waders
  E-201  2026-05-15  partners (Delta Lab)  8,000.00  5,000.00  12.5%    625.00  Water testing
    * 3,000.00 is over Delta Lab's cap of 25,000.00, and earns no overhead.

Costs put up as match
  Id     Date        Category     Match  Description
  E-202  2026-06-30  salaries  7,000.00  Director's time

Adjustments to earlier claims
  Id     Date        Category   Direct  Overhead  Match  Description
  E-102  2026-02-12  travel    -200.00    -20.00   0.00  Flights to the site
    * Reduced by refund R-1 of 200.00, received 2026-04-20.

Refunds, already taken off the figures above
  Id   Date        Category   Amount  Description
  R-1  2026-04-20  refund    -200.00  of E-102

Excluded
  Id     Date        Category  Amount  Description
  E-203  2026-07-02  travel    300.00  Truck rental
    * Incurred after this claim's last day. Submit it with a later claim.

Excluded as repeats
  Id     Date        Category     Amount  Description
  E-101  2026-01-31  salaries  18,000.00  Field staff
    * Already in claim 1.

Summary                   Earlier claims  This claim     To date
  Direct costs                 39,200.00    8,700.00   47,900.00
  Overhead                      3,920.00      695.00    4,615.00
  Over the ceiling                  0.00        0.00        0.00
  Match shortfall              -3,824.00    3,721.00     -103.00
  Reimbursement                39,296.00   13,116.00   52,412.00

  Match required                9,824.00    3,279.00   13,103.00
  Match put up                  6,000.00    7,000.00   13,000.00
  Left under the ceiling                              197,588.00
    * The organization must cover 20% of all costs to date, which is 13,103.00, and has covered 13,000.00.
    * The shortfall of 103.00 is withheld until more match is put up.
    * 3,721.00 that earlier claims withheld is released.

Amount claimed: $13,116.00
