# Notes

## Open questions about the spec
None.

## Rules that must always hold
1. Every settlement to come is divided to the cent. Refunds, payments and what the merchant keeps
   add up to what was expected, and none of them is negative. A past one pays nobody.
2. Adding a junior contract never reduces a senior one's cover, or changes any of its payments.
3. A contract draws only on its own merchant's receipts, on the dates and networks that it names.
4. In a book with `today`, nobody is paid more than they were promised: no plan takes a payee's
   total, counting `paid`, above its contract's promise. Whatever it's due and isn't paid is
   reported as a shortfall. Without `today`, that holds of just what the book lists.
5. A contract is never short while the merchant or a junior contract gets money that it names, and
   that doesn't settle before its registration.
6. A refund takes the merchant's part of a settlement first, and then the contracts' parts, from the
   most junior upward. It never improves anyone's cover.
7. In a book with `today`, what a merchant is told it can still promise is really there: a new
   contract for that much, which names those settlements and is registered on `today`, is covered in
   full. Without `today`, it has to be registered by those settlements' dates.
8. Moving on to a later day changes nothing that's still to come.
   - If the bank pays as instructed, adds that to `paid`, moves `today` on and changes nothing else,
     the remaining payments stay as they were.
   - The book that closing gives is always accepted, and has the same figures and payments as the
     old one with `paid` and `today` moved on by hand. Only a merchant with no entries left loses
     its statement.
   - Dropping old contracts takes out their figures and nobody else's. It changes no payment's date,
     network, contract, payee or amount, and nothing that a merchant can still promise.
9. With no failed payments, closing in several steps gives the same book as closing in one. That
   also holds with `--drop-old` on the last step and on the one, whichever earlier steps had it.
10. Closing loses no cent and counts none twice: every promise stays the same, and refunds fall by
    just what the closed settlements bore. A promise is only dropped once it's been paid in full.
11. A closing that's accepted never ignores a failed id: that contract's `paid` is less than it
    would have been.
12. No accepted book has an id, merchant, payee or network that begins or ends with Unicode white
    space or a format character (category Cf).

## Other rules
- To make up for arrears, or for what refunds or senior contracts leave it short of, a contract may
  take money that a junior would have had, and more than its percentage of one settlement.
- A senior contract is never moved to other dates to make room for a junior one. So a junior can be
  short while the merchant keeps money on dates that only the senior names.
- An unrecovered refund doesn't lower what the merchant can still promise on another network or an
  earlier date.
- An overpayment under one contract doesn't count against its payee's other contracts. A payee
  that's overpaid by 15.00 under one, and due 50.00 under another, gets 50.00.
- Statements are in the byte order of their merchants' names. On one date, settlements are listed
  and drawn on in the byte order of their networks' names.
- A payment's `rank` counts just the contracts in the book, so it may fall when a senior is dropped.
- It's no error to name a contract as failed twice. If `--close` is given twice, the last counts.
- If closing has several faults, it gives the book's first, then the date's, then the first unknown
  id, and then the first id with no payment.
- In JSON, null for `today`, `closed_before`, `paid`, `earned` or either of the book's lists of
  names is the same as leaving it out.
