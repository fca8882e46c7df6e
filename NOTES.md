# Notes

## Open questions about the spec
None.

## Rules that must always hold
1. Every settlement to come is divided to the cent. Refunds, payments and what the merchant keeps
   add up to what was expected, and none of them is negative. A past one pays nobody.
2. Adding a junior contract never reduces a senior one's cover, or changes any of its payments.
3. A contract draws only on its own merchant's receipts, on the dates and networks that it names.
4. In a book with `today`, nobody is paid more than they were promised: no plan takes a payee's
   total, counting `paid`, above its contract's promise. Whatever it's due and isn't paid is
   reported as a shortfall. Without `today`, that holds of just what the book lists.
5. A contract is never short while the merchant or a junior contract gets money that it names, and
   that doesn't settle before its registration.
6. A refund takes the merchant's part of a settlement first, and then the contracts' parts, from the
   most junior upward. It never improves anyone's cover.
7. In a book with `today`, what a merchant is told it can still promise is really there: a new
   contract for that much, which names those settlements and is registered on `today`, is covered in
   full. Without `today`, it has to be registered by those settlements' dates.
8. If the bank pays as instructed, adds that to `paid`, moves `today` on and changes nothing else,
   the remaining payments stay as they were.
9. Closing changes nothing that's still to come. The next book is always accepted, and has the same
   figures and payments as the old one with `paid` and `today` moved on by hand. Only a merchant
   with no entries left loses its statement, and only a dropped contract loses its figures.
10. With no failed payments, closing in several steps gives the same book as closing in one. That
    also holds with `--drop-old` on the last step and on the one, whichever earlier steps had it.
11. Closing loses no cent and counts none twice: every promise stays the same, and refunds fall by
    just what the closed settlements bore. A promise is only dropped once it's been paid in full.
12. Dropping old contracts changes no payment's date, network, contract, payee or amount, and
    nothing that a merchant can still promise.
13. A closing that's accepted never ignores a failed id: that contract's `paid` is less than it
    would have been.
14. No accepted book has an id, merchant, payee or network that begins or ends with Unicode white
    space or a format character (category Cf).

## Other rules
- A percentage is a share of the expected receipts, before refunds.
- Replacement cover and arrears may be taken from a junior contract.
- A percentage contract may take more than its percentage of one settlement, to make up for arrears
  or for what refunds or senior contracts leave it short of in others.
- A senior contract is never moved to other dates to make room for a junior one. So a junior can be
  short while the merchant keeps money on dates that only the senior names.
- A refund that's larger than its settlement, or falls on a day that has none, comes out of the
  merchant's next settlements on that network. What they can't bear is reported as unrecovered. It's
  never taken from another network or an earlier date, so it doesn't lower what the merchant can
  still promise there.
- A receipt or a refund that's listed twice is counted twice, since two sales can be alike.
- Contracts that were registered on the same date rank in the order in which they're listed.
- A contract doesn't draw on a settlement that's dated before its registration, even if it names
  that date, and such a settlement doesn't count toward a percentage.
- Fixed sums, arrears and replacement cover come from the earliest settlements first. On one date,
  networks go in the byte order of their names.
- A percentage is rounded down to the cent in each settlement, so percentages that add up to 100 or
  less always fit.
- Receipts with the same merchant, network and date add up to one settlement, which is listed even
  if they come to nothing.
- Statements are in the byte order of their merchants' names.
- Names and ids are compared exactly, so `Visa` and `visa` are different networks.
- A book in which two contracts have the same id is refused, since one promise might be paid twice.
- An overpayment under one contract doesn't count against its payee's other contracts. A payee
  that's overpaid by 15.00 under one, and due 50.00 under another, gets 50.00.
- A contract may be registered after `today`, and is covered like any other. One that's registered
  on `today` then ranks above it, so taking up all that a merchant can still promise may leave the
  later one short.
- A failed payment is made up only from the settlements that its contract names, and is otherwise a
  shortfall. It's no error to name a contract as failed twice.
- A late refund comes out of the earliest settlement in the book, even one that's past but not
  closed. That money has been paid out already, so the refund is never really recovered. It only
  happens if the bank moves `today` on by hand, and closing each day avoids it.
- `--drop-old` drops a contract whose periods have all ended before the date of closing, and whose
  `paid` in the next book is at least its promise. The others keep their listed order.
- An ended contract that's still owed money is never dropped. It stays, with its shortfall, until
  `paid` reaches its promise, so writing a debt off takes an edit by hand.
- An ended contract that was overpaid is dropped, and later reports don't show the overpayment.
- A dropped contract's id may be used again, and until then `--failed` refuses it as unknown.
- A payment's `rank` counts just the contracts in the book, so it may fall when a senior is dropped.
- If `--close` is given twice, the last one counts.
- If closing has several faults, it gives the book's first, then the date's, then the first unknown
  id, and then the first id with no payment.
- In JSON, null for `today`, `closed_before`, `paid`, `earned` or either of the book's lists of
  names is the same as leaving it out.
