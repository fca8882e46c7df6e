# Reviews

## 2027-01-09, after `--drop-old` (9e75d9b)

**No bug was found.**

### What was tried
- 4,000 random books, each planned and closed four times, against a separate model of README.md and
  NOTES.md. Receipts, late refunds and contracts were added between closings. They had `--failed`,
  `--drop-old`, ties, years from 1 to 9999, amounts up to 10^17 cents and non-ASCII names. Every
  figure, payment and next book agreed.
- Odd amounts, dates, names, ids and options, repeated and misspelled fields, and bad UTF-8. Each
  was read exactly or refused.
- A book that's cut short, given twice, reached through a link or fed slowly, a report and a next
  book piped back in, and closed standard streams. The library was called from another project.
- Two million shuffled receipts, 300,000 merchants, 200,000 networks, 200,000 tied contracts, 3,000
  contracts of 365 periods, and 40,000 `--failed`. None took over 3 seconds. The two million peaked
  at 1.2 GB for tables and 1.7 GB for `--json`, where README.md gives about 1 GB.

### For the owner to decide
Each of these follows the written rules, but could cost someone money, and exits with 0. Unless it
says otherwise, `today` is 2027-03-05, a shop expects 100.00 of Visa on each of 5 and 12 March, and
contracts name all of March.

These aren't spelled out in README.md or NOTES.md:

1. **A failure that's reported after its day is closed is ignored.** A fixed 100.00 is paid on the
   5th. Close to the 6th, and then run `--close 2027-03-07 --failed ID`. `paid` stays 100.00, so the
   payee is never made whole. The bank has to lower `paid` by hand, and if `--drop-old` has taken
   the contract out, to put it back. Should `--failed` warn when the contract had no payments?
2. **A percentage that arrives a day late loses that day's share.** Close to the 6th. Then add 50%,
   registered on the 5th, with `"earned": 0`, as step 3 of the daily round says. It's due 50.00,
   with no shortfall, and the shop is offered the other 50.00. In the book that's moved on by hand,
   it's due 100.00, and the shop is offered nothing. Should step 3 ask for its closed days' shares?
3. **A slip in the closing command can lose the book.** `--close 2072-03-06 --drop-old`, for 2027,
   takes every future payment as made, and prints a book with no receipts or contracts. And
   `--close DATE book.json > book.json` has the shell empty the file first, though that one exits
   with 1. Should the daily round say to keep each day's book?

These are named there, and behave as described:

4. **A refund that's added before closing changes what's recorded as paid.** A fixed 100.00 is paid
   on the 5th. Add a refund of 60.00 on the 5th, and then close. `paid` is 40.00, so 60.00 is due
   again.
5. **Repeats count twice.** The 5th's receipt, listed twice, offers 100.00 that isn't there. A
   refund of 60.00 that's sent again after closing takes another 60.00 from the 12th.
6. **Without `networks`, a misspelled one hides a contract.** 100% of `Visa` is due 0.00, and the
   shop is offered all 200.00. Once it has ended, `--drop-old` removes it as owed nothing.
7. **Without `today`, a missing `paid` counts as 0,** so a paid contract is paid again.
8. **A late refund isn't recovered if `today` is moved by hand.** With `today` on the 6th, a refund
   of 60.00 on the 4th falls on the 5th, which was paid out already. Nothing reports it.
9. **A senior's failed payment can fall on a junior.** With two fixed sums of 100.00, closing to the
   6th with the senior as failed gives it the 12th. The junior is short by 100.00, while the shop
   has the 5th's money. `--failed` also undoes all of a contract's payments in the closed days, so
   any that did go through are due again.
10. **What can still be promised may cost someone else.** With only the 5th's receipt, and a refund
    of 100.00 on the 6th, the shop is offered 100.00 beside 100.00 of unrecovered refunds. Or with
    receipts on the 12th and the 19th, let a fixed 100.00 that's registered on the 8th name just the
    12th. The shop is offered 100.00, and a contract for that, registered today, leaves the first
    wholly short, while the shop keeps the 19th.
11. **`--drop-old` forgets an overpayment** (question 2 in NOTES.md). An ended fixed 100.00 with
    `paid` of 150.00 goes, and no later report shows the 50.00.
