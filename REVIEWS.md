# Reviews

## 2027-01-09, after `--drop-old` (9e75d9b)

**No bug was found.**

### What was tried
- 4,000 random books, each planned and closed four times, against a separate model of README.md and
  NOTES.md. Receipts, late refunds and contracts were added between closings. They had `--failed`,
  `--drop-old`, ties, years from 1 to 9999, amounts up to 10^17 cents and non-ASCII names. Every
  figure, payment and next book agreed.
- Odd amounts, dates, names, ids and options, repeated and misspelled fields, and bad UTF-8. Each
  was read exactly or refused.
- A book that's cut short, given twice, reached through a link or fed slowly, a report and a next
  book piped back in, and closed standard streams. The library was called from another project.
- Two million shuffled receipts, 300,000 merchants, 200,000 networks, 200,000 tied contracts, 3,000
  contracts of 365 periods, and 40,000 `--failed`. None took over 3 seconds. The two million peaked
  at 1.2 GB for tables and 1.7 GB for `--json`, where README.md gives about 1 GB.

### For the owner to decide
Each of these follows the written rules, but could cost someone money, and exits with 0. Unless it
says otherwise, `today` is 2027-03-05, a shop expects 100.00 of Visa on each of 5 and 12 March, and
contracts name all of March.

These aren't spelled out in README.md or NOTES.md:

1. **A failure that's reported after its day is closed is ignored.** A fixed 100.00 is paid on the
   5th. Close to the 6th, and then run `--close 2027-03-07 --failed ID`. `paid` stays 100.00, so the
   payee is never made whole. The bank has to lower `paid` by hand, and if `--drop-old` has taken
   the contract out, to put it back. Should `--failed` warn when the contract had no payments?
2. **A percentage that arrives a day late loses that day's share.** Close to the 6th. Then add 50%,
   registered on the 5th, with `"earned": 0`, as step 3 of the daily round says. It's due 50.00,
   with no shortfall, and the shop is offered the other 50.00. In the book that's moved on by hand,
   it's due 100.00, and the shop is offered nothing. Should step 3 ask for its closed days' shares?
3. **A slip in the closing command can lose the book.** `--close 2072-03-06 --drop-old`, for 2027,
   takes every future payment as made, and prints a book with no receipts or contracts. And
   `--close DATE book.json > book.json` has the shell empty the file first, though that one exits
   with 1. Should the daily round say to keep each day's book?

These are named there, and behave as described:

4. **A refund that's added before closing changes what's recorded as paid.** A fixed 100.00 is paid
   on the 5th. Add a refund of 60.00 on the 5th, and then close. `paid` is 40.00, so 60.00 is due
   again.
5. **Repeats count twice.** The 5th's receipt, listed twice, offers 100.00 that isn't there. A
   refund of 60.00 that's sent again after closing takes another 60.00 from the 12th.
6. **Without `networks`, a misspelled one hides a contract.** 100% of `Visa` is due 0.00, and the
   shop is offered all 200.00. Once it has ended, `--drop-old` removes it as owed nothing.
7. **Without `today`, a missing `paid` counts as 0,** so a paid contract is paid again.
8. **A late refund isn't recovered if `today` is moved by hand.** With `today` on the 6th, a refund
   of 60.00 on the 4th falls on the 5th, which was paid out already. Nothing reports it.
9. **A senior's failed payment can fall on a junior.** With two fixed sums of 100.00, closing to the
   6th with the senior as failed gives it the 12th. The junior is short by 100.00, while the shop
   has the 5th's money. `--failed` also undoes all of a contract's payments in the closed days, so
   any that did go through are due again.
10. **What can still be promised may cost someone else.** With only the 5th's receipt, and a refund
    of 100.00 on the 6th, the shop is offered 100.00 beside 100.00 of unrecovered refunds. Or with
    receipts on the 12th and the 19th, let a fixed 100.00 that's registered on the 8th name just the
    12th. The shop is offered 100.00, and a contract for that, registered today, leaves the first
    wholly short, while the shop keeps the 19th.
11. **`--drop-old` forgets an overpayment** (question 2 in NOTES.md). An ended fixed 100.00 with
    `paid` of 150.00 goes, and no later report shows the 50.00.

## 2027-01-09, a second look (8794f19)

**One bug was found, in what NOTES.md tells the bank to do.** None was found in the arithmetic.

### Bug: closing a day at a time records a payment that was never made
NOTES.md says that if just some of a contract's payments failed in the days being closed, "the bank
can close a day at a time". Following that loses the payee's money. Take this as book.json:

```json
{"today": "2027-03-05",
 "receipts": [{"merchant": "shop", "network": "visa", "date": "2027-03-05", "amount": 100},
              {"merchant": "shop", "network": "visa", "date": "2027-03-06", "amount": 100}],
 "contracts": [{"id": "a", "merchant": "shop", "payee": "Lender", "registered": "2027-01-01",
                "promise": {"percent": 50}, "paid": 0, "networks": ["visa"],
                "dates": [{"from": "2027-03-01", "through": "2027-03-06"}]}]}
```

Its plan pays 50.00 on each day. The bank sends both, and the first fails. On the 7th, it closes:

    tmp/main --close 2027-03-06 --failed a book.json | tmp/main --close 2027-03-07

- **The right answer** is `"paid":50.00`, and then a shortfall of 50.00, since the lender has had
  just one payment. NOTES.md's other way, adding what went through to `paid`, gives that.
- **The program** prints `"paid":100.00` and exits with 0, and the next report has no shortfall.
  With `--drop-old` on the second step, the contract is dropped while it's owed 50.00, against rule
  11.
- It can also credit the wrong payee. Use two fixed sums of 100.00 for all of March, `a` and then
  `b`, and add a receipt of 100.00 on the 12th. `a` fails on the 5th, and `b` is paid on the 6th.
  After the same two steps, `a` counts as paid, with nothing received, and `b` is paid again on the
  12th. One closing to the 7th with `--failed a` gets this right.

Each step does what README.md says of it. A bank that closes and plans again before each day's
payments isn't affected, but one that catches up, as after a weekend, is.

### What else was tried
- A year of the daily round for each of 100 books, with 24,212 closings and 7,302 dropped contracts.
  Forecasts were changed and moved, ids were used again, and many books were rewritten by jq or Node
  in between. `paid`, `earned`, the refunds and what was dropped always matched a ledger that knew
  just the entries and the printed plans.
- The 23 given cases. Huge exponents, numbers of a million digits, amounts that wrap at 2^64, two
  promises in one, deep nesting, a byte-order mark and UTF-16. Ids that look like options or lists.
- Non-blocking pipes, signals while reading and writing, output that's cut one byte short, and a
  next book appended to its input. Nothing incomplete exited with 0.
- 15 million receipts (1.1 GB, which took 7 seconds and 5.7 GB), a book padded past 4 GiB, a million
  refunds in reverse order, and 20,000 contracts on 14,600 settlements (5 seconds).

### More for the owner to decide
12. **A settlement that's postponed after closing earns a percentage twice.** 50% names a receipt of
    100.00 on the 5th, which the network holds back. Close to the 6th with `--failed`, and add the
    receipt again on the 8th. The contract is due 100.00, and the shop keeps nothing. Changing the
    receipt's date before closing gives 50.00 each, but the daily round only speaks of changes after
    closing. Should it say to correct a settlement that didn't arrive first?
13. **An amount may have more than two places if the rest are zeros, and may be in quotes.** So
    `"1.500"`, which is fifteen hundred in Brazil, is read as 1.50. Should it be refused?
14. **Different names can look the same in the tables.** `Acme` prints the same with a space or a
    U+200E added, though it's then another id or payee. A payee of just U+200E is accepted, and
    prints as an empty cell. Should such names be refused?
