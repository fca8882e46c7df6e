# Claims on Card Receipts

A library that divides merchants' upcoming card settlements among the contracts that claim them, and
a small command that drives it. Contracts are covered in order of registration. Refunds fall on the
merchant first and then on the most junior claim, and a contract that loses cover replaces it from
the other settlements that it names. [NOTES.md](NOTES.md) has the detailed rules and open questions.

## The command

    stet build
    tmp/main examples/bakery.json           # tables
    tmp/main --json < examples/bakery.json  # JSON, with the fields of the library's types

In [that book](examples/bakery.json), a lender has 50% of a bakery's Visa receipts, a mill then has
600.00 of them, and 650.00 is refunded on 5 March:

```text
Merchant           bakery
Can still promise  300.00

Contract  Payee      Due  Covered  Shortfall  Displaced  Replacement
loan-7    Lender  900.00   900.00       0.00     150.00       150.00
flour-2   Mill    600.00   250.00     350.00     500.00       150.00

Settles     Network  Expected  Refunded  Claimed  Merchant keeps
2027-03-05  visa      1000.00    650.00   350.00            0.00
2027-03-12  elo        300.00      0.00     0.00          300.00
2027-03-12  visa       800.00      0.00   800.00            0.00

Pay on      Network  Contract  Payee   Amount
2027-03-05  visa     loan-7    Lender  350.00
2027-03-12  visa     loan-7    Lender  550.00
2027-03-12  visa     flour-2   Mill    250.00
```

*Displaced* is what refunds made a contract lose in some settlements, and *Replacement* is what it
gets from others instead. What the merchant keeps of a settlement is what it can still promise of
it, to a contract that's registered by that settlement's date.

A book has `receipts`, and may have `contracts`, `refunds`, `today`, `merchants` and `networks`.
Each entry needs all the fields that the example shows. A contract may also have `paid`, and no
others are allowed.

- Amounts are in one currency, with at most two decimal places, and can't be negative. One
  merchant's receipts, and its refunds, may each add up to 2^63 - 1 cents.
- A contract's `promise` is `{"fixed": AMOUNT}` or `{"percent": 0 to 100}`, with up to four places.
  Its `dates` are one or more periods, which include both ends.
- `today` is a date. A settlement before it is past: it isn't listed, pays nobody and can't be
  promised, but it still bears refunds and counts toward a percentage. One on it is still to come.
- `paid` is all that a contract's payee has had under it. With `today`, every contract must have it,
  even if it's 0. *Due* is the promise less `paid`, and a percentage takes its shares, earliest
  first, until it has that. Any excess over the promise is *Overpaid*, and isn't taken back. The
  table only has that column for a merchant with an overpaid contract.
- `merchants` and `networks` are lists of names. Where one is given, even an empty one, the book is
  refused if an entry has a name outside it. A listed name may be repeated or unused.

The exit code is 1 if the book is refused, 2 for a wrong option or a file that can't be read, and 3
if the output couldn't be written, or 141 if that's because a pipe was closed.

The book and its whole report are held in memory. Two million receipts of 10,000 merchants took
about 4 seconds and 1 GB. A merchant's time grows with its contracts times its settlements, and
20,000 fixed sums times 3,650 took about 3 seconds. A percentage has a payment in each settlement
that it names, so 1,000 of those times 3,650 took 1.4 GB.

## From one day's book to the next

1. Make the payments that are dated before the new day, and add each to its contract's `paid`. Leave
   out any that's dated on the new day, since the new plan divides that settlement again.
2. Set `today` to the new day.
3. Keep the past receipts and refunds in the book, and add whatever is new.

In [examples/loan.json](examples/loan.json) it's 5 March. A lender has 50% of 100.00 on each of the
5th, the 12th and the 19th, and the 12th is wholly refunded. The plan pays it 100.00 on the 5th and
50.00 on the 19th. The next day's book differs in two places:

```text
"today": "2027-03-05"  becomes  "today": "2027-03-06"
"paid": 0.00           becomes  "paid": 100.00
```

The lender is then due 50.00, and still gets it on the 19th.

## What goes unchecked

- **Without `today`,** every settlement counts as still to come, so money that has already settled
  is paid out and offered. A missing `paid` counts as 0, so **a contract can be paid again**.
- **Without `merchants` or `networks`,** a misspelled name is just another name. A contract for 100%
  of `Visa`, where the receipts say `visa`, is due nothing, and its money is offered again.
- **In any book,** `today`, `paid` and the entries are taken at their word. A receipt that's sent
  twice counts twice. Dropping a past receipt shrinks a percentage's promise, and moves its refunds
  to later settlements. A late refund that's dated before a past settlement is taken to have come
  out of it.

## The library

To use it in another Stet project, run `stet add DIR bank/card_claims` there. DIR is this folder,
and `bank` is any scope that you choose. [card_claims.stet](card_claims.stet) lists what you can
import.

`plan` takes a `Book` (src/books.stet), and returns a `Statement` (src/statements.stet) for each
merchant. It does no input or output.

```stet
import bank/card_claims { Book, plan }

pub fn print_instructions(book_json: [u8]) {
  for statement in plan(Book.from_json(book_json)) {
    for settlement in statement.settlements {
      for payment in settlement.payments {
        Console.print("{settlement.date}: pay {payment.amount} to {payment.payee}")
      }
    }

    for cover in statement.covers { Console.print("{cover.contract.id} lacks {cover.shortfall}") }
    Console.print("{statement.merchant} can still promise {statement.can_promise()}")
  }
}
```

## What's proved

For every book that `plan` accepts (src/plans.stet and src/statements.stet):

- Each merchant that the book mentions has one statement, and nobody else has any. It lists each
  date and network that has a receipt and isn't past, once and in order, with the total of those
  receipts. It lists no past one, so none is paid out or offered.
- No receipt, refund or contract is lost, counted twice or given to another merchant. Each
  settlement, even a past one, bears as much as it can of its network's outstanding refunds, and the
  rest is reported.
- Each listed settlement is divided to the cent among refunds, payments and the merchant. What the
  merchant can still promise is the total that it keeps.
- A payment goes only to the payee of one of that merchant's contracts, on a date and a network that
  the contract names, and never before its registration. A contract has at most one in a settlement.
- A contract's payments and its shortfall add up to exactly what it's due, which is its promise
  less `paid`. If `paid` is more, it gets nothing, lacks nothing, and is overpaid by the excess.
- Contracts rank by registration date, and then as the book lists them. None is short while the
  merchant or a junior contract gets money that it could draw on.
- Each payment is exactly what the rule in src/division.stet gives. From what refunds and its
  seniors leave, a percentage takes its share of each settlement, rounded down, until it has its
  due. Fixed sums, arrears and replacement cover come from the earliest settlements that it may draw
  on.
- *Displaced* and *Replacement* are how those payments differ from what the same rule gives with no
  refunds.

For any two books that `plan` accepts, and that differ only in this way (src/comparisons.stet):

- **One more contract, listed anywhere.** Its seniors, and other merchants' contracts, keep their
  cover and each of their payments. It gets at least what the merchant was to keep where it may
  draw, up to what it's due. If it's a fixed sum for no more than the merchant could still promise,
  names those settlements and is registered on `today`, it's covered in full.
- **More refunds.** No contract gets more in all, and the merchant keeps no more of any settlement.
  A contract only gets less of a settlement if its juniors and the merchant get nothing of that one.
- **A later `today`, with the payments before it added to `paid`.** The remaining settlements are
  divided just as they were, with the same payments.

`plan` never overflows or panics. It refuses a book that repeats a contract's id, that has `today`
and a contract without `paid`, or that has a name outside its lists. It accepts every other book in
which each merchant's totals fit.

The command plans the book that its JSON reader returned. If it exits with 0, other than for
`--help`, it has printed the whole report of that plan, in the form that was asked for. The `--json`
report reads back as every statement, in order, with all of its figures.

The proofs take the claims of Stet's own libraries as given, and don't cover running out of memory.

## What's only tested

- **The tables.** They're read back for generated books, and every cell is compared with the
  statements. Their layout is tested by examples.
- **The JSON's field names, and how it spells numbers and dates.** The proof reads the report back
  with Stet's own reader, so what another program sees is tested by examples.
- **Reading a book,** from a file or from standard input, by examples and generated books. The
  refusals' messages and exit codes are tested by examples.
- **That a refusal gives the name that's at fault,** and that the lists of names change nothing
  else, on generated books.
- **That shortfalls stay the same as the bank moves on,** on generated books.
- **That the order of receipts and refunds doesn't matter,** and that percentages which add up to
  100 fit when nothing else claims the receipts, on generated books.

As a check on the proved rule itself, generated books are also compared with a separate model that
hands out one cent at a time. They have fractional percentages, and six dates that may fall anywhere
in the calendar, but only small amounts. Large ones are tested by examples.

The ranges of amounts, percentages and dates are checked at run time, as a book is read.
