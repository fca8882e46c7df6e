# Claims on Card Receipts

A library that divides merchants' upcoming card settlements among the contracts that claim them, and
a small command that drives it. Contracts are covered in order of registration. Refunds fall on the
merchant first and then on the most junior claim, and a contract that loses cover replaces it from
the other settlements that it names. [NOTES.md](NOTES.md) has the detailed rules and open questions.

## The command

    stet build
    tmp/main examples/bakery.json           # tables
    tmp/main --json < examples/bakery.json  # JSON, with the fields of the library's types

In [that book](examples/bakery.json), a lender has 50% of a bakery's Visa receipts, a mill then has
600.00 of them, and 650.00 is refunded on 5 March:

```text
Merchant           bakery
Can still promise  300.00

Contract  Payee      Due  Covered  Shortfall  Displaced  Replacement
loan-7    Lender  900.00   900.00       0.00     150.00       150.00
flour-2   Mill    600.00   250.00     350.00     500.00       150.00

Settles     Network  Expected  Refunded  Claimed  Merchant keeps
2027-03-05  visa      1000.00    650.00   350.00            0.00
2027-03-12  elo        300.00      0.00     0.00          300.00
2027-03-12  visa       800.00      0.00   800.00            0.00

Pay on      Network  Contract  Payee   Amount
2027-03-05  visa     loan-7    Lender  350.00
2027-03-12  visa     loan-7    Lender  550.00
2027-03-12  visa     flour-2   Mill    250.00
```

*Displaced* is what refunds made a contract lose in some settlements, and *Replacement* is what it
gets from others instead. What the merchant keeps of a settlement is what it can still promise of it,
to a contract that's registered by that settlement's date.

A book has `receipts`, and may have `contracts` and `refunds`. Each entry needs all the fields that
the example shows, and no others are allowed.

- Amounts are in one currency, with at most two decimal places, and can't be negative. One
  merchant's receipts, and its refunds, may each add up to 2^63 - 1 cents.
- A contract's `promise` is `{"fixed": AMOUNT}` or `{"percent": 0 to 100}`, with up to four places.
  Its `dates` are one or more periods, which include both ends.

The exit code is 1 if the book is refused, 2 for a wrong option or a file that can't be read, and 3
if the output couldn't be written, or 141 if that's because a pipe was closed.

The book and its whole report are held in memory. Two million receipts of 10,000 merchants took about
4 seconds and 1 GB. A merchant's time grows with its contracts times its settlements, and 20,000
fixed sums times 3,650 took about 3 seconds. A percentage has a payment in each settlement that it
names, so 1,000 of those times 3,650 took 1.4 GB.

## The library

To use it in another Stet project, run `stet add DIR bank/card_claims` there. DIR is this folder, and
`bank` is any scope that you choose. [card_claims.stet](card_claims.stet) lists what you can import.

`plan` takes a `Book` (src/books.stet), and returns a `Statement` (src/statements.stet) for each
merchant. It does no input or output.

```stet
import bank/card_claims { Book, plan }

pub fn print_instructions(book_json: [u8]) {
  for statement in plan(Book.from_json(book_json)) {
    for settlement in statement.settlements {
      for payment in settlement.payments {
        Console.print("{settlement.date}: pay {payment.amount} to {payment.payee}")
      }
    }

    for cover in statement.covers { Console.print("{cover.contract.id} lacks {cover.shortfall}") }
    Console.print("{statement.merchant} can still promise {statement.can_promise()}")
  }
}
```

## What's proved

For every book that `plan` accepts (src/plans.stet and src/statements.stet):

- Each merchant that the book mentions has one statement, and nobody else has any. It lists each
  date and network that has a receipt once, in order, with the total of those receipts.
- No receipt, refund or contract is lost, counted twice or given to another merchant. Each settlement
  bears as much as it can of its network's outstanding refunds, and the rest is reported.
- Each settlement is divided to the cent among refunds, payments and the merchant. What the merchant
  can still promise is the total that it keeps.
- A payment goes only to the payee of one of that merchant's contracts, on a date and a network that
  the contract names, and never before its registration. A contract has at most one in a settlement.
- A contract's payments and its shortfall add up to exactly what it was promised.
- Contracts rank by registration date, and then as the book lists them. None is short while the
  merchant or a junior contract gets money that it could draw on.
- Each payment is exactly what the rule in src/division.stet gives. From what refunds and its seniors
  leave, a percentage takes its share of each settlement, rounded down. Fixed sums and replacement
  cover come from the earliest settlements that the contract may draw on.
- *Displaced* and *Replacement* are how those payments differ from what the same rule gives with no
  refunds.

For any two books that `plan` accepts, and that differ only in this way (src/comparisons.stet):

- **One more contract, listed anywhere.** Its seniors, and other merchants' contracts, keep their
  cover and each of their payments. It gets at least what the merchant was to keep where it may draw,
  up to what it's due.
- **More refunds.** No contract gets more in all, and the merchant keeps no more of any settlement. A
  contract only gets less of a settlement if its juniors and the merchant get nothing of that one.

`plan` never overflows or panics. It accepts every book whose contract ids differ and in which each
merchant's totals fit.

The command plans the book that its JSON reader returned. If it exits with 0, other than for
`--help`, it has printed the whole report of that plan, in the form that was asked for. The `--json`
report reads back as every statement, in order, with all of its figures.

The proofs take the claims of Stet's own libraries as given, and don't cover running out of memory.
They also take each book at its word. Nothing checks that its settlements are still to come, that its
names are spelled alike or that no receipt was sent twice. Nor does one book know what an earlier one
paid, so **a percentage contract that was paid ahead can be paid again**. Questions 7 to 10 in
[NOTES.md](NOTES.md) have examples.

## What's only tested

- **The tables.** They're read back for generated books, and every cell is compared with the
  statements. Their layout is tested by examples.
- **The JSON's field names, and how it spells numbers and dates.** The proof reads the report back
  with Stet's own reader, so what another program sees is tested by examples.
- **Reading a book,** from a file or from standard input, by examples and generated books. The
  refusals' messages and exit codes are tested by examples.
- **That the order of receipts and refunds doesn't matter,** and that percentages which add up to 100
  fit when nothing else claims the receipts, on generated books.

As a check on the proved rule itself, generated books are also compared with a separate model that
hands out one cent at a time. They have fractional percentages, and six dates that may fall anywhere
in the calendar, but only small amounts. Large ones are tested by examples.

The ranges of amounts, percentages and dates are checked at run time, as a book is read.
