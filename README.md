# Claims on Card Receipts

A library that divides merchants' upcoming card settlements among the contracts that claim them, and
a small command that drives it. Contracts are covered in order of registration. Refunds fall on the
merchant first and then on the most junior claim, and a contract that loses cover replaces it from
the other settlements that it names. [NOTES.md](NOTES.md) has the detailed rules and open questions.

## The command

    stet build
    tmp/main examples/bakery.json           # tables
    tmp/main --json < examples/bakery.json  # JSON, with the fields of the library's types

In [that book](examples/bakery.json), a lender has 50% of a bakery's Visa receipts, a mill then has
600.00 of them, and 650.00 is refunded on 5 March:

```text
Merchant           bakery
Can still promise  300.00

Contract  Payee      Due  Covered  Shortfall  Displaced  Replacement
loan-7    Lender  900.00   900.00       0.00     150.00       150.00
flour-2   Mill    600.00   250.00     350.00     500.00       150.00

Settles     Network  Expected  Refunded  Claimed  Merchant keeps
2027-03-05  visa      1000.00    650.00   350.00            0.00
2027-03-12  elo        300.00      0.00     0.00          300.00
2027-03-12  visa       800.00      0.00   800.00            0.00

Pay on      Network  Contract  Payee   Amount
2027-03-05  visa     loan-7    Lender  350.00
2027-03-12  visa     loan-7    Lender  550.00
2027-03-12  visa     flour-2   Mill    250.00
```

*Displaced* is what refunds made a contract lose in some settlements, and *Replacement* is what it
gets from others instead. What the merchant keeps of a settlement is what it can still promise of it.

A book has `receipts`, and may have `contracts` and `refunds`. Each entry needs all the fields that
the example shows, and no others are allowed.

- Amounts are in one currency, with at most two decimal places, and can't be negative. One
  merchant's receipts, and its refunds, may each add up to 2^63 - 1 cents.
- A contract's `promise` is `{"fixed": AMOUNT}` or `{"percent": 0 to 100}`, with up to four places.
  Its `dates` are one or more periods, which include both ends.

The exit code is 1 if the book is refused, 2 for a wrong option or a file that can't be read, and 3
if the output couldn't be written. The book is held in memory. Two million receipts of 10,000
merchants took about 4 seconds and 1 GB. A merchant's time grows with its contracts times its
settlements, and 20,000 times 3,650 took about 2 seconds.

## The library

`plans.plan` takes a `Book` (src/books.stet), and returns a `Statement` (src/statements.stet) for
each merchant. It does no input or output.

```stet
import /src/books { Book }
import /src/plans

pub fn print_instructions(book_json: [u8]) {
  for statement in plans.plan(Book.from_json(book_json)) {
    for settlement in statement.settlements {
      for payment in settlement.payments {
        Console.print("{settlement.date}: pay {payment.amount} to {payment.payee}")
      }
    }

    for cover in statement.covers { Console.print("{cover.contract.id} lacks {cover.shortfall}") }
    Console.print("{statement.merchant} can still promise {statement.can_promise()}")
  }
}
```

## What's proved

For every book that `plan` accepts:

- Each settlement is divided to the cent among refunds, payments and the merchant.
- A payment goes only to the payee of one of that merchant's contracts, on a date and a network that
  the contract names, and never before its registration.
- A contract's payments and its shortfall add up to exactly what it was promised.
- Contracts rank by registration date, and none is short while the merchant or a junior contract
  gets money that it could draw on.
- Covering one more contract leaves the cover and the payments of all those before it as they were.
  The new one gets what the merchant was to keep where it may draw, up to what it's due. What the
  merchant can still promise is the total that it keeps.
- No receipt, refund or contract is lost, counted twice or given to another merchant. Each settlement
  bears as much as it can of its network's outstanding refunds, and the rest is reported.
- When less is left for a contract, it never gets more in all. It only gets less of a settlement if
  it leaves nothing of that one for junior contracts or the merchant.

`plan` never overflows or panics, and it accepts every book whose contract ids differ and whose
totals fit.

## What's only tested

Generated books are compared with a model that hands out one cent at a time. That's what checks the
order of contracts that were registered on the same date, the *Displaced* and *Replacement* figures,
and exactly which settlements a whole book's payments come from. Other tests compare two whole books
that differ by one contract or one refund. Reading JSON, both kinds of output and the exit codes are
tested by examples. The ranges of amounts, percentages and dates are checked as a book is read.
