# Claims on Card Receipts

This program works out who gets a shop's card money. A card network, such as Visa, pays a merchant
for its sales some days later, and all that one network pays it on one date is a *settlement*.
Merchants often promise that money in advance to lenders and suppliers. Each such promise is a
*contract*, for a fixed sum or a percentage of the settlements on certain dates and networks.
Refunds shrink the settlements, so there may not be enough for everyone.

A bank lists the receipts that it expects, the contracts and the refunds in a JSON file, which is
called a *book*. The program divides each settlement to the cent. It says whom to pay and when,
which contracts are short, and what each merchant can still promise. It's a library in Stet, with a
small command that drives it.

## An example

In this book, [examples/bakery.json](examples/bakery.json), a bakery expects three settlements. It
has promised a lender 50% of its Visa receipts in March, and later promised a mill 600.00 of them.
Customers are refunded 650.00 on 5 March.

```json
{
  "receipts": [
    {"merchant": "bakery", "network": "visa", "date": "2027-03-05", "amount": 1000.00},
    {"merchant": "bakery", "network": "visa", "date": "2027-03-12", "amount": 800.00},
    {"merchant": "bakery", "network": "elo", "date": "2027-03-12", "amount": 300.00}
  ],
  "contracts": [
    {
      "id": "loan-7", "merchant": "bakery", "payee": "Lender", "registered": "2027-01-10",
      "promise": {"percent": 50}, "networks": ["visa"],
      "dates": [{"from": "2027-03-01", "through": "2027-03-31"}]
    },
    {
      "id": "flour-2", "merchant": "bakery", "payee": "Mill", "registered": "2027-02-01",
      "promise": {"fixed": 600.00}, "networks": ["visa"],
      "dates": [{"from": "2027-03-01", "through": "2027-03-15"}]
    }
  ],
  "refunds": [
    {"merchant": "bakery", "network": "visa", "date": "2027-03-05", "amount": 650.00}
  ]
}
```

To build the command and plan the book, run these lines in this folder:

```sh
stet build
tmp/main examples/bakery.json
```

The second one prints the bakery's *statement*:

```text
Merchant           bakery
Can still promise  300.00

Contract  Payee      Due  Covered  Shortfall  Displaced  Replacement
loan-7    Lender  900.00   900.00       0.00     150.00       150.00
flour-2   Mill    600.00   250.00     350.00     500.00       150.00

Settles     Network  Expected  Refunded  Claimed  Merchant keeps
2027-03-05  visa      1000.00    650.00   350.00            0.00
2027-03-12  elo        300.00      0.00     0.00          300.00
2027-03-12  visa       800.00      0.00   800.00            0.00

Pay on      Network  Contract  Payee   Amount
2027-03-05  visa     loan-7    Lender  350.00
2027-03-12  visa     loan-7    Lender  550.00
2027-03-12  visa     flour-2   Mill    250.00
```

The lender registered first, so it's *senior* and is covered first, and the mill is *junior*. The
refund leaves 350.00 of the 5th, which is 150.00 less than the lender's half. The lender makes that
up on the 12th, which leaves 250.00 for the mill, so the mill is short by 350.00. Neither contract
names Elo, so the bakery keeps those 300.00, and can still promise them.

*Displaced* is what refunds made a contract lose in some settlements, and *Replacement* is what it
gets from others instead. The last table has the payments that the bank should make.

## How far you can rely on it

It's proved, for every book that the program accepts, that each settlement is divided to the cent,
that a contract draws only on the dates and networks that it names, and that adding a junior
contract never reduces a senior one's cover. It's also proved that closing a day, which is how the
bank moves on to the next, loses no cent and counts none twice. Reading a book, printing the tables,
and the steps that the bank takes by hand are only tested. The full lists are under [What's
proved](#whats-proved) and [What's only tested](#whats-only-tested).

The program takes a book at its word, so read [What goes unchecked](#what-goes-unchecked) before you
pay from one. [NOTES.md](NOTES.md) has the rules that must always hold, and a few finer points.

## The book

A book has `receipts`, and may have `contracts`, `refunds`, `today`, `merchants`, `networks` and
`closed_before`. Each entry needs all the fields that the example shows. A contract may also have
`paid` and `earned`, and no others are allowed. `closed_before` and `earned` are explained under
[The daily round](#the-daily-round).

- Amounts are whole cents of one currency, and can't be negative. An amount may have more than two
  decimal places if the rest are zeros, and it may be in quotes, so `"1.500"` is read as 1.50. One
  merchant's receipts, and its refunds, may each add up to 2^63 - 1 cents.
- An id, merchant, payee or network can't be blank, or begin or end with Unicode white space or a
  format character (category Cf), such as U+200E. That goes for the lists of names too, and for a
  book that was closed by an earlier version. Inside a name, those characters are allowed. No two
  contracts may have the same id.
- A contract's `promise` is `{"fixed": AMOUNT}` or `{"percent": 0 to 100}`, with up to four places.
  Its `dates` are one or more periods, which include both ends.
- `today` is a date. A settlement before it is past: it isn't listed, pays nobody and can't be
  promised, but it still bears refunds and counts toward a percentage. One on it is still to come.
- `paid` is all that a contract's payee has had under it. With `today`, every contract must have it,
  even if it's 0. *Due* is the promise less `paid`, and a percentage takes its shares, earliest
  first, until it has that. Any excess over the promise is *Overpaid*, and isn't taken back. The
  table only has that column for a merchant with an overpaid contract.
- `merchants` and `networks` are lists of names. Where one is given, even an empty one, the book is
  refused if an entry has a name outside it. A listed name may be repeated or unused.

## How a settlement is divided

1. Receipts with the same merchant, network and date add up to one settlement, which is listed even
   if they come to nothing.
2. A refund comes out of its network's first settlement on or after its date, and then the later
   ones. It's never taken from another network or an earlier date. What no settlement can bear is
   reported as *Unrecovered refunds*.
3. Contracts are covered in order of registration, and on the same date in the order in which
   they're listed. A contract that's registered after `today` is covered like any other.
4. A contract draws on the dates and networks that it names. A settlement before its registration
   pays it nothing, and doesn't count toward a percentage.
5. A percentage is due its share of each settlement before refunds, rounded down to the cent. A
   fixed sum comes from the earliest settlements. So do *arrears*, which are shares of past
   settlements that haven't been paid, and whatever replaces a share that refunds or seniors took.
6. The merchant keeps the rest. That's what it can still promise of the settlement, to a contract
   that's registered by the settlement's date.

So a refund falls on the merchant first, and then on the contracts, from the most junior upward.

## The command

    tmp/main [--json] [--close DATE [--failed ID]... [--drop-old]] [FILE]

The command reads the book from FILE, or from standard input if there's none or it's `-`. It prints
tables, or with `--json` the same statements as JSON, with the fields of the library's types. The
other options are for the daily round.

The exit code is 1 if the book or its closing is refused, 2 for a wrong option or a file that can't
be read, and 3 if the output couldn't be written, or 141 if that's because a pipe was closed.

The book and its whole report are held in memory. Two million receipts took up to about 4 seconds,
and closing them takes no more. Their memory depends on the book: one took 1.2 GB for tables and 1.7
GB for `--json`, and one with no contracts took 0.7 GB. Fifteen million receipts took 7 seconds and
5.7 GB. A merchant's time grows with its contracts times its settlements, and 20,000 fixed sums
times 3,650 took about 3 seconds. A percentage has a payment in each settlement that it names, so
1,000 of those times 3,650 took 1.4 GB.

## The daily round

Once a day's payments are made, the bank *closes* that day. That records the payments and gives the
next day's book, so that nobody is paid twice. The bank takes these steps each day:

1. Correct the day's receipts to what really arrived, and move a postponed one to its new date.
2. Plan the book, and make the day's payments.
3. Close it with `--close DATE`, where DATE is the first day that's still to come. That takes the
   plan's payments before DATE as made, and prints the next book as one line of JSON. Add
   `--failed ID` for each contract that had any payment fail, and `--drop-old` to leave out the
   contracts that have ended and are owed nothing. **Keep each day's book,** as it was given to
   `--close`.
4. If some of a failed contract's payments did go through, add them to its `paid` in the next book.
5. Add whatever is new to that book. Do this after closing, since closing works out the payments
   again from the book that it's given. A new contract needs `"paid": 0`, and a new percentage also
   needs `earned`, which is its shares of the closed settlements that it could have drawn on.

In [examples/loan.json](examples/loan.json) it's 5 March. A lender has 50% of 100.00 on each of the
5th, the 12th and the 19th, and the 12th is wholly refunded.

    tmp/main examples/loan.json                                 # 100.00 today, 50.00 on the 19th
    tmp/main --close 2027-03-06 examples/loan.json > next.json  # "paid":100.00,"earned":50.00
    tmp/main next.json                                          # still 50.00 on the 19th
    tmp/main --close 2027-04-01 --drop-old next.json            # "contracts":[]

In the next book:

- `today` and `closed_before` are both DATE, and the receipts before it are gone.
- Each contract's `paid` includes those payments, and each percentage's `earned` includes its shares
  of the settlements that are gone.
- The refunds before DATE are gone too. What the closed settlements didn't bear becomes one refund
  for each merchant and network, dated DATE. These come first, by merchant and then network.
- All else stays as it was listed.

**Closing takes every receipt before DATE as having arrived,** even with `--failed`, which is why
the round begins by correcting them. A postponed receipt that was closed, and then added again on
its new date, would earn a percentage twice. Once it's been moved, the day has no payment out of it,
so there's no failure to name.

`--failed ID` may be repeated. It takes all of that contract's payments in those days as having gone
to the merchant. The contract's `paid` doesn't rise, so the next plan makes it up as arrears from
the settlements that it names, and reports any rest as a shortfall. Other contracts' payments count
as instructed. Making up a senior's failure can leave a junior short, while the merchant has the
money that failed.

**Days that were paid from one plan are closed in one step,** as when the bank catches up after a
weekend. Each closing plans its book again, and after a failure the new plan isn't the one that was
paid. So closing those days one at a time would record payments that were never made. Say that a
lender is sent 50.00 on each of the 5th and the 6th, and the first fails. Close to the 7th with
`--failed`, and add the second 50.00 to `paid`. Closing to the 6th first would put the arrears in
the 6th's payment, and then record 100.00 as paid.

**`--failed` never reaches a closed day.** If a payment bounces after its day is closed, take it off
the contract's `paid` by hand. Do that with whatever else is new, after closing, and never between
paying and closing. Don't name the contract with `--failed` for it. That's refused if it has no
payment in the days being closed, and otherwise undoes those payments instead.

If `--drop-old` has taken that contract out, put it back first. Close the last book that had it
again, to the same DATE but without `--drop-old`, and copy the contract from what that prints. Give
it a new id if its own has been used again. Its periods have ended, so the plan shows what it's owed
as a shortfall.

**A percentage that reaches the bank late has already earned something.** It could have drawn on its
merchant's settlements on the dates and networks that it names, from its registration on. The closed
ones' receipts are gone from the book, so look each up in the kept book that closed it. Take the
percentage of each settlement before refunds, rounded down to the cent, and add those up. If there
are none, `earned` is 0. Say that the book is closed to the 6th, and 50% then arrives that was
registered on the 5th, when 100.00 settled. It needs `"earned": 50.00`, which it then gets as
arrears.

With `--drop-old`, a contract is left out if all of its periods have ended before DATE, and its
`paid` in the next book is at least its promise. It's then forgotten, along with any overpayment,
and its id may be used again. The rest of the next book is the same. **An ended contract that's
still owed money stays,** so that reports go on showing its shortfall. If that's settled some other
way, or written off, add it to `paid`, and the next `--drop-old` takes the contract out.

Closing is refused for a book that can't be planned, a DATE before its `today`, or an ID that no
contract in the book has, or that has no payment in the days being closed. A book without `today`
can be closed too.

A book with `closed_before` is *closed*. There, a percentage's promise is its `earned` plus its
shares of the settlements in the book, and a refund that's reported late, with a date before
`closed_before`, comes out of its network's earliest settlements in the book. These are refused:

- A closed book whose `today` is missing, or is before `closed_before`.
- A receipt that's dated before `closed_before`, which might count twice.
- A closed book's percentage without `earned`, or `earned` on any other contract.
- A promise that comes to more than the largest amount.

The bank can still move on by hand, by adding the payments before the new day to `paid`, setting
`today`, and keeping the past receipts and refunds.

## What goes unchecked

- **Without `today`,** every settlement counts as still to come, so money that has already settled
  is paid out and offered. A missing `paid` counts as 0, so **a contract can be paid again**.
- **Without `merchants` or `networks`,** a misspelled name is just another name. A contract for 100%
  of `Visa`, where the receipts say `visa`, is due nothing, and its money is offered again. Once it
  has ended, `--drop-old` takes it out as owed nothing.
- **Other names that look alike are still different.** `flour-2` is another id than `Flour-2`, or
  than one with a Cyrillic `о` or an invisible character inside it, so each of them is paid.
- **In any book,** `today`, `paid`, `earned` and the entries are taken at their word. A receipt or
  a refund that's listed twice counts twice, since two sales can be alike. Dropping a past receipt
  by hand shrinks a percentage's promise, and moves its refunds to later settlements.
- **A late refund isn't recovered if `today` is moved on by hand.** If it's dated before a past
  settlement that's still in the book, it's taken to have come out of that one. That money has been
  paid out already, and nothing reports it, so close rather than move on by hand.
- **A point is always a decimal point.** `"1.500"` means fifteen hundred in Brazil, but is accepted
  here as 1.50.
- **A slip in the closing command can lose the book.** `--close 2072-03-06`, typed for 2027, takes
  every payment until then as made, and exits with 0. It leaves no receipts, and with `--drop-old`
  no contracts but those that are short. And `--close DATE book.json > book.json` has the shell
  empty the file first, though that one exits with 1. So write the next book to a new file.
- **A refund that's added between paying and closing changes what's recorded as paid.** Say that a
  fixed 100.00 is paid from the 5th's 100.00, and a refund of 60.00 on the 5th is then added.
  Closing records 40.00 as paid, so 60.00 is due again.
- **The daily round's steps by hand** are up to the bank. Closing can't tell that a receipt never
  arrived, that days from one plan are being closed one at a time, or that a new percentage's
  `earned` is too low. Nor can it tell that `--failed` was meant for a closed day, if the contract
  also has a payment in the days being closed.
- **A refund that's sent again still counts twice,** even after its day is closed, since it looks
  just like a late one.

## The library

To use it in another Stet project, run `stet add DIR bank/card_claims` there. DIR is this folder,
and `bank` is any scope that you choose. [card_claims.stet](card_claims.stet) lists what you can
import.

`plan` takes a `Book` (src/books.stet), and returns a `Statement` (src/statements.stet) for each
merchant. `close(book, date, failed, drop_old)` returns the next `Book`, which `to_json` writes as
the command does. Its last two arguments may be left out, as in `close(book, date, drop_old: true)`.
Both fail with a `Refusal`, and do no input or output.

```stet
import bank/card_claims { Book, plan }

pub fn print_instructions(book_json: [u8]) {
  for statement in plan(Book.from_json(book_json)) {
    for settlement in statement.settlements {
      for payment in settlement.payments {
        Console.print("{settlement.date}: pay {payment.amount} to {payment.payee}")
      }
    }

    for cover in statement.covers { Console.print("{cover.contract.id} lacks {cover.shortfall}") }
    Console.print("{statement.merchant} can still promise {statement.can_promise()}")
  }
}
```

## What's proved

These rules are about the book as it's given. They can't catch the mistakes under "What goes
unchecked", or a failed payment that `--failed` didn't name when its day was closed.

For every book that `plan` accepts (src/plans.stet and src/statements.stet):

- Each merchant that the book mentions has one statement, and nobody else has any. It lists each
  date and network that has a receipt and isn't past, once and in order, with the total of those
  receipts. It lists no past one, so none is paid out or offered.
- No receipt, refund or contract is lost, counted twice or given to another merchant. Each
  settlement, even a past one, bears as much as it can of its network's outstanding refunds that are
  dated on or before it. What no settlement bears is reported.
- Each listed settlement is divided to the cent among refunds, payments and the merchant. What the
  merchant can still promise is the total that it keeps.
- A payment goes only to the payee of one of that merchant's contracts, on a date and a network that
  the contract names, and never before its registration. A contract has at most one in a settlement.
- A contract's payments and its shortfall add up to exactly what it's due, which is its promise
  less `paid`. If `paid` is more, it gets nothing, lacks nothing, and is overpaid by the excess.
- Contracts rank by registration date, and then as the book lists them. None is short while the
  merchant or a junior contract gets money that it could draw on.
- Each payment is exactly what the rule in src/division.stet gives. A contract draws on what refunds
  and its seniors leave. A percentage's share is worked out on each settlement before refunds, and
  rounded down, and it takes those shares until it has its due. Fixed sums, arrears and replacement
  cover come from the earliest settlements that the contract may draw on.
- *Displaced* and *Replacement* are how those payments differ from what the same rule gives with no
  refunds.

For any two books that `plan` accepts, and that differ only in this way (src/plan_rules.stet):

- **One more contract, listed anywhere.** Its seniors, and other merchants' contracts, keep their
  cover and each of their payments. The new contract gets at least what the merchant was to keep of
  the settlements that it may draw on, up to what it's due. So it's covered in full if it's a fixed
  sum for no more than the merchant could still promise, names those settlements and is registered
  on `today`. It may still leave a junior short, such as one that's registered after `today`.
- **More refunds.** No contract gets more in all, and the merchant keeps no more of any settlement.
  A contract only gets less of a settlement if its juniors and the merchant get nothing of that one.
- **A later `today`, with the payments before it added to `paid`.** The remaining settlements are
  divided just as they were, with the same payments.

For every book that `close` accepts, without `--drop-old` (src/closing.stet and
src/closing_rules.stet):

- The next book is just as "The daily round" lists it, with or without failed payments.
- **`plan` accepts it, and closing is the same as moving on by hand.** It has the figures and
  payments that the old book would have with the new `today` and `paid`. So with no failed payments,
  those to come are unchanged. Making up a failed one can change them, and leave a junior short.
- A merchant only loses its statement if that would have had no settlement, contract or unrecovered
  refund.
- **No cent is lost or counted twice.** Every promise stays the same, and each merchant's refunds on
  each network fall by just what its closed settlements bore.
- **No failed id is ignored.** Its contract is in the next book, even with `--drop-old`, and has
  less in `paid` than it would have had if nothing had failed.
- **Steps make no difference.** With no failed payments, closing twice gives the same book as
  closing once on the later date.

With `--drop-old`, compared with the same closing without it (src/closing_rules.stet):

- **No shortfall is forgotten.** The next book lacks just the contracts whose periods have all ended
  and that would have had no shortfall, even if they were overpaid. The others keep their order, and
  all else in the book is the same.
- **`plan` accepts it, with the same payments,** but for their `rank`. The merchant keeps the same
  of each settlement, and each contract that stays has the same figures. A merchant only loses its
  statement if that would have had nothing but the dropped contracts.

`plan` and `close` never overflow or panic. `plan` refuses a book that repeats a contract's id, that
has `today` and a contract without `paid`, that has a name outside its lists, or that has one of the
four faults listed for closed books. It accepts every other book in which each merchant's totals
fit. `close` refuses just what `plan` does, a date before `today`, an unknown id, and a failed id
that has no payment in those days.

The command plans the book that its JSON reader returned, or closes it with the options that were
given. If it exits with 0, other than for `--help`, it has printed the whole of the next book, or
the whole report of that plan in the form that was asked for. The `--json` report reads back as
every statement, in order, with all of its figures, and the next book reads back as itself.

The proofs take the claims of Stet's own libraries as given, and don't cover running out of memory.

## What's only tested

- **The daily round,** with its steps by hand. A bank follows it on generated books, catching up on
  several days, with failed and bounced payments, late contracts, and receipts that are postponed
  or have another amount. Each `paid` and each promise is compared with what really happened.
- **The tables.** They're read back for generated books, and every cell is compared with the
  statements. Their layout is tested by examples.
- **The JSON's field names, and how it spells numbers and dates.** The proof reads the report back
  with Stet's own reader, so what another program sees is tested by examples.
- **Reading a book,** from a file or from standard input, by examples and generated books. That
  includes the next book, since the command's reader is stricter than the proof's. The options, and
  the refusals' messages and exit codes, are tested by examples.
- **Which names count as padded.** Every character is tried at each end of a name and inside it, and
  each of those that pad is tried in every field.
- **That a refusal gives the name that's at fault,** or the first failed id with no payment, and
  that the lists of names change nothing else, on generated books.
- **That closing in steps with `--drop-old` gives the same book as at once,** on generated books.
- **That shortfalls stay the same as the bank moves on,** on generated books.
- **That the order of receipts and refunds doesn't matter,** and that percentages which add up to
  100 fit when nothing else claims the receipts, on generated books.

As a check on the proved rule itself, generated books are also compared with a separate model that
hands out one cent at a time. They have fractional percentages, and six dates that may fall anywhere
in the calendar, but only small amounts. Large ones are tested by examples. Their next books are
compared with ones that are worked out a day at a time.

The ranges of amounts, percentages and dates, and that no name is blank or padded, are checked at
run time, as a book is read or a caller builds one. For text from outside, `Name.of(text)` returns
none if it can't be a name.
