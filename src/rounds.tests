// Plays a bank that follows README.md's daily round. That round is only given in words, so `Bank`'s
// steps have to change with them.
import time { Date }
import ./books { Amount, Book, Contract, Name }
import ./plans { close, plan }
import ./samples { contract, march, receipt }

// A contract's payments on this date don't go through.
data Failure { id: Name, date: Date }

type Bank { book: Book }

// Makes the payments before `date` from one plan, and closes those days.
fn Bank.do_round(edit self, date: Date, failures: [Failure] = [], drop_old: Bool = false) {
  var failed = List<Failure>()
  for settlement in plan(@book).flat_map(s => s.settlements).filter(s => s.date < date) {
    for payment in settlement.payments {
      failure = Failure { id: payment.contract, date: settlement.date }
      if failures.has(failure) { failed.push(failure) }
    }
  }

  // As NOTES.md advises, each day that had a failure is closed on its own.
  for day in Set.of(failed.map(failure => failure.date)).keys().sorted() {
    ids: List<Text> = failed.filter(failure => failure.date == day).map(failure => failure.id)
    @book = close(close(@book, day), day.plus_days(1) else date, ids)
  }

  @book = close(@book, date, drop_old: drop_old)
}

// A bank on 5 March, which expects 100.00 on each of these days and has paid nothing yet.
fn bank_with(days: [Int], contracts: [Contract]) -> Bank {
  Bank {
    book: Book {
      today: march(5),
      receipts: days.map(day => receipt(day, 100)),
      contracts: contracts.map(listed => Contract { ..listed, paid: 0 }),
    },
  }
}

// What each contract has been paid, is still to get and lacks.
fn Bank.standings(self) -> List<(Amount?, Amount, Amount)> {
  plan(@book).flat_map(s => s.covers).map(c => (c.contract.paid, c.covered, c.shortfall))
}

test "catching up after a failure records just the payment that went through" {
  var bank = bank_with([5, 6], [contract("loan", :percent(50), through: each(6, 31))])
  bank.do_round(march(7), [Failure { id: "loan", date: march(5) }], drop_old: each(false, true))
  expect bank.standings() == [(50, 0, 50)]
}

test "catching up after a failure credits the payee that got the money" {
  var bank = bank_with([5, 6, 12], [contract("a", :fixed(100)), contract("b", :fixed(100))])
  bank.do_round(march(7), [Failure { id: "a", date: march(5) }])
  expect bank.standings() == [(0, 100, 0), (100, 0, 0)]
}
