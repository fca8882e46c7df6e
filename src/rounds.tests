// Plays a bank that follows README.md's daily round, and compares its book with what really
// happened. That round is only given in words, so `Bank`'s steps have to change with them.
import random
import time { Date }
import ./books { Amount, Book, Contract, Money, Name, Receipt }
import ./closing { close }
import ./helpers { promised }
import ./plans { plan }
import ./samples { contract, march, receipt }
import ./settlements { Payment }
import ./worlds {
  Terms, World, closed_world, crowded_world, day_count, partway_world, random_terms,
}

// A contract's payments on this date don't go through.
data Failure { id: Name, date: Date }

// A receipt that doesn't arrive as it was expected, but is postponed or has another amount.
data Surprise { expected: Receipt, actual: Receipt }

fn correct_receipt(edit book: Book, surprise: Surprise) {
  at = book.receipts.find(surprise.expected) else panic("it was expected")
  book.receipts[at] = surprise.actual
}

// A day's book, and the date that it was closed to.
data Closing { book: Book, date: Date }

type Bank {
  book: Book,
  kept: List<Closing> = [],
  sent: List<Payment> = [],  // the payments that went through
  truth: Book,  // This is never closed, and each `paid` is what the payee has really had.
}

fn Bank.new(book: Book) -> Bank { Bank { book, truth: book } }

fn add_to_paid(edit book: Book, id: Name, amount: Money) {
  edit listed = book.contracts.first_where(c => c.id == id) else panic("it's in the book")
  listed.paid = (listed.paid else 0) + amount
}

// Corrects the receipts before `date`, makes their payments from one plan, and closes those days.
fn Bank.do_round(
  edit self,
  date: Date,
  failures: [Failure] = [],
  surprises: [Surprise] = [],
  drop_old: Bool = false,
) {
  for surprise in surprises {
    correct_receipt(edit @book, surprise)
    correct_receipt(edit @truth, surprise)
  }

  var failed = List<Text>(), sent = List<Payment>()
  for settlement in plan(@book).flat_map(s => s.settlements).filter(s => s.date < date) {
    for payment in settlement.payments {
      if failures.has(Failure { id: payment.contract, date: settlement.date }) {
        failed.push(payment.contract)
      } else {
        sent.push(payment)
      }
    }
  }

  @kept.push(Closing { book: @book, date })
  @book = close(@book, date, failed, drop_old)
  for payment in sent {
    add_to_paid(edit @truth, payment.contract, payment.amount)
    if failed.has(payment.contract) { add_to_paid(edit @book, payment.contract, payment.amount) }
  }

  @sent.append(sent)
}

fn has_contract(book: Book, id: Name) -> Bool { book.contracts.any(listed => listed.id == id) }

// One of the payments that were sent bounces, after its day is closed.
fn Bank.correct_bounce(edit self, at: Int) {
  payment = @sent.remove(at)
  id = payment.contract
  if not has_contract(@book, id) {
    last = @kept.last_where(day => has_contract(day.book, id)) else panic("it was paid")
    @book.contracts.append(close(last.book, last.date).contracts.filter(c => c.id == id))
  }

  add_to_paid(edit @book, id, -payment.amount)
  add_to_paid(edit @truth, id, -payment.amount)
}

fn Bank.add_contract(edit self, signed: Contract) {
  var listed = Contract { ..signed, paid: 0, earned: none }
  if listed.promise is :percent(_) and @book.closed_before is not none {
    closed = @kept.flat_map(day => day.book.receipts.filter(r => r.date < day.date))
    listed.earned = Money.units(promised(listed, Book { receipts: closed }))
  }

  @book.contracts.push(listed)
  @truth.contracts.push(Contract { ..listed, earned: none })
}

// A bank on 5 March, which expects 100.00 on each of these days and has paid nothing yet.
fn bank_with(days: [Int], contracts: [Contract]) -> Bank {
  Bank(Book {
    today: march(5),
    receipts: days.map(day => receipt(day, 100)),
    contracts: contracts.map(listed => Contract { ..listed, paid: 0 }),
  })
}

// What each contract has been paid, is still to get and lacks.
fn Bank.standings(self) -> List<(Amount?, Amount, Amount)> {
  plan(@book).flat_map(s => s.covers).map(c => (c.contract.paid, c.covered, c.shortfall))
}

test "catching up after a failure records just the payment that went through" {
  var bank = bank_with([5, 6], [contract("loan", :percent(50), through: each(6, 31))])
  bank.do_round(march(7), [Failure { id: "loan", date: march(5) }], drop_old: each(false, true))
  expect bank.standings() == [(50, 0, 50)]
}

test "catching up after a failure credits the payee that got the money" {
  var bank = bank_with([5, 6, 12], [contract("a", :fixed(100)), contract("b", :fixed(100))])
  bank.do_round(march(7), [Failure { id: "a", date: march(5) }])
  expect bank.standings() == [(0, 100, 0), (100, 0, 0)]
}

test "a payment that bounces after its day is closed is made up" {
  var bank = bank_with([5, 6, 12], [contract("flour", :fixed(100))])
  bank.do_round(march(6))
  bank.do_round(march(7))
  bank.correct_bounce(0)
  expect bank.standings() == [(0, 100, 0)]
}

test "a payment that bounces after its contract was dropped is a shortfall" {
  var bank = bank_with([5, 6, 12], [contract("loan", :percent(50), through: 6)])
  for day in 6..=8 { bank.do_round(march(day), drop_old: true) }
  expect bank.book.contracts == []
  bank.correct_bounce(0)
  expect bank.standings() == [(50, 0, 50)]
}

test "a percentage that reaches the bank late keeps its share of the closed days" {
  var bank = bank_with([5, 12], [])
  bank.do_round(march(6))
  bank.add_contract(contract("loan", :percent(50), registered: 5))
  expect bank.standings() == [(0, 100, 0)]
  expect plan(bank.book)[0].can_promise() == 0
}

test "a postponed settlement earns a percentage once" {
  var bank = bank_with([5], [contract("loan", :percent(50))])
  held_back = Surprise { expected: receipt(5, 100), actual: receipt(8, 100) }
  bank.do_round(march(6), [Failure { id: "loan", date: march(5) }], [held_back])
  expect bank.standings() == [(0, 50, 0)]
  expect plan(bank.book)[0].can_promise() == 50
}

// The book has each contract's true promise, and just what its payee has had. It only lacks one
// that's owed nothing.
fn Bank.expect_true_book(self) {
  for real in @truth.contracts {
    had: Amount = real.paid else 0
    if @book.contracts.first_where(listed => listed.id == real.id) is some(listed) {
      expect listed.paid == had
      expect promised(listed, @book) == promised(real, @truth)
    } else {
      expect had.units >= promised(real, @truth)
    }
  }
}

fn random_failures(world: World, ids: [Name], edit rng: random.Rng) -> List<Failure> {
  var failures = List<Failure>()
  for id in ids {
    for day in 0..day_count {
      if rng.chance(0.25) { failures.push(Failure { id, date: world.date(day) }) }
    }
  }

  failures
}

// Some of the receipts that were to come before `date` come later, or with another amount.
fn random_surprises(world: World, book: Book, date: Date, edit rng: random.Rng) -> List<Surprise> {
  var surprises = List<Surprise>()
  for expected in book.receipts.filter(r => (book.today else r.date) <= r.date < date) {
    if rng.chance(0.75) { continue }
    actual = Receipt {
      ..expected,
      date: max(expected.date, world.date(rng.below(day_count))),
      amount: if rng.chance(0.5) { expected.amount } else { Money.units(rng.below(60)) },
    }

    surprises.push(Surprise { expected, actual })
  }

  surprises
}

// Goes through the world's days in rounds of one or more.
fn expect_books_to_stay_true(world: World, edit rng: random.Rng) {
  var bank = Bank(world.book())
  for day in (world.today else 0)..day_count {
    if rng.chance(0.4) { continue }
    failures = random_failures(world, bank.book.contracts.map(listed => listed.id), edit rng)
    surprises = random_surprises(world, bank.book, world.date(day), edit rng)
    bank.do_round(world.date(day), failures, surprises, drop_old: rng.chance(0.5))
    if not bank.sent.is_empty() and rng.chance(0.5) {
      bank.correct_bounce(rng.below(bank.sent.size))
    }

    // It may have been registered on any day, whether or not that's closed.
    terms = Terms { ..random_terms(edit rng), registered: rng.below(day_count) }
    bank.add_contract(world.contract(terms, "new on day {day}"))
    bank.expect_true_book()
  }
}

test "whatever goes wrong, the daily round keeps the book true" (world: World, seed: u64) {
  var rng = random.new(seed)
  expect_books_to_stay_true(world, edit rng)
}

test "whatever goes wrong, the daily round keeps crowded books true" {
  var rng = random.new(10)
  for _ in 0..200 {
    for world in [crowded_world(edit rng), partway_world(edit rng), closed_world(edit rng)] {
      expect_books_to_stay_true(world, edit rng)
    }
  }
}
