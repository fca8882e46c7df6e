// Closes a book's days, and writes the next book. Each of its jobs has a file in closing/, and
// closing_rules.stet compares the two books.
import time { Date }
import ./books { Book, Contract, Refund }
import ./closing/carrying { are_carried, refunds_to_carry }
import ./closing/dropping { is_old, without_old }
import ./closing/failures { can_have_failed, check_failed }
import ./closing/updating { are_updated, is_updated, next_contracts }
import ./plans { is_plan_of, plan }
import ./refusals { Refusal }
import ./statements { Statement }

// Takes the plan's payments before `date` as made, and returns the book that starts on that date.
// `failed` has the ids of any contracts whose payments didn't go through, and each must have one in
// those days. `drop_old` leaves out the contracts that have ended and are owed nothing.
pub fn close(book: Book, date: Date, failed: [Text] = [], drop_old: Bool = false) -> Book {
  claim if succeeds {
    next_book(book, date, failed) returns whole
      and result == if drop_old { without_old(whole, date) } else { whole }
  }

  claim if succeeds and not drop_old {
    plan(book) returns statements and is_next(result, book, statements, date, failed)
  }

  claim if plan(book) returns statements { succeeds == can_close(book, statements, date, failed) }
  claim never panics

  var next = next_book(book, date, failed)
  if drop_old {
    next.contracts.retain(contract => not is_old(contract, date))
  }

  next
}

// The book that starts on `date`, with all of its contracts.
pub fn next_book(book: Book, date: Date, failed: [Text]) -> Book {
  claim if succeeds {
    plan(book) returns statements and is_next(result, book, statements, date, failed)
  }

  claim if plan(book) returns statements { succeeds == can_close(book, statements, date, failed) }
  claim never panics

  statements = plan(book)
  if book.today is some(today) and date < today { fail Refusal.closes_before_today(today) }
  check_failed(failed, book, statements, date)

  Book {
    ..book,
    receipts: book.receipts.filter(receipt => receipt.date >= date),
    contracts: next_contracts(book, statements, date, failed),
    refunds: refunds_to_carry(book, statements, date)
      + book.refunds.filter(refund => refund.date >= date),
    today: date,
    closed_before: date,
  }
}

// Whether `next` is what closing `book` gives, where `statements` is that book's plan.
spec fn is_next(
  next: Book,
  book: Book,
  statements: [Statement],
  date: Date,
  failed: [Text],
) -> Bool {
  next.today == date
    and next.closed_before == date
    and next.merchants == book.merchants
    and next.networks == book.networks
    and next.receipts == book.receipts.filter(receipt => receipt.date >= date)
    and are_updated(next.contracts, book.contracts, statements, date, failed)
    and next.refunds
      == carried_in(next, book, date) + book.refunds.filter(refund => refund.date >= date)
    and are_carried(carried_in(next, book, date), book, statements, date)
}

// The next book's refunds, up to those that it keeps as they were listed.
spec fn carried_in(next: Book, book: Book, date: Date) -> [Refund] {
  kept = book.refunds.filter(refund => refund.date >= date)
  next.refunds[..max(next.refunds.size - kept.size, 0)]
}

spec fn can_close(book: Book, statements: [Statement], date: Date, failed: [Text]) -> Bool {
  (book.today else date) <= date
    and every id in failed { can_have_failed(id, book, statements, date) }
}

// One closing, as the lemmas pass it around.
pub spec data Closing {
  book: Book,
  statements: List<Statement>,  // the plan of `book`
  date: Date,
  failed: List<Text>,
  next: Book,  // with no contract dropped
}

// What `plan` and `close` claim of it.
pub spec fn Closing.is_valid(self) -> Bool {
  is_plan_of(@statements, @book)
    and (@book.today else @date) <= @date
    and is_next(@next, @book, @statements, @date, @failed)
}

pub spec fn Closing.carried(self) -> [Refund] { carried_in(@next, @book, @date) }

// Whether `contract` is what this closing makes of the one that has this rank in the statement.
pub spec fn Closing.updates(self, statement: Statement, rank: Int, contract: Contract) -> Bool {
  is_updated(contract, statement, rank, @date, @failed)
}
