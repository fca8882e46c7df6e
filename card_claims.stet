// Divides merchants' upcoming card settlements among the contracts that claim them. This is what
// other programs import, and each type is described where src/ declares it.
pub module

import time { Date }
import ./src/books
import ./src/closing
import ./src/plans
import ./src/refusals
import ./src/settlements
import ./src/statements

// What the bank supplies.
pub type Book = books.Book
pub type Receipt = books.Receipt
pub type Refund = books.Refund
pub type Contract = books.Contract
pub type Promise = books.Promise
pub type Networks = books.Networks
pub type Periods = books.Periods
pub type Period = books.Period
pub type Money = books.Money
pub type Amount = books.Amount
pub type Percent = books.Percent
pub type Name = books.Name

// What it gets back.
pub type Statement = statements.Statement
pub type Cover = statements.Cover
pub type Settlement = settlements.Settlement
pub type Payment = settlements.Payment
pub type Refusal = refusals.Refusal

// Returns a statement for each merchant that the book mentions, in order of name.
pub fn plan(book: Book) -> List<Statement> fails Refusal {
  // So all that's proved of `plans.plan` holds for callers.
  claim if succeeds { plans.plan(book) returned result }
  claim if fails { plans.plan(book) failed _ }
  claim never panics

  plans.plan(book)
}

// Takes the plan's payments before `date` as made, and returns the book that starts on that date.
// `failed` has the ids of any contracts whose payments didn't go through, and each must have one in
// those days. `drop_old` leaves out the contracts that have ended and are owed nothing.
pub fn close(book: Book, date: Date, failed: [Text] = [], drop_old: Bool = false) -> Book
    fails Refusal {
  // So all that's proved of `closing.close` holds for callers.
  claim if succeeds { closing.close(book, date, failed, drop_old) returned result }
  claim if fails { closing.close(book, date, failed, drop_old) failed _ }
  claim never panics

  closing.close(book, date, failed, drop_old)
}
