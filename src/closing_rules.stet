// The rules that compare a book with the one that closing it gives. Nothing here runs, and
// next_book_lemmas.stet has their proofs.
part of plans

// Closing loses no cent and counts none twice.
pub proof fn closing_keeps_every_cent(book: Book, date: Date, failed: [Text]) {
  claim if plan(book) returns statements and close(book, date, failed) returns next {
    keeps_promises(book, next) and every statement in statements {
      is_remainder(
        refunds_of(next, statement.merchant),
        refunds_of(book, statement.merchant),
        statement.closed_by(date),
      )
    }
  }

  if plan(book) returns statements and close(book, date, failed) returns next {
    promises_stay(next, book, statements, date, failed)
    all_refunds_fall(next, book, statements, date, failed)
  }
}

spec fn keeps_promises(book: Book, next: Book) -> Bool {
  terms_of(next.contracts) == terms_of(book.contracts) and every at, contract in next.contracts {
    promise_in(next, contract) == promise_in(book, book.contracts[at])
  }
}

spec fn receipts_of(book: Book, merchant: Str) -> [Receipt] {
  book.receipts.filter(receipt => receipt.merchant == merchant)
}

spec fn refunds_of(book: Book, merchant: Str) -> [Refund] {
  book.refunds.filter(refund => refund.merchant == merchant)
}

pub proof fn the_next_book_is_accepted(book: Book, date: Date, failed: [Text]) {
  claim if plan(book) returns _ and close(book, date, failed) returns next { plan(next) succeeds }

  if plan(book) returns statements and close(book, date, failed) returns next {
    stays_consistent(next, book, statements, date, failed)
    everything_fits(next, book, statements, date, failed)
  }
}
