// The rules that compare a book with the one that closing it gives. Nothing here runs. Their proofs
// are in lemmas/.
import time { Date }
import ./books { Amount, Book, Contract, refunds_of, terms_of }
import ./closing { Closing, close, next_book }
import ./closing/carrying { is_remainder }
import ./lemmas/closing_in_steps { Steps, steps_agree }
import ./lemmas/dropped_contracts { fewer_contracts_fit, old_ones_are_settled, plans_pay_the_same }
import ./lemmas/failed_ids { failure_counts }
import ./lemmas/next_books { all_refunds_fall, everything_fits, promises_stay, stays_consistent }
import ./lemmas/next_plans { plans_agree }
import ./lemmas/one_statement { has_own_contracts }
import ./plan_rules { moves_on }
import ./plans { has_statement, plan }
import ./promises { promise_in }
import ./settlements { Payment, Settlement }
import ./statements { Cover, Statement }

// Closing loses no cent and counts none twice.
pub proof fn closing_keeps_every_cent(book: Book, date: Date, failed: [Text]) {
  claim if plan(book) returns statements and close(book, date, failed) returns next {
    keeps_promises(book, next) and every statement in statements {
      is_remainder(
        refunds_of(next, statement.merchant),
        refunds_of(book, statement.merchant),
        statement.closed_by(date),
      )
    }
  }

  if plan(book) returns statements and close(book, date, failed) returns next {
    spec closing = Closing { book, statements, date, failed, next }
    promises_stay(closing)
    all_refunds_fall(closing)
  }
}

pub spec fn keeps_promises(book: Book, next: Book) -> Bool {
  terms_of(next.contracts) == terms_of(book.contracts) and every at, contract in next.contracts {
    promise_in(next, contract) == promise_in(book, book.contracts[at])
  }
}

pub proof fn the_next_book_is_accepted(book: Book, date: Date, failed: [Text]) {
  claim if plan(book) returns _ and close(book, date, failed) returns next { plan(next) succeeds }

  if plan(book) returns statements and close(book, date, failed) returns next {
    spec closing = Closing { book, statements, date, failed, next }
    stays_consistent(closing)
    everything_fits(closing)
  }
}

// The next book has the same figures and payments as the old one with `today` and `paid` moved on
// by hand. A merchant only loses its statement if that would have had nothing to say.
pub proof fn closing_changes_nothing_to_come(
  book: Book,
  date: Date,
  failed: [Text],
  by_hand: Book,
) {
  require moves_on(book, by_hand, date)
  claim if plan(book) returns _
      and close(book, date, failed) returns next
      and plan(by_hand) returns expected
      and plan(next) returns actual
      and paid_under(by_hand) == paid_under(next) {
    say_the_same(expected, actual)
  }

  if plan(book) returns statements
      and close(book, date, failed) returns next
      and plan(by_hand) returns expected
      and plan(next) returns actual
      and paid_under(by_hand) == paid_under(next) {
    plans_agree(Closing { book, statements, date, failed, next }, expected, actual, by_hand)
  }
}

pub spec fn paid_under(book: Book) -> [Amount?] { book.contracts.map(contract => contract.paid) }

pub spec fn say_the_same(expected: [Statement], actual: [Statement]) -> Bool {
  (every now in actual { has_statement(expected, now.merchant) }) and every was in expected {
    (has_statement(actual, was.merchant) or is_blank(was)) and every now in actual {
      if now.merchant == was.merchant { has_same_figures(was, now) }
    }
  }
}

pub spec fn is_blank(statement: Statement) -> Bool {
  statement.settlements.is_empty()
    and statement.covers.is_empty()
    and statement.unrecovered_refunds == 0
}

pub spec fn has_same_figures(was: Statement, now: Statement) -> Bool {
  now.settlements == was.settlements
    and now.unrecovered_refunds == was.unrecovered_refunds
    and now.covers.size == was.covers.size
    and every rank, cover in now.covers { figures(cover) == figures(was.covers[rank]) }
}

// All of a cover but its contract's `earned`.
pub spec fn figures(cover: Cover) -> Cover {
  Cover { ..cover, contract: Contract { ..cover.contract, earned: none } }
}

// With no failed payments, closing in two steps gives the same book as closing in one, and so does
// closing in any number.
pub proof fn steps_make_no_difference(book: Book, first: Date, last: Date) {
  claim if plan(book) returns _
      and close(book, first, []) returns middle
      and plan(middle) returns _
      and close(middle, last, []) returns stepped
      and close(book, last, []) returns direct {
    stepped == direct
  }

  if plan(book) returns earlier
      and close(book, first, []) returns middle
      and plan(middle) returns later
      and close(middle, last, []) returns stepped
      and close(book, last, []) returns direct {
    steps_agree(Steps {
      first: Closing { book, statements: earlier, date: first, failed: [], next: middle },
      second: Closing { book: middle, statements: later, date: last, failed: [], next: stepped },
      direct: Closing { book, statements: earlier, date: last, failed: [], next: direct },
    })
  }
}

// Each contract that's named as failed is in the next book, with less in `paid` than it would have
// had if nothing had failed.
pub proof fn no_failure_is_ignored(book: Book, date: Date, failed: [Text], drop_old: Bool) {
  claim if plan(book) returns _
      and close(book, date, []) returns usual
      and close(book, date, failed, drop_old) returns next {
    every id in failed { is_paid_less(id, next, usual) }
  }

  if plan(book) returns statements
      and close(book, date, []) returns usual
      and close(book, date, failed) returns whole
      and close(book, date, failed, drop_old) returns next {
    prove every id in failed { is_paid_less(id, next, usual) } by {
      failure_counts(Closing { book, statements, date, failed, next: whole }, usual, id)
    }
  }
}

pub spec fn is_paid_less(id: Str, next: Book, usual: Book) -> Bool {
  any now in next.contracts {
    any was in usual.contracts {
      now.id == id and was.id == id and (now.paid else 0) < (was.paid else 0)
    }
  }
}

// Dropping takes out just the contracts that have ended and that the usual next book's plan shows
// no shortfall for, so nobody's debt is forgotten.
pub proof fn only_settled_contracts_go(book: Book, date: Date, failed: [Text]) {
  claim if plan(book) returns _
      and close(book, date, failed) returns whole
      and close(book, date, failed, drop_old: true) returns next
      and plan(whole) returns usual {
    every statement in usual {
      every cover in statement.covers {
        next.contracts.has(cover.contract) == is_still_needed(cover, date)
      }
    }
  }

  if plan(book) returns _
      and close(book, date, failed) returns whole
      and close(book, date, failed, drop_old: true) returns next
      and plan(whole) returns usual {
    prove every statement in usual {
      every rank, cover in statement.covers {
        next.contracts.has(cover.contract) == is_still_needed(cover, date)
      }
    } by {
      old_ones_are_settled(statement, whole, date, rank)
      has_own_contracts(statement, whole)
      prove whole.contracts.has(statement.contracts()[rank])
    }
  }
}

pub spec fn is_still_needed(cover: Cover, date: Date) -> Bool {
  cover.shortfall > 0 or any period in cover.contract.dates { period.through >= date }
}

pub proof fn it_is_accepted_without_old_contracts(book: Book, date: Date, failed: [Text]) {
  claim if plan(book) returns _ and close(book, date, failed, drop_old: true) returns next {
    plan(next) succeeds
  }

  if plan(book) returns statements and next_book(book, date, failed) returns whole {
    spec closing = Closing { book, statements, date, failed, next: whole }
    stays_consistent(closing)
    everything_fits(closing)
    fewer_contracts_fit(whole, date)
  }
}

// Dropping changes no payment but for its rank, nothing that a merchant keeps, and no figure of a
// contract that stays. A merchant only loses its statement if that had nothing but old contracts.
pub proof fn dropping_changes_nothing_to_come(book: Book, date: Date, failed: [Text]) {
  claim if plan(book) returns _
      and close(book, date, failed) returns whole
      and close(book, date, failed, drop_old: true) returns next
      and plan(whole) returns usual
      and plan(next) returns actual {
    pay_the_same(usual, actual, date)
  }

  if plan(book) returns _
      and close(book, date, failed) returns whole
      and close(book, date, failed, drop_old: true) returns next
      and plan(whole) returns usual
      and plan(next) returns actual {
    plans_pay_the_same(usual, actual, whole, date)
  }
}

pub spec fn pay_the_same(usual: [Statement], actual: [Statement], date: Date) -> Bool {
  (every now in actual { has_statement(usual, now.merchant) }) and every was in usual {
    (has_statement(actual, was.merchant) or has_only_old_contracts(was, date))
      and every now in actual {
        if now.merchant == was.merchant { lacks_only_old_contracts(was, now, date) }
      }
  }
}

pub spec fn has_only_old_contracts(statement: Statement, date: Date) -> Bool {
  statement.settlements.is_empty()
    and statement.unrecovered_refunds == 0
    and every cover in statement.covers { not is_still_needed(cover, date) }
}

pub spec fn lacks_only_old_contracts(was: Statement, now: Statement, date: Date) -> Bool {
  now.covers == was.covers.filter(cover => is_still_needed(cover, date))
    and now.unrecovered_refunds == was.unrecovered_refunds
    and now.settlements.size == was.settlements.size
    and every at, settlement in now.settlements {
      is_divided_alike(was.settlements[at], settlement)
    }
}

pub spec fn is_divided_alike(was: Settlement, now: Settlement) -> Bool {
  now.has_supply_of(was)
    and now.merchant_keeps == was.merchant_keeps
    and now.payments.size == was.payments.size
    and every at, payment in now.payments {
      payment == Payment { ..was.payments[at], rank: payment.rank }
    }
}
