// Why the next book keeps every cent, and is accepted. It has the settlements that weren't closed,
// with the refunds that the closed ones left, and each contract has the same promise.
import time { Date }
import ../accounting { lists_receipts, totals_fit_for }
import ../books { Book, Contract, Name, Receipt, Refund, receipts_of, refunds_of, terms }
import ../closing { carried_in, is_next }
import ../closing/carrying { are_carried, are_consolidated_on, dated_before, is_remainder }
import ../closing/updating { are_updated, is_updated }
import ../closing_rules { keeps_promises }
import ../consistency { is_consistent }
import ../division { opening_pots, promised_to }
import ../plans { is_plan_of, is_planned }
import ../promises { promise_in, promised_by_receipts, promises_fit }
import ../settlements { Settlement, borne_by, is_in_order }
import ../statements { Statement }
import ../supplies { asked_on, refunds_through }
import ./filters { filters_commute }
import ./one_statement { closed_come_first, every_contract_has_a_cover }

pub spec fn is_closing(
  next: Book,
  book: Book,
  statements: [Statement],
  date: Date,
  failed: [Text],
) -> Bool {
  is_plan_of(statements, book)
    and (book.today else date) <= date
    and is_next(next, book, statements, date, failed)
}

pub proof fn promises_stay(
  next: Book,
  book: Book,
  statements: [Statement],
  date: Date,
  failed: [Text],
) {
  require is_closing(next, book, statements, date, failed)
  claim keeps_promises(book, next)

  prove every at, contract in next.contracts {
    promise_in(next, contract) == promise_in(book, book.contracts[at])
  } by {
    spec listed = book.contracts[at]
    is_covered_somewhere(next, book, statements, date, failed, at)
    prove every statement in statements {
      every rank, cover in statement.covers {
        if cover.contract == listed and is_updated(contract, statement, rank, date, failed) {
          promise_in(next, contract) == promise_in(book, listed)
        }
      }
    } by {
      promise_stays(contract, statement, rank, book, next, date, failed)
    }
  }
}

pub proof fn is_covered_somewhere(
  next: Book,
  book: Book,
  statements: [Statement],
  date: Date,
  failed: [Text],
  at: Int,
) {
  require is_plan_of(statements, book),
    are_updated(next.contracts, book.contracts, statements, date, failed)
  require 0 <= at < book.contracts.size
  claim next.contracts.size == book.contracts.size
    and terms(next.contracts[at]) == terms(book.contracts[at])
  claim any statement in statements {
    any rank, cover in statement.covers {
      cover.contract == book.contracts[at]
        and is_updated(next.contracts[at], statement, rank, date, failed)
    }
  }

  every_contract_has_a_cover(statements, book)
}

proof fn promise_stays(
  contract: Contract,
  statement: Statement,
  rank: Int,
  book: Book,
  next: Book,
  date: Date,
  failed: [Text],
) {
  require 0 <= rank < statement.covers.size, is_updated(contract, statement, rank, date, failed)
  require is_planned(statement, book), (book.today else date) <= date
  require next.receipts == book.receipts.filter(receipt => receipt.date >= date)

  spec listed = statement.covers[rank].contract
  claim promise_in(next, contract) == promise_in(book, listed)
  claim promise_in(book, listed) <= Int.max_value()

  spec closed = statement.closed_by(date)
  spec open = statement.all_settlements()[closed.size..]
  the_open_ones_remain(statement, book, next, date)

  // Both promises can be worked out from settlements, and what's earned stands for the closed ones.
  promised_by_receipts(listed, statement.all_settlements(), receipts_of(book, statement.merchant))
  promised_by_receipts(contract, open, receipts_of(next, statement.merchant))
  prove promised_to(contract, opening_pots(open))
    == promised_to(listed, opening_pots(statement.all_settlements()))
}

// The next book's receipts make up just the settlements that weren't closed.
pub proof fn the_open_ones_remain(statement: Statement, book: Book, next: Book, date: Date) {
  spec all = statement.all_settlements()
  spec count = statement.closed_by(date).size

  require is_planned(statement, book), (book.today else date) <= date
  require next.receipts == book.receipts.filter(receipt => receipt.date >= date)

  claim count <= all.size and all == statement.closed_by(date) + all[count..]
  claim lists_receipts(all, receipts_of(book, statement.merchant))
  claim is_in_order(all[count..])
    and lists_receipts(all[count..], receipts_of(next, statement.merchant))

  closed_come_first(statement, book.today, date)
  filters_commute(
    book.receipts,
    receipt => receipt.date >= date,
    receipt => receipt.merchant == statement.merchant,
  )
  lists_later_receipts(all, receipts_of(book, statement.merchant), count, date)
}

proof fn lists_later_receipts(all: [Settlement], receipts: [Receipt], count: Int, date: Date) {
  spec later = receipts.filter(receipt => receipt.date >= date)

  require lists_receipts(all, receipts), 0 <= count <= all.size
  require every at, settlement in all { (at < count) == (settlement.date < date) }

  claim lists_receipts(all[count..], later)
}

pub proof fn all_refunds_fall(
  next: Book,
  book: Book,
  statements: [Statement],
  date: Date,
  failed: [Text],
) {
  require is_closing(next, book, statements, date, failed)
  claim every statement in statements {
    is_remainder(
      refunds_of(next, statement.merchant),
      refunds_of(book, statement.merchant),
      statement.closed_by(date),
    )
  } by {
    refunds_fall(statement, next, book, statements, date, failed)
  }
}

// From `date` on, `rest` asks for what `refunds` did, less what the closed settlements bore.
pub spec fn asks_the_rest(
  rest: [Refund],
  refunds: [Refund],
  closed: [Settlement],
  date: Date,
) -> Bool {
  every day: Date {
    every network: Name {
      day < date
        or refunds_through(rest, day, network)
          == refunds_through(refunds, day, network) - borne_by(closed, network)
    }
  }
}

pub proof fn refunds_fall(
  statement: Statement,
  next: Book,
  book: Book,
  statements: [Statement],
  date: Date,
  failed: [Text],
) {
  spec own = refunds_of(book, statement.merchant)
  spec rest = refunds_of(next, statement.merchant)

  require is_next(next, book, statements, date, failed), statements.has(statement)

  claim is_remainder(rest, own, statement.closed_by(date))
  claim asks_the_rest(rest, own, statement.closed_by(date), date)

  spec carried =
    carried_in(next, book, date).filter(refund => refund.merchant == statement.merchant)
  filters_commute(
    book.refunds,
    refund => refund.date >= date,
    refund => refund.merchant == statement.merchant,
  )
  filter_join(
    carried_in(next, book, date),
    book.refunds.filter(refund => refund.date >= date),
    refund => refund.merchant == statement.merchant,
  )
  prove are_consolidated_on(carried_in(next, book, date), date)
  with_later_refunds(carried, own, statement.closed_by(date), date)
}

proof fn with_later_refunds(
  carried: [Refund],
  refunds: [Refund],
  closed: [Settlement],
  date: Date,
) {
  spec later = refunds.filter(refund => refund.date >= date)

  require is_remainder(carried, dated_before(refunds, date), closed),
    every refund in carried { refund.date == date }

  claim is_remainder(carried + later, refunds, closed)
  claim asks_the_rest(carried + later, refunds, closed, date)

  prove every network: Name {
    asked_on(refunds, network)
      == asked_on(dated_before(refunds, date), network) + asked_on(later, network)
  }

  prove every day: Date {
    every network: Name {
      if day >= date {
        refunds_through(carried + later, day, network)
          == refunds_through(refunds, day, network) - borne_by(closed, network)
      }
    }
  } by {
    prove refunds_through(carried, day, network) == asked_on(carried, network)
    prove refunds_through(refunds, day, network)
      == asked_on(dated_before(refunds, date), network) + refunds_through(later, day, network)
  }
}

pub proof fn stays_consistent(
  next: Book,
  book: Book,
  statements: [Statement],
  date: Date,
  failed: [Text],
) {
  require is_closing(next, book, statements, date, failed)
  claim is_consistent(next)

  prove every at, contract in next.contracts {
    terms(contract) == terms(book.contracts[at])
      and contract.paid is not none
      and (contract.earned is not none) == (contract.promise is :percent(_))
  } by {
    is_covered_somewhere(next, book, statements, date, failed, at)
  }

  has_no_new_names(next, book, statements, date, failed)
}

pub proof fn has_no_new_names(
  next: Book,
  book: Book,
  statements: [Statement],
  date: Date,
  failed: [Text],
) {
  require is_closing(next, book, statements, date, failed)
  claim every refund in next.refunds {
    any source in book.refunds {
      source.merchant == refund.merchant and source.network == refund.network
    }
  }

  spec carried = carried_in(next, book, date)
  prove every refund in carried {
    any source in book.refunds {
      source.merchant == refund.merchant and source.network == refund.network
    }
  } by {
    has_a_source(refund, carried, book, statements, date)
  }
}

pub proof fn has_a_source(
  refund: Refund,
  carried: [Refund],
  book: Book,
  statements: [Statement],
  date: Date,
) {
  require are_carried(carried, book, statements, date), carried.has(refund)
  claim any source in book.refunds {
    source.merchant == refund.merchant and source.network == refund.network and source.date < date
  }

  if statements.first_where(statement => statement.merchant == refund.merchant) is some(statement) {
    spec own = carried.filter(other => other.merchant == statement.merchant)
    spec asked = dated_before(refunds_of(book, statement.merchant), date)
    prove is_remainder(own, asked, statement.closed_by(date))
    prove asked_on(own, refund.network) > 0
    prove asked_on(asked, refund.network) > 0
  }
}

pub proof fn everything_fits(
  next: Book,
  book: Book,
  statements: [Statement],
  date: Date,
  failed: [Text],
) {
  require is_closing(next, book, statements, date, failed)
  claim promises_fit(next)
  claim every merchant: Name { totals_fit_for(merchant, next) } by {
    totals_still_fit(merchant, next, book, statements, date, failed)
  }

  prove every at, contract in next.contracts { promise_in(next, contract) <= Int.max_value() } by {
    is_covered_somewhere(next, book, statements, date, failed, at)
    prove every statement in statements {
      every rank in 0..statement.covers.size {
        if is_updated(contract, statement, rank, date, failed) {
          promise_in(next, contract) <= Int.max_value()
        }
      }
    } by {
      promise_stays(contract, statement, rank, book, next, date, failed)
    }
  }
}

proof fn totals_still_fit(
  merchant: Name,
  next: Book,
  book: Book,
  statements: [Statement],
  date: Date,
  failed: [Text],
) {
  require is_closing(next, book, statements, date, failed)
  claim totals_fit_for(merchant, next)

  if statements.first_where(statement => statement.merchant == merchant) is some(statement) {
    refunds_fall(statement, next, book, statements, date, failed)
    prove statement.closed_by(date).sum(settlement => settlement.refunded.units) >= 0
    prove totals_fit_for(merchant, book)
    prove refunds_of(next, merchant).sum(refund => refund.amount.units) <= Int.max_value()
    filters_commute(
      book.receipts,
      receipt => receipt.date >= date,
      receipt => receipt.merchant == merchant,
    )
    filter_sum(
      receipts_of(book, merchant),
      receipt => receipt.date >= date,
      receipt => receipt.amount.units,
    )
  } else {
    has_no_new_names(next, book, statements, date, failed)
    filter_none(next.receipts, receipt => receipt.merchant == merchant)
    filter_none(next.refunds, refund => refund.merchant == merchant)
  }
}
