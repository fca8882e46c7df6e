// Why the rules in closing_rules.stet hold. The next book has the settlements that weren't closed,
// with the refunds that the closed ones left, and each contract has the same promise.
part of plans

import ./settlements { is_in_order }
import ./supplies { refunds_through }

spec fn is_closing(
  next: Book,
  book: Book,
  statements: [Statement],
  date: Date,
  failed: [Text],
) -> Bool {
  is_plan_of(statements, book)
    and (book.today else date) <= date
    and is_next(next, book, statements, date, failed)
}

proof fn promises_stay(
  next: Book,
  book: Book,
  statements: [Statement],
  date: Date,
  failed: [Text],
) {
  require is_closing(next, book, statements, date, failed)
  claim keeps_promises(book, next)

  prove every at, contract in next.contracts {
    promise_in(next, contract) == promise_in(book, book.contracts[at])
  } by {
    spec listed = book.contracts[at]
    is_covered_somewhere(next, book, statements, date, failed, at)
    prove every statement in statements {
      every rank, cover in statement.covers {
        if cover.contract == listed and is_updated(contract, statement, rank, date, failed) {
          promise_in(next, contract) == promise_in(book, listed)
        }
      }
    } by {
      promise_stays(contract, statement, rank, book, next, date, failed)
    }
  }
}

proof fn is_covered_somewhere(
  next: Book,
  book: Book,
  statements: [Statement],
  date: Date,
  failed: [Text],
  at: Int,
) {
  require is_plan_of(statements, book),
    are_updated(next.contracts, book.contracts, statements, date, failed)
  require 0 <= at < book.contracts.size
  claim next.contracts.size == book.contracts.size
    and terms(next.contracts[at]) == terms(book.contracts[at])
  claim any statement in statements {
    any rank, cover in statement.covers {
      cover.contract == book.contracts[at]
        and is_updated(next.contracts[at], statement, rank, date, failed)
    }
  }

  every_contract_has_a_cover(statements, book)
}

proof fn promise_stays(
  contract: Contract,
  statement: Statement,
  rank: Int,
  book: Book,
  next: Book,
  date: Date,
  failed: [Text],
) {
  require 0 <= rank < statement.covers.size, is_updated(contract, statement, rank, date, failed)
  require is_planned(statement, book), (book.today else date) <= date
  require next.receipts == book.receipts.filter(receipt => receipt.date >= date)

  spec listed = statement.covers[rank].contract
  claim promise_in(next, contract) == promise_in(book, listed)
  claim promise_in(book, listed) <= Int.max_value()

  spec closed = statement.closed_by(date)
  spec open = statement.all_settlements()[closed.size..]
  the_open_ones_remain(statement, book, next, date)

  // Both promises can be worked out from settlements, and what's earned stands for the closed ones.
  promised_by_receipts(listed, statement.all_settlements(), receipts_of(book, statement.merchant))
  promised_by_receipts(contract, open, receipts_of(next, statement.merchant))
  prove promised_to(contract, opening_pots(open))
    == promised_to(listed, opening_pots(statement.all_settlements()))
}

// The next book's receipts make up just the settlements that weren't closed.
proof fn the_open_ones_remain(statement: Statement, book: Book, next: Book, date: Date) {
  spec all = statement.all_settlements()
  spec count = statement.closed_by(date).size

  require is_planned(statement, book), (book.today else date) <= date
  require next.receipts == book.receipts.filter(receipt => receipt.date >= date)

  claim count <= all.size and all == statement.closed_by(date) + all[count..]
  claim lists_receipts(all, receipts_of(book, statement.merchant))
  claim is_in_order(all[count..])
    and lists_receipts(all[count..], receipts_of(next, statement.merchant))

  closed_come_first(statement, book.today, date)
  filters_commute(
    book.receipts,
    receipt => receipt.date >= date,
    receipt => receipt.merchant == statement.merchant,
  )
  lists_later_receipts(all, receipts_of(book, statement.merchant), count, date)
}

proof fn lists_later_receipts(all: [Settlement], receipts: [Receipt], count: Int, date: Date) {
  spec later = receipts.filter(receipt => receipt.date >= date)

  require lists_receipts(all, receipts), 0 <= count <= all.size
  require every at, settlement in all { (at < count) == (settlement.date < date) }

  claim lists_receipts(all[count..], later)
}

proof fn all_refunds_fall(
  next: Book,
  book: Book,
  statements: [Statement],
  date: Date,
  failed: [Text],
) {
  require is_closing(next, book, statements, date, failed)
  claim every statement in statements {
    is_remainder(
      refunds_of(next, statement.merchant),
      refunds_of(book, statement.merchant),
      statement.closed_by(date),
    )
  } by {
    refunds_fall(statement, next, book, statements, date, failed)
  }
}

// From `date` on, `rest` asks for what `refunds` did, less what the closed settlements bore.
spec fn asks_the_rest(rest: [Refund], refunds: [Refund], closed: [Settlement], date: Date) -> Bool {
  every day: Date {
    every network: Name {
      day < date
        or refunds_through(rest, day, network)
          == refunds_through(refunds, day, network) - borne_by(closed, network)
    }
  }
}

proof fn refunds_fall(
  statement: Statement,
  next: Book,
  book: Book,
  statements: [Statement],
  date: Date,
  failed: [Text],
) {
  spec own = refunds_of(book, statement.merchant)
  spec rest = refunds_of(next, statement.merchant)

  require is_next(next, book, statements, date, failed), statements.has(statement)

  claim is_remainder(rest, own, statement.closed_by(date))
  claim asks_the_rest(rest, own, statement.closed_by(date), date)

  spec carried =
    carried_in(next, book, date).filter(refund => refund.merchant == statement.merchant)
  filters_commute(
    book.refunds,
    refund => refund.date >= date,
    refund => refund.merchant == statement.merchant,
  )
  filter_join(
    carried_in(next, book, date),
    book.refunds.filter(refund => refund.date >= date),
    refund => refund.merchant == statement.merchant,
  )
  prove is_tidy(carried_in(next, book, date), date)
  with_later_refunds(carried, own, statement.closed_by(date), date)
}

proof fn with_later_refunds(
  carried: [Refund],
  refunds: [Refund],
  closed: [Settlement],
  date: Date,
) {
  spec later = refunds.filter(refund => refund.date >= date)

  require is_remainder(carried, early(refunds, date), closed),
    every refund in carried { refund.date == date }

  claim is_remainder(carried + later, refunds, closed)
  claim asks_the_rest(carried + later, refunds, closed, date)

  prove every network: Name {
    asked_on(refunds, network) == asked_on(early(refunds, date), network) + asked_on(later, network)
  }

  prove every day: Date {
    every network: Name {
      if day >= date {
        refunds_through(carried + later, day, network)
          == refunds_through(refunds, day, network) - borne_by(closed, network)
      }
    }
  } by {
    prove refunds_through(carried, day, network) == asked_on(carried, network)
    prove refunds_through(refunds, day, network)
      == asked_on(early(refunds, date), network) + refunds_through(later, day, network)
  }
}

proof fn stays_consistent(
  next: Book,
  book: Book,
  statements: [Statement],
  date: Date,
  failed: [Text],
) {
  require is_closing(next, book, statements, date, failed)
  claim is_consistent(next)

  prove every at, contract in next.contracts {
    terms(contract) == terms(book.contracts[at])
      and contract.paid is not none
      and (contract.earned is not none) == (contract.promise is :percent(_))
  } by {
    is_covered_somewhere(next, book, statements, date, failed, at)
  }

  has_no_new_names(next, book, statements, date, failed)
}

proof fn has_no_new_names(
  next: Book,
  book: Book,
  statements: [Statement],
  date: Date,
  failed: [Text],
) {
  require is_closing(next, book, statements, date, failed)
  claim every refund in next.refunds {
    any source in book.refunds {
      source.merchant == refund.merchant and source.network == refund.network
    }
  }

  spec carried = carried_in(next, book, date)
  prove every refund in carried {
    any source in book.refunds {
      source.merchant == refund.merchant and source.network == refund.network
    }
  } by {
    has_a_source(refund, carried, book.refunds, statements, date)
  }
}

proof fn has_a_source(
  refund: Refund,
  carried: [Refund],
  refunds: [Refund],
  statements: [Statement],
  date: Date,
) {
  require are_carried(carried, refunds, statements, date), carried.has(refund)
  claim any source in refunds {
    source.merchant == refund.merchant and source.network == refund.network and source.date < date
  }

  if statements.first_where(statement => statement.merchant == refund.merchant) is some(statement) {
    spec own = carried.filter(other => other.merchant == statement.merchant)
    spec asked = early(refunds.filter(other => other.merchant == statement.merchant), date)
    prove is_remainder(own, asked, statement.closed_by(date))
    prove asked_on(own, refund.network) > 0
    prove asked_on(asked, refund.network) > 0
  }
}

proof fn everything_fits(
  next: Book,
  book: Book,
  statements: [Statement],
  date: Date,
  failed: [Text],
) {
  require is_closing(next, book, statements, date, failed)
  claim promises_fit(next)
  claim every merchant: Name { totals_fit_for(merchant, next) } by {
    totals_still_fit(merchant, next, book, statements, date, failed)
  }

  prove every at, contract in next.contracts { promise_in(next, contract) <= Int.max_value() } by {
    is_covered_somewhere(next, book, statements, date, failed, at)
    prove every statement in statements {
      every rank in 0..statement.covers.size {
        if is_updated(contract, statement, rank, date, failed) {
          promise_in(next, contract) <= Int.max_value()
        }
      }
    } by {
      promise_stays(contract, statement, rank, book, next, date, failed)
    }
  }
}

proof fn totals_still_fit(
  merchant: Name,
  next: Book,
  book: Book,
  statements: [Statement],
  date: Date,
  failed: [Text],
) {
  require is_closing(next, book, statements, date, failed)
  claim totals_fit_for(merchant, next)

  if statements.first_where(statement => statement.merchant == merchant) is some(statement) {
    refunds_fall(statement, next, book, statements, date, failed)
    prove statement.closed_by(date).sum(settlement => settlement.refunded.units) >= 0
    prove totals_fit_for(merchant, book)
    prove refunds_of(next, merchant).sum(refund => refund.amount.units) <= Int.max_value()
    filters_commute(
      book.receipts,
      receipt => receipt.date >= date,
      receipt => receipt.merchant == merchant,
    )
    filter_sum(
      receipts_of(book, merchant),
      receipt => receipt.date >= date,
      receipt => receipt.amount.units,
    )
  } else {
    has_no_new_names(next, book, statements, date, failed)
    filter_none(next.receipts, receipt => receipt.merchant == merchant)
    filter_none(next.refunds, refund => refund.merchant == merchant)
  }
}

// A failed contract had a payment, which `usual` counts. So it's still owed money, and isn't old.
proof fn failure_counts(
  id: Text,
  whole: Book,
  usual: Book,
  book: Book,
  statements: [Statement],
  date: Date,
  failed: [Text],
) {
  require is_closing(whole, book, statements, date, failed)
  require is_closing(usual, book, statements, date, [])
  require failed.has(id), has_payment(id, statements, date)
  claim is_paid_less(id, whole, usual) and is_paid_less(id, without_old(whole, date), usual)

  if statements.first_where(statement => pays_before(statement, id, date)) is some(own)
      and own.covers.find_where(cover => cover.contract.id == id) is some(rank) {
    has_own_contracts(own, book)
    if book.contracts.find_where(contract => contract.id == id) is some(at) {
      spec now = whole.contracts[at]
      is_covered_somewhere(whole, book, statements, date, failed, at)
      is_covered_somewhere(usual, book, statements, date, [], at)
      prove is_updated(usual.contracts[at], own, rank, date, [])
      pays_something(own, rank, book, date)
      stays_while_owed(now, own, rank, date, failed)
    }
  }
}

proof fn pays_something(statement: Statement, rank: Int, book: Book, date: Date) {
  spec made = statement.settlements.filter(settlement => settlement.date < date)

  require is_planned(statement, book), 0 <= rank < statement.covers.size
  require pays_before(statement, statement.covers[rank].contract.id, date)

  claim total_paid(made, rank) > 0

  prove every other, cover in statement.covers {
    if cover.contract.id == statement.covers[rank].contract.id { other == rank }
  } by {
    one_cover(statement, rank, statement, other, book)
  }

  prove any settlement in made { settlement.paid_to(rank) > 0 }
}

proof fn stays_while_owed(
  contract: Contract,
  statement: Statement,
  rank: Int,
  date: Date,
  failed: [Text],
) {
  spec made = statement.settlements.filter(settlement => settlement.date < date)

  require 0 <= rank < statement.covers.size, is_updated(contract, statement, rank, date, failed)
  require failed.has(contract.id), total_paid(made, rank) > 0

  claim not is_old(contract, date)

  spec listed = statement.covers[rank].contract
  spec rest = statement.settlements[made.size..]
  earlier_come_first(statement.settlements, date)
  prove every settlement in rest { settlement.paid_to(rank) >= 0 }
  prove total_paid(statement.settlements, rank) > 0

  // Once it has ended, it has no shares to come, so what it has earned is its whole promise.
  if every period in contract.dates { period.through < date } {
    prove every settlement in rest { not listed.reaches(settlement.network, settlement.date) }
    prove opening_pots(rest).sum(pot => share_in(listed, pot)) == 0
    prove opening_pots(statement.all_settlements())
      == opening_pots(statement.closed_by(date)) + opening_pots(rest)
  }
}
