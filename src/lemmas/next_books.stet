// Why the next book keeps every cent, and is accepted. It has the settlements that weren't closed,
// with the refunds that the closed ones left, and each contract has the same promise.
import time { Date }
import ../accounting { lists_receipts, totals_fit_for }
import ../books { Contract, Name, Receipt, Refund, receipts_of, refunds_of, terms }
import ../closing { Closing }
import ../closing/carrying { are_consolidated_on, dated_before, is_remainder }
import ../closing_rules { keeps_promises }
import ../consistency { is_consistent }
import ../division { opening_pots, promised_to }
import ../plans { is_planned }
import ../promises { promise_in, promised_by_receipts, promises_fit }
import ../settlements { Settlement, borne_by, is_in_order }
import ../statements { Statement }
import ../supplies { asked_on, refunds_through }
import ./filters { filters_commute }
import ./one_statement { closed_come_first, every_contract_has_a_cover }

pub proof fn promises_stay(closing: Closing) {
  require closing.is_valid()
  claim keeps_promises(closing.book, closing.next)

  prove every at, contract in closing.next.contracts {
    promise_in(closing.next, contract) == promise_in(closing.book, closing.book.contracts[at])
  } by {
    spec listed = closing.book.contracts[at]
    is_covered_somewhere(closing, at)
    prove every statement in closing.statements {
      every rank, cover in statement.covers {
        if cover.contract == listed and closing.updates(statement, rank, contract) {
          promise_in(closing.next, contract) == promise_in(closing.book, listed)
        }
      }
    } by {
      promise_stays(closing, contract, statement, rank)
    }
  }
}

pub proof fn is_covered_somewhere(closing: Closing, at: Int) {
  require closing.is_valid(), 0 <= at < closing.book.contracts.size
  claim closing.next.contracts.size == closing.book.contracts.size
    and terms(closing.next.contracts[at]) == terms(closing.book.contracts[at])
  claim any statement in closing.statements {
    any rank, cover in statement.covers {
      cover.contract == closing.book.contracts[at]
        and closing.updates(statement, rank, closing.next.contracts[at])
    }
  }

  every_contract_has_a_cover(closing.statements, closing.book)
}

proof fn promise_stays(closing: Closing, contract: Contract, statement: Statement, rank: Int) {
  require 0 <= rank < statement.covers.size, closing.updates(statement, rank, contract)
  require is_planned(statement, closing.book),
    (closing.book.today else closing.date) <= closing.date
  require closing.next.receipts
    == closing.book.receipts.filter(receipt => receipt.date >= closing.date)

  spec listed = statement.covers[rank].contract
  claim promise_in(closing.next, contract) == promise_in(closing.book, listed)
  claim promise_in(closing.book, listed) <= Int.max_value()

  spec closed = statement.closed_by(closing.date)
  spec open = statement.all_settlements()[closed.size..]
  the_open_ones_remain(closing, statement)

  // Both promises can be worked out from settlements, and what's earned stands for the closed ones.
  promised_by_receipts(
    listed,
    statement.all_settlements(),
    receipts_of(closing.book, statement.merchant),
  )
  promised_by_receipts(contract, open, receipts_of(closing.next, statement.merchant))
  prove promised_to(contract, opening_pots(open))
    == promised_to(listed, opening_pots(statement.all_settlements()))
}

// The next book's receipts make up just the settlements that weren't closed.
pub proof fn the_open_ones_remain(closing: Closing, statement: Statement) {
  spec all = statement.all_settlements()
  spec count = statement.closed_by(closing.date).size

  require is_planned(statement, closing.book),
    (closing.book.today else closing.date) <= closing.date
  require closing.next.receipts
    == closing.book.receipts.filter(receipt => receipt.date >= closing.date)

  claim count <= all.size and all == statement.closed_by(closing.date) + all[count..]
  claim lists_receipts(all, receipts_of(closing.book, statement.merchant))
  claim is_in_order(all[count..])
    and lists_receipts(all[count..], receipts_of(closing.next, statement.merchant))

  closed_come_first(statement, closing.book.today, closing.date)
  filters_commute(
    closing.book.receipts,
    receipt => receipt.date >= closing.date,
    receipt => receipt.merchant == statement.merchant,
  )
  lists_later_receipts(all, receipts_of(closing.book, statement.merchant), count, closing.date)
}

proof fn lists_later_receipts(all: [Settlement], receipts: [Receipt], count: Int, date: Date) {
  spec later = receipts.filter(receipt => receipt.date >= date)

  require lists_receipts(all, receipts), 0 <= count <= all.size
  require every at, settlement in all { (at < count) == (settlement.date < date) }

  claim lists_receipts(all[count..], later)
}

pub proof fn all_refunds_fall(closing: Closing) {
  require closing.is_valid()
  claim every statement in closing.statements {
    is_remainder(
      refunds_of(closing.next, statement.merchant),
      refunds_of(closing.book, statement.merchant),
      statement.closed_by(closing.date),
    )
  } by {
    refunds_fall(closing, statement)
  }
}

// From `date` on, `rest` asks for what `refunds` did, less what the closed settlements bore.
pub spec fn asks_the_rest(
  rest: [Refund],
  refunds: [Refund],
  closed: [Settlement],
  date: Date,
) -> Bool {
  every day: Date {
    every network: Name {
      day < date
        or refunds_through(rest, day, network)
          == refunds_through(refunds, day, network) - borne_by(closed, network)
    }
  }
}

pub proof fn refunds_fall(closing: Closing, statement: Statement) {
  spec own = refunds_of(closing.book, statement.merchant)
  spec rest = refunds_of(closing.next, statement.merchant)

  require closing.is_valid(), closing.statements.has(statement)

  claim is_remainder(rest, own, statement.closed_by(closing.date))
  claim asks_the_rest(rest, own, statement.closed_by(closing.date), closing.date)

  spec carried = closing.carried().filter(refund => refund.merchant == statement.merchant)
  filters_commute(
    closing.book.refunds,
    refund => refund.date >= closing.date,
    refund => refund.merchant == statement.merchant,
  )
  prove are_consolidated_on(closing.carried(), closing.date)
  with_later_refunds(carried, own, statement.closed_by(closing.date), closing.date)
}

proof fn with_later_refunds(
  carried: [Refund],
  refunds: [Refund],
  closed: [Settlement],
  date: Date,
) {
  spec later = refunds.filter(refund => refund.date >= date)

  require is_remainder(carried, dated_before(refunds, date), closed),
    every refund in carried { refund.date == date }

  claim is_remainder(carried + later, refunds, closed)
  claim asks_the_rest(carried + later, refunds, closed, date)

  prove every network: Name {
    asked_on(refunds, network)
      == asked_on(dated_before(refunds, date), network) + asked_on(later, network)
  }

  prove every day: Date {
    every network: Name {
      if day >= date {
        refunds_through(carried + later, day, network)
          == refunds_through(refunds, day, network) - borne_by(closed, network)
      }
    }
  } by {
    prove refunds_through(carried, day, network) == asked_on(carried, network)
    prove refunds_through(refunds, day, network)
      == asked_on(dated_before(refunds, date), network) + refunds_through(later, day, network)
  }
}

pub proof fn stays_consistent(closing: Closing) {
  require closing.is_valid()
  claim is_consistent(closing.next)

  prove every at, contract in closing.next.contracts {
    terms(contract) == terms(closing.book.contracts[at])
      and contract.paid is not none
      and (contract.earned is not none) == (contract.promise is :percent(_))
  } by {
    is_covered_somewhere(closing, at)
  }

  has_no_new_names(closing)
}

pub proof fn has_no_new_names(closing: Closing) {
  require closing.is_valid()
  claim every refund in closing.next.refunds {
    any source in closing.book.refunds {
      source.merchant == refund.merchant and source.network == refund.network
    }
  }

  spec carried = closing.carried()
  prove every refund in carried {
    any source in closing.book.refunds {
      source.merchant == refund.merchant and source.network == refund.network
    }
  } by {
    has_a_source(closing, refund)
  }
}

pub proof fn has_a_source(closing: Closing, refund: Refund) {
  spec carried = closing.carried()

  require closing.is_valid(), carried.has(refund)

  claim any source in closing.book.refunds {
    source.merchant == refund.merchant
      and source.network == refund.network
      and source.date < closing.date
  }

  if closing.statements.first_where(statement => statement.merchant == refund.merchant)
      is some(statement) {
    spec own = carried.filter(other => other.merchant == statement.merchant)
    spec asked = dated_before(refunds_of(closing.book, statement.merchant), closing.date)
    prove is_remainder(own, asked, statement.closed_by(closing.date))
    prove asked_on(own, refund.network) > 0
    prove asked_on(asked, refund.network) > 0
  }
}

pub proof fn everything_fits(closing: Closing) {
  require closing.is_valid()
  claim promises_fit(closing.next)
  claim every merchant: Name { totals_fit_for(merchant, closing.next) } by {
    totals_still_fit(closing, merchant)
  }

  prove every at, contract in closing.next.contracts {
    promise_in(closing.next, contract) <= Int.max_value()
  } by {
    is_covered_somewhere(closing, at)
    prove every statement in closing.statements {
      every rank in 0..statement.covers.size {
        if closing.updates(statement, rank, contract) {
          promise_in(closing.next, contract) <= Int.max_value()
        }
      }
    } by {
      promise_stays(closing, contract, statement, rank)
    }
  }
}

proof fn totals_still_fit(closing: Closing, merchant: Name) {
  require closing.is_valid()
  claim totals_fit_for(merchant, closing.next)

  if closing.statements.first_where(statement => statement.merchant == merchant)
      is some(statement) {
    refunds_fall(closing, statement)
    prove statement.closed_by(closing.date).sum(settlement => settlement.refunded.units) >= 0
    prove totals_fit_for(merchant, closing.book)
    prove refunds_of(closing.next, merchant).sum(refund => refund.amount.units) <= Int.max_value()
    filters_commute(
      closing.book.receipts,
      receipt => receipt.date >= closing.date,
      receipt => receipt.merchant == merchant,
    )
    filter_sum(
      receipts_of(closing.book, merchant),
      receipt => receipt.date >= closing.date,
      receipt => receipt.amount.units,
    )
  } else {
    has_no_new_names(closing)
    filter_none(closing.next.receipts, receipt => receipt.merchant == merchant)
    filter_none(closing.next.refunds, refund => refund.merchant == merchant)
  }
}
