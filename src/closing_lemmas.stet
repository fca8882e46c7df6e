// Why `close` keeps its claims, and why none of its sums can overflow.
import time { Date }
import ./accounting { bears_refunds, totals_fit_for }
import ./books { Amount, Book, Contract, Name, Refund, refunds_of, terms }
import ./closing { are_carried, are_updated, early, is_remainder, is_tidy, is_updated }
import ./division { opening_pots, promised_to, share_in }
import ./lemmas/filters { filters_commute }
import ./lemmas/one_statement { has_own_contracts, one_cover }
import ./plans { is_plan_of, is_planned }
import ./settlements { Settlement, borne_by, earlier_come_first, total_expected, total_paid }
import ./statements { Statement }
import ./supplies { asked_on }

pub spec fn is_updated_in(
  contract: Contract,
  statements: [Statement],
  date: Date,
  failed: [Text],
) -> Bool {
  opaque

  any statement in statements {
    any rank in 0..statement.covers.size { is_updated(contract, statement, rank, date, failed) }
  }
}

pub proof fn is_updated_at(
  contract: Contract,
  statements: [Statement],
  at: Int,
  rank: Int,
  date: Date,
  failed: [Text],
) {
  require 0 <= at < statements.size, 0 <= rank < statements[at].covers.size
  require is_updated(contract, statements[at], rank, date, failed)
  claim is_updated_in(contract, statements, date, failed)
}

// A contract's payments and shares in the first `count` settlements are within its promise.
pub proof fn sums_fit(statement: Statement, rank: Int, count: Int) {
  require 0 <= rank < statement.covers.size, 0 <= count <= statement.settlements.size

  spec contract = statement.covers[rank].contract
  spec made = statement.settlements[..count]
  spec rest = statement.settlements[count..]
  claim total_paid(made, rank) >= 0
  claim (contract.paid else 0).units + total_paid(made, rank) <= Int.max_value()
  claim total_expected(statement.past) + total_expected(made) <= Int.max_value()
  claim promised_to(contract, opening_pots(statement.past + made)) <= Int.max_value()

  prove every settlement in statement.settlements { settlement.paid_to(rank) >= 0 }
  prove opening_pots(rest).sum(pot => share_in(contract, pot)) >= 0
}

pub proof fn all_are_updated(
  contracts: [Contract],
  book: Book,
  statements: [Statement],
  date: Date,
  failed: [Text],
) {
  require is_plan_of(statements, book), contracts.size == book.contracts.size
  require every at, contract in contracts {
    contract.id == book.contracts[at].id and is_updated_in(contract, statements, date, failed)
  }

  claim are_updated(contracts, book.contracts, statements, date, failed)

  prove every at, contract in contracts { terms(contract) == terms(book.contracts[at]) } by {
    prove every statement in statements {
      every rank in 0..statement.covers.size {
        if is_updated(contract, statement, rank, date, failed) {
          terms(contract) == terms(book.contracts[at])
        }
      }
    } by {
      has_own_contracts(statement, book)
      prove book.contracts.has(statement.contracts()[rank])
    }
  }

  prove every statement in statements {
    every rank, cover in statement.covers {
      every contract in contracts {
        if contract.id == cover.contract.id { is_updated(contract, statement, rank, date, failed) }
      }
    }
  } by {
    prove every other in statements {
      every other_rank in 0..other.covers.size {
        if is_updated(contract, other, other_rank, date, failed) {
          other == statement and other_rank == rank
        }
      }
    } by {
      one_cover(statement, rank, other, other_rank, book)
    }
  }
}

// The closed settlements are those before the date, and they come first.
pub proof fn closed_come_first(statement: Statement, today: Date?, date: Date) {
  spec all = statement.all_settlements()
  spec count = statement.closed_by(date).size

  require statement.is_as_of(today), (today else date) <= date

  claim count <= all.size and statement.closed_by(date) == all[..count]
  claim every at, settlement in all { (at < count) == (settlement.date < date) }

  earlier_come_first(statement.settlements, date)
}

pub proof fn early_refunds_suffice(statement: Statement, book: Book, date: Date) {
  spec own = refunds_of(book, statement.merchant)

  require is_planned(statement, book),
    totals_fit_for(statement.merchant, book),
    (book.today else date) <= date

  claim early(book.refunds, date).filter(refund => refund.merchant == statement.merchant)
    == early(own, date)
  claim early(own, date).sum(refund => refund.amount.units) <= Int.max_value()
  claim every network: Name {
    borne_by(statement.closed_by(date), network) <= asked_on(early(own, date), network)
  } by {
    bore_no_more(
      statement.all_settlements(),
      statement.unrecovered_refunds,
      own,
      statement.closed_by(date).size,
      date,
      network,
    )
  }

  filters_commute(
    book.refunds,
    refund => refund.date < date,
    refund => refund.merchant == statement.merchant,
  )
  filter_sum(own, refund => refund.date < date, refund => refund.amount.units)
  closed_come_first(statement, book.today, date)
  prove bears_refunds(statement.all_settlements(), statement.unrecovered_refunds, own)
}

proof fn bore_no_more(
  settlements: [Settlement],
  unrecovered: Amount,
  refunds: [Refund],
  count: Int,
  date: Date,
  network: Name,
) {
  decreases count
  require bears_refunds(settlements, unrecovered, refunds), 0 <= count <= settlements.size
  require every at in 0..count { settlements[at].date < date }
  claim borne_by(settlements[..count], network) <= asked_on(early(refunds, date), network)

  if count > 0 {
    bore_no_more(settlements, unrecovered, refunds, count - 1, date, network)
  }
}

pub proof fn carries_one_more(
  carried: [Refund],
  own: [Refund],
  refunds: [Refund],
  statements: [Statement],
  at: Int,
  date: Date,
) {
  require 0 <= at < statements.size, are_carried(carried, refunds, statements[..at], date)

  spec merchant = statements[at].merchant

  require every earlier in statements[..at] { earlier.merchant < merchant }
  require is_tidy(own, date), every refund in own { refund.merchant == merchant }
  require is_remainder(
    own,
    early(refunds.filter(refund => refund.merchant == merchant), date),
    statements[at].closed_by(date),
  )

  claim are_carried(carried + own, refunds, statements[..at + 1], date)

  prove every refund in carried { refund.merchant < merchant }
  prove is_tidy(carried + own, date)
  filter_all(own, refund => refund.merchant == merchant)
  prove (carried + own).filter(refund => refund.merchant == merchant) == own
  prove every earlier in statements[..at] {
    (carried + own).filter(refund => refund.merchant == earlier.merchant)
      == carried.filter(refund => refund.merchant == earlier.merchant)
  } by {
    filter_none(own, refund => refund.merchant == earlier.merchant)
  }
}
