// Why `close` keeps its claims, and why none of its sums can overflow.
import time { Date }
import ./accounting { bears_refunds, totals_fit_for }
import ./books { Amount, Book, Name, Refund, refunds_of }
import ./closing { are_carried, early, is_remainder, is_tidy }
import ./lemmas/filters { filters_commute }
import ./plans { is_planned }
import ./settlements { Settlement, borne_by, earlier_come_first }
import ./statements { Statement }
import ./supplies { asked_on }

// The closed settlements are those before the date, and they come first.
pub proof fn closed_come_first(statement: Statement, today: Date?, date: Date) {
  spec all = statement.all_settlements()
  spec count = statement.closed_by(date).size

  require statement.is_as_of(today), (today else date) <= date

  claim count <= all.size and statement.closed_by(date) == all[..count]
  claim every at, settlement in all { (at < count) == (settlement.date < date) }

  earlier_come_first(statement.settlements, date)
}

pub proof fn early_refunds_suffice(statement: Statement, book: Book, date: Date) {
  spec own = refunds_of(book, statement.merchant)

  require is_planned(statement, book),
    totals_fit_for(statement.merchant, book),
    (book.today else date) <= date

  claim early(book.refunds, date).filter(refund => refund.merchant == statement.merchant)
    == early(own, date)
  claim early(own, date).sum(refund => refund.amount.units) <= Int.max_value()
  claim every network: Name {
    borne_by(statement.closed_by(date), network) <= asked_on(early(own, date), network)
  } by {
    bore_no_more(
      statement.all_settlements(),
      statement.unrecovered_refunds,
      own,
      statement.closed_by(date).size,
      date,
      network,
    )
  }

  filters_commute(
    book.refunds,
    refund => refund.date < date,
    refund => refund.merchant == statement.merchant,
  )
  filter_sum(own, refund => refund.date < date, refund => refund.amount.units)
  closed_come_first(statement, book.today, date)
  prove bears_refunds(statement.all_settlements(), statement.unrecovered_refunds, own)
}

proof fn bore_no_more(
  settlements: [Settlement],
  unrecovered: Amount,
  refunds: [Refund],
  count: Int,
  date: Date,
  network: Name,
) {
  decreases count
  require bears_refunds(settlements, unrecovered, refunds), 0 <= count <= settlements.size
  require every at in 0..count { settlements[at].date < date }
  claim borne_by(settlements[..count], network) <= asked_on(early(refunds, date), network)

  if count > 0 {
    bore_no_more(settlements, unrecovered, refunds, count - 1, date, network)
  }
}

pub proof fn carries_one_more(
  carried: [Refund],
  own: [Refund],
  refunds: [Refund],
  statements: [Statement],
  at: Int,
  date: Date,
) {
  require 0 <= at < statements.size, are_carried(carried, refunds, statements[..at], date)

  spec merchant = statements[at].merchant

  require every earlier in statements[..at] { earlier.merchant < merchant }
  require is_tidy(own, date), every refund in own { refund.merchant == merchant }
  require is_remainder(
    own,
    early(refunds.filter(refund => refund.merchant == merchant), date),
    statements[at].closed_by(date),
  )

  claim are_carried(carried + own, refunds, statements[..at + 1], date)

  prove every refund in carried { refund.merchant < merchant }
  prove is_tidy(carried + own, date)
  filter_all(own, refund => refund.merchant == merchant)
  prove (carried + own).filter(refund => refund.merchant == merchant) == own
  prove every earlier in statements[..at] {
    (carried + own).filter(refund => refund.merchant == earlier.merchant)
      == carried.filter(refund => refund.merchant == earlier.merchant)
  } by {
    filter_none(own, refund => refund.merchant == earlier.merchant)
  }
}
