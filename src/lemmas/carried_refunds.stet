// Why the refunds that closing carries are just what's left, and never come to less than nothing.
import time { Date }
import ../accounting { bears_refunds, totals_fit_for }
import ../books { Amount, Book, Name, Refund, refunds_of }
import ../closing/carrying { are_carried, are_consolidated_on, dated_before, is_remainder }
import ../plans { is_planned }
import ../settlements { Settlement, borne_by }
import ../statements { Statement }
import ../supplies { asked_on }
import ./filters { filters_commute }
import ./one_statement { closed_come_first }

pub proof fn refunds_before_suffice(statement: Statement, book: Book, date: Date) {
  spec own = refunds_of(book, statement.merchant)

  require is_planned(statement, book),
    totals_fit_for(statement.merchant, book),
    (book.today else date) <= date

  claim dated_before(book.refunds, date).filter(refund => refund.merchant == statement.merchant)
    == dated_before(own, date)
  claim dated_before(own, date).sum(refund => refund.amount.units) <= Int.max_value()
  claim every network: Name {
    borne_by(statement.closed_by(date), network) <= asked_on(dated_before(own, date), network)
  } by {
    bore_no_more(
      statement.all_settlements(),
      statement.unrecovered_refunds,
      own,
      statement.closed_by(date).size,
      date,
      network,
    )
  }

  filters_commute(
    book.refunds,
    refund => refund.date < date,
    refund => refund.merchant == statement.merchant,
  )
  filter_sum(own, refund => refund.date < date, refund => refund.amount.units)
  closed_come_first(statement, book.today, date)
}

proof fn bore_no_more(
  settlements: [Settlement],
  unrecovered: Amount,
  refunds: [Refund],
  count: Int,
  date: Date,
  network: Name,
) {
  decreases count
  require bears_refunds(settlements, unrecovered, refunds), 0 <= count <= settlements.size
  require every at in 0..count { settlements[at].date < date }
  claim borne_by(settlements[..count], network) <= asked_on(dated_before(refunds, date), network)

  if count > 0 {
    bore_no_more(settlements, unrecovered, refunds, count - 1, date, network)
  }
}

pub proof fn carries_one_more(
  carried: [Refund],
  own: [Refund],
  book: Book,
  statements: [Statement],
  at: Int,
  date: Date,
) {
  require 0 <= at < statements.size, are_carried(carried, book, statements[..at], date)

  spec merchant = statements[at].merchant

  require every earlier in statements[..at] { earlier.merchant < merchant }
  require are_consolidated_on(own, date), every refund in own { refund.merchant == merchant }
  require is_remainder(
    own,
    dated_before(refunds_of(book, merchant), date),
    statements[at].closed_by(date),
  )

  claim are_carried(carried + own, book, statements[..at + 1], date)

  prove every refund in carried { refund.merchant < merchant }
  filter_all(own, refund => refund.merchant == merchant)
  prove (carried + own).filter(refund => refund.merchant == merchant) == own
  prove every earlier in statements[..at] {
    (carried + own).filter(refund => refund.merchant == earlier.merchant)
      == carried.filter(refund => refund.merchant == earlier.merchant)
  } by {
    filter_none(own, refund => refund.merchant == earlier.merchant)
  }
}
