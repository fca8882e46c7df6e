// Carries the refunds that the closed settlements didn't bear into the next book.
import time { Date }
import ../books { Amount, Book, Name, Refund, refunds_of }
import ../lemmas/carried_refunds { carries_one_more, refunds_before_suffice }
import ../plans { has_statement, is_plan_of }
import ../settlements { Settlement, borne_by }
import ../statements { Statement }
import ../supplies { asked_on }

// What the closed settlements didn't bear of the refunds before `date`, by merchant and network.
pub fn refunds_to_carry(book: Book, statements: [Statement], date: Date) -> List<Refund> {
  proved require is_plan_of(statements, book), (book.today else date) <= date
  claim are_carried(result, book, statements, date)

  by_merchant =
    book.refunds.filter(refund => refund.date < date).group_by(refund => refund.merchant)
  var carried = List<Refund>()
  for at, statement in statements {
    invariant are_carried(carried, book, statements[..at], date)

    asked: [Refund] = by_merchant.get(statement.merchant) else []
    prove asked
      == dated_before(book.refunds, date).filter(refund => refund.merchant == statement.merchant)
    proof refunds_before_suffice(statement, book, date)
    own = carried_by(statement, asked, date)
    proof carries_one_more(carried, own, book, statements, at, date)
    carried.append(own)
  }

  carried
}

fn carried_by(statement: Statement, asked: [Refund], date: Date) -> List<Refund> {
  spec closed = statement.closed_by(date)

  proved require asked.sum(refund => refund.amount.units) <= Int.max_value()
  proved require every network: Name { borne_by(closed, network) <= asked_on(asked, network) }
  claim are_consolidated_on(result, date) and is_remainder(result, asked, closed)
  claim every refund in result { refund.merchant == statement.merchant }

  var owed = totals_by_network(asked)
  made = statement.made_before(date)
  take_off_borne(edit owed, statement.past)
  take_off_borne(edit owed, made)
  as_refunds(owed, statement.merchant, date)
}

fn totals_by_network(refunds: [Refund]) -> Map<Name, Amount> {
  proved require refunds.sum(refund => refund.amount.units) <= Int.max_value()
  claim total_of(result) == refunds.sum(refund => refund.amount.units)
  claim every network: Name {
    (result.get(network) else 0).units == asked_on(refunds, network)
  }

  var totals = Map<Name, Amount>()
  for at, refund in refunds {
    invariant total_of(totals) == refunds[..at].sum(done => done.amount.units)
    invariant every network: Name {
      (totals.get(network) else 0).units == asked_on(refunds[..at], network)
    }

    prove asked_on(refunds[..at], refund.network) <= refunds[..at].sum(done => done.amount.units)
    prove refunds[..at + 1].sum(done => done.amount.units) <= Int.max_value()
    totals.get_or_insert(refund.network, 0) += refund.amount
  }

  totals
}

fn take_off_borne(edit owed: Map<Name, Amount>, settlements: [Settlement]) {
  proved require every network: Name {
    borne_by(settlements, network) <= (owed.get(network) else 0).units
  }

  claim total_of(owed)
    == total_of(old owed) - settlements.sum(settlement => settlement.refunded.units)
  claim every network: Name {
    (owed.get(network) else 0).units
      == ((old owed).get(network) else 0).units - borne_by(settlements, network)
  }

  for at, settlement in settlements {
    invariant total_of(owed)
      == total_of(old owed) - settlements[..at].sum(done => done.refunded.units)
    invariant every network: Name {
      (owed.get(network) else 0).units
        == ((old owed).get(network) else 0).units - borne_by(settlements[..at], network)
    }

    prove borne_by(settlements[..at + 1], settlement.network)
      <= borne_by(settlements, settlement.network)
    owed.get_or_insert(settlement.network, 0) -= settlement.refunded
  }
}

fn as_refunds(owed: Map<Name, Amount>, merchant: Name, date: Date) -> List<Refund> {
  claim are_consolidated_on(result, date) and every refund in result { refund.merchant == merchant }
  claim result.sum(refund => refund.amount.units) == total_of(owed)
  claim every network: Name {
    asked_on(result, network) == (owed.get(network) else 0).units
  }

  var all = owed.entry_list()
    .map(entry => Refund { merchant, network: entry.key, date, amount: entry.value })
  all.sort_by(refund => refund.network[..])
  prove every later in 0..all.size {
    every earlier in 0..later { is_listed_before(all[earlier], all[later]) }
  }

  prove every network: Name { asked_on(all, network) == (owed.get(network) else 0).units }
  all.filter(refund => refund.amount > 0)
}

// Whether `carried` is what each statement's closed settlements left of the refunds before `date`.
pub spec fn are_carried(
  carried: [Refund],
  book: Book,
  statements: [Statement],
  date: Date,
) -> Bool {
  opaque

  are_consolidated_on(carried, date)
    and (every refund in carried { has_statement(statements, refund.merchant) })
    and every statement in statements {
      is_remainder(
        carried.filter(refund => refund.merchant == statement.merchant),
        dated_before(refunds_of(book, statement.merchant), date),
        statement.closed_by(date),
      )
    }
}

// Whether `rest` is `refunds` less what the settlements bore, in all and on each network.
pub spec fn is_remainder(rest: [Refund], refunds: [Refund], settlements: [Settlement]) -> Bool {
  opaque

  rest.sum(refund => refund.amount.units)
      == refunds.sum(refund => refund.amount.units)
        - settlements.sum(settlement => settlement.refunded.units)
    and every network: Name {
      asked_on(rest, network) == asked_on(refunds, network) - borne_by(settlements, network)
    }
}

// Whether there's at most one refund for each merchant and network, in their order, and each is on
// this date and for more than nothing.
pub spec fn are_consolidated_on(carried: [Refund], date: Date) -> Bool {
  every later, refund in carried {
    refund.date == date
      and refund.amount > 0
      and every earlier in 0..later { is_listed_before(carried[earlier], refund) }
  }
}

pub spec fn is_listed_before(refund: Refund, other: Refund) -> Bool {
  refund.merchant < other.merchant
    or (refund.merchant == other.merchant and refund.network < other.network)
}

pub spec fn dated_before(refunds: [Refund], date: Date) -> [Refund] {
  refunds.filter(refund => refund.date < date)
}

spec fn total_of(owed: Map<Name, Amount>) -> Int {
  owed.entry_list().sum(entry => entry.value.units)
}
