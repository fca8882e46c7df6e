// Closes a book's days, and writes the next book.
import time { Date }
import ./books { Amount, Book, Name, Refund }
import ./closing/dropping { is_old, without_old }
import ./closing/failures { can_have_failed, check_failed }
import ./closing/updating { are_updated, next_contracts }
import ./closing_lemmas { carries_one_more, early_refunds_suffice }
import ./plans { has_statement, is_plan_of, plan }
import ./refusals { Refusal }
import ./settlements { Settlement, borne_by }
import ./statements { Statement }
import ./supplies { asked_on }

// Whether `next` is what closing `book` gives, where `statements` is that book's plan.
pub spec fn is_next(
  next: Book,
  book: Book,
  statements: [Statement],
  date: Date,
  failed: [Text],
) -> Bool {
  next.today == date
    and next.closed_before == date
    and next.merchants == book.merchants
    and next.networks == book.networks
    and next.receipts == book.receipts.filter(receipt => receipt.date >= date)
    and are_updated(next.contracts, book.contracts, statements, date, failed)
    and next.refunds
      == carried_in(next, book, date) + book.refunds.filter(refund => refund.date >= date)
    and are_carried(carried_in(next, book, date), book.refunds, statements, date)
}

// The next book's refunds, up to those that it keeps as they were listed.
pub spec fn carried_in(next: Book, book: Book, date: Date) -> [Refund] {
  kept = book.refunds.filter(refund => refund.date >= date)
  next.refunds[..max(next.refunds.size - kept.size, 0)]
}

pub spec fn are_carried(
  carried: [Refund],
  refunds: [Refund],
  statements: [Statement],
  date: Date,
) -> Bool {
  opaque

  is_tidy(carried, date)
    and (every refund in carried { has_statement(statements, refund.merchant) })
    and every statement in statements {
      is_remainder(
        carried.filter(refund => refund.merchant == statement.merchant),
        early(refunds.filter(refund => refund.merchant == statement.merchant), date),
        statement.closed_by(date),
      )
    }
}

pub spec fn early(refunds: [Refund], date: Date) -> [Refund] {
  refunds.filter(refund => refund.date < date)
}

// Whether there's at most one for a merchant and a network, in their order, each for something and
// on this date.
pub spec fn is_tidy(carried: [Refund], date: Date) -> Bool {
  every later, refund in carried {
    refund.date == date
      and refund.amount > 0
      and every earlier in 0..later { is_listed_before(carried[earlier], refund) }
  }
}

pub spec fn is_listed_before(refund: Refund, other: Refund) -> Bool {
  refund.merchant < other.merchant
    or (refund.merchant == other.merchant and refund.network < other.network)
}

// Whether `rest` is `refunds` less what the settlements bore, in all and on each network.
pub spec fn is_remainder(rest: [Refund], refunds: [Refund], settlements: [Settlement]) -> Bool {
  opaque

  rest.sum(refund => refund.amount.units)
      == refunds.sum(refund => refund.amount.units)
        - settlements.sum(settlement => settlement.refunded.units)
    and every network: Name {
      asked_on(rest, network) == asked_on(refunds, network) - borne_by(settlements, network)
    }
}

spec fn can_close(book: Book, statements: [Statement], date: Date, failed: [Text]) -> Bool {
  (book.today else date) <= date
    and every id in failed { can_have_failed(id, book, statements, date) }
}

// Takes the plan's payments before `date` as made, and returns the book that starts on that date.
// `failed` has the ids of any contracts whose payments didn't go through, and each must have one in
// those days. `drop_old` leaves out the contracts that have ended and are owed nothing.
pub fn close(book: Book, date: Date, failed: [Text] = [], drop_old: Bool = false) -> Book {
  claim if succeeds {
    next_book(book, date, failed) returns whole
      and result == if drop_old { without_old(whole, date) } else { whole }
  }

  claim if succeeds and not drop_old {
    plan(book) returns statements and is_next(result, book, statements, date, failed)
  }

  claim if plan(book) returns statements { succeeds == can_close(book, statements, date, failed) }
  claim never panics

  var next = next_book(book, date, failed)
  if drop_old {
    next.contracts.retain(contract => not is_old(contract, date))
  }

  next
}

// The book that starts on `date`, with all of its contracts.
pub fn next_book(book: Book, date: Date, failed: [Text]) -> Book {
  claim if succeeds {
    plan(book) returns statements and is_next(result, book, statements, date, failed)
  }

  claim if plan(book) returns statements { succeeds == can_close(book, statements, date, failed) }
  claim never panics

  statements = plan(book)
  if book.today is some(today) and date < today { fail Refusal.closes_before_today(today) }
  check_failed(failed, book, statements, date)

  Book {
    ..book,
    receipts: book.receipts.filter(receipt => receipt.date >= date),
    contracts: next_contracts(book, statements, date, failed),
    refunds: carried_refunds(book, statements, date)
      + book.refunds.filter(refund => refund.date >= date),
    today: date,
    closed_before: date,
  }
}

// What the closed settlements didn't bear of the refunds before `date`, by merchant and network.
fn carried_refunds(book: Book, statements: [Statement], date: Date) -> List<Refund> {
  proved require is_plan_of(statements, book), (book.today else date) <= date
  claim are_carried(result, book.refunds, statements, date)

  by_merchant =
    book.refunds.filter(refund => refund.date < date).group_by(refund => refund.merchant)
  var carried = List<Refund>()
  for at, statement in statements {
    invariant are_carried(carried, book.refunds, statements[..at], date)

    asked: [Refund] = by_merchant.get(statement.merchant) else []
    prove asked == early(book.refunds, date).filter(refund => refund.merchant == statement.merchant)
    proof early_refunds_suffice(statement, book, date)
    own = carried_by(statement, asked, date)
    proof carries_one_more(carried, own, book.refunds, statements, at, date)
    carried.append(own)
  }

  carried
}

fn carried_by(statement: Statement, asked: [Refund], date: Date) -> List<Refund> {
  spec closed = statement.closed_by(date)

  proved require asked.sum(refund => refund.amount.units) <= Int.max_value()
  proved require every network: Name { borne_by(closed, network) <= asked_on(asked, network) }
  claim is_tidy(result, date) and is_remainder(result, asked, closed)
  claim every refund in result { refund.merchant == statement.merchant }

  var owed = totals_by_network(asked)
  made = statement.made_before(date)
  take_off_borne(edit owed, statement.past)
  take_off_borne(edit owed, made)
  as_refunds(owed, statement.merchant, date)
}

spec fn total_of(owed: Map<Name, Amount>) -> Int {
  owed.entry_list().sum(entry => entry.value.units)
}

fn totals_by_network(refunds: [Refund]) -> Map<Name, Amount> {
  proved require refunds.sum(refund => refund.amount.units) <= Int.max_value()
  claim total_of(result) == refunds.sum(refund => refund.amount.units)
  claim every network: Name {
    (result.get(network) else 0).units == asked_on(refunds, network)
  }

  var totals = Map<Name, Amount>()
  for at, refund in refunds {
    invariant total_of(totals) == refunds[..at].sum(done => done.amount.units)
    invariant every network: Name {
      (totals.get(network) else 0).units == asked_on(refunds[..at], network)
    }

    prove asked_on(refunds[..at], refund.network) <= refunds[..at].sum(done => done.amount.units)
    prove refunds[..at + 1].sum(done => done.amount.units) <= Int.max_value()
    totals.get_or_insert(refund.network, 0) += refund.amount
  }

  totals
}

fn take_off_borne(edit owed: Map<Name, Amount>, settlements: [Settlement]) {
  proved require every network: Name {
    borne_by(settlements, network) <= (owed.get(network) else 0).units
  }

  claim total_of(owed)
    == total_of(old owed) - settlements.sum(settlement => settlement.refunded.units)
  claim every network: Name {
    (owed.get(network) else 0).units
      == ((old owed).get(network) else 0).units - borne_by(settlements, network)
  }

  for at, settlement in settlements {
    invariant total_of(owed)
      == total_of(old owed) - settlements[..at].sum(done => done.refunded.units)
    invariant every network: Name {
      (owed.get(network) else 0).units
        == ((old owed).get(network) else 0).units - borne_by(settlements[..at], network)
    }

    prove borne_by(settlements[..at + 1], settlement.network)
      <= borne_by(settlements, settlement.network)
    owed.get_or_insert(settlement.network, 0) -= settlement.refunded
  }
}

fn as_refunds(owed: Map<Name, Amount>, merchant: Name, date: Date) -> List<Refund> {
  claim is_tidy(result, date) and every refund in result { refund.merchant == merchant }
  claim result.sum(refund => refund.amount.units) == total_of(owed)
  claim every network: Name {
    asked_on(result, network) == (owed.get(network) else 0).units
  }

  var all = owed.entry_list()
    .map(entry => Refund { merchant, network: entry.key, date, amount: entry.value })
  all.sort_by(refund => refund.network[..])
  prove every later in 0..all.size {
    every earlier in 0..later { is_listed_before(all[earlier], all[later]) }
  }

  prove every network: Name { asked_on(all, network) == (owed.get(network) else 0).units }
  all.filter(refund => refund.amount > 0)
}
