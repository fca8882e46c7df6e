// Why closing in steps gives the same book as closing at once. The middle book's plan is the rest
// of the first one's, so the second step closes just what the first left.
import time { Date }
import ../books { Book, Name, Receipt, Refund, refunds_of }
import ../closing { carried_in }
import ../closing/carrying { are_consolidated_on, is_listed_before }
import ../closing/updating { are_updated, is_updated }
import ../division { allotted, opening_pots }
import ../plans { has_statement, is_planned }
import ../settlements { Settlement, borne_by, earlier_come_first, total_paid }
import ../statements { Statement }
import ../supplies { asked_on }
import ./filters { filters_commute }
import ./moving_on_by_hand { divides_the_rest, due_the_rest, remains_of }
import ./next_books {
  has_a_source, has_no_new_names, is_closing, is_covered_somewhere, promises_stay, refunds_fall,
  stays_consistent,
}
import ./next_plans { all_was_closed, rank_keeps_its_contract, supplies_carry_on }
import ./one_statement { has_own_contracts }
import ./two_statements { terms_fix_the_ranking }

// `book` is closed on `first` to give `middle`, and that on `last` to give `stepped`. Closing
// `book` on `last` gives `direct`.
pub spec data Steps {
  book: Book,
  earlier: List<Statement>,  // the plan of `book`
  first: Date,
  middle: Book,
  later: List<Statement>,  // the plan of `middle`
  last: Date,
  stepped: Book,
  direct: Book,
}

spec fn Steps.are_closings(self) -> Bool {
  is_closing(@middle, @book, @earlier, @first, [])
    and is_closing(@stepped, @middle, @later, @last, [])
    and is_closing(@direct, @book, @earlier, @last, [])
}

pub proof fn steps_agree(steps: Steps) {
  require steps.are_closings(), steps.first != steps.last or steps.direct == steps.middle
  claim steps.stepped == steps.direct

  receipts_agree(steps.book.receipts, steps.first, steps.last)
  contracts_agree(steps)
  if steps.first == steps.last { no_more_is_carried(steps) } else { refunds_agree(steps) }
}

proof fn receipts_agree(receipts: [Receipt], first: Date, last: Date) {
  require first <= last
  claim receipts.filter(receipt => receipt.date >= first).filter(receipt => receipt.date >= last)
    == receipts.filter(receipt => receipt.date >= last)
}

// Each has the same promise and the same receipts to come, so it must have earned the same.
proof fn contracts_agree(steps: Steps) {
  require steps.are_closings(), steps.stepped.receipts == steps.direct.receipts
  claim steps.stepped.contracts == steps.direct.contracts

  promises_stay(steps.middle, steps.book, steps.earlier, steps.first, [])
  promises_stay(steps.stepped, steps.middle, steps.later, steps.last, [])
  promises_stay(steps.direct, steps.book, steps.earlier, steps.last, [])
  stays_consistent(steps.stepped, steps.middle, steps.later, steps.last, [])
  stays_consistent(steps.direct, steps.book, steps.earlier, steps.last, [])
  prove every at, contract in steps.stepped.contracts {
    contract == steps.direct.contracts[at]
  } by {
    paid_agrees(steps, at)
  }
}

proof fn paid_agrees(steps: Steps, at: Int) {
  require steps.are_closings(), 0 <= at < steps.book.contracts.size
  require at < steps.stepped.contracts.size, at < steps.direct.contracts.size
  claim steps.stepped.contracts[at].paid == steps.direct.contracts[at].paid

  spec listed = steps.book.contracts[at]
  is_covered_somewhere(steps.middle, steps.book, steps.earlier, steps.first, [], at)
  prove has_statement(steps.later, steps.middle.contracts[at].merchant)
  if steps.earlier.first_where(was => was.merchant == listed.merchant) is some(was)
      and steps.later.first_where(now => now.merchant == listed.merchant) is some(now) {
    has_own_contracts(was, steps.book)
    if was.contracts().find_where(contract => contract == listed) is some(rank) {
      promises_stay(steps.middle, steps.book, steps.earlier, steps.first, [])
      rank_keeps_its_contract(was, now, steps.book, steps.middle, rank)
      adds_payments(steps.middle, steps.book, steps.earlier, steps.first, was, rank, at)
      adds_payments(steps.stepped, steps.middle, steps.later, steps.last, now, rank, at)
      adds_payments(steps.direct, steps.book, steps.earlier, steps.last, was, rank, at)
      payments_carry_on(now, was, steps.middle, steps.book, steps.earlier, steps.first)
      paid_in_steps(was.settlements, now.settlements, steps.first, steps.last, rank)
    }
  }
}

proof fn adds_payments(
  next: Book,
  book: Book,
  statements: [Statement],
  date: Date,
  statement: Statement,
  rank: Int,
  at: Int,
) {
  require are_updated(next.contracts, book.contracts, statements, date, []),
    statements.has(statement)
  require 0 <= rank < statement.covers.size, 0 <= at < book.contracts.size
  require statement.covers[rank].contract == book.contracts[at]
  claim at < next.contracts.size
    and next.contracts[at].paid is some(paid)
    and paid.units
      == (book.contracts[at].paid else 0).units
        + total_paid(statement.settlements.filter(settlement => settlement.date < date), rank)

  prove is_updated(next.contracts[at], statement, rank, date, [])
}

// The next book's settlements are divided just as they were in the old one.
proof fn payments_carry_on(
  now: Statement,
  was: Statement,
  next: Book,
  book: Book,
  statements: [Statement],
  date: Date,
) {
  spec made = was.settlements.filter(settlement => settlement.date < date)

  require is_closing(next, book, statements, date, []), statements.has(was)
  require is_planned(now, next), now.merchant == was.merchant

  claim was.settlements == made + now.settlements
  claim every settlement in now.settlements { settlement.date >= date }
  claim now.past.is_empty()

  refunds_fall(was, next, book, statements, date, [])
  promises_stay(next, book, statements, date, [])
  supplies_carry_on(now, was, next, book, date)
  earlier_come_first(was.settlements, date)
  terms_fix_the_ranking(was, now, book, next)
  prove every rank in 0..was.covers.size {
    remains_of(
      now.debts()[rank],
      was.debts()[rank],
      allotted(was.debts(), rank, opening_pots(was.settlements))[..made.size],
    )
  } by {
    rank_keeps_its_contract(was, now, book, next, rank)
    if book.contracts.find_where(contract => contract == was.covers[rank].contract) is some(at) {
      adds_payments(next, book, statements, date, was, rank, at)
      due_the_rest(was, now, rank, made.size)
    }
  }

  divides_the_rest(was, now, made.size)
}

proof fn paid_in_steps(all: [Settlement], rest: [Settlement], first: Date, last: Date, rank: Int) {
  spec made = all.filter(settlement => settlement.date < first)

  require all == made + rest, first <= last

  claim all.filter(settlement => settlement.date < last)
    == made + rest.filter(settlement => settlement.date < last)
  claim total_paid(all.filter(settlement => settlement.date < last), rank)
    == total_paid(made, rank) + total_paid(rest.filter(settlement => settlement.date < last), rank)

  filter_all(made, settlement => settlement.date < last)
  filter_join(made, rest, settlement => settlement.date < last)
}

proof fn no_more_is_carried(steps: Steps) {
  require steps.are_closings(), steps.first == steps.last
  claim steps.stepped.refunds == steps.middle.refunds

  prove are_consolidated_on(carried_in(steps.middle, steps.book, steps.first), steps.first)

  spec carried = carried_in(steps.stepped, steps.middle, steps.last)
  if carried.size > 0 {
    has_a_source(carried[0], carried, steps.middle, steps.later, steps.last)
  }
}

proof fn refunds_agree(steps: Steps) {
  require steps.are_closings(), steps.first < steps.last
  claim steps.stepped.refunds == steps.direct.refunds

  spec kept = steps.book.refunds.filter(refund => refund.date >= steps.last)
  spec at_first = carried_in(steps.middle, steps.book, steps.first)
  spec stepped = carried_in(steps.stepped, steps.middle, steps.last)
  spec direct = carried_in(steps.direct, steps.book, steps.last)
  steps_keep_the_same_later_refunds(at_first, steps.book.refunds, steps.first, steps.last)
  prove steps.stepped.refunds == stepped + kept and steps.direct.refunds == direct + kept
  prove every merchant: Name {
    every network: Name {
      owed_by(stepped, merchant, network) == owed_by(direct, merchant, network)
    }
  } by {
    owed_agrees(steps, merchant, network)
    owed_by_both(stepped, kept, merchant, network)
    owed_by_both(direct, kept, merchant, network)
  }

  one_consolidated_list(stepped, direct, steps.last)
}

proof fn steps_keep_the_same_later_refunds(
  carried: [Refund],
  refunds: [Refund],
  first: Date,
  last: Date,
) {
  spec kept = refunds.filter(refund => refund.date >= first)

  require are_consolidated_on(carried, first), first < last

  claim (carried + kept).filter(refund => refund.date >= last)
    == refunds.filter(refund => refund.date >= last)

  filters_commute(refunds, refund => refund.date >= first, refund => refund.date >= last)
}

spec fn owed_by(refunds: [Refund], merchant: Str, network: Str) -> Int {
  asked_on(refunds.filter(refund => refund.merchant == merchant), network)
}

proof fn owed_by_both(refunds: [Refund], others: [Refund], merchant: Name, network: Name) {
  claim owed_by(refunds + others, merchant, network)
    == owed_by(refunds, merchant, network) + owed_by(others, merchant, network)
}

proof fn owed_agrees(steps: Steps, merchant: Name, network: Name) {
  require steps.are_closings()
  claim owed_by(steps.stepped.refunds, merchant, network)
    == owed_by(steps.direct.refunds, merchant, network)

  if steps.earlier.first_where(was => was.merchant == merchant) is some(was) {
    refunds_fall(was, steps.middle, steps.book, steps.earlier, steps.first, [])
    refunds_fall(was, steps.direct, steps.book, steps.earlier, steps.last, [])
    if steps.later.first_where(now => now.merchant == merchant) is some(now) {
      refunds_fall(now, steps.stepped, steps.middle, steps.later, steps.last, [])
      payments_carry_on(now, was, steps.middle, steps.book, steps.earlier, steps.first)
      paid_in_steps(was.settlements, now.settlements, steps.first, steps.last, 0)
      prove was.closed_by(steps.last) == was.closed_by(steps.first) + now.closed_by(steps.last)
      prove borne_by(was.closed_by(steps.last), network)
        == borne_by(was.closed_by(steps.first), network)
          + borne_by(now.closed_by(steps.last), network)
    } else {
      all_was_closed(was, steps.middle, steps.book, steps.first)
      prove was.closed_by(steps.last) == was.closed_by(steps.first)
      owes_nothing(merchant, steps.stepped, steps.middle, steps.later, steps.last)
    }
  } else {
    owes_nothing(merchant, steps.direct, steps.book, steps.earlier, steps.last)
    owes_nothing(merchant, steps.middle, steps.book, steps.earlier, steps.first)
    has_no_new_names(steps.stepped, steps.middle, steps.later, steps.last, [])
    filter_none(steps.stepped.refunds, refund => refund.merchant == merchant)
  }
}

proof fn owes_nothing(merchant: Name, next: Book, book: Book, statements: [Statement], date: Date) {
  require is_closing(next, book, statements, date, []), not has_statement(statements, merchant)
  claim refunds_of(book, merchant).is_empty() and refunds_of(next, merchant).is_empty()
  claim every refund in next.refunds { refund.merchant != merchant }

  has_no_new_names(next, book, statements, date, [])
}

// What's owed can be consolidated in only one way.
proof fn one_consolidated_list(refunds: [Refund], others: [Refund], date: Date) {
  require are_consolidated_on(refunds, date), are_consolidated_on(others, date)
  require every merchant: Name {
    every network: Name {
      owed_by(refunds, merchant, network) == owed_by(others, merchant, network)
    }
  }

  claim refunds == others

  prove every at, refund in refunds { others.has(refund) } by {
    is_listed_too(refunds, others, date, at)
  }

  prove every at, refund in others { refunds.has(refund) } by {
    is_listed_too(others, refunds, date, at)
  }

  same_members_sorted(refunds, others, (a, b) => is_listed_before(a, b))
}

proof fn is_listed_too(refunds: [Refund], others: [Refund], date: Date, at: Int) {
  require are_consolidated_on(refunds, date),
    are_consolidated_on(others, date),
    0 <= at < refunds.size

  spec refund = refunds[at]

  require owed_by(refunds, refund.merchant, refund.network)
    == owed_by(others, refund.merchant, refund.network)

  claim others.has(refund)

  owes_just_that(refunds, date, at)
  if others.find_where(
    other => other.merchant == refund.merchant and other.network == refund.network
  ) is some(found) {
    owes_just_that(others, date, found)
  }
}

proof fn owes_just_that(refunds: [Refund], date: Date, at: Int) {
  require are_consolidated_on(refunds, date), 0 <= at < refunds.size

  spec refund = refunds[at]
  claim owed_by(refunds, refund.merchant, refund.network) == refund.amount.units

  prove owed_by(refunds[..at], refund.merchant, refund.network) == 0
  prove owed_by(refunds[at + 1..], refund.merchant, refund.network) == 0
  prove refunds == refunds[..at] + [refund] + refunds[at + 1..]
}
