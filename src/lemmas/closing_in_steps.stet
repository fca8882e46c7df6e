// Why closing in steps gives the same book as closing at once. The middle book's plan is the rest
// of the first one's, so the second step closes just what the first left.
import time { Date }
import ../books { Name, Receipt, Refund, refunds_of }
import ../closing { Closing }
import ../closing/carrying { are_consolidated_on, is_listed_before }
import ../division { allotted, opening_pots }
import ../plans { has_statement, is_planned }
import ../settlements { Settlement, borne_by, earlier_come_first, total_paid }
import ../statements { Statement }
import ../supplies { asked_on }
import ./filters { filters_commute }
import ./moving_on_by_hand { divides_the_rest, due_the_rest, remains_of }
import ./next_books {
  has_a_source, has_no_new_names, is_covered_somewhere, promises_stay, refunds_fall,
  stays_consistent,
}
import ./next_plans { all_was_closed, rank_keeps_its_contract, supplies_carry_on }
import ./one_statement { has_own_contracts }
import ./two_statements { terms_fix_the_ranking }

// A book is closed in two steps, and also directly to the second one's date.
pub spec data Steps { first: Closing, second: Closing, direct: Closing }

spec fn Steps.are_valid(self) -> Bool {
  @first.is_valid()
    and @second.is_valid()
    and @direct.is_valid()
    and @second.book == @first.next
    and @direct.book == @first.book
    and @direct.statements == @first.statements
    and @direct.date == @second.date
    and @first.failed.is_empty()
    and @second.failed.is_empty()
    and @direct.failed.is_empty()
}

pub proof fn steps_agree(steps: Steps) {
  require steps.are_valid(),
    steps.first.date != steps.second.date or steps.direct.next == steps.first.next
  claim steps.second.next == steps.direct.next

  receipts_agree(steps.first.book.receipts, steps.first.date, steps.second.date)
  contracts_agree(steps)
  if steps.first.date == steps.second.date {
    no_more_is_carried(steps)
  } else {
    refunds_agree(steps)
  }
}

proof fn receipts_agree(receipts: [Receipt], first: Date, last: Date) {
  require first <= last
  claim receipts.filter(receipt => receipt.date >= first).filter(receipt => receipt.date >= last)
    == receipts.filter(receipt => receipt.date >= last)
}

// Each has the same promise and the same receipts to come, so it must have earned the same.
proof fn contracts_agree(steps: Steps) {
  require steps.are_valid(), steps.second.next.receipts == steps.direct.next.receipts
  claim steps.second.next.contracts == steps.direct.next.contracts

  promises_stay(steps.first)
  promises_stay(steps.second)
  promises_stay(steps.direct)
  stays_consistent(steps.second)
  stays_consistent(steps.direct)
  prove every at, contract in steps.second.next.contracts {
    contract == steps.direct.next.contracts[at]
  } by {
    paid_agrees(steps, at)
  }
}

proof fn paid_agrees(steps: Steps, at: Int) {
  require steps.are_valid(), 0 <= at < steps.first.book.contracts.size
  require at < steps.second.next.contracts.size, at < steps.direct.next.contracts.size
  claim steps.second.next.contracts[at].paid == steps.direct.next.contracts[at].paid

  spec listed = steps.first.book.contracts[at]
  is_covered_somewhere(steps.first, at)
  prove has_statement(steps.second.statements, steps.first.next.contracts[at].merchant)
  if steps.first.statements.first_where(was => was.merchant == listed.merchant) is some(was)
      and steps.second.statements.first_where(now => now.merchant == listed.merchant) is some(now) {
    has_own_contracts(was, steps.first.book)
    if was.contracts().find_where(contract => contract == listed) is some(rank) {
      promises_stay(steps.first)
      rank_keeps_its_contract(was, now, steps.first.book, steps.first.next, rank)
      adds_payments(steps.first, was, rank, at)
      adds_payments(steps.second, now, rank, at)
      adds_payments(steps.direct, was, rank, at)
      payments_carry_on(steps.first, now, was)
      paid_in_steps(was.settlements, now.settlements, steps.first.date, steps.second.date, rank)
    }
  }
}

proof fn adds_payments(closing: Closing, statement: Statement, rank: Int, at: Int) {
  require closing.is_valid(), closing.failed.is_empty(), closing.statements.has(statement)
  require 0 <= rank < statement.covers.size, 0 <= at < closing.book.contracts.size
  require statement.covers[rank].contract == closing.book.contracts[at]
  claim at < closing.next.contracts.size
    and closing.next.contracts[at].paid is some(paid)
    and paid.units
      == (closing.book.contracts[at].paid else 0).units + total_paid(
        statement.settlements.filter(settlement => settlement.date < closing.date),
        rank,
      )

  prove closing.updates(statement, rank, closing.next.contracts[at])
}

// The next book's settlements are divided just as they were in the old one.
proof fn payments_carry_on(closing: Closing, now: Statement, was: Statement) {
  spec made = was.settlements.filter(settlement => settlement.date < closing.date)

  require closing.is_valid(), closing.failed.is_empty(), closing.statements.has(was)
  require is_planned(now, closing.next), now.merchant == was.merchant

  claim was.settlements == made + now.settlements
  claim every settlement in now.settlements { settlement.date >= closing.date }
  claim now.past.is_empty()

  refunds_fall(closing, was)
  promises_stay(closing)
  supplies_carry_on(closing, now, was)
  earlier_come_first(was.settlements, closing.date)
  terms_fix_the_ranking(was, now, closing.book, closing.next)
  prove every rank in 0..was.covers.size {
    remains_of(
      now.debts()[rank],
      was.debts()[rank],
      allotted(was.debts(), rank, opening_pots(was.settlements))[..made.size],
    )
  } by {
    rank_keeps_its_contract(was, now, closing.book, closing.next, rank)
    if closing.book.contracts.find_where(contract => contract == was.covers[rank].contract)
        is some(at) {
      adds_payments(closing, was, rank, at)
      due_the_rest(was, now, rank, made.size)
    }
  }

  divides_the_rest(was, now, made.size)
}

proof fn paid_in_steps(all: [Settlement], rest: [Settlement], first: Date, last: Date, rank: Int) {
  spec made = all.filter(settlement => settlement.date < first)

  require all == made + rest, first <= last

  claim all.filter(settlement => settlement.date < last)
    == made + rest.filter(settlement => settlement.date < last)
  claim total_paid(all.filter(settlement => settlement.date < last), rank)
    == total_paid(made, rank) + total_paid(rest.filter(settlement => settlement.date < last), rank)

  filter_all(made, settlement => settlement.date < last)
  filter_join(made, rest, settlement => settlement.date < last)
}

proof fn no_more_is_carried(steps: Steps) {
  require steps.are_valid(), steps.first.date == steps.second.date
  claim steps.second.next.refunds == steps.first.next.refunds

  spec carried = steps.second.carried()
  if carried.size > 0 { has_a_source(steps.second, carried[0]) }
}

proof fn refunds_agree(steps: Steps) {
  require steps.are_valid(), steps.first.date < steps.second.date
  claim steps.second.next.refunds == steps.direct.next.refunds

  spec kept = steps.first.book.refunds.filter(refund => refund.date >= steps.second.date)
  spec at_first = steps.first.carried()
  spec stepped = steps.second.carried()
  spec direct = steps.direct.carried()
  steps_keep_the_same_later_refunds(
    at_first, steps.first.book.refunds, steps.first.date, steps.second.date,
  )
  prove steps.second.next.refunds == stepped + kept and steps.direct.next.refunds == direct + kept
  prove every merchant: Name {
    every network: Name {
      owed_by(stepped, merchant, network) == owed_by(direct, merchant, network)
    }
  } by {
    owed_agrees(steps, merchant, network)
    owed_by_both(stepped, kept, merchant, network)
    owed_by_both(direct, kept, merchant, network)
  }

  one_consolidated_list(stepped, direct, steps.second.date)
}

proof fn steps_keep_the_same_later_refunds(
  carried: [Refund],
  refunds: [Refund],
  first: Date,
  last: Date,
) {
  spec kept = refunds.filter(refund => refund.date >= first)

  require are_consolidated_on(carried, first), first < last

  claim (carried + kept).filter(refund => refund.date >= last)
    == refunds.filter(refund => refund.date >= last)

  filters_commute(refunds, refund => refund.date >= first, refund => refund.date >= last)
}

spec fn owed_by(refunds: [Refund], merchant: Str, network: Str) -> Int {
  asked_on(refunds.filter(refund => refund.merchant == merchant), network)
}

proof fn owed_by_both(refunds: [Refund], others: [Refund], merchant: Name, network: Name) {
  claim owed_by(refunds + others, merchant, network)
    == owed_by(refunds, merchant, network) + owed_by(others, merchant, network)
}

proof fn owed_agrees(steps: Steps, merchant: Name, network: Name) {
  require steps.are_valid()
  claim owed_by(steps.second.next.refunds, merchant, network)
    == owed_by(steps.direct.next.refunds, merchant, network)

  if steps.first.statements.first_where(was => was.merchant == merchant) is some(was) {
    refunds_fall(steps.first, was)
    refunds_fall(steps.direct, was)
    if steps.second.statements.first_where(now => now.merchant == merchant) is some(now) {
      refunds_fall(steps.second, now)
      payments_carry_on(steps.first, now, was)
      paid_in_steps(was.settlements, now.settlements, steps.first.date, steps.second.date, 0)
      prove was.closed_by(steps.second.date)
        == was.closed_by(steps.first.date) + now.closed_by(steps.second.date)
      prove borne_by(was.closed_by(steps.second.date), network)
        == borne_by(was.closed_by(steps.first.date), network)
          + borne_by(now.closed_by(steps.second.date), network)
    } else {
      all_was_closed(steps.first, was)
      prove was.closed_by(steps.second.date) == was.closed_by(steps.first.date)
      owes_nothing(steps.second, merchant)
    }
  } else {
    owes_nothing(steps.direct, merchant)
    owes_nothing(steps.first, merchant)
    has_no_new_names(steps.second)
    filter_none(steps.second.next.refunds, refund => refund.merchant == merchant)
  }
}

proof fn owes_nothing(closing: Closing, merchant: Name) {
  require closing.is_valid(),
    closing.failed.is_empty(),
    not has_statement(closing.statements, merchant)
  claim refunds_of(closing.book, merchant).is_empty()
    and refunds_of(closing.next, merchant).is_empty()
  claim every refund in closing.next.refunds { refund.merchant != merchant }

  has_no_new_names(closing)
}

// What's owed can be consolidated in only one way.
proof fn one_consolidated_list(refunds: [Refund], others: [Refund], date: Date) {
  require are_consolidated_on(refunds, date), are_consolidated_on(others, date)
  require every merchant: Name {
    every network: Name {
      owed_by(refunds, merchant, network) == owed_by(others, merchant, network)
    }
  }

  claim refunds == others

  prove every at, refund in refunds { others.has(refund) } by {
    is_listed_too(refunds, others, date, at)
  }

  prove every at, refund in others { refunds.has(refund) } by {
    is_listed_too(others, refunds, date, at)
  }

  same_members_sorted(refunds, others, (a, b) => is_listed_before(a, b))
}

proof fn is_listed_too(refunds: [Refund], others: [Refund], date: Date, at: Int) {
  require are_consolidated_on(refunds, date),
    are_consolidated_on(others, date),
    0 <= at < refunds.size

  spec refund = refunds[at]

  require owed_by(refunds, refund.merchant, refund.network)
    == owed_by(others, refund.merchant, refund.network)

  claim others.has(refund)

  owes_just_that(refunds, date, at)
  if others.find_where(
    other => other.merchant == refund.merchant and other.network == refund.network
  ) is some(found) {
    owes_just_that(others, date, found)
  }
}

proof fn owes_just_that(refunds: [Refund], date: Date, at: Int) {
  require are_consolidated_on(refunds, date), 0 <= at < refunds.size

  spec refund = refunds[at]
  claim owed_by(refunds, refund.merchant, refund.network) == refund.amount.units

  prove owed_by(refunds[..at], refund.merchant, refund.network) == 0
  prove owed_by(refunds[at + 1..], refund.merchant, refund.network) == 0
  prove refunds == refunds[..at] + [refund] + refunds[at + 1..]
}
