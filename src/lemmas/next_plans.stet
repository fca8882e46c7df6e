// Why the next book's plan is the old one's, from the date of closing on. Its settlements bring and
// bear the same, and its contracts are due the same, so moving_on_by_hand.stet does the rest.
import time { Date }
import ../accounting { bears_refunds, lists_receipts }
import ../books { Amount, Book, Name, Refund, mentions, receipts_of, refunds_of, terms, terms_of }
import ../closing { Closing }
import ../closing/carrying { is_remainder }
import ../closing_rules {
  figures, has_same_figures, is_blank, keeps_promises, paid_under, say_the_same,
}
import ../division { allotted, opening_pots, unrefunded }
import ../plan_rules { moves_on }
import ../plans { has_statement, is_plan_of, is_planned }
import ../settlements {
  Settlement, borne_by, is_in_order, match_after_refunds, match_before_refunds,
}
import ../statements { Statement, promise_at }
import ../supplies { refunds_through }
import ./moving_on_by_hand { all_draw_the_rest, divides_the_rest }
import ./next_books {
  asks_the_rest, has_no_new_names, promises_stay, refunds_fall, the_open_ones_remain,
}
import ./one_statement { closed_come_first, has_own_contracts, promise_at_is_in }
import ./two_statements {
  entries_fix_past_and_coming_supplies, matching_ones_bear_the_same, receipts_fix_the_settlements,
  terms_fix_the_ranking,
}

pub proof fn plans_agree(
  closing: Closing,
  expected: [Statement],
  actual: [Statement],
  by_hand: Book,
) {
  require closing.is_valid(), moves_on(closing.book, by_hand, closing.date)
  require is_plan_of(expected, by_hand),
    is_plan_of(actual, closing.next),
    paid_under(by_hand) == paid_under(closing.next)
  claim say_the_same(expected, actual)

  has_no_new_names(closing)
  prove every now in actual { has_statement(expected, now.merchant) } by {
    terms_fix_the_merchants(closing.next, by_hand, now.merchant)
  }

  prove every hand in expected {
    (has_statement(actual, hand.merchant) or is_blank(hand)) and every now in actual {
      if now.merchant == hand.merchant { has_same_figures(hand, now) }
    }
  } by {
    terms_fix_the_merchants(by_hand, closing.book, hand.merchant)
    prove has_statement(closing.statements, hand.merchant)
    if closing.statements.first_where(statement => statement.merchant == hand.merchant)
        is some(was) {
      refunds_fall(closing, was)
      promises_stay(closing)
      prove if not has_statement(actual, hand.merchant) { is_blank(hand) } by {
        nothing_is_left(closing, hand, was, by_hand)
      }

      prove every now in actual {
        if now.merchant == hand.merchant { has_same_figures(hand, now) }
      } by {
        statement_agrees(closing, hand, now, was, by_hand)
      }
    }
  }
}

proof fn terms_fix_the_merchants(book: Book, other: Book, merchant: Name) {
  require terms_of(book.contracts) == terms_of(other.contracts)
  claim book.contracts.size == other.contracts.size
  claim (any contract in book.contracts { contract.merchant == merchant })
    == any contract in other.contracts { contract.merchant == merchant }
}

// What `next` has of one merchant's receipts and refunds, given its statement in `book`.
spec fn continues(closing: Closing, was: Statement) -> Bool {
  is_planned(was, closing.book)
    and (closing.book.today else closing.date) <= closing.date
    and closing.next.today == closing.date
    and closing.next.receipts
      == closing.book.receipts.filter(receipt => receipt.date >= closing.date)
    and is_remainder(
      refunds_of(closing.next, was.merchant),
      refunds_of(closing.book, was.merchant),
      was.closed_by(closing.date),
    )
    and asks_the_rest(
      refunds_of(closing.next, was.merchant),
      refunds_of(closing.book, was.merchant),
      was.closed_by(closing.date),
      closing.date,
    )
}

// Any settlements that the next book makes for this merchant are those that weren't closed.
proof fn open_ones_are_the_same(
  closing: Closing,
  are: [Settlement],
  unrecovered: Amount,
  was: Statement,
) {
  spec closed = was.closed_by(closing.date)
  spec all = was.all_settlements()

  require continues(closing, was)
  require is_in_order(are), lists_receipts(are, receipts_of(closing.next, was.merchant))
  require bears_refunds(are, unrecovered, refunds_of(closing.next, was.merchant))

  claim closed.size <= all.size and match_after_refunds(all[closed.size..], are)
  claim unrecovered == was.unrecovered_refunds

  spec open = all[closed.size..]
  closed_come_first(was, closing.book.today, closing.date)
  the_open_ones_remain(closing, was)
  receipts_fix_the_settlements(open, are, receipts_of(closing.next, was.merchant))
  prove bears_refunds(all, was.unrecovered_refunds, refunds_of(closing.book, was.merchant))
  prove every at, settlement in open {
    settlement.refunded.units == min(
      settlement.expected.units,
      refunds_through(refunds_of(closing.next, was.merchant), settlement.date, settlement.network)
        - borne_by(open[..at], settlement.network),
    )
  } by {
    prove settlement == all[closed.size + at] and settlement.date >= closing.date
    prove all[..closed.size + at] == closed + open[..at]
  }

  bear_the_same(open, are, unrecovered, refunds_of(closing.next, was.merchant), are.size)
  matching_ones_bear_the_same(open, are)
}

proof fn bear_the_same(
  were: [Settlement],
  are: [Settlement],
  unrecovered: Amount,
  refunds: [Refund],
  count: Int,
) {
  decreases count
  require match_before_refunds(were, are),
    0 <= count <= are.size,
    bears_refunds(are, unrecovered, refunds)
  require every at, settlement in were {
    settlement.refunded.units == min(
      settlement.expected.units,
      refunds_through(refunds, settlement.date, settlement.network)
        - borne_by(were[..at], settlement.network),
    )
  }

  claim every at in 0..count { are[at].refunded == were[at].refunded }

  if count > 0 { bear_the_same(were, are, unrecovered, refunds, count - 1) }
}

// Moving on by hand leaves those same settlements to come.
proof fn by_hand_leaves_the_open_ones(
  hand: Statement,
  was: Statement,
  by_hand: Book,
  book: Book,
  date: Date,
) {
  spec count = was.closed_by(date).size

  require moves_on(book, by_hand, date),
    is_planned(was, book),
    is_planned(hand, by_hand),
    hand.merchant == was.merchant

  claim count <= was.all_settlements().size
    and match_after_refunds(was.all_settlements()[count..], hand.settlements)
  claim hand.unrecovered_refunds == was.unrecovered_refunds

  entries_fix_past_and_coming_supplies(was, hand, book, by_hand)
  closed_come_first(was, book.today, date)
  spec first = min(count, hand.past.size)
  prove if first < was.all_settlements().size {
    was.all_settlements()[first].date == hand.all_settlements()[first].date
  }

  matching_ones_bear_the_same(was.all_settlements(), hand.all_settlements())
}

// A merchant that the next book doesn't mention had no settlement or refund left.
pub proof fn all_was_closed(closing: Closing, was: Statement) {
  require continues(closing, was), not mentions(closing.next, was.merchant)
  claim was.closed_by(closing.date) == was.all_settlements() and was.unrecovered_refunds == 0

  open_ones_are_the_same(closing, [], 0, was)
}

proof fn nothing_is_left(closing: Closing, hand: Statement, was: Statement, by_hand: Book) {
  require continues(closing, was), not mentions(closing.next, was.merchant)
  require moves_on(closing.book, by_hand, closing.date),
    is_planned(hand, by_hand),
    hand.merchant == was.merchant
  require terms_of(closing.next.contracts) == terms_of(closing.book.contracts)
  claim is_blank(hand)

  all_was_closed(closing, was)
  by_hand_leaves_the_open_ones(hand, was, by_hand, closing.book, closing.date)
  terms_fix_the_merchants(closing.next, by_hand, hand.merchant)
  has_own_contracts(hand, by_hand)
  prove if hand.covers.size > 0 { by_hand.contracts.has(hand.contracts()[0]) }
}

pub proof fn supplies_carry_on(closing: Closing, now: Statement, was: Statement) {
  spec count = was.closed_by(closing.date).size

  require continues(closing, was), is_planned(now, closing.next), now.merchant == was.merchant

  claim now.past.is_empty() and now.unrecovered_refunds == was.unrecovered_refunds
  claim count <= was.all_settlements().size
    and match_after_refunds(was.all_settlements()[count..], now.settlements)

  open_ones_are_the_same(closing, now.all_settlements(), now.unrecovered_refunds, was)
  closed_come_first(was, closing.book.today, closing.date)
  prove if now.past.size > 0 {
    now.all_settlements()[0].date == was.all_settlements()[count].date
  }
}

proof fn statement_agrees(
  closing: Closing,
  hand: Statement,
  now: Statement,
  was: Statement,
  by_hand: Book,
) {
  require continues(closing, was),
    keeps_promises(closing.book, closing.next),
    moves_on(closing.book, by_hand, closing.date)
  require paid_under(by_hand) == paid_under(closing.next)
  require is_planned(hand, by_hand),
    is_planned(now, closing.next),
    hand.merchant == was.merchant,
    now.merchant == was.merchant
  claim has_same_figures(hand, now)

  supplies_carry_on(closing, now, was)
  by_hand_leaves_the_open_ones(hand, was, by_hand, closing.book, closing.date)
  by_hand_keeps_promises(closing.book, by_hand, closing.date)
  terms_fix_the_ranking(hand, now, by_hand, closing.next)
  prove every rank, cover in now.covers {
    terms(cover.contract) == terms(hand.covers[rank].contract)
      and cover.contract.paid == hand.covers[rank].contract.paid
      and promise_at(now, rank) == promise_at(hand, rank)
  } by {
    rank_keeps_its_contract(hand, now, by_hand, closing.next, rank)
  }

  dues_fix_the_figures(hand, now)
}

proof fn by_hand_keeps_promises(book: Book, by_hand: Book, date: Date) {
  require moves_on(book, by_hand, date)
  claim keeps_promises(book, by_hand)
}

// The contracts of one rank are listed in the same place, and so have the same promise.
pub proof fn rank_keeps_its_contract(
  was: Statement,
  now: Statement,
  before: Book,
  after: Book,
  rank: Int,
) {
  require is_planned(was, before), is_planned(now, after), was.merchant == now.merchant
  require keeps_promises(before, after), 0 <= rank < was.covers.size
  claim now.covers.size == was.covers.size
    and terms(now.covers[rank].contract) == terms(was.covers[rank].contract)
  claim before.contracts.has(was.covers[rank].contract)
    and after.contracts.size == before.contracts.size
  claim every at, contract in before.contracts {
    if contract == was.covers[rank].contract { after.contracts[at] == now.covers[rank].contract }
  }

  claim promise_at(now, rank) == promise_at(was, rank)

  terms_fix_the_ranking(was, now, before, after)
  has_own_contracts(was, before)
  has_own_contracts(now, after)
  prove before.contracts.has(was.contracts()[rank]) and after.contracts.has(now.contracts()[rank])

  promise_at_is_in(was, before, rank)
}

proof fn dues_fix_the_figures(was: Statement, now: Statement) {
  require match_after_refunds(was.settlements, now.settlements), now.covers.size == was.covers.size
  require now.unrecovered_refunds == was.unrecovered_refunds
  require every rank, cover in now.covers {
    terms(cover.contract) == terms(was.covers[rank].contract)
      and cover.contract.paid == was.covers[rank].contract.paid
      and promise_at(now, rank) == promise_at(was, rank)
  }

  claim has_same_figures(was, now)

  spec pots = opening_pots(was.settlements)
  prove opening_pots(now.settlements) == pots
  prove every rank, cover in now.covers {
    cover.due == was.covers[rank].due and cover.overpaid == was.covers[rank].overpaid
  }

  divides_the_rest(was, now, 0)
  all_draw_the_rest(now.debts(), was.debts(), pots, 0)
  all_draw_the_rest(now.debts(), was.debts(), unrefunded(pots), 0)
  prove every rank, cover in now.covers { figures(cover) == figures(was.covers[rank]) } by {
    allotments_fix_the_moves(was, now, rank)
  }
}

proof fn allotments_fix_the_moves(was: Statement, now: Statement, rank: Int) {
  spec pots = opening_pots(was.settlements)

  require 0 <= rank < min(was.covers.size, now.covers.size), opening_pots(now.settlements) == pots
  require allotted(now.debts(), rank, pots) == allotted(was.debts(), rank, pots)
  require allotted(now.debts(), rank, unrefunded(pots))
    == allotted(was.debts(), rank, unrefunded(pots))

  claim now.covers[rank].displaced == was.covers[rank].displaced
  claim now.covers[rank].replacement == was.covers[rank].replacement
}
