// What two statements of one merchant have in common. A book fixes its settlements, their refunds
// and its contracts' ranks, and a Statement follows from those by the rule of division.stet.
import time { Date }
import ../accounting { bears_refunds, is_from, lists_receipts }
import ../books { Book, Contract, Name, Receipt, Refund, receipts_of, refunds_of, terms, terms_of }
import ../division { opening_pots, promised_to }
import ../plans { is_planned }
import ../seniority { one_ranking }
import ../settlements {
  Settlement, borne_by, is_in_order, match_after_refunds, match_before_refunds,
}
import ../statements { Statement, past_count }
import ../supplies { refunds_through }
import ./one_statement { one_payment_each, ranks_by_terms }

// Some receipts can only make one list of settlements.
pub proof fn receipts_fix_the_settlements(
  earlier: [Settlement],
  later: [Settlement],
  receipts: [Receipt],
) {
  require is_in_order(earlier), lists_receipts(earlier, receipts)
  require is_in_order(later), lists_receipts(later, receipts)
  claim match_before_refunds(earlier, later)

  spec were = earlier.map(settlement => (settlement.date, settlement.network))
  spec are = later.map(settlement => (settlement.date, settlement.network))
  same_members_sorted(were, are, (a, b) => a.0 < b.0 or (a.0 == b.0 and a.1 < b.1))
}

// Each settlement brings and bears the same, whether or not it's past.
pub proof fn entries_fix_past_and_coming_supplies(
  was: Statement,
  now: Statement,
  before: Book,
  after: Book,
) {
  require after.receipts == before.receipts, after.refunds == before.refunds
  require was.merchant == now.merchant, is_from(was, before), is_from(now, after)
  claim match_after_refunds(was.all_settlements(), now.all_settlements())

  spec refunds = refunds_of(before, was.merchant)
  receipts_fix_the_settlements(
    was.all_settlements(),
    now.all_settlements(),
    receipts_of(before, was.merchant),
  )
  bear_no_less(was, now, refunds, refunds, [], was.all_settlements().size)
  bear_no_less(now, was, refunds, refunds, [], was.all_settlements().size)
}

pub proof fn entries_and_today_fix_coming_supplies(
  was: Statement,
  now: Statement,
  before: Book,
  after: Book,
) {
  require after.receipts == before.receipts, after.refunds == before.refunds
  require was.merchant == now.merchant, is_planned(was, before), is_planned(now, after)
  require after.today == before.today
  claim match_before_refunds(was.all_settlements(), now.all_settlements())
  claim match_after_refunds(was.settlements, now.settlements)

  entries_fix_past_and_coming_supplies(was, now, before, after)
  today_fixes_what_is_past(was, now, before.today)
}

// On one day, the same ones are past.
pub proof fn today_fixes_what_is_past(was: Statement, now: Statement, today: Date?) {
  require match_before_refunds(was.all_settlements(), now.all_settlements())
  require was.is_as_of(today), now.is_as_of(today)
  claim was.settlements == was.all_settlements()[past_count(was)..]
  claim now.settlements == now.all_settlements()[past_count(was)..]

  spec first = min(past_count(was), past_count(now))
  prove if first < was.all_settlements().size {
    was.all_settlements()[first].date == now.all_settlements()[first].date
  }
}

// With `extra` refunds, each of the first `count` settlements bears at least what it did. That's
// because those before it have borne no more than the extra ones besides.
pub proof fn bear_no_less(
  was: Statement,
  now: Statement,
  fewer: [Refund],
  more: [Refund],
  extra: [Refund],
  count: Int,
) {
  spec were = was.all_settlements()
  spec are = now.all_settlements()

  decreases count
  require match_before_refunds(were, are), 0 <= count <= were.size
  require is_permutation(more, fewer + extra)
  require bears_refunds(were, was.unrecovered_refunds, fewer)
  require bears_refunds(are, now.unrecovered_refunds, more)

  claim every at in 0..count { are[at].refunded >= were[at].refunded }
  claim every later in were[count..] {
    borne_by(are[..count], later.network) - borne_by(were[..count], later.network)
      <= refunds_through(extra, later.date, later.network)
  }

  if count > 0 {
    bear_no_less(was, now, fewer, more, extra, count - 1)
    spec last = were[count - 1]
    prove refunds_through(more, last.date, last.network)
      == refunds_through(fewer, last.date, last.network)
        + refunds_through(extra, last.date, last.network)
    prove every later in were[count..] {
      refunds_through(extra, last.date, later.network)
        <= refunds_through(extra, later.date, later.network)
    }
  }
}

pub proof fn matching_ones_bear_the_same(were: [Settlement], are: [Settlement]) {
  require match_after_refunds(were, are)
  claim were.sum(settlement => settlement.refunded.units)
    == are.sum(settlement => settlement.refunded.units)
  claim every network: Name { borne_by(were, network) == borne_by(are, network) }
}

// What a contract has been paid doesn't change its rank.
pub proof fn terms_fix_the_ranking(was: Statement, now: Statement, before: Book, after: Book) {
  require terms_of(after.contracts) == terms_of(before.contracts)
  require is_planned(was, before), is_planned(now, after), was.merchant == now.merchant
  claim terms_of(now.contracts()) == terms_of(was.contracts())

  ranks_by_terms(was, before)
  ranks_by_terms(now, after)
  one_ranking(terms_of(was.contracts()), terms_of(now.contracts()), terms_of(after.contracts))
}

pub proof fn promise_ignores_refunds(contract: Contract, were: [Settlement], are: [Settlement]) {
  require match_before_refunds(were, are)
  claim promised_to(contract, opening_pots(were)) == promised_to(contract, opening_pots(are))
}

// The same contracts are due the same, whatever has been refunded.
pub proof fn dues_ignore_refunds(was: Statement, now: Statement, count: Int) {
  require match_before_refunds(was.all_settlements(), now.all_settlements())
  require 0 <= count <= min(was.covers.size, now.covers.size)
  require was.contracts()[..count] == now.contracts()[..count]
  claim was.debts()[..count] == now.debts()[..count]
  claim every rank in 0..count { was.covers[rank].overpaid == now.covers[rank].overpaid }

  prove every rank in 0..count {
    was.covers[rank].contract == now.covers[rank].contract
      and was.covers[rank].due == now.covers[rank].due
      and was.covers[rank].overpaid == now.covers[rank].overpaid
  } by {
    promise_ignores_refunds(was.covers[rank].contract, was.all_settlements(), now.all_settlements())
  }
}

// A settlement's instructions follow from what each contract gets of it.
pub proof fn amounts_fix_the_payments(was: Statement, now: Statement, was_at: Int, now_at: Int) {
  require 0 <= was_at < was.settlements.size, 0 <= now_at < now.settlements.size
  require now.covers.size == was.covers.size

  spec earlier = was.settlements[was_at]
  spec later = now.settlements[now_at]

  require every rank in 0..was.covers.size {
    terms(now.covers[rank].contract) == terms(was.covers[rank].contract)
      and later.paid_to(rank) == earlier.paid_to(rank)
  }

  claim later.payments == earlier.payments

  one_payment_each(earlier)
  one_payment_each(later)
  prove every payment in earlier.payments { later.payments.has(payment) } by {
    prove any other in later.payments { other.rank == payment.rank }
  }

  prove every payment in later.payments { earlier.payments.has(payment) } by {
    prove earlier.paid_to(payment.rank) == payment.amount.units
  }

  same_members_sorted(earlier.payments, later.payments, (a, b) => a.rank < b.rank)
}
