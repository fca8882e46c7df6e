// Why dropping old contracts is safe. An old contract is due nothing, so it draws nothing, and the
// others rank and draw as they did.
import time { Date }
import ../accounting { lists_receipts, totals_fit_for }
import ../books { Book, Name, mentions, receipts_of }
import ../closing/dropping { is_old, without_old }
import ../closing_rules {
  has_only_old_contracts, is_divided_alike, is_still_needed, lacks_only_old_contracts, pay_the_same,
}
import ../consistency { is_consistent }
import ../division {
  Debt, Pot, all_leave_less, allotted, drawn, lacking, left_by, opening_pots, share_in, still_due,
  unrefunded,
}
import ../plans { has_statement, is_plan_of, is_planned }
import ../promises { promises_fit }
import ../seniority { is_ranked, one_ranking }
import ../settlements { Payment, match_after_refunds }
import ../statements { Cover, Statement }
import ./one_statement { cover_is_allotted, has_own_contracts, one_payment_each }
import ./two_statements {
  entries_and_today_fix_coming_supplies, entries_fix_past_and_coming_supplies,
  matching_ones_bear_the_same, promise_ignores_refunds,
}

spec fn is_closed_on(book: Book, date: Date) -> Bool {
  book.today == date and every receipt in book.receipts { receipt.date >= date }
}

// A contract that has ended reaches nothing in a closed book, so all that it's due is a shortfall.
pub proof fn old_ones_are_settled(statement: Statement, whole: Book, date: Date, rank: Int) {
  require is_planned(statement, whole), is_closed_on(whole, date)
  require 0 <= rank < statement.covers.size

  spec cover = statement.covers[rank]
  claim is_old(cover.contract, date) == not is_still_needed(cover, date)
  claim if is_old(cover.contract, date) { cover.due == 0 }

  if every period in cover.contract.dates { period.through < date } {
    spec all = statement.all_settlements()
    prove lists_receipts(all, receipts_of(whole, statement.merchant))
    prove every settlement in all { settlement.date >= date }
    prove every settlement in all {
      not cover.contract.reaches(settlement.network, settlement.date)
    }

    prove opening_pots(all).sum(pot => share_in(cover.contract, pot)) == 0
    prove every settlement in statement.settlements { settlement.paid_to(rank) == 0 }
  }
}

pub proof fn fewer_contracts_fit(whole: Book, date: Date) {
  spec next = without_old(whole, date)

  require is_consistent(whole), promises_fit(whole)
  require every merchant: Name { totals_fit_for(merchant, whole) }

  claim is_consistent(next) and promises_fit(next)
  claim every merchant: Name { totals_fit_for(merchant, next) }
}

pub proof fn plans_pay_the_same(usual: [Statement], actual: [Statement], whole: Book, date: Date) {
  spec next = without_old(whole, date)

  require is_closed_on(whole, date), is_plan_of(usual, whole), is_plan_of(actual, next)

  claim pay_the_same(usual, actual, date)

  prove every was in usual {
    if not has_statement(actual, was.merchant) { has_only_old_contracts(was, date) }
  } by {
    only_old_ones_were_left(was, whole, date)
  }

  prove every was in usual {
    every now in actual {
      if now.merchant == was.merchant { lacks_only_old_contracts(was, now, date) }
    }
  } by {
    statement_pays_the_same(was, now, whole, date)
  }
}

proof fn only_old_ones_were_left(was: Statement, whole: Book, date: Date) {
  require is_closed_on(whole, date), is_planned(was, whole)
  require not mentions(without_old(whole, date), was.merchant)
  claim has_only_old_contracts(was, date)

  filter_none(whole.receipts, receipt => receipt.merchant == was.merchant)
  filter_none(whole.refunds, refund => refund.merchant == was.merchant)
  prove lists_receipts(was.all_settlements(), [])
  prove was.all_settlements().is_empty()
  has_own_contracts(was, whole)
}

// Whether these are some of the ranks below `count`, in order.
spec fn are_ranks(ranks: [Int], count: Int) -> Bool {
  every later, rank in ranks {
    0 <= rank < count and every earlier in 0..later { ranks[earlier] < rank }
  }
}

// The ranks that the contracts which stay had before the others were dropped.
spec fn kept_ranks(covers: [Cover], date: Date) -> [Int] {
  claim are_ranks(result, covers.size)
  claim every rank, cover in covers { result.has(rank) == is_still_needed(cover, date) }

  last = covers.last() else return []
  seniors = kept_ranks(covers[..covers.size - 1], date)
  if is_still_needed(last, date) { seniors + [covers.size - 1] } else { seniors }
}

proof fn kept_ranks_are_filtered(covers: [Cover], date: Date) {
  spec ranks = kept_ranks(covers, date)
  spec kept = covers.filter(cover => is_still_needed(cover, date))

  decreases covers.size

  claim kept.size == ranks.size and every at, rank in ranks { kept[at] == covers[rank] }

  if covers.last() is some(last) {
    spec seniors = covers[..covers.size - 1]
    kept_ranks_are_filtered(seniors, date)
  }
}

proof fn statement_pays_the_same(was: Statement, now: Statement, whole: Book, date: Date) {
  spec next = without_old(whole, date)

  require is_closed_on(whole, date), is_planned(was, whole), is_planned(now, next)
  require was.merchant == now.merchant

  claim lacks_only_old_contracts(was, now, date)

  spec ranks = kept_ranks(was.covers, date)
  entries_and_today_fix_coming_supplies(was, now, whole, next)
  entries_fix_past_and_coming_supplies(was, now, whole, next)
  matching_ones_bear_the_same(was.all_settlements(), now.all_settlements())
  prove now.unrecovered_refunds == was.unrecovered_refunds
  keep_their_order(was, now, whole, date)
  prove every at, rank in ranks {
    now.covers[at].due == was.covers[rank].due
      and now.covers[at].overpaid == was.covers[rank].overpaid
  } by {
    promise_ignores_refunds(was.covers[rank].contract, was.all_settlements(), now.all_settlements())
  }

  prove every rank, cover in was.covers { ranks.has(rank) or cover.due == 0 } by {
    old_ones_are_settled(was, whole, date, rank)
  }

  divides_alike(was, now, ranks)
  kept_ranks_are_filtered(was.covers, date)
}

proof fn keep_their_order(was: Statement, now: Statement, whole: Book, date: Date) {
  spec next = without_old(whole, date)
  spec ranks = kept_ranks(was.covers, date)

  require is_closed_on(whole, date), is_planned(was, whole), is_planned(now, next)
  require was.merchant == now.merchant

  claim now.covers.size == ranks.size
    and every at, rank in ranks { now.covers[at].contract == was.covers[rank].contract }

  spec kept = ranks.map(rank => was.covers[rank].contract)
  has_own_contracts(was, whole)
  has_own_contracts(now, next)
  prove every rank, contract in was.contracts() {
    ranks.has(rank) == not is_old(contract, date)
  } by {
    old_ones_are_settled(was, whole, date, rank)
  }

  prove is_ranked(now.contracts(), whole.contracts)
  prove every contract in kept { now.contracts().has(contract) }
  prove every contract in now.contracts() { kept.has(contract) } by {
    if was.contracts().find_where(other => other == contract) is some(rank) {
      prove ranks.has(rank)
    }
  }

  one_ranking(kept, now.contracts(), whole.contracts)
}

// Whether `kept` has the debts of these ranks, and the others are for nothing.
spec fn keeps_all_debts(kept: [Debt], ranked: [Debt], ranks: [Int]) -> Bool {
  are_ranks(ranks, ranked.size)
    and kept.size == ranks.size
    and (every at, rank in ranks { kept[at] == ranked[rank] })
    and every rank, debt in ranked { ranks.has(rank) or debt.due == 0 }
}

proof fn divides_alike(was: Statement, now: Statement, ranks: [Int]) {
  require keeps_all_debts(now.debts(), was.debts(), ranks)
  require match_after_refunds(was.settlements, now.settlements)
  require every at, rank in ranks { now.covers[at].overpaid == was.covers[rank].overpaid }

  claim every at, rank in ranks { now.covers[at] == was.covers[rank] }
  claim every at, settlement in now.settlements {
    is_divided_alike(was.settlements[at], settlement)
  }

  spec pots = opening_pots(was.settlements)
  prove opening_pots(now.settlements) == pots
  all_draw_alike(now.debts(), was.debts(), ranks, pots)
  all_draw_alike(now.debts(), was.debts(), ranks, unrefunded(pots))
  prove every at, rank in ranks { now.covers[at] == was.covers[rank] } by {
    // Each cover is the total that it's allotted, which is the same in both.
    cover_is_allotted(was, rank)
    cover_is_allotted(now, at)
  }

  prove every at, settlement in now.settlements {
    is_divided_alike(was.settlements[at], settlement)
  } by {
    prove settlement.merchant_keeps == was.settlements[at].merchant_keeps
    prove every place, rank in ranks {
      settlement.paid_to(place) == was.settlements[at].paid_to(rank)
    }

    prove every rank in 0..was.covers.size {
      ranks.has(rank) or was.settlements[at].paid_to(rank) == 0
    }

    pays_alike(was, now, ranks, at)
  }
}

proof fn all_draw_alike(kept: [Debt], ranked: [Debt], ranks: [Int], pots: [Pot]) {
  decreases ranked.size
  require keeps_all_debts(kept, ranked, ranks), every pot in pots { pot.left >= 0 }
  claim left_by(kept, pots) == left_by(ranked, pots)
  claim every at, rank in ranks { allotted(kept, at, pots) == allotted(ranked, rank, pots) }
  claim every rank in 0..ranked.size {
    ranks.has(rank) or every cents in allotted(ranked, rank, pots) { cents == 0 }
  }

  if ranked.last() is some(junior) {
    spec seniors = ranked[..ranked.size - 1]
    if ranks.last() == seniors.size {
      spec last = ranks.size - 1
      all_draw_alike(kept[..last], seniors, ranks[..last], pots)
    } else {
      all_draw_alike(kept, seniors, ranks, pots)
      all_leave_less(seniors, pots, pots)
      draws_nothing(junior, left_by(seniors, pots))
    }
  }
}

proof fn draws_nothing(debt: Debt, pots: [Pot]) {
  require debt.due == 0, every pot in pots { pot.left >= 0 }
  claim every cents in drawn(debt, pots) { cents == 0 }

  prove every at in 0..pots.size {
    still_due(debt, pots, at) <= 0 and lacking(debt, pots, at) <= 0
  }
}

// As `amounts_fix_the_payments`, where the contracts that stay had these ranks.
proof fn pays_alike(was: Statement, now: Statement, ranks: [Int], at: Int) {
  require 0 <= at < min(was.settlements.size, now.settlements.size)
  require are_ranks(ranks, was.covers.size), now.covers.size == ranks.size

  spec earlier = was.settlements[at]
  spec later = now.settlements[at]

  require every place, rank in ranks {
    now.covers[place].contract == was.covers[rank].contract
      and later.paid_to(place) == earlier.paid_to(rank)
  }

  require every rank in 0..was.covers.size { ranks.has(rank) or earlier.paid_to(rank) == 0 }

  claim later.payments.size == earlier.payments.size and every i, payment in later.payments {
    payment == Payment { ..earlier.payments[i], rank: payment.rank }
  }

  spec were = earlier.payments.map(payment => (Int(payment.rank), payment.amount))
  spec are = later.payments.map(payment => (ranks.get(payment.rank) else 0, payment.amount))
  one_payment_each(earlier)
  one_payment_each(later)
  prove every i, payment in earlier.payments { are.has(were[i]) } by {
    if ranks.find_where(rank => rank == payment.rank) is some(place) {
      prove any other in later.payments { other.rank == place }
    }
  }

  prove every i, payment in later.payments { were.has(are[i]) } by {
    prove any other in earlier.payments { other.rank == ranks[payment.rank] }
  }

  same_members_sorted(were, are, (a, b) => a.0 < b.0)
}
