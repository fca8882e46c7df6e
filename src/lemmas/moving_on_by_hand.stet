// Why the remaining payments stand when the bank moves `today` on by hand. Each contract is then
// due just what it hadn't drawn by that day, so it draws on the later settlements as it did before.
import time { Date }
import ../books { Book, Contract, terms, terms_of }
import ../division {
  Debt, Pot, all_leave_less, allotted, drawn, drawn_so_far, lacking, left_by, one_more_contract,
  opening_pots, own_part, spare,
}
import ../plan_rules { carries_on, moves_on, records_payments }
import ../plans { is_planned }
import ../seniority { has_distinct_ids }
import ../settlements { match_after_refunds, total_paid }
import ../statements { Statement, past_count, promise_at }
import ./one_statement { has_own_contracts }
import ./two_statements {
  amounts_fix_the_payments, entries_fix_past_and_coming_supplies, promise_ignores_refunds,
  terms_fix_the_ranking,
}

// Whether `later` is what remains of `debt` once it has been paid these amounts.
pub spec fn remains_of(later: Debt, debt: Debt, amounts: [Int]) -> Bool {
  terms(later.contract) == terms(debt.contract)
    and later.due.units == debt.due.units - amounts.sum()
}

pub proof fn plan_stands(was: Statement, now: Statement, before: Book, after: Book, today: Date) {
  require moves_on(before, after, today), records_payments(after, was, today)
  require is_planned(was, before), is_planned(now, after), was.merchant == now.merchant

  claim carries_on(was, now, today)

  spec settled = was.settlements.size - now.settlements.size
  entries_fix_past_and_coming_supplies(was, now, before, after)
  split_at_today(was, now, before.today, today)
  terms_fix_the_ranking(was, now, before, after)
  has_own_contracts(was, before)
  has_own_contracts(now, after)
  prove every rank in 0..was.covers.size {
    remains_of(
      now.debts()[rank],
      was.debts()[rank],
      allotted(was.debts(), rank, opening_pots(was.settlements))[..settled],
    )
  } by {
    earned_is_unchanged(was.contracts()[rank], now.contracts()[rank], before, after)
    promise_ignores_refunds(was.contracts()[rank], was.all_settlements(), now.all_settlements())
    prove promise_at(now, rank) == promise_at(was, rank)
    due_the_rest(was, now, rank, settled)
  }

  divides_the_rest(was, now, settled)
}

// `now` lists the settlements of `was` from today on.
proof fn split_at_today(was: Statement, now: Statement, earlier: Date?, today: Date) {
  spec settled = was.settlements.size - now.settlements.size

  require match_after_refunds(was.all_settlements(), now.all_settlements())
  require was.is_as_of(earlier), now.is_as_of(today), (earlier else today) <= today

  claim settled >= 0 and match_after_refunds(was.settlements[settled..], now.settlements)
  claim was.settlements.filter(settlement => settlement.date < today) == was.settlements[..settled]
  claim was.settlements.filter(settlement => settlement.date >= today) == was.settlements[settled..]

  prove if settled < 0 {
    was.all_settlements()[past_count(now)].date == now.all_settlements()[past_count(now)].date
  }

  filter_all(was.settlements[..settled], settlement => settlement.date < today)
  filter_none(was.settlements[settled..], settlement => settlement.date < today)
  filter_none(was.settlements[..settled], settlement => settlement.date >= today)
  filter_all(was.settlements[settled..], settlement => settlement.date >= today)
}

proof fn earned_is_unchanged(earlier: Contract, later: Contract, before: Book, after: Book) {
  require terms_of(after.contracts) == terms_of(before.contracts),
    has_distinct_ids(before.contracts)
  require after.contracts.map(contract => contract.earned)
    == before.contracts.map(contract => contract.earned)
  require before.contracts.has(earlier), after.contracts.has(later), earlier.id == later.id
  claim later.earned == earlier.earned
}

pub proof fn due_the_rest(was: Statement, now: Statement, rank: Int, settled: Int) {
  require 0 <= rank < min(was.covers.size, now.covers.size), 0 <= settled <= was.settlements.size
  require promise_at(now, rank) == promise_at(was, rank)

  spec earlier = was.covers[rank].contract
  spec later = now.covers[rank].contract
  spec paid = total_paid(was.settlements[..settled], rank)
  spec amounts = allotted(was.debts(), rank, opening_pots(was.settlements))[..settled]

  require terms(later) == terms(earlier)
  require (later.paid else 0).units == (earlier.paid else 0).units + paid

  claim remains_of(now.debts()[rank], was.debts()[rank], amounts)

  prove every settlement in was.settlements { settlement.paid_to(rank) >= 0 }
  prove 0 <= paid <= was.covers[rank].covered.units
}

pub proof fn divides_the_rest(was: Statement, now: Statement, settled: Int) {
  spec pots = opening_pots(was.settlements)

  require 0 <= settled <= was.settlements.size, now.covers.size == was.covers.size
  require match_after_refunds(was.settlements[settled..], now.settlements)
  require every rank in 0..was.covers.size {
    remains_of(now.debts()[rank], was.debts()[rank], allotted(was.debts(), rank, pots)[..settled])
  }

  claim now.settlements == was.settlements[settled..]

  prove opening_pots(now.settlements) == pots[settled..]
  all_draw_the_rest(now.debts(), was.debts(), pots, settled)
  prove every at, settlement in now.settlements { settlement == was.settlements[settled + at] } by {
    prove every rank in 0..was.covers.size {
      settlement.paid_to(rank) == was.settlements[settled + at].paid_to(rank)
    }

    prove settlement.merchant_keeps == was.settlements[settled + at].merchant_keeps
    amounts_fix_the_payments(was, now, settled + at, at)
  }
}

pub proof fn all_draw_the_rest(later: [Debt], ranked: [Debt], pots: [Pot], settled: Int) {
  decreases ranked.size
  require later.size == ranked.size, 0 <= settled <= pots.size, every pot in pots { pot.left >= 0 }
  require every rank, debt in ranked {
    remains_of(later[rank], debt, allotted(ranked, rank, pots)[..settled])
  }

  claim left_by(later, pots[settled..]) == left_by(ranked, pots)[settled..]
  claim every rank in 0..ranked.size {
    allotted(later, rank, pots[settled..]) == allotted(ranked, rank, pots)[settled..]
  }

  if ranked.size > 0 {
    spec last = ranked.size - 1
    prove ranked[..last] + [ranked[last]] == ranked
    prove later[..last] + [later[last]] == later
    one_more_contract(ranked[..last], ranked[last], pots)
    one_more_contract(later[..last], later[last], pots[settled..])
    all_draw_the_rest(later[..last], ranked[..last], pots, settled)
    all_leave_less(ranked[..last], pots, pots)
    draws_the_rest(later[last], ranked[last], left_by(ranked[..last], pots), settled)
  }
}

proof fn draws_the_rest(later: Debt, debt: Debt, pots: [Pot], settled: Int) {
  require 0 <= settled <= pots.size, every pot in pots { pot.left >= 0 }
  require remains_of(later, debt, drawn(debt, pots)[..settled])
  claim drawn(later, pots[settled..]) == drawn(debt, pots)[settled..]

  spec rest = pots[settled..]
  spec contract = debt.contract
  drawn_so_far(debt, pots, settled)
  prove every pot in pots {
    own_part(later.contract, pot) == own_part(contract, pot)
      and spare(later.contract, pot) == spare(contract, pot)
      and own_part(contract, pot) >= 0
      and spare(contract, pot) >= 0
  }

  prove pots.sum(pot => own_part(contract, pot))
    == pots[..settled].sum(pot => own_part(contract, pot))
      + rest.sum(pot => own_part(later.contract, pot))
  prove every at in 0..rest.size { drawn(later, rest)[at] == drawn(debt, pots)[settled + at] } by {
    prove pots[..settled + at].sum(pot => own_part(contract, pot))
      == pots[..settled].sum(pot => own_part(contract, pot))
        + rest[..at].sum(pot => own_part(later.contract, pot))
    prove pots[..settled + at].sum(pot => spare(contract, pot))
      == pots[..settled].sum(pot => spare(contract, pot))
        + rest[..at].sum(pot => spare(later.contract, pot))
    prove rest[..at + 1].sum(pot => own_part(later.contract, pot))
      <= rest.sum(pot => own_part(later.contract, pot))
    prove rest[..at].sum(pot => own_part(later.contract, pot)) >= 0
    prove rest[..at].sum(pot => spare(later.contract, pot)) >= 0
    prove rest.sum(pot => own_part(later.contract, pot)) >= 0
    prove pots[..settled].sum(pot => spare(contract, pot)) >= 0
    prove lacking(debt, pots, 0) == debt.due.units - pots.sum(pot => own_part(contract, pot))
    prove max(lacking(later, rest, at), 0) == max(lacking(debt, pots, settled + at), 0)
  }
}
