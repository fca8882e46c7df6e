// Why the rules in comparisons.stet hold. A book fixes its settlements, their refunds and its
// contracts' ranks, and a Statement follows from those by the rule of division.stet.
part of plans

import ./division {
  all_leave_less, allotted, draws_all_it_can, draws_on_less, has_no_more, juniors_leave_less,
  left_by, nothing_for_juniors, unrefunded, within_reach,
}
import ./lemmas/one_statement { cover_is_allotted }
import ./lemmas/two_statements {
  bear_no_less, dues_ignore_refunds, entries_and_today_fix_coming_supplies,
  receipts_fix_the_settlements, today_fixes_what_is_past,
}
import ./seniority { is_senior, one_ranking, only_seniors_above, rankings_agree_above }
import ./settlements { match_after_refunds, match_before_refunds }
import ./statements { free_for }

proof fn seniors_are_spared(
  was: Statement,
  now: Statement,
  before: Book,
  after: Book,
  position: Int,
) {
  about spares_seniors(was, now, after, position), adds_contract(before, after, position)

  require adds_contract(before, after, position)
  require is_planned(was, before), is_planned(now, after), was.merchant == now.merchant

  claim spares_seniors(was, now, after, position)

  spec added = after.contracts[position]
  prove every rank, cover in now.covers {
    if now.merchant != added.merchant or is_senior(cover.contract, added, after.contracts) {
      is_unchanged(was, now, rank)
    }
  } by {
    only_seniors_above(now.contracts(), after.contracts, rank, added)
    entries_and_today_fix_coming_supplies(was, now, before, after)
    seniors_keep_their_ranks(was, now, before, after, position, rank + 1)
    dues_ignore_refunds(was, now, rank + 1)
    seniors_fix_the_cover(was, now, rank)
  }
}

proof fn added_is_covered(
  was: Statement,
  now: Statement,
  added: Contract,
  before: Book,
  after: Book,
  position: Int,
) {
  about gets_what_was_free(was, now, added), adds_contract(before, after, position)

  require adds_contract(before, after, position), added == after.contracts[position]
  require is_planned(was, before), is_planned(now, after)
  require was.merchant == added.merchant, now.merchant == added.merchant

  claim gets_what_was_free(was, now, added)

  entries_and_today_fix_coming_supplies(was, now, before, after)
  if now.contracts().find_where(contract => contract == added) is some(rank) {
    seniors_keep_their_ranks(was, now, before, after, position, rank)
    dues_ignore_refunds(was, now, rank)
    draws_what_was_free(was, now, rank)
  }
}

proof fn offer_is_covered(
  was: Statement,
  now: Statement,
  added: Contract,
  before: Book,
  after: Book,
  position: Int,
) {
  about is_covered_in_full(added, now),
    takes_up_the_offer(added, was),
    adds_contract(before, after, position)

  require adds_contract(before, after, position), added == after.contracts[position]
  require is_planned(was, before), is_planned(now, after), now.merchant == added.merchant
  require before.today == added.registered, takes_up_the_offer(added, was)

  claim is_covered_in_full(added, now)

  added_is_covered(was, now, added, before, after, position)
  prove every settlement in was.settlements {
    settlement.merchant_keeps == 0 or added.reaches(settlement.network, settlement.date)
  }
}

proof fn draws_what_was_free(was: Statement, now: Statement, rank: Int) {
  require 0 <= rank < now.covers.size, rank <= was.covers.size
  require was.debts()[..rank] == now.debts()[..rank],
    match_after_refunds(was.settlements, now.settlements)

  spec cover = now.covers[rank]
  claim cover.shortfall == 0 or cover.covered.units >= free_for(cover.contract, was.settlements)

  spec pots = opening_pots(was.settlements)
  spec left = left_by(was.debts()[..rank], pots)
  prove opening_pots(now.settlements) == pots
  juniors_leave_less(was.debts(), rank, pots)
  prove every at, settlement in was.settlements { settlement.merchant_keeps.units <= left[at].left }
  prove free_for(cover.contract, was.settlements) <= within_reach(cover.contract, left)
  draws_all_it_can(now.debts()[rank], left)
  cover_is_allotted(now, rank)
}

proof fn juniors_absorb(
  was: Statement,
  now: Statement,
  before: Book,
  after: Book,
  extra: [Refund],
) {
  about falls_on_juniors(was, now), adds_refunds(before, after, extra)

  require adds_refunds(before, after, extra)
  require is_planned(was, before), is_planned(now, after), was.merchant == now.merchant

  claim falls_on_juniors(was, now)

  has_own_contracts(was, before)
  has_own_contracts(now, after)
  one_ranking(was.contracts(), now.contracts(), after.contracts)
  refunds_leave_less_supply(was, now, before, after, extra)
  dues_ignore_refunds(was, now, was.covers.size)
  divides_less(was, now)
}

proof fn refunds_leave_less_supply(
  was: Statement,
  now: Statement,
  before: Book,
  after: Book,
  extra: [Refund],
) {
  require adds_refunds(before, after, extra)
  require is_planned(was, before), is_planned(now, after), was.merchant == now.merchant
  claim match_before_refunds(was.all_settlements(), now.all_settlements())
  claim match_before_refunds(was.settlements, now.settlements)
  claim has_no_more(opening_pots(now.settlements), opening_pots(was.settlements))

  spec fewer = refunds_of(before, was.merchant)
  spec more = refunds_of(after, was.merchant)
  spec own_extra = extra.filter(refund => refund.merchant == was.merchant)
  receipts_fix_the_settlements(
    was.all_settlements(),
    now.all_settlements(),
    receipts_of(before, was.merchant),
  )
  bear_no_less(was, now, fewer, more, own_extra, was.all_settlements().size)
  today_fixes_what_is_past(was, now, before.today)
}

proof fn divides_less(was: Statement, now: Statement) {
  spec ranked = was.debts()
  spec pots = opening_pots(was.settlements)
  spec poorer = opening_pots(now.settlements)

  require now.debts() == ranked,
    match_before_refunds(was.settlements, now.settlements),
    has_no_more(poorer, pots)

  claim falls_on_juniors(was, now)

  all_leave_less(ranked, poorer, pots)
  prove every rank, cover in now.covers { cover.covered <= was.covers[rank].covered } by {
    draws_on_less(ranked[rank], left_by(ranked[..rank], poorer), left_by(ranked[..rank], pots))
    cover_is_allotted(was, rank)
    cover_is_allotted(now, rank)
  }

  prove every at, settlement in now.settlements {
    every rank in 0..now.covers.size {
      if settlement.paid_to(rank) < was.settlements[at].paid_to(rank) {
        has_nothing_below(settlement, rank, now.covers.size)
      }
    }
  } by {
    draws_on_less(ranked[rank], left_by(ranked[..rank], poorer), left_by(ranked[..rank], pots))
    nothing_for_juniors(ranked, rank, poorer, at)
  }
}

proof fn seniors_fix_the_cover(was: Statement, now: Statement, rank: Int) {
  require 0 <= rank < min(was.covers.size, now.covers.size)
  require was.debts()[..rank + 1] == now.debts()[..rank + 1]
  require was.covers[rank].overpaid == now.covers[rank].overpaid,
    match_after_refunds(was.settlements, now.settlements)
  claim is_unchanged(was, now, rank)

  spec pots = opening_pots(was.settlements)
  prove opening_pots(now.settlements) == pots
  prove allotted(was.debts(), rank, pots) == allotted(now.debts(), rank, pots)
  prove allotted(was.debts(), rank, unrefunded(pots))
    == allotted(now.debts(), rank, unrefunded(pots))
  prove every at, settlement in now.settlements {
    settlement.paid_to(rank) == was.settlements[at].paid_to(rank)
  }

  prove now.covers[rank].covered == was.covers[rank].covered
}

// The contracts that rank above the added one are those that ranked first without it.
proof fn seniors_keep_their_ranks(
  was: Statement,
  now: Statement,
  before: Book,
  after: Book,
  position: Int,
  count: Int,
) {
  spec added = after.contracts[position]

  require adds_contract(before, after, position), was.merchant == now.merchant
  require is_planned(was, before), is_planned(now, after)
  require 0 <= count <= now.covers.size, not now.contracts()[..count].has(added)

  claim count <= was.covers.size and was.contracts()[..count] == now.contracts()[..count]

  has_own_contracts(was, before)
  has_own_contracts(now, after)
  rankings_agree_above(was.contracts(), now.contracts(), after.contracts, position, count)
}
