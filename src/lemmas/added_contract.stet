// Why a new contract spares its seniors, and gets what was free. The contracts above it rank and
// draw as they did, and they leave at least what the merchant was to keep.
import ../books { Book, Contract }
import ../division {
  allotted, draws_all_it_can, juniors_leave_less, left_by, opening_pots, unrefunded, within_reach,
}
import ../plan_rules {
  adds_contract, gets_what_was_free, is_covered_in_full, is_unchanged, spares_seniors,
  takes_up_the_offer,
}
import ../plans { is_planned }
import ../seniority { is_senior, only_seniors_above, rankings_agree_above }
import ../settlements { match_after_refunds }
import ../statements { Statement, free_for }
import ./one_statement { cover_is_allotted, has_own_contracts }
import ./two_statements { dues_ignore_refunds, entries_and_today_fix_coming_supplies }

pub proof fn seniors_are_spared(
  was: Statement,
  now: Statement,
  before: Book,
  after: Book,
  position: Int,
) {
  require adds_contract(before, after, position)
  require is_planned(was, before), is_planned(now, after), was.merchant == now.merchant

  claim spares_seniors(was, now, after, position)

  spec added = after.contracts[position]
  prove every rank, cover in now.covers {
    if now.merchant != added.merchant or is_senior(cover.contract, added, after.contracts) {
      is_unchanged(was, now, rank)
    }
  } by {
    only_seniors_above(now.contracts(), after.contracts, rank, added)
    entries_and_today_fix_coming_supplies(was, now, before, after)
    seniors_keep_their_ranks(was, now, before, after, position, rank + 1)
    dues_ignore_refunds(was, now, rank + 1)
    seniors_fix_the_cover(was, now, rank)
  }
}

pub proof fn added_is_covered(
  was: Statement,
  now: Statement,
  added: Contract,
  before: Book,
  after: Book,
  position: Int,
) {
  require adds_contract(before, after, position), added == after.contracts[position]
  require is_planned(was, before), is_planned(now, after)
  require was.merchant == added.merchant, now.merchant == added.merchant

  claim gets_what_was_free(was, now, added)

  entries_and_today_fix_coming_supplies(was, now, before, after)
  if now.contracts().find_where(contract => contract == added) is some(rank) {
    seniors_keep_their_ranks(was, now, before, after, position, rank)
    dues_ignore_refunds(was, now, rank)
    draws_what_was_free(was, now, rank)
  }
}

pub proof fn offer_is_covered(
  was: Statement,
  now: Statement,
  added: Contract,
  before: Book,
  after: Book,
  position: Int,
) {
  require adds_contract(before, after, position), added == after.contracts[position]
  require is_planned(was, before), is_planned(now, after), now.merchant == added.merchant
  require before.today == added.registered, takes_up_the_offer(added, was)

  claim is_covered_in_full(added, now)

  added_is_covered(was, now, added, before, after, position)
  prove every settlement in was.settlements {
    settlement.merchant_keeps == 0 or added.reaches(settlement.network, settlement.date)
  }
}

proof fn draws_what_was_free(was: Statement, now: Statement, rank: Int) {
  require 0 <= rank < now.covers.size, rank <= was.covers.size
  require was.debts()[..rank] == now.debts()[..rank],
    match_after_refunds(was.settlements, now.settlements)

  spec cover = now.covers[rank]
  claim cover.shortfall == 0 or cover.covered.units >= free_for(cover.contract, was.settlements)

  spec pots = opening_pots(was.settlements)
  spec left = left_by(was.debts()[..rank], pots)
  prove opening_pots(now.settlements) == pots
  juniors_leave_less(was.debts(), rank, pots)
  prove every at, settlement in was.settlements { settlement.merchant_keeps.units <= left[at].left }
  prove free_for(cover.contract, was.settlements) <= within_reach(cover.contract, left)
  draws_all_it_can(now.debts()[rank], left)
  cover_is_allotted(now, rank)
}

proof fn seniors_fix_the_cover(was: Statement, now: Statement, rank: Int) {
  require 0 <= rank < min(was.covers.size, now.covers.size)
  require was.debts()[..rank + 1] == now.debts()[..rank + 1]
  require was.covers[rank].overpaid == now.covers[rank].overpaid,
    match_after_refunds(was.settlements, now.settlements)
  claim is_unchanged(was, now, rank)

  spec pots = opening_pots(was.settlements)
  prove opening_pots(now.settlements) == pots
  prove allotted(was.debts(), rank, pots) == allotted(now.debts(), rank, pots)
  prove allotted(was.debts(), rank, unrefunded(pots))
    == allotted(now.debts(), rank, unrefunded(pots))
  prove every at, settlement in now.settlements {
    settlement.paid_to(rank) == was.settlements[at].paid_to(rank)
  }

  prove now.covers[rank].covered == was.covers[rank].covered
}

// The contracts that rank above the added one are those that ranked first without it.
proof fn seniors_keep_their_ranks(
  was: Statement,
  now: Statement,
  before: Book,
  after: Book,
  position: Int,
  count: Int,
) {
  spec added = after.contracts[position]

  require adds_contract(before, after, position), was.merchant == now.merchant
  require is_planned(was, before), is_planned(now, after)
  require 0 <= count <= now.covers.size, not now.contracts()[..count].has(added)

  claim count <= was.covers.size and was.contracts()[..count] == now.contracts()[..count]

  has_own_contracts(was, before)
  has_own_contracts(now, after)
  rankings_agree_above(was.contracts(), now.contracts(), after.contracts, position, count)
}
