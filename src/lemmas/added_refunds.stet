// Why more refunds help nobody, and fall on juniors first. The same contracts are due the same, and
// no settlement has more to divide.
import ../books { Book, Refund, receipts_of, refunds_of }
import ../division {
  all_leave_less, draws_on_less, has_no_more, left_by, nothing_for_juniors, opening_pots,
}
import ../plan_rules { adds_refunds, falls_on_juniors, has_nothing_below }
import ../plans { is_planned }
import ../seniority { one_ranking }
import ../settlements { match_before_refunds }
import ../statements { Statement }
import ./one_statement { cover_is_allotted, has_own_contracts }
import ./two_statements {
  bear_no_less, dues_ignore_refunds, receipts_fix_the_settlements, today_fixes_what_is_past,
}

pub proof fn juniors_absorb(
  was: Statement,
  now: Statement,
  before: Book,
  after: Book,
  extra: [Refund],
) {
  require adds_refunds(before, after, extra)
  require is_planned(was, before), is_planned(now, after), was.merchant == now.merchant

  claim falls_on_juniors(was, now)

  has_own_contracts(was, before)
  has_own_contracts(now, after)
  one_ranking(was.contracts(), now.contracts(), after.contracts)
  refunds_leave_less_supply(was, now, before, after, extra)
  dues_ignore_refunds(was, now, was.covers.size)
  divides_less(was, now)
}

proof fn refunds_leave_less_supply(
  was: Statement,
  now: Statement,
  before: Book,
  after: Book,
  extra: [Refund],
) {
  require adds_refunds(before, after, extra)
  require is_planned(was, before), is_planned(now, after), was.merchant == now.merchant
  claim match_before_refunds(was.all_settlements(), now.all_settlements())
  claim match_before_refunds(was.settlements, now.settlements)
  claim has_no_more(opening_pots(now.settlements), opening_pots(was.settlements))

  spec fewer = refunds_of(before, was.merchant)
  spec more = refunds_of(after, was.merchant)
  spec own_extra = extra.filter(refund => refund.merchant == was.merchant)
  receipts_fix_the_settlements(
    was.all_settlements(),
    now.all_settlements(),
    receipts_of(before, was.merchant),
  )
  bear_no_less(was, now, fewer, more, own_extra, was.all_settlements().size)
  today_fixes_what_is_past(was, now, before.today)
}

proof fn divides_less(was: Statement, now: Statement) {
  spec ranked = was.debts()
  spec pots = opening_pots(was.settlements)
  spec poorer = opening_pots(now.settlements)

  require now.debts() == ranked,
    match_before_refunds(was.settlements, now.settlements),
    has_no_more(poorer, pots)

  claim falls_on_juniors(was, now)

  all_leave_less(ranked, poorer, pots)
  prove every rank, cover in now.covers { cover.covered <= was.covers[rank].covered } by {
    draws_on_less(ranked[rank], left_by(ranked[..rank], poorer), left_by(ranked[..rank], pots))
    cover_is_allotted(was, rank)
    cover_is_allotted(now, rank)
  }

  prove every at, settlement in now.settlements {
    every rank in 0..now.covers.size {
      if settlement.paid_to(rank) < was.settlements[at].paid_to(rank) {
        has_nothing_below(settlement, rank, now.covers.size)
      }
    }
  } by {
    draws_on_less(ranked[rank], left_by(ranked[..rank], poorer), left_by(ranked[..rank], pots))
    nothing_for_juniors(ranked, rank, poorer, at)
  }
}
