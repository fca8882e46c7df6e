// One merchant's settlements, divided among its contracts from the most senior down.
import time { Date }
import ./books { Amount, Contract, Name }
import ./demands { Demand, draws_by_the_rule, refunds_fall_on_juniors }
import ./division {
  Debt, Pot, allotted, drawn, left_by, one_more_contract, opening_pots, promised_to, unrefunded,
}
import ./settlements {
  Payment, Settlement, earlier_come_first, is_in_order, total_expected, total_paid,
}
import ./supplies { Supply, comes_before }

// How well a contract is covered. `displaced` and `replacement` compare its payments with those
// that it would get if there were no refunds.
pub data Cover {
  contract: Contract,
  due: Amount,  // what it was promised, less what it has been paid
  covered: Amount,
  shortfall: Amount,
  displaced: Amount,    // what it gets less from some settlements
  replacement: Amount,  // what it gets more from others
  overpaid: Amount,     // what it has been paid beyond its promise, which isn't taken back
}

// A contract's rank is its position in `covers`.
pub type Statement {
  pub readonly merchant: Name,
  pub readonly settlements: List<Settlement>,  // those that are still to come
  pub readonly covers: List<Cover>,
  pub readonly unrecovered_refunds: Amount,  // refunds that no settlement could bear
  kept_without_refunds: List<Amount>,        // each `merchant_keeps`, had there been no refunds
  internal readonly past: List<Settlement>,  // those before today, which aren't divided
}
  // **Once each.** Settlements are in order of date and then network, so none is listed twice. Each
  // has at most one payment for a contract, from the most senior down, and no payment of nothing.
  claim is_in_order(@past + @settlements)
  claim every settlement in @settlements { pays_each_once(settlement.payments) }

  // **To the cent.** Refunds, payments and the merchant's part add up to each settlement.
  claim every settlement in @settlements { settlement.adds_up() }

  // **Only what it names.** Each payment goes to the payee of a contract that reaches it.
  claim every cover in @covers { cover.contract.merchant == @merchant }
  claim every settlement in @settlements {
    every payment in settlement.payments { is_under_contract(payment, settlement, @covers) }
  }

  // **No more than promised.** A contract's payments and its shortfall add up to what it's due.
  claim every cover in @covers {
    promised = promised_to(cover.contract, opening_pots(@past + @settlements))
    cover.due.units == max(promised - (cover.contract.paid else 0).units, 0)
      and cover.overpaid.units == max((cover.contract.paid else 0).units - promised, 0)
      and cover.covered.units + cover.shortfall.units == cover.due.units
  }
  claim every rank, cover in @covers { cover.covered.units == total_paid(@settlements, rank) }

  // **Nobody is paid twice.** What a payee has had, is to get and lacks add up to its promise. If
  // it has had more than that, it gets nothing and lacks nothing.
  claim every rank, cover in @covers {
    had = (cover.contract.paid else 0).units
    had + total_paid(@settlements, rank) + cover.shortfall.units
      == max(promised_to(cover.contract, opening_pots(@past + @settlements)), had)
  }

  // **Seniors first.** Contracts rank in order of registration, and none is short while the
  // merchant or a junior contract gets money that it reaches.
  claim every junior in 0..@covers.size {
    every senior in 0..junior {
      @covers[senior].contract.registered <= @covers[junior].contract.registered
    }
  }
  claim every rank, cover in @covers {
    every settlement in @settlements {
      if cover.shortfall > 0 and cover.contract.reaches(settlement.network, settlement.date) {
        ends_at(settlement, rank)
      }
    }
  }

  // **From where.** Each contract gets just what the rule of division allots it in each settlement:
  // its share until it has what it's due, and any rest from the earliest ones.
  claim follows_division(@settlements, debts_of(@covers))

  // **What refunds moved.** Displaced and replacement cover compare a contract's payments with what
  // the same rule would allot it if there were no refunds.
  claim reports_moves(@covers, opening_pots(@settlements))

  // **Refunds help nobody.** Neither a contract nor the merchant is better off for them.
  claim every cover in @covers { cover.replacement <= cover.displaced }
  claim @kept_without_refunds.size == @settlements.size
  claim every at, settlement in @settlements {
    settlement.merchant_keeps <= @kept_without_refunds[at]
  }
  claim every at, pot in left_by(debts_of(@covers), unrefunded(opening_pots(@settlements))) {
    @kept_without_refunds[at].units == pot.left
  }

  // So that no sum of these settlements' parts can overflow, even with what a contract has earned.
  claim total_expected(@past) + total_expected(@settlements) <= Int.max_value()
  claim every cover in @covers {
    promised_to(cover.contract, opening_pots(@past + @settlements)) <= Int.max_value()
  }

// Those that are past, and then those to come.
internal spec fn Statement.all_settlements(self) -> [Settlement] { @past + @settlements }

// Those that closing on this date takes out of the book.
internal spec fn Statement.closed_by(self, date: Date) -> [Settlement] {
  @past + @settlements.filter(settlement => settlement.date < date)
}

// Whether it lists just the settlements that are dated today or later, or all of them if there's no
// such day.
internal spec fn Statement.is_as_of(self, today: Date?) -> Bool {
  if today is some(day) {
    (every settlement in @past { settlement.date < day })
      and every settlement in @settlements { settlement.date >= day }
  } else {
    @past.is_empty()
  }
}

// Its contracts, from the most senior down.
pub spec fn Statement.contracts(self) -> [Contract] { @covers.map(cover => cover.contract) }

// The same, each with what it's due.
internal spec fn Statement.debts(self) -> [Debt] { debts_of(@covers) }

// How many of its settlements are past.
pub spec fn past_count(statement: Statement) -> Int {
  statement.all_settlements().size - statement.settlements.size
}

// The cents that the contract of this rank was promised.
pub spec fn promise_at(statement: Statement, rank: Int) -> Int {
  require 0 <= rank < statement.covers.size

  promised_to(statement.covers[rank].contract, opening_pots(statement.all_settlements()))
}

spec fn debts_of(covers: [Cover]) -> [Debt] {
  covers.map(cover => Debt { contract: cover.contract, due: cover.due })
}

spec fn follows_division(settlements: [Settlement], ranked: [Debt]) -> Bool {
  opaque

  pots = opening_pots(settlements)
  every at, settlement in settlements {
    settlement.merchant_keeps.units == left_by(ranked, pots)[at].left
      and every rank in 0..ranked.size {
        settlement.paid_to(rank) == allotted(ranked, rank, pots)[at]
      }
  }
}

spec fn reports_moves(covers: [Cover], pots: [Pot]) -> Bool {
  opaque

  every rank, cover in covers {
    with_refunds = allotted(debts_of(covers), rank, pots)
    without_refunds = allotted(debts_of(covers), rank, unrefunded(pots))
    cover.displaced.units == total_fall(without_refunds, with_refunds)
      and cover.replacement.units == total_fall(with_refunds, without_refunds)
  }
}

// By how much `after` is less than `before`, in just the places where it is.
spec fn total_fall(before: [Int], after: [Int]) -> Int {
  require before.size == after.size

  range_list(0, before.size).sum(at => max(before[at] - after[at], 0))
}

spec fn cents(amounts: [Amount]) -> [Int] { amounts.map(amount => amount.units) }

spec fn pays_each_once(payments: [Payment]) -> Bool {
  every later, payment in payments {
    payment.amount > 0 and every earlier in 0..later { payments[earlier].rank < payment.rank }
  }
}

spec fn is_under_contract(payment: Payment, settlement: Settlement, covers: [Cover]) -> Bool {
  covers.get(payment.rank) is some(cover)
    and payment.contract == cover.contract.id
    and payment.payee == cover.contract.payee
    and cover.contract.reaches(settlement.network, settlement.date)
}

// Nothing of this settlement goes to the merchant, or to a contract that's junior to `rank`.
spec fn ends_at(settlement: Settlement, rank: Int) -> Bool {
  settlement.merchant_keeps == 0 and every payment in settlement.payments { payment.rank <= rank }
}

// The cents that the merchant keeps of the settlements that this contract reaches.
pub spec fn free_for(contract: Contract, settlements: [Settlement]) -> Int {
  settlements.sum(settlement => if contract.reaches(settlement.network, settlement.date) {
    settlement.merchant_keeps.units
  } else {
    0
  })
}

// A statement with no contracts yet, so that the merchant keeps all that isn't refunded.
internal fn Statement.new(
  merchant: Name,
  supplies: [Supply],
  unrecovered_refunds: Amount,
  today: Date?,
) -> Statement {
  proved require supplies.sum(supply => supply.expected.units) <= Int.max_value()
  proved require every later in 0..supplies.size {
    every earlier in 0..later { comes_before(supplies[earlier], supplies[later]) }
  }

  claim result.is_as_of(today) and result.covers.is_empty()
  claim result.merchant == merchant and result.unrecovered_refunds == unrecovered_refunds
  claim result.all_settlements().size == supplies.size
  claim every at, settlement in result.all_settlements() {
    settlement.has_supply_of(unclaimed(supplies[at]))
  }

  first_to_come = supplies.partition_point(supply => today is some(day) and supply.date < day)
  to_come = supplies[first_to_come..]
  Statement {
    merchant,
    settlements: to_come.map(supply => unclaimed(supply)),
    covers: [],
    unrecovered_refunds,
    kept_without_refunds: to_come.map(supply => supply.expected),
    past: supplies[..first_to_come].map(supply => unclaimed(supply)),
  }
}

fn unclaimed(supply: Supply) -> Settlement {
  Settlement {
    date: supply.date,
    network: supply.network,
    expected: supply.expected,
    refunded: supply.refunded,
    payments: [],
    merchant_keeps: supply.expected - supply.refunded,
  }
}

// The settlements that are still to come, but will have been made by this date.
internal fn Statement.made_before(self, date: Date) -> [Settlement] {
  claim result == @settlements.filter(settlement => settlement.date < date)
  claim result.is_prefix_of(@settlements)

  proof earlier_come_first(@settlements, date)
  @settlements[..@settlements.partition_point(settlement => settlement.date < date)]
}

// What the merchant can still promise in all. Each settlement's `merchant_keeps` says where it is.
pub fn Statement.can_promise(self) -> Amount {
  claim result.units == @settlements.sum(settlement => settlement.merchant_keeps.units)

  prove every settlement in @settlements { settlement.merchant_keeps <= settlement.expected }
  prove @settlements.sum(settlement => settlement.merchant_keeps.units)
    <= total_expected(@settlements)
  @settlements.sum(settlement => settlement.merchant_keeps)
}

// Covers a contract that's junior to all those so far, out of what the merchant was to keep.
internal fn Statement.add(edit self, contract: Contract) {
  require contract.merchant == @merchant
  require @covers.is_empty() or @covers[@covers.size - 1].contract.registered <= contract.registered

  claim succeeds == (promised_to(contract, opening_pots(old @all_settlements())) <= Int.max_value())

  // **Juniors don't matter.** Every senior contract keeps its cover, and each of its payments.
  claim if succeeds {
    @covers.size == old @covers.size + 1
      and @covers[..old @covers.size] == old @covers
      and @covers[old @covers.size].contract == contract
  }

  claim @merchant == old @merchant and @unrecovered_refunds == old @unrecovered_refunds
  claim @past == old @past and @settlements.size == old @settlements.size
  claim every at, settlement in @settlements {
    settlement.has_supply_of((old @settlements)[at])
      and (old @settlements)[at].payments.is_prefix_of(settlement.payments)
  }

  // **Free money is really there.** The new contract gets all that the merchant was to keep of the
  // settlements that it reaches, up to what it's due.
  claim if succeeds {
    @covers[old @covers.size].covered.units
      == min(@covers[old @covers.size].due.units, free_for(contract, old @settlements))
  }

  // **Juniors bear refunds first.** Refunds only cut what the new contract gets of a settlement if
  // they leave nothing of it for the merchant, and so nothing for any contract that's added later.
  claim every at, settlement in @settlements {
    paid = (old @settlements)[at].merchant_keeps.units - settlement.merchant_keeps.units
    paid_without_refunds = (old @kept_without_refunds)[at].units - @kept_without_refunds[at].units
    paid >= paid_without_refunds or settlement.merchant_keeps == 0
  }

  demand = Demand.of(contract, @past, @settlements)
  left = @settlements.map(settlement => settlement.merchant_keeps)
  amounts = demand.draw(left)
  without_refunds = demand.draw(@kept_without_refunds)
  proof {
    nothing_is_paid_yet(self)
    draws_follow_division(self, contract, demand, left)
    draws_what_is_free(contract, @settlements, amounts)
    refunds_fall_on_juniors(demand, @kept_without_refunds, left)
  }

  rank = @covers.size
  cover = cover_for(contract, demand, amounts, without_refunds)
  pay_each(edit @settlements, rank, contract, amounts)
  for at, edit kept in @kept_without_refunds { kept -= without_refunds[at] }
  proof {
    prove cover.covered.units == total_paid(@settlements, rank)
    prove opening_pots(@past + @settlements) == opening_pots(old @all_settlements())
    still_follows_division(old @settlements, @settlements, @covers, cover, rank, amounts)
    still_reports_moves(@covers, cover, opening_pots(@settlements))
  }

  @covers.push(cover)
}

// `amounts` is what the contract draws from each settlement, and `without_refunds` what it would.
fn cover_for(
  contract: Contract,
  demand: Demand,
  amounts: [Amount],
  without_refunds: [Amount],
) -> Cover {
  proved require amounts.size == without_refunds.size
  proved require amounts.sum(amount => amount.units) <= demand.due.units
  proved require without_refunds.sum(amount => amount.units) <= demand.due.units
  claim result.contract == contract
    and result.due == demand.due
    and result.overpaid == demand.overpaid
  claim result.covered.units == amounts.sum(amount => amount.units)
  claim result.covered.units + result.shortfall.units == demand.due.units

  covered = amounts.sum()
  (displaced, replacement) = differences(without_refunds, amounts)
  Cover {
    contract,
    due: demand.due,
    covered,
    shortfall: demand.due - covered,
    displaced,
    replacement,
    overpaid: demand.overpaid,
  }
}

// Returns the total of the amounts' falls, and the total of their rises.
fn differences(before: [Amount], after: [Amount]) -> (Amount, Amount) {
  require before.size == after.size
  proved require before.sum(amount => amount.units) <= Int.max_value()
  proved require after.sum(amount => amount.units) <= Int.max_value()
  claim result.0.units == total_fall(cents(before), cents(after))
  claim result.1.units == total_fall(cents(after), cents(before))
  claim result.0.units - result.1.units
    == before.sum(amount => amount.units) - after.sum(amount => amount.units)

  var falls: Amount = 0, rises: Amount = 0
  for at, was in before {
    // Each total is exact for the amounts so far.
    invariant falls.units == range_list(0, at).sum(i => max(before[i].units - after[i].units, 0))
    invariant rises.units == range_list(0, at).sum(i => max(after[i].units - before[i].units, 0))
    invariant falls.units <= before[..at].sum(amount => amount.units)
    invariant rises.units <= after[..at].sum(amount => amount.units)

    if after[at] < was { falls += was - after[at] } else { rises += after[at] - was }
  }

  (falls, rises)
}

fn pay_each(edit settlements: List<Settlement>, rank: Size, contract: Contract, amounts: [Amount]) {
  proved require amounts.size == settlements.size
  proved require every at, amount in amounts { amount <= settlements[at].merchant_keeps }
  claim settlements.size == old settlements.size
  claim every at, settlement in settlements {
    settlement.is_after_paying((old settlements)[at], rank, contract, amounts[at])
  }

  claim total_expected(settlements) == total_expected(old settlements)
  claim opening_pots(settlements) == opening_pots(old settlements)
  claim every other: Size {
    total_paid(settlements, other)
      == total_paid(old settlements, other)
        + if other == rank { amounts.sum(amount => amount.units) } else { 0 }
  }

  for at, amount in amounts {
    invariant every i in at..amounts.size { settlements[i] == (old settlements)[i] }
    invariant every other: Size {
      total_paid(settlements, other)
        == total_paid(old settlements, other)
          + if other == rank { amounts[..at].sum(done => done.units) } else { 0 }
    }

    settlements[at].pay(rank, contract, amount)
  }
}

// No payment has the next contract's rank.
proof fn nothing_is_paid_yet(statement: Statement) {
  claim every settlement in statement.settlements { settlement.paid_to(statement.covers.size) == 0 }
  claim total_paid(statement.settlements, statement.covers.size) == 0
}

// The next contract draws what the rule of division says, both with refunds and without them.
proof fn draws_follow_division(
  statement: Statement,
  contract: Contract,
  demand: Demand,
  left: [Amount],
) {
  spec ranked = statement.debts()
  spec debt = Debt { contract, due: demand.due }
  spec pots = opening_pots(statement.settlements)
  spec kept = statement.kept_without_refunds

  require demand.is_for(contract, pots)
  require left == statement.settlements.map(settlement => settlement.merchant_keeps)

  claim if demand.draw(left) returns amounts {
    cents(amounts) == drawn(debt, left_by(ranked, pots))
  }

  claim if demand.draw(kept) returns amounts {
    cents(amounts) == drawn(debt, left_by(ranked, unrefunded(pots)))
  }

  claim every at, pot in left_by(ranked + [debt], unrefunded(pots)) {
    pot.left == kept[at].units - drawn(debt, left_by(ranked, unrefunded(pots)))[at]
  }

  draws_by_the_rule(demand, contract, pots, left_by(ranked, pots), left)
  draws_by_the_rule(demand, contract, pots, left_by(ranked, unrefunded(pots)), kept)
}

proof fn draws_what_is_free(contract: Contract, settlements: [Settlement], amounts: [Amount]) {
  require amounts.size == settlements.size
  require every at, settlement in settlements {
    amounts[at] <= settlement.merchant_keeps
      and (amounts[at] == 0 or contract.reaches(settlement.network, settlement.date))
  }

  claim amounts.sum(amount => amount.units) <= free_for(contract, settlements)
  claim if every at, settlement in settlements {
    amounts[at] == settlement.merchant_keeps
      or not contract.reaches(settlement.network, settlement.date)
  } {
    amounts.sum(amount => amount.units) == free_for(contract, settlements)
  }
}

proof fn still_follows_division(
  earlier: [Settlement],
  settlements: [Settlement],
  covers: [Cover],
  cover: Cover,
  rank: Size,
  amounts: [Amount],
) {
  spec ranked = debts_of(covers)
  spec debt = Debt { contract: cover.contract, due: cover.due }
  spec pots = opening_pots(earlier)

  require follows_division(earlier, ranked), rank == covers.size
  require settlements.size == earlier.size,
    amounts.size == earlier.size,
    opening_pots(settlements) == pots
  require every at, amount in amounts { amount.units == drawn(debt, left_by(ranked, pots))[at] }
  require every at, settlement in settlements {
    earlier[at].paid_to(rank) == 0
      and settlement.is_after_paying(earlier[at], rank, cover.contract, amounts[at])
  }

  claim follows_division(settlements, ranked + [debt])

  one_more_contract(ranked, debt, pots)
  prove every at, settlement in settlements {
    settlement.paid_to(rank) == amounts[at].units
      and every senior in 0..rank { settlement.paid_to(senior) == earlier[at].paid_to(senior) }
  }
}

proof fn still_reports_moves(covers: [Cover], cover: Cover, pots: [Pot]) {
  spec ranked = debts_of(covers)
  spec debt = Debt { contract: cover.contract, due: cover.due }
  spec with_refunds = drawn(debt, left_by(ranked, pots))
  spec without_refunds = drawn(debt, left_by(ranked, unrefunded(pots)))

  require reports_moves(covers, pots)
  require cover.displaced.units == total_fall(without_refunds, with_refunds)
  require cover.replacement.units == total_fall(with_refunds, without_refunds)

  claim reports_moves(covers + [cover], pots)
  claim debts_of(covers + [cover]) == ranked + [debt]

  prove debts_of(covers + [cover]) == ranked + [debt]
  one_more_contract(ranked, debt, pots)
  one_more_contract(ranked, debt, unrefunded(pots))
}
