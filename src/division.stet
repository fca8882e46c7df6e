// The rule for dividing settlements among contracts, to the cent. Nothing here runs: a Statement is
// proved to follow it.
import time { Date }
import ./books { Amount, Contract, Name }
import ./settlements { Settlement }

// A settlement partway through its division. `left` is the cents that nobody has taken yet.
pub spec data Pot { date: Date, network: Name, expected: Amount, left: Int }

// A contract, and what it's still to get from the settlements that are being divided.
pub spec data Debt { contract: Contract, due: Amount }

// A settlement once its refunds are taken out, and before any contract has drawn on it.
pub spec fn opening_pot(settlement: Settlement) -> Pot {
  Pot {
    date: settlement.date,
    network: settlement.network,
    expected: settlement.expected,
    left: settlement.expected.units - settlement.refunded.units,
  }
}

pub spec fn opening_pots(settlements: [Settlement]) -> [Pot] {
  settlements.map(settlement => opening_pot(settlement))
}

// The same, had there been no refunds.
pub spec fn unrefunded(pots: [Pot]) -> [Pot] {
  claim are_same_settlements(result, pots)

  pots.map(pot => Pot { ..pot, left: pot.expected.units })
}

// Whether the two lists differ only in what's left.
pub spec fn are_same_settlements(pots: [Pot], others: [Pot]) -> Bool {
  pots.size == others.size and every at, pot in pots {
    pot.date == others[at].date
      and pot.network == others[at].network
      and pot.expected == others[at].expected
  }
}

// The cents that a contract's percentage comes to in one settlement. A fixed sum has no such share.
// A Percent's units are millionths of the whole.
pub spec fn share_in(contract: Contract, pot: Pot) -> Int {
  match contract.promise {
    :percent(percent) if contract.reaches(pot.network, pot.date) =>
      pot.expected.units * percent.units / 1_000_000
    else => 0
  }
}

// The cents that a contract was promised. `pots` has the past settlements too, unless they're
// closed.
pub spec fn promised_to(contract: Contract, pots: [Pot]) -> Int {
  match contract.promise {
    :fixed(sum) => sum.units
    :percent(_) => (contract.earned else 0).units + pots.sum(pot => share_in(contract, pot))
  }
}

// As much of the contract's share as is left.
pub spec fn own_part(contract: Contract, pot: Pot) -> Int { min(share_in(contract, pot), pot.left) }

// What else it may draw there.
pub spec fn spare(contract: Contract, pot: Pot) -> Int {
  if contract.reaches(pot.network, pot.date) { pot.left - own_part(contract, pot) } else { 0 }
}

// What it's still due once it has its own part of the pots before `at`.
pub spec fn still_due(debt: Debt, pots: [Pot], at: Int) -> Int {
  require 0 <= at <= pots.size

  debt.due.units - pots[..at].sum(pot => own_part(debt.contract, pot))
}

// What it lacks once it has its own part of every pot, and all that's spare in those before `at`.
pub spec fn lacking(debt: Debt, pots: [Pot], at: Int) -> Int {
  require 0 <= at <= pots.size

  debt.due.units
    - pots.sum(pot => own_part(debt.contract, pot))
    - pots[..at].sum(pot => spare(debt.contract, pot))
}

// The cents that a contract takes from each pot: its own part, until it has what it's due, and
// whatever it still lacks from the earliest ones that it reaches.
pub spec fn drawn(debt: Debt, pots: [Pot]) -> [Int] {
  opaque

  claim result.size == pots.size

  range_list(0, pots.size).map(at => {
    min(own_part(debt.contract, pots[at]), max(still_due(debt, pots, at), 0))
      + min(spare(debt.contract, pots[at]), max(lacking(debt, pots, at), 0))
  })
}

// The pots once each of these contracts has drawn on them, in turn.
pub spec fn left_by(ranked: [Debt], pots: [Pot]) -> [Pot] {
  claim are_same_settlements(result, pots)

  junior = ranked.last() else return pots
  before = left_by(ranked[..ranked.size - 1], pots)
  range_list(0, before.size)
    .map(at => Pot { ..before[at], left: before[at].left - drawn(junior, before)[at] })
}

// The cents of each pot that go to the contract of this rank, which draws on what its seniors
// leave.
pub spec fn allotted(ranked: [Debt], rank: Int, pots: [Pot]) -> [Int] {
  require 0 <= rank < ranked.size
  claim result.size == pots.size

  drawn(ranked[rank], left_by(ranked[..rank], pots))
}

// One more contract at the end changes nothing for the others.
pub proof fn one_more_contract(ranked: [Debt], junior: Debt, pots: [Pot]) {
  claim every rank in 0..ranked.size {
    allotted(ranked + [junior], rank, pots) == allotted(ranked, rank, pots)
  }

  claim allotted(ranked + [junior], ranked.size, pots) == drawn(junior, left_by(ranked, pots))
  claim every at in 0..pots.size {
    left_by(ranked + [junior], pots)[at].left
      == left_by(ranked, pots)[at].left - drawn(junior, left_by(ranked, pots))[at]
  }
}

// The cents that are left where the contract may draw.
pub spec fn within_reach(contract: Contract, pots: [Pot]) -> Int {
  pots.sum(pot => if contract.reaches(pot.network, pot.date) { pot.left } else { 0 })
}

// Whether `poorer` has the same settlements as `pots`, with no more left of any and none overdrawn.
pub spec fn has_no_more(poorer: [Pot], pots: [Pot]) -> Bool {
  are_same_settlements(poorer, pots) and every at, pot in poorer { 0 <= pot.left <= pots[at].left }
}

pub proof fn draws_all_it_can(debt: Debt, pots: [Pot]) {
  require every pot in pots { pot.left >= 0 }
  claim drawn(debt, pots).sum() == min(debt.due.units, within_reach(debt.contract, pots))

  prove within_reach(debt.contract, pots)
    == pots.sum(pot => own_part(debt.contract, pot)) + pots.sum(pot => spare(debt.contract, pot))

  drawn_so_far(debt, pots, pots.size)
}

pub proof fn drawn_so_far(debt: Debt, pots: [Pot], count: Int) {
  decreases count
  require 0 <= count <= pots.size, every pot in pots { pot.left >= 0 }
  claim drawn(debt, pots)[..count].sum()
    == min(pots[..count].sum(pot => own_part(debt.contract, pot)), debt.due.units)
      + min(pots[..count].sum(pot => spare(debt.contract, pot)), max(lacking(debt, pots, 0), 0))

  if count > 0 { drawn_so_far(debt, pots, count - 1) }
}

// A contract whose share of a pot is cut short by its due takes nothing besides.
proof fn shares_come_first(debt: Debt, pots: [Pot], at: Int) {
  require 0 <= at < pots.size, every pot in pots { pot.left >= 0 }
  claim still_due(debt, pots, at) - own_part(debt.contract, pots[at]) >= lacking(debt, pots, at)
}

// With less to draw on, a contract gets no more in all, and leaves no more of any pot. It only gets
// less of one if it leaves nothing of that one.
pub proof fn draws_on_less(debt: Debt, poorer: [Pot], pots: [Pot]) {
  require has_no_more(poorer, pots)

  spec contract = debt.contract
  spec was = drawn(debt, pots)
  spec now = drawn(debt, poorer)
  claim now.sum() <= was.sum()
  claim every at, pot in poorer {
    0 <= pot.left - now[at] <= pots[at].left - was[at]
      and (now[at] >= was[at] or now[at] == pot.left)
  }

  draws_all_it_can(debt, pots)
  draws_all_it_can(debt, poorer)
  prove within_reach(contract, poorer) <= within_reach(contract, pots)
  prove every at, pot in poorer { share_in(contract, pot) == share_in(contract, pots[at]) }
  prove every at in 0..pots.size {
    still_due(debt, poorer, at) >= still_due(debt, pots, at)
      and still_due(debt, pots, at) - own_part(contract, pots[at]) >= lacking(debt, pots, at)
      and still_due(debt, poorer, at) - own_part(contract, poorer[at]) >= lacking(debt, poorer, at)
  } by {
    prove poorer[..at].sum(pot => own_part(contract, pot))
      <= pots[..at].sum(pot => own_part(contract, pot))
    shares_come_first(debt, pots, at)
    shares_come_first(debt, poorer, at)
  }

  prove every at in 0..pots.size { lacking(debt, poorer, at) >= lacking(debt, pots, at) } by {
    prove poorer[at..].sum(pot => own_part(contract, pot))
      <= pots[at..].sum(pot => own_part(contract, pot))
    prove poorer[..at].sum(pot => own_part(contract, pot) + spare(contract, pot))
      <= pots[..at].sum(pot => own_part(contract, pot) + spare(contract, pot))
  }
}

pub proof fn all_leave_less(ranked: [Debt], poorer: [Pot], pots: [Pot]) {
  require has_no_more(poorer, pots)
  claim has_no_more(left_by(ranked, poorer), left_by(ranked, pots))

  if ranked.last() is some(junior) {
    spec seniors = ranked[..ranked.size - 1]
    all_leave_less(seniors, poorer, pots)
    draws_on_less(junior, left_by(seniors, poorer), left_by(seniors, pots))
  }
}

// Contracts only ever take from a pot.
pub proof fn juniors_leave_less(ranked: [Debt], count: Int, pots: [Pot]) {
  require 0 <= count <= ranked.size, every pot in pots { pot.left >= 0 }
  claim has_no_more(left_by(ranked, pots), left_by(ranked[..count], pots))

  all_leave_less(ranked, pots, pots)
  if count < ranked.size {
    spec seniors = ranked[..ranked.size - 1]
    juniors_leave_less(seniors, count, pots)
    prove seniors[..count] == ranked[..count]
  } else {
    prove ranked[..count] == ranked
  }
}

// If a contract empties a pot, then nothing of it goes to a junior one or to the merchant.
pub proof fn nothing_for_juniors(ranked: [Debt], rank: Int, pots: [Pot], at: Int) {
  require 0 <= rank < ranked.size, 0 <= at < pots.size, every pot in pots { pot.left >= 0 }
  require allotted(ranked, rank, pots)[at] == left_by(ranked[..rank], pots)[at].left
  claim left_by(ranked, pots)[at].left == 0
  claim every junior in rank + 1..ranked.size { allotted(ranked, junior, pots)[at] == 0 } by {
    juniors_leave_less(ranked[..junior], rank + 1, pots)
    prove ranked[..junior][..rank + 1] == ranked[..rank + 1]
  }

  one_more_contract(ranked[..rank], ranked[rank], pots)
  prove ranked[..rank] + [ranked[rank]] == ranked[..rank + 1]
  juniors_leave_less(ranked, rank + 1, pots)
}
