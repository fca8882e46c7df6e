// The rule for dividing settlements among contracts, to the cent. Nothing here runs: a Statement is
// proved to follow it.
import time { Date }
import ./books { Amount, Contract, Name }
import ./settlements { Settlement }

// A settlement partway through its division. `left` is the cents that nobody has taken yet.
pub spec data Pot { date: Date, network: Name, expected: Amount, left: Int }

// A settlement once its refunds are taken out, and before any contract has drawn on it.
pub spec fn opening_pot(settlement: Settlement) -> Pot {
  Pot {
    date: settlement.date,
    network: settlement.network,
    expected: settlement.expected,
    left: settlement.expected.units - settlement.refunded.units,
  }
}

pub spec fn opening_pots(settlements: [Settlement]) -> [Pot] {
  settlements.map(settlement => opening_pot(settlement))
}

// The same, had there been no refunds.
pub spec fn unrefunded(pots: [Pot]) -> [Pot] {
  claim are_same_settlements(result, pots)

  pots.map(pot => Pot { ..pot, left: pot.expected.units })
}

// Whether the two lists differ only in what's left.
pub spec fn are_same_settlements(pots: [Pot], others: [Pot]) -> Bool {
  pots.size == others.size and every at, pot in pots {
    pot.date == others[at].date
      and pot.network == others[at].network
      and pot.expected == others[at].expected
  }
}

// The cents that a contract's percentage comes to in one settlement. A fixed sum has no such share.
pub spec fn share_in(contract: Contract, pot: Pot) -> Int {
  match contract.promise {
    :percent(percent) if contract.reaches(pot.network, pot.date) =>
      pot.expected.units * percent.units / 1_000_000
    else => 0
  }
}

// The cents that a contract was promised.
pub spec fn due_to(contract: Contract, pots: [Pot]) -> Int {
  match contract.promise {
    :fixed(sum) => sum.units
    :percent(_) => pots.sum(pot => share_in(contract, pot))
  }
}

// As much of the contract's share as is left.
pub spec fn own_part(contract: Contract, pot: Pot) -> Int { min(share_in(contract, pot), pot.left) }

// What else it may draw there.
pub spec fn spare(contract: Contract, pot: Pot) -> Int {
  if contract.reaches(pot.network, pot.date) { pot.left - own_part(contract, pot) } else { 0 }
}

// What it lacks once it has its own part of every pot, and all that's spare in those before `at`.
pub spec fn lacking(contract: Contract, pots: [Pot], at: Int) -> Int {
  require 0 <= at <= pots.size

  due_to(contract, pots)
    - pots.sum(pot => own_part(contract, pot))
    - pots[..at].sum(pot => spare(contract, pot))
}

// The cents that a contract takes from each pot: its own part, and whatever it still lacks from the
// earliest ones that it reaches.
pub spec fn drawn(contract: Contract, pots: [Pot]) -> [Int] {
  opaque

  claim result.size == pots.size

  range_list(0, pots.size).map(at => {
    own_part(contract, pots[at])
      + min(spare(contract, pots[at]), max(lacking(contract, pots, at), 0))
  })
}

// The pots once each of these contracts has drawn on them, in turn.
pub spec fn left_by(ranked: [Contract], pots: [Pot]) -> [Pot] {
  claim are_same_settlements(result, pots)

  junior = ranked.last() else return pots
  before = left_by(ranked[..ranked.size - 1], pots)
  range_list(0, before.size)
    .map(at => Pot { ..before[at], left: before[at].left - drawn(junior, before)[at] })
}

// The cents of each pot that go to the contract of this rank, which draws on what its seniors
// leave.
pub spec fn allotted(ranked: [Contract], rank: Int, pots: [Pot]) -> [Int] {
  require 0 <= rank < ranked.size
  claim result.size == pots.size

  drawn(ranked[rank], left_by(ranked[..rank], pots))
}

pub proof fn due_ignores_what_is_left(contract: Contract, pots: [Pot], others: [Pot]) {
  require are_same_settlements(pots, others)
  claim due_to(contract, pots) == due_to(contract, others)
}

// One more contract at the end changes nothing for the others.
pub proof fn one_more_contract(ranked: [Contract], junior: Contract, pots: [Pot]) {
  claim every rank in 0..ranked.size {
    allotted(ranked + [junior], rank, pots) == allotted(ranked, rank, pots)
  }

  claim allotted(ranked + [junior], ranked.size, pots) == drawn(junior, left_by(ranked, pots))
  claim every at in 0..pots.size {
    left_by(ranked + [junior], pots)[at].left
      == left_by(ranked, pots)[at].left - drawn(junior, left_by(ranked, pots))[at]
  }

  prove every rank in 0..=ranked.size { (ranked + [junior])[..rank] == ranked[..rank] }
}
