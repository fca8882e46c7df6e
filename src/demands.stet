// What one contract is due from its merchant's settlements.
import ./books { Amount, Contract, Percent }
import ./statements { Settlement }

// The cents that a contract's percentage comes to in one settlement. A fixed sum has no such share.
pub spec fn share_in(contract: Contract, settlement: Settlement) -> Int {
  match contract.promise {
    :percent(percent) if contract.reaches(settlement.network, settlement.date) =>
      settlement.expected.units * percent.units / 1_000_000
    else => 0
  }
}

// The cents that a contract was promised.
pub spec fn due_to(contract: Contract, settlements: [Settlement]) -> Int {
  match contract.promise {
    :fixed(sum) => sum.units
    :percent(_) => settlements.sum(settlement => share_in(contract, settlement))
  }
}

fn percent_of(amount: Amount, percent: Percent) -> Amount {
  claim result.units == amount.units * percent.units / 1_000_000
  claim result <= amount

  amount.mul_div(percent.units, 1_000_000, :down) else panic("a share is at most the whole amount")
}

// `shares` has the contract's share of each settlement, or none where it may not draw.
pub type Demand { pub readonly due: Amount, pub readonly shares: List<Amount?> }
  claim @shares.sum(share => (share else 0).units) <= @due.units

pub fn Demand.of(contract: Contract, settlements: [Settlement]) -> Demand {
  claim result.due.units == due_to(contract, settlements)
  claim result.shares.size == settlements.size
  claim every at, settlement in settlements {
    (result.shares[at] is not none) == contract.reaches(settlement.network, settlement.date)
      and (result.shares[at] else 0).units == share_in(contract, settlement)
  }

  shares = settlements.map(settlement => share_of(contract, settlement))
  due = match contract.promise {
    :fixed(sum) => sum
    :percent(_) => shares.sum(share => share else 0)
  }

  Demand { due, shares }
}

fn share_of(contract: Contract, settlement: Settlement) -> Amount? {
  claim (result is not none) == contract.reaches(settlement.network, settlement.date)
  claim (result else 0).units == share_in(contract, settlement)

  if not contract.reaches(settlement.network, settlement.date) { return none }
  match contract.promise {
    :fixed(_) => 0
    :percent(percent) => percent_of(settlement.expected, percent)
  }
}
