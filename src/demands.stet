// What one contract is due from its merchant's settlements, and how much it draws from each.
import ./books { Amount, Contract, Percent }
import ./division {
  Debt, Pot, are_same_settlements, drawn, opening_pot, opening_pots, promised_to, share_in,
}
import ./settlements { Settlement, total_expected }

// A Percent has four places, so its units are millionths of the whole.
const units_in_100_percent = 1_000_000

fn percent_of(amount: Amount, percent: Percent) -> Amount {
  claim result.units == amount.units * percent.units / 1_000_000
  claim result <= amount

  amount.mul_div(percent.units, units_in_100_percent, :down)
    else panic("a share is at most the whole amount")
}

// `shares` has the contract's share of each settlement to come, or none where it may not draw.
pub type Demand {
  pub readonly due: Amount,
  pub readonly overpaid: Amount = 0,
  pub readonly shares: List<Amount?>,
}

pub spec fn Demand.is_for(self, contract: Contract, pots: [Pot]) -> Bool {
  @shares.size == pots.size and every at, pot in pots {
    (@shares[at] is not none) == contract.reaches(pot.network, pot.date)
      and (@shares[at] else 0).units == share_in(contract, pot)
  }
}

// A percentage's promise comes to more than an Amount can hold.
pub data PromiseTooLarge {}

pub fn Demand.of(contract: Contract, past: [Settlement], to_come: [Settlement]) -> Demand {
  spec exact = promised_to(contract, opening_pots(past + to_come))

  proved require total_expected(past) + total_expected(to_come) <= Int.max_value()
  claim succeeds == (exact <= Int.max_value())
  claim if succeeds {
    result.is_for(contract, opening_pots(to_come))
      and (result.due == 0 or result.overpaid == 0)
      and result.due.units - result.overpaid.units == exact - (contract.paid else 0).units
  }

  shares = to_come.map(settlement => share_of(contract, settlement))
  prove shares.sum(share => (share else 0).units) <= total_expected(to_come)
  prove shares.sum(share => (share else 0).units)
    == opening_pots(to_come).sum(pot => share_in(contract, pot))
  promised: Amount = match contract.promise {
    :fixed(sum) => sum
    :percent(_) => {
      in_book = total_shares(contract, past) + shares.sum(share => share else 0)
      in_book.checked_add(contract.earned else 0) else fail PromiseTooLarge {}
    }
  }

  paid: Amount = contract.paid else 0
  Demand { due: max(promised - paid, 0), overpaid: max(paid - promised, 0), shares }
}

pub fn total_shares(contract: Contract, settlements: [Settlement]) -> Amount {
  proved require total_expected(settlements) <= Int.max_value()
  claim result.units == opening_pots(settlements).sum(pot => share_in(contract, pot))
  claim result.units <= total_expected(settlements)

  prove settlements.sum(settlement => (share_of(contract, settlement) else 0).units)
    <= total_expected(settlements)
  settlements.sum(settlement => share_of(contract, settlement) else 0)
}

fn share_of(contract: Contract, settlement: Settlement) -> Amount? {
  claim (result is not none) == contract.reaches(settlement.network, settlement.date)
  claim (result else 0).units == share_in(contract, opening_pot(settlement))
  claim (result else 0) <= settlement.expected

  if not contract.reaches(settlement.network, settlement.date) { return none }
  match contract.promise {
    :fixed(_) => 0
    :percent(percent) => percent_of(settlement.expected, percent)
  }
}

// As much of the contract's share of a settlement as is left.
pub spec fn Demand.own_part(self, left: [Amount], at: Int) -> Int {
  claim result >= 0

  if @shares.get(at) is some(some(share)) and left.get(at) is some(there) {
    min(share.units, there.units)
  } else {
    0
  }
}

// What else the contract could draw from that settlement.
pub spec fn Demand.spare(self, left: [Amount], at: Int) -> Int {
  claim result >= 0

  if @shares.get(at) is some(some(share)) and left.get(at) is some(there) {
    max(there.units - share.units, 0)
  } else {
    0
  }
}

// What the contract is still due once it has its own part of the settlements before `at`.
pub spec fn Demand.still_due(self, left: [Amount], at: Int) -> Int {
  @due.units - range_list(0, at).sum(i => @own_part(left, i))
}

// What the contract lacks once it has its own part of every settlement, and all that's spare in
// those before `at`.
pub spec fn Demand.lacking(self, left: [Amount], at: Int) -> Int {
  @still_due(left, left.size) - range_list(0, at).sum(i => @spare(left, i))
}

spec fn Demand.taken(self, left: [Amount], at: Int) -> Int {
  min(@own_part(left, at), max(@still_due(left, at), 0))
    + min(@spare(left, at), max(@lacking(left, at), 0))
}

// Returns how much the contract draws from each settlement, given what refunds and senior contracts
// have left of it. It takes its own shares first, until it has what it's due, and then whatever it
// still lacks from the earliest settlements that it reaches. That second pass covers fixed sums and
// arrears, and finds replacement cover.
pub fn Demand.draw(self, left: [Amount]) -> List<Amount> {
  require left.size == @shares.size
  claim result.size == left.size
  claim every at, amount in result { amount.units == @taken(left, at) }

  // It takes no more than is there, nothing that it may not, and no more than it's due.
  claim every at, amount in result {
    amount <= left[at] and (amount == 0 or @shares[at] is not none)
  }

  claim result.sum(amount => amount.units) <= @due.units

  // It only goes short once it has emptied every settlement that it reaches.
  claim if result.sum(amount => amount.units) < @due.units {
    every at, amount in result { amount == left[at] or @shares[at] is none }
  }

  var own_parts = List<Amount>(), lacking: Amount = @due
  for at, there in left {
    invariant own_parts.size == at and lacking.units == max(@still_due(left, at), 0)
    invariant own_parts.sum(part => part.units) + lacking.units == @due.units
    invariant every i, part in own_parts {
      part.units == min(@own_part(left, i), max(@still_due(left, i), 0))
    }

    own_part: Amount = min(min(@shares[at] else 0, there), lacking)
    own_parts.push(own_part)
    lacking -= own_part
  }

  // A share is only cut short if the contract lacks nothing.
  prove every at in 0..left.size {
    @still_due(left, at) - @own_part(left, at) >= @still_due(left, left.size)
  }

  var amounts = List<Amount>()
  for at, own_part in own_parts {
    invariant amounts.size == at
    invariant lacking.units == max(@lacking(left, at), 0)
    invariant amounts.sum(amount => amount.units)
        + own_parts[at..].sum(part => part.units)
        + lacking.units
      == @due.units
    invariant every i, amount in amounts { amount.units == @taken(left, i) }
    invariant lacking == 0 or every i, amount in amounts { amount == left[i] or @shares[i] is none }

    extra: Amount = if @shares[at] is none { 0 } else { min(left[at] - own_part, lacking) }
    amounts.push(own_part + extra)
    lacking -= extra
  }

  amounts
}

// `draw` follows the rule of division.stet, whatever is left of the settlements.
pub proof fn draws_by_the_rule(
  demand: Demand,
  contract: Contract,
  opening: [Pot],
  pots: [Pot],
  left: [Amount],
) {
  spec debt = Debt { contract, due: demand.due }

  require demand.is_for(contract, opening), are_same_settlements(pots, opening)
  require left.size == pots.size and every at, pot in pots { pot.left == left[at].units }

  claim if demand.draw(left) returns amounts {
    every at, amount in amounts { amount.units == drawn(debt, pots)[at] }
  }

  prove every at, pot in pots {
    demand.own_part(left, at) == division.own_part(contract, pot)
      and demand.spare(left, at) == division.spare(contract, pot)
  }

  prove every at in 0..pots.size { demand.lacking(left, at) == division.lacking(debt, pots, at) }
}

// Compares what a contract draws before and after refunds have shrunk what's left for it.
pub proof fn refunds_fall_on_juniors(demand: Demand, before: [Amount], after: [Amount]) {
  require before.size == demand.shares.size and after.size == before.size
  require every at in 0..before.size { after[at] <= before[at] }

  // The contract gets no more in all.
  claim if demand.draw(before) returns was and demand.draw(after) returns now {
    now.sum(amount => amount.units) <= was.sum(amount => amount.units)
  }

  // It leaves no more of any settlement to those below it, and it only gets less of one if it
  // leaves them nothing of that one.
  claim if demand.draw(before) returns was and demand.draw(after) returns now {
    every at in 0..before.size {
      after[at].units - now[at].units <= before[at].units - was[at].units
        and (now[at] >= was[at] or now[at] == after[at])
    }
  }

  // With less to draw on, the contract lacks at least as much when it comes to each settlement.
  prove every at in 0..before.size { demand.lacking(after, at) >= demand.lacking(before, at) }
}
