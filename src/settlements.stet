// One settlement, and who gets what of it.
import time { Date }
import ./books { Amount, Contract, Name }

// An instruction to pay part of a settlement to a contract's payee. `rank` is the contract's place
// among its merchant's contracts, where 0 is the most senior.
pub data Payment { rank: Size, contract: Name, payee: Name, amount: Amount }

// How all that one network settles on one date is divided.
pub data Settlement {
  date: Date,
  network: Name,
  expected: Amount,
  refunded: Amount,
  payments: List<Payment>,
  merchant_keeps: Amount,  // This is also what the merchant can still promise of it.
}

// The cents that it pays to the contract of this rank.
pub spec fn Settlement.paid_to(self, rank: Int) -> Int {
  @payments.sum(payment => if payment.rank == rank { payment.amount.units } else { 0 })
}

pub spec fn total_paid(settlements: [Settlement], rank: Int) -> Int {
  settlements.sum(settlement => settlement.paid_to(rank))
}

pub spec fn total_expected(settlements: [Settlement]) -> Int {
  settlements.sum(settlement => settlement.expected.units)
}

// The cents of refunds that these settlements bear on one network.
pub spec fn borne_by(settlements: [Settlement], network: Str) -> Int {
  settlements.sum(settlement => if settlement.network == network {
    settlement.refunded.units
  } else {
    0
  })
}

pub spec fn Settlement.comes_before(self, other: Settlement) -> Bool {
  @date < other.date or (@date == other.date and @network < other.network)
}

pub spec fn is_in_order(settlements: [Settlement]) -> Bool {
  every later in 0..settlements.size {
    every earlier in 0..later { settlements[earlier].comes_before(settlements[later]) }
  }
}

pub spec fn Settlement.adds_up(self) -> Bool {
  @expected.units
    == @refunded.units + @payments.sum(payment => payment.amount.units) + @merchant_keeps.units
}

// Whether the two differ only in who gets the money.
pub spec fn Settlement.has_supply_of(self, other: Settlement) -> Bool {
  @date == other.date
    and @network == other.network
    and @expected == other.expected
    and @refunded == other.refunded
}

// Whether the same money is expected on the same dates and networks.
pub spec fn match_before_refunds(were: [Settlement], are: [Settlement]) -> Bool {
  are.size == were.size and every at, settlement in are {
    settlement.date == were[at].date
      and settlement.network == were[at].network
      and settlement.expected == were[at].expected
  }
}

// Whether they also bear the same refunds, so that they differ only in who gets the money.
pub spec fn match_after_refunds(were: [Settlement], are: [Settlement]) -> Bool {
  are.size == were.size and every at, settlement in are { settlement.has_supply_of(were[at]) }
}

pub spec fn Settlement.is_after_paying(
  self,
  earlier: Settlement,
  rank: Size,
  contract: Contract,
  amount: Amount,
) -> Bool {
  payment = Payment { rank, contract: contract.id, payee: contract.payee, amount }
  @has_supply_of(earlier)
    and @merchant_keeps.units == earlier.merchant_keeps.units - amount.units
    and @payments == if amount == 0 { earlier.payments } else { earlier.payments + [payment] }
}

// Moves money from the merchant's part to a contract. A payment of nothing isn't listed.
internal fn Settlement.pay(edit self, rank: Size, contract: Contract, amount: Amount) {
  require amount <= @merchant_keeps
  claim @is_after_paying(old self, rank, contract, amount)

  if amount == 0 { return }
  @payments.push(Payment { rank, contract: contract.id, payee: contract.payee, amount })
  @merchant_keeps -= amount
}

// In order of date, those before some date are at the front.
pub proof fn earlier_come_first(settlements: [Settlement], date: Date) {
  spec earlier = settlements.filter(settlement => settlement.date < date)

  require every later in 0..settlements.size {
    every at in 0..later { settlements[at].date <= settlements[later].date }
  }

  claim earlier.size <= settlements.size and earlier == settlements[..earlier.size]
  claim every at, settlement in settlements { (at < earlier.size) == (settlement.date < date) }

  spec count = settlements.find_where(settlement => settlement.date >= date) else settlements.size
  filter_all(settlements[..count], settlement => settlement.date < date)
  filter_none(settlements[count..], settlement => settlement.date < date)
}
