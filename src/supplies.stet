// Works out how much there is to divide in each of one merchant's settlements.
import time { Date }
import ./books { Amount, Name, Receipt, Refund }

// All that one network settles on one date.
pub data Supply { date: Date, network: Name, expected: Amount, refunded: Amount = 0 }
  where refunded <= expected

pub spec fn expected_on(receipts: [Receipt], date: Date, network: Str) -> Int {
  receipts.sum(receipt => if receipt.date == date and receipt.network == network {
    receipt.amount.units
  } else {
    0
  })
}

pub spec fn has_receipt(receipts: [Receipt], date: Date, network: Str) -> Bool {
  any receipt in receipts { receipt.date == date and receipt.network == network }
}

pub spec fn comes_before(a: Supply, b: Supply) -> Bool {
  a.date < b.date or (a.date == b.date and a.network < b.network)
}

// Adds the receipts up into settlements, in order of date and then network.
pub fn gather(receipts: [Receipt]) -> List<Supply> {
  proved require receipts.sum(receipt => receipt.amount.units) <= Int.max_value()

  // No receipt is lost, counted twice or moved to another settlement.
  claim result.sum(supply => supply.expected.units) == receipts.sum(receipt => receipt.amount.units)
  claim every supply in result {
    supply.expected.units == expected_on(receipts, supply.date, supply.network)
  }

  // A date and a network are listed once if they have a receipt, even of nothing, and else not at
  // all.
  claim every receipt in receipts {
    any supply in result {
      supply.date == receipt.date and supply.network == receipt.network
    }
  }

  claim every supply in result { has_receipt(receipts, supply.date, supply.network) }
  claim every later in 0..result.size {
    every earlier in 0..later { comes_before(result[earlier], result[later]) }
  }

  var totals = Map<(Date, Name), Amount>()
  for at, receipt in receipts {
    invariant totals.entry_list().sum(entry => entry.value.units)
      == receipts[..at].sum(done => done.amount.units)
    invariant every key: (Date, Name) {
      (totals.get(key) else 0).units == expected_on(receipts[..at], key.0, key.1)
    }

    invariant every i in 0..at { totals.has((receipts[i].date, receipts[i].network)) }
    invariant every key, _ in totals { has_receipt(receipts, key.0, key.1) }

    prove expected_on(receipts[..at], receipt.date, receipt.network)
      <= receipts[..at].sum(done => done.amount.units)
    prove receipts[..at + 1].sum(done => done.amount.units) <= Int.max_value()
    totals.get_or_insert((receipt.date, receipt.network), 0) += receipt.amount
  }

  var supplies = totals.entry_list()
    .map(entry => Supply { date: entry.key.0, network: entry.key.1, expected: entry.value })
  supplies.sort_by(supply => (supply.date, supply.network[..]))
  supplies
}

// All the refunds that a network has asked for, up to and including this date.
pub spec fn refunds_through(refunds: [Refund], date: Date, network: Str) -> Int {
  refunds.sum(refund => if refund.date <= date and refund.network == network {
    refund.amount.units
  } else {
    0
  })
}

pub spec fn refunded_on(supplies: [Supply], network: Str) -> Int {
  supplies.sum(supply => if supply.network == network { supply.refunded.units } else { 0 })
}

// Takes each refund out of its network's settlements, starting with the first one on or after its
// date.
pub fn after_refunds(supplies: [Supply], refunds: [Refund]) -> List<Supply> {
  proved require refunds.sum(refund => refund.amount.units) <= Int.max_value()
  proved require every later in 0..supplies.size {
    every earlier in 0..later { supplies[earlier].date <= supplies[later].date }
  }

  claim result.size == supplies.size
  claim every at, supply in result {
    supply.date == supplies[at].date
      and supply.network == supplies[at].network
      and supply.expected == supplies[at].expected
  }

  // A settlement bears all of its network's refunds so far that earlier ones didn't, if it can.
  claim every at, supply in result {
    supply.refunded.units == min(
      supply.expected.units,
      refunds_through(refunds, supply.date, supply.network)
        - refunded_on(result[..at], supply.network),
    )
  }

  claim result.sum(supply => supply.refunded.units) <= refunds.sum(refund => refund.amount.units)

  by_date = refunds.sorted_by(refund => refund.date)
  var reduced = List<Supply>(), owed = Map<Name, Amount>(), next = 0
  for at, supply in supplies {
    invariant 0 <= next <= by_date.size
    invariant owed.entry_list().sum(entry => entry.value.units)
        + reduced.sum(done => done.refunded.units)
      == by_date[..next].sum(refund => refund.amount.units)
    invariant at == supplies.size
      or every refund in by_date[..next] { refund.date <= supplies[at].date }
    invariant every network: Name {
      (owed.get(network) else 0).units
        == asked_on(by_date[..next], network) - refunded_on(reduced, network)
    }

    while next < by_date.size and by_date[next].date <= supply.date {
      invariant 0 <= next <= by_date.size
      invariant owed.entry_list().sum(entry => entry.value.units)
          + reduced.sum(done => done.refunded.units)
        == by_date[..next].sum(refund => refund.amount.units)
      invariant every refund in by_date[..next] { refund.date <= supply.date }
      invariant every network: Name {
        (owed.get(network) else 0).units
          == asked_on(by_date[..next], network) - refunded_on(reduced, network)
      }

      prove by_date[..next + 1].sum(refund => refund.amount.units) <= Int.max_value()
      prove asked_on(by_date[..next], by_date[next].network)
        <= by_date[..next].sum(refund => refund.amount.units)
      owed.get_or_insert(by_date[next].network, 0) += by_date[next].amount
      next += 1
    }

    proof asked_so_far(refunds, by_date, next, supply.date, supply.network)
    edit debt = owed.get_or_insert(supply.network, 0)
    refunded = min(debt, supply.expected)
    debt -= refunded
    reduced.push(Supply { ..supply, refunded })
  }

  reduced
}

pub spec fn asked_on(refunds: [Refund], network: Str) -> Int {
  refunds.sum(refund => if refund.network == network { refund.amount.units } else { 0 })
}

// Once the refunds are sorted, those up to a date are the ones at the front.
proof fn asked_so_far(refunds: [Refund], by_date: [Refund], next: Int, date: Date, network: Str) {
  require is_permutation(by_date, refunds), 0 <= next <= by_date.size
  require every refund in by_date[..next] { refund.date <= date }
  require every refund in by_date[next..] { refund.date > date }
  claim asked_on(by_date[..next], network) == refunds_through(refunds, date, network)

  prove refunds_through(by_date[next..], date, network) == 0
}
