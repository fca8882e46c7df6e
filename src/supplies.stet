// Works out how much there is to divide in each of one merchant's settlements.
import time { Date }
import ./books { Amount, Name, Receipt }

// All that one network settles on one date.
pub data Supply { date: Date, network: Name, expected: Amount }

spec fn expected_on(receipts: [Receipt], date: Date, network: Str) -> Int {
  receipts.sum(receipt => if receipt.date == date and receipt.network == network {
    receipt.amount.units
  } else {
    0
  })
}

spec fn comes_before(a: Supply, b: Supply) -> Bool {
  a.date < b.date or (a.date == b.date and a.network < b.network)
}

// Adds the receipts up into settlements, in order of date and then network. Their total has to fit
// in an Amount.
pub fn gather(receipts: [Receipt]) -> List<Supply> {
  // No receipt is lost, counted twice or moved to another settlement.
  claim result.sum(supply => supply.expected.units) == receipts.sum(receipt => receipt.amount.units)
  claim every supply in result {
    supply.expected.units == expected_on(receipts, supply.date, supply.network)
  }

  claim every later in 0..result.size {
    every earlier in 0..later { comes_before(result[earlier], result[later]) }
  }

  var totals = Map<(Date, Name), Amount>()
  for at, receipt in receipts {
    invariant totals.entry_list().sum(entry => entry.value.units)
      == receipts[..at].sum(done => done.amount.units)
    invariant every key: (Date, Name) {
      (totals.get(key) else 0).units == expected_on(receipts[..at], key.0, key.1)
    }

    totals.get_or_insert((receipt.date, receipt.network), 0) += receipt.amount
  }

  var supplies = totals.entry_list()
    .map(entry => Supply { date: entry.key.0, network: entry.key.1, expected: entry.value })
  supplies.sort_by(supply => (supply.date, supply.network[..]))
  supplies
}
