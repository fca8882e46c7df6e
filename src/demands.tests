import ./samples { contract, march }

// Settlements on the 1st, the 2nd and so on.
fn daily(amounts: [Amount]) -> List<Settlement> {
  List.filled_by(amounts.size, at => Settlement {
    date: march(at + 1),
    network: "visa",
    expected: amounts[at],
    refunded: 0,
    payments: [],
    merchant_keeps: amounts[at],
  })
}

test "a fixed sum is due whatever the receipts are" {
  expect Demand.of(contract("a", :fixed(500), from: 2), daily([10, 20]))
    == Demand { due: 500, shares: [none, 0] }
  expect Demand.of(contract("a", :fixed(500)), []).due == 500
}

test "a percentage is rounded down in each settlement that the contract reaches" {
  expect Demand.of(contract("a", :percent(50), through: 3), daily([10, 0.03, 0.01, 80]))
    == Demand { due: 5.01, shares: [5, 0.01, 0, none] }
}

test "a percentage of the largest amount is exact" {
  largest: Amount = 92_233_720_368_547_758.07
  expect percent_of(largest, 100) == largest
  expect percent_of(largest, 0.0001) == 92_233_720_368.54
}
