import ./samples { contract, largest, march }

// Settlements on the 1st, the 2nd and so on.
fn daily(amounts: [Amount]) -> List<Settlement> {
  List.filled_by(amounts.size, at => Settlement {
    date: march(at + 1),
    network: "visa",
    expected: amounts[at],
    refunded: 0,
    payments: [],
    merchant_keeps: amounts[at],
  })
}

test "a fixed sum is due whatever the receipts are" {
  expect Demand.of(contract("a", :fixed(500), from: 2), [], daily([10, 20]))
    == Demand { due: 500, shares: [none, 0] }
  expect Demand.of(contract("a", :fixed(500)), [], []).due == 500
}

test "a percentage is rounded down in each settlement that the contract reaches" {
  expect Demand.of(contract("a", :percent(50), through: 3), [], daily([10, 0.03, 0.01, 80]))
    == Demand { due: 5.01, shares: [5, 0.01, 0, none] }
}

test "past settlements count toward a percentage by the usual rules, and what's paid comes off" {
  settlements = daily([80, 0.03, 10, 20])
  loan = Contract { ..contract("a", :percent(50), registered: 2), paid: 4 }
  expect Demand.of(loan, settlements[..3], settlements[3..]) == Demand { due: 11.01, shares: [10] }
}

test "a percentage of the largest amount is exact" {
  expect percent_of(largest, 100) == largest
  expect percent_of(largest, 0.0001) == 92_233_720_368.54
}

test "a fixed sum comes from the earliest settlements that it reaches" {
  demand = Demand { due: 25, shares: [none, 0, 0, 0] }
  expect demand.draw([99, 10, 20, 30]) == [0, 10, 15, 0]
  expect demand.draw([99, 1, 0, 2]) == [0, 1, 0, 2]
}

test "a percentage takes its shares, and makes up for missing ones from the earliest spare money" {
  demand = Demand { due: 30, shares: [10, 10, none, 10] }
  expect demand.draw([50, 50, 50, 50]) == [10, 10, 0, 10]
  expect demand.draw([12, 50, 50, 4]) == [12, 14, 0, 4]
  expect demand.draw([0, 11, 50, 12]) == [0, 11, 0, 12]
}

test "a percentage stops once it has its due, and doesn't take more than a share to get there" {
  demand = Demand { due: 15, shares: [10, 10, none, 10] }
  expect demand.draw([50, 50, 50, 50]) == [10, 5, 0, 0]
  expect demand.draw([2, 50, 50, 50]) == [2, 10, 0, 3]
  expect demand.draw([0, 50, 50, 1]) == [0, 14, 0, 1]
}
