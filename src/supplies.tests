import ./books { Money }
import ./samples { march, receipt, refund }

test "receipts add up to one settlement for each date and network, in that order" {
  expect gather([receipt(9, 1), receipt(2, 10), receipt(9, 5, "elo"), receipt(9, 0.25)]) == [
    Supply { date: march(2), network: "visa", expected: 10 },
    Supply { date: march(9), network: "elo", expected: 5 },
    Supply { date: march(9), network: "visa", expected: 1.25 },
  ]
  expect gather([]).is_empty()
}

// What's refunded from Visa's settlements of 100 on the 5th and the 10th, and Elo's on the 7th.
fn refunded(refunds: [Refund]) -> List<Money> {
  supplies = gather([receipt(5, 100), receipt(7, 100, "elo"), receipt(10, 100)])
  after_refunds(supplies, refunds).map(supply => supply.refunded)
}

test "a refund comes out of its network's first settlement on or after its date" {
  expect refunded([refund(5, 30)]) == [30, 0, 0]
  expect refunded([refund(6, 30)]) == [0, 0, 30]
  expect refunded([refund(10, 1), refund(1, 2, "elo"), refund(2, 3), refund(5, 4)]) == [7, 2, 1]
}

test "what a settlement can't bear is carried forward, but never back or to another network" {
  expect refunded([refund(5, 130)]) == [100, 0, 30]
  expect refunded([refund(5, 999)]) == [100, 0, 100]
  expect refunded([refund(10, 999)]) == [0, 0, 100]
  expect refunded([refund(11, 5), refund(1, 5, "amex")]) == [0, 0, 0]
}
