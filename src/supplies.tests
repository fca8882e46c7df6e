import ./samples { march, receipt }

test "receipts add up to one settlement for each date and network, in that order" {
  expect gather([receipt(9, 1), receipt(2, 10), receipt(9, 5, "elo"), receipt(9, 0.25)]) == [
    Supply { date: march(2), network: "visa", expected: 10 },
    Supply { date: march(9), network: "elo", expected: 5 },
    Supply { date: march(9), network: "visa", expected: 1.25 },
  ]
  expect gather([]).is_empty()
}
