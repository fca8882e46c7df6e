// What --failed does to the next book, and which ids it refuses.
import server/scenarios
import ./book_texts { BookText, ContractText, closed_loan, flour, loan, paid_flour, visa }
import ./runs { expect_next_book, expect_refusal }

const two_receipts = BookText {
  today: "2027-03-05",
  receipts: [visa("2027-03-05", "100.00"), visa("2027-03-12", "100.00")],
}

const first_one_closed = BookText {
  today: "2027-03-06",
  closed_before: "2027-03-06",
  receipts: [visa("2027-03-12", "100.00")],
}

const flour_has_no_payment: Text = "contract flour-2 has no payment in the days being closed. "
  + `A failure on a closed day is taken off "paid"`

test "--failed leaves a contract's paid as it was, and may be repeated" with scenarios {
  small_loan = ContractText { ..loan, promise: :percent("30.0000") }
  book = BookText {
    ..two_receipts,
    today: none,
    contracts: [ContractText { ..small_loan, paid: none }, ContractText { ..flour, paid: none }],
  }

  var next = BookText {
    ..first_one_closed,
    contracts: [
      ContractText { ..small_loan, paid: "0.00", earned: "30.00" },
      ContractText { ..flour, paid: "70.00" },
    ],
  }

  expect_next_book("--close 2027-03-06 --failed loan-7", book, next)

  next.contracts[1].paid = "0.00"
  expect_next_book("--failed flour-2 --close 2027-03-06 --failed loan-7", book, next)
}

test "a payment of one cent can fail, even with padding characters inside its names"
    with scenarios {
  senior = ContractText { ..loan, promise: :fixed("99.99") }
  junior = ContractText { ..flour, id: "flour 2", payee: `Old Mill\u200cworks` }
  book = BookText { ..two_receipts, contracts: [senior, junior] }
  next = BookText {
    ..first_one_closed,
    contracts: [
      ContractText { ..senior, paid: "99.99" },
      ContractText { ..junior, payee: "Old Mill\u{200C}works", paid: "0.00" },
    ],
  }

  expect_next_book("--close 2027-03-06 --failed 'flour 2' --failed 'flour 2'", book, next)
}

test "--failed is refused for a payment on a day that's already closed" with scenarios {
  expect_refusal("--close 2027-03-07 --failed flour-2", paid_flour, flour_has_no_payment)
}

test "--failed is refused for a payment still to come, even beside one that's made" with scenarios {
  later_flour = ContractText { ..flour, dates: [("2027-03-12", "2027-03-31")] }
  book = BookText { ..two_receipts, contracts: [loan, later_flour] }
  expect_refusal("--close 2027-03-12 --failed loan-7 --failed flour-2", book, flour_has_no_payment)
}

test "--failed is refused for an id that no contract has" with scenarios {
  expect_refusal("--close 2027-03-06 --failed loan-8", closed_loan, "no contract has the id loan-8")
}

test "--failed is refused for an unknown id before an earlier one with no payment" with scenarios {
  later_flour = ContractText {
    ..flour,
    promise: :fixed("10.00"),
    dates: [("2027-03-12", "2027-03-31")],
  }

  book = BookText { ..two_receipts, contracts: [later_flour] }
  expect_refusal(
    "--close 2027-03-06 --failed flour-2 --failed loan-8",
    book,
    "no contract has the id loan-8",
  )
}
