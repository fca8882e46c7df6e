// The tables that the command prints for a book.
import server/scenarios
import ./book_texts { BookText, ContractText, closed_loan, elo, flour, loan, visa }
import ./runs { expect_tables }

test "empty tables are left out, and a name can't forge a line" with scenarios {
  book = BookText {
    receipts: [],
    refunds: [
      elo("2027-03-05", "2", merchant: `b\nMerchant`),
      elo("2027-03-05", "0", merchant: "a"),
    ],
  }

  expected = """
    Merchant           a
    Can still promise  0.00


    Merchant             b\u{FFFD}Merchant
    Can still promise    0.00
    Unrecovered refunds  2.00

    """
  expect_tables(book, expected)
}

test "a settlement that's past can't be promised" with scenarios {
  book = BookText {
    today: "2027-03-06",
    receipts: [visa("2027-03-05", "100.00"), visa("2027-03-12", "100.00")],
  }

  expected = """
    Merchant           bakery
    Can still promise  100.00

    Settles     Network  Expected  Refunded  Claimed  Merchant keeps
    2027-03-12  visa       100.00      0.00     0.00          100.00

    """
  expect_tables(book, expected)
}

test "a percentage that was paid ahead isn't paid again" with scenarios {
  book = BookText {
    today: "2027-03-06",
    receipts: ["2027-03-05", "2027-03-12", "2027-03-19"].map(date => visa(date, "100.00")),
    contracts: [ContractText { ..loan, paid: "100.00" }],
    refunds: [visa("2027-03-12", "100.00")],
  }

  expected = """
    Merchant           bakery
    Can still promise  50.00

    Contract  Payee     Due  Covered  Shortfall  Displaced  Replacement
    loan-7    Lender  50.00    50.00       0.00      50.00        50.00

    Settles     Network  Expected  Refunded  Claimed  Merchant keeps
    2027-03-12  visa       100.00    100.00     0.00            0.00
    2027-03-19  visa       100.00      0.00    50.00           50.00

    Pay on      Network  Contract  Payee   Amount
    2027-03-19  visa     loan-7    Lender   50.00

    """
  expect_tables(book, expected)
}

test "past settlements bear refunds, and a merchant with no others has a statement" with scenarios {
  book = BookText {
    today: "2027-03-12",
    receipts: [
      visa("2027-03-05", "100.00"),
      visa("2027-03-12", "100.00"),
      visa("2027-03-19", "100.00"),
      visa("2027-03-05", "70.00", merchant: "cafe"),
    ],
    contracts: [
      ContractText { ..flour, registered: "2027-01-10", promise: :fixed("90.00"), paid: "30.00" },
    ],
    refunds: [visa("2027-03-04", "130.00")],
  }

  expected = """
    Merchant           bakery
    Can still promise  110.00

    Contract  Payee    Due  Covered  Shortfall  Displaced  Replacement
    flour-2   Mill   60.00    60.00       0.00       0.00         0.00

    Settles     Network  Expected  Refunded  Claimed  Merchant keeps
    2027-03-12  visa       100.00     30.00    60.00           10.00
    2027-03-19  visa       100.00      0.00     0.00          100.00

    Pay on      Network  Contract  Payee  Amount
    2027-03-12  visa     flour-2   Mill    60.00


    Merchant           cafe
    Can still promise  0.00

    """
  expect_tables(book, expected)
}

test "one percentage gets its arrears first, and another stops at its due" with scenarios {
  book = BookText {
    today: "2027-03-06",
    receipts: ["2027-03-05", "2027-03-12", "2027-03-19", "2027-03-26"].map(
      date => visa(date, "200.00")
    ),
    contracts: [
      ContractText { ..loan, paid: "50.00" },
      ContractText {
        id: "loan-8",
        payee: "Fund",
        registered: "2027-02-01",
        promise: :percent("20"),
        paid: "100.00",
      },
    ],
  }

  expected = """
    Merchant           bakery
    Can still promise  190.00

    Contract  Payee      Due  Covered  Shortfall  Displaced  Replacement
    loan-7    Lender  350.00   350.00       0.00       0.00         0.00
    loan-8    Fund     60.00    60.00       0.00       0.00         0.00

    Settles     Network  Expected  Refunded  Claimed  Merchant keeps
    2027-03-12  visa       200.00      0.00   190.00           10.00
    2027-03-19  visa       200.00      0.00   120.00           80.00
    2027-03-26  visa       200.00      0.00   100.00          100.00

    Pay on      Network  Contract  Payee   Amount
    2027-03-12  visa     loan-7    Lender  150.00
    2027-03-12  visa     loan-8    Fund     40.00
    2027-03-19  visa     loan-7    Lender  100.00
    2027-03-19  visa     loan-8    Fund     20.00
    2027-03-26  visa     loan-7    Lender  100.00

    """
  expect_tables(book, expected)
}

test "an overpaid contract gets nothing, and one whose dates are past is short" with scenarios {
  book = BookText {
    today: "2027-03-13",
    merchants: ["bakery", "cafe"],
    networks: ["elo", "visa"],
    receipts: [
      visa("2027-03-05", "100.00"),
      visa("2027-03-12", "20.00"),
      visa("2027-03-19", "40.00"),
    ],
    contracts: [
      ContractText { ..loan, paid: "95.00" },
      ContractText {
        ..flour,
        promise: :fixed("60.00"),
        dates: [("2027-03-01", "2027-03-12")],
        paid: "10.00",
      },
      ContractText {
        id: "oven-3",
        payee: "Smith",
        registered: "2027-03-13",
        promise: :fixed("25.00"),
        networks: ["elo", "visa"],
      },
    ],
  }

  expected = """
    Merchant           bakery
    Can still promise  15.00

    Contract  Payee     Due  Covered  Shortfall  Displaced  Replacement  Overpaid
    loan-7    Lender   0.00     0.00       0.00       0.00         0.00     15.00
    flour-2   Mill    50.00     0.00      50.00       0.00         0.00      0.00
    oven-3    Smith   25.00    25.00       0.00       0.00         0.00      0.00

    Settles     Network  Expected  Refunded  Claimed  Merchant keeps
    2027-03-19  visa        40.00      0.00    25.00           15.00

    Pay on      Network  Contract  Payee  Amount
    2027-03-19  visa     oven-3    Smith   25.00

    """
  expect_tables(book, expected)
}

test "a closed book counts what's earned, and recovers a late refund" with scenarios {
  book = BookText { ..closed_loan, refunds: closed_loan.refunds + [visa("2027-03-04", "70.00")] }

  expected = """
    Merchant           bakery
    Can still promise  0.00

    Contract  Payee     Due  Covered  Shortfall  Displaced  Replacement
    loan-7    Lender  50.00    30.00      20.00      50.00        30.00

    Settles     Network  Expected  Refunded  Claimed  Merchant keeps
    2027-03-12  visa       100.00    100.00     0.00            0.00
    2027-03-19  visa       100.00     70.00    30.00            0.00

    Pay on      Network  Contract  Payee   Amount
    2027-03-19  visa     loan-7    Lender   30.00

    """
  expect_tables(book, expected)
}

test "a late percentage gets what it has earned as arrears" with scenarios {
  book = BookText {
    today: "2027-03-06",
    closed_before: "2027-03-06",
    receipts: [visa("2027-03-12", "100.00")],
    contracts: [ContractText { ..loan, registered: "2027-03-05", earned: "50.00" }],
  }

  expected = """
    Merchant           bakery
    Can still promise  0.00

    Contract  Payee      Due  Covered  Shortfall  Displaced  Replacement
    loan-7    Lender  100.00   100.00       0.00       0.00         0.00

    Settles     Network  Expected  Refunded  Claimed  Merchant keeps
    2027-03-12  visa       100.00      0.00   100.00            0.00

    Pay on      Network  Contract  Payee   Amount
    2027-03-12  visa     loan-7    Lender  100.00

    """
  expect_tables(book, expected)
}

test "a receipt that was moved before closing is shared once" with scenarios {
  book = BookText {
    today: "2027-03-06",
    closed_before: "2027-03-06",
    receipts: [visa("2027-03-08", "100.00")],
    contracts: [ContractText { ..loan, earned: "0.00" }],
  }

  expected = """
    Merchant           bakery
    Can still promise  50.00

    Contract  Payee     Due  Covered  Shortfall  Displaced  Replacement
    loan-7    Lender  50.00    50.00       0.00       0.00         0.00

    Settles     Network  Expected  Refunded  Claimed  Merchant keeps
    2027-03-08  visa       100.00      0.00    50.00           50.00

    Pay on      Network  Contract  Payee   Amount
    2027-03-08  visa     loan-7    Lender   50.00

    """
  expect_tables(book, expected)
}
