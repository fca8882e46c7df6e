// The tables that the command prints for a book.
import server/scenarios { CommandResult, run_command }
import ../main { with_file, with_tool }
import ./book_texts { BookText, ContractText, closed_loan, elo, flour, loan, visa }
import ./runs { expect_tables }

test "empty tables are left out, and a name can't forge a line" with scenarios {
  book = BookText {
    receipts: [],
    refunds: [
      elo("2027-03-05", "2", merchant: `b\nMerchant`),
      elo("2027-03-05", "0", merchant: "a"),
    ],
  }

  expected = """
    Merchant           a
    Can still promise  0.00


    Merchant             b\u{FFFD}Merchant
    Can still promise    0.00
    Unrecovered refunds  2.00

    """
  expect_tables(book, expected)
}

test "a settlement that's past can't be promised" with scenarios {
  book = BookText {
    today: "2027-03-06",
    receipts: [visa("2027-03-05", "100.00"), visa("2027-03-12", "100.00")],
  }

  expected = """
    Merchant           bakery
    Can still promise  100.00

    Settles     Network  Expected  Refunded  Claimed  Merchant keeps
    2027-03-12  visa       100.00      0.00     0.00          100.00

    """
  expect_tables(book, expected)
}

test "a percentage that was paid ahead isn't paid again" with scenarios {
  book = BookText {
    today: "2027-03-06",
    receipts: ["2027-03-05", "2027-03-12", "2027-03-19"].map(date => visa(date, "100.00")),
    contracts: [ContractText { ..loan, paid: "100.00" }],
    refunds: [visa("2027-03-12", "100.00")],
  }

  expected = """
    Merchant           bakery
    Can still promise  50.00

    Contract  Payee     Due  Covered  Shortfall  Displaced  Replacement
    loan-7    Lender  50.00    50.00       0.00      50.00        50.00

    Settles     Network  Expected  Refunded  Claimed  Merchant keeps
    2027-03-12  visa       100.00    100.00     0.00            0.00
    2027-03-19  visa       100.00      0.00    50.00           50.00

    Pay on      Network  Contract  Payee   Amount
    2027-03-19  visa     loan-7    Lender   50.00

    """
  expect_tables(book, expected)
}

test "past settlements bear refunds, and a merchant with no others has a statement" with scenarios {
  book = BookText {
    today: "2027-03-12",
    receipts: [
      visa("2027-03-05", "100.00"),
      visa("2027-03-12", "100.00"),
      visa("2027-03-19", "100.00"),
      visa("2027-03-05", "70.00", merchant: "cafe"),
    ],
    contracts: [
      ContractText { ..flour, registered: "2027-01-10", promise: :fixed("90.00"), paid: "30.00" },
    ],
    refunds: [visa("2027-03-04", "130.00")],
  }

  expected = """
    Merchant           bakery
    Can still promise  110.00

    Contract  Payee    Due  Covered  Shortfall  Displaced  Replacement
    flour-2   Mill   60.00    60.00       0.00       0.00         0.00

    Settles     Network  Expected  Refunded  Claimed  Merchant keeps
    2027-03-12  visa       100.00     30.00    60.00           10.00
    2027-03-19  visa       100.00      0.00     0.00          100.00

    Pay on      Network  Contract  Payee  Amount
    2027-03-12  visa     flour-2   Mill    60.00


    Merchant           cafe
    Can still promise  0.00

    """
  expect_tables(book, expected)
}

test "one percentage gets its arrears first, and another stops at its due" with scenarios {
  book = BookText {
    today: "2027-03-06",
    receipts: ["2027-03-05", "2027-03-12", "2027-03-19", "2027-03-26"].map(
      date => visa(date, "200.00")
    ),
    contracts: [
      ContractText { ..loan, paid: "50.00" },
      ContractText {
        id: "loan-8",
        payee: "Fund",
        registered: "2027-02-01",
        promise: :percent("20"),
        paid: "100.00",
      },
    ],
  }

  expected = """
    Merchant           bakery
    Can still promise  190.00

    Contract  Payee      Due  Covered  Shortfall  Displaced  Replacement
    loan-7    Lender  350.00   350.00       0.00       0.00         0.00
    loan-8    Fund     60.00    60.00       0.00       0.00         0.00

    Settles     Network  Expected  Refunded  Claimed  Merchant keeps
    2027-03-12  visa       200.00      0.00   190.00           10.00
    2027-03-19  visa       200.00      0.00   120.00           80.00
    2027-03-26  visa       200.00      0.00   100.00          100.00

    Pay on      Network  Contract  Payee   Amount
    2027-03-12  visa     loan-7    Lender  150.00
    2027-03-12  visa     loan-8    Fund     40.00
    2027-03-19  visa     loan-7    Lender  100.00
    2027-03-19  visa     loan-8    Fund     20.00
    2027-03-26  visa     loan-7    Lender  100.00

    """
  expect_tables(book, expected)
}

test "an overpaid contract gets nothing, and one whose dates are past is short" with scenarios {
  book = BookText {
    today: "2027-03-13",
    merchants: ["bakery", "cafe"],
    networks: ["elo", "visa"],
    receipts: [
      visa("2027-03-05", "100.00"),
      visa("2027-03-12", "20.00"),
      visa("2027-03-19", "40.00"),
    ],
    contracts: [
      ContractText { ..loan, paid: "95.00" },
      ContractText {
        ..flour,
        promise: :fixed("60.00"),
        dates: [("2027-03-01", "2027-03-12")],
        paid: "10.00",
      },
      ContractText {
        id: "oven-3",
        payee: "Smith",
        registered: "2027-03-13",
        promise: :fixed("25.00"),
        networks: ["elo", "visa"],
      },
    ],
  }

  expected = """
    Merchant           bakery
    Can still promise  15.00

    Contract  Payee     Due  Covered  Shortfall  Displaced  Replacement  Overpaid
    loan-7    Lender   0.00     0.00       0.00       0.00         0.00     15.00
    flour-2   Mill    50.00     0.00      50.00       0.00         0.00      0.00
    oven-3    Smith   25.00    25.00       0.00       0.00         0.00      0.00

    Settles     Network  Expected  Refunded  Claimed  Merchant keeps
    2027-03-19  visa        40.00      0.00    25.00           15.00

    Pay on      Network  Contract  Payee  Amount
    2027-03-19  visa     oven-3    Smith   25.00

    """
  expect_tables(book, expected)
}

test "a closed book counts what's earned, and recovers a late refund" with scenarios {
  book = BookText { ..closed_loan, refunds: closed_loan.refunds + [visa("2027-03-04", "70.00")] }

  expected = """
    Merchant           bakery
    Can still promise  0.00

    Contract  Payee     Due  Covered  Shortfall  Displaced  Replacement
    loan-7    Lender  50.00    30.00      20.00      50.00        30.00

    Settles     Network  Expected  Refunded  Claimed  Merchant keeps
    2027-03-12  visa       100.00    100.00     0.00            0.00
    2027-03-19  visa       100.00     70.00    30.00            0.00

    Pay on      Network  Contract  Payee   Amount
    2027-03-19  visa     loan-7    Lender   30.00

    """
  expect_tables(book, expected)
}

test "a late percentage gets what it has earned as arrears" with scenarios {
  book = BookText {
    today: "2027-03-06",
    closed_before: "2027-03-06",
    receipts: [visa("2027-03-12", "100.00")],
    contracts: [ContractText { ..loan, registered: "2027-03-05", earned: "50.00" }],
  }

  expected = """
    Merchant           bakery
    Can still promise  0.00

    Contract  Payee      Due  Covered  Shortfall  Displaced  Replacement
    loan-7    Lender  100.00   100.00       0.00       0.00         0.00

    Settles     Network  Expected  Refunded  Claimed  Merchant keeps
    2027-03-12  visa       100.00      0.00   100.00            0.00

    Pay on      Network  Contract  Payee   Amount
    2027-03-12  visa     loan-7    Lender  100.00

    """
  expect_tables(book, expected)
}

test "a receipt that was moved before closing is shared once" with scenarios {
  book = BookText {
    today: "2027-03-06",
    closed_before: "2027-03-06",
    receipts: [visa("2027-03-08", "100.00")],
    contracts: [ContractText { ..loan, earned: "0.00" }],
  }

  expected = """
    Merchant           bakery
    Can still promise  50.00

    Contract  Payee     Due  Covered  Shortfall  Displaced  Replacement
    loan-7    Lender  50.00    50.00       0.00       0.00         0.00

    Settles     Network  Expected  Refunded  Claimed  Merchant keeps
    2027-03-08  visa       100.00      0.00    50.00           50.00

    Pay on      Network  Contract  Payee   Amount
    2027-03-08  visa     loan-7    Lender   50.00

    """
  expect_tables(book, expected)
}

test "contracts of one date rank as listed, and refunds stay on their network" with scenarios {
  book = BookText {
    receipts: [
      visa("2027-03-05", "100.00"),
      visa("2027-03-12", "100.00"),
      elo("2027-03-12", "40.00"),
    ],
    contracts: [
      ContractText { ..flour, id: "rent-4", payee: "Landlord", paid: none },
      ContractText {
        ..flour,
        promise: :fixed("60.00"),
        dates: [("2027-03-01", "2027-03-05")],
        paid: none,
      },
      ContractText { ..loan, registered: "2027-03-06", promise: :percent("10.0000"), paid: none },
    ],
    refunds: [visa("2027-03-13", "25.00"), elo("2027-03-06", "55.00")],
  }

  expected = """
    Merchant             bakery
    Can still promise    90.00
    Unrecovered refunds  40.00

    Contract  Payee        Due  Covered  Shortfall  Displaced  Replacement
    rent-4    Landlord  100.00   100.00       0.00       0.00         0.00
    flour-2   Mill       60.00     0.00      60.00       0.00         0.00
    loan-7    Lender     10.00    10.00       0.00       0.00         0.00

    Settles     Network  Expected  Refunded  Claimed  Merchant keeps
    2027-03-05  visa       100.00      0.00   100.00            0.00
    2027-03-12  elo         40.00     40.00     0.00            0.00
    2027-03-12  visa       100.00      0.00    10.00           90.00

    Pay on      Network  Contract  Payee     Amount
    2027-03-05  visa     rent-4    Landlord  100.00
    2027-03-12  visa     loan-7    Lender     10.00

    """
  expect_tables(book, expected)
}

test "an amount may have extra zeros or be in quotes, and null means left out" with scenarios {
  book = BookText {
    receipts: [
      visa("2027-03-05", `"1.500"`),
      visa("2027-03-05", "1.5000"),
      visa("2027-03-12", "99.99"),
    ],
    contracts: [ContractText { ..loan, promise: :percent("33.3333"), paid: none }],
  }

  expected = """
    Merchant           bakery
    Can still promise  68.68

    Contract  Payee     Due  Covered  Shortfall  Displaced  Replacement
    loan-7    Lender  34.31    34.31       0.00       0.00         0.00

    Settles     Network  Expected  Refunded  Claimed  Merchant keeps
    2027-03-05  visa         3.00      0.00     0.99            2.01
    2027-03-12  visa        99.99      0.00    33.32           66.67

    Pay on      Network  Contract  Payee   Amount
    2027-03-05  visa     loan-7    Lender    0.99
    2027-03-12  visa     loan-7    Lender   33.32

    """
  with_tool(() => {
    expect run_command("-", input: book.as_input_with_nulls(["today", "networks"]))
      == CommandResult { stdout: expected }
  })
}

test "--json shows a refund falling on the junior, though it's listed first" with scenarios {
  book = BookText {
    today: "2027-03-05",
    receipts: [visa("2027-03-05", "100.00"), visa("2027-03-12", "100.00")],
    contracts: [ContractText { ..flour, promise: :fixed("80.00") }, loan],
    refunds: [visa("2027-03-05", "70.00")],
  }

  expected =
    `{"merchants":[{"merchant":"bakery","can_promise":0.00,"unrecovered_refunds":0.00,"covers":[`
      + `{"contract":{"id":"loan-7","merchant":"bakery","payee":"Lender","registered":"2027-01-10",`
      + `"promise":{"percent":50.0000},"networks":["visa"],"dates":[{"from":"2027-03-01",`
      + `"through":"2027-03-31"}],"paid":0.00},`
      + `"due":100.00,"covered":100.00,"shortfall":0.00,"displaced":20.00,"replacement":20.00,`
      + `"overpaid":0.00},`
      + `{"contract":{"id":"flour-2","merchant":"bakery","payee":"Mill","registered":"2027-02-01",`
      + `"promise":{"fixed":80.00},"networks":["visa"],"dates":[{"from":"2027-03-01",`
      + `"through":"2027-03-31"}],"paid":0.00},`
      + `"due":80.00,"covered":30.00,"shortfall":50.00,"displaced":50.00,"replacement":0.00,`
      + `"overpaid":0.00}],"settlements":[`
      + `{"date":"2027-03-05","network":"visa","expected":100.00,"refunded":70.00,"payments":[`
      + `{"rank":0,"contract":"loan-7","payee":"Lender","amount":30.00}],"merchant_keeps":0.00},`
      + `{"date":"2027-03-12","network":"visa","expected":100.00,"refunded":0.00,"payments":[`
      + `{"rank":0,"contract":"loan-7","payee":"Lender","amount":70.00},`
      + `{"rank":1,"contract":"flour-2","payee":"Mill","amount":30.00}],"merchant_keeps":0.00}]}]}`
      + "\n"
  with_file("book.json", book.as_input(), () => {
    expect run_command("--json book.json") == CommandResult { stdout: expected }
  })
}
