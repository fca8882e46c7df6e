// Which contracts --drop-old leaves out of the next book.
import server/scenarios { run_command }
import ../main { with_tool }
import ./book_texts { BookText, ContractText, EntryText, elo, flour, loan, visa }
import ./runs { expect_next_book, expect_tables }

const march_loan = BookText {
  today: "2027-03-05",
  receipts: ["2027-03-05", "2027-03-12", "2027-03-19", "2027-04-02"].map(
    date => visa(date, "100.00")
  ),
  contracts: [loan],
  refunds: [visa("2027-03-12", "100.00")],
}

// The same, once all of March has been closed.
const paid_loan = BookText {
  today: "2027-04-01",
  closed_before: "2027-04-01",
  receipts: [visa("2027-04-02", "100.00")],
  contracts: [ContractText { ..loan, paid: "150.00", earned: "150.00" }],
}

test "a paid contract only goes with --drop-old, and after its last day" with scenarios {
  dropped = BookText { ..paid_loan, contracts: [] }
  on_last_day = BookText { ..paid_loan, today: "2027-03-31", closed_before: "2027-03-31" }
  expect_next_book("--close 2027-04-01 --drop-old", march_loan, dropped)
  expect_next_book("--close 2027-03-31 --drop-old", march_loan, on_last_day)
  expect_next_book("--close 2027-04-01", march_loan, paid_loan)
}

test "--drop-old keeps an ended contract that's owed money, so it's still reported" with scenarios {
  var unpaid = copy paid_loan
  unpaid.contracts[0].paid = "0.00"
  expect_next_book("--close 2027-04-01 --failed loan-7 --drop-old", march_loan, unpaid)
  with_tool(() => {
    expect run_command("", input: unpaid.as_printed()).stdout
      .contains("loan-7    Lender  150.00     0.00     150.00")
  })
}

test "two days are closed in one step, and keep an ended contract that failed" with scenarios {
  short_loan = ContractText { ..loan, dates: [("2027-03-01", "2027-03-06")] }
  book = BookText {
    today: "2027-03-05",
    receipts: [visa("2027-03-05", "100.00"), visa("2027-03-06", "100.00")],
    contracts: [short_loan],
  }

  next = BookText {
    today: "2027-03-07",
    closed_before: "2027-03-07",
    receipts: [],
    contracts: [ContractText { ..short_loan, paid: "0.00", earned: "100.00" }],
  }

  expect_next_book("--close 2027-03-07 --failed loan-7 --drop-old", book, next)
}

test "--drop-old keeps the others in order, and frees the ids that it drops" with scenarios {
  rent = ContractText {
    id: "rent-4",
    payee: "Landlord",
    registered: "2027-02-10",
    promise: :fixed("250.00"),
    networks: ["visa", "elo"],
    dates: [("2027-03-12", "2027-03-19")],
  }

  oven = ContractText {
    id: "oven-1",
    payee: "Smith",
    registered: "2027-01-20",
    promise: :fixed("100.00"),
    dates: [("2027-04-01", "2027-04-30"), ("2027-03-01", "2027-03-05")],
  }

  ended_milk = ContractText {
    id: "milk-9",
    payee: "Dairy",
    registered: "2027-01-15",
    promise: :percent("10.0000"),
    dates: [("2027-03-04", "2027-03-06"), ("2027-02-01", "2027-02-28")],
  }

  ended_flour = ContractText {
    ..flour,
    promise: :fixed("200.00"),
    dates: [("2027-03-01", "2027-03-07")],
  }

  to_come: List<EntryText> = [
    visa("2027-03-12", "800.00"),
    elo("2027-03-12", "300.00"),
    visa("2027-03-19", "400.00"),
  ]
  book = BookText {
    today: "2027-03-05",
    receipts: [visa("2027-03-05", "1000.00")] + to_come,
    contracts: [rent, ended_flour, oven, ended_milk, loan],
  }

  var next = BookText {
    today: "2027-03-08",
    closed_before: "2027-03-08",
    receipts: to_come,
    contracts: [
      rent,
      ContractText { ..oven, paid: "100.00" },
      ContractText { ..loan, paid: "500.00", earned: "500.00" },
    ],
  }

  expect_next_book("--close 2027-03-08 --drop-old", book, next)

  next.contracts.push(ContractText {
    ..flour,
    registered: "2027-03-08",
    promise: :fixed("300.00"),
    dates: [("2027-03-08", "2027-03-31")],
  })

  expected = """
    Merchant           bakery
    Can still promise  350.00

    Contract  Payee        Due  Covered  Shortfall  Displaced  Replacement
    loan-7    Lender    600.00   600.00       0.00       0.00         0.00
    oven-1    Smith       0.00     0.00       0.00       0.00         0.00
    rent-4    Landlord  250.00   250.00       0.00       0.00         0.00
    flour-2   Mill      300.00   300.00       0.00       0.00         0.00

    Settles     Network  Expected  Refunded  Claimed  Merchant keeps
    2027-03-12  elo        300.00      0.00   250.00           50.00
    2027-03-12  visa       800.00      0.00   700.00          100.00
    2027-03-19  visa       400.00      0.00   200.00          200.00

    Pay on      Network  Contract  Payee     Amount
    2027-03-12  elo      rent-4    Landlord  250.00
    2027-03-12  visa     loan-7    Lender    400.00
    2027-03-12  visa     flour-2   Mill      300.00
    2027-03-19  visa     loan-7    Lender    200.00

    """
  expect_tables(next, expected)
}

test "--drop-old keeps refunds and names, with --failed or on the book's today" with scenarios {
  ended_beans = ContractText {
    id: "beans-5",
    merchant: "cafe",
    payee: "Roaster",
    registered: "2027-01-05",
    promise: :percent("25.0000"),
    networks: ["elo"],
    dates: [("2027-02-01", "2027-02-28")],
    paid: "75.00",
    earned: "75.00",
  }

  running_loan = ContractText { ..loan, paid: "40.00", earned: "40.00" }
  book = BookText {
    today: "2027-03-05",
    closed_before: "2027-03-05",
    merchants: ["cafe", "bakery"],
    networks: ["visa", "elo"],
    receipts: [
      visa("2027-03-05", "100.00"),
      elo("2027-03-05", "20.00"),
      visa("2027-03-12", "100.00"),
      elo("2027-03-12", "60.00"),
    ],
    contracts: [ended_beans, running_loan],
    refunds: [elo("2027-03-02", "50.00")],
  }

  next_day = BookText {
    ..book,
    today: "2027-03-06",
    closed_before: "2027-03-06",
    receipts: [visa("2027-03-12", "100.00"), elo("2027-03-12", "60.00")],
    contracts: [ContractText { ..running_loan, earned: "90.00" }],
    refunds: [elo("2027-03-06", "30.00")],
  }

  same_day = BookText { ..book, contracts: [running_loan], refunds: [elo("2027-03-05", "50.00")] }
  expect_next_book("--close 2027-03-06 --failed loan-7 --drop-old", book, next_day)
  expect_next_book("--close 2027-03-05 --drop-old", book, same_day)
}

test "the last --close counts, and an overpaid contract goes but a short one stays" with scenarios {
  ended_loan = ContractText { ..loan, dates: [("2027-03-01", "2027-03-05")], paid: "60.00" }
  ended_flour = ContractText { ..flour, promise: :fixed("130.00"), dates: ended_loan.dates }
  book = BookText {
    today: "2027-03-05",
    receipts: [visa("2027-03-05", "100.00"), visa("2027-03-12", "100.00")],
    contracts: [ended_loan, ended_flour],
  }

  next = BookText {
    today: "2027-03-06",
    closed_before: "2027-03-06",
    receipts: [visa("2027-03-12", "100.00")],
    contracts: [ContractText { ..ended_flour, paid: "100.00" }],
  }

  expect_next_book("--close 2027-03-13 --drop-old --close 2027-03-06", book, next)
}

test "--drop-old without --close exits with 2" with scenarios {
  with_tool(() => {
    outcome = run_command("--drop-old", input: march_loan.as_input())
    expect outcome.exit_code == 2 and outcome.stdout == ""
    expect outcome.stderr.contains("--drop-old needs --close")
  })
}
