// The books and the closings that the command refuses, with exit code 1 and nothing printed.
import server/scenarios { run_command }
import ../main { with_tool }
import ../samples { largest }
import ./book_texts { BookText, ContractText, closed_loan, elo, flour, loan, paid_flour, visa }
import ./runs { expect_refusal, refused }

// The book in examples/bakery.json.
const bakery = BookText {
  receipts: [
    visa("2027-03-05", "1000.00"),
    visa("2027-03-12", "800.00"),
    elo("2027-03-12", "300.00"),
  ],
  contracts: [
    ContractText { ..loan, paid: none },
    ContractText {
      ..flour,
      promise: :fixed("600.00"),
      dates: [("2027-03-01", "2027-03-15")],
      paid: none,
    },
  ],
  refunds: [visa("2027-03-05", "650.00")],
}

const padded: Str = "can't begin or end with white space or a format character"

test "empty input is refused" with scenarios {
  with_tool(() => {
    expect run_command("", input: "") == refused("must be JSON, but is empty")
  })
}

test "a negative amount is refused, with its field" with scenarios {
  book = BookText { ..bakery, refunds: [visa("2027-03-05", "-650.00")] }
  expect_refusal("", book, `"refunds[0].amount": can't be negative`)
}

test "a third decimal place that isn't zero is refused, with its field" with scenarios {
  book = BookText { receipts: [visa("2027-03-05", "1.505")] }
  expect_refusal("", book, `"receipts[0].amount": must have at most 2 digits after the point`)
}

test "a padded id or payee is refused, with its field" with scenarios {
  twin = ContractText { ..flour, id: "flour-2 ", registered: "2027-01-10" }
  with_twin = BookText { ..paid_flour, contracts: paid_flour.contracts + [twin] }
  expect_refusal("", with_twin, "\"contracts[1].id\": {padded}")

  var invisible = copy paid_flour
  invisible.contracts[0].payee = `\u200e`
  expect_refusal(each("", "--close 2027-03-07"), invisible, "\"contracts[0].payee\": {padded}")
}

test "a book that repeats a contract's id can't be planned or closed" with scenarios {
  var book = copy bakery
  book.contracts[1].id = "loan-7"
  expect_refusal(each("", "--close 2027-03-06"), book, "more than one contract has the id loan-7")
}

test "a merchant's receipts are refused if they add up to too large an amount" with scenarios {
  var book = copy bakery
  book.receipts[0].amount = "{largest}"
  expect_refusal("", book, "the receipts or refunds of bakery add up to too large an amount")
}

test "a book with today is refused if a contract doesn't say what it's been paid" with scenarios {
  book = BookText {
    today: "2027-03-06",
    receipts: [visa("2027-03-05", "100.00"), visa("2027-03-12", "100.00")],
    contracts: [
      ContractText { ..loan, paid: "50.00" },
      ContractText { ..flour, promise: :fixed("40.00"), paid: none },
    ],
  }

  expect_refusal("", book, `contract flour-2 lacks "paid", which a book with "today" needs`)
}

test "a network that the book doesn't list is refused" with scenarios {
  book = BookText {
    networks: ["elo", "visa"],
    receipts: [visa("2027-03-05", "100.00")],
    contracts: [ContractText { ..loan, promise: :percent("100"), networks: ["Visa"], paid: none }],
  }

  expect_refusal("", book, `"Visa" isn't one of the book's networks`)
}

test "a merchant that the book doesn't list is refused" with scenarios {
  book = BookText {
    merchants: ["bakery"],
    receipts: [visa("2027-03-05", "100.00")],
    refunds: [visa("2027-03-05", "30.00", merchant: "bakry")],
  }

  expect_refusal("", book, `"bakry" isn't one of the book's merchants`)
}

test "a closed book is refused for a receipt of a closed day" with scenarios {
  book = BookText { ..closed_loan, receipts: closed_loan.receipts + [visa("2027-03-05", "100.00")] }
  expect_refusal(
    "",
    book,
    "a receipt is dated 2027-03-05, which is closed, so it might count twice",
  )
}

test "a closed book is refused without today" with scenarios {
  book = BookText { ..closed_loan, today: none }
  expect_refusal("", book, `a book that's closed before 2027-03-06 needs a "today" from then on`)
}

test "a closed book is refused for a percentage without earned" with scenarios {
  advance = ContractText {
    id: "advance-3",
    payee: "Fund",
    registered: "2027-03-06",
    promise: :percent("10.0000"),
  }

  book = BookText { ..closed_loan, contracts: closed_loan.contracts + [advance] }
  expect_refusal(
    "",
    book,
    `contract advance-3 lacks "earned", which a closed book's percentage needs`,
  )
}

test "a closed book is refused for a fixed sum with earned" with scenarios {
  var book = copy closed_loan
  book.contracts[0].promise = :fixed("5")
  expect_refusal("", book, `contract loan-7 has "earned", but isn't a closed book's percentage`)
}

test "a closed book is refused if earned makes a promise too large" with scenarios {
  var book = copy closed_loan
  book.contracts[0].earned = "{largest}"
  expect_refusal("", book, "the promise of contract loan-7 comes to too large an amount")
}

test "--close is refused for a date before the book's today" with scenarios {
  expect_refusal(
    "--close 2027-03-05",
    closed_loan,
    "the date to close is before the book's today, 2027-03-06",
  )
}

test "a repeated id is refused before a missing paid, or a date that has gone by" with scenarios {
  small_flour = ContractText { ..flour, promise: :fixed("10.00") }
  book = BookText {
    today: "2027-03-05",
    receipts: [visa("2027-03-05", "100.00")],
    contracts: [ContractText { ..loan, paid: none }, small_flour, small_flour],
  }

  expect_refusal("--close 2027-03-04", book, "more than one contract has the id flour-2")
}
