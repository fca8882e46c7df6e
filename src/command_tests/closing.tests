// The next book that --close prints.
import server/scenarios { CommandResult, run_command }
import ../books { Book }
import ../closing { close }
import ../main { with_tool }
import ../worlds { Day, World }
import ./book_texts { BookText, ContractText, closed_loan, elo, flour, loan, visa }
import ./runs { expect_next_book }

test "--close prints the next book" with scenarios {
  book = BookText {
    today: "2027-03-05",
    receipts: ["2027-03-05", "2027-03-12", "2027-03-19"].map(date => visa(date, "100.00")),
    contracts: [loan],
    refunds: [visa("2027-03-12", "100.00")],
  }

  expect_next_book("--close 2027-03-06", book, closed_loan)
}

// This one line is spelled out, as a check on `as_printed` too.
test "a printed book that's closed to the same date again is printed as it was" with scenarios {
  line = `{"receipts":[`
    + `{"merchant":"bakery","network":"visa","date":"2027-03-12","amount":100.00},`
    + `{"merchant":"bakery","network":"visa","date":"2027-03-19","amount":100.00}`
    + `],"contracts":[`
    + `{"id":"loan-7","merchant":"bakery","payee":"Lender","registered":"2027-01-10",`
    + `"promise":{"percent":50.0000},"networks":["visa"],`
    + `"dates":[{"from":"2027-03-01","through":"2027-03-31"}],"paid":100.00,"earned":50.00}`
    + `],"refunds":[`
    + `{"merchant":"bakery","network":"visa","date":"2027-03-12","amount":100.00}`
    + `],"today":"2027-03-06","closed_before":"2027-03-06"}`
    + "\n"
  expect closed_loan.as_printed() == line
  with_tool(() => {
    expect run_command("--close 2027-03-06", input: line) == CommandResult { stdout: line }
  })
}

test "a book with several merchants is closed twice, with or without --json" with scenarios {
  mill = ContractText { ..flour, promise: :fixed("150.00"), networks: ["visa", "elo"] }
  book = BookText {
    today: "2027-03-03",
    merchants: ["kiosk", "cafe", "bakery"],
    networks: ["visa", "elo"],
    receipts: [
      visa("2027-03-12", "200.00"),
      visa("2027-03-01", "100.01"),
      visa("2027-03-05", "50.01"),
      visa("2027-03-05", "50.01"),
      elo("2027-03-05", "40.00"),
      elo("2027-03-08", "60.00"),
      visa("2027-03-04", "10.00", merchant: "kiosk"),
    ],
    contracts: [ContractText { ..mill, paid: "20.00" }, ContractText { ..loan, paid: "50.00" }],
    refunds: [
      visa("2027-03-08", "5.00"),
      visa("2027-03-02", "7.00", merchant: "cafe"),
      elo("2027-03-06", "3.00"),
      elo("2027-03-04", "55.00"),
      visa("2027-03-05", "10.00"),
      visa("2027-03-04", "4.00", merchant: "kiosk"),
    ],
  }

  second = BookText {
    ..book,
    today: "2027-03-08",
    closed_before: "2027-03-08",
    receipts: [visa("2027-03-12", "200.00"), elo("2027-03-08", "60.00")],
    contracts: [
      ContractText { ..mill, paid: "60.01" },
      ContractText { ..loan, paid: "100.01", earned: "100.01" },
    ],
    refunds: [
      elo("2027-03-08", "18.00"),
      visa("2027-03-08", "7.00", merchant: "cafe"),
      visa("2027-03-08", "5.00"),
    ],
  }

  third = BookText {
    ..book,
    today: "2027-03-13",
    closed_before: "2027-03-13",
    receipts: [],
    contracts: [
      ContractText { ..mill, paid: "150.00" },
      ContractText { ..loan, paid: "200.01", earned: "200.01" },
    ],
    refunds: [visa("2027-03-13", "7.00", merchant: "cafe")],
  }

  expect_next_book("--close 2027-03-08", book, second)
  expect_next_book("--json --close 2027-03-13", second, third)
  expect_next_book("--close 2027-03-13", book, third)
}

test "the command closes any book as the library does" (world: World, day: Day) with scenarios {
  date = world.date(max(day, world.today else 0))
  next = close(world.book(), date)
  without_old = close(world.book(), date, drop_old: true)
  with_tool(() => {
    outcome = run_command("--close {date}", input: world.book().to_json())
    expect outcome.exit_code == 0 and Book.from_json(outcome.stdout) == next
    expect run_command("--close {date} --drop-old", input: world.book().to_json())
      == CommandResult { stdout: without_old.to_json() }
  })
}
