// These tests run the real main on a simulated machine.
import json
import tasks
import server/scenarios { CommandResult, run_command, start_command }
import ./worlds { World }

const bakery: Str = embed "../examples/bakery.json"
const bakery_as_text: Str = embed "../test/bakery.out.txt"
const bakery_as_json: Str = embed "../test/bakery.out.json"
const market: Str = embed "../examples/market.json"
const market_as_text: Str = embed "../test/market.out.txt"
const market_as_json: Str = embed "../test/market.out.json"

pub fn with_tool(scene: fn()) {
  scenarios.run(main, autostart: false, files: [("bakery.json", bakery)], scene)
}

fn expect_tables(book: Str, expected: Str) {
  with_tool(() => {
    expect run_command("", input: book) == CommandResult { stdout: expected }
  })
}

test "a book is read from a file or from standard input" with scenarios {
  with_tool(() => {
    expect run_command("bakery.json") == CommandResult { stdout: bakery_as_text }
    expect run_command("", input: bakery) == CommandResult { stdout: bakery_as_text }
    expect run_command("-", input: bakery) == CommandResult { stdout: bakery_as_text }
  })
}

test "--json prints the same statements for a program to read" with scenarios {
  with_tool(() => {
    expect run_command("--json bakery.json") == CommandResult { stdout: bakery_as_json }
    expect run_command("--json", input: `{"receipts": []}`).stdout == `{"merchants":[]}` + "\n"
  })
}

// The florist has refunds that it can't bear, and the grocer's senior contract gets nothing.
test "each merchant of a book is printed in full" with scenarios {
  with_tool(() => {
    expect run_command("", input: market) == CommandResult { stdout: market_as_text }
    expect run_command("--json", input: market) == CommandResult { stdout: market_as_json }
  })
}

test "the command prints the library's statements for any book" (world: World) with scenarios {
  input = json.encode(world.book())
  statements = plans.plan(world.book())
  with_tool(() => {
    expect run_command("", input: input) == CommandResult { stdout: reports.as_text(statements) }
    expect run_command("--json", input: input)
      == CommandResult { stdout: reports.as_json(statements) }
  })
}

test "a missing file or a wrong option exits with 2" with scenarios {
  with_tool(() => {
    expect run_command("x")
      == CommandResult { exit_code: 2, stderr: "card-claims: \"x\": no such file or folder\n" }
    expect run_command("--jason").exit_code == 2
    expect run_command("--help").stdout.contains("usage")
  })
}

test "a damaged book is planned or refused, with no panic or hang" (position: u16, new_byte: u8?) {
  var input = copy bakery.bytes
  index = Int(position) % input.size
  if new_byte is some(byte) { input[index] = byte } else { input.truncate(index) }
  _ = tasks.isolated(limits: tasks.Limits { cpu: :total(1s), memory: 1 << 28 }, () => {
    statements = plans.plan(Book.from_json(input)) catch _ { return 0 }
    reports.as_json(statements).size + reports.as_text(statements).size
  })
}

test "a reader that goes away ends the tool with 141" with scenarios {
  with_tool(() => {
    process = start_command("bakery.json")
    process.close_output()
    expect process.wait_for_exit(1m) == 141
  })
}

// Joins a book that's laid out for reading into the one line that closing prints.
fn one_line(book: Str) -> Text { book.lines().map(line => line.trim()).join("") + "\n" }

// Adds an entry to the end of the book's list that comes before the field `next`.
fn with_entry(book: Str, next: Str, entry: Str) -> Text {
  book.replace("],\"{next}\"", ",{entry}],\"{next}\"")
}

test "a date that isn't one, or --failed without --close, exits with 2" with scenarios {
  options = each("--close 2027-02-30", "--close 2027-3-6", "--close", "--failed loan-7")
  with_tool(() => {
    outcome = run_command("bakery.json {options}")
    expect outcome.exit_code == 2 and outcome.stdout == ""
  })
}

const march_loan: Text = one_line(`
  {"today":"2027-03-05","receipts":[
    {"merchant":"bakery","network":"visa","date":"2027-03-05","amount":100.00},
    {"merchant":"bakery","network":"visa","date":"2027-03-12","amount":100.00},
    {"merchant":"bakery","network":"visa","date":"2027-03-19","amount":100.00},
    {"merchant":"bakery","network":"visa","date":"2027-04-02","amount":100.00}
  ],"contracts":[
    {"id":"loan-7","merchant":"bakery","payee":"Lender","registered":"2027-01-10",
      "promise":{"percent":50.0000},"networks":["visa"],
      "dates":[{"from":"2027-03-01","through":"2027-03-31"}],"paid":0.00}
  ],"refunds":[
    {"merchant":"bakery","network":"visa","date":"2027-03-12","amount":100.00}
  ]}
  `)

const paid_loan: Text = one_line(`
  {"receipts":[
    {"merchant":"bakery","network":"visa","date":"2027-04-02","amount":100.00}
  ],"contracts":[
    {"id":"loan-7","merchant":"bakery","payee":"Lender","registered":"2027-01-10",
      "promise":{"percent":50.0000},"networks":["visa"],
      "dates":[{"from":"2027-03-01","through":"2027-03-31"}],"paid":150.00,"earned":150.00}
  ],"refunds":[],"today":"2027-04-01","closed_before":"2027-04-01"}
  `)

test "a paid contract only goes with --drop-old, and after its last day" with scenarios {
  dropped = one_line(`
    {"receipts":[
      {"merchant":"bakery","network":"visa","date":"2027-04-02","amount":100.00}
    ],"contracts":[],"refunds":[],"today":"2027-04-01","closed_before":"2027-04-01"}
    `)

  with_tool(() => {
    expect run_command("--close 2027-04-01 --drop-old", input: march_loan)
      == CommandResult { stdout: dropped }
    expect run_command("--close 2027-03-31 --drop-old", input: march_loan)
      == CommandResult { stdout: paid_loan.replace("2027-04-01", "2027-03-31") }
    expect run_command("--close 2027-04-01", input: march_loan)
      == CommandResult { stdout: paid_loan }
  })
}

test "--drop-old keeps an ended contract that's owed money, so it's still reported" with scenarios {
  unpaid = paid_loan.replace(`"paid":150.00`, `"paid":0.00`)
  with_tool(() => {
    expect run_command("--close 2027-04-01 --failed loan-7 --drop-old", input: march_loan)
      == CommandResult { stdout: unpaid }
    expect run_command("", input: unpaid).stdout
      .contains("loan-7    Lender  150.00     0.00     150.00")
  })
}

test "--drop-old without --close exits with 2" with scenarios {
  with_tool(() => {
    outcome = run_command("--drop-old", input: march_loan)
    expect outcome.exit_code == 2 and outcome.stdout == ""
    expect outcome.stderr.contains("--drop-old needs --close")
  })
}

test "--drop-old keeps the others in order, and frees the ids that it drops" with scenarios {
  book = one_line(`
    {"today":"2027-03-05","receipts":[
      {"merchant":"bakery","network":"visa","date":"2027-03-05","amount":1000.00},
      {"merchant":"bakery","network":"visa","date":"2027-03-12","amount":800.00},
      {"merchant":"bakery","network":"elo","date":"2027-03-12","amount":300.00},
      {"merchant":"bakery","network":"visa","date":"2027-03-19","amount":400.00}
    ],"contracts":[
      {"id":"rent-4","merchant":"bakery","payee":"Landlord","registered":"2027-02-10",
        "promise":{"fixed":250.00},"networks":["visa","elo"],
        "dates":[{"from":"2027-03-12","through":"2027-03-19"}],"paid":0.00},
      {"id":"flour-2","merchant":"bakery","payee":"Mill","registered":"2027-02-01",
        "promise":{"fixed":200.00},"networks":["visa"],
        "dates":[{"from":"2027-03-01","through":"2027-03-07"}],"paid":0.00},
      {"id":"oven-1","merchant":"bakery","payee":"Smith","registered":"2027-01-20",
        "promise":{"fixed":100.00},"networks":["visa"],
        "dates":[{"from":"2027-04-01","through":"2027-04-30"},
          {"from":"2027-03-01","through":"2027-03-05"}],"paid":0.00},
      {"id":"milk-9","merchant":"bakery","payee":"Dairy","registered":"2027-01-15",
        "promise":{"percent":10.0000},"networks":["visa"],
        "dates":[{"from":"2027-03-04","through":"2027-03-06"},
          {"from":"2027-02-01","through":"2027-02-28"}],"paid":0.00},
      {"id":"loan-7","merchant":"bakery","payee":"Lender","registered":"2027-01-10",
        "promise":{"percent":50.0000},"networks":["visa"],
        "dates":[{"from":"2027-03-01","through":"2027-03-31"}],"paid":0.00}
    ],"refunds":[]}
    `)

  next = one_line(`
    {"receipts":[
      {"merchant":"bakery","network":"visa","date":"2027-03-12","amount":800.00},
      {"merchant":"bakery","network":"elo","date":"2027-03-12","amount":300.00},
      {"merchant":"bakery","network":"visa","date":"2027-03-19","amount":400.00}
    ],"contracts":[
      {"id":"rent-4","merchant":"bakery","payee":"Landlord","registered":"2027-02-10",
        "promise":{"fixed":250.00},"networks":["visa","elo"],
        "dates":[{"from":"2027-03-12","through":"2027-03-19"}],"paid":0.00},
      {"id":"oven-1","merchant":"bakery","payee":"Smith","registered":"2027-01-20",
        "promise":{"fixed":100.00},"networks":["visa"],
        "dates":[{"from":"2027-04-01","through":"2027-04-30"},
          {"from":"2027-03-01","through":"2027-03-05"}],"paid":100.00},
      {"id":"loan-7","merchant":"bakery","payee":"Lender","registered":"2027-01-10",
        "promise":{"percent":50.0000},"networks":["visa"],
        "dates":[{"from":"2027-03-01","through":"2027-03-31"}],"paid":500.00,"earned":500.00}
    ],"refunds":[],"today":"2027-03-08","closed_before":"2027-03-08"}
    `)

  with_tool(() => {
    expect run_command("--close 2027-03-08 --drop-old", input: book)
      == CommandResult { stdout: next }
  })

  new_flour = `
    {"id":"flour-2","merchant":"bakery","payee":"Mill","registered":"2027-03-08",
      "promise":{"fixed":300.00},"networks":["visa"],
      "dates":[{"from":"2027-03-08","through":"2027-03-31"}],"paid":0.00}
    `
  expected = """
    Merchant           bakery
    Can still promise  350.00

    Contract  Payee        Due  Covered  Shortfall  Displaced  Replacement
    loan-7    Lender    600.00   600.00       0.00       0.00         0.00
    oven-1    Smith       0.00     0.00       0.00       0.00         0.00
    rent-4    Landlord  250.00   250.00       0.00       0.00         0.00
    flour-2   Mill      300.00   300.00       0.00       0.00         0.00

    Settles     Network  Expected  Refunded  Claimed  Merchant keeps
    2027-03-12  elo        300.00      0.00   250.00           50.00
    2027-03-12  visa       800.00      0.00   700.00          100.00
    2027-03-19  visa       400.00      0.00   200.00          200.00

    Pay on      Network  Contract  Payee     Amount
    2027-03-12  elo      rent-4    Landlord  250.00
    2027-03-12  visa     loan-7    Lender    400.00
    2027-03-12  visa     flour-2   Mill      300.00
    2027-03-19  visa     loan-7    Lender    200.00

    """
  expect_tables(with_entry(next, next: "refunds", new_flour), expected)
}

test "--drop-old keeps refunds and names, with --failed or on the book's today" with scenarios {
  book = one_line(`
    {"today":"2027-03-05","closed_before":"2027-03-05",
    "merchants":["cafe","bakery"],"networks":["visa","elo"],"receipts":[
      {"merchant":"bakery","network":"visa","date":"2027-03-05","amount":100.00},
      {"merchant":"bakery","network":"elo","date":"2027-03-05","amount":20.00},
      {"merchant":"bakery","network":"visa","date":"2027-03-12","amount":100.00},
      {"merchant":"bakery","network":"elo","date":"2027-03-12","amount":60.00}
    ],"contracts":[
      {"id":"beans-5","merchant":"cafe","payee":"Roaster","registered":"2027-01-05",
        "promise":{"percent":25.0000},"networks":["elo"],
        "dates":[{"from":"2027-02-01","through":"2027-02-28"}],"paid":75.00,"earned":75.00},
      {"id":"loan-7","merchant":"bakery","payee":"Lender","registered":"2027-01-10",
        "promise":{"percent":50.0000},"networks":["visa"],
        "dates":[{"from":"2027-03-01","through":"2027-03-31"}],"paid":40.00,"earned":40.00}
    ],"refunds":[
      {"merchant":"bakery","network":"elo","date":"2027-03-02","amount":50.00}
    ]}
    `)

  next_day = one_line(`
    {"receipts":[
      {"merchant":"bakery","network":"visa","date":"2027-03-12","amount":100.00},
      {"merchant":"bakery","network":"elo","date":"2027-03-12","amount":60.00}
    ],"contracts":[
      {"id":"loan-7","merchant":"bakery","payee":"Lender","registered":"2027-01-10",
        "promise":{"percent":50.0000},"networks":["visa"],
        "dates":[{"from":"2027-03-01","through":"2027-03-31"}],"paid":40.00,"earned":90.00}
    ],"refunds":[
      {"merchant":"bakery","network":"elo","date":"2027-03-06","amount":30.00}
    ],"today":"2027-03-06",
    "merchants":["cafe","bakery"],"networks":["visa","elo"],"closed_before":"2027-03-06"}
    `)

  same_day = one_line(`
    {"receipts":[
      {"merchant":"bakery","network":"visa","date":"2027-03-05","amount":100.00},
      {"merchant":"bakery","network":"elo","date":"2027-03-05","amount":20.00},
      {"merchant":"bakery","network":"visa","date":"2027-03-12","amount":100.00},
      {"merchant":"bakery","network":"elo","date":"2027-03-12","amount":60.00}
    ],"contracts":[
      {"id":"loan-7","merchant":"bakery","payee":"Lender","registered":"2027-01-10",
        "promise":{"percent":50.0000},"networks":["visa"],
        "dates":[{"from":"2027-03-01","through":"2027-03-31"}],"paid":40.00,"earned":40.00}
    ],"refunds":[
      {"merchant":"bakery","network":"elo","date":"2027-03-05","amount":50.00}
    ],"today":"2027-03-05",
    "merchants":["cafe","bakery"],"networks":["visa","elo"],"closed_before":"2027-03-05"}
    `)

  with_tool(() => {
    expect run_command("--close 2027-03-06 --failed loan-7 --drop-old", input: book)
      == CommandResult { stdout: next_day }
    expect run_command("--close 2027-03-05 --drop-old", input: book)
      == CommandResult { stdout: same_day }
  })
}

test "two days are closed in one step, and keep an ended contract that failed" with scenarios {
  book = `
    {"today":"2027-03-05","receipts":[
      {"merchant":"bakery","network":"visa","date":"2027-03-05","amount":100.00},
      {"merchant":"bakery","network":"visa","date":"2027-03-06","amount":100.00}
    ],"contracts":[
      {"id":"loan-7","merchant":"bakery","payee":"Lender","registered":"2027-01-10",
        "promise":{"percent":50.0000},"networks":["visa"],
        "dates":[{"from":"2027-03-01","through":"2027-03-06"}],"paid":0.00}
    ]}
    `
  next = one_line(`
    {"receipts":[],"contracts":[
      {"id":"loan-7","merchant":"bakery","payee":"Lender","registered":"2027-01-10",
        "promise":{"percent":50.0000},"networks":["visa"],
        "dates":[{"from":"2027-03-01","through":"2027-03-06"}],"paid":0.00,"earned":100.00}
    ],"refunds":[],"today":"2027-03-07","closed_before":"2027-03-07"}
    `)

  with_tool(() => {
    expect run_command("--close 2027-03-07 --failed loan-7 --drop-old", input: book)
      == CommandResult { stdout: next }
  })
}
