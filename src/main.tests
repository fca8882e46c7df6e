// Runs the real main on a simulated machine, to test how it reads its input and options, and how it
// ends. command_tests/ has its answers for particular books.
import json
import tasks
import server/scenarios { CommandResult, run_command, start_command }
import ./worlds { World }

const bakery: Str = embed "../examples/bakery.json"
const bakery_as_text: Str = embed "../test/bakery.out.txt"
const bakery_as_json: Str = embed "../test/bakery.out.json"
const market: Str = embed "../examples/market.json"
const market_as_text: Str = embed "../test/market.out.txt"
const market_as_json: Str = embed "../test/market.out.json"

pub fn with_tool(scene: fn()) { with_file("bakery.json", bakery, scene) }

pub fn with_file(name: Str, contents: Str, scene: fn()) {
  scenarios.run(main, autostart: false, files: [(name, contents)], scene)
}

test "a book is read from a file or from standard input" with scenarios {
  with_tool(() => {
    expect run_command("bakery.json") == CommandResult { stdout: bakery_as_text }
    expect run_command("", input: bakery) == CommandResult { stdout: bakery_as_text }
    expect run_command("-", input: bakery) == CommandResult { stdout: bakery_as_text }
  })
}

test "--json prints the statements for a program to read" with scenarios {
  with_tool(() => {
    expect run_command("--json bakery.json") == CommandResult { stdout: bakery_as_json }
    expect run_command("--json", input: `{"receipts": []}`).stdout == `{"merchants":[]}` + "\n"
  })
}

// The florist has refunds that it can't bear, and the grocer's senior contract gets nothing.
test "each merchant of a book is printed in full" with scenarios {
  with_tool(() => {
    expect run_command("", input: market) == CommandResult { stdout: market_as_text }
    expect run_command("--json", input: market) == CommandResult { stdout: market_as_json }
  })
}

test "the command prints the library's statements for any book" (world: World) with scenarios {
  input = json.encode(world.book())
  statements = plans.plan(world.book())
  with_tool(() => {
    expect run_command("", input: input) == CommandResult { stdout: reports.as_text(statements) }
    expect run_command("--json", input: input)
      == CommandResult { stdout: reports.as_json(statements) }
  })
}

test "a missing file or a wrong option exits with 2" with scenarios {
  with_tool(() => {
    expect run_command("x")
      == CommandResult { exit_code: 2, stderr: "card-claims: \"x\": no such file or folder\n" }
    expect run_command("missing.json") == CommandResult {
      exit_code: 2,
      stderr: "card-claims: \"missing.json\": no such file or folder\n",
    }

    expect run_command("--jason").exit_code == 2
    expect run_command("--help").stdout.contains("usage")
  })
}

test "a date that isn't one, or --failed without --close, exits with 2" with scenarios {
  options = each("--close 2027-02-30", "--close 2027-3-6", "--close", "--failed loan-7")
  with_tool(() => {
    outcome = run_command("bakery.json {options}")
    expect outcome.exit_code == 2 and outcome.stdout == ""
  })
}

test "a damaged book is planned or refused, with no panic or hang" (position: u16, new_byte: u8?) {
  var input = copy bakery.bytes
  index = Int(position) % input.size
  if new_byte is some(byte) { input[index] = byte } else { input.truncate(index) }
  _ = tasks.isolated(limits: tasks.Limits { cpu: :total(1s), memory: 1 << 28 }, () => {
    statements = plans.plan(Book.from_json(input)) catch _ { return 0 }
    reports.as_json(statements).size + reports.as_text(statements).size
  })
}

test "a reader that goes away ends the tool with 141" with scenarios {
  with_tool(() => {
    process = start_command("bakery.json")
    process.close_output()
    expect process.wait_for_exit(1m) == 141
  })
}
