// Reads both kinds of output back, and compares every figure with the statements.
import random
import ./books { Book, Contract, Money }
import ./plans { plan }
import ./samples { contract, largest, receipt }
import ./worlds { World, crowded_world, partway_world }

// A table's rows, with " | " between the cells.
type Rows = List<Text>

fn rows_in(printed: Str) -> Rows {
  printed.trim().lines().map(line => {
    line.split_text("  ").map(cell => cell.trim()).filter(cell => not cell.is_empty()).join(" | ")
  })
}

// Each merchant's tables.
fn tables_in(printed: Str) -> List<List<Rows>> {
  if printed.is_empty() { return [] }
  printed.split_text("\n\n\n").map(page => page.split_text("\n\n").map(part => rows_in(part)))
}

fn expected_tables(statement: Statement) -> List<Rows> {
  var totals: Rows = [
    "Merchant | {statement.merchant}",
    "Can still promise | {statement.settlements.sum(s => s.merchant_keeps)}",
  ]
  if statement.unrecovered_refunds != 0 {
    totals.push("Unrecovered refunds | {statement.unrecovered_refunds}")
  }

  var covers: Rows = ["Contract | Payee | Due | Covered | Shortfall | Displaced | Replacement"]
  has_overpaid = statement.covers.sum(c => c.overpaid) != 0
  if has_overpaid { covers[0].add(" | Overpaid") }
  for c in statement.covers {
    figures = "{c.due} | {c.covered} | {c.shortfall} | {c.displaced} | {c.replacement}"
    overpaid = if has_overpaid { " | {c.overpaid}" } else { "" }
    covers.push("{c.contract.id} | {c.contract.payee} | {figures}{overpaid}")
  }

  var settlements: Rows = ["Settles | Network | Expected | Refunded | Claimed | Merchant keeps"]
  var payments: Rows = ["Pay on | Network | Contract | Payee | Amount"]
  for s in statement.settlements {
    place = "{s.date} | {s.network}"
    claimed: Money = s.expected - s.refunded - s.merchant_keeps
    settlements.push("{place} | {s.expected} | {s.refunded} | {claimed} | {s.merchant_keeps}")
    for p in s.payments {
      payments.push("{place} | {p.contract} | {p.payee} | {p.amount}")
    }
  }

  // A table that would only have its heading is left out.
  [totals, covers, settlements, payments].filter(rows => rows.size > 1)
}

fn expect_to_read_back(statements: [Statement]) {
  expect tables_in(as_text(statements)) == statements.map(statement => expected_tables(statement))

  merchants = json.decode_strict<Document>(as_json(statements)).merchants
  expect merchants.size == statements.size
  for at, statement in statements {
    expect merchants[at] == Merchant {
      merchant: statement.merchant,
      can_promise: statement.settlements.sum(s => s.merchant_keeps),
      unrecovered_refunds: statement.unrecovered_refunds,
      covers: statement.covers,
      settlements: statement.settlements,
    }
  }
}

test "the tables and the JSON say just what the statements say" (world: World) {
  expect_to_read_back(plan(world.book()))
}

test "the tables and the JSON say just what crowded books' statements say" {
  var rng = random.new(2), unpaid_seniors = 0, unrecovered = 0
  for _ in 0..500 {
    statements = plan(crowded_world(edit rng).book())
    expect_to_read_back(statements)
    covers = statements[0].covers
    if covers[0].covered == 0 and covers.any(cover => cover.covered > 0) { unpaid_seniors += 1 }
    if statements[0].unrecovered_refunds > 0 { unrecovered += 1 }
  }

  expect unpaid_seniors >= 10 and unrecovered >= 10
}

test "the tables and the JSON say just what the statements say, partway through a book" {
  var rng = random.new(6), overpaid = 0
  for _ in 0..200 {
    statements = plan(partway_world(edit rng).book())
    expect_to_read_back(statements)
    if statements[0].covers.any(cover => cover.overpaid > 0) { overpaid += 1 }
  }

  expect overpaid >= 10
}

test "only a merchant with an overpaid contract has an Overpaid column, even for a cent" {
  contracts = [
    Contract { ..contract("a", :fixed(5)), paid: 5, merchant: "bar" },
    Contract { ..contract("b", :fixed(5)), paid: 5.01 },
  ]
  [bar, shop] =
    tables_in(as_text(plan(Book { receipts: [], contracts }))) else panic("there are two merchants")
  expect bar[1][1] == "a | payee of a | 0.00 | 0.00 | 0.00 | 0.00 | 0.00"
  expect shop[1][1] == "b | payee of b | 0.00 | 0.00 | 0.00 | 0.00 | 0.00 | 0.01"
}

test "a single cent is an instruction, whichever contract gets it" {
  contracts = ["a", "b", "c"].map(id => contract(id, :fixed(5), networks: [id]))
  for id in ["a", "b", "c"] {
    statements = plan(Book { receipts: [receipt(5, 0.01, id)], contracts })
    expect tables_in(as_text(statements))[0][3][1..]
      == ["2027-03-05 | {id} | {id} | payee of {id} | 0.01"]
  }
}

test "the largest amounts are printed to the cent" {
  book = Book {
    receipts: [receipt(5, largest)],
    contracts: [contract("a", :fixed(largest - 0.01))],
  }

  statements = plan(book)
  expect_to_read_back(statements)
  expect as_text(statements).ends_with("payee of a  92233720368547758.06\n")
  expect as_json(statements).contains(`"payee":"payee of a","amount":92233720368547758.06}`)
}
