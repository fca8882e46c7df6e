// Writes statements out for the command.
import json { Json }
import unicode { format_table }
import ./books { Amount, Name }
import ./settlements { Settlement }
import ./statements { Cover, Statement }

data Document is Json { merchants: List<Merchant> }

data Merchant {
  merchant: Name,
  can_promise: Amount,
  unrecovered_refunds: Amount,
  covers: List<Cover>,
  settlements: List<Settlement>,
}

spec fn Merchant.says(self, statement: Statement) -> Bool {
  @merchant == statement.merchant
    and @can_promise.units
      == statement.settlements.sum(settlement => settlement.merchant_keeps.units)
    and @unrecovered_refunds == statement.unrecovered_refunds
    and @covers == statement.covers
    and @settlements == statement.settlements
}

pub fn as_json(statements: [Statement]) -> Text {
  // Whoever reads the result gets every statement, in order, with all of its figures.
  claim json.try_decode<Document>(result) is some(document)
    and document.merchants.size == statements.size
    and every at, statement in statements { document.merchants[at].says(statement) }

  merchants = statements.map(statement => Merchant {
    merchant: statement.merchant,
    can_promise: statement.can_promise(),
    unrecovered_refunds: statement.unrecovered_refunds,
    covers: statement.covers,
    settlements: statement.settlements,
  })

  json.encode(Document { merchants }) + "\n"
}

// Tables for a person to read. Names only appear in cells, where control characters are replaced.
pub fn as_text(statements: [Statement]) -> Text {
  statements.map(statement => tables(statement).join("\n")).join("\n\n")
}

fn tables(statement: Statement) -> List<Text> {
  var parts: List<Text> = [summary(statement)]
  if not statement.covers.is_empty() { parts.push(covers_table(statement.covers)) }
  if not statement.settlements.is_empty() { parts.push(settlements_table(statement.settlements)) }
  if statement.covers.any(cover => cover.covered > 0) {
    parts.push(payments_table(statement.settlements))
  }

  parts
}

fn summary(statement: Statement) -> Text {
  var rows: List<List<Text>> = [
    ["Merchant", statement.merchant],
    ["Can still promise", "{statement.can_promise()}"],
  ]
  if statement.unrecovered_refunds > 0 {
    rows.push(["Unrecovered refunds", "{statement.unrecovered_refunds}"])
  }

  format_table(rows, [])
}

fn covers_table(covers: [Cover]) -> Text {
  var rows: List<List<Text>> = [
    ["Contract", "Payee", "Due", "Covered", "Shortfall", "Displaced", "Replacement"],
  ]
  for cover in covers {
    rows.push([
      cover.contract.id,
      cover.contract.payee,
      "{cover.due}",
      "{cover.covered}",
      "{cover.shortfall}",
      "{cover.displaced}",
      "{cover.replacement}",
    ])
  }

  if covers.any(cover => cover.overpaid > 0) {
    rows[0].push("Overpaid")
    for at, cover in covers { rows[at + 1].push("{cover.overpaid}") }
  }

  format_table(rows, [:left, :left, :right, :right, :right, :right, :right, :right])
}

fn settlements_table(settlements: [Settlement]) -> Text {
  proved require every settlement in settlements { settlement.adds_up() }

  var rows: List<List<Text>> = [
    ["Settles", "Network", "Expected", "Refunded", "Claimed", "Merchant keeps"],
  ]
  for settlement in settlements {
    claimed = settlement.payments.sum(payment => payment.amount)
    rows.push([
      "{settlement.date}",
      settlement.network,
      "{settlement.expected}",
      "{settlement.refunded}",
      "{claimed}",
      "{settlement.merchant_keeps}",
    ])
  }

  format_table(rows, [:left, :left, :right, :right, :right, :right])
}

fn payments_table(settlements: [Settlement]) -> Text {
  var rows: List<List<Text>> = [["Pay on", "Network", "Contract", "Payee", "Amount"]]
  for settlement in settlements {
    for payment in settlement.payments {
      rows.push([
        "{settlement.date}",
        settlement.network,
        payment.contract,
        payment.payee,
        "{payment.amount}",
      ])
    }
  }

  format_table(rows, [:left, :left, :left, :left, :right])
}
