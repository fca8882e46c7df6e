// Closes a book's days, and writes the next book.
part of plans

import ./demands { total_shares }

// Takes the plan's payments before `date` as made, and returns the book that starts on that date.
// `failed` has the ids of any contracts whose payments didn't go through.
pub fn close(book: Book, date: Date, failed: [Text] = []) -> Book {
  statements = plan(book)
  if book.today is some(today) and date < today { fail Refusal.closes_before_today(today) }
  if first_unknown(failed, book.contracts) is some(id) { fail Refusal.unknown_contract(id) }

  Book {
    ..book,
    receipts: book.receipts.filter(receipt => receipt.date >= date),
    contracts: next_contracts(book.contracts, statements, date, Set.of(failed)),
    refunds: carried_refunds(book.refunds, statements, date)
      + book.refunds.filter(refund => refund.date >= date),
    today: date,
    closed_before: date,
  }
}

fn first_unknown(ids: [Text], contracts: [Contract]) -> Text? {
  known = Set.of(contracts.map(contract => contract.id))
  ids.first_where(id => not known.has(id))
}

fn next_contracts(
  listed: [Contract],
  statements: [Statement],
  date: Date,
  failed: Set<Text>,
) -> List<Contract> {
  var by_id = Map<Name, Contract>()
  for statement in statements {
    for contract in contracts_after(statement, date, failed) { by_id[contract.id] = contract }
  }

  listed.map(contract => by_id.get(contract.id) else panic("every contract has a cover"))
}

// One merchant's contracts as the next book has them, from the most senior down.
fn contracts_after(statement: Statement, date: Date, failed: Set<Text>) -> List<Contract> {
  made = statement.made_before(date)
  received = totals_by_rank(made, statement.covers.size)
  var contracts = List<Contract>()
  for rank, cover in statement.covers {
    contract = cover.contract
    paid: Amount = (contract.paid else 0) + if failed.has(contract.id) { 0 } else { received[rank] }
    earned: Amount? = match contract.promise {
      :fixed(_) => none
      :percent(_) => (contract.earned else 0)
        + total_shares(contract, statement.past)
        + total_shares(contract, made)
    }

    contracts.push(Contract { ..contract, paid, earned })
  }

  contracts
}

fn totals_by_rank(settlements: [Settlement], count: Size) -> List<Amount> {
  var totals: List<Amount> = List.filled(count, 0)
  for settlement in settlements {
    for payment in settlement.payments { totals[payment.rank] += payment.amount }
  }

  totals
}

// What the closed settlements didn't bear of the refunds before `date`, by merchant and network.
fn carried_refunds(refunds: [Refund], statements: [Statement], date: Date) -> List<Refund> {
  by_merchant = refunds.filter(refund => refund.date < date).group_by(refund => refund.merchant)
  var carried = List<Refund>()
  for statement in statements {
    asked: [Refund] = by_merchant.get(statement.merchant) else []
    carried.append(carried_by(statement, asked, date))
  }

  carried
}

fn carried_by(statement: Statement, asked: [Refund], date: Date) -> List<Refund> {
  var owed = Map<Name, Amount>()
  for refund in asked { owed.get_or_insert(refund.network, 0) += refund.amount }
  take_off_borne(edit owed, statement.past)
  take_off_borne(edit owed, statement.made_before(date))

  merchant = statement.merchant
  var carried = owed.entry_list()
    .map(entry => Refund { merchant, network: entry.key, date, amount: entry.value })
    .filter(refund => refund.amount > 0)
  carried.sort_by(refund => refund.network[..])
  carried
}

fn take_off_borne(edit owed: Map<Name, Amount>, settlements: [Settlement]) {
  for settlement in settlements {
    owed.get_or_insert(settlement.network, 0) -= settlement.refunded
  }
}
