// Checks the ids of the contracts whose payments are said to have failed.
import time { Date }
import ../books { Book, Contract }
import ../refusals { Refusal }
import ../statements { Statement }

// An unknown id is refused before one that has no payment, wherever they're listed.
pub fn check_failed(failed: [Text], book: Book, statements: [Statement], date: Date) {
  claim succeeds == every id in failed { can_have_failed(id, book, statements, date) }

  if first_unknown(failed, book.contracts) is some(id) { fail Refusal.unknown_contract(id) }
  if first_without_payment(failed, statements, date) is some(id) {
    fail Refusal.no_payment_to_fail(id)
  }
}

fn first_unknown(ids: [Text], contracts: [Contract]) -> Text? {
  claim (result is none) == every id in ids {
    any contract in contracts { contract.id == id }
  }

  known = Set.of(contracts.map(contract => contract.id))
  ids.first_where(id => not known.has(id))
}

fn first_without_payment(ids: [Text], statements: [Statement], date: Date) -> Text? {
  claim (result is none) == every id in ids { has_payment(id, statements, date) }

  if ids.is_empty() { return none }
  var paid = Set<Text>()
  for at, statement in statements {
    invariant every id: Text { paid.has(id) == has_payment(id, statements[..at], date) }

    paid.add_all(ids_paid_before(statement, date))
  }

  ids.first_where(id => not paid.has(id))
}

fn ids_paid_before(statement: Statement, date: Date) -> Set<Text> {
  claim every id: Text { result.has(id) == pays_before(statement, id, date) }

  made = statement.made_before(date)
  var paid = Set<Text>()
  for at, settlement in made {
    invariant every id: Text {
      paid.has(id) == any done in made[..at] {
        any payment in done.payments { payment.contract == id }
      }
    }

    for payment in settlement.payments { paid.add(payment.contract) }
  }

  paid
}

pub spec fn can_have_failed(id: Str, book: Book, statements: [Statement], date: Date) -> Bool {
  (any contract in book.contracts { contract.id == id }) and has_payment(id, statements, date)
}

// Whether the plan pays anything under this contract before `date`.
pub spec fn has_payment(id: Str, statements: [Statement], date: Date) -> Bool {
  any statement in statements { pays_before(statement, id, date) }
}

pub spec fn pays_before(statement: Statement, id: Str, date: Date) -> Bool {
  any settlement in statement.settlements {
    settlement.date < date and any payment in settlement.payments { payment.contract == id }
  }
}
