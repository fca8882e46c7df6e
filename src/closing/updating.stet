// Adds the closed days' payments to each contract's `paid`, and their shares to its `earned`.
import time { Date }
import ../books { Amount, Book, Contract, Name, terms, terms_of }
import ../demands { total_shares }
import ../division { opening_pots, promised_to }
import ../lemmas/one_statement { every_contract_has_a_cover }
import ../lemmas/updated_contracts { all_are_updated, is_updated_at, is_updated_in, sums_fit }
import ../plans { is_plan_of }
import ../settlements { Settlement, total_expected, total_paid }
import ../statements { Statement }

pub fn next_contracts(
  book: Book,
  statements: [Statement],
  date: Date,
  failed: [Text],
) -> List<Contract> {
  proved require is_plan_of(statements, book)
  claim are_updated(result, book.contracts, statements, date, failed)
  claim never panics

  failed_ids = Set.of(failed)
  var by_id = Map<Name, Contract>()
  for at, statement in statements {
    invariant every done in statements[..at] {
      every cover in done.covers { by_id.has(cover.contract.id) }
    }

    made = statement.made_before(date)
    received = totals_by_rank(statement, made)
    for rank, cover in statement.covers {
      invariant every id, contract in by_id {
        contract.id == id and is_updated_in(contract, statements, date, failed)
      }

      invariant every done in statements[..at] {
        every other in done.covers { by_id.has(other.contract.id) }
      }

      invariant every senior in statement.covers[..rank] { by_id.has(senior.contract.id) }

      id = cover.contract.id
      proof sums_fit(statement, rank, made.size)
      paid: Amount = (cover.contract.paid else 0)
        + if failed_ids.has(id) { 0 } else { received[rank] }
      earned = earned_after(cover.contract, statement.past, made)
      updated = Contract { ..cover.contract, paid, earned }
      prove is_updated(updated, statement, rank, date, failed)
      proof is_updated_at(updated, statements, at, rank, date, failed)
      by_id[id] = updated
    }
  }

  proof every_contract_has_a_cover(statements, book)
  contracts =
    book.contracts.map(contract => by_id.get(contract.id) else panic("every contract has a cover"))
  proof all_are_updated(contracts, book, statements, date, failed)
  contracts
}

// What some of a statement's settlements pay to each of its contracts.
fn totals_by_rank(statement: Statement, made: [Settlement]) -> List<Amount> {
  proved require made.is_prefix_of(statement.settlements)
  claim result.size == statement.covers.size
  claim every rank, sum in result { sum.units == total_paid(made, rank) }

  var totals: List<Amount> = List.filled(statement.covers.size, 0)
  for at, settlement in made {
    invariant totals.size == statement.covers.size
    invariant every rank, sum in totals { sum.units == total_paid(made[..at], rank) }

    prove settlement == statement.settlements[at]
    for done, payment in settlement.payments {
      invariant totals.size == statement.covers.size
      invariant every rank, sum in totals {
        sum.units
          == total_paid(made[..at], rank)
            + settlement.payments[..done].sum(other => if other.rank == rank {
              other.amount.units
            } else {
              0
            })
      }

      prove payment.rank < totals.size
      proof sums_fit(statement, payment.rank, at + 1)
      prove statement.settlements[..at + 1] == made[..at] + [settlement]
      prove settlement.payments[..done + 1].sum(other => if other.rank == payment.rank {
        other.amount.units
      } else {
        0
      }) <= settlement.paid_to(payment.rank)

      totals[payment.rank] += payment.amount
    }
  }

  totals
}

fn earned_after(contract: Contract, past: [Settlement], made: [Settlement]) -> Amount? {
  spec exact = promised_to(contract, opening_pots(past + made))

  proved require total_expected(past) + total_expected(made) <= Int.max_value(),
    exact <= Int.max_value()
  claim (result is none) == (contract.promise is :fixed(_))
  claim if result is some(earned) { earned.units == exact }

  if contract.promise is :fixed(_) { return none }
  prove opening_pots(past + made) == opening_pots(past) + opening_pots(made)
  (contract.earned else 0) + total_shares(contract, past) + total_shares(contract, made)
}

pub spec fn are_updated(
  contracts: [Contract],
  listed: [Contract],
  statements: [Statement],
  date: Date,
  failed: [Text],
) -> Bool {
  opaque

  terms_of(contracts) == terms_of(listed) and every statement in statements {
    every rank, cover in statement.covers {
      every contract in contracts {
        if contract.id == cover.contract.id { is_updated(contract, statement, rank, date, failed) }
      }
    }
  }
}

// Whether this is the contract of that rank, with its payments and its shares before `date` added.
pub spec fn is_updated(
  contract: Contract,
  statement: Statement,
  rank: Int,
  date: Date,
  failed: [Text],
) -> Bool {
  opaque

  made = statement.settlements.filter(settlement => settlement.date < date)
  received = if failed.has(contract.id) { 0 } else { total_paid(made, rank) }
  statement.covers.get(rank) is some(cover)
    and terms(contract) == terms(cover.contract)
    and contract.paid is some(paid)
    and paid.units == (cover.contract.paid else 0).units + received
    and match contract.promise {
      :fixed(_) => contract.earned is none
      :percent(_) => contract.earned is some(earned)
        and earned.units == promised_to(cover.contract, opening_pots(statement.closed_by(date)))
    }
}
