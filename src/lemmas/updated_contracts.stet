// Why closing updates each contract just once, and why none of those sums can overflow.
import time { Date }
import ../books { Book, Contract, terms }
import ../closing/updating { are_updated, is_updated }
import ../division { opening_pots, promised_to, share_in }
import ../plans { is_plan_of }
import ../settlements { total_expected, total_paid }
import ../statements { Statement }
import ./one_statement { has_own_contracts, one_cover }

pub spec fn is_updated_in(
  contract: Contract,
  statements: [Statement],
  date: Date,
  failed: [Text],
) -> Bool {
  opaque

  any statement in statements {
    any rank in 0..statement.covers.size { is_updated(contract, statement, rank, date, failed) }
  }
}

pub proof fn is_updated_at(
  contract: Contract,
  statements: [Statement],
  at: Int,
  rank: Int,
  date: Date,
  failed: [Text],
) {
  require 0 <= at < statements.size, 0 <= rank < statements[at].covers.size
  require is_updated(contract, statements[at], rank, date, failed)
  claim is_updated_in(contract, statements, date, failed)
}

pub proof fn all_are_updated(
  contracts: [Contract],
  book: Book,
  statements: [Statement],
  date: Date,
  failed: [Text],
) {
  require is_plan_of(statements, book), contracts.size == book.contracts.size
  require every at, contract in contracts {
    contract.id == book.contracts[at].id and is_updated_in(contract, statements, date, failed)
  }

  claim are_updated(contracts, book.contracts, statements, date, failed)

  prove every at, contract in contracts { terms(contract) == terms(book.contracts[at]) } by {
    prove every statement in statements {
      every rank in 0..statement.covers.size {
        if is_updated(contract, statement, rank, date, failed) {
          terms(contract) == terms(book.contracts[at])
        }
      }
    } by {
      has_own_contracts(statement, book)
      prove book.contracts.has(statement.contracts()[rank])
    }
  }

  prove every statement in statements {
    every rank, cover in statement.covers {
      every contract in contracts {
        if contract.id == cover.contract.id { is_updated(contract, statement, rank, date, failed) }
      }
    }
  } by {
    prove every other in statements {
      every other_rank in 0..other.covers.size {
        if is_updated(contract, other, other_rank, date, failed) {
          other == statement and other_rank == rank
        }
      }
    } by {
      one_cover(statement, rank, other, other_rank, book)
    }
  }
}

// A contract's payments and shares in the first `count` settlements are within its promise.
pub proof fn sums_fit(statement: Statement, rank: Int, count: Int) {
  require 0 <= rank < statement.covers.size, 0 <= count <= statement.settlements.size

  spec contract = statement.covers[rank].contract
  spec made = statement.settlements[..count]
  spec rest = statement.settlements[count..]
  claim total_paid(made, rank) >= 0
  claim (contract.paid else 0).units + total_paid(made, rank) <= Int.max_value()
  claim total_expected(statement.past) + total_expected(made) <= Int.max_value()
  claim promised_to(contract, opening_pots(statement.past + made)) <= Int.max_value()

  prove every settlement in statement.settlements { settlement.paid_to(rank) >= 0 }
  prove opening_pots(rest).sum(pot => share_in(contract, pot)) >= 0
}
