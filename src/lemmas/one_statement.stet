// Facts about any one statement that `plan` returns.
import time { Date }
import ../accounting { is_from }
import ../books { Book, contracts_of, receipts_of, terms_of }
import ../division { allotted, opening_pots }
import ../plans { is_plan_of, is_planned }
import ../promises { promise_in, promised_by_receipts }
import ../seniority { has_distinct_ids, is_ranked }
import ../settlements { Settlement, earlier_come_first }
import ../statements { Statement, promise_at }

pub proof fn has_own_contracts(statement: Statement, book: Book) {
  require is_from(statement, book)
  claim every contract in statement.contracts() {
    book.contracts.has(contract) and contract.merchant == statement.merchant
  }

  claim every contract in book.contracts {
    contract.merchant != statement.merchant or statement.contracts().has(contract)
  }

  spec own = contracts_of(book, statement.merchant)
  prove is_permutation(statement.contracts(), own)
}

pub proof fn every_contract_has_a_cover(statements: [Statement], book: Book) {
  require is_plan_of(statements, book)
  claim every contract in book.contracts {
    any statement in statements {
      any cover in statement.covers { cover.contract == contract }
    }
  } by {
    if statements.first_where(statement => statement.merchant == contract.merchant) is some(own) {
      has_own_contracts(own, book)
    }
  }
}

// An id belongs to one contract, which has one rank in one statement.
pub proof fn one_cover(one: Statement, rank: Int, other: Statement, other_rank: Int, book: Book) {
  require is_planned(one, book), is_planned(other, book)
  require 0 <= rank < one.covers.size, 0 <= other_rank < other.covers.size
  require one.covers[rank].contract.id == other.covers[other_rank].contract.id
  claim one.merchant == other.merchant
    and one.covers[rank].contract == other.covers[other_rank].contract
  claim if one == other { rank == other_rank }

  has_own_contracts(one, book)
  has_own_contracts(other, book)
  prove book.contracts.has(one.contracts()[rank])
    and book.contracts.has(other.contracts()[other_rank])
}

pub proof fn ranks_by_terms(statement: Statement, book: Book) {
  spec ranked = terms_of(statement.contracts())
  spec listed = terms_of(book.contracts)

  require is_planned(statement, book)

  claim has_distinct_ids(listed) and is_ranked(ranked, listed)
  claim every contract in ranked {
    listed.has(contract) and contract.merchant == statement.merchant
  }

  claim every contract in listed {
    contract.merchant != statement.merchant or ranked.has(contract)
  }

  has_own_contracts(statement, book)
}

pub proof fn promise_at_is_in(statement: Statement, book: Book, rank: Int) {
  require is_planned(statement, book), 0 <= rank < statement.covers.size
  claim promise_at(statement, rank) == promise_in(book, statement.covers[rank].contract)

  promised_by_receipts(
    statement.covers[rank].contract,
    statement.all_settlements(),
    receipts_of(book, statement.merchant),
  )
}

pub proof fn cover_is_allotted(statement: Statement, rank: Int) {
  require 0 <= rank < statement.covers.size

  spec amounts = allotted(statement.debts(), rank, opening_pots(statement.settlements))
  claim statement.covers[rank].covered.units == amounts.sum()
}

pub proof fn one_payment_each(settlement: Settlement) {
  require every later, payment in settlement.payments {
    every earlier in 0..later { settlement.payments[earlier].rank < payment.rank }
  }

  claim every at, payment in settlement.payments {
    settlement.paid_to(payment.rank) == payment.amount.units
  } by {
    prove settlement.payments[..at].sum(other => if other.rank == payment.rank {
      other.amount.units
    } else {
      0
    }) == 0
  }
}

// The closed settlements are those before the date, and they come first.
pub proof fn closed_come_first(statement: Statement, today: Date?, date: Date) {
  spec all = statement.all_settlements()
  spec count = statement.closed_by(date).size

  require statement.is_as_of(today), (today else date) <= date

  claim count <= all.size and statement.closed_by(date) == all[..count]
  claim every at, settlement in all { (at < count) == (settlement.date < date) }

  earlier_come_first(statement.settlements, date)
}
