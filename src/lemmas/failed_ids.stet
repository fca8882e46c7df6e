// Why closing never ignores a failed id, even with `drop_old`.
import time { Date }
import ../books { Book, Contract }
import ../closing/dropping { is_old, without_old }
import ../closing/failures { has_payment, pays_before }
import ../closing/updating { is_updated }
import ../closing_rules { is_paid_less }
import ../division { opening_pots, share_in }
import ../plans { is_planned }
import ../settlements { earlier_come_first, total_paid }
import ../statements { Statement }
import ./next_books { is_closing, is_covered_somewhere }
import ./one_statement { has_own_contracts, one_cover }

// A failed contract had a payment, which `usual` counts. So it's still owed money, and isn't old.
pub proof fn failure_counts(
  id: Text,
  whole: Book,
  usual: Book,
  book: Book,
  statements: [Statement],
  date: Date,
  failed: [Text],
) {
  require is_closing(whole, book, statements, date, failed)
  require is_closing(usual, book, statements, date, [])
  require failed.has(id), has_payment(id, statements, date)
  claim is_paid_less(id, whole, usual) and is_paid_less(id, without_old(whole, date), usual)

  if statements.first_where(statement => pays_before(statement, id, date)) is some(own)
      and own.covers.find_where(cover => cover.contract.id == id) is some(rank) {
    has_own_contracts(own, book)
    if book.contracts.find_where(contract => contract.id == id) is some(at) {
      spec now = whole.contracts[at]
      is_covered_somewhere(whole, book, statements, date, failed, at)
      is_covered_somewhere(usual, book, statements, date, [], at)
      prove is_updated(usual.contracts[at], own, rank, date, [])
      pays_something(own, rank, book, date)
      stays_while_owed(now, own, rank, date, failed)
    }
  }
}

proof fn pays_something(statement: Statement, rank: Int, book: Book, date: Date) {
  spec made = statement.settlements.filter(settlement => settlement.date < date)

  require is_planned(statement, book), 0 <= rank < statement.covers.size
  require pays_before(statement, statement.covers[rank].contract.id, date)

  claim total_paid(made, rank) > 0

  prove every other, cover in statement.covers {
    if cover.contract.id == statement.covers[rank].contract.id { other == rank }
  } by {
    one_cover(statement, rank, statement, other, book)
  }

  prove any settlement in made { settlement.paid_to(rank) > 0 }
}

proof fn stays_while_owed(
  contract: Contract,
  statement: Statement,
  rank: Int,
  date: Date,
  failed: [Text],
) {
  spec made = statement.settlements.filter(settlement => settlement.date < date)

  require 0 <= rank < statement.covers.size, is_updated(contract, statement, rank, date, failed)
  require failed.has(contract.id), total_paid(made, rank) > 0

  claim not is_old(contract, date)

  spec listed = statement.covers[rank].contract
  spec rest = statement.settlements[made.size..]
  earlier_come_first(statement.settlements, date)
  prove every settlement in rest { settlement.paid_to(rank) >= 0 }
  prove total_paid(statement.settlements, rank) > 0

  // Once it has ended, it has no shares to come, so what it has earned is its whole promise.
  if every period in contract.dates { period.through < date } {
    prove every settlement in rest { not listed.reaches(settlement.network, settlement.date) }
    prove opening_pots(rest).sum(pot => share_in(listed, pot)) == 0
    prove opening_pots(statement.all_settlements())
      == opening_pots(statement.closed_by(date)) + opening_pots(rest)
  }
}
