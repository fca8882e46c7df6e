// Why closing never ignores a failed id, even with `drop_old`.
import time { Date }
import ../books { Book, Contract }
import ../closing { Closing }
import ../closing/dropping { is_old, without_old }
import ../closing/failures { has_payment, pays_before }
import ../closing_rules { is_paid_less }
import ../division { opening_pots, share_in }
import ../plans { is_planned }
import ../settlements { earlier_come_first, total_paid }
import ../statements { Statement }
import ./next_books { is_covered_somewhere }
import ./one_statement { has_own_contracts, one_cover }

// A failed contract had a payment, which `usual` counts. So it's still owed money, and isn't old.
pub proof fn failure_counts(closing: Closing, usual: Book, id: Text) {
  spec unfailed = Closing { ..closing, failed: [], next: usual }

  require closing.is_valid(), unfailed.is_valid()
  require closing.failed.has(id), has_payment(id, closing.statements, closing.date)

  claim is_paid_less(id, closing.next, usual)
    and is_paid_less(id, without_old(closing.next, closing.date), usual)

  if closing.statements.first_where(statement => pays_before(statement, id, closing.date))
        is some(own)
      and own.covers.find_where(cover => cover.contract.id == id) is some(rank) {
    has_own_contracts(own, closing.book)
    if closing.book.contracts.find_where(contract => contract.id == id) is some(at) {
      is_covered_somewhere(closing, at)
      is_covered_somewhere(unfailed, at)
      prove unfailed.updates(own, rank, usual.contracts[at])
      pays_something(own, rank, closing.book, closing.date)
      stays_while_owed(closing, own, rank, closing.next.contracts[at])
    }
  }
}

proof fn pays_something(statement: Statement, rank: Int, book: Book, date: Date) {
  spec made = statement.settlements.filter(settlement => settlement.date < date)

  require is_planned(statement, book), 0 <= rank < statement.covers.size
  require pays_before(statement, statement.covers[rank].contract.id, date)

  claim total_paid(made, rank) > 0

  prove every other, cover in statement.covers {
    if cover.contract.id == statement.covers[rank].contract.id { other == rank }
  } by {
    one_cover(statement, rank, statement, other, book)
  }

  prove any settlement in made { settlement.paid_to(rank) > 0 }
}

proof fn stays_while_owed(closing: Closing, statement: Statement, rank: Int, contract: Contract) {
  spec made = statement.settlements.filter(settlement => settlement.date < closing.date)

  require 0 <= rank < statement.covers.size, closing.updates(statement, rank, contract)
  require closing.failed.has(contract.id), total_paid(made, rank) > 0

  claim not is_old(contract, closing.date)

  spec listed = statement.covers[rank].contract
  spec rest = statement.settlements[made.size..]
  earlier_come_first(statement.settlements, closing.date)
  prove every settlement in rest { settlement.paid_to(rank) >= 0 }
  prove total_paid(statement.settlements, rank) > 0

  // Once it has ended, it has no shares to come, so what it has earned is its whole promise.
  if every period in contract.dates { period.through < closing.date } {
    prove every settlement in rest { not listed.reaches(settlement.network, settlement.date) }
    prove opening_pots(rest).sum(pot => share_in(listed, pot)) == 0
    prove opening_pots(statement.all_settlements())
      == opening_pots(statement.closed_by(closing.date)) + opening_pots(rest)
  }
}
