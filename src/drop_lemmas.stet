// Why dropping old contracts is safe. An old contract is due nothing, so it draws nothing, and the
// others rank and draw as they did.
part of plans

spec fn is_closed_on(book: Book, date: Date) -> Bool {
  book.today == date and every receipt in book.receipts { receipt.date >= date }
}

// A contract that has ended reaches nothing in a closed book, so all that it's due is a shortfall.
proof fn old_ones_are_settled(statement: Statement, whole: Book, date: Date, rank: Int) {
  require is_planned(statement, whole), is_closed_on(whole, date)
  require 0 <= rank < statement.covers.size

  spec cover = statement.covers[rank]
  claim is_old(cover.contract, date) == not is_still_needed(cover, date)
  claim if is_old(cover.contract, date) { cover.due == 0 }

  if every period in cover.contract.dates { period.through < date } {
    spec all = statement.all_settlements()
    prove lists_receipts(all, receipts_of(whole, statement.merchant))
    prove every settlement in all { settlement.date >= date }
    prove every settlement in all {
      not cover.contract.reaches(settlement.network, settlement.date)
    }

    prove opening_pots(all).sum(pot => share_in(cover.contract, pot)) == 0
    prove every settlement in statement.settlements { settlement.paid_to(rank) == 0 }
    prove cover.covered == 0
  }
}

proof fn fewer_contracts_fit(whole: Book, date: Date) {
  spec next = without_old(whole, date)

  require is_consistent(whole), promises_fit(whole)
  require every merchant: Name { totals_fit_for(merchant, whole) }

  claim is_consistent(next) and promises_fit(next)
  claim every merchant: Name { totals_fit_for(merchant, next) }
}
