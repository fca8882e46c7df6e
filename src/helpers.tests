// Helpers that several files of tests share. They work their answers out from a book and its plan,
// and use nothing of closing.
import time { Date }
import ./books { Amount, Book, Contract, Name }
import ./plans { plan }
import ./settlements { Settlement }
import ./statements { Statement }

// A merchant that the book doesn't mention gets an empty statement.
pub fn statement_of(merchant: Str, book: Book) -> Statement {
  plan(book).first_where(statement => statement.merchant == merchant)
    else Statement.new(merchant, [], 0, book.today)
}

// The book once the bank has made its payments that are dated before `today`.
pub fn moved_on(book: Book, today: Date) -> Book {
  settled = plan(book).flat_map(statement => statement.settlements.filter(s => s.date < today))
  contracts = book.contracts.map(contract => Contract {
    ..contract,
    paid: (contract.paid else 0) + paid_in(settled, contract),
  })

  Book { ..book, today, contracts }
}

pub fn paid_in(settlements: [Settlement], contract: Contract) -> Amount {
  settlements.sum(s => s.payments.filter(p => p.contract == contract.id).sum(p => p.amount))
}

// The cents that a contract is promised, from the book alone.
pub fn promised(contract: Contract, book: Book) -> Int {
  match contract.promise {
    :fixed(sum) => sum.units
    :percent(percent) => (contract.earned else 0).units
      + book.receipts
        .filter(r => r.merchant == contract.merchant and contract.reaches(r.network, r.date))
        .group_by(r => (r.date, r.network))
        .values()
        .sum(receipts => receipts.sum(r => r.amount.units) * percent.units / 1_000_000)
  }
}

// The ids of the contracts whose `paid` goes up if nothing fails.
pub fn ids_paid(book: Book, date: Date) -> List<Name> {
  had = Map.of(book.contracts, listed => (listed.id, listed.paid else 0))
  moved_on(book, date).contracts.filter(c => c.paid != had[c.id]).map(c => c.id)
}
