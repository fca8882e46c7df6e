// Which contracts a closing with `drop_old` leaves out.
import time { Date }
import ../books { Amount, Book, Contract }

// Whether a book that's closed before `date` can do without this contract. One that has ended but
// is still owed money has to stay, or nothing would report its shortfall.
pub fn is_old(contract: Contract, date: Date) -> Bool {
  // Once a percentage has ended, what it has earned is its whole promise.
  promised: Amount = match contract.promise {
    :fixed(sum) => sum
    :percent(_) => contract.earned else 0
  }

  contract.dates.all(period => period.through < date) and (contract.paid else 0) >= promised
}

pub spec fn without_old(next: Book, date: Date) -> Book {
  Book { ..next, contracts: next.contracts.filter(contract => not is_old(contract, date)) }
}
