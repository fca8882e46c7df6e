// The checks that a book has to pass before it's planned.
import time { Date }
import ./books { Book, Contract, Name, mentions }
import ./refusals { Refusal }
import ./seniority { has_distinct_ids }

// A book with several faults is refused for the first one in this order.
pub fn check_entries(book: Book) {
  claim succeeds == has_consistent_entries(book)

  check_ids(book.contracts)
  if book.closed_before is some(first) { check_start(book, first) }
  check_paid(book)
  check_earned(book)
}

// `merchants` are those that the book mentions.
pub fn check_names(book: Book, merchants: [Name]) {
  proved require has_only_merchants(book, merchants)
  proved require every merchant in merchants { mentions(book, merchant) }
  claim succeeds == has_only_listed_names(book)

  if book.merchants is some(listed) and first_unlisted(merchants, listed) is some(name) {
    fail Refusal.unlisted_merchant(name)
  }

  if book.networks is some(listed) and first_unlisted(networks_in(book), listed) is some(name) {
    fail Refusal.unlisted_network(name)
  }
}

fn check_ids(contracts: [Contract]) {
  claim succeeds == has_distinct_ids(contracts)

  var seen = Set<Name>()
  for at, contract in contracts {
    invariant every id in seen {
      any earlier in 0..at { contracts[earlier].id == id }
    }

    if seen.has(contract.id) { fail Refusal.repeated_contract(contract.id) }
    seen.add(contract.id)
  }
}

fn check_start(book: Book, first: Date) {
  claim succeeds == starts_on(book, first)

  if not (book.today is some(today) and today >= first) { fail Refusal.today_not_open(first) }
  if book.receipts.first_where(receipt => receipt.date < first) is some(stale) {
    fail Refusal.closed_receipt(stale.date)
  }
}

// If a missing `paid` counted as 0, the payee would be paid again for all that's past.
fn check_paid(book: Book) {
  claim succeeds == has_paid_where_due(book)

  if book.today is not none
      and book.contracts.first_where(contract => contract.paid is none) is some(silent) {
    fail Refusal.missing_paid(silent.id)
  }
}

// If a missing `earned` counted as 0, the payee would lose its shares of all that's closed.
fn check_earned(book: Book) {
  claim succeeds == has_earned_where_due(book)

  for contract in book.contracts {
    needs_earned = book.closed_before is not none and contract.promise is :percent(_)
    if needs_earned and contract.earned is none { fail Refusal.missing_earned(contract.id) }
    if not needs_earned and contract.earned is not none {
      fail Refusal.unexpected_earned(contract.id)
    }
  }
}

fn networks_in(book: Book) -> List<Name> {
  book.receipts.map(receipt => receipt.network)
    + book.refunds.map(refund => refund.network)
    + book.contracts.flat_map(contract => contract.networks)
}

fn first_unlisted(names: [Name], listed: [Name]) -> Name? {
  claim (result is none) == every name in names { listed.has(name) }

  known = Set.of(listed)
  names.first_where(name => not known.has(name))
}

// Whether the book passes all of these checks.
pub spec fn is_consistent(book: Book) -> Bool {
  has_consistent_entries(book) and has_only_listed_names(book)
}

spec fn has_consistent_entries(book: Book) -> Bool {
  has_distinct_ids(book.contracts)
    and (if book.closed_before is some(first) { starts_on(book, first) })
    and has_paid_where_due(book)
    and has_earned_where_due(book)
}

spec fn starts_on(book: Book, first: Date) -> Bool {
  book.today is some(today)
    and today >= first
    and every receipt in book.receipts { receipt.date >= first }
}

spec fn has_paid_where_due(book: Book) -> Bool {
  book.today is none or every contract in book.contracts { contract.paid is not none }
}

spec fn has_earned_where_due(book: Book) -> Bool {
  every contract in book.contracts {
    (contract.earned is not none)
      == (book.closed_before is not none and contract.promise is :percent(_))
  }
}

spec fn has_only_listed_names(book: Book) -> Bool {
  (if book.merchants is some(listed) { has_only_merchants(book, listed) })
    and (if book.networks is some(listed) { has_only_networks(book, listed) })
}

spec fn has_only_merchants(book: Book, listed: [Name]) -> Bool {
  (every receipt in book.receipts { listed.has(receipt.merchant) })
    and (every refund in book.refunds { listed.has(refund.merchant) })
    and (every contract in book.contracts { listed.has(contract.merchant) })
}

spec fn has_only_networks(book: Book, listed: [Name]) -> Bool {
  (every receipt in book.receipts { listed.has(receipt.network) })
    and (every refund in book.refunds { listed.has(refund.network) })
    and every contract in book.contracts {
      every network in contract.networks { listed.has(network) }
    }
}
