// What a contract is promised, from its merchant's receipts alone. Nothing here runs.
import time { Date }
import ./accounting { lists_receipts }
import ./books { Book, Contract, Name, Receipt, receipts_of }
import ./division { opening_pots, promised_to, share_in }
import ./settlements { Settlement, is_in_order, total_expected }
import ./supplies { expected_on, has_receipt }

spec data Place { date: Date, network: Name }

// The dates and networks that have a receipt, once each.
spec fn places_of(receipts: [Receipt]) -> [Place] {
  claim result.all_distinct(place => place)
  claim every place in result { has_receipt(receipts, place.date, place.network) }
  claim every receipt in receipts {
    result.has(Place { date: receipt.date, network: receipt.network })
  }

  last = receipts.last() else return []
  earlier = places_of(receipts[..receipts.size - 1])
  place = Place { date: last.date, network: last.network }
  if earlier.has(place) { earlier } else { earlier + [place] }
}

spec fn share_at(contract: Contract, place: Place, receipts: [Receipt]) -> Int {
  match contract.promise {
    :percent(percent) if contract.reaches(place.network, place.date) =>
      expected_on(receipts, place.date, place.network) * percent.units / 1_000_000
    else => 0
  }
}

// The cents that it's promised: its fixed sum, or what it has earned and its share of each
// settlement.
pub spec fn promise_from(contract: Contract, receipts: [Receipt]) -> Int {
  opaque

  match contract.promise {
    :fixed(sum) => sum.units
    :percent(_) => (contract.earned else 0).units
      + places_of(receipts).sum(place => share_at(contract, place, receipts))
  }
}

pub spec fn promise_in(book: Book, contract: Contract) -> Int {
  promise_from(contract, receipts_of(book, contract.merchant))
}

// Without `earned`, a promise is an Amount or a part of the merchant's receipts.
pub spec fn promises_fit(book: Book) -> Bool {
  every contract in book.contracts {
    contract.earned is none or promise_in(book, contract) <= Int.max_value()
  }
}

pub spec fn promises_fit_from(contracts: [Contract], receipts: [Receipt]) -> Bool {
  every contract in contracts {
    contract.earned is none or promise_from(contract, receipts) <= Int.max_value()
  }
}

// A statement's settlements give the same promise as the receipts that they're made from.
pub proof fn promised_by_receipts(
  contract: Contract,
  settlements: [Settlement],
  receipts: [Receipt],
) {
  require is_in_order(settlements), lists_receipts(settlements, receipts)
  claim promised_to(contract, opening_pots(settlements)) == promise_from(contract, receipts)

  spec places =
    settlements.map(settlement => Place { date: settlement.date, network: settlement.network })
  places_are_a_permutation(places, places_of(receipts))
  permutation_sum(places, places_of(receipts), place => share_at(contract, place, receipts))
  prove every at, pot in opening_pots(settlements) {
    share_in(contract, pot) == share_at(contract, places[at], receipts)
  }
}

proof fn places_are_a_permutation(some_places: [Place], others: [Place]) {
  decreases some_places.size
  require some_places.all_distinct(place => place), others.all_distinct(place => place)
  require every place in some_places { others.has(place) }
  require every place in others { some_places.has(place) }
  claim is_permutation(some_places, others)

  if some_places.last() is some(last) and others.find_where(place => place == last) is some(at) {
    places_are_a_permutation(some_places[..some_places.size - 1], others.without(at))
  }
}

pub proof fn fits_without_earned(contract: Contract, settlements: [Settlement]) {
  require total_expected(settlements) <= Int.max_value()
  claim if contract.earned is none {
    promised_to(contract, opening_pots(settlements)) <= Int.max_value()
  }

  prove opening_pots(settlements).sum(pot => share_in(contract, pot)) <= total_expected(settlements)
}
