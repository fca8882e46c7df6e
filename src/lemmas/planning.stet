// Why `plan` makes each statement from just its merchant's entries.
import ../accounting { bears_refunds, holds_receipts, totals_fit, totals_fit_for }
import ../books { Book, Contract, Name, Receipt, Refund, contracts_of, receipts_of }
import ../division { opening_pots, promised_to }
import ../promises {
  fits_without_earned, promise_from, promise_in, promised_by_receipts, promises_fit,
  promises_fit_from,
}
import ../settlements { Settlement, borne_by, is_in_order, match_after_refunds, total_expected }
import ../statements { Statement }
import ../supplies { Supply, refunded_on }
import ./two_statements { matching_ones_bear_the_same }

// What fits in the whole book fits in one merchant's part of it.
pub proof fn own_entries_fit(book: Book, merchant: Name) {
  spec receipts = receipts_of(book, merchant)
  spec contracts = contracts_of(book, merchant)

  claim if totals_fit(book.receipts, book.refunds) { totals_fit_for(merchant, book) }
  claim if promises_fit(book) { promises_fit_from(contracts, receipts) }
  claim every contract in contracts {
    promise_in(book, contract) == promise_from(contract, receipts)
  }
}

spec fn are_made_from(settlements: [Settlement], supplies: [Supply]) -> Bool {
  settlements.size == supplies.size and every at, supply in supplies {
    settlements[at].network == supply.network
      and settlements[at].expected == supply.expected
      and settlements[at].refunded == supply.refunded
  }
}

pub proof fn totals_match_the_supplies(settlements: [Settlement], supplies: [Supply]) {
  require are_made_from(settlements, supplies)
  claim settlements.sum(settlement => settlement.expected.units)
    == supplies.sum(supply => supply.expected.units)
  claim settlements.sum(settlement => settlement.refunded.units)
    == supplies.sum(supply => supply.refunded.units)
  claim every network: Name {
    borne_by(settlements, network) == refunded_on(supplies, network)
  }
}

pub proof fn earlier_totals_match(settlements: [Settlement], supplies: [Supply]) {
  require are_made_from(settlements, supplies)
  claim every at, settlement in settlements {
    borne_by(settlements[..at], settlement.network)
      == refunded_on(supplies[..at], settlement.network)
  }
}

// However `opening` has been divided so far, it gives a contract the promise that the receipts do.
pub proof fn promise_is_from_receipts(
  contract: Contract,
  opening: [Settlement],
  settlements: [Settlement],
  receipts: [Receipt],
) {
  require is_in_order(opening), holds_receipts(opening, receipts)
  require total_expected(opening) <= Int.max_value(), match_after_refunds(opening, settlements)
  claim promised_to(contract, opening_pots(settlements)) == promise_from(contract, receipts)
  claim if contract.earned is none { promise_from(contract, receipts) <= Int.max_value() }

  promised_by_receipts(contract, opening, receipts)
  fits_without_earned(contract, opening)
}

// Dividing the settlements doesn't change what they bring or bear.
pub proof fn paying_keeps_the_accounts(
  opening: [Settlement],
  statement: Statement,
  receipts: [Receipt],
  refunds: [Refund],
) {
  spec settlements = statement.all_settlements()

  require match_after_refunds(opening, settlements)
  require holds_receipts(opening, receipts),
    bears_refunds(opening, statement.unrecovered_refunds, refunds)

  claim holds_receipts(settlements, receipts)
  claim bears_refunds(settlements, statement.unrecovered_refunds, refunds)

  matching_ones_bear_the_same(opening, settlements)
  prove every at, settlement in settlements {
    borne_by(settlements[..at], settlement.network) == borne_by(opening[..at], settlement.network)
  } by {
    matching_ones_bear_the_same(opening[..at], settlements[..at])
  }
}
