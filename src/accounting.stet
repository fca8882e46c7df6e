// What it means for a statement to account for its merchant's entries. Nothing here runs.
import ./books { Amount, Book, Contract, Receipt, Refund, contracts_of, receipts_of, refunds_of }
import ./settlements { Settlement, borne_by }
import ./statements { Statement }
import ./supplies { expected_on, has_receipt, refunds_through }

// Whether the statement is made from all of its merchant's entries, and from nobody else's.
pub spec fn is_from(statement: Statement, book: Book) -> Bool {
  accounts_for(
    statement,
    receipts_of(book, statement.merchant),
    refunds_of(book, statement.merchant),
    contracts_of(book, statement.merchant),
  )
}

// Whether the statement is made from just these entries, with none lost or counted twice.
pub spec fn accounts_for(
  statement: Statement,
  receipts: [Receipt],
  refunds: [Refund],
  contracts: [Contract],
) -> Bool {
  opaque

  is_permutation(statement.contracts(), contracts)
    and holds_receipts(statement.all_settlements(), receipts)
    and bears_refunds(statement.all_settlements(), statement.unrecovered_refunds, refunds)
}

// A Statement never lists a date and a network twice, so this leaves only one list of settlements.
pub spec fn holds_receipts(settlements: [Settlement], receipts: [Receipt]) -> Bool {
  settlements.sum(settlement => settlement.expected.units)
      == receipts.sum(receipt => receipt.amount.units)
    and lists_receipts(settlements, receipts)
}

pub spec fn lists_receipts(settlements: [Settlement], receipts: [Receipt]) -> Bool {
  (every settlement in settlements {
    has_receipt(receipts, settlement.date, settlement.network)
      and settlement.expected.units == expected_on(receipts, settlement.date, settlement.network)
  })
    and every receipt in receipts {
      any settlement in settlements {
        settlement.date == receipt.date and settlement.network == receipt.network
      }
    }
}

pub spec fn bears_refunds(
  settlements: [Settlement],
  unrecovered: Amount,
  refunds: [Refund],
) -> Bool {
  settlements.sum(settlement => settlement.refunded.units) + unrecovered.units
      == refunds.sum(refund => refund.amount.units)
    and every at, settlement in settlements {
      settlement.refunded.units == min(
        settlement.expected.units,
        refunds_through(refunds, settlement.date, settlement.network)
          - borne_by(settlements[..at], settlement.network),
      )
    }
}

// Whether each of the two totals fits in an Amount.
pub spec fn totals_fit(receipts: [Receipt], refunds: [Refund]) -> Bool {
  receipts.sum(receipt => receipt.amount.units) <= Int.max_value()
    and refunds.sum(refund => refund.amount.units) <= Int.max_value()
}

pub spec fn totals_fit_for(merchant: Str, book: Book) -> Bool {
  totals_fit(receipts_of(book, merchant), refunds_of(book, merchant))
}
