// Turns a book into a statement for each merchant. plan_rules.stet compares the plans of two books.
import time { Date }
import ./accounting {
  accounts_for, bears_refunds, holds_receipts, is_from, totals_fit, totals_fit_for,
}
import ./books {
  Amount, Book, Contract, Name, Receipt, Refund, contracts_of, mentions, receipts_of, refunds_of,
}
import ./consistency { check_entries, check_names, is_consistent }
import ./lemmas/planning {
  earlier_totals_match, own_entries_fit, paying_keeps_the_accounts, promise_is_from_receipts,
  totals_match_the_supplies,
}
import ./promises { promise_in, promises_fit, promises_fit_from }
import ./refusals { Refusal }
import ./seniority { by_seniority, has_distinct_ids, is_ranked, ranked_in_book }
import ./settlements { match_after_refunds }
import ./statements { Statement }
import ./supplies { after_refunds, gather }

// Returns a statement for each merchant that the book mentions, in order of name.
pub fn plan(book: Book) -> List<Statement> {
  // Each statement is made from all of its merchant's entries, and from nobody else's.
  claim if succeeds {
    every statement in result { is_from(statement, book) }
  }

  // A settlement is only listed, and so only paid out or offered, if it's still to come.
  claim if succeeds {
    every statement in result { statement.is_as_of(book.today) }
  }

  // Contracts rank by registration date, and then as the book lists them.
  claim if succeeds {
    every statement in result { is_ranked(statement.contracts(), book.contracts) }
  }

  // Each merchant that the book mentions has just one statement, and nobody else has any.
  claim if succeeds {
    every statement in result { mentions(book, statement.merchant) }
  }

  claim if succeeds {
    (every receipt in book.receipts { has_statement(result, receipt.merchant) })
      and (every refund in book.refunds { has_statement(result, refund.merchant) })
      and (every contract in book.contracts { has_statement(result, contract.merchant) })
  }

  claim if succeeds {
    every later in 0..result.size {
      every earlier in 0..later { result[earlier].merchant < result[later].merchant }
    }
  }

  // A book is only refused if it isn't consistent, or for a promise or a merchant's total that
  // doesn't fit in an Amount.
  claim if succeeds { is_consistent(book) and promises_fit(book) }
  claim if succeeds {
    every statement in result { totals_fit_for(statement.merchant, book) }
  }

  claim if is_consistent(book) and promises_fit(book) and totals_fit(book.receipts, book.refunds) {
    succeeds
  }

  claim if is_consistent(book)
      and promises_fit(book)
      and every merchant: Name { totals_fit_for(merchant, book) } {
    succeeds
  }

  claim never panics

  check_entries(book)
  merchants = merchants_in(book)
  check_names(book, merchants)

  receipts = book.receipts.group_by(receipt => receipt.merchant)
  refunds = book.refunds.group_by(refund => refund.merchant)
  contracts = book.contracts.group_by(contract => contract.merchant)
  var statements = List<Statement>()
  for at, merchant in merchants {
    invariant statements.size == at and every i in 0..at { statements[i].merchant == merchants[i] }
    invariant every statement in statements { totals_fit_for(statement.merchant, book) }
    invariant every contract in book.contracts {
      contract.earned is none
        or not merchants[..at].has(contract.merchant)
        or promise_in(book, contract) <= Int.max_value()
    }

    own_receipts: [Receipt] = receipts.get(merchant) else []
    own_refunds: [Refund] = refunds.get(merchant) else []
    own_contracts: [Contract] = contracts.get(merchant) else []
    prove own_receipts == receipts_of(book, merchant)
      and own_refunds == refunds_of(book, merchant)
      and own_contracts == contracts_of(book, merchant)
    proof own_entries_fit(book, merchant)

    statement = statement_for(merchant, own_receipts, own_refunds, own_contracts, book.today)
    proof ranked_in_book(statement.contracts(), book.contracts, merchant)
    statements.push(statement)
  }

  statements
}

fn merchants_in(book: Book) -> List<Name> {
  claim every receipt in book.receipts { result.has(receipt.merchant) }
  claim every refund in book.refunds { result.has(refund.merchant) }
  claim every contract in book.contracts { result.has(contract.merchant) }
  claim every merchant in result { mentions(book, merchant) }
  claim every later in 0..result.size {
    every earlier in 0..later { result[earlier] < result[later] }
  }

  var names = Set.of(book.receipts.map(receipt => receipt.merchant))
  names.add_all(Set.of(book.refunds.map(refund => refund.merchant)))
  names.add_all(Set.of(book.contracts.map(contract => contract.merchant)))
  names.keys().sorted()
}

fn statement_for(
  merchant: Name,
  receipts: [Receipt],
  refunds: [Refund],
  contracts: [Contract],
  today: Date?,
) -> Statement {
  proved require every contract in contracts { contract.merchant == merchant }
  claim if succeeds {
    result.merchant == merchant and accounts_for(result, receipts, refunds, contracts)
  }

  claim if succeeds {
    is_ranked(result.contracts(), contracts) and result.is_as_of(today)
  }

  claim succeeds == (totals_fit(receipts, refunds) and promises_fit_from(contracts, receipts))

  var statement = opening_statement(merchant, receipts, refunds, today)
  spec opening = statement.all_settlements()
  ranked = by_seniority(contracts)
  for rank, contract in ranked {
    invariant statement.contracts() == ranked[..rank] and statement.is_as_of(today)

    // Contracts only change who gets the money, which is what both lemmas below start from.
    invariant match_after_refunds(opening, statement.all_settlements())

    proof promise_is_from_receipts(contract, opening, statement.all_settlements(), receipts)
    statement.add(contract) catch _ { fail Refusal.promise_too_large(contract.id) }
  }

  proof paying_keeps_the_accounts(opening, statement, receipts, refunds)
  statement
}

// The merchant's settlements with their refunds taken out, before any contract has drawn on them.
fn opening_statement(
  merchant: Name,
  receipts: [Receipt],
  refunds: [Refund],
  today: Date?,
) -> Statement {
  claim succeeds == totals_fit(receipts, refunds)
  claim if succeeds {
    result.merchant == merchant
      and result.covers.is_empty()
      and result.is_as_of(today)
      and holds_receipts(result.all_settlements(), receipts)
      and bears_refunds(result.all_settlements(), result.unrecovered_refunds, refunds)
  }

  // Once these two totals fit, no later sum can overflow unless it includes `earned`.
  if total(receipts.map(receipt => receipt.amount)) is none { fail Refusal.too_large(merchant) }
  asked = total(refunds.map(refund => refund.amount)) else fail Refusal.too_large(merchant)

  supplies = after_refunds(gather(receipts), refunds)
  unrecovered = asked - supplies.sum(supply => supply.refunded)
  statement = Statement.new(merchant, supplies, unrecovered, today)
  proof totals_match_the_supplies(statement.all_settlements(), supplies)
  proof earlier_totals_match(statement.all_settlements(), supplies)
  statement
}

// Returns none if the total doesn't fit in an Amount.
fn total(amounts: [Amount]) -> Amount? {
  claim (result is none) == (amounts.sum(amount => amount.units) > Int.max_value())
  claim if result is some(sum) { sum.units == amounts.sum(amount => amount.units) }

  var sum: Amount = 0
  for amount in amounts { sum = try sum.checked_add(amount) }
  sum
}

// What `plan` claims of each statement that it returns.
pub spec fn is_planned(statement: Statement, book: Book) -> Bool {
  has_distinct_ids(book.contracts)
    and is_from(statement, book)
    and statement.is_as_of(book.today)
    and is_ranked(statement.contracts(), book.contracts)
}

// What `plan` claims of its result.
pub spec fn is_plan_of(statements: [Statement], book: Book) -> Bool {
  is_consistent(book)
    and promises_fit(book)
    and (every statement in statements {
      is_planned(statement, book)
        and totals_fit_for(statement.merchant, book)
        and mentions(book, statement.merchant)
    })
    and (every receipt in book.receipts { has_statement(statements, receipt.merchant) })
    and (every refund in book.refunds { has_statement(statements, refund.merchant) })
    and (every contract in book.contracts { has_statement(statements, contract.merchant) })
    and every later in 0..statements.size {
      every earlier in 0..later { statements[earlier].merchant < statements[later].merchant }
    }
}

pub spec fn has_statement(statements: [Statement], merchant: Str) -> Bool {
  any statement in statements { statement.merchant == merchant }
}
