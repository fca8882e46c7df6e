// Uses the library as another program does. It's imported by name, so these tests only compile if
// callers can build a book, and read every answer, with nothing but its public names.
import json
import time { Date }
import card_claims {
  Amount, Book, Contract, Cover, Money, Name, Networks, Payment, Percent, Period, Periods, Promise,
  Receipt, Refund, Refusal, Settlement, Statement, close, plan,
}

const payday: Date = Date.of(2027, 3, 5) else panic("that's a date")

fn loan(id: Name, promise: Promise) -> Contract {
  networks: Networks = ["visa"]
  dates: Periods = [Period { from: payday, through: payday }]
  Contract { id, merchant: "shop", payee: "Lender", registered: payday, promise, networks, dates }
}

fn sale(amount: Amount) -> Receipt {
  Receipt { merchant: "shop", network: "visa", date: payday, amount }
}

test "a caller can build a book, and read every figure of its statements" {
  contract = loan("a", :percent(Percent(50)))
  refund = Refund { merchant: "shop", network: "visa", date: payday, amount: 70 }
  statements: List<Statement> =
    plan(Book { receipts: [sale(100)], contracts: [contract], refunds: [refund] })

  [statement] = statements else panic("there's one merchant")
  expect statement.merchant == "shop"
  expect statement.can_promise() == 0 and statement.unrecovered_refunds == 0
  expect statement.covers == [
    Cover {
      contract,
      due: 50,
      covered: 30,
      shortfall: 20,
      displaced: 20,
      replacement: 0,
      overpaid: 0,
    },
  ]
  expect statement.settlements == [
    Settlement {
      date: payday,
      network: "visa",
      expected: 100,
      refunded: 70,
      payments: [Payment { rank: 0, contract: "a", payee: "Lender", amount: 30 }],
      merchant_keeps: 0,
    },
  ]
}

test "a caller can tell why a book was refused" {
  twice = Book { receipts: [], contracts: [loan("a", :fixed(1)), loan("a", :fixed(2))] }
  huge = Book { receipts: [sale(Money.units(Int.max_value())), sale(0.01)] }
  expect plan(twice) fails Refusal.repeated_contract("a")
  expect plan(Book {
    receipts: [],
    contracts: [loan("a", :fixed(1))],
    today: payday,
  }) fails Refusal.missing_paid("a")

  expect plan(Book { receipts: [sale(1)], merchants: [] }) fails Refusal.unlisted_merchant("shop")
  expect plan(Book { receipts: [sale(1)], networks: ["Visa"] }) fails Refusal.unlisted_network(
    "visa"
  )
  expect plan(huge) fails Refusal.too_large("shop")
  expect Book.from_json(`{"receipts": 1}`) fails json.Error { path: "receipts", .. }
}

test "a caller can close a book, save the next one, and tell why closing was refused" {
  next_day = payday.plus_days(1) else panic("that's a date")
  book = Book { receipts: [sale(100)], contracts: [loan("a", :percent(Percent(50)))] }
  next = close(book, next_day)
  expect next == Book {
    receipts: [],
    contracts: [Contract { ..book.contracts[0], paid: 50, earned: 50 }],
    today: next_day,
    closed_before: next_day,
  }

  expect Book.from_json(next.to_json()) == next
  expect close(book, next_day, failed: ["a"]).contracts[0].paid == 0
  expect close(book, next_day, drop_old: true) == Book { ..next, contracts: [] }
  expect close(book, next_day, failed: ["b"]) fails Refusal.unknown_contract("b")
  expect close(next, next_day, failed: ["a"]) fails Refusal.no_payment_to_fail("a")
  expect close(next, payday) fails Refusal.closes_before_today(next_day)
}
