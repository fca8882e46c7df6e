import ./books { Money, Percent }
import ./samples { contract, largest, march, receipt, refund }
import ./worlds { Millionths }

fn Statement.ranking(self) -> List<Name> { @covers.map(cover => cover.contract.id) }

test "contracts rank by registration date, and then as they're listed" {
  book = Book {
    receipts: [receipt(9, 100)],
    contracts: [
      contract("late", :fixed(60), registered: 3),
      contract("z", :fixed(60), registered: 2),
      contract("a", :fixed(60), registered: 2),
    ],
  }

  statement = plan(book)[0]
  expect statement.ranking() == ["z", "a", "late"]
  expect statement.covers.map(cover => cover.covered) == [60, 40, 0]
}

test "each merchant has its own statement, even with no receipts" {
  book = Book {
    receipts: [receipt(9, 100)],
    refunds: [Refund { ..refund(9, 7), merchant: "cafe" }],
    contracts: [Contract { ..contract("a", :fixed(60)), merchant: "bar" }],
  }

  [bar, cafe, shop] = plan(book) else panic("there are three merchants")
  expect bar.merchant == "bar" and bar.covers[0].shortfall == 60
  expect cafe.merchant == "cafe" and cafe.unrecovered_refunds == 7
  expect shop.merchant == "shop" and shop.can_promise() == 100
  expect plan(Book { receipts: [] }).is_empty()
}

test "refunds that no settlement can bear are reported" {
  book = Book {
    receipts: [receipt(2, 50), receipt(9, 100)],
    refunds: [refund(3, 130), refund(10, 5)],
  }

  expect plan(book)[0].unrecovered_refunds == 35
  expect plan(book)[0].can_promise() == 50
}

test "a past settlement isn't listed, and only the refunds that it couldn't bear carry on" {
  book = Book {
    receipts: [receipt(5, 100), receipt(12, 100), receipt(19, 100)],
    refunds: [refund(4, 130)],
  }

  expect plan(Book { ..book, today: march(12) })[0].settlements.map(s => (s.date, s.refunded))
    == [(march(12), 30), (march(19), 0)]

  [statement] = plan(Book { ..book, today: march(20) }) else panic("there's one merchant")
  expect statement.settlements.is_empty()
  expect statement.can_promise() == 0 and statement.unrecovered_refunds == 0
}

test "a contract that's listed twice is refused" {
  twice = [contract("a", :fixed(1)), contract("b", :fixed(1)), contract("a", :fixed(1))]
  expect plan(Book { receipts: [], contracts: twice }) fails :repeated_contract("a")
}

test "a book with several faults is refused for each of them in a fixed order" {
  loan = contract("loan", :percent(50))
  var book = Book {
    receipts: [receipt(5, 100), receipt(9, largest)],
    contracts: [loan, loan],
    merchants: [],
    networks: [],
    closed_before: march(6),
  }

  expect plan(book) fails :repeated_contract("loan")
  book.contracts = [loan]
  expect plan(book) fails :today_not_open(march(6))
  book.today = march(6)
  expect plan(book) fails :closed_receipt(march(5))
  book.receipts[0].date = march(6)
  expect plan(book) fails :missing_paid("loan")
  book.contracts[0].paid = 0
  expect plan(book) fails :missing_earned("loan")
  book.contracts[0].earned = largest
  expect plan(book) fails :unlisted_merchant("shop")
  book.merchants = none
  expect plan(book) fails :unlisted_network("visa")
  book.networks = none
  expect plan(book) fails :too_large("shop")
  book.receipts[1].amount = 100
  expect plan(book) fails :promise_too_large("loan")
}

test "totals may reach the largest amount, but not pass it" {
  receipts = [receipt(1, largest - 1), receipt(2, 1)]
  contracts = [contract("a", :percent(100)), contract("b", :fixed(largest))]
  statement = plan(Book { receipts, contracts, refunds: [refund(2, largest)] })[0]
  expect statement.covers.map(cover => cover.shortfall) == [1, largest]
  expect statement.unrecovered_refunds == largest - 1

  expect plan(Book { receipts: [receipt(1, largest), receipt(2, 0.01)] }) fails :too_large("shop")
  expect plan(Book {
    receipts: [],
    refunds: [refund(1, largest), refund(2, 0.01)],
  }) fails :too_large("shop")
}

test "the limit on totals is for each merchant" {
  book = Book {
    receipts: [receipt(1, largest), Receipt { ..receipt(1, largest), merchant: "bar" }],
    refunds: [refund(2, largest), Refund { ..refund(1, largest), merchant: "bar" }],
  }

  expect plan(book).map(statement => statement.can_promise()) == [0, largest]
}

// The model's amounts are too small for a percentage's last places to matter.
test "each place of a percentage counts, in each settlement" {
  book = Book {
    receipts: [receipt(2, 10_000), receipt(3, 9_999.99), receipt(4, 0.08)],
    contracts: [contract("a", :percent(12.3457)), contract("b", :percent(0.0001))],
  }

  expect plan(book)[0].settlements.map(s => s.payments.map(payment => payment.amount))
    == [[1_234.57, 0.01], [1_234.56], []]
}

test "percentages that add up to 100 always fit" (amounts: List<u32>, cuts: [Millionths; 3]) {
  ends = [0] + cuts.map(cut => Int(cut)).sorted() + [1_000_000]
  book = Book {
    receipts: List.filled_by(amounts.size, at => receipt(1 + at % 31, Money.units(amounts[at]))),
    contracts: List.filled_by(
      4,
      at => contract("{at}", :percent(Percent.units(ends[at + 1] - ends[at]))),
    ),
  }

  expect plan(book)[0].covers.all(cover => cover.shortfall == 0)
}

test "a closed book needs a today that isn't closed" {
  book = Book { receipts: [receipt(9, 100)], closed_before: march(6) }
  expect plan(book) fails :today_not_open(march(6))
  expect plan(Book { ..book, today: march(5) }) fails :today_not_open(march(6))
  expect plan(Book { ..book, today: march(6) })[0].can_promise() == 100
  expect plan(Book { ..book, today: march(10) })[0].can_promise() == 0
}

test "a closed book refuses a receipt of a closed day, even for nothing" {
  book = Book { receipts: [receipt(6, 100)], today: march(8), closed_before: march(6) }
  expect plan(book).size == 1
  expect plan(Book { ..book, receipts: [receipt(9, 1), receipt(5, 0)] }) fails :closed_receipt(
    march(5)
  )
}

test "a late refund comes out of its network's earliest settlements in the book" {
  book = Book {
    receipts: [receipt(12, 100), receipt(6, 100), receipt(6, 100, "elo")],
    refunds: [refund(2, 130)],
    today: march(6),
    closed_before: march(6),
  }

  expect plan(book)[0].settlements.map(s => s.refunded) == [0, 100, 30]
  expect plan(Book { ..book, today: march(7) })[0].settlements.map(s => s.refunded) == [30]
}

fn closed_book(take contracts: List<Contract>) -> Book {
  Book { receipts: [receipt(9, 100)], contracts, today: march(6), closed_before: march(6) }
}

test "a closed book's percentages have earned, and no other contract does" {
  loan = Contract { ..contract("loan", :percent(50)), paid: 0 }
  sum = Contract { ..contract("sum", :fixed(50)), paid: 0 }
  earning = Contract { ..loan, earned: 0 }
  expect plan(closed_book([sum, earning])).size == 1
  expect plan(closed_book([sum, loan])) fails :missing_earned("loan")
  expect plan(closed_book([earning, Contract { ..sum, earned: 0 }])) fails :unexpected_earned("sum")
  expect plan(Book { ..closed_book([earning]), closed_before: none }) fails :unexpected_earned(
    "loan"
  )
}

test "a promise may reach the largest amount, but not pass it, whatever has been paid" {
  loan = Contract { ..contract("loan", :percent(50)), paid: 70, earned: largest - 50 }
  expect plan(closed_book([loan]))[0].covers[0].due == largest - 70

  book = closed_book([Contract { ..loan, earned: largest - 49.99 }])
  expect plan(book) fails :promise_too_large("loan")
  expect plan(Book { ..book, today: march(10) }) fails :promise_too_large("loan")
}
