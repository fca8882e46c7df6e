import ./books { Money, Receipt, Refund }
import ./samples { contract, receipt, refund }
import ./supplies { after_refunds, gather }

fn divided(receipts: [Receipt], contracts: [Contract], refunds: [Refund] = []) -> Statement {
  var statement = Statement.new(
    "shop",
    after_refunds(gather(receipts), refunds),
    unrecovered_refunds: 0,
    today: none,
  )
  for next in contracts { statement.add(next) }
  statement
}

// Who gets what of each settlement, as in "a 30.00, shop 70.00".
fn Statement.splits(self) -> List<Text> {
  @settlements.map(settlement => {
    parts = settlement.payments.map(payment => "{payment.contract} {payment.amount}, ")
    "{parts.join("")}shop {settlement.merchant_keeps}"
  })
}

fn Statement.shortfalls(self) -> List<Money> { @covers.map(cover => cover.shortfall) }

test "contracts are covered in turn, and the merchant keeps the rest" {
  statement = divided(
    [receipt(5, 100), receipt(6, 100), receipt(6, 100, "elo")],
    [contract("a", :percent(30)), contract("b", :fixed(90)), contract("c", :fixed(80))],
  )

  expect statement.splits()
    == ["a 30.00, b 70.00, shop 0.00", "shop 100.00", "a 30.00, b 20.00, c 50.00, shop 0.00"]
  expect statement.shortfalls() == [0, 0, 30]
}

test "the merchant keeps the odd cent" {
  statement =
    divided([receipt(5, 0.03)], [contract("a", :percent(50)), contract("b", :percent(50))])
  expect statement.splits() == ["a 0.01, b 0.01, shop 0.01"]
  expect statement.shortfalls() == [0, 0]
}

test "a refund takes the merchant's part, then the junior's, and then the senior's" {
  contracts = [contract("a", :percent(50)), contract("b", :fixed(30))]
  receipts = [receipt(5, 100)]
  expect divided(receipts, contracts, [refund(5, 15)]).splits() == ["a 50.00, b 30.00, shop 5.00"]
  expect divided(receipts, contracts, [refund(5, 45)]).splits() == ["a 50.00, b 5.00, shop 0.00"]
  expect divided(receipts, contracts, [refund(5, 60)]).splits() == ["a 40.00, shop 0.00"]
  expect divided(receipts, contracts, [refund(5, 60)]).shortfalls() == [10, 30]
}

test "a senior contract takes its replacement cover ahead of a junior one" {
  statement = divided(
    [receipt(5, 100), receipt(6, 100)],
    [contract("a", :fixed(100)), contract("b", :fixed(100), from: 6)],
    [refund(5, 40)],
  )

  expect statement.splits() == ["a 60.00, shop 0.00", "a 40.00, b 60.00, shop 0.00"]
  expect statement.shortfalls() == [0, 40]
}

test "a senior contract isn't moved to make room for a junior one" {
  statement = divided(
    [receipt(5, 100), receipt(6, 100)],
    [contract("a", :fixed(100)), contract("b", :fixed(100), through: 5)],
  )
  expect statement.splits() == ["a 100.00, shop 0.00", "shop 100.00"]
  expect statement.shortfalls() == [0, 100]
}

test "a merchant can promise exactly what refunds and contracts leave" {
  var statement = divided(
    [receipt(5, 100), receipt(6, 50, "elo")],
    [contract("a", :percent(25))],
    [refund(5, 0.01)],
  )
  expect statement.can_promise() == 124.99

  statement.add(contract("b", :fixed(125), networks: ["elo", "visa"]))
  expect statement.shortfalls() == [0, 0.01]
  expect statement.can_promise() == 0
}

test "a cover says what refunds displaced, and how much of that was replaced" {
  statement = divided(
    [receipt(5, 100), receipt(6, 100), receipt(7, 10)],
    [
      contract("a", :percent(50), through: 6),
      contract("b", :fixed(100)),
      contract("c", :fixed(500)),
    ],
    [refund(5, 80)],
  )

  expect statement.splits()
    == ["a 20.00, shop 0.00", "a 80.00, b 20.00, shop 0.00", "b 10.00, shop 0.00"]
  expect statement.covers.map(cover => cover.displaced) == [30, 80, 10]
  expect statement.covers.map(cover => cover.replacement) == [30, 10, 0]
  expect statement.shortfalls() == [0, 70, 500]
}
