// Closes books, and compares the next ones with a model that goes a day at a time, and with moving
// on by hand. The tests of failed payments and of dropping are in closing/.
import random
import ./books { Amount, Book, Contract, Money, Refund }
import ./helpers { moved_on, promised, statement_of }
import ./samples { contract, largest, march, receipt, refund }
import ./statements { Cover, Statement }
import ./worlds { Day, Network, Shop, World, closed_world, crowded_world, day_count, partway_world }

// Goes through the closed days, on each of which a network's receipts bear what they can of its
// refunds so far.
fn unborne_cents(world: World, shop: Shop, network: Network, first_open: Day) -> Int {
  var owed = 0
  for day in 0..first_open {
    [asked, expected] = [world.refunds, world.receipts].map(entries => {
      entries
        .filter(e => e.shop == shop and e.network == network and e.day == day)
        .sum(e => Int(e.cents))
    }) else panic("there are two lists")

    owed = max(owed + asked - expected, 0)
  }

  owed
}

fn expected_book(world: World, day: Day) -> Book {
  date = world.date(day)
  var next = moved_on(world.book(), date)
  gone = Book { receipts: next.receipts.filter(r => r.date < date) }
  for edit listed in next.contracts {
    if listed.promise is :percent(_) { listed.earned = Money.units(promised(listed, gone)) }
  }

  var carried = List<Refund>()
  for shop in Shop.all {
    for network in Network.all {
      amount: Amount = Money.units(unborne_cents(world, shop, network, day))
      if amount != 0 {
        carried.push(Refund { merchant: shop.name, network: network.label, date, amount })
      }
    }
  }

  next.receipts.retain(r => r.date >= date)
  next.refunds = carried + next.refunds.filter(r => r.date >= date)
  next.closed_before = date
  next
}

fn Statement.figures(self) -> List<Cover> {
  @covers.map(cover => Cover { ..cover, contract: Contract { ..cover.contract, earned: none } })
}

fn expect_same_plan(next: Book, by_hand: Book) {
  expect plan(next) succeeds
  for was in plan(by_hand) {
    now = statement_of(was.merchant, next)
    expect now.settlements == was.settlements
    expect now.figures() == was.figures()
    expect now.unrecovered_refunds == was.unrecovered_refunds
  }
}

// Closes up to each of these days in turn, skipping any that has gone by.
fn expect_closing_to_hold(world: World, days: [Day]) {
  first = world.book()
  var book = world.book()
  for day in days.filter(day => day >= (world.today else 0)).sorted() {
    book = close(book, world.date(day))
    expect book == close(first, world.date(day))
    expect book == expected_book(world, day)
    expect book.contracts.map(c => promised(c, book))
      == first.contracts.map(c => promised(c, first))
    expect_same_plan(book, moved_on(first, world.date(day)))
  }
}

test "closing, in any steps, changes no promise and nothing to come" (
  world: World,
  days: [Day; 3],
) {
  expect_closing_to_hold(world, days)
}

test "closing crowded books a day at a time changes no promise and nothing to come" {
  var rng = random.new(7), carrying = 0
  every_day: List<Day> = List.filled_by(day_count, day => day)
  for _ in 0..200 {
    world = crowded_world(edit rng)
    expect_closing_to_hold(world, every_day)
    expect_closing_to_hold(partway_world(edit rng), every_day)
    expect_closing_to_hold(closed_world(edit rng), every_day)
    if Network.all.count(network => unborne_cents(world, :bar, network, 3) > 0) >= 2 {
      carrying += 1
    }
  }

  expect carrying >= 10
}

test "closing is refused for a book that can't be planned, or a date that has gone by" {
  book = Book { receipts: [], today: march(6) }
  expect close(book, march(5)) fails :closes_before_today(march(6))
  expect close(book, march(6)) == Book { ..book, closed_before: march(6) }
  expect close(
    Book { ..book, contracts: [contract("a", :fixed(1))] },
    march(5),
  ) fails :missing_paid("a")
}

test "a book of the largest amounts can be closed, and planned again" {
  book = Book {
    receipts: [receipt(5, largest - 1), receipt(9, 1)],
    contracts: [
      contract("a", :percent(100)),
      Contract { ..contract("b", :fixed(1)), paid: largest },
    ],
    refunds: [refund(4, largest - 1, "elo"), refund(5, 1, "elo")],
  }

  next = close(close(book, march(6)), march(10))
  expect next.contracts.map(c => (c.paid, c.earned)) == [(largest, largest), (largest, none)]
  expect next.refunds == [refund(10, largest, "elo")]
  expect plan(next)[0].unrecovered_refunds == largest
}
