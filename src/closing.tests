// Closes books, and compares the next ones with the ticket's rules and with moving on by hand.
import random
import time { Date }
import ./books { Amount, Book, Contract, Money, Name, Promise, Refund }
import ./helpers { moved_on, promised, statement_of }
import ./samples { contract, largest, march, period, receipt, refund }
import ./settlements { Payment, Settlement }
import ./statements { Cover, Statement }
import ./worlds { Day, Network, Shop, World, closed_world, crowded_world, day_count, partway_world }

// Goes through the closed days, on each of which a network's receipts bear what they can of its
// refunds so far.
fn unborne_cents(world: World, shop: Shop, network: Network, first_open: Day) -> Int {
  var owed = 0
  for day in 0..first_open {
    [asked, expected] = [world.refunds, world.receipts].map(entries => {
      entries
        .filter(e => e.shop == shop and e.network == network and e.day == day)
        .sum(e => Int(e.cents))
    }) else panic("there are two lists")

    owed = max(owed + asked - expected, 0)
  }

  owed
}

fn expected_book(world: World, day: Day) -> Book {
  date = world.date(day)
  var next = moved_on(world.book(), date)
  gone = Book { receipts: next.receipts.filter(r => r.date < date) }
  for edit listed in next.contracts {
    if listed.promise is :percent(_) { listed.earned = Money.units(promised(listed, gone)) }
  }

  var carried = List<Refund>()
  for shop in Shop.all {
    for network in Network.all {
      amount: Amount = Money.units(unborne_cents(world, shop, network, day))
      if amount != 0 {
        carried.push(Refund { merchant: shop.name, network: network.label, date, amount })
      }
    }
  }

  next.receipts.retain(r => r.date >= date)
  next.refunds = carried + next.refunds.filter(r => r.date >= date)
  next.closed_before = date
  next
}

fn Statement.figures(self) -> List<Cover> {
  @covers.map(cover => Cover { ..cover, contract: Contract { ..cover.contract, earned: none } })
}

fn expect_same_plan(next: Book, by_hand: Book) {
  expect plan(next) succeeds
  for was in plan(by_hand) {
    now = statement_of(was.merchant, next)
    expect now.settlements == was.settlements
    expect now.figures() == was.figures()
    expect now.unrecovered_refunds == was.unrecovered_refunds
  }
}

// Closes up to each of these days in turn, skipping any that has gone by.
fn expect_closing_to_hold(world: World, days: [Day]) {
  first = world.book()
  var book = world.book()
  for day in days.filter(day => day >= (world.today else 0)).sorted() {
    book = close(book, world.date(day))
    expect book == close(first, world.date(day))
    expect book == expected_book(world, day)
    expect book.contracts.map(c => promised(c, book))
      == first.contracts.map(c => promised(c, first))
    expect_same_plan(book, moved_on(first, world.date(day)))
  }
}

test "closing, in any steps, changes no promise and nothing to come" (
  world: World,
  days: [Day; 3],
) {
  expect_closing_to_hold(world, days)
}

test "the same holds of crowded books, a day at a time" {
  var rng = random.new(7), carrying = 0
  every_day: List<Day> = List.filled_by(day_count, day => day)
  for _ in 0..200 {
    world = crowded_world(edit rng)
    expect_closing_to_hold(world, every_day)
    expect_closing_to_hold(partway_world(edit rng), every_day)
    expect_closing_to_hold(closed_world(edit rng), every_day)
    if Network.all.count(network => unborne_cents(world, :bar, network, 3) > 0) >= 2 {
      carrying += 1
    }
  }

  expect carrying >= 10
}

// The ids of the contracts whose `paid` goes up if nothing fails.
fn ids_paid(book: Book, date: Date) -> List<Name> {
  had = Map.of(book.contracts, listed => (listed.id, listed.paid else 0))
  moved_on(book, date).contracts.filter(c => c.paid != had[c.id]).map(c => c.id)
}

// The first id that had no payment is refused. Without any such ids, the next book is the usual
// one, but with less in `paid`, all of which is due again.
fn expect_failures_to_be_owed(world: World, day: Day, positions: [u8]) {
  book = world.book()
  date = world.date(max(day, world.today else 0))
  named = positions.filter(at => at < book.contracts.size).map(at => "{at}")
  paid = ids_paid(book, date)
  if named.first_where(id => not paid.has(id)) is some(id) {
    expect close(book, date, named) fails :no_payment_to_fail(id)
  }

  failed = named.filter(id => paid.has(id))
  var expected = close(book, date)
  for at, edit listed in expected.contracts {
    if failed.has(listed.id) { listed.paid = book.contracts[at].paid else 0 }
  }

  next = close(book, date, failed)
  expect next == expected

  dues = Map.of(plan(book).flat_map(s => s.covers), cover => (cover.contract.id, cover.due))
  for cover in plan(next).flat_map(s => s.covers) {
    if failed.has(cover.contract.id) { expect cover.due == dues[cover.contract.id] }
  }
}

test "a contract whose payments failed is still due them, and the others aren't" (
  world: World,
  day: Day,
  positions: List<u8>,
) {
  expect_failures_to_be_owed(world, day, positions)
}

test "that holds of crowded books too" {
  var rng = random.new(8)
  for _ in 0..200 {
    positions = [u8(rng.below(6)), u8(rng.below(6))]
    expect_failures_to_be_owed(crowded_world(edit rng), rng.below(day_count), positions)
    expect_failures_to_be_owed(closed_world(edit rng), rng.below(day_count), positions)
  }
}

test "failed payments are made up from the settlements that the contract names, or not at all" {
  book = Book {
    receipts: [receipt(5, 100), receipt(12, 100)],
    contracts: [contract("a", :percent(30)), contract("b", :fixed(20), through: 5)],
  }

  covers = plan(close(book, march(6), failed: ["a", "b", "a"]))[0].covers
  expect covers.map(cover => (cover.covered, cover.shortfall)) == [(60, 0), (0, 20)]
}

test "closing is refused for an id that no contract has" {
  book = Book { receipts: [], contracts: [contract("a", :fixed(1))] }
  expect close(book, march(6), failed: ["a", "A"]) fails :unknown_contract("A")
  expect close(book, march(6), failed: [""]) fails :unknown_contract("")
}

test "closing is refused for the first failed id with no payment in those days, after all else" {
  book = Book {
    today: march(5),
    receipts: [receipt(4, 100), receipt(5, 100), receipt(6, 100)],
    contracts: [
      contract("past", :fixed(1), through: 4),
      contract("today", :fixed(100)),
      contract("crowded out", :percent(50), through: 5),
      contract("tomorrow", :fixed(1)),
    ].map(listed => Contract { ..listed, paid: 0 }),
  }

  id: Text = each("past", "crowded out", "tomorrow")
  failed: List<Text> = ["today", "today", id, "past", "tomorrow"]
  expect close(book, march(6), failed, drop_old: each(false, true)) fails :no_payment_to_fail(id)
  expect close(book, march(5), failed) fails :no_payment_to_fail("today")
  expect close(book, march(6), failed + ["nobody"]) fails :unknown_contract("nobody")
  expect close(book, march(4), failed) fails :closes_before_today(march(5))
}

test "closing is refused for a book that can't be planned, or a date that has gone by" {
  book = Book { receipts: [], today: march(6) }
  expect close(book, march(5)) fails :closes_before_today(march(6))
  expect close(book, march(6)) == Book { ..book, closed_before: march(6) }
  expect close(
    Book { ..book, contracts: [contract("a", :fixed(1))] },
    march(5),
  ) fails :missing_paid("a")
}

test "a book of the largest amounts can be closed, and planned again" {
  book = Book {
    receipts: [receipt(5, largest - 1), receipt(9, 1)],
    contracts: [
      contract("a", :percent(100)),
      Contract { ..contract("b", :fixed(1)), paid: largest },
    ],
    refunds: [refund(4, largest - 1, "elo"), refund(5, 1, "elo")],
  }

  next = close(close(book, march(6)), march(10))
  expect next.contracts.map(c => (c.paid, c.earned)) == [(largest, largest), (largest, none)]
  expect next.refunds == [refund(10, largest, "elo")]
  expect plan(next)[0].unrecovered_refunds == largest
}

fn ids_kept(book: Book, day: Int, failed: [Text] = []) -> List<Name> {
  close(book, march(day), failed, drop_old: true).contracts.map(listed => listed.id)
}

test "a contract is dropped once all of its periods have ended, in whatever order they're listed" {
  book = Book {
    receipts: [receipt(5, 100)],
    contracts: [
      contract("not begun", :fixed(0), from: 20, through: 21, registered: 2),
      Contract { ..contract("late first", :fixed(10)), dates: [period(10, 12), period(1, 5)] },
      contract("early", :percent(10), through: 5),
      Contract { ..contract("late last", :fixed(10)), dates: [period(1, 5), period(10, 12)] },
    ],
  }

  expect ids_kept(book, 5) == ["not begun", "late first", "early", "late last"]
  expect ids_kept(book, 6) == ["not begun", "late first", "late last"]
  expect ids_kept(book, 12) == ["not begun", "late first", "late last"]
  expect ids_kept(book, 13) == ["not begun"]
  expect ids_kept(book, 22) == []
}

test "an ended contract stays while it's owed a cent, and goes once that's recorded as paid" {
  promise: Promise = each(:fixed(100), :percent(100))
  book = Book {
    receipts: [receipt(5, 100), receipt(12, 100)],
    contracts: [contract("a", promise, through: 5)],
    refunds: [refund(5, 0.01)],
  }

  var next = close(book, march(6), drop_old: true)
  expect plan(next)[0].covers.map(cover => cover.shortfall) == [0.01]
  expect ids_kept(next, 31) == ["a"]

  next.contracts[0].paid = 100
  expect ids_kept(next, 6) == []
}

test "an ended contract stays if its last payment failed" {
  book = Book {
    receipts: [receipt(5, 100)],
    contracts: [contract("a", :percent(30), through: 5), contract("b", :fixed(20), through: 5)],
  }

  expect ids_kept(book, 6) == []
  expect ids_kept(book, 6, failed: ["a"]) == ["a"]
  expect ids_kept(book, 6, failed: ["b"]) == ["b"]
}

test "an ended contract goes if it was overpaid or earned nothing, and can't be named as failed" {
  book = Book {
    receipts: [receipt(5, 100)],
    contracts: [
      Contract { ..contract("a", :percent(30), through: 5), paid: 45 },
      contract("b", :percent(30), through: 4),
    ],
  }

  expect ids_kept(book, 6) == []
  expect ids_kept(book, 6, failed: ["a"]) fails :no_payment_to_fail("a")
  expect ids_kept(book, 6, failed: ["b"]) fails :no_payment_to_fail("b")
  expect close(close(book, march(6), drop_old: true), march(6), failed: [
    "a",
  ]) fails :unknown_contract("a")
}

fn has_ended(listed: Contract, date: Date) -> Bool {
  not listed.dates.any(period => period.through >= date)
}

fn Statement.unranked_settlements(self) -> List<Settlement> {
  @settlements.map(s => Settlement { ..s, payments: s.payments.map(p => Payment { ..p, rank: 0 }) })
}

// Dropping takes out just the ended contracts that the usual next book's report shows no shortfall
// for, and changes nothing else in that book or its report.
fn expect_dropping_to_hold(world: World, day: Day, positions: [u8]) {
  book = world.book()
  date = world.date(max(day, world.today else 0))
  paid = ids_paid(book, date)
  failed = positions.map(at => "{at}").filter(id => paid.has(id))
  whole = close(book, date, failed)
  next = close(book, date, failed, drop_old: true)

  gone = plan(whole)
    .flat_map(s => s.covers)
    .filter(cover => has_ended(cover.contract, date) and cover.shortfall == 0)
    .map(cover => cover.contract.id)
  expect next == Book { ..whole, contracts: whole.contracts.filter(c => not gone.has(c.id)) }

  expect plan(next) succeeds
  for was in plan(whole) {
    now = statement_of(was.merchant, next)
    expect now.unranked_settlements() == was.unranked_settlements()
    expect now.covers == was.covers.filter(cover => not gone.has(cover.contract.id))
    expect now.can_promise() == was.can_promise()
    expect now.unrecovered_refunds == was.unrecovered_refunds
  }
}

// Closes up to each of these days in turn, and drops on those that say so.
fn expect_steps_to_drop_the_same(world: World, steps: [(Day, Bool)]) {
  first = world.book()
  var book = world.book()
  for (day, drop_old) in steps.filter(step => step.0 >= (world.today else 0)).sorted() {
    date = world.date(day)
    expect close(book, date, drop_old: true) == close(first, date, drop_old: true)
    book = close(book, date, drop_old: drop_old)
  }
}

test "dropping old contracts changes no payment, shortfall or offer" (
  world: World,
  day: Day,
  positions: List<u8>,
) {
  expect_dropping_to_hold(world, day, positions)
}

test "dropping in any steps gives the same book as at once" (
  world: World,
  steps: [(Day, Bool); 3],
) {
  expect_steps_to_drop_the_same(world, steps)
}

test "dropping does both in crowded books, where many contracts end, paid or short" {
  var rng = random.new(9), dropped = 0, still_owed = 0
  for _ in 0..100 {
    for world in [crowded_world(edit rng), partway_world(edit rng), closed_world(edit rng)] {
      expect_dropping_to_hold(world, rng.below(day_count), [])
      expect_dropping_to_hold(world, day_count - 1, [u8(rng.below(6))])
      steps: List<(Day, Bool)> = List.filled_by(day_count, day => (day, rng.below(2) == 0))
      expect_steps_to_drop_the_same(world, steps)

      last = world.date(day_count - 1)
      kept = close(world.book(), last, drop_old: true).contracts
      dropped += world.contracts.size - kept.size
      still_owed += kept.count(listed => has_ended(listed, last))
    }
  }

  expect dropped >= 100 and still_owed >= 100
}
