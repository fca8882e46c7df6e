// Closes books with `drop_old`, and compares the next ones with closing without it.
import random
import time { Date }
import ../books { Book, Contract, Name, Promise }
import ../closing { close }
import ../helpers { ids_paid, statement_of }
import ../plans { plan }
import ../samples { contract, march, period, receipt, refund }
import ../settlements { Payment, Settlement }
import ../statements { Statement }
import ../worlds { Day, World, closed_world, crowded_world, day_count, partway_world }

fn ids_kept(book: Book, day: Int, failed: [Text] = []) -> List<Name> {
  close(book, march(day), failed, drop_old: true).contracts.map(listed => listed.id)
}

fn has_ended(listed: Contract, date: Date) -> Bool {
  not listed.dates.any(period => period.through >= date)
}

fn Statement.unranked_settlements(self) -> List<Settlement> {
  @settlements.map(s => Settlement { ..s, payments: s.payments.map(p => Payment { ..p, rank: 0 }) })
}

// Dropping takes out just the ended contracts that the usual next book's report shows no shortfall
// for, and changes nothing else in that book or its report.
fn expect_dropping_to_hold(world: World, day: Day, positions: [u8]) {
  book = world.book()
  date = world.date(max(day, world.today else 0))
  paid = ids_paid(book, date)
  failed = positions.map(at => "{at}").filter(id => paid.has(id))
  whole = close(book, date, failed)
  next = close(book, date, failed, drop_old: true)

  gone = plan(whole)
    .flat_map(s => s.covers)
    .filter(cover => has_ended(cover.contract, date) and cover.shortfall == 0)
    .map(cover => cover.contract.id)
  expect next == Book { ..whole, contracts: whole.contracts.filter(c => not gone.has(c.id)) }

  expect plan(next) succeeds
  for was in plan(whole) {
    now = statement_of(was.merchant, next)
    expect now.unranked_settlements() == was.unranked_settlements()
    expect now.covers == was.covers.filter(cover => not gone.has(cover.contract.id))
    expect now.can_promise() == was.can_promise()
    expect now.unrecovered_refunds == was.unrecovered_refunds
  }
}

// Closes up to each of these days in turn, and drops on those that say so.
fn expect_steps_to_drop_the_same(world: World, steps: [(Day, Bool)]) {
  first = world.book()
  var book = world.book()
  for (day, drop_old) in steps.filter(step => step.0 >= (world.today else 0)).sorted() {
    date = world.date(day)
    expect close(book, date, drop_old: true) == close(first, date, drop_old: true)
    book = close(book, date, drop_old: drop_old)
  }
}

test "a contract is dropped once all of its periods have ended, in whatever order they're listed" {
  book = Book {
    receipts: [receipt(5, 100)],
    contracts: [
      contract("not begun", :fixed(0), from: 20, through: 21, registered: 2),
      Contract { ..contract("late first", :fixed(10)), dates: [period(10, 12), period(1, 5)] },
      contract("early", :percent(10), through: 5),
      Contract { ..contract("late last", :fixed(10)), dates: [period(1, 5), period(10, 12)] },
    ],
  }

  expect ids_kept(book, 5) == ["not begun", "late first", "early", "late last"]
  expect ids_kept(book, 6) == ["not begun", "late first", "late last"]
  expect ids_kept(book, 12) == ["not begun", "late first", "late last"]
  expect ids_kept(book, 13) == ["not begun"]
  expect ids_kept(book, 22) == []
}

test "an ended contract stays while it's owed a cent, and goes once that's recorded as paid" {
  promise: Promise = each(:fixed(100), :percent(100))
  book = Book {
    receipts: [receipt(5, 100), receipt(12, 100)],
    contracts: [contract("a", promise, through: 5)],
    refunds: [refund(5, 0.01)],
  }

  var next = close(book, march(6), drop_old: true)
  expect plan(next)[0].covers.map(cover => cover.shortfall) == [0.01]
  expect ids_kept(next, 31) == ["a"]

  next.contracts[0].paid = 100
  expect ids_kept(next, 6) == []
}

test "an ended contract stays if its last payment failed" {
  book = Book {
    receipts: [receipt(5, 100)],
    contracts: [contract("a", :percent(30), through: 5), contract("b", :fixed(20), through: 5)],
  }

  expect ids_kept(book, 6) == []
  expect ids_kept(book, 6, failed: ["a"]) == ["a"]
  expect ids_kept(book, 6, failed: ["b"]) == ["b"]
}

test "an ended contract goes if it was overpaid or earned nothing, and can't be named as failed" {
  book = Book {
    receipts: [receipt(5, 100)],
    contracts: [
      Contract { ..contract("a", :percent(30), through: 5), paid: 45 },
      contract("b", :percent(30), through: 4),
    ],
  }

  expect ids_kept(book, 6) == []
  expect ids_kept(book, 6, failed: ["a"]) fails :no_payment_to_fail("a")
  expect ids_kept(book, 6, failed: ["b"]) fails :no_payment_to_fail("b")
  expect close(close(book, march(6), drop_old: true), march(6), failed: [
    "a",
  ]) fails :unknown_contract("a")
}

test "dropping old contracts changes no payment, shortfall or offer" (
  world: World,
  day: Day,
  positions: List<u8>,
) {
  expect_dropping_to_hold(world, day, positions)
}

test "dropping in any steps gives the same book as at once" (
  world: World,
  steps: [(Day, Bool); 3],
) {
  expect_steps_to_drop_the_same(world, steps)
}

test "dropping in crowded books changes no payment, and gives the same book in any steps" {
  var rng = random.new(9), dropped = 0, still_owed = 0
  for _ in 0..100 {
    for world in [crowded_world(edit rng), partway_world(edit rng), closed_world(edit rng)] {
      expect_dropping_to_hold(world, rng.below(day_count), [])
      expect_dropping_to_hold(world, day_count - 1, [u8(rng.below(6))])
      steps: List<(Day, Bool)> = List.filled_by(day_count, day => (day, rng.below(2) == 0))
      expect_steps_to_drop_the_same(world, steps)

      last = world.date(day_count - 1)
      kept = close(world.book(), last, drop_old: true).contracts
      dropped += world.contracts.size - kept.size
      still_owed += kept.count(listed => has_ended(listed, last))
    }
  }

  expect dropped >= 100 and still_owed >= 100
}
