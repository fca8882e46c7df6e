// Closes books in which some contracts' payments failed.
import random
import ../books { Book, Contract }
import ../closing { close }
import ../helpers { ids_paid }
import ../plans { plan }
import ../samples { contract, march, receipt }
import ../worlds { Day, World, closed_world, crowded_world, day_count }

// The first id that had no payment is refused. Without any such ids, the next book is the usual
// one, but with less in `paid`, all of which is due again.
fn expect_failures_to_be_owed(world: World, day: Day, positions: [u8]) {
  book = world.book()
  date = world.date(max(day, world.today else 0))
  named = positions.filter(at => at < book.contracts.size).map(at => "{at}")
  paid = ids_paid(book, date)
  if named.first_where(id => not paid.has(id)) is some(id) {
    expect close(book, date, named) fails :no_payment_to_fail(id)
  }

  failed = named.filter(id => paid.has(id))
  var expected = close(book, date)
  for at, edit listed in expected.contracts {
    if failed.has(listed.id) { listed.paid = book.contracts[at].paid else 0 }
  }

  next = close(book, date, failed)
  expect next == expected

  dues = Map.of(plan(book).flat_map(s => s.covers), cover => (cover.contract.id, cover.due))
  for cover in plan(next).flat_map(s => s.covers) {
    if failed.has(cover.contract.id) { expect cover.due == dues[cover.contract.id] }
  }
}

test "a contract whose payments failed is still due them, and the others aren't" (
  world: World,
  day: Day,
  positions: List<u8>,
) {
  expect_failures_to_be_owed(world, day, positions)
}

test "in crowded books, a contract whose payments failed is still due them" {
  var rng = random.new(8)
  for _ in 0..200 {
    positions = [u8(rng.below(6)), u8(rng.below(6))]
    expect_failures_to_be_owed(crowded_world(edit rng), rng.below(day_count), positions)
    expect_failures_to_be_owed(closed_world(edit rng), rng.below(day_count), positions)
  }
}

test "failed payments are made up from the settlements that the contract names, or not at all" {
  book = Book {
    receipts: [receipt(5, 100), receipt(12, 100)],
    contracts: [contract("a", :percent(30)), contract("b", :fixed(20), through: 5)],
  }

  covers = plan(close(book, march(6), failed: ["a", "b", "a"]))[0].covers
  expect covers.map(cover => (cover.covered, cover.shortfall)) == [(60, 0), (0, 20)]
}

test "closing is refused for an id that no contract has" {
  book = Book { receipts: [], contracts: [contract("a", :fixed(1))] }
  expect close(book, march(6), failed: ["a", "A"]) fails :unknown_contract("A")
  expect close(book, march(6), failed: [""]) fails :unknown_contract("")
}

test "closing is refused for the first failed id with no payment to fail, after any other fault" {
  book = Book {
    today: march(5),
    receipts: [receipt(4, 100), receipt(5, 100), receipt(6, 100)],
    contracts: [
      contract("past", :fixed(1), through: 4),
      contract("today", :fixed(100)),
      contract("crowded out", :percent(50), through: 5),
      contract("tomorrow", :fixed(1)),
    ].map(listed => Contract { ..listed, paid: 0 }),
  }

  id: Text = each("past", "crowded out", "tomorrow")
  failed: List<Text> = ["today", "today", id, "past", "tomorrow"]
  expect close(book, march(6), failed, drop_old: each(false, true)) fails :no_payment_to_fail(id)
  expect close(book, march(5), failed) fails :no_payment_to_fail("today")
  expect close(book, march(6), failed + ["nobody"]) fails :unknown_contract("nobody")
  expect close(book, march(4), failed) fails :closes_before_today(march(5))
}
