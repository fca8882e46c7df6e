// Plays the bank, which pays as it's instructed and then plans again on a later day.
import random
import ./books { Amount, Book }
import ./helpers { moved_on, paid_in, promised }
import ./plans { plan }
import ./worlds { Day, World, crowded_world, day_count, partway_world }

// What a payee has had, is to get and is said to lack make up its promise, unless it had more
// already.
fn expect_promises_to_be_kept(book: Book) {
  for statement in plan(book) {
    for cover in statement.covers {
      had: Amount = cover.contract.paid else 0
      expect (had + paid_in(statement.settlements, cover.contract) + cover.shortfall).units
        == max(promised(cover.contract, book), had.units)
    }
  }
}

// Moves on to each of these days in turn, skipping any that has gone by.
fn expect_plan_to_stand(world: World, days: [Day]) {
  first = plan(world.book())
  var book = world.book()
  expect_promises_to_be_kept(book)
  for day in days.filter(day => day >= (world.today else 0)).sorted() {
    book = moved_on(book, world.date(day))
    expect_promises_to_be_kept(book)
    statements = plan(book)
    expect statements.map(statement => statement.settlements)
      == first.map(statement => statement.settlements.filter(s => s.date >= world.date(day)))
    expect statements.map(statement => statement.covers.map(cover => cover.shortfall))
      == first.map(statement => statement.covers.map(cover => cover.shortfall))
  }
}

test "moving on changes no later payment, and pays nobody twice" (world: World, days: [Day; 3]) {
  expect_plan_to_stand(world, days)
}

test "moving crowded books on a day at a time changes no later payment, and pays nobody twice" {
  var rng = random.new(4)
  every_day: List<Day> = List.filled_by(day_count, day => day)
  for _ in 0..250 {
    expect_plan_to_stand(crowded_world(edit rng), every_day)
    expect_plan_to_stand(partway_world(edit rng), every_day)
  }
}

test "nobody is paid twice when the forecast and the refunds change each day" {
  var rng = random.new(5)
  for _ in 0..250 {
    world = crowded_world(edit rng)
    var book = world.book()
    for day in 0..day_count {
      news = World { ..crowded_world(edit rng), calendar: world.calendar }.book()
      book = moved_on(book, world.date(day))
      book.receipts = news.receipts
      book.refunds = news.refunds
      expect_promises_to_be_kept(book)
    }
  }
}
