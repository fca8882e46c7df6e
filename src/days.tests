// Plays the bank, which pays as it's instructed and then plans again on a later day.
import random
import time { Date }
import ./books { Amount, Book, Contract }
import ./plans { plan }
import ./settlements { Settlement }
import ./worlds { Day, World, crowded_world, day_count, partway_world }

fn paid_in(settlements: [Settlement], contract: Contract) -> Amount {
  settlements.sum(s => s.payments.filter(p => p.contract == contract.id).sum(p => p.amount))
}

// The book once the bank has made its payments that are dated before `today`.
pub fn moved_on(book: Book, today: Date) -> Book {
  settled = plan(book).flat_map(statement => statement.settlements.filter(s => s.date < today))
  contracts = book.contracts.map(contract => Contract {
    ..contract,
    paid: (contract.paid else 0) + paid_in(settled, contract),
  })

  Book { ..book, today, contracts }
}

// In cents, and from the book alone.
pub fn promised(contract: Contract, book: Book) -> Int {
  match contract.promise {
    :fixed(sum) => sum.units
    :percent(percent) => (contract.earned else 0).units
      + book.receipts
        .filter(r => r.merchant == contract.merchant and contract.reaches(r.network, r.date))
        .group_by(r => (r.date, r.network))
        .values()
        .sum(receipts => receipts.sum(r => r.amount.units) * percent.units / 1_000_000)
  }
}

// What a payee has had, is to get and is said to lack make up its promise, unless it had more
// already.
fn expect_promises_to_be_kept(book: Book) {
  for statement in plan(book) {
    for cover in statement.covers {
      had: Amount = cover.contract.paid else 0
      expect (had + paid_in(statement.settlements, cover.contract) + cover.shortfall).units
        == max(promised(cover.contract, book), had.units)
    }
  }
}

// Moves on to each of these days in turn, skipping any that has gone by.
fn expect_plan_to_stand(world: World, days: [Day]) {
  first = plan(world.book())
  var book = world.book()
  expect_promises_to_be_kept(book)
  for day in days.filter(day => day >= (world.today else 0)).sorted() {
    book = moved_on(book, world.date(day))
    expect_promises_to_be_kept(book)
    statements = plan(book)
    expect statements.map(statement => statement.settlements)
      == first.map(statement => statement.settlements.filter(s => s.date >= world.date(day)))
    expect statements.map(statement => statement.covers.map(cover => cover.shortfall))
      == first.map(statement => statement.covers.map(cover => cover.shortfall))
  }
}

test "moving on changes no later payment, and pays nobody twice" (world: World, days: [Day; 3]) {
  expect_plan_to_stand(world, days)
}

test "the same holds of crowded books, a day at a time" {
  var rng = random.new(4)
  every_day: List<Day> = List.filled_by(day_count, day => day)
  for _ in 0..250 {
    expect_plan_to_stand(crowded_world(edit rng), every_day)
    expect_plan_to_stand(partway_world(edit rng), every_day)
  }
}

test "nobody is paid twice when the forecast and the refunds change each day" {
  var rng = random.new(5)
  for _ in 0..250 {
    world = crowded_world(edit rng)
    var book = world.book()
    for day in 0..day_count {
      news = World { ..crowded_world(edit rng), calendar: world.calendar }.book()
      book = moved_on(book, world.date(day))
      book.receipts = news.receipts
      book.refunds = news.refunds
      expect_promises_to_be_kept(book)
    }
  }
}
