// Tries generated books against a slow model, and against the rules that compare two books.
import random
import ./books { Amount, Contract, Period }
import ./helpers { statement_of }
import ./plans { plan }
import ./worlds {
  Day, Entry, Network, Shop, Terms, World, closed_world, crowded_world, day_count, partway_world,
  random_entry, random_terms,
}

// The model lays out every cent of a shop's receipts, earliest first, and marks them one at a time.
type Owner = merchant | refund | contract(Int)
data Coin { day: Day, network: Network, owner: Owner = :merchant }

// Marks the merchant's first coin that fits, and returns whether there was one.
fn mark(edit coins: List<Coin>, owner: Owner, fits: fn(Coin) -> Bool) -> Bool {
  at = coins.find_where(coin => coin.owner == :merchant and fits(coin)) else return false
  coins[at].owner = owner
  true
}

fn Terms.names(self, day: Int, network: Network) -> Bool {
  day >= @registered
    and @networks.has(network)
    and @periods.any(((a, b)) => a <= day <= b or b <= day <= a)
}

fn Terms.share_of(self, cents: Int) -> Int {
  match @ask {
    :fixed(_) => 0
    :percent(percent) => cents * percent / 100
    :millionths(millionths) => cents * millionths / 1_000_000
  }
}

fn Terms.promised(self, coins: [Coin]) -> Int {
  if @ask is :fixed(cents) { return cents }
  coins
    .filter(coin => @names(coin.day, coin.network))
    .group_by(coin => (coin.day, coin.network))
    .values()
    .sum(settlement => @share_of(settlement.size))
}

// `dues` has each contract's position in the book and what it's due, from the most senior down.
data Outcome {
  coins: List<Coin> = [],
  dues: List<(Int, Int)> = [],
  overpaid: List<Int> = [],
  unrecovered: Int = 0,
}

fn World.model(self, shop: Shop) -> Outcome {
  var outcome = Outcome {}
  for day in 0..day_count {
    for network in Network.all {
      cents = @receipts
        .filter(e => e.shop == shop and e.day == day and e.network == network)
        .sum(e => Int(e.cents))
      outcome.coins.grow_by(cents, Coin { day, network })
    }
  }

  for refund in @refunds.filter(e => e.shop == shop) {
    for _ in 0..refund.cents {
      if not mark(
        edit outcome.coins,
        :refund,
        coin => coin.network == refund.network and coin.day >= refund.day,
      ) {
        outcome.unrecovered += 1
      }
    }
  }

  all_coins = copy outcome.coins
  outcome.coins.retain(coin => coin.day >= (@today else 0))

  for day in 0..day_count {
    for at, terms in @contracts {
      if terms.shop == shop and terms.registered == day {
        owed = (@earned(terms) else 0) + terms.promised(all_coins) - (terms.paid else 0)
        outcome.cover(at, terms, due: max(owed, 0))
        outcome.overpaid.push(max(-owed, 0))
      }
    }
  }

  outcome
}

fn Outcome.cover(edit self, at: Int, terms: Terms, due: Int) {
  for day in 0..day_count {
    for network in Network.all.filter(network => terms.names(day, network)) {
      share = terms.share_of(@coins.count(coin => coin.day == day and coin.network == network))
      for _ in 0..min(share, due - @held_by(:contract(at))) {
        _ = mark(edit @coins, :contract(at), coin => coin.day == day and coin.network == network)
      }
    }
  }

  for _ in @held_by(:contract(at))..due {
    _ = mark(edit @coins, :contract(at), coin => terms.names(coin.day, coin.network))
  }

  @dues.push((at, due))
}

fn Outcome.held_by(self, owner: Owner) -> Int { @coins.count(coin => coin.owner == owner) }

// A day and a network on which something settles.
type Place = (Day, Network)

fn Outcome.held_in(self, place: Place, owner: Owner) -> Int {
  @coins.count(coin => (coin.day, coin.network) == place and coin.owner == owner)
}

fn World.places(self, shop: Shop) -> List<Place> {
  var places = List<Place>()
  for day in (@today else 0)..day_count {
    for network in Network.all {
      if @receipts.any(e => e.shop == shop and e.day == day and e.network == network) {
        places.push((day, network))
      }
    }
  }

  places
}

fn World.mentions(self, shop: Shop) -> Bool {
  (@receipts + @refunds).any(e => e.shop == shop) or @contracts.any(terms => terms.shop == shop)
}

fn expect_to_match_model(world: World) {
  statements = plan(world.book())
  shops = Shop.all.filter(shop => world.mentions(shop))
  expect statements.map(statement => "{statement.merchant}") == shops.map(shop => "{shop.name}")

  for position, shop in shops {
    statement = statements[position]
    places = world.places(shop)
    model = world.model(shop)
    unrefunded = World { ..world, refunds: [] }.model(shop)
    expect statement.can_promise().units == model.held_by(:merchant)
    expect statement.unrecovered_refunds.units == model.unrecovered
    expect statement.covers.map(cover => ("{cover.contract.id}", cover.due.units))
      == model.dues.map(((at, due)) => ("{at}", due))
    expect statement.covers.map(cover => cover.overpaid.units) == model.overpaid

    expect statement.settlements.map(s => (s.date, "{s.network}"))
      == places.map(((day, network)) => (world.date(day), "{network.label}"))
    for index, place in places {
      s = statement.settlements[index]
      expect s.expected.units == model.coins.count(coin => (coin.day, coin.network) == place)
      expect s.refunded.units == model.held_in(place, :refund)
      expect s.merchant_keeps.units == model.held_in(place, :merchant)
      parts = model.dues.map(((at, _)) => ("payee of {at}", model.held_in(place, :contract(at))))
      expect s.payments.map(payment => ("{payment.payee}", payment.amount.units))
        == parts.filter(part => part.1 > 0)
    }

    for rank, (at, due) in model.dues {
      cover = statement.covers[rank]
      changes = places.map(
        place => model.held_in(place, :contract(at)) - unrefunded.held_in(place, :contract(at))
      )
      expect cover.covered.units == model.held_by(:contract(at))
      expect cover.shortfall.units == due - model.held_by(:contract(at))
      expect cover.displaced.units == changes.sum(change => max(-change, 0))
      expect cover.replacement.units == changes.sum(change => max(change, 0))
    }
  }
}

// A new contract changes nothing for those that rank above it, wherever the book lists it.
fn expect_seniors_unchanged(world: World, terms: Terms, place: Size) {
  var book = world.book()
  position = place % (book.contracts.size + 1)
  before = statement_of(terms.shop.name, book)
  book.contracts.insert(position, world.contract(terms, "new"))
  after = statement_of(terms.shop.name, book)

  seniors = world.contracts.count(
    other => other.shop == terms.shop and other.registered < terms.registered
  )
    + world.contracts[..position].count(
      other => other.shop == terms.shop and other.registered == terms.registered
    )
  expect after.covers[seniors].contract.id == "new"
  expect after.covers[..seniors] == before.covers[..seniors]
  expect after.settlements.map(s => s.payments.filter(payment => payment.rank < seniors))
    == before.settlements.map(s => s.payments.filter(payment => payment.rank < seniors))
}

// A new contract for all that the merchant keeps of the settlements that it names is covered in
// full.
fn expect_free_money_to_be_there(world: World, terms: Terms) {
  var book = world.book()
  settlements = statement_of(terms.shop.name, book).settlements
  var free: Amount = 0
  for at, (day, network) in world.places(terms.shop) {
    if terms.names(day, network) { free += settlements[at].merchant_keeps }
  }

  book.contracts.push(Contract {
    ..world.contract(terms, "new"),
    promise: :fixed(free),
    paid: 0,
    earned: none,
  })

  covers = statement_of(terms.shop.name, book).covers
  expect covers.filter(cover => cover.contract.id == "new").map(cover => cover.covered) == [free]
}

// A contract for all that the merchant can still promise, registered today, is covered in full.
fn expect_the_offer_to_hold(world: World, shop: Shop, today: Day) {
  var book = World { ..world, today }.book()
  offer = statement_of(shop.name, book).can_promise()
  book.contracts.push(Contract {
    id: "new",
    merchant: shop.name,
    payee: "Lender",
    registered: world.date(today),
    promise: :fixed(offer),
    networks: Network.all.map(network => copy network.label),
    dates: [Period { from: world.date(0), through: world.date(day_count - 1) }],
    paid: 0,
  })

  covers = statement_of(shop.name, book).covers
  expect covers.filter(cover => cover.contract.id == "new").map(cover => cover.covered) == [offer]
}

// One more refund helps nobody, and reaches a contract only after those below it.
fn expect_juniors_to_absorb(world: World, entry: Entry) {
  before = statement_of(entry.shop.name, world.book())
  after = statement_of(entry.shop.name, World { ..world, refunds: world.refunds + [entry] }.book())
  for rank, cover in after.covers { expect cover.covered <= before.covers[rank].covered }

  for at, now in after.settlements {
    expect now.merchant_keeps <= before.settlements[at].merchant_keeps
    for was in before.settlements[at].payments {
      if now.payments.any(payment => payment.rank == was.rank and payment.amount >= was.amount) {
        continue
      }

      expect now.merchant_keeps == 0 and now.payments.all(payment => payment.rank <= was.rank)
    }
  }
}

test "every figure matches a model that hands out one cent at a time" (world: World) {
  expect_to_match_model(world)
}

test "a new contract changes nothing for its seniors" (world: World, terms: Terms, place: u8) {
  expect_seniors_unchanged(world, terms, world.contracts.size)
  expect_seniors_unchanged(world, terms, place)
}

test "what a merchant can still promise is really there" (world: World, terms: Terms) {
  expect_free_money_to_be_there(world, terms)
}

test "all that a merchant can still promise can be promised today" (
  world: World,
  shop: Shop,
  today: Day,
) {
  expect_the_offer_to_hold(world, shop, today)
}

test "one more refund is absorbed from the most junior claim upward" (world: World, entry: Entry) {
  expect_juniors_to_absorb(world, entry)
}

test "the order of receipts and refunds doesn't matter" (world: World) {
  reversed = World {
    ..world,
    receipts: world.receipts.reversed(),
    refunds: world.refunds.reversed(),
  }

  expect plan(reversed.book()) == plan(world.book())
}

// Generated worlds are mostly sparse, and seldom have a junior contract find replacement cover.
test "crowded books match the model, and keep the rules for new contracts and refunds" {
  var rng = random.new(1), knock_on_cases = 0
  for _ in 0..500 {
    world = crowded_world(edit rng)
    expect_to_match_model(world)
    terms = random_terms(edit rng)
    for place in 0..=world.contracts.size { expect_seniors_unchanged(world, terms, place) }
    expect_free_money_to_be_there(world, terms)
    expect_juniors_to_absorb(world, random_entry(edit rng))
    covers = statement_of("bar", world.book()).covers
    if covers.count(cover => cover.replacement > 0) >= 2 { knock_on_cases += 1 }
  }

  expect knock_on_cases >= 100
}

test "partway and closed books match the model, and keep the rules for new contracts and refunds" {
  is_closed = each(false, true)
  var rng = random.new(3)
  for _ in 0..500 {
    world = if is_closed { closed_world(edit rng) } else { partway_world(edit rng) }
    expect_to_match_model(world)
    terms = random_terms(edit rng)
    expect_seniors_unchanged(world, terms, rng.below(7))
    expect_free_money_to_be_there(world, terms)
    expect_the_offer_to_hold(world, :bar, rng.below(day_count))
    expect_juniors_to_absorb(world, random_entry(edit rng))
  }
}
