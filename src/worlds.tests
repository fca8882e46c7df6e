// Books for tests to generate. The world is tiny, so that contracts and refunds often meet in one
// settlement, but its few days may fall anywhere in the calendar.
import random
import time { Date }
import ./books { Amount, Book, Contract, Money, Name, Percent, Period, Receipt, Refund }

pub type Shop = bar | cafe

// These are in the byte order of their labels, two of which differ only in case.
pub table Network | label: Str {
  capital_visa    | "Visa"
  elo             | "elo"
  visa            | "visa"
}

pub const day_count = 6

pub type Day = Int where 0 <= it < day_count
pub type Cents = Int where 0 <= it <= 60
pub type WholePercent = Int where 0 <= it <= 100
pub type Millionths = Int where 0 <= it <= 1_000_000
pub type Ask = fixed(Cents) | percent(WholePercent) | millionths(Millionths)

// Day 0 is `start` days after 1970 began, which leaves room for the others before the year 10000.
pub type Start = Int where -719_528 <= it <= 2_930_000
pub type Gap = Int where 1 <= it <= 400
pub data Calendar { start: Start, gaps: [Gap; 5] }

pub data Entry { shop: Shop, network: Network, day: Day, cents: Cents }

// It names two networks and two periods, which may be the same or overlap.
pub data Terms {
  shop: Shop,
  registered: Day,
  ask: Ask,
  networks: [Network; 2],
  periods: [(Day, Day); 2],
  paid: Cents? = none,
  earned: Cents = 0,  // Only a closed book's percentage has this.
}

pub data World {
  calendar: Calendar,
  receipts: List<Entry>,
  refunds: List<Entry>,
  contracts: List<Terms>,
  today: Day? = none,
  was_closed: Bool = false,
}

// A book with `today` may have been closed up to that day or its first receipt.
pub fn World.closed_before(self) -> Day? {
  if not @was_closed { return none }
  today = try @today
  min(today, @receipts.map(e => e.day).min() else today)
}

pub fn World.earned(self, terms: Terms) -> Cents? {
  if @closed_before() is none or terms.ask is :fixed(_) { none } else { terms.earned }
}

fn money(cents: Int) -> Amount { Money.units(cents) }

pub fn World.date(self, day: Day) -> Date {
  Date.from_day_number(@calendar.start + @calendar.gaps[..day].sum(gap => Int(gap)))
}

pub fn World.contract(self, terms: Terms, id: Name) -> Contract {
  Contract {
    id,
    merchant: terms.shop.name,
    payee: "payee of {id}",
    registered: @date(terms.registered),
    promise: match terms.ask {
      :fixed(cents) => :fixed(money(cents))
      :percent(percent) => :percent(Percent(percent))
      :millionths(millionths) => :percent(Percent.units(millionths))
    },
    networks: terms.networks.map(network => copy network.label),
    dates: terms.periods.map(((a, b)) => Period {
      from: @date(min(a, b)),
      through: @date(max(a, b)),
    }),
    paid: if terms.paid is none and @today is none { none } else { money(terms.paid else 0) },
    earned: @earned(terms).map(cents => money(cents)),
  }
}

pub fn World.book(self) -> Book {
  Book {
    receipts: @receipts.map(e => Receipt {
      merchant: e.shop.name,
      network: e.network.label,
      date: @date(e.day),
      amount: money(e.cents),
    }),
    refunds: @refunds.map(e => Refund {
      merchant: e.shop.name,
      network: e.network.label,
      date: @date(e.day),
      amount: money(e.cents),
    }),
    contracts: List.filled_by(@contracts.size, at => @contract(@contracts[at], "{at}")),
    today: @today.map(day => @date(day)),
    closed_before: @closed_before().map(day => @date(day)),
  }
}

fn random_network(edit rng: random.Rng) -> Network { Network.all[rng.below(Network.all.size)] }
fn random_day(edit rng: random.Rng) -> Day { rng.below(day_count) }

// The days are consecutive, or some weeks or months apart.
fn random_calendar(edit rng: random.Rng) -> Calendar {
  widest = [1, 30, 400][rng.below(3)]
  var calendar = Calendar { start: rng.between(-719_528, 2_930_000), gaps: [1; 5] }
  for edit gap in calendar.gaps { gap = rng.between(1, widest) }
  calendar
}

pub fn random_entry(edit rng: random.Rng) -> Entry {
  Entry {
    shop: :bar,
    network: random_network(edit rng),
    day: random_day(edit rng),
    cents: rng.between(0, 60),
  }
}

pub fn random_terms(edit rng: random.Rng) -> Terms {
  Terms {
    shop: :bar,
    registered: rng.below(3),
    ask: match rng.below(4) {
      0 => :percent(rng.between(0, 60))
      1 => :millionths(rng.between(0, 600_000))
      else => :fixed(rng.between(0, 60))
    },
    networks: [random_network(edit rng), random_network(edit rng)],
    periods: [
      (random_day(edit rng), random_day(edit rng)),
      (random_day(edit rng), random_day(edit rng)),
    ],
  }
}

// One shop with many receipts and contracts.
pub fn crowded_world(edit rng: random.Rng) -> World {
  World {
    calendar: random_calendar(edit rng),
    receipts: List.filled_by(20, _ => random_entry(edit rng)),
    refunds: List.filled_by(4, _ => random_entry(edit rng)),
    contracts: List.filled_by(6, _ => random_terms(edit rng)),
  }
}

// The same, on a day when some of its settlements may be past. Its payees may have had too
// little of those, or too much.
pub fn partway_world(edit rng: random.Rng) -> World {
  var world = crowded_world(edit rng)
  world.today = random_day(edit rng)
  for edit terms in world.contracts { terms.paid = rng.between(0, 30) }
  world
}

// The same, once its first two days have been closed. Refunds for those days are late.
pub fn closed_world(edit rng: random.Rng) -> World {
  var world = World { ..partway_world(edit rng), today: rng.between(2, 3), was_closed: true }
  world.receipts.retain(e => e.day >= 2)
  for edit terms in world.contracts { terms.earned = rng.between(0, 30) }
  world
}
