// Books for tests to generate. The world is tiny, so that contracts and refunds often meet in one
// settlement.
import random
import ./books { Amount, Book, Contract, Money, Name, Percent, Receipt, Refund }
import ./samples { march, period }

pub type Shop = bar | cafe
pub type Network = elo | visa
pub type Day = Int where 1 <= it <= 4
pub type Cents = Int where 0 <= it <= 60
pub type WholePercent = Int where 0 <= it <= 100
pub type Ask = fixed(Cents) | percent(WholePercent)

pub data Entry { shop: Shop, network: Network, day: Day, cents: Cents }

// It names two networks and two periods, which may be the same or overlap.
pub data Terms {
  shop: Shop,
  registered: Day,
  ask: Ask,
  networks: [Network; 2],
  periods: [(Day, Day); 2],
}

pub data World { receipts: List<Entry>, refunds: List<Entry>, contracts: List<Terms> }

fn money(cents: Int) -> Amount { Money.units(cents) }

pub fn Terms.contract(self, id: Name) -> Contract {
  Contract {
    id,
    merchant: @shop.name,
    payee: "payee of {id}",
    registered: march(@registered),
    promise: match @ask {
      :fixed(cents) => :fixed(money(cents))
      :percent(percent) => :percent(Percent(percent))
    },
    networks: @networks.map(network => copy network.name),
    dates: @periods.map(((a, b)) => period(min(a, b), max(a, b))),
  }
}

pub fn World.book(self) -> Book {
  Book {
    receipts: @receipts.map(e => Receipt {
      merchant: e.shop.name,
      network: e.network.name,
      date: march(e.day),
      amount: money(e.cents),
    }),
    refunds: @refunds.map(e => Refund {
      merchant: e.shop.name,
      network: e.network.name,
      date: march(e.day),
      amount: money(e.cents),
    }),
    contracts: List.filled_by(@contracts.size, at => @contracts[at].contract("{at}")),
  }
}

fn random_network(edit rng: random.Rng) -> Network { Network.all[rng.below(2)] }
fn random_day(edit rng: random.Rng) -> Day { rng.between(1, 4) }

pub fn random_entry(edit rng: random.Rng) -> Entry {
  Entry {
    shop: :bar,
    network: random_network(edit rng),
    day: random_day(edit rng),
    cents: rng.between(0, 60),
  }
}

pub fn random_terms(edit rng: random.Rng) -> Terms {
  Terms {
    shop: :bar,
    registered: rng.between(1, 2),
    ask: if rng.chance(0.5) { :fixed(rng.between(0, 60)) } else { :percent(rng.between(0, 60)) },
    networks: [random_network(edit rng), random_network(edit rng)],
    periods: [
      (random_day(edit rng), random_day(edit rng)),
      (random_day(edit rng), random_day(edit rng)),
    ],
  }
}

// One shop with many receipts and contracts.
pub fn crowded_world(edit rng: random.Rng) -> World {
  World {
    receipts: List.filled_by(12, _ => random_entry(edit rng)),
    refunds: List.filled_by(2, _ => random_entry(edit rng)),
    contracts: List.filled_by(5, _ => random_terms(edit rng)),
  }
}
