// Short ways for tests to write a book's entries. All dates are in March 2027.
import time { Date }
import ./books { Amount, Contract, Name, Networks, Period, Promise, Receipt, Refund }

pub const largest: Amount = 92_233_720_368_547_758.07

pub fn march(day: Int) -> Date { Date.of(2027, 3, day) else panic("March has 31 days") }

pub fn period(from: Int, through: Int) -> Period {
  Period { from: march(from), through: march(through) }
}

pub fn receipt(day: Int, amount: Amount, network: Name = "visa") -> Receipt {
  Receipt { merchant: "shop", network, date: march(day), amount }
}

pub fn refund(day: Int, amount: Amount, network: Name = "visa") -> Refund {
  Refund { merchant: "shop", network, date: march(day), amount }
}

pub fn contract(
  id: Name,
  promise: Promise,
  from: Int = 1,
  through: Int = 31,
  networks: Networks = ["visa"],
  registered: Int = 1,
) -> Contract {
  Contract {
    id,
    merchant: "shop",
    payee: "payee of {id}",
    registered: march(registered),
    promise,
    networks,
    dates: [period(from, through)],
  }
}
