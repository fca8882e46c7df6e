// What the bank supplies: expected receipts, refunds, and the contracts that claim the receipts.
import json { Json }
import time { Date }
import unicode

pub type Money = Decimal(2)
pub type Amount = Money where it >= 0, "can't be negative"
pub type Percent = Decimal(4) where 0 <= it <= 100

// Padding can't be seen, so it would let one id or payee pass for two.
pub type Name = Text
  where not it.is_blank(), "can't be blank",
    not is_padded(it), "can't begin or end with white space or a format character"

fn is_padded(text: Str) -> Bool {
  var rest = text
  ends = [rest.next_char(), rest.next_back()]
  ends.any(end => end is some(c) and (c.is_space() or unicode.category(c) == :format))
}

// Money that a card network is expected to settle to a merchant on one date.
pub data Receipt { merchant: Name, network: Name, date: Date, amount: Amount }

// Money that a card network takes back from a merchant's settlements, from `date` on.
pub data Refund { merchant: Name, network: Name, date: Date, amount: Amount }

// Both ends are included.
pub data Period { from: Date, through: Date } where from <= through, "ends before it starts"

pub type Periods = List<Period> where it.size > 0, "must name at least one period"
pub type Networks = List<Name> where it.size > 0, "must name at least one network"
pub type Promise = fixed(Amount) | percent(Percent)

// A merchant's promise to pay `payee` out of the receipts on these networks and dates.
pub data Contract {
  id: Name,
  merchant: Name,
  payee: Name,
  registered: Date,
  promise: Promise,
  networks: Networks,
  dates: Periods,
  paid: Amount? = none,    // all that the payee has had under it so far
  earned: Amount? = none,  // in a closed book, a percentage's shares of the closed settlements
}

// The lists may be in any order, except that it breaks ties between contracts' registration dates.
pub data Book {
  receipts: List<Receipt>,
  contracts: List<Contract> = [],
  refunds: List<Refund> = [],
  today: Date? = none,  // Settlements before it are past, and those on it are still to come.

  // Where one of these is given, every entry has to take its names from it.
  merchants: List<Name>? = none,
  networks: List<Name>? = none,

  // In a closed book, the settlements before this date have been made and taken out.
  closed_before: Date? = none,
}

pub Book is Json

// An unknown field is refused, since a misspelled "refunds" would overstate everyone's cover.
pub fn Book.from_json(source: [u8]) -> Book fails json.Error { json.decode_strict<Book>(source) }

// One line, which `from_json` reads.
pub fn Book.to_json(self) -> Text {
  claim json.try_decode<Book>(result) == self

  json.encode(self) + "\n"
}

// Whether the contract has a right to its merchant's settlement on this network and date. Money
// that settles before a contract is registered is no longer the merchant's to promise.
pub fn Contract.reaches(self, network: Str, date: Date) -> Bool {
  claim result
    == (date >= @registered
      and (any period in @dates { period.from <= date and date <= period.through })
      and (any named in @networks { named == network }))

  date >= @registered
    and @dates.any(period => period.from <= date <= period.through)
    and @networks.any(named => named == network)
}

// One merchant's entries, in the order in which the book lists them.
pub spec fn receipts_of(book: Book, merchant: Str) -> [Receipt] {
  book.receipts.filter(receipt => receipt.merchant == merchant)
}

pub spec fn refunds_of(book: Book, merchant: Str) -> [Refund] {
  book.refunds.filter(refund => refund.merchant == merchant)
}

pub spec fn contracts_of(book: Book, merchant: Str) -> [Contract] {
  book.contracts.filter(contract => contract.merchant == merchant)
}

pub spec fn mentions(book: Book, merchant: Str) -> Bool {
  (any receipt in book.receipts { receipt.merchant == merchant })
    or (any refund in book.refunds { refund.merchant == merchant })
    or (any contract in book.contracts { contract.merchant == merchant })
}

// What was agreed, which stays the same from one day to the next.
pub spec fn terms(contract: Contract) -> Contract {
  Contract { ..contract, paid: none, earned: none }
}

pub spec fn terms_of(contracts: [Contract]) -> [Contract] {
  contracts.map(contract => terms(contract))
}
