// Books for the command's tests, with each value as it's spelled in JSON. They're written out here
// and not by `Book.to_json`, so that they can be invalid, and can check what that prints.

pub data EntryText { merchant: Text, network: Text, date: Text, amount: Text }
pub type PromiseText = fixed(Text) | percent(Text)

pub data ContractText {
  id: Text,
  merchant: Text = "bakery",
  payee: Text,
  registered: Text,
  promise: PromiseText,
  networks: List<Text> = ["visa"],
  dates: List<(Text, Text)> = [("2027-03-01", "2027-03-31")],
  paid: Text? = "0.00",
  earned: Text? = none,
}

pub data BookText {
  receipts: List<EntryText>,
  contracts: List<ContractText> = [],
  refunds: List<EntryText> = [],
  today: Text? = none,
  merchants: List<Text>? = none,
  networks: List<Text>? = none,
  closed_before: Text? = none,
}

// A receipt or a refund.
pub fn visa(date: Str, amount: Str, merchant: Str = "bakery") -> EntryText {
  EntryText { merchant, network: "visa", date, amount }
}

pub fn elo(date: Str, amount: Str, merchant: Str = "bakery") -> EntryText {
  EntryText { merchant, network: "elo", date, amount }
}

// The two contracts that most tests start from. Both name the bakery's Visa receipts of March.
pub const loan = ContractText {
  id: "loan-7",
  payee: "Lender",
  registered: "2027-01-10",
  promise: :percent("50.0000"),
}

pub const flour = ContractText {
  id: "flour-2",
  payee: "Mill",
  registered: "2027-02-01",
  promise: :fixed("100.00"),
}

// examples/loan.json without its lists of names, once it's been closed to 6 March.
pub const closed_loan = BookText {
  receipts: [visa("2027-03-12", "100.00"), visa("2027-03-19", "100.00")],
  contracts: [ContractText { ..loan, paid: "100.00", earned: "50.00" }],
  refunds: [visa("2027-03-12", "100.00")],
  today: "2027-03-06",
  closed_before: "2027-03-06",
}

// The mill's 100.00 was paid on 5 March, and that day has been closed.
pub const paid_flour = BookText {
  receipts: [visa("2027-03-06", "100.00"), visa("2027-03-12", "100.00")],
  contracts: [ContractText { ..flour, registered: "2027-01-10", paid: "100.00" }],
  today: "2027-03-06",
  closed_before: "2027-03-06",
}

// Exactly the line that `--close` prints for this book.
pub fn BookText.as_printed(self) -> Text { object(@fields()) + "\n" }

// As a bank might write it, with its fields in another order, and no empty list that it can omit.
pub fn BookText.as_input(self) -> Text { object(@input_fields()) }

// The same, but it gives null for these fields.
pub fn BookText.as_input_with_nulls(self, nulls: [Text]) -> Text {
  object(nulls.map(name => (name, some("null"))) + @input_fields())
}

fn BookText.input_fields(self) -> List<Field> {
  @fields().reversed().filter(((name, value)) => name == "receipts" or value != "[]")
}

// A field with no value is left out.
type Field = (Text, Text?)

fn BookText.fields(self) -> List<Field> {
  [
    ("receipts", array(@receipts.map(receipt => receipt.as_json()))),
    ("contracts", array(@contracts.map(contract => contract.as_json()))),
    ("refunds", array(@refunds.map(refund => refund.as_json()))),
    ("today", @today.map(date => quoted(date))),
    ("merchants", @merchants.map(listed => names(listed))),
    ("networks", @networks.map(listed => names(listed))),
    ("closed_before", @closed_before.map(date => quoted(date))),
  ]
}

fn EntryText.as_json(self) -> Text {
  object([
    ("merchant", quoted(@merchant)),
    ("network", quoted(@network)),
    ("date", quoted(@date)),
    ("amount", @amount),
  ])
}

fn ContractText.as_json(self) -> Text {
  promise = match @promise {
    :fixed(sum) => object([("fixed", sum)])
    :percent(percent) => object([("percent", percent)])
  }

  periods =
    @dates.map(((from, through)) => object([("from", quoted(from)), ("through", quoted(through))]))
  object([
    ("id", quoted(@id)),
    ("merchant", quoted(@merchant)),
    ("payee", quoted(@payee)),
    ("registered", quoted(@registered)),
    ("promise", promise),
    ("networks", names(@networks)),
    ("dates", array(periods)),
    ("paid", @paid),
    ("earned", @earned),
  ])
}

fn object(fields: [Field]) -> Text {
  members = fields.filter_map(((name, value)) => value.map(text => "{quoted(name)}:{text}"))
  "\{" + members.join(",") + "}"
}

fn array(items: [Text]) -> Text { "[{items.join(",")}]" }
fn names(listed: [Text]) -> Text { array(listed.map(name => quoted(name))) }
fn quoted(text: Str) -> Text { "\"{text}\"" }
