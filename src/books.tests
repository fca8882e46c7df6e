import unicode
import ./samples { contract, march, period, receipt, refund }

const book_json: Str = `
  {
    "receipts": [{"merchant": "shop", "network": "visa", "date": "2027-03-05", "amount": 100.25}],
    "refunds": [{"merchant": "shop", "network": "visa", "date": "2027-03-06", "amount": 7}],
    "contracts": [{
      "id": "a", "merchant": "shop", "payee": "payee of a", "registered": "2027-03-01",
      "promise": {"percent": 12.5}, "networks": ["visa"],
      "dates": [{"from": "2027-03-02", "through": "2027-03-31"}]
    }]
  }
  `

test "a book is read from JSON" {
  expect Book.from_json(book_json) == Book {
    receipts: [receipt(5, 100.25)],
    refunds: [refund(6, 7)],
    contracts: [contract("a", :percent(12.5), from: 2)],
  }
}

// The message for the sample book, once `good` has been replaced with `bad`.
fn refusal(good: Str, bad: Str) -> Text {
  _ = Book.from_json(book_json.replace(good, bad)) catch e { return "{e.path}: {e.reason}" }
  "accepted"
}

test "a bad value is refused, with its place" {
  expect refusal("100.25", "-1") == "receipts[0].amount: can't be negative"
  expect refusal("100.25", "100.255")
    == "receipts[0].amount: must have at most 2 digits after the point"
  expect refusal("100.25", "1e30") == "receipts[0].amount: is out of range"
  expect refusal("12.5", "100.0001") == "contracts[0].promise.percent: must be 0 to 100"
  expect refusal("03-05", "02-30") == "receipts[0].date: must be a date, such as 2026-01-02"
  expect refusal("03-31", "03-01") == "contracts[0].dates[0]: ends before it starts"
  expect refusal(`["visa"]`, "[]") == "contracts[0].networks: must name at least one network"
  expect refusal("payee of a", " ") == "contracts[0].payee: can't be blank"
  expect refusal("refunds", "refund")
    == "refund: line 3: refund isn't allowed here. Did you mean refunds?"
}

test "a bad today or paid is refused, with its place" {
  expect refusal(`"refunds"`, `"today": "2027-02-30", "refunds"`)
    == "today: must be a date, such as 2026-01-02"
  expect refusal(`"promise"`, `"paid": -0.01, "promise"`) == "contracts[0].paid: can't be negative"
}

// Unicode's white space and format characters.
fn padding_chars() -> List<Char> {
  var chars = List<Char>()
  for property in ["White_Space", "Cf"] {
    ranges = unicode.property_ranges(property) else panic("Unicode has that property")
    for range in ranges.chunks(2) {
      for code in range[0]..=range[1] { chars.push(Char.of(u32(code)) else panic("it's a Char")) }
    }
  }

  chars
}

test "a name may have any character inside it, and any but padding at its ends" {
  padding = Set.of(padding_chars())
  for code in 0..=0x10FFFF {
    char = Char.of(u32(code)) else continue
    for name in ["{char}", "{char}a", "a{char}"] {
      expect (Name.of(name) is none) == padding.has(char)
    }

    expect Name.of("a{char}a") is not none
  }
}

// A closed book with every field that holds a name. Each name is its own place.
const book_of_places: Str = `
  {
    "today": "2027-03-05", "closed_before": "2027-03-05",
    "merchants": ["shop", "merchants[1]"], "networks": ["visa", "networks[1]"],
    "receipts": [{"merchant": "receipts[0].merchant", "network": "receipts[0].network",
      "date": "2027-03-05", "amount": 1}],
    "refunds": [{"merchant": "refunds[0].merchant", "network": "refunds[0].network",
      "date": "2027-03-05", "amount": 1}],
    "contracts": [{
      "id": "contracts[0].id", "merchant": "contracts[0].merchant", "payee": "contracts[0].payee",
      "registered": "2027-03-01", "promise": {"fixed": 1}, "paid": 0,
      "networks": ["visa", "contracts[0].networks[1]"],
      "dates": [{"from": "2027-03-02", "through": "2027-03-31"}]
    }]
  }
  `

test "a padded name is refused in every field, with its place" {
  places = book_of_places.split('"').filter(part => part.contains("[0]") or part.contains("[1]"))
  expect places.size == 10
  for place in places {
    for char in padding_chars() {
      for name in ["{char}{place}", "{place}{char}"] {
        book = book_of_places.replace("\"{place}\"", json.encode(name))
        expect Book.from_json(book) fails json.Error(error) and error.path == place
      }
    }
  }
}

test "a contract reaches only its networks and periods, including both ends" {
  loan = Contract { ..contract("a", :fixed(1)), dates: [period(9, 9), period(3, 5)] }
  days = List.filled_by(31, at => at + 1)
  expect days.filter(day => loan.reaches("visa", march(day))) == [3, 4, 5, 9]
  expect not loan.reaches("elo", march(4))
  expect not loan.reaches("Visa", march(4))
}

test "a contract doesn't reach what settled before it was registered" {
  loan = contract("a", :fixed(1), registered: 10)
  expect not loan.reaches("visa", march(9))
  expect loan.reaches("visa", march(10))
}
