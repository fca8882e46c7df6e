{
  "today": "2027-03-05",
  "merchants": ["bakery"],
  "networks": ["elo", "visa"],
  "receipts": [
    {"merchant": "bakery", "network": "visa", "date": "2027-03-05", "amount": 100.00},
    {"merchant": "bakery", "network": "visa", "date": "2027-03-12", "amount": 100.00},
    {"merchant": "bakery", "network": "visa", "date": "2027-03-19", "amount": 100.00}
  ],
  "contracts": [
    {
      "id": "loan-7", "merchant": "bakery", "payee": "Lender", "registered": "2027-01-10",
      "promise": {"percent": 50}, "paid": 0.00, "networks": ["visa"],
      "dates": [{"from": "2027-03-01", "through": "2027-03-31"}]
    }
  ],
  "refunds": [
    {"merchant": "bakery", "network": "visa", "date": "2027-03-12", "amount": 100.00}
  ]
}
