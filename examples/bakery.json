{
  "receipts": [
    {"merchant": "bakery", "network": "visa", "date": "2027-03-05", "amount": 1000.00},
    {"merchant": "bakery", "network": "visa", "date": "2027-03-12", "amount": 800.00},
    {"merchant": "bakery", "network": "elo", "date": "2027-03-12", "amount": 300.00}
  ],
  "contracts": [
    {
      "id": "loan-7", "merchant": "bakery", "payee": "Lender", "registered": "2027-01-10",
      "promise": {"percent": 50}, "networks": ["visa"],
      "dates": [{"from": "2027-03-01", "through": "2027-03-31"}]
    },
    {
      "id": "flour-2", "merchant": "bakery", "payee": "Mill", "registered": "2027-02-01",
      "promise": {"fixed": 600.00}, "networks": ["visa"],
      "dates": [{"from": "2027-03-01", "through": "2027-03-15"}]
    }
  ],
  "refunds": [
    {"merchant": "bakery", "network": "visa", "date": "2027-03-05", "amount": 650.00}
  ]
}
