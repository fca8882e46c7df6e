{
  "receipts": [
    {"merchant": "grocer", "network": "visa", "date": "2028-01-03", "amount": 200.00},
    {"merchant": "florist", "network": "elo", "date": "2027-12-30", "amount": 80.00},
    {"merchant": "grocer", "network": "visa", "date": "2027-12-30", "amount": 100.01}
  ],
  "contracts": [
    {
      "id": "fruit-4", "merchant": "grocer", "payee": "Orchard", "registered": "2027-11-02",
      "promise": {"percent": 12.5}, "networks": ["visa"],
      "dates": [{"from": "2027-12-01", "through": "2028-01-31"}]
    },
    {
      "id": "loan-1", "merchant": "grocer", "payee": "Lender", "registered": "2027-10-15",
      "promise": {"fixed": 70.00}, "networks": ["elo"],
      "dates": [{"from": "2027-12-01", "through": "2028-01-31"}]
    }
  ],
  "refunds": [
    {"merchant": "florist", "network": "elo", "date": "2027-12-29", "amount": 95.50},
    {"merchant": "grocer", "network": "visa", "date": "2027-12-30", "amount": 90.00}
  ]
}
