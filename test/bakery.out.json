{"merchants":[{"merchant":"bakery","can_promise":300.00,"unrecovered_refunds":0.00,"covers":[{"contract":{"id":"loan-7","merchant":"bakery","payee":"Lender","registered":"2027-01-10","promise":{"percent":50.0000},"networks":["visa"],"dates":[{"from":"2027-03-01","through":"2027-03-31"}]},"due":900.00,"covered":900.00,"shortfall":0.00,"displaced":150.00,"replacement":150.00,"overpaid":0.00},{"contract":{"id":"flour-2","merchant":"bakery","payee":"Mill","registered":"2027-02-01","promise":{"fixed":600.00},"networks":["visa"],"dates":[{"from":"2027-03-01","through":"2027-03-15"}]},"due":600.00,"covered":250.00,"shortfall":350.00,"displaced":500.00,"replacement":150.00,"overpaid":0.00}],"settlements":[{"date":"2027-03-05","network":"visa","expected":1000.00,"refunded":650.00,"payments":[{"rank":0,"contract":"loan-7","payee":"Lender","amount":350.00}],"merchant_keeps":0.00},{"date":"2027-03-12","network":"elo","expected":300.00,"refunded":0.00,"payments":[],"merchant_keeps":300.00},{"date":"2027-03-12","network":"visa","expected":800.00,"refunded":0.00,"payments":[{"rank":0,"contract":"loan-7","payee":"Lender","amount":550.00},{"rank":1,"contract":"flour-2","payee":"Mill","amount":250.00}],"merchant_keeps":0.00}]}]}
