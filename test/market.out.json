{"merchants":[{"merchant":"florist","can_promise":0.00,"unrecovered_refunds":15.50,"covers":[],"settlements":[{"date":"2027-12-30","network":"elo","expected":80.00,"refunded":80.00,"payments":[],"merchant_keeps":0.00}]},{"merchant":"grocer","can_promise":172.51,"unrecovered_refunds":0.00,"covers":[{"contract":{"id":"loan-1","merchant":"grocer","payee":"Lender","registered":"2027-10-15","promise":{"fixed":70.00},"networks":["elo"],"dates":[{"from":"2027-12-01","through":"2028-01-31"}]},"due":70.00,"covered":0.00,"shortfall":70.00,"displaced":0.00,"replacement":0.00,"overpaid":0.00},{"contract":{"id":"fruit-4","merchant":"grocer","payee":"Orchard","registered":"2027-11-02","promise":{"percent":12.5000},"networks":["visa"],"dates":[{"from":"2027-12-01","through":"2028-01-31"}]},"due":37.50,"covered":37.50,"shortfall":0.00,"displaced":2.49,"replacement":2.49,"overpaid":0.00}],"settlements":[{"date":"2027-12-30","network":"visa","expected":100.01,"refunded":90.00,"payments":[{"rank":1,"contract":"fruit-4","payee":"Orchard","amount":10.01}],"merchant_keeps":0.00},{"date":"2028-01-03","network":"visa","expected":200.00,"refunded":0.00,"payments":[{"rank":1,"contract":"fruit-4","payee":"Orchard","amount":27.49}],"merchant_keeps":172.51}]}]}
