Merchant           bakery
Can still promise  300.00

Contract  Payee      Due  Covered  Shortfall  Displaced  Replacement
loan-7    Lender  900.00   900.00       0.00     150.00       150.00
flour-2   Mill    600.00   250.00     350.00     500.00       150.00

Settles     Network  Expected  Refunded  Claimed  Merchant keeps
2027-03-05  visa      1000.00    650.00   350.00            0.00
2027-03-12  elo        300.00      0.00     0.00          300.00
2027-03-12  visa       800.00      0.00   800.00            0.00

Pay on      Network  Contract  Payee   Amount
2027-03-05  visa     loan-7    Lender  350.00
2027-03-12  visa     loan-7    Lender  550.00
2027-03-12  visa     flour-2   Mill    250.00
