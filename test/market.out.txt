Merchant             florist
Can still promise    0.00
Unrecovered refunds  15.50

Settles     Network  Expected  Refunded  Claimed  Merchant keeps
2027-12-30  elo         80.00     80.00     0.00            0.00


Merchant           grocer
Can still promise  172.51

Contract  Payee      Due  Covered  Shortfall  Displaced  Replacement
loan-1    Lender   70.00     0.00      70.00       0.00         0.00
fruit-4   Orchard  37.50    37.50       0.00       2.49         2.49

Settles     Network  Expected  Refunded  Claimed  Merchant keeps
2027-12-30  visa       100.01     90.00    10.01            0.00
2028-01-03  visa       200.00      0.00    27.49          172.51

Pay on      Network  Contract  Payee    Amount
2027-12-30  visa     fruit-4   Orchard   10.01
2028-01-03  visa     fruit-4   Orchard   27.49
