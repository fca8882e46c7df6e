// What the library returns for each merchant.
import time { Date }
import ./books { Amount, Name }

// An instruction to pay part of a settlement to a contract's payee. `rank` is the contract's place
// among its merchant's contracts, where 0 is the most senior.
pub data Payment { rank: Size, contract: Name, payee: Name, amount: Amount }

// How all that one network settles on one date is divided.
pub data Settlement {
  date: Date,
  network: Name,
  expected: Amount,
  refunded: Amount,
  payments: List<Payment>,
  merchant_keeps: Amount,  // This is also what the merchant can still promise of it.
}
