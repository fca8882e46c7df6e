# Notes

## Open questions about the spec
Each has the answer that the program gives today.

1. **Is a percentage taken before or after refunds?** Before: it's a share of the expected receipts.
   Otherwise a refund would cut a senior percentage while junior contracts were still paid, and the
   spec has refunds absorbed from the most junior claim upward.
2. **May replacement cover be taken from a junior contract?** Yes. If it could only come from
   unclaimed money, adding a junior contract could reduce a senior one's cover.
3. **May a percentage contract take more than its percentage of one settlement?** Yes. If refunds or
   senior contracts leave too little in one settlement, it makes that up from the others that it
   names. It never gets more in total than it's due.
4. **May a senior contract be moved to other dates to make room for a junior one?** No, since it
   would be paid later and at more risk. So a junior contract can be short while the merchant keeps
   money on dates that only the senior one names.
5. **What if a refund is larger than its settlement, or falls on a day that has none?** It comes out
   of the merchant's next settlements on that network. What they can't bear is reported as
   unrecovered. It's never taken from another network or an earlier date, so it doesn't lower what
   the merchant can still promise there.
6. **Who remembers what has been paid?** The bank. Every settlement in a book is treated as still to
   come, and a fixed sum as still owed. Arrears of a percentage contract can be carried into the
   next book as a fixed contract with the same registration date, listed next to it.
7. **What about a percentage contract that has been paid ahead?** A book can't say so, and the next
   one pays it again. Say it has 50% of 100.00 on each of 5, 12 and 19 March, and the 12th is wholly
   refunded. It gets 100.00 on the 5th, half of that as replacement. A new book without the 5th gives
   it 100.00 on the 19th, so it has 200.00 where 150.00 was promised. Until this is settled, the bank
   has to list such a contract as a fixed sum for what it's still owed. The alternative is a field
   for what a contract has been paid ahead.
8. **Can a merchant still promise a settlement whose date has passed?** It's told that it can, since
   a book doesn't say what day it is, but a contract that's registered after that date gets nothing
   of it. That's so even if the book already has such a contract, and it's short. The bank has to
   leave past settlements out. The alternative is to give the book a date, and refuse earlier ones.
9. **Should a name that matches no receipt be refused?** It isn't, since the receipts may not be
   forecast yet. But a contract for 100% of `Visa`, where the receipts say `visa`, is then due
   nothing and shows no shortfall, and the merchant is told that it can promise all of that money.
   The alternative is for the book to list its merchants and networks.
10. **Is a receipt or a refund that's listed twice a mistake?** It's counted twice, since two sales
    can be alike. So receipts that are sent twice double what the merchant can promise. The
    alternative is to give each an id, as contracts have.

## Rules that must always hold
1. Every settlement is divided to the cent. Refunds, payments and what the merchant keeps add up to
   what was expected, and none of them is negative.
2. Adding a junior contract never reduces a senior one's cover, or changes any of its payments.
3. A contract draws only on its own merchant's receipts, on the dates and networks that it names.
4. No plan pays anyone more than its book promises them (but see question 7), and whatever they
   aren't paid is reported as a shortfall.
5. A contract is never short while the merchant or a junior contract gets money that it names, and
   that doesn't settle before its registration.
6. A refund takes the merchant's part of a settlement first, and then the contracts' parts, from the
   most junior upward. It never improves anyone's cover.
7. What a merchant is told it can still promise is really there: a new contract for that much,
   which names those settlements and is registered by their dates, is covered in full (see
   question 8).

## Other rules
- Contracts that were registered on the same date rank in the order in which they're listed.
- A contract doesn't draw on a settlement that's dated before its registration, even if it names
  that date, and such a settlement doesn't count toward a percentage.
- Fixed sums and replacement cover come from the earliest settlements first. On one date, networks
  go in the byte order of their names.
- A percentage is rounded down to the cent in each settlement, so percentages that add up to 100 or
  less always fit.
- Receipts with the same merchant, network and date add up to one settlement, which is listed even
  if they come to nothing.
- Statements are in the byte order of their merchants' names.
- Names and ids are compared exactly, so `Visa` and `visa` are different networks.
- A book in which two contracts have the same id is refused, since one promise might be paid twice.
