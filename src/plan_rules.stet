// The rules that compare the plans of two books. Nothing here runs. Their proofs are in lemmas/.
import time { Date }
import ./books { Book, Contract, Refund, terms_of }
import ./lemmas/added_contract { added_is_covered, offer_is_covered, seniors_are_spared }
import ./lemmas/added_refunds { juniors_absorb }
import ./lemmas/moving_on_by_hand { plan_stands }
import ./plans { plan }
import ./seniority { is_senior }
import ./settlements { Settlement, match_before_refunds, total_paid }
import ./statements { Statement, free_for }

// Whether `after` is `before` with one more contract, which it lists at this position.
pub spec fn adds_contract(before: Book, after: Book, position: Int) -> Bool {
  after.receipts == before.receipts
    and after.refunds == before.refunds
    and after.today == before.today
    and 0 <= position < after.contracts.size
    and after.contracts.without(position) == before.contracts
}

// Adding a contract changes nothing for its seniors, or for another merchant's contracts.
pub proof fn a_junior_changes_nothing(before: Book, after: Book, position: Int) {
  require adds_contract(before, after, position)
  claim if plan(before) returns earlier and plan(after) returns later {
    every was in earlier {
      every now in later {
        if now.merchant == was.merchant { spares_seniors(was, now, after, position) }
      }
    }
  }

  if plan(before) returns earlier and plan(after) returns later {
    prove every was in earlier {
      every now in later {
        if now.merchant == was.merchant { spares_seniors(was, now, after, position) }
      }
    } by {
      seniors_are_spared(was, now, before, after, position)
    }
  }
}

pub spec fn spares_seniors(was: Statement, now: Statement, after: Book, position: Int) -> Bool {
  require 0 <= position < after.contracts.size

  added = after.contracts[position]
  every rank, cover in now.covers {
    if now.merchant != added.merchant or is_senior(cover.contract, added, after.contracts) {
      is_unchanged(was, now, rank)
    }
  }
}

// Whether the contract of this rank has the same cover and the same payments in both.
pub spec fn is_unchanged(was: Statement, now: Statement, rank: Int) -> Bool {
  0 <= rank < min(was.covers.size, now.covers.size)
    and now.covers[rank] == was.covers[rank]
    and now.settlements.size == was.settlements.size
    and every at, settlement in now.settlements {
      settlement.has_supply_of(was.settlements[at])
        and settlement.paid_to(rank) == was.settlements[at].paid_to(rank)
    }
}

// What a merchant is told it can still promise is really there, however the new contract ranks.
pub proof fn free_money_is_there(before: Book, after: Book, position: Int) {
  require adds_contract(before, after, position)

  spec added = after.contracts[position]
  claim if plan(before) returns earlier and plan(after) returns later {
    every was in earlier {
      every now in later {
        if was.merchant == added.merchant and now.merchant == added.merchant {
          gets_what_was_free(was, now, added)
        }
      }
    }
  }

  if plan(before) returns earlier and plan(after) returns later {
    prove every was in earlier {
      every now in later {
        if was.merchant == added.merchant and now.merchant == added.merchant {
          gets_what_was_free(was, now, added)
        }
      }
    } by {
      added_is_covered(was, now, added, before, after, position)
    }
  }
}

// `added` is covered in `now` for all that the merchant kept in `was` where it may draw, or in
// full.
pub spec fn gets_what_was_free(was: Statement, now: Statement, added: Contract) -> Bool {
  any cover in now.covers {
    cover.contract == added
      and (cover.shortfall == 0 or cover.covered.units >= free_for(added, was.settlements))
  }
}

// So in a book with `today`, all that a merchant is told it can still promise is there for a
// contract that's registered on that day.
pub proof fn all_of_it_can_be_promised(before: Book, after: Book, position: Int) {
  require adds_contract(before, after, position)

  spec added = after.contracts[position]
  claim if plan(before) returns earlier and plan(after) returns later {
    every was in earlier {
      every now in later {
        if before.today == added.registered
            and now.merchant == added.merchant
            and takes_up_the_offer(added, was) {
          is_covered_in_full(added, now)
        }
      }
    }
  }

  if plan(before) returns earlier and plan(after) returns later {
    prove every was in earlier {
      every now in later {
        if before.today == added.registered
            and now.merchant == added.merchant
            and takes_up_the_offer(added, was) {
          is_covered_in_full(added, now)
        }
      }
    } by {
      offer_is_covered(was, now, added, before, after, position)
    }
  }
}

// Whether the contract is for no more than the statement's merchant can still promise, and names
// each settlement of which the merchant keeps anything.
pub spec fn takes_up_the_offer(contract: Contract, statement: Statement) -> Bool {
  contract.merchant == statement.merchant
    and contract.promise is :fixed(sum)
    and sum.units <= statement.settlements.sum(settlement => settlement.merchant_keeps.units)
    and every settlement in statement.settlements {
      settlement.merchant_keeps == 0
        or (contract.networks.has(settlement.network)
          and any period in contract.dates { period.from <= settlement.date <= period.through })
    }
}

pub spec fn is_covered_in_full(contract: Contract, statement: Statement) -> Bool {
  any cover in statement.covers { cover.contract == contract and cover.shortfall == 0 }
}

// Whether `after` is `before` with these refunds too, listed in any order.
pub spec fn adds_refunds(before: Book, after: Book, extra: [Refund]) -> Bool {
  after.receipts == before.receipts
    and after.contracts == before.contracts
    and after.today == before.today
    and is_permutation(after.refunds, before.refunds + extra)
}

// More refunds help nobody, and are absorbed from the most junior claim upward.
pub proof fn refunds_help_nobody(before: Book, after: Book, extra: [Refund]) {
  require adds_refunds(before, after, extra)
  claim if plan(before) returns earlier and plan(after) returns later {
    every was in earlier {
      every now in later {
        if now.merchant == was.merchant { falls_on_juniors(was, now) }
      }
    }
  }

  if plan(before) returns earlier and plan(after) returns later {
    prove every was in earlier {
      every now in later {
        if now.merchant == was.merchant { falls_on_juniors(was, now) }
      }
    } by {
      juniors_absorb(was, now, before, after, extra)
    }
  }
}

// No contract has more cover in `now`, and the merchant keeps no more of any settlement. If a
// contract gets less of one, then the merchant and all junior contracts get nothing of it.
pub spec fn falls_on_juniors(was: Statement, now: Statement) -> Bool {
  now.contracts() == was.contracts()
    and match_before_refunds(was.settlements, now.settlements)
    and (every rank, cover in now.covers { cover.covered <= was.covers[rank].covered })
    and every at, settlement in now.settlements {
      settlement.merchant_keeps <= was.settlements[at].merchant_keeps
        and every rank in 0..now.covers.size {
          settlement.paid_to(rank) >= was.settlements[at].paid_to(rank)
            or has_nothing_below(settlement, rank, now.covers.size)
        }
    }
}

pub spec fn has_nothing_below(settlement: Settlement, rank: Int, count: Int) -> Bool {
  settlement.merchant_keeps == 0
    and every junior in rank + 1..count { settlement.paid_to(junior) == 0 }
}

// Whether `after` is `before` on this later day, with nothing else changed but what's been paid.
pub spec fn moves_on(before: Book, after: Book, today: Date) -> Bool {
  after.receipts == before.receipts
    and after.refunds == before.refunds
    and terms_of(after.contracts) == terms_of(before.contracts)
    and after.contracts.map(contract => contract.earned)
      == before.contracts.map(contract => contract.earned)
    and after.today == today
    and (before.today else today) <= today
}

// If the bank pays as instructed, records that and moves on, the remaining settlements are divided
// just as they were.
pub proof fn later_payments_stand(before: Book, after: Book, today: Date) {
  require moves_on(before, after, today)
  claim if plan(before) returns earlier and plan(after) returns later {
    every was in earlier {
      every now in later {
        if now.merchant == was.merchant and records_payments(after, was, today) {
          carries_on(was, now, today)
        }
      }
    }
  }

  if plan(before) returns earlier and plan(after) returns later {
    prove every was in earlier {
      every now in later {
        if now.merchant == was.merchant and records_payments(after, was, today) {
          carries_on(was, now, today)
        }
      }
    } by {
      plan_stands(was, now, before, after, today)
    }
  }
}

// Whether the book adds to each contract's `paid` what `was` had it paid before today.
pub spec fn records_payments(book: Book, was: Statement, today: Date) -> Bool {
  settled = was.settlements.filter(settlement => settlement.date < today)
  every rank, cover in was.covers {
    every contract in book.contracts {
      if contract.id == cover.contract.id {
        (contract.paid else 0).units
          == (cover.contract.paid else 0).units + total_paid(settled, rank)
      }
    }
  }
}

pub spec fn carries_on(was: Statement, now: Statement, today: Date) -> Bool {
  now.settlements == was.settlements.filter(settlement => settlement.date >= today)
}
