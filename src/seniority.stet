// The order in which contracts are covered.
import ./books { Contract }

// The one that was registered first is senior, and on the same date the one that's listed first.
pub spec fn is_senior(contract: Contract, other: Contract, listed: [Contract]) -> Bool {
  contract.registered < other.registered
    or (contract.registered == other.registered and appears_before(listed, contract, other))
}

pub spec fn is_ranked(ranked: [Contract], listed: [Contract]) -> Bool {
  every junior in 0..ranked.size {
    every senior in 0..junior { is_senior(ranked[senior], ranked[junior], listed) }
  }
}

// Returns the contracts from the most senior down.
pub fn by_seniority(contracts: [Contract]) -> List<Contract> {
  claim is_permutation(result, contracts) and is_ranked(result, contracts)

  contracts.sorted_by(contract => contract.registered)
}

// A merchant's contracts rank among themselves as they do in the whole book.
pub proof fn ranked_in_book(ranked: [Contract], listed: [Contract], merchant: Str) {
  require is_ranked(ranked, listed.filter(contract => contract.merchant == merchant))
  claim is_ranked(ranked, listed)

  prove every junior in 0..ranked.size {
    every senior in 0..junior { is_senior(ranked[senior], ranked[junior], listed) }
  } by {
    filter_keeps_order(listed, merchant, ranked[senior], ranked[junior])
  }
}

proof fn filter_keeps_order(listed: [Contract], merchant: Str, first: Contract, second: Contract) {
  claim if appears_before(listed.filter(contract => contract.merchant == merchant), first, second) {
    appears_before(listed, first, second)
  }

  if listed.size > 0 {
    filter_keeps_order(listed[..listed.size - 1], merchant, first, second)
  }
}
