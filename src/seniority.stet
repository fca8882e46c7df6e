// The order in which contracts are covered.
import ./books { Contract }

// The one that was registered first is senior, and on the same date the one that's listed first.
pub spec fn is_senior(contract: Contract, other: Contract, listed: [Contract]) -> Bool {
  contract.registered < other.registered
    or (contract.registered == other.registered and appears_before(listed, contract, other))
}

pub spec fn is_ranked(ranked: [Contract], listed: [Contract]) -> Bool {
  every junior in 0..ranked.size {
    every senior in 0..junior { is_senior(ranked[senior], ranked[junior], listed) }
  }
}

pub spec fn has_distinct_ids(contracts: [Contract]) -> Bool {
  every later in 0..contracts.size {
    every earlier in 0..later { contracts[earlier].id != contracts[later].id }
  }
}

// Returns the contracts from the most senior down.
pub fn by_seniority(contracts: [Contract]) -> List<Contract> {
  claim is_permutation(result, contracts) and is_ranked(result, contracts)

  contracts.sorted_by(contract => contract.registered)
}

// A merchant's contracts rank among themselves as they do in the whole book.
pub proof fn ranked_in_book(ranked: [Contract], listed: [Contract], merchant: Str) {
  require is_ranked(ranked, listed.filter(contract => contract.merchant == merchant))
  claim is_ranked(ranked, listed)
}

// A contract doesn't rank above one that's senior to it.
pub proof fn only_seniors_above(
  ranked: [Contract],
  listed: [Contract],
  rank: Int,
  other: Contract,
) {
  require has_distinct_ids(listed), is_ranked(ranked, listed), 0 <= rank < ranked.size
  claim if is_senior(ranked[rank], other, listed) { not ranked[..rank + 1].has(other) }
}

// `was` ranks some contracts without the one that's listed at `position`, and `now` may have it.
// They agree until that one.
pub proof fn rankings_agree_above(
  was: [Contract],
  now: [Contract],
  listed: [Contract],
  position: Int,
  count: Int,
) {
  decreases count
  require has_distinct_ids(listed), 0 <= position < listed.size
  require is_ranked(was, listed.without(position)), is_ranked(now, listed)
  require every contract in was { now.has(contract) }
  require every contract in now { contract == listed[position] or was.has(contract) }
  require 0 <= count <= now.size, not now[..count].has(listed[position])
  claim count <= was.size and was[..count] == now[..count]

  if count > 0 { rankings_agree_above(was, now, listed, position, count - 1) }
}

// Some contracts have only one ranking.
pub proof fn one_ranking(was: [Contract], now: [Contract], listed: [Contract]) {
  require has_distinct_ids(listed), is_ranked(was, listed), is_ranked(now, listed)
  require every contract in was { now.has(contract) }
  require every contract in now { was.has(contract) }
  claim was == now

  same_members_sorted(was, now, (a, b) => is_senior(a, b, listed))
}
