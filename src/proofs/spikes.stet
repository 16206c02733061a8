part of spikes

spec fn count_under(ranks: [Int], limit: Int) -> Int {
  claim 0 <= result <= ranks.size
  claim if ranks.all(rank => rank >= limit) { result == 0 }
  claim if ranks.all(rank => rank < limit) { result == ranks.size }

  ranks.count(rank => rank < limit)
}

proof fn count_under_next(ranks: [Int], limit: Int) {
  claim count_under(ranks, limit + 1) == count_under(ranks, limit) + ranks.count_of(limit)
}
