part of medians

spec fn count_under(ranks: [Int], limit: Int) -> Int {
  claim 0 <= result <= ranks.size
  claim if ranks.all(rank => rank >= limit) { result == 0 }
  claim if ranks.all(rank => rank < limit) { result == ranks.size }

  ranks.count(rank => rank < limit)
}

proof fn count_under_next(ranks: [Int], limit: Int) {
  claim count_under(ranks, limit + 1) == count_under(ranks, limit) + ranks.count_of(limit)
}

spec fn count_in_block(ranks: [Int], block: Int) -> Int {
  ranks.count(rank => block * levels_per_block <= rank < (block + 1) * levels_per_block)
}

proof fn count_under_next_block(ranks: [Int], block: Int) {
  claim count_under(ranks, (block + 1) * levels_per_block)
    == count_under(ranks, block * levels_per_block) + count_in_block(ranks, block)
}
