// Medians, which pass over the few readings that stray from the rest.
part proofs/medians

import ../sample { Reading }

pub fn median<T: Ordered + Copy>(values: [T]) -> T { values.sorted()[(values.size - 1) / 2] }

const levels_per_block = 128

// Returns the median of each `2 * reach + 1` readings in a row. This counts the readings at each
// level, and moves the median up or down as they come and go. A difference can have a level for
// each reading, so the median passes whole blocks of them where it can.
pub fn running_medians(readings: [Reading], reach: Size) -> List<Reading> {
  claim result.size == max(readings.size - 2 * reach, 0)

  var levels = readings.sorted()
  levels.dedup()
  ranks = readings.map(reading => levels.partition_point(level => level < reading))
  prove every rank in ranks { 0 <= rank < levels.size }

  var counts = List.filled(levels.size, 0), middle = 0, under_middle = 0, medians = List<Reading>()
  var blocks = List.filled(levels.size / levels_per_block + 1, 0)
  for position, rank in ranks {
    invariant counts.size == levels.size and 0 <= middle and (middle == 0 or middle < levels.size)
    invariant medians.size == max(position - 2 * reach, 0)
    invariant every r in 0..counts.size { counts[r] == ranks[medians.size..position].count_of(r) }
    invariant blocks.size == levels.size / levels_per_block + 1
    invariant every b in 0..blocks.size {
      blocks[b] == count_in_block(ranks[medians.size..position], b)
    }

    invariant 0 <= under_middle <= position
    invariant under_middle == count_under(ranks[medians.size..position], middle)

    spec window = ranks[medians.size..position + 1]
    counts[rank] += 1
    blocks[rank / levels_per_block] += 1
    if rank < middle { under_middle += 1 }
    if position < 2 * reach { continue }

    while under_middle > reach {
      invariant 0 <= middle < levels.size and under_middle == count_under(window, middle)
      decreases middle

      // If a whole block is too far, the next loop comes back up.
      if middle % levels_per_block == 0 {
        proof count_under_next_block(window, middle / levels_per_block - 1)
        middle -= levels_per_block
        under_middle -= blocks[middle / levels_per_block]
      } else {
        proof count_under_next(window, middle - 1)
        middle -= 1
        under_middle -= counts[middle]
      }
    }

    while under_middle + counts[middle] <= reach {
      invariant 0 <= middle < levels.size and under_middle == count_under(window, middle)
      decreases levels.size - middle

      proof count_under_next(window, middle)
      prove count_under(window, levels.size) == window.size
      block = middle / levels_per_block
      if middle % levels_per_block == 0 and under_middle + blocks[block] <= reach {
        proof count_under_next_block(window, block)
        under_middle += blocks[block]
        middle += levels_per_block
      } else {
        under_middle += counts[middle]
        middle += 1
      }
    }

    medians.push(levels[middle])
    oldest = ranks[position - 2 * reach]
    counts[oldest] -= 1
    blocks[oldest / levels_per_block] -= 1
    if oldest < middle { under_middle -= 1 }
  }

  medians
}
