// Finds the rising edges in a list of readings, and when they cross a threshold. All times here are
// counted in samples.
part proofs/edges

import ../memory { max_samples }
import ../sample { Reading }
import ./levels { Levels, Percent }

// `start` is the last reading at or below 10%, and `end` is the first one at or above 90%.
pub data Edge { start: Size, end: Size } where start < end

// Whether the readings climb from `low` to `high` over just this edge.
pub spec fn Edge.climbs(self, readings: [Reading], low: F64, high: F64) -> Bool {
  @end < readings.size
    and F64(readings[@start]) <= low
    and F64(readings[@end]) >= high
    and every i in @start + 1..@end { low < F64(readings[i]) < high }
}

// Returns each climb from `inset` percent above the base to as far under the top.
pub fn find_edges(readings: [Reading], levels: Levels, inset: Percent = 10) -> List<Edge> {
  claim result.size <= readings.size
  claim every edge in result {
    edge.climbs(readings, levels.at(inset), levels.at(100 - inset))
  }

  claim every i in 0..result.size {
    every j in i + 1..result.size { result[i].end < result[j].start }
  }

  (low, high) = (levels.at(inset), levels.at(100 - inset))
  var edges = List<Edge>(), last_low: Size? = none
  for position, reading in readings {
    invariant every edge in edges { edge.end < position and edge.climbs(readings, low, high) }

    invariant if last_low is some(start) {
      start < position
        and F64(readings[start]) <= low
        and (every i in start + 1..position { low < F64(readings[i]) < high })
        and every edge in edges { edge.end < start }
    }

    if F64(reading) <= low {
      last_low = position
    } else if F64(reading) >= high and last_low is some(start) {
      edges.push(Edge { start, end: position })
      last_low = none
    }
  }

  edges
}

// When a straight line from the reading at `before` to the next is at the threshold.
pub spec fn meets(readings: [Reading], before: Int, threshold: F64) -> F64 {
  opaque

  if not (0 <= before < readings.size - 1 < max_samples) { return 0.0 }
  (from, to) = (F64(readings[before]), F64(readings[before + 1]))
  F64(before) + (threshold - from) / (to - from)
}

// Returns when the edge first reaches the threshold, on a straight line between two samples.
pub fn crossing(readings: [Reading], edge: Edge, threshold: F64) -> F64 {
  proved require edge.end < readings.size <= max_samples
  proved require readings[edge.start] < readings[edge.start + 1]
  proved require F64(readings[edge.start]) <= threshold <= F64(readings[edge.end])
  claim F64(edge.start) - 1e-6 <= result <= F64(edge.end) + 2e-6
  claim if F64(readings[edge.start + 1]) >= threshold {
    identical(result, meets(readings, edge.start, threshold))
      and result <= F64(edge.start) + 1.0 + 1e-6
  }

  claim if every i in edge.start + 1..edge.end { F64(readings[i]) < threshold } {
    identical(result, meets(readings, edge.end - 1, threshold))
      and result >= F64(edge.end - 1) - 1e-6
  }

  var before = edge.start
  while before + 1 < edge.end and F64(readings[before + 1]) < threshold {
    invariant edge.start <= before < edge.end
    invariant before == edge.start
      or (F64(readings[before]) < threshold and F64(readings[edge.start + 1]) < threshold)

    before += 1
  }

  proof meets_between(readings, before, threshold)
  (from, to) = (F64(readings[before]), F64(readings[before + 1]))
  F64(before) + (threshold - from) / (to - from)
}
