// Counts a wave's cycles, and checks that they're regular. All times here are counted in samples.
part proofs/cycles

import ../memory { max_samples }
import ./edges { Edge, crossing, find_edges }
import ./levels { levels_are_in_order }
import ./spoiled { unspoiled }
import ./untimeable { Untimeable }
import ./wave { Wave }

// A jump can only be placed to within a sample, so this keeps a period's error under 2%.
const min_samples_in_cycles = 50.0

// With fewer than this, a sine's samples can miss its peaks.
const min_samples_per_cycle = 6.0

// The steady readings say how many cycles there are, and the wave's own edges how long they take.
pub fn mean_period(wave: Wave) -> F64 fails Untimeable {
  claim if succeeds { 5.0 <= result <= F64(wave.readings.size) }

  estimate = steady_period(wave)
  [first, .., last] = unspoiled(wave, wave.own_edges()) else fail Untimeable.noisy
  span = wave.time_at(last, 50) - wave.time_at(first, 50)
  if span < min_samples_in_cycles { fail Untimeable.noisy }

  cycles = max((span / estimate).round(), 1.0)
  if not is_regular(span - (cycles - 1.0) * estimate, estimate) { fail Untimeable.irregular }

  prove wave.has_edge(first) and wave.has_edge(last)
  proof span_fits(wave.time_at(first, 50), wave.time_at(last, 50), first, last, wave.readings.size)
  proof cycles_fit(span, estimate, wave.readings.size)
  span / cycles
}

// Checks that the cycles are regular, and returns a period that's good enough to count them by.
fn steady_period(wave: Wave) -> F64 fails Untimeable {
  claim if succeeds { 6.0 <= result <= 200_000.0 }

  edges = find_edges(wave.steady, wave.levels)
  if wave.is_rough(cycles: edges.size) { fail Untimeable.unresolved }
  [first, .., last] = edges else fail Untimeable.no_edges

  proof levels_are_in_order(wave.levels)
  prove every edge in edges {
    F64(wave.steady[edge.start + 1]) > wave.levels.at(10)
      and wave.steady[edge.start] < wave.steady[edge.start + 1]
  }

  times = edges.map(edge => crossing(wave.steady, edge, wave.levels.at(50)))
  prove every time in times { -1.0 <= time <= 100_001.0 }
  span = times[times.size - 1] - times[0]
  mean = span / F64(times.size - 1)
  if span < min_samples_in_cycles or mean < min_samples_per_cycle { fail Untimeable.unresolved }

  for i in 1..times.size {
    if not is_regular(times[i] - times[i - 1], mean) { fail Untimeable.irregular }
  }

  // A cycle whose peak is hidden by a spike has no edge, and the others can still look regular.
  nearly_whole = find_edges(wave.steady[first.start..last.end + 1], wave.levels, inset: 25)
  if nearly_whole.size != edges.size { fail Untimeable.irregular }

  mean
}

fn is_regular(cycle: F64, mean: F64) -> Bool { (cycle - mean).abs() <= mean / 20.0 + 1.0 }
