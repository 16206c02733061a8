// Follows an edge's climb past 10% and 90%, to see how far beyond the levels it goes. All times
// here are counted in samples.
import ./edges { Edge }
import ./levels { Side }
import ./wave { Wave }

// A climb goes on until it's this many times slower than its edge's pace. An edge that settles
// exponentially is only so slow within about 2% of its level.
const max_slowdown = 16.0

// Returns how far the edge's climb goes beyond one level.
pub fn overrun(wave: Wave, edge: Edge, side: Side) -> Int {
  proved require wave.has_edge(edge)

  wave.levels.beyond(side, wave.readings[end_of_climb(wave, edge, side)])
}

// Whether the edge goes past either level by more than the swing. That may be overshoot, but the
// levels may also be those of a line that shifts, and the edge that of a far taller pulse.
pub fn runs_on(wave: Wave, edge: Edge) -> Bool {
  proved require wave.has_edge(edge)

  max(overrun(wave, edge, :base), overrun(wave, edge, :top))
    > wave.levels.swing() + wave.noise + wave.resolution.step()
}

// Whether it only runs on by leaping into a spike, so that another edge is better.
pub fn runs_into_spike(wave: Wave, edge: Edge) -> Bool {
  proved require wave.has_edge(edge)

  if not runs_on(wave, edge) { return false }
  limit = wave.pace(edge) + F64(wave.levels.swing()) / 2.0
  any i in end_of_climb(wave, edge, :base)..end_of_climb(wave, edge, :top) {
    F64(wave.climb(i)) > limit and wave.readings[i..i + 2] != wave.steady[i..i + 2]
  }
}

// Follows the climb outward from one end of the edge, until it has stalled or turned back by half
// the swing. Returns the position where it got farthest.
fn end_of_climb(wave: Wave, edge: Edge, side: Side) -> Int {
  proved require wave.has_edge(edge)
  claim 0 <= result < wave.readings.size

  // The slowest climb takes this long to show through rounding and noise.
  patience = 1.0 + max_slowdown * F64(wave.resolution.step() + wave.noise) / wave.pace(edge)
  from: Int = if side is :top { edge.end } else { edge.start }
  var farthest = from
  for distance in 1..wave.readings.size {
    next = from + side.sign * distance
    if not (0 <= next < wave.readings.size) or F64((next - farthest).abs()) > patience { break }
    gain = side.sign * (wave.readings[next] - wave.readings[farthest])
    if 2 * gain < -wave.levels.swing() { break }
    if gain > 0 { farthest = next }
  }

  farthest
}
