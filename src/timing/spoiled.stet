// Tells the edges that a spike lands on from those that are clear. All times here are counted in
// samples.
import ./edges { Edge }
import ./wave { Wave }

// An edge that's timed needs this many samples between 10% and 90%.
const min_samples_on_edge = 2

// Leaves out the edges that a spike lands on. Overshoot looks like a spike too, but an edge runs
// into it at an even pace. A jump has no pace to go by, so there it's only taken for overshoot if
// most edges have it.
pub fn unspoiled(wave: Wave, edges: [Edge]) -> List<Edge> {
  proved require every edge in edges { wave.has_edge(edge) }
  claim every edge in result { edges.has(edge) }

  are_spikes_rare = 2 * edges.count(edge => is_clear(wave, edge)) >= edges.size
  edges.filter(
    edge => is_clear(wave, edge)
      or (has_even_pace(wave, edge) and not (is_jump(wave, edge) and are_spikes_rare))
  )
}

// Whether there's no spike on the edge, or in what the window shows of its margins.
pub fn is_clear(wave: Wave, edge: Edge) -> Bool {
  proved require wave.has_edge(edge)

  (first, last) = wave.extent(edge)
  (from, to) = (max(first, 0), min(last + 1, wave.readings.size))
  wave.readings[from..to] == wave.steady[from..to] and not is_notched(wave, edge)
}

// A spike's own leap can have a sample just inside each threshold, so near a spike the edge has to
// last for that many samples too.
pub fn is_jump(wave: Wave, edge: Edge) -> Bool {
  proved require wave.has_edge(edge)

  edge.end - edge.start - 1 < min_samples_on_edge
    or (wave.duration(edge) < F64(min_samples_on_edge) and not is_clear(wave, edge))
}

// On a small signal's slope, a spike can stay too close to the medians to be taken out. One side of
// it is then a leap in the edge, and the other is a lone drop nearby.
fn is_notched(wave: Wave, edge: Edge) -> Bool {
  proved require wave.has_edge(edge)

  // A spike is at least a third of the swing. If that's enough to be a signal itself, rounding
  // can't have hidden it.
  swing = wave.levels.swing()
  if swing > 3 * wave.resolution.min_swing { return false }
  has_leap = any i in edge.start..edge.end { 3 * wave.climb(i) >= swing }

  // The leap may have halved the edge, so the slope that it's on can reach twice as far.
  reach = 2 * (edge.end - edge.start)
  has_leap and any i in max(edge.start - reach, 1)..min(edge.end + reach, wave.readings.size - 2) {
    // The slope and rounding take some of the spike's third, so a fifth is enough. A drop of four
    // fifths is a whole jump from 90% to 10%, which is the signal's own.
    swing <= -5 * wave.climb(i) < 4 * swing and wave.climb(i - 1) >= 0 and wave.climb(i + 1) >= 0
  }
}

fn has_even_pace(wave: Wave, edge: Edge) -> Bool {
  proved require wave.has_edge(edge)

  pace = wave.pace(edge)
  slack = wave.slack(pace)
  for i in edge.start..edge.end {
    climb = F64(wave.climb(i))
    if climb > pace + slack { return false }

    // The first and last climbs may be short, since they can take in a corner.
    if climb < pace - slack and edge.start < i < edge.end - 1 { return false }
  }

  true
}
