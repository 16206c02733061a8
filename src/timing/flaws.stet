// Judges whether an edge's time can be trusted. All times here are counted in samples.
import ../sample { Reading }
import ./both_ways { goes_from_tip_to_tip }
import ./edges { Edge }
import ./overrun { runs_on }
import ./spoiled { is_jump }
import ./tall { borders_tall_pulse }
import ./untimeable { Untimeable }
import ./wave { Wave }

// Returns the first reason that applies for not timing this edge.
pub fn find_flaw(wave: Wave, edge: Edge) -> Untimeable? {
  proved require wave.has_edge(edge) and wave.is_whole(edge)
  claim if result is none { edge.end - edge.start > 2 }

  if runs_on(wave, edge) or goes_from_tip_to_tip(wave, edge) { return :irregular }
  if is_jump(wave, edge) { return :unresolved }
  if turns_back(wave, edge) or leaps_to_brief_level(wave, edge) { return :noisy }
  if borders_tall_pulse(wave, edge, :top) or borders_tall_pulse(wave, edge, :base) {
    return :irregular
  }

  none
}

fn turns_back(wave: Wave, edge: Edge) -> Bool {
  proved require wave.has_edge(edge)

  drop = largest_drop(wave.readings[edge.start..edge.end])
  20 * drop > wave.levels.swing() and not wave.resolution.can_round_back(drop)
}

fn largest_drop(readings: [Reading]) -> Int {
  proved require readings.size > 0
  claim 0 <= result <= 1 << 32

  var peak = readings[0], drop = 0
  for reading in readings {
    peak = max(peak, reading)
    drop = max(drop, peak - reading)
  }

  drop
}

// A spike that's too wide to be taken out becomes a level itself. An edge then takes in the leap
// to that level, which doesn't last through its margin. The steepest part of a smooth edge, even
// an exponential one, is under three times its pace.
fn leaps_to_brief_level(wave: Wave, edge: Edge) -> Bool {
  proved require wave.has_edge(edge) and wave.is_whole(edge)
  claim never panics

  (first, last) = wave.extent(edge)
  if F64(wave.readings[first]) <= wave.levels.at(10)
      and F64(wave.readings[last]) >= wave.levels.at(90) {
    return false
  }

  limit = 3.0 * wave.pace(edge) + wave.tolerance()
  any i in edge.start..edge.end { F64(wave.climb(i)) > limit }
}
