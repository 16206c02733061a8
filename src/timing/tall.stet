// Tells a tall pulse, which stays beyond the signal's level, from overshoot and spikes, which come
// back. All times here are counted in samples.
import ./both_ways { stops_at_line }
import ./edges { Edge }
import ./levels { Side }
import ./resolution { NoisePeak }
import ./wave { Wave }

type Distance = Int where -(1 << 32) <= it <= 1 << 32

// How far a sample is beyond one of the signal's levels, as it was read and with spikes taken out.
// It's negative toward the other level.
data Height { reading: Distance, steady: Distance }

// Whether the edge begins a tall pulse above the top, or on the other side, ends one below the
// base. Only part of such an edge is between the levels.
pub fn borders_tall_pulse(wave: Wave, edge: Edge, side: Side) -> Bool {
  proved require wave.has_edge(edge) and wave.is_whole(edge)
  claim never panics

  heights = List.filled_by(wave.readings.size, i => Height {
    reading: wave.levels.beyond(side, wave.readings[i]),
    steady: wave.levels.beyond(side, wave.steady[i]),
  })

  (swing, max_climb) = (wave.levels.swing(), wave.pace(edge) + wave.slack(wave.pace(edge)))
  is_beside_tall = not stops_at_line(wave, edge, side) and match side {
    :base => is_tall(heights[..edge.start + 1].reversed(), swing, max_climb)
    :top => is_tall(heights[edge.end..], swing, max_climb)
  }

  (first, last) = wave.extent(edge)
  is_beside_tall or passes_lower_pulses(heights, heights[first..last + 1], swing, wave.noise)
}

// `heights` go outward from one end of an edge, which climbs by at most `max_climb` in a sample.
fn is_tall(heights: [Height], swing: Distance, max_climb: F64) -> Bool {
  claim never panics

  // The width leaves out the edges, which could be most of what a window shows.
  end = heights.find_where(each => is_past_middle(each.steady, swing)) else heights.size
  last = heights[..end].find_last_where(each => 10 * each.reading >= -swing) else return false
  pulse = heights[..last + 1]

  // The top of a narrow or cut-off pulse is taken out like a spike, but the edge runs on into it.
  first = pulse.find_where(each => is_beyond(each.reading, swing)) else return false
  runs_on = first == 0 or F64(pulse[first].reading - pulse[first - 1].reading) <= max_climb

  // Noise moves readings both ways, so a majority needs no allowance for it.
  beyond = pulse.count(
    each => is_beyond(each.steady, swing) or (runs_on and is_beyond(each.reading, swing))
  )
  2 * beyond > pulse.size
}

// Whether an edge runs on past a level that's only the top of lower pulses. Beside a pulse of over
// twice their height, that top can be taken for the base, and their gaps for overshoot. But gaps
// come on both sides of it, and aren't brief beside it. `extent` is the edge with its margins.
fn passes_lower_pulses(
  heights: [Height],
  extent: [Height],
  swing: Distance,
  noise: NoisePeak,
) -> Bool {
  claim never panics

  if not extent.any(each => is_beyond(each.steady, swing)) { return false }
  runs = heights.chunks_by(each => each.steady > swing / 10 + 2 * noise)
  any i in 1..runs.size - 1 {
    dwells(runs[i], swing) and 4 * (runs[i - 1].size + runs[i + 1].size) > runs[i].size
  }
}

// Whether these have no edge among them, and are mostly at the level, which ringing isn't.
fn dwells(heights: [Height], swing: Distance) -> Bool {
  not heights.any(each => is_past_middle(each.steady, swing))
    and 2 * heights.count(each => 20 * each.reading.abs() <= swing) > heights.size
}

fn is_beyond(height: Distance, swing: Distance) -> Bool { 10 * height > swing }

fn is_past_middle(height: Distance, swing: Distance) -> Bool { 2 * height <= -swing }
