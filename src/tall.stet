// Tells a tall pulse, which stays beyond the signal's level, from overshoot and spikes, which come
// back. All times here are counted in samples.

// How far a reading is beyond one of the signal's levels. It's negative toward the other level.
pub type Height = Int where -(1 << 32) <= it <= 1 << 32

// `readings` go outward from one end of an edge, and `steady` is the same without spikes. The edge
// climbs by no more than `max_climb` in a sample.
pub fn is_tall(readings: [Height], steady: [Height], swing: Height, max_climb: F64) -> Bool {
  proved require readings.size == steady.size
  claim never panics

  // The width leaves out the edges, which could be most of what a window shows.
  end = steady.find_where(each => is_past_middle(each, swing)) else steady.size
  width = 1 + (readings[..end].find_last_where(each => 10 * each >= -swing) else return false)

  // The top of a narrow or cut-off pulse is taken out like a spike, but the edge runs on into it.
  first = readings.find_where(each => is_beyond(each, swing)) else return false
  runs_on = first == 0 or F64(readings[first] - readings[first - 1]) <= max_climb
  pulse = List.filled_by(width, i => if runs_on { max(readings[i], steady[i]) } else { steady[i] })

  // Noise moves readings both ways, so this needs no allowance for it.
  2 * pulse.count(each => is_beyond(each, swing)) > width
}

fn is_beyond(height: Height, swing: Height) -> Bool { 10 * height > swing }

fn is_past_middle(height: Height, swing: Height) -> Bool { 2 * height <= -swing }
