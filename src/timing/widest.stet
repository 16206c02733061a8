// Finds a signal's widest pulse, which says how brief a spike has to be. All times here are counted
// in samples.
import ../sample { Reading }
import ./held { Held }
import ./medians { median }
import ./resolution { NoisePeak, Resolution }

// Even in the largest window, noise holds two thirds of its height for no longer than this.
const longest_held_by_noise = 10

// `width` is at two thirds of the pulse's height. `span` is all of that height, without any spikes,
// and `jitter` is how far noise takes its readings.
pub data Pulse { width: Int, span: Int, jitter: Int }

pub fn longest_spike(width: Int) -> Int { (width + 1) / 4 }

// Returns none if there's only a flat line, or pulses of under three samples.
pub fn find_pulse(
  readings: [Reading],
  held: Held,
  resolution: Resolution,
  noise: NoisePeak,
) -> Pulse? {
  // A triangle holds well under its span for a pulse's width, and noise takes off more. So this
  // starts with pulses that may be too small, and then looks closer.
  width = try find_width(held, resolution, under: readings.size, min_held: resolution.min_swing / 3)
  if held.swing(width) >= resolution.min_swing { return clear_pulse(held, width, noise) }

  small = small_pulse(readings, held, width, noise)
  is_noise = width <= longest_held_by_noise and held.swing(width) < 3 * noise
  if small.span >= resolution.min_swing and not is_noise { return small }

  // That was only a flat line's noise or ripple. The pulses that are wanted stand on it.
  narrower = try find_width(held, resolution, under: width, min_held: resolution.min_swing)
  clear_pulse(held, narrower, noise)
}

// Returns the longest time for which the signal holds two thirds of its span, and `min_held` too.
fn find_width(held: Held, resolution: Resolution, under: Int, min_held: Int) -> Int? {
  for width in reverse 3..under {
    swing = held.swing(width)

    // In a small signal, a step of rounding counts.
    rounding = if swing < resolution.min_swing { resolution.step() } else { 0 }
    span = held.swing(longest_spike(width) + 1)
    if swing >= min_held and 3 * (swing + rounding) >= 2 * span { return width }
  }

  none
}

// A pulse that's clearly large enough spans what it holds for longer than a spike can.
fn clear_pulse(held: Held, width: Int, noise: NoisePeak) -> Pulse {
  Pulse { width, span: held.swing(longest_spike(width) + 1), jitter: noise }
}

// A small one also gets back what isn't held, which is its tips and what noise takes off. Noise
// lowers the levels that are held, even if it's too slight to show in `noise`.
fn small_pulse(readings: [Reading], held: Held, width: Int, noise: NoisePeak) -> Pulse {
  time = longest_spike(width) + 1
  excess = usual_excess(readings, held.top(time), held.swing(time))
    + usual_excess(readings.map(each => -each), -held.base(time), held.swing(time))
  span = held.swing(time) + excess + held.tips(time, width)
  Pulse { width, span, jitter: max(noise, excess / 2) }
}

// Returns how far above the level the readings usually are, where they hold it longest. Any that
// are above it by over half the swing are a spike's.
fn usual_excess(readings: [Reading], level: Reading, swing: Int) -> Int {
  runs = readings.chunks_by(each => each >= level).filter(run => run[0] >= level)
  longest = runs.max_by(run => run.size) else return 0
  median(longest.filter(each => each - level <= swing / 2) + [level]) - level
}
