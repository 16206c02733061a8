// Tells brief spikes from the signal that they ride on. All times here are counted in samples.
import ../memory { max_samples }
import ../sample { Reading }
import ./held { Held }
import ./medians { median, running_medians }
import ./resolution { NoisePeak, Resolution, tolerance }
import ./widest

// Returns the readings with each spike replaced by the median of the readings around it. A spike
// near an edge pulls the medians along, so that edge may move by the spike's width. A line that
// is clearly too small to time is flat, so the pulses on it are the signal, however narrow.
pub fn remove(readings: [Reading], resolution: Resolution, noise: NoisePeak) -> List<Reading> {
  proved require readings.size <= max_samples
  claim never panics
  claim terminates
  claim result.size == readings.size

  // Noise alone spans twice its peak, so a line that spans less is flat too.
  limits = find_limits(readings, resolution.coarsened(2 * noise), noise) else return copy readings
  medians = running_medians(limits.pad(readings), limits.longest)
  departures = List.filled_by(readings.size, i => readings[i] - medians[i])

  // A spike's flanks go with it, or they could pass for the signal's peak.
  var steady = List<Reading>()
  runs = departures.chunks_by(departure => departure.sign())
  for done, run in runs {
    invariant steady.size == runs[..done].sum(each => each.size)

    is_spike = run.any(departure => not (-limits.below <= departure <= limits.above))
    source = if is_spike { medians[..] } else { readings }
    steady.extend(source[steady.size..steady.size + run.size])
  }

  // This looks at the start, and then at the end.
  for _ in 0..2 {
    limits.remove_cut_spike(edit steady, noise)
    steady.reverse()
  }

  steady
}

// A spike lasts for at most `longest`, and goes more than `above` or `below` from the median.
// The signal holds `top` and `base` for longer than that.
data Limits { longest: Int, above: Int, below: Int, top: Reading, base: Reading }

// Returns none if no pulse is wide enough for a spike to be brief beside it.
fn find_limits(readings: [Reading], resolution: Resolution, noise: NoisePeak) -> Limits? {
  claim if result is some(limits) {
    1 <= limits.longest < readings.size
      and limits.above.abs() <= 1 << 40
      and limits.below.abs() <= 1 << 40
  }

  held = Held.new(readings)
  pulse = try widest.find_pulse(readings, held, resolution, noise)

  // The middle of a pulse of just three samples is its tip, and not a spike.
  if pulse.width == 3 and held.swing(4) < resolution.min_swing { return none }

  // The median also cuts the tip off a sine or a triangle, but by no more than the signal climbs in
  // a slice of the same thickness just under that.
  longest = widest.longest_spike(pulse.width)
  (top, base) = (held.top(longest + 1), held.base(longest + 1))
  slack = tolerance(pulse.span, pulse.jitter)
  Limits {
    longest,
    above: slack + top - held.top(2 * longest + 2),
    below: slack + held.base(2 * longest + 2) - base,
    top,
    base,
  }
}

// Extends the readings, so that each has a median. They go on as they end, which keeps an edge
// that's near an end, unless that's beyond the signal's levels and so in a spike.
fn Limits.pad(self, readings: [Reading]) -> List<Reading> {
  claim result.size == readings.size + 2 * @longest

  span = 2 * @longest + 1
  var padded = List.filled(@longest, @padding(readings[0], readings.first_items(span)))
  padded.extend(readings)
  padded.grow_by(@longest, @padding(readings[readings.size - 1], readings.last_items(span)))
  padded
}

fn Limits.padding(self, end: Reading, nearby: [Reading]) -> Reading {
  if @base - @below <= end <= @top + @above { end } else { median(nearby) }
}

// Takes out a spike that the window's start cuts off, and that passes the other readings by too
// little for `padding` to notice. It would still become a level. 1% and the noise are let pass, or
// a real edge at the start could be lost.
fn Limits.remove_cut_spike(self, edit steady: [Reading], noise: NoisePeak) {
  middle = median(steady.first_items(2 * @longest + 1))
  side = (steady[0] - middle).sign()
  size = steady.find_where(reading => (reading - middle).sign() != side) else return

  slack = (@top - @base) / 100 + noise
  highest = max(middle + @above, (steady[size..].max() else never) + slack)
  lowest = min(middle - @below, (steady[size..].min() else never) - slack)
  if steady[..size].any(reading => not (lowest <= reading <= highest)) {
    steady[..size].fill(middle)
  }
}
