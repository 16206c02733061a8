// Tells brief spikes from the signal that they ride on. All times here are counted in samples.
import ../memory { max_samples }
import ../sample { Reading }
import ./medians { median, running_medians }
import ./resolution { NoisePeak, Resolution, tolerance }

// Returns the readings with each spike replaced by the median of the readings around it. A spike
// near an edge pulls the medians along, so that edge may move by the spike's width. A line that
// is clearly too small to time is flat, so the pulses on it are the signal, however narrow.
pub fn remove(readings: [Reading], resolution: Resolution, noise: NoisePeak) -> List<Reading> {
  proved require readings.size <= max_samples
  claim never panics
  claim terminates
  claim result.size == readings.size

  // Noise alone spans twice its peak, so a line that spans less is flat too.
  limits = find_limits(readings, resolution.coarsened(2 * noise), noise) else return copy readings
  medians = running_medians(limits.pad(readings), limits.longest)
  departures = List.filled_by(readings.size, i => readings[i] - medians[i])

  // A spike's flanks go with it, or they could pass for the signal's peak.
  var steady = List<Reading>()
  runs = departures.chunks_by(departure => departure.sign())
  for done, run in runs {
    invariant steady.size == runs[..done].sum(each => each.size)

    is_spike = run.any(departure => not (-limits.below <= departure <= limits.above))
    source = if is_spike { medians[..] } else { readings }
    steady.extend(source[steady.size..steady.size + run.size])
  }

  // This looks at the start, and then at the end.
  for _ in 0..2 {
    limits.remove_cut_spike(edit steady, noise)
    steady.reverse()
  }

  steady
}

// A spike lasts for at most `longest`, and goes more than `above` or `below` from the median.
// The signal holds `top` and `base` for longer than that.
data Limits { longest: Int, above: Int, below: Int, top: Reading, base: Reading }

// Even in the largest window, noise holds two thirds of its height for no longer than this.
const longest_held_by_noise = 10

// Returns none if no pulse is wide enough for a spike to be brief beside it.
fn find_limits(readings: [Reading], resolution: Resolution, noise: NoisePeak) -> Limits? {
  claim if result is some(limits) {
    1 <= limits.longest < readings.size
      and limits.above.abs() <= 1 << 40
      and limits.below.abs() <= 1 << 40
  }

  (held, min_swing) = (Held.new(readings), resolution.min_swing)

  // This looks for the widest pulse, at two thirds of its height. A triangle holds well under its
  // span for that long, and noise takes off more.
  var min_held = min_swing / 3
  for width in reverse 3..readings.size {
    longest = (width + 1) / 4
    (top, base) = (held.top(longest + 1), held.base(longest + 1))
    swing = held.top(width) - held.base(width)

    // In a small signal, a step of rounding counts.
    rounding = if swing < min_swing { resolution.step() } else { 0 }
    if swing < min_held or 3 * (swing + rounding) < 2 * (top - base) { continue }

    var span = top - base, jitter = noise
    if swing < min_swing {
      // Noise lowers the levels that are held, even if it's too slight for `noise_peak` to see.
      excess =
        usual_excess(readings, top, span) + usual_excess(readings.map(each => -each), -base, span)
      jitter = max(noise, excess / 2)
      span += excess + held.tips(longest + 1, width)

      // If this is only a flat line's noise or ripple, the pulses that are wanted stand on it.
      if span < min_swing or (width <= longest_held_by_noise and swing < 3 * noise) {
        min_held = min_swing
        continue
      }
    }

    // The middle of a pulse of just three samples is its tip, and not a spike.
    if width == 3 and held.top(4) - held.base(4) < min_swing { return none }

    // The median also cuts the tip off a sine or a triangle, but by no more than the signal
    // climbs in a slice of the same thickness just under that.
    return Limits {
      longest,
      above: tolerance(span, jitter) + top - held.top(2 * longest + 2),
      below: tolerance(span, jitter) + held.base(2 * longest + 2) - base,
      top,
      base,
    }
  }

  none
}

// Extends the readings, so that each has a median. They go on as they end, which keeps an edge
// that's near an end, unless that's beyond the signal's levels and so in a spike.
fn Limits.pad(self, readings: [Reading]) -> List<Reading> {
  claim result.size == readings.size + 2 * @longest

  span = 2 * @longest + 1
  var padded = List.filled(@longest, @padding(readings[0], readings.first_items(span)))
  padded.extend(readings)
  padded.grow_by(@longest, @padding(readings[readings.size - 1], readings.last_items(span)))
  padded
}

fn Limits.padding(self, end: Reading, nearby: [Reading]) -> Reading {
  if @base - @below <= end <= @top + @above { end } else { median(nearby) }
}

// Takes out a spike that the window's start cuts off, and that passes the other readings by too
// little for `padding` to notice. It would still become a level. 1% and the noise are let pass, or
// a real edge at the start could be lost.
fn Limits.remove_cut_spike(self, edit steady: [Reading], noise: NoisePeak) {
  middle = median(steady.first_items(2 * @longest + 1))
  side = (steady[0] - middle).sign()
  size = steady.find_where(reading => (reading - middle).sign() != side) else return

  slack = (@top - @base) / 100 + noise
  highest = max(middle + @above, (steady[size..].max() else never) + slack)
  lowest = min(middle - @below, (steady[size..].min() else never) - slack)
  if steady[..size].any(reading => not (lowest <= reading <= highest)) {
    steady[..size].fill(middle)
  }
}

// The highest and the lowest level that the readings hold for each length of time.
data Held { tops: List<Reading>, negated_bases: List<Reading> }

fn Held.new(readings: [Reading]) -> Held {
  Held { tops: highest_held(readings), negated_bases: highest_held(readings.map(each => -each)) }
}

fn Held.top(self, time: Int) -> Reading { @tops[time - 1] }

fn Held.base(self, time: Int) -> Reading { -@negated_bases[time - 1] }

// Estimates how far a sine's or a triangle's two tips go beyond what's held for `time`. It goes by
// the slopes of pulses that last for `width`, and errs toward too much.
fn Held.tips(self, time: Int, width: Int) -> Int {
  longer = min(3 * time, width)
  @top(time) - @top(longer) + @base(longer) - @base(time)
}

// Returns how far above the level the readings usually are, where they hold it longest. Any that
// are above it by over half the swing are a spike's.
fn usual_excess(readings: [Reading], level: Reading, swing: Int) -> Int {
  runs = readings.chunks_by(each => each >= level).filter(run => run[0] >= level)
  longest = runs.max_by(run => run.size) else return 0
  median(longest.filter(each => each - level <= swing / 2) + [level]) - level
}

// Item i of the result is the highest level that i + 1 readings in a row all reach.
fn highest_held(readings: [Reading]) -> List<Reading> {
  claim result.size == readings.size

  lowest = readings.min() else return []
  var held = List.filled(readings.size, lowest)

  // The levels that are still being held, from low to high, and since when.
  var holding = List<(Reading, Int)>()
  for position in 0..=readings.size {
    reading = if position < readings.size { readings[position] } else { lowest }
    var start = position
    while holding.last() is some((level, since)) and level >= reading {
      invariant 0 <= start <= position and every (_, each) in holding { 0 <= each < position }

      held[position - since - 1] = max(held[position - since - 1], level)
      start = since
      _ = holding.pop()
    }

    holding.push((reading, start))
  }

  for i in reverse 1..held.size { held[i - 1] = max(held[i - 1], held[i]) }
  held
}
