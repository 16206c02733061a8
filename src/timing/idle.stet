// Finds the line that a signal idles on, between pulses that go both ways from it. All times here
// are counted in samples.
import ../sample { Reading }
import ./medians { median }
import ./resolution { NoisePeak, Resolution }

// The readings within `band` of its level are on it.
pub data Line { level: Reading, band: Int, is_down_taller: Bool }

pub fn Line.has(self, reading: Reading) -> Bool { (reading - @level).abs() <= @band }

// Returns none unless most of the readings are on one line, and they go well beyond it both ways.
pub fn find_line(sorted: [Reading], resolution: Resolution, noise: NoisePeak) -> Line? {
  proved require sorted.size > 0
  claim never panics
  claim if result is some(line) {
    sorted.has(line.level) and sorted[0] < line.level < sorted[sorted.size - 1]
  }

  (lowest, level, highest) = (sorted[0], sorted[sorted.size / 2], sorted[sorted.size - 1])
  (lesser, greater) = (min(level - lowest, highest - level), max(level - lowest, highest - level))

  // Beside pulses of three times the height, the line is simply one of two levels.
  if 3 * lesser < greater or 2 * lesser < resolution.min_swing or lesser < 4 * noise { return none }

  band = lesser / 10 + resolution.step() + noise
  idle = sorted.filter(each => (each - level).abs() <= band)
  if 2 * idle.size <= sorted.size { return none }

  // Noise and a shift mustn't decide between pulses that are about equal.
  Line { level, band, is_down_taller: lowest + highest < 2 * idle[idle.size / 10] }
}

// A line that shifts looks like a small signal, and narrow pulses look like spikes beside it. If
// `steady` has lost pulses both ways like that, this returns their height. They're told from spikes
// on a small signal by the line, which only shifts where they are, and by about 5% of them at most.
pub fn lost_height(
  readings: [Reading],
  steady: [Reading],
  resolution: Resolution,
  noise: NoisePeak,
) -> Int? {
  claim never panics

  (low, high) = (try steady.min(), try steady.max())
  height = min((try readings.max()) - low, high - (try readings.min()))
  if height <= 8 * (high - low) { return none }

  (floor, ceiling) = (low - height / 4, high + height / 4)
  runs = readings.chunks_by(each => floor <= each <= ceiling)
  pulses = runs.filter(run => run.any(each => not (floor <= each <= ceiling)))
  width = try pulses.map(run => run.size).max()
  var levels = List<Reading>()
  for gap in runs.filter(run => run.size > width) {
    // Medians leave out the noise and the pulses' feet.
    medians = List.filled_by(gap.size / width, i => median(gap[i * width..].first_items(width)))
      + [median(gap.last_items(width))]
    if span(medians) >= max(resolution.min_swing / 2, noise) { return none }
    levels.push(median(gap))
  }

  if 18 * span(levels) <= height { height } else { none }
}

fn span(readings: [Reading]) -> Int { (readings.max() else return 0) - (readings.min() else never) }
