// Finds the line that a signal idles on, between pulses that go both ways from it. both_ways.stet
// times such pulses. All times here are counted in samples.
import ../memory { max_samples }
import ../sample { Reading }
import ./levels { Levels, Side, Survey }
import ./medians { median }
import ./resolution { NoisePeak, Resolution }
import ./spikes

// The pulses that are being timed have the line on this side. `other_way` is the levels of those
// that go the other way, which have it on the opposite side.
pub data Line { side: Side, other_way: Levels }

// If pulses go both ways, this returns the levels of those to time, and their line. `usual` is the
// levels that the signal would have otherwise.
pub fn find_pulses(
  survey: Survey,
  usual: Levels,
  resolution: Resolution,
  noise: NoisePeak,
) -> (Levels, Line)? {
  claim never panics
  claim if result is some((levels, line)) and usual.are_in(survey.readings) {
    levels.are_in(survey.readings) and line.other_way.are_in(survey.readings)
  }

  band = try find_band(survey.sorted, resolution, noise)
  (has_base, has_top) = (band.has(usual.base), band.has(usual.top))

  // A level that's neither the line nor near a tip is a pulse's own, and the tip is its overshoot.
  if not has_base and 2 * usual.base >= band.level + survey.lowest() { return none }
  if not has_top and 2 * usual.top <= band.level + survey.highest() { return none }

  up = survey.pulse_levels(band.level, survey.highest())
  down = survey.pulse_levels(band.level, survey.lowest())

  // Overshoot can hide a plateau from `pulse_levels`, so one that was found already stays.
  if usual.are_flat and has_base and not has_top {
    return (usual, Line { side: :base, other_way: down })
  }

  if usual.are_flat and has_top and not has_base {
    return (usual, Line { side: :top, other_way: up })
  }

  if band.is_down_taller { return (down, Line { side: :top, other_way: up }) }
  (up, Line { side: :base, other_way: down })
}

// The readings that are on the line, which are those within `reach` of its level.
data Band { level: Reading, reach: Int, is_down_taller: Bool }

fn Band.has(self, reading: Reading) -> Bool { (reading - @level).abs() <= @reach }

// Returns none unless most of the readings are on one line, and they go well beyond it both ways.
fn find_band(sorted: [Reading], resolution: Resolution, noise: NoisePeak) -> Band? {
  proved require sorted.size > 0
  claim never panics
  claim if result is some(band) {
    sorted.has(band.level) and sorted[0] < band.level < sorted[sorted.size - 1]
  }

  (lowest, level, highest) = (sorted[0], sorted[sorted.size / 2], sorted[sorted.size - 1])
  (lesser, greater) = (min(level - lowest, highest - level), max(level - lowest, highest - level))

  // Beside pulses of three times the height, the line is simply one of two levels.
  if 3 * lesser < greater or 2 * lesser < resolution.min_swing or lesser < 4 * noise { return none }

  reach = lesser / 10 + resolution.step() + noise
  idle = sorted.filter(each => (each - level).abs() <= reach)
  if 2 * idle.size <= sorted.size { return none }

  // Noise and a shift mustn't decide between pulses that are about equal.
  Band { level, reach, is_down_taller: lowest + highest < 2 * idle[idle.size / 10] }
}

// Takes out the spikes, but not pulses that go both ways from a line that shifts. Such a line looks
// like a small signal, and narrow pulses look like spikes beside it. That only shows once they're
// gone, so this then starts over, at a resolution that's too coarse to see the shift.
pub fn remove_spikes(
  readings: [Reading],
  resolution: Resolution,
  noise: NoisePeak,
) -> List<Reading> {
  proved require readings.size <= max_samples
  claim result.size == readings.size

  steady = spikes.remove(readings, resolution, noise)
  height = height_of_removed_pulses(readings, steady, resolution, noise) else return steady
  spikes.remove(readings, resolution.coarsened(height / 4), noise)
}

// Returns the height of the pulses that `steady` has lost both ways, if they weren't spikes.
// They're told from spikes on a small signal by the line, which only shifts where they are, and by
// about 5% of them at most.
fn height_of_removed_pulses(
  readings: [Reading],
  steady: [Reading],
  resolution: Resolution,
  noise: NoisePeak,
) -> Int? {
  claim never panics

  (low, high) = (try steady.min(), try steady.max())
  height = min((try readings.max()) - low, high - (try readings.min()))
  if height <= 8 * (high - low) { return none }

  (floor, ceiling) = (low - height / 4, high + height / 4)
  runs = readings.chunks_by(each => floor <= each <= ceiling)
  pulses = runs.filter(run => run.any(each => not (floor <= each <= ceiling)))
  width = try pulses.map(run => run.size).max()
  var levels = List<Reading>()
  for gap in runs.filter(run => run.size > width) {
    // Medians leave out the noise and the pulses' feet.
    medians = List.filled_by(gap.size / width, i => median(gap[i * width..].first_items(width)))
      + [median(gap.last_items(width))]
    if span(medians) >= max(resolution.min_swing / 2, noise) { return none }
    levels.push(median(gap))
  }

  if 18 * span(levels) <= height { height } else { none }
}

fn span(readings: [Reading]) -> Int { (readings.max() else return 0) - (readings.min() else never) }
