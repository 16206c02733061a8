// How finely a trace can be read, through the converter's rounding and the noise. This is the only
// part of timing that treats a difference of two channels specially.
import ../memory { max_samples }
import ../sample { Reading, Step }
import ./medians { median }

const min_swing_in_steps = 20

pub type MinSwing = Int where min_swing_in_steps <= it <= 1 << 36

// How far noise can take a reading from the signal.
pub type NoisePeak = Int where 0 <= it <= 1 << 35

// A signal that spans under `min_swing` is too small to time, and counts as a flat line.
pub type Resolution { pub readonly min_swing: MinSwing, is_difference: Bool }

pub fn Resolution.new(step: Step, is_difference: Bool) -> Resolution {
  Resolution { min_swing: min_swing_in_steps * step, is_difference }
}

// Returns a resolution at which anything that spans under `span` is flat too. Its step grows in
// proportion.
pub fn Resolution.coarsened(self, span: Int) -> Resolution {
  proved require span <= 1 << 36

  Resolution { ..self, min_swing: max(@min_swing, span) }
}

// The least change that can be read.
pub fn Resolution.step(self) -> Int { @min_swing / min_swing_in_steps }

// Each channel is rounded by itself, so even a clean difference jitters.
pub fn Resolution.noise_in(self, readings: [Reading]) -> NoisePeak {
  max(noise_peak(readings), if @is_difference { @step() / 2 } else { 0 })
}

// Whether a signal that only climbs could still read this much lower than it did before.
pub fn Resolution.can_round_back(self, drop: Int) -> Bool { @is_difference and drop < 2 * @step() }

// Pure noise has edges too, which mustn't be timed. It bends by about 0.4 of its swing at each
// sample, where a sine of eight samples a cycle bends by 0.2. A square wave can bend as much as
// noise, but only by four swings in each cycle. Count `cycles` only if they must also prove to be
// regular, which those of noise aren't.
//
// Two channels' noise has rarer peaks, so it can bend by as little of its swing as that sine. But
// it bends by about 2.4 times its distance from its mean, and the sine by 0.6.
pub fn Resolution.bends_like_noise(self, readings: [Reading], cycles: Int) -> Bool {
  proved require readings.size <= max_samples and 0 <= cycles <= max_samples
  claim never panics

  var bends = 0
  for i in 2..readings.size {
    bends += (readings[i] - 2 * readings[i - 1] + readings[i - 2]).abs()
  }

  swing = (readings.max() else return false) - (readings.min() else never)
  if bends <= 5 * swing * cycles { return false }
  if 4 * bends > swing * readings.size { return true }
  @is_difference and 7 * bends > swing * readings.size and 4 * bends > 5 * total_deviation(readings)
}

// How far noise and small flaws may take a reading from where a signal of this swing should be.
pub fn tolerance(swing: Int, noise: Int) -> Int { swing / 20 + 2 * noise }

// Estimates the noise's peak from how far a typical reading sticks out past both its neighbors,
// which is about an eighth of it. Spikes, edges and a signal's peaks are too few to move that.
fn noise_peak(readings: [Reading]) -> NoisePeak {
  if readings.size < 3 { return 0 }
  8 * median(List.filled_by(readings.size - 2, i => {
    (before, reading, after) = (readings[i], readings[i + 1], readings[i + 2])
    (reading - reading.clamp(min(before, after), max(before, after))).abs()
  }))
}

// Adds up how far each reading is from their mean.
fn total_deviation(readings: [Reading]) -> Int {
  proved require 0 < readings.size <= max_samples
  claim 0 <= result <= 1 << 50

  mean: Reading = readings.sum() / readings.size
  readings.sum(reading => (reading - mean).abs())
}
