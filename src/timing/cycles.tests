// Periods of regular and irregular signals.
import ../sample { Reading }
import ../shape
import ../timing { period }
import ./levels { Percent }
import ./signals { add_spike, channel, flat, pulses, sampled, sine }

// In tenths of a sample.
type ShortCycle = Int where 80 <= it <= 400

fn square_cycle(length: Size) -> List<Reading> { flat(100, 10) + flat(0, length - 10) }

test "a period is found through noise" {
  cycle: shape.Period = each(20, 77, 1000)
  noisy = sampled(each(sine(cycle), pulses(cycle, 0)), 10 * cycle, interval: 1, noise: 30_000)
  expect (period(noisy, channel(1000)) / F64(cycle) - 1.0).abs() < 0.005
}

test "a clock or a sine with eight or more samples a cycle has its period" (
  cycle: ShortCycle,
  duty: Percent,
  slowness: Percent,
  start: u16,
  is_noisy: Bool,
) {
  // The clock stays at each level for at least a sample.
  rise = (cycle / 2 - 12) * slowness / 125
  shortest = 11 + rise * 5 / 4
  width = shortest + (cycle - 2 * shortest) * duty / 100
  for shape in [pulses(cycle, rise, width), sine(cycle)] {
    readings = sampled(shape, 200, start, noise: if is_noisy { 10_000 } else { 0 })
    expect (10.0 * period(readings, channel(1000)) / F64(cycle) - 1.0).abs() < 0.02
  }
}

test "pulses of one sample keep their level, if few are taller" {
  (usual, taller) = (flat(0, 19) + [100], flat(0, 19) + [150])
  train = List.filled_by(20, i => if i % 10 == 5 { taller } else { usual }).flat_map(each => each)
  expect period(train, channel(1)) == 20.0
}

test "a period needs two edges, far enough apart" {
  expect period(sampled(sine(1000), 1500, interval: 1), channel(1000)) fails :no_edges
  expect period(sampled(pulses(40, 0), 100, interval: 1), channel(1000)) fails :unresolved
}

test "a square wave with under six samples a cycle is unresolved" {
  expect period(sampled(pulses(each(20..59), 0), 200), channel(1000)) fails :unresolved
}

test "the cycles need 50 samples in all, between edges that no spike has spoiled" {
  expect period(flat(0, 20) + square_cycle(50) + flat(100, 10), channel(1)) == 50.0
  expect period(flat(0, 20) + square_cycle(49) + flat(100, 10), channel(1)) fails :unresolved

  var spiked = flat(0, 20) + square_cycle(20) + square_cycle(20) + square_cycle(20) + flat(100, 10)
  expect period(spiked, channel(1)) == 20.0
  add_spike(edit spiked, 20, width: 1, height: 200)
  expect period(spiked, channel(1)) fails :noisy
}

test "a cycle may differ from the mean by 5% and a sample, and no more" {
  expect period(flat(0, 20) + square_cycle(94) + square_cycle(106) + flat(100, 10), channel(1))
    == 100.0
  expect period(
    flat(0, 20) + square_cycle(93) + square_cycle(107) + flat(100, 10),
    channel(1),
  ) fails :irregular
}

test "a glitch or a missing pulse doesn't give a wrong period" {
  var glitched = sampled(pulses(100, 0), 1000, interval: 1)
  var skipped = sampled(pulses(100, 0), 1000, interval: 1)
  add_spike(edit glitched, 475, width: 1, height: 1_000_000)
  for i in 400..450 { skipped[i] = 0 }
  expect period(glitched, channel(1000)) == 100.0
  expect period(skipped, channel(1000)) fails :irregular
}

test "a cycle whose peak is missing doesn't halve the frequency" {
  (whole, low) = (flat(0, 50) + flat(100, 50), flat(0, 50) + flat(85, 50))
  expect period(whole + low + whole, channel(1)) fails :irregular
}
