// Pulses that go both ways from a line.
import ../timing { period, rise_time }
import ./levels { Percent }
import ./resolution { Resolution }
import ./signals {
  Curve, Move, add_spike, channel, difference, flat, moving, noisy, one_pulse, rounded,
}

// Pulses go up and down by turns from a line at 0 V. After each one that goes up, the line is at
// `shift`.
data BothWays { up: Reading, down: Reading, shift: Reading, width: Int, cycle: Int }

fn BothWays.moves(self, start: Int, cycles: Int) -> List<Move> {
  List.filled_by(cycles, i => start + i * @cycle).flat_map(first => {
    second = first + @cycle / 2
    [
      Move { start: first, level: @up },
      Move { start: first + @width, level: @shift },
      Move { start: second, level: -@down },
      Move { start: second + @width, level: 0 },
    ]
  })
}

type PulseHeight = Int where 1_000_000 <= it <= 4_500_000

// In percent of the other pulses' height.
type LesserHeight = Int where 20 <= it <= 100

// In thousandths of the lesser height.
type Shift = Int where -50 <= it <= 50

// In ramps.
type PulseWidth = Int where 4 <= it <= 12

// In the pulses' widths. The line idles for over half of each.
type IdleCycle = Int where 6 <= it <= 30

type ShortRamp = Int where 12 <= it <= 30

test "pulses that go both ways are timed from their line, through light noise and a shift in it" (
  height: PulseHeight,
  lesser: LesserHeight,
  shift: Shift,
  width: PulseWidth,
  spacing: IdleCycle,
  ramp: ShortRamp,
  curve: Curve,
  noise: Percent,
  place: u16,
  seed: u8,
  is_difference: Bool,
) {
  cycle = spacing * width * ramp
  for down in [height, height * lesser / 100] {
    train = BothWays { up: height, down, shift: down * shift / 1000, width: width * ramp, cycle }
    clean = moving(train.moves(cycle / 4, 3), 3 * cycle, ramp, curve)

    // The noise is up to 1% of the lesser height.
    readings = rounded(noisy(clean, down * noise / 10_000, seed))
    for sign in [1, -1] {
      shown: List<Reading> = readings.map(each => sign * each)
      time = rise_time(shown, Resolution.new(5000, is_difference), place % shown.size)
      expect (time / (0.8 * F64(ramp))).is_near(1.0, 0.1)
      expect (period(shown, Resolution.new(5000, is_difference)) / F64(cycle)).is_near(1.0, 0.01)
    }
  }
}

test "any window of such pulses gives a whole edge's time and their period, or none" (
  height: PulseHeight,
  shift: Shift,
  width: PulseWidth,
  spacing: IdleCycle,
  noise: Percent,
  from: u16,
  size: u16,
  seed: u8,
) {
  cycle = spacing * width * 20
  train = BothWays {
    up: height,
    down: height,
    shift: height * shift / 1000,
    width: width * 20,
    cycle,
  }

  clean = moving(train.moves(0, 4), 4 * cycle, ramp: 20)
  readings = rounded(noisy(clean, height * noise / 10_000, seed))
  for sign in [1, -1] {
    shown: List<Reading> =
      readings[from % cycle..][..50 + size % (2 * cycle)].map(each => sign * each)
    time: F64? = rise_time(shown, channel(5000), 0) catch _ { none }
    measured: F64? = period(shown, channel(5000)) catch _ { none }
    if time is some(rise) { expect (rise / 16.0).is_near(1.0, 0.15) }
    if measured is some(mean) { expect (mean / F64(cycle)).is_near(1.0, 0.01) }
  }
}

test "the noise between such pulses isn't timed, however heavy it is" {
  seed = u8(each(0..20))
  moves =
    BothWays { up: 2_000_000, down: 1_900_000, shift: 0, width: 200, cycle: 4000 }.moves(100, 2)
  for noise in 0..=1_000_000 by 100_000 {
    readings = rounded(noisy(moving(moves, 8000, ramp: 40), noise, seed))
    time = rise_time(readings, channel(5000), 1500) catch _ { continue }

    // Noise can shorten the pulses' edges of 32 samples, but its own take only a few.
    expect time > 12.0
  }
}

test "the lesser pulses are timed if the window lacks an edge or a cycle of the taller ones" {
  cut_off = flat(0, 99) + one_pulse(-80, 5, width: 24, count: 128) + one_pulse(100, 5)[..21]
  expect rise_time(cut_off.map(each => -each), channel(1), 0).is_near(4.0, 1e-9)

  (down, up) = (one_pulse(-80, 5, width: 24, count: 100), one_pulse(100, 5, width: 24, count: 100))
  expect period(flat(0, 49) + down + up + down[..79], channel(1)) == 200.0
}

test "a pulse that goes the other way isn't a tall one, even if it's most of what follows the edge" {
  readings =
    flat(0, 199) + one_pulse(-100, 5, width: 24, count: 48) + one_pulse(80, 5, width: 64, count: 79)
  expect rise_time(readings, channel(1), 200).is_near(4.0, 1e-9)
}

test "an edge that goes through the line from tip to tip isn't timed over half of it" {
  cycle =
    one_pulse(-100, 5, width: 24, count: 29) + one_pulse(each(80, 100), 5, width: 24, count: 228)
  expect rise_time(flat(0, 99) + cycle + cycle + [0], channel(1), 125) fails :irregular
}

test "an edge that climbs to the other pulses' tips doesn't stop at the line" {
  // The line shifts from 0 to 120 mV. The first edge ends at the tips of 275 mV, in a tall pulse.
  moves = [
    Move { start: -8, level: -1_500_000 },
    Move { start: 156, level: 275_000 },
    Move { start: 193, level: 500_000 },
    Move { start: 280, level: -1_500_000 },
    Move { start: 437, level: 0 },
    Move { start: 924, level: -1_500_000 },
    Move { start: 1081, level: 120_000 },
    Move { start: 1888, level: 275_000 },
    Move { start: 2015, level: -1_500_000 },
  ]
  readings = rounded(moving(moves, 2173, ramp: 8))
  expect rise_time(readings, difference(50_000), 160) fails :irregular
}

test "spikes that go both ways are still left out of a small clock, and out of such pulses" {
  (up, down) = (one_pulse(100, 5, width: 24, count: 100), one_pulse(-100, 5, width: 24, count: 100))
  for cycle in [one_pulse(100, 5, width: 96), up + down] {
    var readings = flat(0, 49) + cycle + cycle + cycle + [0]
    add_spike(edit readings, 210, width: 3, height: 3000)
    add_spike(edit readings, 620, width: 3, height: -3000)
    expect rise_time(readings, channel(1), 210).is_near(4.0, 1e-9)
    expect period(readings, channel(1)) == 200.0
  }
}
