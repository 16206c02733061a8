// The helpers that the timing tests share. They make readings, in microvolts, and time them.
import math { tau }
import ../sample { Range, Reading, Step }
import ../shape { Lines, Period, Point, Pulse, Shape, Sine }
import ../signal { Noise, Signal }
import ../timing { period, rise_time }
import ../units { Microvolts }
import ./resolution { Resolution }

// For tests to draw: where in a Form's cycle a window starts, and how many samples it has.
pub type Phase = Int where 0 <= it < 2000
pub type WindowSize = Int where 1 <= it <= 500

pub fn channel(step: Step) -> Resolution { Resolution.new(step, is_difference: false) }

pub fn difference(step: Step) -> Resolution { Resolution.new(step, is_difference: true) }

// Returns the rise time, the fall time and the period, with none for each that's refused.
pub fn times_of(readings: [Reading], resolution: Resolution, near: Int) -> List<F64?> {
  rise: F64? = rise_time(readings, resolution, near) catch _ { none }
  fall: F64? = rise_time(readings.map(each => -each), resolution, near) catch _ { none }
  cycle: F64? = period(readings, resolution) catch _ { none }
  [rise, fall, cycle]
}

// Times the rising edge that's nearest to `near`. Turned round and upside down, it's the same edge,
// but it ends a pulse below the base.
pub fn time_either_way(readings: [Reading], near: Int, is_mirrored: Bool) -> F64 {
  if not is_mirrored { return rise_time(readings, channel(1000), near) }
  rise_time(readings.reversed().map(each => -each), channel(1000), readings.size - 1 - near)
}

// Samples one of the scope's own shapes. The times are in nanoseconds, and the usual interval lets
// its corners fall between the samples.
pub fn sampled(
  shape: Shape,
  count: Size,
  start: Size = 0,
  interval: Size = 10,
  noise: Noise = 0,
  seed: u8 = 0,
) -> List<Reading> {
  source = Signal { seed, shape, noise }
  List.filled_by(count, i => source.voltage(start + interval * i))
}

// The width is half the cycle, and the fall as long as the rise, unless they're given.
pub fn pulses(
  cycle: Period,
  rise: Int,
  width: Int? = none,
  fall: Int? = none,
  low: Microvolts = 0,
  high: Microvolts = 1_000_000,
) -> Shape {
  Pulse {
    low,
    high,
    period: cycle,
    width: width else cycle / 2,
    rise,
    fall: fall else rise,
  }.shape() else panic("it fits")
}

pub fn sine(cycle: Period, low: Microvolts = 0, high: Microvolts = 1_000_000) -> Shape {
  :sine(Sine { low, high, period: cycle })
}

pub fn triangle(cycle: Period) -> Shape {
  :lines(Lines { points: [Point.at(0, 0), Point.at(cycle / 2, 1_000_000), Point.at(cycle, 0)] })
}

// Five typical shapes. In a cycle of 2,000 ns, their edges take `rise`, and start at 10% and 90%.
pub table Form | rise_start: Int | rise: Int | fall_start: Int {
  clock        | 10              | 80        | 1010
  slow_clock   | 50              | 400       | 1050
  narrow_pulse | 10              | 80        | 210
  triangle     | 100             | 800       | 1100
  sine         | 1705            | 590       | 705
}

pub fn Form.shape(
  self,
  low: Microvolts = 0,
  high: Microvolts = 1_000_000,
  cycle: Period = 2000,
) -> Shape {
  if self is :sine { return sine(cycle, low, high) }
  (width, rise) = ((@fall_start - @rise_start) * cycle / 2000, @rise * cycle / 2000)
  pulses(cycle, rise, width, low: low, high: high)
}

// Returns `times_of` the usual shape at the usual interval, each as a multiple of the true one.
pub fn Form.ratios(
  self,
  readings: [Reading],
  near: Int,
  resolution: Resolution = channel(1000),
) -> List<F64?> {
  times = times_of(readings, resolution, near)
  true_times = [F64(@rise) / 10.0, F64(@rise) / 10.0, 200.0]
  List.filled_by(3, i => times[i].map(time => time / true_times[i]))
}

pub fn flat(level: Reading, count: Size) -> List<Reading> { List.filled(count, level) }

pub type Curve = straight | smooth | settling

// Returns how much of its height an edge has climbed, `time` after it began. It takes 0.8 from 10%
// to 90%.
fn Curve.part(self, time: F64) -> F64 {
  if time <= 0.0 { return 0.0 }
  match self {
    :straight => min(time, 1.0)
    :smooth => (1.0 - (tau / 2.0 * min(time / 1.3552, 1.0)).cos()) / 2.0
    :settling => 1.0 - (-time / 0.3641).exp()
  }
}

// From here, the signal makes for `level`.
pub data Move { start: Int, level: Reading }

// Draws a signal that starts at 0 V, sample by sample. Each of its edges takes 0.8 of `ramp`.
pub fn moving(moves: [Move], count: Size, ramp: Int, curve: Curve = :straight) -> List<Reading> {
  List.filled_by(count, i => {
    var level = 0.0, before = 0
    for move in moves {
      level += F64(move.level - before) * curve.part(F64(i - move.start) / F64(ramp))
      before = move.level
    }

    level.round().to_int() else panic("a level is finite")
  })
}

// Draws one cycle, which begins as its pulse does. `width` is at half height.
pub fn one_pulse(height: Reading, ramp: Int, width: Int = 100, count: Size = 200) -> List<Reading> {
  moving([Move { start: 0, level: height }, Move { start: width, level: 0 }], count, ramp)
}

pub fn noisy(readings: [Reading], noise: Noise, seed: u8) -> List<Reading> {
  source = Signal { seed, noise }
  List.filled_by(readings.size, i => readings[i] + source.voltage(i))
}

// A spike that goes down has a negative height.
pub fn add_spike(edit readings: [Reading], position: Int, width: Int, height: Int) {
  for i in position..position + width { readings[i] += height }
}

// Returns what a channel reads of these voltages.
pub fn rounded(voltages: [Reading], range: Range = Range {}) -> List<Reading> {
  voltages.map(each => range.round(each))
}
