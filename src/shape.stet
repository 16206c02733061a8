// A waveform that repeats forever, before noise and glitches are added to it.
must only panic explicitly

part proofs/shape

import math { tau }
import ./units { Microvolts, Nanoseconds }

// Nanoseconds on the signals' own clock, which starts with the server.
pub type Time = Int where it >= 0

// The time from one sample to the next, including both.
pub data Gap { from: Time, to: Time } where from <= to

pub type Period = Nanoseconds where it >= 1

// A pulse's corners fall between nanoseconds, so a point's time is in eighths of one.
const eighths_per_ns = 8

type Eighths = Int where 0 <= it <= 100_000_000_000 * eighths_per_ns

pub data Point { eighths: Eighths, level: Microvolts }

pub fn Point.at(time: Nanoseconds, level: Microvolts) -> Point {
  Point { eighths: eighths_per_ns * time, level }
}

// Straight lines between points. The last point's time is the period, and two points at the same
// time make a jump.
pub data Lines { points: List<Point> } where is_one_period(points)

pub data Sine { low: Microvolts, high: Microvolts, period: Period } where low <= high

pub type Shape = lines(Lines) | sine(Sine)

pub fn is_one_period(points: [Point]) -> Bool {
  points.size >= 2
    and points[0].eighths == 0
    and points[points.size - 1].eighths > 0
    and every i in 1..points.size { points[i - 1].eighths <= points[i].eighths }
}

pub fn dc(level: Microvolts) -> Shape {
  :lines(Lines { points: [Point.at(0, level), Point.at(1, level)] })
}

// As on a signal generator, `width` is at half height, and `rise` and `fall` are from 10% to 90%.
// With no width, it's high for half of its period.
pub data Pulse {
  low: Microvolts,
  high: Microvolts,
  period: Period,
  width: Nanoseconds? = none,
  rise: Nanoseconds = 0,
  fall: Nanoseconds = 0,
}

// Returns none if the edges don't fit in the pulse, or the pulse doesn't fit in its period.
pub fn Pulse.shape(self) -> Shape? {
  // These are in eighths. An edge's ramp goes on for five eighths of its time each way from its
  // middle.
  (half_rise, half_fall) = (5 * @rise, 5 * @fall)
  width = if @width is some(given) { eighths_per_ns * given } else { eighths_per_ns * @period / 2 }
  fall_middle = half_rise + width
  points: List<Point> = [
    Point.at(0, @low),
    Point { eighths: try Eighths.of(2 * half_rise), level: @high },
    Point { eighths: try Eighths.of(fall_middle - half_fall), level: @high },
    Point { eighths: try Eighths.of(fall_middle + half_fall), level: @low },
    Point.at(@period, @low),
  ]
  if is_one_period(points) { :lines(Lines { points }) } else { none }
}

pub fn Shape.level(self, time: Time) -> Microvolts {
  match self {
    :lines(lines) => lines.level(time)
    :sine(sine) => sine.level(time)
  }
}

// Whether the shape turns at this level after the gap's start, and no later than its end.
pub spec fn Shape.turns_at(self, level: Int, gap: Gap) -> Bool {
  match self {
    :lines(lines) => any point in lines.points {
      point.level == level and recurs(point.eighths, lines.period(), 8 * gap.from, 8 * gap.to)
    }
    :sine(sine) => {
      (period, from, to) = (4 * sine.period, 4 * gap.from, 4 * gap.to)
      (level == sine.high and recurs(sine.period, period, from, to))
        or (level == sine.low and recurs(3 * sine.period, period, from, to))
    }
  }
}

// Whether something that's at `phase` in each period happens after `from`, and no later than `to`.
spec fn recurs(phase: Int, period: Int, from: Int, to: Int) -> Bool {
  any cycle in 0..=to { from < cycle * period + phase <= to }
}

// Whether the shape has this level at an end of the gap, or where it turns between them.
pub spec fn Shape.touches(self, level: Int, gap: Gap) -> Bool {
  level == @level(gap.from) or level == @level(gap.to) or @turns_at(level, gap)
}

// Whether every level in its description is within these.
pub spec fn Shape.is_within(self, low: Int, high: Int) -> Bool {
  match self {
    :lines(lines) => every point in lines.points { low <= point.level <= high }
    :sine(sine) => low <= sine.low and sine.high <= high
  }
}

// Returns the lowest and highest levels in the gap. Each is at an end, or where the shape turns.
pub fn Shape.extremes(self, gap: Gap) -> (Microvolts, Microvolts) {
  claim result.0 <= @level(gap.to) <= result.1
  claim @touches(result.0, gap) and @touches(result.1, gap)
  claim every level: Int {
    if @touches(level, gap) { result.0 <= level <= result.1 }
  }

  // No moment between the ends is higher or lower. The prover can't follow `sin`, so for a sine
  // that's tested.
  claim if self is :lines(_) {
    every time in gap.from..=gap.to { result.0 <= @level(time) <= result.1 }
  } by {
    if self is :lines(lines) {
      prove every time in gap.from..=gap.to { result.0 <= @level(time) <= result.1 } by {
        (before, after) = neighbors(lines, gap, time)
        prove @touches(before, gap) and @touches(after, gap)
      }
    }
  }

  (start, end) = (@level(gap.from), @level(gap.to))
  var lowest: Microvolts = min(start, end), highest: Microvolts = max(start, end)
  match self {
    :lines(lines) => {
      period = lines.period()
      phase = lines.phase(gap.from)
      for done, point in lines.points {
        invariant @touches(lowest, gap) and @touches(highest, gap)
        invariant lowest <= min(start, end) and max(start, end) <= highest
        invariant every each in lines.points[..done] {
          if recurs(each.eighths, period, 8 * gap.from, 8 * gap.to) {
            lowest <= each.level <= highest
          }
        }

        proof next_recurrence(point.eighths, period, 8 * gap.from, 8 * gap.to)
        if time_until(point.eighths, phase, period).ceil_div(eighths_per_ns) <= gap.to - gap.from {
          lowest = min(lowest, point.level)
          highest = max(highest, point.level)
        }
      }
    }
    :sine(sine) => {
      if sine.passes_quarter(1, gap) { highest = sine.high }
      if sine.passes_quarter(3, gap) { lowest = sine.low }
    }
  }

  (lowest, highest)
}

// How long it is after `phase` that a repeating signal is next at `target`.
fn time_until(target: Size, phase: Size, period: Size) -> Int {
  if target > phase { target - phase } else { target - phase + period }
}

fn Lines.period(self) -> Eighths { @points[@points.size - 1].eighths }

fn Lines.phase(self, time: Time) -> Eighths { Int(eighths_per_ns * i128(time) % @period()) }

fn Lines.level(self, time: Time) -> Microvolts {
  phase = @phase(time)
  next = @points.partition_point(point => point.eighths <= phase)
  from = @points[next - 1]
  to = @points[next]
  climb = i128(to.level - from.level) * (phase - from.eighths) / (to.eighths - from.eighths)
  from.level + Int(climb)
}

// It starts at its middle, on the way up.
fn Sine.level(self, time: Time) -> Microvolts {
  swing = @high - @low
  height = (1.0 + (tau * F64(time % @period) / F64(@period)).sin()) / 2.0
  @low + (height * F64(swing)).round().to_int_clamped(0, swing)
}

// This counts in quarters of a nanosecond, so that a crest is at a whole number.
fn Sine.passes_quarter(self, quarter: u8, gap: Gap) -> Bool {
  proved require quarter <= 4
  claim result == recurs(quarter * @period, 4 * @period, 4 * gap.from, 4 * gap.to)

  proof next_recurrence(quarter * @period, 4 * @period, 4 * gap.from, 4 * gap.to)
  wait = time_until(quarter * @period, 4 * (gap.from % @period), 4 * @period)
  wait.ceil_div(4) <= gap.to - gap.from
}
