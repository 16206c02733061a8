import ./shape { Lines, Point, Shape, Sine }
import ./signal { Glitches }

fn trips(signal: Signal, from: Size, to: Size) -> Bool {
  require from <= to

  var input = Input { signal, relay: :connected(:low) }
  input.sample(Gap { from, to }) is :off
}

test "exactly 5 V is safe, either way" {
  sign = each(1, -1)
  expect not trips(Signal { seed: 0, shape: shape.dc(sign * 5_000_000) }, 0, 10)
  expect trips(Signal { seed: 0, shape: shape.dc(sign * 5_000_001) }, 0, 10)
}

test "noise counts toward an overload" {
  signal = Signal { seed: 0, shape: shape.dc(4_999_000), noise: 100_000 }
  for to in 0..50 {
    expect trips(signal, 0, to) == (signal.voltage(to) > 5_000_000)
  }
}

// Each of these is over 5 V for only part of its period.
fn spiky_signals() -> List<Signal> {
  spike: List<Point> = [
    Point.at(0, 0),
    Point.at(7, 0),
    Point.at(8, -6_000_000),
    Point.at(9, 0),
    Point.at(13, 0),
  ]
  [
    Signal { seed: 0, shape: :lines(Lines { points: spike }) },
    Signal { seed: 0, shape: :sine(Sine { low: 0, high: 5_000_001, period: 12 }) },
    Signal { seed: 0, shape: :sine(Sine { low: -5_000_001, high: 0, period: 12 }) },
    Signal { seed: 0, glitches: Glitches { spacing: 9, width: 1, height: 6_000_000 } },
    Signal { seed: 1, glitches: Glitches { spacing: 11, width: 3, height: -6_000_000 } },
  ]
}

test "it trips just when some nanosecond between two samples is over the limit" {
  signal = spiky_signals()[each(0..5)]
  for from in 0..60 {
    var is_over = false
    for to in from..from + 40 {
      is_over = is_over or signal.voltage(to).abs() > 5_000_000
      expect trips(signal, from, to) == is_over
    }
  }
}

test "a glitch that holds a signal under the limit from one sample to the next keeps it safe" {
  (sign, width) = (each(1, -1), each(6..=10))
  glitches = Glitches { spacing: 10, width, height: -sign * 2_000_000 }
  signal = Signal { seed: 0, shape: shape.dc(sign * 6_000_000), glitches }
  for from in 0..200 {
    var is_over = false
    for to in from..from + 35 {
      is_over = is_over or signal.voltage(to).abs() > 5_000_000
      expect trips(signal, from, to) == is_over
    }
  }
}

type Small = Int where 1 <= it <= 20

test "no voltage is outside a gap's extremes" (
  corners: List<(Small, i16)>,
  spacing: Small,
  height: i16,
  from: u8,
  length: Small,
) {
  var points: List<Point> = [Point.at(0, 0)], time = 1
  for (step, level) in corners.first_items(8) {
    time += step - 1
    points.push(Point.at(time, level))
  }

  points.push(Point.at(time, 0))
  glitches = Glitches { spacing, width: 1, height }
  signal = Signal { seed: 0, shape: Shape.lines(Lines { points }), glitches }
  gap = Gap { from, to: Int(from) + length }
  (lowest, highest) = signal.extremes(gap)
  for moment in gap.from..=gap.to { expect lowest <= signal.voltage(moment) <= highest }
}
