fn levels(shape: Shape, times: [Time]) -> List<Int> { times.map(time => Int(shape.level(time))) }

expect levels(dc(-7), [0, 1, 1 << 62]) == [-7, -7, -7]

test "a sine starts at its middle, and repeats" {
  sine = Shape.sine(Sine { low: -1000, high: 3000, period: 12 })
  expect levels(sine, [0, 1, 3, 6, 9, 12, 15]) == [1000, 2000, 3000, 1000, -1000, 1000, 3000]
}

test "a pulse has the width, rise and fall that were asked for" {
  pulse = Pulse { low: 0, high: 1000, period: 1000, width: 300, rise: 80, fall: 160 }
  shape = pulse.shape() else panic("it fits")
  expect levels(shape, [10, 90]) == [100, 900]
  expect levels(shape, [50, 350]) == [500, 500]
  expect levels(shape, [270, 430]) == [900, 100]
}

test "a pulse with no rise or fall jumps" {
  shape = Pulse { low: 0, high: 9, period: 4, width: 2 }.shape() else panic("it fits")
  expect levels(shape, [0, 1, 2, 3, 4]) == [9, 9, 0, 0, 9]
}

expect Pulse { low: 0, high: 9, period: 100, width: 101 }.shape() is none
expect Pulse { low: 0, high: 9, period: 100, width: 10, rise: 40 }.shape() is none

test "the longest and tallest ramp is exact" {
  start = Point.at(0, -100_000_000)
  end = Point.at(100_000_000_000, 100_000_000)
  expect Shape.lines(Lines { points: [start, end] }).level(75_000_000_000) == 50_000_000
}

type Length = Int where 0 <= it <= 300

test "a sine's extremes are those of its every nanosecond, or else its crest or trough" (
  low: Microvolts,
  high: Microvolts,
  long_period: Period,
  quarter: u8,
  lead: Length,
  length: Length,
) {
  for period in [long_period, 1 + long_period % 1000] {
    sine = Sine { low: min(low, high), high: max(low, high), period }

    // The gap starts near a quarter of the period, so that it's often around a turn.
    from = max(quarter * period / 4 - lead, 0)
    (lowest, highest) = Shape.sine(sine).extremes(Gap { from, to: from + length })
    moments = List.filled_by(length + 1, i => Int(sine.level(from + i)))
    [least, .., most] = (moments + moments).sorted() else panic("there's a moment")

    // This is how far the sine can be from a turn that's within half a nanosecond.
    slack = 1 + 3 * (sine.high - sine.low) / period / period
    expect lowest == least or (lowest == sine.low and least - lowest <= slack)
    expect highest == most or (highest == sine.high and highest - most <= slack)
  }
}
