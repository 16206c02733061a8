// Returns the positions at which the trigger fires.
fn firings(trigger: Trigger, samples: [Sample]) -> List<Int> {
  var detector = Detector.new(trigger), positions = List<Int>()
  for position, sample in samples {
    if detector.watch(sample) { positions.push(position) }
  }

  positions
}

fn volts(readings: [i32]) -> List<Sample> { readings.map(reading => Sample.volts(reading)) }

const rising: Trigger = Trigger { channel: :one, polarity: :positive, level: 5, event: :edge }
const falling: Trigger = Trigger { ..rising, polarity: :negative }

expect firings(rising, volts([0, 4, 5, 9, 0, 9])) == [2, 5]
expect firings(falling, volts([9, 6, 5, 0, 9, 0])) == [2, 5]
expect firings(rising, [:under, :over, :over, :volts(0), :over]) == [1, 4]
expect firings(falling, [:under, :over, :under]) == [2]

test "a signal that starts past the level has had no edge" {
  expect firings(rising, volts([9, 9, 5, 9])).is_empty()
}

test "hysteresis keeps noise on a falling edge from passing for a rising one" {
  noisy_fall = volts([9, 6, 4, 5, 3, 6, 0, 0, 9])
  expect firings(rising, noisy_fall) == [3, 5, 8]
  expect firings(Trigger { ..rising, hysteresis: 2 }, noisy_fall) == [8]
}

test "the level and its hysteresis have to be in the range" {
  range = Range { reach: 10_000, center: 0 }
  expect Trigger { ..rising, level: -9000, hysteresis: 1000 }.fits(range)
  expect not Trigger { ..rising, level: -9000, hysteresis: 1001 }.fits(range)
  expect not Trigger { ..falling, level: 9000, hysteresis: 1001 }.fits(range)
  expect not Trigger { ..rising, level: 10_001, hysteresis: 1000 }.fits(range)
}
