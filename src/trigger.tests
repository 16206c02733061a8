// Returns the positions at which the trigger fires.
fn firings(trigger: Trigger, samples: [Sample]) -> List<Int> {
  // The range is centered on `full`, so that it isn't rounded.
  range = Range { center: if trigger.event is :runt(full) { full } else { 0 } }
  settings = Settings { interval: 10, ranges: [range, range] }
  var detector = Detector.new(trigger, settings), positions = List<Int>()
  for position, sample in samples {
    if detector.watch(sample) { positions.push(position) }
  }

  positions
}

fn volts(readings: [i32]) -> List<Sample> { readings.map(reading => Sample.volts(reading)) }

const rising: Trigger = Trigger { channel: :one, polarity: :positive, level: 5, event: :edge }
const falling: Trigger = Trigger { ..rising, polarity: :negative }

expect firings(rising, volts([0, 4, 5, 9, 0, 9])) == [2, 5]
expect firings(falling, volts([9, 6, 5, 0, 9, 0])) == [2, 5]
expect firings(rising, [:under, :over, :over, :volts(0), :over]) == [1, 4]
expect firings(falling, [:under, :over, :under]) == [2]

test "a signal that starts past the level has had no edge" {
  expect firings(rising, volts([9, 9, 5, 9])).is_empty()
}

test "hysteresis keeps noise on a falling edge from passing for a rising one" {
  noisy_fall = volts([9, 6, 4, 5, 3, 6, 0, 0, 9])
  expect firings(rising, noisy_fall) == [3, 5, 8]
  expect firings(Trigger { ..rising, hysteresis: 2 }, noisy_fall) == [8]
}

test "a runt is a pulse that came back without reaching full height" {
  runt = Trigger { ..rising, event: :runt(8) }
  expect firings(runt, volts([6, 0, 7, 0, 6, 8, 6, 0, 4, 0, 7])) == [3]
  expect firings(runt, [:volts(0), :over, :volts(0)]).is_empty()
  expect firings(Trigger { ..falling, event: :runt(1) }, volts([9, 1, 9, 2, 9])) == [4]
}

test "a width's limits are exclusive" {
  pulses = volts([0, 9, 0, 9, 9, 0, 9, 9, 9, 0])  // These last 10, 20 and 30 ns.
  narrow = Trigger { ..rising, event: :width(WidthLimits { shorter_than: 20 }) }
  wide = Trigger { ..rising, event: :width(WidthLimits { longer_than: 20 }) }
  expect firings(narrow, pulses) == [2]
  expect firings(wide, pulses) == [9]
}

expect not WidthLimits { shorter_than: 10 }.can_be_met(10)
expect WidthLimits { shorter_than: 11 }.can_be_met(10)
expect not WidthLimits { longer_than: 20, shorter_than: 30 }.can_be_met(10)
expect WidthLimits { longer_than: 19, shorter_than: 21 }.can_be_met(10)

// What README.md says of a positive trigger at level 2 with a hysteresis of 1, found by looking
// back from each sample.
fn model_fires(event: Event, levels: [i32], at: Int) -> Bool {
  rest = levels[..at].find_last_where(level => level < 1) else return false
  since = levels[rest + 1..at]
  first = since.find_where(level => level >= 2) else return event is :edge and levels[at] >= 2
  last = since.find_last_where(level => level >= 2) else panic("the first is one")
  levels[at] < 1 and match event {
    :edge => false
    :runt(full) => since.all(level => level < full)
    :width(limits) => limits.longer_than < 10 * (last - first + 1) < (limits.shorter_than else 999)
  }
}

test "every short signal fires where the model does, either way up" {
  limits = WidthLimits { longer_than: 10, shorter_than: 40 }
  (event, mirrored): (Event, Event) =
    each((:edge, :edge), (:runt(3), :runt(-3)), (:width(limits), :width(limits)))
  up = Trigger { ..rising, level: 2, hysteresis: 1, event }
  down = Trigger { ..falling, level: -2, hysteresis: 1, event: mirrored }
  for digits in 0..4.pow(7) {
    levels = List.filled_by(7, i => i32((digits >> (2 * i)) & 3))
    expected = List.filled_by(7, i => i).filter(at => model_fires(event, levels, at))
    expect firings(up, volts(levels)) == expected
    expect firings(down, volts(levels.map(level => -level))) == expected
  }
}

test "the level and its hysteresis have to be in the range" {
  range = Range { reach: 10_000, center: 0 }
  expect Trigger { ..rising, level: -9000, hysteresis: 1000 }.fits(range)
  expect not Trigger { ..rising, level: -9000, hysteresis: 1001 }.fits(range)
  expect not Trigger { ..falling, level: 9000, hysteresis: 1001 }.fits(range)
  expect not Trigger { ..rising, event: :runt(10_001) }.fits(range)
  expect not Trigger { ..rising, level: 10_001, hysteresis: 1000 }.fits(range)
}
