fn due(interval: Interval, times: [Duration]) -> List<Int> {
  start = Clock.monotonic()
  var pace = Pace.new(start)
  times.map(time => pace.take_due(start + time, interval))
}

test "time that's too short for a sample counts toward the next" {
  expect due(1_000_000, [400us, 800us, 1200us, 3ms]) == [0, 0, 1, 2]
}

test "short intervals run in slow motion" { expect due(each(1, 3999, 4000), [10ms]) == [2500] }

test "a stall isn't made up for" { expect due(1_000_000, [1h, 1h + 2ms]) == [50, 2] }
