part of shape

proof fn recurs_in(cycle: Int, phase: Int, period: Int, from: Int, to: Int) {
  require 0 <= cycle, 0 <= phase, 1 <= period
  claim if from < cycle * period + phase <= to { recurs(phase, period, from, to) }
}

proof fn next_recurrence(phase: Int, period: Int, from: Int, to: Int) {
  require 0 <= phase <= period, 1 <= period, 0 <= from <= to

  spec skipped = if phase > from % period { 0 } else { 1 }
  claim recurs(phase, period, from, to) == (from - from % period + skipped * period + phase <= to)

  next = from / period + skipped
  recurs_in(next, phase, period, from, to)
}

spec fn ramp(from: Point, to: Point, phase: Int) -> Int {
  opaque

  if to.time <= from.time { return from.level }
  from.level + (to.level - from.level) * (phase - from.time) / (to.time - from.time)
}

proof fn ramp_never_turns(from: Point, to: Point, a: Int, b: Int, c: Int) {
  require from.time <= a <= b <= c <= to.time, from.time < to.time
  claim ramp(from, to, from.time) == from.level and ramp(from, to, to.time) == to.level
  claim min(ramp(from, to, a), ramp(from, to, c))
    <= ramp(from, to, b)
    <= max(ramp(from, to, a), ramp(from, to, c))
}

// The line that ends at the point `next` gives the level at any time that it spans.
proof fn level_is_on_line(lines: Lines, next: Int, cycle: Int, time: Time) {
  require 1 <= next < lines.points.size, cycle >= 0

  spec phase = time - cycle * lines.period()
  claim if lines.points[next - 1].time <= phase < lines.points[next].time {
    lines.level(time) == ramp(lines.points[next - 1], lines.points[next], phase)
  }

  prove every i in 0..lines.points.size {
    every j in i..lines.points.size { lines.points[i].time <= lines.points[j].time }
  }
}

// Returns the nearest levels that the lines touch in the gap, before and after the time.
spec fn neighbors(lines: Lines, gap: Gap, time: Time) -> (Int, Int) {
  require gap.from <= time <= gap.to
  claim Shape.lines(lines).touches(result.0, gap) and Shape.lines(lines).touches(result.1, gap)
  claim min(result.0, result.1) <= lines.level(time) <= max(result.0, result.1)

  period = lines.period()
  (cycle, phase) = (time / period, time % period)
  next = lines.points.partition_point(point => point.time <= phase)
  (from, to) = (lines.points[next - 1], lines.points[next])
  first = max(from.time, gap.from - cycle * period)
  last = min(to.time, gap.to - cycle * period)
  proof ramp_never_turns(from, to, first, phase, last)
  proof level_is_on_line(lines, next, cycle, gap.from)
  proof level_is_on_line(lines, next, cycle, time)
  proof level_is_on_line(lines, next, cycle, gap.to)
  proof recurs_in(cycle, from.time, period, gap.from, gap.to)
  proof recurs_in(cycle, to.time, period, gap.from, gap.to)
  (ramp(from, to, first), ramp(from, to, last))
}
