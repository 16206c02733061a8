part of shape

proof fn recurs_in(cycle: Int, phase: Int, period: Int, from: Int, to: Int) {
  require 0 <= cycle, 0 <= phase, 1 <= period
  claim if from < cycle * period + phase <= to { recurs(phase, period, from, to) }
}

proof fn next_recurrence(phase: Int, period: Int, from: Int, to: Int) {
  require 0 <= phase <= period, 1 <= period, 0 <= from <= to

  spec skipped = if phase > from % period { 0 } else { 1 }
  claim recurs(phase, period, from, to) == (from - from % period + skipped * period + phase <= to)

  next = from / period + skipped
  recurs_in(next, phase, period, from, to)
}

spec fn ramp(from: Point, to: Point, phase: Int) -> Int {
  opaque

  if to.eighths <= from.eighths { return from.level }
  from.level + (to.level - from.level) * (phase - from.eighths) / (to.eighths - from.eighths)
}

proof fn ramp_never_turns(from: Point, to: Point, a: Int, b: Int, c: Int) {
  require from.eighths <= a <= b <= c <= to.eighths, from.eighths < to.eighths
  claim ramp(from, to, from.eighths) == from.level and ramp(from, to, to.eighths) == to.level
  claim min(ramp(from, to, a), ramp(from, to, c))
    <= ramp(from, to, b)
    <= max(ramp(from, to, a), ramp(from, to, c))
}

// The line that ends at the point `next` gives the level at any time that it spans.
proof fn level_is_on_line(lines: Lines, next: Int, cycle: Int, time: Time) {
  require 1 <= next < lines.points.size, cycle >= 0

  spec phase = 8 * time - cycle * lines.period()
  claim if lines.points[next - 1].eighths <= phase < lines.points[next].eighths {
    lines.level(time) == ramp(lines.points[next - 1], lines.points[next], phase)
  }

  prove every i in 0..lines.points.size {
    every j in i..lines.points.size { lines.points[i].eighths <= lines.points[j].eighths }
  }
}

// Returns the nearest levels that the lines touch in the gap, before and after the time.
spec fn neighbors(lines: Lines, gap: Gap, time: Time) -> (Int, Int) {
  require gap.from <= time <= gap.to
  claim Shape.lines(lines).touches(result.0, gap) and Shape.lines(lines).touches(result.1, gap)
  claim min(result.0, result.1) <= lines.level(time) <= max(result.0, result.1)

  period = lines.period()
  (cycle, phase) = (8 * time / period, 8 * time % period)
  next = lines.points.partition_point(point => point.eighths <= phase)
  (from, to) = (lines.points[next - 1], lines.points[next])
  first = max(from.eighths, 8 * gap.from - cycle * period)
  last = min(to.eighths, 8 * gap.to - cycle * period)
  proof ramp_never_turns(from, to, first, phase, last)
  proof level_is_on_line(lines, next, cycle, gap.from)
  proof level_is_on_line(lines, next, cycle, time)
  proof level_is_on_line(lines, next, cycle, gap.to)
  proof recurs_in(cycle, from.eighths, period, 8 * gap.from, 8 * gap.to)
  proof recurs_in(cycle, to.eighths, period, 8 * gap.from, 8 * gap.to)
  (ramp(from, to, first), ramp(from, to, last))
}
