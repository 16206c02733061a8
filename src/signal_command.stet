// Parses the commands that describe a channel's signal.
import ./arguments { Named, missing, refuse }
import ./shape { Lines, Period, Point, Pulse, Shape, Sine }
import ./signal { Glitches, Noise }
import ./units { Microvolts }

const max_points = 100

pub fn parse_shape(kind: Str, words: [Str]) -> Shape {
  match kind {
    "dc" => {
      [level] = words else refuse("usage: SIGNAL channel DC volts")
      shape.dc(arguments.volts("the level", level))
    }
    "sine" => arguments.read_named(words, read_sine)
    "pulse" => arguments.read_named(words, read_pulse)
    "points" => parse_points(words)
    else => refuse("the shape must be DC, SINE, PULSE or POINTS")
  }
}

fn read_sine(edit named: Named) -> Shape {
  (low, high) = read_levels(edit named)
  :sine(Sine { low, high, period: read_period(edit named, "period") })
}

fn read_pulse(edit named: Named) -> Shape {
  (low, high) = read_levels(edit named)
  period = read_period(edit named, "period")
  width = named.time("width")
  rise = named.time("rise") else 0
  fall = named.time("fall") else rise
  Pulse { low, high, period, width, rise, fall }.shape()
    else refuse("the edges and the width don't fit in the period")
}

fn read_levels(edit named: Named) -> (Microvolts, Microvolts) {
  low = named.volts("low") else 0
  high = named.volts("high") else missing("high")
  if low > high { refuse("low can't be above high") }
  (low, high)
}

fn read_period(edit named: Named, name: Str) -> Period {
  Period.of(named.time(name) else missing(name)) else refuse("{name} can't be 0")
}

fn parse_points(words: [Str]) -> Shape {
  if words.size > max_points { refuse("a signal may have {max_points} points") }
  points = words.map(word => parse_point(word))
  if not shape.is_one_period(points) {
    refuse("the points must be in order of time, from 0 to the period")
  }

  :lines(Lines { points })
}

fn parse_point(word: Str) -> Point {
  (time, rest) = word.cut(':')
  level = rest else refuse("a point is written time:volts")
  Point.at(arguments.time("a point's time", time), arguments.volts("a level", level))
}

pub fn parse_noise(peak: Str) -> Noise {
  Noise.of(arguments.volts("the noise", peak)) else refuse("the noise can't be negative")
}

pub fn parse_glitches(words: [Str]) -> Glitches? {
  if words is ["off"] { return none }
  arguments.read_named(words, read_glitches)
}

fn read_glitches(edit named: Named) -> Glitches {
  spacing = read_period(edit named, "every")
  width = read_period(edit named, "width")
  if width > spacing { refuse("width can't be more than every") }
  Glitches { spacing, width, height: named.volts("height") else missing("height") }
}
