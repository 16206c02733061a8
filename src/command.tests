import ./shape { Pulse, Sine }

// Returns what the client is told about a bad line.
fn complaint(line: Str) -> Text {
  _ = parse(line) catch e { return e.message }
  "nothing"
}

expect parse("SIGNAL 2 DC -1V") == :change(:shape(:two, shape.dc(-1_000_000)))

expect parse("SIGNAL 1 SINE period=1us high=2mV")
  == :change(:shape(:one, :sine(Sine { low: 0, high: 2000, period: 1000 })))

test "a pulse is square unless it has a width, and falls as fast as it rises" {
  pulse = Pulse { low: 0, high: 1_000_000, period: 1000, width: 500, rise: 8, fall: 8 }
  expected = pulse.shape() else panic("it fits")
  expect parse("SIGNAL 1 PULSE high=1 period=1us rise=8ns") == :change(:shape(:one, expected))
}

type Brief = Int where 0 <= it <= 60

// How far along an edge is, from 0 to 1, at this time after its middle.
fn edge_progress(since_middle: F64, from_10_to_90: Int) -> F64 {
  if from_10_to_90 == 0 {
    return if since_middle >= 0.0 { 1.0 } else { 0.0 }
  }

  (0.5 + 0.8 * since_middle / F64(from_10_to_90)).clamp(0.0, 1.0)
}

test "any pulse that fits has its width, rise and fall exactly, and any other is refused" (
  rise: Brief,
  fall: Brief,
  width: Brief?,
  spare: Brief,
) {
  period = 1 + rise + fall + spare
  var line = "SIGNAL 1 PULSE high=1 period={period}ns rise={rise}ns fall={fall}ns"
  if width is some(given) { line.add(" width={given}ns") }

  // A whole edge takes a quarter more than its time, and half of it is on each side of its middle.
  high_time = width.map(given => F64(given)) else F64(period) / 2.0
  if 0.625 * F64(rise + fall) > min(high_time, F64(period) - high_time) {
    expect complaint(line).ends_with("don't fit in the period")
    return
  }

  :change(:shape(_, made)) = (parse(line) else panic("it's a command")) else panic("it's a signal")
  for time in 0..2 * period {
    since_rise = F64(time % period) - 0.625 * F64(rise)
    height = edge_progress(since_rise, rise) - edge_progress(since_rise - high_time, fall)
    expect (F64(made.level(time)) - 1e6 * height).abs() <= 1.001
  }
}

test "a signal that makes no sense is refused" {
  expect complaint("SIGNAL 1 SAW") == "the shape must be DC, SINE, PULSE or POINTS"
  expect complaint("SIGNAL 1 SINE high=1") == "period is missing"
  expect complaint("SIGNAL 1 SINE high=1 period=0") == "period can't be 0"
  expect complaint("SIGNAL 1 SINE high=-1 period=1") == "low can't be above high"
  expect complaint("SIGNAL 1 SINE high=1 period=1 rise=1ns") == "rise doesn't apply here"
  expect complaint("SIGNAL 1 PULSE high=1 period=1 width=2").ends_with("don't fit in the period")
  expect complaint("NOISE 1 -1mV") == "the noise can't be negative"
  expect complaint("GLITCH 1 every=1us width=2us height=1") == "width can't be more than every"
  expect complaint("SIGNAL 1 POINTS 0:0 1") == "a point is written time:volts"
  expect complaint("SIGNAL 1 POINTS 0:0{" 1:1".repeat(99)}") == "nothing"
  expect complaint("SIGNAL 1 POINTS 0:0{" 1:1".repeat(100)}") == "a signal may have 100 points"
}

test "points have to run from 0 to the period" {
  points = each("", "0:0", "0:0 0:1", "1:0 2:1", "0:0 2:1 1:0")
  expect complaint("SIGNAL 1 POINTS {points}").starts_with("the points must be in order")
}

test "a capture has to fit in the memory" {
  expect complaint("ARM NOW before=50000 after=49999") == "nothing"
  expect complaint("ARM NOW before=50000 after=50000").starts_with("the memory holds 100000")
  expect complaint("ARM NOW before={Int.max_value()} after=1").starts_with("the memory holds")
  expect complaint("ARM NOW before=-1 after=5") == "before and after can't be negative"
  expect complaint("ARM NOW before=1") == "after is missing"
}

test "a trigger that makes no sense is refused" {
  expect complaint("ARM WIDTH 1 POSITIVE level=1") == "longer or shorter is missing"
  expect complaint("ARM RUNT 1 POSITIVE level=1 full=1").starts_with("full must be past level")
  expect complaint("ARM RUNT 1 NEGATIVE level=1 full=2").starts_with("full must be past level")
  expect complaint("ARM EDGE 1 RISING level=1 hysteresis=-1") == "hysteresis can't be negative"
  expect complaint("ARM EDGE 1 RISING level=1 full=2 before=0 after=0") == "full doesn't apply here"
}

test "the segments have to fit in the memory together" {
  arm =
    "ARM {each("EDGE 1 RISING", "WIDTH 1 POSITIVE longer=1us", "RUNT 1 POSITIVE full=2")} level=1"
  expect complaint("{arm} before=49 after=50 segments=1000") == "nothing"
  expect complaint("{arm} before=49 after=51 segments=1000").starts_with("the memory holds 100000")
  expect complaint("{arm} before=0 after=9090 segments=11").starts_with("the memory holds 100000")
  for count in [-1, 0, 1001, Int.max_value()] {
    expect complaint("{arm} before=0 after=0 segments={count}") == "segments must be from 1 to 1000"
  }
}

expect complaint("ARM NOW before=0 after=9 segments=2") == "segments doesn't apply here"
expect complaint("ARM NOW before=0 after=9 segments=1") == "segments doesn't apply here"
expect complaint("ARM NOW before=0 after=9 holdoff=0") == "holdoff doesn't apply here"

expect complaint("ARM EDGE 1 RISING level=1 before=0 after=0 holdoff=-1ns")
  .starts_with("holdoff must")

expect complaint("FETCH 1 1 segment=1.5") == "segment must be a whole number"
expect complaint("FETCH 1") == "usage: FETCH id channel [segment=] [from=] [to=]"
expect complaint("MEASURE 1 1") == "usage: MEASURE id channel kind [segment=] [from=] [to=]"

test "only FETCH and MEASURE take a difference, and only as 1-2 or 2-1" {
  for bad in ["3", "1-1", "2-2", "1-3", "1+2", "-1", "1-", "01-2", "1-2-1", "1−2"] {
    expect complaint("FETCH 1 {bad}") == "the channel must be 1, 2, 1-2 or 2-1"
    expect complaint("MEASURE 1 {bad} MIN") == "the channel must be 1, 2, 1-2 or 2-1"
  }

  expect complaint("FETCH 1 1 - 2") == "expected name=value, and not -"
  expect complaint("MEASURE 1 1 - 2 MIN") == "expected name=value, and not 2"

  difference = each("1-2", "2-1")
  for line in [
    "RANGE {difference} 5V",
    "SIGNAL {difference} DC 1",
    "NOISE {difference} 1",
    "GLITCH {difference} OFF",
    "INPUT {difference}",
    "INPUT {difference} 50",
    "ARM EDGE {difference} RISING level=1V before=0 after=9",
  ] {
    expect complaint(line) == "the channel must be 1 or 2"
  }
}
