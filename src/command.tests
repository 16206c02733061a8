import ./shape { Pulse, Sine }

// Returns what the client is told about a bad line.
fn complaint(line: Str) -> Text {
  _ = parse(line) catch e { return e.message }
  "nothing"
}

expect parse("SIGNAL 2 DC -1V") == :change(:shape(:two, shape.dc(-1_000_000)))

expect parse("SIGNAL 1 SINE period=1us high=2mV")
  == :change(:shape(:one, :sine(Sine { low: 0, high: 2000, period: 1000 })))

test "a pulse is square unless it has a width, and falls as fast as it rises" {
  pulse = Pulse { low: 0, high: 1_000_000, period: 1000, width: 500, rise: 8, fall: 8 }
  expected = pulse.shape() else panic("it fits")
  expect parse("SIGNAL 1 PULSE high=1 period=1us rise=8ns") == :change(:shape(:one, expected))
}

test "a signal that makes no sense is refused" {
  expect complaint("SIGNAL 1 SAW") == "the shape must be DC, SINE, PULSE or POINTS"
  expect complaint("SIGNAL 1 SINE high=1") == "period is missing"
  expect complaint("SIGNAL 1 SINE high=1 period=0") == "period can't be 0"
  expect complaint("SIGNAL 1 SINE high=-1 period=1") == "low can't be above high"
  expect complaint("SIGNAL 1 SINE high=1 period=1 rise=1ns") == "rise doesn't apply here"
  expect complaint("SIGNAL 1 PULSE high=1 period=1 width=2").ends_with("don't fit in the period")
  expect complaint("NOISE 1 -1mV") == "the noise can't be negative"
  expect complaint("GLITCH 1 every=1us width=2us height=1") == "width can't be more than every"
  expect complaint("SIGNAL 1 POINTS 0:0 1") == "a point is written time:volts"
  expect complaint("SIGNAL 1 POINTS 0:0{" 1:1".repeat(99)}") == "nothing"
  expect complaint("SIGNAL 1 POINTS 0:0{" 1:1".repeat(100)}") == "a signal may have 100 points"
}

test "points have to run from 0 to the period" {
  points = each("", "0:0", "0:0 0:1", "1:0 2:1", "0:0 2:1 1:0")
  expect complaint("SIGNAL 1 POINTS {points}").starts_with("the points must be in order")
}

test "a capture has to fit in the memory" {
  expect complaint("ARM NOW before=50000 after=49999") == "nothing"
  expect complaint("ARM NOW before=50000 after=50000").starts_with("the memory holds 100000")
  expect complaint("ARM NOW before={Int.max_value()} after=1").starts_with("the memory holds")
  expect complaint("ARM NOW before=-1 after=5") == "before and after can't be negative"
  expect complaint("ARM NOW before=1") == "after is missing"
}

test "a trigger that makes no sense is refused" {
  expect complaint("ARM WIDTH 1 POSITIVE level=1") == "longer or shorter is missing"
  expect complaint("ARM RUNT 1 POSITIVE level=1 full=1").starts_with("full must be past level")
  expect complaint("ARM RUNT 1 NEGATIVE level=1 full=2").starts_with("full must be past level")
  expect complaint("ARM EDGE 1 RISING level=1 hysteresis=-1") == "hysteresis can't be negative"
  expect complaint("ARM EDGE 1 RISING level=1 full=2 before=0 after=0") == "full doesn't apply here"
}
