// Measurements of clocks, sines and triangles, and of windows that can't be measured.
import server/scenarios
import ../main { acquire, ask, is_about, set_up, with_server }

test "a measurement is invalid unless its window leaves out the clipped samples" with scenarios {
  with_server(() => {
    set_up(["SIGNAL 1 PULSE low=1 high=8 period=1ms"])
    id = acquire("ARM EDGE 1 RISING level=2 before=10 after=10")
    expect ask("MEASURE {id} 1 MAX") == "INVALID clipped"
    expect ask("MEASURE {id} 1 MEAN to=0") == "INVALID clipped"
    expect ask("MEASURE {id} 1 MEAN to=-1") == "OK 1"
    expect ask("MEASURE {id} 1 MIN") == "OK 1"
    expect ask("MEASURE {id} 2 MAX") == "OK 0"
    expect ask("MEASURE {id} 1 COLOR").starts_with("ERR argument the kinds are MIN, MAX")
  })
}

test "a measurement uses its capture's interval and its channel's range" with scenarios {
  with_server(() => {
    wave = "PULSE high=50mV period=1us rise=40ns"
    set_up(["INTERVAL 5ns", "RANGE 2 100mV", "SIGNAL 1 {wave}", "SIGNAL 2 {wave}"])
    id = acquire("ARM NOW before=300 after=300")
    set_up(["INTERVAL 1ms", "RANGE 1 100mV", "RANGE 2 5V"])
    expect ask("MEASURE {id} 1 RISE") == "INVALID too_small"
    expect ask("MEASURE {id} 2 RISE") == "OK 0.00000004"
    expect ask("MEASURE {id} 2 FALL") == "OK 0.00000004"
    expect ask("MEASURE {id} 2 FREQUENCY") == "OK 1000000"
  })
}

test "a fast clock's edges and frequency are measured, unless it's clipped" with scenarios {
  with_server(() => {
    set_up(["INTERVAL 1ns", "SIGNAL 1 PULSE high=3 period=200ns rise=8ns fall=16ns"])
    arm = "ARM EDGE 1 RISING level=1.5 before=300 after=300"
    id = acquire(arm)
    expect ask("MEASURE {id} 1 RISE") == "OK 0.000000008"
    expect ask("MEASURE {id} 1 FALL") == "OK 0.000000016"
    expect ask("MEASURE {id} 1 FREQUENCY") == "OK 5000000"
    expect ask("MEASURE {id} 1 FREQUENCY from=0") == "INVALID no_edges"
    expect ask("MEASURE {id} 2 RISE") == "INVALID too_small"

    set_up(["RANGE 1 2V"])
    clipped = acquire(arm)
    for kind in ["RISE", "FALL", "FREQUENCY"] {
      expect ask("MEASURE {clipped} 1 {kind}") == "INVALID clipped"
    }
  })
}

test "a pulse's edges take the time that was asked for, though their ramps aren't whole nanoseconds"
    with scenarios {
  with_server(() => {
    set_up(["INTERVAL 1ns", "SIGNAL 1 PULSE high=3.5V period=1us rise=10ns fall=7ns"])
    id = acquire("ARM EDGE 1 RISING level=1.5 before=300 after=1000")
    expect is_about(ask("MEASURE {id} 1 RISE"), 10e-9)
    expect is_about(ask("MEASURE {id} 1 FALL"), 7e-9)
  })
}

test "of two different edges, the one that's timed is the nearest to the trigger" with scenarios {
  with_server(() => {
    fast = "0:0 50ns:1 500ns:1 550ns:0"
    slow = "1us:0 1100ns:1 1700ns:1 1800ns:0 2us:0"
    set_up(["INTERVAL 5ns", "SIGNAL 1 POINTS {fast} {slow}"])

    // This fires as the wider pulse falls, which is just before the fast one rises.
    id = acquire("ARM WIDTH 1 POSITIVE level=0.5 longer=600ns before=200 after=200")
    expect ask("MEASURE {id} 1 RISE") == "OK 0.00000004"
    expect ask("MEASURE {id} 1 FALL") == "OK 0.00000008"
    expect ask("MEASURE {id} 1 RISE to=0") == "OK 0.00000008"
    expect ask("MEASURE {id} 1 FALL from=20") == "OK 0.00000004"
  })
}

test "half an edge isn't timed, with or without noise" with scenarios {
  (kind, trigger) = each(
    ("RISE", "RISING level=1.6V before=0 after=50"),
    ("RISE", "RISING level=1.6V before=50 after=0"),
    ("FALL", "FALLING level=1.7V before=0 after=50"),
  )
  with_server(() => {
    set_up(["INTERVAL 5ns", "SIGNAL 1 PULSE high=3.3V period=1us rise=40ns"])
    expect ask("MEASURE {acquire("ARM EDGE 1 {trigger}")} 1 {kind}") == "INVALID no_edges"

    set_up(["NOISE 1 20mV"])
    for _ in 0..100 {
      id = acquire("ARM EDGE 1 {trigger} hysteresis=0.1V")
      expect ask("MEASURE {id} 1 {kind}") == "INVALID no_edges"
    }
  })
}

test "an edge that the window cuts is passed over for the next" with scenarios {
  with_server(() => {
    set_up(["INTERVAL 5ns", "SIGNAL 1 PULSE high=3.3V period=1us rise=40ns"])
    id = acquire("ARM EDGE 1 RISING level=1.6V before=20 after=20")
    expect is_about(ask("MEASURE {id} 1 RISE"), 40e-9)
    expect ask("MEASURE {id} 1 RISE from=0") == "INVALID no_edges"
    expect ask("MEASURE {id} 1 RISE from=-2 to=2") == "INVALID no_edges"

    longer = acquire("ARM EDGE 1 RISING level=1.6V before=0 after=300")
    expect is_about(ask("MEASURE {longer} 1 RISE"), 40e-9)
  })
}

test "a sine and a triangle are measured, but not from the middle of an edge" with scenarios {
  (wave, level, rise) = each(
    ("SINE high=3.3V period=1us", "1.6V", 295e-9),
    ("POINTS 0:0 500ns:1 1us:0", "0.5V", 400e-9),
  )
  with_server(() => {
    set_up(["INTERVAL 5ns", "SIGNAL 1 {wave}"])
    id = acquire("ARM EDGE 1 RISING level={level} before=1000 after=1000")
    expect is_about(ask("MEASURE {id} 1 RISE"), rise)
    expect is_about(ask("MEASURE {id} 1 FREQUENCY"), 1e6)
    expect ask("MEASURE {id} 1 RISE from=-20 to=20") == "INVALID no_edges"
  })
}

test "a sine or a triangle that's sampled at the same places in each cycle is timed to its peaks"
    with scenarios {
  (wave, time) = each(("SINE high=3.3V period=100us", 29.5e-6), ("POINTS 0:0 40us:4 80us:0", 32e-6))
  with_server(() => {
    set_up(["SIGNAL 1 {wave}"])
    id = acquire("ARM NOW before=0 after=200")
    for to in 191..=200 {
      for kind in ["RISE", "FALL"] { expect is_about(ask("MEASURE {id} 1 {kind} to={to}"), time) }
    }
  })
}

test "a square wave with eight or more samples a cycle has a frequency" with scenarios {
  (period, frequency) = each(("100us", 10_000.0), ("80us", 12_500.0), ("150us", 6666.67))
  with_server(() => {
    set_up(["SIGNAL 1 PULSE high=3.3V period={period}"])
    id = acquire("ARM NOW before=0 after=2000")
    expect is_about(ask("MEASURE {id} 1 FREQUENCY"), frequency)
    expect ask("MEASURE {id} 1 RISE") == "INVALID unresolved"
  })
}

test "noise has no times and no frequency" with scenarios {
  with_server(() => {
    set_up(["NOISE 1 500mV"])
    id = acquire("ARM NOW before=0 after=2000")
    for kind in ["RISE", "FALL", "FREQUENCY"] {
      expect ask("MEASURE {id} 1 {kind}") == "INVALID unresolved"
    }
  })
}
