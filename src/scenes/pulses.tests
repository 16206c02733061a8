// The times of pulses that are tall, that overshoot, or that leave a line which shifts.
import server/scenarios
import ../main { acquire, ask, is_about, set_up, with_server }

// One tall pulse and three usual ones, 1 us apart and with 40 ns edges. The heights are in volts,
// and the width is in nanoseconds.
fn set_up_tall_pulse(tall: Int = 3, usual: Int = 2, width: Int = 500) {
  var line = "SIGNAL 1 POINTS 0:0"
  for i, volts in [tall, usual, usual, usual] {
    end = 1000 * i + width
    line.add(" {i}050ns:{volts} {end}ns:{volts} {end + 50}ns:0 {i + 1}us:0")
  }

  set_up(["INTERVAL 5ns", line])
}

// Active-low strobes with 80 ns edges, on a line that idles at 3.3 V and at `other` by turns.
fn set_up_strobes(other: Str) {
  first = "0:3.3 4us:3.3 4100ns:0 4500ns:0 4600ns:{other}"
  second = "9us:{other} 9100ns:0 9500ns:0 9600ns:3.3 10us:3.3"
  set_up(["INTERVAL 1ns", "SIGNAL 1 POINTS {first} {second}"])
}

test "a tall pulse's edges are only timed in a window that shows it alone" with scenarios {
  with_server(() => {
    set_up_tall_pulse()
    id = acquire("ARM EDGE 1 RISING level=2.5V before=1000 after=1000")
    for kind in ["RISE", "FALL"] {
      expect ask("MEASURE {id} 1 {kind}") == "INVALID irregular"
      expect is_about(ask("MEASURE {id} 1 {kind} from=-60 to=150"), 40e-9)
      expect is_about(ask("MEASURE {id} 1 {kind} from=150 to=750"), 40e-9)
    }

    expect is_about(ask("MEASURE {id} 1 FREQUENCY"), 1e6)
    usual = acquire("ARM RUNT 1 POSITIVE level=1V full=2.5V before=1000 after=1000")
    expect is_about(ask("MEASURE {usual} 1 FALL"), 40e-9)
  })
}

test "a noisy pulse that stays below the base is tall too" with scenarios {
  with_server(() => {
    set_up_tall_pulse(tall: -3, usual: -2)
    set_up(["NOISE 1 20mV"])
    id = acquire("ARM EDGE 1 FALLING level=-2.5V hysteresis=0.1V before=1000 after=1000")
    for kind in ["RISE", "FALL"] { expect ask("MEASURE {id} 1 {kind}") == "INVALID irregular" }
  })
}

test "a pulse that's over twice as tall as the others isn't timed from their top" with scenarios {
  with_server(() => {
    set_up_tall_pulse(tall: 5, width: 700)
    id = acquire("ARM EDGE 1 RISING level=2.5V before=1000 after=1000")
    for kind in ["RISE", "FALL"] { expect ask("MEASURE {id} 1 {kind}") == "INVALID irregular" }
  })
}

test "a tall pulse in a difference is only timed in a window that shows it alone" with scenarios {
  with_server(() => {
    set_up_tall_pulse()
    set_up(["SIGNAL 2 DC 1.5"])
    id = acquire("ARM EDGE 1 RISING level=2.5V before=1000 after=1000")
    for source in ["1-2", "2-1"] {
      for kind in ["RISE", "FALL"] {
        expect ask("MEASURE {id} {source} {kind}") == "INVALID irregular"
        expect is_about(ask("MEASURE {id} {source} {kind} from=-60 to=150"), 40e-9)
      }
    }
  })
}

test "overshoot that settles doesn't make a pulse tall" with scenarios {
  with_server(() => {
    ringing = "0:0 50ns:1 75ns:1.5 100ns:0.8 125ns:1.1 150ns:1 500ns:1 550ns:0 1us:0"
    set_up(["INTERVAL 5ns", "SIGNAL 1 POINTS {ringing}"])
    id = acquire("ARM EDGE 1 RISING level=0.5V before=1000 after=1000")
    for kind in ["RISE", "FALL"] { expect is_about(ask("MEASURE {id} 1 {kind}"), 40e-9) }
  })
}

test "overshoot of more than the swing is irregular, even if it settles" with scenarios {
  (arm, rest) = ("ARM EDGE 1 RISING level=0.5 before=5000 after=5000", "2us:1 2050ns:0 4us:0")
  with_server(() => {
    set_up(["INTERVAL 1ns", "SIGNAL 1 POINTS 0:0 125ns:2.5 175ns:1 {rest}"])
    id = acquire(arm)
    expect ask("MEASURE {id} 1 RISE") == "INVALID irregular"
    expect is_about(ask("MEASURE {id} 1 FALL"), 40e-9, error: 0.01)
    expect is_about(ask("MEASURE {id} 1 FREQUENCY"), 250e3, error: 0.01)

    set_up(["SIGNAL 1 POINTS 0:0 90ns:1.8 140ns:1 {rest}"])
    expect is_about(ask("MEASURE {acquire(arm)} 1 RISE"), 40e-9, error: 0.01)
  })
}

test "a sliver of a strobe's edge isn't timed, where the line's idle level shifts" with scenarios {
  with_server(() => {
    set_up_strobes("3.15")

    // The two segments are triggered by one strobe each.
    id = acquire("ARM EDGE 1 RISING level=1.5 before=10000 after=10000 segments=2")
    for segment in [1, 2] {
      for kind in ["RISE", "FALL"] {
        request = "MEASURE {id} 1 {kind} segment={segment}"
        reply = ask(request)
        expect reply == "INVALID irregular" or is_about(reply, 80e-9, error: 0.1)
        expect is_about(ask("{request} from=-1000 to=1000"), 80e-9, error: 0.1)
      }
    }
  })
}

test "strobes are timed if the line shifts by too little to be a signal itself" with scenarios {
  with_server(() => {
    set_up_strobes("3.25")
    id = acquire("ARM EDGE 1 RISING level=1.5 before=10000 after=10000 segments=2")
    for segment in [1, 2] {
      for kind in ["RISE", "FALL"] {
        expect is_about(ask("MEASURE {id} 1 {kind} segment={segment}"), 80e-9, error: 0.1)
      }
    }
  })
}
