// Brief spikes, which are left out of times and frequencies.
import server/scenarios
import ../main { acquire, acquire_points, ask, is_about, set_up, with_server }

test "a tall spike is left out of times, but not out of the maximum" with scenarios {
  with_server(() => {
    spiked = "0:0 50ns:1 400ns:1 400ns:3 420ns:3 420ns:1 500ns:1 550ns:0"
    set_up(["INTERVAL 5ns", "SIGNAL 1 POINTS {spiked} 1us:0 1050ns:1 1500ns:1 1550ns:0 2us:0"])
    id = acquire("ARM EDGE 1 RISING level=2V before=300 after=300")
    for window in ["", "from=50 to=300", "from=0", "to=0"] {
      expect is_about(ask("MEASURE {id} 1 RISE {window}"), 40e-9)
      expect is_about(ask("MEASURE {id} 1 FALL {window}"), 40e-9)
    }

    expect ask("MEASURE {id} 1 MAX") == "OK 3"
  })
}

test "a clock keeps its times and its frequency under glitches" with scenarios {
  set_time_limit(120s)
  (height, noise) = (each("1.2V", "2V", "3.5V", "-2V"), each("0V", "10mV"))

  // The noise alone can move each end of an edge by half a nanosecond, and the levels a little.
  error = if noise == "0V" { 0.02 } else { 0.04 }
  with_server(() => {
    set_up(["INTERVAL 5ns", "SIGNAL 1 PULSE high=1V period=1us rise=40ns", "NOISE 1 {noise}"])
    set_up(["GLITCH 1 every=5us width=20ns height={height}"])
    var frequencies = 0
    for _ in 0..100 {
      id = acquire("ARM EDGE 1 RISING level=0.5V before=1000 after=1000")
      for kind in ["RISE", "FALL"] { expect is_about(ask("MEASURE {id} 1 {kind}"), 40e-9, error) }

      frequency = ask("MEASURE {id} 1 FREQUENCY")
      expect is_about(frequency, 1e6) or frequency == "INVALID irregular"
      if frequency.starts_with("OK") { frequencies += 1 }
    }

    expect frequencies >= 95
  })
}

test "a sine keeps its time in a capture that ends on a glitch above its crest" with scenarios {
  with_server(() => {
    set_up(["INTERVAL 5ns", "SIGNAL 1 SINE high=3V period=1us"])
    set_up(["GLITCH 1 every=5us width=20ns height=1.2V"])
    for _ in 0..40 {
      id = acquire("ARM EDGE 1 RISING level=3.05V before=1000 after=0")
      expect is_about(ask("MEASURE {id} 1 RISE"), 295e-9)
    }
  })
}

test "narrow pulses and overshoot aren't spikes" with scenarios {
  (wave, trigger, frequency) = each(
    ("PULSE high=3.3V period=10us width=100ns rise=40ns", "1.6V before=5000 after=5000", 1e5),
    ("POINTS 0:0 50ns:1 65ns:1.3 80ns:1 500ns:1 550ns:0 1us:0", "0.5V before=1000 after=1000", 1e6),
  )
  with_server(() => {
    set_up(["INTERVAL 5ns", "SIGNAL 1 {wave}"])
    id = acquire("ARM EDGE 1 RISING level={trigger}")
    expect is_about(ask("MEASURE {id} 1 RISE"), 40e-9)
    expect is_about(ask("MEASURE {id} 1 FREQUENCY"), frequency)
  })
}

test "narrow pulses on a line that slopes by nearly 20 steps are taken for spikes" with scenarios {
  (dip, frequency) = each(("-75mV", "OK 250000"), ("-95mV", "INVALID too_small"))
  with_server(() => {
    id = acquire_points("0:0 50ns:3.3 150ns:3.3 200ns:{dip} 4us:0")
    expect ask("MEASURE {id} 1 FREQUENCY") == frequency
  })
}

test "a spike on one line of a pair is left out of the pair's times" with scenarios {
  spike = "300ns:1.5 300ns:-2 320ns:-2 320ns:1.5"
  with_server(() => {
    set_up([
      "INTERVAL 5ns",
      "SIGNAL 1 POINTS 0:2.5 50ns:3.5 500ns:3.5 550ns:2.5 1us:2.5",
      "SIGNAL 2 POINTS 0:2.5 50ns:1.5 {spike} 500ns:1.5 550ns:2.5 1us:2.5",
    ])
    id = acquire("ARM EDGE 2 FALLING level=0 before=500 after=500")
    expect ask("MEASURE {id} 1-2 MAX") == "OK 5.5"
    for source in ["1-2", "2-1"] {
      for kind in ["RISE", "FALL"] { expect is_about(ask("MEASURE {id} {source} {kind}"), 40e-9) }
      expect is_about(ask("MEASURE {id} {source} FREQUENCY"), 1e6)
    }
  })
}

test "a brief spike on a small triangle isn't timed in its place" with scenarios {
  (spike, trigger, kind, expected, error) = each(
    (
      "480ns:0 480ns:-0.2 520ns:-0.2 520ns:0 3us:0",
      "FALLING level=-0.1 before=50 after=550",
      "FREQUENCY",
      1e6,
      0.01,
    ),
    (
      "1360ns:0 1360ns:0.12 1400ns:0.12 1400ns:0 6us:0",
      "RISING level=0.06 before=250 after=250",
      "RISE",
      400e-9,
      0.1,
    ),
  )
  with_server(() => {
    set_up(["INTERVAL 10ns", "SIGNAL 1 POINTS 0:0 500ns:0.12 1us:0", "SIGNAL 2 POINTS 0:0 {spike}"])
    id = acquire("ARM EDGE 2 {trigger}")
    reply = ask("MEASURE {id} 1-2 {kind}")
    expect reply.starts_with("INVALID") or is_about(reply, expected, error)
    expect is_about(ask("MEASURE {id} 1 FREQUENCY"), 1e6, error: 0.01)
    expect is_about(ask("MEASURE {id} 1 RISE"), 400e-9, error: 0.1)
  })
}
