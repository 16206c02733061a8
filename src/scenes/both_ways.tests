// The times of pulses that go both ways from a line.
import server/scenarios
import ../main { acquire, acquire_points, ask, is_about, set_up, with_server }

test "the difference of a clock and a late one is timed from its line, whatever their heights"
    with scenarios {
  high = each("3.28", "3.2", "3.3")
  with_server(() => {
    set_up([
      "INTERVAL 1ns",
      "SIGNAL 1 POINTS 0:0 500ns:3.3 10us:3.3 10500ns:0 20us:0",
      "SIGNAL 2 POINTS 0:0 3us:0 3500ns:{high} 13us:{high} 13500ns:0 20us:0",
    ])
    id = acquire("ARM EDGE 1 RISING level=1.5 before=25000 after=25000")
    for source in ["1-2", "2-1"] {
      for kind in ["RISE", "FALL"] {
        expect is_about(ask("MEASURE {id} {source} {kind}"), 400e-9, error: 0.05)
      }

      expect is_about(ask("MEASURE {id} {source} FREQUENCY"), 50e3, error: 0.01)
    }
  })
}

test "the noise between pulses that go both ways isn't timed, and the pulses are" with scenarios {
  set_time_limit(120s)
  with_server(() => {
    set_up([
      "INTERVAL 5ns",
      "SIGNAL 1 POINTS 0:0 100ns:3.3 2us:3.3 2100ns:0 4us:0",
      "SIGNAL 2 POINTS 0:0 300ns:0 400ns:3.3 2300ns:3.3 2400ns:0 4us:0",
      "NOISE 1 10mV",
      "NOISE 2 10mV",
    ])
    wanted = [("RISE", 80e-9, 0.1), ("FALL", 80e-9, 0.1), ("FREQUENCY", 250e3, 0.01)]
    var refusals = [0, 0, 0]
    for _ in 0..200 {
      id = acquire("ARM EDGE 1 RISING level=1.5 hysteresis=0.2 before=2000 after=2000")
      for i, (kind, expected, error) in wanted {
        reply = ask("MEASURE {id} 1-2 {kind}")
        if reply.starts_with("INVALID") {
          refusals[i] += 1
        } else {
          expect is_about(reply, expected, error)
        }
      }
    }

    expect refusals.all(count => count <= 20)
  })
}

test "an edge that goes from tip to tip is irregular, and those that stop at the line are timed"
    with scenarios {
  (points, fall) = each(
    ("500ns:0 2us:0 2100ns:-2 2400ns:-2 2500ns:0", "OK 0.00000008"),
    ("600ns:-2 900ns:-2 1us:0", "INVALID irregular"),
  )
  with_server(() => {
    id = acquire_points("0:0 100ns:2 400ns:2 {points} 4us:0")
    expect ask("MEASURE {id} 1 RISE") == "OK 0.00000008"
    expect ask("MEASURE {id} 1 FALL") == fall
    expect ask("MEASURE {id} 1 FREQUENCY") == "OK 250000"
  })
}

test "narrow pulses both ways are spikes on a line that moves between them" with scenarios {
  up = "0:0 100ns:0.15 1us:0.15 1020ns:4 1060ns:4 1080ns:0.15 2us:0.15"
  down = "2100ns:0 3us:0 3020ns:-4 3060ns:-4 3080ns:0 4us:0"
  with_server(() => {
    id = acquire_points("{up} {down}")
    for kind in ["RISE", "FALL"] { expect ask("MEASURE {id} 1 {kind}") == "OK 0.00000008" }
    expect ask("MEASURE {id} 1 FREQUENCY") == "OK 250000"
  })
}
