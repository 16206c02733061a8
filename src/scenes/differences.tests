// One channel minus the other.
import server/scenarios
import ../main { acquire, acquire_overlapping, ask, begin, fetch, is_about, set_up, with_server }
import ../units

fn fetch_microvolts(request: Str) -> List<Int> {
  fetch(request).split(',').map(text => units.parse_volts(text) else panic("a sample is {text}"))
}

test "a difference is read either way round, with no need to ask before arming" with scenarios {
  with_server(() => {
    set_up(["SIGNAL 1 DC 3.5", "SIGNAL 2 DC 1.5"])
    id = acquire("ARM NOW before=1 after=1")
    expect ask("FETCH {id} 1-2") == "OK from=-1 count=3 interval=0.00001 samples=2,2,2"
    expect ask("FETCH {id} 2-1 from=0") == "OK from=0 count=2 interval=0.00001 samples=-2,-2"
    for kind in ["MIN", "MAX", "MEAN"] { expect ask("MEASURE {id} 1-2 {kind}") == "OK 2" }
    expect ask("MEASURE {id} 1-2 RISE") == "INVALID too_small"
  })
}

test "a difference of channels on different ranges isn't rounded again" with scenarios {
  with_server(() => {
    set_up(["RANGE 1 100mV center=12V", "RANGE 2 20V", "SIGNAL 1 DC 12.0123", "SIGNAL 2 DC 11.987"])
    id = acquire("ARM NOW before=0 after=1")
    expect fetch("{id} 1") == "12.0123,12.0123" and fetch("{id} 2") == "11.98,11.98"
    expect fetch("{id} 1-2") == "0.0323,0.0323"
    expect ask("MEASURE {id} 1-2 MEAN") == "OK 0.0323"
  })
}

test "a difference may be outside both ranges, as far as 400 V" with scenarios {
  with_server(() => {
    set_up(["RANGE 1 100V", "RANGE 2 100V", "SIGNAL 1 DC 90", "SIGNAL 2 DC -90"])
    id = acquire("ARM NOW before=0 after=1")
    expect fetch("{id} 1-2") == "180,180"
    expect ask("MEASURE {id} 2-1 MIN") == "OK -180"

    for (channel, volts) in [(1, 100), (2, -100)] {
      set_up([
        "RANGE {channel} 100V center={volts}",
        "SIGNAL {channel} DC {volts}",
        "GLITCH {channel} every=1s width=1s height={volts}",
      ])
    }

    widest = acquire("ARM NOW before=0 after=1")
    expect fetch("{widest} 1-2") == "400,400" and fetch("{widest} 2-1") == "-400,-400"
  })
}

test "each segment's difference is that of its own samples" with scenarios {
  with_server(() => {
    id = acquire_overlapping()
    for number in 1..=3 {
      one = fetch_microvolts("{id} 1 segment={number}")
      two = fetch_microvolts("{id} 2 segment={number}")
      expect fetch_microvolts("{id} 1-2 segment={number}")
        == List.filled_by(501, i => one[i] - two[i])
    }

    for options in ["", "segment=4"] {
      expect fetch("{id} 1-2 {options}") == "ERR argument give a segment from 1 to 3"
    }

    expect fetch("{id} 1-2 segment=1 to=251")
      == "ERR argument from and to must be in order, from -250 to 250"
  })
}

test "a difference can't be read before its capture is whole" with scenarios {
  with_server(() => {
    id = begin("ARM EDGE 1 RISING level=1V before=0 after=9")
    expect fetch("{id} 1-2") == "ERR unfinished the acquisition is still running"
    expect ask("ABORT {id}") == "OK aborted requested"
    expect fetch("{id} 1-2") == "ERR aborted the acquisition left no capture"
  })
}

test "a difference that's lowest where a channel is over its range has no minimum" with scenarios {
  with_server(() => {
    // 1-2 goes from 1 V to -4 V.
    set_up([
      "RANGE 2 20V",
      "SIGNAL 1 PULSE low=1 high=6 period=1ms",
      "SIGNAL 2 PULSE high=10 period=1ms",
    ])
    id = acquire("ARM EDGE 1 RISING level=2 before=1 after=1")
    expect fetch("{id} 1-2") == "1,over,over" and fetch("{id} 2-1") == "-1,under,under"
    expect ask("MEASURE {id} 1-2 MIN") == "INVALID clipped"
    expect ask("MEASURE {id} 2-1 MAX") == "INVALID clipped"
    expect ask("MEASURE {id} 1-2 MIN to=-1") == "OK 1"
    expect ask("MEASURE {id} 1 MIN") == "OK 1"
  })
}

test "two clipped channels don't cancel, and a disconnected one leaves a difference off"
    with scenarios {
  with_server(() => {
    set_up(["SIGNAL 1 DC 6", "SIGNAL 2 DC 7"])
    clipped = acquire("ARM NOW before=0 after=0")
    set_up(["INPUT 2 50"])
    overloaded = acquire("ARM NOW before=0 after=0")
    for source in ["1-2", "2-1"] {
      expect fetch("{clipped} {source}") == "over" and fetch("{overloaded} {source}") == "off"
      expect ask("MEASURE {clipped} {source} MEAN") == "INVALID clipped"
      expect ask("MEASURE {overloaded} {source} MEAN") == "INVALID disconnected"
    }
  })
}

test "a pair with one line late has edges of its own" with scenarios {
  with_server(() => {
    set_up([
      "INTERVAL 5ns",
      "SIGNAL 1 POINTS 0:2.5 100ns:3.5 1us:3.5 1100ns:2.5 2us:2.5",
      "SIGNAL 2 POINTS 0:2.5 100ns:2.5 200ns:1.5 1us:1.5 1100ns:2.5 2us:2.5",
    ])
    id = acquire("ARM EDGE 1 RISING level=3V before=1000 after=1000")
    expect fetch("{id} 1-2 from=-1 to=1") == "0.45,0.5,0.55"
    expect ask("MEASURE {id} 1-2 MIN") == "OK 0" and ask("MEASURE {id} 1-2 MAX") == "OK 2"
    for (request, expected) in [
      ("1-2 RISE", 160e-9),
      ("1-2 FALL", 80e-9),
      ("1-2 FREQUENCY", 500e3),
      ("2-1 RISE", 80e-9),
      ("2-1 FALL", 160e-9),
      ("1 RISE", 80e-9),
    ] {
      expect is_about(ask("MEASURE {id} {request}"), expected, error: 0.01)
    }
  })
}

test "a difference is too small to time under 20 of its capture's larger steps" with scenarios {
  with_server(() => {
    set_up(["RANGE 2 50V", "SIGNAL 1 PULSE high=0.9V period=1ms"])
    small = acquire("ARM NOW before=0 after=999")
    expect ask("MEASURE {small} 1 FREQUENCY") == "OK 1000"
    for range in ["50V", "5V"] {
      set_up(["RANGE 2 {range}"])
      for source in ["1-2", "2-1"] {
        expect ask("MEASURE {small} {source} FREQUENCY") == "INVALID too_small"
      }
    }

    set_up(["RANGE 2 50V", "SIGNAL 1 PULSE high=1.2V period=1ms"])
    large = acquire("ARM NOW before=0 after=999")
    for source in ["1", "1-2", "2-1"] {
      expect ask("MEASURE {large} {source} FREQUENCY") == "OK 1000"
    }
  })
}
