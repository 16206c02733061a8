// Each channel's signal, and the protection of its 50 Ω input.
import server/scenarios { wait }
import ../main { acquire, ask, begin, fetch, set_up, with_server }

test "each channel has its own noise and glitches, which outlast a new shape" with scenarios {
  (own, other) = each((1, 2), (2, 1))
  with_server(() => {
    set_up(["GLITCH {own} every=1ms width=1ms height=1V", "SIGNAL {own} DC 2V"])
    id = acquire("ARM NOW before=0 after=2")
    expect fetch("{id} {own}") == "3,3,3" and fetch("{id} {other}") == "0,0,0"

    set_up(["GLITCH {own} OFF", "NOISE {own} 1V", "SIGNAL {own} DC 0V"])
    noisy = acquire("ARM NOW before=0 after=2")
    expect fetch("{noisy} {own}") != "0,0,0" and fetch("{noisy} {other}") == "0,0,0"

    set_up(["NOISE {other} 1V"])
    both = acquire("ARM NOW before=0 after=2")
    expect fetch("{both} 1") != fetch("{both} 2")
  })
}

test "an overloaded 50 ohm input stays disconnected until it's reconnected" with scenarios {
  with_server(() => {
    set_up(["INPUT 1 50", "SIGNAL 1 DC 12V", "SIGNAL 2 DC 12V"])
    wait(1ms)
    set_up(["SIGNAL 1 DC 1V"])
    expect ask("INPUT 1") == "OK disconnected" and ask("INPUT 2") == "OK 1M"
    id = acquire("ARM NOW before=1 after=0")
    expect fetch("{id} 1") == "off,off"
    expect ask("ARM EDGE 1 RISING level=1 before=0 after=0").ends_with("is disconnected")

    expect ask("MEASURE {id} 1 MEAN") == "INVALID disconnected"

    set_up(["INPUT 1 50", "INPUT 2 50"])
    expect fetch("{acquire("ARM NOW before=1 after=0")} 1") == "1,1"
    expect ask("INPUT 1") == "OK 50" and ask("INPUT 2") == "OK disconnected"

    set_up(["INPUT 2 1M"])
    wait(1ms)
    expect ask("INPUT 2") == "OK 1M"
  })
}

test "a spike between samples disconnects the input, which doesn't pass for an edge"
    with scenarios {
  with_server(() => {
    set_up(["INTERVAL 1ms", "INPUT 1 50", "SIGNAL 1 DC 3V"])
    id = begin("ARM EDGE 1 FALLING level=1 before=0 after=0")
    wait(10ms)
    set_up(["GLITCH 1 every=100ms width=1ns height=3V"])
    wait(200ms)
    expect ask("STATUS {id}") == "OK aborted overload"
  })
}

test "an overload after the trigger leaves a whole capture, which shows it" with scenarios {
  with_server(() => {
    set_up(["INTERVAL 1ms", "INPUT 1 50"])
    id = begin("ARM EDGE 1 RISING level=1 before=1 after=500")
    for level in ["2V", "9V"] {
      wait(20ms)
      set_up(["SIGNAL 1 DC {level}"])
    }

    wait(600ms)
    expect fetch("{id} 1 to=1") == "0,2,2" and fetch("{id} 1 from=499") == "off,off"
  })
}
