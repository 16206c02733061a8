// How an acquisition runs and ends, and what its capture holds.
import tasks
import server/scenarios { close, wait, write_bytes }
import ../main { acquire, ask, ask_as, begin, fetch, id_in, set_up, step_to, with_server }

test "an acquisition takes as long as its samples do" with scenarios {
  with_server(() => {
    expect ask("INTERVAL 1ms") == "OK"
    id = begin("ARM NOW before=1000 after=2000")
    wait(500ms)
    expect ask("STATUS {id}") == "OK filling"
    wait(2s)
    expect ask("STATUS {id}") == "OK triggered"
    wait(600ms)
    expect ask("STATUS {id}").starts_with("OK done before=1000 after=2000 interval=0.001 range1=5")
  })
}

test "an acquisition outlives the connection that armed it" with scenarios {
  with_server(() => {
    id = begin("ARM EDGE 1 POSITIVE level=1 before=1 after=1")
    expect ask("STATUS {id}") == "OK waiting"
    close("script")

    expect ask("STATUS {id}") == "OK waiting"
    step_to([2])
    expect ask("STATUS {id}").starts_with("OK done")
    expect ask("FETCH {id} 1") == "OK from=-1 count=3 interval=0.00001 samples=0,2,2"
  })
}

test "nobody can change the settings until the acquisition has ended" with scenarios {
  with_server(() => {
    id = begin("ARM NOW before=99999 after=0")
    for line in ["RANGE 2 1V", "INTERVAL 1ms", "INPUT 1 50", "ARM NOW before=0 after=0"] {
      expect ask_as("other", line) == "ERR busy acquisition {id} is running"
    }

    expect ask_as("other", "SIGNAL 1 DC 1V") == "OK"
    expect ask_as("other", "ABORT {id}") == "OK aborted requested"
    expect ask("STATUS {id}") == "OK aborted requested"
    expect ask_as("other", "RANGE 2 1V") == "OK"
  })
}

test "of clients that arm at once, just one succeeds" with scenarios {
  with_server(() => {
    expect ask("INTERVAL 1ms") == "OK"
    replies = simulate(
      only: [],
      () => tasks.map_index(3, i => ask_as("client-{i}", "ARM NOW before=99999 after=0")),
    )
    id = id_in(replies.sorted()[2])
    busy = "ERR busy acquisition {id} is running"
    expect replies.sorted() == [busy, busy, "OK {id}"]
  })
}

test "a late abort harms neither its capture nor the next acquisition" with scenarios {
  with_server(() => {
    id = begin("ARM NOW before=0 after=0")
    wait(1ms)
    expect begin("ARM NOW before=99999 after=0") == id + 1
    expect ask("ABORT {id}").starts_with("OK done")
    expect ask("ABORT {id + 2}") == "ERR unknown no acquisition has that id"
    expect ask("STATUS {id + 1}") == "OK filling"
  })
}

test "a script that reads too early isn't given the previous capture" with scenarios {
  with_server(() => {
    id = acquire("ARM NOW before=0 after=0")
    expect begin("ARM NOW before=0 after=99999") == id + 1
    expect fetch("{id + 1} 1") == "ERR unfinished the acquisition is still running"
    expect ask("ABORT {id + 1}") == "OK aborted requested"
    expect fetch("{id + 1} 1") == "ERR aborted the acquisition left no capture"
  })
}

test "samples that were due before an ARM aren't in its capture" with scenarios {
  with_server(() => {
    first = acquire("ARM NOW before=0 after=0")

    // Each pair arrives at one instant, and the waits put it anywhere between the sampler's turns.
    for id in first + 1..=first + 10 {
      wait(1ms * (id - first))
      reply = write_bytes("script", "ARM NOW before=1 after=0\nSTATUS {id}\n", 1s)
      expect reply.bytes() == "OK {id}\nOK filling\n"
    }
  })
}

test "a capture holds consecutive samples, and a window picks some by position" with scenarios {
  with_server(() => {
    set_up(["INTERVAL 1ms", "SIGNAL 2 POINTS 0:0 1:5"])  // This climbs 5 mV with each sample.
    id = acquire("ARM NOW before=2 after=3")
    expect ask("FETCH {id} 1") == "OK from=-2 count=6 interval=0.001 samples=0,0,0,0,0,0"

    ramp = fetch("{id} 2").split(',').list()
    millivolts = ramp.map(text => ((text.to_float() else panic("a number")) * 1000.0).round())
    expect millivolts == List.filled_by(6, i => millivolts[0] + 5.0 * F64(i))
    expect fetch("{id} 2 from=0 to=0") == ramp[2]
    expect fetch("{id} 2 to=-1") == ramp[..2].join(",")
    for window in ["from=-3", "to=4", "from=1 to=0"] {
      expect fetch("{id} 2 {window}") == "ERR argument from and to must be in order, from -2 to 3"
    }
  })
}

test "a capture outlasts new settings, and clipped samples have no voltage" with scenarios {
  with_server(() => {
    set_up(["SIGNAL 1 DC 6V", "SIGNAL 2 DC -6V"])
    clipped = acquire("ARM NOW before=1 after=0")
    set_up(["RANGE 1 10V", "INTERVAL 1ms"])
    whole = acquire("ARM NOW before=1 after=0")
    expect ask("FETCH {clipped} 1") == "OK from=-1 count=2 interval=0.00001 samples=over,over"
    expect fetch("{clipped} 2") == "under,under"
    expect fetch("{whole} 1") == "6,6"
  })
}
