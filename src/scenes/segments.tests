// Acquisitions that catch several events.
import tasks
import server/scenarios { wait }
import ../main {
  acquire, acquire_overlapping, ask, ask_as, begin, fetch, is_about, set_up, step_to, with_server,
}

test "each runt of a burst gets a segment and a time" with scenarios {
  with_server(() => {
    runts = "1us:0 1us:1 1050ns:1 1050ns:0 2us:0 2us:1.5 2050ns:1.5 2050ns:0"
    set_up(["INTERVAL 10ns", "SIGNAL 1 POINTS 0:0 {runts} 4us:0 4us:2 4050ns:2 4050ns:0 10us:0"])

    // In slow motion the signal repeats every 4 ms, so the waits move the ARM around in it.
    for delay in 0..8 {
      wait(1ms * delay)
      id = acquire("ARM RUNT 1 POSITIVE level=0.8V full=2.5V before=20 after=20 segments=4")
      peaks = [1, 2, 3, 4].map(number => ask("MEASURE {id} 1 MAX segment={number}")).join(", ")
      times = match peaks {
        "OK 1, OK 1.5, OK 2, OK 1" => "0,0.000001,0.000003,0.00001"
        "OK 1.5, OK 2, OK 1, OK 1.5" => "0,0.000002,0.000009,0.00001"
        "OK 2, OK 1, OK 1.5, OK 2" => "0,0.000007,0.000008,0.00001"
        else => panic("the peaks were {peaks}")
      }

      expect ask("SEGMENTS {id}") == "OK count=4 of=4 times={times}"
    }
  })
}

test "an edge at every other sample fills a thousand segments" with scenarios {
  with_server(() => {
    set_up(["INTERVAL 10ns", "SIGNAL 1 PULSE high=1V period=20ns"])
    id = acquire("ARM EDGE 1 RISING level=0.5V before=49 after=50 segments=1000")
    times = List.filled_by(1000, i => "0.{(20 * i).zero_pad(9)}".without_trailing_zeros())
    expect ask("SEGMENTS {id}") == "OK count=1000 of=1000 times={times.join(",")}"
    expect fetch("{id} 1 segment=1000") == "0,1{",0,1".repeat(49)}"
  })
}

test "segments that overlap are each whole, and share their samples" with scenarios {
  with_server(() => {
    id = acquire_overlapping()
    expect ask("SEGMENTS {id}") == "OK count=3 of=3 times=0,0.000001,0.000002"
    for segment in 1..=3 {
      expect ask("FETCH {id} 1 segment={segment}").starts_with("OK from=-250 count=501 ")
      expect is_about(ask("MEASURE {id} 1 RISE segment={segment}"), 80e-9, 0.05)
      expect is_about(ask("MEASURE {id} 1 FREQUENCY segment={segment}"), 1e6, 0.05)
    }

    for channel in [1, 2] {
      common = fetch("{id} {channel} segment=2 from=-250 to=150")
      expect common.count(",") == 400
      expect fetch("{id} {channel} segment=1 from=-150 to=250") == common
    }

    expect fetch("{id} 1 segment=1 to=251").starts_with("ERR argument from and to")
  })
}

test "an event within the holdoff is passed over, and doesn't restart it" with scenarios {
  (holdoff, times) = each(("2us", "0,0.000002,0.000004"), ("2001ns", "0,0.000003,0.000006"))
  with_server(() => {
    id = acquire_overlapping("holdoff={holdoff}")
    expect ask("SEGMENTS {id}") == "OK count=3 of=3 times={times}"
  })
}

test "a pulse that begins in the holdoff counts if it fires after it" with scenarios {
  trigger = each("WIDTH 1 POSITIVE longer=400ns", "RUNT 1 POSITIVE full=2V")
  with_server(() => {
    set_up(["INTERVAL 10ns", "SIGNAL 1 PULSE high=1V period=1us"])
    id = acquire("ARM {trigger} level=0.5V before=0 after=0 segments=3 holdoff=1us")
    expect ask("SEGMENTS {id}") == "OK count=3 of=3 times=0,0.000001,0.000002"
  })
}

test "whole segments can be read while the rest are to come, and after an abort" with scenarios {
  with_server(() => {
    set_up(["INTERVAL 10ns"])
    id = begin("ARM EDGE 1 RISING level=0.5V before=5 after=5 segments=3")
    expect ask("SEGMENTS {id}") == "OK count=0 of=3 times="
    step_to([1, 0, 2])
    timeline = ask("SEGMENTS {id}")
    expect timeline.starts_with("OK count=2 of=3 times=0,")
    expect ask("STATUS {id}") == "OK waiting"
    expect ask("RANGE 1 2V").starts_with("ERR busy")

    for third in [
      "ERR unfinished the acquisition is still running",
      "ERR aborted the acquisition left no capture after segment 2",
    ] {
      expect ask("SEGMENTS {id}") == timeline
      expect ask("MEASURE {id} 1 MAX segment=1") == "OK 1"
      expect ask("MEASURE {id} 1 MAX segment=2") == "OK 2"
      expect ask("MEASURE {id} 1 MAX segment=3") == third
      for segment in ["segment=0", "segment=4", "segment={Int.min_value()}", ""] {
        expect ask("MEASURE {id} 1 MAX {segment}") == "ERR argument give a segment from 1 to 3"
      }

      expect ask("ABORT {id}") == "OK aborted requested"
    }
  })
}

test "a bad id is reported before a bad segment, and that before an unfinished one or its window"
    with scenarios {
  with_server(() => {
    id = begin("ARM EDGE 1 RISING level=1 before=1 after=1 segments=2")
    expect fetch("{id + 1} 1 segment=3 from=9") == "ERR unknown no acquisition has that id"
    expect fetch("{id} 1 segment=3 from=9") == "ERR argument give a segment from 1 to 2"
    expect fetch("{id} 1 segment=1 from=9") == "ERR unfinished the acquisition is still running"
  })
}

test "clipping in one segment doesn't spoil another" with scenarios {
  with_server(() => {
    id = begin("ARM EDGE 1 RISING level=1 before=1 after=1 segments=2")
    expect ask("STATUS {id}") == "OK waiting"
    step_to([6, 0, 2])
    expect ask("MEASURE {id} 1 MAX segment=1") == "INVALID clipped"
    expect ask("MEASURE {id} 1 MAX segment=2") == "OK 2"
    expect fetch("{id} 2-1 segment=1") == "0,under,under"
  })
}

test "an abort drops the segments that are still filling" with scenarios {
  with_server(() => {
    set_up(["INTERVAL 1ms"])
    id = begin("ARM EDGE 1 RISING level=0.5V before=0 after=40000 segments=2")
    step_to([1])
    expect ask("STATUS {id}") == "OK waiting"
    step_to([0, 1])
    expect ask("STATUS {id}") == "OK triggered"
    expect ask("ABORT {id}") == "OK aborted requested"
    expect ask("SEGMENTS {id}") == "OK count=0 of=2 times="
    expect fetch("{id} 1 segment=1") == "ERR aborted the acquisition left no capture"
  })
}

test "an abort doesn't change what other clients are reading" with scenarios {
  with_server(() => {
    set_up(["INTERVAL 1ms"])
    id = begin("ARM EDGE 1 RISING level=0.5V before=1 after=2000 segments=3")
    step_to([1, 0])
    wait(2s)
    step_to([2])
    lines = ["FETCH {id} 1 segment=1 to=1", "ABORT {id}", "SEGMENTS {id}"]
    replies = simulate(only: [], () => tasks.map_index(3, i => ask_as("client-{i}", lines[i])))
    expect replies == [
      "OK from=-1 count=3 interval=0.001 samples=0,1,1",
      "OK aborted requested",
      "OK count=1 of=3 times=0",
    ]
  })
}

test "a segment that has triggered runs to its end after an overload" with scenarios {
  (asked, ending, second) =
    each((3, "aborted overload", "ERR aborted"), (1, "done", "ERR argument"))
  with_server(() => {
    set_up(["INTERVAL 1ms", "INPUT 1 50"])
    id = begin("ARM EDGE 1 RISING level=0.5V before=2 after=2000 segments={asked}")
    step_to([1, 6])
    expect ask("STATUS {id}") == "OK triggered"
    expect ask("INPUT 1 50").starts_with("ERR busy")
    wait(2s)
    expect ask("STATUS {id}").starts_with("OK {ending}")
    expect ask("SEGMENTS {id}") == "OK count=1 of={asked} times=0"

    samples = fetch("{id} 1 segment=1")
    ones = samples.count("1")
    expect ones > 0 and samples == "0,0{",1".repeat(ones)}{",off".repeat(2001 - ones)}"
    expect ask("MEASURE {id} 1 MAX segment=1") == "INVALID disconnected"
    expect fetch("{id} 1 segment=2").starts_with(second)
  })
}

test "an abort after an overload still drops the segments that are filling" with scenarios {
  with_server(() => {
    set_up(["INTERVAL 1ms", "INPUT 1 50"])
    id = begin("ARM EDGE 1 RISING level=1 before=0 after=20000 segments=2")
    expect ask("STATUS {id}") == "OK waiting"
    step_to([2, 6])
    expect ask("STATUS {id}") == "OK triggered"
    expect ask("ABORT {id}") == "OK aborted requested"
    expect ask("SEGMENTS {id}") == "OK count=0 of=2 times="
    expect ask("INPUT 1") == "OK disconnected"
  })
}

test "an acquisition counts once among the 16, however many segments it has" with scenarios {
  with_server(() => {
    id = acquire_overlapping()
    segments = [1, 2, 3].map(number => fetch("{id} 1 segment={number}"))
    for _ in 0..15 {
      single = acquire("ARM NOW before=0 after=9")
      expect ask("SEGMENTS {single}") == "OK count=1 of=1 times=0"
      expect fetch("{single} 1").count(",") == 9
      expect ask("FETCH {single} 1 segment=1") == ask("FETCH {single} 1")
    }

    expect [1, 2, 3].map(number => fetch("{id} 1 segment={number}")) == segments
    _ = acquire("ARM NOW before=0 after=9")
    expect ask("SEGMENTS {id}").starts_with("ERR expired")
    expect ask("SEGMENTS {id + 17}").starts_with("ERR unknown")
    for number in 1..=3 {
      expect fetch("{id} 1 segment={number}").starts_with("ERR expired")
    }
  })
}
