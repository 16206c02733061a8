// Which acquisitions an id can name, as they expire and the server restarts.
import server/scenarios { close, kill, move_clock, send_sigterm, start }
import ../main { acquire, ask, begin, set_up, with_server }

fn expect_unknown(id: Int) {
  for line in ["STATUS {id}", "FETCH {id} 1", "MEASURE {id} 1 MEAN", "ABORT {id}"] {
    expect ask(line) == "ERR unknown no acquisition has that id"
  }
}

// Starts the server again, once it has stopped. The next line goes on a new connection.
fn start_again() {
  close("script")
  start([])
}

test "the last 16 acquisitions are kept" with scenarios {
  with_server(() => {
    id = acquire("ARM NOW before=0 after=0")
    for later in 1..=16 { expect acquire("ARM NOW before=0 after=0") == id + later }

    expect ask("STATUS {id}") == "ERR expired only the last 16 acquisitions are kept"
    expect ask("STATUS {id + 1}").starts_with("OK done")
    for other in [0, id - 1, id + 17] { expect ask("STATUS {other}").starts_with("ERR unknown") }
  })
}

test "an id from before a restart names nobody else's acquisition" with scenarios {
  with_server(() => {
    set_up(["SIGNAL 1 DC 1V"])
    earlier = acquire("ARM NOW before=0 after=9")
    kill()
    start_again()

    set_up(["SIGNAL 1 DC 2V"])
    id = begin("ARM EDGE 1 RISING level=3V before=0 after=9")
    expect_unknown(earlier)
    expect ask("STATUS {id}") == "OK waiting"
  })
}

// Enough for some to expire.
type Arms = Int where 1 <= it <= 20

// A run of the server, how it ends, and how far the date moves before the next.
data Run { arms: Arms, is_killed: Bool, clock_ms: i8 }

test "no run knows another's ids, however many it gives and whenever it starts" (runs: [Run; 3])
    with scenarios {
  set_time_limit(120s)
  with_server(() => {
    var earlier = List<Int>()
    for run in runs {
      var ids = List<Int>()
      for count in 0..run.arms {
        id = begin("ARM EDGE 1 RISING level=3V before=0 after=0")
        ids.push(id)
        expect id == ids[0] + count and 0 < id < 1 << 53 and not earlier.has(id)
        expect ask("ABORT {id}") == "OK aborted requested"
      }

      for id in earlier.first_items(1) + earlier.last_items(1) { expect_unknown(id) }
      earlier.extend(ids)
      if run.is_killed { kill() } else { send_sigterm() }
      move_clock(1ms * run.clock_ms)
      start_again()
    }
  })
}
