// These tests run the real main on a simulated network and clock.
import tasks
import server/scenarios {
  checkpoint, close, kill, move_clock, send_sigterm, start, wait, write_bytes, write_bytes_until,
}
import ./units

fn with_server(scenario: fn()) {
  scenarios.run(main, settings: ["--listen", "127.0.0.1:8090"], scenario)
}

// Sends a line on the named connection, which stays open, and returns the line that answers it.
fn ask_as(client: Str, line: Str) -> Text {
  reply = write_bytes_until(client, "{line}\n", 1s, so_far => so_far.bytes().ends_with("\n"))
  reply.bytes().utf8_lossy().trim_end()
}

fn ask(line: Str) -> Text { ask_as("script", line) }

fn set_up(lines: [Str]) {
  for line in lines { expect ask(line) == "OK" }
}

// Returns the id in an ARM's reply.
fn id_in(reply: Str) -> Int {
  reply.trim_prefix("OK ").to_int() else panic("ARM got {reply}")
}

fn begin(arm: Str) -> Int { id_in(ask(arm)) }

// Arms the scope, polls until it's done, and returns the acquisition's id.
fn acquire(arm: Str) -> Int {
  id = begin(arm)
  for _ in 0..100 {
    wait(20ms)
    if ask("STATUS {id}").starts_with("OK done") { return id }
  }

  panic("{arm} didn't finish: {id}")
}

// Returns just the samples of a FETCH's reply.
fn fetch(request: Str) -> Text {
  reply = ask("FETCH {request}")
  reply.cut_text("samples=").1 else reply
}

// Whether a reply is a number that's close to the expected one.
fn is_about(reply: Str, expected: F64, error: F64 = 0.02) -> Bool {
  reply.strip_prefix("OK ")?.to_float() is some(number) and (number / expected - 1.0).abs() <= error
}

test "clients share the settings" with scenarios {
  with_server(() => {
    expect ask("SETTINGS").starts_with("OK interval=0.00001")
    expect ask("\r\ninterval 2US\r") == "OK"
    expect ask_as("other", "SETTINGS").starts_with("OK interval=0.000002")
  })
}

test "each channel has its own range" with scenarios {
  with_server(() => {
    expect ask("RANGE 2 200mV center=-1.5") == "OK"
    expect ask("SETTINGS").contains("range1=5 center1=0")
    expect ask("SETTINGS").contains("range2=0.2 center2=-1.5")
  })
}

test "a bad argument changes nothing, and leaves the connection open" with scenarios {
  with_server(() => {
    settings = ask("SETTINGS")
    expect ask("INTERVAL 2ms") == "ERR argument the interval must be from 1ns to 1ms"
    expect ask("INTERVAL") == "ERR argument usage: INTERVAL time"
    expect ask("RANGE 3 1V") == "ERR argument the channel must be 1 or 2"
    expect ask("RANGE 1 10.5mV").starts_with("ERR argument the range must be whole millivolts")
    expect ask("RANGE 1 1V centre=1") == "ERR argument centre doesn't apply here"
    expect ask("RANGE 1 1V center=1 center=2") == "ERR argument center is given twice"
    expect ask("RANGE 1 1V é") == "ERR argument expected name=value, and not %C3%A9"
    expect ask("SETTINGS") == settings
  })
}

test "an acquisition takes as long as its samples do" with scenarios {
  with_server(() => {
    expect ask("INTERVAL 1ms") == "OK"
    id = begin("ARM NOW before=1000 after=2000")
    wait(500ms)
    expect ask("STATUS {id}") == "OK filling"
    wait(2s)
    expect ask("STATUS {id}") == "OK triggered"
    wait(600ms)
    expect ask("STATUS {id}").starts_with("OK done before=1000 after=2000 interval=0.001 range1=5")
  })
}

test "nobody can change the settings until the acquisition has ended" with scenarios {
  with_server(() => {
    id = begin("ARM NOW before=99999 after=0")
    for line in ["RANGE 2 1V", "INTERVAL 1ms", "INPUT 1 50", "ARM NOW before=0 after=0"] {
      expect ask_as("other", line) == "ERR busy acquisition {id} is running"
    }

    expect ask_as("other", "SIGNAL 1 DC 1V") == "OK"
    expect ask_as("other", "ABORT {id}") == "OK aborted requested"
    expect ask("STATUS {id}") == "OK aborted requested"
    expect ask_as("other", "RANGE 2 1V") == "OK"
  })
}

test "a late abort harms neither its capture nor the next acquisition" with scenarios {
  with_server(() => {
    id = begin("ARM NOW before=0 after=0")
    wait(1ms)
    expect begin("ARM NOW before=99999 after=0") == id + 1
    expect ask("ABORT {id}").starts_with("OK done")
    expect ask("ABORT {id + 2}") == "ERR unknown no acquisition has that id"
    expect ask("STATUS {id + 1}") == "OK filling"
  })
}

test "the last 16 acquisitions are kept" with scenarios {
  with_server(() => {
    id = acquire("ARM NOW before=0 after=0")
    for later in 1..=16 { expect acquire("ARM NOW before=0 after=0") == id + later }

    expect ask("STATUS {id}") == "ERR expired only the last 16 acquisitions are kept"
    expect ask("STATUS {id + 1}").starts_with("OK done")
    for other in [0, id - 1, id + 17] { expect ask("STATUS {other}").starts_with("ERR unknown") }
  })
}

fn expect_unknown(id: Int) {
  for line in ["STATUS {id}", "FETCH {id} 1", "MEASURE {id} 1 MEAN", "ABORT {id}"] {
    expect ask(line) == "ERR unknown no acquisition has that id"
  }
}

// Starts the server again, once it has stopped. The next line goes on a new connection.
fn start_again() {
  close("script")
  start([])
}

test "an id from before a restart names nobody else's acquisition" with scenarios {
  with_server(() => {
    set_up(["SIGNAL 1 DC 1V"])
    earlier = acquire("ARM NOW before=0 after=9")
    kill()
    start_again()

    set_up(["SIGNAL 1 DC 2V"])
    id = begin("ARM EDGE 1 RISING level=3V before=0 after=9")
    expect_unknown(earlier)
    expect ask("STATUS {id}") == "OK waiting"
  })
}

// Enough for some to expire.
type Arms = Int where 1 <= it <= 20

// A run of the server, how it ends, and how far the date moves before the next.
data Run { arms: Arms, is_killed: Bool, clock_ms: i8 }

test "no run knows another's ids, however many it gives and whenever it starts" (runs: [Run; 3])
    with scenarios {
  set_time_limit(120s)
  with_server(() => {
    var earlier = List<Int>()
    for run in runs {
      var ids = List<Int>()
      for count in 0..run.arms {
        id = begin("ARM EDGE 1 RISING level=3V before=0 after=0")
        ids.push(id)
        expect id == ids[0] + count and 0 < id < 1 << 53 and not earlier.has(id)
        expect ask("ABORT {id}") == "OK aborted requested"
      }

      for id in earlier.first_items(1) + earlier.last_items(1) { expect_unknown(id) }
      earlier.extend(ids)
      if run.is_killed { kill() } else { send_sigterm() }
      move_clock(1ms * run.clock_ms)
      start_again()
    }
  })
}

test "a capture holds consecutive samples, and a window picks some by position" with scenarios {
  with_server(() => {
    set_up(["INTERVAL 1ms", "SIGNAL 2 POINTS 0:0 1:5"])  // This climbs 5 mV with each sample.
    id = acquire("ARM NOW before=2 after=3")
    expect ask("FETCH {id} 1") == "OK from=-2 count=6 interval=0.001 samples=0,0,0,0,0,0"

    ramp = fetch("{id} 2").split(',').list()
    millivolts = ramp.map(text => ((text.to_float() else panic("a number")) * 1000.0).round())
    expect millivolts == List.filled_by(6, i => millivolts[0] + 5.0 * F64(i))
    expect fetch("{id} 2 from=0 to=0") == ramp[2]
    expect fetch("{id} 2 to=-1") == ramp[..2].join(",")
    for window in ["from=-3", "to=4", "from=1 to=0"] {
      expect fetch("{id} 2 {window}") == "ERR argument from and to must be in order, from -2 to 3"
    }
  })
}

test "a capture outlasts new settings, and clipped samples have no voltage" with scenarios {
  with_server(() => {
    set_up(["SIGNAL 1 DC 6V", "SIGNAL 2 DC -6V"])
    clipped = acquire("ARM NOW before=1 after=0")
    set_up(["RANGE 1 10V", "INTERVAL 1ms"])
    whole = acquire("ARM NOW before=1 after=0")
    expect ask("FETCH {clipped} 1") == "OK from=-1 count=2 interval=0.00001 samples=over,over"
    expect fetch("{clipped} 2") == "under,under"
    expect fetch("{whole} 1") == "6,6"
  })
}

test "a script that reads too early isn't given the previous capture" with scenarios {
  with_server(() => {
    id = acquire("ARM NOW before=0 after=0")
    expect begin("ARM NOW before=0 after=99999") == id + 1
    expect fetch("{id + 1} 1") == "ERR unfinished the acquisition is still running"
    expect ask("ABORT {id + 1}") == "OK aborted requested"
    expect fetch("{id + 1} 1") == "ERR aborted the acquisition left no capture"
  })
}

test "a script arms, waits until the scope is ready, and then stimulates" with scenarios {
  with_server(() => {
    id = begin("ARM EDGE 2 RISING level=1.5 before=3 after=2")
    set_up(["SIGNAL 1 DC 2V"])
    wait(50ms)
    expect ask("STATUS {id}") == "OK waiting"
    set_up(["SIGNAL 2 DC 3.3V"])
    wait(50ms)
    expect fetch("{id} 2") == "0,0,0,3.3,3.3,3.3"
    expect fetch("{id} 1") == "2,2,2,2,2,2"
  })
}

// Steps channel 1 from 0 V to 3.3 V once an acquisition is waiting, and returns its id. A scene
// lets 100 ms pass after each reply, so this first tries sending the STATUS and the step with the
// ARM.
fn step_once_waiting(arm: Str) -> Int {
  id = acquire("ARM NOW before=0 after=0") + 1
  reply = write_bytes("script", "{arm}\nSTATUS {id}\nSIGNAL 1 DC 3.3\n", 1s).bytes()
  if reply == "OK {id}\nOK waiting\nOK\n" { return id }
  expect reply == "OK {id}\nOK filling\nOK\n" and ask("ABORT {id}") == "OK aborted requested"

  set_up(["SIGNAL 1 DC 0"])
  expect begin(arm) == id + 1 and ask("STATUS {id + 1}") == "OK waiting"
  set_up(["SIGNAL 1 DC 3.3"])
  id + 1
}

test "a step that comes right after waiting is caught, with no samples before it" with scenarios {
  interval = each("1ms", "500us")
  with_server(() => {
    set_up(["INTERVAL {interval}"])
    id = step_once_waiting("ARM EDGE 1 RISING level=1V before=0 after=9")
    expect ask("STATUS {id}").starts_with("OK done")
    expect fetch("{id} 1") == "3.3{",3.3".repeat(9)}"
  })
}

test "three pulses that come right after waiting are all counted" with scenarios {
  trigger = each("EDGE 1 RISING", "WIDTH 1 POSITIVE longer=5ms", "RUNT 1 POSITIVE full=4V")
  with_server(() => {
    set_up(["INTERVAL 1ms"])
    id = step_once_waiting("ARM {trigger} level=1V before=0 after=2 segments=10")
    for volts in ["0", "3.3", "0", "3.3", "0"] { set_up(["SIGNAL 1 DC {volts}"]) }
    expect ask("ABORT {id}") == "OK aborted requested"
    expect ask("SEGMENTS {id}").starts_with("OK count=3 ")
  })
}

test "samples that were due before an ARM aren't in its capture" with scenarios {
  with_server(() => {
    first = acquire("ARM NOW before=0 after=0")

    // Each pair arrives at one instant, and the waits put it anywhere between the sampler's turns.
    for id in first + 1..=first + 10 {
      wait(1ms * (id - first))
      reply = write_bytes("script", "ARM NOW before=1 after=0\nSTATUS {id}\n", 1s)
      expect reply.bytes() == "OK {id}\nOK filling\n"
    }
  })
}

test "an edge that comes while the memory fills is passed over" with scenarios {
  with_server(() => {
    set_up(["INTERVAL 1ms", "SIGNAL 1 DC 3V"])
    id = begin("ARM EDGE 1 FALLING level=1.5 before=1000 after=0")
    wait(100ms)
    set_up(["SIGNAL 1 DC 0V"])
    wait(2s)
    expect ask("STATUS {id}") == "OK waiting"
  })
}

test "the width and runt triggers each pick their own pulse out of a train" with scenarios {
  with_server(() => {
    full = "0:3 50us:3 50us:0 100us:0"
    narrow = "100us:3 120us:3 120us:0 200us:0"
    runt = "200us:1.5 240us:1.5 240us:0 300us:0"
    set_up(["SIGNAL 1 POINTS {full} {narrow} {runt}"])

    id = acquire("ARM WIDTH 1 POSITIVE level=1 shorter=30us before=5 after=1")
    expect fetch("{id} 1") == "0,0,0,3,3,0,0"
    runt_id = acquire("ARM RUNT 1 POSITIVE level=1 full=2.5 before=5 after=1")
    expect fetch("{runt_id} 1") == "0,1.5,1.5,1.5,1.5,0,0"
    gap_id = acquire("ARM WIDTH 1 NEGATIVE level=1 longer=70us before=9 after=0")
    expect fetch("{gap_id} 1") == "3,0,0,0,0,0,0,0,0,1.5"
  })
}

test "a rare glitch is caught as a runt in a noisy signal, until it's turned off" with scenarios {
  with_server(() => {
    set_up(["NOISE 1 100mV", "GLITCH 1 every=50ms width=30us height=1.5V"])
    arm = "ARM RUNT 1 POSITIVE level=1 full=2.5 before=4 after=0"
    id = acquire(arm)
    readings = fetch("{id} 1").split(',').filter_map(text => text.to_float())
    expect readings.size == 5 and readings[1..4] != [1.5, 1.5, 1.5]
    for i, clean in [0.0, 1.5, 1.5, 1.5, 0.0] { expect (readings[i] - clean).abs() < 0.101 }

    set_up(["GLITCH 1 OFF"])
    expect begin(arm) == id + 1
    wait(300ms)
    expect ask("STATUS {id + 1}") == "OK waiting"
  })
}

test "a pulse that reads as full does isn't a runt, and one that reads less is" with scenarios {
  (up, down) = ("POSITIVE level=0.8V", "NEGATIVE level=-0.8V")
  (range, levels, trigger, status) = each(
    ("7V", "high=3.3V", "{up} full=3.3V", "waiting"),
    ("7V", "high=3.295V", "{up} full=3.3V", "waiting"),
    ("7V", "high=3.29V", "{up} full=3.3V", "done"),
    ("7V", "high=3.3V", "{up} full=3.302V", "done"),
    ("7V", "low=-3.3V high=0", "{down} full=-3.3V", "waiting"),
    ("7V", "low=-3.29V high=0", "{down} full=-3.3V", "done"),
    ("5V center=3mV", "high=3.3V", "{up} full=3.3V", "waiting"),
  )
  with_server(() => {
    set_up(["INTERVAL 5ns", "RANGE 1 {range}", "SIGNAL 1 PULSE {levels} period=1us rise=40ns"])
    id = begin("ARM RUNT 1 {trigger} before=200 after=200")
    wait(50ms)
    expect ask("STATUS {id}").starts_with("OK {status}")
  })
}

test "each channel has its own noise and glitches, which outlast a new shape" with scenarios {
  (own, other) = each((1, 2), (2, 1))
  with_server(() => {
    set_up(["GLITCH {own} every=1ms width=1ms height=1V", "SIGNAL {own} DC 2V"])
    id = acquire("ARM NOW before=0 after=2")
    expect fetch("{id} {own}") == "3,3,3" and fetch("{id} {other}") == "0,0,0"

    set_up(["GLITCH {own} OFF", "NOISE {own} 1V", "SIGNAL {own} DC 0V"])
    noisy = acquire("ARM NOW before=0 after=2")
    expect fetch("{noisy} {own}") != "0,0,0" and fetch("{noisy} {other}") == "0,0,0"

    set_up(["NOISE {other} 1V"])
    both = acquire("ARM NOW before=0 after=2")
    expect fetch("{both} 1") != fetch("{both} 2")
  })
}

test "a dip that's within the hysteresis isn't a rest" with scenarios {
  with_server(() => {
    set_up(["SIGNAL 2 PULSE low=1.5 high=3 period=1ms"])
    id = begin("ARM EDGE 2 RISING level=2 hysteresis=0.5 before=1 after=0")
    wait(20ms)
    expect ask("STATUS {id}") == "OK waiting"
    set_up(["SIGNAL 2 PULSE low=1.495 high=3 period=1ms"])
    wait(20ms)
    expect fetch("{id} 2") == "1.495,3"
  })
}

test "a trigger that couldn't work is refused" with scenarios {
  with_server(() => {
    expect ask("ARM EDGE 1 RISING level=6 before=0 after=0").starts_with("ERR conflict")
    expect ask("ARM WIDTH 1 POSITIVE level=1 shorter=10us before=0 after=0")
      == "ERR conflict no whole number of samples has that width"
    set_up(["RANGE 2 10V"])
    expect begin("ARM EDGE 2 RISING level=6 before=0 after=0") > 0
  })
}

test "a runt trigger needs a reading that reaches its level and is short of full" with scenarios {
  (direction, sign) = each(("POSITIVE", ""), ("NEGATIVE", "-"))
  arm = "ARM RUNT 1 {direction} before=1 after=1"
  with_server(() => {
    expect ask("{arm} level={sign}1V full={sign}1.001V").starts_with("ERR conflict no reading")
    expect ask("{arm} level={sign}1.001V full={sign}1.004V").starts_with("ERR conflict no reading")
    expect begin("{arm} level={sign}1V full={sign}1.003V") > 0
  })
}

test "an overloaded 50 ohm input stays disconnected until it's reconnected" with scenarios {
  with_server(() => {
    set_up(["INPUT 1 50", "SIGNAL 1 DC 12V", "SIGNAL 2 DC 12V"])
    wait(1ms)
    set_up(["SIGNAL 1 DC 1V"])
    expect ask("INPUT 1") == "OK disconnected" and ask("INPUT 2") == "OK 1M"
    id = acquire("ARM NOW before=1 after=0")
    expect fetch("{id} 1") == "off,off"
    expect ask("ARM EDGE 1 RISING level=1 before=0 after=0").ends_with("is disconnected")

    expect ask("MEASURE {id} 1 MEAN") == "INVALID disconnected"

    set_up(["INPUT 1 50", "INPUT 2 50"])
    expect fetch("{acquire("ARM NOW before=1 after=0")} 1") == "1,1"
    expect ask("INPUT 1") == "OK 50" and ask("INPUT 2") == "OK disconnected"

    set_up(["INPUT 2 1M"])
    wait(1ms)
    expect ask("INPUT 2") == "OK 1M"
  })
}

test "a spike between samples disconnects the input, which doesn't pass for an edge"
    with scenarios {
  with_server(() => {
    set_up(["INTERVAL 1ms", "INPUT 1 50", "SIGNAL 1 DC 3V"])
    id = begin("ARM EDGE 1 FALLING level=1 before=0 after=0")
    wait(10ms)
    set_up(["GLITCH 1 every=100ms width=1ns height=3V"])
    wait(200ms)
    expect ask("STATUS {id}") == "OK aborted overload"
  })
}

test "an overload after the trigger leaves a whole capture, which shows it" with scenarios {
  with_server(() => {
    set_up(["INTERVAL 1ms", "INPUT 1 50"])
    id = begin("ARM EDGE 1 RISING level=1 before=1 after=500")
    for level in ["2V", "9V"] {
      wait(20ms)
      set_up(["SIGNAL 1 DC {level}"])
    }

    wait(600ms)
    expect fetch("{id} 1 to=1") == "0,2,2" and fetch("{id} 1 from=499") == "off,off"
  })
}

test "a measurement is invalid unless its window leaves out the clipped samples" with scenarios {
  with_server(() => {
    set_up(["SIGNAL 1 PULSE low=1 high=8 period=1ms"])
    id = acquire("ARM EDGE 1 RISING level=2 before=10 after=10")
    expect ask("MEASURE {id} 1 MAX") == "INVALID clipped"
    expect ask("MEASURE {id} 1 MEAN to=0") == "INVALID clipped"
    expect ask("MEASURE {id} 1 MEAN to=-1") == "OK 1"
    expect ask("MEASURE {id} 1 MIN") == "OK 1"
    expect ask("MEASURE {id} 2 MAX") == "OK 0"
    expect ask("MEASURE {id} 1 COLOR").starts_with("ERR argument the kinds are MIN, MAX")
  })
}

test "a fast clock's edges and frequency are measured, unless it's clipped" with scenarios {
  with_server(() => {
    set_up(["INTERVAL 1ns", "SIGNAL 1 PULSE high=3 period=200ns rise=8ns fall=16ns"])
    arm = "ARM EDGE 1 RISING level=1.5 before=300 after=300"
    id = acquire(arm)
    expect ask("MEASURE {id} 1 RISE") == "OK 0.000000008"
    expect ask("MEASURE {id} 1 FALL") == "OK 0.000000016"
    expect ask("MEASURE {id} 1 FREQUENCY") == "OK 5000000"
    expect ask("MEASURE {id} 1 FREQUENCY from=0") == "INVALID no_edges"
    expect ask("MEASURE {id} 2 RISE") == "INVALID too_small"

    set_up(["RANGE 1 2V"])
    clipped = acquire(arm)
    for kind in ["RISE", "FALL", "FREQUENCY"] {
      expect ask("MEASURE {clipped} 1 {kind}") == "INVALID clipped"
    }
  })
}

test "a pulse's edges take the time that was asked for, though their ramps aren't whole nanoseconds"
    with scenarios {
  with_server(() => {
    set_up(["INTERVAL 1ns", "SIGNAL 1 PULSE high=3.5V period=1us rise=10ns fall=7ns"])
    id = acquire("ARM EDGE 1 RISING level=1.5 before=300 after=1000")
    expect is_about(ask("MEASURE {id} 1 RISE"), 10e-9)
    expect is_about(ask("MEASURE {id} 1 FALL"), 7e-9)
  })
}

test "a measurement uses its capture's interval and its channel's range" with scenarios {
  with_server(() => {
    wave = "PULSE high=50mV period=1us rise=40ns"
    set_up(["INTERVAL 5ns", "RANGE 2 100mV", "SIGNAL 1 {wave}", "SIGNAL 2 {wave}"])
    id = acquire("ARM NOW before=300 after=300")
    set_up(["INTERVAL 1ms", "RANGE 1 100mV", "RANGE 2 5V"])
    expect ask("MEASURE {id} 1 RISE") == "INVALID too_small"
    expect ask("MEASURE {id} 2 RISE") == "OK 0.00000004"
    expect ask("MEASURE {id} 2 FALL") == "OK 0.00000004"
    expect ask("MEASURE {id} 2 FREQUENCY") == "OK 1000000"
  })
}

test "of two different edges, the one that's timed is the nearest to the trigger" with scenarios {
  with_server(() => {
    fast = "0:0 50ns:1 500ns:1 550ns:0"
    slow = "1us:0 1100ns:1 1700ns:1 1800ns:0 2us:0"
    set_up(["INTERVAL 5ns", "SIGNAL 1 POINTS {fast} {slow}"])

    // This fires as the wider pulse falls, which is just before the fast one rises.
    id = acquire("ARM WIDTH 1 POSITIVE level=0.5 longer=600ns before=200 after=200")
    expect ask("MEASURE {id} 1 RISE") == "OK 0.00000004"
    expect ask("MEASURE {id} 1 FALL") == "OK 0.00000008"
    expect ask("MEASURE {id} 1 RISE to=0") == "OK 0.00000008"
    expect ask("MEASURE {id} 1 FALL from=20") == "OK 0.00000004"
  })
}

test "a tall spike is left out of times, but not out of the maximum" with scenarios {
  with_server(() => {
    spiked = "0:0 50ns:1 400ns:1 400ns:3 420ns:3 420ns:1 500ns:1 550ns:0"
    set_up(["INTERVAL 5ns", "SIGNAL 1 POINTS {spiked} 1us:0 1050ns:1 1500ns:1 1550ns:0 2us:0"])
    id = acquire("ARM EDGE 1 RISING level=2V before=300 after=300")
    for window in ["", "from=50 to=300", "from=0", "to=0"] {
      expect is_about(ask("MEASURE {id} 1 RISE {window}"), 40e-9)
      expect is_about(ask("MEASURE {id} 1 FALL {window}"), 40e-9)
    }

    expect ask("MEASURE {id} 1 MAX") == "OK 3"
  })
}

test "a clock keeps its times and its frequency under glitches" with scenarios {
  set_time_limit(120s)
  (height, noise) = (each("1.2V", "2V", "3.5V", "-2V"), each("0V", "10mV"))

  // The noise alone can move each end of an edge by half a nanosecond, and the levels a little.
  error = if noise == "0V" { 0.02 } else { 0.04 }
  with_server(() => {
    set_up(["INTERVAL 5ns", "SIGNAL 1 PULSE high=1V period=1us rise=40ns", "NOISE 1 {noise}"])
    set_up(["GLITCH 1 every=5us width=20ns height={height}"])
    var frequencies = 0
    for _ in 0..100 {
      id = acquire("ARM EDGE 1 RISING level=0.5V before=1000 after=1000")
      for kind in ["RISE", "FALL"] { expect is_about(ask("MEASURE {id} 1 {kind}"), 40e-9, error) }

      frequency = ask("MEASURE {id} 1 FREQUENCY")
      expect is_about(frequency, 1e6) or frequency == "INVALID irregular"
      if frequency.starts_with("OK") { frequencies += 1 }
    }

    expect frequencies >= 95
  })
}

test "a sine keeps its time in a capture that ends on a glitch above its crest" with scenarios {
  with_server(() => {
    set_up(["INTERVAL 5ns", "SIGNAL 1 SINE high=3V period=1us"])
    set_up(["GLITCH 1 every=5us width=20ns height=1.2V"])
    for _ in 0..40 {
      id = acquire("ARM EDGE 1 RISING level=3.05V before=1000 after=0")
      expect is_about(ask("MEASURE {id} 1 RISE"), 295e-9)
    }
  })
}

test "narrow pulses and overshoot aren't spikes" with scenarios {
  (wave, trigger, frequency) = each(
    ("PULSE high=3.3V period=10us width=100ns rise=40ns", "1.6V before=5000 after=5000", 1e5),
    ("POINTS 0:0 50ns:1 65ns:1.3 80ns:1 500ns:1 550ns:0 1us:0", "0.5V before=1000 after=1000", 1e6),
  )
  with_server(() => {
    set_up(["INTERVAL 5ns", "SIGNAL 1 {wave}"])
    id = acquire("ARM EDGE 1 RISING level={trigger}")
    expect is_about(ask("MEASURE {id} 1 RISE"), 40e-9)
    expect is_about(ask("MEASURE {id} 1 FREQUENCY"), frequency)
  })
}

// One pulse of 3 V and three of 2 V, all with 40 ns edges. `sign` goes before each voltage.
fn set_up_tall_pulse(sign: Str) {
  var line = "SIGNAL 1 POINTS 0:0"
  for i, volts in [3, 2, 2, 2] {
    line.add(" {i}050ns:{sign}{volts} {i}500ns:{sign}{volts} {i}550ns:0 {i + 1}us:0")
  }

  set_up(["INTERVAL 5ns", line])
}

test "a tall pulse's edges are only timed in a window that shows it alone" with scenarios {
  with_server(() => {
    set_up_tall_pulse("")
    id = acquire("ARM EDGE 1 RISING level=2.5V before=1000 after=1000")
    for kind in ["RISE", "FALL"] {
      expect ask("MEASURE {id} 1 {kind}") == "INVALID irregular"
      expect is_about(ask("MEASURE {id} 1 {kind} from=-60 to=150"), 40e-9)
      expect is_about(ask("MEASURE {id} 1 {kind} from=150 to=750"), 40e-9)
    }

    expect is_about(ask("MEASURE {id} 1 FREQUENCY"), 1e6)
    usual = acquire("ARM RUNT 1 POSITIVE level=1V full=2.5V before=1000 after=1000")
    expect is_about(ask("MEASURE {usual} 1 FALL"), 40e-9)
  })
}

test "a noisy pulse that stays below the base is tall too" with scenarios {
  with_server(() => {
    set_up_tall_pulse("-")
    set_up(["NOISE 1 20mV"])
    id = acquire("ARM EDGE 1 FALLING level=-2.5V hysteresis=0.1V before=1000 after=1000")
    for kind in ["RISE", "FALL"] { expect ask("MEASURE {id} 1 {kind}") == "INVALID irregular" }
  })
}

test "a pulse that's over twice as tall as the others isn't timed from their top" with scenarios {
  var line = "SIGNAL 1 POINTS 0:0"
  for i, volts in [5, 2, 2, 2] {
    line.add(" {i}050ns:{volts} {i}700ns:{volts} {i}750ns:0 {i + 1}us:0")
  }

  with_server(() => {
    set_up(["INTERVAL 5ns", line])
    id = acquire("ARM EDGE 1 RISING level=2.5V before=1000 after=1000")
    for kind in ["RISE", "FALL"] { expect ask("MEASURE {id} 1 {kind}") == "INVALID irregular" }
  })
}

test "overshoot that settles doesn't make a pulse tall" with scenarios {
  with_server(() => {
    ringing = "0:0 50ns:1 75ns:1.5 100ns:0.8 125ns:1.1 150ns:1 500ns:1 550ns:0 1us:0"
    set_up(["INTERVAL 5ns", "SIGNAL 1 POINTS {ringing}"])
    id = acquire("ARM EDGE 1 RISING level=0.5V before=1000 after=1000")
    for kind in ["RISE", "FALL"] { expect is_about(ask("MEASURE {id} 1 {kind}"), 40e-9) }
  })
}

// Active-low strobes with 80 ns edges, on a line that idles at 3.3 V and at `other` by turns.
fn set_up_strobes(other: Str) {
  first = "0:3.3 4us:3.3 4100ns:0 4500ns:0 4600ns:{other}"
  second = "9us:{other} 9100ns:0 9500ns:0 9600ns:3.3 10us:3.3"
  set_up(["INTERVAL 1ns", "SIGNAL 1 POINTS {first} {second}"])
}

test "a sliver of a strobe's edge isn't timed, where the line's idle level shifts" with scenarios {
  with_server(() => {
    set_up_strobes("3.15")

    // The two segments are triggered by one strobe each.
    id = acquire("ARM EDGE 1 RISING level=1.5 before=10000 after=10000 segments=2")
    for segment in [1, 2] {
      for kind in ["RISE", "FALL"] {
        request = "MEASURE {id} 1 {kind} segment={segment}"
        reply = ask(request)
        expect reply == "INVALID irregular" or is_about(reply, 80e-9, error: 0.1)
        expect is_about(ask("{request} from=-1000 to=1000"), 80e-9, error: 0.1)
      }
    }
  })
}

test "strobes are timed if the line shifts by too little to be a signal itself" with scenarios {
  with_server(() => {
    set_up_strobes("3.25")
    id = acquire("ARM EDGE 1 RISING level=1.5 before=10000 after=10000 segments=2")
    for segment in [1, 2] {
      for kind in ["RISE", "FALL"] {
        expect is_about(ask("MEASURE {id} 1 {kind} segment={segment}"), 80e-9, error: 0.1)
      }
    }
  })
}

test "overshoot of more than the swing is irregular, even if it settles" with scenarios {
  (arm, rest) = ("ARM EDGE 1 RISING level=0.5 before=5000 after=5000", "2us:1 2050ns:0 4us:0")
  with_server(() => {
    set_up(["INTERVAL 1ns", "SIGNAL 1 POINTS 0:0 125ns:2.5 175ns:1 {rest}"])
    id = acquire(arm)
    expect ask("MEASURE {id} 1 RISE") == "INVALID irregular"
    expect is_about(ask("MEASURE {id} 1 FALL"), 40e-9, error: 0.01)
    expect is_about(ask("MEASURE {id} 1 FREQUENCY"), 250e3, error: 0.01)

    set_up(["SIGNAL 1 POINTS 0:0 90ns:1.8 140ns:1 {rest}"])
    expect is_about(ask("MEASURE {acquire(arm)} 1 RISE"), 40e-9, error: 0.01)
  })
}

test "half an edge isn't timed, with or without noise" with scenarios {
  (kind, trigger) = each(
    ("RISE", "RISING level=1.6V before=0 after=50"),
    ("RISE", "RISING level=1.6V before=50 after=0"),
    ("FALL", "FALLING level=1.7V before=0 after=50"),
  )
  with_server(() => {
    set_up(["INTERVAL 5ns", "SIGNAL 1 PULSE high=3.3V period=1us rise=40ns"])
    expect ask("MEASURE {acquire("ARM EDGE 1 {trigger}")} 1 {kind}") == "INVALID no_edges"

    set_up(["NOISE 1 20mV"])
    for _ in 0..100 {
      id = acquire("ARM EDGE 1 {trigger} hysteresis=0.1V")
      expect ask("MEASURE {id} 1 {kind}") == "INVALID no_edges"
    }
  })
}

test "an edge that the window cuts is passed over for the next" with scenarios {
  with_server(() => {
    set_up(["INTERVAL 5ns", "SIGNAL 1 PULSE high=3.3V period=1us rise=40ns"])
    id = acquire("ARM EDGE 1 RISING level=1.6V before=20 after=20")
    expect is_about(ask("MEASURE {id} 1 RISE"), 40e-9)
    expect ask("MEASURE {id} 1 RISE from=0") == "INVALID no_edges"
    expect ask("MEASURE {id} 1 RISE from=-2 to=2") == "INVALID no_edges"

    longer = acquire("ARM EDGE 1 RISING level=1.6V before=0 after=300")
    expect is_about(ask("MEASURE {longer} 1 RISE"), 40e-9)
  })
}

test "a sine and a triangle are measured, but not from the middle of an edge" with scenarios {
  (wave, level, rise) = each(
    ("SINE high=3.3V period=1us", "1.6V", 295e-9),
    ("POINTS 0:0 500ns:1 1us:0", "0.5V", 400e-9),
  )
  with_server(() => {
    set_up(["INTERVAL 5ns", "SIGNAL 1 {wave}"])
    id = acquire("ARM EDGE 1 RISING level={level} before=1000 after=1000")
    expect is_about(ask("MEASURE {id} 1 RISE"), rise)
    expect is_about(ask("MEASURE {id} 1 FREQUENCY"), 1e6)
    expect ask("MEASURE {id} 1 RISE from=-20 to=20") == "INVALID no_edges"
  })
}

test "a sine or a triangle that's sampled at the same places in each cycle is timed to its peaks"
    with scenarios {
  (wave, time) = each(("SINE high=3.3V period=100us", 29.5e-6), ("POINTS 0:0 40us:4 80us:0", 32e-6))
  with_server(() => {
    set_up(["SIGNAL 1 {wave}"])
    id = acquire("ARM NOW before=0 after=200")
    for to in 191..=200 {
      for kind in ["RISE", "FALL"] { expect is_about(ask("MEASURE {id} 1 {kind} to={to}"), time) }
    }
  })
}

test "a square wave with eight or more samples a cycle has a frequency" with scenarios {
  (period, frequency) = each(("100us", 10_000.0), ("80us", 12_500.0), ("150us", 6666.67))
  with_server(() => {
    set_up(["SIGNAL 1 PULSE high=3.3V period={period}"])
    id = acquire("ARM NOW before=0 after=2000")
    expect is_about(ask("MEASURE {id} 1 FREQUENCY"), frequency)
    expect ask("MEASURE {id} 1 RISE") == "INVALID unresolved"
  })
}

test "noise has no times and no frequency" with scenarios {
  with_server(() => {
    set_up(["NOISE 1 500mV"])
    id = acquire("ARM NOW before=0 after=2000")
    for kind in ["RISE", "FALL", "FREQUENCY"] {
      expect ask("MEASURE {id} 1 {kind}") == "INVALID unresolved"
    }
  })
}

// Sends each voltage to channel 1, with a pause before and after.
fn step_to(voltages: [Int]) {
  for volts in voltages {
    wait(50ms)
    set_up(["SIGNAL 1 DC {volts}"])
    wait(50ms)
  }
}

test "each runt of a burst gets a segment and a time" with scenarios {
  with_server(() => {
    runts = "1us:0 1us:1 1050ns:1 1050ns:0 2us:0 2us:1.5 2050ns:1.5 2050ns:0"
    set_up(["INTERVAL 10ns", "SIGNAL 1 POINTS 0:0 {runts} 4us:0 4us:2 4050ns:2 4050ns:0 10us:0"])

    // In slow motion the signal repeats every 4 ms, so the waits move the ARM around in it.
    for delay in 0..8 {
      wait(1ms * delay)
      id = acquire("ARM RUNT 1 POSITIVE level=0.8V full=2.5V before=20 after=20 segments=4")
      peaks = [1, 2, 3, 4].map(number => ask("MEASURE {id} 1 MAX segment={number}")).join(", ")
      times = match peaks {
        "OK 1, OK 1.5, OK 2, OK 1" => "0,0.000001,0.000003,0.00001"
        "OK 1.5, OK 2, OK 1, OK 1.5" => "0,0.000002,0.000009,0.00001"
        "OK 2, OK 1, OK 1.5, OK 2" => "0,0.000007,0.000008,0.00001"
        else => panic("the peaks were {peaks}")
      }

      expect ask("SEGMENTS {id}") == "OK count=4 of=4 times={times}"
    }
  })
}

test "an edge at every other sample fills a thousand segments" with scenarios {
  with_server(() => {
    set_up(["INTERVAL 10ns", "SIGNAL 1 PULSE high=1V period=20ns"])
    id = acquire("ARM EDGE 1 RISING level=0.5V before=49 after=50 segments=1000")
    times = List.filled_by(1000, i => "0.{(20 * i).zero_pad(9)}".without_trailing_zeros())
    expect ask("SEGMENTS {id}") == "OK count=1000 of=1000 times={times.join(",")}"
    expect fetch("{id} 1 segment=1000") == "0,1{",0,1".repeat(49)}"
  })
}

// Three segments of a noisy clock, which are each five cycles long.
fn acquire_overlapping(options: Str = "") -> Int {
  set_up(["INTERVAL 10ns", "SIGNAL 1 PULSE high=3.3V period=1us rise=80ns"])
  set_up(["NOISE 1 20mV", "NOISE 2 1V"])
  acquire("ARM EDGE 1 RISING level=1.5V hysteresis=0.1V before=250 after=250 segments=3 {options}")
}

test "segments that overlap are each whole, and share their samples" with scenarios {
  with_server(() => {
    id = acquire_overlapping()
    expect ask("SEGMENTS {id}") == "OK count=3 of=3 times=0,0.000001,0.000002"
    for segment in 1..=3 {
      expect ask("FETCH {id} 1 segment={segment}").starts_with("OK from=-250 count=501 ")
      expect is_about(ask("MEASURE {id} 1 RISE segment={segment}"), 80e-9, 0.05)
      expect is_about(ask("MEASURE {id} 1 FREQUENCY segment={segment}"), 1e6, 0.05)
    }

    for channel in [1, 2] {
      common = fetch("{id} {channel} segment=2 from=-250 to=150")
      expect common.count(",") == 400
      expect fetch("{id} {channel} segment=1 from=-150 to=250") == common
    }

    expect fetch("{id} 1 segment=1 to=251").starts_with("ERR argument from and to")
  })
}

test "an event within the holdoff is passed over, and doesn't restart it" with scenarios {
  (holdoff, times) = each(("2us", "0,0.000002,0.000004"), ("2001ns", "0,0.000003,0.000006"))
  with_server(() => {
    id = acquire_overlapping("holdoff={holdoff}")
    expect ask("SEGMENTS {id}") == "OK count=3 of=3 times={times}"
  })
}

test "a pulse that begins in the holdoff counts if it fires after it" with scenarios {
  trigger = each("WIDTH 1 POSITIVE longer=400ns", "RUNT 1 POSITIVE full=2V")
  with_server(() => {
    set_up(["INTERVAL 10ns", "SIGNAL 1 PULSE high=1V period=1us"])
    id = acquire("ARM {trigger} level=0.5V before=0 after=0 segments=3 holdoff=1us")
    expect ask("SEGMENTS {id}") == "OK count=3 of=3 times=0,0.000001,0.000002"
  })
}

test "whole segments can be read while the rest are to come, and after an abort" with scenarios {
  with_server(() => {
    set_up(["INTERVAL 10ns"])
    id = begin("ARM EDGE 1 RISING level=0.5V before=5 after=5 segments=3")
    expect ask("SEGMENTS {id}") == "OK count=0 of=3 times="
    step_to([1, 0, 2])
    timeline = ask("SEGMENTS {id}")
    expect timeline.starts_with("OK count=2 of=3 times=0,")
    expect ask("STATUS {id}") == "OK waiting"
    expect ask("RANGE 1 2V").starts_with("ERR busy")

    for third in [
      "ERR unfinished the acquisition is still running",
      "ERR aborted the acquisition left no capture after segment 2",
    ] {
      expect ask("SEGMENTS {id}") == timeline
      expect ask("MEASURE {id} 1 MAX segment=1") == "OK 1"
      expect ask("MEASURE {id} 1 MAX segment=2") == "OK 2"
      expect ask("MEASURE {id} 1 MAX segment=3") == third
      for segment in ["segment=0", "segment=4", "segment={Int.min_value()}", ""] {
        expect ask("MEASURE {id} 1 MAX {segment}") == "ERR argument give a segment from 1 to 3"
      }

      expect ask("ABORT {id}") == "OK aborted requested"
    }
  })
}

test "an abort drops the segments that are still filling" with scenarios {
  with_server(() => {
    set_up(["INTERVAL 1ms"])
    id = begin("ARM EDGE 1 RISING level=0.5V before=0 after=40000 segments=2")
    step_to([1])
    expect ask("STATUS {id}") == "OK waiting"
    step_to([0, 1])
    expect ask("STATUS {id}") == "OK triggered"
    expect ask("ABORT {id}") == "OK aborted requested"
    expect ask("SEGMENTS {id}") == "OK count=0 of=2 times="
    expect fetch("{id} 1 segment=1") == "ERR aborted the acquisition left no capture"
  })
}

test "a segment that has triggered runs to its end after an overload" with scenarios {
  (asked, ending, second) =
    each((3, "aborted overload", "ERR aborted"), (1, "done", "ERR argument"))
  with_server(() => {
    set_up(["INTERVAL 1ms", "INPUT 1 50"])
    id = begin("ARM EDGE 1 RISING level=0.5V before=2 after=2000 segments={asked}")
    step_to([1, 6])
    expect ask("STATUS {id}") == "OK triggered"
    expect ask("INPUT 1 50").starts_with("ERR busy")
    wait(2s)
    expect ask("STATUS {id}").starts_with("OK {ending}")
    expect ask("SEGMENTS {id}") == "OK count=1 of={asked} times=0"

    samples = fetch("{id} 1 segment=1")
    ones = samples.count("1")
    expect ones > 0 and samples == "0,0{",1".repeat(ones)}{",off".repeat(2001 - ones)}"
    expect ask("MEASURE {id} 1 MAX segment=1") == "INVALID disconnected"
    expect fetch("{id} 1 segment=2").starts_with(second)
  })
}

test "an acquisition counts once among the 16, however many segments it has" with scenarios {
  with_server(() => {
    id = acquire_overlapping()
    segments = [1, 2, 3].map(number => fetch("{id} 1 segment={number}"))
    for _ in 0..15 {
      single = acquire("ARM NOW before=0 after=9")
      expect ask("SEGMENTS {single}") == "OK count=1 of=1 times=0"
      expect fetch("{single} 1").count(",") == 9
      expect ask("FETCH {single} 1 segment=1") == ask("FETCH {single} 1")
    }

    expect [1, 2, 3].map(number => fetch("{id} 1 segment={number}")) == segments
    _ = acquire("ARM NOW before=0 after=9")
    expect ask("SEGMENTS {id}").starts_with("ERR expired")
    expect ask("SEGMENTS {id + 17}").starts_with("ERR unknown")
    for number in 1..=3 {
      expect fetch("{id} 1 segment={number}").starts_with("ERR expired")
    }
  })
}

test "a difference is read either way round, with no need to ask before arming" with scenarios {
  with_server(() => {
    set_up(["SIGNAL 1 DC 3.5", "SIGNAL 2 DC 1.5"])
    id = acquire("ARM NOW before=1 after=1")
    expect ask("FETCH {id} 1-2") == "OK from=-1 count=3 interval=0.00001 samples=2,2,2"
    expect ask("FETCH {id} 2-1 from=0") == "OK from=0 count=2 interval=0.00001 samples=-2,-2"
    for kind in ["MIN", "MAX", "MEAN"] { expect ask("MEASURE {id} 1-2 {kind}") == "OK 2" }
    expect ask("MEASURE {id} 1-2 RISE") == "INVALID too_small"
  })
}

test "a difference of channels on different ranges isn't rounded again" with scenarios {
  with_server(() => {
    set_up(["RANGE 1 100mV center=12V", "RANGE 2 20V", "SIGNAL 1 DC 12.0123", "SIGNAL 2 DC 11.987"])
    id = acquire("ARM NOW before=0 after=1")
    expect fetch("{id} 1") == "12.0123,12.0123" and fetch("{id} 2") == "11.98,11.98"
    expect fetch("{id} 1-2") == "0.0323,0.0323"
    expect ask("MEASURE {id} 1-2 MEAN") == "OK 0.0323"
  })
}

test "a difference may be outside both ranges, as far as 400 V" with scenarios {
  with_server(() => {
    set_up(["RANGE 1 100V", "RANGE 2 100V", "SIGNAL 1 DC 90", "SIGNAL 2 DC -90"])
    id = acquire("ARM NOW before=0 after=1")
    expect fetch("{id} 1-2") == "180,180"
    expect ask("MEASURE {id} 2-1 MIN") == "OK -180"

    for (channel, volts) in [(1, 100), (2, -100)] {
      set_up([
        "RANGE {channel} 100V center={volts}",
        "SIGNAL {channel} DC {volts}",
        "GLITCH {channel} every=1s width=1s height={volts}",
      ])
    }

    widest = acquire("ARM NOW before=0 after=1")
    expect fetch("{widest} 1-2") == "400,400" and fetch("{widest} 2-1") == "-400,-400"
  })
}

test "a pair with one line late has edges of its own" with scenarios {
  with_server(() => {
    set_up([
      "INTERVAL 5ns",
      "SIGNAL 1 POINTS 0:2.5 100ns:3.5 1us:3.5 1100ns:2.5 2us:2.5",
      "SIGNAL 2 POINTS 0:2.5 100ns:2.5 200ns:1.5 1us:1.5 1100ns:2.5 2us:2.5",
    ])
    id = acquire("ARM EDGE 1 RISING level=3V before=1000 after=1000")
    expect fetch("{id} 1-2 from=-1 to=1") == "0.45,0.5,0.55"
    expect ask("MEASURE {id} 1-2 MIN") == "OK 0" and ask("MEASURE {id} 1-2 MAX") == "OK 2"
    for (request, expected) in [
      ("1-2 RISE", 160e-9),
      ("1-2 FALL", 80e-9),
      ("1-2 FREQUENCY", 500e3),
      ("2-1 RISE", 80e-9),
      ("2-1 FALL", 160e-9),
      ("1 RISE", 80e-9),
    ] {
      expect is_about(ask("MEASURE {id} {request}"), expected, error: 0.01)
    }
  })
}

test "the difference of a clock and a late one is timed from its line, whatever their heights"
    with scenarios {
  high = each("3.28", "3.2", "3.3")
  with_server(() => {
    set_up([
      "INTERVAL 1ns",
      "SIGNAL 1 POINTS 0:0 500ns:3.3 10us:3.3 10500ns:0 20us:0",
      "SIGNAL 2 POINTS 0:0 3us:0 3500ns:{high} 13us:{high} 13500ns:0 20us:0",
    ])
    id = acquire("ARM EDGE 1 RISING level=1.5 before=25000 after=25000")
    for source in ["1-2", "2-1"] {
      for kind in ["RISE", "FALL"] {
        expect is_about(ask("MEASURE {id} {source} {kind}"), 400e-9, error: 0.05)
      }

      expect is_about(ask("MEASURE {id} {source} FREQUENCY"), 50e3, error: 0.01)
    }
  })
}

test "the noise between pulses that go both ways isn't timed, and the pulses are" with scenarios {
  set_time_limit(120s)
  with_server(() => {
    set_up([
      "INTERVAL 5ns",
      "SIGNAL 1 POINTS 0:0 100ns:3.3 2us:3.3 2100ns:0 4us:0",
      "SIGNAL 2 POINTS 0:0 300ns:0 400ns:3.3 2300ns:3.3 2400ns:0 4us:0",
      "NOISE 1 10mV",
      "NOISE 2 10mV",
    ])
    wanted = [("RISE", 80e-9, 0.1), ("FALL", 80e-9, 0.1), ("FREQUENCY", 250e3, 0.01)]
    var refusals = [0, 0, 0]
    for _ in 0..200 {
      id = acquire("ARM EDGE 1 RISING level=1.5 hysteresis=0.2 before=2000 after=2000")
      for i, (kind, expected, error) in wanted {
        reply = ask("MEASURE {id} 1-2 {kind}")
        if reply.starts_with("INVALID") {
          refusals[i] += 1
        } else {
          expect is_about(reply, expected, error)
        }
      }
    }

    expect refusals.all(count => count <= 20)
  })
}

test "a difference is too small to time under 20 of its capture's larger steps" with scenarios {
  with_server(() => {
    set_up(["RANGE 2 50V", "SIGNAL 1 PULSE high=0.9V period=1ms"])
    small = acquire("ARM NOW before=0 after=999")
    expect ask("MEASURE {small} 1 FREQUENCY") == "OK 1000"
    for range in ["50V", "5V"] {
      set_up(["RANGE 2 {range}"])
      for source in ["1-2", "2-1"] {
        expect ask("MEASURE {small} {source} FREQUENCY") == "INVALID too_small"
      }
    }

    set_up(["RANGE 2 50V", "SIGNAL 1 PULSE high=1.2V period=1ms"])
    large = acquire("ARM NOW before=0 after=999")
    for source in ["1", "1-2", "2-1"] {
      expect ask("MEASURE {large} {source} FREQUENCY") == "OK 1000"
    }
  })
}

fn fetch_microvolts(request: Str) -> List<Int> {
  fetch(request).split(',').map(text => units.parse_volts(text) else panic("a sample is {text}"))
}

test "each segment's difference is that of its own samples" with scenarios {
  with_server(() => {
    set_up([
      "INTERVAL 10ns",
      "SIGNAL 1 PULSE high=3.3V period=1us rise=80ns",
      "NOISE 1 20mV",
      "NOISE 2 1V",
    ])
    id = acquire("ARM EDGE 1 RISING level=1.5V hysteresis=0.1V before=250 after=250 segments=3")
    for number in 1..=3 {
      one = fetch_microvolts("{id} 1 segment={number}")
      two = fetch_microvolts("{id} 2 segment={number}")
      expect fetch_microvolts("{id} 1-2 segment={number}")
        == List.filled_by(501, i => one[i] - two[i])
    }

    for options in ["", "segment=4"] {
      expect fetch("{id} 1-2 {options}") == "ERR argument give a segment from 1 to 3"
    }

    expect fetch("{id} 1-2 segment=1 to=251")
      == "ERR argument from and to must be in order, from -250 to 250"
  })
}

test "a difference can't be read before its capture is whole" with scenarios {
  with_server(() => {
    id = begin("ARM EDGE 1 RISING level=1V before=0 after=9")
    expect fetch("{id} 1-2") == "ERR unfinished the acquisition is still running"
    expect ask("ABORT {id}") == "OK aborted requested"
    expect fetch("{id} 1-2") == "ERR aborted the acquisition left no capture"
  })
}

test "a difference that's lowest where a channel is over its range has no minimum" with scenarios {
  with_server(() => {
    // 1-2 goes from 1 V to -4 V.
    set_up([
      "RANGE 2 20V",
      "SIGNAL 1 PULSE low=1 high=6 period=1ms",
      "SIGNAL 2 PULSE high=10 period=1ms",
    ])
    id = acquire("ARM EDGE 1 RISING level=2 before=1 after=1")
    expect fetch("{id} 1-2") == "1,over,over" and fetch("{id} 2-1") == "-1,under,under"
    expect ask("MEASURE {id} 1-2 MIN") == "INVALID clipped"
    expect ask("MEASURE {id} 2-1 MAX") == "INVALID clipped"
    expect ask("MEASURE {id} 1-2 MIN to=-1") == "OK 1"
    expect ask("MEASURE {id} 1 MIN") == "OK 1"
  })
}

test "two clipped channels don't cancel, and a disconnected one leaves a difference off"
    with scenarios {
  with_server(() => {
    set_up(["SIGNAL 1 DC 6", "SIGNAL 2 DC 7"])
    clipped = acquire("ARM NOW before=0 after=0")
    set_up(["INPUT 2 50"])
    overloaded = acquire("ARM NOW before=0 after=0")
    for source in ["1-2", "2-1"] {
      expect fetch("{clipped} {source}") == "over" and fetch("{overloaded} {source}") == "off"
      expect ask("MEASURE {clipped} {source} MEAN") == "INVALID clipped"
      expect ask("MEASURE {overloaded} {source} MEAN") == "INVALID disconnected"
    }
  })
}

test "a spike on one line of a pair is left out of the pair's times" with scenarios {
  spike = "300ns:1.5 300ns:-2 320ns:-2 320ns:1.5"
  with_server(() => {
    set_up([
      "INTERVAL 5ns",
      "SIGNAL 1 POINTS 0:2.5 50ns:3.5 500ns:3.5 550ns:2.5 1us:2.5",
      "SIGNAL 2 POINTS 0:2.5 50ns:1.5 {spike} 500ns:1.5 550ns:2.5 1us:2.5",
    ])
    id = acquire("ARM EDGE 2 FALLING level=0 before=500 after=500")
    expect ask("MEASURE {id} 1-2 MAX") == "OK 5.5"
    for source in ["1-2", "2-1"] {
      for kind in ["RISE", "FALL"] { expect is_about(ask("MEASURE {id} {source} {kind}"), 40e-9) }
      expect is_about(ask("MEASURE {id} {source} FREQUENCY"), 1e6)
    }
  })
}

test "a brief spike on a small triangle isn't timed in its place" with scenarios {
  (spike, trigger, kind, expected, error) = each(
    (
      "480ns:0 480ns:-0.2 520ns:-0.2 520ns:0 3us:0",
      "FALLING level=-0.1 before=50 after=550",
      "FREQUENCY",
      1e6,
      0.01,
    ),
    (
      "1360ns:0 1360ns:0.12 1400ns:0.12 1400ns:0 6us:0",
      "RISING level=0.06 before=250 after=250",
      "RISE",
      400e-9,
      0.1,
    ),
  )
  with_server(() => {
    set_up(["INTERVAL 10ns", "SIGNAL 1 POINTS 0:0 500ns:0.12 1us:0", "SIGNAL 2 POINTS 0:0 {spike}"])
    id = acquire("ARM EDGE 2 {trigger}")
    reply = ask("MEASURE {id} 1-2 {kind}")
    expect reply.starts_with("INVALID") or is_about(reply, expected, error)
    expect is_about(ask("MEASURE {id} 1 FREQUENCY"), 1e6, error: 0.01)
    expect is_about(ask("MEASURE {id} 1 RISE"), 400e-9, error: 0.1)
  })
}

test "a tall pulse in a difference is only timed in a window that shows it alone" with scenarios {
  with_server(() => {
    set_up_tall_pulse("")
    set_up(["SIGNAL 2 DC 1.5"])
    id = acquire("ARM EDGE 1 RISING level=2.5V before=1000 after=1000")
    for source in ["1-2", "2-1"] {
      for kind in ["RISE", "FALL"] {
        expect ask("MEASURE {id} {source} {kind}") == "INVALID irregular"
        expect is_about(ask("MEASURE {id} {source} {kind} from=-60 to=150"), 40e-9)
      }
    }
  })
}

test "of clients that arm at once, just one succeeds" with scenarios {
  with_server(() => {
    expect ask("INTERVAL 1ms") == "OK"
    replies = simulate(
      only: [],
      () => tasks.map_index(3, i => ask_as("client-{i}", "ARM NOW before=99999 after=0")),
    )
    id = id_in(replies.sorted()[2])
    busy = "ERR busy acquisition {id} is running"
    expect replies.sorted() == [busy, busy, "OK {id}"]
  })
}

test "an abort doesn't change what other clients are reading" with scenarios {
  with_server(() => {
    set_up(["INTERVAL 1ms"])
    id = begin("ARM EDGE 1 RISING level=0.5V before=1 after=2000 segments=3")
    step_to([1, 0])
    wait(2s)
    step_to([2])
    lines = ["FETCH {id} 1 segment=1 to=1", "ABORT {id}", "SEGMENTS {id}"]
    replies = simulate(only: [], () => tasks.map_index(3, i => ask_as("client-{i}", lines[i])))
    expect replies == [
      "OK from=-1 count=3 interval=0.001 samples=0,1,1",
      "OK aborted requested",
      "OK count=1 of=3 times=0",
    ]
  })
}

test "a line that isn't a command closes the connection" with scenarios {
  with_server(() => {
    unknown = write_bytes("a", "hello\nSETTINGS\n", 1s)
    expect unknown.bytes() == "ERR command there's no such command\n" and unknown.is_closed()

    long = write_bytes("b", "SETTINGS{" ".repeat(5000)}\n", 1s)
    expect long.bytes() == "ERR command a line may have 4096 bytes\n" and long.is_closed()
  })
}

test "a shutdown doesn't wait for an idle client" with scenarios {
  with_server(() => {
    expect ask("INTERVAL 1ms") == "OK"
    since = checkpoint()
    send_sigterm()
    expect since.exit_codes() == [0]
    expect checkpoint().at - since.at < 1000
  })
}
