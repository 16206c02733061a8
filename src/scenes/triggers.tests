// Which events fire a trigger, and which triggers are refused.
import server/scenarios { wait, write_bytes }
import ../main { acquire, ask, begin, fetch, set_up, with_server }

// Steps channel 1 from 0 V to 3.3 V once an acquisition is waiting, and returns its id. A scene
// lets 100 ms pass after each reply, so this first tries sending the STATUS and the step with the
// ARM.
fn step_once_waiting(arm: Str) -> Int {
  id = acquire("ARM NOW before=0 after=0") + 1
  reply = write_bytes("script", "{arm}\nSTATUS {id}\nSIGNAL 1 DC 3.3\n", 1s).bytes()
  if reply == "OK {id}\nOK waiting\nOK\n" { return id }
  expect reply == "OK {id}\nOK filling\nOK\n" and ask("ABORT {id}") == "OK aborted requested"

  set_up(["SIGNAL 1 DC 0"])
  expect begin(arm) == id + 1 and ask("STATUS {id + 1}") == "OK waiting"
  set_up(["SIGNAL 1 DC 3.3"])
  id + 1
}

test "a script arms, waits until the scope is ready, and then stimulates" with scenarios {
  with_server(() => {
    id = begin("ARM EDGE 2 RISING level=1.5 before=3 after=2")
    set_up(["SIGNAL 1 DC 2V"])
    wait(50ms)
    expect ask("STATUS {id}") == "OK waiting"
    set_up(["SIGNAL 2 DC 3.3V"])
    wait(50ms)
    expect fetch("{id} 2") == "0,0,0,3.3,3.3,3.3"
    expect fetch("{id} 1") == "2,2,2,2,2,2"
  })
}

test "a step that comes right after waiting is caught, with no samples before it" with scenarios {
  interval = each("1ms", "500us")
  with_server(() => {
    set_up(["INTERVAL {interval}"])
    id = step_once_waiting("ARM EDGE 1 RISING level=1V before=0 after=9")
    expect ask("STATUS {id}").starts_with("OK done")
    expect fetch("{id} 1") == "3.3{",3.3".repeat(9)}"
  })
}

test "three pulses that come right after waiting are all counted" with scenarios {
  trigger = each("EDGE 1 RISING", "WIDTH 1 POSITIVE longer=5ms", "RUNT 1 POSITIVE full=4V")
  with_server(() => {
    set_up(["INTERVAL 1ms"])
    id = step_once_waiting("ARM {trigger} level=1V before=0 after=2 segments=10")
    for volts in ["0", "3.3", "0", "3.3", "0"] { set_up(["SIGNAL 1 DC {volts}"]) }
    expect ask("ABORT {id}") == "OK aborted requested"
    expect ask("SEGMENTS {id}").starts_with("OK count=3 ")
  })
}

test "an edge that comes while the memory fills is passed over" with scenarios {
  with_server(() => {
    set_up(["INTERVAL 1ms", "SIGNAL 1 DC 3V"])
    id = begin("ARM EDGE 1 FALLING level=1.5 before=1000 after=0")
    wait(100ms)
    set_up(["SIGNAL 1 DC 0V"])
    wait(2s)
    expect ask("STATUS {id}") == "OK waiting"
  })
}

test "a dip that's within the hysteresis isn't a rest" with scenarios {
  with_server(() => {
    set_up(["SIGNAL 2 PULSE low=1.5 high=3 period=1ms"])
    id = begin("ARM EDGE 2 RISING level=2 hysteresis=0.5 before=1 after=0")
    wait(20ms)
    expect ask("STATUS {id}") == "OK waiting"
    set_up(["SIGNAL 2 PULSE low=1.495 high=3 period=1ms"])
    wait(20ms)
    expect fetch("{id} 2") == "1.495,3"
  })
}

test "the width and runt triggers each pick their own pulse out of a train" with scenarios {
  with_server(() => {
    full = "0:3 50us:3 50us:0 100us:0"
    narrow = "100us:3 120us:3 120us:0 200us:0"
    runt = "200us:1.5 240us:1.5 240us:0 300us:0"
    set_up(["SIGNAL 1 POINTS {full} {narrow} {runt}"])

    id = acquire("ARM WIDTH 1 POSITIVE level=1 shorter=30us before=5 after=1")
    expect fetch("{id} 1") == "0,0,0,3,3,0,0"
    runt_id = acquire("ARM RUNT 1 POSITIVE level=1 full=2.5 before=5 after=1")
    expect fetch("{runt_id} 1") == "0,1.5,1.5,1.5,1.5,0,0"
    gap_id = acquire("ARM WIDTH 1 NEGATIVE level=1 longer=70us before=9 after=0")
    expect fetch("{gap_id} 1") == "3,0,0,0,0,0,0,0,0,1.5"
  })
}

test "a rare glitch is caught as a runt in a noisy signal, until it's turned off" with scenarios {
  with_server(() => {
    set_up(["NOISE 1 100mV", "GLITCH 1 every=50ms width=30us height=1.5V"])
    arm = "ARM RUNT 1 POSITIVE level=1 full=2.5 before=4 after=0"
    id = acquire(arm)
    readings = fetch("{id} 1").split(',').filter_map(text => text.to_float())
    expect readings.size == 5 and readings[1..4] != [1.5, 1.5, 1.5]
    for i, clean in [0.0, 1.5, 1.5, 1.5, 0.0] { expect (readings[i] - clean).abs() < 0.101 }

    set_up(["GLITCH 1 OFF"])
    expect begin(arm) == id + 1
    wait(300ms)
    expect ask("STATUS {id + 1}") == "OK waiting"
  })
}

test "a pulse that reads as full does isn't a runt, and one that reads less is" with scenarios {
  (up, down) = ("POSITIVE level=0.8V", "NEGATIVE level=-0.8V")
  (range, levels, trigger, status) = each(
    ("7V", "high=3.3V", "{up} full=3.3V", "waiting"),
    ("7V", "high=3.295V", "{up} full=3.3V", "waiting"),
    ("7V", "high=3.29V", "{up} full=3.3V", "done"),
    ("7V", "high=3.3V", "{up} full=3.302V", "done"),
    ("7V", "low=-3.3V high=0", "{down} full=-3.3V", "waiting"),
    ("7V", "low=-3.29V high=0", "{down} full=-3.3V", "done"),
    ("5V center=3mV", "high=3.3V", "{up} full=3.3V", "waiting"),
  )
  with_server(() => {
    set_up(["INTERVAL 5ns", "RANGE 1 {range}", "SIGNAL 1 PULSE {levels} period=1us rise=40ns"])
    id = begin("ARM RUNT 1 {trigger} before=200 after=200")
    wait(50ms)
    expect ask("STATUS {id}").starts_with("OK {status}")
  })
}

test "a trigger that couldn't work is refused" with scenarios {
  with_server(() => {
    expect ask("ARM EDGE 1 RISING level=6 before=0 after=0").starts_with("ERR conflict")
    expect ask("ARM WIDTH 1 POSITIVE level=1 shorter=10us before=0 after=0")
      == "ERR conflict no whole number of samples has that width"
    set_up(["RANGE 2 10V"])
    expect begin("ARM EDGE 2 RISING level=6 before=0 after=0") > 0
  })
}

test "a runt trigger needs a reading that reaches its level and is short of full" with scenarios {
  (direction, sign) = each(("POSITIVE", ""), ("NEGATIVE", "-"))
  arm = "ARM RUNT 1 {direction} before=1 after=1"
  with_server(() => {
    expect ask("{arm} level={sign}1V full={sign}1.001V").starts_with("ERR conflict no reading")
    expect ask("{arm} level={sign}1.001V full={sign}1.004V").starts_with("ERR conflict no reading")
    expect begin("{arm} level={sign}1V full={sign}1.003V") > 0
  })
}
