// The helpers that the tests in scenes/ share. Those run the real main on a simulated network and
// clock, and each file there has one subject.
import server/scenarios { wait, write_bytes_until }

pub fn with_server(scenario: fn()) {
  scenarios.run(main, settings: ["--listen", "127.0.0.1:8090"], scenario)
}

// Sends a line on the named connection, which stays open, and returns the line that answers it.
pub fn ask_as(client: Str, line: Str) -> Text {
  reply = write_bytes_until(client, "{line}\n", 1s, so_far => so_far.bytes().ends_with("\n"))
  reply.bytes().utf8_lossy().trim_end()
}

pub fn ask(line: Str) -> Text { ask_as("script", line) }

pub fn set_up(lines: [Str]) {
  for line in lines { expect ask(line) == "OK" }
}

// Returns the id in an ARM's reply.
pub fn id_in(reply: Str) -> Int {
  reply.trim_prefix("OK ").to_int() else panic("ARM got {reply}")
}

pub fn begin(arm: Str) -> Int { id_in(ask(arm)) }

// Arms the scope, polls until it's done, and returns the acquisition's id.
pub fn acquire(arm: Str) -> Int {
  id = begin(arm)
  for _ in 0..100 {
    wait(20ms)
    if ask("STATUS {id}").starts_with("OK done") { return id }
  }

  panic("{arm} didn't finish: {id}")
}

// Returns just the samples of a FETCH's reply.
pub fn fetch(request: Str) -> Text {
  reply = ask("FETCH {request}")
  reply.cut_text("samples=").1 else reply
}

// Whether a reply is a number that's close to the expected one.
pub fn is_about(reply: Str, expected: F64, error: F64 = 0.02) -> Bool {
  reply.strip_prefix("OK ")?.to_float() is some(number) and (number / expected - 1.0).abs() <= error
}

// Sends each voltage to channel 1, with a pause before and after.
pub fn step_to(voltages: [Int]) {
  for volts in voltages {
    wait(50ms)
    set_up(["SIGNAL 1 DC {volts}"])
    wait(50ms)
  }
}

// Three segments of a noisy clock, which are each five cycles long.
pub fn acquire_overlapping(options: Str = "") -> Int {
  set_up(["INTERVAL 10ns", "SIGNAL 1 PULSE high=3.3V period=1us rise=80ns"])
  set_up(["NOISE 1 20mV", "NOISE 2 1V"])
  acquire("ARM EDGE 1 RISING level=1.5V hysteresis=0.1V before=250 after=250 segments=3 {options}")
}

// Captures 10 us on each side of a rise through 1 V, in a signal with these points.
pub fn acquire_points(points: Str) -> Int {
  set_up(["INTERVAL 5ns", "SIGNAL 1 POINTS {points}"])
  acquire("ARM EDGE 1 RISING level=1 before=2000 after=2000")
}
