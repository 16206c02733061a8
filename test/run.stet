// Tries the built server on real sockets, at its largest sizes. Tests of behavior and races are in
// src/scenes/.
import exec
import net
import settings
import tasks
import unix

// Sends a line, and returns the line that answers it.
fn ask(client: net.Conn, line: Str) -> Text {
  client.add("{line}\n".bytes)
  var reply = List<u8>()
  while not reply.ends_with("\n") {
    reply.extend(client.next() else panic("the server hung up after {line}"))
  }

  reply.utf8_lossy().trim_end()
}

fn expect_reply(client: net.Conn, line: Str, expected: Str) {
  reply = ask(client, line)
  if reply != expected { panic("{line} got {reply}, and not {expected}") }
}

// Arms the scope, polls until it's done, and returns the acquisition's id.
fn acquire(client: net.Conn, arm: Str) -> Text {
  id = ask(client, arm).trim_prefix("OK ")
  for _ in 0..3000 {
    if ask(client, "STATUS {id}").starts_with("OK done") { return id }
    _ = tasks.sleep(10ms)
  }

  panic("{arm} didn't finish: {id}")
}

fn expect_near(client: net.Conn, line: Str, expected: F64) {
  reply = ask(client, line)
  measured = reply.trim_prefix("OK ").to_float() else panic("{line} got {reply}")
  if (measured / expected - 1.0).abs() > 0.02 { panic("{line} got {reply}, and not {expected}") }
}

// The most work that a sample can take: 100 points, noise and glitches on both protected inputs.
fn load_both_channels(client: net.Conn) {
  expect_reply(client, "INTERVAL 1us", "OK")
  middle = List.filled_by(96, i => "{200 + i}us:-1.000001").join(" ")
  for channel in [1, 2] {
    for line in [
      "RANGE {channel} 4.999 center=1uV",
      "INPUT {channel} 50",
      "SIGNAL {channel} POINTS 0:-4 100us:-1 {middle} 500us:-4 1ms:-4",
      "NOISE {channel} 5mV",
      "GLITCH {channel} every=1us width=1ns height=1mV",
    ] {
      expect_reply(client, line, "OK")
    }
  }
}

fn measure_everything(client: net.Conn, id: Str) {
  expect_near(client, "MEASURE {id} 1 MIN", -4.0)
  expect_near(client, "MEASURE {id} 1 MAX", -1.0)
  expect_near(client, "MEASURE {id} 1 MEAN", -2.9575)
  measure_times(client, id)
}

fn measure_times(client: net.Conn, id: Str) {
  expect_near(client, "MEASURE {id} 2 RISE", 80e-6)
  expect_near(client, "MEASURE {id} 2 FALL", 164e-6)
  expect_near(client, "MEASURE {id} 2 FREQUENCY", 1000.0)
}

// The most segments that there can be, which overlap and fill the memory between them.
fn fetch_every_segment(client: net.Conn) {
  expect_reply(client, "INTERVAL 10ns", "OK")
  expect_reply(client, "SIGNAL 1 PULSE high=1V period=20ns", "OK")
  id = acquire(client, "ARM EDGE 1 RISING level=0.5V before=49 after=50 segments=1000")
  times = List.filled_by(1000, i => "0.{(20 * i).zero_pad(9)}".without_trailing_zeros())
  expect_reply(client, "SEGMENTS {id}", "OK count=1000 of=1000 times={times.join(",")}")

  samples = "OK from=-49 count=100 interval=0.00000001 samples=0,1{",0,1".repeat(49)}"
  for segment in 1..=1000 {
    expect_reply(client, "FETCH {id} 1 segment={segment}", samples)
    expect_reply(client, "MEASURE {id} 1 MEAN segment={segment}", "OK 0.5")
  }
}

// The ranges' steps have no common factor, so the difference has thousands of levels, and its
// samples have the most digits.
fn read_largest_difference(client: net.Conn) {
  for line in [
    "INTERVAL 1us",
    "RANGE 1 99.999 center=-100",
    "RANGE 2 97.003 center=100",
    "SIGNAL 1 PULSE low=-100 high=-30 period=10us",
    "SIGNAL 2 DC 100",
    "NOISE 1 4",
    "NOISE 2 4",
  ] {
    expect_reply(client, line, "OK")
  }

  id = acquire(client, "ARM NOW before=0 after=99999")
  (one, two) = (fetch_microvolts(client, "{id} 1"), fetch_microvolts(client, "{id} 2"))
  if fetch_microvolts(client, "{id} 1-2") != List.filled_by(100_000, i => one[i] - two[i]) {
    panic("1-2 isn't channel 1 minus channel 2")
  }

  expect_near(client, "MEASURE {id} 1-2 MEAN", -165.0)
  expect_near(client, "MEASURE {id} 2-1 FREQUENCY", 100_000.0)

  // These signals and their noise would overload the 50 Ω inputs.
  for channel in [1, 2] {
    expect_reply(client, "SIGNAL {channel} DC 0", "OK")
    expect_reply(client, "NOISE {channel} 0", "OK")
  }
}

fn fetch_microvolts(client: net.Conn, request: Str) -> List<Int> {
  reply = ask(client, "FETCH {request}")
  samples = reply.cut_text("samples=").1 else panic("FETCH {request} got {reply}")
  samples.split(',').map(text => {
    volts = text.to_float() else panic("a sample is {text}")
    (1e6 * volts).round().to_int() else panic("a sample is finite")
  })
}

// They all get the same whole capture, while the next acquisition runs.
fn fetch_from_many_clients(client: net.Conn, port: net.Port, id: Str) {
  expected = ask(client, "FETCH {id} 1")
  if expected.count(",") != 99_999 { panic("the capture has the wrong size") }
  _ = ask(client, "ARM EDGE 1 RISING level=3 before=99999 after=0")
  replies =
    tasks.map_index(50, _ => ask(net.connect("127.0.0.1", port), "FETCH {id} 1") == expected)
  if replies.has(false) { panic("a client got different samples") }
}

fn main() {
  program = Env.get("PROGRAM") else panic("PROGRAM isn't set")
  port = settings.port("PORT") else panic("PORT isn't set")
  command = exec.any_program(program, ["--listen", "127.0.0.1:{port}"])
  :started(server) = exec.start(command, exec.Start { output: :pipe, error: :inherit })
    else panic("the server didn't start")
  if Exec.stream(server, :output)?.next() is none { panic("the server didn't start") }

  client = net.connect("127.0.0.1", port)
  fetch_every_segment(client)
  read_largest_difference(client)
  load_both_channels(client)
  arm = "ARM EDGE 1 RISING level=-2.5 hysteresis=0.1 before=50000 after=49999"
  id = acquire(client, arm)
  measure_everything(client, id)
  expect_reply(client, "GLITCH 2 every=5ms width=4us height=5V", "OK")
  measure_times(client, acquire(client, arm))
  fetch_from_many_clients(client, port, id)

  // On Windows, :term is a kill.
  stopped = exec.stop(server, :term, 10s)
  if stopped is not :exited(0) and Process.system() is not :windows {
    panic("the server didn't stop cleanly")
  }
}
