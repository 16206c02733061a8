// Handles one connection: it reads each line, runs it, and sends one line in reply.
import net
import tasks
import server/listener
import ./capture { OutsideCapture }
import ./command { Command }
import ./measure { Invalid, measure }
import ./reply
import ./scope { Bench, Refusal }
import ./timing/untimeable { Untimeable }

const max_line_size = 4096

// Enough for a copy of the longest trace, and for its text. Timing it takes twice as much.
const trace_memory = 4 << 20

pub const options: listener.Options = listener.Options {
  shutdown_timeout: 4s,
  files_per_connection: 0,
  limits: tasks.Limits { cpu: :per_slice(10s), memory: 4 * trace_memory },
}

pub fn handle_connection(edit connection: listener.Connection) {
  loop {
    connection.mark_idle()  // A shutdown doesn't wait for a connection that is between requests.
    line = connection.read_line(max_line_size)
    if line.trim().is_empty() { continue }

    parsed = command.parse(line) catch e {
      connection.send("ERR argument {e.message}\n")
      continue
    }

    // This closes the connection, since the client may be speaking some other protocol.
    request = parsed else return connection.send("ERR command there's no such command\n")
    if request is :fetch(_, _, _) { connection.reserve_memory(trace_memory) }
    if request is :measure(_, _, _, _) { connection.reserve_memory(2 * trace_memory) }
    connection.send(answer(request) + "\n")
  }
}

fn answer(request: Command) -> Text {
  run(request) catch e {
    match e {
      Refusal(refusal) => reply.refusal(refusal)
      OutsideCapture(failure) => reply.outside_capture(failure)
      Invalid(reason) => reply.invalid(reason)
      Untimeable(reason) => reply.untimeable(reason)
    }
  }
}

fn run(request: Command) -> Text {
  // The samples that were due before this command mustn't be affected by it.
  claim before Bench.apply(_) { Bench.catch_up called }
  claim before Bench.arm(_) { Bench.catch_up called }
  claim before Bench.abort(_) { Bench.catch_up called }

  Bench.catch_up(Clock.monotonic())

  match request {
    :settings => reply.settings(Bench.settings())
    :relay(channel) => reply.relay(Bench.relay(channel))
    :change(change) => {
      Bench.apply(change)
      "OK"
    }
    :arm(plan) => "OK {Bench.arm(plan)}"
    :status(id) => reply.progress(Bench.progress(id))
    :segments(id) => reply.timeline(Bench.timeline(id))
    :abort(id) => {
      Bench.abort(id)
      reply.progress(Bench.progress(id))
    }
    :fetch(id, segment, window) => reply.samples(Bench.capture(id, segment).trace(window))
    :measure(id, segment, window, kind) =>
      reply.measurement(measure(kind, Bench.capture(id, segment).trace(window)))
  }
}

// The listener calls this whenever a connection ends, unless handle_connection returned normally.
pub fn send_goodbye(socket: net.Conn, reason: listener.EndReason) {
  match reason {
    :full => _ = Net.write(socket, "ERR full the server has no room\n")
    :too_long => _ = Net.write(socket, "ERR command a line may have {max_line_size} bytes\n")
    :draining | :idle | :stopped(_) | :closed | :aborted => {}
  }
}
