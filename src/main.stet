// scope --listen HOST:PORT
//
// An oscilloscope that samples made-up signals. README.md describes its commands.

import cli
import clock { random_id }
import net
import tasks
import server/listener
import ./scope { Bench, Scope, max_first_id }
import ./talk

data Options is cli.Cli {
  listen: net.Address,  // where clients connect
}

// The exit code is 2 for a bad option, and 1 for any other failure.
fn main() {
  Options { listen: address } = cli.read<Options>("scope")

  // Nothing is saved, so chance keeps this run's ids apart from an earlier one's. The date wouldn't
  // do, since it can be set back.
  with Bench = Scope.new(Clock.monotonic(), first_id: 1 + random_id(max_first_id)) {
    has_listened = listener.serve(
      address.host,
      address.port,
      talk.options,
      port => Console.line("listening on {address.line_with_port(port)}"),
      connection => talk.handle_connection(edit connection),
      talk.send_goodbye,
      background: keep_sampling,
    )
    if not has_listened { tasks.quit(1) }
  }
}

fn keep_sampling() {
  while tasks.sleep(10ms) is :woke { Bench.catch_up(Clock.monotonic()) }
}
