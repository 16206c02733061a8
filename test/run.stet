// Tries the built server on real sockets. Tests of behavior and races are in src/main.tests.
import exec
import net
import settings
import unix

// Sends a line, and returns the line that answers it.
fn ask(client: net.Conn, line: Str) -> Text {
  client.add("{line}\n".bytes)
  var reply = List<u8>()
  while not reply.ends_with("\n") {
    reply.extend(client.next() else panic("the server hung up after {line}"))
  }

  reply.utf8_lossy().trim_end()
}

fn expect_reply(client: net.Conn, line: Str, expected: Str) {
  reply = ask(client, line)
  if reply != expected { panic("{line} got {reply}, and not {expected}") }
}

fn main() {
  program = Env.get("PROGRAM") else panic("PROGRAM isn't set")
  port = settings.port("PORT") else panic("PORT isn't set")
  command = exec.any_program(program, ["--listen", "127.0.0.1:{port}"])
  :started(server) = exec.start(command, exec.Start { output: :pipe, error: :inherit })
    else panic("the server didn't start")
  if Exec.stream(server, :output)?.next() is none { panic("the server didn't start") }

  client = net.connect("127.0.0.1", port)
  expect_reply(client, "INTERVAL 1us", "OK")

  // On Windows, :term is a kill.
  stopped = exec.stop(server, :term, 10s)
  if stopped is not :exited(0) and Process.system() is not :windows {
    panic("the server didn't stop cleanly")
  }
}
