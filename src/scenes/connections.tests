// Connections, and the settings that they share.
import server/scenarios { checkpoint, send_sigterm, write_bytes }
import ../main { ask, ask_as, with_server }

test "clients share the settings" with scenarios {
  with_server(() => {
    expect ask("SETTINGS").starts_with("OK interval=0.00001")
    expect ask("\r\ninterval 2US\r") == "OK"
    expect ask_as("other", "SETTINGS").starts_with("OK interval=0.000002")
  })
}

test "each channel has its own range" with scenarios {
  with_server(() => {
    expect ask("RANGE 2 200mV center=-1.5") == "OK"
    expect ask("SETTINGS").contains("range1=5 center1=0")
    expect ask("SETTINGS").contains("range2=0.2 center2=-1.5")
  })
}

test "a bad argument changes nothing, and leaves the connection open" with scenarios {
  with_server(() => {
    settings = ask("SETTINGS")
    expect ask("INTERVAL 2ms") == "ERR argument the interval must be from 1ns to 1ms"
    expect ask("INTERVAL") == "ERR argument usage: INTERVAL time"
    expect ask("RANGE 3 1V") == "ERR argument the channel must be 1 or 2"
    expect ask("RANGE 1 10.5mV").starts_with("ERR argument the range must be whole millivolts")
    expect ask("RANGE 1 1V centre=1") == "ERR argument centre doesn't apply here"
    expect ask("RANGE 1 1V center=1 center=2") == "ERR argument center is given twice"
    expect ask("RANGE 1 1V é") == "ERR argument expected name=value, and not %C3%A9"
    expect ask("SETTINGS") == settings
  })
}

test "a line that isn't a command closes the connection" with scenarios {
  with_server(() => {
    unknown = write_bytes("a", "hello\nSETTINGS\n", 1s)
    expect unknown.bytes() == "ERR command there's no such command\n" and unknown.is_closed()

    long = write_bytes("b", "SETTINGS{" ".repeat(5000)}\n", 1s)
    expect long.bytes() == "ERR command a line may have 4096 bytes\n" and long.is_closed()
  })
}

test "a shutdown doesn't wait for an idle client" with scenarios {
  with_server(() => {
    expect ask("INTERVAL 1ms") == "OK"
    since = checkpoint()
    send_sigterm()
    expect since.exit_codes() == [0]
    expect checkpoint().at - since.at < 1000
  })
}
