// Reads the words that follow a command's name, and says what's wrong with a bad one.
import ./units { Microvolts, Nanoseconds }

pub data BadArgument { message: Text }

pub fn refuse(message: Str) -> never fails BadArgument { fail BadArgument { message } }

pub fn volts(name: Str, text: Str) -> Microvolts {
  units.parse_volts(text) else refuse("{name} must be whole microvolts from -100V to 100V")
}

pub fn time(name: Str, text: Str) -> Nanoseconds {
  units.parse_seconds(text) else refuse("{name} must be whole nanoseconds from 0s to 100s")
}
