// Reads the words that follow a command's name, and says what's wrong with a bad one.
import ./sample { Channel, Source }
import ./units { Microvolts, Nanoseconds }

pub data BadArgument { message: Text }

pub fn refuse(message: Str) -> never fails BadArgument { fail BadArgument { message } }

pub fn volts(name: Str, text: Str) -> Microvolts {
  units.parse_volts(text) else refuse("{name} must be whole microvolts from -100V to 100V")
}

pub fn time(name: Str, text: Str) -> Nanoseconds {
  units.parse_seconds(text) else refuse("{name} must be whole nanoseconds from 0s to 100s")
}

pub fn channel(text: Str) -> Channel {
  Channel.all.first_where(each => each.label == text) else refuse("the channel must be 1 or 2")
}

pub fn source(text: Str) -> Source {
  Source.all.first_where(each => each.label == text)
    else refuse("the channel must be 1, 2, 1-2 or 2-1")
}

pub fn id(text: Str) -> Int {
  text.to_int() else refuse("an id is the number that ARM returned")
}

// The `name=value` words of a command that haven't been read yet.
pub type Named { unread: Map<Text, Text> }

// Calls `read` with the words, and refuses any that it didn't read, so a misspelling isn't ignored.
pub fn read_named<T: Owned>(words: [Str], read: fn(edit Named) -> T fails BadArgument) -> T {
  var named = Named { unread: Map() }
  for word in words {
    (name, rest) = word.cut('=')
    value = rest else refuse("expected name=value, and not {printable(word)}")
    if named.unread.has(name) { refuse("{printable(name)} is given twice") }
    named.unread[name] = value
  }

  parsed = read(edit named)
  for name, _ in named.unread { refuse("{printable(name)} doesn't apply here") }
  parsed
}

// A reply is one line of plain text, whatever the client sent.
fn printable(word: Str) -> Text { word.first_bytes(40).percent_encode() }

pub fn missing(name: Str) -> never fails BadArgument { refuse("{name} is missing") }

pub fn Named.volts(edit self, name: Str) -> Microvolts? {
  volts(name, try @unread.swap_remove(name))
}

pub fn Named.time(edit self, name: Str) -> Nanoseconds? {
  time(name, try @unread.swap_remove(name))
}

pub fn Named.integer(edit self, name: Str) -> Int? {
  text = try @unread.swap_remove(name)
  text.to_int() else refuse("{name} must be a whole number")
}
