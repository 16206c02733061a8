// Turns a line into a command whose values are all in range.
import ./arguments { refuse }
import ./scope { Change, Interval }

pub type Command = settings | change(Change)

// Returns none if the line doesn't begin with a command's name.
pub fn parse(line: [u8]) -> Command? {
  text = (try line.utf8()).lower_ascii()
  words = text.words().list()
  name = try words.first()
  rest = words[1..]
  match name {
    "settings" => {
      if not rest.is_empty() { refuse("usage: SETTINGS") }
      :settings
    }
    "interval" => :change(parse_interval(rest))
    else => none
  }
}

fn parse_interval(words: [Str]) -> Change {
  [text] = words else refuse("usage: INTERVAL time")
  time = arguments.time("the interval", text)
  :interval(Interval.of(time) else refuse("the interval must be from 1ns to 1ms"))
}
