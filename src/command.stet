// Turns a line into a command whose values are all in range.
import ./acquisition { Plan }
import ./arguments { refuse }
import ./arm_command
import ./capture { Interval, Window }
import ./measure { Kind }
import ./sample { Channel, Range, Reach }
import ./scope { Change }
import ./signal_command

pub type Command =
  | settings
  | relay(Channel)
  | change(Change)
  | arm(Plan)
  | status(id: Int)
  | segments(id: Int)
  | abort(id: Int)
  | fetch(id: Int, segment: Int?, window: Window)
  | measure(id: Int, segment: Int?, window: Window, kind: Kind)

// Returns none if the line doesn't begin with a command's name.
pub fn parse(line: [u8]) -> Command? {
  text = (try line.utf8()).lower_ascii()
  words = text.words().list()
  name = try words.first()
  rest = words[1..]
  match name {
    "settings" => {
      if not rest.is_empty() { refuse("usage: SETTINGS") }
      :settings
    }
    "interval" => :change(parse_interval(rest))
    "range" => :change(parse_range(rest))
    "input" => parse_input(rest)
    "signal" => {
      [channel, kind, ..] = rest else refuse("usage: SIGNAL channel shape ...")
      :change(:shape(arguments.channel(channel), signal_command.parse_shape(kind, rest[2..])))
    }
    "noise" => {
      [channel, peak] = rest else refuse("usage: NOISE channel volts")
      :change(:noise(arguments.channel(channel), signal_command.parse_noise(peak)))
    }
    "glitch" => {
      [channel, ..] = rest else refuse("usage: GLITCH channel every= width= height=")
      :change(:glitches(arguments.channel(channel), signal_command.parse_glitches(rest[1..])))
    }
    "arm" => :arm(arm_command.parse(rest))
    "status" => :status(parse_id(rest, "usage: STATUS id"))
    "segments" => :segments(parse_id(rest, "usage: SEGMENTS id"))
    "abort" => :abort(parse_id(rest, "usage: ABORT id"))
    "fetch" => {
      [id_text, source, ..] = rest else refuse("usage: FETCH id channel [segment=] [from=] [to=]")
      id = arguments.id(id_text)
      (segment, window) = parse_selection(source, rest[2..])
      :fetch(id, segment, window)
    }
    "measure" => {
      [id_text, source, kind, ..] =
        rest else refuse("usage: MEASURE id channel kind [segment=] [from=] [to=]")
      id = arguments.id(id_text)
      (segment, window) = parse_selection(source, rest[3..])
      :measure(id, segment, window, parse_kind(kind))
    }
    else => none
  }
}

fn parse_interval(words: [Str]) -> Change {
  [text] = words else refuse("usage: INTERVAL time")
  time = arguments.time("the interval", text)
  :interval(Interval.of(time) else refuse("the interval must be from 1ns to 1ms"))
}

fn parse_range(words: [Str]) -> Change {
  [channel, text, ..] = words else refuse("usage: RANGE channel volts [center=]")
  reach = Reach.of(arguments.volts("the range", text))
    else refuse("the range must be whole millivolts from 10mV to 100V")
  center = arguments.read_named(words[2..], named => named.volts("center") else 0)
  :range(arguments.channel(channel), Range { reach, center })
}

fn parse_input(words: [Str]) -> Command {
  match words {
    [channel] => :relay(arguments.channel(channel))
    [channel, "1m"] => :change(:connect(arguments.channel(channel), :high))
    [channel, "50"] => :change(:connect(arguments.channel(channel), :low))
    else => refuse("usage: INPUT channel [1M or 50]")
  }
}

fn parse_id(words: [Str], usage: Str) -> Int {
  [text] = words else refuse(usage)
  arguments.id(text)
}

// Returns the segment's number, if one is given, and the window in it.
fn parse_selection(source: Str, words: [Str]) -> (Int?, Window) {
  (segment, from, to) = arguments.read_named(
    words,
    named => (named.integer("segment"), named.integer("from"), named.integer("to")),
  )
  (segment, Window { source: arguments.source(source), from, to })
}

fn parse_kind(name: Str) -> Kind {
  Kind.from_name(name)
    else refuse("the kinds are {Kind.all.map(kind => kind.name.upper_ascii()).join(", ")}")
}
