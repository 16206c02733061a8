// Parses ARM.
import ./acquisition { Plan }
import ./arguments { Named, missing, refuse }
import ./memory { Length, max_samples }
import ./sample { Channel }
import ./segments { SegmentCount, max_segments }
import ./trigger { Event, Hysteresis, Polarity, Trigger, WidthLimits }

pub fn parse(words: [Str]) -> Plan {
  match words {
    ["now", ..] => Plan { trigger: none, length: arguments.read_named(words[1..], read_length) }
    [kind, channel, direction, ..] => arguments.read_named(words[3..], named => {
      trigger = read_trigger(edit named, kind, arguments.channel(channel), direction)
      length = read_length(edit named)
      holdoff = named.time("holdoff") else 0
      Plan { trigger, length, segments: read_segments(edit named, length), holdoff }
    })
    else => refuse("usage: ARM NOW ..., or ARM trigger channel direction ...")
  }
}

fn read_trigger(edit named: Named, kind: Str, channel: Channel, direction: Str) -> Trigger {
  event = read_event(edit named, kind)
  polarity = parse_polarity(direction)
  level = named.volts("level") else missing("level")
  hysteresis =
    Hysteresis.of(named.volts("hysteresis") else 0) else refuse("hysteresis can't be negative")
  if event is :runt(full) and polarity.sign * (full - level) <= 0 {
    refuse("full must be past level, in the pulse's direction")
  }

  Trigger { channel, polarity, level, hysteresis, event }
}

fn read_event(edit named: Named, kind: Str) -> Event {
  match kind {
    "edge" => :edge
    "width" => {
      (longer, shorter) = (named.time("longer"), named.time("shorter"))
      if longer is none and shorter is none { missing("longer or shorter") }
      :width(WidthLimits { longer_than: longer else 0, shorter_than: shorter })
    }
    "runt" => :runt(named.volts("full") else missing("full"))
    else => refuse("the trigger must be NOW, EDGE, WIDTH or RUNT")
  }
}

fn parse_polarity(direction: Str) -> Polarity {
  match direction {
    "rising" | "positive" => :positive
    "falling" | "negative" => :negative
    else => refuse("the direction must be RISING, FALLING, POSITIVE or NEGATIVE")
  }
}

fn read_length(edit named: Named) -> Length {
  before = named.integer("before") else missing("before")
  after = named.integer("after") else missing("after")
  if before < 0 or after < 0 { refuse("before and after can't be negative") }
  if after >= max_samples - before {
    refuse("the memory holds {max_samples} samples, including the trigger's")
  }

  Length { before, after }
}

fn read_segments(edit named: Named, length: Length) -> SegmentCount {
  count = SegmentCount.of(named.integer("segments") else 1)
    else refuse("segments must be from 1 to {max_segments}")
  if count * length.total() > max_samples {
    refuse("the memory holds {max_samples} samples, which the segments share")
  }

  count
}
