// What an acquisition has captured so far.
must only panic explicitly

import ./capture { Capture }

pub const max_segments = 1000

pub type SegmentCount = Int where 1 <= it <= max_segments

// How many segments were asked for, and those that are whole, in the order of their triggers.
pub data Segments { asked: SegmentCount, whole: List<Frozen<Capture>> = [] }

// Where a caller's segment is in `whole`, or would be. One of several has to be named, so that it
// can't be taken for them all.
pub fn Segments.index_of(self, number: Int?) -> Size? {
  match number {
    none if @asked == 1 => 0
    some(given) if 1 <= given <= @asked => given - 1
    else => none
  }
}

// When each whole segment triggered, in nanoseconds of the signals' time after the first one did.
pub data Timeline { asked: SegmentCount, times: List<Int> }

pub fn Segments.timeline(self) -> Timeline {
  var times = List<Int>()
  for capture in @whole {
    samples = capture.trigger_at - @whole[0].trigger_at
    time =
      samples.checked_mul(capture.settings.interval) else panic("the server has run for 292 years")
    times.push(time)
  }

  Timeline { asked: @asked, times }
}
