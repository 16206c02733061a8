// Decides how many samples are due. The signals run in real time, or in slow motion if that would
// take over 250,000 samples a second.
must only panic explicitly

import ./capture { Interval }

// The costliest signals then take about an eighth of a core, which leaves the rest for callers.
const shortest_step_ns = 4000

// After a longer stall the signals resume where they were, so no sample is ever skipped.
const longest_catch_up = 50ms

type Leftover = Int where 0 <= it < 1_000_000

pub type Pace { last: MonotonicTime, leftover_ns: Leftover = 0 }

pub fn Pace.new(now: MonotonicTime) -> Pace { Pace { last: now } }

pub fn Pace.take_due(edit self, now: MonotonicTime, interval: Interval) -> Int {
  elapsed = (now - @last).clamp(0s, longest_catch_up)
  step = max(interval, shortest_step_ns)
  owed = @leftover_ns + elapsed.micros() * 1000
  @last = now
  @leftover_ns = owed % step
  owed / step
}
