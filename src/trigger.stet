// Watches one channel's samples for the event that a caller described.
must only panic explicitly

part proofs/trigger

import ./capture { Interval, Settings }
import ./sample { Channel, Range, Sample }
import ./units { Microvolts, Nanoseconds }

// A negative trigger is a positive one on the signal turned upside down.
pub table Polarity | sign: Int {
  positive         | 1
  negative         | -1
}

pub type Hysteresis = Microvolts where it >= 0

pub data WidthLimits { longer_than: Nanoseconds = 0, shorter_than: Nanoseconds? = none }

spec fn WidthLimits.include(self, width: Int) -> Bool {
  width > @longer_than and not (@shorter_than is some(limit) and width >= limit)
}

// Whether a pulse of this many samples is within the limits.
fn WidthLimits.admit(self, count: Int, interval: Interval) -> Bool {
  claim result == @include(count * interval)

  width = i128(count) * interval
  width > @longer_than and (@shorter_than.map(limit => width < limit) else true)
}

pub fn WidthLimits.can_be_met(self, interval: Interval) -> Bool {
  claim result == any count: Int { @include(count * interval) }

  @admit(@longer_than / interval + 1, interval)
}

pub type Event = edge | width(WidthLimits) | runt(full: Microvolts)

// The signal is at rest when it's short of `level` by more than `hysteresis`. An edge is the first
// sample at or past `level` after a rest. A pulse runs from an edge to the last such sample before
// the next rest, and that rest is where a width or runt trigger fires.
pub data Trigger {
  channel: Channel,
  polarity: Polarity,
  level: Microvolts,
  hysteresis: Hysteresis = 0,
  event: Event,
}

// Whether a sample is at or past a threshold. The claims compare samples by this, and not by the
// code's heights.
pub spec fn Polarity.is_past(self, sample: Sample, threshold: Int) -> Bool {
  match sample {
    :volts(reading) => if self is :positive { reading >= threshold } else { reading <= threshold }
    :over => self is :positive
    :under => self is :negative
    :off => false
  }
}

// A signal is at rest when it's short of this.
pub spec fn Trigger.rest_level(self) -> Int {
  if @polarity is :positive { @level - @hysteresis } else { @level + @hysteresis }
}

pub spec fn Trigger.thresholds(self) -> [Int] {
  [Int(@level), @rest_level()] + if @event is :runt(full) { [Int(full)] } else { [] }
}

spec fn Trigger.rests(self, sample: Sample) -> Bool { not @polarity.is_past(sample, @rest_level()) }

spec fn Trigger.reaches(self, sample: Sample) -> Bool { @polarity.is_past(sample, @level) }

// Whether a sample is at or past what a voltage of exactly `full` would read.
spec fn Trigger.is_full(self, sample: Sample, full: Microvolts, settings: Settings) -> Bool {
  @polarity.is_past(sample, settings.ranges[Int(@channel)].round(full))
}

// Whether the sample at `at` is the first to reach the level after a rest.
spec fn Trigger.has_edge(self, samples: [Sample], at: Int) -> Bool {
  0 <= at < samples.size and @reaches(samples[at]) and any rest in 0..at {
    @rests(samples[rest]) and every i in rest..at { not @reaches(samples[i]) }
  }
}

// Whether a pulse runs from `first` to `last`, and the rest that ends it is the last sample.
spec fn Trigger.ends_pulse(self, samples: [Sample], first: Int, last: Int) -> Bool {
  0 <= first <= last < samples.size - 1
    and @has_edge(samples, first)
    and @reaches(samples[last])
    and @rests(samples[samples.size - 1])
    and (every i in first..samples.size - 1 { not @rests(samples[i]) })
    and every i in last + 1..samples.size - 1 { not @reaches(samples[i]) }
}

// Whether the event happens at the last of these samples, as README.md describes it.
pub spec fn Trigger.fires(self, samples: [Sample], settings: Settings) -> Bool {
  opaque

  match @event {
    :edge => @has_edge(samples, samples.size - 1)
    :width(limits) => any first in 0..samples.size {
      any last in 0..samples.size {
        @ends_pulse(samples, first, last) and limits.include((last - first + 1) * settings.interval)
      }
    }
    :runt(full) => any first in 0..samples.size {
      any last in 0..samples.size {
        @ends_pulse(samples, first, last)
          and every i in first..=last { not @is_full(samples[i], full, settings) }
      }
    }
  }
}

// With a trigger that fits, a sample is on the same side of each threshold as its voltage, even if
// it's clipped. Only rounding can move it across, from within half a step.
pub proof fn compares_as_the_voltage_does(trigger: Trigger, range: Range, voltage: Int) {
  require trigger.fits(range)

  claim every threshold in trigger.thresholds() {
    is_past = if trigger.polarity is :positive {
      voltage >= threshold
    } else {
      voltage <= threshold
    }

    sample = range.digitize(voltage)
    trigger.polarity.is_past(sample, threshold) == is_past
      or (sample is :volts(_) and 2000 * (voltage - threshold).abs() <= range.reach)
  }
}

// A pulse whose voltage was at or past `full` at any of its samples isn't a runt, on any range.
pub proof fn full_pulse_is_no_runt(
  trigger: Trigger,
  settings: Settings,
  samples: [Sample],
  first: Int,
  last: Int,
  voltage: Int,
) {
  spec range = settings.ranges[Int(trigger.channel)]

  require trigger.fits(range), trigger.ends_pulse(samples, first, last)
  require trigger.event is :runt(full) and trigger.polarity.sign * (voltage - full) >= 0
  require any i in first..=last { samples[i] == range.digitize(voltage) }

  claim not trigger.fires(samples, settings)
}

// A clipped sample can only be compared with a threshold that's inside the range.
pub fn Trigger.fits(self, range: Range) -> Bool {
  claim result
    == every threshold in @thresholds() { (threshold - range.center).abs() <= range.reach }

  if @event is :runt(full) and not range.covers(full) { return false }
  range.covers(@level) and range.covers(@level - @polarity.sign * @hysteresis)
}

// Whether any reading could reach the level and not `full`.
pub fn Trigger.can_see_runt(self, full: Microvolts, settings: Settings) -> Bool {
  spec range = settings.ranges[Int(@channel)]
  proved require range.covers(@level) and range.covers(full)
  claim result == any voltage: Int {
    @reaches(range.digitize(voltage)) and not @is_full(range.digitize(voltage), full, settings)
  }

  spec step_short = range.round(full) - @polarity.sign * range.step()
  prove if range.covers(step_short) { range.digitize(step_short).reading() == step_short }
  @is_reached(@full_height(full, settings) - settings.ranges[Int(@channel)].step())
}

// A voltage in the trigger's direction, so that every pulse points up.
type Height = Int where -beyond_any_range <= it <= beyond_any_range

const beyond_any_range = 1 << 31

fn Trigger.height(self, sample: Sample) -> Height {
  proved require sample is not :off
  claim @is_reached(result) == @polarity.is_past(sample, @level)
  claim @is_rest(result) == not @polarity.is_past(sample, @rest_level())
  claim every threshold in 1 - beyond_any_range..beyond_any_range {
    (result >= @polarity.sign * threshold) == @polarity.is_past(sample, threshold)
  }

  @polarity.sign * match sample {
    :volts(reading) => Int(reading)
    :over => beyond_any_range
    :under => -beyond_any_range
    :off => never
  }
}

fn Trigger.is_rest(self, height: Height) -> Bool { height < @polarity.sign * @level - @hysteresis }

fn Trigger.is_reached(self, height: Height) -> Bool { height >= @polarity.sign * @level }

// `full` is rounded as a sample is, or a pulse that got there could read short of it.
fn Trigger.full_height(self, full: Microvolts, settings: Settings) -> Height {
  @polarity.sign * settings.ranges[Int(@channel)].round(full)
}

// The part of a run that reached the level: where it first and last did, and how high it got.
data Pulse { first: Size, last: Size, peak: Height }

// `seen` has every sample that it was given. The run is those since the signal was last at rest.
pub type Detector {
  pub readonly trigger: Trigger,
  pub readonly settings: Settings,
  has_rested: Bool = false,
  run_size: Size = 0,
  pulse: Pulse? = none,
  pub readonly seen: ProofOnly<List<Sample>> = proof_only([]),
}
  claim @run_size <= @seen.size and @has_rested == (@run_size < @seen.size)
  claim if @has_rested { @trigger.rests(@seen[@seen.size - @run_size - 1]) }
  claim every i in @seen.size - @run_size..@seen.size { not @trigger.rests(@seen[i]) }
  claim if @pulse is none {
    every i in @seen.size - @run_size..@seen.size { not @trigger.reaches(@seen[i]) }
  }
  claim if @pulse is some(pulse) {
    pulse.sums_up(@trigger, @settings, @seen, @seen.size - @run_size)
  }

// Whether this is the pulse of the run that begins at `start`.
spec fn Pulse.sums_up(
  self,
  trigger: Trigger,
  settings: Settings,
  seen: [Sample],
  start: Int,
) -> Bool {
  (first, last) = (start + @first, start + @last)
  0 <= start <= first <= last < seen.size
    and trigger.reaches(seen[first])
    and trigger.reaches(seen[last])
    and (every i in start..seen.size {
      if trigger.reaches(seen[i]) { first <= i <= last }
    })
    and if trigger.event is :runt(full) {
      (@peak >= trigger.full_height(full, settings))
        == any i in first..=last { trigger.is_full(seen[i], full, settings) }
    }
}

pub fn Detector.new(trigger: Trigger, settings: Settings) -> Detector {
  claim result.trigger == trigger and result.settings == settings and result.seen.is_empty()

  Detector { trigger, settings }
}

// Returns whether the event happens at this sample.
pub fn Detector.watch(edit self, sample: Sample) -> Bool {
  proved require sample is not :off
  claim @trigger == old @trigger and @settings == old @settings and @seen == old @seen + [sample]
  claim result == @trigger.fires(@seen, @settings)

  @seen = proof_only(@seen + [sample])
  height = @trigger.height(sample)
  if @trigger.is_rest(height) {
    is_event = @has_rested and @pulse is some(pulse) and @trigger.fires_after(pulse, @settings)
    @has_rested = true
    @run_size = 0
    @pulse = none
    return is_event
  }

  is_edge = @has_rested and @pulse is none and @trigger.is_reached(height)
  if @trigger.is_reached(height) {
    @pulse = match @pulse {
      some(pulse) => Pulse { first: pulse.first, last: @run_size, peak: max(pulse.peak, height) }
      none => Pulse { first: @run_size, last: @run_size, peak: height }
    }
  }

  @run_size += 1
  is_edge and @trigger.event is :edge
}

fn Trigger.fires_after(self, pulse: Pulse, settings: Settings) -> Bool {
  match @event {
    :edge => false
    :width(limits) => limits.admit(pulse.last - pulse.first + 1, settings.interval)
    :runt(full) => pulse.peak < @full_height(full, settings)
  }
}
