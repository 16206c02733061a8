// Watches one channel's samples for the event that a caller described.
must only panic explicitly

import ./capture { Interval }
import ./sample { Channel, Range, Sample }
import ./units { Microvolts, Nanoseconds }

// A negative trigger is a positive one on the signal turned upside down.
pub table Polarity | sign: Int {
  positive         | 1
  negative         | -1
}

pub type Hysteresis = Microvolts where it >= 0

pub data WidthLimits { longer_than: Nanoseconds = 0, shorter_than: Nanoseconds? = none }

// Whether a pulse of this many samples is within the limits.
fn WidthLimits.admit(self, count: Int, interval: Interval) -> Bool {
  claim result
    == (count * interval > @longer_than
      and not (@shorter_than is some(limit) and count * interval >= limit))

  width = i128(count) * interval
  width > @longer_than and (@shorter_than.map(limit => width < limit) else true)
}

pub fn WidthLimits.can_be_met(self, interval: Interval) -> Bool {
  claim result == any count: Int { @admit(count, interval) }

  @admit(@longer_than / interval + 1, interval)
}

pub type Event = edge | width(WidthLimits) | runt(full: Microvolts)

// The signal is at rest when it's short of `level` by more than `hysteresis`. An edge is the first
// sample at or past `level` after a rest. A pulse runs from an edge to the last such sample before
// the next rest, and that rest is where a width or runt trigger fires.
pub data Trigger {
  channel: Channel,
  polarity: Polarity,
  level: Microvolts,
  hysteresis: Hysteresis = 0,
  event: Event,
}

// Whether a sample is at or past a threshold. The claims compare samples by this, and not by the
// code's heights.
pub spec fn Polarity.is_past(self, sample: Sample, threshold: Int) -> Bool {
  match sample {
    :volts(reading) => if self is :positive { reading >= threshold } else { reading <= threshold }
    :over => self is :positive
    :under => self is :negative
    :off => false
  }
}

// A signal is at rest when it's short of this.
pub spec fn Trigger.rest_level(self) -> Int {
  if @polarity is :positive { @level - @hysteresis } else { @level + @hysteresis }
}

pub spec fn Trigger.thresholds(self) -> [Int] {
  [Int(@level), @rest_level()] + if @event is :runt(full) { [Int(full)] } else { [] }
}

// With a trigger that fits, a sample is on the same side of each threshold as its voltage, even if
// it's clipped. Only rounding can move it across, from within half a step.
pub proof fn compares_as_the_voltage_does(trigger: Trigger, range: Range, voltage: Int) {
  require trigger.fits(range)

  claim every threshold in trigger.thresholds() {
    is_past = if trigger.polarity is :positive {
      voltage >= threshold
    } else {
      voltage <= threshold
    }

    sample = range.digitize(voltage)
    trigger.polarity.is_past(sample, threshold) == is_past
      or (sample is :volts(_) and 2000 * (voltage - threshold).abs() <= range.reach)
  }
}

// A clipped sample can only be compared with a threshold that's inside the range.
pub fn Trigger.fits(self, range: Range) -> Bool {
  claim result
    == every threshold in @thresholds() { (threshold - range.center).abs() <= range.reach }

  if @event is :runt(full) and not range.covers(full) { return false }
  range.covers(@level) and range.covers(@level - @polarity.sign * @hysteresis)
}

// A voltage in the trigger's direction, so that every pulse points up.
type Height = Int where -beyond_any_range <= it <= beyond_any_range

const beyond_any_range = 1 << 31

fn Trigger.height(self, sample: Sample) -> Height {
  proved require sample is not :off
  claim @is_reached(result) == @polarity.is_past(sample, @level)
  claim @is_rest(result) == not @polarity.is_past(sample, @rest_level())
  claim if @event is :runt(full) {
    (result >= @polarity.sign * full) == @polarity.is_past(sample, full)
  }

  @polarity.sign * match sample {
    :volts(reading) => Int(reading)
    :over => beyond_any_range
    :under => -beyond_any_range
    :off => never
  }
}

fn Trigger.is_rest(self, height: Height) -> Bool { height < @polarity.sign * @level - @hysteresis }

fn Trigger.is_reached(self, height: Height) -> Bool { height >= @polarity.sign * @level }

// The part of a run that reached the level: where it first and last did, and how high it got.
data Pulse { first: Size, last: Size, peak: Height }

// `run` has the heights since the signal was last at rest.
pub type Detector {
  pub readonly trigger: Trigger,
  pub readonly interval: Interval,
  has_rested: Bool = false,
  run_size: Size = 0,
  pulse: Pulse? = none,
  run: ProofOnly<List<Height>> = proof_only([]),
}
  claim @run_size == @run.size
  claim if @pulse is none {
    every height in @run { not @trigger.is_reached(height) }
  }
  claim if @pulse is some(pulse) { spans(@trigger, @run, pulse.first, pulse.last) }
  claim if @pulse is some(pulse) {
    @run.has(pulse.peak) and every height in @run { height <= pulse.peak }
  }

// Whether these are the first and last positions in `run` that reach the level.
spec fn spans(trigger: Trigger, run: [Height], first: Int, last: Int) -> Bool {
  0 <= first <= last < run.size
    and trigger.is_reached(run[first])
    and trigger.is_reached(run[last])
    and every i in 0..run.size {
      if trigger.is_reached(run[i]) { first <= i <= last }
    }
}

pub fn Detector.new(trigger: Trigger, interval: Interval) -> Detector {
  Detector { trigger, interval }
}

// Returns whether the event happens at this sample.
pub fn Detector.watch(edit self, sample: Sample) -> Bool {
  proved require sample is not :off
  spec now = (old @trigger).height(sample)
  spec has_pulse = any height in old @run { (old @trigger).is_reached(height) }
  spec ends_pulse = old @has_rested and has_pulse and (old @trigger).is_rest(now)
  claim @trigger == old @trigger and @interval == old @interval
  claim @has_rested == (old @has_rested or @trigger.is_rest(now))
  claim if @trigger.is_rest(now) { @run.is_empty() } else { @run == old @run + [now] }

  claim if @trigger.event is :edge {
    result == (old @has_rested and not has_pulse and @trigger.is_reached(now))
  }

  claim if @trigger.event is :runt(full) {
    result == (ends_pulse and every height in old @run { height < @trigger.polarity.sign * full })
  }

  claim if @trigger.event is :width(limits) {
    (ends_pulse or not result) and every first: Size {
      every last: Size {
        if ends_pulse and spans(@trigger, old @run, first, last) {
          result == limits.admit(last - first + 1, @interval)
        }
      }
    }
  }

  height = @trigger.height(sample)
  if @trigger.is_rest(height) {
    is_event = @has_rested and @pulse is some(pulse) and @fires_after(pulse)
    self = Detector { trigger: @trigger, interval: @interval, has_rested: true }
    return is_event
  }

  is_edge = @has_rested and @pulse is none and @trigger.is_reached(height)
  if @trigger.is_reached(height) {
    @pulse = match @pulse {
      some(pulse) => Pulse { first: pulse.first, last: @run_size, peak: max(pulse.peak, height) }
      none => Pulse { first: @run_size, last: @run_size, peak: height }
    }
  }

  @run_size += 1
  @run = proof_only(@run + [height])
  is_edge and @trigger.event is :edge
}

fn Detector.fires_after(self, pulse: Pulse) -> Bool {
  match @trigger.event {
    :edge => false
    :width(limits) => limits.admit(pulse.last - pulse.first + 1, @interval)
    :runt(full) => pulse.peak < @trigger.polarity.sign * full
  }
}
