// Measures a trace, or says why it can't be trusted to.
import ./capture { Interval, Trace }
import ./sample { Reading, Sample, Source }
import ./timing
import ./timing/resolution { Resolution }
import ./timing/untimeable { Untimeable }

pub type Kind = min | max | mean | rise | fall | frequency

pub type Value = microvolts(Int) | seconds(F64) | hertz(F64)

pub type Invalid = clipped | disconnected

pub fn measure(kind: Kind, trace: Trace) -> Value fails Invalid | Untimeable {
  claim never panics
  claim terminates

  // No number depends on a sample whose voltage isn't known. One that's over the range can't be
  // its channel's lowest, though, and one that's under it can't be the highest.
  spec is_channel = trace.source is :one | :two
  claim if succeeds {
    every sample in trace.samples {
      sample is :volts(_)
        or (sample is :over and kind is :min and is_channel)
        or (sample is :under and kind is :max and is_channel)
    }
  }

  claim if kind is :min and succeeds {
    result is :microvolts(lowest)
      and (any sample in trace.samples { sample is :volts(reading) and reading == lowest })
      and every sample in trace.samples {
        if sample is :volts(reading) { lowest <= reading }
      }
  }

  claim if kind is :max and succeeds {
    result is :microvolts(highest)
      and (any sample in trace.samples { sample is :volts(reading) and reading == highest })
      and every sample in trace.samples {
        if sample is :volts(reading) { reading <= highest }
      }
  }

  // The mean counts every sample, and is right to half a microvolt.
  claim if kind is :mean and succeeds {
    result is :microvolts(average) and {
      total = trace.samples.sum(sample => if sample is :volts(reading) { Int(reading) } else { 0 })
      2 * (average * trace.samples.size - total).abs() <= trace.samples.size
    }
  }

  // Times and frequencies come from all of the readings, and are scaled by the trace's interval. A
  // fall is a rise turned upside down.
  spec known = trace.samples.filter_map(sample => sample.reading())
  spec fineness = Resolution.new(trace.step, is_difference: not is_channel)
  claim if kind is :rise and succeeds {
    timing.rise_time(known, fineness, -trace.first) returns count
      and result.is_time(count, trace.interval)
  }

  claim if kind is :fall and succeeds {
    timing.rise_time(known.map(each => -each), fineness, -trace.first) returns count
      and result.is_time(count, trace.interval)
  }

  claim if kind is :frequency and succeeds {
    timing.period(known, fineness) returns count and result.is_frequency(count, trace.interval)
  }

  // A voltage is only refused if it isn't known.
  spec has_reading = any sample in trace.samples { sample is :volts(_) }
  claim if kind is :min
      and is_channel
      and has_reading
      and every sample in trace.samples { sample is :volts(_) | :over } {
    succeeds
  }

  claim if kind is :max
      and is_channel
      and has_reading
      and every sample in trace.samples { sample is :volts(_) | :under } {
    succeeds
  }

  claim if kind is :min | :max | :mean and every sample in trace.samples { sample is :volts(_) } {
    succeeds
  }

  // A trace whose samples are all good is never blamed for them.
  claim if trace.samples.all(sample => sample is :volts(_)) {
    not (fails Invalid.clipped) and not (fails Invalid.disconnected)
  }

  if trace.samples.has(:off) { fail Invalid.disconnected }
  if trace.samples.any(sample => kind.is_spoiled_by(sample, trace.source)) { fail Invalid.clipped }

  readings = trace.samples.filter_map(sample => sample.reading())
  if readings.is_empty() { fail Invalid.clipped }

  resolution = Resolution.new(trace.step, is_difference: trace.source.minus is not none)
  trigger = -trace.first
  prove 0.4 * F64(readings.size) <= 50_000.0 and F64(readings.size) <= 100_000.0
  match kind {
    :min => :microvolts(readings.min() else never)
    :max => :microvolts(readings.max() else never)
    :mean => :microvolts(mean(readings))
    :rise => as_time(timing.rise_time(readings, resolution, trigger), trace.interval)
    :fall =>
      as_time(timing.rise_time(readings.map(each => -each), resolution, trigger), trace.interval)
    :frequency => as_frequency(timing.period(readings, resolution), trace.interval)
  }
}

// Whether this is `count` intervals, to within a float's error.
spec fn Value.is_time(self, count: F64, interval: Interval) -> Bool {
  opaque

  self is :seconds(time)
    and 9e-10 <= time <= 100.0
    and (time * 1e9 / F64(interval) - count).abs() <= 1e-6
}

// Whether this is one cycle in `count` intervals, to within a float's error.
spec fn Value.is_frequency(self, count: F64, interval: Interval) -> Bool {
  opaque

  self is :hertz(frequency)
    and 0.009 <= frequency <= 1e9
    and (frequency * (count * F64(interval)) / 1e9 - 1.0).abs() <= 1e-9
}

fn as_time(count: F64, interval: Interval) -> Value {
  claim if 0.999 <= count <= 50_000.0 { result.is_time(count, interval) }

  :seconds(count * (F64(interval) / 1e9))
}

fn as_frequency(count: F64, interval: Interval) -> Value {
  claim if 5.0 <= count <= 100_000.0 { result.is_frequency(count, interval) }

  :hertz(1.0 / (count * (F64(interval) / 1e9)))
}

// A difference can be at its lowest while one channel is over its range, if the other is high too.
table Kind.is_spoiled_by(self, sample: Sample, source: Source) -> Bool {
  _    | :volts(_) | _            => false
  :min | :over     | :one or :two => false
  :max | :under    | :one or :two => false
  _    | _         | _            => true
}

fn mean(readings: [Reading]) -> Int {
  claim 2 * (result * readings.size - readings.sum()).abs() <= readings.size

  readings.sum().mul_div(1, readings.size, :half_even) else panic("a mean fits if the sum does")
}
