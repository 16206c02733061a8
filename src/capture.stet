// One whole segment of an acquisition. It never changes.
must only panic explicitly

import ./memory { Length, Memory, max_samples }
import ./sample { Frame, Range, Sample, Source, Step, subtract }

// The time between samples, in nanoseconds.
pub type Interval = Int where 1 <= it <= 1_000_000

pub data Settings { interval: Interval, ranges: [Range; 2] }

// `trigger_at` is how many frames the acquisition had taken before this segment's trigger.
pub type Capture {
  pub readonly id: Int,
  pub readonly trigger_at: Size,
  pub readonly settings: Settings,
  pub readonly length: Length,
  pub readonly frames: List<Frame>,
}
  claim @frames.size == @length.before + 1 + @length.after

// Copies the segment that ends with the memory's latest frame.
pub fn Capture.new(id: Int, settings: Settings, memory: Memory) -> Capture {
  proved require memory.count >= memory.length.total()
  claim result.id == id and result.settings == settings and result.length == memory.length
  claim result.trigger_at == memory.count - 1 - memory.length.after
  claim every i in 0..memory.frames.size { result.frames[i] == memory.frames[i] }

  frames = List.filled_by(memory.frames.size, i => memory.frames[i])
  trigger_at = memory.count - 1 - memory.length.after
  Capture { id, trigger_at, settings, length: memory.length, frames }
}

// Part of one source. Positions count samples from the trigger, and include both ends. An end
// that's left out is the capture's own.
pub data Window { source: Source, from: Int? = none, to: Int? = none }

pub data OutsideCapture { length: Length }

// The samples of a window. `first` is the position of the first one.
pub data Trace { source: Source, first: Int, interval: Interval, step: Step, samples: List<Sample> }
  where 0 < samples.size <= max_samples, -max_samples < first < max_samples

// Whether this is the source's sample at the frame's moment.
spec fn shows(sample: Sample, source: Source, frame: Frame) -> Bool {
  match source {
    :one => sample == frame[0]
    :two => sample == frame[1]
    :one_minus_two => sample == subtract(frame[0], frame[1])
    :two_minus_one => sample == subtract(frame[1], frame[0])
  }
}

pub fn Capture.trace(self, window: Window) -> Trace fails OutsideCapture {
  spec from = window.from else -@length.before
  spec to = window.to else @length.after
  claim succeeds == (-@length.before <= from <= to <= @length.after)
  claim if succeeds {
    result.source == window.source
      and result.first == from
      and result.samples.size == to - from + 1
      and every i, sample in result.samples {
        shows(sample, window.source, @frames[@length.before + from + i])
      }
  }

  // Times are scaled by the interval, and the step says what's too small to time.
  claim if succeeds { result.interval == @settings.interval }
  claim if succeeds {
    result.step == match window.source {
      :one => @settings.ranges[0].step()
      :two => @settings.ranges[1].step()
      :one_minus_two | :two_minus_one => max(@settings.ranges[0].step(), @settings.ranges[1].step())
    }
  }

  first = window.from else -@length.before
  last = window.to else @length.after
  if not (-@length.before <= first <= last <= @length.after) {
    fail OutsideCapture { length: @length }
  }

  frames = @frames[@length.before + first..@length.before + last + 1]
  source = window.source
  samples = frames.map(frame => sample_of(source, frame))
  Trace { source, first, interval: @settings.interval, step: @settings.step(source), samples }
}

fn sample_of(source: Source, frame: Frame) -> Sample {
  own = frame[Int(source.channel)]
  if source.minus is some(other) { subtract(own, frame[Int(other)]) } else { own }
}

fn Settings.step(self, source: Source) -> Step {
  own = @ranges[Int(source.channel)].step()
  if source.minus is some(other) { max(own, @ranges[Int(other)].step()) } else { own }
}
