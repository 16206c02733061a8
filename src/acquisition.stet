// One acquisition, which hands each frame to its trigger and its memory.
must only panic explicitly

part proofs/acquisition

import ./capture { Capture, Settings }
import ./memory { Length, Memory, max_samples }
import ./sample { Frame, Sample }
import ./segments { SegmentCount, Segments }
import ./trigger { Detector, Trigger }
import ./units { Nanoseconds }

// With no trigger, the scope triggers as soon as it has enough samples.
pub data Plan {
  trigger: Trigger?,
  length: Length,
  segments: SegmentCount = 1,
  holdoff: Nanoseconds = 0,
} where segments * length.total() <= max_samples

pub type Stage = filling | waiting | triggered

// It's an `overload` if the trigger's input disconnected before the last trigger.
pub type AbortReason = requested | overload
pub type Ending = done(Length, Settings) | aborted(AbortReason)

pub type Progress = running(Stage) | ended(Ending)

spec fn watched(trigger: Trigger, frame: Frame) -> Sample {
  if trigger.channel is :one { frame[0] } else { frame[1] }
}

// Whether the last frame has the event, on the trigger's own channel. Here and below, `frames` are
// those that have been taken since the plan was armed.
spec fn Plan.ends_in_event(self, frames: [Frame], settings: Settings) -> Bool {
  opaque

  trigger = @trigger else return true
  samples = frames.map(frame => watched(trigger, frame))
  trigger.fires(samples, settings) and not samples.has(:off)
}

// The positions of the frames that trigger a segment.
pub spec fn Plan.triggers(self, frames: [Frame], settings: Settings) -> [Int] {
  claim result.size <= @segments

  // Each is an event that had enough before it.
  claim every at in result {
    @length.before <= at < frames.size and @ends_in_event(frames[..at + 1], settings)
  }

  // They're in order, none comes twice, and none is within the holdoff of the one before.
  claim every j, later in result {
    every i in 0..j { result[i] < later }
  }

  claim every i in 1..result.size { (result[i] - result[i - 1]) * settings.interval >= @holdoff }

  // No event is missed, unless it's within a trigger's holdoff or after the last one asked for.
  claim every at in @length.before..frames.size {
    if @ends_in_event(frames[..at + 1], settings) {
      result.has(at)
        or (any other in result { other < at and (at - other) * settings.interval < @holdoff })
        or (result.size == @segments and result[@segments - 1] < at)
    }
  }

  if frames.is_empty() { return [] }
  at = frames.size - 1
  earlier = @triggers(frames[..at], settings)
  is_held_off = earlier.last() is some(latest) and (at - latest) * settings.interval < @holdoff
  is_ready = at >= @length.before and earlier.size < @segments and not is_held_off
  if is_ready and @ends_in_event(frames, settings) { earlier + [at] } else { earlier }
}

spec fn Plan.is_disconnected(self, frames: [Frame]) -> Bool {
  @trigger is some(trigger) and any frame in frames { watched(trigger, frame) is :off }
}

// What each stage and ending means. No frames amount to an abort that a caller asked for.
pub spec fn Plan.is_at(self, progress: Progress, frames: [Frame], settings: Settings) -> Bool {
  triggers = @triggers(frames, settings)
  can_trigger = triggers.size < @segments and not @is_disconnected(frames)
  are_whole = every at in triggers { at + @length.after < frames.size }
  has_enough = frames.size >= @length.before and (@trigger is none or not frames.is_empty())
  match progress {
    :running(:filling) => can_trigger and not has_enough
    :running(:waiting) => can_trigger and has_enough
    :running(:triggered) => not can_trigger and not are_whole
    :ended(:done(length, used)) =>
      are_whole and triggers.size == @segments and length == @length and used == settings
    :ended(:aborted(:overload)) =>
      are_whole and triggers.size < @segments and @is_disconnected(frames)
    :ended(:aborted(:requested)) => false
  }
}

// No event that's made after `waiting` is missed, however soon it comes, unless it's within a
// trigger's holdoff or after the last one asked for. `held` is what the inputs showed at that
// moment, whether or not the acquisition had sampled them yet, and `later` is what came next.
pub proof fn waiting_misses_nothing(
  plan: Plan,
  settings: Settings,
  frames: [Frame],
  held: Frame,
  later: [Frame],
) {
  require plan.is_at(:running(:waiting), frames, settings),
    frames.is_empty() or frames.last() == held
  require not later.is_empty(), plan.ends_in_event([held] + later, settings)

  spec at = frames.size + later.size - 1
  spec triggers = plan.triggers(frames + later, settings)
  claim triggers.has(at)
    or (any other in triggers {
      other < at and (at - other) * settings.interval < plan.holdoff
    })
    or (triggers.size == plan.segments and triggers[plan.segments - 1] < at)

  if not frames.is_empty() {
    ends_in_event_after_anything(plan, frames[..frames.size - 1], [held] + later, settings)
  }
}

// Whether the capture is the frames around its own trigger.
spec fn Plan.cuts(self, capture: Capture, frames: [Frame], settings: Settings) -> Bool {
  at = capture.trigger_at
  capture.settings == settings
    and capture.length == @length
    and @length.before <= at < frames.size - @length.after
    and capture.frames == frames[at - @length.before..at + 1 + @length.after]
}

// Whether there's a segment for just those triggers that have all their frames, in order.
pub spec fn Plan.yields(self, segments: Segments, frames: [Frame], settings: Settings) -> Bool {
  opaque

  (whole, triggers) = (segments.whole, @triggers(frames, settings))
  segments.asked == @segments
    and whole.size <= triggers.size
    and (every i, at in triggers { (i < whole.size) == (at + @length.after < frames.size) })
    and every i, capture in whole {
      capture.trigger_at == triggers[i] and @cuts(capture.value, frames, settings)
    }
}

// `triggers` has the position of each so far. Those past the whole segments' are still filling.
pub type Acquisition {
  pub readonly id: Int,
  pub readonly plan: Plan,
  pub readonly settings: Settings,
  pub readonly memory: Memory,
  pub readonly segments: Segments,
  detector: Detector?,
  triggers: List<Int> = [],
  has_lost_trigger: Bool = false,
}
  claim @memory.length == @plan.length and @detector?.trigger == @plan.trigger
  claim if @detector is some(detector) { detector.settings == @settings }

  // Until the last trigger, the detector sees every sample of its channel.
  claim if @detector is some(detector)
      and @triggers.size < @plan.segments
      and not @has_lost_trigger {
        detector.seen == @memory.seen.map(frame => watched(detector.trigger, frame))
          and not detector.seen.has(:off)
      }
  claim @triggers == @plan.triggers(@memory.seen, @settings)
  claim @has_lost_trigger
    == (@triggers.size < @plan.segments and @plan.is_disconnected(@memory.seen))
  claim @plan.yields(@segments, @memory.seen, @settings)
  claim every capture in @segments.whole { capture.id == @id }

pub fn Acquisition.new(id: Int, plan: Plan, settings: Settings) -> Acquisition {
  claim result.id == id and result.plan == plan and result.settings == settings
  claim result.memory.seen.is_empty() and result.progress() is :running(:filling | :waiting)

  detector = plan.trigger.map(trigger => Detector.new(trigger, settings))
  segments = Segments { asked: plan.segments }
  Acquisition { id, plan, settings, memory: Memory.new(plan.length), segments, detector }
}

pub fn Acquisition.progress(self) -> Progress {
  claim @plan.is_at(result, @memory.seen, @settings)

  if @can_trigger() {
    // An event starts from rest, so a trigger can't catch one until it has seen a sample.
    is_blind = @plan.trigger is not none and @memory.count == 0
    return :running(
      if @memory.count < @plan.length.before or is_blind { :filling } else { :waiting }
    )
  }

  if @segments.whole.size < @triggers.size { return :running(:triggered) }
  :ended(if @has_lost_trigger { :aborted(:overload) } else { :done(@plan.length, @settings) })
}

fn Acquisition.can_trigger(self) -> Bool {
  @triggers.size < @plan.segments and not @has_lost_trigger
}

// Whether the next frame has enough before it, and is past the latest trigger's holdoff.
fn Acquisition.is_ready(self) -> Bool {
  latest = @triggers.last() else return @memory.count >= @plan.length.before
  (i128(@memory.count) - latest) * @settings.interval >= @plan.holdoff
}

// The detector also watches while the memory fills and during a holdoff, so a pulse may begin
// before the scope is ready.
pub fn Acquisition.record(edit self, frame: Frame) {
  claim @memory.seen == old @memory.seen + [frame]
  claim @id == old @id and @plan == old @plan and @settings == old @settings

  at = @memory.count
  if @can_trigger() {
    is_ready = @is_ready()
    is_event = if edit @detector is some(detector) {
      sample = frame[Int(detector.trigger.channel)]
      @has_lost_trigger = sample is :off
      not @has_lost_trigger and detector.watch(sample)
    } else {
      true
    }

    if is_event and is_ready { @triggers.push(at) }
  }

  // No two segments end on the same frame, so only the oldest that's filling can end on this one.
  @memory.record(frame)
  if @triggers.get(@segments.whole.size) == at - @plan.length.after {
    @segments.whole.push(Frozen.of(Capture.new(@id, @settings, @memory)))
  }
}
