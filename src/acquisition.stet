// One acquisition, which hands each frame to its trigger and its memory.
must only panic explicitly

import ./capture { Capture, Settings }
import ./memory { Length, Memory, max_samples }
import ./sample { Frame, Sample }
import ./segments { SegmentCount, Segments }
import ./trigger { Detector, Trigger }

// With no trigger, the scope triggers as soon as it has enough samples.
pub data Plan { trigger: Trigger?, length: Length, segments: SegmentCount = 1 }
  where segments * length.total() <= max_samples

pub type Stage = filling | waiting | triggered | done

spec fn watched(trigger: Trigger, frame: Frame) -> Sample {
  if trigger.channel is :one { frame[0] } else { frame[1] }
}

// Whether the last frame has the event, on the trigger's own channel. Here and below, `frames` are
// those that have been taken since the plan was armed.
spec fn Plan.ends_in_event(self, frames: [Frame], settings: Settings) -> Bool {
  opaque

  trigger = @trigger else return true
  samples = frames.map(frame => watched(trigger, frame))
  trigger.fires(samples, settings) and not samples.has(:off)
}

// The positions of the frames that trigger a segment.
pub spec fn Plan.triggers(self, frames: [Frame], settings: Settings) -> [Int] {
  if frames.is_empty() { return [] }
  at = frames.size - 1
  earlier = @triggers(frames[..at], settings)
  is_ready = at >= @length.before and earlier.size < @segments
  if is_ready and @ends_in_event(frames, settings) { earlier + [at] } else { earlier }
}

// What each stage means.
pub spec fn Plan.is_at(self, stage: Stage, frames: [Frame], settings: Settings) -> Bool {
  triggers = @triggers(frames, settings)
  are_whole = every at in triggers { at + @length.after < frames.size }
  match stage {
    :filling => frames.size < @length.before
    :waiting => frames.size >= @length.before and triggers.size < @segments
    :triggered => triggers.size == @segments and not are_whole
    :done => triggers.size == @segments and are_whole
  }
}

// Whether the next frame shows the trigger's input disconnected, before the last trigger.
pub spec fn Plan.is_lost_at(self, next: Frame, frames: [Frame], settings: Settings) -> Bool {
  opaque

  @trigger is some(trigger)
    and watched(trigger, next) is :off
    and (@is_at(:filling, frames, settings) or @is_at(:waiting, frames, settings))
}

// Whether the capture is the frames around its own trigger.
spec fn Plan.cuts(self, capture: Capture, frames: [Frame], settings: Settings) -> Bool {
  at = capture.trigger_at
  capture.settings == settings
    and capture.length == @length
    and @length.before <= at < frames.size - @length.after
    and capture.frames == frames[at - @length.before..at + 1 + @length.after]
}

// Whether there's a segment for just those triggers that have all their frames, in order.
pub spec fn Plan.yields(self, segments: Segments, frames: [Frame], settings: Settings) -> Bool {
  opaque

  (whole, triggers) = (segments.whole, @triggers(frames, settings))
  segments.asked == @segments
    and whole.size <= triggers.size
    and (every i, at in triggers { (i < whole.size) == (at + @length.after < frames.size) })
    and every i, capture in whole {
      capture.trigger_at == triggers[i] and @cuts(capture.value, frames, settings)
    }
}

// `triggers` has the position of each so far. Those past the whole segments' are still filling.
pub type Acquisition {
  pub readonly id: Int,
  pub readonly plan: Plan,
  pub readonly settings: Settings,
  pub readonly memory: Memory,
  pub readonly segments: Segments,
  detector: Detector?,
  triggers: List<Int> = [],
}
  claim @memory.length == @plan.length and @detector?.trigger == @plan.trigger
  claim if @detector is some(detector) { detector.settings == @settings }

  // Until the last trigger, the detector sees every sample of its channel.
  claim if @detector is some(detector) and @triggers.size < @plan.segments {
    detector.seen == @memory.seen.map(frame => watched(detector.trigger, frame))
      and not detector.seen.has(:off)
  }
  claim @triggers == @plan.triggers(@memory.seen, @settings)
  claim @plan.yields(@segments, @memory.seen, @settings)
  claim every capture in @segments.whole { capture.id == @id }

pub fn Acquisition.new(id: Int, plan: Plan, settings: Settings) -> Acquisition {
  claim result.id == id and result.plan == plan and result.settings == settings
  claim result.memory.seen.is_empty() and result.stage() is not :done

  detector = plan.trigger.map(trigger => Detector.new(trigger, settings))
  segments = Segments { asked: plan.segments }
  Acquisition { id, plan, settings, memory: Memory.new(plan.length), segments, detector }
}

pub fn Acquisition.stage(self) -> Stage {
  claim @plan.is_at(result, @memory.seen, @settings)

  if @can_trigger() {
    return if @memory.count < @plan.length.before { :filling } else { :waiting }
  }

  if @segments.whole.size < @triggers.size { :triggered } else { :done }
}

fn Acquisition.can_trigger(self) -> Bool { @triggers.size < @plan.segments }

// Whether it has a segment yet to trigger, which now never can.
pub fn Acquisition.has_lost_trigger(self, frame: Frame) -> Bool {
  claim result == @plan.is_lost_at(frame, @memory.seen, @settings)

  @detector is some(detector) and frame[Int(detector.trigger.channel)] is :off and @can_trigger()
}

// The detector also watches while the memory fills, so a pulse may begin before the scope is ready.
pub fn Acquisition.record(edit self, frame: Frame) {
  proved require not @has_lost_trigger(frame)
  claim @memory.seen == old @memory.seen + [frame]
  claim @id == old @id and @plan == old @plan and @settings == old @settings

  at = @memory.count
  if @can_trigger() {
    is_event = if edit @detector is some(detector) {
      detector.watch(frame[Int(detector.trigger.channel)])
    } else {
      true
    }

    if is_event and at >= @plan.length.before { @triggers.push(at) }
  }

  // No two segments end on the same frame, so only the oldest that's filling can end on this one.
  @memory.record(frame)
  if @triggers.get(@segments.whole.size) == at - @plan.length.after {
    @segments.whole.push(Frozen.of(Capture.new(@id, @settings, @memory)))
  }
}
