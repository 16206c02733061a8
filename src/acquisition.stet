// One acquisition, which hands each frame to its trigger and its memory.
must only panic explicitly

import ./capture { Capture, Settings }
import ./memory { Length, Memory, Stage }
import ./sample { Frame, Sample }
import ./trigger { Detector, Trigger }

// With no trigger, the scope triggers as soon as it has enough samples.
pub data Plan { trigger: Trigger?, length: Length }

spec fn watched(trigger: Trigger, frame: Frame) -> Sample {
  if trigger.channel is :one { frame[0] } else { frame[1] }
}

// Whether the last frame has the event, on the trigger's own channel. Here and below, `frames` are
// those that have been taken since the plan was armed.
spec fn Plan.ends_in_event(self, frames: [Frame], settings: Settings) -> Bool {
  opaque

  trigger = @trigger else return true
  samples = frames.map(frame => watched(trigger, frame))
  trigger.fires(samples, settings) and not samples.has(:off)
}

// Whether no frame before `end` has the event, apart from those that came too early.
spec fn Plan.waits_until(self, end: Int, frames: [Frame], settings: Settings) -> Bool {
  @length.before <= end <= frames.size
    and every i in @length.before..end { not @ends_in_event(frames[..i + 1], settings) }
}

spec fn Plan.triggers_at(self, at: Int, frames: [Frame], settings: Settings) -> Bool {
  at < frames.size
    and @waits_until(at, frames, settings)
    and @ends_in_event(frames[..at + 1], settings)
}

// What each stage means.
pub spec fn Plan.is_at(self, stage: Stage, frames: [Frame], settings: Settings) -> Bool {
  match stage {
    :filling => frames.size < @length.before
    :waiting => @waits_until(frames.size, frames, settings)
    :triggered => any at in frames.size - @length.after..frames.size {
      @triggers_at(at, frames, settings)
    }
    :done => @triggers_at(frames.size - 1 - @length.after, frames, settings)
  }
}

// Whether the next frame shows the trigger's input disconnected, before it has triggered.
pub spec fn Plan.is_lost_at(self, next: Frame, frames: [Frame], settings: Settings) -> Bool {
  opaque

  @trigger is some(trigger)
    and watched(trigger, next) is :off
    and (@is_at(:filling, frames, settings) or @is_at(:waiting, frames, settings))
}

// Whether these frames finish the plan, and the capture is those around its trigger.
pub spec fn Plan.yields(self, capture: Capture, frames: [Frame], settings: Settings) -> Bool {
  opaque

  @is_at(:done, frames, settings)
    and capture.settings == settings
    and capture.length == @length
    and capture.frames == frames[frames.size - (@length.before + 1 + @length.after)..]
}

pub type Acquisition {
  pub readonly id: Int,
  pub readonly settings: Settings,
  pub readonly memory: Memory,
  detector: Detector?,
}
  claim if @detector is some(detector) { detector.settings == @settings }

  // Until the trigger, the detector sees every sample of its channel, and the memory is told its
  // answer.
  claim if @detector is some(detector) and @memory.stage() is :filling | :waiting {
    detector.seen == @memory.seen.map(frame => watched(detector.trigger, frame))
      and not detector.seen.has(:off)
  }
  claim every i in 0..min(@memory.seen.size, @memory.trigger_position() + 1) {
    @memory.events[i] == @plan().ends_in_event(@memory.seen[..i + 1], @settings)
  }

pub spec fn Acquisition.plan(self) -> Plan {
  Plan { trigger: @detector?.trigger, length: @memory.length }
}

pub fn Acquisition.new(id: Int, plan: Plan, settings: Settings) -> Acquisition {
  claim result.id == id and result.plan() == plan and result.settings == settings
  claim result.memory.seen.is_empty() and result.stage() is not :done

  detector = plan.trigger.map(trigger => Detector.new(trigger, settings))
  Acquisition { id, settings, memory: Memory.new(plan.length), detector }
}

pub fn Acquisition.stage(self) -> Stage {
  claim @plan().is_at(result, @memory.seen, @settings)

  prove if @memory.stage() is :triggered {
    @plan().triggers_at(@memory.trigger_position(), @memory.seen, @settings)
  }

  @memory.stage()
}

// Whether it has yet to trigger, and now never can.
pub fn Acquisition.has_lost_trigger(self, frame: Frame) -> Bool {
  claim result == @plan().is_lost_at(frame, @memory.seen, @settings)

  @detector is some(detector)
    and frame[Int(detector.trigger.channel)] is :off
    and @stage() is :filling | :waiting
}

// The detector also watches while the memory fills, so a pulse may begin before the scope is ready.
pub fn Acquisition.record(edit self, frame: Frame) {
  proved require @stage() is not :done and not @has_lost_trigger(frame)
  claim @memory.seen == old @memory.seen + [frame]
  claim @id == old @id and @plan() == (old self).plan() and @settings == old @settings

  is_event = if edit @detector is some(detector) {
    sample = frame[Int(detector.trigger.channel)]
    sample is not :off and detector.watch(sample)
  } else {
    true
  }

  @memory.record(frame, is_event)
}

pub fn Acquisition.capture(self) -> Capture {
  proved require @stage() is :done
  claim result.id == @id and @plan().yields(result, @memory.seen, @settings)

  Capture.new(@id, @settings, @memory)
}
