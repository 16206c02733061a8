// The rolling memory of one acquisition. It fills to the number of frames wanted before the
// trigger, rolls until the trigger comes, and then fills to the end.
must only panic explicitly

import ./sample { Frame }

pub const max_samples = 100_000

pub type Count = Int where 0 <= it < max_samples

// The trigger's own sample comes between the two.
pub data Length { before: Count, after: Count } where before + after < max_samples

pub type Stage = filling | waiting | triggered | done

// `seen` and `events` have an item for every call of `record`.
pub type Memory {
  pub readonly length: Length,
  pub readonly frames: Deque<Frame> = Deque(),
  pub readonly seen: ProofOnly<List<Frame>> = proof_only([]),
  pub readonly events: ProofOnly<List<Bool>> = proof_only([]),
}
  claim @frames.size <= @length.before + 1 + @length.after
  claim min(@seen.size, @length.before) <= @frames.size <= @seen.size == @events.size

  // It holds the latest frames that it was given, in order and with none missing.
  claim every i in 0..@frames.size { @frames[i] == @seen[@seen.size - @frames.size + i] }

  // The trigger is the first event that had enough frames before it.
  claim if @frames.size > @length.before { @events[@seen.size - @frames.size + @length.before] }
  claim every i in @length.before..@seen.size - @frames.size + @length.before { not @events[i] }

// Where the trigger is in `seen`, or the earliest that it could yet be.
pub spec fn Memory.trigger_position(self) -> Int { @seen.size - @frames.size + @length.before }

pub fn Memory.new(length: Length) -> Memory {
  claim result.length == length and result.seen.is_empty()

  Memory { length }
}

pub fn Memory.stage(self) -> Stage {
  claim (result is :done) == (@frames.size == @length.before + 1 + @length.after)

  if @frames.size < @length.before { return :filling }
  if @frames.size == @length.before { return :waiting }
  if @frames.size <= @length.before + @length.after { :triggered } else { :done }
}

// `is_event` says whether this frame meets the trigger's condition.
pub fn Memory.record(edit self, frame: Frame, is_event: Bool) {
  require @stage() is not :done
  claim @length == old @length
  claim @seen == old @seen + [frame] and @events == old @events + [is_event]

  rolls = @stage() is :waiting and not is_event
  @frames.push_back(frame)
  if rolls { @frames.pop_front() }
  @seen = proof_only(@seen + [frame])
  @events = proof_only(@events + [is_event])
}
