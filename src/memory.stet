// The rolling memory of one acquisition. It holds as many of the latest frames as a capture has,
// so each segment is copied from it as its last frame arrives.
must only panic explicitly

import ./sample { Frame }

pub const max_samples = 100_000

pub type Count = Int where 0 <= it < max_samples

// The trigger's own sample comes between the two.
pub data Length { before: Count, after: Count } where before + after < max_samples

pub fn Length.total(self) -> Int { @before + 1 + @after }

// `seen` has every frame that it was given, and `count` is how many that is.
pub type Memory {
  pub readonly length: Length,
  pub readonly frames: Deque<Frame> = Deque(),
  pub readonly count: Size = 0,
  pub readonly seen: ProofOnly<List<Frame>> = proof_only([]),
}
  claim @count == @seen.size and @frames.size == min(@count, @length.before + 1 + @length.after)

  // It holds the latest frames that it was given, in order and with none missing.
  claim every i in 0..@frames.size { @frames[i] == @seen[@seen.size - @frames.size + i] }

pub fn Memory.new(length: Length) -> Memory {
  claim result.length == length and result.seen.is_empty()

  Memory { length }
}

pub fn Memory.record(edit self, frame: Frame) {
  claim @length == old @length and @seen == old @seen + [frame]

  if @frames.size == @length.total() { @frames.pop_front() }
  @frames.push_back(frame)
  @count += 1
  @seen = proof_only(@seen + [frame])
}
