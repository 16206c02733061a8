// A made-up signal: a shape, with noise and glitches on top. Its voltage depends only on the time,
// so a glitch is there whether or not a sample lands on it.
must only panic explicitly

part proofs/signal

import random
import ./shape { Gap, Period, Shape, Time }
import ./units { Microvolts }

// The farthest that noise can move a sample.
pub type Noise = Microvolts where it >= 0

// Each `spacing` of time has one glitch at a random place, which adds `height` for `width`.
pub data Glitches { spacing: Period, width: Period, height: Microvolts } where width <= spacing

pub data Signal {
  seed: u8,
  shape: Shape = shape.dc(0),
  noise: Noise = 0,
  glitches: Glitches? = none,
}

pub fn Signal.voltage(self, time: Time) -> Int {
  @shape.level(time) + @noise_at(time) + @glitch_at(time)
}

pub spec fn Signal.without_noise(self, time: Time) -> Int { @shape.level(time) + @glitch_at(time) }

// Whether its description keeps it within `limit` of 0, wherever its noise and glitches land.
pub spec fn Signal.is_within(self, limit: Int) -> Bool {
  height = @glitches?.height else 0
  @shape.is_within(-limit + @noise - min(height, 0), limit - @noise - max(height, 0))
}

// Whether the protection has to allow for a voltage beyond these: one that the shape touches in
// the gap, with the glitch as it is at any moment there, and the noise of the sample at its end.
pub spec fn Signal.may_leave(self, low: Int, high: Int, gap: Gap) -> Bool {
  opaque

  any level: Int {
    @shape.touches(level, gap) and any time in gap.from..=gap.to {
      not (low <= level + @glitch_at(time) + @noise_at(gap.to) <= high)
    }
  }
}

// Returns bounds on the voltage in the gap. To be safe, a glitch in just part of the gap is taken
// to land on the worst part. The noise is that of the sample at its end.
pub fn Signal.extremes(self, gap: Gap) -> (Int, Int) {
  claim result.0 <= @voltage(gap.to) <= result.1
  claim every low: Int {
    every high: Int {
      @may_leave(low, high, gap) == (result.0 < low or result.1 > high)
    }
  }

  // Apart from noise, no moment is outside them.
  claim if @shape is :lines(_) {
    every time in gap.from..=gap.to {
      result.0 <= @without_noise(time) + @noise_at(gap.to) <= result.1
    }
  }

  (lowest, highest) = @shape.extremes(gap)
  noise = @noise_at(gap.to)
  (least, most) = @glitch_extremes(gap)
  (lowest + noise + least, highest + noise + most)
}

fn Signal.glitch_extremes(self, gap: Gap) -> (Microvolts, Microvolts) {
  claim every time in gap.from..=gap.to { result.0 <= @glitch_at(time) <= result.1 }
  claim any time in gap.from..=gap.to { @glitch_at(time) == result.0 }
  claim any time in gap.from..=gap.to { @glitch_at(time) == result.1 }

  glitches = @glitches else return (0, 0)
  if not glitches.touch(@seed, gap) { return (0, 0) }
  height = glitches.height
  if glitches.fill(@seed, gap) { (height, height) } else { (min(height, 0), max(height, 0)) }
}

// The difference of two even draws is bell-shaped enough, and unlike normal noise it has a limit.
fn Signal.noise_at(self, time: Time) -> Int {
  claim result.abs() <= @noise

  if @noise == 0 { return 0 }
  var rng = random.stream(2 * i128(@seed), time)
  rng.below(@noise + 1) - rng.below(@noise + 1)
}

fn Signal.glitch_at(self, time: Time) -> Microvolts {
  claim result
    == if @glitches is some(glitches) and glitches.is_on(@seed, time) { glitches.height } else { 0 }

  glitches = @glitches else return 0
  if glitches.touch(@seed, Gap { from: time, to: time }) { glitches.height } else { 0 }
}

spec fn Glitches.is_on(self, seed: u8, time: Time) -> Bool {
  opaque

  0 <= time % @spacing - @start(seed, time / @spacing) < @width
}

// Whether there's a glitch at any time in the gap.
fn Glitches.touch(self, seed: u8, gap: Gap) -> Bool {
  claim result == any time in gap.from..=gap.to { @is_on(seed, time) }

  (first_slot, last_slot) = (gap.from / @spacing, gap.to / @spacing)
  proof is_on_in_slot(self, seed, first_slot, gap)
  proof is_on_in_slot(self, seed, min(first_slot + 1, last_slot), gap)
  if last_slot - first_slot > 1 { return true }
  first_ends_late = @start(seed, first_slot) + @width > gap.from % @spacing
  last_starts_early = @start(seed, last_slot) <= gap.to % @spacing
  if first_slot == last_slot {
    first_ends_late and last_starts_early
  } else {
    first_ends_late or last_starts_early
  }
}

// Whether there's a glitch at every time in the gap.
fn Glitches.fill(self, seed: u8, gap: Gap) -> Bool {
  claim result == every time in gap.from..=gap.to { @is_on(seed, time) }

  if @width == @spacing { return true }
  (first_slot, last_slot) = (gap.from / @spacing, gap.to / @spacing)
  proof is_on_in_slot(self, seed, first_slot, gap)
  proof is_on_in_slot(self, seed, min(first_slot + 1, last_slot), gap)
  if last_slot - first_slot > 1 { return false }
  (first, last) = (@start(seed, first_slot), @start(seed, last_slot))
  has_no_break = first_slot == last_slot or (first + @width == @spacing and last == 0)
  first <= gap.from % @spacing and gap.to % @spacing < last + @width and has_no_break
}

// Returns how far into the `slot`th spacing its glitch begins.
fn Glitches.start(self, seed: u8, slot: Int) -> Int {
  claim 0 <= result <= @spacing - @width

  var rng = random.stream(2 * i128(seed) + 1, slot)
  rng.below(@spacing - @width + 1)
}
