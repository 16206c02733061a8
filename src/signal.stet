// A made-up signal: a shape, with noise and glitches on top. Its voltage depends only on the time,
// so a glitch is there whether or not a sample lands on it.
import random
import ./shape { Period, Shape, Time }
import ./units { Microvolts }

// The farthest that noise can move a sample.
pub type Noise = Microvolts where it >= 0

// Each `spacing` of time has one glitch at a random place, which adds `height` for `width`.
pub data Glitches { spacing: Period, width: Period, height: Microvolts } where width <= spacing

pub data Signal {
  seed: u8,
  shape: Shape = shape.dc(0),
  noise: Noise = 0,
  glitches: Glitches? = none,
}

pub fn Signal.voltage(self, time: Time) -> Int {
  @shape.level(time) + @noise_at(time) + @glitch_at(time)
}

// The difference of two even draws is bell-shaped enough, and unlike normal noise it has a limit.
fn Signal.noise_at(self, time: Time) -> Int {
  if @noise == 0 { return 0 }
  var rng = random.stream(2 * i128(@seed), time)
  rng.below(@noise + 1) - rng.below(@noise + 1)
}

fn Signal.glitch_at(self, time: Time) -> Microvolts {
  glitches = @glitches else return 0
  start = glitches.start(@seed, time / glitches.spacing)
  if start <= time % glitches.spacing < start + glitches.width { glitches.height } else { 0 }
}

// Returns how far into the `slot`th spacing its glitch begins.
fn Glitches.start(self, seed: u8, slot: Int) -> Int {
  var rng = random.stream(2 * i128(seed) + 1, slot)
  rng.below(@spacing - @width + 1)
}
