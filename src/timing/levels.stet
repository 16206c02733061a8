// Finds a signal's two levels, which its edges are timed between.
part proofs/levels

import ../sample { Reading }
import ./resolution { NoisePeak }

pub type Percent = Int where 0 <= it <= 100

// A signal's two levels, which are 0% and 100%. They're flat if it dwells at both.
pub data Levels { base: Reading, top: Reading, are_flat: Bool } where base < top

// One of the two levels. `sign` is the direction that leads away from the other.
pub table Side | sign: Int {
  base         | -1
  top          | 1
}

pub fn Side.opposite(self) -> Side {
  if self is :top { :base } else { :top }
}

pub fn Levels.on(self, side: Side) -> Reading {
  if side is :top { @top } else { @base }
}

pub fn Levels.moved(self, side: Side, level: Reading) -> Levels {
  if side is :top { Levels { ..self, top: level } } else { Levels { ..self, base: level } }
}

// Returns how far a reading is beyond one level. It's negative toward the other.
pub fn Levels.beyond(self, side: Side, reading: Reading) -> Int {
  side.sign * (reading - @on(side))
}

pub fn Levels.swing(self) -> Int { @top - @base }

pub fn Levels.at(self, percent: Percent) -> F64 {
  claim (result - (F64(@base) + F64(@top - @base) * F64(percent) / 100.0)).abs() <= 1e-4

  F64(@base) + F64(@swing() * percent) / 100.0
}

pub spec fn Levels.are_in(self, readings: [Reading]) -> Bool {
  readings.has(@base) and readings.has(@top)
}

// What the levels are found from. `readings` have no spikes, and `stand_ins` are those of them that
// took a spike's place.
pub type Survey {
  pub readonly readings: [Reading],
  pub readonly sorted: List<Reading>,
  stand_ins: List<Reading>,
  noise: NoisePeak,
}
  claim @sorted.size > 0 and @sorted == @readings.sorted()

// `steady` is `raw` with its spikes taken out.
pub fn Survey.new(raw: [Reading], steady: [Reading], noise: NoisePeak) -> Survey {
  proved require raw.size == steady.size > 0
  claim result.readings == steady

  var stand_ins = List<Reading>()
  for i, reading in steady {
    if reading != raw[i] { stand_ins.push(reading) }
  }

  Survey { readings: steady, sorted: steady.sorted(), stand_ins, noise }
}

pub fn Survey.lowest(self) -> Reading { @sorted[0] }

pub fn Survey.highest(self) -> Reading { @sorted[@sorted.size - 1] }

// Returns where the lower and the upper half of the signal dwell, or else their extremes.
pub fn Survey.levels(self) -> Levels {
  proved require @lowest() < @highest()
  claim never panics
  claim result.are_in(@readings)

  (lowest, highest) = (@lowest(), @highest())
  middle = @sorted.partition_point(reading => 2 * reading <= lowest + highest)
  base = @plateau(@sorted[..middle], lowest, highest - lowest)
  top = @plateau(@sorted[middle..], highest, highest - lowest)
  Levels {
    base: base else lowest,
    top: top else highest,
    are_flat: base is not none and top is not none,
  }
}

// Returns the levels of the pulses that go from the line toward `extreme`.
pub fn Survey.pulse_levels(self, line: Reading, extreme: Reading) -> Levels {
  proved require line != extreme
  claim if @sorted.has(line) and @sorted.has(extreme) { result.are_in(@readings) }

  far_half = @sorted.filter(each => (each - extreme).abs() < (each - line).abs())
  flat = @plateau(far_half, extreme, (extreme - line).abs())
  tip = flat else extreme
  Levels { base: min(line, tip), top: max(line, tip), are_flat: flat is not none }
}

// Returns the level at which half of a signal dwells, if it does. Using that and not the extreme
// keeps overshoot and noise from moving the thresholds. `half` is its readings, in order.
fn Survey.plateau(self, half: [Reading], extreme: Reading, swing: Int) -> Reading? {
  claim if result is some(level) { half.has(level) }

  middle = try half.get(half.size / 2)
  close = half.filter(reading => is_close(reading, middle, swing))

  // The first median counts the edges' samples too, which can pull it part of the way up one.
  level = try close.get(close.size / 2)

  if 2 * close.size <= half.size { return none }
  (shortfall, slack) = (extreme - level, swing / 40 + 2 * @noise)
  if shortfall.abs() <= slack { return level }

  // It's short of the extreme by more than noise explains. Stand-ins can flatten a sine's crest
  // like that, so the signal has to dwell there without them.
  doubtful = @stand_ins.count(each => half[0] <= each <= half[half.size - 1])
  if 2 * (close.size - doubtful) <= half.size { return none }

  // With few samples a cycle, most may be at a level that the signal only passes on its way to each
  // peak. So it has to stay there, unless it seldom goes farther.
  farther = half.count(each => shortfall.sign() * (each - level) > slack)
  stays = any i in 2..@readings.size {
    @readings[i - 2..i + 1].all(each => is_close(each, middle, swing))
  }

  if stays or 4 * farther < close.size { level } else { none }
}

fn is_close(reading: Reading, level: Reading, swing: Int) -> Bool {
  20 * (reading - level).abs() <= swing
}
