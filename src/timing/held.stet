// The highest and the lowest level that a signal holds, for each length of time. A spike is too
// brief to move them. All times here are counted in samples.
import ../sample { Reading }

pub data Held { tops: List<Reading>, negated_bases: List<Reading> }

pub fn Held.new(readings: [Reading]) -> Held {
  Held { tops: highest_held(readings), negated_bases: highest_held(readings.map(each => -each)) }
}

pub fn Held.top(self, time: Int) -> Reading { @tops[time - 1] }

pub fn Held.base(self, time: Int) -> Reading { -@negated_bases[time - 1] }

pub fn Held.swing(self, time: Int) -> Int { @top(time) - @base(time) }

// Estimates how far a sine's or a triangle's two tips go beyond what's held for `time`. It goes by
// the slopes of pulses that last for `width`, and errs toward too much.
pub fn Held.tips(self, time: Int, width: Int) -> Int { @swing(time) - @swing(min(3 * time, width)) }

// Item i of the result is the highest level that i + 1 readings in a row all reach.
fn highest_held(readings: [Reading]) -> List<Reading> {
  claim result.size == readings.size

  lowest = readings.min() else return []
  var held = List.filled(readings.size, lowest)

  // The levels that are still being held, from low to high, and since when.
  var holding = List<(Reading, Int)>()
  for position in 0..=readings.size {
    reading = if position < readings.size { readings[position] } else { lowest }
    var start = position
    while holding.last() is some((level, since)) and level >= reading {
      invariant 0 <= start <= position and every (_, each) in holding { 0 <= each < position }

      held[position - since - 1] = max(held[position - since - 1], level)
      start = since
      _ = holding.pop()
    }

    holding.push((reading, start))
  }

  for i in reverse 1..held.size { held[i - 1] = max(held[i - 1], held[i]) }
  held
}
