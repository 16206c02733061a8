// Edges that run on past a level.
import ../sample { Reading }
import ../timing { period, rise_time }
import ./levels { Percent }
import ./signals { Curve, Move, channel, flat, moving, noisy, rounded, time_either_way }

// From a tenth of the swing to five times it.
type Overshoot = Int where 100_000 <= it <= 5_000_000

type StrobeHeight = Int where 2_000_000 <= it <= 4_500_000

type LongRamp = Int where 20 <= it <= 100

test "an edge is timed if it runs on past a level by up to the swing, and not if by more" (
  drawn: Overshoot,
  is_mirrored: Bool,
) {
  for overshoot in [drawn, 1_000_000, 1_001_001] {
    peak = 1_000_000 + overshoot
    climb: List<Reading> = List.filled_by(peak.ceil_div(50_000), i => 50_000 * i)
    back: List<Reading> = List.filled_by(overshoot.ceil_div(100_000), i => peak - 100_000 * i)
    cycle = flat(0, 1000) + climb + back + flat(1_000_000, 1000 - climb.size - back.size)
    readings = cycle + cycle + cycle
    expect period(readings, channel(1000)).is_near(2000.0, 1e-9)

    // One step is left for rounding.
    if overshoot <= 1_000_000 {
      expect time_either_way(readings, 3000, is_mirrored).is_near(16.0, 1e-9)
    } else if overshoot > 1_001_000 {
      expect time_either_way(readings, 3000, is_mirrored) fails :irregular
    }
  }
}

test "an edge that only runs on by leaping into a spike is passed over, if there's another" {
  edge = flat(0, 40) + [20, 40, 60, 80] + flat(100, 40)
  spiked = flat(0, 40) + [25, 50, 75, 100, 400] + flat(100, 39)
  expect rise_time(spiked + edge, channel(1), 40).is_near(4.0, 1e-9)
  expect rise_time(spiked, channel(1), 40) fails :irregular
}

test "a strobe gets its whole time or none, however its line's idle level shifts" (
  height: StrobeHeight,
  shift: Percent,
  ramp: LongRamp,
  curve: Curve,
  noise: Percent,
  near: u16,
  seed: u8,
) {
  // The line shifts by up to 7% of the height, and the noise is up to 10 mV.
  idle = height * shift * 7 / 10_000
  for sign in [1, -1] {
    var moves = List<Move>()
    for i in 0..4 {
      moves.push(Move { start: (40 * i + 20) * ramp, level: sign * height })
      moves.push(Move { start: (40 * i + 24) * ramp, level: if i % 2 == 0 { idle } else { 0 } })
    }

    readings = rounded(noisy(moving(moves, 160 * ramp, ramp, curve), 100 * noise, seed))
    for is_mirrored in [false, true] {
      shown: List<Reading> = if is_mirrored { readings.map(each => -each) } else { copy readings }
      time = rise_time(shown, channel(5000), near % readings.size) catch _ { continue }

      // A level may be the line's other one. That takes up to 22% off an edge that settles slowly.
      expect time > 0.8 * F64(ramp) * if curve is :settling { 0.75 } else { 0.85 }
    }
  }
}
