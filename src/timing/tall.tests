// Edges of pulses that are taller than the others.
import ../sample { Reading }
import ../timing { rise_time }
import ./signals { WindowSize, add_spike, channel, flat, noisy, one_pulse, time_either_way }

// In samples, from 0% to 100%.
type Ramp = Int where 8 <= it <= 40

// Among pulses of 1 V.
type TallHeight = Int where 1_120_000 <= it <= 1_900_000

type AnyTallHeight = Int where 1_120_000 <= it <= 10_000_000

// How long it stays there, which is most of the time between its edges.
type Stay = Int where 16 <= it <= 100

// Neither the pulses nor their gaps are as brief as a spike.
type UsualWidth = Int where 50 <= it <= 150

// Puts a cycle at position 600, with three usual ones on each side.
fn amid(usual: [Reading], odd: [Reading]) -> List<Reading> {
  List.filled_by(1400, i => if i / 200 == 3 { odd[i % 200] } else { usual[i % 200] })
}

test "a pulse is tall if it's beyond the level by over a tenth, noise aside" {
  (noise, short, tall) = each((0, 1_100_000, 1_100_001), (25_000, 1_085_000, 1_115_000))
  (usual, is_mirrored) = (one_pulse(1_000_000, 10), each(false, true))
  seed = u8(each(0..10))
  with_short = noisy(amid(usual, one_pulse(short, 10)), noise, seed)
  with_tall = noisy(amid(usual, one_pulse(tall, 10)), noise, seed)
  expect time_either_way(with_short, 600, is_mirrored) succeeds
  expect time_either_way(with_tall, 600, is_mirrored) fails :irregular
}

test "a pulse is tall if it's beyond the level for most of its width, at either end" {
  // It has 93 samples between its edges.
  (usual, is_mirrored, from) = (one_pulse(1_000_000, 10), each(false, true), each(11, 52))
  var odd = copy usual
  odd[from..from + 46].fill(1_500_000)
  expect time_either_way(amid(usual, odd), 600, is_mirrored).is_near(8.0, 1e-9)
  odd[from + 46] = 1_500_000
  expect time_either_way(amid(usual, odd), 600, is_mirrored) fails :irregular
}

test "no window gives the time of part of a tall pulse's edge" (
  height: TallHeight,
  stay: Stay,
  ramp: Ramp,
  is_mirrored: Bool,
  lead: WindowSize,
  seed: u8,
) {
  width = ramp + stay
  readings = noisy(amid(one_pulse(1_000_000, ramp), one_pulse(height, ramp, width)), 2000, seed)
  expect time_either_way(readings, 600, is_mirrored) fails :irregular
  expect (time_either_way(readings, 1000, is_mirrored) / F64(ramp)).is_near(0.8, 0.016)

  // These cut the pulse off at each of its samples. All of the edges take the same time, so a
  // shorter one is of part of an edge.
  for end in 601..600 + width + ramp {
    time = time_either_way(readings[600 - lead..end], lead, is_mirrored) catch _ { continue }
    expect time > 0.98 * 0.8 * F64(ramp)
  }
}

test "a pulse of any height gets its whole time or none, whichever level the others dwell at" (
  height: AnyTallHeight,
  width: UsualWidth,
  ramp: Ramp,
  is_mirrored: Bool,
  lead: WindowSize,
  seed: u8,
) {
  (usual, odd) = (one_pulse(1_000_000, ramp, width), one_pulse(height, ramp, width))
  readings = noisy(amid(usual, odd), 2000, seed)
  time = time_either_way(readings[600 - lead..], lead, is_mirrored) catch _ { return }

  // Far lower pulses blur into one base, which the edge may pass by a tenth of the swing.
  least = if height > 7_000_000 { 0.98 / 1.1 } else { 0.98 }
  expect least <= time / (0.8 * F64(ramp)) <= 1.02
}

test "a spike doesn't make a pulse tall, even if it's most of what the window shows" {
  usual = one_pulse(1_000_000, 10)
  var readings = amid(usual, usual)
  add_spike(edit readings, 617, width: 12, height: 1_000_000)
  expect rise_time(readings[450..629], channel(1000), 150).is_near(8.0, 1e-9)
}

test "a spike doesn't hide a tall pulse" {
  (usual, is_mirrored) = (one_pulse(1_000_000, 10), each(false, true))
  var odd = copy usual
  odd[30..85].fill(1_500_000)
  add_spike(edit odd, 40, width: 4, height: -1_500_000)
  expect time_either_way(amid(usual, odd), 600, is_mirrored) fails :irregular
}

test "ringing isn't taken for lower pulses, and nor is a dip on each side of a narrow pulse" {
  pulse = [20, 40, 60, 80] + flat(100, 12) + [80, 60, 40, 20, 0]
  ringing = flat(-30, 8) + flat(25, 8) + flat(-20, 8) + flat(15, 8) + flat(0, 100)
  cycle = pulse + each(ringing, flat(-20, 8) + flat(0, 100) + flat(-20, 8) + [0])
  for sign in [1, -1] {
    readings: List<Reading> = (cycle + cycle + cycle).map(each => sign * each)
    expect rise_time(readings, channel(1), cycle.size).is_near(4.0, 1e-9)
  }
}
