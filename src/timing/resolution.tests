// Noise, and the rounding of two channels in a difference.
import random
import ../sample { Range }
import ../shape
import ../signal { Signal }
import ../timing { period, rise_time }
import ./signals {
  Form, channel, difference, flat, pulses, rounded, sampled, sine, times_of, triangle,
}
import ./untimeable { Untimeable }

// Returns one channel's readings minus the other's. The first is on the 5 V range.
fn subtracted(
  first: [Reading],
  second: [Reading],
  second_range: Range = Range {},
) -> List<Reading> {
  (one, two) = (rounded(first), rounded(second, second_range))
  List.filled_by(one.size, i => one[i] - two[i])
}

fn noise_of_both(start: Size, count: Size) -> List<Reading> {
  subtracted(
    sampled(shape.dc(0), count, start, interval: 1, noise: 1_000_000, seed: 1),
    sampled(shape.dc(0), count, start, interval: 1, noise: 1_000_000, seed: 2),
  )
}

test "the noise's peak is estimated to within a fifth" {
  source = Signal { seed: u8(each(0..5)), noise: 1000 }
  expect (noise_peak(List.filled_by(5000, i => source.voltage(i))) - 1000).abs() < 200
}

test "a little noise moves a rise time by a little, and a lot makes it invalid" {
  seed = u8(each(0..20))
  expect (
    rise_time(
      sampled(pulses(1000, 100), 3000, interval: 1, noise: 20_000, seed: seed),
      channel(1000),
      1000,
    ) - 100.0
  ).abs() < 5.0
  expect rise_time(
    sampled(pulses(1000, 100), 3000, interval: 1, noise: 150_000, seed: seed),
    channel(1000),
    1000,
  ) fails :noisy
}

test "noise alone is never timed" {
  noise = sampled(
    shape.dc(0),
    each(60, 100, 1000, 10_000),
    interval: 1,
    noise: 500_000,
    seed: u8(each(0..50)),
  )
  expect rise_time(noise, channel(1000), 0) fails Untimeable
  expect period(noise, channel(1000)) fails Untimeable
}

test "noise isn't timed, even if taking out its spikes leaves it smooth" {
  (seed, start) = each((116, 360_000), (134, 140_000), (187, 390_000))
  noise = sampled(shape.dc(0), 40, start, noise: 500_000, seed: u8(seed))
  expect rise_time(noise, channel(1000), 0) fails :unresolved
}

test "two channels' noise isn't timed where it bends by little of its swing" {
  (start, count) =
    each((1_483_215, 50), (1_843_580, 50), (73_970, 64), (4_023_140, 100), (8_783_850, 100))
  expect rise_time(noise_of_both(start, count), difference(5000), 0) fails :unresolved
}

test "two channels' noise alone is never timed" (start: u32, extra: u8) {
  noise = noise_of_both(start, 50 + Int(extra))
  expect rise_time(noise, difference(5000), 0) fails Untimeable
  expect period(noise, difference(5000)) fails Untimeable
}

test "a clean difference with few samples a cycle isn't taken for noise" (start: u16) {
  for cycle in 80..=200 by 3 {
    narrow = pulses(cycle, rise: 24, width: 16, fall: 0)
    for shape in [sine(cycle), triangle(cycle), pulses(cycle, 0), pulses(cycle, 24), narrow] {
      readings = sampled(shape, 100, start)
      expect times_of(readings, difference(1), 0) == times_of(readings, channel(1), 0)
    }
  }
}

test "a difference may also turn back by under two steps, and no more" {
  (first_half, second_half) = (flat(0, 40) + [20] + flat(50, 15), [80] + flat(100, 40))
  (jittery, turning) =
    (first_half + flat(41, 15) + second_half, first_half + flat(40, 15) + second_half)
  expect rise_time(jittery, difference(5), 0).is_near(32.0, 1e-9)
  expect rise_time(turning, difference(5), 0) fails :noisy
  expect rise_time(jittery, channel(5), 0) fails :noisy
}

test "the jitter of two channels' rounding is neither a spike nor an edge turning back" {
  (form, low, high, common, cycle) = each(
    (Form.sine, 1869, 1_318_874, 1_196_701, 4556),
    (Form.sine, 9164, 988_462, 844_905, 4742),
    (Form.triangle, 8242, 1_175_570, 1_053_037, 2400),
    (Form.triangle, 9789, 499_418, 343_581, 1760),
  )
  (start, count) = (each(0..10), 3 * cycle / 10)
  readings = subtracted(
    sampled(form.shape(low, high, cycle), count, start),
    sampled(form.shape(0, common, cycle), count, start),
    Range { reach: each(4_000_000, 5_000_000) },
  )
  time = rise_time(readings, difference(5000), 0)
  expect (10.0 * time / F64(form.rise * cycle / 2000)).is_near(1.0, 0.15)
  expect (10.0 * period(readings, difference(5000)) / F64(cycle)).is_near(1.0, 0.02)
}

test "a small, clean difference is timed, however the two channels' rounding falls" (seed: u32) {
  var rng = random.new(seed)
  for form in Form.all {
    for reach in [2_000_000, 4_000_000, 4_900_000, 5_000_000] {
      // The difference spans from 22 to 40 steps, and both channels move by far more.
      (swing, common, offset) = (110_000 + rng.below(90_000), rng.below(2_000_000), rng.below(5000))
      cycle = 200 + 50 * rng.below(9)
      start = rng.below(cycle)
      readings = subtracted(
        sampled(form.shape(offset, offset + common + swing, cycle), 3 * cycle, start, interval: 1),
        sampled(form.shape(0, common, cycle), 3 * cycle, start, interval: 1),
        Range { reach },
      )
      time = rise_time(readings, difference(5000), 0)
      expect (time / F64(form.rise * cycle / 2000)).is_near(1.0, 0.25)
      expect (period(readings, difference(5000)) / F64(cycle)).is_near(1.0, 0.01)
    }
  }
}
