// Rise times of plain edges. The tests of periods, noise, spikes and odd pulses are in timing/.
import math { tau }
import ./timing/levels { Percent }
import ./timing/signals { Form, Phase, WindowSize, channel, flat, pulses, sampled, sine, triangle }

// The part of its period that a 1 V sine or triangle takes to climb from its middle to a level.
fn climb_to(level: F64, is_sine: Bool) -> F64 {
  if is_sine { (level / 500_000.0 - 1.0).asin() / tau } else { (level - 500_000.0) / 2e6 }
}

test "a pulse has the rise time that it was made with" {
  rise: u16 = each(4, 20, 100)
  expect rise_time(sampled(pulses(1000, rise), 3000, interval: 1), channel(1000), 1000)
    .is_near(F64(rise), 0.01)
}

test "a sine rises in 0.295 of its period, since it has no plateau" {
  expect rise_time(sampled(sine(1000), 3000, interval: 1), channel(1000), 0).is_near(295.17, 0.01)
}

test "overshoot doesn't stretch a rise time" {
  step = flat(0, 20) + [250, 500, 750, 1000, 1300, 1100] + flat(1000, 20)
  expect rise_time(step, channel(1), 0).is_near(3.2, 1e-9)
}

test "slow edges don't pull the levels toward the middle" {
  slow = sampled(pulses(2000, 400), 189)
  expect rise_time(slow.map(each => -each), channel(1000), 0).is_near(40.0, 1e-9)
}

test "a signal that dwells nowhere is timed between its extremes, however its samples fall" (
  start: u16,
  extra: Percent,
) {
  // Lines between samples can only lengthen these edges, so a shorter time is of part of one.
  for cycle in 60..=160 by 2 {
    for is_sine in [true, false] {
      shape = if is_sine { sine(cycle) } else { triangle(cycle) }
      readings = sampled(shape, 50 + extra, start)
      [lowest, .., highest] = readings.sorted() else panic("there are 50")
      (base, swing) = (F64(lowest), F64(highest - lowest))
      part = climb_to(base + 0.9 * swing, is_sine) - climb_to(base + 0.1 * swing, is_sine)
      for sign in [1, -1] {
        time = rise_time(readings.map(each => sign * each), channel(1000), 0) catch _ { continue }
        expect 10.0 * time > 0.98 * part * F64(cycle)
      }
    }
  }
}

test "the edge that's timed is the nearest" {
  two_edges = flat(0, 20) + [25, 50, 75] + flat(100, 20) + flat(0, 20) + flat(100, 20)
  expect rise_time(two_edges, channel(1), 30).is_near(3.2, 1e-9)
  expect rise_time(two_edges, channel(1), 55) fails :unresolved
}

test "any window gives a whole edge's time or none, and gives it if it shows enough" (
  start: Phase,
  count: WindowSize,
  near: i16,
  seed: u8,
) {
  for form in Form.all {
    for noise in [0, 2000] {
      readings = sampled(form.shape(), count, start, noise: noise, seed: seed)
      for (sign, edge_start) in [(1, form.rise_start), (-1, form.fall_start)] {
        // This is the first edge with its own time before it.
        lead = (edge_start - form.rise - start).floor_mod(2000)
        shows_enough = lead + 3 * form.rise <= 10 * (count - 1)
        time = rise_time(readings.map(each => sign * each), channel(1000), near) catch _ {
          expect not shows_enough
          continue
        }

        expect (10.0 * time / F64(form.rise) - 1.0).abs() < 0.02
      }
    }
  }
}

test "an edge that's missing, tiny or too fast isn't timed" {
  expect rise_time(flat(100, 20) + flat(0, 20), channel(1), 0) fails :no_edges
  expect rise_time(flat(0, 20) + [5, 10, 15] + flat(19, 20), channel(1), 0) fails :too_small
  expect rise_time(flat(0, 20) + [50] + flat(100, 20), channel(1), 0) fails :unresolved
  expect rise_time([7], channel(1), 0) fails :too_small
}

test "20 steps are enough to time" {
  expect rise_time(flat(0, 20) + [5, 10, 15] + flat(20, 20), channel(1), 0).is_near(3.2, 1e-9)
}

test "an edge may turn back by 5%, and no more" {
  (first_half, second_half) = (flat(0, 40) + [20] + flat(50, 15), [80] + flat(100, 40))
  expect rise_time(first_half + flat(45, 15) + second_half, channel(1), 0).is_near(32.0, 1e-9)
  expect rise_time(first_half + flat(44, 15) + second_half, channel(1), 0) fails :noisy
}
