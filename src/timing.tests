import math { tau }
import random
import ./sample { Range }
import ./shape
import ./timing/levels { Percent }
import ./timing/signals {
  Curve, Form, Move, moving, noisy, one_pulse, add_spike, channel, difference, flat, pulses,
  rounded, sampled, sine, times_of, triangle,
}

test "a pulse has the rise time that it was made with" {
  rise: u16 = each(4, 20, 100)
  expect rise_time(sampled(pulses(1000, rise), 3000, interval: 1), channel(1000), 1000)
    .is_near(F64(rise), 0.01)
}

test "a sine rises in 0.295 of its period, since it has no plateau" {
  expect rise_time(sampled(sine(1000), 3000, interval: 1), channel(1000), 0).is_near(295.17, 0.01)
}

test "overshoot doesn't stretch a rise time" {
  step = flat(0, 20) + [250, 500, 750, 1000, 1300, 1100] + flat(1000, 20)
  expect rise_time(step, channel(1), 0).is_near(3.2, 1e-9)
}

test "slow edges don't pull the levels toward the middle" {
  slow = sampled(pulses(2000, 400), 189)
  expect rise_time(slow.map(each => -each), channel(1000), 0).is_near(40.0, 1e-9)
}

test "the edge that's timed is the nearest" {
  two_edges = flat(0, 20) + [25, 50, 75] + flat(100, 20) + flat(0, 20) + flat(100, 20)
  expect rise_time(two_edges, channel(1), 30).is_near(3.2, 1e-9)
  expect rise_time(two_edges, channel(1), 55) fails :unresolved
}

test "an edge that's missing, tiny or too fast isn't timed" {
  expect rise_time(flat(100, 20) + flat(0, 20), channel(1), 0) fails :no_edges
  expect rise_time(flat(0, 20) + [5, 10, 15] + flat(19, 20), channel(1), 0) fails :too_small
  expect rise_time(flat(0, 20) + [50] + flat(100, 20), channel(1), 0) fails :unresolved
  expect rise_time([7], channel(1), 0) fails :too_small
}

test "a little noise moves a rise time by a little, and a lot makes it invalid" {
  seed = u8(each(0..20))
  expect (
    rise_time(
      sampled(pulses(1000, 100), 3000, interval: 1, noise: 20_000, seed: seed),
      channel(1000),
      1000,
    ) - 100.0
  ).abs() < 5.0
  expect rise_time(
    sampled(pulses(1000, 100), 3000, interval: 1, noise: 150_000, seed: seed),
    channel(1000),
    1000,
  ) fails :noisy
}

test "a period is found through noise" {
  cycle: shape.Period = each(20, 77, 1000)
  noisy = sampled(each(sine(cycle), pulses(cycle, 0)), 10 * cycle, interval: 1, noise: 30_000)
  expect (period(noisy, channel(1000)) / F64(cycle) - 1.0).abs() < 0.005
}

test "a period needs two edges, far enough apart" {
  expect period(sampled(sine(1000), 1500, interval: 1), channel(1000)) fails :no_edges
  expect period(sampled(pulses(40, 0), 100, interval: 1), channel(1000)) fails :unresolved
}

test "a glitch or a missing pulse doesn't give a wrong period" {
  var glitched = sampled(pulses(100, 0), 1000, interval: 1)
  var skipped = sampled(pulses(100, 0), 1000, interval: 1)
  add_spike(edit glitched, 475, width: 1, height: 1_000_000)
  for i in 400..450 { skipped[i] = 0 }
  expect period(glitched, channel(1000)) == 100.0
  expect period(skipped, channel(1000)) fails :irregular
}

test "a cycle whose peak is missing doesn't halve the frequency" {
  (whole, low) = (flat(0, 50) + flat(100, 50), flat(0, 50) + flat(85, 50))
  expect period(whole + low + whole, channel(1)) fails :irregular
}

test "an edge that a spike lands on is passed over, and isn't timed if it's the only one" {
  edge = flat(0, 40) + [20, 40, 60, 80] + flat(100, 40)
  spiked = flat(0, 40) + [20, 40, 260, 280] + flat(100, 40)
  expect rise_time(spiked + edge, channel(1), 40).is_near(4.0, 1e-9)
  expect rise_time(spiked, channel(1), 40) fails :noisy
}

test "a spike that takes an edge straight to its end isn't timed in its place" {
  var readings = sampled(Form.clock.shape(), 450, start: 10, noise: 2000, seed: 120)
  add_spike(edit readings, 101, width: 2, height: -645_413)
  expect rise_time(readings.map(each => -each), channel(1000), 101).is_near(8.0, 0.1)
}

test "an edge that runs into its overshoot is timed, and so are jumps if most overshoot" {
  ringing = flat(0, 40) + [30, 60, 85, 115, 130, 110, 85, 95] + flat(100, 40)
  expect rise_time(ringing, channel(1), 0).is_near(2.8333, 0.001)

  cycle = flat(0, 50) + [130, 115] + flat(100, 48)
  expect period(cycle + cycle, channel(1)) == 100.0
  expect period(cycle + flat(0, 50) + flat(100, 50) + cycle, channel(1)) == 100.0
}

test "noise alone is never timed" {
  noise = sampled(
    shape.dc(0),
    each(60, 100, 1000, 10_000),
    interval: 1,
    noise: 500_000,
    seed: u8(each(0..50)),
  )
  expect rise_time(noise, channel(1000), 0) fails Untimeable
  expect period(noise, channel(1000)) fails Untimeable
}

// In tenths of a sample.
type ShortCycle = Int where 80 <= it <= 400

test "a clock or a sine with eight or more samples a cycle has its period" (
  cycle: ShortCycle,
  duty: Percent,
  slowness: Percent,
  start: u16,
  is_noisy: Bool,
) {
  // The clock stays at each level for at least a sample.
  rise = (cycle / 2 - 12) * slowness / 125
  shortest = 11 + rise * 5 / 4
  width = shortest + (cycle - 2 * shortest) * duty / 100
  for shape in [pulses(cycle, rise, width), sine(cycle)] {
    readings = sampled(shape, 200, start, noise: if is_noisy { 10_000 } else { 0 })
    expect (10.0 * period(readings, channel(1000)) / F64(cycle) - 1.0).abs() < 0.02
  }
}

// The part of its period that a 1 V sine or triangle takes to climb from its middle to a level.
fn climb_to(level: F64, is_sine: Bool) -> F64 {
  if is_sine { (level / 500_000.0 - 1.0).asin() / tau } else { (level - 500_000.0) / 2e6 }
}

test "a signal that dwells nowhere is timed between its extremes, however its samples fall" (
  start: u16,
  extra: Percent,
) {
  // Lines between samples can only lengthen these edges, so a shorter time is of part of one.
  for cycle in 60..=160 by 2 {
    for is_sine in [true, false] {
      shape = if is_sine { sine(cycle) } else { triangle(cycle) }
      readings = sampled(shape, 50 + extra, start)
      [lowest, .., highest] = readings.sorted() else panic("there are 50")
      (base, swing) = (F64(lowest), F64(highest - lowest))
      part = climb_to(base + 0.9 * swing, is_sine) - climb_to(base + 0.1 * swing, is_sine)
      for sign in [1, -1] {
        time = rise_time(readings.map(each => sign * each), channel(1000), 0) catch _ { continue }
        expect 10.0 * time > 0.98 * part * F64(cycle)
      }
    }
  }
}

test "pulses of one sample keep their level, if few are taller" {
  (usual, taller) = (flat(0, 19) + [100], flat(0, 19) + [150])
  train = List.filled_by(20, i => if i % 10 == 5 { taller } else { usual }).flat_map(each => each)
  expect period(train, channel(1)) == 20.0
}

test "noise doesn't turn the tips of the narrowest pulses into spikes" {
  shape = pulses(100, rise: 6, width: 18)
  readings = sampled(shape, 200, start: 2, noise: 10_000)
  expect period(readings, channel(1000)).is_near(10.0, 0.01)
}

test "a square wave with under six samples a cycle is unresolved" {
  expect period(sampled(pulses(each(20..59), 0), 200), channel(1000)) fails :unresolved
}

type Phase = Int where 0 <= it < 2000
type WindowSize = Int where 1 <= it <= 500

test "any window gives a whole edge's time or none, and gives it if it shows enough" (
  start: Phase,
  count: WindowSize,
  near: i16,
  seed: u8,
) {
  for form in Form.all {
    for noise in [0, 2000] {
      readings = sampled(form.shape(), count, start, noise: noise, seed: seed)
      for (sign, edge_start) in [(1, form.rise_start), (-1, form.fall_start)] {
        // This is the first edge with its own time before it.
        lead = (edge_start - form.rise - start).floor_mod(2000)
        shows_enough = lead + 3 * form.rise <= 10 * (count - 1)
        time = rise_time(readings.map(each => sign * each), channel(1000), near) catch _ {
          expect not shows_enough
          continue
        }

        expect (10.0 * time / F64(form.rise) - 1.0).abs() < 0.02
      }
    }
  }
}

type SpikeWidth = Int where 1 <= it <= 4

// From a third of the swing to 100 times it.
type SpikeHeight = Int where 333_334 <= it <= 100_000_000

data Spike { width: SpikeWidth, height: SpikeHeight, is_down: Bool }

fn Spike.offset(self) -> Int {
  if @is_down { -@height } else { @height }
}

type SomeCycles = Int where 450 <= it <= 1200

test "a brief spike anywhere leaves the signal's own numbers, or none" (
  start: Phase,
  count: SomeCycles,
  spike: Spike,
  place: u16,
  seed: u8,
) {
  // The window shows the whole spike, and the edge that's wanted is the nearest to it.
  position = 1 + place % (count - spike.width - 1)
  for form in Form.all {
    var readings = sampled(form.shape(), count, start, noise: 2000, seed: seed)
    add_spike(edit readings, position, spike.width, spike.offset())
    for ratio in form.ratios(readings, position) {
      expect ratio is not none or count < 1000
      if ratio is some(measured) { expect (measured - 1.0).abs() < 0.02 }
    }
  }
}

test "a tall spike that the window cuts off isn't a level" (start: Phase, width: SpikeWidth) {
  for form in Form.all {
    var readings = sampled(form.shape(), 1000, start)
    add_spike(edit readings, 0, width, height: -3_000_000)
    add_spike(edit readings, 1000 - width, width, height: 3_000_000)
    for ratio in form.ratios(readings, 0) {
      expect ratio is some(measured) and (measured - 1.0).abs() < 0.02
    }
  }
}

// From 2% to 30% of the swing.
type Excess = Int where 20_000 <= it <= 300_000

test "a spike that the window cuts off isn't a level, however little it goes beyond one" (
  start: Phase,
  width: SpikeWidth,
  excess: Excess,
  is_down: Bool,
  is_last: Bool,
  seed: u8,
) {
  position = if is_last { 1000 - width } else { 0 }
  for form in Form.all {
    var readings = sampled(form.shape(), 1000, start, noise: 2000, seed: seed)
    under = readings[position..position + width].sorted()
    height = excess + if is_down { under[0] } else { 1_000_000 - under[width - 1] }
    spike = Spike { width, height: max(height, 333_334), is_down }
    add_spike(edit readings, position, width, spike.offset())
    for ratio in form.ratios(readings, position) {
      expect ratio is some(measured) and (measured - 1.0).abs() < 0.02
    }
  }
}

test "a window that shows too little to tell a spike by still gives no mixture" {
  var readings = sampled(Form.clock.shape(), 170, start: 1700)
  add_spike(edit readings, 121, width: 4, height: each(400_000, 2_000_000))
  for from in 0..121 by 5 {
    for to in 125..170 {
      for ratio in Form.clock.ratios(readings[from..to], 0) {
        if ratio is some(measured) { expect (measured - 1.0).abs() < 0.02 }
      }
    }
  }
}

test "a spike beside a sine's crest doesn't leave a plateau in its place" {
  (start, count, position, height, sign) =
    each((273, 244, 184, 520_000, -1), (279, 245, 39, 950_000, 1))
  var readings = sampled(Form.sine.shape(), count, start)
  add_spike(edit readings, position, 12, height)

  // By the sine's own levels, each window just cuts its edge's margin.
  expect rise_time(readings.map(each => sign * each), channel(1000), position) fails :no_edges
}

test "many spikes don't cost a slow, noisy clock its plateaus" {
  var readings = sampled(Form.slow_clock.shape(), 1000, noise: 10_000, seed: u8(each(0..20)))
  for position in 60..1000 by 100 {
    add_spike(edit readings, position, width: 4, height: 1_500_000)
  }

  expect (rise_time(readings, channel(1000), 500) / 40.0 - 1.0).abs() < 0.02
}

// README.md's width of a pulse: the longest that a 1 V signal is both high and low without a break,
// at levels two thirds of its swing apart. This tries only some levels, so it may say too little.
fn shown_width(readings: [Reading], spike_from: Int, spike_to: Int) -> Int {
  var widest = 0
  for low in 0..=333_333 by 83_333 {
    var highs = 0, lows = 0, most_highs = 0, most_lows = 0
    for i, reading in readings {
      is_break = spike_from <= i < spike_to
      highs = if reading >= low + 666_667 and not is_break { highs + 1 } else { 0 }
      lows = if reading <= low and not is_break { lows + 1 } else { 0 }
      most_highs = max(most_highs, highs)
      most_lows = max(most_lows, lows)
    }

    widest = max(widest, min(most_highs, most_lows))
  }

  widest
}

// README.md's disguise: the spike carries an edge on to about its level, like a little overshoot.
fn Spike.joins_edge(self, readings: [Reading], position: Int) -> Bool {
  (sign, level) = if @is_down { (-1, 0) } else { (1, 1_000_000) }
  last = readings[position + @width - 1]
  sign * (last - readings[position - 1]) > 0 and (last + sign * @height - level).abs() <= 100_000
}

type FewCycles = Int where 100 <= it <= 450

test "in a short window, a spike within README.md's limit leaves the signal's own numbers, or none" (
  start: Phase,
  count: FewCycles,
  spike: Spike,
  place: u16,
) {
  position = 1 + place % (count - spike.width - 1)
  for form in Form.all {
    var readings = sampled(form.shape(), count, start)
    if 4 * spike.width > shown_width(readings, position, position + spike.width) { continue }
    if spike.joins_edge(readings, position) { continue }
    add_spike(edit readings, position, spike.width, spike.offset())
    for ratio in form.ratios(readings, position) {
      if ratio is some(measured) { expect (measured - 1.0).abs() < 0.02 }
    }
  }
}

test "a spike that hides a triangle's peak doesn't shorten its edge" {
  var readings = sampled(Form.triangle.shape(), 290, start: 911)
  add_spike(edit readings, 105, width: 3, height: -1_330_000)
  expect rise_time(readings, channel(1000), 105) fails :noisy
}

test "noise isn't timed, even if taking out its spikes leaves it smooth" {
  (seed, start) = each((116, 360_000), (134, 140_000), (187, 390_000))
  noise = sampled(shape.dc(0), 40, start, noise: 500_000, seed: u8(seed))
  expect rise_time(noise, channel(1000), 0) fails :unresolved
}

test "a signal that's too fast to time isn't timed, even if a tall spike makes it look smooth" {
  fast = sampled(pulses(76, 13), 200)
  var spiked = copy fast
  add_spike(edit spiked, 150, width: 1, height: -4_000_000)
  for readings in [fast, spiked] {
    for near in 0..100 {
      expect rise_time(readings, channel(1000), near) fails :unresolved
    }
  }
}

test "20 steps are enough to time" {
  expect rise_time(flat(0, 20) + [5, 10, 15] + flat(20, 20), channel(1), 0).is_near(3.2, 1e-9)
}

test "an edge may turn back by 5%, and no more" {
  (first_half, second_half) = (flat(0, 40) + [20] + flat(50, 15), [80] + flat(100, 40))
  expect rise_time(first_half + flat(45, 15) + second_half, channel(1), 0).is_near(32.0, 1e-9)
  expect rise_time(first_half + flat(44, 15) + second_half, channel(1), 0) fails :noisy
}

test "a difference may also turn back by under two steps, and no more" {
  (first_half, second_half) = (flat(0, 40) + [20] + flat(50, 15), [80] + flat(100, 40))
  (jittery, turning) =
    (first_half + flat(41, 15) + second_half, first_half + flat(40, 15) + second_half)
  expect rise_time(jittery, difference(5), 0).is_near(32.0, 1e-9)
  expect rise_time(turning, difference(5), 0) fails :noisy
  expect rise_time(jittery, channel(5), 0) fails :noisy
}

fn square_cycle(length: Size) -> List<Reading> { flat(100, 10) + flat(0, length - 10) }

test "a cycle may differ from the mean by 5% and a sample, and no more" {
  expect period(flat(0, 20) + square_cycle(94) + square_cycle(106) + flat(100, 10), channel(1))
    == 100.0
  expect period(
    flat(0, 20) + square_cycle(93) + square_cycle(107) + flat(100, 10),
    channel(1),
  ) fails :irregular
}

test "the cycles need 50 samples in all, between edges that no spike has spoiled" {
  expect period(flat(0, 20) + square_cycle(50) + flat(100, 10), channel(1)) == 50.0
  expect period(flat(0, 20) + square_cycle(49) + flat(100, 10), channel(1)) fails :unresolved

  var spiked = flat(0, 20) + square_cycle(20) + square_cycle(20) + square_cycle(20) + flat(100, 10)
  expect period(spiked, channel(1)) == 20.0
  add_spike(edit spiked, 20, width: 1, height: 200)
  expect period(spiked, channel(1)) fails :noisy
}

// In samples, from 0% to 100%.
type Ramp = Int where 8 <= it <= 40

// Puts a cycle at position 600, with three usual ones on each side.
fn amid(usual: [Reading], odd: [Reading]) -> List<Reading> {
  List.filled_by(1400, i => if i / 200 == 3 { odd[i % 200] } else { usual[i % 200] })
}

// Times the rising edge that's nearest to `near`. Turned round and upside down, it's the same edge,
// but it ends a pulse below the base.
fn time_either_way(readings: [Reading], near: Int, is_mirrored: Bool) -> F64 {
  if not is_mirrored { return rise_time(readings, channel(1000), near) }
  rise_time(readings.reversed().map(each => -each), channel(1000), readings.size - 1 - near)
}

// Among pulses of 1 V.
type TallHeight = Int where 1_120_000 <= it <= 1_900_000

// How long it stays there, which is most of the time between its edges.
type Stay = Int where 16 <= it <= 100

test "no window gives the time of part of a tall pulse's edge" (
  height: TallHeight,
  stay: Stay,
  ramp: Ramp,
  is_mirrored: Bool,
  lead: WindowSize,
  seed: u8,
) {
  width = ramp + stay
  readings = noisy(amid(one_pulse(1_000_000, ramp), one_pulse(height, ramp, width)), 2000, seed)
  expect time_either_way(readings, 600, is_mirrored) fails :irregular
  expect (time_either_way(readings, 1000, is_mirrored) / F64(ramp)).is_near(0.8, 0.016)

  // These cut the pulse off at each of its samples. All of the edges take the same time, so a
  // shorter one is of part of an edge.
  for end in 601..600 + width + ramp {
    time = time_either_way(readings[600 - lead..end], lead, is_mirrored) catch _ { continue }
    expect time > 0.98 * 0.8 * F64(ramp)
  }
}

type AnyTallHeight = Int where 1_120_000 <= it <= 10_000_000

// Neither the pulses nor their gaps are as brief as a spike.
type UsualWidth = Int where 50 <= it <= 150

test "a pulse of any height gets its whole time or none, whichever level the others dwell at" (
  height: AnyTallHeight,
  width: UsualWidth,
  ramp: Ramp,
  is_mirrored: Bool,
  lead: WindowSize,
  seed: u8,
) {
  (usual, odd) = (one_pulse(1_000_000, ramp, width), one_pulse(height, ramp, width))
  readings = noisy(amid(usual, odd), 2000, seed)
  time = time_either_way(readings[600 - lead..], lead, is_mirrored) catch _ { return }

  // Far lower pulses blur into one base, which the edge may pass by a tenth of the swing.
  least = if height > 7_000_000 { 0.98 / 1.1 } else { 0.98 }
  expect least <= time / (0.8 * F64(ramp)) <= 1.02
}

test "a pulse is tall if it's beyond the level by over a tenth, noise aside" {
  (noise, short, tall) = each((0, 1_100_000, 1_100_001), (25_000, 1_085_000, 1_115_000))
  (usual, is_mirrored) = (one_pulse(1_000_000, 10), each(false, true))
  seed = u8(each(0..10))
  with_short = noisy(amid(usual, one_pulse(short, 10)), noise, seed)
  with_tall = noisy(amid(usual, one_pulse(tall, 10)), noise, seed)
  expect time_either_way(with_short, 600, is_mirrored) succeeds
  expect time_either_way(with_tall, 600, is_mirrored) fails :irregular
}

test "a pulse is tall if it's beyond the level for most of its width, at either end" {
  // It has 93 samples between its edges.
  (usual, is_mirrored, from) = (one_pulse(1_000_000, 10), each(false, true), each(11, 52))
  var odd = copy usual
  odd[from..from + 46].fill(1_500_000)
  expect time_either_way(amid(usual, odd), 600, is_mirrored).is_near(8.0, 1e-9)
  odd[from + 46] = 1_500_000
  expect time_either_way(amid(usual, odd), 600, is_mirrored) fails :irregular
}

test "a spike doesn't make a pulse tall, even if it's most of what the window shows" {
  usual = one_pulse(1_000_000, 10)
  var readings = amid(usual, usual)
  add_spike(edit readings, 617, width: 12, height: 1_000_000)
  expect rise_time(readings[450..629], channel(1000), 150).is_near(8.0, 1e-9)
}

test "a spike doesn't hide a tall pulse" {
  (usual, is_mirrored) = (one_pulse(1_000_000, 10), each(false, true))
  var odd = copy usual
  odd[30..85].fill(1_500_000)
  add_spike(edit odd, 40, width: 4, height: -1_500_000)
  expect time_either_way(amid(usual, odd), 600, is_mirrored) fails :irregular
}

test "ringing isn't taken for lower pulses, and nor is a dip on each side of a narrow pulse" {
  pulse = [20, 40, 60, 80] + flat(100, 12) + [80, 60, 40, 20, 0]
  ringing = flat(-30, 8) + flat(25, 8) + flat(-20, 8) + flat(15, 8) + flat(0, 100)
  cycle = pulse + each(ringing, flat(-20, 8) + flat(0, 100) + flat(-20, 8) + [0])
  for sign in [1, -1] {
    readings: List<Reading> = (cycle + cycle + cycle).map(each => sign * each)
    expect rise_time(readings, channel(1), cycle.size).is_near(4.0, 1e-9)
  }
}

type StrobeHeight = Int where 2_000_000 <= it <= 4_500_000

type LongRamp = Int where 20 <= it <= 100

test "a strobe gets its whole time or none, however its line's idle level shifts" (
  height: StrobeHeight,
  shift: Percent,
  ramp: LongRamp,
  curve: Curve,
  noise: Percent,
  near: u16,
  seed: u8,
) {
  // The line shifts by up to 7% of the height, and the noise is up to 10 mV.
  idle = height * shift * 7 / 10_000
  for sign in [1, -1] {
    var moves = List<Move>()
    for i in 0..4 {
      moves.push(Move { start: (40 * i + 20) * ramp, level: sign * height })
      moves.push(Move { start: (40 * i + 24) * ramp, level: if i % 2 == 0 { idle } else { 0 } })
    }

    readings = rounded(noisy(moving(moves, 160 * ramp, ramp, curve), 100 * noise, seed))
    for is_mirrored in [false, true] {
      shown: List<Reading> = if is_mirrored { readings.map(each => -each) } else { copy readings }
      time = rise_time(shown, channel(5000), near % readings.size) catch _ { continue }

      // A level may be the line's other one. That takes up to 22% off an edge that settles slowly.
      expect time > 0.8 * F64(ramp) * if curve is :settling { 0.75 } else { 0.85 }
    }
  }
}

// From a tenth of the swing to five times it.
type Overshoot = Int where 100_000 <= it <= 5_000_000

test "an edge is timed if it runs on past a level by up to the swing, and not if by more" (
  drawn: Overshoot,
  is_mirrored: Bool,
) {
  for overshoot in [drawn, 1_000_000, 1_001_001] {
    peak = 1_000_000 + overshoot
    climb: List<Reading> = List.filled_by(peak.ceil_div(50_000), i => 50_000 * i)
    back: List<Reading> = List.filled_by(overshoot.ceil_div(100_000), i => peak - 100_000 * i)
    cycle = flat(0, 1000) + climb + back + flat(1_000_000, 1000 - climb.size - back.size)
    readings = cycle + cycle + cycle
    expect period(readings, channel(1000)).is_near(2000.0, 1e-9)

    // One step is left for rounding.
    if overshoot <= 1_000_000 {
      expect time_either_way(readings, 3000, is_mirrored).is_near(16.0, 1e-9)
    } else if overshoot > 1_001_000 {
      expect time_either_way(readings, 3000, is_mirrored) fails :irregular
    }
  }
}

test "an edge that only runs on by leaping into a spike is passed over, if there's another" {
  edge = flat(0, 40) + [20, 40, 60, 80] + flat(100, 40)
  spiked = flat(0, 40) + [25, 50, 75, 100, 400] + flat(100, 39)
  expect rise_time(spiked + edge, channel(1), 40).is_near(4.0, 1e-9)
  expect rise_time(spiked, channel(1), 40) fails :irregular
}

// Pulses go up and down by turns from a line at 0 V. After each one that goes up, the line is at
// `shift`.
data BothWays { up: Reading, down: Reading, shift: Reading, width: Int, cycle: Int }

fn BothWays.moves(self, start: Int, cycles: Int) -> List<Move> {
  List.filled_by(cycles, i => start + i * @cycle).flat_map(first => {
    second = first + @cycle / 2
    [
      Move { start: first, level: @up },
      Move { start: first + @width, level: @shift },
      Move { start: second, level: -@down },
      Move { start: second + @width, level: 0 },
    ]
  })
}

type PulseHeight = Int where 1_000_000 <= it <= 4_500_000

// In percent of the other pulses' height.
type LesserHeight = Int where 20 <= it <= 100

// In thousandths of the lesser height.
type Shift = Int where -50 <= it <= 50

// In ramps.
type PulseWidth = Int where 4 <= it <= 12

// In the pulses' widths. The line idles for over half of each.
type IdleCycle = Int where 6 <= it <= 30

type ShortRamp = Int where 12 <= it <= 30

test "pulses that go both ways are timed from their line, through light noise and a shift in it" (
  height: PulseHeight,
  lesser: LesserHeight,
  shift: Shift,
  width: PulseWidth,
  spacing: IdleCycle,
  ramp: ShortRamp,
  curve: Curve,
  noise: Percent,
  place: u16,
  seed: u8,
  is_difference: Bool,
) {
  cycle = spacing * width * ramp
  for down in [height, height * lesser / 100] {
    train = BothWays { up: height, down, shift: down * shift / 1000, width: width * ramp, cycle }
    clean = moving(train.moves(cycle / 4, 3), 3 * cycle, ramp, curve)

    // The noise is up to 1% of the lesser height.
    readings = rounded(noisy(clean, down * noise / 10_000, seed))
    for sign in [1, -1] {
      shown: List<Reading> = readings.map(each => sign * each)
      time = rise_time(shown, Resolution.new(5000, is_difference), place % shown.size)
      expect (time / (0.8 * F64(ramp))).is_near(1.0, 0.1)
      expect (period(shown, Resolution.new(5000, is_difference)) / F64(cycle)).is_near(1.0, 0.01)
    }
  }
}

test "any window of such pulses gives a whole edge's time and their period, or none" (
  height: PulseHeight,
  shift: Shift,
  width: PulseWidth,
  spacing: IdleCycle,
  noise: Percent,
  from: u16,
  size: u16,
  seed: u8,
) {
  cycle = spacing * width * 20
  train = BothWays {
    up: height,
    down: height,
    shift: height * shift / 1000,
    width: width * 20,
    cycle,
  }

  clean = moving(train.moves(0, 4), 4 * cycle, ramp: 20)
  readings = rounded(noisy(clean, height * noise / 10_000, seed))
  for sign in [1, -1] {
    shown: List<Reading> =
      readings[from % cycle..][..50 + size % (2 * cycle)].map(each => sign * each)
    time: F64? = rise_time(shown, channel(5000), 0) catch _ { none }
    measured: F64? = period(shown, channel(5000)) catch _ { none }
    if time is some(rise) { expect (rise / 16.0).is_near(1.0, 0.15) }
    if measured is some(mean) { expect (mean / F64(cycle)).is_near(1.0, 0.01) }
  }
}

test "the noise between such pulses isn't timed, however heavy it is" {
  seed = u8(each(0..20))
  moves =
    BothWays { up: 2_000_000, down: 1_900_000, shift: 0, width: 200, cycle: 4000 }.moves(100, 2)
  for noise in 0..=1_000_000 by 100_000 {
    readings = rounded(noisy(moving(moves, 8000, ramp: 40), noise, seed))
    time = rise_time(readings, channel(5000), 1500) catch _ { continue }

    // Noise can shorten the pulses' edges of 32 samples, but its own take only a few.
    expect time > 12.0
  }
}

test "the lesser pulses are timed if the window lacks an edge or a cycle of the taller ones" {
  cut_off = flat(0, 99) + one_pulse(-80, 5, width: 24, count: 128) + one_pulse(100, 5)[..21]
  expect rise_time(cut_off.map(each => -each), channel(1), 0).is_near(4.0, 1e-9)

  (down, up) = (one_pulse(-80, 5, width: 24, count: 100), one_pulse(100, 5, width: 24, count: 100))
  expect period(flat(0, 49) + down + up + down[..79], channel(1)) == 200.0
}

test "a pulse that goes the other way isn't a tall one, even if it's most of what follows the edge" {
  readings =
    flat(0, 199) + one_pulse(-100, 5, width: 24, count: 48) + one_pulse(80, 5, width: 64, count: 79)
  expect rise_time(readings, channel(1), 200).is_near(4.0, 1e-9)
}

test "an edge that goes through the line from tip to tip isn't timed over half of it" {
  cycle =
    one_pulse(-100, 5, width: 24, count: 29) + one_pulse(each(80, 100), 5, width: 24, count: 228)
  expect rise_time(flat(0, 99) + cycle + cycle + [0], channel(1), 125) fails :irregular
}

test "an edge that climbs to the other pulses' tips doesn't stop at the line" {
  // The line shifts from 0 to 120 mV. The first edge ends at the tips of 275 mV, in a tall pulse.
  moves = [
    Move { start: -8, level: -1_500_000 },
    Move { start: 156, level: 275_000 },
    Move { start: 193, level: 500_000 },
    Move { start: 280, level: -1_500_000 },
    Move { start: 437, level: 0 },
    Move { start: 924, level: -1_500_000 },
    Move { start: 1081, level: 120_000 },
    Move { start: 1888, level: 275_000 },
    Move { start: 2015, level: -1_500_000 },
  ]
  readings = rounded(moving(moves, 2173, ramp: 8))
  expect rise_time(readings, difference(50_000), 160) fails :irregular
}

test "spikes that go both ways are still left out of a small clock, and out of such pulses" {
  (up, down) = (one_pulse(100, 5, width: 24, count: 100), one_pulse(-100, 5, width: 24, count: 100))
  for cycle in [one_pulse(100, 5, width: 96), up + down] {
    var readings = flat(0, 49) + cycle + cycle + cycle + [0]
    add_spike(edit readings, 210, width: 3, height: 3000)
    add_spike(edit readings, 620, width: 3, height: -3000)
    expect rise_time(readings, channel(1), 210).is_near(4.0, 1e-9)
    expect period(readings, channel(1)) == 200.0
  }
}

// Returns one channel's readings minus the other's. The first is on the 5 V range.
fn subtracted(
  first: [Reading],
  second: [Reading],
  second_range: Range = Range {},
) -> List<Reading> {
  (one, two) = (rounded(first), rounded(second, second_range))
  List.filled_by(one.size, i => one[i] - two[i])
}

fn noise_of_both(start: Size, count: Size) -> List<Reading> {
  subtracted(
    sampled(shape.dc(0), count, start, interval: 1, noise: 1_000_000, seed: 1),
    sampled(shape.dc(0), count, start, interval: 1, noise: 1_000_000, seed: 2),
  )
}

test "two channels' noise isn't timed where it bends by little of its swing" {
  (start, count) =
    each((1_483_215, 50), (1_843_580, 50), (73_970, 64), (4_023_140, 100), (8_783_850, 100))
  expect rise_time(noise_of_both(start, count), difference(5000), 0) fails :unresolved
}

test "two channels' noise alone is never timed" (start: u32, extra: u8) {
  noise = noise_of_both(start, 50 + Int(extra))
  expect rise_time(noise, difference(5000), 0) fails Untimeable
  expect period(noise, difference(5000)) fails Untimeable
}

test "a clean difference with few samples a cycle isn't taken for noise" (start: u16) {
  for cycle in 80..=200 by 3 {
    narrow = pulses(cycle, rise: 24, width: 16, fall: 0)
    for shape in [sine(cycle), triangle(cycle), pulses(cycle, 0), pulses(cycle, 24), narrow] {
      readings = sampled(shape, 100, start)
      expect times_of(readings, difference(1), 0) == times_of(readings, channel(1), 0)
    }
  }
}

test "the jitter of two channels' rounding is neither a spike nor an edge turning back" {
  (form, low, high, common, cycle) = each(
    (Form.sine, 1869, 1_318_874, 1_196_701, 4556),
    (Form.sine, 9164, 988_462, 844_905, 4742),
    (Form.triangle, 8242, 1_175_570, 1_053_037, 2400),
    (Form.triangle, 9789, 499_418, 343_581, 1760),
  )
  (start, count) = (each(0..10), 3 * cycle / 10)
  readings = subtracted(
    sampled(form.shape(low, high, cycle), count, start),
    sampled(form.shape(0, common, cycle), count, start),
    Range { reach: each(4_000_000, 5_000_000) },
  )
  time = rise_time(readings, difference(5000), 0)
  expect (10.0 * time / F64(form.rise * cycle / 2000)).is_near(1.0, 0.15)
  expect (10.0 * period(readings, difference(5000)) / F64(cycle)).is_near(1.0, 0.02)
}

test "a small, clean difference is timed, however the two channels' rounding falls" (seed: u32) {
  var rng = random.new(seed)
  for form in Form.all {
    for reach in [2_000_000, 4_000_000, 4_900_000, 5_000_000] {
      // The difference spans from 22 to 40 steps, and both channels move by far more.
      (swing, common, offset) = (110_000 + rng.below(90_000), rng.below(2_000_000), rng.below(5000))
      cycle = 200 + 50 * rng.below(9)
      start = rng.below(cycle)
      readings = subtracted(
        sampled(form.shape(offset, offset + common + swing, cycle), 3 * cycle, start, interval: 1),
        sampled(form.shape(0, common, cycle), 3 * cycle, start, interval: 1),
        Range { reach },
      )
      time = rise_time(readings, difference(5000), 0)
      expect (time / F64(form.rise * cycle / 2000)).is_near(1.0, 0.25)
      expect (period(readings, difference(5000)) / F64(cycle)).is_near(1.0, 0.01)
    }
  }
}

// In microvolts, from 20 steps to 60.
type SmallSwing = Int where 100_000 <= it <= 300_000

// In percent of the swing.
type SmallSpike = Int where 34 <= it <= 1500

test "brief spikes on a signal of any size leave its own numbers, or none" (
  drawn: SmallSwing,
  offset: Percent,
  start: Phase,
  width: SpikeWidth,
  percent: SmallSpike,
  is_down: Bool,
  place: u16,
  is_difference: Bool,
) {
  for swing in [drawn, 100_000] {
    for form in Form.all {
      var readings = sampled(form.shape(50 * offset, 50 * offset + swing), 1200, start)

      // The two spikes are three cycles apart, so they have a period of their own.
      (first, height) = (1 + place % 590, swing * percent / if is_down { -100 } else { 100 })
      for position in [first, first + 600] { add_spike(edit readings, position, width, height) }

      ratios = form.ratios(rounded(readings), first, Resolution.new(5000, is_difference))
      for i, error in [0.25, 0.25, 0.01] {
        if ratios[i] is some(measured) { expect measured.is_near(1.0, error) }
      }
    }
  }
}

test "a low spike on a small pulse's edge doesn't shorten it" {
  var readings = sampled(Form.narrow_pulse.shape(high: 100_000), 700, start: 18)
  add_spike(edit readings, 221, width: 4, height: 50_000)
  falling: List<Reading> = rounded(readings).map(each => -each)
  expect rise_time(falling, difference(5000), 221).is_near(8.0, 0.5)
}
