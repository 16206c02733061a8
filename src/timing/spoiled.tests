// Times and periods of signals with spikes. spikes.tests tries taking the spikes out by itself.
import ../sample { Reading }
import ../timing { period, rise_time }
import ./levels { Percent }
import ./resolution { Resolution }
import ./signals { Form, Phase, add_spike, channel, difference, flat, pulses, rounded, sampled }

type SpikeWidth = Int where 1 <= it <= 4

// From a third of the swing to 100 times it.
type SpikeHeight = Int where 333_334 <= it <= 100_000_000

data Spike { width: SpikeWidth, height: SpikeHeight, is_down: Bool }

fn Spike.offset(self) -> Int {
  if @is_down { -@height } else { @height }
}

// README.md's disguise: the spike carries an edge on to about its level, like a little overshoot.
fn Spike.joins_edge(self, readings: [Reading], position: Int) -> Bool {
  (sign, level) = if @is_down { (-1, 0) } else { (1, 1_000_000) }
  last = readings[position + @width - 1]
  sign * (last - readings[position - 1]) > 0 and (last + sign * @height - level).abs() <= 100_000
}

// README.md's width of a pulse: the longest that a 1 V signal is both high and low without a break,
// at levels two thirds of its swing apart. This tries only some levels, so it may say too little.
fn shown_width(readings: [Reading], spike_from: Int, spike_to: Int) -> Int {
  var widest = 0
  for low in 0..=333_333 by 83_333 {
    var highs = 0, lows = 0, most_highs = 0, most_lows = 0
    for i, reading in readings {
      is_break = spike_from <= i < spike_to
      highs = if reading >= low + 666_667 and not is_break { highs + 1 } else { 0 }
      lows = if reading <= low and not is_break { lows + 1 } else { 0 }
      most_highs = max(most_highs, highs)
      most_lows = max(most_lows, lows)
    }

    widest = max(widest, min(most_highs, most_lows))
  }

  widest
}

type SomeCycles = Int where 450 <= it <= 1200

type FewCycles = Int where 100 <= it <= 450

// From 2% to 30% of the swing.
type Excess = Int where 20_000 <= it <= 300_000

// In microvolts, from 20 steps to 60.
type SmallSwing = Int where 100_000 <= it <= 300_000

// In percent of the swing.
type SmallSpike = Int where 34 <= it <= 1500

test "an edge that a spike lands on is passed over, and isn't timed if it's the only one" {
  edge = flat(0, 40) + [20, 40, 60, 80] + flat(100, 40)
  spiked = flat(0, 40) + [20, 40, 260, 280] + flat(100, 40)
  expect rise_time(spiked + edge, channel(1), 40).is_near(4.0, 1e-9)
  expect rise_time(spiked, channel(1), 40) fails :noisy
}

test "a spike that takes an edge straight to its end isn't timed in its place" {
  var readings = sampled(Form.clock.shape(), 450, start: 10, noise: 2000, seed: 120)
  add_spike(edit readings, 101, width: 2, height: -645_413)
  expect rise_time(readings.map(each => -each), channel(1000), 101).is_near(8.0, 0.1)
}

test "an edge that runs into its overshoot is timed, and so are jumps if most overshoot" {
  ringing = flat(0, 40) + [30, 60, 85, 115, 130, 110, 85, 95] + flat(100, 40)
  expect rise_time(ringing, channel(1), 0).is_near(2.8333, 0.001)

  cycle = flat(0, 50) + [130, 115] + flat(100, 48)
  expect period(cycle + cycle, channel(1)) == 100.0
  expect period(cycle + flat(0, 50) + flat(100, 50) + cycle, channel(1)) == 100.0
}

test "a spike that hides a triangle's peak doesn't shorten its edge" {
  var readings = sampled(Form.triangle.shape(), 290, start: 911)
  add_spike(edit readings, 105, width: 3, height: -1_330_000)
  expect rise_time(readings, channel(1000), 105) fails :noisy
}

test "a spike beside a sine's crest doesn't leave a plateau in its place" {
  (start, count, position, height, sign) =
    each((273, 244, 184, 520_000, -1), (279, 245, 39, 950_000, 1))
  var readings = sampled(Form.sine.shape(), count, start)
  add_spike(edit readings, position, 12, height)

  // By the sine's own levels, each window just cuts its edge's margin.
  expect rise_time(readings.map(each => sign * each), channel(1000), position) fails :no_edges
}

test "many spikes don't cost a slow, noisy clock its plateaus" {
  var readings = sampled(Form.slow_clock.shape(), 1000, noise: 10_000, seed: u8(each(0..20)))
  for position in 60..1000 by 100 {
    add_spike(edit readings, position, width: 4, height: 1_500_000)
  }

  expect (rise_time(readings, channel(1000), 500) / 40.0 - 1.0).abs() < 0.02
}

test "a signal that's too fast to time isn't timed, even if a tall spike makes it look smooth" {
  fast = sampled(pulses(76, 13), 200)
  var spiked = copy fast
  add_spike(edit spiked, 150, width: 1, height: -4_000_000)
  for readings in [fast, spiked] {
    for near in 0..100 {
      expect rise_time(readings, channel(1000), near) fails :unresolved
    }
  }
}

test "noise doesn't turn the tips of the narrowest pulses into spikes" {
  shape = pulses(100, rise: 6, width: 18)
  readings = sampled(shape, 200, start: 2, noise: 10_000)
  expect period(readings, channel(1000)).is_near(10.0, 0.01)
}

test "a brief spike anywhere leaves the signal's own numbers, or none" (
  start: Phase,
  count: SomeCycles,
  spike: Spike,
  place: u16,
  seed: u8,
) {
  // The window shows the whole spike, and the edge that's wanted is the nearest to it.
  position = 1 + place % (count - spike.width - 1)
  for form in Form.all {
    var readings = sampled(form.shape(), count, start, noise: 2000, seed: seed)
    add_spike(edit readings, position, spike.width, spike.offset())
    for ratio in form.ratios(readings, position) {
      expect ratio is not none or count < 1000
      if ratio is some(measured) { expect (measured - 1.0).abs() < 0.02 }
    }
  }
}

test "in a short window, a spike within README.md's limit leaves the signal's own numbers, or none" (
  start: Phase,
  count: FewCycles,
  spike: Spike,
  place: u16,
) {
  position = 1 + place % (count - spike.width - 1)
  for form in Form.all {
    var readings = sampled(form.shape(), count, start)
    if 4 * spike.width > shown_width(readings, position, position + spike.width) { continue }
    if spike.joins_edge(readings, position) { continue }
    add_spike(edit readings, position, spike.width, spike.offset())
    for ratio in form.ratios(readings, position) {
      if ratio is some(measured) { expect (measured - 1.0).abs() < 0.02 }
    }
  }
}

test "a window that shows too little to tell a spike by still gives no mixture" {
  var readings = sampled(Form.clock.shape(), 170, start: 1700)
  add_spike(edit readings, 121, width: 4, height: each(400_000, 2_000_000))
  for from in 0..121 by 5 {
    for to in 125..170 {
      for ratio in Form.clock.ratios(readings[from..to], 0) {
        if ratio is some(measured) { expect (measured - 1.0).abs() < 0.02 }
      }
    }
  }
}

test "a tall spike that the window cuts off isn't a level" (start: Phase, width: SpikeWidth) {
  for form in Form.all {
    var readings = sampled(form.shape(), 1000, start)
    add_spike(edit readings, 0, width, height: -3_000_000)
    add_spike(edit readings, 1000 - width, width, height: 3_000_000)
    for ratio in form.ratios(readings, 0) {
      expect ratio is some(measured) and (measured - 1.0).abs() < 0.02
    }
  }
}

test "a spike that the window cuts off isn't a level, however little it goes beyond one" (
  start: Phase,
  width: SpikeWidth,
  excess: Excess,
  is_down: Bool,
  is_last: Bool,
  seed: u8,
) {
  position = if is_last { 1000 - width } else { 0 }
  for form in Form.all {
    var readings = sampled(form.shape(), 1000, start, noise: 2000, seed: seed)
    under = readings[position..position + width].sorted()
    height = excess + if is_down { under[0] } else { 1_000_000 - under[width - 1] }
    spike = Spike { width, height: max(height, 333_334), is_down }
    add_spike(edit readings, position, width, spike.offset())
    for ratio in form.ratios(readings, position) {
      expect ratio is some(measured) and (measured - 1.0).abs() < 0.02
    }
  }
}

test "brief spikes on a signal of any size leave its own numbers, or none" (
  drawn: SmallSwing,
  offset: Percent,
  start: Phase,
  width: SpikeWidth,
  percent: SmallSpike,
  is_down: Bool,
  place: u16,
  is_difference: Bool,
) {
  for swing in [drawn, 100_000] {
    for form in Form.all {
      var readings = sampled(form.shape(50 * offset, 50 * offset + swing), 1200, start)

      // The two spikes are three cycles apart, so they have a period of their own.
      (first, height) = (1 + place % 590, swing * percent / if is_down { -100 } else { 100 })
      for position in [first, first + 600] { add_spike(edit readings, position, width, height) }

      ratios = form.ratios(rounded(readings), first, Resolution.new(5000, is_difference))
      for i, error in [0.25, 0.25, 0.01] {
        if ratios[i] is some(measured) { expect measured.is_near(1.0, error) }
      }
    }
  }
}

test "a low spike on a small pulse's edge doesn't shorten it" {
  var readings = sampled(Form.narrow_pulse.shape(high: 100_000), 700, start: 18)
  add_spike(edit readings, 221, width: 4, height: 50_000)
  falling: List<Reading> = rounded(readings).map(each => -each)
  expect rise_time(falling, difference(5000), 221).is_near(8.0, 0.5)
}
