// Finds the edges in a list of readings, and times them. All times here are counted in samples.

// - too_small: the signal spans too few of the converter's steps.
// - unresolved: it changes too much from one sample to the next, or there are too few to time it.
// - no_edges: it lacks a whole edge, or for a period, two.
// - noisy: the edge turns back on its way.
// - irregular: the cycles differ in length.
pub type Untimeable = too_small | unresolved | no_edges | noisy | irregular

const min_swing_in_steps = 20

// An edge that's timed needs this many samples between 10% and 90%.
const min_samples_on_edge = 2

// A jump can only be placed to within a sample, so this keeps a period's error under 2%.
const min_samples_in_cycles = 50.0

// With fewer than this, a sine's samples can miss its peaks.
const min_samples_per_cycle = 6.0

// An edge is whole if the window goes on for this much of its time on both sides. The levels come
// from the window, so part of an edge has a 10% and a 90% too, but they're close to its ends.
const margin_per_edge = 0.75

// `start` is the last reading at or below 10%, and `end` is the first one at or above 90%.
data Edge { start: Size, end: Size } where start < end

// A signal's two levels, which are 0% and 100%, and its `swing` from one extreme to the other.
data Levels { base: Int, top: Int, swing: Int }

// Returns the time from 10% to 90% of the whole rising edge that's nearest to the position `near`.
pub fn rise_time(readings: [Int], step: Int, near: Int) -> F64 fails Untimeable {
  levels = find_levels(readings, step)
  if is_rough(readings, levels.swing) { fail Untimeable.unresolved }

  edges = find_edges(readings, levels).filter(each => is_whole(readings, each, levels))
  edge = edges.min_by(each => max(each.start - near, near - each.end)) else fail Untimeable.no_edges
  if edge.end - edge.start - 1 < min_samples_on_edge { fail Untimeable.unresolved }
  if 20 * largest_drop(readings[edge.start..edge.end]) > levels.top - levels.base {
    fail Untimeable.noisy
  }

  duration(readings, edge, levels)
}

// Returns the mean time between rising edges, at 50%.
pub fn period(readings: [Int], step: Int) -> F64 fails Untimeable {
  levels = find_levels(readings, step)
  times = find_edges(readings, levels).map(edge => crossing(readings, edge, levels.at(50)))
  if is_rough(readings, levels.swing, cycles: times.size) { fail Untimeable.unresolved }
  if times.size < 2 { fail Untimeable.no_edges }

  span = times[times.size - 1] - times[0]
  mean = span / F64(times.size - 1)
  if span < min_samples_in_cycles or mean < min_samples_per_cycle { fail Untimeable.unresolved }

  for i in 1..times.size {
    if (times[i] - times[i - 1] - mean).abs() > mean / 20.0 + 1.0 { fail Untimeable.irregular }
  }

  mean
}

fn Levels.at(self, percent: Int) -> F64 { F64(@base) + F64((@top - @base) * percent) / 100.0 }

fn find_levels(readings: [Int], step: Int) -> Levels fails Untimeable {
  sorted = readings.sorted()
  (lowest, highest) = (sorted[0], sorted[sorted.size - 1])
  swing = highest - lowest
  if swing < min_swing_in_steps * step { fail Untimeable.too_small }

  middle = sorted.partition_point(reading => 2 * reading <= lowest + highest)
  Levels {
    base: plateau(sorted[..middle], swing) else lowest,
    top: plateau(sorted[middle..], swing) else highest,
    swing,
  }
}

// Pure noise has edges too, which mustn't be timed. It bends by about 0.4 of its swing at each
// sample, where a sine of eight samples a cycle bends by 0.2. A square wave can bend as much as
// noise, but only by four swings in each cycle. Pass `cycles` only if they must also prove to be
// regular, which those of noise aren't.
fn is_rough(readings: [Int], swing: Int, cycles: Int = 0) -> Bool {
  var bends = 0
  for i in 2..readings.size {
    bends += (readings[i] - 2 * readings[i - 1] + readings[i - 2]).abs()
  }

  4 * bends > swing * readings.size and bends > 5 * swing * cycles
}

// Returns the level at which half of a signal dwells, if it does. Using that and not the extreme
// keeps overshoot and noise from moving the thresholds.
fn plateau(sorted: [Int], swing: Int) -> Int? {
  median = try sorted.get(sorted.size / 2)
  close = sorted.filter(reading => 20 * (reading - median).abs() <= swing)

  // The first median counts the edges' samples too, which can pull it part of the way up one.
  if 2 * close.size > sorted.size { close[close.size / 2] } else { none }
}

fn find_edges(readings: [Int], levels: Levels) -> List<Edge> {
  (low, high) = (levels.at(10), levels.at(90))
  var edges = List<Edge>(), last_low: Size? = none
  for position, reading in readings {
    if F64(reading) <= low {
      last_low = position
    } else if F64(reading) >= high and last_low is some(start) {
      edges.push(Edge { start, end: position })
      last_low = none
    }
  }

  edges
}

fn duration(readings: [Int], edge: Edge, levels: Levels) -> F64 {
  crossing(readings, edge, levels.at(90)) - crossing(readings, edge, levels.at(10))
}

fn is_whole(readings: [Int], edge: Edge, levels: Levels) -> Bool {
  margin = margin_per_edge * duration(readings, edge, levels)
  crossing(readings, edge, levels.at(10)) - margin >= 0.0
    and crossing(readings, edge, levels.at(90)) + margin <= F64(readings.size - 1)
}

// Returns when the edge first reaches the threshold, on a straight line between two samples.
fn crossing(readings: [Int], edge: Edge, threshold: F64) -> F64 {
  var before = edge.start
  while before + 1 < edge.end and F64(readings[before + 1]) < threshold { before += 1 }
  (from, to) = (F64(readings[before]), F64(readings[before + 1]))
  F64(before) + (threshold - from) / (to - from)
}

fn largest_drop(readings: [Int]) -> Int {
  var peak = readings[0], drop = 0
  for reading in readings {
    peak = max(peak, reading)
    drop = max(drop, peak - reading)
  }

  drop
}
