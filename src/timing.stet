// Finds the edges in a list of readings, and times them. All times here are counted in samples.
part proofs/timing

import ./memory { max_samples }
import ./sample { Reading }
import ./timing/choice { nearest_whole_edge }
import ./timing/cycles
import ./timing/edges { Edge, find_edges, meets }
import ./timing/levels { Levels }
import ./timing/medians { median }
import ./timing/overrun { overrun, runs_on }
import ./timing/resolution { Resolution }
import ./timing/spoiled { is_jump }
import ./timing/tall { Height, is_tall, passes_lower_pulses }
import ./timing/untimeable { Untimeable }
import ./timing/wave { Wave }

// Whether `time` is how long the readings take from 10% to 90% over this edge, and they go on for
// three quarters of that on both sides.
spec fn is_whole_edge_time(levels: Levels, readings: [Reading], edge: Edge, time: F64) -> Bool {
  opaque

  (from, to) =
    (meets(readings, edge.start, levels.at(10)), meets(readings, edge.end - 1, levels.at(90)))
  edge.climbs(readings, levels.at(10), levels.at(90))
    and edge.end - edge.start > 2
    and identical(time, to - from)
    and from - 0.75 * time >= 0.0
    and readings.size <= max_samples
    and to + 0.75 * time <= F64(readings.size - 1)
}

// Returns the time from 10% to 90% of the whole rising edge that's nearest to the position `near`.
pub fn rise_time(readings: [Reading], resolution: Resolution, near: Int) -> F64 fails Untimeable {
  proved require 0 < readings.size <= max_samples and -max_samples <= near <= max_samples
  claim never panics
  claim terminates
  claim if succeeds {
    wave_near(near, readings, resolution) returns wave
      and any edge: Edge { is_whole_edge_time(wave.levels, readings, edge, result) }
  }

  // A time is about a sample or more, and the window is two and a half times as long.
  claim if succeeds { 0.999 <= result <= 0.4 * F64(readings.size) }

  wave = wave_near(near, readings, resolution)
  if wave.is_rough() { fail Untimeable.unresolved }

  edge = nearest_whole_edge(wave, near)
  if runs_on(wave, edge) or joins_both_ways(wave, edge) { fail Untimeable.irregular }
  if is_jump(wave, edge) { fail Untimeable.unresolved }
  if turns_back(wave, edge) or leaps_to_brief_level(wave, edge) { fail Untimeable.noisy }
  if borders_tall_pulse(wave, edge) { fail Untimeable.irregular }

  proof whole_edge_is_timed(wave, edge)
  wave.duration(edge)
}

// Returns the mean time between rising edges, at 50%.
pub fn period(readings: [Reading], resolution: Resolution) -> F64 fails Untimeable {
  proved require 0 < readings.size <= max_samples
  claim never panics
  claim terminates
  claim if succeeds { 5.0 <= result <= F64(readings.size) }

  var wave = Wave.new(readings, resolution)
  if wave.other_way is not none and find_edges(wave.steady, wave.levels).size < 2 { wave.turn() }

  cycles.mean_period(wave)
}

// Returns the wave with the levels to time an edge by. A line can shift, so its level is taken from
// beside the edge that's nearest to `near`.
fn wave_near(near: Int, readings: [Reading], resolution: Resolution) -> Wave fails Untimeable {
  proved require 0 < readings.size <= max_samples and -max_samples <= near <= max_samples
  claim if succeeds { result.readings == readings }

  var wave = Wave.new(readings, resolution)
  if wave.other_way is none { return wave }
  if not wave.own_edges().any(each => wave.is_whole(each)) { wave.turn() }

  edge = nearest_whole_edge(wave, near) catch _ { return wave }
  wave.set_levels(levels_beside(wave, edge))
  wave
}

fn levels_beside(wave: Wave, edge: Edge) -> Levels {
  proved require wave.has_edge(edge)

  (Levels { base, top, are_flat }, reach) = (wave.levels, 4 * (edge.end - edge.start))
  (line, beside) = if wave.idles_at_top() {
    (top, wave.steady[edge.end..].first_items(reach))
  } else {
    (base, wave.steady[..edge.start + 1].last_items(reach))
  }

  on_line = beside.filter(each => 10 * (each - line).abs() <= top - base)
  if 2 * on_line.size < reach { return wave.levels }
  level = median(on_line)
  if wave.idles_at_top() {
    Levels { base, top: level, are_flat }
  } else {
    Levels { base: level, top, are_flat }
  }
}

fn turns_back(wave: Wave, edge: Edge) -> Bool {
  proved require wave.has_edge(edge)

  drop = largest_drop(wave.readings[edge.start..edge.end])
  20 * drop > wave.levels.swing() and not wave.resolution.can_round_back(drop)
}

// A spike that's too wide to be taken out becomes a level itself. An edge then takes in the leap
// to that level, which doesn't last through its margin. The steepest part of a smooth edge, even
// an exponential one, is under three times its pace.
fn leaps_to_brief_level(wave: Wave, edge: Edge) -> Bool {
  proved require wave.has_edge(edge) and wave.is_whole(edge)
  claim never panics

  (first, last) = wave.extent(edge)
  if F64(wave.readings[first]) <= wave.levels.at(10)
      and F64(wave.readings[last]) >= wave.levels.at(90) {
    return false
  }

  limit = 3.0 * wave.pace(edge) + wave.tolerance()
  any i in edge.start..edge.end { F64(wave.climb(i)) > limit }
}

// Whether the edge goes through the line from one tip to the other, so that only half is timed.
fn joins_both_ways(wave: Wave, edge: Edge) -> Bool {
  proved require wave.has_edge(edge)

  wave.other_way is some(other)
    and other.are_flat
    and 4 * past_line(wave, edge) > 3 * wave.levels.swing()
}

// Returns how far the edge runs on past the line, toward the other pulses.
fn past_line(wave: Wave, edge: Edge) -> Int {
  proved require wave.has_edge(edge)

  overrun(wave, edge, if wave.idles_at_top() { :top } else { :base })
}

// Whether the edge begins a tall pulse above the top, or ends one below the base. Only part of such
// an edge is between the levels.
fn borders_tall_pulse(wave: Wave, edge: Edge) -> Bool {
  proved require wave.has_edge(edge) and wave.is_whole(edge)
  claim never panics

  (above, below) = (heights(wave, wave.levels.top, 1), heights(wave, wave.levels.base, -1))
  (swing, max_climb) = (wave.levels.swing(), wave.pace(edge) + wave.slack(wave.pace(edge)))
  (first, last) = wave.extent(edge)

  // If the edge stops at a line, what's beyond that is a pulse of its own.
  stops = wave.other_way is not none and 10 * past_line(wave, edge) <= swing
  (stops_at_top, stops_at_base) = (stops and wave.idles_at_top(), stops and not wave.idles_at_top())
  (not stops_at_top and is_tall(above[edge.end..], swing, max_climb))
    or (not stops_at_base and is_tall(below[..edge.start + 1].reversed(), swing, max_climb))
    or passes_lower_pulses(above, above[first..last + 1], swing, wave.noise)
    or passes_lower_pulses(below, below[first..last + 1], swing, wave.noise)
}

// Returns how far each sample is above the level, or with a `sign` of -1, below it.
fn heights(wave: Wave, level: Reading, sign: Int) -> List<Height> {
  proved require sign is 1 | -1

  List.filled_by(wave.readings.size, i => Height {
    reading: sign * (wave.readings[i] - level),
    steady: sign * (wave.steady[i] - level),
  })
}

fn largest_drop(readings: [Reading]) -> Int {
  proved require readings.size > 0
  claim 0 <= result <= 1 << 32

  var peak = readings[0], drop = 0
  for reading in readings {
    peak = max(peak, reading)
    drop = max(drop, peak - reading)
  }

  drop
}
