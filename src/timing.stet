// Finds the edges in a list of readings, and times them. All times here are counted in samples.
part proofs/timing

import ./memory { max_samples }
import ./sample { Reading }
import ./timing/both_ways { goes_from_tip_to_tip, stops_at_line }
import ./timing/choice { nearest_whole_edge }
import ./timing/cycles
import ./timing/edges { Edge, find_edges, meets }
import ./timing/levels { Levels }
import ./timing/overrun { runs_on }
import ./timing/resolution { Resolution }
import ./timing/spoiled { is_jump }
import ./timing/tall { Height, is_tall, passes_lower_pulses }
import ./timing/untimeable { Untimeable }
import ./timing/wave { Wave }

// Whether `time` is how long the readings take from 10% to 90% over this edge, and they go on for
// three quarters of that on both sides.
spec fn is_whole_edge_time(levels: Levels, readings: [Reading], edge: Edge, time: F64) -> Bool {
  opaque

  (from, to) =
    (meets(readings, edge.start, levels.at(10)), meets(readings, edge.end - 1, levels.at(90)))
  edge.climbs(readings, levels.at(10), levels.at(90))
    and edge.end - edge.start > 2
    and identical(time, to - from)
    and from - 0.75 * time >= 0.0
    and readings.size <= max_samples
    and to + 0.75 * time <= F64(readings.size - 1)
}

// Returns the time from 10% to 90% of the whole rising edge that's nearest to the position `near`.
pub fn rise_time(readings: [Reading], resolution: Resolution, near: Int) -> F64 fails Untimeable {
  proved require 0 < readings.size <= max_samples and -max_samples <= near <= max_samples
  claim never panics
  claim terminates
  claim if succeeds {
    wave_for_edge(readings, resolution, near) returns wave
      and any edge: Edge { is_whole_edge_time(wave.levels, readings, edge, result) }
  }

  // A time is about a sample or more, and the window is two and a half times as long.
  claim if succeeds { 0.999 <= result <= 0.4 * F64(readings.size) }

  wave = wave_for_edge(readings, resolution, near)
  if wave.is_rough() { fail Untimeable.unresolved }

  edge = nearest_whole_edge(wave, near)
  if runs_on(wave, edge) or goes_from_tip_to_tip(wave, edge) { fail Untimeable.irregular }
  if is_jump(wave, edge) { fail Untimeable.unresolved }
  if turns_back(wave, edge) or leaps_to_brief_level(wave, edge) { fail Untimeable.noisy }
  if borders_tall_pulse(wave, edge) { fail Untimeable.irregular }

  proof whole_edge_is_timed(wave, edge)
  wave.duration(edge)
}

// Returns the wave, with the levels that the edge nearest to `near` is timed between.
fn wave_for_edge(readings: [Reading], resolution: Resolution, near: Int) -> Wave fails Untimeable {
  proved require 0 < readings.size <= max_samples and -max_samples <= near <= max_samples
  claim if succeeds { result.readings == readings }

  var wave = Wave.new(readings, resolution)
  both_ways.choose_pulses(edit wave, each => each.own_edges().any(edge => each.is_whole(edge)))
  both_ways.level_line_near(edit wave, near)
  wave
}

// Returns the mean time between rising edges, at 50%.
pub fn period(readings: [Reading], resolution: Resolution) -> F64 fails Untimeable {
  proved require 0 < readings.size <= max_samples
  claim never panics
  claim terminates
  claim if succeeds { 5.0 <= result <= F64(readings.size) }

  var wave = Wave.new(readings, resolution)
  both_ways.choose_pulses(edit wave, each => find_edges(each.steady, each.levels).size >= 2)
  cycles.mean_period(wave)
}

fn turns_back(wave: Wave, edge: Edge) -> Bool {
  proved require wave.has_edge(edge)

  drop = largest_drop(wave.readings[edge.start..edge.end])
  20 * drop > wave.levels.swing() and not wave.resolution.can_round_back(drop)
}

// A spike that's too wide to be taken out becomes a level itself. An edge then takes in the leap
// to that level, which doesn't last through its margin. The steepest part of a smooth edge, even
// an exponential one, is under three times its pace.
fn leaps_to_brief_level(wave: Wave, edge: Edge) -> Bool {
  proved require wave.has_edge(edge) and wave.is_whole(edge)
  claim never panics

  (first, last) = wave.extent(edge)
  if F64(wave.readings[first]) <= wave.levels.at(10)
      and F64(wave.readings[last]) >= wave.levels.at(90) {
    return false
  }

  limit = 3.0 * wave.pace(edge) + wave.tolerance()
  any i in edge.start..edge.end { F64(wave.climb(i)) > limit }
}

// Whether the edge begins a tall pulse above the top, or ends one below the base. Only part of such
// an edge is between the levels.
fn borders_tall_pulse(wave: Wave, edge: Edge) -> Bool {
  proved require wave.has_edge(edge) and wave.is_whole(edge)
  claim never panics

  (above, below) = (heights(wave, wave.levels.top, 1), heights(wave, wave.levels.base, -1))
  (swing, max_climb) = (wave.levels.swing(), wave.pace(edge) + wave.slack(wave.pace(edge)))
  (first, last) = wave.extent(edge)
  (not stops_at_line(wave, edge, :top) and is_tall(above[edge.end..], swing, max_climb))
    or (not stops_at_line(wave, edge, :base)
      and is_tall(below[..edge.start + 1].reversed(), swing, max_climb))
    or passes_lower_pulses(above, above[first..last + 1], swing, wave.noise)
    or passes_lower_pulses(below, below[first..last + 1], swing, wave.noise)
}

// Returns how far each sample is above the level, or with a `sign` of -1, below it.
fn heights(wave: Wave, level: Reading, sign: Int) -> List<Height> {
  proved require sign is 1 | -1

  List.filled_by(wave.readings.size, i => Height {
    reading: sign * (wave.readings[i] - level),
    steady: sign * (wave.steady[i] - level),
  })
}

fn largest_drop(readings: [Reading]) -> Int {
  proved require readings.size > 0
  claim 0 <= result <= 1 << 32

  var peak = readings[0], drop = 0
  for reading in readings {
    peak = max(peak, reading)
    drop = max(drop, peak - reading)
  }

  drop
}
