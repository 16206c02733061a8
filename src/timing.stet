// Times a list of readings. All times here are counted in samples.
//
// The modules in timing/ do the work, in this order:
// - resolution says how finely the readings can be read, and tells noise from signal.
// - spikes takes out what's brief beside the widest pulse, which widest finds from held levels.
// - levels finds the base and the top, and idle the line that pulses leave both ways.
// - edges finds the climbs between the levels. wave holds all of that, and says where each one
//   lies.
// - both_ways chooses which way's pulses to time, and spoiled leaves out edges with a spike.
// - For a rise, choice picks an edge, and flaws judges it, with overrun and tall.
// - For a period, cycles counts the edges.
part proofs/timing

import ./memory { max_samples }
import ./sample { Reading }
import ./timing/both_ways
import ./timing/choice { nearest_whole_edge }
import ./timing/cycles
import ./timing/edges { Edge, find_edges, meets }
import ./timing/flaws { find_flaw }
import ./timing/levels { Levels }
import ./timing/resolution { Resolution }
import ./timing/untimeable { Untimeable }
import ./timing/wave { Wave }

// Whether `time` is how long the readings take from 10% to 90% over this edge, and they go on for
// three quarters of that on both sides.
spec fn is_whole_edge_time(levels: Levels, readings: [Reading], edge: Edge, time: F64) -> Bool {
  opaque

  (from, to) =
    (meets(readings, edge.start, levels.at(10)), meets(readings, edge.end - 1, levels.at(90)))
  edge.climbs(readings, levels.at(10), levels.at(90))
    and edge.end - edge.start > 2
    and identical(time, to - from)
    and from - 0.75 * time >= 0.0
    and readings.size <= max_samples
    and to + 0.75 * time <= F64(readings.size - 1)
}

// Returns the time from 10% to 90% of the whole rising edge that's nearest to the position `near`.
pub fn rise_time(readings: [Reading], resolution: Resolution, near: Int) -> F64 fails Untimeable {
  proved require 0 < readings.size <= max_samples and -max_samples <= near <= max_samples
  claim never panics
  claim terminates
  claim if succeeds {
    wave_for_edge(readings, resolution, near) returns wave
      and any edge: Edge { is_whole_edge_time(wave.levels, readings, edge, result) }
  }

  // A time is about a sample or more, and the window is two and a half times as long.
  claim if succeeds { 0.999 <= result <= 0.4 * F64(readings.size) }

  wave = wave_for_edge(readings, resolution, near)
  if wave.is_rough() { fail Untimeable.unresolved }

  edge = nearest_whole_edge(wave, near)
  if find_flaw(wave, edge) is some(reason) { fail reason }

  proof whole_edge_is_timed(wave, edge)
  wave.duration(edge)
}

// Returns the wave, with the levels that the edge nearest to `near` is timed between.
fn wave_for_edge(readings: [Reading], resolution: Resolution, near: Int) -> Wave fails Untimeable {
  proved require 0 < readings.size <= max_samples and -max_samples <= near <= max_samples
  claim if succeeds { result.readings == readings }

  var wave = Wave.new(readings, resolution)
  both_ways.choose_pulses(edit wave, each => each.own_edges().any(edge => each.is_whole(edge)))
  both_ways.take_line_near(edit wave, near)
  wave
}

// Returns the mean time between rising edges, at 50%.
pub fn period(readings: [Reading], resolution: Resolution) -> F64 fails Untimeable {
  proved require 0 < readings.size <= max_samples
  claim never panics
  claim terminates
  claim if succeeds { 5.0 <= result <= F64(readings.size) }

  var wave = Wave.new(readings, resolution)
  both_ways.choose_pulses(edit wave, each => find_edges(each.steady, each.levels).size >= 2)
  cycles.mean_period(wave)
}
