// A trace that's ready to be timed, and where each of its rising edges lies. All times here are
// counted in samples.
part proofs/wave

import ../memory { max_samples }
import ../sample { Reading }
import ./edges { Edge, crossing, find_edges, meets, meets_in_order }
import ./idle { Line }
import ./levels { Levels, Percent, Survey, levels_are_in_order }
import ./resolution { NoisePeak, Resolution }
import ./untimeable { Untimeable }

// An edge is whole if the window goes on for this much of its time on both sides. The levels come
// from the window, so part of an edge has a 10% and a 90% too, but they're close to its ends.
const margin_per_edge = 0.75

// `steady` is the readings without their spikes. It gives the levels and counts the cycles, but
// taking out a spike can move an edge, so every time that's reported comes from `readings`.
//
// If pulses go both ways from a line, `levels` are that line and one way's tips.
pub type Wave {
  pub readonly readings: [Reading],
  pub readonly steady: List<Reading>,
  pub readonly levels: Levels,
  pub readonly line: Line?,
  pub readonly resolution: Resolution,
  pub readonly noise: NoisePeak,
}
  claim 0 < @readings.size <= max_samples and @steady.size == @readings.size

pub spec fn Wave.has_edge(self, edge: Edge) -> Bool {
  opaque

  claim if result { edge.end < @readings.size }

  edge.climbs(@readings, @levels.at(10), @levels.at(90))
}

pub fn Wave.new(readings: [Reading], resolution: Resolution) -> Wave fails Untimeable {
  proved require 0 < readings.size <= max_samples

  noise = resolution.noise_in(readings)
  steady = idle.remove_spikes(readings, resolution, noise)
  (levels, line) = find_levels(Survey.new(readings, steady, noise), resolution, noise)
  Wave { readings, steady, levels, line, resolution, noise }
}

fn find_levels(survey: Survey, resolution: Resolution, noise: NoisePeak) -> (Levels, Line?)
    fails Untimeable {
  claim never panics
  claim if succeeds { result.0.are_in(survey.readings) }
  claim if succeeds and result.1 is some(line) { line.other_way.are_in(survey.readings) }

  if survey.highest() - survey.lowest() < resolution.min_swing { fail Untimeable.too_small }
  usual = survey.levels()
  if idle.find_pulses(survey, usual, resolution, noise) is some((levels, line)) {
    return (levels, line)
  }

  // Both levels are in the noise of one line.
  if 4 * usual.swing() < resolution.min_swing or usual.swing() <= noise {
    fail Untimeable.unresolved
  }

  (usual, none)
}

pub fn Wave.set_levels(edit self, levels: Levels, line: Line) {
  @levels = levels
  @line = line
}

// Taking spikes out of noise can smooth it, so this looks at both lists.
pub fn Wave.is_rough(self, cycles: Int = 0) -> Bool {
  proved require 0 <= cycles <= max_samples

  @resolution.bends_like_noise(@readings, cycles) or @resolution.bends_like_noise(@steady, cycles)
}

// Returns the rising edges of the signal, and not those of its spikes.
pub fn Wave.own_edges(self) -> List<Edge> {
  claim every edge in result { @has_edge(edge) }

  find_edges(@readings, @levels)
    .filter(edge => F64(@steady[edge.start]) < @levels.at(50) < F64(@steady[edge.end]))
}

pub fn Wave.time_at(self, edge: Edge, percent: Percent) -> F64 {
  proved require @has_edge(edge) and percent is 10 | 50 | 90
  claim F64(edge.start) - 1e-6 <= result <= F64(edge.end) + 2e-6
  claim -1.0 <= result <= 100_001.0
  claim if percent == 10 {
    identical(result, meets(@readings, edge.start, @levels.at(10)))
      and result <= F64(edge.start) + 1.0 + 1e-6
  }

  claim if percent == 90 {
    identical(result, meets(@readings, edge.end - 1, @levels.at(90)))
      and result >= F64(edge.end - 1) - 1e-6
  }

  proof levels_are_in_order(@levels)
  proof edge_fits(edge)
  crossing(@readings, edge, @levels.at(percent))
}

pub fn Wave.duration(self, edge: Edge) -> F64 {
  proved require @has_edge(edge)
  claim -1e-5 <= result <= F64(@readings.size)
  claim result >= F64(edge.end - edge.start - 2) - 1e-5

  proof levels_are_in_order(@levels)
  proof if edge.end == edge.start + 1 {
    meets_in_order(@readings, edge.start, @levels.at(10), @levels.at(90))
  }

  proof duration_fits(@time_at(edge, 10), @time_at(edge, 90), edge, @readings.size)
  @time_at(edge, 90) - @time_at(edge, 10)
}

// Returns how far the edge climbs in a sample, on average.
pub fn Wave.pace(self, edge: Edge) -> F64 {
  proved require @has_edge(edge)

  (@levels.at(90) - @levels.at(10)) / @duration(edge)
}

// Returns the first and last positions of an edge with its margins.
pub fn Wave.extent(self, edge: Edge) -> (Int, Int) {
  proved require @has_edge(edge)
  claim never panics
  claim result.0 <= result.1 + 1 and result.0 < @readings.size and 0 <= result.1 <= 2 * max_samples
  claim F64(result.0) <= @time_at(edge, 10) - 0.75 * @duration(edge)
  claim F64(result.1) >= @time_at(edge, 90) + 0.75 * @duration(edge)

  margin = margin_per_edge * @duration(edge)
  proof extent_fits(@time_at(edge, 10), @time_at(edge, 90), edge, @readings.size)
  first = (@time_at(edge, 10) - margin).floor().to_int() else panic("a time is finite")
  last = (@time_at(edge, 90) + margin).ceil().to_int() else panic("a time is finite")
  (first, last)
}

pub fn Wave.is_whole(self, edge: Edge) -> Bool {
  proved require @has_edge(edge)

  (first, last) = @extent(edge)
  first >= 0 and last < @readings.size
}

// Returns how far the readings rise from this one to the next.
pub fn Wave.climb(self, from: Int) -> Int { @readings[from + 1] - @readings[from] }

pub fn Wave.tolerance(self) -> F64 { F64(resolution.tolerance(@levels.swing(), @noise)) }

// How far one sample's climb may be from an even pace.
pub fn Wave.slack(self, pace: F64) -> F64 { pace / 3.0 + @tolerance() }
