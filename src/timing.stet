// Finds the edges in a list of readings, and times them. All times here are counted in samples.
part proofs/timing

import ./memory { max_samples }
import ./sample { Reading }
import ./timing/edges { Edge, crossing, find_edges, meets, meets_in_order }
import ./timing/idle
import ./timing/levels { Levels, Percent, Survey, levels_are_in_order }
import ./timing/medians { median }
import ./timing/resolution { NoisePeak, Resolution, tolerance }
import ./timing/spikes
import ./timing/tall { Height, is_tall, passes_lower_pulses }

// - too_small: the signal spans too few of the converter's steps.
// - unresolved: it changes too much from one sample to the next, or there are too few to time it.
// - no_edges: it lacks a whole edge, or for a period, a whole cycle.
// - noisy: the edge turns back on its way, or spikes spoil the edges.
// - irregular: the cycles differ in length, or the edge goes well beyond the levels.
pub type Untimeable = too_small | unresolved | no_edges | noisy | irregular

// An edge that's timed needs this many samples between 10% and 90%.
const min_samples_on_edge = 2

// A jump can only be placed to within a sample, so this keeps a period's error under 2%.
const min_samples_in_cycles = 50.0

// With fewer than this, a sine's samples can miss its peaks.
const min_samples_per_cycle = 6.0

// An edge is whole if the window goes on for this much of its time on both sides. The levels come
// from the window, so part of an edge has a 10% and a 90% too, but they're close to its ends.
const margin_per_edge = 0.75

// `steady` is the readings without their spikes. It gives the levels and counts the cycles, but
// taking out a spike can move an edge, so every time that's reported comes from `readings`.
//
// If pulses go both ways from a line, `levels` are that line and one way's tips. `other_way` is
// then the line and the other tips.
type Wave {
  readings: [Reading],
  steady: List<Reading>,
  levels: Levels,
  other_way: Levels?,
  resolution: Resolution,
  noise: NoisePeak,
}
  claim 0 < @readings.size <= max_samples and @steady.size == @readings.size

spec fn Wave.has_edge(self, edge: Edge) -> Bool {
  opaque

  claim if result { edge.end < @readings.size }

  edge.climbs(@readings, @levels.at(10), @levels.at(90))
}

// Whether `time` is how long the readings take from 10% to 90% over this edge, and they go on for
// three quarters of that on both sides.
spec fn is_whole_edge_time(levels: Levels, readings: [Reading], edge: Edge, time: F64) -> Bool {
  opaque

  (from, to) =
    (meets(readings, edge.start, levels.at(10)), meets(readings, edge.end - 1, levels.at(90)))
  edge.climbs(readings, levels.at(10), levels.at(90))
    and edge.end - edge.start > 2
    and identical(time, to - from)
    and from - 0.75 * time >= 0.0
    and readings.size <= max_samples
    and to + 0.75 * time <= F64(readings.size - 1)
}

// Returns the time from 10% to 90% of the whole rising edge that's nearest to the position `near`.
pub fn rise_time(readings: [Reading], resolution: Resolution, near: Int) -> F64 fails Untimeable {
  proved require 0 < readings.size <= max_samples and -max_samples <= near <= max_samples
  claim never panics
  claim terminates
  claim if succeeds {
    Wave.around(near, readings, resolution) returns wave
      and any edge: Edge { is_whole_edge_time(wave.levels, readings, edge, result) }
  }

  // A time is about a sample or more, and the window is two and a half times as long.
  claim if succeeds { 0.999 <= result <= 0.4 * F64(readings.size) }

  wave = Wave.around(near, readings, resolution)
  if wave.is_rough() { fail Untimeable.unresolved }

  edge = wave.nearest_whole_edge(near)
  if wave.runs_on(edge) or wave.joins_both_ways(edge) { fail Untimeable.irregular }
  if wave.is_jump(edge) { fail Untimeable.unresolved }
  if wave.turns_back(edge) or wave.leaps_to_brief_level(edge) { fail Untimeable.noisy }
  if wave.borders_tall_pulse(edge) { fail Untimeable.irregular }

  proof whole_edge_is_timed(wave, edge)
  wave.duration(edge)
}

// Returns the mean time between rising edges, at 50%.
pub fn period(readings: [Reading], resolution: Resolution) -> F64 fails Untimeable {
  proved require 0 < readings.size <= max_samples
  claim never panics
  claim terminates
  claim if succeeds { 5.0 <= result <= F64(readings.size) }

  var wave = Wave.new(readings, resolution)
  if wave.other_way is not none and find_edges(wave.steady, wave.levels).size < 2 { wave.turn() }

  estimate = wave.steady_period()
  [first, .., last] = wave.unspoiled(wave.own_edges()) else fail Untimeable.noisy
  span = wave.time_at(last, 50) - wave.time_at(first, 50)
  if span < min_samples_in_cycles { fail Untimeable.noisy }

  cycles = max((span / estimate).round(), 1.0)
  if not is_regular(span - (cycles - 1.0) * estimate, estimate) { fail Untimeable.irregular }

  prove wave.has_edge(first) and wave.has_edge(last)
  proof span_fits(wave.time_at(first, 50), wave.time_at(last, 50), first, last, readings.size)
  proof cycles_fit(span, estimate, readings.size)
  span / cycles
}

fn is_regular(cycle: F64, mean: F64) -> Bool { (cycle - mean).abs() <= mean / 20.0 + 1.0 }

fn Wave.new(readings: [Reading], resolution: Resolution) -> Wave fails Untimeable {
  proved require 0 < readings.size <= max_samples

  noise = resolution.noise_in(readings)
  var steady = spikes.remove(readings, resolution, noise)
  if idle.lost_height(readings, steady, resolution, noise) is some(height) {
    steady = spikes.remove(readings, resolution.coarsened(height / 4), noise)
  }

  (levels, other_way) = find_levels(Survey.new(readings, steady, noise), resolution, noise)
  Wave { readings, steady, levels, other_way, resolution, noise }
}

// Returns the wave with the levels to time an edge by. A line can shift, so its level is taken from
// beside the edge that's nearest to `near`.
fn Wave.around(near: Int, readings: [Reading], resolution: Resolution) -> Wave fails Untimeable {
  proved require 0 < readings.size <= max_samples and -max_samples <= near <= max_samples
  claim if succeeds { result.readings == readings }

  var wave = Wave.new(readings, resolution)
  if wave.other_way is none { return wave }
  if not wave.own_edges().any(each => wave.is_whole(each)) { wave.turn() }

  edge = wave.nearest_whole_edge(near) catch _ { return wave }
  wave.levels = wave.levels_beside(edge)
  wave
}

// Turns to the pulses that go the other way. Unless they're flat, they may only be overshoot.
fn Wave.turn(edit self) {
  if @other_way is some(other) and other.are_flat {
    @other_way = @levels
    @levels = other
  }
}

// Whether other pulses rise from the top. If there are any and they don't, they fall from the base.
fn Wave.idles_at_top(self) -> Bool { @other_way is some(other) and other.top > @levels.top }

fn Wave.levels_beside(self, edge: Edge) -> Levels {
  proved require @has_edge(edge)

  (Levels { base, top, are_flat }, reach) = (@levels, 4 * (edge.end - edge.start))
  (line, beside) = if @idles_at_top() {
    (top, @steady[edge.end..].first_items(reach))
  } else {
    (base, @steady[..edge.start + 1].last_items(reach))
  }

  on_line = beside.filter(each => 10 * (each - line).abs() <= top - base)
  if 2 * on_line.size < reach { return @levels }
  level = median(on_line)
  if @idles_at_top() {
    Levels { base, top: level, are_flat }
  } else {
    Levels { base: level, top, are_flat }
  }
}

fn Wave.nearest_whole_edge(self, near: Int) -> Edge fails Untimeable {
  proved require -max_samples <= near <= max_samples
  claim never panics
  claim if succeeds { @has_edge(result) and @is_whole(result) }

  whole = @own_edges().filter(each => @is_whole(each))
  if whole.is_empty() { fail Untimeable.no_edges }
  prove every each in whole { @has_edge(each) and @is_whole(each) }

  // Unless the levels are flat, a spike beside an edge may be hiding the peak that it climbs to.
  edges = @unspoiled(whole).filter(each => @levels.are_flat or @is_clear(each))
  prove every each in edges { whole.has(each) }
  @nearest(edges, near) else fail Untimeable.noisy
}

// An edge that runs into a spike comes last.
fn Wave.nearest(self, edges: [Edge], near: Int) -> Edge? {
  proved require -max_samples <= near <= max_samples and every edge in edges { @has_edge(edge) }
  claim if result is some(edge) { edges.has(edge) }

  edges.min_by(each => (@runs_into_spike(each), max(each.start - near, near - each.end)))
}

// Checks that the cycles are regular, and returns a period that's good enough to count them by.
fn Wave.steady_period(self) -> F64 fails Untimeable {
  claim if succeeds { 6.0 <= result <= 200_000.0 }

  edges = find_edges(@steady, @levels)
  if @is_rough(cycles: edges.size) { fail Untimeable.unresolved }
  [first, .., last] = edges else fail Untimeable.no_edges

  proof levels_are_in_order(@levels)
  prove every edge in edges {
    F64(@steady[edge.start + 1]) > @levels.at(10) and @steady[edge.start] < @steady[edge.start + 1]
  }

  times = edges.map(edge => crossing(@steady, edge, @levels.at(50)))
  prove every time in times { -1.0 <= time <= 100_001.0 }
  span = times[times.size - 1] - times[0]
  mean = span / F64(times.size - 1)
  if span < min_samples_in_cycles or mean < min_samples_per_cycle { fail Untimeable.unresolved }

  for i in 1..times.size {
    if not is_regular(times[i] - times[i - 1], mean) { fail Untimeable.irregular }
  }

  // A cycle whose peak is hidden by a spike has no edge, and the others can still look regular.
  nearly_whole = find_edges(@steady[first.start..last.end + 1], @levels, inset: 25)
  if nearly_whole.size != edges.size { fail Untimeable.irregular }

  mean
}

// Taking spikes out of noise can smooth it, so this looks at both lists.
fn Wave.is_rough(self, cycles: Int = 0) -> Bool {
  proved require 0 <= cycles <= max_samples

  @resolution.bends_like_noise(@readings, cycles) or @resolution.bends_like_noise(@steady, cycles)
}

// Returns the rising edges of the signal, and not those of its spikes.
fn Wave.own_edges(self) -> List<Edge> {
  claim every edge in result { @has_edge(edge) }

  find_edges(@readings, @levels)
    .filter(edge => F64(@steady[edge.start]) < @levels.at(50) < F64(@steady[edge.end]))
}

// Leaves out the edges that a spike lands on. Overshoot looks like a spike too, but an edge runs
// into it at an even pace. A jump has no pace to go by, so there it's only taken for overshoot if
// most edges have it.
fn Wave.unspoiled(self, edges: [Edge]) -> List<Edge> {
  proved require every edge in edges { @has_edge(edge) }
  claim every edge in result { edges.has(edge) }

  are_spikes_rare = 2 * edges.count(edge => @is_clear(edge)) >= edges.size
  edges.filter(
    edge => @is_clear(edge) or (@has_even_pace(edge) and not (@is_jump(edge) and are_spikes_rare))
  )
}

// Returns the first and last positions of an edge with its margins.
fn Wave.extent(self, edge: Edge) -> (Int, Int) {
  proved require @has_edge(edge)
  claim never panics
  claim result.0 <= result.1 + 1 and result.0 < @readings.size and 0 <= result.1 <= 2 * max_samples
  claim F64(result.0) <= @time_at(edge, 10) - 0.75 * @duration(edge)
  claim F64(result.1) >= @time_at(edge, 90) + 0.75 * @duration(edge)

  margin = margin_per_edge * @duration(edge)
  proof extent_fits(@time_at(edge, 10), @time_at(edge, 90), edge, @readings.size)
  first = (@time_at(edge, 10) - margin).floor().to_int() else panic("a time is finite")
  last = (@time_at(edge, 90) + margin).ceil().to_int() else panic("a time is finite")
  (first, last)
}

fn Wave.is_whole(self, edge: Edge) -> Bool {
  proved require @has_edge(edge)

  (first, last) = @extent(edge)
  first >= 0 and last < @readings.size
}

// Whether there's no spike on the edge, or in what the window shows of its margins.
fn Wave.is_clear(self, edge: Edge) -> Bool {
  proved require @has_edge(edge)

  (first, last) = @extent(edge)
  (from, to) = (max(first, 0), min(last + 1, @readings.size))
  @readings[from..to] == @steady[from..to] and not @is_notched(edge)
}

// On a small signal's slope, a spike can stay too close to the medians to be taken out. One side of
// it is then a leap in the edge, and the other is a lone drop nearby, of less than a whole jump.
fn Wave.is_notched(self, edge: Edge) -> Bool {
  proved require @has_edge(edge)

  (swing, reach) = (@levels.swing(), 2 * (edge.end - edge.start))
  swing <= 3 * @resolution.min_swing
    and (any i in edge.start..edge.end { 3 * @climb(i) >= swing })
    and any i in max(edge.start - reach, 1)..min(edge.end + reach, @readings.size - 2) {
      swing <= -5 * @climb(i) < 4 * swing and @climb(i - 1) >= 0 and @climb(i + 1) >= 0
    }
}

fn Wave.climb(self, from: Int) -> Int { @readings[from + 1] - @readings[from] }

// A spike's own leap can have a sample just inside each threshold, so near a spike the edge has to
// last for that many samples too.
fn Wave.is_jump(self, edge: Edge) -> Bool {
  proved require @has_edge(edge)

  edge.end - edge.start - 1 < min_samples_on_edge
    or (@duration(edge) < F64(min_samples_on_edge) and not @is_clear(edge))
}

fn Wave.turns_back(self, edge: Edge) -> Bool {
  proved require @has_edge(edge)

  drop = largest_drop(@readings[edge.start..edge.end])
  20 * drop > @levels.swing() and not @resolution.can_round_back(drop)
}

fn Wave.has_even_pace(self, edge: Edge) -> Bool {
  proved require @has_edge(edge)

  pace = @pace(edge)
  slack = @slack(pace)
  for i in edge.start..edge.end {
    climb = F64(@readings[i + 1] - @readings[i])
    if climb > pace + slack { return false }

    // The first and last climbs may be short, since they can take in a corner.
    if climb < pace - slack and edge.start < i < edge.end - 1 { return false }
  }

  true
}

// A spike that's too wide to be taken out becomes a level itself. An edge then takes in the leap
// to that level, which doesn't last through its margin. The steepest part of a smooth edge, even
// an exponential one, is under three times its pace.
fn Wave.leaps_to_brief_level(self, edge: Edge) -> Bool {
  proved require @has_edge(edge) and @is_whole(edge)
  claim never panics

  (first, last) = @extent(edge)
  if F64(@readings[first]) <= @levels.at(10) and F64(@readings[last]) >= @levels.at(90) {
    return false
  }

  limit = 3.0 * @pace(edge) + @tolerance()
  any i in edge.start..edge.end { F64(@readings[i + 1] - @readings[i]) > limit }
}

// Whether the edge goes past either level by more than the swing. That may be overshoot, but the
// levels may also be those of a line that shifts, and the edge that of a far taller pulse.
fn Wave.runs_on(self, edge: Edge) -> Bool {
  proved require @has_edge(edge)

  (first, last) = @run(edge)
  max(@levels.base - @readings[first], @readings[last] - @levels.top)
    > @levels.swing() + @noise + @resolution.step()
}

// Whether the edge goes through the line from one tip to the other, so that only half is timed.
fn Wave.joins_both_ways(self, edge: Edge) -> Bool {
  proved require @has_edge(edge)

  @other_way is some(other) and other.are_flat and 4 * @past_line(edge) > 3 * @levels.swing()
}

// Returns how far the edge runs on past the line, toward the other pulses.
fn Wave.past_line(self, edge: Edge) -> Int {
  proved require @has_edge(edge)

  (first, last) = @run(edge)
  if @idles_at_top() { @readings[last] - @levels.top } else { @levels.base - @readings[first] }
}

// Whether it only runs on by leaping into a spike, so that another edge is better.
fn Wave.runs_into_spike(self, edge: Edge) -> Bool {
  proved require @has_edge(edge)

  if not @runs_on(edge) { return false }
  (first, last) = @run(edge)
  limit = @pace(edge) + F64(@levels.swing()) / 2.0
  any i in first..last {
    F64(@readings[i + 1] - @readings[i]) > limit and @readings[i..i + 2] != @steady[i..i + 2]
  }
}

// Returns where the climb that takes in the edge begins and ends.
fn Wave.run(self, edge: Edge) -> (Int, Int) {
  proved require @has_edge(edge)
  claim 0 <= result.0 < @readings.size and 0 <= result.1 < @readings.size

  // Noise and rounding can hide a slow climb for a while, and an edge slows as it settles.
  patience = 1.0 + 16.0 * F64(@resolution.step() + @noise) / @pace(edge)
  (@follow(edge.start, -1, patience), @follow(edge.end, 1, patience))
}

// Follows a climb forward, or with a `sign` of -1, back, until it has stalled for `patience` or
// turned by half the swing. Returns the farthest that it got.
fn Wave.follow(self, from: Int, sign: Int, patience: F64) -> Int {
  proved require 0 <= from < @readings.size and sign is 1 | -1
  claim 0 <= result < @readings.size

  var farthest = from
  for distance in 1..@readings.size {
    next = from + sign * distance
    if not (0 <= next < @readings.size) or F64((next - farthest).abs()) > patience { break }
    gain = sign * (@readings[next] - @readings[farthest])
    if 2 * gain < -@levels.swing() { break }
    if gain > 0 { farthest = next }
  }

  farthest
}

// Whether the edge begins a tall pulse above the top, or ends one below the base. Only part of such
// an edge is between the levels.
fn Wave.borders_tall_pulse(self, edge: Edge) -> Bool {
  proved require @has_edge(edge) and @is_whole(edge)
  claim never panics

  (above, below) = (@heights(@levels.top, 1), @heights(@levels.base, -1))
  (swing, max_climb) = (@levels.swing(), @pace(edge) + @slack(@pace(edge)))
  (first, last) = @extent(edge)

  // If the edge stops at a line, what's beyond that is a pulse of its own.
  stops = @other_way is not none and 10 * @past_line(edge) <= swing
  (stops_at_top, stops_at_base) = (stops and @idles_at_top(), stops and not @idles_at_top())
  (not stops_at_top and is_tall(above[edge.end..], swing, max_climb))
    or (not stops_at_base and is_tall(below[..edge.start + 1].reversed(), swing, max_climb))
    or passes_lower_pulses(above, above[first..last + 1], swing, @noise)
    or passes_lower_pulses(below, below[first..last + 1], swing, @noise)
}

// Returns how far each sample is above the level, or with a `sign` of -1, below it.
fn Wave.heights(self, level: Reading, sign: Int) -> List<Height> {
  proved require sign is 1 | -1

  List.filled_by(@readings.size, i => Height {
    reading: sign * (@readings[i] - level),
    steady: sign * (@steady[i] - level),
  })
}

// How far one sample's climb may be from an even pace.
fn Wave.slack(self, pace: F64) -> F64 { pace / 3.0 + @tolerance() }

fn Wave.tolerance(self) -> F64 { F64(tolerance(@levels.swing(), @noise)) }

// Returns how far the edge climbs in a sample, on average.
fn Wave.pace(self, edge: Edge) -> F64 {
  proved require @has_edge(edge)

  (@levels.at(90) - @levels.at(10)) / @duration(edge)
}

fn Wave.duration(self, edge: Edge) -> F64 {
  proved require @has_edge(edge)
  claim -1e-5 <= result <= F64(@readings.size)
  claim result >= F64(edge.end - edge.start - 2) - 1e-5

  proof levels_are_in_order(@levels)
  proof if edge.end == edge.start + 1 {
    meets_in_order(@readings, edge.start, @levels.at(10), @levels.at(90))
  }

  proof duration_fits(@time_at(edge, 10), @time_at(edge, 90), edge, @readings.size)
  @time_at(edge, 90) - @time_at(edge, 10)
}

fn Wave.time_at(self, edge: Edge, percent: Percent) -> F64 {
  proved require @has_edge(edge) and percent is 10 | 50 | 90
  claim F64(edge.start) - 1e-6 <= result <= F64(edge.end) + 2e-6
  claim -1.0 <= result <= 100_001.0
  claim if percent == 10 {
    identical(result, meets(@readings, edge.start, @levels.at(10)))
      and result <= F64(edge.start) + 1.0 + 1e-6
  }

  claim if percent == 90 {
    identical(result, meets(@readings, edge.end - 1, @levels.at(90)))
      and result >= F64(edge.end - 1) - 1e-6
  }

  proof levels_are_in_order(@levels)
  proof edge_fits(edge)
  crossing(@readings, edge, @levels.at(percent))
}

// Returns the levels, and if pulses go both ways, those of the lesser ones too.
fn find_levels(survey: Survey, resolution: Resolution, noise: NoisePeak) -> (Levels, Levels?)
    fails Untimeable {
  claim never panics
  claim if succeeds { result.0.are_in(survey.readings) }
  claim if succeeds and result.1 is some(other) { other.are_in(survey.readings) }

  (lowest, highest) = (survey.lowest(), survey.highest())
  if highest - lowest < resolution.min_swing { fail Untimeable.too_small }
  levels = survey.levels()

  // A level that's neither the line nor near a tip is a pulse's own, and the tip is its overshoot.
  if idle.find_line(survey.sorted, resolution, noise) is some(line)
      and (line.has(levels.base) or 2 * levels.base < line.level + lowest)
      and (line.has(levels.top) or 2 * levels.top > line.level + highest) {
    up = survey.pulse_levels(line.level, highest)
    down = survey.pulse_levels(line.level, lowest)

    // Overshoot can hide a plateau from `pulse_levels`, so one that was found already stays.
    if levels.are_flat and line.has(levels.base) != line.has(levels.top) {
      return (levels, if line.has(levels.base) { down } else { up })
    }

    return if line.is_down_taller { (down, up) } else { (up, down) }
  }

  // Both levels are in the noise of one line.
  if 4 * levels.swing() < resolution.min_swing or levels.swing() <= noise {
    fail Untimeable.unresolved
  }

  (levels, none)
}

fn largest_drop(readings: [Reading]) -> Int {
  proved require readings.size > 0
  claim 0 <= result <= 1 << 32

  var peak = readings[0], drop = 0
  for reading in readings {
    peak = max(peak, reading)
    drop = max(drop, peak - reading)
  }

  drop
}
