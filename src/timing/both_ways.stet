// Times pulses that go both ways from a line, which idle.stet has found. Nothing here affects a
// wave that has no such line. All times here are counted in samples.
import ../memory { max_samples }
import ../sample { Reading }
import ./choice { nearest_whole_edge }
import ./edges { Edge }
import ./idle { Line }
import ./levels { Side }
import ./medians { median }
import ./overrun { overrun }
import ./wave { Wave }

// Switches to the pulses that go the other way, if the window doesn't show enough of the first.
// Unless their tips are flat, they may only be overshoot.
pub fn choose_pulses(edit wave: Wave, shows_enough: fn(Wave) -> Bool) {
  line = wave.line else return
  if line.other_way.are_flat and not shows_enough(wave) {
    wave.set_levels(line.other_way, Line { side: line.side.opposite(), other_way: wave.levels })
  }
}

// A line can shift, so this takes its level from beside the edge that's nearest to `near`.
pub fn take_line_near(edit wave: Wave, near: Int) {
  proved require -max_samples <= near <= max_samples

  line = wave.line else return
  edge = nearest_whole_edge(wave, near) catch _ { return }
  level = level_beside(wave, edge, line.side) else return

  // A top that's as high as the other pulses' tips is one of them, so it no longer counts as the
  // line.
  has_left_top = line.side is :top and level >= line.other_way.top
  side: Side = if has_left_top { :base } else { line.side }
  wave.set_levels(wave.levels.moved(line.side, level), Line { ..line, side })
}

// Returns none if the signal doesn't stay on the line there.
fn level_beside(wave: Wave, edge: Edge, side: Side) -> Reading? {
  proved require wave.has_edge(edge)

  // In four times the edge's length, its foot has too few of the samples to move their median.
  reach = 4 * (edge.end - edge.start)
  beside = match side {
    :base => wave.steady[..edge.start + 1].last_items(reach)
    :top => wave.steady[edge.end..].first_items(reach)
  }

  // A tenth of the swing is where an edge begins, and leaves room for a shift of 5% and for noise.
  // If under half are so close, another pulse or the window's end has taken the line's place.
  on_line = beside.filter(each => 10 * wave.levels.beyond(side, each).abs() <= wave.levels.swing())
  if 2 * on_line.size < reach { none } else { median(on_line) }
}

// Whether the edge goes through the line from one tip to the other, so that only half is timed.
pub fn goes_from_tip_to_tip(wave: Wave, edge: Edge) -> Bool {
  proved require wave.has_edge(edge)

  line = wave.line else return false
  line.other_way.are_flat and 4 * overrun(wave, edge, line.side) > 3 * wave.levels.swing()
}

// Whether the edge stops at the line on this side, so that what's beyond is a pulse of its own.
pub fn stops_at_line(wave: Wave, edge: Edge, side: Side) -> Bool {
  proved require wave.has_edge(edge)

  wave.line?.side == side and 10 * overrun(wave, edge, side) <= wave.levels.swing()
}
