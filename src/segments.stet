// What an acquisition has captured so far.
must only panic explicitly

import ./capture { Capture }

pub const max_segments = 1000

pub type SegmentCount = Int where 1 <= it <= max_segments

// How many segments were asked for, and those that are whole, in the order of their triggers.
pub data Segments { asked: SegmentCount, whole: List<Frozen<Capture>> = [] }
