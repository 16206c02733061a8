// A channel's input, and the signal that's plugged into it.
import ./sample { Range, Sample }
import ./shape { Shape, Time }

pub type Input { pub shape: Shape = shape.dc(0), pub range: Range = Range {} }

pub fn Input.new() -> Input { Input {} }

pub fn Input.sample(self, time: Time) -> Sample { @range.digitize(@shape.level(time)) }
