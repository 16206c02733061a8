// A channel's input.
import ./sample { Range }

pub type Input { pub range: Range = Range {} }

pub fn Input.new() -> Input { Input {} }
