// A channel's input, and the signal that's plugged into it.
import ./sample { Range, Sample }
import ./shape { Time }
import ./signal { Signal }

pub type Input { pub signal: Signal, pub range: Range = Range {} }

pub fn Input.new(seed: u8) -> Input { Input { signal: Signal { seed } } }

pub fn Input.sample(self, time: Time) -> Sample { @range.digitize(@signal.voltage(time)) }
