// The converter, which turns a voltage into a sample.
must only panic explicitly

import ./units { Microvolts }

pub table Channel | label: Str {
  one             | "1"
  two             | "2"
}

// What can be read from a capture: a channel, or one minus the other.
pub table Source | label: Str | channel: Channel | minus: Channel? {
  one            | "1"        | :one             | none
  two            | "2"        | :two             | none
  one_minus_two  | "1-2"      | :one             | Channel.two
  two_minus_one  | "2-1"      | :two             | Channel.one
}

// A clipped sample has no voltage, so nothing can use the edge of the range in its place. `off`
// is what a disconnected input reads.
pub type Sample = volts(i32) | over | under | off

// A sample's voltage, which may have been turned upside down.
pub type Reading = Int where -(1 << 31) <= it <= 1 << 31

pub fn Sample.reading(self) -> Reading? {
  if self is :volts(reading) { reading } else { none }
}

// No range reads beyond 200 V, so the difference of two of these fits in a sample.
pub type ChannelSample = Sample
  where if it is :volts(reading) { -200_000_000 <= reading <= 200_000_000 }

// What the two channels read at one moment.
pub type Frame = [ChannelSample; 2]

// `over` and `under` only say which way a channel was clipped. They don't say that the difference
// is above or below any other.
pub fn subtract(first: ChannelSample, second: ChannelSample) -> Sample {
  claim if first is :volts(a) and second is :volts(b) {
    result is :volts(difference) and difference == a - b
  } else {
    result is not :volts(_)
  }

  claim (result is :off) == (first is :off or second is :off)

  match (first, second) {
    (:volts(a), :volts(b)) => :volts(a - b)
    (:off, _) | (_, :off) => :off
    (:over, _) | (:volts(_), :under) => :over
    (:under, _) | (:volts(_), :over) => :under
  }
}

// The converter has this many steps on each side of the range's center.
const steps = 1000

// How far a range reaches on each side of its center: whole millivolts, from 10 mV to 100 V.
pub type Reach = Int where 10_000 <= it <= 100_000_000 and it % steps == 0

pub data Range { reach: Reach = 5_000_000, center: Microvolts = 0 }

// The voltage from one of the converter's readings to the next.
pub type Step = Int where 1 <= it <= 100_000

pub fn Range.step(self) -> Step { @reach / steps }

pub fn Range.covers(self, voltage: Int) -> Bool { @center - @reach <= voltage <= @center + @reach }

pub fn Range.digitize(self, voltage: Int) -> Sample {
  claim (result is :over) == (voltage > @center + @reach)
  claim (result is :under) == (voltage < @center - @reach)

  // Any other sample is the voltage, to within half a step.
  claim if @center - @reach <= voltage <= @center + @reach {
    result is :volts(reading) and 2000 * (reading - voltage).abs() <= @reach
  }

  claim if result is :volts(reading) { reading == @round(voltage) }

  if voltage < @center - @reach { return :under }
  if voltage > @center + @reach { return :over }
  :volts(i32(@round(voltage)))
}

// Returns what a voltage reads, if the range covers it.
pub fn Range.round(self, voltage: Reading) -> Int {
  (bottom, step) = (@center - @reach, @step())
  rounded = voltage - bottom + step / 2
  bottom + rounded - rounded % step
}
