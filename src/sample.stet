// The converter, which turns a voltage into a sample.
must only panic explicitly

import ./units { Microvolts }

pub table Channel | label: Str {
  one             | "1"
  two             | "2"
}

// A clipped sample has no voltage, so nothing can use the edge of the range in its place. `off`
// is what a disconnected input reads.
pub type Sample = volts(i32) | over | under | off

// A sample's voltage, which may have been turned upside down.
pub type Reading = Int where -(1 << 31) <= it <= 1 << 31

pub fn Sample.reading(self) -> Reading? {
  if self is :volts(reading) { reading } else { none }
}

// What the two channels read at one moment.
pub type Frame = [Sample; 2]

// The converter has this many steps on each side of the range's center.
const steps = 1000

// How far a range reaches on each side of its center: whole millivolts, from 10 mV to 100 V.
pub type Reach = Int where 10_000 <= it <= 100_000_000 and it % steps == 0

pub data Range { reach: Reach = 5_000_000, center: Microvolts = 0 }

// The voltage from one of the converter's readings to the next.
pub type Step = Int where 1 <= it <= 100_000

pub fn Range.step(self) -> Step { @reach / steps }

pub fn Range.covers(self, voltage: Int) -> Bool { @center - @reach <= voltage <= @center + @reach }

pub fn Range.digitize(self, voltage: Int) -> Sample {
  claim (result is :over) == (voltage > @center + @reach)
  claim (result is :under) == (voltage < @center - @reach)

  // Any other sample is the voltage, to within half a step.
  claim if @center - @reach <= voltage <= @center + @reach {
    result is :volts(reading) and 2000 * (reading - voltage).abs() <= @reach
  }

  claim if result is :volts(reading) { reading == @round(voltage) }

  if voltage < @center - @reach { return :under }
  if voltage > @center + @reach { return :over }
  :volts(i32(@round(voltage)))
}

// Returns what a voltage reads, if the range covers it.
pub fn Range.round(self, voltage: Reading) -> Int {
  (bottom, step) = (@center - @reach, @step())
  rounded = voltage - bottom + step / 2
  bottom + rounded - rounded % step
}
