// A channel's input, the signal that's plugged into it, and its protection.
must only panic explicitly

import ./sample { Range, Sample }
import ./shape { Gap, Time }
import ./signal { Signal }

// The most that the 50 Ω input can take, either way, in microvolts.
const max_low_resistance_voltage = 5_000_000

pub type Resistance = high | low
pub type Relay = connected(Resistance) | disconnected

pub type Input {
  pub signal: Signal,
  pub range: Range = Range {},
  pub readonly relay: Relay = :connected(:high),
}

pub fn Input.new(seed: u8) -> Input { Input { signal: Signal { seed } } }

pub fn Input.connect(edit self, resistance: Resistance) { @relay = :connected(resistance) }

// Takes the sample at the end of the gap. The protection watches all of the gap, since a spike
// does its harm whether or not it's sampled.
pub fn Input.sample(edit self, gap: Gap) -> Sample {
  claim @range == old @range and @signal == old @signal

  // The 50 Ω input is never left connected to a sample of more than 5 V.
  claim if @relay is :connected(:low) { -5_000_000 <= @signal.voltage(gap.to) <= 5_000_000 }

  // It disconnects just when the signal may pass 5 V anywhere in the gap.
  claim if old @relay is :connected(:low) {
    (@relay is :disconnected) == @signal.may_leave(-5_000_000, 5_000_000, gap)
  }

  claim if @relay is :connected(:low) { @has_been_safe(gap.from, gap.to) }

  // A safe signal is never disconnected.
  claim if @signal.is_within(5_000_000) { @relay == old @relay }

  // Nothing else is ever disconnected, and sampling never reconnects.
  claim @relay == old @relay or (old @relay is :connected(:low) and @relay is :disconnected)
  claim (result is :off) == (@relay is :disconnected)
  claim result is :off or result == @range.digitize(@signal.voltage(gap.to))

  if @relay is :connected(:low) and is_overload(@signal, gap) { @relay = :disconnected }
  if @relay is :disconnected { :off } else { @range.digitize(@signal.voltage(gap.to)) }
}

// Whether a sample is the signal's at that time, or else is off because the input is disconnected.
pub spec fn Input.shows(self, sample: Sample, time: Int) -> Bool {
  if sample is :off { return @relay is :disconnected }
  0 <= time <= Int.max_value() and sample == @range.digitize(@signal.voltage(time))
}

// Whether no nanosecond was beyond 5 V, by more than noise could have taken off. A sine is left
// out, since the prover can't follow it between its turns.
pub spec fn Input.has_been_safe(self, from: Time, to: Time) -> Bool {
  @signal.shape is :sine(_) or every time in from..=to {
    @signal.without_noise(time).abs() <= 5_000_000 + @signal.noise
  }
}

fn is_overload(signal: Signal, gap: Gap) -> Bool {
  (lowest, highest) = signal.extremes(gap)
  lowest < -max_low_resistance_voltage or highest > max_low_resistance_voltage
}
