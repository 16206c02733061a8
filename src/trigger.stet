// Watches one channel's samples for the event that a caller described.
import ./sample { Channel, Range, Sample }
import ./units { Microvolts }

// A negative trigger is a positive one on the signal turned upside down.
pub table Polarity | sign: Int {
  positive         | 1
  negative         | -1
}

pub type Hysteresis = Microvolts where it >= 0

pub type Event = edge

// The signal is at rest when it's short of `level` by more than `hysteresis`. An edge is the first
// sample at or past `level` after a rest.
pub data Trigger {
  channel: Channel,
  polarity: Polarity,
  level: Microvolts,
  hysteresis: Hysteresis = 0,
  event: Event,
}

// A clipped sample can only be compared with a threshold that's inside the range.
pub fn Trigger.fits(self, range: Range) -> Bool {
  range.covers(@level) and range.covers(@level - @polarity.sign * @hysteresis)
}

// A voltage in the trigger's direction, so that every pulse points up.
type Height = Int where -beyond_any_range <= it <= beyond_any_range

const beyond_any_range = 1 << 31

fn Trigger.height(self, sample: Sample) -> Height {
  @polarity.sign * match sample {
    :volts(reading) => Int(reading)
    :over => beyond_any_range
    :under => -beyond_any_range
  }
}

fn Trigger.is_rest(self, height: Height) -> Bool { height < @polarity.sign * @level - @hysteresis }

fn Trigger.is_reached(self, height: Height) -> Bool { height >= @polarity.sign * @level }

// `run` has the heights since the signal was last at rest.
pub type Detector {
  pub readonly trigger: Trigger,
  has_rested: Bool = false,
  has_reached: Bool = false,
  run: ProofOnly<List<Height>> = proof_only([]),
}
  claim @has_reached == any height in @run { @trigger.is_reached(height) }

pub fn Detector.new(trigger: Trigger) -> Detector { Detector { trigger } }

// Returns whether the event happens at this sample.
pub fn Detector.watch(edit self, sample: Sample) -> Bool {
  spec now = (old @trigger).height(sample)
  claim @trigger == old @trigger
  claim @has_rested == (old @has_rested or @trigger.is_rest(now))
  claim if @trigger.is_rest(now) { @run.is_empty() } else { @run == old @run + [now] }
  claim result
    == (old @has_rested
      and @trigger.is_reached(now)
      and every earlier in old @run { not @trigger.is_reached(earlier) })

  height = @trigger.height(sample)
  if @trigger.is_rest(height) {
    self = Detector { trigger: @trigger, has_rested: true }
    return false
  }

  is_edge = @trigger.is_reached(height) and not @has_reached
  if is_edge { @has_reached = true }
  @run = proof_only(@run + [height])
  is_edge and @has_rested
}
