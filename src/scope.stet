// The instrument that all connections share. It's edited in place, where a panic would end the
// server, so the guards are proved here. Each module that this imports needs the same line.
must only panic explicitly

import ./acquisition { Acquisition, Ending, Plan, Progress }
import ./capture { Capture, Interval, Settings }
import ./input { Input, Relay, Resistance }
import ./pace { Pace }
import ./sample { Channel, Frame, Range }
import ./segments { SegmentCount, Segments, Timeline }
import ./shape { Gap, Shape, Time }
import ./signal { Glitches, Noise }
import ./trigger { Trigger }

pub shared port Bench = Scope {
  catch_up,
  settings,
  relay,
  apply,
  arm,
  abort,
  progress,
  timeline,
  capture,
}

// How many ended acquisitions can still be asked about.
pub const max_kept = 16

// Ids stay under 2^53, so that a script can keep one in a float. A run starts in the lower half.
const max_id = (1 << 53) - 1
pub const max_first_id = 1 << 52

type FirstId = Int where 1 <= it <= max_first_id

pub type Change =
  | interval(Interval)
  | range(Channel, Range)
  | connect(Channel, Resistance)
  | shape(Channel, Shape)
  | noise(Channel, Noise)
  | glitches(Channel, Glitches?)

// A signal is the device under test, which a script may stimulate while the scope watches.
table Change.is_setting(self) -> Bool {
  :interval(_) or :range(_, _) or :connect(_, _)  => true
  :shape(_, _) or :noise(_, _) or :glitches(_, _) => false
}

pub type Refusal =
  | busy(id: Int)
  | level_outside_range
  | width_unresolved
  | runt_unresolved
  | disconnected
  | unknown
  | expired
  | no_such_segment(asked: SegmentCount)
  | unfinished
  | aborted(whole: Size)

data Ended { id: Int, ending: Ending, segments: Segments }

// What a caller armed. `start` is how many frames the scope had taken by then.
spec data Order { plan: Plan, settings: Settings, start: Int }

// Whether an order has come to this, given all the frames that the scope has taken.
spec fn Order.has_come_to(self, progress: Progress, segments: Segments, taken: [Frame]) -> Bool {
  0 <= @start <= taken.size and match progress {
    :running(_) => @gives(progress, segments, taken[@start..])
    :ended(_) => any end in @start..=taken.size { @gives(progress, segments, taken[@start..end]) }
  }
}

// The same, given just the frames that were taken while it ran.
spec fn Order.gives(self, progress: Progress, segments: Segments, frames: [Frame]) -> Bool {
  opaque

  @plan.yields(segments, frames, @settings)
    and (progress is :ended(:aborted(:requested)) or @plan.is_at(progress, frames, @settings))
}

// `taken` has every frame that was sampled, and `orders` has an item for each of this run's ids.
pub type Scope {
  pace: Pace,
  time: Time = 0,
  interval: Interval = 10_000,
  inputs: [Input; 2] = [Input.new(seed: 1), Input.new(seed: 2)],
  first_id: FirstId,
  last_id: Size,
  running: Acquisition? = none,
  ended: List<Ended> = [],
  taken: ProofOnly<List<Frame>> = proof_only([]),
  orders: ProofOnly<List<Order>> = proof_only([]),
}
  claim @orders.size == @last_id - @first_id + 1 and @last_id < 1 << 53
  claim every method {
    (old @taken).is_prefix_of(@taken) and (old @orders).is_prefix_of(@orders)
  }

  // The signals' clock only moves by taking samples, so none is skipped.
  claim every method {
    @time == old @time + (@taken.size - old @taken.size) * old @interval
  }

  // Every frame that's been taken since an acquisition was armed has reached it.
  claim if @running is some(acquisition) {
    @orders.last() is some(order)
      and acquisition.plan == order.plan
      and acquisition.settings == order.settings
      and 0 <= order.start <= @taken.size
      and acquisition.memory.seen == @taken[order.start..]
  }
  claim every each in @ended {
    @first_id <= each.id <= @last_id
      and @orders[each.id - @first_id].has_come_to(:ended(each.ending), each.segments, @taken)
  }

  // An acquisition has the same settings for as long as it runs.
  claim if @running is some(acquisition) {
    acquisition.settings.interval == @interval
      and acquisition.settings.ranges[0] == @inputs[0].range
      and acquisition.settings.ranges[1] == @inputs[1].range
  }
  claim if @running is some(acquisition) { acquisition.progress() is :running(_) }

  // Its trigger's thresholds are in the range, so clipped samples can be compared with them.
  claim if @running is some(acquisition) and acquisition.plan.trigger is some(trigger) {
    trigger.fits(@inputs[Int(trigger.channel)].range)
  }

  // A whole segment reads the same for as long as its id is kept, however the acquisition ends.
  claim every method {
    every id: Int {
      if (old self).segments(id) returns earlier and @segments(id) returns later {
        earlier.asked == later.asked and earlier.whole.is_prefix_of(later.whole)
      }
    }
  }

  // The last 16 to end are kept, in order.
  claim @ended.size == min(@last_ended_id() - @first_id + 1, 16)
  claim every i, each in @ended { each.id == @last_ended_id() - @ended.size + 1 + i }

  // No id is used twice, and each capture is kept under its own.
  claim if @running is some(acquisition) {
    acquisition.id == @last_id and every each in @ended { each.id < acquisition.id }
  }
  claim every method { @first_id == old @first_id and @last_id >= old @last_id }
  claim every each in @ended {
    every capture in each.segments.whole { capture.id == each.id }
  }

spec fn Scope.last_ended_id(self) -> Int {
  if @running is none { @last_id } else { @last_id - 1 }
}

pub fn Scope.new(now: MonotonicTime, first_id: FirstId) -> Scope {
  Scope { pace: Pace.new(now), first_id, last_id: first_id - 1 }
}

pub fn Scope.settings(self) -> Settings {
  Settings { interval: @interval, ranges: [@inputs[0].range, @inputs[1].range] }
}

pub fn Scope.relay(self, channel: Channel) -> Relay { @inputs[Int(channel)].relay }

pub fn Scope.apply(edit self, change: Change) fails Refusal {
  claim fails == (change.is_setting() and old @running is not none)
  claim if fails { identical(self, old self) }
  claim every channel: Channel {
    @relay(channel) == (old self).relay(channel)
      or (change is :connect(chosen, _) and chosen == channel)
  }

  if change.is_setting() and @running is some(acquisition) { fail Refusal.busy(acquisition.id) }
  match change {
    :interval(interval) => @interval = interval
    :range(channel, range) => @inputs[Int(channel)].range = range
    :connect(channel, resistance) => @inputs[Int(channel)].connect(resistance)
    :shape(channel, shape) => @inputs[Int(channel)].signal.shape = shape
    :noise(channel, noise) => @inputs[Int(channel)].signal.noise = noise
    :glitches(channel, glitches) => @inputs[Int(channel)].signal.glitches = glitches
  }
}

// Starts an acquisition with an empty memory, and returns its id.
pub fn Scope.arm(edit self, plan: Plan) -> Int fails Refusal {
  claim succeeds
    == (old @running is none and if plan.trigger is some(trigger) { (old self).can_fire(trigger) })
  claim if fails { identical(self, old self) }
  claim if succeeds {
    result == old @last_id + 1
      and @running is some(acquisition)
      and acquisition.id == result
      and acquisition.plan == plan
      and acquisition.memory.seen.is_empty()
  }

  claim if succeeds {
    @orders == old @orders + [Order { plan, settings: @settings(), start: @taken.size }]
  }

  if @running is some(acquisition) { fail Refusal.busy(acquisition.id) }
  if plan.trigger is some(trigger) and @trigger_refusal(trigger) is some(reason) { fail reason }
  settings = @settings()
  if @last_id == max_id { panic("the server has armed 2^52 times") }
  @last_id += 1
  @running = Acquisition.new(@last_id, plan, settings)
  @orders = proof_only(@orders + [Order { plan, settings, start: @taken.size }])
  @last_id
}

spec fn Scope.can_fire(self, trigger: Trigger) -> Bool {
  input = @inputs[Int(trigger.channel)]
  input.relay is :connected(_) and trigger.fits(input.range) and match trigger.event {
    :edge => true
    :width(limits) => limits.can_be_met(@interval)
    :runt(full) => trigger.can_see_runt(full, @settings())
  }
}

// Says why a trigger couldn't work with the present settings.
fn Scope.trigger_refusal(self, trigger: Trigger) -> Refusal? {
  if @relay(trigger.channel) is :disconnected { return :disconnected }
  if not trigger.fits(@inputs[Int(trigger.channel)].range) { return :level_outside_range }
  if trigger.event is :width(limits) and not limits.can_be_met(@interval) {
    return :width_unresolved
  }

  if trigger.event is :runt(full) and not trigger.can_see_runt(full, @settings()) {
    return :runt_unresolved
  }

  none
}

// Stops this acquisition, unless it has already ended. Its whole segments are kept.
pub fn Scope.abort(edit self, id: Int) {
  claim if (old @running)?.id == id {
    @progress(id) is :ended(:aborted(:requested))
  } else {
    identical(self, old self)
  }

  claim if old @running is some(acquisition) and acquisition.id == id {
    @segments(id) == acquisition.segments
  }

  acquisition = @running else return
  if acquisition.id != id { return }
  keep(edit @ended, Ended { id, ending: :aborted(:requested), segments: acquisition.segments })
  @running = none
}

pub fn Scope.progress(self, id: Int) -> Progress fails Refusal {
  claim (fails Refusal.unknown) == not (@first_id <= id <= @last_id)
  claim (fails Refusal.expired) == (@first_id <= id <= @last_ended_id() - 16)
  claim succeeds == (max(@last_ended_id() - 15, @first_id) <= id <= @last_id)
  claim if succeeds {
    @first_id <= id <= @last_id
      and @segments(id) returns segments
      and @orders[id - @first_id].has_come_to(result, segments, @taken)
  }

  if @running is some(acquisition) and acquisition.id == id { return acquisition.progress() }
  :ended(@find_ended(id).ending)
}

fn Scope.segments(self, id: Int) -> read Segments fails Refusal {
  if @running is some(acquisition) and acquisition.id == id { return acquisition.segments }
  @find_ended(id).segments
}

fn Scope.find_ended(self, id: Int) -> read Ended fails Refusal {
  spec oldest = @last_ended_id() - @ended.size + 1
  prove if oldest <= id <= @last_ended_id() { @ended[id - oldest].id == id }
  if @ended.first_where(each => each.id == id) is some(ended) { return ended }
  fail if @first_id <= id <= @last_id { Refusal.expired } else { Refusal.unknown }
}

pub fn Scope.timeline(self, id: Int) -> Timeline fails Refusal {
  claim succeeds == (@segments(id) returns _)
  claim if succeeds and @segments(id) returns segments {
    result.asked == segments.asked
      and result.times.size == segments.whole.size
      and every i, capture in segments.whole {
        result.times[i]
          == (capture.trigger_at - segments.whole[0].trigger_at) * capture.settings.interval
      }
  }

  @segments(id).timeline()
}

// `segment` counts from 1, and may be left out if only one was asked for.
pub fn Scope.capture(self, id: Int, segment: Int?) -> Frozen<Capture> fails Refusal {
  spec wanted = segment else 1
  claim if succeeds { result.id == id }
  claim if @segments(id) returns segments {
    if wanted < 1 or wanted > segments.asked or (segment is none and segments.asked > 1) {
      fails Refusal.no_such_segment(_)
    } else if wanted <= segments.whole.size {
      succeeds and result == segments.whole[wanted - 1]
    } else if @running?.id == id {
      fails Refusal.unfinished
    } else {
      (fails Refusal.aborted(_)) and @progress(id) returns :ended(:aborted(_))
    }
  } else {
    fails
  }

  segments = @segments(id)
  index = segments.index_of(segment) else fail Refusal.no_such_segment(segments.asked)
  if segments.whole.get(index) is some(capture) { return capture }
  fail if @running?.id == id { Refusal.unfinished } else { Refusal.aborted(segments.whole.size) }
}

// Takes the samples that have come due.
pub fn Scope.catch_up(edit self, now: MonotonicTime) {
  claim @settings() == (old self).settings()
  claim every channel: Channel {
    if (old self).relay(channel) is :disconnected { @relay(channel) is :disconnected }
  }

  // The protection watches all of the time that passes, and leaves a safe signal alone.
  claim every c in 0..2 {
    if @inputs[c].relay is :connected(:low) and @time > old @time {
      @inputs[c].has_been_safe(old @time, @time)
    }
  }

  claim every c in 0..2 {
    if @inputs[c].signal.is_within(5_000_000) { @inputs[c].relay == old @inputs[c].relay }
  }

  // Each new frame has what the two signals were at its own moment.
  claim every i in old @taken.size..@taken.size {
    @shows(@taken[i], old @time + (i - old @taken.size + 1) * @interval)
  }

  // Sampling doesn't give up on an acquisition unless it has lost its trigger.
  claim if old @running is some(acquisition) {
    @progress(acquisition.id) is not :ended(:aborted(:requested))
  }

  due = @pace.take_due(now, @interval)
  for _ in 0..due { @take_sample() }
}

spec fn Scope.shows(self, frame: Frame, time: Int) -> Bool {
  @inputs[0].shows(frame[0], time) and @inputs[1].shows(frame[1], time)
}

fn Scope.take_sample(edit self) {
  claim every c in 0..2 {
    if old @inputs[c].relay is :connected(:low) {
      (@inputs[c].relay is :disconnected)
        == @inputs[c].signal.may_leave(-5_000_000, 5_000_000, Gap { from: old @time, to: @time })
    }
  }

  next = @time.checked_add(@interval) else panic("the server has run for 292 years")
  gap = Gap { from: @time, to: next }
  frame: Frame = [@inputs[0].sample(gap), @inputs[1].sample(gap)]
  @time = next
  @taken = proof_only(@taken + [frame])

  edit acquisition = @running else return
  acquisition.record(frame)
  :ended(ending) = acquisition.progress() else return
  keep(edit @ended, Ended { id: acquisition.id, ending, segments: acquisition.segments })
  @running = none
}

fn keep(edit kept: List<Ended>, take ended: Ended) {
  if kept.size >= max_kept { kept.remove(0) }
  kept.push(ended)
}
