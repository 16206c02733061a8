import random
import ./acquisition { AbortReason, Stage }
import ./capture { Window }
import ./memory { Length }
import ./sample { Sample, Source }
import ./trigger { Event, Polarity, WidthLimits }

// Voltages here are whole volts, and times are milliseconds, which is one for each sample.
const volt = 1_000_000
const millisecond = 1_000_000

const first_id = 1000

type Few = Int where 0 <= it <= 3
type HalfMilliseconds = Int where 0 <= it <= 20
type Hold = Int where 1 <= it <= 3

// The two signals hold these levels for some samples.
data Tick { levels: [Few; 2], hold: Hold }

type Watch = edge | width(longer: Few, leeway: Few) | runt(further: Bool)

data Wanted {
  channel: Channel,
  is_up: Bool,
  is_far: Bool,
  has_hysteresis: Bool,
  watch: Watch,
  more_segments: Few,
  holdoff: HalfMilliseconds,
}

type Step =
  | arm(before: Few, after: Few, wanted: Wanted?)
  | abort(id: Few)
  | set_range(Channel, is_narrow: Bool)
  | connect(Channel, Resistance)
  | surge(Channel, is_up: Bool)

// These count from the end that a pulse starts at, which is 0 V if it goes up, and else 3 V.
fn Wanted.level(self) -> Int {
  if @is_far { 2 } else { 1 }
}

fn Wanted.rest(self) -> Int {
  if @has_hysteresis { @level() - 1 } else { @level() }
}

fn Wanted.full(self, further: Bool) -> Int {
  @level() + if further { 2 } else { 1 }
}

fn Wanted.flip(self, volts: Int) -> Int {
  if @is_up { volts } else { 3 - volts }
}

fn Wanted.trigger(self) -> Trigger {
  event: Event = match @watch {
    :edge => :edge
    :width(longer, leeway) => :width(WidthLimits {
      longer_than: longer * millisecond,
      shorter_than: if leeway > 0 { (longer + leeway) * millisecond } else { none },
    })
    :runt(further) => :runt(@flip(@full(further)) * volt)
  }

  Trigger {
    channel: @channel,
    polarity: if @is_up { Polarity.positive } else { Polarity.negative },
    level: @flip(@level()) * volt,
    hysteresis: (@level() - @rest()) * volt,
    event,
  }
}

// This looks back from the last of the true voltages, so clipping mustn't change the answer.
fn Wanted.fires(self, voltages: [Int]) -> Bool {
  heights = voltages.map(volts => @flip(volts))
  (earlier, now) = (heights[..heights.size - 1], heights[heights.size - 1])
  rest = earlier.find_last_where(height => height < @rest()) else return false
  since = earlier[rest + 1..]
  first =
    since.find_where(height => height >= @level()) else return @watch is :edge and now >= @level()
  width = (since.find_last_where(height => height >= @level()) else first) - first + 1
  now < @rest() and match @watch {
    :edge => false
    :width(longer, leeway) => width > longer and (leeway == 0 or width < longer + leeway)
    :runt(further) => since.all(height => height < @full(further))
  }
}

// The narrow range reads from 1 V to 2 V.
data ModelInput { is_narrow: Bool = false, is_low: Bool = false, is_off: Bool = false }

fn ModelInput.range(self) -> Range {
  if @is_narrow { Range { reach: volt / 2, center: 3 * volt / 2 } } else { Range {} }
}

fn ModelInput.read(self, volts: Int) -> Sample {
  (lowest, highest) = if @is_narrow { (1, 2) } else { (-5, 5) }
  if @is_off { return :off }
  if volts < lowest { :under } else if volts > highest { :over } else { :volts(i32(volts * volt)) }
}

fn ModelInput.refusal(self, wanted: Wanted) -> Refusal? {
  if @is_off { return :disconnected }
  farthest = if wanted.watch is :runt(further) { wanted.full(further) } else { wanted.level() }
  if @is_narrow and (wanted.rest() < 1 or farthest > 2) { return :level_outside_range }
  if wanted.watch is :width(_, 1) { :width_unresolved } else { none }
}

// An acquisition as README.md describes it. It keeps every sample since it was armed.
data Modeled {
  before: Int,
  after: Int,
  wanted: Wanted?,
  ranges: [Range; 2],
  voltages: List<[Int; 2]> = [],
  frames: List<Frame> = [],
  triggers: List<Int> = [],
  is_cut_off: Bool = false,
  aborted: AbortReason? = none,
}

fn Modeled.asked(self) -> Int { 1 + (@wanted?.more_segments else 0) }

fn Modeled.whole(self) -> List<Int> { @triggers.filter(at => at + @after < @frames.size) }

fn Modeled.is_done(self) -> Bool { @whole().size == @asked() }

fn Modeled.is_running(self) -> Bool { @aborted is none and not @is_done() }

fn Modeled.add(edit self, voltages: [Int; 2], frame: Frame) {
  @voltages.push(voltages)
  @frames.push(frame)
  if @triggers.size == @asked() { return }

  var is_event = true
  if @wanted is some(wanted) {
    channel = Int(wanted.channel)
    if frame[channel] is :off { @is_cut_off = true }
    is_held_off = @triggers.any(at => 2 * (@frames.size - 1 - at) < wanted.holdoff)
    is_event = not is_held_off and wanted.fires(@voltages.map(each => each[channel]))
  }

  if is_event and not @is_cut_off and @frames.size > @before { @triggers.push(@frames.size - 1) }
  if @is_cut_off and @whole() == @triggers { @aborted = :overload }
}

fn Modeled.stage(self) -> Stage {
  if @triggers.size == @asked() or @is_cut_off { return :triggered }
  needed = if @wanted is none { @before } else { max(@before, 1) }
  if @frames.size < needed { :filling } else { :waiting }
}

type Rig {
  scope: Scope,
  now: MonotonicTime,
  inputs: [ModelInput; 2] = [ModelInput {}, ModelInput {}],
  model: List<Modeled> = [],
}

fn Rig.sample(edit self, voltages: [Int; 2], count: Int) {
  for channel in Channel.all {
    @scope.apply(:shape(channel, shape.dc(voltages[Int(channel)] * volt)))
  }

  @now += 1ms * count
  @scope.catch_up(@now)
  for c, edit input in @inputs {
    if input.is_low and voltages[c].abs() > 5 { input.is_off = true }
  }

  frame: Frame = [@inputs[0].read(voltages[0]), @inputs[1].read(voltages[1])]
  for edit each in @model {
    for _ in 0..count {
      if each.is_running() { each.add(voltages, frame) }
    }
  }
}

fn Rig.last_id(self) -> Int { first_id + @model.size - 1 }

fn Rig.is_busy(self) -> Bool { @model.any(each => each.is_running()) }

// Returns whether the change was made.
fn Rig.set(edit self, change: Change) -> Bool {
  if @is_busy() { expect @scope.apply(change) fails :busy(_) } else { @scope.apply(change) }
  not @is_busy()
}

fn Rig.arm(edit self, before: Few, after: Few, wanted: Wanted?) {
  plan = Plan {
    trigger: wanted.map(each => each.trigger()),
    length: Length { before, after },
    segments: 1 + (wanted?.more_segments else 0),
    holdoff: (wanted?.holdoff else 0) * millisecond / 2,
  }

  var refusal: Refusal? = none
  if wanted is some(each) { refusal = @inputs[Int(each.channel)].refusal(each) }
  if @is_busy() { refusal = :busy(@last_id()) }

  id = @scope.arm(plan) catch e {
    expect refusal == e
    return
  }

  @model.push(Modeled { before, after, wanted, ranges: [@inputs[0].range(), @inputs[1].range()] })
  expect refusal is none and id == @last_id()
}

fn Rig.take_step(edit self, step: Step) {
  match step {
    :arm(before, after, wanted) => @arm(before, after, wanted)
    :abort(age) => {
      id = @last_id() - age
      @scope.abort(id)
      if edit @model.get(id - first_id) is some(each) and each.is_running() {
        each.aborted = :requested
      }
    }
    :set_range(channel, is_narrow) => {
      changed = ModelInput { ..@inputs[Int(channel)], is_narrow }
      if @set(:range(channel, changed.range())) { @inputs[Int(channel)] = changed }
    }
    :connect(channel, resistance) => {
      changed = ModelInput { ..@inputs[Int(channel)], is_low: resistance is :low, is_off: false }
      if @set(:connect(channel, resistance)) { @inputs[Int(channel)] = changed }
    }
    :surge(channel, is_up) => {
      var voltages = [0, 0]
      voltages[Int(channel)] = if is_up { 6 } else { -6 }
      @sample(voltages, 1)
    }
  }
}

fn modeled_sample(source: Source, frame: Frame) -> Sample {
  (first, second) = if source.label.starts_with("1") {
    (frame[0], frame[1])
  } else {
    (frame[1], frame[0])
  }

  if source is :one | :two { return first }
  if second is :off { return :off }
  :volts(reading) = first else return first
  if second is :volts(other) {
    :volts(reading - other)
  } else if second is :over {
    :under
  } else {
    :over
  }
}

fn Rig.compare_capture(self, id: Int, segment: Int?, modeled: Modeled) {
  at = modeled.triggers[(segment else 1) - 1]
  frames = modeled.frames[at - modeled.before..at + 1 + modeled.after]
  (step1, step2) = (modeled.ranges[0].reach / 1000, modeled.ranges[1].reach / 1000)
  for source in Source.all {
    trace = @scope.capture(id, segment).trace(Window { source })
    expect trace.samples == frames.map(frame => modeled_sample(source, frame))
    expect trace.first == -modeled.before and trace.interval == millisecond
    expect trace.step == match source {
      :one => step1
      :two => step2
      else => max(step1, step2)
    }
  }
}

fn Rig.compare_segment(self, id: Int, segment: Int?, modeled: Modeled) {
  number = segment else 1
  if number < 1 or number > modeled.asked() or (segment is none and modeled.asked() > 1) {
    expect @scope.capture(id, segment) fails :no_such_segment(_)
  } else if number <= modeled.whole().size {
    @compare_capture(id, segment, modeled)
  } else if modeled.is_running() {
    expect @scope.capture(id, segment) fails :unfinished
  } else {
    expect @scope.capture(id, segment) fails :aborted(_)
  }
}

fn Rig.compare_acquisition(self, id: Int, modeled: Modeled) {
  if modeled.is_done() {
    expect @scope.progress(id) is :ended(:done(length, settings))
      and (length.before, length.after) == (modeled.before, modeled.after)
      and settings == Settings { interval: millisecond, ranges: modeled.ranges }
  } else if modeled.aborted is some(reason) {
    expect @scope.progress(id) == :ended(:aborted(reason))
  } else {
    expect @scope.progress(id) == :running(modeled.stage())
  }

  times = modeled.whole().map(at => (at - modeled.triggers[0]) * millisecond)
  expect @scope.timeline(id) == Timeline { asked: modeled.asked(), times }
  @compare_segment(id, none, modeled)
  for number in 0..=modeled.asked() + 1 { @compare_segment(id, number, modeled) }
}

fn Rig.compare(self) {
  for channel in Channel.all {
    expect (@scope.relay(channel) is :disconnected) == @inputs[Int(channel)].is_off
  }

  for id in [first_id - 1, @last_id() + 1] { expect @scope.capture(id, none) fails :unknown }
  for index, modeled in @model {
    id = first_id + index
    if @model.count(each => not each.is_running()) - index > 16 {
      expect @scope.capture(id, none) fails :expired
    } else {
      @compare_acquisition(id, modeled)
    }
  }
}

fn Rig.new() -> Rig {
  now = Clock.monotonic()
  var scope = Scope.new(now, first_id)
  scope.apply(:interval(millisecond))
  Rig { scope, now }
}

// A few ticks follow each step, so that acquisitions often finish.
test "every capture is the one that a plain model finds" (steps: List<(Step, List<Tick>)>) {
  var rig = Rig.new()
  for (step, ticks) in steps.first_items(60) {
    rig.take_step(step)
    for tick in ticks.first_items(8) { rig.sample([tick.levels[0], tick.levels[1]], tick.hold) }
    rig.compare()
  }
}

// Here the 50 Ω input is in use, and the signals go on until a trigger has had many chances.
test "every trigger fires where the model's does, unless an overload comes first" (
  wanted: Wanted,
  before: Few,
  after: Few,
  is_narrow: Bool,
  surge: (Channel, Bool, u8),
  seed: u32,
) {
  var rig = Rig.new(), rng = random.new(seed)
  for channel in Channel.all {
    rig.take_step(:set_range(channel, is_narrow))
    rig.take_step(:connect(channel, :low))
  }

  for round in 0..40 {
    rig.take_step(:arm(before, after, wanted))
    if round == surge.2 % 40 { rig.take_step(:surge(surge.0, surge.1)) }
    rig.sample([rng.below(5) - 1, rng.below(5) - 1], 1 + rng.below(3))
    rig.compare()
  }
}

test "an overload at any sample of overlapping segments leaves those that had triggered" {
  (surge_at, channel) = (each(0..12), each(Channel.all))
  wanted = Wanted {
    channel: :one,
    is_up: true,
    is_far: false,
    has_hysteresis: false,
    watch: :edge,
    more_segments: 2,
    holdoff: 0,
  }

  var rig = Rig.new()
  rig.take_step(:connect(channel, :low))
  rig.take_step(:arm(1, 3, wanted))
  for at in 0..12 {
    if at == surge_at { rig.take_step(:surge(channel, true)) } else { rig.sample([at % 2, 0], 1) }
    rig.compare()
  }

  expect not rig.is_busy()
}

type Millivolts = Int where 10 <= it <= 100_000

// Returns whether one pulse, from `rest` to `peak` and back, fires the trigger.
fn fires_on_pulse(trigger: Trigger, range: Range, rest: Int, peak: Int) -> Bool {
  var rig = Rig.new()
  rig.scope.apply(:range(trigger.channel, range))
  id = rig.scope.arm(Plan { trigger, length: Length { before: 0, after: 0 } })
  for voltage in [rest, peak, rest] {
    rig.scope.apply(:shape(trigger.channel, shape.dc(voltage)))
    rig.now += 1ms
    rig.scope.catch_up(rig.now)
  }

  rig.scope.progress(id) is :ended(:done(_, _))
}

test "on any range, a runt is a pulse that's short of full and doesn't read the same" (
  channel: Channel,
  polarity: Polarity,
  reach: Millivolts,
  seed: u32,
) {
  var rng = random.new(seed)
  spare = 100 * volt - 1000 * reach
  range = Range { reach: 1000 * reach, center: rng.below(2 * spare + 1) - spare }
  full = range.center + polarity.sign * (range.reach / 4 + rng.below(range.reach / 2))
  peak = full + rng.below(2 * range.step() + 1) - range.step()

  trigger = Trigger { channel, polarity, level: range.center, event: :runt(full) }
  rest = range.center - polarity.sign * range.reach
  is_runt = polarity.sign * (peak - full) < 0 and range.digitize(peak) != range.digitize(full)
  expect not fires_on_pulse(trigger, range, rest, full)
  expect fires_on_pulse(trigger, range, rest, peak) == is_runt
}
