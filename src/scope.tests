import ./capture { Window }
import ./memory { Length }
import ./sample { Sample }

// At 1 ms a sample, a `tick` takes just one, of the level that it sets on channel 2.
type Level = Int where 0 <= it <= 3
type Few = Int where 0 <= it <= 3

type Step =
  | tick(Level)
  | arm(before: Few, after: Few, on_edge: Bool)
  | abort(id: Few)
  | set_range(is_narrow: Bool)

// An acquisition as README.md describes it. It keeps every sample since it was armed.
data Modeled {
  before: Int,
  after: Int,
  on_edge: Bool,
  samples: List<Sample> = [],
  is_aborted: Bool = false,
}

fn is_high(sample: Sample) -> Bool { sample is not :volts(0) }

fn Modeled.capture(self) -> List<Sample>? {
  for at in @before..@samples.size - @after {
    is_edge = at > 0 and is_high(@samples[at]) and not is_high(@samples[at - 1])
    if is_edge or not @on_edge { return copy @samples[at - @before..at + @after + 1] }
  }

  none
}

fn Modeled.is_running(self) -> Bool { not @is_aborted and @capture() is none }

type Rig { scope: Scope, now: MonotonicTime, model: List<Modeled> = [], is_narrow: Bool = false }

fn Rig.take_step(edit self, step: Step) {
  is_busy = @model.any(each => each.is_running())
  match step {
    :tick(level) => {
      @scope.apply(:shape(:two, shape.dc(level * 1_000_000)))
      @now += 1ms
      @scope.catch_up(@now)
      sample: Sample = if @is_narrow and level > 2 { :over } else { :volts(i32(level * 1_000_000)) }
      for edit each in @model {
        if each.is_running() { each.samples.push(sample) }
      }
    }
    :arm(before, after, on_edge) => {
      edge = Trigger { channel: :two, polarity: :positive, level: 500_000, event: :edge }
      plan = Plan { trigger: if on_edge { edge } else { none }, length: Length { before, after } }
      if is_busy {
        expect @scope.arm(plan) fails :busy(_)
        return
      }

      @model.push(Modeled { before, after, on_edge })
      expect @scope.arm(plan) == @model.size
    }
    :abort(id) => {
      @scope.abort(id)
      if edit @model.get(id - 1) is some(each) and each.is_running() { each.is_aborted = true }
    }
    :set_range(is_narrow) => {
      change = Change.range(:two, Range { reach: if is_narrow { 2_000_000 } else { 5_000_000 } })
      if is_busy {
        expect @scope.apply(change) fails :busy(_)
        return
      }

      @scope.apply(change)
      @is_narrow = is_narrow
    }
  }
}

fn Rig.compare(self) {
  for index, modeled in @model {
    id = index + 1
    if @model.count(each => not each.is_running()) - index > 16 {
      expect @scope.capture(id) fails :expired
    } else if modeled.capture() is some(samples) {
      trace = @scope.capture(id).trace(Window { channel: :two })
      expect trace.samples == samples and trace.first == -modeled.before
    } else if modeled.is_aborted {
      expect @scope.capture(id) fails :aborted
    } else {
      expect @scope.capture(id) fails :unfinished
    }
  }
}

// A few ticks follow each step, so that acquisitions often finish.
test "every capture is the one that a plain model finds" (steps: List<(Step, List<Level>)>) {
  now = Clock.monotonic()
  var rig = Rig { scope: Scope.new(now), now }
  rig.scope.apply(:interval(1_000_000))
  for (step, levels) in steps.first_items(60) {
    rig.take_step(step)
    for level in levels.first_items(8) { rig.take_step(:tick(level)) }
    rig.compare()
  }
}
