// The instrument that all connections share. It's edited in place, where a panic would end the
// server, so the guards are proved here and in all that this imports.
must only panic explicitly

pub shared port Bench = Scope { settings, apply }

// The time between samples, in nanoseconds.
pub type Interval = Int where 1 <= it <= 1_000_000

pub data Settings { interval: Interval }
pub type Change = interval(Interval)

pub type Scope { interval: Interval = 10_000 }

pub fn Scope.new() -> Scope { Scope {} }

pub fn Scope.settings(self) -> Settings { Settings { interval: @interval } }

pub fn Scope.apply(edit self, change: Change) {
  match change {
    :interval(interval) => @interval = interval
  }
}
