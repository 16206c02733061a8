// The instrument that all connections share. It's edited in place, where a panic would end the
// server, so the guards are proved here and in all that this imports.
must only panic explicitly

import ./input { Input }
import ./sample { Channel, Range }
import ./shape { Shape }

pub shared port Bench = Scope { settings, apply }

// The time between samples, in nanoseconds.
pub type Interval = Int where 1 <= it <= 1_000_000

pub data Settings { interval: Interval, ranges: [Range; 2] }
pub type Change = interval(Interval) | range(Channel, Range) | shape(Channel, Shape)

pub type Scope { interval: Interval = 10_000, inputs: [Input; 2] = [Input.new(), Input.new()] }

pub fn Scope.new() -> Scope { Scope {} }

pub fn Scope.settings(self) -> Settings {
  Settings { interval: @interval, ranges: [@inputs[0].range, @inputs[1].range] }
}

pub fn Scope.apply(edit self, change: Change) {
  match change {
    :interval(interval) => @interval = interval
    :range(channel, range) => @inputs[Int(channel)].range = range
    :shape(channel, shape) => @inputs[Int(channel)].shape = shape
  }
}
