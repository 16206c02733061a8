// What a finished acquisition leaves. It never changes afterward.
import ./memory { Length, Memory }
import ./sample { Frame, Range }

// The time between samples, in nanoseconds.
pub type Interval = Int where 1 <= it <= 1_000_000

pub data Settings { interval: Interval, ranges: [Range; 2] }

pub type Capture {
  pub readonly id: Int,
  pub readonly settings: Settings,
  pub readonly length: Length,
  pub readonly frames: List<Frame>,
}
  claim @frames.size == @length.before + 1 + @length.after

pub fn Capture.new(id: Int, settings: Settings, memory: Memory) -> Capture {
  proved require memory.stage() is :done
  claim result.id == id and result.settings == settings and result.length == memory.length
  claim every i in 0..memory.frames.size { result.frames[i] == memory.frames[i] }

  frames = List.filled_by(memory.frames.size, i => memory.frames[i])
  Capture { id, settings, length: memory.length, frames }
}
