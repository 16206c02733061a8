import ./sample { Range }

const settings: Settings = Settings { interval: 10, ranges: [Range {}, Range {}] }
const rising: Trigger = Trigger { channel: :one, polarity: :positive, level: 1, event: :edge }

// Channel 1 has one of these bits in each frame, and channel 2 numbers the frames.
fn frames_of(bits: Int) -> List<Frame> {
  List.filled_by(12, at => [Sample.volts(i32((bits >> at) & 1)), Sample.volts(i32(at))])
}

test "every short signal gives a segment around each edge that had enough before it" {
  (before, after) = (each(0..4), each(0..4))
  plan = Plan { trigger: rising, length: Length { before, after }, segments: each(1..=3) }
  for bits in 0..1 << 9 {
    frames = frames_of(bits)
    var acquisition = Acquisition.new(1, plan, settings), edges = List<Int>()
    for at, frame in frames {
      expect (acquisition.progress() is :running(:filling)) == (at < max(before, 1))
      acquisition.record(frame)

      is_edge = at > 0 and (bits >> (at - 1)) & 3 == 2
      if is_edge and at >= before { edges.push(at) }
      whole = edges.first_items(plan.segments).filter(edge => edge + after <= at)
      expect acquisition.segments.whole.map(capture => (Int(capture.trigger_at), capture.frames))
        == whole.map(edge => (edge, copy frames[edge - before..edge + 1 + after]))
      expect (acquisition.progress() is :ended(:done(_, _))) == (whole.size == plan.segments)
    }
  }
}
