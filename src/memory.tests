fn numbered(n: Int) -> Frame { [:volts(i32(n)), :volts(i32(-n))] }

test "the memory holds the latest frames, up to a capture's worth" {
  (before, after) = (each(0..4), each(0..4))
  var memory = Memory.new(Length { before, after }), given = List<Frame>()
  for n in 0..20 {
    memory.record(numbered(n))
    given.push(numbered(n))
    expect memory.count == given.size
    expect memory.frames.map(frame => frame) == given.last_items(before + 1 + after)
  }
}
