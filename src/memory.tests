fn numbered(n: Int) -> Frame { [:volts(i32(n)), :volts(i32(-n))] }

test "the memory ends with the frames around the first event that had enough before it" {
  length = Length { before: each(0..4), after: each(0..4) }
  events = [each(0..6), each(3..12)]
  var memory = Memory.new(length), count = 0
  while memory.stage() is not :done {
    expect (memory.stage() is :filling) == (count < length.before)
    memory.record(numbered(count), events.has(count))
    count += 1
  }

  trigger = events.filter(at => at >= length.before).min() else panic("the second is late enough")
  expected = List.filled_by(length.before + 1 + length.after, i => trigger - length.before + i)
  expect memory.frames.map(frame => frame) == expected.map(n => numbered(n))
}
