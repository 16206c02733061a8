fn voltages(signal: Signal, count: Size) -> List<Int> {
  List.filled_by(count, time => signal.voltage(time))
}

test "noise stays within its peak, averages out, and differs between channels" {
  signal = Signal { seed: 0, shape: shape.dc(1000), noise: 10 }
  noisy = voltages(signal, 10_000)
  expect noisy.min() == 990 and noisy.max() == 1010
  expect (noisy.sum() - 10_000_000).abs() < 2000
  expect voltages(Signal { ..signal, seed: 1 }, 10_000) != noisy
}

test "each spacing has one whole glitch, and they come at every place" {
  glitches = Glitches { spacing: 10, width: 3, height: -7 }
  var starts = Set<Int>()
  for slot in voltages(Signal { seed: 0, glitches }, 2000).chunks(10) {
    start = slot.find(-7) else panic("there's no glitch")
    expect slot == List.filled_by(10, i => if start <= i < start + 3 { -7 } else { 0 })
    starts.add(start)
  }

  expect starts.size == 8
}
