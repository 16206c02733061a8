import ../signal { Signal }
import ./signals { add_spike, channel, flat }

fn clock(width: Size) -> List<Reading> { List.filled_by(6 * width, i => i / width % 2 * 100) }

// Takes the spikes out of a channel whose step is 1.
fn steady(readings: [Reading]) -> List<Reading> {
  remove(readings, channel(1), channel(1).noise_in(readings))
}

test "a spike lasts for up to a quarter of a pulse's width" {
  (width, longest) = each((5, 1), (20, 5), (100, 25))
  height = each(-1000, -10, 10, 100, 1000)
  var spiked = clock(width)
  add_spike(edit spiked, 2 * width + width / 2 - longest / 2, longest, height)
  expect steady(spiked) == clock(width)
}

test "anything longer is part of the signal" {
  spiked = clock(20) + flat(0, 7) + flat(1000, 6) + flat(0, 7)
  expect steady(spiked) == spiked
}

test "pulses on a flat line are kept, however narrow they are and however noisy it is" {
  (width, noise) = (each(1, 2, 3, 20), each(0, 5, 10, 100))
  line = Signal { seed: 0, noise }
  pulses: List<Reading> =
    List.filled_by(1000, i => line.voltage(i) + if i % 100 < width { 1000 } else { 0 })
  expect steady(pulses) == pulses
}

test "a line is still flat if it shifts by just too little, or ripples by well under that" {
  is_shifting = each(true, false)
  pulses: List<Reading> = List.filled_by(1000, i => {
    line = if is_shifting { i / 200 % 2 * 19 } else { (i % 200 - 100).abs() * 15 / 100 }
    line + if i % 100 < 3 { 1000 } else { 0 }
  })

  expect steady(pulses) == pulses
}

test "the tip of a pulse of three samples is kept" {
  flank = each(30, 49, 70)
  pulses = flat(0, 7) + [flank, 100, flank] + flat(0, 7)
  expect steady(pulses) == pulses
}

test "the tips of a triangle and of a sawtooth are kept" {
  cycle: Int = each(8, 13, 50, 200)
  triangle: List<Reading> = List.filled_by(1000, i => 100 * (2 * (i % cycle) - cycle).abs())
  sawtooth: List<Reading> = List.filled_by(1000, i => 100 * (i % cycle))
  expect steady(triangle) == triangle
  expect steady(sawtooth) == sawtooth
}

test "what the window cuts off is a spike only if it's beyond the levels" {
  expect steady(flat(100, 2) + clock(20)) == flat(100, 2) + clock(20)
  expect steady(flat(300, 2) + clock(20)) == flat(0, 2) + clock(20)
}
