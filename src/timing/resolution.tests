import ../signal { Signal }

test "the noise's peak is estimated to within a fifth" {
  source = Signal { seed: u8(each(0..5)), noise: 1000 }
  expect (noise_peak(List.filled_by(5000, i => source.voltage(i))) - 1000).abs() < 200
}
