import ../signal { Signal }

test "running medians are those that sorting finds" (values: List<i8>, size: u8) {
  (readings, reach) = (values.map(value => Reading(value)), Int(size % 5))
  count = max(readings.size - 2 * reach, 0)
  expect running_medians(readings, reach)
    == List.filled_by(count, i => readings[i..i + 2 * reach + 1].sorted()[reach])
}

test "running medians are the same where they cross many blocks of levels" (
  seed: u8,
  size: u8,
  width: u8,
) {
  (source, reach) = (Signal { seed, noise: 1000 }, Int(size % 12))
  readings: List<Reading> =
    List.filled_by(1000, i => source.voltage(i) + i / (1 + width % 30) % 2 * 2000)
  expect running_medians(readings, reach)
    == List.filled_by(1000 - 2 * reach, i => readings[i..i + 2 * reach + 1].sorted()[reach])
}
