test "held levels are those that a plain search finds" (values: List<i8>) {
  readings = values.first_items(30).map(value => Reading(value))
  for i, level in highest_held(readings) {
    floors = List.filled_by(readings.size - i, start => readings[start..start + i + 1].sorted()[0])
    expect floors.max() == level
  }
}
