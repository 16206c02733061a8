part of edges

proof fn meets_between(readings: [Reading], before: Int, threshold: F64) {
  require 0 <= before < readings.size - 1 < max_samples, readings[before] < readings[before + 1]
  require F64(readings[before]) <= threshold <= F64(readings[before + 1])
  claim F64(before) - 1e-6 <= meets(readings, before, threshold) <= F64(before) + 1.0 + 1e-6
}

pub proof fn meets_in_order(readings: [Reading], before: Int, low: F64, high: F64) {
  require 0 <= before < readings.size - 1 < max_samples, readings[before] < readings[before + 1]
  require F64(readings[before]) <= low <= high <= F64(readings[before + 1])
  claim meets(readings, before, low) <= meets(readings, before, high) + 1e-6

  (from, to) = (F64(readings[before]), F64(readings[before + 1]))
  prove to - from >= 0.5
  prove -1e-9 <= (low - from) / (to - from) <= 1.0 + 1e-9
  prove -1e-9 <= (high - from) / (to - from) <= 1.0 + 1e-9
  prove (low - from) / (to - from) <= (high - from) / (to - from) + 1e-8
}
