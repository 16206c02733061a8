part of timing

proof fn whole_edge_is_timed(wave: Wave, edge: Edge) {
  require wave.has_edge(edge), wave.is_whole(edge), edge.end - edge.start > 2
  claim is_whole_edge_time(wave.levels, wave.readings, edge, wave.duration(edge))
  claim 0.999 <= wave.duration(edge) <= 0.4 * F64(wave.readings.size)

  (first, last) = wave.extent(edge)
  (from, to, time) = (wave.time_at(edge, 10), wave.time_at(edge, 90), wave.duration(edge))
  prove 0.0 <= F64(first) and F64(last) <= F64(wave.readings.size - 1)
  prove 1.0 <= F64(edge.end - edge.start - 2) <= 100_000.0
  prove 0.999 <= time <= 100_000.0
  prove from - 0.75 * time >= 0.0 and to + 0.75 * time <= F64(wave.readings.size - 1)
  margins_fit(from, to, wave.readings.size)
}

proof fn margins_fit(from: F64, to: F64, size: Int) {
  require 1 <= size <= max_samples, -1.0 <= from <= 100_001.0, -1.0 <= to <= 100_001.0
  require from - 0.75 * (to - from) >= 0.0, to + 0.75 * (to - from) <= F64(size - 1)
  claim to - from <= 0.4 * F64(size)
}
