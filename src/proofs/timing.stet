part of timing

proof fn whole_edge_is_timed(wave: Wave, edge: Edge) {
  require wave.has_edge(edge), wave.is_whole(edge), edge.end - edge.start > 2
  claim is_whole_edge_time(wave.levels, wave.readings, edge, wave.duration(edge))
  claim 0.999 <= wave.duration(edge) <= 0.4 * F64(wave.readings.size)

  (first, last) = wave.extent(edge)
  (from, to, time) = (wave.time_at(edge, 10), wave.time_at(edge, 90), wave.duration(edge))
  prove 0.0 <= F64(first) and F64(last) <= F64(wave.readings.size - 1)
  prove 1.0 <= F64(edge.end - edge.start - 2) <= 100_000.0
  prove 0.999 <= time <= 100_000.0
  prove from - 0.75 * time >= 0.0 and to + 0.75 * time <= F64(wave.readings.size - 1)
  margins_fit(from, to, wave.readings.size)
}

proof fn margins_fit(from: F64, to: F64, size: Int) {
  require 1 <= size <= max_samples, -1.0 <= from <= 100_001.0, -1.0 <= to <= 100_001.0
  require from - 0.75 * (to - from) >= 0.0, to + 0.75 * (to - from) <= F64(size - 1)
  claim to - from <= 0.4 * F64(size)
}

proof fn span_fits(from: F64, to: F64, first: Edge, last: Edge, size: Int) {
  require first.end < size, last.end < size <= max_samples
  require F64(first.start) - 1e-6 <= from <= 100_001.0, -1.0 <= to <= F64(last.end) + 2e-6
  claim to - from <= F64(size) - 0.5
}

proof fn cycles_fit(span: F64, estimate: F64, size: Int) {
  require 1 <= size <= max_samples, 50.0 <= span <= F64(size) - 0.5, 6.0 <= estimate <= 200_000.0
  claim 5.0 <= span / max((span / estimate).round(), 1.0) <= F64(size)
}

proof fn duration_fits(from: F64, to: F64, edge: Edge, size: Int) {
  require edge.end < size <= max_samples
  require F64(edge.start) - 1e-6 <= from <= F64(edge.start) + 1.0 + 1e-6
  require F64(edge.end - 1) - 1e-6 <= to <= F64(edge.end) + 2e-6
  require edge.end > edge.start + 1 or from <= to + 1e-6
  claim -1e-5 <= to - from <= F64(size)
  claim to - from >= F64(edge.end - edge.start - 2) - 1e-5

  prove 0.0 <= F64(edge.start) <= F64(edge.end) <= F64(size) - 0.5 <= 100_000.0
  prove if edge.end > edge.start + 1 { F64(edge.start) + 1.0 <= F64(edge.end - 1) + 1e-6 }
  prove from <= to + 5e-6
}

proof fn extent_fits(from: F64, to: F64, edge: Edge, size: Int) {
  require edge.end < size <= max_samples
  require -1.0 <= from <= F64(edge.start) + 1.0 + 1e-6, F64(edge.end - 1) - 1e-6 <= to <= 100_001.0
  require -1e-5 <= to - from <= F64(size)

  spec early = from - 0.75 * (to - from)
  spec late = to + 0.75 * (to - from)
  claim early.floor().to_int() is some(first)
    and late.ceil().to_int() is some(last)
    and first <= last + 1
    and first < size
    and 0 <= last <= 2 * max_samples
    and F64(first) <= early
    and F64(last) >= late

  prove F64(edge.start) + 1.0 <= F64(size) - 0.9 <= 100_000.0 and F64(edge.end - 1) >= 0.0
  prove -80_000.0 <= early <= F64(size) - 0.5
  prove -0.25 <= late <= 180_000.0 and early <= late + 0.25
  if early.floor().to_int() is some(first) and late.ceil().to_int() is some(last) {
    prove F64(first) <= F64(last) + 0.5
    prove F64(first) <= F64(size) - 0.25
    prove -0.5 <= F64(last) <= 190_000.0
  }
}

proof fn edge_fits(edge: Edge) {
  require edge.end <= max_samples
  claim -1.0 <= F64(edge.start) - 1e-6 and F64(edge.end) + 2e-6 <= 100_001.0
}
