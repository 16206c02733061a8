part of wave

proof fn edge_fits(edge: Edge) {
  require edge.end <= max_samples
  claim -1.0 <= F64(edge.start) - 1e-6 and F64(edge.end) + 2e-6 <= 100_001.0
}

proof fn duration_fits(from: F64, to: F64, edge: Edge, size: Int) {
  require edge.end < size <= max_samples
  require F64(edge.start) - 1e-6 <= from <= F64(edge.start) + 1.0 + 1e-6
  require F64(edge.end - 1) - 1e-6 <= to <= F64(edge.end) + 2e-6
  require edge.end > edge.start + 1 or from <= to + 1e-6
  claim -1e-5 <= to - from <= F64(size)
  claim to - from >= F64(edge.end - edge.start - 2) - 1e-5

  prove 0.0 <= F64(edge.start) <= F64(edge.end) <= F64(size) - 0.5 <= 100_000.0
  prove if edge.end > edge.start + 1 { F64(edge.start) + 1.0 <= F64(edge.end - 1) + 1e-6 }
  prove from <= to + 5e-6
}

proof fn extent_fits(from: F64, to: F64, edge: Edge, size: Int) {
  require edge.end < size <= max_samples
  require -1.0 <= from <= F64(edge.start) + 1.0 + 1e-6, F64(edge.end - 1) - 1e-6 <= to <= 100_001.0
  require -1e-5 <= to - from <= F64(size)

  spec early = from - 0.75 * (to - from)
  spec late = to + 0.75 * (to - from)
  claim early.floor().to_int() is some(first)
    and late.ceil().to_int() is some(last)
    and first <= last + 1
    and first < size
    and 0 <= last <= 2 * max_samples
    and F64(first) <= early
    and F64(last) >= late

  prove F64(edge.start) + 1.0 <= F64(size) - 0.9 <= 100_000.0 and F64(edge.end - 1) >= 0.0
  prove -80_000.0 <= early <= F64(size) - 0.5
  prove -0.25 <= late <= 180_000.0 and early <= late + 0.25
  if early.floor().to_int() is some(first) and late.ceil().to_int() is some(last) {
    prove F64(first) <= F64(last) + 0.5
    prove F64(first) <= F64(size) - 0.25
    prove -0.5 <= F64(last) <= 190_000.0
  }
}
