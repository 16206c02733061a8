part of cycles

proof fn span_fits(from: F64, to: F64, first: Edge, last: Edge, size: Int) {
  require first.end < size, last.end < size <= max_samples
  require F64(first.start) - 1e-6 <= from <= 100_001.0, -1.0 <= to <= F64(last.end) + 2e-6
  claim to - from <= F64(size) - 0.5
}

proof fn cycles_fit(span: F64, estimate: F64, size: Int) {
  require 1 <= size <= max_samples, 50.0 <= span <= F64(size) - 0.5, 6.0 <= estimate <= 200_000.0
  claim 5.0 <= span / max((span / estimate).round(), 1.0) <= F64(size)
}
