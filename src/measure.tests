import ./sample { Range }

fn trace_of(samples: [Sample]) -> Trace {
  require not samples.is_empty()

  Trace { first: 0, interval: 1000, range: Range {}, samples }
}

const clean: Trace = trace_of([:volts(-4), :volts(9), :volts(3)])

expect measure(:min, clean) == :microvolts(-4)
expect measure(:max, clean) == :microvolts(9)
expect measure(:mean, clean) == :microvolts(3)

test "an extreme survives clipping on the other side" {
  expect measure(:min, trace_of([:volts(2), :over])) == :microvolts(2)
  expect measure(:max, trace_of([:volts(2), :under])) == :microvolts(2)
  expect measure(:max, trace_of([:volts(2), :over])) fails :clipped
  expect measure(:min, trace_of([:volts(2), :under])) fails :clipped
}

test "nothing is measured from samples that are all clipped, or any that's off" {
  kind = each(Kind.all)
  expect measure(kind, trace_of([each(Sample.over, Sample.under)])) fails :clipped
  expect measure(kind, trace_of([:volts(2), :off])) fails :disconnected
}
