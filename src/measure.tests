fn trace_of(samples: [Sample], source: Source = :one) -> Trace {
  require not samples.is_empty()

  Trace { source, first: 0, interval: 1000, step: 5000, samples }
}

const clean: Trace = trace_of([:volts(-4), :volts(9), :volts(3)])

expect measure(:min, clean) == :microvolts(-4)
expect measure(:max, clean) == :microvolts(9)
expect measure(:mean, clean) == :microvolts(3)

test "an extreme survives clipping on the other side" {
  expect measure(:min, trace_of([:volts(2), :over])) == :microvolts(2)
  expect measure(:max, trace_of([:volts(2), :under])) == :microvolts(2)
  expect measure(:max, trace_of([:volts(2), :over])) fails :clipped
  expect measure(:min, trace_of([:volts(2), :under])) fails :clipped
}

test "no measurement of a difference survives clipping on either side" {
  source = each(Source.one_minus_two, Source.two_minus_one)
  trace = trace_of([:volts(2), each(Sample.over, Sample.under)], source)
  expect measure(each(Kind.all), trace) fails :clipped
}

test "nothing is measured from samples that are all clipped, or any that's off" {
  kind = each(Kind.all)
  expect measure(kind, trace_of([each(Sample.over, Sample.under)])) fails :clipped
  expect measure(kind, trace_of([:volts(2), :off])) fails :disconnected
}

// Holds each reading for a while, with a straight ramp from one to the next.
fn ramped(runs: [(i32, u8)], ramp: Size) -> List<Sample> {
  var samples: List<Sample> = [:volts(0)], previous = 0
  for (reading, count) in runs {
    for i in 1..ramp {
      samples.push(:volts(i32(previous + (reading - previous) * i / ramp)))
    }

    samples.grow_by(count % 40, :volts(reading))
    previous = reading
  }

  samples
}

test "two edges in one cycle don't give a frequency of 0" {
  runs: List<(i32, u8)> = [
    (-1352836598, 5),
    (31858922, 81),
    (-209458510, 0),
    (2122134394, 10),
    (0, 106),
    (-193053945, 112),
    (-1738944486, 16),
    (1736026506, 207),
    (0, 110),
    (-1352836598, 82),
    (1736026506, 1),
  ]
  expect measure(:frequency, trace_of(ramped(runs, 5))) fails :irregular
}

test "any readings give a time that fits in the trace, or a reason" (
  runs: List<(i32, u8)>,
  kind: Kind,
  ramp: u8,
  is_repeated: Bool,
) {
  var samples = ramped(runs.first_items(40), ramp % 8)
  if is_repeated { samples = samples + samples + samples }
  duration = F64(samples.size) * 1e-6
  match measure(kind, trace_of(samples)) catch Untimeable(_) { return } {
    :seconds(time) => expect 0.0 < time < duration
    :hertz(frequency) => expect 2e-6 <= 1.0 / frequency < duration
    :microvolts(_) => expect kind is :min | :max | :mean
  }
}
