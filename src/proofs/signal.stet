part of signal

// Says of one slot what `is_on` says of each time, with no division.
proof fn is_on_in_slot(glitches: Glitches, seed: u8, slot: Time, gap: Gap) {
  spec begin = slot * glitches.spacing
  spec on = begin + glitches.start(seed, slot)
  spec from = max(begin, gap.from)
  spec to = min(begin + glitches.spacing - 1, gap.to)
  claim every time in from..=to {
    glitches.is_on(seed, time) == (on <= time < on + glitches.width)
  }

  // These are the times that settle whether it's ever on, and whether it's ever off.
  claim if from <= to {
    glitches.is_on(seed, from) == (on <= from < on + glitches.width)
      and glitches.is_on(seed, to) == (on <= to < on + glitches.width)
      and if from <= on <= to { glitches.is_on(seed, on) }
  }
}
