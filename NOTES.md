# Notes

## Rules that must always hold
1. My capture has exactly as many samples before and after its own trigger as I asked for. They were taken one after another, all after I armed and all with the same settings. Each segment is such a capture. Once it's whole, it reads the same until its id expires, however the acquisition ends.
2. If I ask too early or too late, I'm told so. I never get part of a capture, or some other one, or one of several segments without naming it. An id never gives me, or lets me abort, any acquisition but the one that was armed under it, even after a restart, short of the chance that README.md gives.
3. From the first event that I described once the scope is ready, to the last trigger, every event that the holdoff doesn't pass over triggers exactly one segment, in order. Nothing else does, and the time that I'm given for each is exact. That includes any event that I make from rest once `STATUS` has said `waiting`, unless it falls between samples.
4. A pulse whose voltage was at or past `full` at any of its samples is never called a runt, on any range.
5. I'm never given a number that depends on a clipped sample. A time or a frequency depends on every sample in its window, since its thresholds come from all of them.
6. An overloaded 50 Ω input disconnects, however brief the overload, and stays that way until someone reconnects it.
7. A clean, well-sampled clock, sine or triangle is measured.
8. A time or a frequency that comes with `OK` is my signal's own, within the limits that README.md gives. It's never that of noise, whether alone or between pulses that go either way. It's never that of part of an edge, even a tall pulse's or a strobe's. And it's never that of a brief spike, or of a mixture of one and my signal.
9. Each number that `FETCH` gives me for a difference is exactly one channel's reading minus the other's, at the same moment of the same segment.

## Other rules
### Connections and commands
- A blank line gets no reply. A line that doesn't begin with a command, or has over 4,096 bytes, gets `ERR command` and closes the connection. A minute of silence closes it too.
- A voltage in a command is whole microvolts within ±100 V, and a time is whole nanoseconds up to 100 s. A finer one is refused and not rounded, apart from a float's error.
- A range is whole millivolts from 10 mV to 100 V.

### Signals and inputs
- A signal's phase comes from a clock that both channels share, so it doesn't restart when the signal changes. `SIGNAL` only replaces a channel's shape, and not its noise or its glitches.
- If the server stalls for over 50 ms, the signals pause with it, and no sample is skipped.
- The signal source is ideal, so the 50 Ω input doesn't lower its voltage. Heating isn't modeled.
- To be safe, the protection takes a glitch that starts or ends between two samples to land on the worst voltage between them.

### Acquisitions
- An acquisition outlives the connection that armed it, has no time limit, and can be aborted or read by anyone.
- `ARM` gets `ERR conflict` if a threshold or its hysteresis is outside the range, if no whole number of samples has the width, or if the trigger's input is disconnected. A `full` that isn't past `level` is wrong on any range, and gets `ERR argument`.
- Only a trigger starts a holdoff, so an event that came while the scope was `filling` doesn't. A pulse may begin during a holdoff, and counts if it fires after it.
- While segments run to their end after an overload, an `ABORT` still drops them, and the status is then `aborted requested`.
- If the other input disconnects, or the trigger's does after the last trigger, that only leaves `off` samples.

### Reading
- `FETCH` and `MEASURE` report the first of these that applies: an unknown or expired id, a `segment` that's missing or wasn't asked for, a segment that isn't whole, and a bad `from` or `to`.
- A difference's sample that has no number is `off` if either channel's is. Otherwise it has the first channel's `over` or `under`, or else the opposite of the second's.
- An edge that only runs on past a level by leaping into a spike is passed over for the next nearest. If there's no other, it's `irregular`.
