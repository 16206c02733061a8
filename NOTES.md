# Notes

## Open questions
- Are narrow pulses that go both ways spikes, if their line moves by 20 steps or more between them? The samples are those of a small clock with tall spikes, so for now they are, even if the line moves by under 5% of their height. If it only shifts under the pulses, as in two clocks' difference, they're the signal.

## Rules that must always hold
1. My capture has exactly as many samples before and after its own trigger as I asked for. Each segment is such a capture. Once it's whole, it reads the same until its id expires, however the acquisition ends.
2. Its samples were taken one after another, all after I armed and all with the same settings.
3. If I ask too early or too late, I'm told so. I never get part of a capture, or some other one, or one of several segments without naming it. An id never gives me, or lets me abort, any acquisition but the one that was armed under it, even after a restart, short of the chance that README.md gives.
4. The trigger fires on the first event that I described once it's ready. Once `STATUS` has said `waiting`, no event that I then make from rest is missed, unless it falls between samples or in a holdoff. From then to the last trigger, every event that the holdoff doesn't pass over triggers exactly one segment, in order. Nothing else does, and the time that I'm given for each is exact. A pulse whose voltage was at or past `full` at any of its samples is never called a runt, on any range. A peak that falls between two samples isn't seen.
5. I'm never given a number that depends on a clipped sample.
6. An overloaded 50 Ω input disconnects, and stays that way until someone reconnects it.
7. A clean, well-sampled clock, sine or triangle is measured, and noise alone isn't timed in a window of 50 samples or more. Nor is the noise between my pulses, whichever way they go.
8. I'm never given the time of part of an edge, unless noise disguises it in a window of under 50 samples. That goes for a tall pulse's edge too, and for a sliver of a strobe's, within README.md's limits on telling the signal's levels.
9. A time or frequency that comes with `OK` is never that of a brief spike, or of a mixture of one and my signal, within the limit that README.md gives. That limit includes the few percent that a wide spike can take off about one cycle of a sine.
10. Each number that `FETCH` gives me for a difference is exactly one channel's reading minus the other's, at the same moment of the same segment.

Rules 7 to 9 don't make every time exact. An edge with only two samples on it or with heavy noise is timed, a signal of three levels may be timed over one step or both, a clock that rings too long to dwell is timed between its extremes, and aliasing isn't detected.

## Other rules
- An overload counts however brief it is. Heating isn't modeled.
- Times and frequencies depend on every sample in the window, since their thresholds come from all of them. So any clipped sample there invalidates them.
- An edge that only runs on past a level by leaping into a spike is passed over for the next nearest. If there's no other, it's `irregular`.
- A difference's sample that has no number is `off` if either channel's is. Otherwise it has the first channel's `over` or `under`, or else the opposite of the second's.
- A voltage in a command is whole microvolts within ±100 V, and a time is whole nanoseconds up to 100 s. A finer one is refused and not rounded, apart from a float's error.
- A range is whole millivolts from 10 mV to 100 V.
- A trigger that couldn't work gets `ERR conflict`: a threshold or its hysteresis is outside the range, no whole number of samples has the width, no reading could be a runt's, or its input is disconnected. A `full` that isn't past `level` is wrong on any range, and gets `ERR argument`.
- If the trigger's input disconnects before the last trigger, no more segments start, and the acquisition is aborted once those that have triggered are whole. An `ABORT` before then drops them as usual, and the status is `aborted requested`. Any other disconnection only leaves `off` samples.
- `FETCH` and `MEASURE` report the first of these that applies: an unknown or expired id, a `segment` that's missing or wasn't asked for, a segment that isn't whole, and a bad `from` or `to`.
- Only a trigger starts a holdoff, so an event that came while the scope was `filling` doesn't. A pulse may begin during a holdoff, and counts if it fires after it.
- The signal source is ideal, so the 50 Ω input doesn't lower its voltage.
- To be safe, the protection takes a glitch that starts or ends between two samples to land on the worst voltage between them. The noise there is that of the later sample.
- A changed signal takes effect at the next sample. Its phase comes from a clock that both channels share, so it doesn't restart. `SIGNAL` leaves the noise and glitches as they were.
- If the server stalls for over 50 ms, the signals pause with it, and no sample is skipped.
- An acquisition outlives the connection that armed it, has no time limit, and can be aborted or read by anyone.
- A blank line gets no reply. A line that doesn't begin with a command, or has over 4,096 bytes, gets `ERR command` and closes the connection. A minute of silence closes it too.
