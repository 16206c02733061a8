# Triggered bench oscilloscope

This is a two-channel oscilloscope on TCP, for trying out hardware test scripts. You describe a signal, arm a trigger, poll until it fires, and then fetch samples and measurements. A trigger can watch for an edge, a pulse width or a *runt*, which is a pulse that never reaches full height. Each acquisition has an id, so a script that reads at the wrong moment gets an error, and not stale data.

The first three sections cover everyday use. [The fine print](#the-fine-print) has the exact rules and limits by subject, and the last two sections say [what's proved](#whats-proved) and [what's only tested](#whats-only-tested).

## Catching and measuring an event
Build the server and start it:

    stet build
    tmp/main --listen 127.0.0.1:5025

There's one scope, which all callers share. It saves nothing and has no sign-in, so listen only where you trust everyone.

This Python script hunts for a runt in a noisy 1 MHz clock, and then measures the clock around it.

```python
import socket, time

scope = socket.create_connection(("127.0.0.1", 5025)).makefile("rw")

def ask(line):
    print(line, file=scope, flush=True)
    reply = scope.readline().strip()
    assert not reply.startswith("ERR"), reply
    return reply.removeprefix("OK ")

# Describe the signal.
ask("INTERVAL 5ns")
ask("SIGNAL 1 PULSE high=3.3V period=1us rise=40ns")
ask("NOISE 1 20mV")
ask("GLITCH 1 every=100us width=20ns height=1.2V")

# Arm a trigger, and poll until its capture is whole.
id = ask("ARM RUNT 1 POSITIVE level=0.8V full=2.5V hysteresis=0.1V before=1000 after=1000")
while ask(f"STATUS {id}") in ("filling", "waiting", "triggered"):
    time.sleep(0.01)

# Read the capture by its id.
print(ask(f"FETCH {id} 1 from=-5 to=0"))  # the runt, near 1.2 V
print(ask(f"MEASURE {id} 1 RISE"))        # about 0.00000004
print(ask(f"MEASURE {id} 1 FREQUENCY"))   # about 1000000
```

### Counting the glitches in a test
One `ARM` can catch a whole run of events, each in a *segment* of its own, and say when each came. Ask for more segments than you expect, run the test, and abort.

**Wait for `waiting` before you stimulate.** While the scope is `filling`, it lacks the samples from before a trigger, so it passes over events.

This goes on from the script above. It counts the glitches that make runts, and not those that land on a pulse of the clock.

```python
ask("GLITCH 1 OFF")
id = ask("ARM RUNT 1 POSITIVE level=0.8V full=2.5V hysteresis=0.1V before=20 after=20 segments=1000")
while ask(f"STATUS {id}") == "filling":
    time.sleep(0.01)

ask("GLITCH 1 every=100us width=20ns height=1.2V")  # the test begins
time.sleep(1)
ask("GLITCH 1 OFF")                                 # and ends
time.sleep(0.05)                                    # the last segment fills

# After any other status, the scope had stopped watching and may have missed some.
assert ask(f"ABORT {id}") == "aborted requested"

found = dict(field.split("=") for field in ask(f"SEGMENTS {id}").split())
print(found["count"], "runts, at", found["times"])
for segment in range(1, int(found["count"]) + 1):
    print(ask(f"MEASURE {id} 1 MAX segment={segment} from=-4 to=0"))  # each runt's height
```

## Commands
Send a command on each line, in upper or lower case. Each gets one line back, which is `OK …`, `INVALID reason` or `ERR code message`. Write voltages as `3.3`, `3.3V`, `20mV` or `5uV`, and times as `1e-6`, `2s`, `5ms`, `1.5us` or `40ns`. Replies are in volts, seconds and hertz. A channel, `ch`, is 1 or 2.

### Describing a signal
| Command | What it does |
|-|-|
| `SIGNAL ch DC volts` | Holds a steady level. Each channel starts at 0 V. |
| `SIGNAL ch SINE [low=0] high= period=` | Makes a sine. |
| `SIGNAL ch PULSE [low=0] high= period= [width=] [rise=0] [fall=]` | Makes pulses. `width` is at half height, and is half the period if left out. `rise` and `fall` are from 10% to 90%, and `fall` defaults to `rise`. A whole edge takes a quarter longer, and both have to fit. |
| `SIGNAL ch POINTS 0:0V 1ms:2V 3ms:0V` | Draws straight lines through up to 100 points. The last time is the period. |
| `NOISE ch volts` | Adds noise with this peak. |
| `GLITCH ch every= width= height=` | Adds `height` for `width`, once at a random place in each `every`. |
| `GLITCH ch OFF` | Stops the glitches. |

### Setting up the scope
| Command | What it does |
|-|-|
| `INTERVAL time` | Sets the time between samples, from 1 ns to 1 ms. It starts at 10 us. Under 4 us, the signals run in slow motion. |
| `RANGE ch volts [center=0]` | Reads from `center - volts` to `center + volts`, in 2,000 *steps*. It starts at 5 V, where a step is 5 mV. |
| `INPUT ch 1M`, `INPUT ch 50` | Connects the 1 MΩ or the 50 Ω input. The 50 Ω input disconnects itself if it's [overloaded](#overloads). |
| `INPUT ch` | Returns `1M`, `50` or `disconnected`. |
| `SETTINGS` | Returns the interval and the ranges. |

While an acquisition runs, a new setting or another `ARM` gets `ERR busy`. The signals can still be changed.

### Acquiring
Each `ARM` returns an id. Its capture has `before` samples, the trigger's own, and `after` more, up to 100,000 in all.

| Command | What it does |
|-|-|
| `ARM NOW before= after=` | Captures without waiting for an event. |
| `ARM EDGE ch RISING level= before= after=` | Waits for an edge, which may also be `FALLING`. |
| `ARM WIDTH ch POSITIVE level= [longer=] [shorter=] before= after=` | Waits for a pulse of some width, which may also be `NEGATIVE`. Give one limit or both. |
| `ARM RUNT ch POSITIVE level= full= before= after=` | Waits for a pulse that reaches `level` and never `full`. It may also be `NEGATIVE`. |
| `STATUS id` | Returns `filling`, `waiting`, `triggered`, `done …`, `aborted requested` or `aborted overload`. |
| `SEGMENTS id` | Returns `count= of= times=…` at any stage. Those are how many segments are whole, how many were asked for, and each whole one's trigger, in seconds after the first one's. |
| `ABORT id` | Stops the acquisition if it's still running, and returns its status. Whole segments are kept, and any that are still filling are dropped. |

`EDGE`, `WIDTH` and `RUNT` take three more options:

| Option | What it does |
|-|-|
| `hysteresis=0` | Keeps noise from firing the trigger. Make it twice the noise's peak. |
| `segments=1` | Captures up to 1,000 events, with up to 100,000 samples among them. |
| `holdoff=0` | Passes over an event that would fire less than this long after the latest trigger. |

### Reading a capture
| Command | What it does |
|-|-|
| `FETCH id ch [segment=] [from=] [to=]` | Returns `from= count= interval= samples=…`. A clipped sample is `over` or `under`, and one from a disconnected input is `off`. |
| `MEASURE id ch kind [segment=] [from=] [to=]` | Returns the `MIN`, `MAX`, `MEAN`, `RISE`, `FALL` or `FREQUENCY`. |

`segment` counts from 1. `from` and `to` choose a *window* of the capture. They count samples from the trigger, which is 0, and include both ends.

Here `ch` may also be `1-2`, which is channel 1 minus channel 2, or `2-1`, which is the reverse. You can read either *difference* from any capture, as in `MEASURE id 1-2 RISE`, without asking for it before you arm.

## When a measurement is refused
A measurement that can't be trusted gets `INVALID` and one of these reasons. A signal's *swing* is the distance between its two levels, which are its *base* and its *top*.

| Reason | What it means |
|-|-|
| `clipped`, `disconnected` | The measurement depends on a sample that's `over`, `under` or `off`. |
| `too_small` | The signal spans under 20 steps, so a time or a frequency needs a narrower range. If it has tall, narrow pulses, see [flat lines](#flat-lines). |
| `no_edges` | The window lacks a whole edge, or a whole cycle for a frequency. A spike can hide one. |
| `unresolved` | The signal is noise, or needs a shorter interval. A time needs two samples on the edge, and a frequency needs six in each cycle and 50 across them all. |
| `noisy` | The edge turns back by over 5% (and in a difference, by two steps or more), or leaps to a level that doesn't last. Or spikes spoil the edges that are needed. |
| `irregular` | The cycles differ from their mean by over 5% and a sample, or one of them gets to 75% and not to 90%. Or only part of the edge would be timed, as with [tall pulses](#tall-pulses), [large overshoot](#overshoot) and some [pulses that go both ways](#pulses-that-go-both-ways). |

## The fine print

### Ids
Ids are positive whole numbers under 2^53. Each run of the server starts them at a random place, and they go up by one. The last 16 acquisitions to end are kept, and this run's older ids get `ERR expired`.

An id from an earlier run gets `ERR unknown`, however soon the restart came and whatever the clock says. The limit is chance: the odds that a run gives out a particular old id again are one in 2^52 for each `ARM`, or under one in four billion after a million of them.

### Triggers
A signal is *at rest* when it's short of `level` by more than `hysteresis`. An edge is the first sample at or past `level` after a rest. A pulse runs from there to the last such sample before the next rest, and that rest is where a width or runt trigger fires.

Even with `before=0`, a trigger needs one sample to see the input at rest. After `waiting`, no event that you make from rest is missed, unless it falls between samples or in a holdoff.

A pulse's width is a count of its samples, so it can be one off. A width that equals `longer` or `shorter` doesn't count.

A pulse has reached `full` once a sample is at or past what a voltage of exactly `full` would read on the channel's range. So a runt that reads the same as `full` is missed, and `ARM` gets `ERR conflict` if no reading could reach `level` and not `full`. A peak that falls between two samples isn't seen, so a pulse that's only at `full` there can be called a runt.

### Segments
Each event triggers a segment, until there are as many as you asked for. A segment is a whole capture of both channels with its own `before` and `after`, so segments may overlap. They're all one acquisition, with one id. Its status is `waiting` while another segment can still trigger, then `triggered`, and `done` once all are whole.

An event that the holdoff passes over doesn't restart it. The holdoff and the `times` are exact, and in the signals' own time, whatever the slow motion.

A segment can be read as soon as it's whole. Until then it gets `ERR unfinished`, or `ERR aborted` once the acquisition is. A number that you didn't ask for gets `ERR argument`, and so does leaving `segment` out when you asked for several.

### Overloads
Beyond ±5 V, even between samples, the 50 Ω input disconnects until you connect it again with `INPUT`. A changed signal takes effect at the next sample. One that's replaced before then never reaches the input, so it can't overload it.

If the trigger's input disconnects before the last trigger, no more segments start. The status is `triggered` while those that have started run to their end with `off` samples. Then it's `aborted overload`, and they can all be read.

### Differences
A difference is taken sample by sample. It's only for reading, so it can't trigger. The channels may be on different ranges. Their difference isn't rounded again, and may lie outside both ranges, or beyond 100 V. For a time or a frequency, its step is the larger of the two channels' steps in that capture.

A difference has no number where either channel has none, so keep both within their ranges. Its `over` or `under` only says that a channel was clipped, and invalidates all six measurements, even `MIN` and `MAX`.

### Rise and fall times
`RISE` and `FALL` time the whole edge nearest the trigger, from 10% to 90% of the levels in the window. An edge is *whole* if the window goes on for three quarters of that time, both before it and after it.

The levels are where the signal dwells, or else its extremes, so let the window show an edge settle if it pauses, rings or creeps. That has these limits:
- A heavy droop can count as part of an edge, and slow undershoot can be refused.
- A clock that rings too long to dwell anywhere is timed between its extremes, and can read over twice its edge's time.
- A signal of three levels may be timed over one step or both, unless it's made of [pulses that go both ways](#pulses-that-go-both-ways). So may an edge whose pause the window ends in.

A time can be off by about a sample, so put ten or more on an edge that matters. One with only two can read over a third long.

### Frequencies
`FREQUENCY` averages all whole cycles, from one rising edge to the next. Those edges only have to show from 10% to 90%. It passes over pulses that reach under 75% of the tallest, and that includes any whose peaks fall between samples.

Eight samples a cycle are enough for a square wave or a sine, but a triangle's frequency can be refused with under 13. As on a real scope, a signal that's far too fast for the interval can alias to a slower one, which isn't detected.

### Noise
Noise alone isn't timed in a window of 50 samples or more. A shorter window is still timed, though noise there can happen to look like a whole edge, or make part of one look whole.

An edge with heavy noise is timed too, and the noise can even give a jump a time. Noise lengthens the time of a signal that doesn't dwell, since it widens the extremes. A sine's grows by about 15% with noise of 7% of its swing.

### Spikes
Spikes are left out of times and frequencies, though `MIN`, `MAX` and `MEAN` count every sample. A *spike* leaves the signal, up or down and by any height, for at most a quarter of the width of the signal's pulses. An edge that one lands on is passed over for the next nearest.

That rule has these limits, and a spike that's outside them can give a wrong time or frequency with `OK`:
- **Width.** A pulse's width is the longest that the window shows the signal both high and low without a break, at levels two thirds of its swing apart. With a few cycles in the window, a spike may last about a tenth of a square wave's period, a sixteenth of a sine's or a twentieth of a triangle's. Anything longer counts as signal, as do spikes that crowd together, and any at all beside pulses of under four samples.
- **Height.** A spike of under a third of the swing can pass for noise.
- **Disguise.** A spike that joins an edge without breaking its climb looks like part of it, or like overshoot. One that the window cuts off looks like an edge, unless it goes beyond the rest of the signal by over 1% of the swing, noise aside.
- **Crests.** If a window shows little more than a cycle of a sine, a spike near the widest allowed can shorten a time by a few percent.

### Flat lines
Pulses on a *flat* line are the signal, however narrow. A line is flat if it spans under 20 steps. Otherwise it's a signal itself, so narrow pulses on it count as spikes, and `FREQUENCY` can be that of the line's shifts.

A line that slopes or ripples can count as a signal before it gets to 20 steps. That has been seen from 16 steps of clean ripple, and now and then from 13 with noise. Tall, narrow pulses on such a line then get a refusal, even `too_small`, or the ripple's own frequency with `OK`.

A script can make the line flat in two ways:
- Before you arm, choose a wider `RANGE`, on which the line spans well under 13 steps and the pulses still span 20 or more. For example, 95 mV of ripple is 19 steps on the 5 V range, and under 10 on the 10 V range. This works for times and for `FREQUENCY`.
- Use `from` and `to` to show just one pulse, with a piece of the line that's short enough to be flat. This gives `RISE` and `FALL` for any real pulse that's as brief as a spike.

### Overshoot
An edge that runs into overshoot of up to the swing at an even pace is timed, as far as the level, if the overshoot settles.

An edge that runs on past either level by more than the swing, noise aside, is `INVALID irregular`. That's so even if it settles, since samples can't always tell such overshoot from a narrow pulse on a line whose level shifts. This rule doesn't touch `FREQUENCY`.

### Tall pulses
A pulse is *tall* if, for most of its width, it stays above the top or below the base by over a tenth of the swing, noise aside. That width is the time between its edges. Only part of each edge is between the levels, so if the edge that would be timed begins or ends a tall pulse, the reply is `INVALID irregular`. Use `from` and `to` to show that pulse alone. Where the window cuts a pulse off, the part that it shows is judged, so cut-off overshoot may be refused.

A pulse that isn't tall is timed between the levels, so its time is off by as much as its height differs from theirs.

Beside a pulse of over twice their height, the other pulses' top can be taken for the base, or their base for the top. That's noticed and refused if the window shows one of them whole, between gaps that pass that level by over a tenth of the swing. Gaps that are as brief as a spike, or that together last under a quarter of that pulse, pass for spikes or overshoot, and the edge is then timed from that level.

### Pulses that go both ways
Pulses may go both ways from a line, as in the difference of a clock and a late one. If the line idles for over half the window, the levels are that line and the tips of the pulses that go one way. Those are the taller ones, or either if they're about equal. The others are used if they have flat tips and the window lacks an edge or a cycle of the first. `FREQUENCY` is that of the pulses that go one way. An edge that goes straight through the line from tip to tip is `INVALID irregular`.

Light noise doesn't change this, and nor does a shift in the line of up to 5% of the pulses' height, since its level is taken from beside the edge. But a line that moves by 20 steps or more between the pulses, and not under them, is a signal itself, even if that's under 5% of their height. Pulses that are brief beside it are spikes.

## What's proved
The compiler proves these for every input.

- **Captures.** An id gives only what was armed under it: for each segment, exactly the samples asked for around its own trigger. They were taken one after another since the `ARM`, and each is its channel's signal at its own moment, or `off`. No sample is skipped or misses the running acquisition, and the interval and ranges can't change meanwhile. A window holds exactly the positions asked for, with its capture's interval and its channel's step.
- **Differences.** Each number in a difference is exactly one channel's reading minus the other's, at the same moment of the same segment. There's a number just where both channels have one, and `off` just where either is `off`. Its step is the larger of that capture's two. What's said below of measurements holds for a difference too.
- **Segments.** From the first event that had enough before it to the last trigger, each event triggers exactly one segment, in order, unless it's within the holdoff of a trigger. Nothing else triggers one. That includes any event that begins from rest once the status is `waiting`, however soon. A segment is counted and can be read just when it's whole, and its time is exactly the samples since the first trigger, times the interval. A whole segment stays the same until its id expires, through an `ABORT` or an overload. One of several is only given by its number.
- **Too early or too late.** A run never reuses an id, and an id is unknown just when this run didn't give it. `ABORT` stops only its id's acquisition, and an id gives no segment that isn't whole. `filling`, `waiting`, `triggered`, `done` and `aborted overload` are each true of the samples so far. An id expires just when 16 later ones have ended. `ARM` is refused just when the scope is busy or the trigger couldn't work.
- **Triggers.** Each fires just when it's described above to, on the samples of the channel that you chose. A pulse whose voltage was at or past `full` at any of its samples is never a runt, on any range. A clipped sample is always on the same side of `level`, its hysteresis and `full` as its voltage. So is any other, unless the voltage is within half a step of that threshold. Nothing is proved of what a trigger misses between samples.
- **Clipping.** A channel's sample is marked clipped just when its voltage is out of range, and is otherwise right to half a step. No measurement succeeds with a clipped or disconnected sample in its window, except a channel's minimum with one that's `over`, or its maximum with one that's `under`.
- **Voltages.** `MIN` and `MAX` are exactly the window's lowest and highest readings, and `MEAN` is their mean to half a microvolt. They're refused only if a sample's voltage is needed and isn't known.
- **Times.** A rise or fall time is that of one passage from 10% to 90% of two levels in the window. It has at least two samples on it, and the window goes on for three quarters of its time on both sides. A time is positive, and a frequency's period is from five samples to the window's length. Both are scaled by the capture's interval. It isn't proved that either is your signal's, and not that of noise, a spike or part of an edge. Finding the levels, choosing the edge and counting the cycles are only tested.
- **Overload.** The 50 Ω input disconnects just when the worst case from one sample to the next is beyond ±5 V. That case adds up the shape's highest or lowest level there, any glitch there and the later sample's noise. So unless the shape is a sine, it's never left connected through a nanosecond beyond ±5 V, noise aside. A signal that you replace before the next sample isn't checked. A signal whose levels, noise and glitches can't add up to over 5 V is never disconnected. Sampling never reconnects the input, and nor does changing a signal, a range or the interval.
- **No panics.** The shared scope's own code can't panic, short of 2^52 ids, a 64-bit counter or 292 years running out. No measurement can panic or hang.

## What's only tested
- Tests check that the levels, the edge and the period are the signal's own, and that a clean signal isn't refused a time or a frequency. That includes leaving out spikes and noise, which is tried on drawn windows of five waveforms, down to 20 steps, with spikes of up to four samples.
- They check that a tall pulse's edge is refused, and that overshoot that settles is only refused if it's more than the swing. Tall pulses are drawn with many heights and widths, either way up, and cut off at each sample. Strobes are drawn on lines that shift, with three shapes of edge.
- They check that a difference is refused under 20 steps, that two channels' noise isn't timed, and that their rounding doesn't keep a small, clean difference from being timed. Spikes and tall pulses in a difference are tried on one example each. Which of `over` and `under` a clipped difference reads is only tested too.
- They check that pulses that go both ways are timed from their line. Those are drawn with many heights and widths, three shapes of edge, noise and a shift in the line.
- They check that a restart brings different ids.
- The proofs take a signal's voltage as they find it. So the signals' shapes, noise and glitches are only tested, and so is the pace of sampling, and that a sine has no peak between two samples but its crest or its trough.
- Tests run the whole server, with several clients at once. That covers parsing commands, handing each to the scope or to a measurement, making the change that it asks for, and wording replies.

The scope is also compared with a plain model, on every kind of trigger, both channels and their differences, segments, holdoffs, clipping and overloads.
