# Reviews

## 2027-01-07, at 58e85fc
I ran the built server, and found four bugs, all in times and frequencies. A single channel has them too, though the first two are easiest to meet in a difference. Each input starts on a fresh server, and reads once the acquisition is done.

These went right:
- `FETCH`, `MIN`, `MAX` and `MEAN` of a difference against exact subtraction, on 300 drawn pairs of ranges and centers, clipped or not. `FETCH` also in 1,000 segments, through an overload and on 100,000 samples.
- Odd spellings and numbers, the 20-step boundary, an expired id, an id from before a restart, an overlong line, 20 callers arming at once and 40 reading at once. Timing 100,000 samples took under 30 ms.
- Noise alone, which wasn't timed in 96,000 tries on windows of 50 to 150 samples.
- 7,000 small, clean differences of sines, triangles and clocks, and 9,000 with a glitch, apart from bugs 3 and 4. A few of under 50 steps were timed 17% to 30% off.

### Bug 1: a sliver of a clean edge is timed, and reads 180 times too fast
Two clocks, one of them late and 20 mV lower:

    INTERVAL 1ns
    SIGNAL 1 POINTS 0:0 500ns:3.3 10us:3.3 10500ns:0 20us:0
    SIGNAL 2 POINTS 0:0 3us:0 3500ns:3.28 13us:3.28 13500ns:0 20us:0
    ARM EDGE 1 RISING level=1.5 before=25000 after=25000
    MEASURE id 1-2 RISE

- **Right:** about 400 ns, or `INVALID`. The difference is 3 us pulses of +3.3 V and -3.28 V, and each of its edges takes 400 ns. With 3.3 in place of 3.28, the reply is 400 ns. Rule 8 forbids the time of part of an edge. If the pulses count as spikes, what's left spans 4 steps, which is `too_small`.
- **Got:** `OK 0.0000000022`, and the same for `FALL`. With a delay of 2 us, `2-1` gives that too, as does the same shape on channel 1 alone.

### Bug 2: with pulses both ways, the noise between them is timed
Two equal clocks, one of them late, with noise of 0.3% of their height:

    INTERVAL 5ns
    SIGNAL 1 POINTS 0:0 100ns:3.3 2us:3.3 2100ns:0 4us:0
    SIGNAL 2 POINTS 0:0 300ns:0 400ns:3.3 2300ns:3.3 2400ns:0 4us:0
    NOISE 1 10mV
    NOISE 2 10mV
    ARM EDGE 1 RISING level=1.5 hysteresis=0.2 before=2000 after=2000
    MEASURE id 1-2 RISE
    MEASURE id 1-2 FALL
    MEASURE id 1-2 FREQUENCY

- **Right:** 80 ns, 80 ns and 250 kHz, which all 500 captures gave without the noise. README.md says that pulses on a flat line are the signal, and that noise is `unresolved`.
- **Got:** in 500 captures, about 20 of the 1,000 times were `OK` with 13 to 18 ns, most often `OK 0.000000013`. No edge of the signal is that fast. Nearly all other times were `INVALID`, mostly `unresolved`, and 499 frequencies were too, mostly `irregular`. It depends on the noise, so repeat the `ARM` a few hundred times.

### Bug 3: on a small triangle, a brief spike is timed in place of the signal
A 1 MHz triangle of 24 steps, with a spike of 40 ns every 3 us:

    INTERVAL 10ns
    SIGNAL 1 POINTS 0:0 500ns:0.12 1us:0
    SIGNAL 2 POINTS 0:0 480ns:0 480ns:-0.2 520ns:-0.2 520ns:0 3us:0
    ARM EDGE 2 FALLING level=-0.1 before=50 after=550
    MEASURE id 1-2 FREQUENCY

- **Right:** `OK 1000000`, or `INVALID`, by rule 9. The triangle is over 20 steps, the window has six cycles, and the spike is under a twentieth of the period and over a third of the swing. With both ranges at 1 V, the reply is `OK 1000000`.
- **Got:** `OK 333333`.

A time goes wrong too. With `SIGNAL 2 POINTS 0:0 1360ns:0 1360ns:0.12 1400ns:0.12 1400ns:0 6us:0` and `ARM EDGE 2 RISING level=0.06 before=250 after=250`, the `RISE` of `1-2` should be about 400 ns, and is `OK 0.0000000385417`. I saw wrong times on triangles of 20 to 26 steps, and none on those of 28 or more.

### Bug 4: a clean triangle of 10.5 samples a cycle has no frequency
    INTERVAL 20ns
    SIGNAL 1 POINTS 0:0 105ns:0.2 210ns:0
    ARM NOW before=0 after=300
    MEASURE id 1 FREQUENCY

- **Right:** about 4761905. Rule 7 says that it's measured, and README.md that ten samples a cycle are enough for a triangle. It spans 40 steps.
- **Got:** `INVALID irregular`, every time. So does a difference of 100 steps: `INTERVAL 10ns`, `SIGNAL 1 POINTS 0:0 52ns:0.717 105ns:0` and `SIGNAL 2 POINTS 0:0 52ns:0.217 105ns:0`. Ten and eleven samples a cycle are measured.

### For the owner to decide
README.md or NOTES.md allows each of these, but a script gets no warning. The first three are likelier now that there are differences.

- **Should huge overshoot be timed only as far as the level?** With `INTERVAL 1ns`, `SIGNAL 1 PULSE high=3.3 period=4us rise=40ns` and `SIGNAL 2 PULSE high=3.2 period=4us rise=80ns`, `1-2` is a 0.1 V clock whose edges run on to about 1.7 V. Its `RISE` is 2.3 ns.
- **Which edge does a signal of three levels have?** Take bug 2's input with channel 2 a quarter of a cycle late (`0:0 1us:0 1100ns:3.3 3us:3.3 3100ns:0 4us:0`), and noise of 20 mV. From one capture to the next, `RISE` is either 80 ns or 1.06 us.
- **Should a window that ends in an edge's pause be refused?** Take the ticket's case 4 with channel 2 at `0:2.5 300ns:2.5 400ns:1.5 1300ns:1.5 1400ns:2.5 2us:2.5`. The `RISE` of `1-2` is 360 ns, but 80 ns with `before=40 after=40`.
- **Should a `SIGNAL` that's replaced before the next sample overload the input?** With `INTERVAL 1ms` and `INPUT 1 50`, sending `SIGNAL 1 DC 50` and then `SIGNAL 1 DC 0` left it connected in 37 of 50 tries. NOTES.md says that a signal takes effect at the next sample, but also that an overload counts however brief it is.
- **The limits that were settled earlier still apply:**
  - A 99 kHz sine at `INTERVAL 10us` reads 990 Hz.
  - A 16 ns edge at `INTERVAL 10ns` reads up to 22 ns.
  - A 400 ns glitch on a 500 kHz clock gave 388 to 717 kHz, and up to 518 ns for an 80 ns edge.
  - A 3.3 V peak between two samples was called a runt of `full=3`.
  - Two channels' noise was timed in up to 1 in 900 windows of 8 to 20 samples.

## 2027-01-07, at f8d3fa7
A second review of the same code, which looked at triggers, the pace of sampling and uneven signals on one channel. I found two more bugs, numbered on from those above. Each input starts on a fresh server.

These went right:
- 28,000 drawn edge, width and runt triggers against a model of my own, with hysteresis, clipping, holdoffs and segments. Half of them fired, with the right samples and times, and the rest rightly didn't.
- Floats as a script prints them, the extremes of each number, a last line that's cut short, and both of README.md's scripts.
- 300 pipelined reads of 100,000 samples, 200 callers that stop reading, and the pace while 30 callers poll, which stayed within 0.3%.
- The two channels' noise and glitches are independent.
- 120,000 drawn pulses, sines, ramps, exponential and ringing edges, drooping pulses and bit patterns, and 18,000 captures cut by `from` and `to` in 12 ways each. Their wrong answers are among the questions below. Of 26,000 captures with a `GLITCH`, three had a frequency that was 4% to 6% off, and none had a time that was over 30% off.

### Bug 5: with `before=0`, an edge that comes after `waiting` is missed
The input has been at 0 V since the server started. Send each line once the one before is answered:

    INTERVAL 1ms
    ARM EDGE 1 RISING level=1V before=0 after=9
    STATUS id                                     (OK waiting)
    SIGNAL 1 DC 3.3
    STATUS id                                     (50 ms later)

- **Right:** `OK done …`. README.md says "Wait for `waiting` before you stimulate", and rule 4 that the trigger fires on the first event once it's ready. If the scope isn't ready, the first status shouldn't be `waiting`.
- **Got:** `OK waiting`, and still that 5 s later. It depends on timing, so repeat it with `ABORT id`, `SIGNAL 1 DC 0` and a pause of 5 ms in between. A Python script lost 134 of 200 edges, and 57 of 200 at `INTERVAL 500us`. It lost none with `before=1`, or at 100 us and under.

A count goes wrong with no warning too. With `before=0 after=2 segments=10`, I waited for `waiting`, made three 20 ms pulses with `SIGNAL`, and aborted. The status was `aborted requested`, which README.md's example takes to mean that none was missed, but `SEGMENTS` gave `count=2` in 20 of 30 tries.

### Bug 6: if a line's idle level shifts by 5%, a sliver of its pulses' edges is timed
Clean, active-low strobes on a line that idles at 3.3 V and 3.15 V by turns:

    INTERVAL 1ns
    SIGNAL 1 POINTS 0:3.3 4us:3.3 4100ns:0 4500ns:0 4600ns:3.15 9us:3.15 9100ns:0 9500ns:0 9600ns:3.3 10us:3.3
    ARM EDGE 1 RISING level=1.5 before=10000 after=10000
    MEASURE id 1 RISE

- **Right:** about 80 ns, or `INVALID`. Every edge takes 80 ns, and rule 8 forbids the time of part of one. The reply is about 80 ns with 3.25 in place of 3.15, or with `before=1000 after=1000`.
- **Got:** `OK 0.00000000371429` in every capture, and the same for `FALL`. `FREQUENCY` is `OK 100000` or `INVALID no_edges`, where the strobes come at 200 kHz.

It's like bug 1, but here the pulses all go one way, and what's left without them spans 30 steps, so `too_small` wouldn't cover it. README.md's limit on a spike that joins an edge could be stretched to allow it, though each strobe is 500 samples wide with a flat bottom. Drawn pulse trains did the same when one pulse in several was 20% taller, with gaps of 15% of the pulses' width.

### For the owner to decide
README.md allows each of these, or doesn't say.

- **Should a frequency pass over pulses that are under 75% of the tallest?** It does so with `OK`, though one between 75% and 90% makes it `irregular`. Both of these are at `INTERVAL 10ns`, with `ARM NOW before=0 after=1000` or longer:
  - A 1 MHz clock of 1.8 V whose every third pulse is 3.7 V reads 333333, and 1000000 if that pulse is 3.3 V. It's `POINTS 0:0 0:1.8 500ns:1.8 500ns:0 1us:0 1us:1.8 1500ns:1.8 1500ns:0 2us:0 2us:3.7 2500ns:3.7 2500ns:0 3us:0`.
  - `PULSE high=3.3 period=1005ns width=15ns rise=12ns` reads 497512 for 995 kHz with `after=3000`. Its pulses are all alike, but every other peak falls between samples. It has 100 samples a cycle, so README.md's warning about aliasing doesn't point to it.
- **Is a pulse's width its number of samples, or the time from its first to its last?** README.md says that a width that equals a limit doesn't count, and not that a width can be a sample off. With `PULSE high=2 period=1ms width=100us rise=32us`, `ARM WIDTH 1 POSITIVE level=1` fires for `longer=100us` and `longer=109us`, and not for `longer=95us shorter=105us`. The pulse's first and last samples are 100 us apart.
- **Should a drooping square wave's time depend on the window?** With `INTERVAL 10ns`, `POINTS 0:0 50ns:3.3 5us:2.65 5050ns:-0.65 10us:0` and a rising trigger at 1.5 V, `RISE` is 40 ns with 300 or 1,000 samples on each side, and `OK 0.00000103896` with 700.
- **Should a narrow pulse with a slow 6% undershoot be refused?** With `INTERVAL 5ns`, `POINTS 0:0 50ns:3.3 100ns:3.3 150ns:-0.2 2us:0 10us:0` and the same trigger with 1,000 samples on each side, `RISE` and `FALL` are `INVALID noisy`, though there's no noise and each edge has ten samples.
