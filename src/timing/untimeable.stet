// Why a trace gets no time or frequency.

// - too_small: the signal spans too few of the converter's steps.
// - unresolved: it changes too much from one sample to the next, or there are too few to time it.
// - no_edges: it lacks a whole edge, or for a period, a whole cycle.
// - noisy: the edge turns back on its way, or spikes spoil the edges.
// - irregular: the cycles differ in length, or the edge goes well beyond the levels.
pub type Untimeable = too_small | unresolved | no_edges | noisy | irregular
