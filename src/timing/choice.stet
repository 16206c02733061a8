// Chooses the edge to time. All positions here are counted in samples.
import ../memory { max_samples }
import ./edges { Edge }
import ./overrun { runs_into_spike }
import ./spoiled { is_clear, unspoiled }
import ./untimeable { Untimeable }
import ./wave { Wave }

pub fn nearest_whole_edge(wave: Wave, near: Int) -> Edge fails Untimeable {
  proved require -max_samples <= near <= max_samples
  claim never panics
  claim if succeeds { wave.has_edge(result) and wave.is_whole(result) }

  whole = wave.own_edges().filter(each => wave.is_whole(each))
  if whole.is_empty() { fail Untimeable.no_edges }
  prove every each in whole { wave.has_edge(each) and wave.is_whole(each) }

  // Unless the levels are flat, a spike beside an edge may be hiding the peak that it climbs to.
  edges = unspoiled(wave, whole).filter(each => wave.levels.are_flat or is_clear(wave, each))
  prove every each in edges { whole.has(each) }
  nearest(wave, edges, near) else fail Untimeable.noisy
}

// An edge that runs into a spike comes last.
fn nearest(wave: Wave, edges: [Edge], near: Int) -> Edge? {
  proved require -max_samples <= near <= max_samples and every edge in edges { wave.has_edge(edge) }
  claim if result is some(edge) { edges.has(edge) }

  edges.min_by(each => (runs_into_spike(wave, each), max(each.start - near, near - each.end)))
}
