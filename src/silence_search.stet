// Limits the search for more flows that meet a silence. A slow router can leave a silence that no
// flow ever meets again, so the search ends at a hop once the table's last row of flows have missed
// it there in a row.
import ./leads { Leads, SearchHop, count_by_hop }
import ./overview { Overview }
import ./probe { Flow, Hop, Probe }
import ./stopping { StoppingTable }
import ./trace { Point, Trace }

pub type SilenceSearch { overview: read Overview, starts: Map<Hop, List<Probe>>, max_misses: Size }

// Returns each flow's first probe, by its hop and in order. A new flow has the highest label so
// far.
fn starts_by_hop(trace: Trace) -> Map<Hop, List<Probe>> {
  var starts = Map<Hop, List<Probe>>(), unused: Flow = 0
  for probe, _ in trace.answers {
    if probe.flow < unused { continue }
    starts.get_or_insert(probe.hop, []).push(probe)
    unused = probe.flow + 1
  }

  starts
}

pub fn SilenceSearch.new(overview: Overview, stopping: StoppingTable) -> SilenceSearch {
  SilenceSearch {
    overview,
    starts: starts_by_hop(overview.trace),
    max_misses: stopping.rows[stopping.rows.size - 1],
  }
}

// Returns how many flows have been started at the hop since the last one that met the silence.
fn SilenceSearch.misses(self, silence: Point, hop: Hop) -> Int {
  trace = @overview.trace
  starts = @starts.get(hop) else return 0
  met = starts.find_last_where(probe => trace.point_at(probe, trace.answers[probe]) == silence)
  if met is some(at) { starts.size - at - 1 } else { starts.size }
}

pub fn SilenceSearch.leads_to(self, silence: Point) -> Leads {
  sightings = @overview.sightings[silence]
  search_hops = count_by_hop(sightings).filter_map((hop, times_seen) => {
    allowance = @max_misses - @misses(silence, hop)
    if allowance > 0 { SearchHop { hop, times_seen, allowance } } else { none }
  })

  Leads { sightings, search_hops }
}
