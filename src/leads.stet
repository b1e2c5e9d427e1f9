// Where a point's next probes can come from. Routers and silences have their own rules for that, in
// first_visits.stet and silence_search.stet.
import ./probe { Hop, Probe }

// A hop where new flows may be started to look for the point. At most `allowance` may be started
// for its sake.
pub data SearchHop { hop: Hop, times_seen: Int, allowance: Int }

pub data Leads {
  sightings: List<Probe>,  // These flows may be probed on.
  search_hops: List<SearchHop>,
}

pub fn count_by_hop(sightings: [Probe]) -> Map<Hop, Int> {
  var counts = Map<Hop, Int>()
  for seen in sightings { counts.increment(seen.hop) }
  counts
}
