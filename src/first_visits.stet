// Keeps a router's probes to flows that are on their first visit to it. A flow that's back at a
// router always takes the branch that led it back, so it would use up the table's row without
// looking for others.
import ./leads { Leads, SearchHop, count_by_hop }
import ./overview { Overview }
import ./probe { Hop }
import ./trace { Point }

pub type FirstVisits { overview: read Overview, ways: Map<Point, List<Hop>> }

// Returns the hops at which the known ways from the source reach each point, with the nearest
// first. If a point was seen before any of them reaches it, that shows a way too.
fn ways_to_points(overview: Overview) -> Map<Point, List<Hop>> {
  var ways = Map<Point, List<Hop>>(), reached = Set.of([Point { router: none }])
  for hop in 1..=overview.limits.max_hops {
    reached = Set.of(reached.keys().flat_map(point => overview.points_past(point)))
    if overview.points_at.get(hop) is some(points) {
      reached.extend(points.filter(point => not ways.has(point)))
    }

    for point in reached { ways.get_or_insert(point, []).push(hop) }
  }

  ways
}

pub fn FirstVisits.new(overview: Overview) -> FirstVisits {
  FirstVisits { overview, ways: ways_to_points(overview) }
}

// Returns the hops at which a flow is taken to be on its first visit, with the nearest first. One
// that's past the router's nearest way could have come around a loop. So a longer way only explains
// it if no loop is known.
fn FirstVisits.explained_hops(self, router: Point) -> [Hop] {
  ways = @ways[router]
  has_loop = ways.size > 1 and @overview.reachable_from(@overview.points_past(router)).has(router)
  if has_loop { ways[..1] } else { ways }
}

pub fn FirstVisits.leads_to(self, router: Point) -> Leads {
  trace = @overview.trace
  explained = @explained_hops(router)
  nearest = explained[0]

  // A check's flows need more than a longer way to explain them. They come in bulk, before anything
  // could have shown a loop.
  sightings = @overview.sightings[router].filter(seen => {
    trace.answer_at(seen.flow, nearest) is not none
      or (explained.has(seen.hop) and not trace.check_flows.has(seen.flow))
  })

  // A router has replied, so only the limit on flows ends the search for it.
  allowance = @overview.limits.max_flows
  var search_hops = count_by_hop(@overview.sightings[router]).filter_map((hop, times_seen) => {
    if explained.has(hop) { SearchHop { hop, times_seen, allowance } } else { none }
  })

  // It may only have been seen on later visits. Its nearest way still says where to look for it.
  if search_hops.is_empty() {
    search_hops.push(SearchHop { hop: nearest, times_seen: 0, allowance })
  }

  Leads { sightings, search_hops }
}
