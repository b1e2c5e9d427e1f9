// Maps several destinations at once, sharing early hops and routers' paces between them.
import addr { Addr }
import tasks
import ./atlas { Approach, Atlas, Sharing, find_approaches }
import ./planner { Limits, new_flows, next_round, next_scout_probe }
import ./pacing { Pacer, Pacing }
import ./prober { Interrupted, extend }
import ./route_map { RouteMap }
import ./stopping { StoppingTable }
import ./trace { Trace }

pub type Count = Int where it >= 1

pub data Settings {
  stopping: StoppingTable,
  limits: Limits,
  timeout: Duration,
  patience: Duration,
  parallel: Count,
  reuses_hops: Bool,
}

// Returns the farthest known gate that this destination's flows all go through too. To rule out
// another router there, it sends as many flows as the table asks of a fork with one branch.
fn confirm_approach(edit trace: Trace, settings: Settings) -> Approach? {
  candidates = atlas.wait_for_approaches(trace) else fail Interrupted {}
  flows = settings.stopping.rows[0]
  if flows > settings.limits.max_flows { return none }
  for approach in take candidates {
    if not approach.fits(trace) { continue }
    extend(edit trace, new_flows(trace, approach.gate.hop, flows - 1), settings.timeout)
    if approach.fits(trace) { return approach }
  }

  none
}

fn map_route(destination: Addr, settings: Settings) -> RouteMap {
  var trace = Trace(destination)
  while next_scout_probe(trace, settings.limits) is some(probe) {
    extend(edit trace, [probe], settings.timeout)
  }

  var reused = if settings.reuses_hops { confirm_approach(edit trace, settings) } else { none }
  var published = reused?.gate.hop else 1
  loop {
    // If a later answer contradicts the reused hops, they are mapped after all.
    if reused is some(approach) and not approach.fits(trace) { reused = none }
    round = next_round(trace, settings.stopping, settings.limits, reused?.gate.hop else 1)
    frontier = round?.frontier else settings.limits.max_hops
    if settings.reuses_hops and (frontier > published or round is none) {
      Sharing.publish(destination, frontier, find_approaches(trace, reused, published, frontier))
      published = frontier
    }

    extend(edit trace, round?.probes else break, settings.timeout)
  }

  route_map.draw(trace, settings.stopping, settings.limits, reused?.gate)
}

// Returns a map for each destination, in their order.
pub fn map_routes(destinations: Set<Addr>, settings: Settings) -> List<RouteMap> {
  with Pacing = Pacer(settings.patience), Sharing = Atlas() {
    tasks.map(destinations.keys(), max_tasks: settings.parallel, destination => {
      map_route(destination, settings)
    })
  }
}
