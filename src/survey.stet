// Maps several destinations at once.
import addr { Addr }
import tasks
import ./planner { Limits, next_round, next_scout_probe }
import ./probe { Probe }
import ./prober { Timing }
import ./route_map { RouteMap }
import ./stopping { StoppingTable }
import ./trace { Trace }

pub type Count = Size where it >= 1, "has to be at least 1"

pub data Settings { stopping: StoppingTable, limits: Limits, timing: Timing, parallel: Count }

fn extend(edit trace: Trace, probes: [Probe], timing: Timing) {
  for (probe, answer) in prober.ask(probes, timing) { trace.record(probe, answer) }
}

fn map_route(destination: Addr, settings: Settings) -> RouteMap {
  var trace = Trace(destination)
  while next_scout_probe(trace, settings.limits) is some(probe) {
    extend(edit trace, [probe], settings.timing)
  }

  while next_round(trace, settings.stopping, settings.limits, 1) is some(round) {
    extend(edit trace, round.probes, settings.timing)
  }

  route_map.draw(trace, settings.stopping, settings.limits)
}

// Returns a map for each destination, in their order.
pub fn map_routes(destinations: Set<Addr>, settings: Settings) -> List<RouteMap> {
  tasks.map(destinations.keys(), max_tasks: settings.parallel, destination => {
    map_route(destination, settings)
  })
}
