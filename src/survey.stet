// Maps several destinations at once.
import addr { Addr }
import tasks
import ./planner { Limits, next_round, next_scout_probe }
import ./pacing { Pacer, Pacing }
import ./prober { extend }
import ./route_map { RouteMap }
import ./stopping { StoppingTable }
import ./trace { Trace }

pub type Count = Size where it >= 1, "has to be at least 1"

pub data Settings {
  stopping: StoppingTable,
  limits: Limits,
  timeout: Duration,
  patience: Duration,
  parallel: Count,
}

fn map_route(destination: Addr, settings: Settings) -> RouteMap {
  var trace = Trace(destination)
  while next_scout_probe(trace, settings.limits) is some(probe) {
    extend(edit trace, [probe], settings.timeout)
  }

  while next_round(trace, settings.stopping, settings.limits, 1) is some(round) {
    extend(edit trace, round.probes, settings.timeout)
  }

  route_map.draw(trace, settings.stopping, settings.limits)
}

// Returns a map for each destination, in their order.
pub fn map_routes(destinations: Set<Addr>, settings: Settings) -> List<RouteMap> {
  with Pacing = Pacer(settings.patience) {
    tasks.map(destinations.keys(), max_tasks: settings.parallel, destination => {
      map_route(destination, settings)
    })
  }
}
