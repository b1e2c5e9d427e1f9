// Maps several destinations at once, sharing early hops and routers' paces between them, and
// then tests their flows if that was asked for.
import addr { Addr }
import tasks
import ./atlas { Approach, Atlas, Sharing }
import ./calm { Calm, CalmWatch }
import ./diagnosis { Diagnosis }
import ./pacing { Pacer, Pacing }
import ./planner { next_round, next_scout_probe }
import ./probe { Hop, Network }
import ./prober { extend }
import ./publisher { Publisher }
import ./reuse { find_reusable, is_contradicted, run_check, standing_of }
import ./route_map { RouteMap }
import ./settings { Settings }
import ./tester { test_flows }
import ./trace { Trace }

// A map that reuses hops keeps its trace, since their check may have to grow.
data Reuse { approach: Approach, trace: Trace }
data Explored { map: RouteMap, reuse: Reuse? }

spec fn Explored.keeps_to(self, max_probes: Int) -> Bool {
  @map.probes <= max_probes and (@reuse is not some(reuse) or reuse.trace.max_probes == max_probes)
}

fn first_own_hop(reused: Approach?) -> Hop { reused?.gate.hop else 1 }

// Probes until nothing is left to do or the probes run out.
fn explore(
  take trace: Trace,
  take reused: Approach?,
  take publisher: Publisher,
  settings: Settings,
) -> Explored {
  proved require if reused is some(approach) { approach.gate.is_met_by(trace) }
  claim if succeeds { result.keeps_to(old trace.max_probes) }

  loop {
    next = next_round(trace, settings.stopping, settings.limits, first_own_hop(reused))
    if next is some(round) and not trace.stopped_early {
      publisher.advance(trace, reused, round.frontier)
      extend(edit trace, round.probes, settings.timeout)
    } else {
      publisher.end(trace, reused, next?.frontier)
      break
    }

    // If a later answer contradicts the reused hops, they are mapped after all.
    if reused is some(approach) and is_contradicted(approach, trace) { reused = none }
  }

  map = route_map.draw(trace, settings.stopping, settings.limits, reused?.gate)
  Explored {
    map,
    reuse: if take reused is some(approach) { Reuse { approach, trace } } else { none },
  }
}

fn scout_and_explore(destination: Addr, settings: Settings) -> Explored {
  claim if succeeds { result.keeps_to(settings.max_probes) }

  var trace = Trace(destination, settings.max_probes)
  while not trace.stopped_early and next_scout_probe(trace, settings.limits) is some(probe) {
    extend(edit trace, [probe], settings.timeout)
  }

  if not settings.reuses_hops { return explore(trace, none, :nothing, settings) }
  reused = find_reusable(edit trace, settings)
  explore(trace, reused, :gates_past(first_own_hop(reused)), settings)
}

// Returns the map's reuse if the owners' later answers have left it unconfirmed.
fn Explored.unconfirmed_reuse(self, settings: Settings) -> read Reuse? {
  reuse = try @reuse
  if standing_of(reuse.approach, reuse.trace, settings) is :confirmed { none } else { reuse }
}

// Makes the check up to size, or else maps the reused hops after all.
fn revisit(reuse: Reuse, settings: Settings) -> Explored {
  claim if succeeds { result.keeps_to(reuse.trace.max_probes) }

  var trace = reuse.trace
  reused = if run_check(edit trace, reuse.approach, settings) { reuse.approach } else { none }
  explore(trace, reused, :answers, settings)
}

// Returns a map for each destination, in their order.
fn map_routes(destinations: Set<Addr>, settings: Settings) -> List<RouteMap> {
  claim never uses Network except [extend]
  claim if succeeds {
    every map in result { map.probes <= settings.max_probes }
  }

  with Sharing = Atlas() {
    var routes = tasks.map(destinations.keys(), max_tasks: settings.parallel, destination => {
      scout_and_explore(destination, settings)
    })

    // An owner can get other answers in its early hops, or at their gate, after they've been
    // reused.
    while routes.any(route => route.unconfirmed_reuse(settings) is not none) {
      invariant every route in routes { route.keeps_to(settings.max_probes) }

      tasks.each(edit routes, max_tasks: settings.parallel, (_, route) => {
        if route.unconfirmed_reuse(settings) is some(reuse) { route = revisit(reuse, settings) }
      })
    }

    var maps = List<RouteMap>()
    for route in take routes { maps.push(take route.map) }
    maps
  }
}

pub data Finding { map: RouteMap, diagnosis: Diagnosis? = none }

// Returns what was found for each destination, in their order. The tests wait for the last map, so
// they can't take a reply that it needs. They keep the Pacer and the CalmWatch, which know who
// rations and when the last reply came.
pub fn investigate(destinations: Set<Addr>, settings: Settings) -> List<Finding> {
  claim before test_flows(_, _, _, _) { map_routes returned _ }

  with Pacing = Pacer(settings.patience), Calm = CalmWatch(settings.patience) {
    var findings = List<Finding>()
    for map in take map_routes(destinations, settings) { findings.push(Finding { map }) }
    if settings.tested_flows is some(count) {
      tasks.each(edit findings, max_tasks: settings.parallel, (_, finding) => {
        finding.diagnosis =
          test_flows(finding.map.destination, count, settings.limits, settings.timeout)
      })
    }

    findings
  }
}
