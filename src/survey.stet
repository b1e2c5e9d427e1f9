// Maps several destinations at once, sharing early hops and routers' paces between them, and
// then tests their flows if that was asked for.
import addr { Addr }
import tasks
import ./atlas { Approach, Atlas, Sharing, find_approaches }
import ./calm { Calm, CalmWatch }
import ./diagnosis { Diagnosis }
import ./limits { Limits }
import ./pacing { Pacer, Pacing }
import ./planner { new_flows, next_round, next_scout_probe }
import ./probe { Hop, Network }
import ./prober { Interrupted, extend }
import ./route_map { RouteMap }
import ./stopping { StoppingTable }
import ./tester { FlowCount, test_flows }
import ./trace { Count, Trace }

pub data Settings {
  stopping: StoppingTable,
  limits: Limits,
  timeout: Duration,
  patience: Duration,
  parallel: Count,
  reuses_hops: Bool,
  max_probes: Count = Int.max_value(),  // for each destination's map
  tested_flows: FlowCount? = none,
}

// How many flows have to meet the gate's router before its hops are reused, and how many were sent.
data Check { needed: Size, sent: Size }

fn check_of(approach: Approach, trace: Trace, stopping: StoppingTable) -> Check {
  Check {
    needed: stopping.check_size(Sharing.width_of(approach, trace)),
    sent: trace.answers.count((probe, _) => probe.hop == approach.gate.hop),
  }
}

// Says that neither this destination's answers so far nor the owner's contradict the reused hops.
fn holds(approach: Approach, trace: Trace) -> Bool {
  claim if result { approach.fits(trace) }

  approach.fits(trace) and Sharing.stands(approach.gate)
}

// Sends the flows that the check still needs, and says whether the hops may be reused.
fn passes_check(edit trace: Trace, approach: Approach, settings: Settings) -> Bool {
  check = check_of(approach, trace, settings.stopping)
  if check.needed > settings.limits.max_flows or not holds(approach, trace) { return false }
  probes = new_flows(trace, approach.gate.hop, check.needed - check.sent)
  for probe in probes { trace.check_flows.add(probe.flow) }
  extend(edit trace, probes, settings.timeout)
  not trace.stopped_early and holds(approach, trace)
}

// Returns the farthest known gate that this destination's flows all go through too.
fn confirm_approach(edit trace: Trace, settings: Settings) -> Approach? {
  candidates = atlas.wait_for_approaches(trace) else fail Interrupted {}
  for approach in take candidates {
    if passes_check(edit trace, approach, settings) { return approach }
  }

  none
}

// A map that reuses hops keeps its trace, since their check may have to grow.
data Reuse { approach: Approach, trace: Trace }
data Explored { map: RouteMap, reuse: Reuse? }

spec fn Explored.keeps_to(self, max_probes: Int) -> Bool {
  @map.probes <= max_probes and (@reuse is not some(reuse) or reuse.trace.max_probes == max_probes)
}

// Probes until nothing is left to do or the probes run out, and publishes the gates that are past
// the hop `published`.
fn explore(
  take trace: Trace,
  take reused: Approach?,
  take published: Hop,
  settings: Settings,
) -> Explored {
  claim if succeeds { result.keeps_to(old trace.max_probes) }

  loop {
    // If a later answer contradicts the reused hops, they are mapped after all.
    if reused is some(approach) and not holds(approach, trace) { reused = none }
    round = next_round(trace, settings.stopping, settings.limits, reused?.gate.hop else 1)
    frontier = round?.frontier else settings.limits.max_hops
    probes = if trace.stopped_early { none } else { round?.probes }
    if settings.reuses_hops and (frontier > published or probes is none) {
      // A map that stops early has no gates past its frontier, but mustn't be waited for there.
      done_before = if probes is none { settings.limits.max_hops } else { frontier }
      Sharing.publish(trace, done_before, find_approaches(trace, reused, published, frontier))
      published = frontier
    } else if settings.reuses_hops {
      Sharing.note_answers(trace)
    }

    extend(edit trace, probes else break, settings.timeout)
  }

  map = route_map.draw(trace, settings.stopping, settings.limits, reused?.gate)
  Explored {
    map,
    reuse: if take reused is some(approach) { Reuse { approach, trace } } else { none },
  }
}

fn scout_and_explore(destination: Addr, settings: Settings) -> Explored {
  claim if succeeds { result.keeps_to(settings.max_probes) }

  var trace = Trace(destination, settings.max_probes)
  while not trace.stopped_early and next_scout_probe(trace, settings.limits) is some(probe) {
    extend(edit trace, [probe], settings.timeout)
  }

  reused = if settings.reuses_hops { confirm_approach(edit trace, settings) } else { none }
  explore(trace, reused, reused?.gate.hop else 1, settings)
}

// Says whether the reused hops' gate has fallen, or they have turned out to be too wide for the
// check that they got.
fn Explored.is_in_doubt(self, stopping: StoppingTable) -> Bool {
  reuse = @reuse else return false
  check = check_of(reuse.approach, reuse.trace, stopping)
  check.sent < check.needed or not Sharing.stands(reuse.approach.gate)
}

fn finish_check(reuse: Reuse, settings: Settings) -> Explored {
  claim if succeeds { result.keeps_to(reuse.trace.max_probes) }

  var trace = reuse.trace
  reused = if passes_check(edit trace, reuse.approach, settings) { reuse.approach } else { none }
  explore(trace, reused, settings.limits.max_hops, settings)
}

// Returns a map for each destination, in their order.
fn map_routes(destinations: Set<Addr>, settings: Settings) -> List<RouteMap> {
  claim never uses Network except [extend]
  claim if succeeds {
    every map in result { map.probes <= settings.max_probes }
  }

  with Sharing = Atlas() {
    var routes = tasks.map(destinations.keys(), max_tasks: settings.parallel, destination => {
      scout_and_explore(destination, settings)
    })

    // An owner can get other answers in its early hops, or at their gate, after they've been
    // reused.
    while routes.any(route => route.is_in_doubt(settings.stopping)) {
      invariant every route in routes { route.keeps_to(settings.max_probes) }

      tasks.each(edit routes, max_tasks: settings.parallel, (_, route) => {
        if route.reuse is some(reuse) and route.is_in_doubt(settings.stopping) {
          route = finish_check(reuse, settings)
        }
      })
    }

    var maps = List<RouteMap>()
    for route in take routes { maps.push(take route.map) }
    maps
  }
}

pub data Finding { map: RouteMap, diagnosis: Diagnosis? = none }

// Returns what was found for each destination, in their order. The tests wait for the last map, so
// they can't take a reply that it needs. They keep the Pacer and the CalmWatch, which know who
// rations and when the last reply came.
pub fn investigate(destinations: Set<Addr>, settings: Settings) -> List<Finding> {
  claim before test_flows(_, _, _, _) { map_routes returned _ }

  with Pacing = Pacer(settings.patience), Calm = CalmWatch(settings.patience) {
    var findings = List<Finding>()
    for map in take map_routes(destinations, settings) { findings.push(Finding { map }) }
    if settings.tested_flows is some(count) {
      tasks.each(edit findings, max_tasks: settings.parallel, (_, finding) => {
        finding.diagnosis =
          test_flows(finding.map.destination, count, settings.limits, settings.timeout)
      })
    }

    findings
  }
}
