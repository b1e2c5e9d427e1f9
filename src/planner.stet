// Decides which probes to send next, from the answers so far.
//
// A flow is only ever extended at an end of the hops that it was probed at, and steering always
// takes new flows. So no flow is probed past a router by accident, and each fork gets exactly the
// probes that the table asks for.
import addr { Addr }
import ./backward { PutOff, backward_probes }
import ./limits { Limits }
import ./overview { Overview, nearest_hop }
import ./probe { Flow, Hop, Probe }
import ./stopping { StoppingTable, Tally }
import ./trace { Point, Trace }

pub const scout_flow: Flow = 0

// The scout is one flow that's followed from the first hop to its end, before any fork is
// explored. Returns none once it has ended.
pub fn next_scout_probe(trace: Trace, limits: Limits) -> Probe? {
  var routers = Set<Addr>(), silent_hops = 0
  for hop in 1..=limits.max_hops {
    answer = trace.answer_at(scout_flow, hop) else return trace.probe(scout_flow, hop)
    match answer {
      :reply(router) => {
        if router == trace.destination or not routers.add(router) { return none }
        silent_hops = 0
      }
      :silence => silent_hops += 1
    }

    if silent_hops >= limits.max_silent { return none }
  }

  none
}

// Returns probes at `hop` for flows that haven't been used yet.
pub fn new_flows(trace: Trace, hop: Hop, count: Size) -> List<Probe> {
  claim result.size == min(count, trace.max_probes - trace.answers.size + 1)

  first = (trace.answers.map((probe, _) => probe.flow).max() else scout_flow) + 1
  List.filled_by(trace.worth_planning(count), index => trace.probe(first + index, hop))
}

// Returns the hops at which the known ways from the source reach each point, with the nearest
// first. If a point was seen before any of them reaches it, that shows a way too.
fn ways_to_points(overview: Overview) -> Map<Point, List<Hop>> {
  first_seen = overview.sightings.keys().group_by(point => nearest_hop(overview.sightings[point]))
  var ways = Map<Point, List<Hop>>(), reached = Set.of([Point { router: none }])
  for hop in 1..=overview.limits.max_hops {
    reached = Set.of(reached.keys().flat_map(point => overview.points_past(point)))
    if first_seen.get(hop) is some(points) {
      reached.extend(points.filter(point => not ways.has(point)))
    }

    for point in reached { ways.get_or_insert(point, []).push(hop) }
  }

  ways
}

fn is_in_loop(overview: Overview, point: Point) -> Bool {
  overview.reachable_from(overview.points_past(point)).has(point)
}

// Where a point's next probes can come from.
data Leads {
  nearest_hop: Hop,        // where it has been seen
  sightings: List<Probe>,  // These flows may be probed on.
  counts: Map<Hop, Int>,   // the hops where it may be steered for, and how often it was seen there
}

fn Leads.new(sightings: [Probe]) -> Leads {
  var counts = Map<Hop, Int>()
  for seen in sightings { counts.increment(seen.hop) }
  Leads { nearest_hop: nearest_hop(sightings), sightings, counts }
}

// A flow that's back at a router always takes the branch that led it back, so it would use up the
// table's row without looking for others. Any flow that was started past the router's nearest way
// could be one, if there's a loop. So it's only kept where a longer way explains it and no loop is
// known. A check's flows never are: they come in bulk, before anything could have shown a loop.
fn Leads.keep_first_visits(edit self, trace: Trace, ways: [Hop], has_loop: Bool) {
  nearest = ways[0]
  explained = if has_loop { ways[..1] } else { ways }
  @sightings.retain(seen => {
    trace.answer_at(seen.flow, nearest) is not none
      or (explained.has(seen.hop) and not trace.check_flows.has(seen.flow))
  })

  @counts.retain((hop, _) => explained.has(hop))
  if @counts.is_empty() { @counts[nearest] = 1 }
}

// What can be done for a point that needs more probes.
data Need {
  point: Point,
  nearest_hop: Hop,
  onward: List<Probe>,  // These take flows that were seen at the point one hop further.
  steering: Steering?,
}

// A flow that was put off waits for the end, unless it may be in a silence that's searched for.
fn is_due(flow: PutOff, needs: [Need]) -> Bool {
  needs.is_empty()
    or needs.any(need => need.steering is not none and need.point.silent_hops >= flow.silent_hops)
}

// Returns each flow's first probe, by its hop and in order. A new flow has the highest label so
// far.
fn starts_by_hop(trace: Trace) -> Map<Hop, List<Probe>> {
  var starts = Map<Hop, List<Probe>>(), unused = scout_flow
  for probe, _ in trace.answers {
    if probe.flow < unused { continue }
    starts.get_or_insert(probe.hop, []).push(probe)
    unused = probe.flow + 1
  }

  starts
}

// Returns how many more of the flows that are started at a hop may miss the silence, before its
// search ends there. A slow router can leave a silence that no flow ever meets again.
fn misses_left(trace: Trace, silence: Point, starts: [Probe], stopping: StoppingTable) -> Int {
  met = starts.find_last_where(probe => trace.point_at(probe, trace.answers[probe]) == silence)
  misses = if met is some(at) { starts.size - at - 1 } else { starts.size }
  stopping.rows[stopping.rows.size - 1] - misses
}

// New flows to try at a hop, in the hope that `missing` of them reach the point. At most
// `allowance` may be started for its sake.
data Steering { hop: Hop, missing: Size, likely_cost: Size, allowance: Int }

// Steers at the hop where the point was seen most often, of those where it's still searched for.
fn plan_steering(
  overview: Overview,
  leads: Leads,
  missing: Size,
  allowance_at: fn(Hop) -> Int,
) -> Steering? {
  limits = overview.limits
  counts = leads.counts.filter((hop, _) => {
    hop < limits.max_hops and overview.flows_at[hop] < limits.max_flows and allowance_at(hop) > 0
  })

  best = try counts.entry_list().min_by(entry => (-entry.value, entry.key))
  wanted = min(missing, limits.max_flows)
  Steering {
    hop: best.key,
    missing: wanted,
    likely_cost: wanted * overview.flows_at[best.key] / best.value,
    allowance: allowance_at(best.key),
  }
}

fn plan_need(
  overview: Overview,
  point: Point,
  leads: Leads,
  wanted: Size,
  allowance_at: fn(Hop) -> Int,
) -> Need? {
  tally = overview.tallies.get(point)
  var onward = List<Probe>()
  for seen in leads.sightings {
    if onward.size == wanted { break }
    if seen.hop >= overview.limits.max_hops or tally?.flows.has(seen.flow) == true { continue }
    onward.push(overview.trace.probe(seen.flow, seen.hop + 1))
  }

  missing = overview.trace.worth_planning(wanted - onward.size)
  steering = if missing > 0 { plan_steering(overview, leads, missing, allowance_at) } else { none }

  if onward.is_empty() and steering is none { return none }
  Need { point, nearest_hop: leads.nearest_hop, onward, steering }
}

// The points at one hop share their new flows. Asking for half of what a rare point is likely to
// cost finds it in a few rounds, and seldom overshoots. But a round that meets silence is slow, so
// in its shadow the first should be enough, for any point that flows can miss.
fn flows_wanted(plans: [Steering], is_shadowed: Bool) -> Int {
  asked = plans.map(plan => {
    if is_shadowed and plan.likely_cost > plan.missing {
      plan.likely_cost * 3
    } else {
      plan.likely_cost / 2
    }
  })

  max(asked.max() else 0, plans.sum(plan => plan.missing))
}

// `onward` are the round's other probes, which count toward the limit on flows too.
fn steering_probes(overview: Overview, needs: [Need], onward: [Probe]) -> List<Probe> {
  plans = needs.filter_map(need => need.steering)
  hop = plans.map(plan => plan.hop).min() else return []
  here = plans.filter(plan => plan.hop == hop)

  // Any of the flows can miss every point, so a point has no say in those past its allowance.
  count = Set.of(here.map(plan => plan.allowance)).map(allowance => {
    searching = here.filter(plan => plan.allowance >= allowance)
    min(allowance, flows_wanted(searching, overview.shadowed.has(hop)))
  })

  flows = overview.flows_at[hop] + onward.count(probe => probe.hop == hop)
  room = max(overview.limits.max_flows - flows, 0)
  new_flows(overview.trace, hop, min(count.max() else 0, room))
}

// Probes that can be sent together. Nothing is left to do for the points before `frontier`, unless
// a later answer reopens one.
pub data Round { frontier: Hop, probes: List<Probe> }

// Works on the nearest points that need probes, and leaves out those before `first_hop`. A router
// is one fork, at however many hops it's seen, so a loop is only explored once around. Returns none
// when the map is finished.
pub fn next_round(trace: Trace, stopping: StoppingTable, limits: Limits, first_hop: Hop) -> Round? {
  overview = Overview(trace, limits, first_hop)
  backward = backward_probes(overview)
  if not backward.now.is_empty() { return Round { frontier: first_hop, probes: backward.now } }

  starts = starts_by_hop(trace)
  ways = ways_to_points(overview)
  unprobed = Tally {}
  var needs = overview.sightings.filter_map((point, probes) => {
    if point.router == trace.destination or point.silent_hops >= limits.max_silent { return none }
    wanted = stopping.probes_wanted(overview.tallies.get(point) else unprobed)
    if wanted == 0 { return none }
    var leads = Leads(probes)
    if point.silent_hops == 0 {
      has_loop = ways[point].size > 1 and is_in_loop(overview, point)
      leads.keep_first_visits(trace, ways[point], has_loop)
    }

    plan_need(overview, point, leads, wanted, hop => {
      if point.silent_hops == 0 { return limits.max_flows }
      misses_left(trace, point, starts.get(hop) else [], stopping)
    })
  })

  nearest = needs.map(need => need.nearest_hop).min()
  needs.retain(need => need.nearest_hop == nearest)
  due = backward.later.filter_map(flow => if is_due(flow, needs) { flow.probe } else { none })
  if not due.is_empty() { return Round { frontier: first_hop, probes: due } }

  frontier = try nearest
  onward = needs.flat_map(need => need.onward)
  Round { frontier, probes: onward + steering_probes(overview, needs, onward) }
}
