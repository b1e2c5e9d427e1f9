// Decides which probes to send next, from the answers so far.
//
// A flow is only ever extended at an end of the hops that it was probed at, and steering always
// takes new flows. So no flow is probed past a router by accident, and each fork gets exactly the
// probes that the table asks for.
import addr { Addr }
import graph
import ./limits { Limits }
import ./probe { Flow, Hop, Probe }
import ./stopping { StoppingTable, Tally }
import ./trace { Point, Trace }

pub const scout_flow: Flow = 0

// The scout is one flow that's followed from the first hop to its end, before any fork is
// explored. Returns none once it has ended.
pub fn next_scout_probe(trace: Trace, limits: Limits) -> Probe? {
  var routers = Set<Addr>(), silent_hops = 0
  for hop in 1..=limits.max_hops {
    answer = trace.answer_at(scout_flow, hop) else return trace.probe(scout_flow, hop)
    match answer {
      :reply(router) => {
        if router == trace.destination or not routers.add(router) { return none }
        silent_hops = 0
      }
      :silence => silent_hops += 1
    }

    if silent_hops >= limits.max_silent { return none }
  }

  none
}

// Returns probes at `hop` for flows that haven't been used yet.
pub fn new_flows(trace: Trace, hop: Hop, count: Size) -> List<Probe> {
  claim result.size == min(count, trace.max_probes - trace.answers.size + 1)

  first = (trace.answers.map((probe, _) => probe.flow).max() else scout_flow) + 1
  List.filled_by(trace.worth_planning(count), index => trace.probe(first + index, hop))
}

fn points_past(point: Point, tallies: Map<Point, Tally>) -> List<Point> {
  tally = tallies.get(point) else return []
  var points = tally.branches.map(router => Point { router })
  if tally.has_silence {
    points.push(Point { ..point, silent_hops: point.silent_hops + 1 })
  }

  points
}

fn nearest_hop(sightings: [Probe]) -> Hop {
  sightings.map(seen => seen.hop).min() else panic("a point is only known once it's seen")
}

// Returns the hops at which the known ways from the source reach each point, with the nearest
// first. If a point was seen before any of them reaches it, that shows a way too.
fn ways_to_points(
  sightings: Map<Point, List<Probe>>,
  tallies: Map<Point, Tally>,
  limits: Limits,
) -> Map<Point, List<Hop>> {
  first_seen = sightings.keys().group_by(point => nearest_hop(sightings[point]))
  var ways = Map<Point, List<Hop>>(), reached = Set.of([Point { router: none }])
  for hop in 1..=limits.max_hops {
    reached = Set.of(reached.keys().flat_map(point => points_past(point, tallies)))
    if first_seen.get(hop) is some(points) {
      reached.extend(points.filter(point => not ways.has(point)))
    }

    for point in reached { ways.get_or_insert(point, []).push(hop) }
  }

  ways
}

fn is_in_loop(point: Point, tallies: Map<Point, Tally>) -> Bool {
  graph.reachable(points_past(point, tallies), next => points_past(next, tallies)).has(point)
}

// Returns the hops at which new flows are expected to meet a long silence: those of any that's
// known to last more than a hop, and all that are past one that was given up.
fn shadowed_hops(sightings: Map<Point, List<Probe>>, limits: Limits) -> Set<Hop> {
  var hops = Set<Hop>()
  for point, probes in sightings {
    if point.silent_hops > 1 {
      for seen in probes { hops.extend([seen.hop - 1, seen.hop]) }
    }

    if point.silent_hops >= limits.max_silent {
      for hop in nearest_hop(probes) + 1..=limits.max_hops { hops.add(hop) }
    }
  }

  hops
}

// The next probe back along a flow that has met nothing but silence, at this many hops.
data PutOff { probe: Probe, silent_hops: Int }
data Backward { now: List<Probe>, later: List<PutOff> }

// Steering can run into silence, or into a router that its fork's probes missed. Such a flow is
// followed backward until it joins the map. Each silent hop of that is a round that has to wait for
// a calm, so flows that are likely to have far to go are put off, to go together.
fn backward_probes(trace: Trace, tallies: Map<Point, Tally>, shadowed: Set<Hop>) -> Backward {
  connected = graph.reachable([Point { router: none }], point => points_past(point, tallies))
  var now = List<Probe>(), later = List<PutOff>(), before_stray: Probe? = none
  for probe, answer in trace.answers {
    if probe.hop == 1 or trace.answer_at(probe.flow, probe.hop - 1) is not none { continue }
    earlier = trace.probe(probe.flow, probe.hop - 1)
    if answer is :reply(router) {
      if not connected.has(Point { router }) { before_stray = earlier }
      continue
    }

    var last_hop = probe.hop
    while trace.answer_at(probe.flow, last_hop + 1) is some(:silence) { last_hop += 1 }
    if shadowed.has(last_hop) and trace.answer_at(probe.flow, last_hop + 1) is none {
      later.push(PutOff { probe: earlier, silent_hops: last_hop - probe.hop + 1 })
    } else {
      now.push(earlier)
    }
  }

  // Only the latest stray is followed. A second one could add a probe to a finished fork without
  // adding a branch.
  if now.is_empty() and before_stray is some(probe) { now.push(probe) }
  Backward { now, later }
}

// Where a point's next probes can come from.
data Leads {
  nearest_hop: Hop,        // where it has been seen
  sightings: List<Probe>,  // These flows may be probed on.
  counts: Map<Hop, Int>,   // the hops where it may be steered for, and how often it was seen there
}

fn Leads.new(sightings: [Probe]) -> Leads {
  var counts = Map<Hop, Int>()
  for seen in sightings { counts.increment(seen.hop) }
  Leads { nearest_hop: nearest_hop(sightings), sightings, counts }
}

// A flow that's back at a router always takes the branch that led it back, so it would use up the
// table's row without looking for others. Any flow that was started past the router's nearest way
// could be one, if there's a loop. So it's only kept where a longer way explains it and no loop is
// known. A check's flows never are: they come in bulk, before anything could have shown a loop.
fn Leads.keep_first_visits(edit self, trace: Trace, ways: [Hop], has_loop: Bool) {
  nearest = ways[0]
  explained = if has_loop { ways[..1] } else { ways }
  @sightings.retain(seen => {
    trace.answer_at(seen.flow, nearest) is not none
      or (explained.has(seen.hop) and not trace.check_flows.has(seen.flow))
  })

  @counts.retain((hop, _) => explained.has(hop))
  if @counts.is_empty() { @counts[nearest] = 1 }
}

// What can be done for a point that needs more probes.
data Need {
  point: Point,
  nearest_hop: Hop,
  onward: List<Probe>,  // These take flows that were seen at the point one hop further.
  steering: Steering?,
}

// A flow that was put off waits for the end, unless it may be in a silence that's searched for.
fn PutOff.is_due(self, needs: [Need]) -> Bool {
  needs.is_empty()
    or needs.any(need => need.steering is not none and need.point.silent_hops >= @silent_hops)
}

// Returns each flow's first probe, by its hop and in order. A new flow has the highest label so
// far.
fn starts_by_hop(trace: Trace) -> Map<Hop, List<Probe>> {
  var starts = Map<Hop, List<Probe>>(), unused = scout_flow
  for probe, _ in trace.answers {
    if probe.flow < unused { continue }
    starts.get_or_insert(probe.hop, []).push(probe)
    unused = probe.flow + 1
  }

  starts
}

// Returns how many more of the flows that are started at a hop may miss the silence, before its
// search ends there. A slow router can leave a silence that no flow ever meets again.
fn misses_left(trace: Trace, silence: Point, starts: [Probe], stopping: StoppingTable) -> Int {
  met = starts.find_last_where(probe => trace.point_at(probe, trace.answers[probe]) == silence)
  misses = if met is some(at) { starts.size - at - 1 } else { starts.size }
  stopping.rows[stopping.rows.size - 1] - misses
}

// New flows to try at a hop, in the hope that `missing` of them reach the point. At most
// `allowance` may be started for its sake.
data Steering { hop: Hop, missing: Size, likely_cost: Size, allowance: Int }

// Steers at the hop where the point was seen most often, of those where it's still searched for.
fn plan_steering(
  leads: Leads,
  missing: Size,
  flows_at: Map<Hop, Int>,
  limits: Limits,
  allowance_at: fn(Hop) -> Int,
) -> Steering? {
  counts = leads.counts.filter((hop, _) => {
    hop < limits.max_hops and flows_at[hop] < limits.max_flows and allowance_at(hop) > 0
  })

  best = try counts.entry_list().min_by(entry => (-entry.value, entry.key))
  wanted = min(missing, limits.max_flows)
  Steering {
    hop: best.key,
    missing: wanted,
    likely_cost: wanted * flows_at[best.key] / best.value,
    allowance: allowance_at(best.key),
  }
}

fn plan_need(
  trace: Trace,
  point: Point,
  leads: Leads,
  tally: Tally,
  wanted: Size,
  flows_at: Map<Hop, Int>,
  limits: Limits,
  allowance_at: fn(Hop) -> Int,
) -> Need? {
  var onward = List<Probe>()
  for seen in leads.sightings {
    if onward.size == wanted { break }
    if seen.hop >= limits.max_hops or tally.flows.has(seen.flow) { continue }
    onward.push(trace.probe(seen.flow, seen.hop + 1))
  }

  missing = trace.worth_planning(wanted - onward.size)
  steering = if missing > 0 {
    plan_steering(leads, missing, flows_at, limits, allowance_at)
  } else {
    none
  }

  if onward.is_empty() and steering is none { return none }
  Need { point, nearest_hop: leads.nearest_hop, onward, steering }
}

// The points at one hop share their new flows. Asking for half of what a rare point is likely to
// cost finds it in a few rounds, and seldom overshoots. But a round that meets silence is slow, so
// in its shadow the first should be enough, for any point that flows can miss.
fn flows_wanted(plans: [Steering], is_shadowed: Bool) -> Int {
  asked = plans.map(plan => {
    if is_shadowed and plan.likely_cost > plan.missing {
      plan.likely_cost * 3
    } else {
      plan.likely_cost / 2
    }
  })

  max(asked.max() else 0, plans.sum(plan => plan.missing))
}

fn steering_probes(
  trace: Trace,
  needs: [Need],
  shadowed: Set<Hop>,
  flows_at: Map<Hop, Int>,
  limits: Limits,
) -> List<Probe> {
  plans = needs.filter_map(need => need.steering)
  hop = plans.map(plan => plan.hop).min() else return []
  here = plans.filter(plan => plan.hop == hop)

  // Any of the flows can miss every point, so a point has no say in those past its allowance.
  count = Set.of(here.map(plan => plan.allowance)).map(allowance => {
    searching = here.filter(plan => plan.allowance >= allowance)
    min(allowance, flows_wanted(searching, shadowed.has(hop)))
  })

  room = max(limits.max_flows - flows_at[hop], 0)  // The round's other probes may have filled it.
  new_flows(trace, hop, min(count.max() else 0, room))
}

// Probes that can be sent together. Nothing is left to do for the points before `frontier`, unless
// a later answer reopens one.
pub data Round { frontier: Hop, probes: List<Probe> }

// Works on the nearest points that need probes, and leaves out those before `first_hop`. A router
// is one fork, at however many hops it's seen, so a loop is only explored once around. Returns none
// when the map is finished.
pub fn next_round(trace: Trace, stopping: StoppingTable, limits: Limits, first_hop: Hop) -> Round? {
  var sightings = Map<Point, List<Probe>>(), flows_at = Map<Hop, Int>()
  for hop in 1..=limits.max_hops { flows_at[hop] = 0 }
  for probe, answer in trace.answers {
    if probe.hop < first_hop { continue }
    flows_at.increment(probe.hop)
    if trace.point_at(probe, answer) is some(point) {
      sightings.get_or_insert(point, []).push(probe)
    }
  }

  tallies = trace.tallies()
  shadowed = shadowed_hops(sightings, limits)
  backward = backward_probes(trace, tallies, shadowed)
  if not backward.now.is_empty() { return Round { frontier: first_hop, probes: backward.now } }

  starts = starts_by_hop(trace)
  ways = ways_to_points(sightings, tallies, limits)
  unprobed = Tally {}
  var needs = sightings.filter_map((point, probes) => {
    if point.router == trace.destination or point.silent_hops >= limits.max_silent { return none }
    tally = tallies.get(point) else unprobed
    wanted = stopping.probes_wanted(tally)
    if wanted == 0 { return none }
    var leads = Leads(probes)
    if point.silent_hops == 0 {
      has_loop = ways[point].size > 1 and is_in_loop(point, tallies)
      leads.keep_first_visits(trace, ways[point], has_loop)
    }

    plan_need(trace, point, leads, tally, wanted, flows_at, limits, hop => {
      if point.silent_hops == 0 { return limits.max_flows }
      misses_left(trace, point, starts.get(hop) else [], stopping)
    })
  })

  nearest = needs.map(need => need.nearest_hop).min()
  needs.retain(need => need.nearest_hop == nearest)
  due = backward.later.filter_map(flow => if flow.is_due(needs) { flow.probe } else { none })
  if not due.is_empty() { return Round { frontier: first_hop, probes: due } }

  frontier = try nearest
  onward = needs.flat_map(need => need.onward)
  for probe in onward { flows_at.increment(probe.hop) }
  Round { frontier, probes: onward + steering_probes(trace, needs, shadowed, flows_at, limits) }
}
