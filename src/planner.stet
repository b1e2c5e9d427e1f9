// Decides which probes to send next, from the answers so far.
//
// A flow is only ever extended at an end of the hops that it was probed at, and steering always
// takes new flows. So no flow is probed past a router by accident, and each fork gets exactly the
// probes that the table asks for.
import addr { Addr }
import ./backward { PutOff, backward_probes }
import ./first_visits { FirstVisits }
import ./leads { Leads }
import ./limits { Limits }
import ./overview { Overview }
import ./probe { Flow, Hop, Probe }
import ./silence_search { SilenceSearch }
import ./stopping { StoppingTable }
import ./trace { Point, Trace }

pub const scout_flow: Flow = 0

// The scout is one flow that's followed from the first hop to its end, before any fork is
// explored. Returns none once it has ended.
pub fn next_scout_probe(trace: Trace, limits: Limits) -> Probe? {
  var routers = Set<Addr>(), silent_hops = 0
  for hop in 1..=limits.max_hops {
    answer = trace.answer_at(scout_flow, hop) else return trace.probe(scout_flow, hop)
    match answer {
      :reply(router) => {
        if router == trace.destination or not routers.add(router) { return none }
        silent_hops = 0
      }
      :silence => silent_hops += 1
    }

    if silent_hops >= limits.max_silent { return none }
  }

  none
}

// Returns probes at `hop` for flows that haven't been used yet.
pub fn new_flows(trace: Trace, hop: Hop, count: Size) -> List<Probe> {
  claim result.size == min(count, trace.max_probes - trace.answers.size + 1)

  first = (trace.answers.map((probe, _) => probe.flow).max() else scout_flow) + 1
  List.filled_by(trace.worth_planning(count), index => trace.probe(first + index, hop))
}

// New flows to try at a hop, in the hope that `missing` of them reach the point. At most
// `allowance` may be started for its sake.
data Steering { hop: Hop, missing: Size, likely_cost: Size, allowance: Int }

// Steers at the hop where the point was seen most often, of those that the limits leave open.
fn plan_steering(overview: Overview, leads: Leads, missing: Size) -> Steering? {
  limits = overview.limits
  open = leads.search_hops.filter(search => {
    search.hop < limits.max_hops and overview.flows_at[search.hop] < limits.max_flows
  })

  best = try open.min_by(search => (-search.times_seen, search.hop))
  wanted = min(missing, limits.max_flows)

  // A point that has yet to be seen at the hop is taken to be as rare as one that was seen once.
  likely_cost = wanted * overview.flows_at[best.hop] / max(best.times_seen, 1)
  Steering { hop: best.hop, missing: wanted, likely_cost, allowance: best.allowance }
}

// What can be done for a point that needs more probes.
data Need {
  point: Point,
  onward: List<Probe>,  // These take flows that were seen at the point one hop further.
  steering: Steering?,
}

fn plan_need(overview: Overview, point: Point, leads: Leads, wanted: Size) -> Need? {
  var onward = List<Probe>()
  tally = overview.tally_of(point)
  for seen in leads.sightings {
    if onward.size == wanted { break }
    if seen.hop >= overview.limits.max_hops or tally.flows.has(seen.flow) { continue }
    onward.push(overview.trace.probe(seen.flow, seen.hop + 1))
  }

  missing = overview.trace.worth_planning(wanted - onward.size)
  steering = if missing > 0 { plan_steering(overview, leads, missing) } else { none }
  if onward.is_empty() and steering is none { return none }
  Need { point, onward, steering }
}

// Returns the nearest hop whose points have any needs, and those needs.
fn nearest_needs(overview: Overview, stopping: StoppingTable) -> (Hop?, List<Need>) {
  routers = FirstVisits(overview)
  silences = SilenceSearch(overview, stopping)
  for hop in overview.points_at.keys().sorted() {
    needs = overview.points_at[hop].filter_map(point => {
      if overview.is_end(point) { return none }
      wanted = stopping.probes_wanted(overview.tally_of(point))
      if wanted == 0 { return none }
      leads = if point.silent_hops == 0 {
        routers.leads_to(point)
      } else {
        silences.leads_to(point)
      }

      plan_need(overview, point, leads, wanted)
    })

    if not needs.is_empty() { return (hop, needs) }
  }

  (none, [])
}

// A flow that was put off waits for the end, unless it may be in a silence that's searched for.
fn is_due(flow: PutOff, needs: [Need]) -> Bool {
  needs.is_empty()
    or needs.any(need => need.steering is not none and need.point.silent_hops >= flow.silent_hops)
}

// The points at one hop share their new flows. Asking for half of what a rare point is likely to
// cost finds it in a few rounds, and seldom overshoots. But a round that meets silence is slow, so
// in its shadow the first should be enough, for any point that flows can miss.
fn flows_wanted(plans: [Steering], is_shadowed: Bool) -> Int {
  asked = plans.map(plan => {
    if is_shadowed and plan.likely_cost > plan.missing {
      plan.likely_cost * 3
    } else {
      plan.likely_cost / 2
    }
  })

  max(asked.max() else 0, plans.sum(plan => plan.missing))
}

// `onward` are the round's other probes, which count toward the limit on flows too.
fn steering_probes(overview: Overview, needs: [Need], onward: [Probe]) -> List<Probe> {
  plans = needs.filter_map(need => need.steering)
  hop = plans.map(plan => plan.hop).min() else return []
  here = plans.filter(plan => plan.hop == hop)

  // Any of the flows can miss every point, so a point has no say in those past its allowance.
  count = Set.of(here.map(plan => plan.allowance)).map(allowance => {
    searching = here.filter(plan => plan.allowance >= allowance)
    min(allowance, flows_wanted(searching, overview.shadowed.has(hop)))
  })

  flows = overview.flows_at[hop] + onward.count(probe => probe.hop == hop)
  room = max(overview.limits.max_flows - flows, 0)
  new_flows(overview.trace, hop, min(count.max() else 0, room))
}

// Probes that can be sent together. Nothing is left to do for the points before `frontier`, unless
// a later answer reopens one.
pub data Round { frontier: Hop, probes: List<Probe> }

// Works on the nearest points that need probes, and leaves out those before `first_hop`. A router
// is one fork, at however many hops it's seen, so a loop is only explored once around. Returns none
// when the map is finished.
pub fn next_round(trace: Trace, stopping: StoppingTable, limits: Limits, first_hop: Hop) -> Round? {
  overview = Overview(trace, limits, first_hop)
  backward = backward_probes(overview)
  if not backward.now.is_empty() { return Round { frontier: first_hop, probes: backward.now } }

  (nearest, needs) = nearest_needs(overview, stopping)
  due = backward.later.filter_map(flow => if is_due(flow, needs) { flow.probe } else { none })
  if not due.is_empty() { return Round { frontier: first_hop, probes: due } }

  frontier = try nearest
  onward = needs.flat_map(need => need.onward)
  Round { frontier, probes: onward + steering_probes(overview, needs, onward) }
}
