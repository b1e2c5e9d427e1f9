// Runs a survey with a tap on the wire, and checks its maps and probes against what the tap saw.
// Nothing here uses the program's own bookkeeping.
import addr { Addr }
import tasks
import ./atlas { Gate }
import ./diagnosis { Diagnosis }
import ./helpers { true_answer, usual_limits, usual_table, way_lengths }
import ./limits { Limits }
import ./probe { Answer, Flow, Network, Probe }
import ./route_map { RouteMap, Router }
import ./settings { Settings }
import ./simulator { Budgets, ReplyBudgets, Simulator }
import ./sketch { Family, addresses_of }
import ./survey { investigate }
import ./topology { Topology }
import ./trace { Link }

pub fn usual_settings() -> Settings {
  Settings {
    stopping: usual_table(),
    limits: usual_limits,
    timeout: 250ms,
    patience: 1s,
    parallel: 8,
    reuses_hops: false,
  }
}

pub fn with_reuse() -> Settings { Settings { ..usual_settings(), reuses_hops: true } }

// The maps, and what a tap on the wire saw while they were made.
pub data Run {
  settings: Settings,
  maps: List<RouteMap>,
  diagnoses: List<Diagnosis>,
  wire: List<(Probe, Answer)>,
  time: Duration,
}

// On a real clock, every wait ends a little late.
data Lagging { simulator: Simulator, lag: Duration }

Lagging is Network {
  fn exchange(self, probe: Probe, timeout: Duration) -> Network.exchange {
    answer = @simulator.exchange(probe, timeout)
    if @lag > 0s and tasks.sleep(@lag) is not :woke { :canceled } else { answer }
  }
}

// The destinations are named as in a sketch.
pub fn run(
  topology: Topology,
  destinations: Str,
  settings: Settings = usual_settings(),
  family: Family = :v4,
  lag: Duration = 0s,
) -> Run {
  start = Clock.monotonic()
  with Budgets = ReplyBudgets() {
    with Network = Lagging { simulator: Simulator { topology }, lag } {
      earlier = Network.exchange.calls.size
      findings = investigate(Set.of(addresses_of(destinations, family)), settings)
      wire = Network.exchange.calls[earlier..].map(call => {
        some(:answered(answer)) = call.result else panic("nothing cancels these tests")
        (call.args.probe, answer)
      })

      Run {
        settings,
        maps: findings.map(finding => finding.map),
        diagnoses: findings.filter_map(finding => finding.diagnosis),
        wire,
        time: Clock.monotonic() - start,
      }
    }
  }
}

// One destination's last answer for each flow and hop, in the order of their first tries.
type LastAnswers = Map<(Flow, Int), Answer>

fn seen_by(done: Run, destination: Addr) -> LastAnswers {
  var seen = Map<(Flow, Int), Answer>()
  for (probe, answer) in done.wire {
    if probe.destination == destination { seen[(probe.flow, probe.hop)] = answer }
  }

  seen
}

fn check_links(map: RouteMap, seen: LastAnswers) {
  links = seen.filter_map(((flow, hop), answer) => {
    :reply(from) = answer else return none
    :reply(to) = try seen.get((flow, hop + 1)) else return none
    if from == map.destination or hop < (map.reused?.hop else 1) { return none }
    Link { from, to, flow, hop }
  })

  expect map.links.size == links.size and Set.of(map.links) == Set.of(links)
}

fn check_silences(map: RouteMap, seen: LastAnswers, limits: Limits) {
  // Each silent probe is one hop of one stretch, and so is each hop of each stretch.
  var silent = List<(Flow, Int)>()
  for silence in map.silences {
    stretch = silence.stretch
    for hop in stretch.first_hop..=stretch.last_hop { silent.push((stretch.flow, hop)) }
    expect seen.get((stretch.flow, stretch.first_hop - 1))
      == stretch.before.map(router => Answer.reply(router))
    expect seen.get((stretch.flow, stretch.last_hop + 1))
      == stretch.after.map(router => Answer.reply(router))

    // Silence is followed back to where it began, for as long as there are probes.
    expect stretch.before is not none or stretch.first_hop == 1 or map.stopped_early

    is_at_limit = stretch.last_hop == limits.max_hops
      or stretch.last_hop >= stretch.first_hop + limits.max_silent - 1
    expect (silence.end is :reply) == (stretch.after is not none)
    expect (silence.end is :given_up) == (stretch.after is none and is_at_limit)
  }

  first_hop = map.reused?.hop else 1
  expect silent.sorted()
    == seen.filter(((_, hop), answer) => hop >= first_hop and answer is :silence).keys().sorted()
}

fn check_status(router: Router, seen: LastAnswers, settings: Settings, stopped_early: Bool) {
  var flows = Set<Flow>(), next = Set<Answer>()
  for (flow, hop), answer in seen {
    if seen.get((flow, hop - 1)) != :reply(router.address) { continue }
    flows.add(flow)
    next.add(answer)
  }

  expect router.probes == flows.size
  rows = settings.stopping.rows
  limits = settings.limits
  if next.count(answer => answer is :reply(..)) > rows.size {
    expect router.status is :wider_than_table
  } else if next.has(:silence) {
    expect router.status is :has_silence
  } else if flows.size >= rows[max(next.size, 1) - 1] {
    expect router.status is :fully_explored and flows.size == rows[next.size - 1]
  } else if stopped_early {
    expect router.status == if router.hops.has(limits.max_hops) { :hop_limit } else { :probe_limit }
  } else {
    // Only a limit leaves a fork short of probes, and the usual ones leave room for any test's
    // forks.
    expect limits != usual_limits
    expect router.status == if router.hops.has(limits.max_hops) { :hop_limit } else { :flow_limit }

    // It's only searched for where flows aren't likely to have come around a loop.
    lengths = way_lengths(router.address, seen, limits.max_hops)
    explained = router.hops.filter(hop => lengths.has(hop))
    searched = if router.features.has(:in_loop) or explained.is_empty() {
      lengths.keys().sorted()[..1]
    } else {
      explained.map(hop => Int(hop))
    }

    expect searched.all(hop => {
      hop == limits.max_hops or seen.count(((_, other), _) => other == hop) >= limits.max_flows
    })
  }
}

fn owner_of(gate: Gate, done: Run) -> read RouteMap {
  done.maps.first_where(other => other.destination == gate.owner) else panic("no owner")
}

// Returns the answers at a hop by the end of the run: the map's own, and those of the maps that it
// reuses that hop from.
fn known_at(hop: Int, map: RouteMap, done: Run) -> Set<Answer> {
  own = Set.of(seen_by(done, map.destination).filter(((_, other), _) => other == hop).values())
  if map.reused is some(gate) and hop < gate.hop {
    own.union(known_at(hop, owner_of(gate, done), done))
  } else {
    own
  }
}

// Returns the routers that a reader finds in the reused hops, by turning to the map that's named.
// If that map's own flows went on to loop back past the gate, it may have learned of some too late.
fn reused_routers(map: RouteMap, done: Run) -> Set<Addr> {
  gate = map.reused else return Set()
  owner = owner_of(gate, done)
  early = owner.routers.filter(router => router.hops[0] < gate.hop)
  if early.any(router => router.hops.any(hop => hop >= gate.hop)) { return Set() }
  reused_routers(owner, done).union(Set.of(early.map(router => router.address)))
}

fn check_reuse(map: RouteMap, seen: LastAnswers, done: Run) {
  gate = map.reused else return

  // Leaving the hops out hides neither the destination nor a part of a loop.
  left_out = reused_routers(map, done)
  expect not left_out.has(map.destination)
  expect map.routers.all(router => not left_out.has(router.address))

  expect done.settings.reuses_hops
  at_gate = seen.filter(((_, hop), _) => hop == gate.hop).values()
  rows = done.settings.stopping.rows
  for hop in 1..gate.hop {
    expect at_gate.size >= (rows.get(known_at(hop, map, done).size - 1) else rows[rows.size - 1])
  }

  expect at_gate.all(answer => answer == :reply(gate.router))

  // By the end of the run, the owner has met that router there, and nothing else.
  owners_answers = seen_by(done, gate.owner).filter(((_, hop), _) => hop == gate.hop).values()
  expect gate.owner != map.destination and Set.of(owners_answers).keys() == [:reply(gate.router)]
}

fn check_limits(seen: LastAnswers, limits: Limits) {
  var sent = Set<(Flow, Int)>(), flows = Set<Flow>(), flows_at = Map<Int, Int>()
  for (flow, hop), _ in seen {
    expect hop <= limits.max_hops

    // A flow that's followed backward may turn out to have been silent for longer.
    if sent.has((flow, hop - 1)) {
      before = List.filled_by(limits.max_silent, back => seen.get((flow, hop - 1 - back)))
      expect before.any(answer => answer != :silence)
    }

    if flows.add(flow) { expect (flows_at.get(hop) else 0) < limits.max_flows }
    sent.add((flow, hop))
    flows_at.increment(hop)
  }
}

// Checks the spec's three rules, the reused hops and the limits.
pub fn audit(done: Run) {
  for map in done.maps {
    seen = seen_by(done, map.destination)
    expect map.probes == seen.size and seen.size <= done.settings.max_probes
    expect not map.stopped_early or seen.size == done.settings.max_probes
    check_links(map, seen)
    check_silences(map, seen, done.settings.limits)
    check_reuse(map, seen, done)
    check_limits(seen, done.settings.limits)
    for router in map.routers {
      if router.address == map.destination {
        expect router.status is :destination
      } else {
        check_status(router, seen, done.settings, map.stopped_early)
      }
    }
  }
}

// Checks that no router was mistaken for a silent one, and that only unanswered probes were
// repeated.
pub fn check_answers(done: Run, topology: Topology) {
  for probe, tries in done.wire.group_by(((probe, _)) => probe) {
    answer = tries[tries.size - 1].1
    expect answer == true_answer(topology, probe, done.settings.timeout)
    expect tries[..tries.size - 1].all(((_, earlier)) => earlier is :silence)
    expect answer is :reply(..) or tries.size >= 3
  }
}
