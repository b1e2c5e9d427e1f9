// Holds whole runs to a plain model of the rules for fates and verdicts.
import format { Flat }
import sim
import ./diagnosis { Group, Verdict }
import ./fate { Cause }
import ./helpers { true_answer }
import ./probe { Answer }
import ./ranges { Burst, HopDelay, RefillTime, SlowRefillTime, TightLimit }
import ./settings { Settings }
import ./sketch { Family, every_node, ip, network, random_sketch }
import ./topology { Topology }
import ./wire { Run, audit, run, with_reuse }

// Returns why a flow failed, or none if it arrived.
fn model_cause(destination: Addr, limits: Limits, answer_at: fn(Int) -> Answer) -> Cause? {
  first = answer_at(limits.max_hops)
  if first == :reply(destination) { return none }
  var heard = List<Addr>(), silent_hops = 0
  for hop in 1..=limits.max_hops {
    :reply(router) = answer_at(hop) else {
      silent_hops += 1
      if silent_hops < limits.max_silent or first is :reply(..) { continue }
      return Cause { fate: :lost, routers: if heard.last() is some(last) { [last] } else { [] } }
    }

    if router == destination { return none }
    if heard.find(router) is some(at) {
      return Cause { fate: :looping, routers: heard[at..].sorted_by(address => address.bytes()) }
    }

    heard.push(router)
    silent_hops = 0
  }

  Cause { fate: :cut_off, routers: [] }
}

fn model(destination: Addr, settings: Settings, answer_to: fn(Probe) -> Answer) -> Diagnosis {
  flows = settings.tested_flows else panic("the run tests flows")
  var groups = List<Group>(), arrived = 0, dropped = 0
  for flow in 0..flows {
    found =
      model_cause(destination, settings.limits, hop => answer_to(Probe { destination, flow, hop }))
    cause = found else {
      arrived += 1
      continue
    }

    if cause.fate is :lost | :looping { dropped += 1 }
    if not groups.any(group => group.cause.value == cause) {
      groups.push(Group { cause: Flat(cause), flows: [] })
    }

    for edit group in groups {
      if group.cause.value == cause { group.flows.push(flow) }
    }
  }

  var verdict = Verdict.undecided
  if arrived == flows { verdict = :healthy }
  if dropped > 0 {
    verdict = if dropped == flows { :unreachable } else { :degraded }
  }

  groups.sort_by(group => (-group.flows.size, group.flows[0]))
  Diagnosis { verdict, flows, arrived, groups }
}

// Checks that each diagnosis is what the network itself gives, when nobody rations.
fn check_truth(done: Run, topology: Topology) {
  expect done.diagnoses == done.maps.map(map => {
    model(map.destination, done.settings, probe => {
      true_answer(topology, probe, done.settings.timeout)
    })
  })
}

// Runs with and without the test, and checks that the mapping was the same, probe for probe, and
// that the diagnoses rest on just the probes that followed. Returns the run with those alone.
fn audited(topology: Topology, destinations: Str, settings: Settings, family: Family = :v4) -> Run {
  sim.set_max_delay(0ms)
  plain = run(topology, destinations, Settings { ..settings, tested_flows: none }, family)
  done = run(topology, destinations, settings, family)
  audit(plain)
  expect done.maps == plain.maps and done.wire[..plain.wire.size] == plain.wire

  wire = done.wire[plain.wire.size..]
  for _, tries in wire.group_by(((probe, _)) => probe) {
    expect tries[..tries.size - 1].all(((_, earlier)) => earlier is :silence)
    expect tries[tries.size - 1].1 is :reply(..) or tries.size >= 3
  }

  answers = Map.of_pairs(wire)
  var needed = Set<Probe>()
  expect done.diagnoses == done.maps.map(map => model(map.destination, settings, probe => {
    needed.add(probe)
    answers[probe]
  }))

  expect needed == Set.of(answers.keys())

  // A flow's first probe is the one with the largest hop limit.
  for _, tries in wire.group_by(((probe, _)) => (probe.destination, probe.flow)) {
    expect tries[0].0.hop == settings.limits.max_hops
  }

  Run { ..done, wire, time: done.time - plain.time }
}

fn testing(flows: FlowCount, settings: Settings = with_reuse()) -> Settings {
  Settings { ..settings, tested_flows: flows }
}

test "the diagnoses of a tangled network agree with the wire and the network" (seed: u32) {
  family = each(Family.all)
  topology = network(random_sketch(seed), seed, family: family)
  check_truth(audited(topology, "xyzd", testing(20), family), topology)
}

test "they agree under any tight limits, and the limit on flows doesn't apply" (
  seed: u32,
  max_hops: TightLimit,
  max_silent: TightLimit,
  max_flows: TightLimit,
) {
  topology = network(random_sketch(seed), seed)
  settings = Settings { ..testing(12), limits: Limits { max_hops, max_silent, max_flows } }
  check_truth(audited(topology, "xyzd", settings), topology)
}

test "the limit on a map's probes doesn't apply either" (seed: u32, max_probes: TightLimit) {
  topology = network(random_sketch(seed), seed)
  check_truth(audited(topology, "xyzd", Settings { ..testing(12), max_probes }), topology)
}

test "a good flow costs one probe" {
  done = audited(network("a>bc b>z c>z"), "z", testing(500))
  expect done.diagnoses[0].verdict is :healthy and done.wire.size == 500
}

test "flows are tested many at once, and so are destinations" {
  done = audited(network("a>bc b>d d:x>x d:y>y d:z>z"), "xyz", testing(300))

  // That's five rounds of silence, and one of the flows alone would take as long.
  expect done.diagnoses.all(diagnosis => diagnosis.verdict is :degraded) and done.time < 10s
}

test "rationing never changes a diagnosis, though destinations compete for the replies" (
  seed: u32,
  every_ms: RefillTime,
  burst: Burst,
) {
  topology = network(random_sketch(seed), seed, each("bdfhx", every_node), every_ms, burst)
  check_truth(audited(topology, "xyz", testing(12)), topology)
}

test "a diagnosis agrees with the wire even if routers are too slow, or their replies too late" (
  seed: u32,
  every_ms: SlowRefillTime,
  hop_delay_ms: HopDelay,
) {
  topology = network(random_sketch(seed), seed, every_node, every_ms, hop_delay_ms: hop_delay_ms)
  limits = Limits { max_hops: 12, max_silent: 3, max_flows: 10 }
  _ = audited(topology, "xyz", Settings { ..testing(8), limits })
}

test "late replies that use up rations change no diagnosis, if flows are followed through silence" (
  seed: u32,
  every_ms: RefillTime,
  hop_delay_ms: HopDelay,
) {
  topology = network(random_sketch(seed), seed, every_node, every_ms, hop_delay_ms: hop_delay_ms)
  limits = Limits { max_hops: 10, max_silent: 10, max_flows: 10 }
  check_truth(audited(topology, "xyzd", Settings { ..testing(8), limits }), topology)
}

test "a flow arrives if late replies leave the destination none for its first probe" {
  // The paths through b take too long.
  topology = network("a>bz b>c c>z", rationed: "z", every_ms: 1000, hop_delay_ms: 50)
  done = audited(topology, "z", testing(12))
  check_truth(done, topology)
  expect done.wire.any(((probe, answer)) => probe.hop == 2 and answer == :reply(ip('z')))
}

test "a destination whose replies the mapping used up isn't taken for a silent one" {
  // Mapping z ends with a reply from y, which a flow can't be followed to.
  topology = network("a>B B>C C>y a:z>y y>z", rationed: "y", every_ms: 1000)
  limits = Limits { max_hops: 30, max_silent: 2, max_flows: 6 }
  done = audited(topology, "yz", Settings { ..testing(1), limits, parallel: 1 })
  expect done.diagnoses[0].verdict is :healthy
}

test "thousands of flows don't flood a router that rations" {
  set_time_limit(120s)
  (sketch, rationed) = each(("a>z", "z"), ("a>b", "b"))
  topology = network(sketch, rationed: rationed, every_ms: each(20, 1000), burst: 40)
  limits = Limits { max_hops: 30, max_silent: 1, max_flows: 6 }
  done = audited(topology, "z", Settings { ..testing(2000), limits })
  check_truth(done, topology)
  tries = done.wire.count(((probe, _)) => true_answer(topology, probe) == :reply(ip(rationed[0])))
  expect tries < 4 * 2000
}

test "other hosts' first probes don't take the turns of one that rations" {
  topology = network("a:z>z", rationed: "z", every_ms: 100)
  alone = audited(topology, "z", testing(300))
  with_dead_hosts = audited(topology, "zxy", testing(300))
  expect with_dead_hosts.time < alone.time + 15s  // That's for their five rounds of silence.
}

test "whatever order the tasks run in, the diagnoses are the network's own" {
  topology = network("a>bc b>d c>d c:y> c:z>a d:x>x d:y>y d:z>z", rationed: "ax", burst: 3)
  simulate(only: [], () => check_truth(run(topology, "xyz", testing(6)), topology))
}
