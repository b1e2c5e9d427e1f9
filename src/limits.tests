// Whole runs under tight limits on hops, silence, flows and probes.
import sim
import ./helpers { follow_planner, usual_limits }
import ./probe { Probe }
import ./ranges { TightLimit }
import ./settings { Settings }
import ./sketch { network, random_sketch, shared_diamond }
import ./stopping { parse_table }
import ./topology { Topology }
import ./wire { audit, check_answers, run, usual_settings, with_reuse }

type FewProbes = Int where 1 <= it <= 150

// Returns the probes that z's map has with no limit, a round at a time and each round by its flows.
fn probes_in_turn(topology: Topology, settings: Settings) -> List<Probe> {
  var order = List<Probe>()
  _ = follow_planner(topology, settings.stopping, settings.limits, (_, probes) => {
    order.extend(probes.sorted_by(probe => probe.flow))
  })

  order
}

test "a run ends under any tight limits, and stays within them" (
  seed: u32,
  max_hops: TightLimit,
  max_silent: TightLimit,
  max_flows: TightLimit,
) {
  settings = Settings {
    ..each(usual_settings(), with_reuse()),
    stopping: parse_table(each("1 1", "1 2\n2 3", "1 6\n2 11\n3 16")),
    limits: Limits { max_hops, max_silent, max_flows },
  }

  done = run(network(random_sketch(seed), seed), "xyzde", settings)
  expect done.maps.size == 5
  audit(done)
}

test "however few probes a map may have, the run ends and agrees with the wire" (
  seed: u32,
  max_probes: FewProbes,
) {
  settings = Settings {
    ..each(usual_settings(), with_reuse()),
    stopping: parse_table(each("1 1\n2 2\n3 3", "1 6\n2 11\n3 16")),
    parallel: each(1, 8),
    max_probes,
  }

  topology = network(random_sketch(seed), seed, "bdk")
  done = run(topology, "xyzkh", settings)
  audit(done)
  check_answers(done, topology)
}

test "however large the table's rows are, a map is planned within its limit on probes" (
  seed: u32,
  max_probes: FewProbes,
) {
  huge = Size.largest()
  settings = Settings {
    ..each(usual_settings(), with_reuse()),
    stopping: parse_table(each("1 {huge}", "1 2\n2 {huge}", "1 2\n2 3\n3 {huge}")),
    limits: Limits { ..usual_limits, max_flows: each(huge, Int.max_value()) },
    max_probes,
  }

  audit(run(network(random_sketch(seed), seed), "xyzkh", settings))
}

test "a limit that no map needs more than changes nothing, and a lower one is noticed" (seed: u32) {
  sim.set_max_delay(0ms)
  topology = network(random_sketch(seed), seed, each("", "bdk"))
  settings = Settings { ..each(usual_settings(), with_reuse()), parallel: each(1, 8) }
  free = run(topology, "xyz", settings)
  most = free.maps.map(map => map.probes).max() else panic("there are three maps")
  enough = run(topology, "xyz", Settings { ..settings, max_probes: most })
  expect enough.maps == free.maps and enough.wire == free.wire and enough.time == free.time

  short = run(topology, "xyz", Settings { ..settings, max_probes: most - 1 })
  audit(short)
  expect short.maps.any(map => map.stopped_early)
}

test "a map gets the first of its usual probes, and is marked if there were more" (
  seed: u32,
  max_probes: FewProbes,
) {
  topology = network(random_sketch(seed), seed)
  settings = Settings { ..with_reuse(), stopping: parse_table(each("1 3", "1 6\n2 11\n3 16")) }
  needed = probes_in_turn(topology, settings)
  limit = each(max_probes, needed.size - 1, needed.size)
  done = run(topology, "z", Settings { ..settings, max_probes: limit })
  expect Set.of(done.wire.map(((probe, _)) => probe)) == Set.of(needed.first_items(limit))
  expect done.maps[0].stopped_early == (needed.size > limit)
}

test "whatever order the tasks run in, maps that stop early keep nobody waiting" {
  topology = network(shared_diamond, rationed: "ad")
  max_probes = each(3, 19, 45)
  simulate(only: [], () => audit(run(topology, "xyz", Settings { ..with_reuse(), max_probes })))
}
