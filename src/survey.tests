// Whole runs in general. Those that turn on one topic are in rationing.tests, late_replies.tests,
// dead_branches.tests, first_visits.tests, reuse.tests and limits.tests.
import sim
import ./sketch { Family, ip, network, random_sketch, shared_diamond }
import ./wire { audit, check_answers, run, usual_settings, with_reuse }

test "the maps of a tangled network agree with the wire" (seed: u32) {
  family = each(Family.all)
  topology = network(random_sketch(seed), seed, family: family)
  done = run(topology, "xyz", each(usual_settings(), with_reuse()), family)
  audit(done)
  check_answers(done, topology)
}

test "past its nearest hop, the destination is only listed where a path really ends" (seed: u32) {
  topology = network(random_sketch(seed), seed)
  done = run(topology, "xyzkhf", each(usual_settings(), with_reuse()))
  for map in done.maps {
    // A hop takes 1 ms each way.
    lengths = done.wire.filter_map(((probe, answer)) => {
      if probe.destination != map.destination or answer != :reply(map.destination) { return none }
      (try topology.deliver(probe)).round_trip.ms() / 2
    })

    listed = map.routers.first_where(router => router.address == map.destination) else continue
    expect listed.hops[0] == map.reached_at_hop
    expect listed.hops[1..].all(hop => lengths.has(hop))
  }
}

test "destinations are mapped at the same time, and listed in their order" {
  sim.set_max_delay(0ms)
  topology = network("a:x>b a:y>c a:z>d b>x c>y d>z")
  together = run(topology, "zxy")
  in_turn = run(topology, "zxy", Settings { ..usual_settings(), parallel: 1 })
  expect together.maps.map(map => map.destination) == [ip('z'), ip('x'), ip('y')]
  expect together.maps == in_turn.maps and together.time * 2 < in_turn.time
}

test "no destinations make no maps" { expect run(network("a"), "").maps.is_empty() }

test "whatever order the tasks run in, the maps agree with the wire" {
  topology = network(shared_diamond, rationed: "ad", burst: each(1, 3))
  simulate(only: [], () => {
    done = run(topology, "xyz", with_reuse())
    audit(done)
    check_answers(done, topology)
  })
}
