// What silence and dead branches cost a whole run.
import sim
import ./sketch { addresses_of, layers, network }
import ./wire { Run, audit, check_answers, run, with_reuse }

// Maps a host behind a gateway and layers of one width, where a router at one hop drops its flows.
fn map_past_dead_branch(depth: Int, width: Int, dead_hop: Int, seed: Int) -> Run {
  sim.set_max_delay(0ms)
  topology = network(layers([1] + List.filled(depth, width), "z") + " {dead_hop}.1:z>", seed)
  done = run(topology, "z", with_reuse())
  audit(done)
  check_answers(done, topology)
  done
}

type Depth = Int where 2 <= it <= 28

test "a silent hop costs three tries, and a hop that answers costs one" {
  done = run(network("a>B B>z"), "z")
  expect done.maps[0].probes == 18 and done.wire.size == 12 + 6 * 3
}

test "a dead branch before 12 more layers of four is mapped in under a minute" {
  done = map_past_dead_branch(depth: 13, width: 4, dead_hop: 2, seed: each(0..3))
  silences = done.maps[0].silences
  dead = addresses_of("2.1")[0]
  expect silences.size >= 6 and silences.all(silence => silence.stretch.before == dead)
  expect done.time < 1m
}

test "a dead branch costs a few seconds for each hop, however deep it and the network are" (
  depth: Depth,
  seed: u32,
) {
  set_time_limit(120s)
  dead_hop = 2 + Int(seed) % depth
  done = map_past_dead_branch(depth, width: each(2, 3), dead_hop, seed)
  expect done.time < 25s + 4s * (depth + 1 - dead_hop)
}
