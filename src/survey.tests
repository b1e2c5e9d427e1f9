import sim
import ./helpers { ip, network, random_sketch, usual_limits, usual_table }
import ./probe { Answer, Flow, Network, Probe }
import ./simulator { Budgets, ReplyBudgets, Simulator }
import ./topology { Topology }

fn usual_settings() -> Settings {
  Settings {
    stopping: usual_table(),
    limits: usual_limits,
    timeout: 250ms,
    patience: 1s,
    parallel: 8,
  }
}

// The maps, and what a tap on the wire saw while they were made.
data Run { maps: List<RouteMap>, wire: List<(Probe, Answer)>, time: Duration }

fn run(topology: Topology, destinations: Str, settings: Settings = usual_settings()) -> Run {
  start = Clock.monotonic()
  with Budgets = ReplyBudgets() {
    with Network = Simulator { topology } {
      earlier = Network.exchange.calls.size
      maps = map_routes(Set.of(destinations.bytes.map(letter => ip(letter))), settings)
      wire = Network.exchange.calls[earlier..].map(call => {
        some(:answered(answer)) = call.result else panic("nothing cancels these tests")
        (call.args.probe, answer)
      })

      Run { maps, wire, time: Clock.monotonic() - start }
    }
  }
}

// Checks the spec's three rules against the wire, without the program's own bookkeeping.
fn audit(done: Run) {
  last_answers = Map.of_pairs(done.wire)
  for map in done.maps {
    var seen = Map<(Flow, Int), Answer>()
    for probe, answer in last_answers {
      if probe.destination == map.destination { seen[(probe.flow, probe.hop)] = answer }
    }

    expect map.probes == seen.size
    for link in map.links {
      expect seen[(link.flow, link.hop)] == :reply(link.from)
      expect seen[(link.flow, link.hop + 1)] == :reply(link.to)
    }

    // Each silent probe is one hop of one stretch, and so is each hop of each stretch.
    var silent = List<(Flow, Int)>()
    for silence in map.silences {
      stretch = silence.stretch
      for hop in stretch.first_hop..=stretch.last_hop { silent.push((stretch.flow, hop)) }
    }

    expect silent.sorted() == seen.filter((_, answer) => answer is :silence).keys().sorted()

    for router in map.routers {
      var flows = Set<Flow>(), next = Set<Answer>()
      for (flow, hop), answer in seen {
        if seen.get((flow, hop - 1)) != :reply(router.address) { continue }
        flows.add(flow)
        next.add(answer)
      }

      if router.address == map.destination or next.has(:silence) {
        expect router.status is not :fully_explored
      } else {
        expect router.status is :fully_explored
        expect flows.size == [6, 11, 16, 21][next.size - 1] and router.probes == flows.size
      }
    }
  }
}

test "the maps of a tangled network agree with the wire" (seed: u32) {
  audit(run(network(random_sketch(seed), seed), "xyz"))
}

test "destinations are mapped at the same time, and listed in their order" {
  sim.set_max_delay(0ms)
  topology = network("a:x>b a:y>c a:z>d b>x c>y d>z")
  together = run(topology, "zxy")
  in_turn = run(topology, "zxy", Settings { ..usual_settings(), parallel: 1 })
  expect together.maps.map(map => map.destination) == [ip('z'), ip('x'), ip('y')]
  expect together.maps == in_turn.maps and together.time * 2 < in_turn.time
}

test "no destinations make no maps" { expect run(network("a"), "").maps.is_empty() }

type RefillTime = Int where 1 <= it <= 1000

test "rationing never changes a map, though destinations compete for the replies" (
  seed: u32,
  every_ms: RefillTime,
) {
  sketch = random_sketch(seed)
  rationed = run(network(sketch, seed, each("a", "bdfhk", "abcdefghijkxyz"), every_ms), "xyz")
  expect rationed.maps == run(network(sketch, seed), "xyz").maps
  audit(rationed)
}

test "a rationing router is slowed down for, so that few probes are wasted on it" {
  sim.set_max_delay(0ms)
  sketch = "a>b " + "cdefghijklmnopqrstuvwxyz".chars.map(host => "b:{host}>{host}").join(" ")
  done =
    run(network(sketch, rationed: "b", every_ms: each(20, 200, 1000)), "cdefghijklmnopqrstuvwxyz")
  audit(done)
  needed = done.wire.count(((_, answer)) => answer == :reply(ip('b')))
  wasted = done.wire.count(((_, answer)) => answer is :silence)
  expect needed == 24 * 6 and wasted < needed
}

test "a silent hop costs three tries, and a hop that answers costs one" {
  done = run(network("a>B B>z"), "z")
  expect done.maps[0].probes == 18 and done.wire.size == 12 + 6 * 3
}

test "a router that's slower than the patience looks silent, and isn't called explored" {
  done = run(network("a>b b>z", rationed: "b", every_ms: 100_000_000), "z", Settings {
    ..usual_settings(),
    limits: Limits { ..usual_limits, max_flows: 40 },
  })

  expect done.maps[0].routers.map(router => router.status)
    == [:has_silence, :flow_limit, :destination]
}
