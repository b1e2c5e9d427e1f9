import sim
import ./atlas { Gate }
import ./helpers { ip, network, random_sketch, usual_limits, usual_table }
import ./probe { Answer, Flow, Network, Probe }
import ./simulator { Budgets, ReplyBudgets, Simulator }
import ./stopping { parse_table }
import ./topology { Topology }

fn usual_settings() -> Settings {
  Settings {
    stopping: usual_table(),
    limits: usual_limits,
    timeout: 250ms,
    patience: 1s,
    parallel: 8,
    reuses_hops: false,
  }
}

fn with_reuse() -> Settings { Settings { ..usual_settings(), reuses_hops: true } }

// The maps, and what a tap on the wire saw while they were made.
data Run { maps: List<RouteMap>, wire: List<(Probe, Answer)>, time: Duration }

fn run(topology: Topology, destinations: Str, settings: Settings = usual_settings()) -> Run {
  start = Clock.monotonic()
  with Budgets = ReplyBudgets() {
    with Network = Simulator { topology } {
      earlier = Network.exchange.calls.size
      maps = map_routes(Set.of(destinations.bytes.map(letter => ip(letter))), settings)
      wire = Network.exchange.calls[earlier..].map(call => {
        some(:answered(answer)) = call.result else panic("nothing cancels these tests")
        (call.args.probe, answer)
      })

      Run { maps, wire, time: Clock.monotonic() - start }
    }
  }
}

// Checks the spec's three rules against the wire, without the program's own bookkeeping.
fn audit(done: Run) {
  last_answers = Map.of_pairs(done.wire)
  for map in done.maps {
    var seen = Map<(Flow, Int), Answer>()
    for probe, answer in last_answers {
      if probe.destination == map.destination { seen[(probe.flow, probe.hop)] = answer }
    }

    expect map.probes == seen.size
    for link in map.links {
      expect seen[(link.flow, link.hop)] == :reply(link.from)
      expect seen[(link.flow, link.hop + 1)] == :reply(link.to)
    }

    // Each silent probe is one hop of one stretch, and so is each hop of each stretch.
    var silent = List<(Flow, Int)>()
    for silence in map.silences {
      stretch = silence.stretch
      for hop in stretch.first_hop..=stretch.last_hop { silent.push((stretch.flow, hop)) }
    }

    first_hop = map.reused?.hop else 1
    expect silent.sorted()
      == seen.filter(((_, hop), answer) => hop >= first_hop and answer is :silence).keys().sorted()

    if map.reused is some(gate) {
      at_gate = seen.filter(((_, hop), _) => hop == gate.hop).values()
      expect at_gate.size >= 6 and at_gate.all(answer => answer == :reply(gate.router))
      expect gate.owner != map.destination and last_answers.any((probe, answer) => {
        probe.destination == gate.owner and probe.hop == gate.hop and answer == :reply(gate.router)
      })
    }

    for router in map.routers {
      var flows = Set<Flow>(), next = Set<Answer>()
      for (flow, hop), answer in seen {
        if seen.get((flow, hop - 1)) != :reply(router.address) { continue }
        flows.add(flow)
        next.add(answer)
      }

      if router.address == map.destination or next.has(:silence) {
        expect router.status is not :fully_explored
      } else {
        expect router.status is :fully_explored
        expect flows.size == [6, 11, 16, 21][next.size - 1] and router.probes == flows.size
      }
    }
  }
}

test "the maps of a tangled network agree with the wire" (seed: u32) {
  audit(run(network(random_sketch(seed), seed), "xyz", each(usual_settings(), with_reuse())))
}

test "destinations are mapped at the same time, and listed in their order" {
  sim.set_max_delay(0ms)
  topology = network("a:x>b a:y>c a:z>d b>x c>y d>z")
  together = run(topology, "zxy")
  in_turn = run(topology, "zxy", Settings { ..usual_settings(), parallel: 1 })
  expect together.maps.map(map => map.destination) == [ip('z'), ip('x'), ip('y')]
  expect together.maps == in_turn.maps and together.time * 2 < in_turn.time
}

test "no destinations make no maps" { expect run(network("a"), "").maps.is_empty() }

type RefillTime = Int where 1 <= it <= 1000

test "rationing never changes a map, though destinations compete for the replies" (
  seed: u32,
  every_ms: RefillTime,
) {
  sketch = random_sketch(seed)
  rationed = run(network(sketch, seed, each("a", "bdfhk", "abcdefghijkxyz"), every_ms), "xyz")
  expect rationed.maps == run(network(sketch, seed), "xyz").maps
  audit(rationed)
}

test "a rationing router is slowed down for, so that few probes are wasted on it" {
  sim.set_max_delay(0ms)
  sketch = "a>b " + "cdefghijklmnopqrstuvwxyz".chars.map(host => "b:{host}>{host}").join(" ")
  done =
    run(network(sketch, rationed: "b", every_ms: each(20, 200, 1000)), "cdefghijklmnopqrstuvwxyz")
  audit(done)
  needed = done.wire.count(((_, answer)) => answer == :reply(ip('b')))
  wasted = done.wire.count(((_, answer)) => answer is :silence)
  expect needed == 24 * 6 and wasted < needed
}

test "a silent hop costs three tries, and a hop that answers costs one" {
  done = run(network("a>B B>z"), "z")
  expect done.maps[0].probes == 18 and done.wire.size == 12 + 6 * 3
}

test "a router that's slower than the patience looks silent, and isn't called explored" {
  done = run(network("a>b b>z", rationed: "b", every_ms: 100_000_000), "z", Settings {
    ..usual_settings(),
    limits: Limits { ..usual_limits, max_flows: 40 },
  })

  expect done.maps[0].routers.map(router => router.status)
    == [:has_silence, :flow_limit, :destination]
}

const shared_diamond = "a>bc b>d c>d d>e e:x>x e:y>y e:z>z"

test "early hops are mapped once, even by destinations that start together" {
  sim.set_max_delay(0ms)
  done = run(network(shared_diamond), "xyz", Settings { ..with_reuse(), parallel: each(1, 3) })
  audit(done)
  first = done.maps.first_where(map => map.reused is none) else panic("somebody maps them")
  for map in done.maps {
    if map.destination == first.destination { continue }
    expect map.reused == Gate { owner: first.destination, hop: 4, router: ip('e') }

    // That's the scout at the first three hops, and six flows at each of the last two.
    expect map.probes == 3 + 6 + 6 and map.routers.size == 2
  }
}

// Maps y and then z, and returns the router at which z's own map begins.
fn reused_gate(sketch: Str, seed: Int) -> Addr? {
  done = run(network(sketch, seed), "yz", Settings { ..with_reuse(), parallel: 1 })
  audit(done)
  done.maps[1].reused?.router
}

test "hops aren't reused past a router that sends the destination another way" {
  expect reused_gate("a>b b:y>c b:z>d c>e d>e e:y>y e:z>z", 0) == ip('b')
  expect reused_gate("a:y>b a:z>c b>d c>d d:y>y d:z>z", 0) is none
}

test "a router that only some of the destination's flows pass isn't taken as a gate" {
  expect reused_gate("a>b b:y>c b:z>cd c:y>y c:z>z d>z", each(0..6)) == ip('b')
}

test "reused hops are mapped after all if a flow loops back into them" {
  var late_discoveries = 0
  for seed in 0..12 {
    done =
      run(network("a>b b>c c:y>y c:z>zza", seed), "yz", Settings { ..with_reuse(), parallel: 1 })
    audit(done)

    // Six flows can all miss the way back, and then nothing contradicts the reuse.
    looped = done.wire.filter(((probe, answer)) => probe.hop == 4 and answer == :reply(ip('a')))
    expect (done.maps[1].reused is none) == not looped.is_empty()
    expect done.maps[1].loops.is_empty() == looped.is_empty()
    if looped.first() is some((probe, _)) and probe.flow != 0 { late_discoveries += 1 }
  }

  expect late_discoveries > 0
}

test "whatever order the tasks run in, the maps agree with the wire" {
  simulate(only: [], () => audit(run(network(shared_diamond, rationed: "ad"), "xyz", with_reuse())))
}

type Small = Int where 1 <= it <= 9

test "a run ends under any tight limits, and stays within them" (
  seed: u32,
  max_hops: Small,
  max_silent: Small,
  max_flows: Small,
) {
  settings = Settings {
    ..with_reuse(),
    stopping: parse_table(each("1 1", "1 2\n2 3", "1 6\n2 11\n3 16")),
    limits: Limits { max_hops, max_silent, max_flows },
  }

  done = run(network(random_sketch(seed), seed), "xyzde", settings)
  expect done.maps.size == 5 and done.wire.all(((probe, _)) => probe.hop <= max_hops)
}
