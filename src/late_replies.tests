// Whole runs in which replies come after the timeout, or only just before it.
import sim
import ./helpers { true_answer, usual_limits }
import ./limits { Limits }
import ./ranges { Burst, LongHopDelay, RefillTime, rationing_routers }
import ./settings { Settings }
import ./sketch { every_node, network, random_sketch }
import ./wire { audit, check_answers, run, usual_settings, with_reuse }

// In these, y's probes reach z too late at hop 3, and z's own are in time at hop 2.
fn check_contested_host(sketch: Str, timeout: Duration) {
  sim.set_max_delay(0ms)
  topology = network(sketch, rationed: "z", every_ms: 1000, hop_delay_ms: 50)
  settings = Settings {
    ..usual_settings(),
    timeout,
    limits: Limits { ..usual_limits, max_flows: 30 },
  }

  check_answers(run(topology, "yz", settings, lag: 1ms), topology)
}

type Reach = Int where 2 <= it <= 7

test "a reply that comes after the timeout is silence, and is never taken for another probe's" (
  seed: u32,
  hop_delay_ms: LongHopDelay,
) {
  topology = network(random_sketch(seed), seed, hop_delay_ms: hop_delay_ms)
  done = run(topology, "xyz", each(usual_settings(), with_reuse()))
  audit(done)
  check_answers(done, topology)
  for map in done.maps {
    // The destination answers as soon as it's reached, however large the hop limit is.
    on_the_way = map.routers.filter(router => router.address != map.destination)
    expect on_the_way.all(router => router.hops.all(hop => 2 * hop * hop_delay_ms <= 250))
  }
}

test "a rationing router isn't mistaken for a silent one when its late replies use up its ration" (
  seed: u32,
  hop_delay_ms: LongHopDelay,
  every_ms: RefillTime,
  burst: Burst,
) {
  topology = network(
    random_sketch(seed),
    seed,
    rationing_routers(),
    every_ms,
    burst,
    hop_delay_ms: hop_delay_ms,
  )
  done = run(topology, "xyz", each(usual_settings(), with_reuse()))
  audit(done)

  // Past the timeout's reach, the destination's near and far paths can't be told apart by their hop
  // limit. So it may miss a probe there, but only on a flow that it has also answered nearer in.
  answers = Map.of_pairs(done.wire)
  for probe, answer in answers {
    if answer == true_answer(topology, probe) { continue }
    expect answer is :silence and 2 * probe.hop * hop_delay_ms > 250
    expect answers.any((nearer, its_answer) => {
      nearer.destination == probe.destination
        and nearer.flow == probe.flow
        and nearer.hop < probe.hop
        and its_answer == :reply(probe.destination)
    })
  }
}

test "a rationing router is heard at the near end of a loop, while its far end is too late" {
  // Replies are in time as far as hop 4, where f is. Its loop brings other flows back at hop 5.
  sketch = "a>C b>d C>fe d>gge e>f f>ifh f:y>h g>i h>i i>k j>k k:x>x k:y>y k:z>z"
  topology = network(sketch, 196_711, every_node, 3, hop_delay_ms: 26)
  done = run(topology, "xyz", Settings {
    ..with_reuse(),
    limits: Limits { ..usual_limits, max_flows: 100 },
  })

  check_answers(done, topology)
}

test "a rationing router is heard though its replies are only just in time" {
  check_contested_host("a:y>b a:z>z b>z z>y", 200ms)
}

test "a rationing router is heard though no reply has shown how long a hop takes" {
  check_contested_host("A:y>B A:z>z B>z z>y", 250ms)
}

test "within the timeout's reach every probe gets its true answer, whatever is sent past it" (
  seed: u32,
  reach: Reach,
  every_ms: RefillTime,
) {
  sim.set_max_delay(0ms)
  var sketch = random_sketch(seed)
  for router in each("", "ab", "abcd").chars {
    sketch = sketch.replace("{router}", "{router}".upper_ascii())
  }

  topology = network(sketch, seed, every_node, every_ms, hop_delay_ms: 20)
  settings = Settings {
    ..with_reuse(),
    timeout: 40ms * reach,
    limits: Limits { ..usual_limits, max_flows: 30 },
  }

  done = run(topology, "xkyhzfdc", settings, lag: each(0ms, 1ms))
  audit(done)
  for probe, answer in Map.of_pairs(done.wire) {
    expect probe.hop > reach or answer == true_answer(topology, probe, settings.timeout)
  }
}

test "whatever order the tasks run in, a reply that's only just in time is never overlooked" {
  topology = network("a>b b:y>y b:z>z", rationed: "b", every_ms: 1000, hop_delay_ms: 50)
  destinations = each("z", "yz")
  simulate(only: [], () => {
    done = run(topology, destinations, Settings { ..usual_settings(), timeout: 200ms })
    check_answers(done, topology)
  })
}
