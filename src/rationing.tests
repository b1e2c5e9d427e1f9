// Whole runs in which routers ration their replies.
import sim
import ./helpers { true_answer, usual_limits }
import ./limits { Limits }
import ./ranges { Burst, RefillTime, SlowRefillTime, rationing_routers }
import ./settings { Settings }
import ./sketch { ip, layers, network, random_sketch }
import ./topology { Ration }
import ./wire { Run, audit, check_answers, run, usual_settings, with_reuse }

// Names the hosts from 100.64.0.1 on.
fn subnet(size: Int) -> Text {
  List.filled_by(size, index => "100.64.0.{index + 1}").join(",")
}

// Maps hosts behind layers of 1, 1 and `width` routers, of which the last layer's first rations.
fn map_past_ration(
  host_count: Int,
  width: Int,
  ration: Ration,
  settings: Settings,
  seed: Int = 0,
) -> Run {
  sim.set_max_delay(0ms)
  hosts = subnet(host_count)
  topology = network(layers([1, 1, width], hosts), seed, "3.1", ration.every_ms, ration.burst)
  done = run(topology, hosts, settings)
  check_answers(done, topology)
  done
}

type HostCount = Int where 8 <= it <= 24
type QuickRefillTime = Int where 1 <= it <= 100
type FewTimesTooSlow = Int where 1000 < it <= 6000

test "rationing never changes a map, though destinations compete for the replies" (
  seed: u32,
  every_ms: RefillTime,
  burst: Burst,
) {
  sketch = random_sketch(seed)
  topology = network(sketch, seed, rationing_routers(), every_ms, each(1, burst))
  rationed = run(topology, "xyz")
  expect rationed.maps == run(network(sketch, seed), "xyz").maps
  audit(rationed)
  check_answers(rationed, topology)
}

test "rationing doesn't change what's reused, or pass for silence while hops are shared" (
  seed: u32,
  every_ms: RefillTime,
  burst: Burst,
) {
  sketch = random_sketch(seed)
  topology = network(sketch, seed, rationing_routers(), every_ms, burst)

  // Only a fixed order fixes which destination maps the shared hops.
  in_turn = Settings { ..with_reuse(), parallel: 1 }
  expect run(topology, "xyz", in_turn).maps == run(network(sketch, seed), "xyz", in_turn).maps

  together = run(topology, "xyz", with_reuse())
  audit(together)
  check_answers(together, topology)
}

test "the rules hold even if routers are slower than the patience" (
  seed: u32,
  every_ms: SlowRefillTime,
  burst: Burst,
) {
  settings = Settings {
    ..each(usual_settings(), with_reuse()),
    limits: Limits { max_hops: 12, max_silent: 3, max_flows: 30 },
  }

  audit(
    run(network(random_sketch(seed), seed, rationing_routers(), every_ms, burst), "xyz", settings)
  )
}

test "a rationing router is slowed down for, so that few probes are wasted on it" {
  sim.set_max_delay(0ms)
  sketch = "a>b " + "cdefghijklmnopqrstuvwxyz".chars.map(host => "b:{host}>{host}").join(" ")
  topology = network(sketch, rationed: "b", every_ms: each(20, 200, 1000), burst: each(1, 5, 40))
  done = run(topology, "cdefghijklmnopqrstuvwxyz")
  audit(done)
  needed = done.wire.count(((_, answer)) => answer == :reply(ip('b')))
  wasted = done.wire.count(((_, answer)) => answer is :silence)
  expect needed == 24 * 6 and wasted < needed
}

test "a rationing router isn't flooded because its neighbor is silent" {
  sim.set_max_delay(0ms)
  hosts = "cdefghijklmn"
  sketch = "a>bB " + hosts.chars.map(host => "b:{host}>{host} B:{host}>{host}").join(" ")
  topology = network(sketch, rationed: "b", every_ms: each(20, 200, 1000))
  done = run(topology, hosts)
  check_answers(done, topology)
  at_b = done.wire.filter(((probe, _)) => true_answer(topology, probe) == :reply(ip('b')))
  wasted = at_b.count(((_, answer)) => answer is :silence)
  expect wasted < at_b.size - wasted
}

test "one rationing router of four holds 64 hosts up for less than a minute" {
  set_time_limit(120s)
  done = map_past_ration(
    64,
    4,
    Ration { burst: 5, every_ms: 10 },
    Settings { ..with_reuse(), parallel: 64 },
  )
  audit(done)
  expect done.time < 1m
}

test "a quick ration changes none of 64 hosts' maps, and doesn't hold them up" {
  set_time_limit(120s)
  sim.set_max_delay(0ms)
  hosts = subnet(64)
  settings = Settings { ..usual_settings(), parallel: 64, timeout: 30ms, patience: 200ms }
  sketch = layers([1, 1, 4], hosts)
  plain = run(network(sketch, hop_delay_ms: 0), hosts, settings)
  done =
    run(network(sketch, rationed: "3.1", every_ms: 1, burst: 5, hop_delay_ms: 0), hosts, settings)
  expect done.maps == plain.maps and done.time < 10s
  expect done.maps[..4].map(map => map.probes) == [87, 124, 88, 111]
  expect done.maps.sum(map => map.probes) == 5540
}

test "hosts that have yet to hear a router with no burst don't get a reply just once in each calm" {
  settings = Settings { ..usual_settings(), parallel: 64 }
  expect map_past_ration(24, 2, Ration { burst: 1, every_ms: 1 }, settings, each(0..4)).time < 15s
}

test "however many hosts meet a rationing router at once, its hop goes at least at half its pace" (
  host_count: HostCount,
  every_ms: QuickRefillTime,
  burst: Burst,
  seed: u32,
) {
  set_time_limit(120s)
  width = each(2, 4)
  settings = Settings { ..each(usual_settings(), with_reuse()), parallel: each(4, 64) }
  done = map_past_ration(host_count, width, Ration { burst, every_ms }, settings, seed)
  at_its_hop = Set.of(done.wire.map(((probe, _)) => probe)).count(probe => probe.hop == 3)

  // Its pace starts out slow, and only its own share of the probes can show that it's quicker.
  expect done.time < 5s * (width + 1) + Duration.from_ms(every_ms) * 2 * at_its_hop
}

test "dead hosts aren't probed at the pace of a live one that rations" {
  sim.set_max_delay(0ms)
  topology = network("a>b b:c>c", rationed: "c", every_ms: 1000)
  done = run(topology, "cdefghijklmnopqrstuvwxyz", Settings { ..with_reuse(), parallel: 64 })
  check_answers(done, topology)
  expect done.time < 30s
}

test "a router that's five times slower than the patience doesn't hold a run up for long" {
  sim.set_max_delay(0ms)
  done = run(network("a>b b>z", rationed: "b", every_ms: 5000), "z", lag: each(0ms, 1ms))
  expect done.time < 1m
}

test "a router that's a little slower than the patience isn't probed for thousands of flows" {
  sim.set_max_delay(0ms)
  topology = network("a>b b>c c>z", rationed: "b", every_ms: 1200, burst: 5)
  done = run(topology, "z", lag: each(0ms, 1ms))
  audit(done)
  expect done.maps[0].probes < 300 and done.time < 10m
}

test "a router that's slower than the patience is only waited on for the replies that it owes" (
  every_ms: FewTimesTooSlow,
) {
  sim.set_max_delay(0ms)
  settings = Settings { ..usual_settings(), limits: Limits { ..usual_limits, max_flows: 200 } }
  topology = network("a>b b>z", rationed: "b", every_ms: every_ms)
  done = run(topology, "z", settings, lag: each(0ms, 1ms))

  // Its row of the table takes six replies.
  expect done.time <= Duration.from_ms(every_ms) * 6 * 4
}

test "rationing costs time for the replies at its hops, and not for the silence there" (
  seed: u32,
  every_ms: RefillTime,
) {
  sim.set_max_delay(0ms)
  sketch = random_sketch(seed)
  rationed = each("h", "k", "x")
  destinations = "xlmnopqrs"  // Only x is alive.
  plain = run(network(sketch, seed), destinations)
  done = run(network(sketch, seed, rationed, every_ms), destinations)
  hops = done.wire.filter_map(((probe, answer)) => {
    if answer == :reply(ip(rationed[0])) { probe.hop } else { none }
  })

  replies = done.wire.count(((probe, answer)) => answer is :reply(..) and hops.has(probe.hop))

  // A router's gap can grow to twice the patience, and a calm may have to follow each reply.
  expect done.time <= (plain.time + done.settings.patience * replies) * 3
}

test "a router that's slower than the patience looks silent, and isn't called explored" {
  done = run(network("a>b b>z", rationed: "b", every_ms: 100_000_000), "z", Settings {
    ..usual_settings(),
    limits: Limits { ..usual_limits, max_flows: 40 },
  })

  expect done.maps[0].routers.map(router => router.status)
    == [:has_silence, :flow_limit, :destination]
}
