import sim
import ./atlas { Gate }
import ./helpers { follow_planner, true_answer, usual_limits }
import ./limits { Limits }
import ./probe { Probe }
import ./ranges { Burst, LongHopDelay, RefillTime, SlowRefillTime, TightLimit }
import ./sketch { Family, addresses_of, every_node, ip, layers, network, random_sketch }
import ./stopping { parse_table }
import ./topology { Ration, Topology }
import ./wire { Run, audit, check_answers, run, usual_settings, with_reuse }

test "the maps of a tangled network agree with the wire" (seed: u32) {
  family = each(Family.all)
  topology = network(random_sketch(seed), seed, family: family)
  done = run(topology, "xyz", each(usual_settings(), with_reuse()), family)
  audit(done)
  check_answers(done, topology)
}

test "past its nearest hop, the destination is only listed where a path really ends" (seed: u32) {
  topology = network(random_sketch(seed), seed)
  done = run(topology, "xyzkhf", each(usual_settings(), with_reuse()))
  for map in done.maps {
    // A hop takes 1 ms each way.
    lengths = done.wire.filter_map(((probe, answer)) => {
      if probe.destination != map.destination or answer != :reply(map.destination) { return none }
      (try topology.deliver(probe)).round_trip.ms() / 2
    })

    listed = map.routers.first_where(router => router.address == map.destination) else continue
    expect listed.hops[0] == map.reached_at_hop
    expect listed.hops[1..].all(hop => lengths.has(hop))
  }
}

test "destinations are mapped at the same time, and listed in their order" {
  sim.set_max_delay(0ms)
  topology = network("a:x>b a:y>c a:z>d b>x c>y d>z")
  together = run(topology, "zxy")
  in_turn = run(topology, "zxy", Settings { ..usual_settings(), parallel: 1 })
  expect together.maps.map(map => map.destination) == [ip('z'), ip('x'), ip('y')]
  expect together.maps == in_turn.maps and together.time * 2 < in_turn.time
}

test "no destinations make no maps" { expect run(network("a"), "").maps.is_empty() }

fn rationing_routers() -> Str { each("a", "bdfhk", every_node) }

test "rationing never changes a map, though destinations compete for the replies" (
  seed: u32,
  every_ms: RefillTime,
  burst: Burst,
) {
  sketch = random_sketch(seed)
  topology = network(sketch, seed, rationing_routers(), every_ms, each(1, burst))
  rationed = run(topology, "xyz")
  expect rationed.maps == run(network(sketch, seed), "xyz").maps
  audit(rationed)
  check_answers(rationed, topology)
}

test "rationing doesn't change what's reused, or pass for silence while hops are shared" (
  seed: u32,
  every_ms: RefillTime,
  burst: Burst,
) {
  sketch = random_sketch(seed)
  topology = network(sketch, seed, rationing_routers(), every_ms, burst)

  // Only a fixed order fixes which destination maps the shared hops.
  in_turn = Settings { ..with_reuse(), parallel: 1 }
  expect run(topology, "xyz", in_turn).maps == run(network(sketch, seed), "xyz", in_turn).maps

  together = run(topology, "xyz", with_reuse())
  audit(together)
  check_answers(together, topology)
}

test "the rules hold even if routers are slower than the patience" (
  seed: u32,
  every_ms: SlowRefillTime,
  burst: Burst,
) {
  settings = Settings {
    ..each(usual_settings(), with_reuse()),
    limits: Limits { max_hops: 12, max_silent: 3, max_flows: 30 },
  }

  audit(
    run(network(random_sketch(seed), seed, rationing_routers(), every_ms, burst), "xyz", settings)
  )
}

test "a rationing router is slowed down for, so that few probes are wasted on it" {
  sim.set_max_delay(0ms)
  sketch = "a>b " + "cdefghijklmnopqrstuvwxyz".chars.map(host => "b:{host}>{host}").join(" ")
  topology = network(sketch, rationed: "b", every_ms: each(20, 200, 1000), burst: each(1, 5, 40))
  done = run(topology, "cdefghijklmnopqrstuvwxyz")
  audit(done)
  needed = done.wire.count(((_, answer)) => answer == :reply(ip('b')))
  wasted = done.wire.count(((_, answer)) => answer is :silence)
  expect needed == 24 * 6 and wasted < needed
}

test "a rationing router isn't flooded because its neighbor is silent" {
  sim.set_max_delay(0ms)
  hosts = "cdefghijklmn"
  sketch = "a>bB " + hosts.chars.map(host => "b:{host}>{host} B:{host}>{host}").join(" ")
  topology = network(sketch, rationed: "b", every_ms: each(20, 200, 1000))
  done = run(topology, hosts)
  check_answers(done, topology)
  at_b = done.wire.filter(((probe, _)) => true_answer(topology, probe) == :reply(ip('b')))
  wasted = at_b.count(((_, answer)) => answer is :silence)
  expect wasted < at_b.size - wasted
}

// Names the hosts from 100.64.0.1 on.
fn subnet(size: Int) -> Text {
  List.filled_by(size, index => "100.64.0.{index + 1}").join(",")
}

// Maps hosts behind layers of 1, 1 and `width` routers, of which the last layer's first rations.
fn map_past_ration(
  host_count: Int,
  width: Int,
  ration: Ration,
  settings: Settings,
  seed: Int = 0,
) -> Run {
  sim.set_max_delay(0ms)
  hosts = subnet(host_count)
  topology = network(layers([1, 1, width], hosts), seed, "3.1", ration.every_ms, ration.burst)
  done = run(topology, hosts, settings)
  check_answers(done, topology)
  done
}

test "one rationing router of four holds 64 hosts up for less than a minute" {
  set_time_limit(120s)
  done = map_past_ration(
    64,
    4,
    Ration { burst: 5, every_ms: 10 },
    Settings { ..with_reuse(), parallel: 64 },
  )
  audit(done)
  expect done.time < 1m
}

test "a quick ration changes none of 64 hosts' maps, and doesn't hold them up" {
  set_time_limit(120s)
  sim.set_max_delay(0ms)
  hosts = subnet(64)
  settings = Settings { ..usual_settings(), parallel: 64, timeout: 30ms, patience: 200ms }
  sketch = layers([1, 1, 4], hosts)
  plain = run(network(sketch, hop_delay_ms: 0), hosts, settings)
  done =
    run(network(sketch, rationed: "3.1", every_ms: 1, burst: 5, hop_delay_ms: 0), hosts, settings)
  expect done.maps == plain.maps and done.time < 10s
  expect done.maps[..4].map(map => map.probes) == [87, 124, 88, 111]
  expect done.maps.sum(map => map.probes) == 5540
}

test "hosts that have yet to hear a router with no burst don't get a reply just once in each calm" {
  settings = Settings { ..usual_settings(), parallel: 64 }
  expect map_past_ration(24, 2, Ration { burst: 1, every_ms: 1 }, settings, each(0..4)).time < 15s
}

type HostCount = Int where 8 <= it <= 24
type QuickRefillTime = Int where 1 <= it <= 100

test "however many hosts meet a rationing router at once, its hop goes at least at half its pace" (
  host_count: HostCount,
  every_ms: QuickRefillTime,
  burst: Burst,
  seed: u32,
) {
  set_time_limit(120s)
  width = each(2, 4)
  settings = Settings { ..each(usual_settings(), with_reuse()), parallel: each(4, 64) }
  done = map_past_ration(host_count, width, Ration { burst, every_ms }, settings, seed)
  at_its_hop = Set.of(done.wire.map(((probe, _)) => probe)).count(probe => probe.hop == 3)

  // Its pace starts out slow, and only its own share of the probes can show that it's quicker.
  expect done.time < 5s * (width + 1) + Duration.from_ms(every_ms) * 2 * at_its_hop
}

test "dead hosts aren't probed at the pace of a live one that rations" {
  sim.set_max_delay(0ms)
  topology = network("a>b b:c>c", rationed: "c", every_ms: 1000)
  done = run(topology, "cdefghijklmnopqrstuvwxyz", Settings { ..with_reuse(), parallel: 64 })
  check_answers(done, topology)
  expect done.time < 30s
}

test "a router that's five times slower than the patience doesn't hold a run up for long" {
  sim.set_max_delay(0ms)
  done = run(network("a>b b>z", rationed: "b", every_ms: 5000), "z", lag: each(0ms, 1ms))
  expect done.time < 1m
}

test "a router that's a little slower than the patience isn't probed for thousands of flows" {
  sim.set_max_delay(0ms)
  topology = network("a>b b>c c>z", rationed: "b", every_ms: 1200, burst: 5)
  done = run(topology, "z", lag: each(0ms, 1ms))
  audit(done)
  expect done.maps[0].probes < 300 and done.time < 10m
}

type FewTimesTooSlow = Int where 1000 < it <= 6000

test "a router that's slower than the patience is only waited on for the replies that it owes" (
  every_ms: FewTimesTooSlow,
) {
  sim.set_max_delay(0ms)
  settings = Settings { ..usual_settings(), limits: Limits { ..usual_limits, max_flows: 200 } }
  topology = network("a>b b>z", rationed: "b", every_ms: every_ms)
  done = run(topology, "z", settings, lag: each(0ms, 1ms))

  // Its row of the table takes six replies.
  expect done.time <= Duration.from_ms(every_ms) * 6 * 4
}

test "rationing costs time for the replies at its hops, and not for the silence there" (
  seed: u32,
  every_ms: RefillTime,
) {
  sim.set_max_delay(0ms)
  sketch = random_sketch(seed)
  rationed = each("h", "k", "x")
  destinations = "xlmnopqrs"  // Only x is alive.
  plain = run(network(sketch, seed), destinations)
  done = run(network(sketch, seed, rationed, every_ms), destinations)
  hops = done.wire.filter_map(((probe, answer)) => {
    if answer == :reply(ip(rationed[0])) { probe.hop } else { none }
  })

  replies = done.wire.count(((probe, answer)) => answer is :reply(..) and hops.has(probe.hop))

  // A router's gap can grow to twice the patience, and a calm may have to follow each reply.
  expect done.time <= (plain.time + done.settings.patience * replies) * 3
}

test "a silent hop costs three tries, and a hop that answers costs one" {
  done = run(network("a>B B>z"), "z")
  expect done.maps[0].probes == 18 and done.wire.size == 12 + 6 * 3
}

// Maps a host behind a gateway and layers of one width, where a router at one hop drops its flows.
fn map_past_dead_branch(depth: Int, width: Int, dead_hop: Int, seed: Int) -> Run {
  sim.set_max_delay(0ms)
  topology = network(layers([1] + List.filled(depth, width), "z") + " {dead_hop}.1:z>", seed)
  done = run(topology, "z", with_reuse())
  audit(done)
  check_answers(done, topology)
  done
}

test "a dead branch before 12 more layers of four is mapped in under a minute" {
  done = map_past_dead_branch(depth: 13, width: 4, dead_hop: 2, seed: each(0..3))
  silences = done.maps[0].silences
  dead = addresses_of("2.1")[0]
  expect silences.size >= 6 and silences.all(silence => silence.stretch.before == dead)
  expect done.time < 1m
}

type Depth = Int where 2 <= it <= 28

test "a dead branch costs a few seconds for each hop, however deep it and the network are" (
  depth: Depth,
  seed: u32,
) {
  set_time_limit(120s)
  dead_hop = 2 + Int(seed) % depth
  done = map_past_dead_branch(depth, width: each(2, 3), dead_hop, seed)
  expect done.time < 25s + 4s * (depth + 1 - dead_hop)
}

test "a router that's slower than the patience looks silent, and isn't called explored" {
  done = run(network("a>b b>z", rationed: "b", every_ms: 100_000_000), "z", Settings {
    ..usual_settings(),
    limits: Limits { ..usual_limits, max_flows: 40 },
  })

  expect done.maps[0].routers.map(router => router.status)
    == [:has_silence, :flow_limit, :destination]
}

test "a reply that comes after the timeout is silence, and is never taken for another probe's" (
  seed: u32,
  hop_delay_ms: LongHopDelay,
) {
  topology = network(random_sketch(seed), seed, hop_delay_ms: hop_delay_ms)
  done = run(topology, "xyz", each(usual_settings(), with_reuse()))
  audit(done)
  check_answers(done, topology)
  for map in done.maps {
    // The destination answers as soon as it's reached, however large the hop limit is.
    on_the_way = map.routers.filter(router => router.address != map.destination)
    expect on_the_way.all(router => router.hops.all(hop => 2 * hop * hop_delay_ms <= 250))
  }
}

test "a rationing router isn't mistaken for a silent one when its late replies use up its ration" (
  seed: u32,
  hop_delay_ms: LongHopDelay,
  every_ms: RefillTime,
  burst: Burst,
) {
  topology = network(
    random_sketch(seed),
    seed,
    rationing_routers(),
    every_ms,
    burst,
    hop_delay_ms: hop_delay_ms,
  )
  done = run(topology, "xyz", each(usual_settings(), with_reuse()))
  audit(done)

  // Past the timeout's reach, the destination's near and far paths can't be told apart by their hop
  // limit. So it may miss a probe there, but only on a flow that it has also answered nearer in.
  answers = Map.of_pairs(done.wire)
  for probe, answer in answers {
    if answer == true_answer(topology, probe) { continue }
    expect answer is :silence and 2 * probe.hop * hop_delay_ms > 250
    expect answers.any((nearer, its_answer) => {
      nearer.destination == probe.destination
        and nearer.flow == probe.flow
        and nearer.hop < probe.hop
        and its_answer == :reply(probe.destination)
    })
  }
}

test "a rationing router is heard at the near end of a loop, while its far end is too late" {
  // Replies are in time as far as hop 4, where f is. Its loop brings other flows back at hop 5.
  sketch = "a>C b>d C>fe d>gge e>f f>ifh f:y>h g>i h>i i>k j>k k:x>x k:y>y k:z>z"
  topology = network(sketch, 196_711, every_node, 3, hop_delay_ms: 26)
  done = run(topology, "xyz", Settings {
    ..with_reuse(),
    limits: Limits { ..usual_limits, max_flows: 100 },
  })

  check_answers(done, topology)
}

// In these, y's probes reach z too late at hop 3, and z's own are in time at hop 2.
fn check_contested_host(sketch: Str, timeout: Duration) {
  sim.set_max_delay(0ms)
  topology = network(sketch, rationed: "z", every_ms: 1000, hop_delay_ms: 50)
  settings = Settings {
    ..usual_settings(),
    timeout,
    limits: Limits { ..usual_limits, max_flows: 30 },
  }

  check_answers(run(topology, "yz", settings, lag: 1ms), topology)
}

test "a rationing router is heard though its replies are only just in time" {
  check_contested_host("a:y>b a:z>z b>z z>y", 200ms)
}

test "a rationing router is heard though no reply has shown how long a hop takes" {
  check_contested_host("A:y>B A:z>z B>z z>y", 250ms)
}

type Reach = Int where 2 <= it <= 7

test "within the timeout's reach every probe gets its true answer, whatever is sent past it" (
  seed: u32,
  reach: Reach,
  every_ms: RefillTime,
) {
  sim.set_max_delay(0ms)
  var sketch = random_sketch(seed)
  for router in each("", "ab", "abcd").chars {
    sketch = sketch.replace("{router}", "{router}".upper_ascii())
  }

  topology = network(sketch, seed, every_node, every_ms, hop_delay_ms: 20)
  settings = Settings {
    ..with_reuse(),
    timeout: 40ms * reach,
    limits: Limits { ..usual_limits, max_flows: 30 },
  }

  done = run(topology, "xkyhzfdc", settings, lag: each(0ms, 1ms))
  audit(done)
  for probe, answer in Map.of_pairs(done.wire) {
    expect probe.hop > reach or answer == true_answer(topology, probe, settings.timeout)
  }
}

const shared_diamond = "a>bc b>d c>d d>e e:x>x e:y>y e:z>z"

test "early hops are mapped once, even by destinations that start together" {
  sim.set_max_delay(0ms)
  done = run(network(shared_diamond), "xyz", Settings { ..with_reuse(), parallel: each(1, 3) })
  audit(done)
  first = done.maps.first_where(map => map.reused is none) else panic("somebody maps them")
  for map in done.maps {
    if map.destination == first.destination { continue }
    expect map.reused == Gate { owner: first.destination, hop: 4, router: ip('e') }

    // That's the scout at the first three hops, the row for two at e, and six flows past it.
    expect map.probes == 3 + 11 + 6 and map.routers.size == 2
  }
}

// Maps y and then z, and returns the router at which z's own map begins.
fn reused_gate(sketch: Str, seed: Int) -> Addr? {
  done = run(network(sketch, seed), "yz", Settings { ..with_reuse(), parallel: 1 })
  audit(done)
  done.maps[1].reused?.router
}

test "hops aren't reused past a router that sends the destination another way" {
  expect reused_gate("a>b b:y>c b:z>d c>e d>e e:y>y e:z>z", 0) == ip('b')
  expect reused_gate("a:y>b a:z>c b>d c>d d:y>y d:z>z", 0) is none
}

test "a router that only some of the destination's flows pass isn't taken as a gate" {
  expect reused_gate("a>b b:y>c b:z>cd c:y>y c:z>z d>z", each(0..6)) == ip('b')
}

test "hops are only reused if the limit on flows leaves room to check them" {
  max_flows = each(5, 6)
  settings = Settings { ..with_reuse(), parallel: 1, limits: Limits { ..usual_limits, max_flows } }
  done = run(network("a>b b:y>y b:z>z"), "yz", settings)
  audit(done)
  expect (done.maps[1].reused is not none) == (max_flows == 6)
}

test "fewer hops are reused if the limit on flows leaves no room to check the wider ones" {
  max_flows = each(10, 11)
  settings = Settings { ..with_reuse(), parallel: 1, limits: Limits { ..usual_limits, max_flows } }
  done = run(network("a>b b>cd c>e d>e e:y>y e:z>z"), "yz", settings)
  audit(done)
  expect done.maps[1].reused?.router == if max_flows == 11 { ip('e') } else { ip('b') }
}

test "hops that are reused at second hand get the same check" {
  topology = network("a>bc b>d c>d d:x>x d>e e:y>y e:z>z")
  done = run(topology, "xyz", Settings { ..with_reuse(), parallel: 1 })
  audit(done)
  expect done.maps[2].reused?.owner == ip('y') and done.maps[2].probes == 3 + 11 + 6
}

// Only x's flows can take c. If they miss it at first, steering for the fork at h can find it. By
// then y has reused x's hops, since f holds x up, and z has reused them with more of y's. Longer
// ways make later owners.
const late_branch =
  "a:x>bbbbbbbc a>b b>d c>e e>g g>i i>x d:x>f f>h h>jk j>x k>x " + "d>l l>m m>n n>o o:y>y o:z>p p>z"

fn run_late_branch(seed: Int, settings: Settings, sketch: Str = late_branch) -> Run {
  run(network(sketch, seed, rationed: "f"), "xyz", settings)
}

// Says whether z's last probe was one more for the check of its reused hops.
fn did_check_grow(done: Run) -> Bool {
  last = done.wire.last_where(((probe, _)) => probe.destination == ip('z'))
  last?.0.hop == done.maps[2].reused?.hop
}

test "a check grows if an owner finds another early router after its hops were reused" {
  sim.set_max_delay(0ms)
  runs = List.filled_by(40, seed => run_late_branch(seed, with_reuse()))
  for done in runs { audit(done) }
  expect runs.any(done => did_check_grow(done))
}

test "reused hops are mapped after all if their check outgrows the limit on flows" {
  sim.set_max_delay(0ms)
  settings = Settings { ..with_reuse(), limits: Limits { ..usual_limits, max_flows: 10 } }
  runs = List.filled_by(40, seed => run_late_branch(seed, settings))
  for done in runs { audit(done) }

  // Had the width been known in time, z would have reused the hop before b.
  expect runs.any(done => done.maps.all(map => map.reused is none))
}

// Only y's flows can take c, which leads around d. They often miss it until steering looks for the
// branches of d's fork. z's longer way makes y the owner.
fn way_around(through: Str) -> Text {
  "a>b b:y>eeeeec b>e e>d c>{through} {through}>y d:y>fghi f>y g>y h>y i>y "
    + "d:z>l l>m m:z>z m:x>x d:x>l"
}

test "no hops stay reused once their owner gets another answer where they end" {
  sim.set_max_delay(0ms)
  sketch = way_around(each("j", "J"))
  settings = Settings { ..with_reuse(), parallel: each(1, 2, 3) }
  for seed in 0..20 { audit(run(network(sketch, seed), "yzx", settings)) }
}

test "a fallen gate costs no check, and leaves the gates before it and other owners' to reuse" {
  sketch = way_around(each("j", "J"))
  settings = Settings { ..with_reuse(), parallel: 1 }
  var runs = List.filled_by(20, seed => run(network(sketch, seed), "yzx", settings))
  runs.retain(done => done.wire.any(((_, answer)) => answer == :reply(ip('c'))))
  expect not runs.is_empty()
  for done in runs {
    // That's the scout at hop 1, and six flows at each of the other hops.
    expect done.maps[1].reused?.router == ip('b') and done.maps[1].probes == 1 + 6 * 6
    expect done.maps[2].reused?.owner == ip('z')
  }
}

test "reused hops are mapped after all if a flow loops back into them" {
  var late_discoveries = 0
  for seed in 0..12 {
    done =
      run(network("a>b b>c c:y>y c:z>zza", seed), "yz", Settings { ..with_reuse(), parallel: 1 })
    audit(done)

    // Six flows can all miss the way back, and then nothing contradicts the reuse.
    looped = done.wire.filter(((probe, answer)) => probe.hop == 4 and answer == :reply(ip('a')))
    expect (done.maps[1].reused is none) == not looped.is_empty()
    expect done.maps[1].loops.is_empty() == looped.is_empty()
    if looped.first() is some((probe, _)) and probe.flow != 0 { late_discoveries += 1 }
  }

  expect late_discoveries > 0
}

test "a destination that's one of the routers in the shared hops is reached" {
  // None of c's first six flows happens to go through c.
  topology = network("a>bcde b>f c>f d>f e>f f:y>y", 9)
  done = run(topology, "yc", Settings { ..with_reuse(), parallel: 1 })
  expect done.maps[1].reached_at_hop == 2
}

test "reused hops are mapped after all if a flow loops back to a branch that the scout missed" {
  done = run(network("a>bc b>d c>d d:y>y d:z>zc"), "yz", Settings { ..with_reuse(), parallel: 1 })
  expect done.maps[1].reused is none
  expect done.maps[1].loops.map(group => Set.of(group)) == [Set.of([ip('c'), ip('d')])]
}

test "reuse hides no destination or loop, however few flows check it" (seed: u32) {
  settings = Settings {
    ..with_reuse(),
    stopping: parse_table(each("1 1\n2 2\n3 3", "1 3\n2 8\n3 12")),
    parallel: each(1, 8),
  }

  audit(run(network(random_sketch(seed), seed), "xyzkjihgfedcb", settings))
}

test "reuse seldom hides an early branch that drops one destination's flows, at any fork" {
  sim.set_max_delay(0ms)
  branches = "bcdefghi"[..each(2, 4, 8)]
  sketch = "a>{branches} b:z> k:y>y k:z>z " + branches.chars.map(router => "{router}>k").join(" ")
  misses = List.filled_by(50, seed => reused_gate(sketch, seed)).count(gate => gate is not none)
  expect misses <= 1
}

const fork_before_r = "a>bcde b>j c>j d>j e>j j>q q>r"

// Each of these has new flows sent past r, before r is explored for z.
fn probed_past_r() -> Text {
  each(
    // The check for reuse goes one, two or three hops past it.
    "{fork_before_r} r:y>k k:y>y k>z",
    "{fork_before_r} r:y>k k>l l:y>y l>z",
    "{fork_before_r} r:y>k k>l l>m m:y>y m>z",

    // Few flows take r, so steering for the fork at m may be the first to meet it.
    "a>q q>{"j".repeat(30)}r j>l l>m m>bcde b>z c>z d>z e>z k>z",
  )
}

test "a fork in a loop hides no branch from a demanding table, whatever was probed before it" {
  set_time_limit(120s)
  sim.set_max_delay(0ms)

  // One of r's three equal branches leads back to it, in one to three hops.
  sketch = "{probed_past_r()} r:z>{each("r", "s", "q", "t")}kz s>r t>q"
  destinations = if sketch.contains(">y") { "yz" } else { "z" }

  // Flows that are drawn fairly miss one of three branches 1 time in 60,000.
  stopping = parse_table("1 20\n2 30\n3 40\n4 200")
  for seed in 0..4 {
    done =
      run(network(sketch, seed), destinations, Settings { ..with_reuse(), stopping, parallel: 1 })
    audit(done)
    links = done.maps[destinations.size - 1].links.filter(link => link.from == ip('r'))
    expect links.is_empty() or Set.of(links.map(link => link.to)).size == 3
  }
}

test "a failed check's flows aren't probed past a router that a shorter way leads to" {
  // r is y's gate, at hop 4. Half of z's flows get there at hop 2.
  sketch = "a>b a:z>br b>c c>r r:y>y r:z>z"
  var failed_checks = 0
  for seed in 0..12 {
    done = run(network(sketch, seed), "yz", Settings { ..with_reuse(), parallel: 1 })
    map = done.maps[1]
    if map.reused is not none or not map.links.any(link => link.flow == 0 and link.hop == 4) {
      continue
    }

    expect not map.links.any(link => link.from == ip('r') and 1 <= link.flow <= 5)
    failed_checks += 1
  }

  expect failed_checks > 0
}

test "whatever order the tasks run in, the maps agree with the wire" {
  topology = network(shared_diamond, rationed: "ad", burst: each(1, 3))
  simulate(only: [], () => {
    done = run(topology, "xyz", with_reuse())
    audit(done)
    check_answers(done, topology)
  })
}

test "whatever order the tasks run in, a reply that's only just in time is never overlooked" {
  topology = network("a>b b:y>y b:z>z", rationed: "b", every_ms: 1000, hop_delay_ms: 50)
  destinations = each("z", "yz")
  simulate(only: [], () => {
    done = run(topology, destinations, Settings { ..usual_settings(), timeout: 200ms })
    check_answers(done, topology)
  })
}

test "a run ends under any tight limits, and stays within them" (
  seed: u32,
  max_hops: TightLimit,
  max_silent: TightLimit,
  max_flows: TightLimit,
) {
  settings = Settings {
    ..each(usual_settings(), with_reuse()),
    stopping: parse_table(each("1 1", "1 2\n2 3", "1 6\n2 11\n3 16")),
    limits: Limits { max_hops, max_silent, max_flows },
  }

  done = run(network(random_sketch(seed), seed), "xyzde", settings)
  expect done.maps.size == 5
  audit(done)
}

type FewProbes = Int where 1 <= it <= 150

test "however few probes a map may have, the run ends and agrees with the wire" (
  seed: u32,
  max_probes: FewProbes,
) {
  settings = Settings {
    ..each(usual_settings(), with_reuse()),
    stopping: parse_table(each("1 1\n2 2\n3 3", "1 6\n2 11\n3 16")),
    parallel: each(1, 8),
    max_probes,
  }

  topology = network(random_sketch(seed), seed, "bdk")
  done = run(topology, "xyzkh", settings)
  audit(done)
  check_answers(done, topology)
}

test "however large the table's rows are, a map is planned within its limit on probes" (
  seed: u32,
  max_probes: FewProbes,
) {
  huge = Size.largest()
  settings = Settings {
    ..each(usual_settings(), with_reuse()),
    stopping: parse_table(each("1 {huge}", "1 2\n2 {huge}", "1 2\n2 3\n3 {huge}")),
    limits: Limits { ..usual_limits, max_flows: each(huge, Int.max_value()) },
    max_probes,
  }

  audit(run(network(random_sketch(seed), seed), "xyzkh", settings))
}

test "a limit that no map needs more than changes nothing, and a lower one is noticed" (seed: u32) {
  sim.set_max_delay(0ms)
  topology = network(random_sketch(seed), seed, each("", "bdk"))
  settings = Settings { ..each(usual_settings(), with_reuse()), parallel: each(1, 8) }
  free = run(topology, "xyz", settings)
  most = free.maps.map(map => map.probes).max() else panic("there are three maps")
  enough = run(topology, "xyz", Settings { ..settings, max_probes: most })
  expect enough.maps == free.maps and enough.wire == free.wire and enough.time == free.time

  short = run(topology, "xyz", Settings { ..settings, max_probes: most - 1 })
  audit(short)
  expect short.maps.any(map => map.stopped_early)
}

// Returns the probes that z's map has with no limit, a round at a time and each round by its flows.
fn probes_in_turn(topology: Topology, settings: Settings) -> List<Probe> {
  var order = List<Probe>()
  _ = follow_planner(topology, settings.stopping, settings.limits, (_, probes) => {
    order.extend(probes.sorted_by(probe => probe.flow))
  })

  order
}

test "a map gets the first of its usual probes, and is marked if there were more" (
  seed: u32,
  max_probes: FewProbes,
) {
  topology = network(random_sketch(seed), seed)
  settings = Settings { ..with_reuse(), stopping: parse_table(each("1 3", "1 6\n2 11\n3 16")) }
  needed = probes_in_turn(topology, settings)
  limit = each(max_probes, needed.size - 1, needed.size)
  done = run(topology, "z", Settings { ..settings, max_probes: limit })
  expect Set.of(done.wire.map(((probe, _)) => probe)) == Set.of(needed.first_items(limit))
  expect done.maps[0].stopped_early == (needed.size > limit)
}

test "only the hops that a map finished before it stopped are reused, and nobody waits for more" {
  sim.set_max_delay(0ms)
  topology = network("a>b b>cd c>e d>e e>f f:x>x f:y>y f:z>z")
  parallel = each(1, 3)
  var gates = Set<Addr?>()
  for max_probes in 1..70 {
    done = run(topology, "xyz", Settings { ..with_reuse(), parallel, max_probes })
    audit(done)
    for map in done.maps {
      gates.add(map.reused?.router)
      gate = map.reused else continue
      owner = done.maps.first_where(other => other.destination == gate.owner) else panic("no owner")
      expect owner.routers.all(router => {
        router.hops[0] >= gate.hop or router.status is :fully_explored
      })
    }
  }

  expect gates.has(none) and "bef".bytes.all(router => gates.has(ip(router)))
}

test "hops aren't reused if the probes run out during their check" {
  // y is the router where the shared hops end. z's scout takes 8 probes, and its check 5 more.
  topology = network("a>y y>b b>c c>d d>e e>f f>z")
  max_probes = each(12, 13)
  done = run(topology, "yz", Settings { ..with_reuse(), parallel: 1, max_probes })
  audit(done)
  expect done.maps.map(map => map.stopped_early) == [false, true]
  expect (done.maps[1].reused is not none) == (max_probes == 13)
  expect done.maps[1].routers[0].address == if max_probes == 13 { ip('y') } else { ip('a') }
}

test "reuse is given up if its check has to grow, and the probes run out" {
  sim.set_max_delay(0ms)

  // This fork makes z need more probes than the others.
  sketch = late_branch.replace("p>z", "p>qrstuvw q>z r>z s>z t>z u>z v>z w>z")
  var given_up = 0
  for seed in 0..40 {
    free = run_late_branch(seed, with_reuse(), sketch)
    max_probes = free.maps[2].probes - 1
    if not did_check_grow(free) or free.maps[..2].any(map => map.probes > max_probes) { continue }

    done = run_late_branch(seed, Settings { ..with_reuse(), max_probes }, sketch)
    audit(done)
    expect done.maps[2].stopped_early and done.maps[2].reused is none
    given_up += 1
  }

  expect given_up > 0
}

test "whatever order the tasks run in, maps that stop early keep nobody waiting" {
  topology = network(shared_diamond, rationed: "ad")
  max_probes = each(3, 19, 45)
  simulate(only: [], () => audit(run(topology, "xyz", Settings { ..with_reuse(), max_probes })))
}
