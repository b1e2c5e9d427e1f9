// Whole runs in which destinations may reuse each other's early hops.
import addr { Addr }
import sim
import ./atlas { Gate }
import ./helpers { usual_limits }
import ./limits { Limits }
import ./sketch { ip, network, random_sketch, shared_diamond }
import ./stopping { parse_table }
import ./wire { Run, audit, run, with_reuse }

// Maps y and then z, and returns the router at which z's own map begins.
fn reused_gate(sketch: Str, seed: Int) -> Addr? {
  done = run(network(sketch, seed), "yz", Settings { ..with_reuse(), parallel: 1 })
  audit(done)
  done.maps[1].reused?.router
}

// Only x's flows can take c. If they miss it at first, steering for the fork at h can find it. By
// then y has reused x's hops, since f holds x up, and z has reused them with more of y's. Longer
// ways make later owners.
const late_branch =
  "a:x>bbbbbbbc a>b b>d c>e e>g g>i i>x d:x>f f>h h>jk j>x k>x " + "d>l l>m m>n n>o o:y>y o:z>p p>z"

fn run_late_branch(seed: Int, settings: Settings, sketch: Str = late_branch) -> Run {
  run(network(sketch, seed, rationed: "f"), "xyz", settings)
}

// Says whether z's last probe was one more for the check of its reused hops.
fn did_check_grow(done: Run) -> Bool {
  last = done.wire.last_where(((probe, _)) => probe.destination == ip('z'))
  last?.0.hop == done.maps[2].reused?.hop
}

// Only y's flows can take c, which leads around d. They often miss it until steering looks for the
// branches of d's fork. z's longer way makes y the owner.
fn way_around(through: Str) -> Text {
  "a>b b:y>eeeeec b>e e>d c>{through} {through}>y d:y>fghi f>y g>y h>y i>y "
    + "d:z>l l>m m:z>z m:x>x d:x>l"
}

test "early hops are mapped once, even by destinations that start together" {
  sim.set_max_delay(0ms)
  done = run(network(shared_diamond), "xyz", Settings { ..with_reuse(), parallel: each(1, 3) })
  audit(done)
  first = done.maps.first_where(map => map.reused is none) else panic("somebody maps them")
  for map in done.maps {
    if map.destination == first.destination { continue }
    expect map.reused == Gate { owner: first.destination, hop: 4, router: ip('e') }

    // That's the scout at the first three hops, the row for two at e, and six flows past it.
    expect map.probes == 3 + 11 + 6 and map.routers.size == 2
  }
}

test "hops aren't reused past a router that sends the destination another way" {
  expect reused_gate("a>b b:y>c b:z>d c>e d>e e:y>y e:z>z", 0) == ip('b')
  expect reused_gate("a:y>b a:z>c b>d c>d d:y>y d:z>z", 0) is none
}

test "a router that only some of the destination's flows pass isn't taken as a gate" {
  expect reused_gate("a>b b:y>c b:z>cd c:y>y c:z>z d>z", each(0..6)) == ip('b')
}

test "hops are only reused if the limit on flows leaves room to check them" {
  max_flows = each(5, 6)
  settings = Settings { ..with_reuse(), parallel: 1, limits: Limits { ..usual_limits, max_flows } }
  done = run(network("a>b b:y>y b:z>z"), "yz", settings)
  audit(done)
  expect (done.maps[1].reused is not none) == (max_flows == 6)
}

test "fewer hops are reused if the limit on flows leaves no room to check the wider ones" {
  max_flows = each(10, 11)
  settings = Settings { ..with_reuse(), parallel: 1, limits: Limits { ..usual_limits, max_flows } }
  done = run(network("a>b b>cd c>e d>e e:y>y e:z>z"), "yz", settings)
  audit(done)
  expect done.maps[1].reused?.router == if max_flows == 11 { ip('e') } else { ip('b') }
}

test "hops that are reused at second hand get the same check" {
  topology = network("a>bc b>d c>d d:x>x d>e e:y>y e:z>z")
  done = run(topology, "xyz", Settings { ..with_reuse(), parallel: 1 })
  audit(done)
  expect done.maps[2].reused?.owner == ip('y') and done.maps[2].probes == 3 + 11 + 6
}

test "a check grows if an owner finds another early router after its hops were reused" {
  sim.set_max_delay(0ms)
  runs = List.filled_by(40, seed => run_late_branch(seed, with_reuse()))
  for done in runs { audit(done) }
  expect runs.any(done => did_check_grow(done))
}

test "reused hops are mapped after all if their check outgrows the limit on flows" {
  sim.set_max_delay(0ms)
  settings = Settings { ..with_reuse(), limits: Limits { ..usual_limits, max_flows: 10 } }
  runs = List.filled_by(40, seed => run_late_branch(seed, settings))
  for done in runs { audit(done) }

  // Had the width been known in time, z would have reused the hop before b.
  expect runs.any(done => done.maps.all(map => map.reused is none))
}

test "no hops stay reused once their owner gets another answer where they end" {
  sim.set_max_delay(0ms)
  sketch = way_around(each("j", "J"))
  settings = Settings { ..with_reuse(), parallel: each(1, 2, 3) }
  for seed in 0..20 { audit(run(network(sketch, seed), "yzx", settings)) }
}

test "a fallen gate costs no check, and leaves the gates before it and other owners' to reuse" {
  sketch = way_around(each("j", "J"))
  settings = Settings { ..with_reuse(), parallel: 1 }
  var runs = List.filled_by(20, seed => run(network(sketch, seed), "yzx", settings))
  runs.retain(done => done.wire.any(((_, answer)) => answer == :reply(ip('c'))))
  expect not runs.is_empty()
  for done in runs {
    // That's the scout at hop 1, and six flows at each of the other hops.
    expect done.maps[1].reused?.router == ip('b') and done.maps[1].probes == 1 + 6 * 6
    expect done.maps[2].reused?.owner == ip('z')
  }
}

test "reused hops are mapped after all if a flow loops back into them" {
  var late_discoveries = 0
  for seed in 0..12 {
    done =
      run(network("a>b b>c c:y>y c:z>zza", seed), "yz", Settings { ..with_reuse(), parallel: 1 })
    audit(done)

    // Six flows can all miss the way back, and then nothing contradicts the reuse.
    looped = done.wire.filter(((probe, answer)) => probe.hop == 4 and answer == :reply(ip('a')))
    expect (done.maps[1].reused is none) == not looped.is_empty()
    expect done.maps[1].loops.is_empty() == looped.is_empty()
    if looped.first() is some((probe, _)) and probe.flow != 0 { late_discoveries += 1 }
  }

  expect late_discoveries > 0
}

test "a destination that's one of the routers in the shared hops is reached" {
  // None of c's first six flows happens to go through c.
  topology = network("a>bcde b>f c>f d>f e>f f:y>y", 9)
  done = run(topology, "yc", Settings { ..with_reuse(), parallel: 1 })
  expect done.maps[1].reached_at_hop == 2
}

test "reused hops are mapped after all if a flow loops back to a branch that the scout missed" {
  done = run(network("a>bc b>d c>d d:y>y d:z>zc"), "yz", Settings { ..with_reuse(), parallel: 1 })
  expect done.maps[1].reused is none
  expect done.maps[1].loops.map(group => Set.of(group)) == [Set.of([ip('c'), ip('d')])]
}

test "reuse hides no destination or loop, however few flows check it" (seed: u32) {
  settings = Settings {
    ..with_reuse(),
    stopping: parse_table(each("1 1\n2 2\n3 3", "1 3\n2 8\n3 12")),
    parallel: each(1, 8),
  }

  audit(run(network(random_sketch(seed), seed), "xyzkjihgfedcb", settings))
}

test "reuse seldom hides an early branch that drops one destination's flows, at any fork" {
  sim.set_max_delay(0ms)
  branches = "bcdefghi"[..each(2, 4, 8)]
  sketch = "a>{branches} b:z> k:y>y k:z>z " + branches.chars.map(router => "{router}>k").join(" ")
  misses = List.filled_by(50, seed => reused_gate(sketch, seed)).count(gate => gate is not none)
  expect misses <= 1
}

test "only the hops that a map finished before it stopped are reused, and nobody waits for more" {
  sim.set_max_delay(0ms)
  topology = network("a>b b>cd c>e d>e e>f f:x>x f:y>y f:z>z")
  parallel = each(1, 3)
  var gates = Set<Addr?>()
  for max_probes in 1..70 {
    done = run(topology, "xyz", Settings { ..with_reuse(), parallel, max_probes })
    audit(done)
    for map in done.maps {
      gates.add(map.reused?.router)
      gate = map.reused else continue
      owner = done.maps.first_where(other => other.destination == gate.owner) else panic("no owner")
      expect owner.routers.all(router => {
        router.hops[0] >= gate.hop or router.status is :fully_explored
      })
    }
  }

  expect gates.has(none) and "bef".bytes.all(router => gates.has(ip(router)))
}

test "hops aren't reused if the probes run out during their check" {
  // y is the router where the shared hops end. z's scout takes 8 probes, and its check 5 more.
  topology = network("a>y y>b b>c c>d d>e e>f f>z")
  max_probes = each(12, 13)
  done = run(topology, "yz", Settings { ..with_reuse(), parallel: 1, max_probes })
  audit(done)
  expect done.maps.map(map => map.stopped_early) == [false, true]
  expect (done.maps[1].reused is not none) == (max_probes == 13)
  expect done.maps[1].routers[0].address == if max_probes == 13 { ip('y') } else { ip('a') }
}

test "reuse is given up if its check has to grow, and the probes run out" {
  sim.set_max_delay(0ms)

  // This fork makes z need more probes than the others.
  sketch = late_branch.replace("p>z", "p>qrstuvw q>z r>z s>z t>z u>z v>z w>z")
  var given_up = 0
  for seed in 0..40 {
    free = run_late_branch(seed, with_reuse(), sketch)
    max_probes = free.maps[2].probes - 1
    if not did_check_grow(free) or free.maps[..2].any(map => map.probes > max_probes) { continue }

    done = run_late_branch(seed, Settings { ..with_reuse(), max_probes }, sketch)
    audit(done)
    expect done.maps[2].stopped_early and done.maps[2].reused is none
    given_up += 1
  }

  expect given_up > 0
}
