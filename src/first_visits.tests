// Whole runs in which flows may come back to a fork. planner.tests has the single rounds.
import sim
import ./settings { Settings }
import ./sketch { ip, network }
import ./stopping { parse_table }
import ./wire { audit, run, with_reuse }

const fork_before_r = "a>bcde b>j c>j d>j e>j j>q q>r"

// Each of these has new flows sent past r, before r is explored for z.
fn probed_past_r() -> Text {
  each(
    // The check for reuse goes one, two or three hops past it.
    "{fork_before_r} r:y>k k:y>y k>z",
    "{fork_before_r} r:y>k k>l l:y>y l>z",
    "{fork_before_r} r:y>k k>l l>m m:y>y m>z",

    // Few flows take r, so steering for the fork at m may be the first to meet it.
    "a>q q>{"j".repeat(30)}r j>l l>m m>bcde b>z c>z d>z e>z k>z",
  )
}

test "a fork in a loop hides no branch from a demanding table, whatever was probed before it" {
  set_time_limit(120s)
  sim.set_max_delay(0ms)

  // One of r's three equal branches leads back to it, in one to three hops.
  sketch = "{probed_past_r()} r:z>{each("r", "s", "q", "t")}kz s>r t>q"
  destinations = if sketch.contains(">y") { "yz" } else { "z" }

  // Flows that are drawn fairly miss one of three branches 1 time in 60,000.
  stopping = parse_table("1 20\n2 30\n3 40\n4 200")
  for seed in 0..4 {
    done =
      run(network(sketch, seed), destinations, Settings { ..with_reuse(), stopping, parallel: 1 })
    audit(done)
    links = done.maps[destinations.size - 1].links.filter(link => link.from == ip('r'))
    expect links.is_empty() or Set.of(links.map(link => link.to)).size == 3
  }
}

test "a failed check's flows aren't probed past a router that a shorter way leads to" {
  // r is y's gate, at hop 4. Half of z's flows get there at hop 2.
  sketch = "a>b a:z>br b>c c>r r:y>y r:z>z"
  var failed_checks = 0
  for seed in 0..12 {
    done = run(network(sketch, seed), "yz", Settings { ..with_reuse(), parallel: 1 })
    map = done.maps[1]
    if map.reused is not none or not map.links.any(link => link.flow == 0 and link.hop == 4) {
      continue
    }

    expect not map.links.any(link => link.from == ip('r') and 1 <= link.flow <= 5)
    failed_checks += 1
  }

  expect failed_checks > 0
}
