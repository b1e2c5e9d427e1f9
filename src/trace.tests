import ./helpers { trace_of }
import ./sketch { ip, letter_of }

fn links_of(flows: Str) -> Text {
  trace_of(flows).links().map(link => "{letter_of(link.from)}{letter_of(link.to)}").join(" ")
}

test links_of {
  "abz"     => "ab bz"
  "a. .b"   => ""  // The hops are consecutive, but the flows differ.
  "a.z"     => ""
  "a*z"     => ""
  "abd ace" => "ab bd ac ce"
  "aa"      => "aa"
}

test "flows that fall silent at the same hops each keep a stretch of their own" {
  expect trace_of("a**z a**z **. a*b*").stretches() == [
    Stretch { flow: 0, first_hop: 2, last_hop: 3, before: ip('a'), after: ip('z') },
    Stretch { flow: 1, first_hop: 2, last_hop: 3, before: ip('a'), after: ip('z') },
    Stretch { flow: 2, first_hop: 1, last_hop: 2, before: none, after: none },
    Stretch { flow: 3, first_hop: 2, last_hop: 2, before: ip('a'), after: ip('b') },
    Stretch { flow: 3, first_hop: 4, last_hop: 4, before: ip('b'), after: none },
  ]
}

test "the last hop that a probe can have ends a stretch" {
  expect trace_of("*".repeat(255)).stretches()
    == [Stretch { flow: 0, first_hop: 1, last_hop: 255, before: none, after: none }]
}

test "a router's tally has the flows that were seen there and probed one hop on" {
  tallies = trace_of("abz ac a.z .b a*z .*z xab").tallies()
  at_a = tallies[Point { router: ip('a') }]
  expect at_a.flows.keys() == [0, 1, 4, 6] and at_a.has_silence
  expect at_a.branches.keys() == [ip('b'), ip('c')]
  expect tallies[Point { router: ip('b') }].flows.keys() == [0]
  expect tallies[Point { router: ip('a'), silent_hops: 1 }].flows.keys() == [4]
}

// Returns the flows and hops that get the room, and whether the trace has then stopped early.
fn admitted(room: Size, wanted: [(Flow, Hop)]) -> (List<(Flow, Hop)>, Bool) {
  var trace = Trace(ip('z'), room + 1)
  trace.record(trace.probe(0, 1), :silence)
  probes = trace.admit(wanted.map(((flow, hop)) => trace.probe(flow, hop)))
  (probes.map(probe => (probe.flow, probe.hop)), trace.stopped_early)
}

test admitted {
  0, []                       => ([], false)
  0, [(1, 2)]                 => ([], true)
  3, [(5, 2), (9, 2), (1, 3)] => ([(5, 2), (9, 2), (1, 3)], false)
  2, [(5, 2), (9, 2), (1, 3)] => ([(5, 2), (1, 3)], true)
  1, [(5, 2), (9, 2), (1, 3)] => ([(1, 3)], true)
  1, [(5, 4), (5, 2)]         => ([(5, 4)], true)
}
