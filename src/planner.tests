import ./helpers {
  answer_of, explored, follow_planner, trace_of, true_answer, usual_limits, usual_table,
  way_lengths,
}
import ./probe { Answer }
import ./sketch { ip, network, random_sketch }
import ./stopping { Tally, parse_table }
import ./topology { Topology }

// Counts the flows that the router replied to and that were probed one hop on.
fn flows_past(trace: Trace, router: u8) -> Int {
  flows = trace.answers.filter_map((probe, _) => {
    before = trace.answers.get(Probe { ..probe, hop: Hop.of(probe.hop - 1) else return none })
    if before == :reply(ip(router)) { probe.flow } else { none }
  })

  Set.of(flows).size
}

fn deepest_hop(trace: Trace) -> Int? { trace.answers.map((probe, _) => probe.hop).max() }

test "a path with no fork takes six probes at each hop" {
  expect explored(network("a>b b>c c>z")).answers.size == 24
}

test "each router of a diamond gets its own row of the table" {
  trace = explored(network("a>bcd b>e c>ef d>f e>z f>z"))
  expect "abcdefz".bytes.map(router => flows_past(trace, router)) == [16, 6, 11, 6, 6, 6, 0]
}

test "a router is explored once, though paths of two lengths lead to it" {
  trace = explored(network("a>bc b>c c>d d>z"))
  expect "abcd".bytes.map(router => flows_past(trace, router)) == [11, 6, 6, 6]
}

test "a loop is followed once around" {
  expect deepest_hop(explored(network("a>b b>c c>b z"))) == 4
}

test "a fork is found behind silence, and endless silence is given up" {
  trace = explored(network("a>B B>C C>de d>z e>z"))
  expect flows_past(trace, 'd') == 6 and flows_past(trace, 'e') == 6
  expect deepest_hop(explored(network("a>b z"))) == 6
}

test "the scout is only given up after silent hops in a row" {
  limits = Limits { ..usual_limits, max_silent: 2 }
  expect next_scout_probe(trace_of("*a*b*"), limits)?.hop == 6
  expect next_scout_probe(trace_of("*a**"), limits) is none
}

test "a branch that steering stumbles on reopens its fork" {
  // Two probes often miss one of a's branches, and steering for the other then finds it.
  var reopened = 0
  for seed in 0..50 {
    trace = explored(network("a>bc b>de c>f d>z e>z f>z", seed), parse_table("1 2\n2 9"))
    at_a = trace.tallies()[Point { router: ip('a') }]
    expect at_a.flows.size == if at_a.branches.size == 2 { 9 } else { 2 }
    if at_a.branches.size == 2 and trace.answer_at(0, 2) == trace.answer_at(1, 2) { reopened += 1 }
  }

  expect reopened > 0
}

test "the limits on hops and flows are kept" {
  topology = network("a>bcd b>e c>e d>e e>z")
  expect deepest_hop(explored(topology, limits: Limits { ..usual_limits, max_hops: 2 })) == 2
  trace = explored(topology, limits: Limits { ..usual_limits, max_flows: 4 })
  expect trace.answers.count((probe, _) => probe.hop == 1) == 4
}

test "steering leaves room for the flows that its own round takes to that hop" {
  // c needs three more flows, and is steered for at hop 3. b's two next probes fill that hop.
  trace = trace_of("abcz abcz acz ab ab")
  stopping = parse_table("1 6\n2 7")
  round = next_round(trace, stopping, Limits { ..usual_limits, max_flows: 5 }, 2)
  expect round?.probes == [trace.probe(3, 3), trace.probe(4, 3)]
}

// Returns the flow and the hop of each probe in the next round.
fn next_probes(flows: Str, check_flows: [Flow]) -> List<(Flow, Hop)> {
  var trace = trace_of(flows)
  trace.check_flows = Set.of(check_flows)
  round = next_round(trace, parse_table("1 1\n2 3"), usual_limits, 1) else return []
  round.probes.map(probe => (probe.flow, probe.hop))
}

// In each of these, r lacks one probe, which the first flow could give it.
test next_probes {
  "..r ar abr ab", []   => [(0, 4)]  // The way through b explains it.
  "..r ar abr ab", [0]  => [(1, 3)]  // A check's flow is only used if it can't have met r before.
  ".r ar abr ab", [0]   => [(0, 3)]
  "...r ar abr ab", []  => [(1, 3)]  // No way is that long.
  "..r arr abrz ab", [] => [(4, 2)]  // r is in a loop, so a new flow is steered to its nearest hop.
  "...qr aq", []        => [(2, 3)]  // That's where its way ends, though it hasn't been seen there.
  ".r abcr", []         => [(0, 3)]  // It has a shorter way, which a's probe missed.
}

// The first flow shows that b drops its flows, from hop 3 on.
test "flows that fall silent past a dead branch are followed back together, once the rest is done" {
  stopping = parse_table("1 1\n2 2")
  unfinished = trace_of("ab**** acde ...* ....*")
  expect next_round(unfinished, stopping, usual_limits, 1)?.probes == [unfinished.probe(1, 5)]

  finished = trace_of("ab**** acdez ...* ....*")
  expect next_round(finished, stopping, usual_limits, 1)?.probes
    == [finished.probe(2, 3), finished.probe(3, 4)]
}

test "a flow is followed back at once if nothing explains its silence, or it came out again" {
  trace = trace_of(each("abd acde ...*", "ab**** acde ...*x"))
  expect next_round(trace, parse_table("1 1\n2 2"), usual_limits, 1)?.probes == [trace.probe(2, 3)]
}

test "a flow that was put off is followed back if it may be in a silence that lacks flows" {
  // The silence after d has one flow of two.
  trace = trace_of("ab**** ab**** acd*z acdz acdz ...*")
  expect next_round(trace, parse_table("1 2\n2 3"), usual_limits, 3)?.probes == [trace.probe(5, 3)]
}

// Returns how many flows the next round starts at hop 2. Each letter of `started` is the answer to
// a flow that has been started there, and those that met silence have been followed to their ends.
fn flows_started(earlier: Str, started: Str) -> Int {
  var trace = trace_of(earlier)
  for letter in started.bytes {
    probe = new_flows(trace, 2, 1)[0]
    trace.record(probe, answer_of(letter))
    if letter == '*' {
      trace.record(Probe { ..probe, hop: 1 }, answer_of('a'))
      trace.record(Probe { ..probe, hop: 3 }, answer_of('z'))
    }
  }

  round = next_round(trace, parse_table("1 3\n2 4\n3 8"), usual_limits, 2) else return 0
  round.probes.count(probe => probe.hop == 2)
}

test flows_started {
  "a*z abz abz abz", "bbbbb"           => 3
  "a*z abz abz abz", "bbbbbbb"         => 1
  "a*z abz abz abz", "bbbbbbbb"        => 0
  "a*z abz abz abz", "bbbbbbb*bbbbbbb" => 1   // A flow that meets it begins the count again.
  "a*z abz abz abz ab ab ab ab ab", "" => 8   // Flows that came from hop 1 don't count.
  "a*z x*z abz abz abz", "bbbbbbb"     => 1   // One more flow can miss both silences.
  "a*z acz abz abz abz", "bbbbbbbb"    => 13  // c has replied, so its search goes on.
}

test "every fork that has no silence gets exactly the table's probes" (seed: u32) {
  stopping = each(usual_table(), parse_table("1 1\n2 2\n3 3"), parse_table("1 2\n2 3\n3 9"))
  trace = explored(network(random_sketch(seed), seed), stopping)
  tallies = trace.tallies()
  for router in "abcdefghijk".bytes {
    if not trace.answers.any((_, answer) => answer == :reply(ip(router))) { continue }
    tally = tallies[Point { router: ip(router) }]
    if not tally.has_silence {
      expect flows_past(trace, router) == stopping.rows[tally.branches.size - 1]
    }
  }
}

// The links that any of 3,000 flows takes, found by following each flow through the network.
fn true_links(topology: Topology) -> Set<(Addr, Addr)> {
  var links = Set<(Addr, Addr)>()
  for flow in 0..3000 {
    var previous = Answer.silence
    for hop in 1..=14 {
      answer = true_answer(topology, Probe { destination: ip('z'), flow, hop })
      if previous is :reply(from) and answer is :reply(to) { links.add((from, to)) }
      if answer == :reply(ip('z')) { break }
      previous = answer
    }
  }

  links
}

test "with a demanding table, the links that are found are the network's own" {
  for seed in 0..40 {
    topology = network(random_sketch(seed), seed)
    stopping = parse_table("1 40\n2 50\n3 60")
    trace = explored(topology, stopping, Limits { ..usual_limits, max_silent: 10 })
    expect Set.of(trace.links().map(link => (link.from, link.to))) == true_links(topology)
  }
}

test "the 95% table finds both branches of a fork at least 95% of the time" {
  found = List
    .filled_by(500, seed => explored(network("a>bc b>z c>z", seed)))
    .count(trace => { trace.routers_by_hop()[2].size == 2 })
  expect found >= 475
}

// Returns the points at a hop that too few flows have met to fill their row of the table.
fn scarce_points(trace: Trace, hop: Hop, stopping: StoppingTable) -> List<Point> {
  tallies = trace.tallies()
  met = trace.answers.filter_map((probe, answer) => (try trace.point_at(probe, answer), probe))
  met.group_by(((point, _)) => point).filter_map((point, meetings) => {
    if point.router == trace.destination or point.silent_hops >= usual_limits.max_silent {
      return none
    }

    row = try stopping.rows.get(max(tallies.get(point)?.least_branches() else 0, 1) - 1)
    flows = Set.of(meetings.map(((_, probe)) => probe.flow))
    if flows.size < row and meetings.any(((_, probe)) => probe.hop == hop) { point } else { none }
  })
}

// Says that a router is short of its row, has a way to it of this length, and was seen past its
// nearest way. So some of its flows may have been passed over, in case they had come around a loop.
fn lacks_first_visits(trace: Trace, hop: Hop, stopping: StoppingTable) -> Bool {
  answers =
    Map.of_pairs(trace.answers.map((probe, answer) => ((probe.flow, Int(probe.hop)), answer)))
  tallies = trace.tallies()
  trace.routers_by_hop().any((seen_at, routers) => routers.any(router => {
    if stopping.probes_wanted(tallies.get(Point { router }) else Tally {}) == 0 { return false }
    lengths = way_lengths(router, answers, usual_limits.max_hops)
    lengths.has(hop) and lengths.any(length => length < seen_at)
  }))
}

// `starts` has each flow's first probe, in the order that they were sent.
fn misses_of(silence: Point, hop: Hop, starts: [Probe], trace: Trace) -> Int {
  var misses = 0
  for probe in starts {
    if probe.hop != hop { continue }
    misses = if trace.point_at(probe, trace.answers[probe]) == silence { 0 } else { misses + 1 }
  }

  misses
}

test "a silence is searched for until the last row's number of flows miss it, and no longer" (
  seed: u32,
) {
  stopping = parse_table(each("1 2\n2 3", "1 3\n2 5\n3 8", "1 6\n2 11\n3 16"))
  last_row = stopping.rows[stopping.rows.size - 1]
  topology = network(each(random_sketch(seed), "a>bbbbbbcD b>e c>Fee D>ee F>z e>zzzzG"), seed)
  var starts: List<Probe> = [Probe { destination: ip('z'), flow: scout_flow, hop: 1 }]
  trace = follow_planner(topology, stopping, usual_limits, (so_far, probes) => {
    started = probes.filter(probe => not starts.any(start => start.flow == probe.flow))
    if started.first() is some(first) {
      expect scarce_points(so_far, first.hop, stopping).any(point => {
        point.silent_hops == 0
          or misses_of(point, first.hop, starts, so_far) + started.size <= last_row
      }) or lacks_first_visits(so_far, first.hop, stopping)
    }

    starts.extend(started)
  })

  for hop in Set.of(trace.answers.map((probe, _) => probe.hop)) {
    for point in scarce_points(trace, hop, stopping) {
      expect point.silent_hops > 0 and misses_of(point, hop, starts, trace) >= last_row
    }
  }
}
