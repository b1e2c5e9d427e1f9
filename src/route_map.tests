import ./helpers { explored, stopped_trace_of, trace_of, usual_limits, usual_table }
import ./probe { Answer }
import ./sketch { ip, letter_of, network, random_sketch }
import ./stopping { parse_table }

fn features_in(flows: Str) -> Text {
  map = draw(trace_of(flows), usual_table(), usual_limits)
  marks = map.routers.flat_map(router => {
    router.features.map(feature => "{letter_of(router.address)}:{feature.name}")
  })

  marks.join(" ")
}

test features_in {
  "abz abz"        => ""
  "abz acz"        => "a:fork z:rejoin"
  "abcz acz"       => "a:fork c:rejoin"
  "abz a*z"        => "a:fork z:rejoin"
  "a*z a*z"        => ""
  "a*bz a*cz"      => "a:fork_in_silence z:rejoin"
  "a*z a**"        => "a:fork_in_silence"
  "a**z a*"        => ""  // The second flow wasn't followed far enough to tell.
  "abcb"           => "b:in_loop c:in_loop"
  "abb"            => "b:in_loop"
  "ab*b"           => "b:in_loop"
  "abcb abz"       => "b:fork b:in_loop c:in_loop"
  "azz"            => ""
  "*bcz *cz"       => "c:rejoin"
  "*bz *bz"        => ""
  "*bcb"           => "b:in_loop c:in_loop"
  "abz .*z"        => ""  // Nothing says that the second flow's silence isn't b.
  "ab ..cded"      => "d:in_loop e:in_loop"  // No known way leads to c.
  "az*z"           => ""  // The destination missed a reply, which is no loop and no second path.
  "abdz acdz abda" => "a:fork a:in_loop b:in_loop c:in_loop d:fork d:rejoin d:in_loop"
  "abcz acz abcb"  => "a:fork b:rejoin b:in_loop c:fork c:rejoin c:in_loop"
}

test "a silent fork that drops some of its flows is marked" {
  map = draw(explored(network("a>B B>zC")), usual_table(), usual_limits)
  expect map.routers[0].features == [:fork_in_silence]
}

test "paths that part in a silent gateway rejoin" {
  map = draw(explored(network("A>bc b>c c>z")), usual_table(), usual_limits)
  expect map.routers.map(router => (router.address, router.features))
    == [(ip('b'), []), (ip('c'), [:rejoin]), (ip('z'), [])]
}

// A flow went from a router, or from the source, through some silent hops to another router.
data Move { from: Addr?, silent_hops: Int, to: Addr }

// Walks back from each reply. This model shares nothing with the map's links and stretches.
fn moves_in(trace: Trace) -> Set<Move> {
  Set.of(trace.answers.filter_map((probe, answer) => {
    :reply(to) = answer else return none
    for hop in reverse 1..probe.hop {
      :reply(from) = try trace.answer_at(probe.flow, hop) else continue
      if from == trace.destination { return none }
      return Move { from, silent_hops: probe.hop - hop - 1, to }
    }

    Move { from: none, silent_hops: probe.hop - 1, to }
  }))
}

// Returns the routers that one or more moves lead to from `start`, without entering `avoided`.
fn routers_past(start: Addr?, moves: Set<Move>, avoided: Addr? = none) -> Set<Addr> {
  var found = Set<Addr>()
  loop {
    known = found.size
    for move in moves {
      is_open = move.from == start or (move.from is some(from) and found.has(from))
      if is_open and move.to != avoided { found.add(move.to) }
    }

    if found.size == known { return found }
  }
}

// Says whether two flows fell silent past the router, and got different answers the same number of
// hops past it.
fn parts_in_silence(router: Addr, trace: Trace) -> Bool {
  var answers_at = Map<Int, Set<Answer>>()
  for probe, answer in trace.answers {
    if answer != :reply(router) { continue }
    var distance = 1
    while trace.answer_at(probe.flow, probe.hop + distance) is some(:silence) {
      distance += 1
      next = trace.answer_at(probe.flow, probe.hop + distance) else break
      answers_at.get_or_insert(distance, Set()).add(next)
    }
  }

  answers_at.any((_, answers) => answers.size > 1)
}

fn model_features(router: Addr, trace: Trace, moves: Set<Move>) -> List<Feature> {
  next_answers = Set.of(trace.answers.filter_map((probe, answer) => {
    if answer == :reply(router) { trace.answer_at(probe.flow, probe.hop + 1) } else { none }
  }))

  earlier = routers_past(none, moves, avoided: router)
  paths_in =
    moves.count(move => move.to == router and (move.from is not some(from) or earlier.has(from)))
  var features = List<Feature>()
  if router != trace.destination and next_answers.size > 1 { features.push(:fork) }
  if router != trace.destination and parts_in_silence(router, trace) {
    features.push(:fork_in_silence)
  }

  if paths_in > 1 { features.push(:rejoin) }
  if routers_past(router, moves).has(router) { features.push(:in_loop) }
  features
}

// One seed's worth of tangled networks. A single one seldom has the rarer shapes.
fn drawn_traces(seed: u32) -> List<Trace> {
  List.filled_by(5, index => explored(network(random_sketch(Int(seed) * 5 + index), seed)))
}

test "the marks and loops of a tangled network agree with a plain model" (seed: u32) {
  for trace in drawn_traces(seed) {
    map = draw(trace, usual_table(), usual_limits)
    moves = moves_in(trace)
    expect Set.of(map.routers.map(router => router.address)) == routers_past(none, moves)
    for router in map.routers {
      address = router.address
      expect router.features == model_features(address, trace, moves)

      partners =
        routers_past(address, moves).filter(other => routers_past(other, moves).has(address))
      its_loops = map.loops.filter(group => group.has(address)).map(group => Set.of(group))
      expect its_loops == if partners.is_empty() { [] } else { [partners] }
    }
  }
}

test "a router in front of the gateway changes no other router's marks" (seed: u32) {
  for trace in drawn_traces(seed) {
    var longer = Trace(trace.destination)
    for probe, answer in trace.answers {
      if probe.hop == 1 { longer.record(probe, :reply(ip('w'))) }
      longer.record(longer.probe(probe.flow, probe.hop + 1), answer)
    }

    marks = draw(trace, usual_table(), usual_limits).routers.map(router => router.features)
    expect draw(longer, usual_table(), usual_limits).routers[1..].map(router => router.features)
      == marks
  }
}

fn statuses(sketch: Str, stopping: StoppingTable, limits: Limits) -> List<Status> {
  map = draw(explored(network(sketch), stopping, limits), stopping, limits)
  map.routers.map(router => router.status)
}

test "a router that isn't fully explored says why" {
  expect statuses("a>z", usual_table(), usual_limits) == [:fully_explored, :destination]
  expect statuses("a>zB B>z", usual_table(), usual_limits) == [:has_silence, :destination]
  expect statuses("a>bz b>z", parse_table("1 9"), usual_limits)[0] == :wider_than_table
  expect statuses("a>b b>z", usual_table(), Limits { ..usual_limits, max_hops: 2 })
    == [:fully_explored, :hop_limit]
  expect statuses("a>z", usual_table(), Limits { ..usual_limits, max_flows: 5 })
    == [:flow_limit, :destination]
}

test "in a map that stopped early, only the routers that lacked flows are out of probes" {
  trace = stopped_trace_of("abde abd* acz")
  map = draw(trace, parse_table("1 2"), Limits { ..usual_limits, max_hops: 4 })
  expect map.stopped_early
  expect map.routers.map(router => "{letter_of(router.address)}:{router.status.name}").join(" ")
    == "a:wider_than_table b:fully_explored c:probe_limit d:has_silence z:destination e:hop_limit"
}

test "a silence says how it ended" {
  map = draw(trace_of("a*z a* a**** .....*"), usual_table(), Limits { ..usual_limits, max_hops: 6 })
  expect map.silences.map(silence => silence.end) == [:reply, :not_followed, :given_up, :given_up]
}

fn destination_hops(flows: Str) -> List<Hop> {
  map = draw(trace_of(flows), usual_table(), usual_limits)
  map.routers.filter(router => router.status is :destination).flat_map(router => router.hops)
}

test destination_hops {
  "z"         => [1]
  "az abcz"   => [2, 4]
  "az ab*z"   => [2, 4]
  "azz"       => [2]
  "az ..z"    => [2]
  "az ab ..z" => [2]     // The router one hop earlier was on another flow.
  ".z abz"    => [2, 3]  // The nearest hop needs no arrival.
  "az*z"      => [2, 4]  // Silence after the destination counts like any other.
  "abc"       => []
}

test "the destination is reached at its nearest hop, or not at all" {
  expect draw(trace_of("abz az"), usual_table(), usual_limits).reached_at_hop == 2
  looping = draw(trace_of("abcb"), usual_table(), usual_limits)
  expect looping.reached_at_hop is none and looping.loops == [[ip('b'), ip('c')]]
}
