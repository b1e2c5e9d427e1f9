import ./helpers { explored, ip, letter_of, network, trace_of, usual_limits, usual_table }
import ./stopping { parse_table }

fn features_in(flows: Str) -> Text {
  map = draw(trace_of(flows), usual_table(), usual_limits)
  marks = map.routers.flat_map(router => {
    router.features.map(feature => "{letter_of(router.address)}:{feature.name}")
  })

  marks.join(" ")
}

test features_in {
  "abz abz"   => ""
  "abz acz"   => "a:fork z:rejoin"
  "abcz acz"  => "a:fork c:rejoin"
  "abz a*z"   => "a:fork z:rejoin"
  "a*z a*z"   => ""
  "a*bz a*cz" => "a:fork_in_silence z:rejoin"
  "abcb"      => "b:in_loop c:in_loop"
  "abb"       => "b:in_loop"
  "ab*b"      => "b:in_loop"
  "abcb abz"  => "b:fork b:in_loop c:in_loop"
  "azz"       => ""
  "*bcz *cz"  => "c:rejoin"
  "*bz *bz"   => ""
  "*bcb"      => "b:in_loop c:in_loop"
  "abz .*z"   => ""  // Nothing says that the second flow's silence isn't b.
}

test "paths that part in a silent gateway rejoin" {
  map = draw(explored(network("A>bc b>c c>z")), usual_table(), usual_limits)
  expect map.routers.map(router => (router.address, router.features))
    == [(ip('b'), []), (ip('c'), [:rejoin]), (ip('z'), [])]
}

fn statuses(sketch: Str, stopping: StoppingTable, limits: Limits) -> List<Status> {
  map = draw(explored(network(sketch), stopping, limits), stopping, limits)
  map.routers.map(router => router.status)
}

test "a router that isn't fully explored says why" {
  expect statuses("a>z", usual_table(), usual_limits) == [:fully_explored, :destination]
  expect statuses("a>zB B>z", usual_table(), usual_limits) == [:has_silence, :destination]
  expect statuses("a>bz b>z", parse_table("1 9"), usual_limits)[0] == :wider_than_table
  expect statuses("a>b b>z", usual_table(), Limits { ..usual_limits, max_hops: 2 })
    == [:fully_explored, :hop_limit]
  expect statuses("a>z", usual_table(), Limits { ..usual_limits, max_flows: 5 })
    == [:flow_limit, :destination]
}

test "a silence says how it ended" {
  map = draw(trace_of("a*z a* a**** .....*"), usual_table(), Limits { ..usual_limits, max_hops: 6 })
  expect map.silences.map(silence => silence.end) == [:reply, :not_followed, :given_up, :given_up]
}

test "the destination is reached at its nearest hop, or not at all" {
  expect draw(trace_of("abz az"), usual_table(), usual_limits).reached_at_hop == 2
  looping = draw(trace_of("abcb"), usual_table(), usual_limits)
  expect looping.reached_at_hop is none and looping.loops == [[ip('b'), ip('c')]]
}
