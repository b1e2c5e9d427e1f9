import ./helpers { ip, letter_of, trace_of }

fn gate_letters(approaches: [Approach]) -> Text {
  approaches.map(approach => "{letter_of(approach.gate.router)}").join("")
}

fn gates_in(flows: Str) -> Text { gate_letters(find_approaches(trace_of(flows), none, 1, 255)) }

test gates_in {
  "abcz"      => "bcz"
  "abdz acdz" => "dz"
  "abdz a*dz" => "dz"
  "abcz acz"  => ""  // Paths of different lengths are never at one router at one hop.
  "abcdc"     => "bc"
  "azc"       => "z"
}

test "a scout matches the gates that it reached by known steps" {
  var atlas = Atlas()
  atlas.publish(ip('z'), 255, find_approaches(trace_of("abcefz abdefz"), none, 1, 255))
  expect gate_letters(atlas.matching_approaches(trace_of("abdefy"))) == "feb"
  expect gate_letters(atlas.matching_approaches(trace_of("abxefy"))) == "b"
  expect gate_letters(atlas.matching_approaches(trace_of("ab*efy"))) == "b"
}

test "a map that reused early hops passes their steps on" {
  var atlas = Atlas()
  reused = find_approaches(trace_of("abd acd"), none, 1, 255)[0]
  atlas.publish(ip('z'), 255, find_approaches(trace_of("abde"), reused, 3, 255))
  expect gate_letters(atlas.matching_approaches(trace_of("acde"))) == "e"
}

test "a scout waits for the first destination that went its way" {
  var atlas = Atlas(), other = Trace(ip('y'))
  for at, letter in "abd".bytes { other.record(other.probe(0, at + 1), :reply(ip(letter))) }
  guide = Guide { destination: ip('z'), hop: 2 }
  expect atlas.enroll(trace_of("abc")) is none
  expect atlas.enroll(other) == guide and not atlas.is_ready(guide)
  atlas.publish(ip('z'), 2, [])
  expect atlas.is_ready(guide)
}
