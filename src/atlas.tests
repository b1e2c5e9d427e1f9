import ./helpers { trace_of }
import ./sketch { ip, letter_of }

fn gate_letters(approaches: [Approach]) -> Text {
  approaches.map(approach => "{letter_of(approach.gate.router)}").join("")
}

fn Atlas.publish_all(edit self, trace: Trace, reused: Approach? = none) {
  @publish(trace, :ended, find_approaches(trace, reused, reused?.gate.hop else 1, none))
}

fn gates_in(flows: Str) -> Text {
  gate_letters(find_approaches(trace_of(flows), none, 1, none))
}

test gates_in {
  "abcz"      => "bcz"
  "abdz acdz" => "dz"
  "abdz a*dz" => "dz"
  "abcz acz"  => ""  // Paths of different lengths are never at one router at one hop.
  "abcdc"     => "bc"
  "azc"       => "z"
}

test "a scout matches the gates that it reached by known steps" {
  var atlas = Atlas()
  atlas.publish_all(trace_of("abcefz abdefz"))
  expect gate_letters(atlas.matching_approaches(trace_of("abdefy"))) == "feb"
  expect gate_letters(atlas.matching_approaches(trace_of("abxefy"))) == "b"
  expect gate_letters(atlas.matching_approaches(trace_of("ab*efy"))) == "b"
}

test "a gate falls when its owner gets another answer there, and another owner's takes its place" {
  var atlas = Atlas()
  atlas.publish_all(trace_of("abc", 'x'))
  atlas.note_answers(trace_of("abc ..{each("d", "*")}", 'x'))
  expect gate_letters(atlas.matching_approaches(trace_of("abc"))) == "b"

  atlas.publish_all(trace_of("abc", 'y'))
  expect atlas.matching_approaches(trace_of("abc")).map(approach => approach.gate.owner)
    == [ip('y'), ip('x')]
}

test "a map that reused early hops passes their steps on" {
  var atlas = Atlas()
  reused = find_approaches(trace_of("abd acd"), none, 1, none)[0]
  atlas.publish_all(trace_of("abde"), reused)
  expect gate_letters(atlas.matching_approaches(trace_of("acde"))) == "e"
}

test "a scout waits for the first destination that went its way" {
  var atlas = Atlas(), other = Trace(ip('y'))
  for at, letter in "abd".bytes { other.record(other.probe(0, at + 1), :reply(ip(letter))) }
  guide = Guide { destination: ip('z'), hop: 2 }
  expect atlas.enroll(trace_of("abc")) is none
  expect atlas.enroll(other) == guide and not atlas.is_ready(guide)
  atlas.publish(trace_of("abc"), :done_before(2), [])
  expect atlas.is_ready(guide)
}

// Returns the width of the hops before the farthest gate that the scout matches.
fn Atlas.width_for(self, scout: Str) -> Int {
  trace = trace_of(scout, 'v')
  @width_of(@matching_approaches(trace)[0], trace)
}

fn width_after(flows: Str, scout: Str) -> Int {
  var atlas = Atlas()
  atlas.publish_all(trace_of(flows))
  atlas.width_for(scout)
}

test width_after {
  "abk", "abk"           => 1
  "abk ack", "abk"       => 2
  "abdk acek", "abdk"    => 2
  "abk a*k a*k", "abk"   => 2
  "abdk acek .f", "abdk" => 3  // Steering met f, and wasn't followed backward.
  "abkc abkd", "abkc"    => 1  // The fork is past the gate.
}

test "the width takes in the hops that each owner reused, and all that's been found there since" {
  var atlas = Atlas()
  atlas.publish_all(trace_of("abe ace adef adeg adeh adei", 'x'))
  for (flows, destination) in [("abej", u8('y')), ("abejk", 'z')] {
    trace = trace_of(flows, destination)
    atlas.publish_all(trace, atlas.matching_approaches(trace)[0])
  }

  expect atlas.width_for("abejk") == 3
  atlas.publish(trace_of("abe ace ade a*", 'x'), :ended, [])
  expect atlas.width_for("abejk") == 4
}
