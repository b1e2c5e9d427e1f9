import ./helpers { answer_of }
import ./sketch { ip, letter_of }

// Says what became of a flow to z, with a limit of six hops and of two silent ones.
fn outcome_of(first: u8, followed: Str) -> Text {
  journey = Journey { first: answer_of(first), followed: followed.bytes.map(hop => answer_of(hop)) }
  limits = Limits { max_hops: 6, max_silent: 2, max_flows: 1 }
  match journey.outcome(ip('z'), limits) else return "open" {
    :arrived => "arrived"
    :failed(cause) => cause.fate.name + cause.routers.map(router => " {letter_of(router)}").join("")
  }
}

test outcome_of {
  'z', ""       => "arrived"
  '*', ""       => "open"
  '*', "a*z"    => "arrived"  // The destination missed the first probe.
  '*', "a*b*"   => "open"
  '*', "a*b**"  => "lost b"
  '*', "**"     => "lost"
  'c', "a**"    => "open"
  'b', "ab"     => "open"  // The first probe's reply counts at the last hop.
  '*', "aa"     => "looping a"
  'b', "ad*bd"  => "looping b d"
  'c', "a**c*c" => "looping c"
  '*', "abcd**" => "lost d"
  '*', "abcde*" => "cut_off"
  'f', "a****f" => "cut_off"
}
