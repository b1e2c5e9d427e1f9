import ./helpers { cause_of, outcomes_of }

fn verdict_for(flows: Str) -> Verdict { Diagnosis(outcomes_of(flows)).verdict }

test verdict_for {
  ".."  => :healthy
  "a"   => :unreachable
  "aB"  => :unreachable
  ".a"  => :degraded
  ".B-" => :degraded
  "a-"  => :degraded  // Nothing arrived, but only some flows are known to fail.
  ".-"  => :undecided
  "-"   => :undecided
}

test "flows are grouped by fate and routers, the largest group first and then the lowest label" {
  diagnosis = Diagnosis(outcomes_of("b.Aa-aA.--"))
  expect diagnosis.flows == 10 and diagnosis.arrived == 2
  expect diagnosis.groups == [
    Group { cause: Flat(cause_of('-')), flows: [4, 8, 9] },
    Group { cause: Flat(cause_of('A')), flows: [2, 6] },
    Group { cause: Flat(cause_of('a')), flows: [3, 5] },
    Group { cause: Flat(cause_of('b')), flows: [0] },
  ]
}
