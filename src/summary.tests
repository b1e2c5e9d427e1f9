import ./helpers { cause_of, diagnoses_of }
import ./sketch { ip }

fn total(verdict: Verdict, mark: u8, flows: Size, destinations: Str) -> CauseTotal {
  CauseTotal {
    verdict,
    cause: Flat(cause_of(mark)),
    flows,
    destinations: destinations.bytes.map(letter => ip(letter)),
  }
}

test "degraded destinations come first, and each verdict's causes are added up apart" {
  expect Summary(diagnoses_of("z:---. y:aaaa x:.... w:a-.. v:aabb u:-B.. t:a...")) == Summary {
    healthy: 1,
    degraded: 3,
    unreachable: 2,
    undecided: 1,
    causes: [
      total(:degraded, 'a', 2, "wt"),
      total(:degraded, '-', 2, "wu"),
      total(:degraded, 'B', 1, "u"),
      total(:unreachable, 'a', 6, "yv"),
      total(:unreachable, 'b', 2, "v"),
      total(:undecided, '-', 3, "z"),
    ],
  }
}

test "the most flows come first, and ties stay as they first appear under their verdict" {
  expect Summary(diagnoses_of("w:aaaa x:abb. y:ccc. z:a...")).causes == [
    total(:degraded, 'c', 3, "y"),
    total(:degraded, 'b', 2, "x"),
    total(:degraded, 'a', 2, "xz"),
    total(:unreachable, 'a', 4, "w"),
  ]
}
