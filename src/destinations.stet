// The list of destinations to map.
import addr { Addr }

pub data NotAnAddress { line_number: Int }

pub NotAnAddress is Shown {
  fn text(self) -> Text { "line {@line_number}: expected one IPv4 or IPv6 address" }
}

// Reads an address from each line. A `#` starts a comment, and a repeat is mapped once.
pub fn parse_destinations(text: Str) -> Set<Addr> {
  var destinations = Set<Addr>()
  for index, whole_line in text.lines() {
    (line, _) = whole_line.cut('#')
    if line.is_blank() { continue }
    destinations.add(addr.parse(line.trim()) else fail NotAnAddress { line_number: index + 1 })
  }

  destinations
}

test "addresses are read once each, however they are spelled" {
  expect parse_destinations("# hosts\n 0.0.0.9 \n\n::a # six\n0::A\n0.0.0.9").keys()
    == [:v4(9), :v6(0, 10)]
  expect parse_destinations("::1\nexample.com") fails NotAnAddress { line_number: 2 }
}
