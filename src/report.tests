import json
import ./helpers { diagnoses_of, outcomes_of, stopped_trace_of, trace_of, usual_limits }
import ./limits { Limits }
import ./probe { Hop }
import ./route_map { Status, draw }
import ./settings { Settings }
import ./sketch { Family, network, random_sketch }
import ./stopping { parse_table }
import ./wire { run, with_reuse }

fn text_of(flows: Str) -> Text {
  map_text(draw(trace_of(flows), parse_table("1 1\n2 5"), usual_limits))
}

test "a fork lists its branches, with flows that take each" {
  expect text_of("acz abz ab ab ab") == """
    10.0.0.122: reached at hop 3, 12 probes
       1  10.0.0.97  FORK  fully explored with 5 probes
          ├─> 10.0.0.98  flows 1, 2, 3 and 1 more
          └─> 10.0.0.99  flow 0
       2  10.0.0.98  fully explored with 1 probe
          └─> 10.0.0.122  flow 1
       2  10.0.0.99  fully explored with 1 probe
          └─> 10.0.0.122  flow 0
       3  10.0.0.122  REJOIN  destination

    """
}

test "silence is shown without a link or a router, and a loop is named" {
  expect text_of("*a**bb *a**b *a**** *a*") == """
    10.0.0.122: not reached, 20 probes
       0  source
          └─┄ * 10.0.0.97  4 separate silent stretches, flows 0, 1, 2 and 1 more
       2  10.0.0.97  FORK IN SILENCE  unsure after 4 probes: silence may hide more
          ├─┄ * * 10.0.0.98  2 separate silent stretches, flows 0, 1
          ├─┄ * * * * (given up)  1 silent stretch, flow 2
          └─┄ * (not followed)  1 silent stretch, flow 3
       5  10.0.0.98  LOOP  fully explored with 1 probe  (at hops 5, 6)
          └─> 10.0.0.98  flow 0
      loop through 10.0.0.98

    """
}

test "a map that stopped early says so, in its text and its JSON" {
  map = draw(stopped_trace_of("ab"), parse_table("1 1"), usual_limits)
  expect map_text(map) == """
    10.0.0.122: not reached, 2 probes (stopped early)
       1  10.0.0.97  fully explored with 1 probe
          └─> 10.0.0.98  flow 0
       2  10.0.0.98  unfinished after 0 probes: out of probes

    """
  expect json.encode(map).contains(`null,"probes":2,"stopped_early":true,"reused":null,`)
  expect json.encode(map).contains(`"status":"probe_limit","probes":0}`)
}

test "silence that wasn't followed back to its beginning isn't put down to the source" {
  map = draw(stopped_trace_of("abc * ..* .** ..* .d*"), parse_table("1 1"), usual_limits)
  check_text(map)
  expect map_text(map) == """
    10.0.0.122: not reached, 10 probes (stopped early)
       0  source
          └─┄ * (not followed)  1 silent stretch, flow 1
       1  10.0.0.97  fully explored with 1 probe
          └─> 10.0.0.98  flow 0
       2  10.0.0.98  fully explored with 1 probe
          └─> 10.0.0.99  flow 0
       2  10.0.0.100  unsure after 1 probe: silence may hide more
          └─┄ * (not followed)  1 silent stretch, flow 5
       3  10.0.0.99  unfinished after 0 probes: out of probes
       1  (not probed)
          └─┄ * * (not followed)  1 silent stretch, flow 3
       2  (not probed)
          └─┄ * (not followed)  2 separate silent stretches, flows 2, 4

    """
}

test "a verdict's counts have commas, apart from the number before \"more\"" {
  expect diagnosis_text(Diagnosis(outcomes_of(".".repeat(1000) + "a".repeat(1004) + "B-"))) == """
      degraded: 1,000 of 2,006 flows arrived
          1,004 lost after 10.0.0.97  flows 1000, 1001, 1002 and 1001 more
          1 looping through 10.0.0.98  flow 2004
          1 cut off by the hop limit  flow 2005

    """
}

test "the summary's counts have commas too" {
  expect summary_text(Summary(diagnoses_of("x:. y:a ".repeat(1004) + "z:-"))) == """
    summary: 1,004 healthy, 0 degraded, 1,004 unreachable, 1 undecided
      unreachable: 1,004 flows lost after 10.0.0.97  to 10.0.0.121, 10.0.0.121, 10.0.0.121 and 1001 more
      undecided: 1 flow cut off by the hop limit  to 10.0.0.122

    """
}

// The rest of this file reads the text as an engineer would, and holds what it says to the map.

// A line of the text, and the branches that are drawn below it.
data Entry { line: Text, branches: List<Text> = [] }

fn entries_in(text: Str) -> List<Entry> {
  var entries = List<Entry>()
  lines = text.lines()
  for at, line in lines {
    if (line.strip_prefix("      ├─") else line.strip_prefix("      └─")) is some(branch) {
      entries[entries.size - 1].branches.push(branch)
      expect line.contains("├") == (lines.get(at + 1)?.contains("─") else false)
    } else {
      entries.push(Entry { line })
    }
  }

  entries
}

fn address_in(word: Str) -> Addr { addr.parse(word) else panic("expected an address") }

fn numbers_in(text: Str) -> List<Int> {
  text.words().filter_map(word => word.trim_chars(ascii_set("()")).replace(",", "").to_int())
}

// "flows 0, 8, 9 and 3 more" has to name the lowest labels, and count the rest.
fn check_flows(text: Str, flows: [Flow]) {
  (named, more) = text.cut_text(" and ")
  labels = Set.of(flows).keys().sorted()
  expect not labels.is_empty() and numbers_in(named) == labels.first_items(3)
  expect numbers_in(more else "") == if labels.size > 3 { [labels.size - 3] } else { [] }
}

// Each of the links and stretches from this router has to be on exactly one line. With no router,
// they are the stretches that begin just past `hop`.
fn check_branches(branches: [Text], from: Addr?, map: RouteMap, hop: Int = 0) {
  var links = map.links.filter(link => link.from == from)
  var silences = map.silences.filter(silence => silence.stretch.before == from)
  if from is none {
    silences.retain(silence => silence.stretch.first_hop == hop + 1)
  }

  for branch in branches {
    (way, some(evidence)) = branch.cut_text("  ") else panic("a branch names its flows")
    if way.strip_prefix("> ") is some(to) {
      check_flows(evidence, links.filter(link => link.to == address_in(to)).map(link => link.flow))
      links.retain(link => link.to != address_in(to))
      continue
    }

    end = (way.strip_prefix("┄ ") else panic("a branch is a link or silence")).trim_chars(
      ascii_set("* ")
    )
    meant = silences.filter(silence => {
      stretch = silence.stretch
      stretch.last_hop - stretch.first_hop + 1 == way.count("*") and match end {
        "(given up)" => silence.end is :given_up
        "(not followed)" => silence.end is :not_followed
        else => stretch.after == address_in(end)
      }
    })

    (stretches, some(flows)) = evidence.cut_text(", ") else panic("stretches are counted")
    expect numbers_in(stretches) == [meant.size]
    expect stretches.contains("separate") == (meant.size > 1)
    check_flows(flows, meant.map(silence => silence.stretch.flow))
    silences.retain(silence => not meant.has(silence))
  }

  expect links.is_empty() and silences.is_empty()
}

table mark_meaning(mark: Str) -> Feature? {
  "FORK"            => :fork
  "FORK IN SILENCE" => :fork_in_silence
  "REJOIN"          => :rejoin
  "LOOP"            => :in_loop
  else              => none
}

// The words of each status, without its number of probes.
table status_meaning(words: Str) -> Status? {
  "fully explored with"                        => :fully_explored
  "unsure after: silence may hide more"        => :has_silence
  "unfinished after: more branches than the table covers" => :wider_than_table
  "unfinished after: at the hop limit"         => :hop_limit
  "unfinished after: too few flows reached it" => :flow_limit
  "unfinished after: out of probes"            => :probe_limit
  "destination"                                => :destination
  else                                         => none
}

fn read_router(line: Str) -> Router? {
  var parts = line.trim().split_text("  ").list()
  nearest_hop = Hop.of(try parts.remove(0).to_int())
  address = address_in(parts.remove(0))
  var features = List<Feature>()
  if parts[0][0] is 'A'..='Z' {
    for mark in parts.remove(0).split_text(", ") { features.push(try mark_meaning(mark)) }
  }

  words = parts.remove(0)
  probes = Size.of(numbers_in(words).first() else 0) else return none
  status =
    try status_meaning(words.replace(" {probes.with_commas()} probes", "").replace(" 1 probe", ""))
  hops: List<Hop> = match parts[..] {
    [] => [try nearest_hop]
    [all] => numbers_in(try all.strip_prefix("(at hops")).filter_map(hop => Hop.of(hop))
    else => return none
  }

  if hops.min() != nearest_hop { return none }
  Router { address, hops, features, status, probes }
}

fn check_text(map: RouteMap) {
  var entries = entries_in(map_text(map))
  (destination, some(summary)) = entries.remove(0).line.cut_text(": ") else panic("no heading")
  expect address_in(destination) == map.destination
  expect summary.starts_with("not reached") == (map.reached_at_hop is none)
  expect summary.ends_with(" (stopped early)") == map.stopped_early
  expect numbers_in(summary)
    == if map.reached_at_hop is some(hop) { [hop, map.probes] } else { [map.probes] }
  if map.reused is some(gate) {
    expect entries.remove(0).line.trim()
      == "hops before {gate.hop} are reused from {gate.owner}, and only spot-checked"
  }

  has_source = entries.first()?.line == "   0  source"
  check_branches(if has_source { entries.remove(0).branches } else { [] }, none, map)
  for router in map.routers {
    entry = entries.remove(0)
    expect read_router(entry.line) == router
    check_branches(entry.branches, router.address, map)
  }

  for hop in 1..255 {
    is_listed = entries.first()?.line.trim() == "{hop}  (not probed)"
    check_branches(if is_listed { entries.remove(0).branches } else { [] }, none, map, hop)
  }

  loops = entries.map(entry => {
    addresses = entry.line.strip_prefix("  loop through ") else panic("only loops are left")
    addresses.split_text(", ").map(word => address_in(word))
  })

  expect loops == map.loops
}

// Between them, these bring about every status, and every way for silence to end.
fn drawn_maps(seed: u32) -> List<RouteMap> {
  tight = Settings {
    ..with_reuse(),
    stopping: parse_table("1 5\n2 7"),
    limits: Limits { max_hops: 6, max_silent: 2, max_flows: 12 },
  }

  family = each(Family.all)
  topology = network(random_sketch(seed), seed, family: family)
  short = Settings { ..with_reuse(), max_probes: 1 + Int(seed) % 100 }
  [with_reuse(), tight, short].flat_map(settings => run(topology, "xyzd", settings, family).maps)
}

test "the text of a tangled network says all that its map says, and no more" (seed: u32) {
  for map in drawn_maps(seed) { check_text(map) }
}

test "the JSON of a tangled network reads back as its map" (seed: u32) {
  for map in drawn_maps(seed) { expect json.decode_strict<RouteMap>(json.encode(map)) == map }
}

test "counts in the thousands read back" {
  check_text(draw(trace_of("abz a*z ".repeat(1000)), parse_table("1 1\n2 5"), usual_limits))
}
