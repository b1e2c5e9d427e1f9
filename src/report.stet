// Writes route maps and diagnoses for a person to read.
import addr { Addr }
import ./diagnosis { Diagnosis }
import ./fate { Cause }
import ./probe { Flow }
import ./route_map { Feature, RouteMap, Router, Silence }
import ./summary { Summary }
import ./trace { Stretch }

const items_shown = 3

fn first_few<T: Shown>(items: [T]) -> Text {
  shown = items.first_items(items_shown).map(item => "{item}").join(", ")
  if items.size > items_shown { "{shown} and {items.size - items_shown} more" } else { shown }
}

fn flows_text(flows: [Flow]) -> Text {
  labels = Set.of(flows).into_list().sorted()
  "{if labels.size == 1 { "flow" } else { "flows" }} {first_few(labels)}"
}

table feature_text(feature: Feature) -> Str {
  :fork            => "FORK"
  :fork_in_silence => "FORK IN SILENCE"
  :rejoin          => "REJOIN"
  :in_loop         => "LOOP"
}

fn status_text(router: Router) -> Text {
  probes = router.probes.with_noun("probe", "probes")
  match router.status {
    :fully_explored => "fully explored with {probes}"
    :has_silence => "unsure after {probes}: silence may hide more"
    :wider_than_table => "unfinished after {probes}: more branches than the table covers"
    :hop_limit => "unfinished after {probes}: at the hop limit"
    :flow_limit => "unfinished after {probes}: too few flows reached it"
    :probe_limit => "unfinished after {probes}: out of probes"
    :destination => "destination"
  }
}

fn silence_text(silence: Silence) -> Text {
  stars = "* ".repeat(silence.stretch.length())
  if silence.stretch.after is some(router) { return "{stars}{router}" }
  "{stars}({if silence.end is :given_up { "given up" } else { "not followed" }})"
}

// Stretches that look alike share a line, which says that they are still separate.
fn silence_lines(map: RouteMap, is_listed: fn(Stretch) -> Bool) -> List<Text> {
  var flows = Map<Text, List<Flow>>()
  for silence in map.silences {
    if not is_listed(silence.stretch) { continue }
    flows.get_or_insert(silence_text(silence), []).push(silence.stretch.flow)
  }

  flows.map((text, its_flows) => {
    stretches = its_flows.size.with_noun("silent stretch", "separate silent stretches")
    "┄ {text}  {stretches}, {flows_text(its_flows)}"
  })
}

fn link_lines(map: RouteMap, from: Addr) -> List<Text> {
  var links = map.links.filter(link => link.from == from)
  links.sort_with((a, b) => a.to.is_before(b.to))
  links
    .group_by(link => link.to)
    .map((to, same) => { "> {to}  {flows_text(same.map(link => link.flow))}" })
}

fn add_entry(edit text: Text, hop: Int, title: Str, branches: [Text]) {
  text.add("{"{hop}".pad_start(4)}  {title}\n")
  for at, branch in branches {
    text.add("      {if at == branches.size - 1 { "└" } else { "├" }}─{branch}\n")
  }
}

fn router_title(router: Router) -> Text {
  var parts: List<Text> = ["{router.address}"]
  if not router.features.is_empty() {
    parts.push(router.features.map(feature => feature_text(feature)).join(", "))
  }

  parts.push(status_text(router))
  if router.hops.size > 1 {
    parts.push("(at hops {router.hops.map(hop => "{hop}").join(", ")})")
  }

  parts.join("  ")
}

fn add_untraced_silences(edit text: Text, map: RouteMap) {
  first_hops = map.silences.filter_map(silence => {
    if silence.stretch.is_untraced() { silence.stretch.first_hop } else { none }
  })

  for hop in Set.of(first_hops).into_list().sorted() {
    lines = silence_lines(map, stretch => stretch.is_untraced() and stretch.first_hop == hop)
    add_entry(edit text, hop - 1, "(not probed)", lines)
  }
}

pub fn map_text(map: RouteMap) -> Text {
  outcome = if map.reached_at_hop is some(hop) { "reached at hop {hop}" } else { "not reached" }
  mark = if map.stopped_early { " (stopped early)" } else { "" }
  var text = "{map.destination}: {outcome}, {map.probes.with_noun("probe", "probes")}{mark}\n"
  if map.reused is some(gate) {
    text.add("      hops before {gate.hop} are reused from {gate.owner}, and only spot-checked\n")
  }

  from_source = silence_lines(map, stretch => stretch.first_hop == 1)
  if not from_source.is_empty() { add_entry(edit text, 0, "source", from_source) }

  for router in map.routers {
    silences = silence_lines(map, stretch => stretch.before == router.address)
    branches = link_lines(map, router.address) + silences
    add_entry(edit text, router.hops[0], router_title(router), branches)
  }

  add_untraced_silences(edit text, map)

  for group in map.loops {
    text.add("  loop through {group.map(address => "{address}").join(", ")}\n")
  }

  text
}

fn cause_text(cause: Cause) -> Text {
  routers = cause.routers.map(address => "{address}").join(", ")
  match cause.fate {
    :lost => if routers.is_empty() { "lost after source" } else { "lost after {routers}" }
    :looping => "looping through {routers}"
    :cut_off => "cut off by the hop limit"
  }
}

pub fn diagnosis_text(diagnosis: Diagnosis) -> Text {
  share = "{diagnosis.arrived.with_commas()} of {diagnosis.flows.with_noun("flow", "flows")}"
  var text = "  {diagnosis.verdict.name}: {share} arrived\n"
  for group in diagnosis.groups {
    count = group.flows.size.with_commas()
    text.add("      {count} {cause_text(group.cause.value)}  {flows_text(group.flows)}\n")
  }

  text
}

pub fn summary_text(summary: Summary) -> Text {
  counts = [
    "{summary.healthy.with_commas()} healthy",
    "{summary.degraded.with_commas()} degraded",
    "{summary.unreachable.with_commas()} unreachable",
    "{summary.undecided.with_commas()} undecided",
  ]

  var text = "summary: {counts.join(", ")}\n"
  for total in summary.causes {
    flows = "{total.flows.with_noun("flow", "flows")} {cause_text(total.cause.value)}"
    text.add("  {total.verdict.name}: {flows}  to {first_few(total.destinations)}\n")
  }

  text
}
