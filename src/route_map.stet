// Turns a finished trace into a map of its forks, rejoins, loops and silent stretches.
import addr { Addr }
import graph
import json { Json }
import ./atlas { Gate }
import ./limits { Limits }
import ./probe { Hop }
import ./stopping { StoppingTable, Tally }
import ./trace { Link, Point, Stretch, Trace }

// How well a router's next hops are known.
pub type Status =
  | fully_explored
  | has_silence
  | wider_than_table
  | hop_limit
  | flow_limit
  | probe_limit
  | destination

pub type Feature =
  | fork
  | fork_in_silence  // Flows that fell silent past the router didn't all come out in one place.
  | rejoin
  | in_loop

pub data Router {
  address: Addr,
  hops: List<Hop>,  // Paths of different lengths meet a router at different hops.
  features: List<Feature>,
  status: Status,
  probes: Size,  // the flows that were seen here and probed one hop on
}

pub type SilenceEnd = reply | given_up | not_followed
pub data Silence { stretch: Stretch, end: SilenceEnd }

pub data RouteMap {
  destination: Addr,
  reached_at_hop: Hop?,
  probes: Size,
  stopped_early: Bool = false,
  reused: Gate?,  // The hops before this gate aren't in the map.
  routers: List<Router>,
  links: List<Link>,
  silences: List<Silence>,
  loops: List<List<Addr>>,
}

RouteMap is Json {
  writes_null = true
  omits_defaults = true
}

// One router's reply led to another's, directly or across silent hops. With no `from`, the way
// comes from where the map begins.
data Way { from: Addr?, to: Addr, silent_hops: Int }

// `entrances` are the routers at the map's first hop.
fn ways_of(entrances: [Addr], links: [Link], stretches: [Stretch], destination: Addr) -> List<Way> {
  first = entrances.map(router => Way { from: none, to: router, silent_hops: 0 })
  direct = links.map(link => Way { from: link.from, to: link.to, silent_hops: 0 })
  across = stretches.filter_map(stretch => {
    if stretch.is_untraced() { return none }

    // Silence after the destination is a reply that it missed, and leads nowhere.
    if stretch.before == destination { return none }
    Way { from: stretch.before, to: try stretch.after, silent_hops: stretch.length() }
  })

  Set.of(first + direct + across).into_list()
}

// A loop is a group of routers that all lead to each other.
fn loops_of(addresses: [Addr], ways: [Way]) -> List<List<Addr>> {
  edges = ways.filter_map(way => (try way.from, way.to))
  groups = graph.strongly_connected_components(addresses, edges)
  groups.filter(group => group.size > 1 or edges.has((group[0], group[0])))
}

// Returns the routers that several paths lead to. The way back around a loop isn't a second path,
// so a way doesn't count if it can only be taken after passing the router that it leads to. Nor
// does one that hasn't been traced back to where the map begins, which may be such a way too.
fn rejoins_of(addresses: Set<Addr>, ways: [Way]) -> Set<Addr> {
  start = addresses.size
  edges = ways.map(way => (node_of(way.from, addresses), node_of(way.to, addresses)))
  map = graph.Graph.from_edges(start + 1, edges) else panic("every end of a way has a node")
  dominators = map.dominators(start)
  var paths_to = List.filled(start + 1, 0)
  for (from, to) in edges {
    if dominators.dominates(start, from) and not dominators.dominates(to, from) {
      paths_to[to] += 1
    }
  }

  addresses.filter(address => paths_to[node_of(address, addresses)] > 1)
}

// Numbers the routers, and then the place where the map begins.
fn node_of(router: Addr?, addresses: Set<Addr>) -> Int {
  addresses.position(router else return addresses.size) else panic("a way's ends are in the map")
}

// Flows part in the silence if, where the first of them comes out, another is still silent or meets
// a different router.
fn do_flows_part(stretches: [Stretch]) -> Bool {
  ended = stretches.filter(stretch => stretch.after is not none)
  first = ended.min_by(stretch => stretch.length()) else return false
  stretches.any(stretch => stretch.length() > first.length())
    or ended.any(stretch => stretch.after != first.after)
}

fn silent_forks_of(stretches: [Stretch], destination: Addr) -> Set<Addr> {
  Set.of(stretches.group_by(stretch => stretch.before).filter_map((before, its_stretches) => {
    if before != destination and do_flows_part(its_stretches) { before } else { none }
  }))
}

fn features_of(
  address: Addr,
  tally: Tally,
  silent_forks: Set<Addr>,
  rejoins: Set<Addr>,
  loops: [List<Addr>],
) -> List<Feature> {
  Feature.all.filter(feature => match feature {
    :fork => tally.least_branches() > 1
    :fork_in_silence => silent_forks.has(address)
    :rejoin => rejoins.has(address)
    :in_loop => loops.any(group => group.has(address))
  })
}

fn status_of(
  tally: Tally,
  hops: [Hop],
  stopping: StoppingTable,
  limits: Limits,
  stopped_early: Bool,
) -> Status {
  match stopping.coverage(tally) {
    :fully_explored => :fully_explored
    :has_silence => :has_silence
    :wider_than_table => :wider_than_table
    :unfinished if hops.has(limits.max_hops) => :hop_limit
    :unfinished => if stopped_early { :probe_limit } else { :flow_limit }
  }
}

fn silence_end(stretch: Stretch, limits: Limits) -> SilenceEnd {
  if stretch.after is not none { return :reply }
  is_at_limit = stretch.length() >= limits.max_silent or stretch.last_hop == limits.max_hops
  if is_at_limit { :given_up } else { :not_followed }
}

// Returns the nearest hop at which the destination replied.
fn nearest_reply(trace: Trace, first_hop: Hop) -> Hop? {
  claim result is not some(hop) or (hop >= first_hop and trace.heard(trace.destination, hop))
  claim every probe, answer in trace.answers {
    if probe.hop >= first_hop and answer == :reply(trace.destination) {
      result is some(nearest) and nearest <= probe.hop
    }
  }

  hops = trace.answers.filter_map((probe, answer) => {
    if probe.hop >= first_hop and answer == :reply(trace.destination) { probe.hop } else { none }
  })

  hops.min()
}

// Returns the hops at which each router replied, with the nearest routers first. The destination
// also answers hop limits that are more than enough, so it only keeps those where a path ends.
fn hops_by_router(trace: Trace, first_hop: Hop, reached_at_hop: Hop?) -> Map<Addr, List<Hop>> {
  claim every router, its_hops in result {
    its_hops.size > 0 and every hop in its_hops { hop >= first_hop and trace.heard(router, hop) }
  }

  claim every router, its_hops in result {
    router != trace.destination
      or every hop in its_hops { hop == reached_at_hop or trace.has_arrival_at(hop) }
  }

  claim every probe, answer in trace.answers {
    if probe.hop >= first_hop
        and answer is :reply(router)
        and (router != trace.destination
          or probe.hop == reached_at_hop
          or trace.shows_arrival(probe.flow, probe.hop)) {
      result.get(router) is some(its_hops) and its_hops.has(probe.hop)
    }
  }

  var replies = trace.answers.filter_map((probe, answer) => {
    :reply(router) = answer else return none
    is_listed =
      router != trace.destination or probe.hop == reached_at_hop or trace.is_arrival(probe)
    if probe.hop >= first_hop and is_listed { (probe.hop, router) } else { none }
  })

  replies.sort_with((a, b) => a.0 < b.0 or (a.0 == b.0 and a.1.is_before(b.1)))

  var hops = Map<Addr, List<Hop>>()
  for at, (hop, router) in replies {
    invariant every reply in replies[..at] {
      hops.get(reply.1) is some(its_hops) and its_hops.has(reply.0)
    }

    hops.get_or_insert(router, []).push_unique(hop)
  }

  hops
}

spec fn meets_table(router: Router, tallies: Map<Point, Tally>, stopping: StoppingTable) -> Bool {
  tally = tallies.get(Point { router: router.address }) else return false
  not tally.has_silence
    and 1 <= tally.branches.size <= stopping.rows.size
    and tally.flows.size == stopping.rows[tally.branches.size - 1]
    and router.probes == tally.flows.size
}

pub fn draw(
  trace: Trace,
  stopping: StoppingTable,
  limits: Limits,
  reused: Gate? = none,
) -> RouteMap {
  // Hops are only left out if all of the destination's own flows met the gate's router.
  proved require if reused is some(gate) { gate.is_met_by(trace) }

  spec start = reused?.hop else 1  // the map's first hop
  claim result.destination == trace.destination and result.reused == reused
  claim result.probes == trace.answers.size and result.stopped_early == trace.stopped_early

  // A router that lacks flows is out of probes if the map stopped early, and otherwise never.
  claim every router in result.routers {
    router.status != if trace.stopped_early { Status.flow_limit } else { :probe_limit }
  }

  // A link is drawn only between replies at consecutive hops, for the same flow and destination.
  claim every link in result.links { trace.shows_link(link) }

  // Every such pair is drawn, unless it's in the reused hops or starts at the destination.
  claim every link: Link {
    if trace.shows_link(link) and link.from != trace.destination and link.hop >= start {
      result.links.has(link)
    }
  }

  // Silent hops are never merged: a stretch is one whole run of them, on one flow.
  claim every silence in result.silences { trace.shows_stretch(silence.stretch) }

  // No silence is removed from the map.
  claim every probe, answer in trace.answers {
    if answer is :silence and probe.hop >= start {
      any silence in result.silences { silence.stretch.covers(probe.flow, probe.hop) }
    }
  }

  // No silent hop is in two stretches.
  claim every j in 0..result.silences.size {
    every i in 0..j {
      not result.silences[i].stretch.overlaps(result.silences[j].stretch)
    }
  }

  // Silence never becomes a router: the routers are those that replied, at the hops where they did.
  claim every router in result.routers {
    router.hops.size > 0
      and every hop in router.hops { hop >= start and trace.heard(router.address, hop) }
  }

  claim every probe, answer in trace.answers {
    if probe.hop >= start
        and answer is :reply(address)
        and (address != trace.destination
          or probe.hop == result.reached_at_hop
          or trace.shows_arrival(probe.flow, probe.hop)) {
      any router in result.routers { router.address == address and router.hops.has(probe.hop) }
    }
  }

  // The destination is reached at the nearest hop where it replied.
  claim result.reached_at_hop is not some(hop)
    or (hop >= start and trace.heard(trace.destination, hop))
  claim every probe, answer in trace.answers {
    if probe.hop >= start and answer == :reply(trace.destination) {
      result.reached_at_hop is some(nearest) and nearest <= probe.hop
    }
  }

  // Apart from the nearest, the destination is only listed at hops where a flow was seen to arrive.
  claim every router in result.routers {
    router.address != trace.destination
      or every hop in router.hops { hop == result.reached_at_hop or trace.has_arrival_at(hop) }
  }

  // A fork is called fully explored only after exactly the probes that the table requires.
  claim every router in result.routers {
    (router.status is :fully_explored)
      == (router.address != trace.destination and meets_table(router, trace.tallies(), stopping))
  }

  // A router is marked as a fork just if its flows got different answers one hop past it.
  claim every router in result.routers {
    router.features.has(:fork)
      == (router.address != trace.destination and trace.forks_at(router.address))
  }

  first_hop = reused?.hop else 1

  // The destination also answers hop limits that are more than enough, which isn't a loop.
  links = trace.links().filter(link => link.hop >= first_hop and link.from != trace.destination)
  stretches = trace.stretches().filter(stretch => stretch.first_hop >= first_hop)

  // Nothing was silent at the gate, so no stretch is cut in two there.
  prove every stretch in trace.stretches() {
    stretch.first_hop >= first_hop or stretch.last_hop < first_hop
  } by {
    prove not trace.saw(stretch.flow, first_hop, :silence) or first_hop == 1
  }

  tallies = trace.tallies()
  reached_at_hop = nearest_reply(trace, first_hop)
  hops = hops_by_router(trace, first_hop, reached_at_hop)
  entrances =
    hops.filter_map((address, its_hops) => if its_hops.has(first_hop) { address } else { none })
  ways = ways_of(entrances, links, stretches, trace.destination)
  silent_forks = silent_forks_of(stretches, trace.destination)
  rejoins = rejoins_of(Set.of(hops.keys()), ways)
  loops = loops_of(hops.keys(), ways)

  unprobed = Tally {}
  routers = hops.map((address, its_hops) => {
    is_destination = address == trace.destination
    tally = if is_destination {
      unprobed
    } else {
      tallies.get(Point { router: address }) else unprobed
    }

    proof trace.branches_show_fork(address)
    Router {
      address,
      hops: its_hops,
      features: features_of(address, tally, silent_forks, rejoins, loops),
      status: if is_destination {
        :destination
      } else {
        status_of(tally, its_hops, stopping, limits, trace.stopped_early)
      },
      probes: tally.flows.size,
    }
  })

  RouteMap {
    destination: trace.destination,
    reached_at_hop,
    probes: trace.answers.size,
    stopped_early: trace.stopped_early,
    reused,
    routers,
    links,
    silences: stretches.map(stretch => Silence { stretch, end: silence_end(stretch, limits) }),
    loops,
  }
}
