// What a trace shows so far, gathered once for the planning of a round.
import graph
import ./limits { Limits }
import ./probe { Hop, Probe }
import ./stopping { Tally }
import ./trace { Point, Trace }

pub data Overview {
  trace: read Trace,
  limits: Limits,
  tallies: Map<Point, Tally>,

  // These leave out any reused hops.
  sightings: Map<Point, List<Probe>>,  // the probes that met each point
  points_at: Map<Hop, List<Point>>,    // each point, under the nearest hop where it was seen
  flows_at: Map<Hop, Int>,             // how many flows have been probed at each hop
  shadowed: Set<Hop>,                  // where new flows are expected to meet a long silence
}

fn nearest_hop(sightings: [Probe]) -> Hop {
  sightings.map(seen => seen.hop).min() else panic("a point is only known once it's seen")
}

// Returns the hops of any silence that's known to last more than a hop, and all that are past one
// that was given up.
fn shadowed_hops(sightings: Map<Point, List<Probe>>, limits: Limits) -> Set<Hop> {
  var hops = Set<Hop>()
  for point, probes in sightings {
    if point.silent_hops > 1 {
      for seen in probes { hops.extend([seen.hop - 1, seen.hop]) }
    }

    if point.silent_hops >= limits.max_silent {
      for hop in nearest_hop(probes) + 1..=limits.max_hops { hops.add(hop) }
    }
  }

  hops
}

pub fn Overview.new(trace: Trace, limits: Limits, first_hop: Hop) -> Overview {
  var sightings = Map<Point, List<Probe>>(), flows_at = Map<Hop, Int>()
  for hop in 1..=limits.max_hops { flows_at[hop] = 0 }
  for probe, answer in trace.answers {
    if probe.hop < first_hop { continue }
    flows_at.increment(probe.hop)
    if trace.point_at(probe, answer) is some(point) {
      sightings.get_or_insert(point, []).push(probe)
    }
  }

  points_at = sightings.keys().group_by(point => nearest_hop(sightings[point]))
  shadowed = shadowed_hops(sightings, limits)
  Overview { trace, limits, tallies: trace.tallies(), sightings, points_at, flows_at, shadowed }
}

const unprobed = Tally {}

pub fn Overview.tally_of(self, point: Point) -> read Tally { @tallies.get(point) else unprobed }

// Says that nothing is probed past the point, since it's the destination or has been given up.
pub fn Overview.is_end(self, point: Point) -> Bool {
  point.router == @trace.destination or point.silent_hops >= @limits.max_silent
}

// Returns the points that flows have reached one hop past this one.
pub fn Overview.points_past(self, point: Point) -> List<Point> {
  tally = @tallies.get(point) else return []
  var points = tally.branches.map(router => Point { router })
  if tally.has_silence {
    points.push(Point { ..point, silent_hops: point.silent_hops + 1 })
  }

  points
}

// Returns these points, and all that they are known to lead to.
pub fn Overview.reachable_from(self, points: [Point]) -> Set<Point> {
  graph.reachable(points, point => @points_past(point))
}
