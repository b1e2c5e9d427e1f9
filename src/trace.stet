// Every answer that one destination's probes got, and what follows from those answers.
import addr { Addr }
import ./probe { Answer, Flow, Hop, Probe }
import ./stopping { Tally }

pub type Count = Int where it >= 1

pub type Trace {
  pub readonly destination: Addr,
  pub readonly answers: Map<Probe, Answer>,
  pub readonly max_probes: Count,
  pub readonly stopped_early: Bool = false,  // A probe has been held back for lack of room.
  pub check_flows: Set<Flow> = Set(),        // These were started to check hops for reuse.
}
  claim every probe, _ in @answers { probe.destination == @destination }
  claim @answers.size <= @max_probes

pub fn Trace.new(destination: Addr, max_probes: Count = Int.max_value()) -> Trace {
  Trace { destination, answers: Map(), max_probes }
}

// Returns the probes that there's room for, in their own order. The lowest flow labels get it.
pub fn Trace.admit(edit self, probes: [Probe]) -> List<Probe> {
  claim result.size == min(probes.size, @max_probes - @answers.size)
  claim @stopped_early == (old @stopped_early or result.size < probes.size)
  claim if @answers.size + probes.size <= @max_probes { result == probes }

  room = @max_probes - @answers.size
  if probes.size <= room { return copy probes }
  @stopped_early = true
  by_flow = List.filled_by(probes.size, at => at).sorted_by(at => probes[at].flow)
  by_flow[..room].sorted().map(at => probes[at])
}

// Returns how many of `count` probes are worth planning. One more than there's room for is enough
// to stop the map.
pub fn Trace.worth_planning(self, count: Size) -> Size {
  room = @max_probes - @answers.size
  if count <= room { count } else { room + 1 }
}

pub fn Trace.record(edit self, probe: Probe, answer: Answer) {
  require probe.destination == @destination and not @answers.has(probe)
  proved require @answers.size < @max_probes
  claim @answers.get(probe) == answer
  claim every other: Probe {
    other == probe or @answers.get(other) == (old @answers).get(other)
  }

  @answers[probe] = answer
}

pub fn Trace.probe(self, flow: Flow, hop: Hop) -> Probe {
  claim result.destination == @destination and result.flow == flow and result.hop == hop

  Probe { destination: @destination, flow, hop }
}

// Returns none if the flow wasn't probed at that hop.
pub fn Trace.answer_at(self, flow: Flow, hop: Int) -> Answer? {
  @answers.get(@probe(flow, try Hop.of(hop)))
}

pub fn Trace.routers_by_hop(self) -> Map<Hop, Set<Addr>> {
  var routers = Map<Hop, Set<Addr>>()
  for probe, answer in @answers {
    if answer is :reply(router) { routers.get_or_insert(probe.hop, Set()).add(router) }
  }

  routers
}

// Says that the flow's probe at that hop, to this destination, got that answer.
pub spec fn Trace.saw(self, flow: Flow, hop: Int, answer: Answer) -> Bool {
  1 <= hop <= 255 and @answers.get(Probe { destination: @destination, flow, hop }) == answer
}

// Says that the router replied to some flow at that hop.
pub spec fn Trace.heard(self, router: Addr, hop: Int) -> Bool {
  any probe, answer in @answers { probe.hop == hop and answer == :reply(router) }
}

// Says that the flow is seen to arrive at that hop: the destination replied there, and one hop
// earlier the flow met another router or silence.
pub spec fn Trace.shows_arrival(self, flow: Flow, hop: Int) -> Bool {
  if hop == 1 or not @saw(flow, hop, :reply(@destination)) { return false }
  before = @answers.get(Probe { destination: @destination, flow, hop: hop - 1 }) else return false
  before != :reply(@destination)
}

pub spec fn Trace.has_arrival_at(self, hop: Int) -> Bool {
  any probe, _ in @answers { probe.hop == hop and @shows_arrival(probe.flow, hop) }
}

pub fn Trace.is_arrival(self, probe: Probe) -> Bool {
  claim result == @shows_arrival(probe.flow, probe.hop)

  arrived = Answer.reply(@destination)
  before = @answer_at(probe.flow, probe.hop - 1) else return false
  before != arrived and @answer_at(probe.flow, probe.hop) == arrived
}

// Says that a flow that the router replied to got that answer one hop on.
pub spec fn Trace.leads_to(self, router: Addr, next: Answer) -> Bool {
  any probe, answer in @answers {
    answer == next and @saw(probe.flow, probe.hop - 1, :reply(router))
  }
}

// Says that flows got different answers one hop past the router.
pub spec fn Trace.forks_at(self, router: Addr) -> Bool {
  any one: Answer {
    any other: Answer {
      one != other and @leads_to(router, one) and @leads_to(router, other)
    }
  }
}

// One flow's evidence that `to` follows `from`, which replied at `hop`.
pub data Link { from: Addr, to: Addr, flow: Flow, hop: Hop }

pub spec fn Trace.shows_link(self, link: Link) -> Bool {
  @saw(link.flow, link.hop, :reply(link.from)) and @saw(link.flow, link.hop + 1, :reply(link.to))
}

pub fn Trace.links(self) -> List<Link> {
  claim every link in result { @shows_link(link) }
  claim every link: Link {
    if @shows_link(link) { result.has(link) }
  }

  var links = List<Link>()
  for probe, answer in @answers {
    invariant every link: Link {
      if @shows_link(link) and not _rest.has(@probe(link.flow, link.hop)) { links.has(link) }
    }

    if answer is :reply(from) and @answer_at(probe.flow, probe.hop + 1) is some(:reply(to)) {
      links.push(Link { from, to, flow: probe.flow, hop: probe.hop })
    }
  }

  links
}

// A run of silent hops on one flow. Nothing says whether another flow's silent hops are the same
// routers, so no stretch covers two flows. `before` and `after` are the replies at its ends.
pub data Stretch { flow: Flow, first_hop: Hop, last_hop: Hop, before: Addr?, after: Addr? }

pub fn Stretch.length(self) -> Int { @last_hop - @first_hop + 1 }

// Says that the flow wasn't followed back to where its silence began, as can happen when a map
// stops early. Such a stretch has no router before it, and yet doesn't come from the source.
pub fn Stretch.is_untraced(self) -> Bool { @before is none and @first_hop > 1 }

pub spec fn Stretch.covers(self, flow: Flow, hop: Int) -> Bool {
  @flow == flow and @first_hop <= hop <= @last_hop
}

pub spec fn Stretch.overlaps(self, other: Stretch) -> Bool {
  @flow == other.flow and @first_hop <= other.last_hop and other.first_hop <= @last_hop
}

// Says that `end` replied to the flow at that hop, or if it's none, that the hop wasn't probed.
pub spec fn Trace.shows_end(self, flow: Flow, hop: Int, end: Addr?) -> Bool {
  if end is some(router) { return @saw(flow, hop, :reply(router)) }
  not (1 <= hop <= 255 and @answers.has(Probe { destination: @destination, flow, hop }))
}

// Says that the stretch is a whole run of one flow's silent hops, with the right routers at its
// ends.
pub spec fn Trace.shows_stretch(self, stretch: Stretch) -> Bool {
  stretch.first_hop <= stretch.last_hop
    and (every hop in stretch.first_hop..=stretch.last_hop { @saw(stretch.flow, hop, :silence) })
    and @shows_end(stretch.flow, stretch.first_hop - 1, stretch.before)
    and @shows_end(stretch.flow, stretch.last_hop + 1, stretch.after)
}

fn Trace.router_at(self, flow: Flow, hop: Int) -> Addr? {
  if @answer_at(flow, hop) is some(:reply(router)) { router } else { none }
}

// Returns how many hops in a row were silent on this flow, just before the probe's own.
fn Trace.silent_hops_before(self, probe: Probe) -> Size {
  claim result < probe.hop
  claim every hop in probe.hop - result..probe.hop { @saw(probe.flow, hop, :silence) }
  claim not @saw(probe.flow, probe.hop - result - 1, :silence)

  var count = 0
  while @answer_at(probe.flow, probe.hop - count - 1) is some(:silence) { count += 1 }

  count
}

// Returns the hop at which the flow's silence from `hop` on ends.
spec fn Trace.last_silent_hop(self, flow: Flow, hop: Int) -> Int {
  decreases 255 - hop
  claim result >= hop and not @saw(flow, result + 1, :silence)
  claim every later in hop + 1..=result { @saw(flow, later, :silence) }

  if @saw(flow, hop + 1, :silence) { @last_silent_hop(flow, hop + 1) } else { hop }
}

pub fn Trace.stretches(self) -> List<Stretch> {
  claim every stretch in result { @shows_stretch(stretch) }

  // No silent hop is left out, and none is in two stretches.
  claim every probe, answer in @answers {
    if answer is :silence {
      any stretch in result { stretch.covers(probe.flow, probe.hop) }
    }
  }

  claim every j in 0..result.size {
    every i in 0..j { not result[i].overlaps(result[j]) }
  }

  var stretches = List<Stretch>()
  for probe, answer in @answers {
    invariant every stretch in stretches {
      @shows_stretch(stretch) and not _rest.has(@probe(stretch.flow, stretch.last_hop))
    }

    invariant every j in 0..stretches.size {
      every i in 0..j { not stretches[i].overlaps(stretches[j]) }
    }

    invariant every silent, its_answer in @answers {
      if its_answer is :silence
          and not _rest.has(Probe { ..silent, hop: @last_silent_hop(silent.flow, silent.hop) }) {
        any stretch in stretches { stretch.covers(silent.flow, silent.hop) }
      }
    }

    if answer is not :silence or @answer_at(probe.flow, probe.hop + 1) is some(:silence) {
      continue
    }

    first_hop = probe.hop - @silent_hops_before(probe)
    stretches.push(Stretch {
      flow: probe.flow,
      first_hop,
      last_hop: probe.hop,
      before: @router_at(probe.flow, first_hop - 1),
      after: @router_at(probe.flow, probe.hop + 1),
    })
  }

  stretches
}

// A point to probe on from: a router, or some silent hops past one. With no router, the silence
// began at the first hop. A point in the silence only groups flows for probing, and isn't a router.
pub data Point { router: Addr?, silent_hops: Size = 0 }

// Returns where the probe's flow was one hop earlier, or none if that hasn't been found out.
pub fn Trace.point_before(self, probe: Probe) -> Point? {
  silent_hops = @silent_hops_before(probe)
  hop = probe.hop - silent_hops - 1
  if hop == 0 { return Point { router: none, silent_hops } }
  Point { router: try @router_at(probe.flow, hop), silent_hops }
}

// Returns where the probe's answer puts its flow, or none for silence that began at an unknown
// point.
pub fn Trace.point_at(self, probe: Probe, answer: Answer) -> Point? {
  if answer is :reply(router) { return Point { router } }
  before = try @point_before(probe)
  Point { ..before, silent_hops: before.silent_hops + 1 }
}

pub spec fn Trace.backs_up(self, point: Point, tally: Tally) -> Bool {
  router = point.router else return true
  point.silent_hops > 0 or every flow, hop in tally.flows {
    @saw(flow, hop - 1, :reply(router))
      and @answers.has(Probe { destination: @destination, flow, hop })
  }
}

pub spec fn Trace.has_links_for(self, point: Point, tally: Tally) -> Bool {
  router = point.router else return true
  point.silent_hops > 0 or every next in tally.branches {
    any probe, answer in @answers {
      answer == :reply(next) and @saw(probe.flow, probe.hop - 1, :reply(router))
    }
  }
}

pub spec fn Trace.has_silence_for(self, point: Point, tally: Tally) -> Bool {
  router = point.router else return true
  point.silent_hops > 0 or not tally.has_silence or any probe, answer in @answers {
    answer is :silence and @saw(probe.flow, probe.hop - 1, :reply(router))
  }
}

pub spec fn Trace.is_counted(
  self,
  probe: Probe,
  answer: Answer,
  tallies: Map<Point, Tally>,
) -> Bool {
  if probe.hop == 1 { return true }
  some(:reply(router)) = @answers.get(Probe { ..probe, hop: probe.hop - 1 }) else return true
  tally = tallies.get(Point { router }) else return false
  tally.flows.has(probe.flow) and match answer {
    :reply(next) => tally.branches.has(next)
    :silence => tally.has_silence
  }
}

// Returns what was found one hop past each point.
pub fn Trace.tallies(self) -> Map<Point, Tally> {
  // A router is only credited with flows that it replied to, and that were probed one hop on.
  claim every point, tally in result { @backs_up(point, tally) }

  // And only with branches that one of its links leads to.
  claim every point, tally in result { @has_links_for(point, tally) }

  // And only with silence that one of its flows met.
  claim every point, tally in result { @has_silence_for(point, tally) }

  // Nothing that was found one hop past a router is left out of its tally.
  claim every probe, answer in @answers { @is_counted(probe, answer, result) }

  var tallies = Map<Point, Tally>()
  for probe, answer in @answers {
    invariant every point, tally in tallies { @backs_up(point, tally) }
    invariant every point, tally in tallies { @has_links_for(point, tally) }
    invariant every point, tally in tallies { @has_silence_for(point, tally) }
    invariant every done, its_answer in @answers {
      _rest.has(done) or @is_counted(done, its_answer, tallies)
    }

    point = @point_before(probe) else continue
    tallies.get_or_insert(point, Tally {}).add(probe.flow, probe.hop, answer)
  }

  tallies
}

// A router's tally has several branches exactly if its flows got different answers.
pub proof fn Trace.branches_show_fork(self, router: Addr) {
  claim @forks_at(router)
    == (@tallies().get(Point { router }) is some(tally) and tally.least_branches() > 1)

  if @tallies().get(Point { router }) is some(tally) {
    prove @leads_to(router, :silence) == tally.has_silence
    if tally.branches.size >= 1 { prove @leads_to(router, :reply(tally.branches.key_at(0))) }
    if tally.branches.size >= 2 { prove @leads_to(router, :reply(tally.branches.key_at(1))) }
  }
}
