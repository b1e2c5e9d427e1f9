// What destinations learn from each other: the early hops that have been mapped already.
import addr { Addr }
import tasks
import ./probe { Answer, Hop }
import ./trace { Point, Trace }

// Says that `owner`'s map has the hops before `hop`, and that all its flows met at `router` there.
pub data Gate { owner: Addr, hop: Hop, router: Addr }

// Says that all of the trace's probes at the gate's hop met its router.
pub spec fn Gate.is_met_by(self, trace: Trace) -> Bool {
  every probe, answer in trace.answers { probe.hop != @hop or answer == :reply(@router) }
}

data Step { from: Point, answer: Answer }

// A gate, and every step that's known to lead up to it.
pub type Approach {
  pub readonly gate: Gate,
  steps: Frozen<Set<Step>>,
  inherited: List<Gate>,  // the gates that the owner reused, and that their owners did in turn
}

// Returns the steps that the trace's flows took, as far as `last_hop`.
fn steps_through(trace: Trace, last_hop: Hop) -> Set<Step> {
  Set.of(trace.answers.filter_map((probe, answer) => {
    if probe.hop > last_hop { none } else { Step { from: try trace.point_before(probe), answer } }
  }))
}

// A gate is a trace's bottleneck if all its flows were at the gate's router there, none had
// arrived before, and none went back to an earlier router. `known_early` are the routers that other
// destinations found before the gate.
fn Gate.is_bottleneck_of(self, trace: Trace, known_early: [Addr] = []) -> Bool {
  claim if result { @is_met_by(trace) }

  var early = Set.of(trace.answers.filter_map((probe, answer) => {
    if probe.hop < @hop and answer is :reply(router) { router } else { none }
  }))

  early.extend(known_early)
  if early.has(trace.destination) or early.has(@router) { return false }
  trace.answers.all((probe, answer) => {
    if probe.hop == @hop { return answer == :reply(@router) }
    probe.hop < @hop or answer is not :reply(router) or not early.has(router)
  })
}

// Says that the gate isn't a bottleneck for a trace that would reuse these hops. Its own flows have
// only met some of their routers, so the rest are taken from the steps.
pub fn Approach.is_contradicted_by(self, trace: Trace) -> Bool {
  claim if not result { @gate.is_met_by(trace) }

  on_the_way = @steps.filter_map(step => {
    if step.answer is :reply(router) and router != @gate.router { router } else { none }
  })

  not @gate.is_bottleneck_of(trace, on_the_way)
}

// Returns the trace's gates at the hops after `after`, as far as `through` if that's given.
pub fn find_approaches(
  trace: Trace,
  reused: Approach?,
  after: Hop,
  through: Hop?,
) -> List<Approach> {
  trace.routers_by_hop().filter_map((hop, routers) => {
    if hop <= after or (through is some(last) and hop > last) { return none }
    gate = Gate { owner: trace.destination, hop, router: routers.key_at(0) }
    if not gate.is_bottleneck_of(trace) { return none }
    var steps = steps_through(trace, hop), inherited = List<Gate>()
    if reused is some(earlier) {
      steps.add_all(earlier.steps)
      inherited = earlier.inherited + [earlier.gate]
    }

    Approach { gate, steps: Frozen.of(steps), inherited }
  })
}

// An earlier destination whose scout met the same router at `hop`.
pub data Guide { destination: Addr, hop: Hop }

// How far a destination's map has got.
pub type Progress = done_before(Hop) | ended

pub type Atlas {
  first_scouts: Map<(Hop, Addr), Addr> = Map(),
  progress: Map<Addr, Progress> = Map(),
  approaches: Map<(Hop, Addr), List<Approach>> = Map(),

  // Each destination's different answers at each hop. They can grow after its gates are published.
  answers: Map<Addr, Set<(Hop, Answer)>> = Map(),
}

pub shared port Sharing = Atlas {
  enroll,
  note_answers,
  publish,
  is_ready,
  is_contradicted_by_owner,
  matching_approaches,
  width_of,
}

const published = tasks.Notify.new()

pub fn Atlas.new() -> Atlas { Atlas {} }

// Returns where the scout got replies, with the farthest first.
fn waypoints(scout: Trace) -> List<(Hop, Addr)> {
  replies = scout.answers.filter_map((probe, answer) => {
    if answer is :reply(router) { (probe.hop, router) } else { none }
  })

  replies.sorted_by(((hop, _)) => -hop)
}

// Returns the earlier destination that goes farthest with this scout. A guide always enrolled
// before those who wait for it, so the waits can't form a circle.
fn Atlas.enroll(edit self, scout: Trace) -> Guide? {
  var guide: Guide? = none
  for waypoint in waypoints(scout) {
    first = @first_scouts.get_or_insert(waypoint, scout.destination)
    if guide is none and first != scout.destination {
      guide = Guide { destination: first, hop: waypoint.0 }
    }
  }

  guide
}

fn different_answers(trace: Trace) -> Set<(Hop, Answer)> {
  var answers = Set<(Hop, Answer)>()
  for probe, answer in trace.answers { answers.add((probe.hop, answer)) }
  answers
}

fn Atlas.note_answers(edit self, trace: Trace) {
  @answers[trace.destination] = different_answers(trace)
}

// Announces how far the trace has got, and offers the gates that it has found since last time.
fn Atlas.publish(edit self, trace: Trace, progress: Progress, approaches: [Approach]) {
  @progress[trace.destination] = progress
  @note_answers(trace)
  for approach in approaches {
    @approaches.get_or_insert((approach.gate.hop, approach.gate.router), []).push(approach)
  }

  published.wake_all()
}

fn Atlas.is_ready(self, guide: Guide) -> Bool {
  match @progress.get(guide.destination) else return false {
    :done_before(frontier) => frontier >= guide.hop
    :ended => true
  }
}

// Says that the owner has met another router, or silence, at the gate's hop since it offered it.
fn Atlas.is_contradicted_by_owner(self, gate: Gate) -> Bool {
  @answers[gate.owner].any(((hop, answer)) => hop == gate.hop and answer != :reply(gate.router))
}

// Returns the gates that the scout reached by known steps alone, with the farthest first. It leaves
// out those that their owners have contradicted.
fn Atlas.matching_approaches(self, scout: Trace) -> List<Approach> {
  waypoints(scout).filter_map(waypoint => {
    steps = steps_through(scout, waypoint.0)
    (try @approaches.get(waypoint)).first_where(
      approach => approach.steps.has_all(steps) and not @is_contradicted_by_owner(approach.gate)
    )
  })
}

// Returns the most different answers that are now known at any one of the hops that the trace would
// reuse. Silence is one answer.
fn Atlas.width_of(self, approach: Approach, trace: Trace) -> Int {
  var known = different_answers(trace).filter(((hop, _)) => hop < approach.gate.hop)
  for gate in approach.inherited + [approach.gate] {
    known.add_all(@answers[gate.owner].filter(((hop, _)) => hop < gate.hop))
  }

  var widths = Map<Hop, Int>()
  for (hop, _) in known { widths.increment(hop) }
  widths.values().max() else panic("a gate is never at the first hop")
}

// Waits for whoever is mapping the scout's early hops, so that they aren't mapped twice. Returns
// none if the task is canceled.
pub fn wait_for_approaches(scout: Trace) -> List<Approach>? {
  if Sharing.enroll(scout) is some(guide) {
    if not published.wait_until(forever, () => Sharing.is_ready(guide)) { return none }
  }

  Sharing.matching_approaches(scout)
}
