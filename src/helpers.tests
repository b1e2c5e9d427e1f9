// What tests of several modules share. Nodes are named by letters, as in sketch.tests.
import addr { Addr }
import ./diagnosis { Diagnosis }
import ./fate { Cause, Outcome }
import ./limits { Limits }
import ./planner { next_round, next_scout_probe }
import ./probe { Answer, Flow, Probe }
import ./sketch { ip }
import ./stopping { StoppingTable, parse_table }
import ./topology { Topology }
import ./trace { Trace }

pub fn answer_of(letter: u8) -> Answer {
  if letter == '*' { :silence } else { :reply(ip(letter)) }
}

// Each word is one flow's answers on the way to the destination, from hop 1 on. A dot is a hop that
// wasn't probed.
pub fn trace_of(flows: Str, destination: u8 = 'z') -> Trace {
  var trace = Trace(ip(destination))
  for flow, letters in flows.words().list() {
    for index, letter in letters.bytes {
      if letter != '.' {
        trace.record(trace.probe(flow, index + 1), answer_of(letter))
      }
    }
  }

  trace
}

// Returns a trace that has used all its probes on these flows, and wanted another.
pub fn stopped_trace_of(flows: Str) -> Trace {
  answers = trace_of(flows).answers
  var trace = Trace(ip('z'), answers.size)
  for probe, answer in answers { trace.record(probe, answer) }
  _ = trace.admit([trace.probe(flows.words().count(), 1)])
  trace
}

// A flow is lost after a small letter's router, loops through a capital's, or is cut off at a dash.
pub fn cause_of(mark: u8) -> Cause {
  if mark == '-' { return Cause { fate: :cut_off, routers: [] } }
  Cause {
    fate: if mark is 'A'..='Z' { :looping } else { :lost },
    routers: [ip(mark.lower_ascii())],
  }
}

// Each mark is one flow's cause, or a dot if it arrived.
pub fn outcomes_of(marks: Str) -> List<Outcome> {
  marks.bytes.map(mark => if mark == '.' { Outcome.arrived } else { :failed(cause_of(mark)) })
}

// Each word, such as "z:..a", is a destination and its flows' marks.
pub fn diagnoses_of(words: Str) -> List<(Addr, Diagnosis)> {
  words.words().map(word => (ip(word[0]), Diagnosis(outcomes_of(word[2..]))))
}

// Returns the moment that's this long after a test's clock began.
pub fn time_at(time: Duration) -> MonotonicTime { MonotonicTime.distant_past() + time }

pub const usual_limits = Limits { max_hops: 30, max_silent: 4, max_flows: 4096 }

// The table for 95% confidence.
pub const usual_table_text = "1 6\n2 11\n3 16\n4 21\n5 27\n6 33\n7 38\n8 44\n"

pub fn usual_table() -> StoppingTable { parse_table(usual_table_text) }

// Returns the answer that a probe gets when nobody rations.
pub fn true_answer(topology: Topology, probe: Probe, timeout: Duration = 250ms) -> Answer {
  arrival = topology.deliver(probe) else return :silence
  if arrival.node.is_silent or arrival.round_trip > timeout {
    :silence
  } else {
    :reply(arrival.node.address)
  }
}

// Follows the planner to z with true answers, and no clock or tasks. `before_round` sees the trace
// and the probes that are about to be sent. Each of the scout's is a round by itself.
pub fn follow_planner(
  topology: Topology,
  stopping: StoppingTable,
  limits: Limits,
  before_round: fn(Trace, [Probe]),
) -> Trace {
  var trace = Trace(ip('z'))
  loop {
    probes = if next_scout_probe(trace, limits) is some(probe) {
      [probe]
    } else {
      next_round(trace, stopping, limits, 1)?.probes else return trace
    }

    expect not probes.is_empty()
    before_round(trace, probes)
    for probe in probes { trace.record(probe, true_answer(topology, probe)) }
  }
}

pub fn explored(
  topology: Topology,
  stopping: StoppingTable = usual_table(),
  limits: Limits = usual_limits,
) -> Trace {
  follow_planner(topology, stopping, limits, (_, _) => {})
}

// Returns the lengths of the ways to a router that the answers show, up to `max_hops`. A way may be
// made of several flows' steps from one reply to the next, or begin where a router that had none
// replied.
pub fn way_lengths(router: Addr, answers: Map<(Flow, Int), Answer>, max_hops: Int) -> Set<Int> {
  source: Addr? = none
  steps = Set.of(answers.filter_map(((flow, hop), answer) => {
    :reply(to) = answer else return none
    for earlier in reverse 1..hop {
      :reply(from) = try answers.get((flow, earlier)) else continue
      return (some(from), hop - earlier, to)
    }

    (source, hop, to)
  }))

  var reached = Set<(Addr?, Int)>()
  reached.add((source, 0))
  for hop in 1..=max_hops {
    for (from, length, to) in steps {
      if reached.has((from, hop - length)) { reached.add((to, hop)) }
    }

    for (_, at), answer in answers {
      if at == hop and answer is :reply(to) and not reached.any(((known, _)) => known == to) {
        reached.add((to, hop))
      }
    }
  }

  Set.of(reached.filter_map(((at, hop)) => if at == router { hop } else { none }))
}
