// A short way for tests to write networks. Each node is one letter.
import addr { Addr }
import json { Json }
import random
import ./diagnosis { Diagnosis }
import ./fate { Cause, Outcome }
import ./limits { Limits }
import ./planner { next_round, next_scout_probe }
import ./probe { Answer, Flow, Probe }
import ./stopping { StoppingTable, parse_table }
import ./topology { Ration, Topology, parse_topology }
import ./trace { Trace }

pub fn ip(letter: u8) -> Addr { :v4(0x0a00_0000 + u32(letter)) }

pub type Family = v4 | v6

// Some letters' IPv6 addresses differ only in their first half, and some only in their second.
pub fn address_of(letter: u8, family: Family) -> Addr {
  match family {
    :v4 => ip(letter)
    :v6 => :v6(0x2001_0db8_0000_0000 + u64(letter / 4), u64(letter % 4))
  }
}

pub fn letter_of(address: Addr) -> Char { Char(address.bytes()[3]) }

pub fn answer_of(letter: u8) -> Answer {
  if letter == '*' { :silence } else { :reply(ip(letter)) }
}

fn address_list(letters: Str, family: Family) -> Text {
  "[" + letters.bytes.map(letter => "\"{address_of(letter, family)}\"").join(",") + "]"
}

// In a sketch such as "a>bc b>z c>z", a is the gateway and spreads its flows over b and c. A word
// such as "a:y>d" gives a a route for the destination y alone. A capital letter is a silent node.
// The nodes in `rationed` send `burst` replies at once, and earn another every `every_ms`.
pub fn network_json(
  sketch: Str,
  seed: Int = 0,
  rationed: Str = "",
  every_ms: Int = 100,
  burst: Int = 1,
  family: Family = :v4,
  hop_delay_ms: Int = 1,
) -> Text {
  letters = Set.of(sketch.bytes.filter(byte => byte.is_letter()))
  nodes = letters.map(letter => {
    var fields: List<Text> = ["\"address\":\"{address_of(letter, family)}\""], routes = List<Text>()
    for word in sketch.words() {
      (from, some(next)) = word.cut('>') else continue
      if from[0] != letter { continue }
      if from.size == 1 {
        fields.push("\"next\":{address_list(next, family)}")
      } else {
        prefix = "{address_of(from[2], family)}/{if family is :v4 { 32 } else { 128 }}"
        routes.push("\{\"to\":\"{prefix}\",\"next\":{address_list(next, family)}}")
      }
    }

    fields.push("\"routes\":[{routes.join(",")}]")
    if letter is 'A'..='Z' { fields.push("\"silent\":true") }
    if rationed.bytes.has(letter) {
      fields.push("\"ration\":\{\"burst\":{burst},\"every_ms\":{every_ms}}")
    }

    "\{{fields.join(",")}}"
  })

  gateway = address_of(sketch[0], family)
  timing = "\"hop_delay_ms\":{hop_delay_ms}"
  "\{\"seed\":{seed},{timing},\"gateway\":\"{gateway}\",\"nodes\":[{nodes.join(",")}]}"
}

pub fn network(
  sketch: Str,
  seed: Int = 0,
  rationed: Str = "",
  every_ms: Int = 100,
  burst: Int = 1,
  family: Family = :v4,
  hop_delay_ms: Int = 1,
) -> Topology {
  parse_topology(network_json(sketch, seed, rationed, every_ms, burst, family, hop_delay_ms))
}

// Each word is one flow's answers on the way to the destination, from hop 1 on. A dot is a hop that
// wasn't probed.
pub fn trace_of(flows: Str, destination: u8 = 'z') -> Trace {
  var trace = Trace(ip(destination))
  for flow, letters in flows.words().list() {
    for index, letter in letters.bytes {
      if letter != '.' {
        trace.record(trace.probe(flow, index + 1), answer_of(letter))
      }
    }
  }

  trace
}

// Returns a trace that has used all its probes on these flows, and wanted another.
pub fn stopped_trace_of(flows: Str) -> Trace {
  answers = trace_of(flows).answers
  var trace = Trace(ip('z'), answers.size)
  for probe, answer in answers { trace.record(probe, answer) }
  _ = trace.admit([trace.probe(flows.words().count(), 1)])
  trace
}

// A flow is lost after a small letter's router, loops through a capital's, or is cut off at a dash.
pub fn cause_of(mark: u8) -> Cause {
  if mark == '-' { return Cause { fate: :cut_off, routers: [] } }
  Cause {
    fate: if mark is 'A'..='Z' { :looping } else { :lost },
    routers: [ip(mark.lower_ascii())],
  }
}

// Each mark is one flow's cause, or a dot if it arrived.
pub fn outcomes_of(marks: Str) -> List<Outcome> {
  marks.bytes.map(mark => if mark == '.' { Outcome.arrived } else { :failed(cause_of(mark)) })
}

// Each word, such as "z:..a", is a destination and its flows' marks.
pub fn diagnoses_of(words: Str) -> List<(Addr, Diagnosis)> {
  words.words().map(word => (ip(word[0]), Diagnosis(outcomes_of(word[2..]))))
}

// Returns the moment that's this long after a test's clock began.
pub fn time_at(time: Duration) -> MonotonicTime { MonotonicTime.distant_past() + time }

pub const usual_limits = Limits { max_hops: 30, max_silent: 4, max_flows: 4096 }

// The table for 95% confidence.
pub const usual_table_text = "1 6\n2 11\n3 16\n4 21\n5 27\n6 33\n7 38\n8 44\n"

pub fn usual_table() -> StoppingTable { parse_table(usual_table_text) }

// Returns the answer that a probe gets when nobody rations.
pub fn true_answer(topology: Topology, probe: Probe, timeout: Duration = 250ms) -> Answer {
  arrival = topology.deliver(probe) else return :silence
  if arrival.node.is_silent or arrival.round_trip > timeout {
    :silence
  } else {
    :reply(arrival.node.address)
  }
}

// Follows the planner to z, with no clock and no tasks.
pub fn explored(
  topology: Topology,
  stopping: StoppingTable = usual_table(),
  limits: Limits = usual_limits,
) -> Trace {
  var trace = Trace(ip('z'))
  while next_scout_probe(trace, limits) is some(probe) {
    trace.record(probe, true_answer(topology, probe))
  }

  while next_round(trace, stopping, limits, 1) is some(round) {
    expect not round.probes.is_empty()
    for probe in round.probes { trace.record(probe, true_answer(topology, probe)) }
  }

  trace
}

// Sketches a tangled network, with uneven forks, paths of different lengths, loops, silent routers
// and dead ends. Its destinations are x, y and z.
pub fn random_sketch(seed: Int) -> Text {
  var rng = random.new(seed)
  routers = "abcdefghij".bytes.map(letter => if rng.below(7) == 0 { letter - 32 } else { letter })
  var words = List<Text>()
  for at, router in routers {
    for route in ["", ":y"] {
      if route != "" and rng.below(4) > 0 { continue }
      var word = "{Char(router)}{route}>"
      for _ in 0..(if rng.below(25) == 0 { 0 } else { 1 + rng.below(2) * rng.below(3) }) {
        next = if rng.below(12) == 0 { rng.below(at + 1) } else { at + 1 + rng.below(3) }
        word.push_char(Char(routers.get(next) else 'k'))
      }

      words.push(word)
    }
  }

  words.join(" ") + " k:x>x k:y>y k:z>z"
}

data PlannedRoute { to: Text, next: List<Addr> }

pub data PlannedNode {
  address: Addr,
  next: List<Addr> = [],
  routes: List<PlannedRoute> = [],
  silent: Bool = false,
  ration: Ration? = none,
}

pub fn PlannedNode.route(edit self, host: Addr, next: [Addr]) {
  @routes.push(PlannedRoute { to: "{host}", next })
}

// A network that's too large for a sketch.
pub data Layers { gateway: Addr, seed: Int, hop_delay_ms: Int = 1, nodes: List<PlannedNode> }

Layers is Json

// The router's address is 10.0.HOP.NUMBER.
pub fn router_at(hop: Int, number: Int = 1) -> Addr { :v4(u32(0x0a00_0000 + hop * 256 + number)) }

// Each router leads to every router of the next layer, and those of the last lead to the hosts.
pub fn Layers.new(widths: [Int], hosts: [Addr], seed: Int = 0) -> Layers {
  var nodes = hosts.map(address => PlannedNode { address })
  for at, width in widths {
    for number in 1..=width {
      var node = PlannedNode { address: router_at(at + 1, number) }
      if widths.get(at + 1) is some(next_width) {
        node.next = List.filled_by(next_width, index => router_at(at + 2, index + 1))
      } else {
        for host in hosts { node.route(host, [host]) }
      }

      nodes.push(node)
    }
  }

  Layers { gateway: router_at(1), seed, nodes }
}

pub fn Layers.router(self, hop: Int, number: Int = 1) -> edit PlannedNode {
  @nodes.first_where(node => node.address == router_at(hop, number)) else panic("no such router")
}

pub fn Layers.topology(self) -> Topology { parse_topology(json.encode(self)) }

// Returns the lengths of the ways to a router that the answers show, up to `max_hops`. A way may be
// made of several flows' steps from one reply to the next, or begin where a router that had none
// replied.
pub fn way_lengths(router: Addr, answers: Map<(Flow, Int), Answer>, max_hops: Int) -> Set<Int> {
  source: Addr? = none
  steps = Set.of(answers.filter_map(((flow, hop), answer) => {
    :reply(to) = answer else return none
    for earlier in reverse 1..hop {
      :reply(from) = try answers.get((flow, earlier)) else continue
      return (some(from), hop - earlier, to)
    }

    (source, hop, to)
  }))

  var reached = Set<(Addr?, Int)>()
  reached.add((source, 0))
  for hop in 1..=max_hops {
    for (from, length, to) in steps {
      if reached.has((from, hop - length)) { reached.add((to, hop)) }
    }

    for (_, at), answer in answers {
      if at == hop and answer is :reply(to) and not reached.any(((known, _)) => known == to) {
        reached.add((to, hop))
      }
    }
  }

  Set.of(reached.filter_map(((at, hop)) => if at == router { hop } else { none }))
}
