// A short way for tests to write networks. Each node is one letter.
import addr { Addr }
import ./probe { Answer }
import ./topology { Topology, parse_topology }
import ./trace { Trace }

pub fn ip(letter: u8) -> Addr { :v4(0x0a00_0000 + u32(letter)) }

pub fn letter_of(address: Addr) -> Char { Char(address.bytes()[3]) }

pub fn answer_of(letter: u8) -> Answer {
  if letter == '*' { :silence } else { :reply(ip(letter)) }
}

fn address_list(letters: Str) -> Text {
  "[" + letters.bytes.map(letter => "\"{ip(letter)}\"").join(",") + "]"
}

// In a sketch such as "a>bc b>z c>z", a is the gateway and spreads its flows over b and c. A word
// such as "a:y>d" gives a a route for the destination y alone. A capital letter is a silent node.
// The nodes in `rationed` send one reply every `every_ms`.
pub fn network_json(sketch: Str, seed: Int = 0, rationed: Str = "", every_ms: Int = 100) -> Text {
  letters = Set.of(sketch.bytes.filter(byte => byte.is_letter()))
  nodes = letters.map(letter => {
    var fields: List<Text> = ["\"address\":\"{ip(letter)}\""], routes = List<Text>()
    for word in sketch.words() {
      (from, some(next)) = word.cut('>') else continue
      if from[0] != letter { continue }
      if from.size == 1 {
        fields.push("\"next\":{address_list(next)}")
      } else {
        routes.push("\{\"to\":\"{ip(from[2])}/32\",\"next\":{address_list(next)}}")
      }
    }

    fields.push("\"routes\":[{routes.join(",")}]")
    if letter is 'A'..='Z' { fields.push("\"silent\":true") }
    if rationed.bytes.has(letter) {
      fields.push("\"ration\":\{\"burst\":1,\"every_ms\":{every_ms}}")
    }

    "\{{fields.join(",")}}"
  })

  "\{\"seed\":{seed},\"gateway\":\"{ip(sketch[0])}\",\"nodes\":[{nodes.join(",")}]}"
}

pub fn network(sketch: Str, seed: Int = 0, rationed: Str = "", every_ms: Int = 100) -> Topology {
  parse_topology(network_json(sketch, seed, rationed, every_ms))
}

// Each word is one flow's answers on the way to z, from hop 1 on. A dot is a hop that wasn't
// probed.
pub fn trace_of(flows: Str) -> Trace {
  var trace = Trace(ip('z'))
  for flow, letters in flows.words().list() {
    for index, letter in letters.bytes {
      if letter != '.' {
        trace.record(trace.probe(flow, index + 1), answer_of(letter))
      }
    }
  }

  trace
}
