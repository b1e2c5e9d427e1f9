// The one way in which tests write networks. A sketch is a line of words, and its first node is the
// gateway:
//
//   a>bc   a spreads its flows over b and c.
//   a:y>d  a sends the flows for y to d, or with nothing after the arrow, drops them.
//   a:xy   a leads straight to each of the hosts x and y.
//   *b     b is silent, as a capital letter always is.
//   z      z is a node, as is any other that's named.
//
// A later word replaces an earlier one for the same node and destination.
//
// A router's choices depend on its address, so a node can also be named by that: 192.0.2.1,
// [2001:db8::1], or 2.1 for 10.0.2.1. Several of those are joined by commas, as in 2.1,2.2>3.1. A
// route may be for a prefix, as in a:10.0.0.0/8>b.
import addr { Addr }
import json { Json }
import random
import ./topology { Ration, Topology, parse_topology }

pub fn ip(letter: u8) -> Addr { :v4(0x0a00_0000 + u32(letter)) }

pub fn letter_of(address: Addr) -> Char { Char(address.bytes()[3]) }

pub type Family = v4 | v6

// Some letters' IPv6 addresses differ only in their first half, and some only in their second.
pub fn address_of(letter: u8, family: Family) -> Addr {
  match family {
    :v4 => ip(letter)
    :v6 => :v6(0x2001_0db8_0000_0000 + u64(letter / 4), u64(letter % 4))
  }
}

fn without_brackets(name: Str) -> Str { name.trim_prefix("[").trim_suffix("]") }

// Returns the addresses of nodes that are named as in a sketch. `family` is for the letters.
pub fn addresses_of(names: Str, family: Family = :v4) -> List<Addr> {
  names.split(',').list().flat_map(name => {
    if name.bytes.all(byte => byte.is_letter()) {
      return name.bytes.map(letter => address_of(letter, family))
    }

    in_full = if name.count(".") == 1 { "10.0.{name}" } else { "{without_brackets(name)}" }
    [addr.parse(in_full) else panic("a name is letters or an address")]
  })
}

// Cuts "a:y" at its colon, and passes over those of IPv6 addresses.
fn cut_route(text: Str) -> (Str, Str?) {
  var is_in_brackets = false
  for at, byte in text.bytes {
    if byte is '[' | ']' { is_in_brackets = byte == '[' }
    if byte == ':' and not is_in_brackets { return (text[..at], text[at + 1..]) }
  }

  (text, none)
}

// These are written from README.md, and share nothing with the types that read them.
data SketchedRoute { to: Text, next: List<Addr> }

data SketchedNode {
  address: Addr,
  next: List<Addr> = [],
  routes: List<SketchedRoute> = [],
  silent: Bool = false,
  ration: Ration? = none,
}

data SketchedNetwork is Json {
  gateway: Addr,
  seed: Int,
  hop_delay_ms: Int,
  nodes: List<SketchedNode>,
}

fn SketchedNode.route(edit self, to: Str, next: [Addr]) {
  @routes.retain(route => route.to != to)
  @routes.push(SketchedRoute { to, next })
}

data Sketch { family: Family, nodes: Map<Addr, SketchedNode> = Map() }

// Adds any of these nodes that are new, and returns their addresses.
fn Sketch.name(edit self, names: Str) -> List<Addr> {
  addresses = addresses_of(names, @family)
  for address in addresses { _ = @nodes.get_or_insert(address, SketchedNode { address }) }
  for letter in names.bytes {
    if letter is 'A'..='Z' { @nodes[address_of(letter, @family)].silent = true }
  }

  addresses
}

fn Sketch.read_word(edit self, word: Str) {
  (left, after_arrow) = word.trim_prefix("*").cut('>')
  (from, destinations) = cut_route(left)
  for address in @name(from) {
    if word.starts_with("*") { @nodes[address].silent = true }
    next = if after_arrow is some(names) { @name(names) } else { none }
    if destinations is some(to) and to.has('/') {
      @nodes[address].route(without_brackets(to), next else panic("a prefix needs an arrow"))
    } else if destinations is some(to) {
      for host in @name(to) { @nodes[address].route("{host}", next else [host]) }
    } else if next is some(hops) {
      @nodes[address].next = hops
    }
  }
}

// The nodes in `rationed` send `burst` replies at once, and earn another every `every_ms`.
pub fn network_json(
  words: Str,
  seed: Int = 0,
  rationed: Str = "",
  every_ms: Int = 100,
  burst: Int = 1,
  family: Family = :v4,
  hop_delay_ms: Int = 1,
) -> Text {
  var sketch = Sketch { family }
  for word in words.words() { sketch.read_word(word) }
  for address in addresses_of(rationed, family) {
    if edit sketch.nodes.get(address) is some(node) { node.ration = Ration { burst, every_ms } }
  }

  gateway = sketch.nodes.key_at(0)
  json.encode(SketchedNetwork { gateway, seed, hop_delay_ms, nodes: sketch.nodes.values() })
}

pub fn network(
  words: Str,
  seed: Int = 0,
  rationed: Str = "",
  every_ms: Int = 100,
  burst: Int = 1,
  family: Family = :v4,
  hop_delay_ms: Int = 1,
) -> Topology {
  parse_topology(network_json(words, seed, rationed, every_ms, burst, family, hop_delay_ms))
}

// Sketches layers of routers, which are named HOP.NUMBER. Each leads to every router of the next
// layer, and those of the last lead to the hosts.
pub fn layers(widths: [Int], hosts: Str) -> Text {
  rows = List.filled_by(widths.size, at => {
    List.filled_by(widths[at], index => "{at + 1}.{index + 1}").join(",")
  })

  var words = ""
  for at in 1..rows.size { words.add("{rows[at - 1]}>{rows[at]} ") }
  "{words}{rows[rows.size - 1]}:{hosts}"
}

// The hosts x, y and z all come through one diamond, and part at e.
pub const shared_diamond = "a>bc b>d c>d d>e e:x>x e:y>y e:z>z"

// The nodes of a random sketch, apart from those that are silent.
pub const every_node = "abcdefghijkxyz"

// Sketches a tangled network, with uneven forks, paths of different lengths, loops, silent routers
// and dead ends. Its destinations are x, y and z.
pub fn random_sketch(seed: Int) -> Text {
  var rng = random.new(seed)
  routers = "abcdefghij".bytes.map(letter => if rng.below(7) == 0 { letter - 32 } else { letter })
  var words = List<Text>()
  for at, router in routers {
    for route in ["", ":y"] {
      if route != "" and rng.below(4) > 0 { continue }
      var word = "{Char(router)}{route}>"
      for _ in 0..(if rng.below(25) == 0 { 0 } else { 1 + rng.below(2) * rng.below(3) }) {
        next = if rng.below(12) == 0 { rng.below(at + 1) } else { at + 1 + rng.below(3) }
        word.push_char(Char(routers.get(next) else 'k'))
      }

      words.push(word)
    }
  }

  words.join(" ") + " k:x>x k:y>y k:z>z"
}

test "a network is the same, however it's sketched" {
  in_letters = network_json("a>bC bC:yz b:z>")
  expect network_json("0.97>0.98,10.0.0.67 *0.67 b:y>y C:y>y C:z>z b:z>") == in_letters
  expect layers([1, 2], "yz") == "1.1>2.1,2.2 2.1,2.2:yz"
}

test "a sketch gives the file that README.md describes" {
  expect network_json("[::1]:[::/0]>2.1 *2.1", seed: 7, rationed: "[::1]")
    == [
      `{"gateway":"::1","seed":7,"hop_delay_ms":1,"nodes":[`,
      `{"address":"::1","next":[],"routes":[{"to":"::/0","next":["10.0.2.1"]}],"silent":false,`,
      `"ration":{"burst":1,"every_ms":100}},`,
      `{"address":"10.0.2.1","next":[],"routes":[],"silent":true}]}`,
    ].join("")
}
