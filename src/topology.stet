// The simulated network's routers, and the path that a flow takes through them.
import addr { Addr, Net }
import json { Json }
import splitmix
import ./probe { Flow, Probe }

// The largest number that std's token bucket takes.
type Amount = Int where 1 <= it <= 0x7fff_ffff

// A router may send `burst` replies at once, and earns another every `every_ms`.
pub data Ration { burst: Amount, every_ms: Amount }

data Route { to: Net, next: List<Addr> }

// A router or a host. `next` is for the destinations that none of its routes covers.
data NodeEntry {
  address: Addr,
  next: List<Addr> = [],
  routes: List<Route> = [],
  silent: Bool = false,
  ration: Ration? = none,
}

data NetworkFile { gateway: Addr, nodes: List<NodeEntry>, seed: u64 = 0, hop_delay_ms: u16 = 1 }

NetworkFile is Json

pub type Node {
  pub readonly address: Addr,
  pub readonly is_silent: Bool,
  pub readonly ration: Ration?,
  routes: addr.Table<List<Addr>>,
  default_route: List<Addr>,
}

pub type Topology { gateway: Addr, nodes: Map<Addr, Node>, seed: u64, hop_delay: Duration }

pub type TopologyError = repeated_node(Addr) | repeated_route(Addr, Net) | unknown_node(Addr)

pub TopologyError is Shown {
  fn text(self) -> Text {
    match self {
      :repeated_node(address) => "{address} is in the nodes twice"
      :repeated_route(address, to) => "{address} has two routes to {to}"
      :unknown_node(address) => "{address} is a gateway or a next hop, but isn't in the nodes"
    }
  }
}

fn Node.new(entry: NodeEntry) -> Node {
  var routes = addr.Table.new<List<Addr>>()
  for route in entry.routes {
    if routes.put(route.to, route.next) is not none {
      fail TopologyError.repeated_route(entry.address, route.to)
    }
  }

  Node {
    address: entry.address,
    is_silent: entry.silent,
    ration: entry.ration,
    routes,
    default_route: entry.next,
  }
}

pub fn parse_topology(source: [u8]) -> Topology {
  file = json.decode_strict<NetworkFile>(source)
  var nodes = Map<Addr, Node>(), named: List<Addr> = [file.gateway]
  for entry in file.nodes {
    if nodes.has(entry.address) { fail TopologyError.repeated_node(entry.address) }
    nodes[entry.address] = Node(entry)
    named.extend(entry.next)
    for route in entry.routes { named.extend(route.next) }
  }

  for address in named {
    if not nodes.has(address) { fail TopologyError.unknown_node(address) }
  }

  Topology {
    gateway: file.gateway,
    nodes,
    seed: file.seed,
    hop_delay: Duration.from_ms(file.hop_delay_ms),
  }
}

fn mix_address(hash: u64, address: Addr) -> u64 {
  match address {
    :v4(bits) => splitmix.mix(hash ^ bits)
    :v6(high, low) => splitmix.mix(splitmix.mix(hash ^ high) ^ low)
  }
}

// A route only covers its own family. `longest_match` would take ::ffff:10.0.0.2 for IPv4.
fn Node.next_hops(self, destination: Addr) -> [Addr] {
  host = Net.new(destination, if destination is :v4(_) { 32 } else { 128 })
    else panic("that's the whole address")
  covering = @routes.supernets(host)
  @routes.all[covering.first() else return @default_route]
}

// The router's own address is in the hash, so that one fork's choice doesn't decide the next's.
// Each part is scrambled before the next goes in, or a change in one could cancel a change in the
// other.
fn Node.next_hop(self, seed: u64, destination: Addr, flow: Flow) -> Addr? {
  choices = @next_hops(destination)
  if choices.is_empty() { return none }
  flow_hash = splitmix.mix(splitmix.mix(seed) ^ u64(flow))
  hash = mix_address(mix_address(flow_hash, destination), @address)
  choices[Int(hash % u64(choices.size))]
}

pub data Arrival { node: read Node, round_trip: Duration }

// Follows a probe to its destination, or to where its hop limit runs out. Returns none if a node
// on the way has no route for it.
pub fn Topology.deliver(self, probe: Probe) -> Arrival? {
  var address = @gateway, hops = 1
  while hops < probe.hop and address != probe.destination {
    address = try @nodes[address].next_hop(@seed, probe.destination, probe.flow)
    hops += 1
  }

  Arrival { node: @nodes[address], round_trip: @hop_delay * (2 * hops) }
}
