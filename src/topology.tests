import ./helpers { true_answer }
import ./probe { Answer }
import ./sketch { Family, address_of, ip, layers, letter_of, network }

// Returns the node at each of the first five hops, or a dash where the probe is dropped.
fn path(topology: Topology, destination: u8, flow: Flow) -> Text {
  var letters = ""
  for hop in 1..=5 {
    arrival = topology.deliver(Probe { destination: ip(destination), flow, hop })
    letters.push_char(if arrival is some(found) { letter_of(found.node.address) } else { '-' })
  }

  letters
}

test "a probe stops at its destination, is dropped without a route, and goes around a loop" {
  expect path(network("a>b b>z z>a"), 'z', 0) == "abzzz"
  expect path(network("a>b z"), 'z', 0) == "ab---"
  expect path(network("a>b b>a z"), 'z', 0) == "ababa"
}

test "a route for the destination comes before the default" {
  topology = network("a>b a:y>c b>z c>y")
  expect path(topology, 'z', 0) == "abzzz" and path(topology, 'y', 0) == "acyyy"
}

// Returns the prefix of the route that the destination takes.
fn route_taken(prefixes: Str, destination: Str) -> Text? {
  listed = prefixes.words().list()
  routes = List.filled_by(listed.size, at => {
    Route { to: addr.parse_net(listed[at]) else panic("a bad prefix"), next: [:v4(u32(at))] }
  })

  node = Node(NodeEntry { address: ip('a'), routes })
  address = addr.parse(destination) else panic("a bad address")
  :v4(at) = try node.next_hop(0, address, 0) else return none
  listed[Int(at)]
}

test route_taken {
  "10.0.0.0/8 10.0.0.0/24 0.0.0.0/0", "10.0.0.2"            => "10.0.0.0/24"
  "10.0.0.0/8 ::ffff:10.0.0.0/120", "10.0.0.2"              => "10.0.0.0/8"
  "::/0 ::ffff:10.0.0.2/128", "10.0.0.2"                    => none
  "10.0.0.0/24 ::/0 ::ffff:10.0.0.0/120", "::ffff:10.0.0.2" => "::ffff:10.0.0.0/120"
  "0.0.0.0/0 10.0.0.2/32", "::ffff:10.0.0.2"                => none
}

test "two forks in a row spread flows evenly and independently" {
  topology = network("a>bc b>de c>de d>z e>z")
  var counts = Map<Text, Int>()
  for flow in 0..20_000 { counts.increment(path(topology, 'z', flow)) }
  expect counts.size == 4 and counts.all((_, count) => 4800 <= count <= 5200)
}

test "IPv6 forks are independent too, whichever half of their addresses differs" {
  // The gateway's address shares its first half with b's, and its second half with e's.
  topology = network("a>be b>ij e>ij", family: :v6)
  var counts = Map<(Answer, Answer), Int>()
  for flow in 0..20_000 {
    probe = Probe { destination: address_of('z', :v6), flow, hop: 2 }
    counts.increment(
      (true_answer(topology, probe), true_answer(topology, Probe { ..probe, hop: 3 }))
    )
  }

  expect counts.size == 4 and counts.all((_, count) => 4800 <= count <= 5200)
}

test "the same flow label takes other paths to another destination" {
  topology = network("a>bc b>d c>d d:y>y d:z>z")
  differing = List
    .filled_by(100, flow => flow)
    .count(flow => path(topology, 'y', flow)[1] != path(topology, 'z', flow)[1])
  expect 30 <= differing <= 70
}

test "no two flows share their luck, whatever their labels, destinations and seeds" (
  first_seed: u32,
  subnet: u16,
) {
  family = each(Family.all)
  hosts = List.filled_by(4, index => match family {
    :v4 => Addr.v4(0xc000_0000 + u32(subnet) * 256 + u32(index))
    :v6 => :v6(u64(subnet) + u64(index / 2), u64(index % 2))
  })

  // There are 2^48 paths, so two flows don't take the same one by chance.
  sketch = layers([1] + List.filled(24, 4), hosts.map(host => "[{host}]").join(","))
  var paths = Set<List<Answer>>()
  for seed in Int(first_seed)..Int(first_seed) + 2 {
    topology = network(sketch, seed)
    for destination in hosts {
      for flow in 0..8 {
        paths.add(List.filled_by(25, at => {
          true_answer(topology, Probe { destination, flow, hop: at + 1 })
        }))
      }
    }
  }

  expect paths.size == 2 * 4 * 8
}

fn parse_nodes(nodes: Str) -> Topology {
  parse_topology("\{\"gateway\":\"::1\",\"nodes\":[{nodes}]}")
}

test "a network with a mistake is refused" {
  route = `{"to":"10.0.0.0/8","next":[]}`
  expect parse_nodes("") fails TopologyError.unknown_node(_)
  expect parse_nodes(`{"address":"::1","next":["::2"]}`) fails TopologyError.unknown_node(_)
  expect parse_nodes(
    `{"address":"::1","routes":[{"to":"::/0","next":["::2"]}]}`
  ) fails TopologyError.unknown_node(_)
  expect parse_nodes(`{"address":"::1"},{"address":"0::1"}`) fails TopologyError.repeated_node(_)
  expect parse_nodes(
    "\{\"address\":\"::1\",\"routes\":[{route},{route}]}"
  ) fails TopologyError.repeated_route(_, _)
  expect parse_nodes(`{"address":"::1","slient":true}`) fails json.Error { .. }
  expect parse_nodes(`{"address":"::1","ration":{"burst":0,"every_ms":1}}`) fails json.Error { .. }
}
