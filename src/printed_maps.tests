// What the command prints for one map's forks, silences and addresses.
import server/scenarios { run_command, write_file }
import ./main { check_run, with_tool }
import ./sketch { network_json }

test "the destination is listed at the lengths of its paths, and not between them" with scenarios {
  sketch = "1.1>203.0.113.1,2.1 2.1>3.1 3.1>4.1,4.2 4.1,4.2>203.0.113.1"
  expected = """
    203.0.113.1: reached at hop 2, 70 probes
       1  10.0.1.1  FORK  fully explored with 11 probes
          ├─> 10.0.2.1  flows 0, 4, 7 and 2 more
          └─> 203.0.113.1  flows 1, 2, 3 and 3 more
       2  10.0.2.1  fully explored with 6 probes
          └─> 10.0.3.1  flows 0, 4, 7 and 3 more
       2  203.0.113.1  REJOIN  destination  (at hops 2, 5)
       3  10.0.3.1  FORK  fully explored with 11 probes
          ├─> 10.0.4.1  flows 0, 4, 9 and 5 more
          └─> 10.0.4.2  flows 7, 8, 20
       4  10.0.4.1  fully explored with 6 probes
          └─> 203.0.113.1  flows 0, 4, 9 and 3 more
       4  10.0.4.2  fully explored with 6 probes
          └─> 203.0.113.1  flows 7, 8, 20 and 3 more

    """
  check_run(sketch, "203.0.113.1", expected)
}

test "routers whose replies are late look silent, until the timeout is raised" with scenarios {
  with_tool(() => {
    write_file("net", network_json("a>b b>c c>z", hop_delay_ms: 50))
    write_file("table", "1 2")
    expect run_command("-n net -t table list").stdout == """
      10.0.0.122: not reached, 12 probes
         1  10.0.0.97  fully explored with 2 probes
            └─> 10.0.0.98  flows 0, 1
         2  10.0.0.98  unsure after 2 probes: silence may hide more
            └─┄ * * * * (given up)  2 separate silent stretches, flows 0, 1

      """
    expect run_command("-n net -t table list --timeout 399ms").stdout.contains("not reached")
    expect run_command("-n net -t table list --timeout 400ms").stdout.contains("reached at hop 4")
  })
}

test "a fork behind a silent router is marked on the router before it" with scenarios {
  sketch = "1.1>2.1 2.1>3.1,3.2 *2.1 3.1,3.2>192.0.2.1"
  expected = """
    192.0.2.1: reached at hop 4, 25 probes
       1  10.0.1.1  FORK IN SILENCE  unsure after 6 probes: silence may hide more
          ├─┄ * 10.0.3.2  2 separate silent stretches, flows 0, 2
          └─┄ * 10.0.3.1  4 separate silent stretches, flows 1, 3, 4 and 1 more
       3  10.0.3.1  fully explored with 3 probes
          └─> 192.0.2.1  flows 1, 3, 4
       3  10.0.3.2  fully explored with 3 probes
          └─> 192.0.2.1  flows 0, 2, 6
       4  192.0.2.1  REJOIN  destination

    """
  check_run(sketch, "192.0.2.1", expected, stopping: "1 3\n2 6\n3 9\n4 12", seed: 1)
}

test "flows that are steered into a dead branch are followed back, but not on" with scenarios {
  sketch = "1.1>2.1,2.2 2.1,2.2>3.1,3.2 2.1:192.0.2.1> 3.1,3.2>4.1,4.2 4.1,4.2>5.1 5.1:192.0.2.1"
  expected = """
    192.0.2.1: reached at hop 6, 170 probes
       1  10.0.1.1  FORK  fully explored with 11 probes
          ├─> 10.0.2.1  flows 4, 5, 6 and 1 more
          └─> 10.0.2.2  flows 0, 1, 2 and 4 more
       2  10.0.2.1  unsure after 32 probes: silence may hide more
          ├─┄ * (not followed)  26 separate silent stretches, flows 18, 20, 21 and 23 more
          └─┄ * * * * (given up)  6 separate silent stretches, flows 4, 5, 6 and 3 more
       2  10.0.2.2  FORK  fully explored with 11 probes
          ├─> 10.0.3.1  flows 2, 9, 14 and 1 more
          └─> 10.0.3.2  flows 0, 1, 3 and 4 more
       3  10.0.3.1  FORK  fully explored with 11 probes
          ├─> 10.0.4.1  flows 2, 9, 14 and 5 more
          └─> 10.0.4.2  flows 30, 37, 40
       3  10.0.3.2  FORK  fully explored with 11 probes
          ├─> 10.0.4.1  flows 3, 10, 11 and 4 more
          └─> 10.0.4.2  flows 0, 1, 7 and 1 more
       4  10.0.4.1  REJOIN  fully explored with 6 probes
          └─> 10.0.5.1  flows 2, 3, 9 and 3 more
       4  10.0.4.2  REJOIN  fully explored with 6 probes
          └─> 10.0.5.1  flows 0, 1, 7 and 3 more
       5  10.0.5.1  REJOIN  fully explored with 6 probes
          └─> 192.0.2.1  flows 0, 1, 7 and 3 more
       6  192.0.2.1  destination

    """
  check_run(sketch, "192.0.2.1", expected, stopping: "1 6\n2 11\n3 16\n4 21")
}

test "the search for a rare silence ends after the table's last row of misses" with scenarios {
  sketch = "1.1>{"2.1,".repeat(19)}2.2 2.1,2.2>203.0.113.1 *2.2"
  expected = """
    203.0.113.1: reached at hop 3, 22 probes
       1  10.0.1.1  FORK  unsure after 5 probes: silence may hide more
          ├─> 10.0.2.1  flows 1, 2, 3 and 1 more
          └─┄ * 203.0.113.1  1 silent stretch, flow 0
       2  10.0.2.1  fully explored with 3 probes
          └─> 203.0.113.1  flows 1, 2, 3
       3  203.0.113.1  REJOIN  destination

    """
  check_run(sketch, "203.0.113.1", expected, stopping: "1 3\n2 5\n3 8")
}

test "JSON has the evidence for each link, and each silent stretch by itself" with scenarios {
  with_tool(() => {
    write_file("net", network_json("a>b b>C C>z"))
    write_file("table", "1 1")
    expect run_command("-n net -t table list --json").stdout
      == [
        `{"destination":"10.0.0.122","reached_at_hop":4,"probes":4,"reused":null,"routers":[`,
        `{"address":"10.0.0.97","hops":[1],"features":[],"status":"fully_explored","probes":1},`,
        `{"address":"10.0.0.98","hops":[2],"features":[],"status":"has_silence","probes":1},`,
        `{"address":"10.0.0.122","hops":[4],"features":[],"status":"destination","probes":0}],`,
        `"links":[{"from":"10.0.0.97","to":"10.0.0.98","flow":0,"hop":1}],`,
        `"silences":[{"stretch":{"flow":0,"first_hop":3,"last_hop":3,`,
        `"before":"10.0.0.98","after":"10.0.0.122"},"end":"reply"}],"loops":[]}`,
        "\n",
      ].join("")
  })
}

// This is written by hand, since a sketch would spell each address in one way.
const ipv6_network = """
  \{"gateway": "2001:db8::1", "nodes": [
    \{"address": "2001:DB8:0::1", "silent": true, "next": ["2001:db8::2", "2001:db8:1::2"]},
    \{"address": "2001:db8::2", "next": ["2001:db8:1::2"]},
    \{"address": "2001:db8:1::2", "routes": [
      \{"to": "2001:db8::/32", "next": []},
      \{"to": "2001:db8:f::/48", "next": ["2001:db8:f::9"]}
    ]},
    \{"address": "2001:db8:f::9"}
  ]}
  """

test "an IPv6 network is mapped, however its addresses are spelled" with scenarios {
  with_tool(() => {
    write_file("net", ipv6_network)
    write_file("list", "2001:0DB8:000F:0:0:0:0:9\n2001:db8:f::9\n")
    expect run_command("-n net -t table list").stdout == """
      2001:db8:f::9: reached at hop 3, 35 probes
         0  source
            ├─┄ * 2001:db8::2  5 separate silent stretches, flows 0, 2, 4 and 2 more
            └─┄ * 2001:db8:1::2  6 separate silent stretches, flows 1, 3, 5 and 3 more
         2  2001:db8::2  fully explored with 6 probes
            └─> 2001:db8:1::2  flows 0, 2, 4 and 3 more
         2  2001:db8:1::2  REJOIN  fully explored with 6 probes  (at hops 2, 3)
            └─> 2001:db8:f::9  flows 0, 1, 3 and 3 more
         3  2001:db8:f::9  destination  (at hops 3, 4)

      """
  })
}

test "a route for IPv4 addresses in IPv6 form doesn't catch an IPv4 destination" with scenarios {
  sketch = "1.1>2.1 1.1:[::ffff:10.0.0.0/120]>2.2 2.1,2.2,2.3>10.0.0.2"
  expected = """
    10.0.0.2: reached at hop 3, 6 probes
       1  10.0.1.1  fully explored with 2 probes
          └─> 10.0.2.1  flows 0, 1
       2  10.0.2.1  fully explored with 2 probes
          └─> 10.0.0.2  flows 0, 1
       3  10.0.0.2  destination

    """
  check_run(sketch, "10.0.0.2", expected, stopping: "1 2\n2 4")
}

test "an IPv4 address in IPv6 form takes the IPv6 routes" with scenarios {
  sketch = "1.1>2.1 1.1:10.0.0.0/24>2.2 1.1:[::/0]>2.3 2.1,2.2,2.3>[::ffff:10.0.0.2]"
  expected = """
    ::ffff:10.0.0.2: reached at hop 3, 6 probes
       1  10.0.1.1  fully explored with 2 probes
          └─> 10.0.2.3  flows 0, 1
       2  10.0.2.3  fully explored with 2 probes
          └─> ::ffff:10.0.0.2  flows 0, 1
       3  ::ffff:10.0.0.2  destination

    """
  check_run(sketch, "::ffff:10.0.0.2", expected, stopping: "1 2\n2 4")
}
