// These tests run the real main on a simulated machine.
import server/scenarios { CommandResult, run_command, write_file }
import ./helpers { network_json }

fn with_tool(scene: fn()) {
  scenarios.run(main, autostart: false, () => {
    write_file("net", network_json("a>bc b>d c>d d:y>y d:z>z"))
    write_file("table", "1 6\n2 11\n")
    write_file("list", "10.0.0.122\n")
    scene()
  })
}

const diamond_map = """
  10.0.0.122: reached at hop 4, 51 probes
     1  10.0.0.97  FORK  fully explored with 11 probes
        ├─> 10.0.0.98  flows 0, 3
        └─> 10.0.0.99  flows 1, 2, 4 and 6 more
     2  10.0.0.98  fully explored with 6 probes
        └─> 10.0.0.100  flows 0, 3, 13 and 3 more
     2  10.0.0.99  fully explored with 6 probes
        └─> 10.0.0.100  flows 1, 2, 4 and 3 more
     3  10.0.0.100  REJOIN  fully explored with 6 probes
        └─> 10.0.0.122  flows 0, 1, 2 and 3 more
     4  10.0.0.122  destination

  """

test "a diamond is mapped" with scenarios {
  with_tool(() => {
    expect run_command("-n net -t table list") == CommandResult { stdout: diamond_map }
  })
}

fn refusal(message: Str) -> CommandResult {
  CommandResult { exit_code: 2, stderr: "branchmap: {message}\n" }
}

test "a bad input is named, and nothing is mapped" with scenarios {
  with_tool(() => {
    write_file("lost", `{"gateway":"::1","nodes":[]}`)
    write_file("empty", "\{}")
    expect run_command("-n x -t table list") == refusal("x: no such file or folder")
    expect run_command("-n empty -t table list") == refusal(`empty: "gateway": is needed`)
    expect run_command("-n lost -t table list")
      == refusal("lost: ::1 is a gateway or a next hop, but isn't in the nodes")
    expect run_command("-n net -t table table")
      == refusal("table: line 1: expected one IPv4 or IPv6 address")
    expect run_command("-n net -t list list")
      == refusal("list: line 1: expected a number of branches and a number of probes, such as 2 11")
  })
}

test "an option that's out of range is refused" with scenarios {
  option = each(
    "--parallel 0",
    "--max-hops 256",
    "--max-silent 0",
    "--max-flows 0",
    "--timeout 0s",
    "--diagnose 0",
    "--diagnose 10001",
  )
  with_tool(() => {
    refused = run_command("-n net -t table list {option}")
    expect refused.exit_code == 2 and refused.stderr.contains(option.cut(' ').0)
  })
}

test "each limit on the command line reaches the survey" with scenarios {
  with_tool(() => {
    expect run_command("-n net -t table list --max-hops 2").stdout.count("at the hop limit") == 2
    expect run_command("-n net -t table list --max-flows 3").stdout
      .contains("unfinished after 3 probes: too few flows")

    write_file("net", network_json("a>B B>C C>z"))
    expect run_command("-n net -t table list --max-silent 2").stdout.contains("┄ * * (given up)")
    expect run_command("-n net -t table list --max-silent 3").stdout.contains("┄ * * 10.0.0.122")

    write_file("net", network_json("a>b b>z", rationed: "b", every_ms: 5000))
    expect run_command("-n net -t table list --max-flows 6").stdout.contains("┄")
    patient = run_command("-n net -t table list --max-flows 6 --patience 5s")
    expect patient.stdout.count("fully explored") == 2
  })
}

test "the largest limit on flows changes nothing" with scenarios {
  with_tool(() => {
    expect run_command("-n net -t table list --max-flows {Int.max_value()}")
      == CommandResult { stdout: diamond_map }
  })
}

test "reused hops are named as such, unless reuse is turned off" with scenarios {
  with_tool(() => {
    write_file("list", "10.0.0.122\n10.0.0.121\n")
    expect run_command("-n net -t table list --parallel 1").stdout == diamond_map + """

      10.0.0.121: reached at hop 4, 19 probes
            hops before 3 are reused from 10.0.0.122, and only spot-checked
         3  10.0.0.100  fully explored with 6 probes
            └─> 10.0.0.121  flows 0, 1, 2 and 3 more
         4  10.0.0.121  destination

      """
    expect run_command("-n net -t table list --no-reuse").stdout.count("FORK") == 2
  })
}

test "JSON has the evidence for each link, and each silent stretch by itself" with scenarios {
  with_tool(() => {
    write_file("net", network_json("a>b b>C C>z"))
    write_file("table", "1 1")
    expect run_command("-n net -t table list --json").stdout
      == [
        `{"destination":"10.0.0.122","reached_at_hop":4,"probes":4,"reused":null,"routers":[`,
        `{"address":"10.0.0.97","hops":[1],"features":[],"status":"fully_explored","probes":1},`,
        `{"address":"10.0.0.98","hops":[2],"features":[],"status":"has_silence","probes":1},`,
        `{"address":"10.0.0.122","hops":[4],"features":[],"status":"destination","probes":0}],`,
        `"links":[{"from":"10.0.0.97","to":"10.0.0.98","flow":0,"hop":1}],`,
        `"silences":[{"stretch":{"flow":0,"first_hop":3,"last_hop":3,`,
        `"before":"10.0.0.98","after":"10.0.0.122"},"end":"reply"}],"loops":[]}`,
        "\n",
      ].join("")
  })
}

test "routers whose replies are late look silent, until the timeout is raised" with scenarios {
  with_tool(() => {
    write_file("net", network_json("a>b b>c c>z", hop_delay_ms: 50))
    write_file("table", "1 2")
    expect run_command("-n net -t table list").stdout == """
      10.0.0.122: not reached, 12 probes
         1  10.0.0.97  fully explored with 2 probes
            └─> 10.0.0.98  flows 0, 1
         2  10.0.0.98  unsure after 2 probes: silence may hide more
            └─┄ * * * * (given up)  2 separate silent stretches, flows 0, 1

      """
    expect run_command("-n net -t table list --timeout 399ms").stdout.contains("not reached")
    expect run_command("-n net -t table list --timeout 400ms").stdout.contains("reached at hop 4")
  })
}

test "with --diagnose, a map ends with its verdict, which sets the exit code" with scenarios {
  (options, verdict, exit_code) = each(
    ("--diagnose 1", "  healthy: 1 of 1 flow arrived\n", u8(0)),
    ("--diagnose 10000", "  healthy: 10,000 of 10,000 flows arrived\n", 0),
    ("--diagnose 2 --max-hops 3", "  undecided: 0 of 2 flows arrived\n", 1),
  )

  with_tool(() => {
    done = run_command("-n net -t table list {options}")
    expect done.exit_code == exit_code and done.stdout.contains(verdict)
  })
}

test "the summary follows the last map" with scenarios {
  with_tool(() => {
    expect run_command("-n net -t table list --diagnose 3").stdout == diamond_map + """
        healthy: 3 of 3 flows arrived

      summary: 1 healthy, 0 degraded, 0 unreachable, 0 undecided

      """
  })
}

test "in JSON, the source and the hop limit have no routers" with scenarios {
  with_tool(() => {
    write_file("net", network_json("A:y>b b>c"))
    write_file("list", "10.0.0.121\n10.0.0.122\n")
    command = "-n net -t table list --json --max-hops 3 --max-silent 2 --no-reuse"
    maps = run_command(command).stdout.lines().map(line => line[..line.size - 1] + `,"diagnosis":`)
    expect run_command("{command} --diagnose 4").stdout
      == [
        maps[0],
        `{"verdict":"undecided","flows":4,"arrived":0,`,
        `"groups":[{"fate":"cut_off","routers":[],"flows":[0,1,2,3]}]}}`,
        "\n",
        maps[1],
        `{"verdict":"unreachable","flows":4,"arrived":0,`,
        `"groups":[{"fate":"lost","routers":[],"flows":[0,1,2,3]}]}}`,
        "\n",
        `{"summary":{"healthy":0,"degraded":0,"unreachable":1,"undecided":1,"causes":[`,
        `{"verdict":"unreachable","fate":"lost","routers":[],"flows":4,`,
        `"destinations":["10.0.0.122"]},`,
        `{"verdict":"undecided","fate":"cut_off","routers":[],"flows":4,`,
        `"destinations":["10.0.0.121"]}]}}`,
        "\n",
      ].join("")
  })
}

test "diagnosing an empty list prints nothing" with scenarios {
  with_tool(() => {
    write_file("list", "# nobody\n")
    expect run_command("-n net -t table list --diagnose 5{each("", " --json")}") == CommandResult {}
  })
}

const ipv6_network = """
  \{"gateway": "2001:db8::1", "nodes": [
    \{"address": "2001:DB8:0::1", "silent": true, "next": ["2001:db8::2", "2001:db8:1::2"]},
    \{"address": "2001:db8::2", "next": ["2001:db8:1::2"]},
    \{"address": "2001:db8:1::2", "routes": [
      \{"to": "2001:db8::/32", "next": []},
      \{"to": "2001:db8:f::/48", "next": ["2001:db8:f::9"]}
    ]},
    \{"address": "2001:db8:f::9"}
  ]}
  """

test "an IPv6 network is mapped, however its addresses are spelled" with scenarios {
  with_tool(() => {
    write_file("net", ipv6_network)
    write_file("list", "2001:0DB8:000F:0:0:0:0:9\n2001:db8:f::9\n")
    expect run_command("-n net -t table list").stdout == """
      2001:db8:f::9: reached at hop 3, 34 probes
         0  source
            ├─┄ * 2001:db8::2  6 separate silent stretches, flows 0, 2, 4 and 3 more
            └─┄ * 2001:db8:1::2  5 separate silent stretches, flows 1, 3, 6 and 2 more
         2  2001:db8::2  fully explored with 6 probes
            └─> 2001:db8:1::2  flows 0, 2, 4 and 3 more
         2  2001:db8:1::2  REJOIN  fully explored with 6 probes  (at hops 2, 3)
            └─> 2001:db8:f::9  flows 0, 1, 3 and 3 more
         3  2001:db8:f::9  destination  (at hops 3, 4)

      """
  })
}

// The rest of this file has networks that users reported. A router's choices depend on its address,
// so they keep their own. Two numbers stand for a router in 10.0.0.0/16, and one for a host.
fn full_address(short: Str) -> Text {
  if short.has('.') { "\"10.0.{short}\"" } else { "\"203.0.113.{short}\"" }
}

fn node(address: Str, next: Str = "", other_fields: Str = "") -> Text {
  hops = next.words().map(word => full_address(word)).join(",")
  "\{\"address\":{full_address(address)},\"next\":[{hops}]{other_fields}}"
}

// A router that leads to both hosts, and the hosts.
fn last_hops(address: Str) -> List<Text> {
  routes = ["1", "2"].map(host => {
    "\{\"to\":\"203.0.113.{host}/32\",\"next\":[{full_address(host)}]}"
  })

  [node(address, "", ",\"routes\":[{routes.join(",")}]"), node("1"), node("2")]
}

const example_table: Str = embed "../examples/table-95.txt"

fn check_printed(
  nodes: [Text],
  expected: Str,
  hosts: Str = "1 2",
  stopping: Str = example_table,
  seed: Int = 0,
  options: Str = "",
) {
  with_tool(() => {
    write_file("net", "\{\"gateway\":\"10.0.1.1\",\"seed\":{seed},\"nodes\":[{nodes.join(",")}]}")
    write_file("table", stopping)
    write_file("list", hosts.words().map(host => "203.0.113.{host}\n").join(""))
    timing = "--parallel 1 --timeout 20ms --patience 20ms"
    expect run_command("-n net -t table list {timing} {options}".trim())
      == CommandResult { stdout: expected }
  })
}

fn fork_of_four(second_branch: Str = "") -> List<Text> {
  last_hops("3.1") + [
    node("1.1", "2.1 2.2 2.3 2.4"),
    node("2.1", "3.1"),
    node("2.2", "3.1", second_branch),
    node("2.3", "3.1"),
    node("2.4", "3.1"),
  ]
}

const fork_of_four_map = """
  203.0.113.1: reached at hop 4, 89 probes
     1  10.0.1.1  FORK  fully explored with 21 probes
        ├─> 10.0.2.1  flows 1, 2, 7 and 1 more
        ├─> 10.0.2.2  flows 12, 14, 16
        ├─> 10.0.2.3  flows 3, 6, 8 and 4 more
        └─> 10.0.2.4  flows 0, 4, 5 and 4 more
     2  10.0.2.1  fully explored with 6 probes
        └─> 10.0.3.1  flows 1, 2, 7 and 3 more
     2  10.0.2.2  fully explored with 6 probes
        └─> 10.0.3.1  flows 12, 14, 16 and 3 more
     2  10.0.2.3  fully explored with 6 probes
        └─> 10.0.3.1  flows 3, 6, 8 and 3 more
     2  10.0.2.4  fully explored with 6 probes
        └─> 10.0.3.1  flows 0, 4, 5 and 3 more
     3  10.0.3.1  REJOIN  fully explored with 6 probes
        └─> 203.0.113.1  flows 0, 4, 5 and 3 more
     4  203.0.113.1  destination

  """

test "an early branch that drops only the second destination's flows is shown" with scenarios {
  nodes = fork_of_four(`,"routes":[{"to":"203.0.113.2/32","next":[]}]`)
  check_printed(
    nodes,
    fork_of_four_map + """

      203.0.113.2: reached at hop 4, 137 probes
         1  10.0.1.1  FORK  fully explored with 21 probes
            ├─> 10.0.2.1  flows 21, 26, 27 and 6 more
            ├─> 10.0.2.2  flows 19, 24, 34 and 1 more
            ├─> 10.0.2.3  flows 0, 28, 33
            └─> 10.0.2.4  flows 22, 23, 25 and 2 more
         2  10.0.2.1  fully explored with 6 probes
            └─> 10.0.3.1  flows 21, 26, 27 and 3 more
         2  10.0.2.2  unsure after 6 probes: silence may hide more
            └─┄ * * * * (given up)  6 separate silent stretches, flows 13, 15, 19 and 3 more
         2  10.0.2.3  fully explored with 6 probes
            └─> 10.0.3.1  flows 0, 28, 33 and 3 more
         2  10.0.2.4  fully explored with 6 probes
            └─> 10.0.3.1  flows 22, 23, 25 and 3 more
         3  10.0.3.1  REJOIN  fully explored with 6 probes
            └─> 203.0.113.2  flows 0, 1, 2 and 3 more
         4  203.0.113.2  destination

      """,
  )
}

test "a fork of four is reused after the table's row for four" with scenarios {
  check_printed(
    fork_of_four(),
    fork_of_four_map + """

      203.0.113.2: reached at hop 4, 29 probes
            hops before 3 are reused from 203.0.113.1, and only spot-checked
         3  10.0.3.1  fully explored with 6 probes
            └─> 203.0.113.2  flows 0, 1, 2 and 3 more
         4  203.0.113.2  destination

      """,
  )
}

test "a fork isn't reused if its row is above the limit on flows" with scenarios {
  check_printed(
    fork_of_four(),
    """
      203.0.113.1: reached at hop 4, 65 probes
         1  10.0.1.1  FORK  unfinished after 20 probes: too few flows reached it
            ├─> 10.0.2.1  flows 1, 2, 7 and 1 more
            ├─> 10.0.2.2  flows 12, 14, 16
            ├─> 10.0.2.3  flows 3, 6, 8 and 4 more
            └─> 10.0.2.4  flows 0, 4, 5 and 3 more
         2  10.0.2.1  unfinished after 4 probes: too few flows reached it
            └─> 10.0.3.1  flows 1, 2, 7 and 1 more
         2  10.0.2.2  unfinished after 3 probes: too few flows reached it
            └─> 10.0.3.1  flows 12, 14, 16
         2  10.0.2.3  fully explored with 6 probes
            └─> 10.0.3.1  flows 3, 6, 8 and 3 more
         2  10.0.2.4  fully explored with 6 probes
            └─> 10.0.3.1  flows 0, 4, 5 and 3 more
         3  10.0.3.1  REJOIN  fully explored with 6 probes
            └─> 203.0.113.1  flows 0, 4, 5 and 3 more
         4  203.0.113.1  destination

      203.0.113.2: reached at hop 4, 65 probes
         1  10.0.1.1  FORK  unfinished after 20 probes: too few flows reached it
            ├─> 10.0.2.1  flows 1, 2, 4 and 1 more
            ├─> 10.0.2.2  flows 13, 15, 19
            ├─> 10.0.2.3  flows 0, 5, 9 and 4 more
            └─> 10.0.2.4  flows 3, 6, 7 and 3 more
         2  10.0.2.1  unfinished after 4 probes: too few flows reached it
            └─> 10.0.3.1  flows 1, 2, 4 and 1 more
         2  10.0.2.2  unfinished after 3 probes: too few flows reached it
            └─> 10.0.3.1  flows 13, 15, 19
         2  10.0.2.3  fully explored with 6 probes
            └─> 10.0.3.1  flows 0, 5, 9 and 3 more
         2  10.0.2.4  fully explored with 6 probes
            └─> 10.0.3.1  flows 3, 6, 7 and 3 more
         3  10.0.3.1  REJOIN  fully explored with 6 probes
            └─> 203.0.113.2  flows 0, 5, 9 and 3 more
         4  203.0.113.2  destination

      """,
    options: "--max-flows 20",
  )
}

test "forks side by side are as wide as their hop, up to the table's last row" with scenarios {
  (stopping, probes) = each((example_table, 30), ("1 6\n2 11", 20))
  forks = [node("1.1", "2.1 2.2"), node("2.1", "3.1 3.2"), node("2.2", "3.3 3.4")]
  branches = "3.1 3.2 3.3 3.4".words().map(branch => node(branch, "4.1"))
  check_printed(
    last_hops("4.1") + forks + branches,
    """
      203.0.113.1: reached at hop 5, 118 probes
         1  10.0.1.1  FORK  fully explored with 11 probes
            ├─> 10.0.2.1  flows 1, 2, 3 and 5 more
            └─> 10.0.2.2  flows 0, 4, 5
         2  10.0.2.1  FORK  fully explored with 11 probes
            ├─> 10.0.3.1  flows 3, 8, 10 and 3 more
            └─> 10.0.3.2  flows 1, 2, 6 and 2 more
         2  10.0.2.2  FORK  fully explored with 11 probes
            ├─> 10.0.3.3  flows 0, 18
            └─> 10.0.3.4  flows 4, 5, 11 and 6 more
         3  10.0.3.1  fully explored with 6 probes
            └─> 10.0.4.1  flows 3, 8, 10 and 3 more
         3  10.0.3.2  fully explored with 6 probes
            └─> 10.0.4.1  flows 1, 2, 6 and 3 more
         3  10.0.3.3  fully explored with 6 probes
            └─> 10.0.4.1  flows 0, 18, 27 and 3 more
         3  10.0.3.4  fully explored with 6 probes
            └─> 10.0.4.1  flows 4, 5, 11 and 3 more
         4  10.0.4.1  REJOIN  fully explored with 6 probes
            └─> 203.0.113.1  flows 0, 4, 5 and 3 more
         5  203.0.113.1  destination

      203.0.113.2: reached at hop 5, {probes} probes
            hops before 4 are reused from 203.0.113.1, and only spot-checked
         4  10.0.4.1  fully explored with 6 probes
            └─> 203.0.113.2  flows 0, 1, 2 and 3 more
         5  203.0.113.2  destination

      """,
    stopping: stopping,
  )
}

const silent = `,"silent":true`

test "a silent branch adds one to the width of reused hops" with scenarios {
  nodes =
    last_hops("3.1") + [node("1.1", "2.1 2.2"), node("2.1", "3.1"), node("2.2", "3.1", silent)]
  check_printed(nodes, """
    203.0.113.1: reached at hop 4, 48 probes
       1  10.0.1.1  FORK  unsure after 14 probes: silence may hide more
          ├─> 10.0.2.1  flows 1, 2, 3 and 5 more
          └─┄ * 10.0.3.1  6 separate silent stretches, flows 0, 4, 5 and 3 more
       2  10.0.2.1  fully explored with 6 probes
          └─> 10.0.3.1  flows 1, 2, 3 and 3 more
       3  10.0.3.1  REJOIN  fully explored with 6 probes
          └─> 203.0.113.1  flows 0, 1, 2 and 3 more
       4  203.0.113.1  destination

    203.0.113.2: reached at hop 4, 19 probes
          hops before 3 are reused from 203.0.113.1, and only spot-checked
       3  10.0.3.1  fully explored with 6 probes
          └─> 203.0.113.2  flows 0, 1, 2 and 3 more
       4  203.0.113.2  destination

    """)
}

test "the search for a rare silence ends after the table's last row of misses" with scenarios {
  gateway = node("1.1", "2.1 ".repeat(19) + "2.2")
  nodes = [gateway, node("2.1", "1"), node("2.2", "1", silent), node("1")]
  expected = """
    203.0.113.1: reached at hop 3, 22 probes
       1  10.0.1.1  FORK  unsure after 5 probes: silence may hide more
          ├─> 10.0.2.1  flows 1, 2, 3 and 1 more
          └─┄ * 203.0.113.1  1 silent stretch, flow 0
       2  10.0.2.1  fully explored with 3 probes
          └─> 203.0.113.1  flows 1, 2, 3
       3  203.0.113.1  REJOIN  destination

    """
  check_printed(nodes, expected, hosts: "1", stopping: "1 3\n2 5\n3 8", seed: 153)
}

test "the destination is listed at the lengths of its paths, and not between them" with scenarios {
  forks = [node("1.1", "1 2.1"), node("2.1", "3.1"), node("3.1", "4.1 4.2")]
  expected = """
    203.0.113.1: reached at hop 2, 67 probes
       1  10.0.1.1  FORK  fully explored with 11 probes
          ├─> 10.0.2.1  flows 0, 4, 5
          └─> 203.0.113.1  flows 1, 2, 3 and 5 more
       2  10.0.2.1  fully explored with 6 probes
          └─> 10.0.3.1  flows 0, 4, 5 and 3 more
       2  203.0.113.1  REJOIN  destination  (at hops 2, 5)
       3  10.0.3.1  FORK  fully explored with 11 probes
          ├─> 10.0.4.1  flows 0, 4, 11 and 3 more
          └─> 10.0.4.2  flows 5, 16, 18 and 2 more
       4  10.0.4.1  fully explored with 6 probes
          └─> 203.0.113.1  flows 0, 4, 11 and 3 more
       4  10.0.4.2  fully explored with 6 probes
          └─> 203.0.113.1  flows 5, 16, 18 and 3 more

    """
  check_printed(forks + [node("4.1", "1"), node("4.2", "1"), node("1")], expected, hosts: "1")
}
