// These tests run the real main on a simulated machine.
import server/scenarios { CommandResult, run_command, write_file }
import ./sketch { network_json }

fn with_tool(scene: fn()) {
  scenarios.run(main, autostart: false, () => {
    write_file("net", network_json("a>bc b>d c>d d:y>y d:z>z"))
    write_file("table", "1 6\n2 11\n")
    write_file("list", "10.0.0.122\n")
    scene()
  })
}

const diamond_map = """
  10.0.0.122: reached at hop 4, 45 probes
     1  10.0.0.97  FORK  fully explored with 11 probes
        ├─> 10.0.0.98  flows 0, 1, 2 and 5 more
        └─> 10.0.0.99  flows 4, 9, 10
     2  10.0.0.98  fully explored with 6 probes
        └─> 10.0.0.100  flows 0, 1, 2 and 3 more
     2  10.0.0.99  fully explored with 6 probes
        └─> 10.0.0.100  flows 4, 9, 10 and 3 more
     3  10.0.0.100  REJOIN  fully explored with 6 probes
        └─> 10.0.0.122  flows 0, 1, 2 and 3 more
     4  10.0.0.122  destination

  """

test "a diamond is mapped" with scenarios {
  with_tool(() => {
    expect run_command("-n net -t table list") == CommandResult { stdout: diamond_map }
  })
}

fn refusal(message: Str) -> CommandResult {
  CommandResult { exit_code: 2, stderr: "branchmap: {message}\n" }
}

test "a bad input is named, and nothing is mapped" with scenarios {
  with_tool(() => {
    write_file("lost", `{"gateway":"::1","nodes":[]}`)
    write_file("empty", "\{}")
    expect run_command("-n x -t table list") == refusal("x: no such file or folder")
    expect run_command("-n empty -t table list") == refusal(`empty: "gateway": is needed`)
    expect run_command("-n lost -t table list")
      == refusal("lost: ::1 is a gateway or a next hop, but isn't in the nodes")
    expect run_command("-n net -t table table")
      == refusal("table: line 1: expected one IPv4 or IPv6 address")
    expect run_command("-n net -t list list")
      == refusal("list: line 1: expected a number of branches and a number of probes, such as 2 11")
  })
}

test "an option that's out of range is refused" with scenarios {
  option = each(
    "--parallel 0",
    "--max-hops 256",
    "--max-silent 0",
    "--max-flows 0",
    "--max-probes 0",
    "--timeout 0s",
    "--diagnose 0",
    "--diagnose 10001",
  )
  with_tool(() => {
    refused = run_command("-n net -t table list {option}")
    expect refused.exit_code == 2 and refused.stderr.contains(option.cut(' ').0)
  })
}

test "each limit on the command line reaches the survey" with scenarios {
  with_tool(() => {
    expect run_command("-n net -t table list --max-hops 2").stdout.count("at the hop limit") == 2
    expect run_command("-n net -t table list --max-flows 3").stdout
      .contains("unfinished after 3 probes: too few flows")

    write_file("net", network_json("a>B B>C C>z"))
    expect run_command("-n net -t table list --max-silent 2").stdout.contains("┄ * * (given up)")
    expect run_command("-n net -t table list --max-silent 3").stdout.contains("┄ * * 10.0.0.122")

    write_file("net", network_json("a>b b>z", rationed: "b", every_ms: 5000))
    expect run_command("-n net -t table list --max-flows 6").stdout.contains("┄")
    patient = run_command("-n net -t table list --max-flows 6 --patience 5s")
    expect patient.stdout.count("fully explored") == 2
  })
}

test "the largest limit on flows changes nothing" with scenarios {
  with_tool(() => {
    expect run_command("-n net -t table list --max-flows {Int.max_value()}")
      == CommandResult { stdout: diamond_map }
  })
}

test "the largest limit on probes changes nothing" with scenarios {
  with_tool(() => {
    expect run_command("-n net -t table list --max-probes {Int.max_value()}")
      == CommandResult { stdout: diamond_map }
  })
}

test "reused hops are named as such, unless reuse is turned off" with scenarios {
  with_tool(() => {
    write_file("list", "10.0.0.122\n10.0.0.121\n")
    expect run_command("-n net -t table list --parallel 1").stdout == diamond_map + """

      10.0.0.121: reached at hop 4, 19 probes
            hops before 3 are reused from 10.0.0.122, and only spot-checked
         3  10.0.0.100  fully explored with 6 probes
            └─> 10.0.0.121  flows 0, 1, 2 and 3 more
         4  10.0.0.121  destination

      """
    expect run_command("-n net -t table list --no-reuse").stdout.count("FORK") == 2
  })
}

test "JSON has the evidence for each link, and each silent stretch by itself" with scenarios {
  with_tool(() => {
    write_file("net", network_json("a>b b>C C>z"))
    write_file("table", "1 1")
    expect run_command("-n net -t table list --json").stdout
      == [
        `{"destination":"10.0.0.122","reached_at_hop":4,"probes":4,"reused":null,"routers":[`,
        `{"address":"10.0.0.97","hops":[1],"features":[],"status":"fully_explored","probes":1},`,
        `{"address":"10.0.0.98","hops":[2],"features":[],"status":"has_silence","probes":1},`,
        `{"address":"10.0.0.122","hops":[4],"features":[],"status":"destination","probes":0}],`,
        `"links":[{"from":"10.0.0.97","to":"10.0.0.98","flow":0,"hop":1}],`,
        `"silences":[{"stretch":{"flow":0,"first_hop":3,"last_hop":3,`,
        `"before":"10.0.0.98","after":"10.0.0.122"},"end":"reply"}],"loops":[]}`,
        "\n",
      ].join("")
  })
}

test "routers whose replies are late look silent, until the timeout is raised" with scenarios {
  with_tool(() => {
    write_file("net", network_json("a>b b>c c>z", hop_delay_ms: 50))
    write_file("table", "1 2")
    expect run_command("-n net -t table list").stdout == """
      10.0.0.122: not reached, 12 probes
         1  10.0.0.97  fully explored with 2 probes
            └─> 10.0.0.98  flows 0, 1
         2  10.0.0.98  unsure after 2 probes: silence may hide more
            └─┄ * * * * (given up)  2 separate silent stretches, flows 0, 1

      """
    expect run_command("-n net -t table list --timeout 399ms").stdout.contains("not reached")
    expect run_command("-n net -t table list --timeout 400ms").stdout.contains("reached at hop 4")
  })
}

test "with --diagnose, a map ends with its verdict, which sets the exit code" with scenarios {
  (options, verdict, exit_code) = each(
    ("--diagnose 1", "  healthy: 1 of 1 flow arrived\n", u8(0)),
    ("--diagnose 10000", "  healthy: 10,000 of 10,000 flows arrived\n", 0),
    ("--diagnose 2 --max-hops 3", "  undecided: 0 of 2 flows arrived\n", 1),
  )

  with_tool(() => {
    done = run_command("-n net -t table list {options}")
    expect done.exit_code == exit_code and done.stdout.contains(verdict)
  })
}

test "the summary follows the last map" with scenarios {
  with_tool(() => {
    expect run_command("-n net -t table list --diagnose 3").stdout == diamond_map + """
        healthy: 3 of 3 flows arrived

      summary: 1 healthy, 0 degraded, 0 unreachable, 0 undecided

      """
  })
}

test "in JSON, the source and the hop limit have no routers" with scenarios {
  with_tool(() => {
    write_file("net", network_json("A:y>b b>c"))
    write_file("list", "10.0.0.121\n10.0.0.122\n")
    command = "-n net -t table list --json --max-hops 3 --max-silent 2 --no-reuse"
    maps = run_command(command).stdout.lines().map(line => line[..line.size - 1] + `,"diagnosis":`)
    expect run_command("{command} --diagnose 4").stdout
      == [
        maps[0],
        `{"verdict":"undecided","flows":4,"arrived":0,`,
        `"groups":[{"fate":"cut_off","routers":[],"flows":[0,1,2,3]}]}}`,
        "\n",
        maps[1],
        `{"verdict":"unreachable","flows":4,"arrived":0,`,
        `"groups":[{"fate":"lost","routers":[],"flows":[0,1,2,3]}]}}`,
        "\n",
        `{"summary":{"healthy":0,"degraded":0,"unreachable":1,"undecided":1,"causes":[`,
        `{"verdict":"unreachable","fate":"lost","routers":[],"flows":4,`,
        `"destinations":["10.0.0.122"]},`,
        `{"verdict":"undecided","fate":"cut_off","routers":[],"flows":4,`,
        `"destinations":["10.0.0.121"]}]}}`,
        "\n",
      ].join("")
  })
}

test "diagnosing an empty list prints nothing" with scenarios {
  with_tool(() => {
    write_file("list", "# nobody\n")
    expect run_command("-n net -t table list --diagnose 5{each("", " --json")}") == CommandResult {}
  })
}

const ipv6_network = """
  \{"gateway": "2001:db8::1", "nodes": [
    \{"address": "2001:DB8:0::1", "silent": true, "next": ["2001:db8::2", "2001:db8:1::2"]},
    \{"address": "2001:db8::2", "next": ["2001:db8:1::2"]},
    \{"address": "2001:db8:1::2", "routes": [
      \{"to": "2001:db8::/32", "next": []},
      \{"to": "2001:db8:f::/48", "next": ["2001:db8:f::9"]}
    ]},
    \{"address": "2001:db8:f::9"}
  ]}
  """

test "an IPv6 network is mapped, however its addresses are spelled" with scenarios {
  with_tool(() => {
    write_file("net", ipv6_network)
    write_file("list", "2001:0DB8:000F:0:0:0:0:9\n2001:db8:f::9\n")
    expect run_command("-n net -t table list").stdout == """
      2001:db8:f::9: reached at hop 3, 35 probes
         0  source
            ├─┄ * 2001:db8::2  5 separate silent stretches, flows 0, 2, 4 and 2 more
            └─┄ * 2001:db8:1::2  6 separate silent stretches, flows 1, 3, 5 and 3 more
         2  2001:db8::2  fully explored with 6 probes
            └─> 2001:db8:1::2  flows 0, 2, 4 and 3 more
         2  2001:db8:1::2  REJOIN  fully explored with 6 probes  (at hops 2, 3)
            └─> 2001:db8:f::9  flows 0, 1, 3 and 3 more
         3  2001:db8:f::9  destination  (at hops 3, 4)

      """
  })
}

const example_table: Str = embed "../examples/table-95.txt"

// Maps the hosts one at a time, and checks all that's printed. That has to be the same whether or
// not a hop takes time. The nodes in `rationed` send four replies at once, and earn one every 3 ms.
fn check_run(
  sketch: Str,
  hosts: Str,
  expected: Str,
  options: Str = "",
  stopping: Str = example_table,
  seed: Int = 0,
  rationed: Str = "",
  exit_code: u8 = 0,
) {
  hop_delay_ms = each(0, 1)
  with_tool(() => {
    write_file("net", network_json(sketch, seed, rationed, 3, burst: 4, hop_delay_ms: hop_delay_ms))
    write_file("table", stopping)
    write_file("list", hosts.replace(",", "\n"))
    timing = "--parallel 1 --timeout 20ms --patience 20ms"
    expect run_command("-n net -t table list {timing} {options}".trim())
      == CommandResult { exit_code, stdout: expected }
  })
}

const two_hosts = "203.0.113.1,203.0.113.2"
const fork_of_four = "1.1>2.1,2.2,2.3,2.4 2.1,2.2,2.3,2.4>3.1 3.1:{two_hosts}"

const fork_of_four_map = """
  203.0.113.1: reached at hop 4, 87 probes
     1  10.0.1.1  FORK  fully explored with 21 probes
        ├─> 10.0.2.1  flows 1, 5, 6 and 2 more
        ├─> 10.0.2.2  flows 4, 8, 9 and 4 more
        ├─> 10.0.2.3  flows 2, 3, 14 and 2 more
        └─> 10.0.2.4  flows 0, 7, 17 and 1 more
     2  10.0.2.1  fully explored with 6 probes
        └─> 10.0.3.1  flows 1, 5, 6 and 3 more
     2  10.0.2.2  fully explored with 6 probes
        └─> 10.0.3.1  flows 4, 8, 9 and 3 more
     2  10.0.2.3  fully explored with 6 probes
        └─> 10.0.3.1  flows 2, 3, 14 and 3 more
     2  10.0.2.4  fully explored with 6 probes
        └─> 10.0.3.1  flows 0, 7, 17 and 3 more
     3  10.0.3.1  REJOIN  fully explored with 6 probes
        └─> 203.0.113.1  flows 0, 1, 5 and 3 more
     4  203.0.113.1  destination

  """

test "an early branch that drops only the second destination's flows is shown" with scenarios {
  expected = fork_of_four_map + """

    203.0.113.2: reached at hop 4, 132 probes
       1  10.0.1.1  FORK  fully explored with 21 probes
          ├─> 10.0.2.1  flows 21, 26, 36
          ├─> 10.0.2.2  flows 19, 22, 25 and 4 more
          ├─> 10.0.2.3  flows 0, 23, 24 and 6 more
          └─> 10.0.2.4  flows 28, 37
       2  10.0.2.1  fully explored with 6 probes
          └─> 10.0.3.1  flows 21, 26, 36 and 3 more
       2  10.0.2.2  unsure after 6 probes: silence may hide more
          └─┄ * * * * (given up)  6 separate silent stretches, flows 6, 17, 19 and 3 more
       2  10.0.2.3  fully explored with 6 probes
          └─> 10.0.3.1  flows 0, 23, 24 and 3 more
       2  10.0.2.4  fully explored with 6 probes
          └─> 10.0.3.1  flows 28, 37, 43 and 3 more
       3  10.0.3.1  REJOIN  fully explored with 6 probes
          └─> 203.0.113.2  flows 0, 1, 2 and 3 more
       4  203.0.113.2  destination

    """
  check_run("{fork_of_four} 2.2:203.0.113.2>", two_hosts, expected)
}

test "a fork of four is reused after the table's row for four" with scenarios {
  expected = fork_of_four_map + """

    203.0.113.2: reached at hop 4, 29 probes
          hops before 3 are reused from 203.0.113.1, and only spot-checked
       3  10.0.3.1  fully explored with 6 probes
          └─> 203.0.113.2  flows 0, 1, 2 and 3 more
       4  203.0.113.2  destination

    """
  check_run(fork_of_four, two_hosts, expected)
}

test "a fork isn't reused if its row is above the limit on flows" with scenarios {
  expected = """
    203.0.113.1: reached at hop 4, 66 probes
       1  10.0.1.1  FORK  unfinished after 20 probes: too few flows reached it
          ├─> 10.0.2.1  flows 1, 5, 6 and 2 more
          ├─> 10.0.2.2  flows 4, 8, 9 and 3 more
          ├─> 10.0.2.3  flows 2, 3, 14 and 2 more
          └─> 10.0.2.4  flows 0, 7, 17 and 1 more
       2  10.0.2.1  unfinished after 5 probes: too few flows reached it
          └─> 10.0.3.1  flows 1, 5, 6 and 2 more
       2  10.0.2.2  fully explored with 6 probes
          └─> 10.0.3.1  flows 4, 8, 9 and 3 more
       2  10.0.2.3  unfinished after 5 probes: too few flows reached it
          └─> 10.0.3.1  flows 2, 3, 14 and 2 more
       2  10.0.2.4  unfinished after 4 probes: too few flows reached it
          └─> 10.0.3.1  flows 0, 7, 17 and 1 more
       3  10.0.3.1  REJOIN  fully explored with 6 probes
          └─> 203.0.113.1  flows 0, 1, 5 and 3 more
       4  203.0.113.1  destination

    203.0.113.2: reached at hop 4, 62 probes
       1  10.0.1.1  FORK  unfinished after 20 probes: too few flows reached it
          ├─> 10.0.2.1  flows 1, 9
          ├─> 10.0.2.2  flows 6, 17, 19
          ├─> 10.0.2.3  flows 0, 2, 3 and 7 more
          └─> 10.0.2.4  flows 4, 8, 10 and 2 more
       2  10.0.2.1  unfinished after 2 probes: too few flows reached it
          └─> 10.0.3.1  flows 1, 9
       2  10.0.2.2  unfinished after 3 probes: too few flows reached it
          └─> 10.0.3.1  flows 6, 17, 19
       2  10.0.2.3  fully explored with 6 probes
          └─> 10.0.3.1  flows 0, 2, 3 and 3 more
       2  10.0.2.4  unfinished after 5 probes: too few flows reached it
          └─> 10.0.3.1  flows 4, 8, 10 and 2 more
       3  10.0.3.1  REJOIN  fully explored with 6 probes
          └─> 203.0.113.2  flows 0, 2, 3 and 3 more
       4  203.0.113.2  destination

    """
  check_run(fork_of_four, two_hosts, expected, options: "--max-flows 20")
}

test "forks side by side are as wide as their hop, up to the table's last row" with scenarios {
  (stopping, probes) = each((example_table, 30), ("1 6\n2 11", 20))
  sketch = "1.1>2.1,2.2 2.1>3.1,3.2 2.2>3.3,3.4 3.1,3.2,3.3,3.4>4.1 4.1:{two_hosts}"
  expected = """
    203.0.113.1: reached at hop 5, 104 probes
       1  10.0.1.1  FORK  fully explored with 11 probes
          ├─> 10.0.2.1  flows 1, 2, 3 and 3 more
          └─> 10.0.2.2  flows 0, 4, 7 and 2 more
       2  10.0.2.1  FORK  fully explored with 11 probes
          ├─> 10.0.3.1  flows 1, 5, 12
          └─> 10.0.3.2  flows 2, 3, 6 and 5 more
       2  10.0.2.2  FORK  fully explored with 11 probes
          ├─> 10.0.3.3  flows 0, 7, 8 and 5 more
          └─> 10.0.3.4  flows 4, 9, 20
       3  10.0.3.1  fully explored with 6 probes
          └─> 10.0.4.1  flows 1, 5, 12 and 3 more
       3  10.0.3.2  fully explored with 6 probes
          └─> 10.0.4.1  flows 2, 3, 6 and 3 more
       3  10.0.3.3  fully explored with 6 probes
          └─> 10.0.4.1  flows 0, 7, 8 and 3 more
       3  10.0.3.4  fully explored with 6 probes
          └─> 10.0.4.1  flows 4, 9, 20 and 3 more
       4  10.0.4.1  REJOIN  fully explored with 6 probes
          └─> 203.0.113.1  flows 0, 7, 8 and 3 more
       5  203.0.113.1  destination

    203.0.113.2: reached at hop 5, {probes} probes
          hops before 4 are reused from 203.0.113.1, and only spot-checked
       4  10.0.4.1  fully explored with 6 probes
          └─> 203.0.113.2  flows 0, 1, 2 and 3 more
       5  203.0.113.2  destination

    """
  check_run(sketch, two_hosts, expected, stopping: stopping)
}

test "a silent branch adds one to the width of reused hops" with scenarios {
  sketch = "1.1>2.1,2.2 2.1,2.2>3.1 *2.2 3.1:{two_hosts}"
  expected = """
    203.0.113.1: reached at hop 4, 42 probes
       1  10.0.1.1  FORK  unsure after 12 probes: silence may hide more
          ├─> 10.0.2.1  flows 1, 2, 3 and 3 more
          └─┄ * 10.0.3.1  6 separate silent stretches, flows 0, 4, 7 and 3 more
       2  10.0.2.1  fully explored with 6 probes
          └─> 10.0.3.1  flows 1, 2, 3 and 3 more
       3  10.0.3.1  REJOIN  fully explored with 6 probes
          └─> 203.0.113.1  flows 0, 1, 4 and 3 more
       4  203.0.113.1  destination

    203.0.113.2: reached at hop 4, 19 probes
          hops before 3 are reused from 203.0.113.1, and only spot-checked
       3  10.0.3.1  fully explored with 6 probes
          └─> 203.0.113.2  flows 0, 1, 2 and 3 more
       4  203.0.113.2  destination

    """
  check_run(sketch, two_hosts, expected)
}

test "the search for a rare silence ends after the table's last row of misses" with scenarios {
  sketch = "1.1>{"2.1,".repeat(19)}2.2 2.1,2.2>203.0.113.1 *2.2"
  expected = """
    203.0.113.1: reached at hop 3, 22 probes
       1  10.0.1.1  FORK  unsure after 5 probes: silence may hide more
          ├─> 10.0.2.1  flows 1, 2, 3 and 1 more
          └─┄ * 203.0.113.1  1 silent stretch, flow 0
       2  10.0.2.1  fully explored with 3 probes
          └─> 203.0.113.1  flows 1, 2, 3
       3  203.0.113.1  REJOIN  destination

    """
  check_run(sketch, "203.0.113.1", expected, stopping: "1 3\n2 5\n3 8")
}

test "the destination is listed at the lengths of its paths, and not between them" with scenarios {
  sketch = "1.1>203.0.113.1,2.1 2.1>3.1 3.1>4.1,4.2 4.1,4.2>203.0.113.1"
  expected = """
    203.0.113.1: reached at hop 2, 70 probes
       1  10.0.1.1  FORK  fully explored with 11 probes
          ├─> 10.0.2.1  flows 0, 4, 7 and 2 more
          └─> 203.0.113.1  flows 1, 2, 3 and 3 more
       2  10.0.2.1  fully explored with 6 probes
          └─> 10.0.3.1  flows 0, 4, 7 and 3 more
       2  203.0.113.1  REJOIN  destination  (at hops 2, 5)
       3  10.0.3.1  FORK  fully explored with 11 probes
          ├─> 10.0.4.1  flows 0, 4, 9 and 5 more
          └─> 10.0.4.2  flows 7, 8, 20
       4  10.0.4.1  fully explored with 6 probes
          └─> 203.0.113.1  flows 0, 4, 9 and 3 more
       4  10.0.4.2  fully explored with 6 probes
          └─> 203.0.113.1  flows 7, 8, 20 and 3 more

    """
  check_run(sketch, "203.0.113.1", expected)
}

test "a dead branch is blamed for the flows that it drops, to every destination" with scenarios {
  hosts = "192.0.2.1,192.0.2.2,192.0.2.3"
  sketch = "1.1>2.1,2.2,2.3,2.4 2.1,2.2,2.3,2.4>3.1 2.3:192.0.2.2,192.0.2.3> 3.1:{hosts}"
  expected = """
    192.0.2.1: reached at hop 4, 86 probes
       1  10.0.1.1  FORK  fully explored with 21 probes
          ├─> 10.0.2.1  flows 4, 8, 12 and 2 more
          ├─> 10.0.2.2  flows 0, 1, 2 and 1 more
          ├─> 10.0.2.3  flows 5, 6, 16 and 1 more
          └─> 10.0.2.4  flows 3, 9, 10 and 5 more
       2  10.0.2.1  fully explored with 6 probes
          └─> 10.0.3.1  flows 4, 8, 12 and 3 more
       2  10.0.2.2  fully explored with 6 probes
          └─> 10.0.3.1  flows 0, 1, 2 and 3 more
       2  10.0.2.3  fully explored with 6 probes
          └─> 10.0.3.1  flows 5, 6, 16 and 3 more
       2  10.0.2.4  fully explored with 6 probes
          └─> 10.0.3.1  flows 3, 9, 10 and 3 more
       3  10.0.3.1  REJOIN  fully explored with 6 probes
          └─> 192.0.2.1  flows 0, 1, 2 and 3 more
       4  192.0.2.1  destination
      healthy: 40 of 40 flows arrived

    192.0.2.2: reached at hop 4, 115 probes
       1  10.0.1.1  FORK  fully explored with 21 probes
          ├─> 10.0.2.1  flows 21, 25, 26 and 4 more
          ├─> 10.0.2.2  flows 22, 28, 29 and 1 more
          ├─> 10.0.2.3  flows 20, 23, 27 and 2 more
          └─> 10.0.2.4  flows 0, 24, 36 and 2 more
       2  10.0.2.1  fully explored with 6 probes
          └─> 10.0.3.1  flows 21, 25, 26 and 3 more
       2  10.0.2.2  fully explored with 6 probes
          └─> 10.0.3.1  flows 22, 28, 29 and 3 more
       2  10.0.2.3  unsure after 6 probes: silence may hide more
          └─┄ * * * * (given up)  6 separate silent stretches, flows 5, 9, 13 and 3 more
       2  10.0.2.4  fully explored with 6 probes
          └─> 10.0.3.1  flows 0, 24, 36 and 3 more
       3  10.0.3.1  REJOIN  fully explored with 6 probes
          └─> 192.0.2.2  flows 0, 1, 2 and 3 more
       4  192.0.2.2  destination
      degraded: 30 of 40 flows arrived
          10 lost after 10.0.2.3  flows 5, 9, 13 and 7 more

    192.0.2.3: reached at hop 4, 109 probes
       1  10.0.1.1  FORK  fully explored with 21 probes
          ├─> 10.0.2.1  flows 0, 27, 28 and 3 more
          ├─> 10.0.2.2  flows 22, 23, 24 and 3 more
          ├─> 10.0.2.3  flows 19, 21, 39
          └─> 10.0.2.4  flows 25, 26, 29 and 3 more
       2  10.0.2.1  fully explored with 6 probes
          └─> 10.0.3.1  flows 0, 27, 28 and 3 more
       2  10.0.2.2  fully explored with 6 probes
          └─> 10.0.3.1  flows 22, 23, 24 and 3 more
       2  10.0.2.3  unsure after 6 probes: silence may hide more
          └─┄ * * * * (given up)  6 separate silent stretches, flows 10, 11, 12 and 3 more
       2  10.0.2.4  fully explored with 6 probes
          └─> 10.0.3.1  flows 25, 26, 29 and 3 more
       3  10.0.3.1  REJOIN  fully explored with 6 probes
          └─> 192.0.2.3  flows 0, 1, 2 and 3 more
       4  192.0.2.3  destination
      degraded: 34 of 40 flows arrived
          6 lost after 10.0.2.3  flows 10, 11, 12 and 3 more

    summary: 1 healthy, 2 degraded, 0 unreachable, 0 undecided
      degraded: 16 flows lost after 10.0.2.3  to 192.0.2.2, 192.0.2.3

    """
  check_run(
    sketch,
    hosts,
    expected,
    options: "--diagnose 40",
    stopping: "1 6\n2 11\n3 16\n4 21\n5 27\n6 33",
    exit_code: 1,
  )
}

test "a host that rations, and one behind a long silence, are healthy" with scenarios {
  sketch = "1.1:192.0.2.1 1.1:192.0.2.2>2.1 2.1>3.1 3.1>4.1 4.1>192.0.2.2 *2.1,3.1,4.1"
  expected = """
    192.0.2.1: reached at hop 2, 6 probes
       1  10.0.1.1  fully explored with 3 probes
          └─> 192.0.2.1  flows 0, 1, 2
       2  192.0.2.1  destination
      healthy: 30 of 30 flows arrived

    192.0.2.2: not reached, 9 probes
       1  10.0.1.1  unsure after 3 probes: silence may hide more
          └─┄ * * (given up)  3 separate silent stretches, flows 0, 1, 2
      healthy: 30 of 30 flows arrived

    summary: 2 healthy, 0 degraded, 0 unreachable, 0 undecided

    """
  check_run(
    sketch,
    "192.0.2.1,192.0.2.2",
    expected,
    options: "--max-silent 2 --max-flows 10 --diagnose 30",
    stopping: "1 3\n2 6\n3 9\n4 12",
    rationed: "192.0.2.1",
  )
}

test "a lightly loaded dead branch is found in hops that the map reused" with scenarios {
  hosts = "192.0.2.1,192.0.2.2"
  sketch = "1.1>{"2.1,".repeat(19)}2.2 2.1,2.2>3.1 2.2:192.0.2.2> 3.1:{hosts}"
  expected = """
    192.0.2.1: reached at hop 4, 24 probes
       1  10.0.1.1  fully explored with 6 probes
          └─> 10.0.2.1  flows 0, 1, 2 and 3 more
       2  10.0.2.1  fully explored with 6 probes
          └─> 10.0.3.1  flows 0, 1, 2 and 3 more
       3  10.0.3.1  fully explored with 6 probes
          └─> 192.0.2.1  flows 0, 1, 2 and 3 more
       4  192.0.2.1  destination
      healthy: 1,000 of 1,000 flows arrived

    192.0.2.2: reached at hop 4, 14 probes
          hops before 3 are reused from 192.0.2.1, and only spot-checked
       3  10.0.3.1  fully explored with 6 probes
          └─> 192.0.2.2  flows 0, 1, 2 and 3 more
       4  192.0.2.2  destination
      degraded: 953 of 1,000 flows arrived
          47 lost after 10.0.2.2  flows 72, 103, 117 and 44 more

    summary: 1 healthy, 1 degraded, 0 unreachable, 0 undecided
      degraded: 47 flows lost after 10.0.2.2  to 192.0.2.2

    """
  check_run(
    sketch,
    hosts,
    expected,
    options: "--diagnose 1000",
    stopping: "1 6\n2 11\n3 16",
    seed: 1,
    exit_code: 1,
  )
}

test "flows that enter a loop at different routers share a cause" with scenarios {
  sketch = "1.1>2.1,2.10,2.9,2.4 2.1>192.0.2.1 2.10>2.9 2.9>3.1 3.1>2.10 *3.1"
  expected = """
    192.0.2.1: reached at hop 3, 48 probes
       1  10.0.1.1  FORK  fully explored with 12 probes
          ├─> 10.0.2.1  flows 1, 8, 10
          ├─> 10.0.2.4  flows 2, 4, 9
          ├─> 10.0.2.9  flows 3, 6, 11
          └─> 10.0.2.10  flows 0, 5, 7
       2  10.0.2.1  fully explored with 3 probes
          └─> 192.0.2.1  flows 1, 8, 10
       2  10.0.2.4  unsure after 3 probes: silence may hide more
          └─┄ * * * * (given up)  3 separate silent stretches, flows 2, 4, 9
       2  10.0.2.9  REJOIN, LOOP  unsure after 3 probes: silence may hide more  (at hops 2, 3)
          └─┄ * 10.0.2.10  3 separate silent stretches, flows 0, 3, 6
       2  10.0.2.10  REJOIN, LOOP  fully explored with 3 probes  (at hops 2, 4, 5)
          └─> 10.0.2.9  flows 0, 5, 7
       3  192.0.2.1  destination
      loop through 10.0.2.10, 10.0.2.9
      degraded: 3 of 12 flows arrived
          6 looping through 10.0.2.9, 10.0.2.10  flows 0, 3, 5 and 3 more
          3 lost after 10.0.2.4  flows 2, 4, 9

    summary: 0 healthy, 1 degraded, 0 unreachable, 0 undecided
      degraded: 6 flows looping through 10.0.2.9, 10.0.2.10  to 192.0.2.1
      degraded: 3 flows lost after 10.0.2.4  to 192.0.2.1

    """
  check_run(
    sketch,
    "192.0.2.1",
    expected,
    options: "--diagnose 12",
    stopping: "1 3\n2 6\n3 9\n4 12",
    seed: 116,
    exit_code: 1,
  )
}

test "hosts that are switched off come after a real fault" with scenarios {
  switched_off = "192.0.2.2,192.0.2.3,192.0.2.4,192.0.2.5"
  sketch = "1.1>2.1 *1.1 1.1:192.0.2.1> "
    + "2.1:{switched_off} *{switched_off} 2.1:192.0.2.6>192.0.2.6,192.0.2.6,3.1"
  expected = """
    192.0.2.1: not reached, 4 probes
       0  source
          └─┄ * * (given up)  2 separate silent stretches, flows 0, 1
      unreachable: 0 of 10 flows arrived
          10 lost after source  flows 0, 1, 2 and 7 more

    192.0.2.2: not reached, 8 probes
       0  source
          └─┄ * 10.0.2.1  2 separate silent stretches, flows 0, 1
       2  10.0.2.1  unsure after 2 probes: silence may hide more
          └─┄ * * (given up)  2 separate silent stretches, flows 0, 1
      unreachable: 0 of 10 flows arrived
          10 lost after 10.0.2.1  flows 0, 1, 2 and 7 more

    192.0.2.3: not reached, 7 probes
          hops before 2 are reused from 192.0.2.2, and only spot-checked
       2  10.0.2.1  unsure after 2 probes: silence may hide more
          └─┄ * * (given up)  2 separate silent stretches, flows 0, 1
      unreachable: 0 of 10 flows arrived
          10 lost after 10.0.2.1  flows 0, 1, 2 and 7 more

    192.0.2.4: not reached, 7 probes
          hops before 2 are reused from 192.0.2.2, and only spot-checked
       2  10.0.2.1  unsure after 2 probes: silence may hide more
          └─┄ * * (given up)  2 separate silent stretches, flows 0, 1
      unreachable: 0 of 10 flows arrived
          10 lost after 10.0.2.1  flows 0, 1, 2 and 7 more

    192.0.2.5: not reached, 7 probes
          hops before 2 are reused from 192.0.2.2, and only spot-checked
       2  10.0.2.1  unsure after 2 probes: silence may hide more
          └─┄ * * (given up)  2 separate silent stretches, flows 0, 1
      unreachable: 0 of 10 flows arrived
          10 lost after 10.0.2.1  flows 0, 1, 2 and 7 more

    192.0.2.6: reached at hop 3, 15 probes
          hops before 2 are reused from 192.0.2.2, and only spot-checked
       2  10.0.2.1  FORK  fully explored with 4 probes
          ├─> 10.0.3.1  flow 0
          └─> 192.0.2.6  flows 1, 2, 3
       3  10.0.3.1  unsure after 2 probes: silence may hide more
          └─┄ * * (given up)  2 separate silent stretches, flows 0, 4
       3  192.0.2.6  destination
      degraded: 5 of 10 flows arrived
          5 lost after 10.0.3.1  flows 0, 4, 6 and 2 more

    summary: 0 healthy, 1 degraded, 5 unreachable, 0 undecided
      degraded: 5 flows lost after 10.0.3.1  to 192.0.2.6
      unreachable: 40 flows lost after 10.0.2.1  to 192.0.2.2, 192.0.2.3, 192.0.2.4 and 1 more
      unreachable: 10 flows lost after source  to 192.0.2.1

    """
  check_run(
    sketch,
    "192.0.2.1,{switched_off},192.0.2.6",
    expected,
    options: "--max-silent 2 --diagnose 10",
    stopping: "1 2\n2 4",
    seed: 1,
    exit_code: 1,
  )
}

test "flows are cut off by the hop limit, unless their silence is long enough" with scenarios {
  sketch = "1.1:192.0.2.1>2.1 2.1>3.1 3.1>4.1 *2.1,3.1 4.1>192.0.2.1 "
    + "1.1:192.0.2.2>5.1 1.1:192.0.2.3>6.1 6.1>7.1"
  expected = """
    192.0.2.1: not reached, 9 probes
       1  10.0.1.1  unsure after 3 probes: silence may hide more
          └─┄ * * (given up)  3 separate silent stretches, flows 0, 1, 2
      undecided: 0 of 1 flow arrived
          1 cut off by the hop limit  flow 0

    192.0.2.2: not reached, 12 probes
       1  10.0.1.1  fully explored with 3 probes
          └─> 10.0.5.1  flows 0, 1, 2
       2  10.0.5.1  unsure after 3 probes: silence may hide more
          └─┄ * * (given up)  3 separate silent stretches, flows 0, 1, 2
      unreachable: 0 of 1 flow arrived
          1 lost after 10.0.5.1  flow 0

    192.0.2.3: not reached, 12 probes
       1  10.0.1.1  fully explored with 3 probes
          └─> 10.0.6.1  flows 0, 1, 2
       2  10.0.6.1  fully explored with 3 probes
          └─> 10.0.7.1  flows 0, 1, 2
       3  10.0.7.1  unsure after 3 probes: silence may hide more
          └─┄ * (given up)  3 separate silent stretches, flows 0, 1, 2
      undecided: 0 of 1 flow arrived
          1 cut off by the hop limit  flow 0

    summary: 0 healthy, 0 degraded, 1 unreachable, 2 undecided
      unreachable: 1 flow lost after 10.0.5.1  to 192.0.2.2
      undecided: 2 flows cut off by the hop limit  to 192.0.2.1, 192.0.2.3

    """
  check_run(
    sketch,
    "192.0.2.1,192.0.2.2,192.0.2.3",
    expected,
    options: "--max-silent 2 --max-hops 4 --diagnose 1",
    stopping: "1 3\n2 6\n3 9\n4 12",
    exit_code: 1,
  )
}

test "JSON lists every failed flow, and ends with the summary" with scenarios {
  sketch = "[2001:db8::1]:[2001:db8::a1] [2001:db8::3]>[2001:db8::1] "
    + "[2001:db8::1]:[2001:db8::a2]>[2001:db8::a2],[2001:db8::2],[2001:db8::3]"
  expected = [
    `{"destination":"2001:db8::a1","reached_at_hop":2,"probes":2,"reused":null,`,
    `"routers":[{"address":"2001:db8::1","hops":[1],"features":[],"status":"fully_explored",`,
    `"probes":1},{"address":"2001:db8::a1","hops":[2],"features":[],"status":"destination",`,
    `"probes":0}],"links":[{"from":"2001:db8::1","to":"2001:db8::a1","flow":0,"hop":1}],`,
    `"silences":[],"loops":[],`,
    `"diagnosis":{"verdict":"healthy","flows":8,"arrived":8,"groups":[]}}`,
    "\n",
    `{"destination":"2001:db8::a2","reached_at_hop":2,"probes":2,"reused":null,`,
    `"routers":[{"address":"2001:db8::1","hops":[1],"features":[],"status":"fully_explored",`,
    `"probes":1},{"address":"2001:db8::a2","hops":[2],"features":[],"status":"destination",`,
    `"probes":0}],"links":[{"from":"2001:db8::1","to":"2001:db8::a2","flow":0,"hop":1}],`,
    `"silences":[],"loops":[],`,
    `"diagnosis":{"verdict":"degraded","flows":8,"arrived":3,"groups":[{"fate":"lost",`,
    `"routers":["2001:db8::2"],"flows":[1,3,5,7]},{"fate":"looping","routers":["2001:db8::1",`,
    `"2001:db8::3"],"flows":[6]}]}}`,
    "\n",
    `{"summary":{"healthy":1,"degraded":1,"unreachable":0,"undecided":0,`,
    `"causes":[{"verdict":"degraded","fate":"lost","routers":["2001:db8::2"],"flows":4,`,
    `"destinations":["2001:db8::a2"]},{"verdict":"degraded","fate":"looping",`,
    `"routers":["2001:db8::1","2001:db8::3"],"flows":1,"destinations":["2001:db8::a2"]}]}}`,
    "\n",
  ].join("")
  check_run(
    sketch,
    "2001:db8::a1,2001:db8::a2",
    expected,
    options: "--max-silent 1 --json --diagnose 8",
    stopping: "1 1\n2 2\n3 3",
    exit_code: 1,
  )
}

const small_diamond = "1.1>2.1,2.2 2.1,2.2>3.1 3.1>192.0.2.1"

test "the lowest flows get the last probes" with scenarios {
  expected = """
    192.0.2.1: reached at hop 4, 28 probes (stopped early)
       1  10.0.1.1  FORK  fully explored with 11 probes
          ├─> 10.0.2.1  flows 1, 4, 5 and 4 more
          └─> 10.0.2.2  flows 0, 2, 3 and 1 more
       2  10.0.2.1  unfinished after 2 probes: out of probes
          └─> 10.0.3.1  flows 1, 4
       2  10.0.2.2  unfinished after 3 probes: out of probes
          └─> 10.0.3.1  flows 0, 2, 3
       3  10.0.3.1  REJOIN  unfinished after 1 probe: out of probes
          └─> 192.0.2.1  flow 0
       4  192.0.2.1  destination

    """
  check_run(small_diamond, "192.0.2.1", expected, options: "--max-probes 28", seed: 1)
}

test "a map that's finished by its last probe isn't marked" with scenarios {
  expected = """
    192.0.2.1: reached at hop 4, 42 probes
       1  10.0.1.1  FORK  fully explored with 11 probes
          ├─> 10.0.2.1  flows 1, 4, 5 and 4 more
          └─> 10.0.2.2  flows 0, 2, 3 and 1 more
       2  10.0.2.1  fully explored with 6 probes
          └─> 10.0.3.1  flows 1, 4, 5 and 3 more
       2  10.0.2.2  fully explored with 6 probes
          └─> 10.0.3.1  flows 0, 2, 3 and 3 more
       3  10.0.3.1  REJOIN  fully explored with 6 probes
          └─> 192.0.2.1  flows 0, 1, 2 and 3 more
       4  192.0.2.1  destination

    """
  check_run(small_diamond, "192.0.2.1", expected, options: "--max-probes 42", seed: 1)
}

test "a map that's one probe short is marked" with scenarios {
  expected = """
    192.0.2.1: reached at hop 4, 41 probes (stopped early)
       1  10.0.1.1  FORK  fully explored with 11 probes
          ├─> 10.0.2.1  flows 1, 4, 5 and 4 more
          └─> 10.0.2.2  flows 0, 2, 3 and 1 more
       2  10.0.2.1  fully explored with 6 probes
          └─> 10.0.3.1  flows 1, 4, 5 and 3 more
       2  10.0.2.2  fully explored with 6 probes
          └─> 10.0.3.1  flows 0, 2, 3 and 3 more
       3  10.0.3.1  REJOIN  unfinished after 5 probes: out of probes
          └─> 192.0.2.1  flows 0, 1, 2 and 2 more
       4  192.0.2.1  destination

    """
  check_run(small_diamond, "192.0.2.1", expected, options: "--max-probes 41", seed: 1)
}

test "one probe finds the gateway" with scenarios {
  expected = """
    192.0.2.1: not reached, 1 probe (stopped early)
       1  10.0.1.1  unfinished after 0 probes: out of probes

    """
  check_run(small_diamond, "192.0.2.1", expected, options: "--max-probes 1")
}

test "each destination has its own probes" with scenarios {
  sketch = "1.1:192.0.2.1>2.1,2.2 2.1,2.2>192.0.2.1 1.1:192.0.2.2"
  expected = """
    192.0.2.1: reached at hop 3, 13 probes (stopped early)
       1  10.0.1.1  FORK  unfinished after 6 probes: out of probes
          ├─> 10.0.2.1  flows 1, 4, 5
          └─> 10.0.2.2  flows 0, 2, 3
       2  10.0.2.1  unfinished after 0 probes: out of probes
       2  10.0.2.2  unfinished after 1 probe: out of probes
          └─> 192.0.2.1  flow 0
       3  192.0.2.1  destination

    192.0.2.2: reached at hop 2, 12 probes
       1  10.0.1.1  fully explored with 6 probes
          └─> 192.0.2.2  flows 0, 1, 2 and 3 more
       2  192.0.2.2  destination

    """
  check_run(sketch, "192.0.2.1,192.0.2.2", expected, options: "--no-reuse --max-probes 13", seed: 1)
}

test "JSON says that a map stopped early" with scenarios {
  sketch = "1.1>2.1 2.1>192.0.2.1"
  expected = [
    `{"destination":"192.0.2.1","reached_at_hop":3,"probes":6,"stopped_early":true,"reused":null,`,
    `"routers":[{"address":"10.0.1.1","hops":[1],"features":[],"status":"probe_limit","probes":2},`,
    `{"address":"10.0.2.1","hops":[2],"features":[],"status":"probe_limit","probes":1},`,
    `{"address":"192.0.2.1","hops":[3],"features":[],"status":"destination","probes":0}],`,
    `"links":[{"from":"10.0.1.1","to":"10.0.2.1","flow":0,"hop":1},`,
    `{"from":"10.0.2.1","to":"192.0.2.1","flow":0,"hop":2},`,
    `{"from":"10.0.1.1","to":"10.0.2.1","flow":1,"hop":1}],"silences":[],"loops":[]}`,
    "\n",
  ].join("")
  check_run(sketch, "192.0.2.1", expected, options: "--max-probes 6 --json", stopping: "1 3\n2 6")
}

test "a diagnosis isn't held to the map's probes" with scenarios {
  sketch = "1.1>2.1,2.2 2.1>192.0.2.1"
  expected = """
    192.0.2.1: not reached, 4 probes (stopped early)
       1  10.0.1.1  unfinished after 1 probe: out of probes
          └─> 10.0.2.2  flow 0
       2  10.0.2.2  unsure after 1 probe: silence may hide more
          └─┄ * * (not followed)  1 silent stretch, flow 0
      degraded: 8 of 20 flows arrived
          12 lost after 10.0.2.2  flows 0, 1, 2 and 9 more

    summary: 0 healthy, 1 degraded, 0 unreachable, 0 undecided
      degraded: 12 flows lost after 10.0.2.2  to 192.0.2.1

    """
  check_run(sketch, "192.0.2.1", expected, options: "--max-probes 4 --diagnose 20", exit_code: 1)
}

test "a dead branch that one host's flows missed is found for its neighbor" with scenarios {
  hosts = "192.0.2.2,192.0.2.3"
  sketch = "1.1>2.1,2.2 2.1,2.2>3.1 2.1:192.0.2.3> 3.1:{hosts}"
  expected = """
    192.0.2.2: reached at hop 4, 24 probes
       1  10.0.1.1  fully explored with 6 probes
          └─> 10.0.2.2  flows 0, 1, 2 and 3 more
       2  10.0.2.2  fully explored with 6 probes
          └─> 10.0.3.1  flows 0, 1, 2 and 3 more
       3  10.0.3.1  fully explored with 6 probes
          └─> 192.0.2.2  flows 0, 1, 2 and 3 more
       4  192.0.2.2  destination

    192.0.2.3: reached at hop 4, 67 probes
       1  10.0.1.1  FORK  fully explored with 11 probes
          ├─> 10.0.2.1  flows 5, 11, 14 and 2 more
          └─> 10.0.2.2  flows 0, 12, 13 and 3 more
       2  10.0.2.1  unsure after 6 probes: silence may hide more
          └─┄ * * * * (given up)  6 separate silent stretches, flows 2, 3, 4 and 3 more
       2  10.0.2.2  fully explored with 6 probes
          └─> 10.0.3.1  flows 0, 6, 9 and 3 more
       3  10.0.3.1  fully explored with 6 probes
          └─> 192.0.2.3  flows 0, 1, 6 and 3 more
       4  192.0.2.3  destination

    """
  check_run(sketch, hosts, expected, seed: 2)
}

test "a rare fault hits different flows of each host in a subnet" with scenarios {
  hosts = List.filled_by(8, index => "192.0.2.{index + 1}").join(",")
  sketch = "1.1>{"2.1,".repeat(19)}2.2 2.1:{hosts}"
  expected = """
    192.0.2.1: not reached, 1 probe (stopped early)
       1  10.0.1.1  unfinished after 0 probes: out of probes
      healthy: 16 of 16 flows arrived

    192.0.2.2: not reached, 1 probe (stopped early)
       1  10.0.1.1  unfinished after 0 probes: out of probes
      healthy: 16 of 16 flows arrived

    192.0.2.3: not reached, 1 probe (stopped early)
       1  10.0.1.1  unfinished after 0 probes: out of probes
      degraded: 15 of 16 flows arrived
          1 lost after 10.0.2.2  flow 11

    192.0.2.4: not reached, 1 probe (stopped early)
       1  10.0.1.1  unfinished after 0 probes: out of probes
      degraded: 15 of 16 flows arrived
          1 lost after 10.0.2.2  flow 5

    192.0.2.5: not reached, 1 probe (stopped early)
       1  10.0.1.1  unfinished after 0 probes: out of probes
      degraded: 13 of 16 flows arrived
          3 lost after 10.0.2.2  flows 2, 10, 15

    192.0.2.6: not reached, 1 probe (stopped early)
       1  10.0.1.1  unfinished after 0 probes: out of probes
      healthy: 16 of 16 flows arrived

    192.0.2.7: not reached, 1 probe (stopped early)
       1  10.0.1.1  unfinished after 0 probes: out of probes
      degraded: 15 of 16 flows arrived
          1 lost after 10.0.2.2  flow 2

    192.0.2.8: not reached, 1 probe (stopped early)
       1  10.0.1.1  unfinished after 0 probes: out of probes
      degraded: 14 of 16 flows arrived
          2 lost after 10.0.2.2  flows 11, 14

    summary: 3 healthy, 5 degraded, 0 unreachable, 0 undecided
      degraded: 8 flows lost after 10.0.2.2  to 192.0.2.3, 192.0.2.4, 192.0.2.5 and 2 more

    """
  check_run(sketch, hosts, expected, options: "--max-probes 1 --diagnose 16", seed: 1, exit_code: 1)
}

test "a route for IPv4 addresses in IPv6 form doesn't catch an IPv4 destination" with scenarios {
  sketch = "1.1>2.1 1.1:[::ffff:10.0.0.0/120]>2.2 2.1,2.2,2.3>10.0.0.2"
  expected = """
    10.0.0.2: reached at hop 3, 6 probes
       1  10.0.1.1  fully explored with 2 probes
          └─> 10.0.2.1  flows 0, 1
       2  10.0.2.1  fully explored with 2 probes
          └─> 10.0.0.2  flows 0, 1
       3  10.0.0.2  destination

    """
  check_run(sketch, "10.0.0.2", expected, stopping: "1 2\n2 4")
}

test "an IPv4 address in IPv6 form takes the IPv6 routes" with scenarios {
  sketch = "1.1>2.1 1.1:10.0.0.0/24>2.2 1.1:[::/0]>2.3 2.1,2.2,2.3>[::ffff:10.0.0.2]"
  expected = """
    ::ffff:10.0.0.2: reached at hop 3, 6 probes
       1  10.0.1.1  fully explored with 2 probes
          └─> 10.0.2.3  flows 0, 1
       2  10.0.2.3  fully explored with 2 probes
          └─> ::ffff:10.0.0.2  flows 0, 1
       3  ::ffff:10.0.0.2  destination

    """
  check_run(sketch, "::ffff:10.0.0.2", expected, stopping: "1 2\n2 4")
}

test "a huge row of the table takes no more than the limit on probes" with scenarios {
  huge = 72_057_594_037_927_936
  sketch = "1.1>2.1 2.1>192.0.2.1"
  expected = """
    192.0.2.1: reached at hop 3, 100 probes (stopped early)
       1  10.0.1.1  unfinished after 1 probe: out of probes
          └─> 10.0.2.1  flow 0
       2  10.0.2.1  unfinished after 1 probe: out of probes
          └─> 192.0.2.1  flow 0
       3  192.0.2.1  destination

    """
  check_run(
    sketch,
    "192.0.2.1",
    expected,
    options: "--max-flows {huge} --max-probes 100",
    stopping: "1 {huge}",
  )
}

test "hops aren't reused, or checked, if their owner has found a way around" with scenarios {
  sketch = "1.1>2.1,2.1,2.1,2.2 2.1>3.1 2.2>3.2 3.1:192.0.2.2 3.2:192.0.2.1 "
    + "3.1>4.1,4.2,4.3,4.4 4.1,4.2,4.3,4.4>192.0.2.1"
  expected = """
    192.0.2.1: reached at hop 4, 156 probes
       1  10.0.1.1  FORK  fully explored with 11 probes
          ├─> 10.0.2.1  flows 0, 1, 2 and 7 more
          └─> 10.0.2.2  flow 14
       2  10.0.2.1  fully explored with 6 probes
          └─> 10.0.3.1  flows 0, 1, 2 and 3 more
       2  10.0.2.2  fully explored with 6 probes
          └─> 10.0.3.2  flows 14, 24, 25 and 3 more
       3  10.0.3.1  FORK  fully explored with 21 probes
          ├─> 10.0.4.1  flows 0, 1, 7 and 2 more
          ├─> 10.0.4.2  flows 3, 4, 6 and 3 more
          ├─> 10.0.4.3  flows 11, 47
          └─> 10.0.4.4  flows 2, 5, 10 and 5 more
       3  10.0.3.2  fully explored with 6 probes
          └─> 192.0.2.1  flows 8, 14, 24 and 3 more
       4  10.0.4.1  fully explored with 6 probes
          └─> 192.0.2.1  flows 0, 1, 7 and 3 more
       4  10.0.4.2  fully explored with 6 probes
          └─> 192.0.2.1  flows 3, 4, 6 and 3 more
       4  10.0.4.3  fully explored with 6 probes
          └─> 192.0.2.1  flows 11, 47, 58 and 3 more
       4  10.0.4.4  fully explored with 6 probes
          └─> 192.0.2.1  flows 2, 5, 10 and 3 more
       4  192.0.2.1  REJOIN  destination  (at hops 4, 5)

    192.0.2.2: reached at hop 4, 24 probes
       1  10.0.1.1  fully explored with 6 probes
          └─> 10.0.2.1  flows 0, 1, 2 and 3 more
       2  10.0.2.1  fully explored with 6 probes
          └─> 10.0.3.1  flows 0, 1, 2 and 3 more
       3  10.0.3.1  fully explored with 6 probes
          └─> 192.0.2.2  flows 0, 1, 2 and 3 more
       4  192.0.2.2  destination

    """
  check_run(sketch, "192.0.2.1,192.0.2.2", expected, seed: 25)
}
