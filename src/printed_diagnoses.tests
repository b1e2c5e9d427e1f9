// What the command prints with --diagnose.
import server/scenarios { CommandResult, run_command, write_file }
import ./main { check_run, diamond_map, with_tool }
import ./sketch { network_json }

test "with --diagnose, a map ends with its verdict, which sets the exit code" with scenarios {
  (options, verdict, exit_code) = each(
    ("--diagnose 1", "  healthy: 1 of 1 flow arrived\n", u8(0)),
    ("--diagnose 10000", "  healthy: 10,000 of 10,000 flows arrived\n", 0),
    ("--diagnose 2 --max-hops 3", "  undecided: 0 of 2 flows arrived\n", 1),
  )

  with_tool(() => {
    done = run_command("-n net -t table list {options}")
    expect done.exit_code == exit_code and done.stdout.contains(verdict)
  })
}

test "the summary follows the last map" with scenarios {
  with_tool(() => {
    expect run_command("-n net -t table list --diagnose 3").stdout == diamond_map + """
        healthy: 3 of 3 flows arrived

      summary: 1 healthy, 0 degraded, 0 unreachable, 0 undecided

      """
  })
}

test "diagnosing an empty list prints nothing" with scenarios {
  with_tool(() => {
    write_file("list", "# nobody\n")
    expect run_command("-n net -t table list --diagnose 5{each("", " --json")}") == CommandResult {}
  })
}

test "a host that rations, and one behind a long silence, are healthy" with scenarios {
  sketch = "1.1:192.0.2.1 1.1:192.0.2.2>2.1 2.1>3.1 3.1>4.1 4.1>192.0.2.2 *2.1,3.1,4.1"
  expected = """
    192.0.2.1: reached at hop 2, 6 probes
       1  10.0.1.1  fully explored with 3 probes
          └─> 192.0.2.1  flows 0, 1, 2
       2  192.0.2.1  destination
      healthy: 30 of 30 flows arrived

    192.0.2.2: not reached, 9 probes
       1  10.0.1.1  unsure after 3 probes: silence may hide more
          └─┄ * * (given up)  3 separate silent stretches, flows 0, 1, 2
      healthy: 30 of 30 flows arrived

    summary: 2 healthy, 0 degraded, 0 unreachable, 0 undecided

    """
  check_run(
    sketch,
    "192.0.2.1,192.0.2.2",
    expected,
    options: "--max-silent 2 --max-flows 10 --diagnose 30",
    stopping: "1 3\n2 6\n3 9\n4 12",
    rationed: "192.0.2.1",
  )
}

test "a dead branch is blamed for the flows that it drops, to every destination" with scenarios {
  hosts = "192.0.2.1,192.0.2.2,192.0.2.3"
  sketch = "1.1>2.1,2.2,2.3,2.4 2.1,2.2,2.3,2.4>3.1 2.3:192.0.2.2,192.0.2.3> 3.1:{hosts}"
  expected = """
    192.0.2.1: reached at hop 4, 86 probes
       1  10.0.1.1  FORK  fully explored with 21 probes
          ├─> 10.0.2.1  flows 4, 8, 12 and 2 more
          ├─> 10.0.2.2  flows 0, 1, 2 and 1 more
          ├─> 10.0.2.3  flows 5, 6, 16 and 1 more
          └─> 10.0.2.4  flows 3, 9, 10 and 5 more
       2  10.0.2.1  fully explored with 6 probes
          └─> 10.0.3.1  flows 4, 8, 12 and 3 more
       2  10.0.2.2  fully explored with 6 probes
          └─> 10.0.3.1  flows 0, 1, 2 and 3 more
       2  10.0.2.3  fully explored with 6 probes
          └─> 10.0.3.1  flows 5, 6, 16 and 3 more
       2  10.0.2.4  fully explored with 6 probes
          └─> 10.0.3.1  flows 3, 9, 10 and 3 more
       3  10.0.3.1  REJOIN  fully explored with 6 probes
          └─> 192.0.2.1  flows 0, 1, 2 and 3 more
       4  192.0.2.1  destination
      healthy: 40 of 40 flows arrived

    192.0.2.2: reached at hop 4, 115 probes
       1  10.0.1.1  FORK  fully explored with 21 probes
          ├─> 10.0.2.1  flows 21, 25, 26 and 4 more
          ├─> 10.0.2.2  flows 22, 28, 29 and 1 more
          ├─> 10.0.2.3  flows 20, 23, 27 and 2 more
          └─> 10.0.2.4  flows 0, 24, 36 and 2 more
       2  10.0.2.1  fully explored with 6 probes
          └─> 10.0.3.1  flows 21, 25, 26 and 3 more
       2  10.0.2.2  fully explored with 6 probes
          └─> 10.0.3.1  flows 22, 28, 29 and 3 more
       2  10.0.2.3  unsure after 6 probes: silence may hide more
          └─┄ * * * * (given up)  6 separate silent stretches, flows 5, 9, 13 and 3 more
       2  10.0.2.4  fully explored with 6 probes
          └─> 10.0.3.1  flows 0, 24, 36 and 3 more
       3  10.0.3.1  REJOIN  fully explored with 6 probes
          └─> 192.0.2.2  flows 0, 1, 2 and 3 more
       4  192.0.2.2  destination
      degraded: 30 of 40 flows arrived
          10 lost after 10.0.2.3  flows 5, 9, 13 and 7 more

    192.0.2.3: reached at hop 4, 109 probes
       1  10.0.1.1  FORK  fully explored with 21 probes
          ├─> 10.0.2.1  flows 0, 27, 28 and 3 more
          ├─> 10.0.2.2  flows 22, 23, 24 and 3 more
          ├─> 10.0.2.3  flows 19, 21, 39
          └─> 10.0.2.4  flows 25, 26, 29 and 3 more
       2  10.0.2.1  fully explored with 6 probes
          └─> 10.0.3.1  flows 0, 27, 28 and 3 more
       2  10.0.2.2  fully explored with 6 probes
          └─> 10.0.3.1  flows 22, 23, 24 and 3 more
       2  10.0.2.3  unsure after 6 probes: silence may hide more
          └─┄ * * * * (given up)  6 separate silent stretches, flows 10, 11, 12 and 3 more
       2  10.0.2.4  fully explored with 6 probes
          └─> 10.0.3.1  flows 25, 26, 29 and 3 more
       3  10.0.3.1  REJOIN  fully explored with 6 probes
          └─> 192.0.2.3  flows 0, 1, 2 and 3 more
       4  192.0.2.3  destination
      degraded: 34 of 40 flows arrived
          6 lost after 10.0.2.3  flows 10, 11, 12 and 3 more

    summary: 1 healthy, 2 degraded, 0 unreachable, 0 undecided
      degraded: 16 flows lost after 10.0.2.3  to 192.0.2.2, 192.0.2.3

    """
  check_run(
    sketch,
    hosts,
    expected,
    options: "--diagnose 40",
    stopping: "1 6\n2 11\n3 16\n4 21\n5 27\n6 33",
    exit_code: 1,
  )
}

test "a lightly loaded dead branch is found in hops that the map reused" with scenarios {
  hosts = "192.0.2.1,192.0.2.2"
  sketch = "1.1>{"2.1,".repeat(19)}2.2 2.1,2.2>3.1 2.2:192.0.2.2> 3.1:{hosts}"
  expected = """
    192.0.2.1: reached at hop 4, 24 probes
       1  10.0.1.1  fully explored with 6 probes
          └─> 10.0.2.1  flows 0, 1, 2 and 3 more
       2  10.0.2.1  fully explored with 6 probes
          └─> 10.0.3.1  flows 0, 1, 2 and 3 more
       3  10.0.3.1  fully explored with 6 probes
          └─> 192.0.2.1  flows 0, 1, 2 and 3 more
       4  192.0.2.1  destination
      healthy: 1,000 of 1,000 flows arrived

    192.0.2.2: reached at hop 4, 14 probes
          hops before 3 are reused from 192.0.2.1, and only spot-checked
       3  10.0.3.1  fully explored with 6 probes
          └─> 192.0.2.2  flows 0, 1, 2 and 3 more
       4  192.0.2.2  destination
      degraded: 953 of 1,000 flows arrived
          47 lost after 10.0.2.2  flows 72, 103, 117 and 44 more

    summary: 1 healthy, 1 degraded, 0 unreachable, 0 undecided
      degraded: 47 flows lost after 10.0.2.2  to 192.0.2.2

    """
  check_run(
    sketch,
    hosts,
    expected,
    options: "--diagnose 1000",
    stopping: "1 6\n2 11\n3 16",
    seed: 1,
    exit_code: 1,
  )
}

test "a rare fault hits different flows of each host in a subnet" with scenarios {
  hosts = List.filled_by(8, index => "192.0.2.{index + 1}").join(",")
  sketch = "1.1>{"2.1,".repeat(19)}2.2 2.1:{hosts}"
  expected = """
    192.0.2.1: not reached, 1 probe (stopped early)
       1  10.0.1.1  unfinished after 0 probes: out of probes
      healthy: 16 of 16 flows arrived

    192.0.2.2: not reached, 1 probe (stopped early)
       1  10.0.1.1  unfinished after 0 probes: out of probes
      healthy: 16 of 16 flows arrived

    192.0.2.3: not reached, 1 probe (stopped early)
       1  10.0.1.1  unfinished after 0 probes: out of probes
      degraded: 15 of 16 flows arrived
          1 lost after 10.0.2.2  flow 11

    192.0.2.4: not reached, 1 probe (stopped early)
       1  10.0.1.1  unfinished after 0 probes: out of probes
      degraded: 15 of 16 flows arrived
          1 lost after 10.0.2.2  flow 5

    192.0.2.5: not reached, 1 probe (stopped early)
       1  10.0.1.1  unfinished after 0 probes: out of probes
      degraded: 13 of 16 flows arrived
          3 lost after 10.0.2.2  flows 2, 10, 15

    192.0.2.6: not reached, 1 probe (stopped early)
       1  10.0.1.1  unfinished after 0 probes: out of probes
      healthy: 16 of 16 flows arrived

    192.0.2.7: not reached, 1 probe (stopped early)
       1  10.0.1.1  unfinished after 0 probes: out of probes
      degraded: 15 of 16 flows arrived
          1 lost after 10.0.2.2  flow 2

    192.0.2.8: not reached, 1 probe (stopped early)
       1  10.0.1.1  unfinished after 0 probes: out of probes
      degraded: 14 of 16 flows arrived
          2 lost after 10.0.2.2  flows 11, 14

    summary: 3 healthy, 5 degraded, 0 unreachable, 0 undecided
      degraded: 8 flows lost after 10.0.2.2  to 192.0.2.3, 192.0.2.4, 192.0.2.5 and 2 more

    """
  check_run(sketch, hosts, expected, options: "--max-probes 1 --diagnose 16", seed: 1, exit_code: 1)
}

test "hosts that are switched off come after a real fault" with scenarios {
  switched_off = "192.0.2.2,192.0.2.3,192.0.2.4,192.0.2.5"
  sketch = "1.1>2.1 *1.1 1.1:192.0.2.1> "
    + "2.1:{switched_off} *{switched_off} 2.1:192.0.2.6>192.0.2.6,192.0.2.6,3.1"
  expected = """
    192.0.2.1: not reached, 4 probes
       0  source
          └─┄ * * (given up)  2 separate silent stretches, flows 0, 1
      unreachable: 0 of 10 flows arrived
          10 lost after source  flows 0, 1, 2 and 7 more

    192.0.2.2: not reached, 8 probes
       0  source
          └─┄ * 10.0.2.1  2 separate silent stretches, flows 0, 1
       2  10.0.2.1  unsure after 2 probes: silence may hide more
          └─┄ * * (given up)  2 separate silent stretches, flows 0, 1
      unreachable: 0 of 10 flows arrived
          10 lost after 10.0.2.1  flows 0, 1, 2 and 7 more

    192.0.2.3: not reached, 7 probes
          hops before 2 are reused from 192.0.2.2, and only spot-checked
       2  10.0.2.1  unsure after 2 probes: silence may hide more
          └─┄ * * (given up)  2 separate silent stretches, flows 0, 1
      unreachable: 0 of 10 flows arrived
          10 lost after 10.0.2.1  flows 0, 1, 2 and 7 more

    192.0.2.4: not reached, 7 probes
          hops before 2 are reused from 192.0.2.2, and only spot-checked
       2  10.0.2.1  unsure after 2 probes: silence may hide more
          └─┄ * * (given up)  2 separate silent stretches, flows 0, 1
      unreachable: 0 of 10 flows arrived
          10 lost after 10.0.2.1  flows 0, 1, 2 and 7 more

    192.0.2.5: not reached, 7 probes
          hops before 2 are reused from 192.0.2.2, and only spot-checked
       2  10.0.2.1  unsure after 2 probes: silence may hide more
          └─┄ * * (given up)  2 separate silent stretches, flows 0, 1
      unreachable: 0 of 10 flows arrived
          10 lost after 10.0.2.1  flows 0, 1, 2 and 7 more

    192.0.2.6: reached at hop 3, 15 probes
          hops before 2 are reused from 192.0.2.2, and only spot-checked
       2  10.0.2.1  FORK  fully explored with 4 probes
          ├─> 10.0.3.1  flow 0
          └─> 192.0.2.6  flows 1, 2, 3
       3  10.0.3.1  unsure after 2 probes: silence may hide more
          └─┄ * * (given up)  2 separate silent stretches, flows 0, 4
       3  192.0.2.6  destination
      degraded: 5 of 10 flows arrived
          5 lost after 10.0.3.1  flows 0, 4, 6 and 2 more

    summary: 0 healthy, 1 degraded, 5 unreachable, 0 undecided
      degraded: 5 flows lost after 10.0.3.1  to 192.0.2.6
      unreachable: 40 flows lost after 10.0.2.1  to 192.0.2.2, 192.0.2.3, 192.0.2.4 and 1 more
      unreachable: 10 flows lost after source  to 192.0.2.1

    """
  check_run(
    sketch,
    "192.0.2.1,{switched_off},192.0.2.6",
    expected,
    options: "--max-silent 2 --diagnose 10",
    stopping: "1 2\n2 4",
    seed: 1,
    exit_code: 1,
  )
}

test "flows that enter a loop at different routers share a cause" with scenarios {
  sketch = "1.1>2.1,2.10,2.9,2.4 2.1>192.0.2.1 2.10>2.9 2.9>3.1 3.1>2.10 *3.1"
  expected = """
    192.0.2.1: reached at hop 3, 48 probes
       1  10.0.1.1  FORK  fully explored with 12 probes
          ├─> 10.0.2.1  flows 1, 8, 10
          ├─> 10.0.2.4  flows 2, 4, 9
          ├─> 10.0.2.9  flows 3, 6, 11
          └─> 10.0.2.10  flows 0, 5, 7
       2  10.0.2.1  fully explored with 3 probes
          └─> 192.0.2.1  flows 1, 8, 10
       2  10.0.2.4  unsure after 3 probes: silence may hide more
          └─┄ * * * * (given up)  3 separate silent stretches, flows 2, 4, 9
       2  10.0.2.9  REJOIN, LOOP  unsure after 3 probes: silence may hide more  (at hops 2, 3)
          └─┄ * 10.0.2.10  3 separate silent stretches, flows 0, 3, 6
       2  10.0.2.10  REJOIN, LOOP  fully explored with 3 probes  (at hops 2, 4, 5)
          └─> 10.0.2.9  flows 0, 5, 7
       3  192.0.2.1  destination
      loop through 10.0.2.10, 10.0.2.9
      degraded: 3 of 12 flows arrived
          6 looping through 10.0.2.9, 10.0.2.10  flows 0, 3, 5 and 3 more
          3 lost after 10.0.2.4  flows 2, 4, 9

    summary: 0 healthy, 1 degraded, 0 unreachable, 0 undecided
      degraded: 6 flows looping through 10.0.2.9, 10.0.2.10  to 192.0.2.1
      degraded: 3 flows lost after 10.0.2.4  to 192.0.2.1

    """
  check_run(
    sketch,
    "192.0.2.1",
    expected,
    options: "--diagnose 12",
    stopping: "1 3\n2 6\n3 9\n4 12",
    seed: 116,
    exit_code: 1,
  )
}

test "flows are cut off by the hop limit, unless their silence is long enough" with scenarios {
  sketch = "1.1:192.0.2.1>2.1 2.1>3.1 3.1>4.1 *2.1,3.1 4.1>192.0.2.1 "
    + "1.1:192.0.2.2>5.1 1.1:192.0.2.3>6.1 6.1>7.1"
  expected = """
    192.0.2.1: not reached, 9 probes
       1  10.0.1.1  unsure after 3 probes: silence may hide more
          └─┄ * * (given up)  3 separate silent stretches, flows 0, 1, 2
      undecided: 0 of 1 flow arrived
          1 cut off by the hop limit  flow 0

    192.0.2.2: not reached, 12 probes
       1  10.0.1.1  fully explored with 3 probes
          └─> 10.0.5.1  flows 0, 1, 2
       2  10.0.5.1  unsure after 3 probes: silence may hide more
          └─┄ * * (given up)  3 separate silent stretches, flows 0, 1, 2
      unreachable: 0 of 1 flow arrived
          1 lost after 10.0.5.1  flow 0

    192.0.2.3: not reached, 12 probes
       1  10.0.1.1  fully explored with 3 probes
          └─> 10.0.6.1  flows 0, 1, 2
       2  10.0.6.1  fully explored with 3 probes
          └─> 10.0.7.1  flows 0, 1, 2
       3  10.0.7.1  unsure after 3 probes: silence may hide more
          └─┄ * (given up)  3 separate silent stretches, flows 0, 1, 2
      undecided: 0 of 1 flow arrived
          1 cut off by the hop limit  flow 0

    summary: 0 healthy, 0 degraded, 1 unreachable, 2 undecided
      unreachable: 1 flow lost after 10.0.5.1  to 192.0.2.2
      undecided: 2 flows cut off by the hop limit  to 192.0.2.1, 192.0.2.3

    """
  check_run(
    sketch,
    "192.0.2.1,192.0.2.2,192.0.2.3",
    expected,
    options: "--max-silent 2 --max-hops 4 --diagnose 1",
    stopping: "1 3\n2 6\n3 9\n4 12",
    exit_code: 1,
  )
}

test "a diagnosis isn't held to the map's probes" with scenarios {
  sketch = "1.1>2.1,2.2 2.1>192.0.2.1"
  expected = """
    192.0.2.1: not reached, 4 probes (stopped early)
       1  10.0.1.1  unfinished after 1 probe: out of probes
          └─> 10.0.2.2  flow 0
       2  10.0.2.2  unsure after 1 probe: silence may hide more
          └─┄ * * (not followed)  1 silent stretch, flow 0
      degraded: 8 of 20 flows arrived
          12 lost after 10.0.2.2  flows 0, 1, 2 and 9 more

    summary: 0 healthy, 1 degraded, 0 unreachable, 0 undecided
      degraded: 12 flows lost after 10.0.2.2  to 192.0.2.1

    """
  check_run(sketch, "192.0.2.1", expected, options: "--max-probes 4 --diagnose 20", exit_code: 1)
}

test "JSON lists every failed flow, and ends with the summary" with scenarios {
  sketch = "[2001:db8::1]:[2001:db8::a1] [2001:db8::3]>[2001:db8::1] "
    + "[2001:db8::1]:[2001:db8::a2]>[2001:db8::a2],[2001:db8::2],[2001:db8::3]"
  expected = [
    `{"destination":"2001:db8::a1","reached_at_hop":2,"probes":2,"reused":null,`,
    `"routers":[{"address":"2001:db8::1","hops":[1],"features":[],"status":"fully_explored",`,
    `"probes":1},{"address":"2001:db8::a1","hops":[2],"features":[],"status":"destination",`,
    `"probes":0}],"links":[{"from":"2001:db8::1","to":"2001:db8::a1","flow":0,"hop":1}],`,
    `"silences":[],"loops":[],`,
    `"diagnosis":{"verdict":"healthy","flows":8,"arrived":8,"groups":[]}}`,
    "\n",
    `{"destination":"2001:db8::a2","reached_at_hop":2,"probes":2,"reused":null,`,
    `"routers":[{"address":"2001:db8::1","hops":[1],"features":[],"status":"fully_explored",`,
    `"probes":1},{"address":"2001:db8::a2","hops":[2],"features":[],"status":"destination",`,
    `"probes":0}],"links":[{"from":"2001:db8::1","to":"2001:db8::a2","flow":0,"hop":1}],`,
    `"silences":[],"loops":[],`,
    `"diagnosis":{"verdict":"degraded","flows":8,"arrived":3,"groups":[{"fate":"lost",`,
    `"routers":["2001:db8::2"],"flows":[1,3,5,7]},{"fate":"looping","routers":["2001:db8::1",`,
    `"2001:db8::3"],"flows":[6]}]}}`,
    "\n",
    `{"summary":{"healthy":1,"degraded":1,"unreachable":0,"undecided":0,`,
    `"causes":[{"verdict":"degraded","fate":"lost","routers":["2001:db8::2"],"flows":4,`,
    `"destinations":["2001:db8::a2"]},{"verdict":"degraded","fate":"looping",`,
    `"routers":["2001:db8::1","2001:db8::3"],"flows":1,"destinations":["2001:db8::a2"]}]}}`,
    "\n",
  ].join("")
  check_run(
    sketch,
    "2001:db8::a1,2001:db8::a2",
    expected,
    options: "--max-silent 1 --json --diagnose 8",
    stopping: "1 1\n2 2\n3 3",
    exit_code: 1,
  )
}

test "in JSON, the source and the hop limit have no routers" with scenarios {
  with_tool(() => {
    write_file("net", network_json("A:y>b b>c"))
    write_file("list", "10.0.0.121\n10.0.0.122\n")
    command = "-n net -t table list --json --max-hops 3 --max-silent 2 --no-reuse"
    maps = run_command(command).stdout.lines().map(line => line[..line.size - 1] + `,"diagnosis":`)
    expect run_command("{command} --diagnose 4").stdout
      == [
        maps[0],
        `{"verdict":"undecided","flows":4,"arrived":0,`,
        `"groups":[{"fate":"cut_off","routers":[],"flows":[0,1,2,3]}]}}`,
        "\n",
        maps[1],
        `{"verdict":"unreachable","flows":4,"arrived":0,`,
        `"groups":[{"fate":"lost","routers":[],"flows":[0,1,2,3]}]}}`,
        "\n",
        `{"summary":{"healthy":0,"degraded":0,"unreachable":1,"undecided":1,"causes":[`,
        `{"verdict":"unreachable","fate":"lost","routers":[],"flows":4,`,
        `"destinations":["10.0.0.122"]},`,
        `{"verdict":"undecided","fate":"cut_off","routers":[],"flows":4,`,
        `"destinations":["10.0.0.121"]}]}}`,
        "\n",
      ].join("")
  })
}
